{
  "cash": 18000,
  "items": [
    {"name": "Cabin", "sale_price": 70000},
    {"name": "Piano", "sale_price": 4000},
    {"name": "Table", "sale_price": 500, "set": "Dining set"},
    {"name": "Six chairs", "sale_price": 300, "set": "Dining set"},
    {"name": "Sailboat", "sale_price": 9000},
    {"name": "Quilt", "sale_price": 40},
    {"name": "Wedding ring", "left_to": "Cleo"}
  ],
  "heirs": [
    {
      "name": "Ann", "share": "1/2", "cash_limit": 25000,
      "valuations": {"Cabin": 96000, "Piano": 6000, "Table": 900, "Six chairs": 600, "Sailboat": 12000, "Quilt": 300}
    },
    {
      "name": "Ben", "share": "1/4", "cash_limit": 5000,
      "valuations": {"Cabin": 80000, "Piano": 5500, "Table": 400, "Six chairs": 400, "Sailboat": 2000, "Quilt": 50}
    },
    {
      "name": "Cleo", "share": "25%", "cash_limit": 0,
      "valuations": {"Cabin": 60000, "Piano": 3000, "Table": 1200, "Six chairs": 800, "Sailboat": 0, "Quilt": 450}
    }
  ]
}
