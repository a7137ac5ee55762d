{
  "cash": 3000,
  "items": [
    {"name": "Car", "sale_price": 12000, "sell": true},
    {"name": "Piano", "sale_price": 4000}
  ],
  "heirs": [
    {"name": "Ann", "share": "2/3", "cash_limit": 50000, "valuations": {"Car": 20000, "Piano": 9000}},
    {"name": "Ben", "share": "1/3", "cash_limit": 0, "valuations": {"Piano": 6300}}
  ]
}
