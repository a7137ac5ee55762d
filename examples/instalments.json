{
  "cash": 8000,
  "terms": {"years": 3, "interest": "4%"},
  "items": [{"name": "Cabin", "sale_price": 60000}],
  "heirs": [
    {"name": "Ann", "share": "1/2", "cash_limit": 10000, "yearly_limit": 20000, "valuations": {"Cabin": 120000}},
    {"name": "Ben", "share": "1/4", "cash_limit": 0, "wait_limit": 99000, "valuations": {"Cabin": 100000}},
    {"name": "Cleo", "share": "1/4", "cash_limit": 0, "wait_limit": 15000, "valuations": {"Cabin": 80000}}
  ]
}
