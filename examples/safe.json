{
  "pre_money": 8000000,
  "investor": {"name": "Fund", "amount": 2000000},
  "pool_percent": 10,
  "unused_pool": 400000,
  "holders": [{"name": "Ada", "shares": 6260000}],
  "notes": [{"name": "Safe", "amount": 500000, "cap": 5000000, "cap_excludes_pool": true}]
}
