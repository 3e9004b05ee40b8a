{
  "pre_money": 12000000,
  "investor": {"name": "Birch Capital", "amount": 3000000},
  "pool_percent": 10,
  "holders": [
    {"name": "Ada", "shares": 5000000},
    {"name": "Ben", "shares": 4000000}
  ],
  "notes": [
    {"name": "Angel", "amount": 500000, "discount_percent": 20, "cap": 5000000},
    {"name": "Bridge", "amount": 250000, "discount_percent": 15, "cap": 14000000},
    {"name": "Uncle Joe", "amount": 50000, "discount_percent": 10}
  ]
}
