{
  "account": "A-1",
  "meter_digits": 5,
  "max_daily_units": 60,
  "rates": [
    { "from": "2026-01-01", "unit_price": 0.10, "tiers": [{ "above": 400, "unit_price": 0.50 }] }
  ],
  "readings": [
    { "date": "2026-01-01", "kind": "actual", "value": 1000 },
    { "date": "2026-02-01", "kind": "estimate", "value": 1100 },
    { "date": "2026-03-01", "kind": "estimate", "value": 1200 },
    { "date": "2026-04-01", "kind": "actual", "value": 1900 }
  ]
}
