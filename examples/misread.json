{
  "account": "B-77",
  "meter_digits": 5,
  "max_daily_units": 40,
  "rates": [{ "from": "2026-01-01", "daily_charge": 0.25, "unit_price": 0.20 }],
  "readings": [
    { "date": "2026-01-01", "kind": "actual", "value": 11000 },
    { "date": "2026-02-01", "kind": "estimate", "value": 11300 },
    { "date": "2026-03-01", "kind": "actual", "value": 17590 },
    { "date": "2026-04-01", "kind": "actual", "value": 11900 },
    { "date": "2026-05-01", "kind": "estimate", "value": 12100 },
    { "date": "2026-06-01", "kind": "actual", "value": 12510 }
  ]
}
