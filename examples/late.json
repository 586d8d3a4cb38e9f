{
  "account": "B-1",
  "meter_digits": 5,
  "max_daily_units": 60,
  "back_billing": { "months": 12, "rebill_date": "2026-07-20" },
  "rates": [{ "from": "2023-01-01", "unit_price": 0.10 }],
  "readings": [
    { "date": "2025-01-01", "kind": "actual", "value": 0 },
    { "date": "2025-04-01", "kind": "estimate", "value": 500 },
    { "date": "2025-07-01", "kind": "estimate", "value": 1000 },
    { "date": "2026-01-01", "kind": "estimate", "value": 2000 },
    { "date": "2026-07-01", "kind": "actual", "value": 5460 }
  ]
}
