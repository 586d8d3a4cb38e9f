{
  "account": "V-1",
  "meter_digits": 5,
  "max_daily_units": 60,
  "rates": [{ "from": "2025-01-01", "daily_charge": 0.50, "unit_price": 0.10 }],
  "readings": [
    { "date": "2026-01-01", "kind": "actual", "value": 0 },
    { "date": "2026-02-01", "kind": "estimate", "value": 300 },
    { "date": "2026-03-01", "kind": "estimate", "value": 600 },
    { "date": "2026-04-01", "kind": "actual", "value": 1240 }
  ],
  "vacancies": [{ "first_day": "2026-02-01", "last_day": "2026-02-28" }]
}
