{
  "account": "A-1042",
  "meter_digits": 5,
  "max_daily_units": 60,
  "seasonal_weights": [1.5, 1.4, 1.2, 1, 0.8, 0.7, 0.7, 0.7, 0.8, 1, 1.2, 1.4],
  "rates": [
    {
      "from": "2025-01-01", "daily_charge": 0.30, "unit_price": 0.12,
      "tiers": [{ "above": 600, "unit_price": 0.30 }]
    },
    {
      "from": "2026-01-15", "daily_charge": 0.35, "unit_price": 0.14,
      "tiers": [{ "above": 600, "unit_price": 0.36 }]
    }
  ],
  "readings": [
    { "date": "2025-10-01", "kind": "actual", "value": 98600 },
    { "date": "2025-11-01", "kind": "estimate", "value": 98850 },
    { "date": "2025-12-01", "kind": "estimate", "value": 99100 },
    { "date": "2026-01-01", "kind": "estimate", "value": 99350 },
    { "date": "2026-02-01", "kind": "actual", "value": 600 },
    { "date": "2026-03-01", "kind": "estimate", "value": 1300, "charged": 129.80 },
    { "date": "2026-04-01", "kind": "actual", "value": 190 },
    { "date": "2026-05-01", "kind": "estimate", "value": 520 }
  ],
  "replacements": [
    { "date": "2026-03-16", "old_final": 1250, "new_initial": 0, "new_digits": 6 }
  ]
}
