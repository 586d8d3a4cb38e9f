expect Totals { old_charge: 10, charge: 12.50 }.verdict() == "Further charge to the customer: 2.50"
expect Totals { old_charge: 10, charge: 9.99 }.verdict() == "Credit to the customer: 0.01"
expect Totals {}.verdict() == "No adjustment."

expect Totals {
  old_charge: Money.units(-Int.max_value()),
  charge: 1,
}.verdict() fails TooMuchMoney {}
