import ./helpers { between }

expect Totals { old_charge: 10, charge: 12.50 }.verdict([])
  == "Further charge to the customer: 2.50"

expect Totals { old_charge: 10, charge: 9.99 }.verdict([]) == "Credit to the customer: 0.01"
expect Totals {}.verdict([]) == "No adjustment."

expect Totals { old_charge: Money.units(-Int.max_value()), charge: 1 }.verdict(
  []
) fails TooMuchMoney {}

fn late(amount: Money, customer_at_fault: Bool = false) -> WriteOff {
  WriteOff { amount, period: between("2026-01-01", "2026-02-01"), customer_at_fault }
}

expect Totals { charge: 5 }.verdict([late(2), late(9, true), late(3)]) == "No adjustment."
expect Totals {}.verdict([late(Money.units(Int.max_value())), late(0.01)]) fails TooMuchMoney {}
