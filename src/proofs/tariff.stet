// Lemmas about a tariff's rates, and the parts into which they divide a bill.
part of tariff

proof fn rates_are_ordered(prices: Tariff) {
  claim every later in 0..prices.dated.size {
    every earlier in 0..later { prices.dated[earlier].from < prices.dated[later].from }
  }
}

proof fn parts_are_unique(prices: Tariff, period: Period, one: [RatedUnits], other: [RatedUnits]) {
  require prices.are_parts_of(one, period), prices.are_parts_of(other, period)
  claim one.size == other.size and one[0].rate_at == other[0].rate_at

  rates_are_ordered(prices)
}

// The parts' costs are those of the whole tariff, if a rate with none of the days costs nothing.
proof fn costs_add_up(
  prices: Tariff,
  period: Period,
  parts: [RatedUnits],
  costs: [Millionths],
  cost: fn(Int) -> Int,
) {
  require prices.are_parts_of(parts, period), costs.size == parts.size
  require every at in 0..parts.size { costs[at] == cost(parts[at].rate_at) }
  require every at in 0..prices.dated.size {
    prices.boundary(at, period) < prices.boundary(at + 1, period) or cost(at) == 0
  }

  claim costs.sum() == range_list(0, prices.dated.size).sum(cost)

  (first, after) = (parts[0].rate_at, parts[0].rate_at + parts.size)
  prove every done in 0..=parts.size {
    costs[..done].sum() == range_list(first, first + done).sum(cost)
  }

  prove every at in 0..=first { prices.dated[at].from <= prices.dated[first].from }
  prove every at in after..prices.dated.size { prices.dated[after].from <= prices.dated[at].from }

  // The earlier rates end by the period's start, and the later ones start at its end or after.
  sum_bounds(range_list(0, first), cost, 0, 0)
  sum_bounds(range_list(after, prices.dated.size), cost, 0, 0)
}
