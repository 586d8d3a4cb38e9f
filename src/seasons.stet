// Shares usage among periods by how heavy their days are expected to be.
import ./periods { Period }
import ./shares { Units, Weight }

// How much a day of some month uses, compared with a day of any other.
pub type DayWeight = Decimal(4) where 0 <= it <= 1_000_000

// January comes first.
pub data Seasons { by_month: [DayWeight; 12] }

fn Seasons.weight_of(self, period: Period) -> Weight {
  period.months().sum(part => @by_month[part.month - 1].units * part.period.days())
}

// A meter can move when the seasons expect nothing. Then the units are shared by days, or equally
// if there are no days either, as when a meter is read on the day that it's installed.
fn Seasons.weights_of(self, spans: [Period]) -> List<Weight> {
  claim if succeeds { result.size == spans.size }

  seasonal: List<Weight> = spans.map(period => @weight_of(period))
  if seasonal.sum() > 0 { return seasonal }
  daily: List<Weight> = spans.map(period => period.days())
  if daily.sum() > 0 { daily } else { List.filled(spans.size, 1) }
}

pub fn Seasons.spread(self, total: Units, spans: [Period]) -> List<Units> {
  require not spans.is_empty()
  claim if succeeds { result.size == spans.size and result.sum() == total }

  shares.spread(total, @weights_of(spans))
}
