// Divides whole units in proportion to weights, without losing or inventing any.

pub type Units = Int where it >= 0
pub type Weight = Int where it >= 0

// What's rounded off one share is carried into the next, so the last share closes the total.
pub fn spread(total: Units, weights: [Weight]) -> List<Units> {
  require 0 < weights.sum() <= Int.max_value()
  claim result.size == weights.size
  claim result.sum() == total

  // A negative share wouldn't fit in Units, so this shows that there never is one.
  claim never panics

  // Each share is less than one unit from its exact proportion.
  claim every at in 0..weights.size {
    (result[at] * weights.sum() - total * weights[at]).abs() < weights.sum()
  }

  // The shares so far always add up to their exact proportion, rounded down.
  claim every at in 0..=weights.size {
    result[..at].sum() == total * weights[..at].sum() / weights.sum()
  }

  whole = i128(weights.sum())
  var shares = List<Units>(), carry = i128(0)
  for at, weight in weights {
    invariant shares.size == at
    invariant 0 <= carry < whole and shares.sum() * whole + carry == total * weights[..at].sum()
    invariant every done in 0..at { (shares[done] * whole - total * weights[done]).abs() < whole }
    invariant every done in 0..=at {
      shares[..done].sum() == total * weights[..done].sum() / whole
    }

    due = i128(total) * weight + carry
    shares.push(Int(due / whole))
    carry = due % whole
  }

  shares
}
