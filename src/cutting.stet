// Decides which of a purchase's units a price cut takes.
import sql { Row }
import time { Date }
import ./allot
import ./values { Quantity, Units }

// A lot at the cut's `from_price`, which it reached on `priced_on`.
pub data Candidate is Row { id: Int, priced_on: Date, unclaimed: Units }

// Returns the units to take from each lot, or none if they have too few. The lots are in the order
// that they were entered.
pub fn shares(quantity: Quantity, lots: [Candidate]) -> List<Units>? {
  claim (result is none) == (lots.sum(lot => lot.unclaimed) < quantity)
  claim if result is some(taken) {
    taken.size == lots.size
      and taken.sum() == quantity
      and every at in 0..lots.size { taken[at] <= lots[at].unclaimed }
  }

  // It never takes a unit and leaves one that reached the price on an earlier day, or on the same
  // day by a cut that was entered first.
  claim if result is some(taken) {
    every at in 0..lots.size {
      every other in 0..lots.size {
        if taken[at] > 0 and (lots[other].priced_on, other) < (lots[at].priced_on, at) {
          taken[other] == lots[other].unclaimed
        }
      }
    }
  }

  unclaimed: List<Units> = lots.map(lot => lot.unclaimed)
  if unclaimed.sum() < quantity { return none }
  allot.in_order(quantity, unclaimed)
}
