// Decides which of a purchase's units a price cut takes.
import sql { Row }
import time { Date }
import ./values { Quantity, Units }

// A lot at the cut's `from_price`, which it reached on `priced_on`.
pub data Candidate is Row { priced_on: Date, unclaimed: Units }

// Returns the units to take from each lot, or none if they have too few. The lots are in the order
// that they were entered.
pub fn units_to_take(quantity: Quantity, lots: [Candidate]) -> List<Units>? {
  claim (result is none) == (lots.sum(lot => lot.unclaimed) < quantity)
  claim if result is some(taken) {
    taken.size == lots.size
      and taken.sum() == quantity
      and every at in 0..lots.size { taken[at] <= lots[at].unclaimed }
  }

  // It never takes a unit and leaves one that reached the price on an earlier day, or on the same
  // day by a cut that was entered first.
  claim if result is some(taken) {
    every at in 0..lots.size {
      every other in 0..lots.size {
        if taken[at] > 0 and (lots[other].priced_on, other) < (lots[at].priced_on, at) {
          taken[other] == lots[other].unclaimed
        }
      }
    }
  }

  if lots.sum(lot => lot.unclaimed) < quantity { return none }

  order = List.filled_by(lots.size, at => Int(at)).sorted_by(at => (lots[at].priced_on, at))
  var taken = List<Units>.filled(lots.size, 0), left: Units = quantity
  for done, at in order {
    invariant taken.size == lots.size and taken.sum() + left == quantity
    invariant every other in 0..lots.size { taken[other] <= lots[other].unclaimed }
    invariant every turn in done..order.size { taken[order[turn]] == 0 }
    invariant every turn in 0..done {
      left == 0 or taken[order[turn]] == lots[order[turn]].unclaimed
    }

    taken[at] = min(left, lots[at].unclaimed)
    left -= taken[at]
  }

  taken
}
