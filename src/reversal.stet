// What a customer's return takes back.
import sql { Row }
import time { Date }
import ./allot
import ./lines { ReturnLine }
import ./values { Money, Price, Quantity, Units }

// All the units that have been accepted under a return's reference, with their resale and day.
pub data Accepted is Row { resale: Text, returned_on: Date, units: Quantity }

// Returns how many of a return's units are repeats. The rest are settled as a new return's are.
pub fn repeated_units(line: ReturnLine, earlier: Accepted?) -> Units {
  spec before = earlier?.units else 0
  spec after = before + line.quantity - result

  // If all the rest are accepted, the reference has no more units than it had, or was now sent
  // with.
  claim before <= after <= max(before, line.quantity)

  // Nor is any left out. But a reference stays with its first resale and day.
  claim if earlier is some(so_far)
      and (so_far.resale != line.resale or so_far.returned_on != line.returned_on) {
    after == before
  } else {
    after >= line.quantity
  }

  so_far = earlier else return 0
  is_same = so_far.resale == line.resale and so_far.returned_on == line.returned_on
  if is_same { min(so_far.units, line.quantity) } else { line.quantity }
}

// A match as it was saved. `live` counts its units that haven't come back, and `unit_credit` is
// what each of them earned at the time.
pub data Earned is Row { live: Units, unit_credit: Price }

// `undone` has the units that come back from each match, and `amount` is what they had earned.
pub data Reversal { accepted: Units, undone: List<Units>, amount: Money }

spec fn live_units(matches: [Earned]) -> Int { matches.sum(each => each.live) }

// The customer has `kept` units of a resale, and returns `quantity` of them. Those that were never
// matched come back first, and then the matched ones in the order given.
pub fn take_back(quantity: Units, kept: Units, matches: [Earned]) -> Reversal {
  require matches.sum(each => each.live) <= kept

  claim result.accepted == min(quantity, kept)

  // No unit is reversed twice.
  claim result.undone.size == matches.size
  claim every at in 0..matches.size { result.undone[at] <= matches[at].live }

  // A unit stays credited only if the customer still has it, and no more are reversed than that
  // takes.
  claim live_units(matches) - result.undone.sum()
    == min(live_units(matches), kept - result.accepted)

  // A match gives up a unit only once those before it have none left.
  claim every later in 0..matches.size {
    every at in 0..later {
      if result.undone[later] > 0 { result.undone[at] == matches[at].live }
    }
  }

  // Each unit gives back what it earned.
  claim result.amount.units
    == range_list(0, matches.size).sum(at => result.undone[at] * matches[at].unit_credit.units)

  // Once everything has come back, the distributor keeps none of the resale's credit.
  claim if quantity >= kept {
    result.amount.units == matches.sum(each => each.live * each.unit_credit.units)
  }

  accepted = min(quantity, kept)
  live: List<Units> = matches.map(each => each.live)
  unmatched = kept - live.sum()
  undone = allot.in_order(max(accepted - unmatched, 0), live)

  var amount: Money = 0
  for done, earned in matches {
    invariant if quantity >= kept {
      amount.units == matches[..done].sum(each => each.live * each.unit_credit.units)
    }

    amount += earned.unit_credit * undone[done]
  }

  Reversal { accepted, undone, amount }
}
