// What a `Cutoff` leaves of a distributor's purchases. Older ones give nothing, its own gives its
// share, and newer ones give everything. So a statement loads the lots from `start_of` on, and then
// each of its rows draws on `Shares`.
import time { Date }
import ./shelf { Cutoff }
import ./values { Units }

// A place in the order of matching, which is by a purchase's day and then by its id.
pub data Start { purchased_on: Date, purchase_id: Int }

// Returns the first place whose purchase could give any units.
pub fn start_of(cutoff: Cutoff) -> Start {
  spec own = (cutoff.purchase.purchased_on, cutoff.purchase.id)
  claim every day: Date {
    every id: Int {
      ((day, id) >= (result.purchased_on, result.purchase_id))
        == ((day, id) > own or ((day, id) == own and cutoff.share > 0))
    }
  }

  // If its own purchase has no share, the next id on its day is the place just after it. There
  // needn't be a purchase there.
  purchase = cutoff.purchase
  purchase_id = if cutoff.share > 0 { purchase.id } else { purchase.id + 1 }
  Start { purchased_on: purchase.purchased_on, purchase_id }
}

// What's left of the share of each cutoff's own purchase, by that purchase's id.
pub type Shares { left: Map<Int, Units> }

// Each cutoff is another distributor's.
pub fn Shares.new(cutoffs: [Cutoff]) -> Shares {
  Shares { left: Map.of(cutoffs, cutoff => (cutoff.purchase.id, cutoff.share)) }
}

// The same for one distributor, which has no cutoff if its reports keep nothing back.
pub fn Shares.under(cutoff: Cutoff?) -> Shares {
  if cutoff is some(end) { Shares([end]) } else { Shares([]) }
}

// Returns how many of some unclaimed units are in their purchase's share, after those that have
// been drawn. The purchase can't be from before the start.
pub fn Shares.draw(edit self, purchase_id: Int, unclaimed: Units) -> Units {
  // A share is used up by the units that are drawn first, and never passed.
  claim if (old @left).get(purchase_id) is some(before) {
    result == min(unclaimed, before) and @left[purchase_id] + result == before
  } else {
    result == unclaimed
  }

  edit left = @left.get(purchase_id) else return unclaimed
  units = min(unclaimed, left)
  left -= units
  units
}
