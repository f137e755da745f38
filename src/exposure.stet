// How much an approval could still cost.
import sql { Row }
import ./matching
import ./values { Money, Price, Units }

// Units that could be claimed under an approval, and what each cost its distributor.
pub data Supply is Row { cost: Price, units: Units }

// Returns the most that `remaining` units could earn, which is when they're the dearest ones.
pub fn worst_case(remaining: Units, approved_price: Price, supplies: [Supply]) -> Money {
  credit_in_order(remaining, approved_price, supplies.sorted_by(supply => -supply.cost))
}

fn credit_in_order(remaining: Units, approved_price: Price, supplies: [Supply]) -> Money {
  require every at in 1..supplies.size { supplies[at - 1].cost >= supplies[at].cost }
  claim result.units == greedy_cents(remaining, approved_price, supplies)

  // However many units are claimed from each supply, within the limit, they earn no more than this.
  claim every picks: List<Units> {
    if fits(picks, supplies) and picks.sum() <= remaining {
      earned_cents(picks, approved_price, supplies) <= result.units
    }
  }

  prove every picks: List<Units> {
    if fits(picks, supplies) and picks.sum() <= remaining {
      earned_cents(picks, approved_price, supplies)
        <= greedy_cents(remaining, approved_price, supplies)
    }
  } by {
    dearest_first_earns_most(picks, remaining, 0, approved_price, supplies)
  }

  var total: Money = 0, left: Units = remaining
  for done, supply in supplies {
    invariant total.units + greedy_cents(left, approved_price, supplies[done..])
      == greedy_cents(remaining, approved_price, supplies)

    units = min(left, supply.units)
    total += matching.unit_credit(supply.cost, approved_price) * units
    left -= units
  }

  total
}

spec fn top_cents(approved_price: Price, supplies: [Supply]) -> Int {
  first = supplies.first() else return 0
  max(first.cost.units - approved_price.units, 0)
}

spec fn greedy_cents(limit: Int, approved_price: Price, supplies: [Supply]) -> Int {
  first = supplies.first() else return 0
  units = min(limit, first.units)
  units * top_cents(approved_price, supplies)
    + greedy_cents(limit - units, approved_price, supplies[1..])
}

spec fn fits(picks: [Units], supplies: [Supply]) -> Bool {
  picks.size == supplies.size and every at in 0..picks.size { picks[at] <= supplies[at].units }
}

spec fn earned_cents(picks: [Units], approved_price: Price, supplies: [Supply]) -> Int {
  if picks.is_empty() or supplies.is_empty() { return 0 }
  picks[0] * top_cents(approved_price, supplies)
    + earned_cents(picks[1..], approved_price, supplies[1..])
}

// `spare` counts the dearer units that the picks passed over. Each lets them take one more of
// these.
proof fn dearest_first_earns_most(
  picks: [Units],
  limit: Int,
  spare: Int,
  approved_price: Price,
  supplies: [Supply],
) {
  require every at in 1..supplies.size { supplies[at - 1].cost >= supplies[at].cost }
  require limit >= 0, spare >= 0, fits(picks, supplies), picks.sum() <= limit + spare
  claim earned_cents(picks, approved_price, supplies)
    <= greedy_cents(limit, approved_price, supplies) + spare * top_cents(approved_price, supplies)

  if supplies.first() is some(first) {
    units = min(limit, first.units)
    dearest_first_earns_most(
      picks[1..],
      limit - units,
      spare + units - picks[0],
      approved_price,
      supplies[1..],
    )
  }
}
