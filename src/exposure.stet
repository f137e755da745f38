// How much an approval could still cost.
import sql { Row }
import ./matching
import ./values { Money, Price, Units }

// Units that could be claimed under an approval, and what each cost its distributor.
pub data Supply is Row { cost: Price, units: Units }

// Returns the most that `remaining` units could earn, which is when they're the dearest ones.
pub fn worst_case(remaining: Units, approved_price: Price, supplies: [Supply]) -> Money {
  // However many units are claimed from each supply, within the limit, they earn no more than this.
  claim every picks: List<Units> {
    if fits(picks, supplies) and picks.sum() <= remaining {
      earned_cents(picks, approved_price, supplies) <= result.units
    }
  }

  // And some choice of them earns just this, so it's never too high.
  claim any order: List<Supply> {
    is_permutation(order, supplies) and can_earn(result.units, remaining, approved_price, order)
  }

  dearest_first = supplies.sorted_by(supply => -supply.cost)
  spec bar = cheapest_taken(remaining, approved_price, dearest_first)
  proof greedy_meets_bound(remaining, approved_price, dearest_first)
  proof greedy_can_be_earned(remaining, approved_price, dearest_first)

  // This is what carries the bound from the sorted list to the one that was given.
  prove cents_above(bar, approved_price, dearest_first)
    == cents_above(bar, approved_price, supplies)
  prove every picks: List<Units> {
    if fits(picks, supplies) and picks.sum() <= remaining {
      earned_cents(picks, approved_price, supplies)
        <= remaining * bar + cents_above(bar, approved_price, supplies)
    }
  } by {
    picks_are_bounded(picks, bar, approved_price, supplies)
  }

  credit_in_order(remaining, approved_price, dearest_first)
}

fn credit_in_order(remaining: Units, approved_price: Price, supplies: [Supply]) -> Money {
  claim result.units == greedy_cents(remaining, approved_price, supplies)

  var total: Money = 0, left: Units = remaining
  for done, supply in supplies {
    invariant total.units + greedy_cents(left, approved_price, supplies[done..])
      == greedy_cents(remaining, approved_price, supplies)

    units = min(left, supply.units)
    total += matching.unit_credit(supply.cost, approved_price) * units
    left -= units
  }

  total
}

spec fn top_cents(approved_price: Price, supplies: [Supply]) -> Int {
  first = supplies.first() else return 0
  max(first.cost.units - approved_price.units, 0)
}

spec fn greedy_cents(limit: Int, approved_price: Price, supplies: [Supply]) -> Int {
  first = supplies.first() else return 0
  units = min(limit, first.units)
  units * top_cents(approved_price, supplies)
    + greedy_cents(limit - units, approved_price, supplies[1..])
}

spec fn fits(picks: [Units], supplies: [Supply]) -> Bool {
  picks.size == supplies.size and every at in 0..picks.size { picks[at] <= supplies[at].units }
}

spec fn earned_cents(picks: [Units], approved_price: Price, supplies: [Supply]) -> Int {
  if picks.is_empty() or supplies.is_empty() { return 0 }
  picks[0] * top_cents(approved_price, supplies)
    + earned_cents(picks[1..], approved_price, supplies[1..])
}

spec fn can_earn(cents: Int, limit: Int, approved_price: Price, supplies: [Supply]) -> Bool {
  any picks: List<Units> {
    fits(picks, supplies)
      and picks.sum() <= limit
      and earned_cents(picks, approved_price, supplies) == cents
  }
}

// ## Why the dearest units earn the most
//
// Whatever `bar` is, units earn at most that each, plus all that the supplies could earn above it.
// That bound doesn't depend on the supplies' order. The dearest units meet it exactly, if the bar
// is what the cheapest of them earns.

spec fn cents_above(bar: Int, approved_price: Price, supplies: [Supply]) -> Int {
  supplies.sum(supply => supply.units * max(supply.cost.units - approved_price.units - bar, 0))
}

spec fn cheapest_taken(limit: Int, approved_price: Price, supplies: [Supply]) -> Int {
  claim result >= 0

  first = supplies.first() else return 0
  if limit <= first.units { return top_cents(approved_price, supplies) }
  cheapest_taken(limit - first.units, approved_price, supplies[1..])
}

proof fn picks_are_bounded(picks: [Units], bar: Int, approved_price: Price, supplies: [Supply]) {
  require bar >= 0, fits(picks, supplies)
  claim earned_cents(picks, approved_price, supplies)
    <= picks.sum() * bar + cents_above(bar, approved_price, supplies)

  if not supplies.is_empty() {
    picks_are_bounded(picks[1..], bar, approved_price, supplies[1..])
  }
}

proof fn greedy_meets_bound(limit: Int, approved_price: Price, supplies: [Supply]) {
  require limit >= 0
  require every later in 0..supplies.size {
    every at in 0..later { supplies[at].cost >= supplies[later].cost }
  }

  spec bar = cheapest_taken(limit, approved_price, supplies)
  claim bar <= top_cents(approved_price, supplies)
  claim greedy_cents(limit, approved_price, supplies)
    == limit * bar + cents_above(bar, approved_price, supplies)

  if supplies.first() is some(first) {
    if limit <= first.units {
      nothing_earns_nothing(approved_price, supplies[1..])
      prove every supply in supplies {
        supply.units * max(supply.cost.units - approved_price.units - bar, 0) == 0
      }

      prove cents_above(bar, approved_price, supplies) == 0
    } else {
      greedy_meets_bound(limit - first.units, approved_price, supplies[1..])
    }
  }
}

proof fn nothing_earns_nothing(approved_price: Price, supplies: [Supply]) {
  claim greedy_cents(0, approved_price, supplies) == 0
}

spec fn greedy_picks(limit: Units, supplies: [Supply]) -> [Units] {
  claim fits(result, supplies) and result.sum() <= limit

  first = supplies.first() else return []
  units: Units = min(limit, first.units)
  [units] + greedy_picks(limit - units, supplies[1..])
}

proof fn greedy_can_be_earned(limit: Units, approved_price: Price, supplies: [Supply]) {
  claim earned_cents(greedy_picks(limit, supplies), approved_price, supplies)
    == greedy_cents(limit, approved_price, supplies)

  if supplies.first() is some(first) {
    greedy_can_be_earned(limit - min(limit, first.units), approved_price, supplies[1..])
  }
}
