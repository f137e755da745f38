// Decides which approvals and which purchased units support a resale, and what each unit earns.
import sql { Row }
import time { Date }
import ./values { Money, Price, Quantity, Units }

// An approval for the resale's distributor, customer and product. `remaining` is what all of its
// distributors have left of its limit.
pub data Offer is Row {
  id: Int,
  price: Price,
  starts_on: Date,
  ends_on: Date,
  is_closed: Bool,
  remaining: Units,
}

// Units of one purchase that have had the same price cuts. `cost` is what was paid for each, less
// those cuts, and `unclaimed` counts those that support no live claim.
pub data Lot is Row { id: Int, purchased_on: Date, cost: Price, unclaimed: Units }

// Some of a resale's units, with the positions of their offer and their lot.
pub data Match { offer_at: Size, lot_at: Size, quantity: Quantity, unit_credit: Price }

pub fn unit_credit(cost: Price, approved_price: Price) -> Price {
  claim cost - result == min(cost, approved_price)

  if cost > approved_price { cost - approved_price } else { 0 }
}

pub fn Offer.covers(self, day: Date) -> Bool { @starts_on <= day <= @ends_on }

pub fn Offer.room_on(self, day: Date) -> Units {
  if @covers(day) and not @is_closed { @remaining } else { 0 }
}

fn Lot.stock_on(self, day: Date) -> Units {
  if @purchased_on <= day { @unclaimed } else { 0 }
}

pub spec fn is_usable(offer: Offer, day: Date) -> Bool {
  offer.starts_on <= day <= offer.ends_on and not offer.is_closed
}

pub spec fn taken_from_lot(matches: [Match], at: Int) -> Int {
  matches.sum(each => if each.lot_at == at { each.quantity } else { 0 })
}

pub spec fn taken_from_offer(matches: [Match], at: Int) -> Int {
  matches.sum(each => if each.offer_at == at { each.quantity } else { 0 })
}

spec fn is_sound(found: Match, sold_on: Date, offers: [Offer], lots: [Lot]) -> Bool {
  offer = offers.get(found.offer_at) else return false
  lot = lots.get(found.lot_at) else return false
  offer.starts_on <= sold_on <= offer.ends_on
    and not offer.is_closed
    and lot.purchased_on <= sold_on
    and found.unit_credit.units == max(lot.cost.units - offer.price.units, 0)
}

// Matches as many of the `wanted` units as it can, using the offers and the lots in the order
// given.
pub fn match_units(wanted: Units, sold_on: Date, offers: [Offer], lots: [Lot]) -> List<Match> {
  // Each match has an open approval for that day and an earlier purchase, and earns the difference.
  claim every found in result { is_sound(found, sold_on, offers, lots) }

  // No credit takes a unit's cost below the approved price.
  claim every found in result {
    found.unit_credit == 0
      or lots[found.lot_at].cost - found.unit_credit >= offers[found.offer_at].price
  }

  // No unit is claimed twice, no limit is passed, and nothing is credited that wasn't sold.
  claim every at in 0..lots.size { taken_from_lot(result, at) <= lots[at].unclaimed }
  claim every at in 0..offers.size { taken_from_offer(result, at) <= offers[at].remaining }
  claim result.sum(found => found.quantity) <= wanted

  // A unit is left out only if the approvals for that day, or the earlier purchases, are used up.
  claim result.sum(found => found.quantity) == wanted
    or every at in 0..offers.size {
      if is_usable(offers[at], sold_on) { taken_from_offer(result, at) == offers[at].remaining }
    }
    or every at in 0..lots.size {
      if lots[at].purchased_on <= sold_on { taken_from_lot(result, at) == lots[at].unclaimed }
    }

  // An offer or a lot is used only once those before it, that the sale could use, are used up.
  claim every found in result {
    every at in 0..found.offer_at {
      if is_usable(offers[at], sold_on) { taken_from_offer(result, at) == offers[at].remaining }
    }
  }

  claim every found in result {
    every at in 0..found.lot_at {
      if lots[at].purchased_on <= sold_on { taken_from_lot(result, at) == lots[at].unclaimed }
    }
  }

  // So the matches are in that order too, which is what a return undoes.
  claim every at in 1..result.size {
    result[at - 1].offer_at <= result[at].offer_at and result[at - 1].lot_at <= result[at].lot_at
  }

  var matches = List<Match>(), left: Units = wanted
  var stock: List<Units> = lots.map(lot => lot.stock_on(sold_on))
  var rooms: List<Units> = offers.map(offer => offer.room_on(sold_on))
  var offer_at: Size = 0, lot_at: Size = 0
  while left > 0 and offer_at < offers.size and lot_at < lots.size {
    invariant matches.sum(found => found.quantity) + left == wanted
    invariant every at in 0..lots.size {
      taken_from_lot(matches, at) + stock[at] == lots[at].stock_on(sold_on)
        and stock[at] <= lots[at].stock_on(sold_on)
        and (at >= lot_at or stock[at] == 0)
    }

    invariant every at in 0..offers.size {
      taken_from_offer(matches, at) + rooms[at] == offers[at].room_on(sold_on)
        and rooms[at] <= offers[at].room_on(sold_on)
        and (at >= offer_at or rooms[at] == 0)
    }

    if rooms[offer_at] == 0 {
      offer_at += 1
    } else if stock[lot_at] == 0 {
      lot_at += 1
    } else {
      quantity = min(left, min(rooms[offer_at], stock[lot_at]))
      earned = unit_credit(lots[lot_at].cost, offers[offer_at].price)
      matches.push(Match { offer_at, lot_at, quantity, unit_credit: earned })
      left -= quantity
      rooms[offer_at] -= quantity
      stock[lot_at] -= quantity
    }
  }

  matches
}
