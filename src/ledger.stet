// The rules of SPEC.md, proved for any run of purchases, approvals and lines.
//
// A proof can't see what a statement does, so here the tables are lists, and a row's id is its
// position. Each step asks the same function as the server does, and makes the same writes. The
// server never runs this. ledger.tests checks that the two end up with the same rows.
import time { Date }
import ./matching { Lot, Match, Offer }
import ./resale { Tally }
import ./values { Money, Price, Quantity, Units }

// The counts are plain Ints, so that it's the proofs and not a range that keep them in bounds.
pub data LotRow { purchased_on: Date, cost: Price, units: Units, claimed: Int = 0 }

pub data ApprovalRow {
  price: Price,
  starts_on: Date,
  ends_on: Date,
  is_closed: Bool,
  limit: Units,
  used: Int = 0,
}

pub data SaleRow { sold: Quantity, returned: Int = 0 }
pub data MatchRow { sale: Size, approval: Size, lot: Size, unit_credit: Price, live: Units }

spec fn live_in_lot(matches: [MatchRow], lot: Int) -> Int {
  matches.sum(each => if each.lot == lot { each.live } else { 0 })
}

spec fn live_under(matches: [MatchRow], approval: Int) -> Int {
  matches.sum(each => if each.approval == approval { each.live } else { 0 })
}

spec fn live_of_sale(matches: [MatchRow], sale: Int) -> Int {
  matches.sum(each => if each.sale == sale { each.live } else { 0 })
}

// `matches` has the latest first.
pub type Ledger {
  pub readonly lots: List<LotRow> = [],
  pub readonly approvals: List<ApprovalRow> = [],
  pub readonly sales: List<SaleRow> = [],
  pub readonly matches: List<MatchRow> = [],
}
  claim every each in @matches {
    each.sale < @sales.size and each.approval < @approvals.size and each.lot < @lots.size
  }

  // A purchased unit supports only one live claim.
  claim every at, lot in @lots {
    lot.claimed == live_in_lot(@matches, at) and lot.claimed <= lot.units
  }

  // A unit's credit takes its cost down to the approved price, and never below it.
  claim every each in @matches {
    each.unit_credit.units
      == max(@lots[each.lot].cost.units - @approvals[each.approval].price.units, 0)
  }

  // An approval's limit holds, whoever claims under it.
  claim every at, approval in @approvals {
    approval.used == live_under(@matches, at) and approval.used <= approval.limit
  }

  // However often a resale is sent, no more units are credited than the customer has.
  claim every at, sale in @sales {
    sale.returned >= 0 and live_of_sale(@matches, at) + sale.returned <= sale.sold
  }

pub fn Ledger.new() -> Ledger { Ledger {} }

// ## The manufacturer's steps

pub fn Ledger.buy(edit self, quantity: Quantity, paid: Price, purchased_on: Date) {
  @lots.push(LotRow { purchased_on, cost: paid, units: quantity })
}

pub fn Ledger.approve(edit self, price: Price, starts_on: Date, ends_on: Date, limit: Units) {
  @approvals.push(ApprovalRow { price, starts_on, ends_on, is_closed: false, limit })
}

// Returns false if more units than the new limit have been claimed.
pub fn Ledger.amend(edit self, at: Size, limit: Units, ends_on: Date, is_closed: Bool) -> Bool {
  if limit < @approvals[at].used { return false }
  @approvals[at] = ApprovalRow { ..@approvals[at], limit, ends_on, is_closed }
  true
}

// ## Resales

// Adds a resale if `sale` is the next position, or corrects one. Returns false if it's too late.
pub fn Ledger.record(edit self, sale: Size, sold: Quantity) -> Bool {
  if sale == @sales.size {
    @sales.push(SaleRow { sold })
  } else if sold != @sales[sale].sold {
    if @matches.any(each => each.sale == sale) or sold < @sales[sale].returned { return false }
    @sales[sale].sold = sold
  }

  true
}

// The positions of the rows that a query returned.
pub type Loaded = List<Size>
  where every later in 0..it.size {
    every at in 0..later { it[at] != it[later] }
  }

fn offer_of(row: ApprovalRow, id: Int) -> Offer {
  Offer {
    id,
    price: row.price,
    starts_on: row.starts_on,
    ends_on: row.ends_on,
    is_closed: row.is_closed,
    remaining: row.limit - row.used,
  }
}

fn lot_of(row: LotRow, id: Int) -> Lot {
  Lot { id, purchased_on: row.purchased_on, cost: row.cost, unclaimed: row.units - row.claimed }
}

// Settles a resale that has been recorded. It may be given any approvals and any lots, in any
// order, so the rules don't depend on which of them the server's queries find.
pub fn Ledger.sell(edit self, sale: Size, sold_on: Date, approvals: Loaded, lots: Loaded) {
  require sale < @sales.size
  require every at in approvals { at < @approvals.size }, every at in lots { at < @lots.size }

  live = @matches.sum(each => if each.sale == sale { each.live } else { 0 })
  tally = Tally { sold: @sales[sale].sold, returned: @sales[sale].returned, live }
  offers = approvals.map(at => offer_of(@approvals[at], at))
  stock = lots.map(at => lot_of(@lots[at], at))
  found = resale.judge(tally, sold_on, offers, stock).matches
  for done, each in found {
    invariant @sales == old @sales
      and @lots.size == old @lots.size
      and @approvals.size == old @approvals.size
    invariant live_of_sale(@matches, sale) == live + found[..done].sum(part => part.quantity)
    invariant every at in 0..lots.size {
      @lots[lots[at]].cost == stock[at].cost
        and @lots[lots[at]].units - @lots[lots[at]].claimed
          == stock[at].unclaimed - matching.taken_from_lot(found[..done], at)
    }

    invariant every at in 0..approvals.size {
      @approvals[approvals[at]].price == offers[at].price
        and @approvals[approvals[at]].limit - @approvals[approvals[at]].used
          == offers[at].remaining - matching.taken_from_offer(found[..done], at)
    }

    prove matching.taken_from_lot(found[..done], each.lot_at) + each.quantity
      <= matching.taken_from_lot(found, each.lot_at)
    prove matching.taken_from_offer(found[..done], each.offer_at) + each.quantity
      <= matching.taken_from_offer(found, each.offer_at)
    prove found[..done].sum(part => part.quantity) + each.quantity
      <= found.sum(part => part.quantity)
    @save_match(MatchRow {
      sale,
      approval: approvals[each.offer_at],
      lot: lots[each.lot_at],
      unit_credit: each.unit_credit,
      live: each.quantity,
    })
  }
}

fn Ledger.save_match(edit self, new: MatchRow) {
  proved require new.sale < @sales.size, new.approval < @approvals.size, new.lot < @lots.size
  proved require @lots[new.lot].claimed + new.live <= @lots[new.lot].units
  proved require @approvals[new.approval].used + new.live <= @approvals[new.approval].limit
  proved require live_of_sale(@matches, new.sale) + new.live + @sales[new.sale].returned
    <= @sales[new.sale].sold
  proved require new.unit_credit.units
    == max(@lots[new.lot].cost.units - @approvals[new.approval].price.units, 0)

  @matches.insert(0, new)
  @lots[new.lot].claimed += new.live
  @approvals[new.approval].used += new.live
}
