// The rules of SPEC.md, proved for any run of purchases, corrections, price cuts, withdrawals,
// approvals, resales and returns.
//
// A proof can't see what a statement does, so here the tables are lists, and a row's id is its
// position. Each step asks the same function as the server does, and makes the same writes. The
// server never runs this. ledger.tests checks that the two end up with the same rows.
import time { Date }
import ./cutting { Candidate }
import ./matching { Lot, Match, Offer }
import ./resale { Tally }
import ./reversal { Earned, Reversal }
import ./values { Money, Price, Quantity, Units }

// `cuts` is the total that its price cuts have credited. `earlier_matches` is how many matches the
// ledger had when its price was last corrected.
pub data PurchaseRow { quantity: Quantity, paid: Price, cuts: Money = 0, earlier_matches: Size = 0 }

// The counts are plain Ints, so that it's the proofs and not a range that keep them in bounds.
// `priced_on` is the day of its cut, or else of its purchase.
pub data LotRow {
  purchase: Size,
  purchased_on: Date,
  priced_on: Date,
  cost: Price,
  units: Units,
  claimed: Int = 0,
}

// `lot` is the one that it made, and `taken` has the units that it took from each earlier lot.
pub data CutRow {
  purchase: Size,
  lot: Size,
  quantity: Quantity,
  from: Price,
  amount: Money,
  taken: List<Units>,
}

pub data ApprovalRow {
  price: Price,
  starts_on: Date,
  ends_on: Date,
  is_closed: Bool,
  limit: Units,
  used: Int = 0,
}

// `credited` is what its lines have earned, less what its returns have taken back.
pub data SaleRow { sold: Quantity, returned: Int = 0, credited: Money = 0 }

pub data MatchRow { sale: Size, approval: Size, lot: Size, unit_credit: Price, live: Units }

spec fn live_in_lot(matches: [MatchRow], lot: Int) -> Int {
  matches.sum(each => if each.lot == lot { each.live } else { 0 })
}

spec fn live_under(matches: [MatchRow], approval: Int) -> Int {
  matches.sum(each => if each.approval == approval { each.live } else { 0 })
}

spec fn live_of_sale(matches: [MatchRow], sale: Int) -> Int {
  matches.sum(each => if each.sale == sale { each.live } else { 0 })
}

spec fn cents_of_sale(matches: [MatchRow], sale: Int) -> Int {
  matches.sum(each => if each.sale == sale { each.live * each.unit_credit.units } else { 0 })
}

spec fn units_in(lots: [LotRow], purchase: Int) -> Int {
  lots.sum(lot => if lot.purchase == purchase { lot.units } else { 0 })
}

spec fn cents_in(lots: [LotRow], purchase: Int) -> Int {
  lots.sum(lot => if lot.purchase == purchase { lot.units * lot.cost.units } else { 0 })
}

spec fn cents_cut(cuts: [CutRow], purchase: Int) -> Int {
  cuts.sum(cut => if cut.purchase == purchase { cut.amount.units } else { 0 })
}

// `matches` has the latest first.
pub type Ledger {
  pub readonly purchases: List<PurchaseRow> = [],
  pub readonly lots: List<LotRow> = [],
  pub readonly cuts: List<CutRow> = [],
  pub readonly approvals: List<ApprovalRow> = [],
  pub readonly sales: List<SaleRow> = [],
  pub readonly matches: List<MatchRow> = [],
}
  claim every each in @matches {
    each.sale < @sales.size and each.approval < @approvals.size and each.lot < @lots.size
  }

  claim every lot in @lots { lot.purchase < @purchases.size }

  claim every cut in @cuts {
    cut.taken.size == cut.lot < @lots.size
      and @lots[cut.lot].purchase == cut.purchase
      and cut.amount.units == cut.quantity * (cut.from.units - @lots[cut.lot].cost.units)
      and cut.taken.sum() == cut.quantity
      and every at, units in cut.taken {
        if units > 0 {
          @lots[at].purchase == @lots[cut.lot].purchase and @lots[at].cost == cut.from
        }
      }
  }

  // A purchase's lots have just the units that were bought, and cost what was paid less its cuts.
  claim every at, bought in @purchases { units_in(@lots, at) == bought.quantity }
  claim every at, bought in @purchases {
    cents_in(@lots, at) == bought.quantity * bought.paid.units - bought.cuts.units
  }

  claim every at, bought in @purchases { bought.cuts.units == cents_cut(@cuts, at) }

  // A purchased unit supports only one live claim.
  claim every at, lot in @lots {
    lot.claimed == live_in_lot(@matches, at) and lot.claimed <= lot.units
  }

  // A unit's credit takes its cost down to the approved price, unless its purchase's price has been
  // corrected since it was matched.
  claim every bought in @purchases { bought.earlier_matches <= @matches.size }
  claim every at, each in @matches {
    if at < @matches.size - @purchases[@lots[each.lot].purchase].earlier_matches {
      each.unit_credit.units
        == max(@lots[each.lot].cost.units - @approvals[each.approval].price.units, 0)
    }
  }

  // Corrected or not, no unit's live credit takes its cost below the approved price.
  claim every each in @matches {
    if each.live > 0 and each.unit_credit > 0 {
      @lots[each.lot].cost.units - each.unit_credit.units >= @approvals[each.approval].price.units
    }
  }

  // An approval's limit holds, whoever claims under it.
  claim every at, approval in @approvals {
    approval.used == live_under(@matches, at) and approval.used <= approval.limit
  }

  // However often a resale is sent, no more units are credited than the customer has.
  claim every at, sale in @sales {
    sale.returned >= 0 and live_of_sale(@matches, at) + sale.returned <= sale.sold
  }

  // Returns leave a resale with exactly what its units that haven't come back had earned.
  claim every at, sale in @sales { sale.credited.units == cents_of_sale(@matches, at) }

// Whatever has happened in between, a resale that has all come back has cost nothing, and no
// distributor ever gives back more than a resale earned.
pub proof fn returns_undo_credits(ledger: Ledger, sale: Size) {
  require sale < ledger.sales.size

  claim ledger.sales[sale].credited >= 0
  claim if ledger.sales[sale].returned == ledger.sales[sale].sold {
    ledger.sales[sale].credited == 0
  }
}

pub fn Ledger.new() -> Ledger { Ledger {} }

// ## The manufacturer's steps

pub fn Ledger.buy(edit self, quantity: Quantity, paid: Price, purchased_on: Date) {
  @lots.push(LotRow {
    purchase: @purchases.size,
    purchased_on,
    priced_on: purchased_on,
    cost: paid,
    units: quantity,
  })

  @purchases.push(PurchaseRow { quantity, paid })
}

// Returns false if the purchase has a cut, or a live claim that has earned too much for that price.
pub fn Ledger.correct(edit self, purchase: Size, paid: Price) -> Bool {
  require purchase < @purchases.size

  spec is_new = paid != (old @purchases)[purchase].paid

  // A new price is refused only for a cut, or to keep a credited unit at its approved price.
  claim result
    == not (is_new
      and ((any cut in old @cuts { cut.purchase == purchase }) or any each in old @matches {
        (old @lots)[each.lot].purchase == purchase
          and each.live > 0
          and each.unit_credit > 0
          and paid.units - each.unit_credit.units < (old @approvals)[each.approval].price.units
      }))

  claim if not (result and is_new) { identical(self, old self) }

  // All of its units then cost the new price, and nothing else changes.
  claim @purchases.size == old @purchases.size and @lots.size == old @lots.size
  claim if result and is_new {
    @purchases[purchase]
      == PurchaseRow { ..(old @purchases)[purchase], paid, earlier_matches: @matches.size }
  }

  claim every at, bought in old @purchases { at == purchase or @purchases[at] == bought }
  claim every at, lot in old @lots {
    @lots[at]
      == if result and is_new and lot.purchase == purchase {
        LotRow { ..lot, cost: paid }
      } else {
        lot
      }
  }

  claim @matches == old @matches and @sales == old @sales
  claim @approvals == old @approvals and @cuts == old @cuts

  if paid == @purchases[purchase].paid { return true }
  if @cuts.any(cut => cut.purchase == purchase) { return false }
  is_overpaid = @matches.any(each => {
    @lots[each.lot].purchase == purchase
      and each.live > 0
      and each.unit_credit > matching.unit_credit(paid, @approvals[each.approval].price)
  })

  if is_overpaid { return false }

  lots = @lots.map(lot => if lot.purchase == purchase { LotRow { ..lot, cost: paid } } else { lot })
  prove cents_in(lots, purchase) == units_in(@lots, purchase) * paid.units

  @lots = lots
  @purchases[purchase].paid = paid
  @purchases[purchase].earlier_matches = @matches.size
  true
}

// Returns false if the purchase doesn't have that many unclaimed units that cost `from`.
pub fn Ledger.cut(
  edit self,
  purchase: Size,
  quantity: Quantity,
  from: Price,
  to: Price,
  cut_on: Date,
) -> Bool {
  require purchase < @purchases.size

  candidates = @lots.map(lot => Candidate {
    priced_on: lot.priced_on,
    unclaimed: if lot.purchase == purchase and lot.cost == from {
      lot.units - lot.claimed
    } else {
      0
    },
  })

  taken = cutting.units_to_take(quantity, candidates) else return false
  purchased_on = @lots.first_where(lot => lot.purchase == purchase)?.purchased_on
    else panic("a purchase has a lot")
  var lots = copy @lots
  for at, units in taken {
    invariant lots.size == @lots.size
    invariant every other in 0..lots.size {
      lots[other].purchase == @lots[other].purchase
        and lots[other].cost == @lots[other].cost
        and lots[other].claimed == @lots[other].claimed
        and lots[other].units == @lots[other].units - if other < at { taken[other] } else { 0 }
    }

    invariant every other in 0..@purchases.size {
      units_in(lots, other)
        == units_in(@lots, other) - if other == purchase { taken[..at].sum() } else { 0 }
    }

    invariant every other in 0..@purchases.size {
      cents_in(lots, other)
        == cents_in(@lots, other)
          - if other == purchase { taken[..at].sum() * from.units } else { 0 }
    }

    lots[at].units -= units
  }

  amount = (from - to) * quantity
  @cuts.push(CutRow { purchase, lot: lots.size, quantity, from, amount, taken })
  lots.push(LotRow { purchase, purchased_on, priced_on: cut_on, cost: to, units: quantity })
  @lots = lots
  @purchases[purchase].cuts += amount
  true
}

// Returns false if the cut's units have been cut again, or matched. The server deletes the cut's
// lot, but here it's left empty, so that the others keep their positions.
pub fn Ledger.withdraw(edit self, cut_at: Size) -> Bool {
  require cut_at < @cuts.size

  // What each resale has earned, and so what its return would take back, stays as it was.
  claim @matches == old @matches and @sales == old @sales and @approvals == old @approvals

  cut = copy @cuts[cut_at]
  own = @lots[cut.lot]
  if own.units != cut.quantity or @matches.any(each => each.lot == cut.lot) { return false }

  var lots = copy @lots
  for at, units in cut.taken {
    invariant lots.size == @lots.size
    invariant every other in 0..lots.size {
      lots[other].purchase == @lots[other].purchase
        and lots[other].cost == @lots[other].cost
        and lots[other].claimed == @lots[other].claimed
        and lots[other].units == @lots[other].units + if other < at { cut.taken[other] } else { 0 }
    }

    invariant every other in 0..@purchases.size {
      units_in(lots, other)
        == units_in(@lots, other) + if other == own.purchase { cut.taken[..at].sum() } else { 0 }
    }

    invariant every other in 0..@purchases.size {
      cents_in(lots, other)
        == cents_in(@lots, other)
          + if other == own.purchase { cut.taken[..at].sum() * cut.from.units } else { 0 }
    }

    lots[at].units += units
  }

  lots[cut.lot].units = 0
  @lots = lots
  @purchases[own.purchase].cuts -= cut.amount
  _ = @cuts.remove(cut_at)
  true
}

pub fn Ledger.approve(edit self, price: Price, starts_on: Date, ends_on: Date, limit: Units) {
  @approvals.push(ApprovalRow { price, starts_on, ends_on, is_closed: false, limit })
}

// Returns false if more units than the new limit have been claimed.
pub fn Ledger.amend(edit self, at: Size, limit: Units, ends_on: Date, is_closed: Bool) -> Bool {
  if limit < @approvals[at].used { return false }
  @approvals[at] = ApprovalRow { ..@approvals[at], limit, ends_on, is_closed }
  true
}

// ## Resales

// Adds a resale if `sale` is the next position, or corrects one. Returns false if it's too late.
pub fn Ledger.record(edit self, sale: Size, sold: Quantity) -> Bool {
  if sale == @sales.size {
    @sales.push(SaleRow { sold })
  } else if sold != @sales[sale].sold {
    if @matches.any(each => each.sale == sale) or sold < @sales[sale].returned { return false }
    @sales[sale].sold = sold
  }

  true
}

// The positions of the rows that a query returned.
pub type Loaded = List<Size>
  where every later in 0..it.size {
    every at in 0..later { it[at] != it[later] }
  }

fn offer_of(row: ApprovalRow, id: Int) -> Offer {
  Offer {
    id,
    price: row.price,
    starts_on: row.starts_on,
    ends_on: row.ends_on,
    is_closed: row.is_closed,
    remaining: row.limit - row.used,
  }
}

fn lot_of(row: LotRow, id: Int, share: Units) -> Lot {
  Lot {
    id,
    purchased_on: row.purchased_on,
    cost: row.cost,
    unclaimed: min(row.units - row.claimed, share),
  }
}

// Settles a resale that has been recorded, and returns its credit. It may be given any approvals
// and any lots, in any order, so the rules don't depend on which of them the server's queries find.
// Nor do they depend on `shares`, which has the most that the stock reports let it take from each
// lot.
pub fn Ledger.sell(
  edit self,
  sale: Size,
  sold_on: Date,
  approvals: Loaded,
  lots: Loaded,
  shares: [Units],
) -> Money {
  require sale < @sales.size, shares.size == lots.size
  require every at in approvals { at < @approvals.size }, every at in lots { at < @lots.size }

  claim @sales[sale].credited.units == (old @sales)[sale].credited.units + result.units
  claim every at in 0..@sales.size { at == sale or @sales[at] == (old @sales)[at] }

  // No lot gives more than its share.
  claim every at, lot in lots { @lots[lot].claimed - (old @lots)[lot].claimed <= shares[at] }

  // A unit goes uncredited only if those approvals, or those lots' shares, have nothing left for
  // that day.
  claim live_of_sale(@matches, sale) + @sales[sale].returned == @sales[sale].sold
    or every at in approvals {
      if matching.is_usable(offer_of((old @approvals)[at], at), sold_on) {
        @approvals[at].used == @approvals[at].limit
      }
    }
    or every at, lot in lots {
      if (old @lots)[lot].purchased_on <= sold_on {
        @lots[lot].claimed == min(@lots[lot].units, (old @lots)[lot].claimed + shares[at])
      }
    }

  live = @matches.sum(each => if each.sale == sale { each.live } else { 0 })
  tally = Tally { sold: @sales[sale].sold, returned: @sales[sale].returned, live }
  offers = List.filled_by(approvals.size, at => offer_of(@approvals[approvals[at]], approvals[at]))
  stock = List.filled_by(lots.size, at => lot_of(@lots[lots[at]], lots[at], shares[at]))
  found = resale.judge(tally, sold_on, offers, stock).matches
  for done, each in found {
    invariant @sales.size == old @sales.size
      and @lots.size == old @lots.size
      and @approvals.size == old @approvals.size
    invariant every at in 0..@sales.size { at == sale or @sales[at] == (old @sales)[at] }
    invariant @sales[sale].sold == tally.sold and @sales[sale].returned == tally.returned
    invariant @sales[sale].credited.units
      == (old @sales)[sale].credited.units
        + found[..done].sum(part => part.quantity * part.unit_credit.units)
    invariant live_of_sale(@matches, sale) == live + found[..done].sum(part => part.quantity)
    invariant every at in 0..lots.size {
      @lots[lots[at]].cost == stock[at].cost
        and @lots[lots[at]].units == (old @lots)[lots[at]].units
        and @lots[lots[at]].claimed
          == (old @lots)[lots[at]].claimed + matching.taken_from_lot(found[..done], at)
    }

    invariant every at in 0..approvals.size {
      @approvals[approvals[at]].price == offers[at].price
        and @approvals[approvals[at]].limit - @approvals[approvals[at]].used
          == offers[at].remaining - matching.taken_from_offer(found[..done], at)
    }

    prove matching.taken_from_lot(found[..done], each.lot_at) + each.quantity
      <= matching.taken_from_lot(found, each.lot_at)
    prove matching.taken_from_offer(found[..done], each.offer_at) + each.quantity
      <= matching.taken_from_offer(found, each.offer_at)
    prove found[..done].sum(part => part.quantity) + each.quantity
      <= found.sum(part => part.quantity)
    @save_match(MatchRow {
      sale,
      approval: approvals[each.offer_at],
      lot: lots[each.lot_at],
      unit_credit: each.unit_credit,
      live: each.quantity,
    })
  }

  found.sum(part => part.unit_credit * part.quantity)
}

fn Ledger.save_match(edit self, new: MatchRow) {
  proved require new.sale < @sales.size, new.approval < @approvals.size, new.lot < @lots.size
  proved require @lots[new.lot].claimed + new.live <= @lots[new.lot].units
  proved require @approvals[new.approval].used + new.live <= @approvals[new.approval].limit
  proved require live_of_sale(@matches, new.sale) + new.live + @sales[new.sale].returned
    <= @sales[new.sale].sold
  proved require new.unit_credit.units
    == max(@lots[new.lot].cost.units - @approvals[new.approval].price.units, 0)

  @matches.insert(0, new)
  @lots[new.lot].claimed += new.live
  @approvals[new.approval].used += new.live
  @sales[new.sale].credited += new.unit_credit * new.live
}

// ## Returns

// Settles a return, and returns what the distributor is told of it.
pub fn Ledger.give_back(edit self, sale: Size, quantity: Quantity) -> Reversal {
  require sale < @sales.size

  // It's taken in full if the customer has that many, and its amount comes off that resale alone.
  claim @sales[sale].returned == min((old @sales)[sale].returned + quantity, @sales[sale].sold)
  claim @sales[sale].credited.units == (old @sales)[sale].credited.units - result.amount.units
  claim every at in 0..@sales.size { at == sale or @sales[at] == (old @sales)[at] }

  earned = @matches.map(each => Earned {
    live: if each.sale == sale { each.live } else { 0 },
    unit_credit: each.unit_credit,
  })

  kept = @sales[sale].sold - @sales[sale].returned
  prove earned.sum(each => each.live) == live_of_sale(@matches, sale)
  taken = reversal.take_back(quantity, kept, earned)
  for done, undone in taken.undone {
    invariant @sales.size == old @sales.size and @matches.size == earned.size
    invariant every at in done..@matches.size { @matches[at] == (old @matches)[at] }
    invariant every at in 0..@sales.size { at == sale or @sales[at] == (old @sales)[at] }
    invariant @sales[sale].sold == (old @sales)[sale].sold
      and @sales[sale].returned == (old @sales)[sale].returned
    invariant live_of_sale(@matches, sale)
      == live_of_sale(old @matches, sale) - taken.undone[..done].sum()
    invariant @sales[sale].credited.units
      == (old @sales)[sale].credited.units
        - range_list(0, done).sum(at => taken.undone[at] * earned[at].unit_credit.units)

    if undone > 0 { @save_reversal(done, undone) }
  }

  @sales[sale].returned += taken.accepted
  taken
}

fn Ledger.save_reversal(edit self, at: Size, quantity: Units) {
  proved require at < @matches.size, quantity <= @matches[at].live

  saved = @matches[at]
  @matches[at].live -= quantity
  @lots[saved.lot].claimed -= quantity
  @approvals[saved.approval].used -= quantity
  @sales[saved.sale].credited -= saved.unit_credit * quantity
}
