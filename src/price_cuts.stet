// Price cuts that billing has credited on a distributor's stock. They lower what those units cost,
// and so what they can still earn.
import error
import json { Json }
import sql { Row }
import time { Date }
import server/db { Tx }
import server/http { Created }
import server/verbs { Verbs }
import ./access { Books, Clerk, InTurn }
import ./cutting { Candidate }
import ./purchases { Purchase }
import ./turns
import ./values { Code, Money, Price, Quantity, Units }

pub fn add_routes(edit router: access.Router) {
  router.with(turns.may_wait, group => {
    group.write("POST /distributors/:distributor/purchases/:id/price-cuts", add_in_turn)
    group.write("DELETE /distributors/:distributor/purchases/:id/price-cuts/:cut", withdraw_in_turn)
  })
}

// A purchase's units can have different costs, so `from_price` says which of them were cut.
data NewPriceCut is Json {
  reference: Code,
  quantity: Quantity,
  from_price: Price,
  to_price: Price,
  cut_on: Date,
}

pub data PriceCut is Json, Row {
  id: Int,
  reference: Text,
  quantity: Quantity,
  from_price: Price,
  to_price: Price,
  cut_on: Date,
  amount: Money,
}

fn add_in_turn(caller: Clerk, id: Int, new: NewPriceCut) -> Created<PriceCut> {
  caller.in_turn((clerk, tx) => add_price_cut(clerk, edit tx, id, new))
}

fn add_price_cut(
  clerk: InTurn<Clerk>,
  edit tx: Tx,
  id: Int,
  new: NewPriceCut,
) -> Created<PriceCut> {
  books = clerk.books
  purchase = error.found(tx.find<Purchase>(access.purchases(books), id))
  error.check(new.to_price < new.from_price, "to_price has to be less than from_price.")
  error.check(new.cut_on >= purchase.purchased_on, "cut_on can't be before the purchase.")
  error.check(new.cut_on <= values.latest_day(), "cut_on can't be in the future.")

  cut = tx.execute_one<PriceCut>("""
    insert into {access.editable_price_cuts(clerk)}
      (distributor_id, purchase_id, reference, quantity, from_price, to_price, cut_on)
    values ({books.distributor_id}, {id}, {new.reference}, {new.quantity}, {new.from_price},
      {new.to_price}, {new.cut_on})
    on conflict (purchase_id, reference) do nothing returning *
    """)
    else fail error.conflict("A cut on this purchase already has that reference.", code: "taken")

  move_to_new_lot(clerk, edit tx, purchase, cut)
  Created(cut)
}

data CandidateLot is Row { id: Int, candidate: Candidate }

// A claimed unit is already down to its approved price, so only unclaimed ones can be cut.
fn move_to_new_lot(clerk: InTurn<Clerk>, edit tx: Tx, purchase: Purchase, cut: PriceCut) {
  lots = access.editable_lots(clerk)
  sources = tx.all<CandidateLot>("""
    select id, coalesce(cut_on, purchased_on) as priced_on, units - claimed as unclaimed from {lots}
    where purchase_id = {purchase.id} and cost = {cut.from_price} and claimed < units order by id
    """)
  candidates = sources.map(source => source.candidate)
  taken = cutting.units_to_take(cut.quantity, candidates) else fail error.conflict(
    "The purchase doesn't have that many unclaimed units that cost from_price.",
    code: "too_few_units",
  )

  distributor_id = clerk.distributor_id()
  for at, units in taken {
    if units == 0 { continue }
    tx.must_change("update {lots} set units = units - {units} where id = {sources[at].id}")
    tx.execute("""
      insert into {access.editable_cut_sources(clerk)} (distributor_id, cut_id, lot_id, units)
      values ({distributor_id}, {cut.id}, {sources[at].id}, {units})
      """)
  }

  tx.execute("""
    insert into {lots} (distributor_id, purchase_id, sku, purchased_on, cost, units, cut_on, cut_id)
    values ({distributor_id}, {purchase.id}, {purchase.sku}, {purchase.purchased_on},
      {cut.to_price}, {cut.quantity}, {cut.cut_on}, {cut.id})
    """)
}

fn withdraw_in_turn(caller: Clerk, id: Int, cut: Int) {
  caller.in_turn((clerk, tx) => withdraw_cut(clerk, edit tx, id, cut))
}

data CutLot is Row { id: Int, units: Units, cut_quantity: Quantity }
data Source is Row { lot_id: Int, units: Quantity }

// This is for a cut that was entered wrongly. Its units go back to the lots that they came from.
fn withdraw_cut(clerk: InTurn<Clerk>, edit tx: Tx, id: Int, cut: Int) {
  (lots, cuts) = (access.editable_lots(clerk), access.editable_price_cuts(clerk))
  lot = error.found(tx.one<CutLot>("""
    select lot.id, units, quantity as cut_quantity from {lots} join {cuts} on price_cut.id = cut_id
    where price_cut.id = {cut} and price_cut.purchase_id = {id}
    """))
  if lot.units < lot.cut_quantity {
    fail error.conflict(
      "Some of its units have a later cut. Withdraw that first.",
      code: "cut_again",
    )
  }

  matches = access.matches(clerk.books)
  if tx.one<Int>("select id from {matches} where lot_id = {lot.id} limit 1") is not none {
    fail error.conflict("A resale has been matched to this cut's units.", code: "already_claimed")
  }

  sources = access.editable_cut_sources(clerk)
  for source in tx.all<Source>("select lot_id, units from {sources} where cut_id = {cut}") {
    tx.must_change("update {lots} set units = units + {source.units} where id = {source.lot_id}")
  }

  // Its lot and its sources go with it.
  tx.must_change("delete from {cuts} where id = {cut}")
}

pub fn of_purchase(books: Books, edit tx: Tx, purchase_id: Int) -> List<PriceCut> {
  tx.all<PriceCut>(
    "select * from {access.price_cuts(books)} where purchase_id = {purchase_id} order by id"
  )
}
