// What each distributor has bought, and at what price.
import error
import format
import json { Json }
import sql { Row }
import time { Date }
import server/db { Page, Tx }
import server/http { Created }
import server/verbs { Verbs }
import ./access { Books, Clerk, InTurn }
import ./catalog
import ./matching
import ./price_cuts { PriceCut }
import ./turns
import ./values { Code, Paging, Price, Quantity, Units }

pub fn add_routes(edit router: access.Router) {
  router.with(turns.may_wait, group => {
    group.write("POST /distributors/:distributor/purchases", add_in_turn)
    group.write("PATCH /distributors/:distributor/purchases/:id", correct_in_turn)
    group.write("DELETE /distributors/:distributor/purchases/:id", delete_in_turn)
  })

  router.query("GET /distributors/:distributor/purchases", list_purchases)
  router.query("GET /distributors/:distributor/purchases/:id", show_purchase)
}

data NewPurchase is Json {
  reference: Code,
  sku: Code,
  quantity: Quantity,
  unit_price: Price,
  purchased_on: Date,
}

pub data Purchase is Json, Row {
  id: Int,
  reference: Text,
  sku: Text,
  quantity: Quantity,
  unit_price: Price,
  purchased_on: Date,
}

fn add_in_turn(caller: Clerk, new: NewPurchase) -> Created<Purchase> {
  caller.in_turn((clerk, tx) => add_purchase(clerk, edit tx, new))
}

fn add_purchase(clerk: InTurn<Clerk>, edit tx: Tx, new: NewPurchase) -> Created<Purchase> {
  catalog.check_sku(edit tx, new.sku)
  distributor_id = clerk.distributor_id()
  purchase = tx.execute_one<Purchase>("""
    insert into {access.editable_purchases(clerk)}
      (distributor_id, reference, sku, quantity, unit_price, purchased_on)
    values
      ({distributor_id}, {new.reference}, {new.sku}, {new.quantity}, {new.unit_price}, {new.purchased_on})
    on conflict (distributor_id, reference) do nothing returning *
    """)
    else fail error.conflict("A purchase already has that reference.", code: "taken")

  tx.execute("""
    insert into {access.editable_lots(clerk)}
      (distributor_id, purchase_id, sku, purchased_on, cost, units)
    values
      ({distributor_id}, {purchase.id}, {new.sku}, {new.purchased_on}, {new.unit_price}, {new.quantity})
    """)
  Created(purchase)
}

data Filter is http.Query { reference: Code? = none, sku: Code? = none }

fn list_purchases(books: Books, edit tx: Tx, filter: Filter, paging: Paging) -> Page<Purchase> {
  var rows = access.purchases(books)
  if filter.reference is some(reference) { rows = rows.where("reference = {reference}") }
  if filter.sku is some(sku) { rows = rows.where("sku = {sku}") }
  tx.page<Purchase>(rows, "id", paging.page())
}

data UnitsAtCost is Json, Row { cost: Price, claimed: Units, unclaimed: Units }

data PurchaseInFull is Json {
  purchase: format.Flat<Purchase>,
  units: List<UnitsAtCost>,
  price_cuts: List<PriceCut>,
}

fn show_purchase(books: Books, edit tx: Tx, id: Int) -> PurchaseInFull {
  purchase = error.found(tx.find<Purchase>(access.purchases(books), id))
  units = tx.all<UnitsAtCost>("""
    select cost, sum(claimed) as claimed, sum(units - claimed) as unclaimed
    from {access.lots(books)} where purchase_id = {id} and units > 0
    group by cost order by cost desc
    """)
  PurchaseInFull {
    purchase: format.Flat(purchase),
    units,
    price_cuts: price_cuts.of_purchase(books, edit tx, id),
  }
}

data Correction is Json { unit_price: Price }

fn correct_in_turn(caller: Clerk, id: Int, correction: Correction) -> PurchaseInFull {
  caller.in_turn((clerk, tx) => correct_price(clerk, edit tx, id, correction.unit_price))
}

// This is for a price that was keyed wrongly. Earlier matches keep what they earned.
fn correct_price(clerk: InTurn<Clerk>, edit tx: Tx, id: Int, price: Price) -> PurchaseInFull {
  books = clerk.books
  if error.found(tx.find<Purchase>(access.purchases(books), id)).unit_price != price {
    check_no_cuts(books, edit tx, id)
    check_live_credits(books, edit tx, id, price)
    tx.must_change(
      "update {access.editable_purchases(clerk)} set unit_price = {price} where id = {id}"
    )
    tx.must_change(
      "update {access.editable_lots(clerk)} set cost = {price} where purchase_id = {id}"
    )
  }

  show_purchase(books, edit tx, id)
}

fn check_no_cuts(books: Books, edit tx: Tx, id: Int) {
  if not price_cuts.of_purchase(books, edit tx, id).is_empty() {
    fail error.conflict("This purchase has a price cut.", code: "has_price_cuts")
  }
}

data LiveCredit is Row { unit_credit: Price, approved_price: Price }

// A correction takes no credit back. So a unit that has earned more than it would at the new price
// would be left below its approved price.
fn check_live_credits(books: Books, edit tx: Tx, id: Int, price: Price) {
  credits = tx.all<LiveCredit>("""
    select distinct unit_credit, approval.price as approved_price
    from {access.lots(books)}
      join {access.matches(books)} on lot_id = lot.id
      join {access.shared_approvals(books)} on approval.id = approval_id
    where purchase_id = {id} and live > 0
    """)
  if credits.any(each => each.unit_credit > matching.unit_credit(price, each.approved_price)) {
    fail error.conflict(
      "At that price, a live claim's credit would take its units below the approved price.",
      code: "already_claimed",
    )
  }
}

fn delete_in_turn(caller: Clerk, id: Int) {
  caller.in_turn((clerk, tx) => delete_purchase(clerk, edit tx, id))
}

// This is for a purchase that was entered wrongly. Its lot goes with it.
fn delete_purchase(clerk: InTurn<Clerk>, edit tx: Tx, id: Int) {
  books = clerk.books
  matched = tx.one<Int>("""
    select lot.id from {access.lots(books)} join {access.matches(books)} on lot_id = lot.id
    where purchase_id = {id} limit 1
    """)
  if matched is not none {
    fail error.conflict("A resale has been matched to this purchase.", code: "already_claimed")
  }

  check_no_cuts(books, edit tx, id)
  tx.must_change("delete from {access.editable_purchases(clerk)} where id = {id}")
}
