// Price cuts that billing has credited on a distributor's stock. They lower what those units cost,
// and so what they can still earn.
import error
import json { Json }
import sql { Row }
import time { Date }
import server/db { Tx }
import server/http { Created }
import server/verbs { Verbs }
import ./access { Bookkeeper, Books }
import ./allot
import ./matching { Lot }
import ./purchases { Purchase }
import ./values { Code, Money, Price, Quantity, Units }

pub fn add_routes(edit router: access.Router) {
  router.change("POST /distributors/:distributor/purchases/:id/price-cuts", add_price_cut)
}

// A purchase's units can have different costs, so `from_price` says which of them were cut.
data NewPriceCut is Json {
  reference: Code,
  quantity: Quantity,
  from_price: Price,
  to_price: Price,
  cut_on: Date,
}

pub data PriceCut is Json, Row {
  id: Int,
  reference: Text,
  quantity: Quantity,
  from_price: Price,
  to_price: Price,
  cut_on: Date,
  amount: Money,
}

fn add_price_cut(keeper: Bookkeeper, edit tx: Tx, id: Int, new: NewPriceCut) -> Created<PriceCut> {
  books = keeper.locked.books
  purchase = error.found(tx.find<Purchase>(access.purchases(books), id))
  error.check(new.to_price < new.from_price, "to_price has to be less than from_price.")
  error.check(new.cut_on >= purchase.purchased_on, "cut_on can't be before the purchase.")

  cut = tx.execute_one<PriceCut>("""
    insert into {access.editable_price_cuts(keeper)}
      (distributor_id, purchase_id, reference, quantity, from_price, to_price, cut_on)
    values ({books.distributor_id}, {id}, {new.reference}, {new.quantity}, {new.from_price},
      {new.to_price}, {new.cut_on})
    on conflict (purchase_id, reference) do nothing returning *
    """)
    else fail error.conflict("A cut on this purchase already has that reference.", code: "taken")

  move_to_new_lot(keeper, edit tx, purchase, cut)
  Created(cut)
}

// A claimed unit is already down to its approved price, so only unclaimed ones can be cut.
fn move_to_new_lot(keeper: Bookkeeper, edit tx: Tx, purchase: Purchase, cut: PriceCut) {
  lots = access.editable_lots(keeper.locked)
  sources = tx.all<Lot>("""
    select id, purchased_on, cost, units - claimed as unclaimed from {lots}
    where purchase_id = {purchase.id} and cost = {cut.from_price} and claimed < units order by id
    """)
  unclaimed: List<Units> = sources.map(lot => lot.unclaimed)
  if unclaimed.sum() < cut.quantity {
    fail error.conflict(
      "The purchase doesn't have that many unclaimed units that cost from_price.",
      code: "too_few_units",
    )
  }

  distributor_id = keeper.locked.books.distributor_id
  for at, share in allot.in_order(cut.quantity, unclaimed) {
    if share == 0 { continue }
    tx.must_change("update {lots} set units = units - {share} where id = {sources[at].id}")
    tx.execute("""
      insert into {access.editable_cut_sources(keeper)} (distributor_id, cut_id, lot_id, units)
      values ({distributor_id}, {cut.id}, {sources[at].id}, {share})
      """)
  }

  tx.execute("""
    insert into {lots} (distributor_id, purchase_id, sku, purchased_on, cost, units, cut_on, cut_id)
    values ({distributor_id}, {purchase.id}, {purchase.sku}, {purchase.purchased_on},
      {cut.to_price}, {cut.quantity}, {cut.cut_on}, {cut.id})
    """)
}

pub fn of_purchase(books: Books, edit tx: Tx, purchase_id: Int) -> List<PriceCut> {
  tx.all<PriceCut>(
    "select * from {access.price_cuts(books)} where purchase_id = {purchase_id} order by id"
  )
}
