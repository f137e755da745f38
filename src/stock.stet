// Loads what shelf.stet needs, and shows the stock that a resale could be matched to.
import error
import json { Json }
import sql { Row }
import time { Date }
import server/db { Page, Tx }
import server/http
import server/verbs { Verbs }
import ./access { Books, StockTables }
import ./shelf { Bought, Count, Cutoff, Shelf }
import ./values { Code, Paging, Units }

pub fn add_routes(edit router: access.Router) {
  router.query("GET /distributors/:distributor/stock", list_stock)
}

data Whose<T> { distributor_id: Int, row: T }
Whose<T: Row> is Row

// Returns the shelf of each of these distributors that has reported a product.
pub fn shelves_by_distributor(
  edit tx: Tx,
  tables: StockTables,
  sku: Str,
  distributor_ids: [Int],
) -> Map<Int, Shelf> {
  reporters = tx.all<Int>("""
    select distinct distributor_id from {tables.counts}
    where sku = {sku} and distributor_id = any({distributor_ids})
    """)
  if reporters.is_empty() { return Map() }

  // A count's balance loses the matches that span its day, from their purchase to their resale. It
  // gains the reversals that do, from their purchase to their return. So each is a change at one
  // day that's undone at a later one, and a running total gives every balance at once.
  //
  // These use subqueries, and `offset 0`, so that each step follows an index. Joins were planned as
  // every pair of rows whenever the tables had outgrown their statistics.
  purchases = tables.purchases.where("sku = {sku} and distributor_id = any({reporters})")
  resales = tables.resales.where("sku = {sku} and distributor_id = any({reporters})")
  counts = tx.all<Whose<Count>>("""
    select distributor_id, day as counted_on, on_hand + total as balance
    from (
      select distributor_id, day, min(on_hand) as on_hand,
        sum(sum(units)) over (partition by distributor_id order by day) as total
      from (
        select distributor_id, counted_on as day, on_hand, 0 as units from {tables.counts}
        where sku = {sku} and distributor_id = any({reporters})
        union all
        select distributor_id, purchased_on, null,
          -(select sum(claimed) from {tables.lots} where purchase_id = purchase.id)
        from {purchases}
        union all
        select distributor_id, sold_on, null,
          (select sum(quantity) from {tables.matches} where resale_id = resale.id)
        from {resales}
        union all
        select distributor_id, returned_on, null,
          -(select sum(quantity) from {tables.reversals} where return_id = back.id)
        from {resales},
          lateral (select id, returned_on from {tables.returns} where resale_id = resale.id offset 0) back
        where returned > 0
      ) change
      group by distributor_id, day
    ) totals
    where on_hand is not null
    """)
  bought = tx.all<Whose<Bought>>("""
    select distributor_id, id, purchased_on,
      quantity - (select coalesce(sum(claimed), 0) from {tables.lots} where purchase_id = purchase.id) as unclaimed
    from {purchases}
    """)

  var rows = Map.of(reporters, id => (id, (List<Count>(), List<Bought>())))
  for each in counts { rows[each.distributor_id].0.push(each.row) }
  for each in bought { rows[each.distributor_id].1.push(each.row) }
  Map.of_pairs(rows.map((id, own) => (id, Shelf(own.0, own.1))))
}

// Returns none if the distributor hasn't reported that product.
fn load_shelf(books: Books, edit tx: Tx, sku: Str) -> Shelf? {
  id = books.distributor_id
  var found = shelves_by_distributor(edit tx, access.stock_tables(books), sku, [id])
  found.swap_remove(id)
}

// Returns the shelves of those products that the distributor has reported.
pub fn shelves_by_sku(books: Books, edit tx: Tx, skus: [Text]) -> Map<Text, Shelf> {
  reported =
    tx.all<Text>("select distinct sku from {access.stock_counts(books)} where sku = any({skus})")
  Map.of_pairs(reported.filter_map(sku => (copy sku, try load_shelf(books, edit tx, sku))))
}

// Returns the unclaimed lots that a resale could use. Those of the cutoff's own purchase may have
// more units than its share.
pub fn lots_for(books: Books, sku: Str, sold_on: Date, cutoff: Cutoff?) -> sql.Rows<access.Lots> {
  lots = access.lots(books).where("sku = {sku} and purchased_on <= {sold_on} and claimed < units")
  end = cutoff else return lots
  first_id = if end.share > 0 { end.purchase.id } else { end.purchase.id + 1 }
  lots.where("(purchased_on, purchase_id) >= ({end.purchase.purchased_on}, {first_id})")
}

// Both are needed, but the refusal names no `field`. If it did, or if these weren't optional,
// two_worlds would try every pair of words in them, and the tests that use it wouldn't finish.
data Wanted is http.Query { sku: Code? = none, on: Date? = none }

data Unclaimed is Row { purchased_on: Date, purchase_id: Int, purchase: Text, units: Units }
data Share is Json { purchase_id: Int, purchase: Text, units: Units }

fn list_stock(books: Books, edit tx: Tx, wanted: Wanted, paging: Paging) -> Page<Share> {
  (some(sku), some(day)) =
    (wanted.sku, wanted.on) else fail error.bad_request("The query needs both sku and on.")
  cutoff = load_shelf(books, edit tx, sku)?.cutoff(day)
  rows: sql.Rows<Unclaimed> = """
    select lot.purchased_on, purchase_id, reference as purchase, sum(units - claimed) as units
    from {lots_for(books, sku, day, cutoff)}
      join {access.purchases(books)} on purchase.id = purchase_id
    group by lot.purchased_on, purchase_id, reference
    """
  page = tx.page<Unclaimed>(rows, "purchased_on, purchase_id", paging.page())
  items = page.items.map(each => Share {
    purchase_id: each.purchase_id,
    purchase: each.purchase,
    units: if cutoff is some(end) and end.purchase.id == each.purchase_id {
      end.share
    } else {
      each.units
    },
  })

  Page { items, next: page.next }
}
