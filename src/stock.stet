// Loads what shelf.stet needs, and then the stock that the reports leave for a resale.
import error
import json { Json }
import sql { Row }
import time { Date }
import server/db { Page, Tx }
import server/http
import server/verbs { Verbs }
import ./access { Books, StockTables }
import ./exposure { Supply }
import ./shares { Shares }
import ./shelf { Bought, Count, Cutoff, Shelf }
import ./values { Code, Paging, Units }

pub fn add_routes(edit router: access.Router) {
  router.query("GET /distributors/:distributor/stock", list_stock)
}

// ## Shelves

data Whose<T> { distributor_id: Int, row: T }
Whose<T: Row> is Row

// Returns the shelf of each of these distributors that has reported a product.
pub fn shelves_by_distributor(
  edit tx: Tx,
  tables: StockTables,
  sku: Str,
  distributor_ids: [Int],
) -> Map<Int, Shelf> {
  reporters = tx.all<Int>("""
    select distinct distributor_id from {tables.counts}
    where sku = {sku} and distributor_id = any({distributor_ids})
    """)
  if reporters.is_empty() { return Map() }

  // A count's balance loses the matches that span its day, from their purchase to their resale. It
  // gains the reversals that do, from their purchase to their return. So each is a change at one
  // day that's undone at a later one, and a running total gives every balance at once.
  //
  // These use subqueries, and `offset 0`, so that each step follows an index. Joins were planned as
  // every pair of rows whenever the tables had outgrown their statistics.
  purchases = tables.purchases.where("sku = {sku} and distributor_id = any({reporters})")
  resales = tables.resales.where("sku = {sku} and distributor_id = any({reporters})")
  counts = tx.all<Whose<Count>>("""
    select distributor_id, day as counted_on, on_hand + total as balance
    from (
      select distributor_id, day, min(on_hand) as on_hand,
        sum(sum(units)) over (partition by distributor_id order by day) as total
      from (
        select distributor_id, counted_on as day, on_hand, 0 as units from {tables.counts}
        where sku = {sku} and distributor_id = any({reporters})
        union all
        select distributor_id, purchased_on, null,
          -(select sum(claimed) from {tables.lots} where purchase_id = purchase.id)
        from {purchases}
        union all
        select distributor_id, sold_on, null,
          (select sum(quantity) from {tables.matches} where resale_id = resale.id)
        from {resales}
        union all
        select distributor_id, returned_on, null,
          -(select sum(quantity) from {tables.reversals} where return_id = back.id)
        from {resales},
          lateral (select id, returned_on from {tables.returns} where resale_id = resale.id offset 0) back
        where returned > 0
      ) change
      group by distributor_id, day
    ) totals
    where on_hand is not null
    """)
  bought = tx.all<Whose<Bought>>("""
    select distributor_id, id, purchased_on,
      quantity - (select coalesce(sum(claimed), 0) from {tables.lots} where purchase_id = purchase.id) as unclaimed
    from {purchases}
    """)

  var rows = Map.of(reporters, id => (id, (List<Count>(), List<Bought>())))
  for each in counts { rows[each.distributor_id].0.push(each.row) }
  for each in bought { rows[each.distributor_id].1.push(each.row) }
  Map.of_pairs(rows.map((id, own) => (id, Shelf(own.0, own.1))))
}

// Returns none if the distributor hasn't reported that product.
fn load_shelf(books: Books, edit tx: Tx, sku: Str) -> Shelf? {
  id = books.distributor_id
  var found = shelves_by_distributor(edit tx, access.stock_tables(books), sku, [id])
  found.swap_remove(id)
}

// Returns the shelves of those products that the distributor has reported.
pub fn shelves_by_sku(books: Books, edit tx: Tx, skus: [Text]) -> Map<Text, Shelf> {
  reported =
    tx.all<Text>("select distinct sku from {access.stock_counts(books)} where sku = any({skus})")
  Map.of_pairs(reported.filter_map(sku => (copy sku, try load_shelf(books, edit tx, sku))))
}

// ## What the reports leave

fn unclaimed(lots: sql.Rows<access.Lots>, sku: Str, bought_by: Date) -> sql.Rows<access.Lots> {
  lots.where("sku = {sku} and purchased_on <= {bought_by} and claimed < units")
}

// Returns the unclaimed lots that a resale could use. The first purchase's may have more units than
// its share, so draw each of them from `Shares`.
pub fn lots_for(books: Books, sku: Str, sold_on: Date, cutoff: Cutoff?) -> sql.Rows<access.Lots> {
  lots = unclaimed(access.lots(books), sku, sold_on)
  start = shares.start_of(cutoff else return lots)
  lots.where("(purchased_on, purchase_id) >= ({start.purchased_on}, {start.purchase_id})")
}

// The units at one cost. Those of the purchase at a start are kept apart, and have its id.
data AtCost is Row { start_id: Int?, supply: Supply }

// Returns some distributors' unclaimed units of a product, by cost, that were bought by a day.
// `cutoffs` is by distributor, and a share is filled with its purchase's dearest units. No supply
// counts more than the `most` that could be claimed.
pub fn supplies(
  edit tx: Tx,
  all_lots: sql.Rows<access.Lots>,
  sku: Str,
  bought_by: Date,
  distributor_ids: [Int],
  cutoffs: Map<Int, Cutoff>,
  most: Units,
) -> List<Supply> {
  lots = unclaimed(all_lots, sku, bought_by)

  // Those with no cutoff are read in one scan, which is faster than a lookup for each. If that's
  // everyone, the longer statement below would only cost more to plan and to run.
  unlimited = distributor_ids.filter(id => not cutoffs.has(id))
  if cutoffs.is_empty() {
    return tx.all<Supply>("""
      select cost, least(sum(units - claimed), {most}) as units
      from {lots} where distributor_id = any({unlimited}) group by cost
      """)
  }

  starts = cutoffs.values().map(cutoff => shares.start_of(cutoff))
  (days, ids) = (starts.map(start => start.purchased_on), starts.map(start => start.purchase_id))

  // Each of unnest's lists is in a subquery, which hides its size. If Postgres saw that they were
  // short, it would plan this again for each approval, and that takes longer than running it.
  dearest_first = tx.all<AtCost>("""
    select start_id, cost, least(sum(units), {most}) as units
    from (
      select null::bigint as start_id, cost, sum(units - claimed) as units
      from {lots} where distributor_id = any({unlimited}) group by cost
      union all
      select case when purchase_id = start.id then start.id end, cost, units - claimed
      from unnest(
          (select {cutoffs.keys()}::bigint[]), (select {days}::date[]), (select {ids}::bigint[])
        ) as start (distributor_id, day, id),
        lateral (
          select purchase_id, cost, units, claimed from {lots}
          where lot.distributor_id = start.distributor_id
            and (purchased_on, purchase_id) >= (start.day, start.id)
          offset 0) from_start
    ) in_stock
    group by start_id, cost order by cost desc
    """)

  var left = Shares(cutoffs.values()), found = List<Supply>()
  for each in dearest_first {
    var supply = each.supply
    if each.start_id is some(id) { supply.units = left.draw(id, supply.units) }
    found.push(supply)
  }

  found
}

// ## Showing the stock

// Both are needed, but the refusal names no `field`. If it did, or if these weren't optional,
// two_worlds would try every pair of words in them, and the tests that use it wouldn't finish.
data Wanted is http.Query { sku: Code? = none, on: Date? = none }

data Share is Json { purchase_id: Int, purchase: Text, units: Units }
data Unclaimed is Row { purchased_on: Date, purchase_id: Int, purchase: Text, units: Units }

fn list_stock(books: Books, edit tx: Tx, wanted: Wanted, paging: Paging) -> Page<Share> {
  (some(sku), some(day)) =
    (wanted.sku, wanted.on) else fail error.bad_request("The query needs both sku and on.")
  cutoff = load_shelf(books, edit tx, sku)?.cutoff(day)
  rows: sql.Rows<Unclaimed> = """
    select lot.purchased_on, purchase_id, reference as purchase, sum(units - claimed) as units
    from {lots_for(books, sku, day, cutoff)}
      join {access.purchases(books)} on purchase.id = purchase_id
    group by lot.purchased_on, purchase_id, reference
    """
  page = tx.page<Unclaimed>(rows, "purchased_on, purchase_id", paging.page())
  var left = Shares.under(cutoff), items = List<Share>()
  for each in page.items {
    units = left.draw(each.purchase_id, each.units)
    items.push(Share { purchase_id: each.purchase_id, purchase: each.purchase, units })
  }

  Page { items, next: page.next }
}
