// Takes random steps on the server and on the ledger, and compares their rows after each. This is
// what ties the ledger's proofs to the server's statements.
import json
import keys
import random { Rng }
import sql
import server/scenarios
import server/test_db
import ./scene { Distributor, add_distributor, admin, cents_at }

with scenarios, Keys, KeyChecks = scene.server_keys()

test "the server's rows are those of the proved ledger" {
  set_time_limit(5m)
  seed = each(0..16)
  scene.with_distributor(acme => {
    distributors: List<Distributor> = [copy acme, add_distributor("bolt")]
    var run = Run { distributors, rng: random.new(u64(seed)), ledger: Ledger() }
    run.buy("P")
    run.approve("A")
    run.sell("K")
    for step in 1..=100 {
      if seed >= 12 and step % 3 == 0 { run.correct() }
      if seed >= 8 and step % 10 == 0 { run.recount("H{step}") }
      match run.rng.below(18) {
        0..=2 => run.buy("P{step}")
        3 => run.approve("A{step}")
        4 => run.amend()
        5..=7 => run.cut("C{step}")
        8 => run.withdraw()
        9..=11 => run.give_back("R{step}")
        else => run.sell("K{step}")
      }

      run.expect_same_rows()
    }

    expect run.ledger.matches.size > 10
  })
}

// The distributors take turns to begin a resale, so its position says whose it is.
type Run {
  distributors: List<Distributor>,
  rng: Rng,
  ledger: Ledger,
  purchase_ids: List<(Int, Int)> = [],
  cut_ids: List<Int> = [],
  withdrawn_lots: Set<Int> = Set(),
  report_ids: [Int?; 2] = [none, none],
}

fn day(text: Str) -> Date { Date.parse(text) else panic("that's a date") }

fn numbers(query: Sql) -> List<List<Int>> {
  test_db.rows(query).map(row => row.map(value => value?.to_int() else panic("that's a number")))
}

fn columns(values: [Int]) -> List<Int> { copy values }

fn Run.expect_same_rows(self) {
  var lots = List<List<Int>>()
  for at, lot in @ledger.lots {
    if not @withdrawn_lots.has(at) { lots.push([at, lot.cost.units, lot.units, lot.claimed]) }
  }

  expect numbers("select id - 1, (cost * 100)::int, units, claimed from lot order by id") == lots
  expect numbers("""
    select (unit_price * 100)::int from purchase join lot on purchase_id = purchase.id
    where cut_id is null order by lot.id
    """)
    == @ledger.purchases.map(bought => columns([bought.paid.units]))
  expect numbers("select (price * 100)::int, quantity_limit, used from approval order by id")
    == @ledger.approvals.map(each => columns([each.price.units, each.limit, each.used]))
  expect numbers("select quantity, returned from resale order by id")
    == @ledger.sales.map(sale => columns([Int(sale.sold), sale.returned]))
  expect saved_matches() == @ledger.matches
}

fn saved_matches() -> List<MatchRow> {
  rows = numbers("""
    select resale_id - 1, approval_id - 1, lot_id - 1, (unit_credit * 100)::int, live
    from resale_match order by id desc
    """)
  rows.map(row => MatchRow {
    sale: row[0],
    approval: row[1],
    lot: row[2],
    unit_credit: Money.units(row[3]),
    live: row[4],
  })
}

fn Run.buy(edit self, reference: Str) {
  (quantity, paid) = (2 + @rng.below(6), Money.units(800 + 100 * @rng.below(3)))
  by = @rng.below(2)
  @purchase_ids.push((by, @distributors[by].buy(reference, quantity, paid, "2027-01-05")))
  @ledger.buy(quantity, paid, day("2027-01-05"))
}

fn Run.correct(edit self) {
  (at, paid) = (@rng.below(@purchase_ids.size), Money.units(700 + 100 * @rng.below(5)))
  (by, id) = @purchase_ids[at]
  expect @distributors[by].correct(id, paid).status()
    == if @ledger.correct(at, paid) { 200 } else { 409 }
}

fn Run.cut(edit self, reference: Str) {
  (lot, quantity) = (@ledger.lots[@rng.below(@ledger.lots.size)], 1 + @rng.below(3))
  (by, id) = @purchase_ids[lot.purchase]
  to: Price = max(lot.cost - 1, 0)

  // Each cut makes a lot, so this puts their days out of order, with some ties.
  cut_on = "2027-01-{20 + @ledger.lots.size * 2 % 5}"
  reply = @distributors[by].cut(id, reference, quantity, lot.cost, to, cut_on)
  expect (reply.status() == 201) == @ledger.cut(lot.purchase, quantity, lot.cost, to, day(cut_on))
  if reply.status() == 201 { @cut_ids.push(reply.int_at("id")) }
}

fn Run.withdraw(edit self) {
  if @cut_ids.is_empty() { return }
  at = @rng.below(@cut_ids.size)
  lot = @ledger.cuts[at].lot
  (by, id) = @purchase_ids[@ledger.lots[lot].purchase]
  status = @distributors[by].withdraw(id, @cut_ids[at]).status()
  expect status == if @ledger.withdraw(at) { 204 } else { 409 }
  if status == 204 {
    _ = @cut_ids.remove(at)
    @withdrawn_lots.add(lot)
  }
}

// Replaces a distributor's stock report. The ledger isn't told, since that changes none of its
// rows.
fn Run.recount(edit self, reference: Str) {
  by = @rng.below(2)
  if @report_ids[by] is some(id) { expect @distributors[by].withdraw_report(id).status() == 204 }
  @report_ids[by] = @distributors[by].report(reference, @rng.below(30))
}

// Returns each purchase's share, by its id.
fn Run.stock(self, by: Int) -> Map<Int, Int> {
  shown = @distributors[by].get("stock?sku=CB-20&on=2027-02-10")
  Map.of_pairs(
    List.filled_by(
      shown.int_at("items.size"),
      at => (shown.int_at("items.{at}.purchase_id"), shown.int_at("items.{at}.units")),
    )
  )
}

fn Run.approve(edit self, reference: Str) {
  (price, limit) = (Money.units(650 + 99 * @rng.below(3)), 2 + @rng.below(20))
  _ = scene.approve(reference, price, limit, @distributors.map(each => each.id))
  @ledger.approve(price, day("2027-01-10"), day("2027-02-28"), limit)
}

fn Run.amend(edit self) {
  (at, limit, is_closed) = (@rng.below(@ledger.approvals.size), @rng.below(25), @rng.below(4) == 0)
  change = json.object().put("quantity_limit", limit).put("is_closed", is_closed)
  reply = admin().patch("/approvals/{at + 1}", change.finish())
  expect (reply.status() == 200) == @ledger.amend(at, limit, day("2027-02-28"), is_closed)
}

// The ledger is given the approvals and the lots that the server used, in the same order, and
// the shares that it showed.
fn Run.sell(edit self, reference: Str) {
  sale = min(@rng.below(2 * @ledger.sales.size + 1), @ledger.sales.size)
  var sold = 1 + @rng.below(8)
  if @ledger.sales.get(sale) is some(earlier) and @rng.below(4) > 0 { sold = earlier.sold }
  var stock = @stock(sale % 2)
  reply = @distributors[sale % 2].claim(reference, [scene.sale("S{sale}", sold)])
  if not @ledger.record(sale, sold) {
    expect scene.rejections_of(reply, 0) == "{sold} differs_from_earlier"
    return
  }

  saved = saved_matches()
  new = saved[..saved.size - @ledger.matches.size].reversed()
  approvals = Set.of(new.map(each => each.approval)).keys()
  lots = Set.of(new.map(each => each.lot)).keys()
  var shares = List<Units>()
  for at in lots {
    lot = @ledger.lots[at]
    edit left = stock[@purchase_ids[lot.purchase].1]
    shares.push(left)
    left -= min(left, lot.units - lot.claimed)
  }

  expect cents_at(reply, "credit")
    == @ledger.sell(sale, day("2027-02-10"), approvals, lots, shares).units
}

fn Run.give_back(edit self, reference: Str) {
  (sale, quantity) = (@rng.below(@ledger.sales.size), 1 + @rng.below(6))
  reply =
    @distributors[sale % 2].claim(reference, [scene.give_back(reference, "S{sale}", quantity)])
  taken = @ledger.give_back(sale, quantity)
  expect (reply.int_at("lines.0.accepted"), cents_at(reply, "credit"))
    == (Int(taken.accepted), -taken.amount.units)
}
