// Takes random steps on the server and on the model, side by side, and compares what they answer.
// Few values are drawn, so that steps often meet.
import json
import keys
import random { Rng }
import time { Date }
import server/scenarios { Reply }
import server/test_db
import ./model { Approval, Basis, Line, Model, Outcome, Purchase, Report, Resale, Return }
import ./scene { Distributor, add_distributor, admin, cents_at }
import ./values { Money }

with scenarios, Keys, KeyChecks = scene.server_keys()

test "the server agrees with a model that follows each unit" {
  set_time_limit(5m)
  seed = each(0..12)
  scene.with_distributor(acme => {
    var trial = Trial(acme, seed)
    for n in 1..=5 {
      trial.buy("P-{n}")
      trial.approve("A-{n}")
    }

    for step in 1..=120 {
      match trial.rng.below(34) {
        0..=4 => trial.buy("P{step}")
        5..=8 => trial.cut("C{step}")
        9 => trial.delete_purchase()
        10..=11 => trial.approve("A{step}")
        12..=15 => trial.amend()
        16 => trial.share()
        17 => trial.change_standard_price()
        18..=19 => trial.pass_time()
        20..=21 => trial.withdraw()
        else => trial.claim("K{step}")
      }

      if step % 5 == 0 { trial.expect_approvals() }
    }

    trial.expect_purchases()
    trial.expect_credits()
  })
}

// Here the steps crowd onto one purchase at a time, so that cuts share units and prices.
test "the server agrees with the model as cuts pile up and are withdrawn" {
  set_time_limit(5m)
  seed = each(0..8)
  scene.with_distributor(acme => {
    var trial = Trial(acme, seed)
    for n in 1..=8 { trial.approve("A-{n}") }
    for step in 0..150 {
      if step % 50 == 0 { trial.buy("P{step}", least: 12) }
      match trial.rng.below(10) {
        0..=4 => trial.cut("C{step}", among_last: 1)
        5..=7 => trial.withdraw()
        else => trial.claim("K{step}")
      }

      trial.expect_purchases()
    }

    expect trial.model.cuts.count(cut => cut.is_withdrawn) > 5
    trial.expect_approvals()
    trial.expect_credits()
  })
}

test "the server agrees with the model as stock reports come and go" {
  set_time_limit(5m)
  seed = each(0..10)
  scene.with_distributor(acme => {
    var trial = Trial(acme, seed)
    for n in 1..=8 {
      trial.buy("P-{n}", least: 5)
      trial.approve("A-{n}", latest_start: 5)
    }

    for step in 1..=120 {
      before = balances()
      match trial.rng.below(30) {
        0..=3 => trial.buy("P{step}", least: 5)
        4..=6 => trial.cut("C{step}")
        7 => trial.withdraw()
        8 => trial.delete_purchase()
        9 => trial.approve("A{step}", latest_start: 5)
        10 => trial.pass_time()
        11..=14 => trial.report("H{step}")
        15..=17 => trial.withdraw_report()
        else => trial.claim("K{step}", most_lines: 8)
      }

      // However the shares are worked out, no step takes a report past what it had on hand.
      for count, balance in balances() {
        if before.get(count) is some(earlier) { expect balance >= min(earlier, 0) }
      }

      trial.expect_stock()
      if step % 5 == 0 { trial.expect_approvals() }
    }

    expect test_db.rows("select id from claim where answer::text like '%not_in_stock%'").size > 0
    trial.expect_purchases()
    trial.expect_credits()
  })
}

test "the server agrees with the model as prices are corrected" {
  set_time_limit(5m)
  seed = each(0..8)
  scene.with_distributor(acme => {
    var trial = Trial(acme, seed), outcomes = Set<Text>()
    for n in 1..=6 {
      trial.buy("P-{n}", least: 8)
      trial.approve("A-{n}")
    }

    for step in 1..=120 {
      match trial.rng.below(30) {
        0..=1 => trial.buy("P{step}", least: 8)
        2..=3 => trial.cut("C{step}")
        4..=5 => trial.withdraw()
        6 => trial.delete_purchase()
        7..=8 => trial.approve("A{step}", latest_start: 5)
        9 => trial.report("H{step}")
        10 => trial.withdraw_report()
        11..=19 => {
          outcomes.add(trial.correct())
          trial.expect_purchases()
          trial.expect_approvals()
          trial.expect_stock()
        }
        else => trial.claim("K{step}", most_lines: 6)
      }

      expect matches_below_approved_price() == 0
    }

    expect outcomes.has("200") and outcomes.has("409 already_claimed")
    trial.expect_credits()
  })
}

// Here the lines share a few references, so that each is sent many times, with other details.
test "the server agrees with the model as resales and returns are sent again" {
  set_time_limit(5m)
  seed = each(0..8)
  scene.with_distributor(acme => {
    var trial = Trial(acme, seed)
    for step in 0..80 {
      if step % 8 == 0 {
        trial.buy("P{step}", least: 12)
        trial.approve("A{step}")
      }

      if step == 40 { trial.report("H{step}") }
      trial.claim_again("K{step}", family: step / 8)
      trial.expect_stock()
    }

    expect test_db.rows("""
      select reference from customer_return group by distributor_id, reference having count(*) > 1
      """).size
      > 0
    trial.expect_approvals()
    trial.expect_purchases()
    trial.expect_credits()
  })
}

// Counts the live claims that leave a unit cheaper than was approved, at today's price and cuts.
fn matches_below_approved_price() -> Int {
  test_db.rows("""
    select resale_match.id
    from resale_match join lot on lot.id = lot_id join approval on approval.id = approval_id
    where live > 0 and unit_credit > 0 and cost - unit_credit < price
    """).size
}

// Returns what each line of a report had on hand or got back, less what later resales have of it.
fn balances() -> Map<Text, Int> {
  rows = test_db.rows("""
    select report_id || sku, on_hand + (
      select coalesce(sum(case when sold_on > counted_on then -live else (
        select sum(reversal.quantity) from reversal join customer_return on id = return_id
        where match_id = resale_match.id and returned_on > counted_on) end), 0)
      from resale_match join resale on resale.id = resale_id join lot on lot.id = lot_id
      where (lot.distributor_id, lot.sku) = (stock_count.distributor_id, stock_count.sku)
        and purchased_on <= counted_on)
    from stock_count
    """)
  Map.of(
    rows,
    row => (row[0] else panic("it has a key"), row[1]?.to_int() else panic("that's a number")),
  )
}

type Trial {
  distributors: List<Distributor>,
  rng: Rng,
  model: Model,
  purchase_ids: List<Int> = [],
  cut_ids: List<Int> = [],
  report_ids: List<Int> = [],
  approval_ids: List<Int> = [],
  resales: [List<Resale>; 2] = [[], []],            // what each distributor has sent
  returns: Map<(Int, Text), ReturnTotals> = Map(),  // by distributor and reference
}

data ReturnTotals { largest_sent: Int = 0, accepted: Int = 0 }

fn Trial.new(acme: Distributor, seed: Int) -> Trial {
  scene.extend_catalog()
  Trial {
    distributors: [copy acme, add_distributor("bolt")],
    rng: random.new(u64(seed)),
    model: Model(6 * 24 + 9, Map.of_pairs([("CB-20", 1000), ("SW-15", 1200)])),
  }
}

// A scene begins at 09:00 UTC on day 6.
fn date(day: Int) -> Text {
  "{Date.of(2027, 3, 1)?.plus_days(day - 6) else panic("that's a date")}"
}

fn Trial.one_in(edit self, n: Int) -> Bool { @rng.below(n) == 0 }

fn Trial.some_sku(edit self) -> Text {
  if @one_in(5) { "SW-15" } else { "CB-20" }
}

fn Trial.some_customer(edit self) -> Text {
  if @one_in(6) { "PORT" } else { "CITY" }
}

// ## The manufacturer's steps

fn Trial.buy(edit self, reference: Str, least: Int = 2) {
  new = Purchase {
    distributor: @rng.below(2),
    reference,
    sku: @some_sku(),
    quantity: least + @rng.below(6),
    paid: 900 + 125 * @rng.below(3),
    day: 1 + @rng.below(1 + @rng.below(7)),
  }

  buyer = @distributors[new.distributor]
  @purchase_ids.push(
    buyer.buy(reference, new.quantity, Money.units(new.paid), date(new.day), new.sku)
  )
  @model.buy(new)
}

fn Trial.cut(edit self, reference: Str, among_last: Int? = none) {
  at = @purchase_ids.size - 1 - @rng.below(among_last else @purchase_ids.size)
  bought = @model.purchases[at]
  (quantity, day) = (1 + @rng.below(3), bought.day + @rng.below(4))
  from = bought.paid - 150 * (@rng.below(3) / 2)
  to = from - 150
  reply = @distributors[bought.distributor].cut(
    @purchase_ids[at],
    reference,
    quantity,
    Money.units(from),
    Money.units(to),
    date(day),
  )
  expect reply.status() == @model.cut(at, quantity, from, to, day)
  if reply.status() == 201 {
    @cut_ids.push(reply.int_at("id"))
    expect lots_passed_over(reply.int_at("id")) == 0
  }
}

// Counts the lots in which a new cut left unclaimed units that reached its price before some that
// it took.
fn lots_passed_over(cut_id: Int) -> Int {
  test_db.rows("""
    select passed.id from cut_source
      join lot taken on taken.id = lot_id
      join lot passed on (passed.purchase_id, passed.cost) = (taken.purchase_id, taken.cost)
    where cut_source.cut_id = {cut_id} and passed.claimed < passed.units and passed.cut_on < taken.cut_on
    """).size
}

// Most are recent cuts, since an old one has usually been matched.
fn Trial.withdraw(edit self) {
  if @cut_ids.is_empty() { return }
  at = @cut_ids.size - 1 - @rng.below(min(@cut_ids.size, 1 + @rng.below(10)))
  purchase = @model.cuts[at].purchase
  buyer = @distributors[@model.purchases[purchase].distributor]
  expect scene.outcome_of(buyer.withdraw(@purchase_ids[purchase], @cut_ids[at]))
    == @model.withdraw(at)
}

fn Trial.purchase_path(self, at: Int) -> Text {
  @distributors[@model.purchases[at].distributor].path("purchases/{@purchase_ids[at]}")
}

// Some of these prices are below an approved one, and some are the price that it has.
fn Trial.correct(edit self) -> Text {
  (at, paid) = (@rng.below(@purchase_ids.size), 650 + 125 * @rng.below(6))
  buyer = @distributors[@model.purchases[at].distributor]
  outcome = scene.outcome_of(buyer.correct(@purchase_ids[at], Money.units(paid)))
  expect outcome == @model.correct(at, paid)
  outcome
}

fn Trial.delete_purchase(edit self) {
  at = @rng.below(@purchase_ids.size)
  expect admin().delete(@purchase_path(at)).status() == @model.delete(at)
}

fn Trial.change_standard_price(edit self) {
  (sku, cents) = (@some_sku(), 750 + 200 * @rng.below(4))
  path = "/products/{if sku == "CB-20" { 1 } else { 2 }}"
  expect admin()
      .patch(path, json.object().put("standard_price", Money.units(cents)).finish())
      .status()
    == 200
  @model.standard_prices[sku] = cents
}

fn Trial.pass_time(edit self) {
  hours = 1 + @rng.below(10)
  scenarios.move_clock(1h * hours)
  @model.hour += hours
}

fn Trial.approve(edit self, reference: Str, latest_start: Int = 3) {
  new = Approval {
    reference,
    customer: @some_customer(),
    sku: @some_sku(),
    price: 700 + 99 * @rng.below(3),
    limit: 2 + @rng.below(20),
    first_day: 1 + @rng.below(latest_start),
    last_day: 5 + @rng.below(4),
    distributors: if @one_in(3) { [@rng.below(2)] } else { [0, 1] },
  }

  @approval_ids.push(
    scene.approve(
      reference,
      Money.units(new.price),
      new.limit,
      new.distributors.map(at => @distributors[at].id),
      date(new.first_day),
      date(new.last_day),
      new.customer,
      new.sku,
    )
  )
  @model.approvals.push(new)
}

fn Trial.amend(edit self) {
  at = @rng.below(@approval_ids.size)
  var amended = copy @model.approvals[at]
  change = match @rng.below(5) {
    0..=1 => {
      amended.limit = max(@model.used(at) - 1 + @rng.below(2) * (1 + @rng.below(9)), 0)
      json.object().put("quantity_limit", amended.limit)
    }
    2..=3 => {
      amended.last_day = 2 + @rng.below(8)
      json.object().put("ends_on", date(amended.last_day))
    }
    else => {
      amended.is_closed = not amended.is_closed
      json.object().put("is_closed", amended.is_closed)
    }
  }

  expect admin().patch("/approvals/{@approval_ids[at]}", change.finish()).status()
    == @model.amend(at, amended)
}

fn Trial.share(edit self) {
  (at, by) = (@rng.below(@approval_ids.size), @rng.below(2))
  expect admin()
      .put("/approvals/{@approval_ids[at]}/distributors/{@distributors[by].id}", "")
      .status()
    == 200
  @model.approvals[at].distributors.push_unique(by)
}

// ## Stock reports

fn Trial.report(edit self, reference: Str) {
  var new = Report { distributor: @rng.below(2), day: 1 + @rng.below(7), on_hand: Map() }
  for _ in 0..2 { new.on_hand.put(@some_sku(), @rng.below(1 + @rng.below(40))) }
  by = @distributors[new.distributor]
  body =
    scene.stock_report(reference, date(new.day), new.on_hand.map((sku, units) => (copy sku, units)))
  reply = by.client.post(by.path("stock-reports"), body)
  expect reply.status() == @model.report(new)
  if reply.status() == 201 { @report_ids.push(reply.int_at("id")) }
}

fn Trial.withdraw_report(edit self) {
  if @report_ids.is_empty() { return }
  at = @rng.below(@report_ids.size)
  expect @distributors[@model.reports[at].distributor].withdraw_report(@report_ids[at]).status()
    == @model.withdraw_report(at)
}

// ## Claims

fn Trial.claim(edit self, reference: Str, most_lines: Int = 4) {
  by = @rng.below(2)
  var lines = List<Line>()
  for _ in 0..=@rng.below(most_lines) {
    lines.push(
      if @rng.below(5) < 3 { :resale(@some_resale(by)) } else { :give_back(@some_return(by)) }
    )
  }

  @rng.shuffle(edit lines)
  @send_claim(by, reference, lines)
}

// A family has two resales and two returns. Each return is usually of its own resale, on day 4.
fn Trial.claim_again(edit self, reference: Str, family: Int) {
  var lines = List<Line>()
  for _ in 0..=@rng.below(5) {
    own = @rng.below(2)
    lines.push(
      if @one_in(3) {
        :resale(Resale {
          reference: "S{family}/{own}",
          customer: @some_customer(),
          sku: @some_sku(),
          quantity: 1 + @rng.below(12),
          day: if @one_in(4) { 4 + @rng.below(5) } else { 3 },
        })
      } else {
        :give_back(Return {
          reference: "R{family}/{own}",
          resale: "S{family}/{if @one_in(8) { 1 - own } else { own }}",
          quantity: 1 + @rng.below(8),
          day: if @one_in(6) { 2 + @rng.below(7) } else { 4 },
        })
      }
    )
  }

  @send_claim(@rng.below(2), reference, lines)
}

fn Trial.send_claim(edit self, by: Int, reference: Str, lines: [Line]) {
  reply = @distributors[by].claim(reference, lines.map(line => match line {
    :resale(sale) =>
      scene.sale(sale.reference, sale.quantity, date(sale.day), sale.customer, sale.sku)
    :give_back(back) => scene.give_back(back.reference, back.resale, back.quantity, date(back.day))
  }))

  @expect_fair_returns(by, lines, reply)
  expected = @model.claim(by, lines)
  for at, outcome in expected {
    expect outcome_at(reply, "lines.{at}")
      == Outcome { ..copy outcome, reasons: outcome.reasons.sorted() }
  }

  expect cents_at(reply, "credit") == expected.sum(outcome => outcome.cents)
}

// These hold whatever the model says.
fn Trial.expect_fair_returns(edit self, by: Int, lines: [Line], reply: Reply) {
  for at, line in lines {
    :give_back(back) = line else continue
    edit totals = @returns.get_or_insert((by, back.reference), ReturnTotals {})
    totals.largest_sent = max(totals.largest_sent, back.quantity)
    totals.accepted += reply.int_at("lines.{at}.accepted")
    expect totals.accepted <= totals.largest_sent

    if lines.any(other => other is :resale(sale) and sale.reference == back.resale) {
      expect not scene.rejections_of(reply, at).contains("unknown_resale")
    }
  }
}

// Returns a new resale, or a recent one again, which may have one detail changed.
fn Trial.some_resale(edit self, by: Int) -> Resale {
  new = Resale {
    reference: "S{@resales[by].size}",
    customer: @some_customer(),
    sku: @some_sku(),
    quantity: 1 + @rng.below(6),
    day: 2 + @rng.below(6),
  }

  earlier = @recent_resale(by) else copy new
  sale = match @rng.below(14) {
    0..=2 => earlier
    3 => Resale { ..earlier, customer: if earlier.customer == "CITY" { "PORT" } else { "CITY" } }
    4 => Resale { ..earlier, sku: if earlier.sku == "CB-20" { "SW-15" } else { "CB-20" } }
    5 => Resale { ..earlier, quantity: new.quantity }
    6 => Resale { ..earlier, day: new.day }
    else => new
  }

  @resales[by].push(sale)
  sale
}

fn Trial.recent_resale(edit self, by: Int) -> Resale? {
  copy @resales[by].get(@resales[by].size - 1 - @rng.below(1 + @rng.below(12)))
}

// Most are on their resale's day or the next. A reference is sometimes one that has been used.
fn Trial.some_return(edit self, by: Int) -> Return {
  sale = @recent_resale(by)
  Return {
    reference: "R{@rng.below(60)}",
    resale: sale?.reference else "unknown",
    quantity: 1 + @rng.below(3),
    day: (sale?.day else 2) + if @one_in(10) { -1 } else { @rng.below(2) },
  }
}

// Lists a part of a reply, with an item for each unit that it counts.
fn units_at<T: Copy + Owned>(reply: Reply, path: Str, unit: fn(Str) -> T) -> List<T> {
  var units = List<T>()
  for at in 0..reply.int_at("{path}.size") {
    units.grow_by(reply.int_at("{path}.{at}.quantity"), unit("{path}.{at}"))
  }

  units
}

fn outcome_at(reply: Reply, path: Str) -> Outcome {
  Outcome {
    accepted: reply.int_at("{path}.accepted"),
    cents: cents_at(reply, "{path}.credit"),
    matched: units_at(reply, "{path}.matches", part => Basis {
      approval: reply.text_at("{part}.approval"),
      purchase: reply.text_at("{part}.purchase"),
      paid: cents_at(reply, "{part}.paid"),
      cuts: cents_at(reply, "{part}.price_cuts"),
      price: cents_at(reply, "{part}.approved_price"),
      cents: cents_at(reply, "{part}.unit_credit"),
    }),
    reasons: units_at(reply, "{path}.rejections", part => reply.text_at("{part}.reason")).sorted(),
  }
}

// ## What the server shows

fn Trial.expect_approvals(self) {
  shown = admin().get("/approvals")
  for at in 0..@model.approvals.size {
    expect shown.int_at("items.{at}.used") == @model.used(at)
    expect cents_at(shown, "items.{at}.credited") == @model.credited(at)
    expect cents_at(shown, "items.{at}.could_still_cost") == @model.could_still_cost(at)
  }

  for by, distributor in @distributors {
    var expected = List<(Text, Int)>()
    for at, each in @model.approvals {
      if each.distributors.has(by) {
        expected.push((each.reference, each.limit - @model.used(at)))
      }
    }

    own = distributor.get("approvals")
    expect expected == List.filled_by(
      own.int_at("items.size"),
      at => (own.text_at("items.{at}.reference"), own.int_at("items.{at}.remaining")),
    )
  }
}

fn Trial.expect_stock(edit self) {
  (by, sku, day) = (@rng.below(2), @some_sku(), 2 + @rng.below(7))
  shown = @distributors[by].get("stock?sku={sku}&on={date(day)}")
  expect @model.shares(by, sku, day, day).map((at, units) => (@purchase_ids[at], units))
    == List.filled_by(
      shown.int_at("items.size"),
      at => (shown.int_at("items.{at}.purchase_id"), shown.int_at("items.{at}.units")),
    )
}

fn Trial.expect_purchases(self) {
  for at, bought in @model.purchases {
    shown = @distributors[bought.distributor].client.get(@purchase_path(at))
    if @model.deleted_purchases.has(at) {
      expect shown.status() == 404
      continue
    }

    expect cents_at(shown, "unit_price") == bought.paid
    var units = List<(Int, Bool)>()
    for row in 0..shown.int_at("units.size") {
      cost = cents_at(shown, "units.{row}.cost")
      units.grow_by(shown.int_at("units.{row}.claimed"), (cost, true))
      units.grow_by(shown.int_at("units.{row}.unclaimed"), (cost, false))
    }

    expect units.sorted() == @model.units_of(at).sorted()

    var standing = List<Int>()
    for cut_at, cut in @model.cuts {
      if cut.purchase == at and not cut.is_withdrawn { standing.push(@cut_ids[cut_at]) }
    }

    expect standing
      == List.filled_by(shown.int_at("price_cuts.size"), row => shown.int_at("price_cuts.{row}.id"))
  }
}

fn Trial.expect_credits(self) {
  var issued = 0
  for by, distributor in @distributors {
    shown = distributor.get("credits")
    expected = @model.credits.filter(credit => credit.0 == by)
    expect shown.int_at("items.size") == expected.size
    for at, (_, cents) in expected {
      expect (shown.int_at("items.{at}.number"), cents_at(shown, "items.{at}.amount"))
        == (at + 1, cents)
      issued += cents
    }
  }

  expect issued == List.filled_by(@model.approvals.size, at => @model.credited(at)).sum()
}
