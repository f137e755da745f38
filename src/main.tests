// Tests of the whole server, across its features.
import keys
import random { Rng }
import tasks
import server/scenarios { Reply }
import ./model { Approval, Model }
import ./scene { Distributor, add_distributor, admin, approve, give_back, sale, with_catalog }
import ./values { Money }

with scenarios, Keys, KeyChecks = scene.server_keys()

fn february(day: Int) -> Text { "2027-02-{day.zero_pad(2)}" }

fn cents_at(reply: Reply, path: Str) -> Int {
  (Money.read(reply.json_at(path)) else panic("that's an amount")).units
}

data Bought { id: Int, by: Int, cost: Int, day: Int }

// The server and the model, side by side. Few values are drawn, so that steps often meet.
type Trial { distributors: List<Distributor>, rng: Rng, model: Model, purchases: List<Bought> = [] }

fn Trial.buy(edit self, name: Str) {
  (by, quantity, day) = (@rng.below(2), 2 + @rng.below(6), 1 + @rng.below(4))
  cost = 900 + 125 * @rng.below(3)
  id = @distributors[by].buy(name, quantity, Money.units(cost), february(day))
  @model.buy(by, id, quantity, cost, day)
  @purchases.push(Bought { id, by, cost, day })
}

fn Trial.cut(edit self, name: Str) {
  bought = @purchases[@rng.below(@purchases.size)]
  (quantity, day) = (1 + @rng.below(3), bought.day + @rng.below(4))
  from = bought.cost - 150 * (@rng.below(3) / 2)
  to = from - 150
  reply = @distributors[bought.by].cut(
    bought.id,
    name,
    quantity,
    Money.units(from),
    Money.units(to),
    february(day),
  )
  expect reply.status() == if @model.cut(bought.id, quantity, from, to, day) { 201 } else { 409 }
}

fn Trial.approve(edit self, name: Str) {
  (price, limit, last_day) = (700 + 99 * @rng.below(3), 2 + @rng.below(10), 3 + @rng.below(5))
  distributors: List<Int> = if @rng.below(3) == 0 { [@rng.below(2)] } else { [0, 1] }
  ids = distributors.map(at => @distributors[at].id)
  _ = approve(name, Money.units(price), limit, ids, february(last_day))
  @model.approvals.push(Approval { price, limit, last_day, distributors })
}

// A reference usually comes with the same details, so that resales are sent again.
fn Trial.sell(edit self, name: Str) {
  (by, reference) = (@rng.below(2), @rng.below(6))
  (quantity, day) = (1 + reference + @rng.below(8) / 7, 2 + reference)
  expected = @model.sell(by, reference, quantity, day)
  @expect_line(by, name, sale("S{reference}", quantity, february(day)), expected)
}

fn Trial.give_back(edit self, name: Str) {
  (by, reference, resale, quantity) =
    (@rng.below(2), @rng.below(12), @rng.below(6), 1 + @rng.below(3))
  expected = @model.give_back(by, reference, resale, quantity)
  @expect_line(by, name, give_back("R{reference}", "S{resale}", quantity), expected)
}

fn Trial.expect_line(self, by: Int, name: Str, line: Text, expected: (Int, Int)) {
  reply = @distributors[by].claim(name, [copy line])
  expect (reply.int_at("lines.0.accepted"), cents_at(reply, "credit")) == expected
}

fn Trial.expect_totals(self) {
  shown = admin().get("/approvals")
  var credited = 0
  for at in 0..@model.approvals.size {
    expect shown.int_at("items.{at}.used") == @model.used(at)
    expect cents_at(shown, "items.{at}.credited") == @model.credited(at)
    expect cents_at(shown, "items.{at}.could_still_cost") == @model.could_still_cost(at)
    credited += @model.credited(at)
  }

  var issued = 0
  for distributor in @distributors {
    credits = distributor.get("credits")
    for at in 0..credits.int_at("items.size") { issued += cents_at(credits, "items.{at}.amount") }
  }

  expect issued == credited
}

test "the server agrees with a model that follows each unit" {
  set_time_limit(5m)
  seed = each(0..12)
  with_catalog(acme => {
    distributors: List<Distributor> = [copy acme, add_distributor("bolt")]
    var trial = Trial { distributors, rng: random.new(u64(seed)), model: Model() }
    trial.buy("P")
    trial.approve("A")
    for step in 1..=80 {
      match trial.rng.below(16) {
        0..=2 => trial.buy("P{step}")
        3..=5 => trial.cut("C{step}")
        6 => trial.approve("A{step}")
        7..=11 => trial.sell("K{step}")
        else => trial.give_back("K{step}")
      }

      if step % 10 == 0 { trial.expect_totals() }
    }
  })
}

test "distributors who claim at once share the limit, and none of them fails" {
  with_catalog(acme => {
    distributors = [copy acme, add_distributor("bolt"), add_distributor("coil")]
    for each in distributors { _ = each.buy("P1", 10, 10, "2027-01-05") }
    id = approve("A1", 7, 10, distributors.map(each => each.id))
    accepted = tasks.map_index(
      3,
      at => distributors[at].claim("K1", [sale("S1", 4)]).int_at("lines.0.accepted"),
    )
    expect accepted.sorted() == [2, 4, 4]
    expect admin().get("/approvals/{id}").json_at("credited") == "30.00"
  })
}

test "a claim, a resale or a return that's sent twice at once counts once" {
  with_catalog(acme => {
    _ = acme.buy("P1", 99, 10, "2027-01-05")
    _ = approve("A1", 7, 99, [acme.id])
    statuses = tasks.map_index(2, _ => acme.claim("K", [sale("S1", 4)]).status())
    expect statuses.sorted() == [200, 201]
    for (name, line, cents) in [("S", sale("S2", 4), 1200), ("R", give_back("R1", "S2", 1), -300)] {
      expect tasks
          .map_index(2, at => cents_at(acme.claim("{name}{at}", [copy line]), "credit"))
          .sum()
        == cents
    }
  })
}

test "when a price cut races a claim, the units still end at the approved price" {
  with_catalog(acme => {
    id = acme.buy("P1", 5, 10, "2027-01-05")
    _ = approve("A1", 7, 99, [acme.id])
    claim_at = each(0, 1)
    replies = tasks.map_index(2, at => if at == claim_at {
      acme.claim("K1", [sale("S1", 5)])
    } else {
      acme.cut(id, "C1", 5, 10, 9)
    })

    outcome = (replies[1 - claim_at].status(), cents_at(replies[claim_at], "credit"))
    expect outcome is (201, 1000) | (409, 1500)
  })
}

test "when a lower limit races a claim, the limit that's saved holds" {
  with_catalog(acme => {
    _ = acme.buy("P1", 5, 10, "2027-01-05")
    path = "/approvals/{approve("A1", 7, 5, [acme.id])}"
    claim_at = each(0, 1)
    replies = tasks.map_index(2, at => if at == claim_at {
      acme.claim("K1", [sale("S1", 5)])
    } else {
      admin().patch(path, `{"quantity_limit":2}`)
    })

    outcome = (replies[1 - claim_at].status(), replies[claim_at].int_at("lines.0.accepted"))
    expect outcome is (200, 2) | (409, 5)
  })
}
