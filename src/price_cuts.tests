import keys
import server/scenarios
import ./scene { Distributor, admin, created, outcome_of, sale }

with scenarios, Keys, KeyChecks = scene.server_keys()

test "cuts lower the cost of just the units that they name" {
  scene.with_distributor(acme => {
    id = acme.buy("P1", 10, 10, "2027-01-05")
    expect acme.cut(id, "C1", 6, 10, 9).json_at("amount") == "6.00"
    expect acme.cut(id, "C2", 2, 9, 8.50).json_at("amount") == "1.00"
    expect acme.cut(id, "C3", 1, 10, 9).status() == 201

    shown = acme.client.get(acme.path("purchases/{id}"))
    expect shown.int_at("price_cuts.size") == 3
    for at, (cost, units) in [("10.00", 3), ("9.00", 5), ("8.50", 2)] {
      expect shown.json_at("units.{at}.cost") == cost
      expect shown.int_at("units.{at}.unclaimed") == units
    }

    expect acme.cut(id, "C4", 6, 9, 8).text_at("code") == "too_few_units"
    expect acme.cut(id, "C4", 5, 9, 8).status() == 201
  })
}

test "a cut is refused if it's a repeat, a rise, too early or on another's purchase" {
  scene.with_distributor(acme => {
    bolt = scene.add_distributor("bolt")
    id = acme.buy("P1", 10, 10, "2027-01-05")
    expect acme.cut(id, "C1", 1, 10, 9).status() == 201
    expect acme.cut(id, "C1", 1, 10, 9).text_at("code") == "taken"
    expect acme.cut(id, "C2", 1, 10, 10).status() == 400
    expect acme.cut(id, "C2", 1, 10, 9, "2027-01-04").status() == 400
    expect bolt.cut(id, "C2", 1, 10, 9).status() == 404
  })
}

test "a cut that's dated in the future is refused, and saves nothing" {
  scene.with_2026((acme, id) => {
    refusal = acme.cut(id, "C1", 100, 10, 9, "2062-01-20")
    expect refusal.status() == 400 and refusal.contains("cut_on")
    expect acme.get("purchases/{id}").int_at("price_cuts.size") == 0
    expect acme.claim("K1", [sale("S", 1, "2026-02-10")]).json_at("credit") == "3.00"
    expect acme.cut(id, "C1", 99, 10, 9, "2027-03-01").status() == 201
  })
}

// The 2nd of March first begins at 10:00 UTC on the 1st, an hour after the scene does.
test "a cut's day is in the future until it has begun somewhere on Earth" {
  scene.with_2026((acme, id) => {
    scenarios.move_clock(59m)
    expect acme.cut(id, "C1", 1, 10, 9, "2027-03-02").status() == 400
    scenarios.move_clock(1m)
    expect acme.cut(id, "C1", 1, 10, 9, "2027-03-02").status() == 201
  })
}

// ## Cuts that are recorded late

// Enters cuts of 10 units in the order given, and returns their ids. A and B are from 10.00
// to 9.00, and C is from 9.00 to 8.00.
fn enter_cuts(
  acme: Distributor,
  id: Int,
  order: Str,
  day_of_b: Str = "2026-04-01",
) -> Map<Text, Int> {
  var ids = Map<Text, Int>()
  for name in order.words() {
    ids[name] = created(match name {
      "A" => acme.cut(id, name, 10, 10, 9, "2026-01-20")
      "B" => acme.cut(id, name, 10, 10, 9, day_of_b)
      else => acme.cut(id, name, 10, 9, 8, "2026-02-01")
    })
  }

  ids
}

test "a cut takes the units that reached its price first, whichever was entered first" {
  scene.with_2026((acme, id) => {
    _ = enter_cuts(acme, id, each("B A C", "A B C"))
    reply = acme.claim("K1", [sale("S", 20, "2026-03-01")])
    expect reply.json_at("credit") == "40.00"
    for at, cuts in ["2.00", "0.00"] {
      expect reply.int_at("lines.0.matches.{at}.quantity") == 10
      expect reply.json_at("lines.0.matches.{at}.price_cuts") == cuts
    }
  })
}

test "a cut keeps its units when an earlier one is entered after it" {
  scene.with_2026((acme, id) => {
    _ = enter_cuts(acme, id, "B C A")
    expect acme.claim("K1", [sale("S", 20, "2026-03-01")]).json_at("credit") == "30.00"
  })
}

test "it's the earlier cut that has been cut again, or on one day the one entered first" {
  (day_of_b, taken, left) = each(("2026-04-01", "A", "B"), ("2026-01-20", "B", "A"))
  scene.with_2026((acme, id) => {
    cuts = enter_cuts(acme, id, "B A C", day_of_b)
    expect outcome_of(acme.withdraw(id, cuts[taken])) == "409 cut_again"
    expect outcome_of(acme.withdraw(id, cuts[left])) == "204"
  })
}

test "between cuts to one price, a resale takes the one that was entered first" {
  scene.with_2026((acme, id) => {
    cuts = enter_cuts(acme, id, "B A", day_of_b: "2026-02-01")
    expect acme.sell("S", 10, "2026-03-01") == "20.00: 10 of P1 at 10.00 less 1.00"
    expect outcome_of(acme.withdraw(id, cuts["B"])) == "409 already_claimed"
    expect outcome_of(acme.withdraw(id, cuts["A"])) == "204"
  })
}

// ## Withdrawing a cut

test "a mistyped cut can be withdrawn, and entered again under its reference" {
  scene.with_2026((acme, id) => {
    expect acme.claim("K1", [sale("S1", 1, "2026-01-10")]).json_at("credit") == "3.00"
    wrong = created(acme.cut(id, "C1", 99, 10, 0.95, "2026-01-20"))
    expect outcome_of(acme.withdraw(id, wrong)) == "204"
    expect created(acme.cut(id, "C1", 99, 10, 9.50, "2026-01-20")) > wrong

    // A late repeat of the withdrawal mustn't take the cut that replaced it.
    expect outcome_of(acme.withdraw(id, wrong)) == "404"
    expect acme.claim("K2", [sale("S2", 99, "2026-02-10")]).json_at("credit") == "247.50"
    expect admin().get(acme.path("credits")).int_at("items.size") == 2
  })
}

fn units_of(acme: Distributor, id: Int) -> Text { acme.get("purchases/{id}").json_at("units") }

test "only billing withdraws a cut, under its own purchase, which can then be deleted" {
  scene.with_2026((acme, id) => {
    cut = created(acme.cut(id, "C1", 100, 10, 9, "2026-01-20"))
    path = acme.path("purchases/{id}/price-cuts/{cut}")
    (billing, sales) = (scene.add_account("bea", "billing"), scene.add_account("sam", "sales"))
    expect sales.delete(path).status() == 403 and acme.client.delete(path).status() == 403

    second = acme.buy("P2", 100, 10, "2026-01-05")
    expect billing.delete(acme.path("purchases/{second}/price-cuts/{cut}")).status() == 404
    expect scene.add_distributor("bolt").withdraw(id, cut).status() == 404
    expect billing.delete(path).status() == 204
    expect billing.delete(path).status() == 404
    expect billing.delete(acme.path("purchases/{id}")).status() == 204
  })
}

test "cuts on the same units are withdrawn latest first" {
  scene.with_2026((acme, id) => {
    (a, b) = (
      created(acme.cut(id, "A", 60, 10, 9, "2026-01-20")),
      created(acme.cut(id, "B", 20, 9, 8, "2026-01-20")),
    )
    expect outcome_of(acme.withdraw(id, a)) == "409 cut_again"
    expect outcome_of(acme.withdraw(id, b)) == "204"
    expect units_of(acme, id)
      == `[{"cost":10.00,"claimed":0,"unclaimed":40},{"cost":9.00,"claimed":0,"unclaimed":60}]`
    expect outcome_of(acme.withdraw(id, a)) == "204"
    expect units_of(acme, id) == `[{"cost":10.00,"claimed":0,"unclaimed":100}]`
    expect acme.get("purchases/{id}").int_at("price_cuts.size") == 0
  })
}

test "a cut stands for good once a resale is matched to its units, even if they come back" {
  scene.with_2026((acme, id) => {
    cut = created(acme.cut(id, "A", 60, 10, 9, "2026-01-20"))
    expect acme.claim("K1", [sale("S1", 1, "2026-02-10")]).json_at("credit") == "2.00"
    expect outcome_of(acme.withdraw(id, cut)) == "409 already_claimed"
    expect acme.claim("K2", [scene.give_back("R1", "S1", 1, "2026-02-20")]).json_at("credit")
      == "-2.00"
    expect outcome_of(acme.withdraw(id, cut)) == "409 already_claimed"

    // That match came before this cut, so it's only in the way of the first.
    later = created(acme.cut(id, "B", 60, 9, 8, "2026-01-20"))
    expect outcome_of(acme.withdraw(id, cut)) == "409 cut_again"
    expect outcome_of(acme.withdraw(id, later)) == "204"
  })
}

test "withdrawing a cut leaves other units, and what they earned, as they were" {
  scene.with_2026((acme, id) => {
    a = created(acme.cut(id, "A", 30, 10, 9, "2026-01-20"))
    _ = created(acme.cut(id, "B", 20, 10, 8.50, "2026-01-20"))
    expect acme.claim("K1", [sale("S1", 20, "2026-02-10")]).json_at("credit") == "30.00"
    expect scene.could_still_cost() == "210.00"
    expect outcome_of(acme.withdraw(id, a)) == "204"
    expect units_of(acme, id)
      == `[{"cost":10.00,"claimed":0,"unclaimed":80},{"cost":8.50,"claimed":20,"unclaimed":0}]`
    expect scene.could_still_cost() == "240.00"
    expect acme.claim("K2", [scene.give_back("R1", "S1", 20, "2026-02-20")]).json_at("credit")
      == "-30.00"
  })
}

test "a withdrawn cut's units get their earlier cuts back, and their turn to be matched" {
  scene.with_2026((acme, id) => {
    _ = created(acme.cut(id, "A", 10, 10, 9, "2026-01-20"))
    _ = created(acme.cut(id, "B", 10, 10, 9, "2026-02-15"))
    both = created(acme.cut(id, "C", 20, 9, 8, "2026-02-25"))
    expect outcome_of(acme.withdraw(id, both)) == "204"
    expect acme.claim("K1", [sale("S1", 15, "2026-02-10")]).json_at("credit") == "35.00"
  })
}
