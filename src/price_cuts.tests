import keys
import server/scenarios
import ./scene { Distributor, admin, created, outcome_of, sale, with_server }

with scenarios, Keys, KeyChecks = scene.server_keys()

test "cuts lower the cost of just the units that they name" {
  with_server(() => {
    scene.add_catalog()
    acme = scene.add_distributor("acme")
    id = acme.buy("P1", 10, 10, "2027-01-05")
    expect acme.cut(id, "C1", 6, 10, 9).json_at("amount") == "6.00"
    expect acme.cut(id, "C2", 2, 9, 8.50).json_at("amount") == "1.00"
    expect acme.cut(id, "C3", 1, 10, 9).status() == 201

    shown = acme.client.get(acme.path("purchases/{id}"))
    expect shown.int_at("price_cuts.size") == 3
    for at, (cost, units) in [("10.00", 3), ("9.00", 5), ("8.50", 2)] {
      expect shown.json_at("units.{at}.cost") == cost
      expect shown.int_at("units.{at}.unclaimed") == units
    }

    expect acme.cut(id, "C4", 6, 9, 8).text_at("code") == "too_few_units"
    expect acme.cut(id, "C4", 5, 9, 8).status() == 201
  })
}

test "a cut is refused if it's a repeat, a rise, too early or on another's purchase" {
  with_server(() => {
    scene.add_catalog()
    (acme, bolt) = (scene.add_distributor("acme"), scene.add_distributor("bolt"))
    id = acme.buy("P1", 10, 10, "2027-01-05")
    expect acme.cut(id, "C1", 1, 10, 9).status() == 201
    expect acme.cut(id, "C1", 1, 10, 9).text_at("code") == "taken"
    expect acme.cut(id, "C2", 1, 10, 10).status() == 400
    expect acme.cut(id, "C2", 1, 10, 9, "2027-01-04").status() == 400
    expect bolt.cut(id, "C2", 1, 10, 9).status() == 404
  })
}

// ## Withdrawing a cut

// Runs a scene that begins with a purchase of 100 units at 10.00, and an approval for them at 7.00.
fn with_purchase(rest: fn(Distributor, Int)) {
  scene.with_catalog(acme => {
    _ = scene.approve("A1", 7, 100, [acme.id])
    rest(acme, acme.buy("P1", 100, 10, "2027-01-05"))
  })
}

test "a mistyped cut can be withdrawn, and entered again under its reference" {
  with_purchase((acme, id) => {
    expect acme.claim("K1", [sale("S1", 1, "2027-01-10")]).json_at("credit") == "3.00"
    wrong = created(acme.cut(id, "C1", 99, 10, 0.95))
    expect outcome_of(acme.withdraw(id, wrong)) == "204"
    expect created(acme.cut(id, "C1", 99, 10, 9.50)) > wrong

    // A late repeat of the withdrawal mustn't take the cut that replaced it.
    expect outcome_of(acme.withdraw(id, wrong)) == "404"
    expect acme.claim("K2", [sale("S2", 99)]).json_at("credit") == "247.50"
    expect admin().get(acme.path("credits")).int_at("items.size") == 2
  })
}
