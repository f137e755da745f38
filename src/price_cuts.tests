import keys
import server/scenarios
import ./scene { with_server }

with scenarios, Keys, KeyChecks = scene.server_keys()

test "cuts lower the cost of just the units that they name" {
  with_server(() => {
    scene.add_catalog()
    acme = scene.add_distributor("acme")
    id = acme.buy("P1", 10, 10, "2027-01-05")
    expect acme.cut(id, "C1", 6, 10, 9).json_at("amount") == "6.00"
    expect acme.cut(id, "C2", 2, 9, 8.50).json_at("amount") == "1.00"
    expect acme.cut(id, "C3", 1, 10, 9).status() == 201

    shown = acme.client.get(acme.path("purchases/{id}"))
    expect shown.int_at("price_cuts.size") == 3
    for at, (cost, units) in [("10.00", 3), ("9.00", 5), ("8.50", 2)] {
      expect shown.json_at("units.{at}.cost") == cost
      expect shown.int_at("units.{at}.unclaimed") == units
    }

    expect acme.cut(id, "C4", 6, 9, 8).text_at("code") == "too_few_units"
    expect acme.cut(id, "C4", 5, 9, 8).status() == 201
  })
}

test "a cut is refused if it's a repeat, a rise, too early or on another's purchase" {
  with_server(() => {
    scene.add_catalog()
    (acme, bolt) = (scene.add_distributor("acme"), scene.add_distributor("bolt"))
    id = acme.buy("P1", 10, 10, "2027-01-05")
    expect acme.cut(id, "C1", 1, 10, 9).status() == 201
    expect acme.cut(id, "C1", 1, 10, 9).text_at("code") == "taken"
    expect acme.cut(id, "C2", 1, 10, 10).status() == 400
    expect acme.cut(id, "C2", 1, 10, 9, "2027-01-04").status() == 400
    expect bolt.cut(id, "C2", 1, 10, 9).status() == 404
  })
}
