import keys
import server/scenarios
import ./scene { admin, with_server }

with scenarios, Keys, KeyChecks = scene.server_keys()

const invoice: Str =
  `{"reference":"P1","sku":"CB-20","quantity":10,"unit_price":10,"purchased_on":"2027-01-05"}`

test "billing records a purchase once, and only its distributor sees it" {
  with_server(() => {
    scene.add_catalog()
    (acme, bolt) = (scene.add_distributor("acme"), scene.add_distributor("bolt"))
    (billing, sales) = (scene.add_account("bea", "billing"), scene.add_account("sam", "sales"))
    path = acme.path("purchases")
    expect acme.client.post(path, invoice).status() == 403
    expect sales.post(path, invoice).status() == 403
    id = scene.created(billing.post(path, invoice))
    expect billing.post(path, invoice).status() == 409

    shown = acme.client.get("{path}/{id}")
    expect shown.json_at("units") == `[{"cost":10.00,"claimed":0,"unclaimed":10}]`
    expect sales.get("{path}?reference=P1").int_at("items.0.id") == id
    for filter in ["sku=other", "sku=CB", "reference=P", "reference=P2"] {
      expect sales.get("{path}?{filter}").int_at("items.size") == 0
    }

    expect bolt.client.get(path).status() == 404
    expect bolt.client.get(bolt.path("purchases/{id}")).status() == 404
  })
}

test "a purchase needs a distributor, a product and some units" {
  with_server(() => {
    scene.add_catalog()
    path = scene.add_distributor("acme").path("purchases")
    expect admin().post("/distributors/99/purchases", invoice).status() == 404
    expect admin().post(path, invoice.replace("CB-20", "other")).text_at("field") == "sku"
    expect admin().post(path, invoice.replace(`"quantity":10`, `"quantity":0`)).status() == 400
  })
}

test "a purchase can be deleted until a resale is matched to it" {
  scene.with_catalog(acme => {
    wrong = acme.buy("P1", 10, 100, "2027-01-05")
    expect acme.client.delete(acme.path("purchases/{wrong}")).status() == 403
    expect admin().delete(acme.path("purchases/{wrong}")).status() == 204
    expect admin().delete(acme.path("purchases/{wrong}")).status() == 404

    // A late repeat of that request mustn't delete the purchase that took its place.
    right = acme.buy("P1", 10, 10, "2027-01-05")
    expect admin().delete(acme.path("purchases/{wrong}")).status() == 404
    _ = scene.approve("A1", 7, 10, [acme.id])
    expect acme.claim("K1", [scene.sale("S1", 1)]).json_at("credit") == "3.00"
    expect admin().delete(acme.path("purchases/{right}")).status() == 409
    expect acme.claim("K2", [scene.give_back("R1", "S1", 1)]).json_at("credit") == "-3.00"
    expect admin().delete(acme.path("purchases/{right}")).text_at("code") == "already_claimed"
  })
}

test "a purchase that has a price cut can't be deleted, so the cut still counts" {
  scene.with_catalog(acme => {
    id = acme.buy("P1", 100, 10, "2027-01-05")
    _ = scene.approve("A1", 7, 100, [acme.id])
    _ = scene.created(acme.cut(id, "C1", 100, 10, 9))
    path = acme.path("purchases/{id}")
    before = admin().get(path).body
    expect scene.outcome_of(admin().delete(path)) == "409 has_price_cuts"
    expect admin().get(path).body == before

    expect acme.claim("K1", [scene.sale("S1", 100)]).json_at("credit") == "200.00"
    expect scene.outcome_of(admin().delete(path)) == "409 already_claimed"
  })
}
