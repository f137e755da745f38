import keys
import server/scenarios
import ./scene { Distributor, admin, could_still_cost, created, outcome_of, p1, p2, with_purchases }
import ./values { Money }

with scenarios, Keys, KeyChecks = scene.server_keys()

const invoice: Str =
  `{"reference":"P1","sku":"CB-20","quantity":10,"unit_price":10,"purchased_on":"2027-01-05"}`

test "billing records a purchase once, and only its distributor sees it" {
  scene.with_distributor(acme => {
    bolt = scene.add_distributor("bolt")
    (billing, sales) = (scene.add_account("bea", "billing"), scene.add_account("sam", "sales"))
    path = acme.path("purchases")
    expect acme.client.post(path, invoice).status() == 403
    expect sales.post(path, invoice).status() == 403
    id = scene.created(billing.post(path, invoice))
    expect billing.post(path, invoice).status() == 409

    shown = acme.client.get("{path}/{id}")
    expect shown.json_at("units") == `[{"cost":10.00,"claimed":0,"unclaimed":10}]`
    expect sales.get("{path}?reference=P1").int_at("items.0.id") == id
    for filter in ["sku=other", "sku=CB", "reference=P", "reference=P2"] {
      expect sales.get("{path}?{filter}").int_at("items.size") == 0
    }

    expect bolt.client.get(path).status() == 404
    expect bolt.client.get(bolt.path("purchases/{id}")).status() == 404
  })
}

test "a purchase needs a distributor, a product and some units" {
  scene.with_distributor(acme => {
    path = acme.path("purchases")
    expect admin().post("/distributors/99/purchases", invoice).status() == 404
    expect admin().post(path, invoice.replace("CB-20", "other")).text_at("field") == "sku"
    expect admin().post(path, invoice.replace(`"quantity":10`, `"quantity":0`)).status() == 400
  })
}

test "a purchase can be deleted until a resale is matched to it" {
  scene.with_distributor(acme => {
    wrong = acme.buy("P1", 10, 100, "2027-01-05")
    expect acme.client.delete(acme.path("purchases/{wrong}")).status() == 403
    expect admin().delete(acme.path("purchases/{wrong}")).status() == 204
    expect admin().delete(acme.path("purchases/{wrong}")).status() == 404

    // A late repeat of that request mustn't delete the purchase that took its place.
    right = acme.buy("P1", 10, 10, "2027-01-05")
    expect admin().delete(acme.path("purchases/{wrong}")).status() == 404
    _ = scene.approve("A1", 7, 10, [acme.id])
    expect acme.claim("K1", [scene.sale("S1", 1)]).json_at("credit") == "3.00"
    expect admin().delete(acme.path("purchases/{right}")).status() == 409
    expect acme.claim("K2", [scene.give_back("R1", "S1", 1)]).json_at("credit") == "-3.00"
    expect admin().delete(acme.path("purchases/{right}")).text_at("code") == "already_claimed"
  })
}

test "a purchase that has a price cut can't be deleted, so the cut still counts" {
  scene.with_distributor(acme => {
    id = acme.buy("P1", 100, 10, "2027-01-05")
    _ = scene.approve("A1", 7, 100, [acme.id])
    _ = scene.created(acme.cut(id, "C1", 100, 10, 9))
    path = acme.path("purchases/{id}")
    before = admin().get(path).body
    expect scene.outcome_of(admin().delete(path)) == "409 has_price_cuts"
    expect admin().get(path).body == before

    expect acme.claim("K1", [scene.sale("S1", 100)]).json_at("credit") == "200.00"
    expect scene.outcome_of(admin().delete(path)) == "409 already_claimed"
  })
}

// ## Correcting a price

const two_purchases: List<(Int, Money, Text)> = [(100, 8, "2026-01-05"), (100, 11, "2026-01-20")]

// Returns all that can be seen of the purchases and the credits.
fn books_of(by: Distributor) -> List<Text> {
  ["purchases/{p1}", "purchases/{p2}", "claims", "credits"].map(path => copy by.get(path).body)
}

test "a price that was keyed too low is corrected, and later resales earn from it" {
  with_purchases(two_purchases, acme => {
    expect could_still_cost() == "500.00"
    other = acme.get("purchases/{p2}").body
    billing = scene.add_account("bea", "billing")
    reply = billing.patch(acme.path("purchases/{p1}"), `{"unit_price":10.00}`)
    expect reply.status() == 200 and reply.body == acme.get("purchases/{p1}").body
    expect reply.int_at("id") == p1 and reply.json_at("unit_price") == "10.00"
    expect reply.json_at("units") == `[{"cost":10.00,"claimed":0,"unclaimed":100}]`
    expect acme.get("purchases/{p2}").body == other
    expect acme.get("credits").int_at("items.size") == 0 and could_still_cost() == "700.00"
    expect acme.sell("S1", 120, "2026-02-01") == "380.00: 100 of P1 at 10.00, 20 of P2 at 11.00"
  })
}

test "a price that was keyed too high is corrected" {
  with_purchases(two_purchases, acme => {
    expect acme.correct(p2, 9.50).status() == 200 and could_still_cost() == "350.00"
    expect acme.sell("S1", 120, "2026-02-01") == "150.00: 100 of P1 at 8.00, 20 of P2 at 9.50"
  })
}

test "a correction leaves earlier claims as they were, and applies to a late resale" {
  with_purchases(two_purchases, acme => {
    expect acme.sell("S1", 30, "2026-02-01") == "30.00: 30 of P1 at 8.00"
    answer = acme.get("claims/1000000001").body
    expect acme.correct(p1, 10).json_at("units") == `[{"cost":10.00,"claimed":30,"unclaimed":70}]`
    expect acme.get("claims/1000000001").body == answer
    expect acme.claim("K0", [scene.sale("S1", 30, "2026-02-01")]).body == answer
    expect acme.sell("S1", 30, "2026-02-01") == "0.00: 30 already_credited"
    expect acme.get("credits").int_at("items.size") == 1

    expect acme.sell("S2", 10, "2026-01-10") == "30.00: 10 of P1 at 10.00"
    expect admin().get("/approvals/1").json_at("credited") == "60.00"
    expect could_still_cost() == "580.00"
  })
}

test "a return shows the price that its units were matched at, and they then earn from the new one" {
  with_purchases(two_purchases, acme => {
    expect acme.sell("S1", 30, "2026-02-01") == "30.00: 30 of P1 at 8.00"
    expect acme.correct(p1, 10).status() == 200
    expect acme.take_back("S1", 10, "2026-02-05") == "-10.00: 10 of P1 at 8.00"
    expect acme.sell("S2", 80, "2026-02-10") == "240.00: 80 of P1 at 10.00"
  })
}

test "a purchase's cut has to be withdrawn before its price is corrected" {
  with_purchases(two_purchases, acme => {
    cut = created(acme.cut(p1, "C1", 40, 8, 7.50, "2026-01-10"))
    before = books_of(acme)
    expect outcome_of(acme.correct(p1, 10)) == "409 has_price_cuts"
    same = acme.correct(p1, 8)
    expect same.status() == 200 and same.body == before[0]
    expect books_of(acme) == before

    expect acme.withdraw(p1, cut).status() == 204 and acme.correct(p1, 10).status() == 200
    _ = created(acme.cut(p1, "C1", 40, 10, 9.50, "2026-01-10"))
    expect acme.sell("S1", 50, "2026-02-01")
      == "130.00: 40 of P1 at 10.00 less 0.50, 10 of P1 at 10.00"
  })
}

test "a corrected purchase keeps its share of the stock" {
  with_purchases(two_purchases, acme => {
    _ = acme.report("H1", 120, "2026-01-31")
    expect acme.correct(p1, 10).status() == 200
    stock = acme.get("stock?sku=CB-20&on=2026-02-15")
    expect stock.int_at("items.size") == 2
    for at, share in [(p1, 20), (p2, 100)] {
      expect (stock.int_at("items.{at}.purchase_id"), stock.int_at("items.{at}.units")) == share
    }

    expect acme.sell("S1", 30, "2026-02-15") == "100.00: 20 of P1 at 10.00, 10 of P2 at 11.00"
  })
}

test "a correction takes only a price, from billing, for that distributor's purchase" {
  with_purchases(two_purchases, acme => {
    bolt = scene.add_distributor("bolt")
    (billing, sales) = (scene.add_account("bea", "billing"), scene.add_account("sam", "sales"))
    (path, good) = (acme.path("purchases/{p1}"), `{"unit_price":10}`)
    before = books_of(acme)
    for price in ["-1", "1000000.01", "10.001", "null", `10,"quantity":100`] {
      expect billing.patch(path, "\{\"unit_price\":{price}}").status() == 400
    }

    expect billing.patch(path, `{}`).status() == 400
    expect sales.patch(path, good).status() == 403 and acme.client.patch(path, good).status() == 403
    expect billing.patch(bolt.path("purchases/{p1}"), good).status() == 404
    expect billing.patch(acme.path("purchases/{p2 + 1}"), good).status() == 404
    expect books_of(acme) == before
    expect acme.correct(p1, 0).status() == 200 and acme.correct(p1, 1_000_000).status() == 200
  })
}

test "a price can't go so low that a live claim's units end below the approved price" {
  with_purchases(two_purchases, acme => {
    expect acme.sell("S1", 30, "2026-02-01") == "30.00: 30 of P1 at 8.00"
    before = books_of(acme)
    expect outcome_of(acme.correct(p1, 7.99)) == "409 already_claimed"
    expect books_of(acme) == before
    expect acme.correct(p2, 0).status() == 200

    // It can come down as far as the dearest live claim was credited from.
    expect acme.correct(p1, 100).status() == 200 and acme.correct(p1, 10).status() == 200
    expect acme.sell("S2", 2, "2026-02-01") == "6.00: 2 of P1 at 10.00"
    _ = acme.take_back("S2", 1, "2026-02-05")
    expect outcome_of(acme.correct(p1, 9.99)) == "409 already_claimed"
    _ = acme.take_back("S2", 1, "2026-02-06")
    expect acme.correct(p1, 8).status() == 200

    _ = created(acme.cut(p1, "C1", 1, 8, 7.50, "2026-01-10"))
    expect outcome_of(acme.correct(p1, 7.99)) == "409 has_price_cuts"
  })
}

test "a cut stops a price that was keyed too high from overpaying, and then it can't be corrected" {
  with_purchases([(100, 100, "2026-01-05")], acme => {
    expect acme.sell("S1", 1, "2026-02-10") == "93.00: 1 of P1 at 100.00"
    expect outcome_of(acme.correct(p1, 10)) == "409 already_claimed"
    _ = created(acme.cut(p1, "C1", 99, 100, 10, "2026-02-15"))
    expect acme.sell("S2", 99, "2026-03-01") == "297.00: 99 of P1 at 100.00 less 90.00"
    expect outcome_of(acme.correct(p1, 10)) == "409 has_price_cuts"

    credits = acme.get("credits")
    expect credits.int_at("items.size") == 2
    expect [0, 1].map(at => credits.json_at("items.{at}.amount")) == ["93.00", "297.00"]
  })
}

test "units that earned nothing don't keep a price from being lowered" {
  with_purchases(two_purchases, acme => {
    expect acme.correct(p1, 7).status() == 200
    expect acme.sell("S1", 30, "2026-02-01") == "0.00: 30 of P1 at 7.00"
    expect acme.correct(p1, 5).status() == 200
    expect acme.take_back("S1", 10, "2026-02-05") == "0.00: 10 of P1 at 7.00"
  })
}

test "a return shows each match's own price, across a correction and a later cut" {
  with_purchases(two_purchases, acme => {
    _ = admin().patch("/approvals/1", `{"quantity_limit":10}`)
    expect acme.sell("S1", 30, "2026-02-01") == "10.00: 10 of P1 at 8.00, 20 limit_reached"
    expect acme.correct(p1, 10).status() == 200
    _ = created(acme.cut(p1, "C1", 5, 10, 9.50, "2026-01-10"))
    _ = admin().patch("/approvals/1", `{"quantity_limit":30}`)
    _ = acme.sell("S1", 30, "2026-02-01")
    expect acme.take_back("S1", 30, "2026-02-05")
      == "-67.50: 15 of P1 at 10.00, 5 of P1 at 10.00 less 0.50, 10 of P1 at 8.00"
  })
}
