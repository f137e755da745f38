import keys
import server/scenarios
import ./scene { Distributor, could_still_cost, created, give_back, p1, p2, sale, with_purchases }
import ./values { Money }

with scenarios, Keys, KeyChecks = scene.server_keys()

const three_purchases: List<(Int, Money, Text)> = [
  (100, 10, "2026-01-05"),
  (100, 11, "2026-01-20"),
  (100, 12, "2026-02-10"),
]

// Lists the stock, as in "P1 20, P2 100".
fn stock_on(by: Distributor, day: Str) -> Text {
  shown = by.get("stock?sku=CB-20&on={day}")
  List
    .filled_by(shown.int_at("items.size"), at => {
      "{shown.text_at("items.{at}.purchase")} {shown.int_at("items.{at}.units")}"
    })
    .join(", ")
}

fn earned(by: Distributor) -> Text { by.get("credits").body + by.get("claims/1000000001").body }

// ## Seeing the stock

test "without reports, the stock is the unclaimed units that were bought by that day" {
  with_purchases(three_purchases, acme => {
    _ = acme.cut(p2, "C1", 40, 11, 9)
    _ = acme.claim("K1", [sale("S1", 130, "2026-02-15")])
    expect acme.get("stock?sku=CB-20&on=2026-02-09").json_at("items")
      == `[{"purchase_id":1000000002,"purchase":"P2","units":70}]`
    expect stock_on(acme, "2026-02-10") == "P2 70, P3 100"
    expect stock_on(acme, "2026-01-04") == ""
    expect acme.get("stock?sku=other&on=2026-02-15").json_at("items") == "[]"
  })
}

test "a report leaves later resales the newest units, and its withdrawal gives back the rest" {
  with_purchases(three_purchases, acme => {
    id = acme.report("JAN", 120, "2026-01-31")
    expect stock_on(acme, "2026-01-31") == "P1 100, P2 100"
    expect stock_on(acme, "2026-02-15") == "P1 20, P2 100, P3 100"
    expect acme.withdraw_report(id).status() == 204
    expect stock_on(acme, "2026-02-15") == "P1 100, P2 100, P3 100"
  })
}

test "a report allows for what was claimed and returned before it arrived" {
  with_purchases(three_purchases, acme => {
    _ = acme.claim("K1", [
      sale("S1", 10, "2026-01-31"),
      give_back("R1", "S1", 4, "2026-01-31"),
      give_back("R2", "S1", 3, "2026-02-01"),
      sale("S2", 20, "2026-02-01"),
      give_back("R3", "S2", 1, "2026-02-02"),
      sale("REJECTED", 5, "2026-01-30", customer: "PORT"),
      give_back("R4", "REJECTED", 5, "2026-02-02"),
    ])
    _ = acme.report("JAN", 50, "2026-01-31")
    expect stock_on(acme, "2026-02-05") == "P2 {50 + 3 - 19}"
  })
}

test "a report limits only its own distributor, and the products that it lists" {
  with_purchases(three_purchases, acme => {
    scene.extend_catalog()
    bolt = scene.add_distributor("bolt")
    _ = bolt.report("JAN", 0, "2026-01-31")
    body = scene.stock_report("SW", "2026-01-31", [("SW-15", 0)])
    _ = created(acme.client.post(acme.path("stock-reports"), body))
    expect stock_on(acme, "2026-02-15") == "P1 100, P2 100, P3 100"
    expect bolt.client.get(acme.path("stock?sku=CB-20&on=2026-02-15")).status() == 404
  })
}

test "the stock is paged in the order of matching" {
  with_purchases(three_purchases, acme => {
    _ = acme.buy("LATE", 5, 10, "2026-01-20")
    _ = acme.report("JAN", 45, "2026-01-31")
    path = "stock?sku=CB-20&on=2026-02-15&limit=2"
    first = acme.get(path)
    expect (first.int_at("items.0.units"), first.text_at("items.1.purchase")) == (40, "LATE")
    second = acme.get("{path}&after={first.text_at("next")}")
    expect (second.int_at("items.size"), second.text_at("items.0.purchase")) == (1, "P3")
  })
}

test "the stock needs a product and a day" {
  with_purchases(three_purchases, acme => {
    for query in ["sku=CB-20", "on=2026-02-15", "sku=&on=2026-02-15", "sku=CB-20&on=2026-02-30"] {
      expect acme.get("stock?{query}").status() == 400
    }
  })
}

// ## Matching

test "a resale takes what was on the shelf, and a late one takes what had gone by the report" {
  with_purchases(three_purchases, acme => {
    _ = acme.report("JAN", 120, "2026-01-31")
    expect acme.sell("S1", 30, "2026-02-15") == "100.00: 20 of P1 at 10.00, 10 of P2 at 11.00"
    expect acme.sell("S2", 50, "2026-01-31") == "150.00: 50 of P1 at 10.00"
    expect stock_on(acme, "2026-02-15") == "P2 90, P3 100"
  })
}

test "units that a report kept back can be sent again once it's withdrawn" {
  with_purchases(three_purchases, acme => {
    id = acme.report("JAN", 30, "2026-01-31")
    expect acme.sell("S1", 250, "2026-02-05")
      == "120.00: 30 of P2 at 11.00, 170 not_in_stock, 50 no_purchase"
    (billing, path) = (scene.add_account("bea", "billing"), acme.path("stock-reports/{id}"))
    expect [acme.client, billing, billing].map(by => by.delete(path).status()) == [403, 204, 404]
    expect acme.sell("S1", 250, "2026-02-05")
      == "580.00: 100 of P1 at 10.00, 70 of P2 at 11.00, 30 already_credited, 50 no_purchase"
  })
}

test "every report limits a resale, in whatever order they arrived" {
  with_purchases(three_purchases, acme => {
    _ = (acme.report("FEB", 250, "2026-02-28"), acme.report("JAN", 50, "2026-01-31"))
    expect stock_on(acme, "2026-03-01") == "P2 50, P3 100"
    body = scene.stock_report("RECOUNT", "2026-02-28", [("CB-20", 60)])
    _ = created(scene.add_account("bea", "billing").post(acme.path("stock-reports"), body))
    expect acme.sell("S1", 70, "2026-03-01") == "300.00: 60 of P3 at 12.00, 10 not_in_stock"
  })
}

test "only units that came back after a report add to its allowance" {
  with_purchases(three_purchases, acme => {
    expect acme.sell("S1", 10, "2026-01-10") == "30.00: 10 of P1 at 10.00"
    _ = acme.report("JAN", 0, "2026-01-31")
    expect acme.take_back("S1", 4, "2026-01-25") == "-12.00: 4 of P1 at 10.00"
    expect acme.take_back("S1", 3, "2026-02-02") == "-9.00: 3 of P1 at 10.00"
    expect acme.sell("S2", 10, "2026-02-05") == "12.00: 3 of P2 at 11.00, 7 not_in_stock"
  })
}

test "a purchase's share comes from its units in their usual order" {
  with_purchases(three_purchases, acme => {
    _ = acme.report("JAN", 140, "2026-01-31")
    _ = created(acme.cut(p1, "C1", 40, 10, 9, "2026-02-01"))
    expect acme.sell("S1", 50, "2026-02-05")
      == "120.00: 40 of P1 at 10.00 less 1.00, 10 of P2 at 11.00"
    expect acme.sell("S2", 10, "2026-01-15") == "30.00: 10 of P1 at 10.00"
  })
}

test "a share is filled from however many lots its purchase has" {
  with_purchases(three_purchases, acme => {
    _ = acme.report("JAN", 110, "2026-01-31")
    for n in 1..=12 { _ = created(acme.cut(p1, "C{n}", 1, 10, 9, "2026-01-10")) }

    expect acme.claim("K", [sale("S1", 15, "2026-02-05")]).json_at("credit")
      == "{10 * 2 + 5 * 4}.00"
  })
}

test "a report that's below what has been claimed changes no credit, and allows no more" {
  with_purchases(three_purchases, acme => {
    expect acme.sell("S1", 60, "2026-02-05") == "180.00: 60 of P1 at 10.00"
    before = earned(acme)
    _ = acme.report("JAN", 50, "2026-01-31")
    expect earned(acme) == before
    expect acme.sell("S2", 5, "2026-02-06") == "0.00: 5 not_in_stock"
    expect acme.take_back("S1", 20, "2026-02-07") == "-60.00: 20 of P1 at 10.00"
    expect acme.sell("S2", 5, "2026-02-06") == "20.00: 5 of P2 at 11.00"
    _ = acme.buy("P4", 3, 13, "2026-01-30")
    expect stock_on(acme, "2026-02-08") == "P2 2, P4 3"
  })
}

test "withdrawing a report changes no credit, and a return still takes back what was earned" {
  with_purchases(three_purchases, acme => {
    id = acme.report("JAN", 30, "2026-01-31")
    expect acme.sell("S1", 30, "2026-02-05") == "120.00: 30 of P2 at 11.00"
    before = earned(acme)
    expect acme.withdraw_report(id).status() == 204
    expect earned(acme) == before
    expect acme.take_back("S1", 30, "2026-02-07") == "-120.00: 30 of P2 at 11.00"
  })
}

test "each line of a claim counts the matches and the returns of those before it" {
  with_purchases(three_purchases, acme => {
    _ = acme.report("JAN", 10, "2026-01-31")
    reply = acme.claim("K", [
      sale("S1", 105, "2026-01-25"),
      sale("S2", 8, "2026-02-01"),
      sale("S3", 8, "2026-02-02"),
      give_back("R1", "S1", 4, "2026-02-03"),
      give_back("R2", "S2", 1, "2026-02-03"),
      sale("S4", 8, "2026-02-04"),
    ])
    expect [0, 1, 2, 5].map(at => reply.int_at("lines.{at}.accepted")) == [105, 8, 2, 5]
  })
}

// ## What an approval could still cost

test "only the reports from before an approval starts lower what it could still cost" {
  with_purchases(three_purchases, acme => {
    second = scene.approve("A2", 8, 150, [acme.id], "2026-02-01", "2026-06-30")
    expect (could_still_cost(1), could_still_cost(second)) == ("1200.00", "550.00")
    _ = acme.report("JAN", 20, "2026-01-31")
    expect (could_still_cost(1), could_still_cost(second)) == ("1200.00", "460.00")
    _ = acme.report("FEB", 0, "2026-02-01")
    expect could_still_cost(second) == "460.00"
  })
}

test "an approval could still cost the dearest units of each distributor's shares" {
  with_purchases(three_purchases, acme => {
    (bolt, coil) = (scene.add_distributor("bolt"), scene.add_distributor("coil"))
    for each in [bolt, coil] { _ = each.buy("P1", 10, 20, "2026-01-05") }
    _ = created(acme.cut(p2, "C1", 95, 11, 9, "2026-01-25"))
    _ = (acme.report("JAN", 20, "2026-01-31"), bolt.report("JAN", 3, "2026-01-31"))
    id = scene.approve("A2", 8, 1000, [acme.id, bolt.id, coil.id], "2026-02-01", "2026-06-30")
    expect could_still_cost(id) == "{5 * 3 + 15 * 1 + 100 * 4 + 3 * 12 + 10 * 12}.00"
  })
}

test "what an approval could still cost follows a new distributor's stock, and its report" {
  scene.with_distributor(acme => {
    _ = acme.buy("P1", 100, 10, "2026-01-05")
    id = scene.approve("A1", 7, 100, [acme.id], "2026-02-01", "2026-06-30")
    bolt = scene.add_distributor("bolt")
    _ = created(bolt.cut(bolt.buy("P1", 40, 20, "2026-01-05"), "C1", 30, 20, 15, "2026-01-20"))
    expect could_still_cost(id) == "300.00"

    expect scene.admin().put("/approvals/{id}/distributors/{bolt.id}", "").status() == 200
    expect could_still_cost(id) == "550.00"
    report = bolt.report("JAN", 15, "2026-01-31")
    expect could_still_cost(id) == "425.00"
    expect bolt.withdraw_report(report).status() == 204
    expect could_still_cost(id) == "550.00"
  })
}
