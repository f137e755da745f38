import keys
import server/scenarios
import ./scene { Distributor, created, give_back, sale }
import ./values { Money }

with scenarios, Keys, KeyChecks = scene.server_keys()

// Acme has three purchases of 100 units, and an approval at 7.00 that has ended. A scene begins in
// March 2027, so the days here are all in 2026.
fn with_purchases(rest: fn(Distributor)) {
  scene.with_catalog(acme => {
    _ = acme.buy("P1", 100, 10, "2026-01-05")
    _ = acme.buy("P2", 100, 11, "2026-01-20")
    _ = acme.buy("P3", 100, 12, "2026-02-10")
    _ = approve_from("01-01", "A1", 7, 1000, [acme.id])
    rest(acme)
  })
}

fn approve_from(day: Str, reference: Str, price: Money, limit: Int, ids: List<Int>) -> Int {
  terms = scene.approval(reference, price, limit, ids, "2026-06-30")
  created(scene.admin().post("/approvals", terms.replace("2027-01-10", "2026-{day}")))
}

fn report(by: Distributor, on_hand: Int, day: Str = "01-31") -> Int {
  by.report("{on_hand} on {day}", on_hand, "2026-{day}")
}

// Lists the stock, as in "P1 20, P2 100".
fn stock_on(by: Distributor, day: Str) -> Text {
  shown = by.get("stock?sku=CB-20&on=2026-{day}")
  List
    .filled_by(shown.int_at("items.size"), at => {
      "{shown.text_at("items.{at}.purchase")} {shown.int_at("items.{at}.units")}"
    })
    .join(", ")
}

test "without reports, the stock is the unclaimed units that were bought by that day" {
  with_purchases(acme => {
    _ = acme.cut(1_000_000_002, "C1", 40, 11, 9)
    _ = acme.claim("K1", [sale("S1", 130, "2026-02-15")])
    expect acme.get("stock?sku=CB-20&on=2026-02-09").json_at("items")
      == `[{"purchase_id":1000000002,"purchase":"P2","units":70}]`
    expect stock_on(acme, "02-10") == "P2 70, P3 100"
    expect stock_on(acme, "01-04") == ""
    expect acme.get("stock?sku=other&on=2026-02-15").json_at("items") == "[]"
  })
}

test "a report leaves later resales the newest units, and its withdrawal gives back the rest" {
  with_purchases(acme => {
    id = report(acme, 120)
    expect stock_on(acme, "01-31") == "P1 100, P2 100"
    expect stock_on(acme, "02-15") == "P1 20, P2 100, P3 100"
    expect acme.withdraw_report(id).status() == 204
    expect stock_on(acme, "02-15") == "P1 100, P2 100, P3 100"
  })
}

test "a report allows for what was claimed and returned before it arrived" {
  with_purchases(acme => {
    _ = acme.claim("K1", [
      sale("S1", 10, "2026-01-31"),
      give_back("R1", "S1", 4, "2026-01-31"),
      give_back("R2", "S1", 3, "2026-02-01"),
      sale("S2", 20, "2026-02-01"),
      give_back("R3", "S2", 1, "2026-02-02"),
      sale("REJECTED", 5, "2026-01-30", customer: "PORT"),
      give_back("R4", "REJECTED", 5, "2026-02-02"),
    ])
    _ = report(acme, 50)
    expect stock_on(acme, "02-05") == "P2 {50 + 3 - 19}"
  })
}

test "a report limits only its own distributor, and the products that it lists" {
  with_purchases(acme => {
    scene.extend_catalog()
    bolt = scene.add_distributor("bolt")
    _ = report(bolt, 0)
    body = scene.stock_report("SW", "2026-01-31", [("SW-15", 0)])
    _ = created(acme.client.post(acme.path("stock-reports"), body))
    expect stock_on(acme, "02-15") == "P1 100, P2 100, P3 100"
    expect bolt.client.get(acme.path("stock?sku=CB-20&on=2026-02-15")).status() == 404
  })
}

test "the stock is paged in the order of matching" {
  with_purchases(acme => {
    _ = acme.buy("LATE", 5, 10, "2026-01-20")
    _ = report(acme, 45)
    path = "stock?sku=CB-20&on=2026-02-15&limit=2"
    first = acme.get(path)
    expect (first.int_at("items.0.units"), first.text_at("items.1.purchase")) == (40, "LATE")
    second = acme.get("{path}&after={first.text_at("next")}")
    expect (second.int_at("items.size"), second.text_at("items.0.purchase")) == (1, "P3")
  })
}

test "the stock needs a product and a day" {
  with_purchases(acme => {
    for query in ["sku=CB-20", "on=2026-02-15", "sku=&on=2026-02-15", "sku=CB-20&on=2026-02-30"] {
      expect acme.get("stock?{query}").status() == 400
    }
  })
}
