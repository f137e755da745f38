import keys
import server/scenarios
import server/test_db
import ./scene { admin, created, outcome_of, stock_report, with_distributor }

with scenarios, Keys, KeyChecks = scene.server_keys()

test "a report is saved once, and is shown with its lines as they were sent" {
  with_distributor(acme => {
    scene.extend_catalog()
    path = acme.path("stock-reports")
    body = stock_report("JAN", "2027-01-31", [("SW-15", 0), ("CB-20", 10_000_000)])
    reply = acme.client.post(path, body)
    expect created(reply) == 1_000_000_001
    summary = `"id":1000000001,"reference":"JAN","counted_on":"2027-01-31"`
    lines = `[{"sku":"SW-15","on_hand":0},{"sku":"CB-20","on_hand":10000000}]`
    expect reply.body == "\{{summary},\"lines\":{lines}}"
    expect outcome_of(acme.client.post(path, body)) == "409 taken"
    expect acme.get("stock-reports/1000000001").body == reply.body
    expect acme.get("stock-reports").json_at("items") == "[\{{summary}}]"
  })
}

test "reports may share a day or come late, and are listed in the order that they arrived" {
  with_distributor(acme => {
    _ = (acme.report("A", 1, "2027-02-28"), acme.report("B", 2), acme.report("C", 3))
    first = acme.get("stock-reports?limit=2")
    expect (first.text_at("items.0.reference"), first.text_at("items.1.reference")) == ("A", "B")
    expect acme.get("stock-reports?after={first.text_at("next")}").text_at("items.0.reference")
      == "C"
    filtered = acme.get("stock-reports?reference=B")
    expect (filtered.int_at("items.size"), filtered.int_at("items.0.id")) == (1, 1_000_000_002)
  })
}

test "its distributor, billing and admins may enter a report, and no other distributor sees it" {
  with_distributor(acme => {
    bolt = scene.add_distributor("bolt")
    (billing, sales) = (scene.add_account("bea", "billing"), scene.add_account("sam", "sales"))
    (path, body) = (acme.path("stock-reports"), stock_report("R", "2027-01-31", [("CB-20", 5)]))
    expect (sales.post(path, body).status(), bolt.client.post(path, body).status()) == (403, 404)
    expect admin().post("/distributors/99/stock-reports", body).status() == 404
    id = created(billing.post(path, body))
    _ = created(admin().post(path, body.replace(`"R"`, `"R2"`)))

    expect sales.get("{path}/{id}").status() == 200
    expect (bolt.client.get(path).status(), bolt.client.get("{path}/{id}").status()) == (404, 404)
    expect bolt.get("stock-reports/{id}").status() == 404
    expect bolt.report("R", 5) == 2_000_000_001
  })
}

test "a report that's malformed gets 400, and saves nothing" {
  with_distributor(acme => {
    for body in [
      stock_report("R", "2027-01-31", []),
      stock_report("R", "2027-01-31", [("CB-20", 1), ("other", 1)]),
      stock_report("R", "2027-01-31", [("CB-20", 1), ("CB-20", 1)]),
      stock_report("R", "2027-01-31", [("CB-20", -1)]),
      stock_report("R", "2027-01-31", [("CB-20", 10_000_001)]),
      stock_report("R", "2027-03-08", [("CB-20", 1)]),
      stock_report("R", "2027-02-30", [("CB-20", 1)]),
      stock_report("R", "0000-01-31", [("CB-20", 1)]),
    ] {
      expect acme.client.post(acme.path("stock-reports"), body).status() == 400
    }

    expect test_db.rows("select id from stock_report union select report_id from stock_count") == []
  })
}

// A scene begins at 09:00 UTC, and the next day begins in Kiritimati an hour later.
test "a report is taken once its day has begun somewhere" {
  with_distributor(acme => {
    (path, body) = (acme.path("stock-reports"), stock_report("R", "2027-03-02", [("CB-20", 1)]))
    scenarios.move_clock(55m)
    expect acme.client.post(path, body).status() == 400
    scenarios.move_clock(5m)
    expect acme.client.post(path, body).status() == 201
  })
}

test "billing may withdraw a report, which frees its reference and not its id" {
  with_distributor(acme => {
    bolt = scene.add_distributor("bolt")
    (billing, sales) = (scene.add_account("bea", "billing"), scene.add_account("sam", "sales"))
    id = acme.report("JAN", 5)
    path = acme.path("stock-reports/{id}")
    expect (acme.client.delete(path).status(), sales.delete(path).status()) == (403, 403)
    expect bolt.withdraw_report(id).status() == 404
    expect billing.delete(path).status() == 204
    expect acme.client.get(path).status() == 404
    expect test_db.rows("select sku from stock_count") == []

    // A late repeat of that request mustn't withdraw the report that took its place.
    right = acme.report("JAN", 50)
    expect billing.delete(path).status() == 404
    expect acme.get("stock-reports/{right}").int_at("lines.0.on_hand") == 50
  })
}
