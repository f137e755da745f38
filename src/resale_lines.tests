import keys
import server/scenarios
import ./scene { add_distributor, admin, approve, rejections_of, sale, with_distributor }

with scenarios, Keys, KeyChecks = scene.server_keys()

test "a resale earns what was paid, less price cuts, less the approved price" {
  with_distributor(acme => {
    _ = acme.buy("NEW", 10, 12, "2027-01-06")
    expect acme.cut(acme.buy("OLD", 4, 10, "2027-01-05"), "C1", 4, 10, 9).status() == 201
    _ = approve("A1", 7, 100, [acme.id])

    reply = acme.claim("K1", [sale("S1", 6)])
    expect reply.json_at("credit") == "18.00" and reply.int_at("lines.0.accepted") == 6
    expect reply.json_at("lines.0.matches.0")
      == `{"quantity":4,"approval":"A1","purchase":"OLD",`
        + `"paid":10.00,"price_cuts":1.00,"approved_price":7.00,"unit_credit":2.00}`
    expect reply.text_at("lines.0.matches.1.purchase") == "NEW"
    expect acme.get("approvals").int_at("items.0.remaining") == 94
  })
}

test "a purchased unit supports one claim, and takes no cut while it does" {
  with_distributor(acme => {
    id = acme.buy("P1", 5, 10, "2027-01-05")
    _ = approve("A1", 7, 100, [acme.id])
    expect acme.claim("K1", [sale("S1", 3)]).json_at("credit") == "9.00"
    expect acme.cut(id, "C1", 3, 10, 9).text_at("code") == "too_few_units"
    expect rejections_of(acme.claim("K2", [sale("S2", 3)]), 0) == "1 no_purchase"
  })
}

test "distributors share an approval's limit, and others can't use it" {
  with_distributor(acme => {
    (bolt, coil) = (add_distributor("bolt"), add_distributor("coil"))
    for each in [acme, bolt, coil] { _ = each.buy("P1", 10, 10, "2027-01-05") }
    _ = approve("A1", 7, 10, [acme.id, bolt.id])
    expect rejections_of(coil.claim("K1", [sale("S1", 1)]), 0) == "1 no_approval"
    expect rejections_of(acme.claim("K1", [sale("S1", 6)]), 0) == ""
    expect rejections_of(bolt.claim("K1", [sale("S1", 6)]), 0) == "2 limit_reached"
  })
}

test "a resale that's sent again earns only for what was rejected" {
  with_distributor(acme => {
    _ = acme.buy("P1", 20, 10, "2027-01-05")
    path = "/approvals/{approve("A1", 7, 6, [acme.id])}"
    typo = sale("S1", 10, customer: "CTY")
    expect rejections_of(acme.claim("K1", [typo]), 0) == "10 no_approval"
    expect acme.claim("K2", [sale("S1", 10)]).json_at("credit") == "18.00"

    expect admin().patch(path, `{"quantity_limit":5}`).text_at("code") == "already_claimed"
    expect admin().patch(path, `{"quantity_limit":50}`).status() == 200
    reply = acme.claim("K3", [sale("S1", 10), sale("S1", 10), sale("S1", 11)])
    expect reply.json_at("credit") == "12.00"
    expect rejections_of(reply, 0) == "6 already_credited"
    expect rejections_of(reply, 1) == "10 already_credited"
    expect rejections_of(reply, 2) == "11 differs_from_earlier"
  })
}

test "each detail of a resale can be corrected until it's matched, and none of them after" {
  with_distributor(acme => {
    scene.extend_catalog()
    _ = acme.buy("P1", 20, 10, "2027-01-15")
    path = "/approvals/{approve("A1", 7, 1, [acme.id])}"
    _ = admin().patch(path, `{"quantity_limit":0}`)
    wrong = each(
      sale("S1", 4, customer: "PORT"),
      sale("S1", 4, sku: "SW-15"),
      sale("S1", 4, "2027-01-14"),
      sale("S1", 2),
    )
    expect acme.claim("K1", [copy wrong]).int_at("lines.0.accepted") == 0

    _ = admin().patch(path, `{"quantity_limit":20}`)
    expect acme.claim("K2", [sale("S1", 4)]).json_at("credit") == "12.00"
    expect rejections_of(acme.claim("K3", [sale("S1", 4)]), 0) == "4 already_credited"
    expect rejections_of(acme.claim("K4", [copy wrong]), 0).ends_with(" differs_from_earlier")
  })
}

test "a claim's earlier sales are settled first, and future ones not at all" {
  with_distributor(acme => {
    _ = (acme.buy("P1", 1, 10, "2027-01-05"), acme.buy("P2", 9, 10, "2027-02-01"))
    _ = approve("A1", 7, 100, [acme.id], ends_on: "2027-12-31")
    reply =
      acme.claim("K1", [sale("S2", 1), sale("S1", 1, "2027-01-15"), sale("S3", 1, "2027-03-02")])
    expect reply.text_at("lines.0.matches.0.purchase") == "P2"
    expect reply.text_at("lines.1.matches.0.purchase") == "P1"
    expect rejections_of(reply, 2) == "1 future_date"
  })
}

test "a sale from before a price cut uses the units that weren't cut, and a later one those that were" {
  with_distributor(acme => {
    expect acme.cut(acme.buy("P1", 10, 10, "2027-01-05"), "C1", 5, 10, 9, "2027-01-20").status()
      == 201
    _ = approve("A1", 7, 100, [acme.id])
    expect acme.claim("K1", [sale("S1", 1, "2027-01-19")]).json_at("credit") == "3.00"
    expect acme.claim("K2", [sale("S2", 1, "2027-01-20")]).json_at("credit") == "2.00"
  })
}

test "a resale can draw on many purchases, and takes the lowest approved price first" {
  with_distributor(acme => {
    for n in 0..10 { _ = acme.buy("P{n}", 1, 10, "2027-01-05") }
    _ = (approve("HIGH", 9, 100, [acme.id]), approve("LOW", 7, 4, [acme.id]))
    expect acme.claim("K1", [sale("S1", 10)]).json_at("credit") == "18.00"
  })
}
