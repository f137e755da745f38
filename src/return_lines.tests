import keys
import server/scenarios
import ./scene { add_distributor, admin, approve, give_back, rejections_of, sale, with_catalog }

with scenarios, Keys, KeyChecks = scene.server_keys()

test "a return reverses what its units earned, whatever has changed since" {
  with_catalog(acme => {
    _ = acme.buy("P1", 4, 10, "2027-01-05")
    later = acme.buy("P2", 4, 12, "2027-01-06")
    id = approve("A1", 7, 100, [acme.id])
    expect acme.claim("K1", [sale("S1", 6)]).json_at("credit") == "22.00"

    expect acme.cut(later, "C1", 2, 12, 8).status() == 201
    expect admin().patch("/products/1", `{"standard_price":8}`).status() == 200
    expect admin().patch("/approvals/{id}", `{"is_closed":true}`).status() == 200

    reply = acme.claim("K2", [give_back("R1", "S1", 3)])
    expect reply.json_at("credit") == "-13.00"
    expect reply.json_at("lines.0.matches.0")
      == `{"quantity":2,"approval":"A1","purchase":"P2",`
        + `"paid":12.00,"price_cuts":0.00,"approved_price":7.00,"unit_credit":5.00}`

    rest = acme.claim("K3", [give_back("R2", "S1", 4)])
    expect rest.json_at("credit") == "-9.00" and rejections_of(rest, 0) == "1 more_than_sold"
  })
}

test "a return frees its units, and its share of the limit" {
  with_catalog(acme => {
    bolt = add_distributor("bolt")
    for each in [acme, bolt] { _ = each.buy("P1", 5, 10, "2027-01-05") }
    _ = approve("A1", 7, 5, [acme.id, bolt.id])
    _ = acme.claim("K1", [sale("S1", 5), give_back("R1", "S1", 3)])
    expect bolt.claim("K1", [sale("S1", 2)]).json_at("credit") == "6.00"
    expect rejections_of(acme.claim("K2", [sale("S2", 3)]), 0) == "2 limit_reached"
  })
}

test "rejected units come back first, and can't then be claimed" {
  with_catalog(acme => {
    _ = acme.buy("P1", 6, 10, "2027-01-05")
    _ = approve("A1", 7, 100, [acme.id])
    expect acme.claim("K1", [sale("S1", 10)]).json_at("credit") == "18.00"
    expect acme.claim("K2", [give_back("R1", "S1", 3)]).json_at("credit") == "0.00"

    _ = acme.buy("P2", 6, 10, "2027-01-05")
    again = acme.claim("K3", [sale("S1", 10)])
    expect again.json_at("credit") == "3.00"
    expect rejections_of(again, 0) == "6 already_credited, 3 returned"
  })
}

test "a return that's listed before its resale is settled after it" {
  with_catalog(acme => {
    _ = acme.buy("P1", 5, 10, "2027-01-05")
    _ = approve("A1", 7, 100, [acme.id])
    reply = acme.claim("K1", [give_back("R1", "S1", 2, "2027-02-10"), sale("S1", 5, "2027-02-10")])
    expect reply.json_at("lines.0.credit") == "-6.00" and reply.json_at("credit") == "9.00"
  })
}

test "a return waits only for its own resale, so a later sale that day can have its units" {
  with_catalog(acme => {
    _ = acme.buy("P1", 5, 10, "2027-01-05")
    _ = approve("A1", 7, 100, [acme.id])
    first = sale("S1", 5, each("2027-02-01", "2027-02-10"))
    reply =
      acme.claim("K1", [first, give_back("R1", "S1", 2, "2027-02-10"), sale("S2", 2, "2027-02-10")])
    expect rejections_of(reply, 2) == "" and reply.json_at("credit") == "15.00"
  })
}

test "a return is taken once, and only for the distributor's own earlier resale" {
  with_catalog(acme => {
    _ = acme.buy("P1", 5, 10, "2027-01-05")
    _ = approve("A1", 7, 100, [acme.id])
    _ = acme.claim("K1", [sale("S1", 2), give_back("R1", "S1", 2)])
    reply = acme.claim("K2", [
      give_back("R1", "S1", 2),
      give_back("R2", "S1", 1),
      give_back("R3", "S1", 1, "2027-02-09"),
      give_back("R4", "S1", 1, "2027-03-02"),
    ])
    for at, reason in [
      "2 repeated_return", "1 more_than_sold", "1 before_resale", "1 future_date",
    ] {
      expect rejections_of(reply, at) == reason
    }

    other = add_distributor("bolt").claim("K1", [give_back("R1", "S1", 1)])
    expect rejections_of(other, 0) == "1 unknown_resale"
  })
}
