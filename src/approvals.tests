import keys
import server/scenarios
import ./scene { add_distributor, admin, give_back, sale, with_distributor }

with scenarios, Keys, KeyChecks = scene.server_keys()

test "a sales manager enters an approval once, and it has to make sense" {
  with_distributor(acme => {
    sales = scene.add_account("sam", "sales")
    body = scene.approval("A1", 7, 10, [acme.id, acme.id])
    expect acme.client.post("/approvals", body).status() == 403
    expect scene.add_account("bea", "billing").post("/approvals", body).status() == 403
    for bad in [
      scene.approval("A1", 7, 10, [acme.id], customer: "X"),
      scene.approval("A1", 7, 10, [acme.id], sku: "X"),
      scene.approval("A1", 7, 10, [acme.id], "2027-01-10", "2027-01-09"),
      scene.approval("A1", 7, 10, [acme.id, 9]),
      scene.approval("A1", 7, 10, []),
    ] {
      expect sales.post("/approvals", bad).status() == 400
    }

    expect sales.post("/approvals", body).json_at("distributor_ids") == "[1]"
    expect sales.post("/approvals", body).status() == 409
    expect sales.get("/approvals?customer=CITY&sku=CB-20").int_at("items.0.remaining") == 10
    for filter in ["reference=A2", "reference=A", "customer=CIT", "customer=X", "sku=CB", "sku=X"] {
      expect sales.get("/approvals?{filter}").int_at("items.size") == 0
    }
  })
}

test "a distributor sees the approvals that it shares, but not who else does" {
  with_distributor(acme => {
    bolt = add_distributor("bolt")
    id = scene.approve("A1", 7, 10, [acme.id])
    expect bolt.get("approvals").int_at("items.size") == 0
    expect admin().put("/approvals/{id}/distributors/{bolt.id}", "").status() == 200
    expect bolt.get("approvals").text_at("items.0.reference") == "A1"
    expect not bolt.get("approvals")
      .contains(each("distributor_ids", "credited", "could_still_cost"))
    expect bolt.client.get("/approvals/{id}").status() == 403
  })
}

test "an approval's limit and end can change, and its price can't" {
  with_distributor(acme => {
    path = "/approvals/{scene.approve("A1", 7, 10, [acme.id])}"
    expect admin().patch(path, `{"quantity_limit":25}`).int_at("remaining") == 25
    expect admin().patch(path, `{"ends_on":"2027-06-30"}`).int_at("quantity_limit") == 25
    expect admin().patch(path, `{"ends_on":"2027-01-09"}`).status() == 400
    expect admin().patch(path, `{"price":1}`).status() == 400
    expect admin().get(path).text_at("ends_on") == "2027-06-30"
  })
}

fn amounts(id: Int) -> (Text, Text) {
  shown = admin().get("/approvals/{id}")
  (shown.json_at("credited"), shown.json_at("could_still_cost"))
}

test "an approval could cost its dearest unclaimed units, and the rest at the standard price" {
  with_distributor(acme => {
    (bolt, outsider) = (add_distributor("bolt"), add_distributor("coil"))
    id = scene.approve("A1", 7, 10, [acme.id, bolt.id], ends_on: "2027-03-01")
    expect amounts(id) == ("0.00", "30.00")

    _ = (acme.buy("P1", 50, 8, "2027-01-05"), outsider.buy("P1", 50, 99, "2027-01-05"))
    dear = bolt.buy("P1", 2, 12, "2027-01-05")
    expect amounts(id) == ("0.00", "34.00")
    _ = bolt.cut(dear, "C1", 1, 12, 11)
    expect amounts(id) == ("0.00", "33.00")
    _ = acme.claim("K1", [sale("S1", 5), give_back("R1", "S1", 1)])
    expect amounts(id) == ("4.00", "21.00")
    _ = admin().patch("/products/1", `{"standard_price":6}`)
    expect amounts(id) == ("4.00", "13.00")
  })
}

test "another product's stock and standard price add nothing to what an approval could cost" {
  with_distributor(acme => {
    scene.extend_catalog()
    _ = (acme.buy("P1", 1, 11, "2027-01-05"), acme.buy("P2", 9, 50, "2027-01-05", "SW-15"))
    breakers = scene.approve("A1", 7, 3, [acme.id], ends_on: "2027-12-31")
    switches = scene.approve("A2", 7, 10, [acme.id], ends_on: "2027-12-31", sku: "SW-15")
    expect amounts(breakers) == ("0.00", "10.00") and amounts(switches) == ("0.00", "392.00")
  })
}

test "the stock that an approval counts can be more than the largest quantity" {
  with_distributor(acme => {
    for reference in ["P1", "P2"] { _ = acme.buy(reference, 10_000_000, 8, "2027-01-05") }
    expect amounts(scene.approve("A1", 7, 10_000_000, [acme.id])) == ("0.00", "10000000.00")
  })
}

test "an approval could cost new purchases until its last day is over in UTC" {
  with_distributor(acme => {
    id = scene.approve("A1", 7, 10, [acme.id], ends_on: "2027-03-01")
    scenarios.move_clock(14h + 59m)
    expect amounts(id) == ("0.00", "30.00")
    scenarios.move_clock(1m)
    expect amounts(id) == ("0.00", "0.00")
  })
}

test "an approval that has ended could cost only late claims, and a closed one nothing" {
  with_distributor(acme => {
    id = scene.approve("A1", 7, 10, [acme.id], ends_on: "2027-02-28")
    _ = (acme.buy("P1", 3, 9, "2027-02-28"), acme.buy("P2", 3, 9, "2027-03-01"))
    expect amounts(id) == ("0.00", "6.00")

    _ = admin().patch("/approvals/{id}", `{"is_closed":true}`)
    expect amounts(id) == ("0.00", "0.00")
    expect scene.rejections_of(acme.claim("K1", [sale("S1", 1, "2027-02-28")]), 0)
      == "1 approval_closed"
  })
}

test "an approval can't end before a sale that it has credited" {
  with_distributor(acme => {
    _ = acme.buy("P1", 3, 9, "2027-01-05")
    path = "/approvals/{scene.approve("A1", 7, 10, [acme.id])}"
    _ = acme.claim("K1", [sale("S1", 1, "2027-02-10")])
    expect admin().patch(path, `{"ends_on":"2027-02-09"}`).text_at("code") == "already_claimed"
    expect admin().patch(path, `{"ends_on":"2027-02-10"}`).status() == 200
    _ = acme.claim("K2", [give_back("R1", "S1", 1)])
    expect admin().patch(path, `{"ends_on":"2027-02-09"}`).status() == 200
  })
}
