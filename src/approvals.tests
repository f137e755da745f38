import keys
import server/scenarios
import ./scene { add_distributor, admin, with_server }

with scenarios, Keys, KeyChecks = scene.server_keys()

test "a sales manager enters an approval once, and it has to make sense" {
  with_server(() => {
    scene.add_catalog()
    (acme, sales) = (add_distributor("acme"), scene.add_account("sam", "sales"))
    body = scene.approval("A1", 7, 10, [acme.id, acme.id])
    expect acme.client.post("/approvals", body).status() == 403
    expect scene.add_account("bea", "billing").post("/approvals", body).status() == 403
    for (good, bad) in [
      ("CITY", "X"),
      ("CB-20", "X"),
      ("2027-02-28", "2027-01-09"),
      ("[1,1]", "[1,9]"),
      ("[1,1]", "[]"),
    ] {
      expect sales.post("/approvals", body.replace(good, bad)).status() == 400
    }

    expect sales.post("/approvals", body).json_at("distributor_ids") == "[1]"
    expect sales.post("/approvals", body).status() == 409
    expect sales.get("/approvals?customer=CITY&sku=CB-20").int_at("items.0.remaining") == 10
    expect sales.get("/approvals?reference=A2").int_at("items.size") == 0
  })
}

test "a distributor sees the approvals that it shares, but not who else does" {
  with_server(() => {
    scene.add_catalog()
    (acme, bolt) = (add_distributor("acme"), add_distributor("bolt"))
    id = scene.approve("A1", 7, 10, [acme.id])
    expect bolt.get("approvals").int_at("items.size") == 0
    expect admin().put("/approvals/{id}/distributors/{bolt.id}", "").status() == 200
    expect bolt.get("approvals").text_at("items.0.reference") == "A1"
    expect not bolt.get("approvals").contains("distributor_ids")
    expect bolt.client.get("/approvals/{id}").status() == 403
  })
}

test "an approval's limit and end can change, and its price can't" {
  with_server(() => {
    scene.add_catalog()
    path = "/approvals/{scene.approve("A1", 7, 10, [add_distributor("acme").id])}"
    expect admin().patch(path, `{"quantity_limit":25}`).int_at("remaining") == 25
    expect admin().patch(path, `{"ends_on":"2027-06-30"}`).int_at("quantity_limit") == 25
    expect admin().patch(path, `{"ends_on":"2027-01-09"}`).status() == 400
    expect admin().patch(path, `{"price":1}`).status() == 400
    expect admin().get(path).text_at("ends_on") == "2027-06-30"
  })
}
