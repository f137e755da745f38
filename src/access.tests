import keys
import server/access_test { Customer }
import server/request_search
import server/scenarios
import server/test_db
import server/two_worlds { Worlds }
import ./scene { Distributor, give_back, sale }

with scenarios, Keys, KeyChecks = scene.server_keys()

fn with_catalog(rest: fn()) {
  scene.with_server(() => {
    scene.add_catalog()
    rest()
  })
}

fn set_up_distributor(name: Str) -> Customer {
  distributor = scene.add_distributor(name)
  staff = ["admin", "sales", "billing"].map(role => scene.add_account("{name}-{role}", role))
  for n in 1..=2 {
    id = distributor.buy("{name}-P{n}", 10, 10, "2027-01-05")
    _ = distributor.cut(id, "{name}-C{n}", 2, 10, 9)
    _ = scene.created(staff[1].post("/approvals", scene.approval("{name}-A{n}", 7, 10, [
      distributor.id,
    ])))
    lines = [sale("{name}-S{n}", 3), give_back("{name}-R{n}", "{name}-S{n}", 1)]
    _ = distributor.claim("{name}-K{n}", lines)
  }

  for list in ["purchases", "approvals", "claims", "credits"] {
    _ = distributor.get("{list}?after={distributor.get("{list}?limit=1").text_at("next")}")
  }

  Customer {
    people: [copy distributor.client],
    refused: [
      (copy staff[1], "POST PUT PATCH DELETE /* except /approvals/* /customers"),
      (
        copy staff[2],
        "POST PUT PATCH DELETE /* except /products/* /distributors/:distributor/purchases/*",
      ),
    ],
    staff,
    staff_only: [
      "/accounts/*",
      "/approvals/*",
      "/customers/*",
      "/products/*",
      "/distributors",
      "POST /distributors/:distributor/purchases/*",
      "DELETE /distributors/:distributor/purchases/:id",
    ],
  }
}

// This finds each route by itself, including any that are added later.
test "each route keeps distributors apart" {
  set_time_limit(5m)
  access_test.run(with_catalog, set_up_distributor, [], read_rows: test_db.rows)
}

// A request that broke one of the database's rules would get 500. Each seed takes about 10 s.
test "no request breaks a rule or panics" {
  set_time_limit(5m)
  request_search.run(with_catalog, u8(each(0..6)), set_up_distributor)
}

// ## What one distributor can learn of another

// Plays a scene twice, and fails if Bolt is sent anything different. `secret` is what happens in
// each world, and has to be something that Acme can tell. Bolt trades before it and after it.
fn expect_hidden(secret: concurrent fn(edit Worlds, Distributor, Distributor)) {
  two_worlds.run(with_catalog, worlds => {
    (acme, bolt) = (scene.add_distributor("acme"), scene.add_distributor("bolt"))
    _ = scene.approve("SHARED", 7, 8, [acme.id, bolt.id])
    trade(bolt, 1)
    secret(edit worlds, acme, bolt)
    trade(bolt, 2)
    worlds.also_get(["purchases", "claims", "credits"].map(list => bolt.path("{list}?limit=1")))
  })
}

// Two distributors who do this use the same references.
fn trade(distributor: Distributor, n: Int) {
  _ = distributor.cut(distributor.buy("P{n}", 10, 10, "2027-01-05"), "C{n}", 2, 10, 9)
  _ = distributor.claim("K{n}", [sale("S{n}", 3), give_back("R{n}", "S{n}", 1)])
}

test "a distributor can't tell that another has bought, had a price cut, or claimed" {
  set_time_limit(5m)
  expect_hidden((edit worlds, acme, bolt) => {
    scene.extend_catalog()
    own = scene.approval("OWN", 6, 9, [acme.id]).replace("CITY", "PORT")
    _ = scene.created(scene.admin().post("/approvals", own))
    _ = worlds.secretly(owner: acme.client, outsiders: [copy bolt.client], () => {
      _ = acme.cut(acme.buy("P2", 10, 11, "2027-01-04"), "C2", 2, 11, 8)
      acme.claim("K2", [sale("S2", 3, customer: "PORT"), give_back("R2", "S2", 1)])
    })
  })
}

// The limit is shared, so how much of it is left is all that the others may learn.
test "a shared approval shows how many units are claimed, and not whose, when or at what cost" {
  set_time_limit(5m)
  expect_hidden((edit worlds, acme, bolt) => {
    coil = scene.add_distributor("coil")
    _ = worlds.secretly_either(
      owner: acme.client,
      outsiders: [copy bolt.client],
      () => {
        _ = acme.buy("P2", 4, 9, "2027-01-04")
        acme.claim("K2", [sale("S2", 4)])
      },
      () => {
        _ = scene.admin().put("/approvals/1/distributors/{coil.id}", "")
        _ = (acme.buy("P2", 50, 20, "2027-01-06"), coil.buy("P2", 50, 30, "2027-01-06"))
        _ = coil.claim("K2", [sale("S2", 5, "2027-02-15"), give_back("R2", "S2", 2)])
        acme.claim("K3", [sale("S3", 1, "2027-02-25")])
      },
    )
  })
}

test "a distributor can't tell the terms of an approval that it doesn't share" {
  set_time_limit(5m)
  expect_hidden((edit worlds, acme, bolt) => {
    _ = worlds.secretly_either(
      owner: acme.client,
      outsiders: [copy bolt.client],
      () => scene.admin().post("/approvals", scene.approval("LOW", 1, 99, [acme.id])),
      () => scene.admin().post("/approvals", scene.approval("HIGH", 9, 1, [acme.id], "2027-01-31")),
    )
  })
}
