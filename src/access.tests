import keys
import tasks
import server/access_test { Customer }
import server/request_search
import server/scenarios { Reply, TestClient }
import server/test_db
import server/two_worlds { Worlds }
import ./scene { Distributor, give_back, sale }

with scenarios, Keys, KeyChecks = scene.server_keys()

// For a test that calls a module's queries on a connection of its own.
pub fn test_employee() -> Employee { Employee {} }

fn set_up_distributor(name: Str) -> Customer {
  distributor = scene.add_distributor(name)
  staff = ["admin", "sales", "billing"].map(role => scene.add_account("{name}-{role}", role))
  for n in 1..=2 {
    id = distributor.buy("{name}-P{n}", 10, 11, "2027-01-05")
    _ = distributor.correct(id, 10)
    _ = distributor.cut(id, "{name}-C{n}", 2, 10, 9)
    _ = scene.created(staff[1].post("/approvals", scene.approval("{name}-A{n}", 7, 10, [
      distributor.id,
    ])))
    lines = [sale("{name}-S{n}", 3), give_back("{name}-R{n}", "{name}-S{n}", 1)]
    _ = distributor.claim("{name}-K{n}", lines)
    _ = distributor.report("{name}-H{n}", 15)
  }

  for list in ["purchases", "stock-reports", "approvals", "claims", "credits"] {
    _ = distributor.get("{list}?after={distributor.get("{list}?limit=1").text_at("next")}")
  }

  stock = "stock?sku=CB-20&on=2027-02-15"
  _ = distributor.get("{stock}&after={distributor.get("{stock}&limit=1").text_at("next")}")

  Customer {
    people: [copy distributor.client],
    refused: [
      (copy staff[1], "POST PUT PATCH DELETE /* except /approvals/* /customers"),
      (
        copy staff[2],
        "POST PUT PATCH DELETE /* except /products/* /distributors/:distributor/purchases/*"
          + " /distributors/:distributor/stock-reports/*",
      ),
    ],
    staff,
    staff_only: [
      "/accounts/*",
      "/approvals/*",
      "/customers/*",
      "/products/*",
      "/distributors",
      "POST /distributors/:distributor/purchases/*",
      "PATCH /distributors/:distributor/purchases/*",
      "DELETE /distributors/:distributor/purchases/*",
      "DELETE /distributors/:distributor/stock-reports/*",
    ],
  }
}

// This finds each route by itself, including any that are added later.
test "each route keeps distributors apart" {
  set_time_limit(5m)
  access_test.run(scene.with_catalog, set_up_distributor, [], read_rows: test_db.rows)
}

// A request that broke one of the database's rules would get 500. Each seed takes about 10 s.
test "no request breaks a rule or panics" {
  set_time_limit(5m)
  request_search.run(scene.with_catalog, u8(each(0..6)), set_up_distributor)
}

// ## Tokens that are replaced

// Returns the status of a request whose token is replaced a while after it's sent.
fn status_if_replaced(account_id: Int, after: Duration, send: fn(TestClient) -> Reply) -> Int {
  path = "/accounts/{account_id}/token"
  client = scene.with_token("leaver", scene.admin().post(path, "").text_at("token"))
  (reply, _) = tasks.all(
    () => send(client),
    () => {
      scenarios.wait(after)
      expect scene.admin().post(path, "").status() == 201
    },
  )

  reply.status()
}

// A caller is signed in as its headers arrive. This too finds each route by itself.
test "no route serves a token that was replaced while the body arrived" {
  set_time_limit(5m)
  role = each("admin", "sales", "billing", "distributor")
  scene.with_distributor(acme => {
    own_id: Int? = if role == "distributor" { acme.id } else { none }
    id = scene.add_account("leaver", role, own_id).get("/me").int_at("id")
    for (method, pattern) in scenarios.served_routes() {
      if pattern == "/healthz" { continue }
      [path] = scenarios.fill_in_path(pattern, ["1"]) else panic("one value makes one path")
      status = status_if_replaced(id, 200ms, client => {
        client.with_slow_body(1s).call(method, path, `{"name":"late"}`)
      })

      expect (method, pattern, status) == (method, pattern, 401)
    }
  })
}

test "no write is saved if its token was replaced while it waited for a claim" {
  report = scene.stock_report("H", "2027-01-31", [("CB-20", 5)])
  (role, method, path, body) = each(
    ("distributor", "POST", "/distributors/1/claims", scene.claim_body("K2", [sale("S2", 1)])),
    ("distributor", "POST", "/distributors/1/stock-reports", report),
    ("billing", "PATCH", "/distributors/1/purchases/1000000002", `{"unit_price":11}`),
    ("billing", "DELETE", "/distributors/1/purchases/1000000002", ""),
    ("sales", "PATCH", "/approvals/1", `{"is_closed":true}`),
  )
  scene.with_distributor(acme => {
    _ = (acme.buy("P1", 99, 10, "2027-01-05"), acme.buy("P2", 1, 10, "2027-01-06"))
    _ = scene.approve("A1", 7, 99, [acme.id])
    own_id: Int? = if role == "distributor" { acme.id } else { none }
    id = scene.add_account("leaver", role, own_id).get("/me").int_at("id")
    scene.slow_the_database()
    (status, claimed) = tasks.all(
      () => {
        scenarios.wait(2s)
        status_if_replaced(id, 3s, client => client.call(method, path, body))
      },
      () => acme.claim("K1", scene.sales("S1", 40)),
    )
    expect (status, claimed.status()) == (401, 201)
    expect acme.get("claims").int_at("items.size") == 1
    expect acme.get("purchases").int_at("items.size") == 2
    expect acme.get("purchases").json_at("items.1.unit_price") == "10.00"
    expect acme.get("stock-reports").int_at("items.size") == 0
    expect acme.get("approvals").json_at("items.0.is_closed") == "false"
  })
}

// ## What one distributor can learn of another

// Plays a scene twice, and fails if Bolt is sent anything different. `secret` is what happens in
// each world, and has to be something that Acme can tell. Bolt trades before it and after it.
fn expect_hidden(secret: concurrent fn(edit Worlds, Distributor, Distributor)) {
  two_worlds.run(scene.with_catalog, worlds => {
    (acme, bolt) = (scene.add_distributor("acme"), scene.add_distributor("bolt"))
    _ = scene.approve("SHARED", 7, 8, [acme.id, bolt.id])
    trade(bolt, 1)
    secret(edit worlds, acme, bolt)
    trade(bolt, 2)
    lists = ["purchases", "stock-reports", "claims", "credits"]
    worlds.also_get(lists.map(list => bolt.path("{list}?limit=1")))
    worlds.also_get(["01-31", "02-15"].map(day => bolt.path("stock?sku=CB-20&on=2027-{day}")))
  })
}

// Two distributors who do this use the same references.
fn trade(distributor: Distributor, n: Int) {
  _ = distributor.cut(distributor.buy("P{n}", 10, 10, "2027-01-05"), "C{n}", 2, 10, 9)
  _ = distributor.report("H{n}", 15)
  _ = distributor.claim("K{n}", [sale("S{n}", 3), give_back("R{n}", "S{n}", 1)])
}

test "a distributor can't tell that another has bought, had a price corrected or cut, counted or claimed" {
  set_time_limit(5m)
  expect_hidden((edit worlds, acme, bolt) => {
    scene.extend_catalog()
    _ = scene.approve("OWN", 6, 9, [acme.id], customer: "PORT")
    _ = worlds.secretly(owner: acme.client, outsiders: [copy bolt.client], () => {
      id = acme.buy("P2", 10, 12, "2027-01-04")
      _ = (acme.correct(id, 11), acme.cut(id, "C2", 2, 11, 8))
      _ = acme.report("H2", 4)
      acme.claim("K2", [sale("S2", 3, customer: "PORT"), give_back("R2", "S2", 1)])
    })
  })
}

// The limit is shared, so how much of it is left is all that the others may learn.
test "a shared approval shows how many units are claimed, and not whose, when or at what cost" {
  set_time_limit(5m)
  expect_hidden((edit worlds, acme, bolt) => {
    coil = scene.add_distributor("coil")
    _ = worlds.secretly_either(
      owner: acme.client,
      outsiders: [copy bolt.client],
      () => {
        _ = acme.buy("P2", 4, 9, "2027-01-04")
        acme.claim("K2", [sale("S2", 4)])
      },
      () => {
        _ = scene.admin().put("/approvals/1/distributors/{coil.id}", "")
        _ = (acme.buy("P2", 50, 20, "2027-01-06"), coil.buy("P2", 50, 30, "2027-01-06"))
        _ = coil.claim("K2", [sale("S2", 5, "2027-02-15"), give_back("R2", "S2", 2)])
        acme.claim("K3", [sale("S3", 1, "2027-02-25")])
      },
    )
  })
}

test "a distributor can't tell the terms of an approval that it doesn't share" {
  set_time_limit(5m)
  expect_hidden((edit worlds, acme, bolt) => {
    _ = worlds.secretly_either(
      owner: acme.client,
      outsiders: [copy bolt.client],
      () => scene.admin().post("/approvals", scene.approval("LOW", 1, 99, [acme.id])),
      () => scene.admin()
        .post("/approvals", scene.approval("HIGH", 9, 1, [acme.id], ends_on: "2027-01-31")),
    )
  })
}
