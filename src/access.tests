import keys
import server/access_test { Customer }
import server/scenarios
import server/test_db
import ./scene { give_back, sale }

with scenarios, Keys, KeyChecks = scene.server_keys()

fn with_catalog(rest: fn()) {
  scene.with_server(() => {
    scene.add_catalog()
    rest()
  })
}

fn set_up_distributor(name: Str) -> Customer {
  distributor = scene.add_distributor(name)
  for n in 1..=2 {
    id = distributor.buy("{name}-P{n}", 10, 10, "2027-01-05")
    _ = distributor.cut(id, "{name}-C{n}", 2, 10, 9)
    _ = scene.approve("{name}-A{n}", 7, 10, [distributor.id])
    lines = [sale("{name}-S{n}", 3), give_back("{name}-R{n}", "{name}-S{n}", 1)]
    _ = distributor.claim("{name}-K{n}", lines)
  }

  for list in ["purchases", "approvals", "claims", "credits"] {
    _ = distributor.get("{list}?after={distributor.get("{list}?limit=1").text_at("next")}")
  }

  Customer {
    people: [copy distributor.client],
    staff: ["admin", "sales", "billing"].map(role => scene.add_account("{name}-{role}", role)),
    staff_only: [
      "/accounts/*",
      "/approvals/*",
      "/customers/*",
      "/products/*",
      "/distributors",
      "POST /distributors/:distributor/purchases/*",
      "DELETE /distributors/:distributor/purchases/:id",
    ],
  }
}

// This finds each route by itself, including any that are added later.
test "each route keeps distributors apart" {
  set_time_limit(5m)
  access_test.run(with_catalog, set_up_distributor, [], read_rows: test_db.rows)
}
