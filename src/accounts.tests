import keys
import tasks
import server/scenarios { anonymous }
import ./scene { admin, with_server }

with scenarios, Keys, keys.KeyChecks = scene.server_keys()

test "only admins hand out tokens, and a new token ends the last one" {
  with_server(() => {
    sales = scene.add_account("sam", "sales")
    expect sales.get("/me").text_at("role") == "sales" and anonymous().get("/me").status() == 401
    expect sales.post("/accounts/2/token", "").status() == 403
    expect admin().post("/accounts/2/token", "").status() == 201
    expect sales.get("/me").status() == 401
    expect admin().get("/accounts").int_at("items.size") == 2
  })
}

test "the first admin isn't given a new token, since that wouldn't end the one in ADMIN_TOKEN" {
  with_server(() => {
    reply = admin().post("/accounts/1/token", "")
    expect reply.status() == 409 and reply.text_at("code") == "token_is_a_setting"
  })
}

test "claims that are waiting or running when their token is replaced earn nothing" {
  scene.with_distributor(acme => {
    _ = acme.buy("P1", 99, 10, "2027-01-05")
    _ = scene.approve("A1", 7, 99, [acme.id])
    scene.slow_the_database()
    (statuses, replaced) = tasks.all(
      () => tasks.map_index(2, at => acme.claim("K{at}", scene.sales("S{at}", 30)).status()),
      () => {
        scenarios.wait(3s)
        admin().post("/accounts/2/token", "")
      },
    )
    expect replaced.status() == 201 and statuses == [401, 401]
    expect admin().get(acme.path("credits")).int_at("items.size") == 0
  })
}

test "a distributor's account belongs to one distributor, and sees no others" {
  with_server(() => {
    acme = scene.add_distributor("acme")
    expect acme.client.get("/me").int_at("distributor_id") == acme.id
    expect acme.client.get("/distributors").status() == 403
    expect admin().get("/distributors").text_at("items.0.name") == "acme"
    for body in [
      `{"name":"x","role":"distributor"}`,
      `{"name":"x","role":"distributor","distributor_id":99}`,
      `{"name":"x","role":"sales","distributor_id":1}`,
    ] {
      expect admin().post("/accounts", body).status() == 400
    }
  })
}
