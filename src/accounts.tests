import keys
import server/scenarios { anonymous }
import ./scene { admin, with_server }

with scenarios, Keys, keys.KeyChecks = scene.server_keys()

test "only admins hand out tokens, and a new token ends the last one" {
  with_server(() => {
    sales = scene.add_account("sam", "sales")
    expect sales.get("/me").text_at("role") == "sales" and anonymous().get("/me").status() == 401
    expect sales.post("/accounts/2/token", "").status() == 403
    expect admin().post("/accounts/2/token", "").status() == 201
    expect sales.get("/me").status() == 401
    expect admin().get("/accounts").int_at("items.size") == 2
  })
}

test "a distributor's account belongs to one distributor, and sees no others" {
  with_server(() => {
    acme = scene.add_distributor("acme")
    expect acme.client.get("/me").int_at("distributor_id") == acme.id
    expect acme.client.get("/distributors").status() == 403
    expect admin().get("/distributors").text_at("items.0.name") == "acme"
    for body in [
      `{"name":"x","role":"distributor"}`,
      `{"name":"x","role":"distributor","distributor_id":99}`,
      `{"name":"x","role":"sales","distributor_id":1}`,
    ] {
      expect admin().post("/accounts", body).status() == 400
    }
  })
}
