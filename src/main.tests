// These tests run the real server beside an empty database, on a simulated network and clock.
import keys { FakeKeys }
import server/db { Schema }
import server/scenarios { TestClient, anonymous, as_user }
import server/test_db

with scenarios

const admin_token: Str = "the admin's token for tests"

// The test database accepts any client, so its password is empty.
with Keys, KeyChecks =
  FakeKeys.with_keys([("DATABASE_URL", "".bytes), ("ADMIN_TOKEN", admin_token.bytes)])

fn with_server(scene: fn()) { test_db.run(main, database.Migrations.steps, scene) }

fn admin() -> TestClient {
  as_user("admin").with_header("authorization", "Bearer {admin_token}")
}

test "an admin adds a product, once" {
  with_server(() => {
    product = `{"sku":"CB-20","name":"Breaker","standard_price":10.50}`
    expect anonymous().post("/products", product).status() == 401
    expect admin().post("/products", product).json_at("standard_price") == "10.50"
    expect admin().post("/products", product).status() == 409
    expect admin().post("/products", product.replace("10.50", "10.505")).status() == 400
  })
}
