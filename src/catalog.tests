import keys
import server/scenarios
import ./scene { add_account, created, with_server }

with scenarios, Keys, keys.KeyChecks = scene.server_keys()

test "billing adds a product once, and changes its standard price" {
  with_server(() => {
    (billing, sales) = (add_account("bea", "billing"), add_account("sam", "sales"))
    product = `{"sku":"CB-20","name":"Breaker","standard_price":10.50}`
    expect sales.post("/products", product).status() == 403
    id = created(billing.post("/products", product))
    expect billing.post("/products", product).status() == 409
    expect billing.post("/products", product.replace("10.50", "10.505")).status() == 400

    expect billing.patch("/products/{id}", `{"standard_price":9}`).status() == 200
    expect sales.get("/products").json_at("items.0.standard_price") == "9.00"
  })
}

test "sales managers add a customer once" {
  with_server(() => {
    (billing, sales) = (add_account("bea", "billing"), add_account("sam", "sales"))
    customer = `{"code":"CITY","name":"City Hospital"}`
    expect billing.post("/customers", customer).status() == 403
    expect sales.post("/customers", customer).status() == 201
    expect sales.post("/customers", customer).status() == 409
    expect billing.get("/customers").text_at("items.0.name") == "City Hospital"
  })
}
