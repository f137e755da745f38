// The people and the steps that the scenes share. A scene runs the real server beside an empty
// database, on a simulated network and clock. Its first day is 2027-03-01.
import json
import keys { FakeKeys }
import sql
import server/db { Schema }
import server/scenarios { Reply, TestClient, as_user }
import server/test_db
import ./database
import ./main as server
import ./values { Money }

const admin_token: Str = "the admin's token for tests"

// The test database accepts any client, so its password is empty.
pub fn server_keys() -> FakeKeys {
  FakeKeys.with_keys([("DATABASE_URL", "".bytes), ("ADMIN_TOKEN", admin_token.bytes)])
}

pub fn with_server(scene: fn()) { test_db.run(server.main, database.Migrations.steps, scene) }

pub fn with_token(name: Str, token: Str) -> TestClient {
  as_user(name).with_header("authorization", "Bearer {token}").with_timeout(10m)
}

pub fn admin() -> TestClient { with_token("admin", admin_token) }

// Returns the id of what a request has added.
pub fn created(reply: Reply) -> Int {
  expect reply.status() == 201
  reply.int_at("id")
}

// Returns a reply's status, and its code if that's a conflict, as in "204" or "409 taken".
pub fn outcome_of(reply: Reply) -> Text {
  if reply.status() == 409 { "409 {reply.text_at("code")}" } else { "{reply.status()}" }
}

pub fn add_account(name: Str, role: Str, distributor_id: Int? = none) -> TestClient {
  body = json.object().put("name", name).put("role", role).put("distributor_id", distributor_id)
  id = created(admin().post("/accounts", body.finish()))
  with_token(name, admin().post("/accounts/{id}/token", "").text_at("token"))
}

pub data Distributor { id: Int, client: TestClient }

pub fn add_distributor(name: Str) -> Distributor {
  id = created(admin().post("/distributors", json.object().put("name", name).finish()))
  Distributor { id, client: add_account(name, "distributor", id) }
}

pub fn Distributor.path(self, rest: Str) -> Text { "/distributors/{@id}/{rest}" }

// Runs a scene that begins with the product CB-20, whose standard price is 10.00, and the customer
// CITY.
pub fn with_catalog(scene: fn()) {
  with_server(() => {
    _ = created(admin().post("/products", `{"sku":"CB-20","name":"Breaker","standard_price":10}`))
    _ = created(admin().post("/customers", `{"code":"CITY","name":"City Hospital"}`))
    scene()
  })
}

// Adds the product SW-15, whose standard price is 12.00, and the customer PORT.
pub fn extend_catalog() {
  _ = created(admin().post("/products", `{"sku":"SW-15","name":"Switch","standard_price":12}`))
  _ = created(admin().post("/customers", `{"code":"PORT","name":"Port Authority"}`))
}

// Runs a scene that begins with the catalog and one distributor.
pub fn with_distributor(scene: fn(Distributor)) {
  with_catalog(() => scene(add_distributor("acme")))
}

const catalog_and_distributor: Sql = """
  insert into product (sku, name, standard_price) values ('CB-20', 'Breaker', 10);
  insert into customer (code, name) values ('CITY', 'City Hospital');
  insert into distributor (name) values ('acme')
  """

// The same, but its rows are saved by SQL once those migrations have run, and before the server
// starts. `inserts` add more.
pub fn with_rows(migrations: [db.Step], inserts: [Sql], scene: fn(Distributor)) {
  var all: List<Sql> = [catalog_and_distributor]
  all.extend(inserts)
  test_db.run(server.main, migrations, inserts: all, () => {
    scene(Distributor { id: 1, client: add_account("acme", "distributor", 1) })
  })
}

pub fn purchase(reference: Str, quantity: Int, price: Money, day: Str, sku: Str = "CB-20") -> Text {
  json.object()
    .put("reference", reference)
    .put("sku", sku)
    .put("quantity", quantity)
    .put("unit_price", price)
    .put("purchased_on", day)
    .finish()
}

// Records a purchase, and returns its id.
pub fn Distributor.buy(
  self,
  reference: Str,
  quantity: Int,
  price: Money,
  day: Str,
  sku: Str = "CB-20",
) -> Int {
  created(admin().post(@path("purchases"), purchase(reference, quantity, price, day, sku)))
}

pub fn Distributor.correct(self, purchase_id: Int, price: Money) -> Reply {
  admin().patch(@path("purchases/{purchase_id}"), json.object().put("unit_price", price).finish())
}

pub fn Distributor.cut(
  self,
  purchase_id: Int,
  reference: Str,
  quantity: Int,
  from: Money,
  to: Money,
  day: Str = "2027-01-20",
) -> Reply {
  body = json.object()
    .put("reference", reference)
    .put("quantity", quantity)
    .put("from_price", from)
    .put("to_price", to)
    .put("cut_on", day)
  admin().post(@path("purchases/{purchase_id}/price-cuts"), body.finish())
}

pub fn Distributor.withdraw(self, purchase_id: Int, cut_id: Int) -> Reply {
  admin().delete(@path("purchases/{purchase_id}/price-cuts/{cut_id}"))
}

// Each line has a SKU and its units on hand.
pub fn stock_report(reference: Str, day: Str, lines: [(Text, Int)]) -> Text {
  listed = lines.map(((sku, units)) => json.object().put("sku", sku).put("on_hand", units).finish())
  "\{\"reference\":\"{reference}\",\"counted_on\":\"{day}\",\"lines\":[{listed.join(",")}]}"
}

// Reports how many of CB-20 it held, and returns the report's id.
pub fn Distributor.report(self, reference: Str, on_hand: Int, day: Str = "2027-01-31") -> Int {
  created(@client.post(@path("stock-reports"), stock_report(reference, day, [("CB-20", on_hand)])))
}

pub fn Distributor.withdraw_report(self, id: Int) -> Reply {
  admin().delete(@path("stock-reports/{id}"))
}

pub fn Distributor.get(self, rest: Str) -> Reply { @client.get(@path(rest)) }

// Returns the body that enters an approval.
pub fn approval(
  reference: Str,
  price: Money,
  limit: Int,
  distributor_ids: List<Int>,
  starts_on: Str = "2027-01-10",
  ends_on: Str = "2027-02-28",
  customer: Str = "CITY",
  sku: Str = "CB-20",
) -> Text {
  json.object()
    .put("reference", reference)
    .put("customer", customer)
    .put("sku", sku)
    .put("price", price)
    .put("quantity_limit", limit)
    .put("distributor_ids", distributor_ids)
    .put("starts_on", starts_on)
    .put("ends_on", ends_on)
    .finish()
}

// Enters an approval, and returns its id.
pub fn approve(
  reference: Str,
  price: Money,
  limit: Int,
  distributor_ids: List<Int>,
  starts_on: Str = "2027-01-10",
  ends_on: Str = "2027-02-28",
  customer: Str = "CITY",
  sku: Str = "CB-20",
) -> Int {
  body = approval(reference, price, limit, distributor_ids, starts_on, ends_on, customer, sku)
  created(admin().post("/approvals", body))
}

// Approves 1,000 units at 7.00 for the first half of 2026, which is over when a scene begins.
pub fn Distributor.approve_2026(self) -> Int {
  approve("A1", 7, 1000, [@id], "2026-01-01", "2026-06-30")
}

pub fn could_still_cost(approval_id: Int = 1) -> Text {
  admin().get("/approvals/{approval_id}").json_at("could_still_cost")
}

// The ids of the first distributor's first purchases.
pub const p1 = 1_000_000_001
pub const p2 = 1_000_000_002

// Runs a scene that begins with the approval of `approve_2026`, and purchases called P1, P2 and so
// on. Each has its quantity, its price and its day.
pub fn with_purchases(purchases: [(Int, Money, Text)], scene: fn(Distributor)) {
  with_distributor(acme => {
    _ = acme.approve_2026()
    for at, (quantity, price, day) in purchases { _ = acme.buy("P{at + 1}", quantity, price, day) }
    scene(acme)
  })
}

// The same with one purchase, of 100 units at 10.00 on 2026-01-05. The scene is given its id.
pub fn with_2026(scene: fn(Distributor, Int)) {
  with_purchases([(100, 10, "2026-01-05")], acme => scene(acme, p1))
}

pub fn sale(
  reference: Str,
  quantity: Int,
  day: Str = "2027-02-10",
  customer: Str = "CITY",
  sku: Str = "CB-20",
) -> Text {
  json.object()
    .put("type", "resale")
    .put("reference", reference)
    .put("customer", customer)
    .put("sku", sku)
    .put("quantity", quantity)
    .put("sold_on", day)
    .finish()
}

pub fn give_back(reference: Str, resale: Str, quantity: Int, day: Str = "2027-02-20") -> Text {
  json.object()
    .put("type", "return")
    .put("reference", reference)
    .put("resale", resale)
    .put("quantity", quantity)
    .put("returned_on", day)
    .finish()
}

pub fn claim_body(reference: Str, lines: [Text]) -> Text {
  "\{\"reference\":{json.quote(reference)},\"lines\":[{lines.join(",")}]}"
}

pub fn Distributor.claim(self, reference: Str, lines: [Text]) -> Reply {
  @client.post(@path("claims"), claim_body(reference, lines))
}

// Sends a line in a claim of its own. Returns its credit, its matches and its rejections, as in
// "25.00: 10 of P1 at 10.00 less 0.50, 2 no_purchase". A match shows its `paid`, and any cuts.
pub fn Distributor.send(self, line: Text) -> Text {
  reply = @claim("K{@get("claims").int_at("items.size")}", [line])
  var parts = List.filled_by(reply.int_at("lines.0.matches.size"), at => {
    path = "lines.0.matches.{at}"
    cuts = reply.json_at("{path}.price_cuts")
    "{reply.int_at("{path}.quantity")} of {reply.text_at("{path}.purchase")}"
      + " at {reply.json_at("{path}.paid")}{if cuts == "0.00" { "" } else { " less {cuts}" }}"
  })

  rejected = rejections_of(reply, 0)
  if not rejected.is_empty() { parts.push(rejected) }
  "{reply.json_at("credit")}: {parts.join(", ")}"
}

pub fn Distributor.sell(self, reference: Str, quantity: Int, day: Str) -> Text {
  @send(sale(reference, quantity, day))
}

// The return's reference is made from its resale and its day.
pub fn Distributor.take_back(self, resale: Str, quantity: Int, day: Str) -> Text {
  @send(give_back("{resale} on {day}", resale, quantity, day))
}

// From now on each trip to the database takes time, so a claim of many lines takes seconds.
pub fn slow_the_database() { scenarios.set_peer("sql", :slow(100ms)) }

// Returns lines that each sell one unit.
pub fn sales(prefix: Str, count: Size) -> List<Text> {
  List.filled_by(count, at => sale("{prefix}/{at}", 1))
}

// Lists what was rejected of one line, as in "2 limit_reached, 3 no_purchase".
pub fn rejections_of(reply: Reply, line: Int) -> Text {
  path = "lines.{line}.rejections"
  List
    .filled_by(reply.int_at("{path}.size"), at => {
      "{reply.int_at("{path}.{at}.quantity")} {reply.text_at("{path}.{at}.reason")}"
    })
    .join(", ")
}

pub fn cents_at(reply: Reply, path: Str) -> Int {
  (Money.read(reply.json_at(path)) else panic("that's an amount")).units
}

// Returns the reason that the database gives for refusing some statements, or "saved".
pub fn refusal(statements: [sql.Statement]) -> Text {
  with db.Pool = db.new_pool(), db.Db = test_db.of_scene() {
    db.transaction(tx => for statement in statements { tx.execute(statement) }) catch e {
      return "{e.detail()}"
    }
  }

  "saved"
}
