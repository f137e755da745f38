// The manufacturer's products, and the customers that approvals name.
import error
import json { Json }
import sql { Row }
import server/db { Page, Tx }
import server/http { Created }
import server/verbs { Verbs }
import ./access { Billing, Employee, Sales }
import ./values { Code, Name, Paging, Price }

pub fn add_routes(edit router: access.Router) {
  router.change("POST /products", add_product)
  router.read("GET /products", list_products)
  router.change("PATCH /products/:id", change_standard_price)
  router.change("POST /customers", add_customer)
  router.read("GET /customers", list_customers)
}

data NewProduct is Json { sku: Code, name: Name, standard_price: Price }
data Product is Json, Row { id: Int, sku: Text, name: Text, standard_price: Price }

fn add_product(billing: Billing, edit tx: Tx, new: NewProduct) -> Created<Product> {
  added = tx.execute_one<Product>("""
    insert into {access.editable_products(billing)} (sku, name, standard_price)
    values ({new.sku}, {new.name}, {new.standard_price})
    on conflict (sku) do nothing returning *
    """)
  Created(added else fail error.conflict("A product already has that SKU.", code: "taken"))
}

fn list_products(_: Employee, paging: Paging) -> Page<Product> {
  db.page<Product>(access.products(), "id", paging.page())
}

// Fails with 400 unless a product has this SKU.
pub fn check_sku(edit tx: Tx, sku: Str) { check_skus(edit tx, [sku]) }

// The same for several, which have to differ.
pub fn check_skus(edit tx: Tx, skus: List<Text>) {
  found = tx.one<Int>("""
    select count(*) from {access.products()} where sku = any({skus}) having count(*) = {skus.size}
    """)
  _ = error.check_field("sku", found, "isn't a product's SKU")
}

data NewStandardPrice is Json { standard_price: Price }

// This is for purchases that are yet to be made. Earlier ones keep the price that was paid.
fn change_standard_price(billing: Billing, edit tx: Tx, id: Int, new: NewStandardPrice) -> Product {
  error.found(tx.execute_one<Product>("""
    update {access.editable_products(billing)} set standard_price = {new.standard_price}
    where id = {id} returning *
    """))
}

data NewCustomer is Json { code: Code, name: Name }
data Customer is Json, Row { id: Int, code: Text, name: Text }

fn add_customer(sales: Sales, edit tx: Tx, new: NewCustomer) -> Created<Customer> {
  added = tx.execute_one<Customer>("""
    insert into {access.editable_customers(sales)} (code, name) values ({new.code}, {new.name})
    on conflict (code) do nothing returning *
    """)
  Created(added else fail error.conflict("A customer already has that code.", code: "taken"))
}

fn list_customers(employee: Employee, paging: Paging) -> Page<Customer> {
  db.page<Customer>(access.customers(employee), "id", paging.page())
}

// Fails with 400 unless a customer has this code.
pub fn check_customer(employee: Employee, edit tx: Tx, code: Str) {
  found = tx.one<Int>("select id from {access.customers(employee)} where code = {code}")
  _ = error.check_field("customer", found, "isn't a customer's code")
}
