// The manufacturer's products.
import error
import json { Json }
import sql { Row }
import server/db { Tx }
import server/http { Created, Staff }
import server/verbs { Verbs }
import ./access
import ./values { Code, Name, Price }

pub fn add_routes(edit router: http.Router<Text>) { router.change("POST /products", add_product) }

data NewProduct is Json { sku: Code, name: Name, standard_price: Price }
data Product is Json, Row { id: Int, sku: Text, name: Text, standard_price: Price }

fn add_product(admin: Staff<Text>, edit tx: Tx, new: NewProduct) -> Created<Product> {
  Created(
    tx.execute_one<Product>("""
      insert into {access.editable_products(admin)} (sku, name, standard_price)
      values ({new.sku}, {new.name}, {new.standard_price})
      on conflict (sku) do nothing returning *
      """)
      else fail error.conflict("A product already has that SKU.", code: "taken")
  )
}
