// Who is calling, and which rows they may reach. A statement takes each table from one of these
// functions, so a handler can't forget the rule.

import error
import json { Json }
import keys
import sql { Row }
import server/auth
import server/http { SignedIn }
import server/tables
import server/verbs { NoDatabase }

// ## Callers

// In order of rank, since the library knows a role by its number.
pub type Role = distributor | sales | billing | admin
pub Role is Json
pub Role is Row

// The first migration adds this account.
const admin_id: Str = "1"

data TokenOwner is Row { id: Int, role: Role }

// The first admin's token is a setting. Every other is stored, as its hash.
pub fn sign_in(request: http.SignInRequest, admin_token: keys.Key) -> auth.SignIn<Text> {
  proof = auth.verify_key("ADMIN_TOKEN", request.bearer(), admin_token) catch e {
    return auth.key_unavailable(e)
  }

  if proof is not none {
    return auth.by_proof_lookup(proof, _ => :found(copy admin_id, Int(Role.admin)))
  }

  auth.by_hash(request.bearer(), hash => {
    owner = Accounts.whole().find_by_token<TokenOwner>("token_hash", hash) else return :unknown
    :found("{owner.id}", Int(owner.role))
  })
}

fn role_of(caller: SignedIn<Text>) -> Role { Role.all[caller.role] }

pub type Admin = http.Staff<Text>

// Anyone who works for the manufacturer. They may read everything but the accounts.
pub check Employee {}

pub Employee is verbs.Caller<Text> {
  checks = ["not distributor"]
  fn admit(take by: SignedIn<Text>, _given: (), edit _tx: NoDatabase) -> Employee {
    if role_of(by) is :distributor { fail error.forbidden() }
    Employee {}
  }
}

// A sales manager, or an admin.
pub check Sales { pub employee: Employee }

pub Sales is verbs.Caller<Text> {
  checks = ["not distributor", "not billing"]
  fn admit(take by: SignedIn<Text>, _given: (), edit _tx: NoDatabase) -> Sales {
    if role_of(by) is not (:sales | :admin) { fail error.forbidden() }
    Sales { employee: Employee {} }
  }
}

// Someone in billing, or an admin.
pub check Billing {}

pub Billing is verbs.Caller<Text> {
  checks = ["not distributor", "not sales"]
  fn admit(take by: SignedIn<Text>, _given: (), edit _tx: NoDatabase) -> Billing {
    if role_of(by) is not (:billing | :admin) { fail error.forbidden() }
    Billing {}
  }
}

// ## The manufacturer's tables

pub type Editable<T> = sql.Writable<T, sql.Everyone>

pub type Accounts {}
Accounts is tables.Shared { name = "account" }

pub fn editable_accounts(_: Admin) -> Editable<Accounts> { Accounts.rows() }

pub fn own_account(caller: SignedIn<Text>) -> sql.Rows<Accounts> {
  id = caller.id.to_int() else panic("sign_in makes a caller's id from a number")
  Accounts.rows().where("id = {id}").read_only()
}

pub type Distributors {}
Distributors is tables.Shared { name = "distributor" }

pub fn distributors(_: Employee) -> sql.Rows<Distributors> { Distributors.rows().read_only() }
pub fn editable_distributors(_: Admin) -> Editable<Distributors> { Distributors.rows() }

pub type Products {}

Products is tables.Shared {
  name = "product"
  fixed = ["sku"]
}

pub fn products() -> sql.Rows<Products> { Products.rows().read_only() }
pub fn editable_products(_: Billing) -> Editable<Products> { Products.rows() }

pub type Customers {}

Customers is tables.Shared {
  name = "customer"
  fixed = ["code"]
}

pub fn customers(_: Employee) -> sql.Rows<Customers> { Customers.rows().read_only() }
pub fn editable_customers(_: Sales) -> Editable<Customers> { Customers.rows() }
