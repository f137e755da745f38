// Admins add distributors and accounts, and hand out the accounts' tokens.
import error
import json { Json }
import sql { Row }
import server/auth
import server/db { Page, Tx }
import server/http { Created }
import server/row
import server/verbs { Verbs }
import ./access { Admin, Employee, Role, User }
import ./values { Name, Paging }

pub fn add_routes(edit router: access.Router) {
  router.change("POST /distributors", add_distributor)
  router.read("GET /distributors", list_distributors)
  router.change("POST /accounts", add_account)
  router.read("GET /accounts", list_accounts)
  router.change("POST /accounts/:id/token", replace_token)
  router.read("GET /me", show_own_account)
}

data NewDistributor is Json { name: Name }
data Distributor is Json, Row { id: Int, name: Text }

fn add_distributor(admin: Admin, edit tx: Tx, new: NewDistributor) -> Created<Distributor> {
  added = tx.execute_one<Distributor>("""
    insert into {access.editable_distributors(admin)} (name) values ({new.name})
    on conflict (name) do nothing returning *
    """)
  Created(added else fail error.conflict("A distributor already has that name.", code: "taken"))
}

fn list_distributors(employee: Employee, paging: Paging) -> Page<Distributor> {
  db.page<Distributor>(access.distributors(employee), "id", paging.page())
}

data NewAccount is Json { name: Name, role: Role, distributor_id: Int? = none }
data Account is Json, Row { id: Int, name: Text, role: Role, distributor_id: Int? }

fn add_account(admin: Admin, edit tx: Tx, new: NewAccount) -> Created<Account> {
  error.check(
    (new.role is :distributor) == (new.distributor_id is not none),
    "A distributor's account needs a distributor_id, and no other may have one.",
  )
  if new.distributor_id is some(id) {
    found = tx.find<Distributor>(access.editable_distributors(admin), id)
    _ = error.check_field("distributor_id", found, "isn't a distributor's id")
  }

  added = tx.execute_one<Account>("""
    insert into {access.editable_accounts(admin)} (name, role, distributor_id)
    values ({new.name}, {new.role}, {new.distributor_id})
    on conflict (name) do nothing returning *
    """)
  Created(added else fail error.conflict("An account already has that name.", code: "taken"))
}

fn list_accounts(admin: Admin, paging: Paging) -> Page<Account> {
  db.page<Account>(access.editable_accounts(admin), "id", paging.page())
}

// The account's last token stops working.
fn replace_token(admin: Admin, edit tx: Tx, id: Int) -> http.Response {
  if id == access.first_admin_id {
    fail error.conflict(
      "The first admin's token is the setting ADMIN_TOKEN. Change that, and restart every copy.",
      code: "token_is_a_setting",
    )
  }

  token = auth.new_token()
  tx.must_change(
    "update {access.editable_accounts(admin)} set token_hash = {token.hash} where id = {id}"
  )
  http.json_with_token(201, "token", token)
}

fn show_own_account(user: User) -> Account {
  row.required(db.one<Account>("select * from {access.own_account(user)}"))
}
