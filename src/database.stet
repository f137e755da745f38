// The tables. `stet test` checks every statement in the program against them.
import server/db

pub type Migrations {}

// At startup the server runs any of these that it hasn't run before. To change a table, add a step
// at the end, and never edit one that has run. For a rule that spans rows, such as a total, add a
// step from server/db_rules (`stet doc SQL-RULES.checked`).
pub Migrations is db.Schema {
  steps = [
    // Another app has another id, so neither starts on the other's database. Only change it if you
    // copy this project to begin a new app.
    db.app_id("4383ebcfded759d0"),
    db.step(
      "create_account",
      """
        create table account (
          id bigserial primary key,
          name text not null unique,
          role text not null,
          token_hash bytea unique);
        insert into account (name, role) values ('admin', 'admin')
        """,
    ),
    db.step(
      "create_product",
      """
        create table product (
          id bigserial primary key,
          sku text not null unique,
          name text not null,
          standard_price numeric(9, 2) not null check (standard_price >= 0))
        """,
    ),
    db.step(
      "create_distributor",
      """
        create table distributor (id bigserial primary key, name text not null unique);
        alter table account
          add distributor_id bigint references distributor,
          add check ((role = 'distributor') = (distributor_id is not null))
        """,
    ),
    db.step(
      "create_customer",
      "create table customer (id bigserial primary key, code text not null unique, name text not null)",
    ),
  ]
}
