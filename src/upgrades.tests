// Tests of rows that an earlier build saved. Most begin with the tables as that build had them, and
// the server runs the rest of the migrations as it starts.
import keys
import sql
import server/db
import server/scenarios
import server/test_db
import ./database { Migrations }
import ./main as server
import ./scene { approve, give_back, outcome_of, refusal, sale, with_rows }

with scenarios, Keys, KeyChecks = scene.server_keys()

// Returns the migrations before the one that has these words in its statement. A step's name would
// be handier, but it can't be read.
fn steps_before(words: Str) -> List<db.Step> {
  texts = Migrations.steps.map(step => step.statement().with_placeholders())
  expect texts.count(text => text.contains(words)) == 1
  at = texts.find_where(text => text.contains(words)) else panic("there's one")
  copy Migrations.steps[..at]
}

test "a purchase from before each distributor had its own ids keeps its id, and its turn" {
  earlier_steps = steps_before("create table id_count")
  inserts: List<Sql> = [
    """
      with old as (insert into purchase values (7, 1, 'OLD', 'CB-20', 1, 9, '2027-01-05'))
      insert into lot (distributor_id, purchase_id, sku, purchased_on, cost, units)
      values (1, 7, 'CB-20', '2027-01-05', 9, 1)
      """,
  ]
  with_rows(earlier_steps, inserts, acme => {
    expect acme.buy("NEW", 1, 10, "2027-01-05") == 1_000_000_001
    expect acme.get("purchases/7").text_at("reference") == "OLD"
    _ = approve("A1", 7, 8, [acme.id])
    expect acme.claim("K1", [sale("S1", 1)]).text_at("lines.0.matches.0.purchase") == "OLD"
  })
}

test "the first admin has no token but the setting, even if it was once given one" {
  earlier_steps = steps_before("add constraint first_admin_has_one_token")
  inserts: List<Sql> = [
    """
      insert into account (name, role) values ('ann', 'admin');
      update account set token_hash = sha256(convert_to('the stored token of ' || name, 'UTF8'))
      """,
  ]
  test_db.run(server.main, earlier_steps, inserts: inserts, () => {
    expect scene.with_token("old", "the stored token of admin").get("/me").status() == 401
    expect scene.with_token("ann", "the stored token of ann").get("/me").int_at("id") == 2
    expect scene.admin().get("/me").int_at("id") == 1
    expect refusal(["update account set token_hash = 'x' where id = 1"])
      .contains("first_admin_has_one_token")
  })
}

// What a build that couldn't withdraw cuts saved for two purchases of 30 units at 10.00, in this
// order.
// - P1: A and B each cut 10 to 9.00. A claim took 4 of A's. C cut 8 from 9.00, and D cut 3.
// - P2: A and B likewise. A claim took all of A's. C cut 5 from 9.00, and a claim took one of
//   those. Then A's were returned, and D cut 5 from 9.00.
const earlier_cuts: Sql = """
  do $$ begin
  insert into approval (reference, customer, sku, price, starts_on, ends_on, quantity_limit, used)
  values ('A1', 'CITY', 'CB-20', 9, '2027-01-01', '2027-02-28', 99, 5);
  insert into approval_share values (1, 1);
  insert into purchase (distributor_id, reference, sku, quantity, unit_price, purchased_on)
  select 1, 'P' || n, 'CB-20', 30, 10, '2027-01-05' from generate_series(1, 2) n;
  insert into price_cut (distributor_id, purchase_id, reference, quantity, from_price, to_price, cut_on)
  select 1, 1000000000 + column1, column2, column3, column4, column5, '2027-01-20' from (values
    (1, 'A', 10, 10, 9), (1, 'B', 10, 10, 9), (1, 'C', 8, 9, 8), (1, 'D', 3, 9, 8),
    (2, 'A', 10, 10, 9), (2, 'B', 10, 10, 9), (2, 'C', 5, 9, 8), (2, 'D', 5, 9, 8)) cuts;
  insert into lot (distributor_id, purchase_id, sku, purchased_on, cost, units, claimed, cut_on)
  select 1, 1000000000 + column1, 'CB-20', '2027-01-05', column2, column3, column4,
    case when column2 < 10 then date '2027-01-20' end
  from (values
    (1, 10, 10, 0), (1, 9, 4, 4), (1, 9, 5, 0), (1, 8, 8, 0), (1, 8, 3, 0),
    (2, 10, 10, 0), (2, 9, 5, 0), (2, 9, 5, 0), (2, 8, 5, 1), (2, 8, 5, 0)) lots;
  insert into claim (distributor_id, reference, sent)
  select 1, 'K' || n, 'null' from generate_series(1, 4) n;
  insert into resale (distributor_id, reference, customer, sku, quantity, sold_on, returned)
  select 1, column1, 'CITY', 'CB-20', column2, '2027-02-10', column3
  from (values ('S1', 4, 0), ('S2', 10, 10), ('S3', 1, 0)) sales;
  insert into resale_match
    (distributor_id, claim_id, resale_id, approval_id, lot_id, quantity, unit_credit, returned)
  select 1, 1000000000 + id, id, 1, (array[2, 7, 9])[id], quantity, 0, returned from resale order by id;
  insert into customer_return (distributor_id, claim_id, resale_id, reference, quantity, returned_on)
  values (1, 1000000004, 2, 'R1', 10, '2027-02-20');
  insert into reversal values (1, 1000000004, 1, 2, 10, 0);
  end $$
  """

test "cuts from before their sources were saved are given them, and can be withdrawn" {
  earlier_steps = steps_before("drop constraint price_cut_purchase_id_fkey")
  with_rows(earlier_steps, [earlier_cuts], acme => {
    sources = test_db.rows("""
      select string_agg(cut.reference || ' took ' || cut_source.units || ' of '
        || coalesce(earlier.reference, 'new'), ', ' order by cut.id, lot.id)
      from cut_source join price_cut cut on cut.id = cut_source.cut_id
        join lot on lot.id = lot_id left join price_cut earlier on earlier.id = lot.cut_id
      group by cut.purchase_id order by cut.purchase_id
      """)
    expect sources[0][0]
      == "A took 10 of new, B took 10 of new, C took 6 of A, C took 2 of B, D took 3 of B"
    expect sources[1][0] == "A took 10 of new, B took 10 of new, C took 5 of B, D took 5 of A"

    outcomes = [2, 3, 4, 2, 1].map(n => outcome_of(acme.withdraw(1_000_000_001, 1_000_000_000 + n)))
    expect outcomes.join(", ") == "409 cut_again, 204, 204, 204, 409 already_claimed"
  })
}

// What a build that couldn't correct prices saved for a resale of 20, which took P1's 10 units at
// 8.00, and P2's 10 at 11.00 with a cut of 0.50.
const earlier_matches: Sql = """
  do $$ begin
  insert into approval (reference, customer, sku, price, starts_on, ends_on, quantity_limit, used)
  values ('A1', 'CITY', 'CB-20', 7, '2027-01-01', '2027-02-28', 99, 20);
  insert into approval_share values (1, 1);
  insert into purchase (distributor_id, reference, sku, quantity, unit_price, purchased_on)
  values (1, 'P1', 'CB-20', 10, 8, '2027-01-05'), (1, 'P2', 'CB-20', 10, 11, '2027-01-05');
  insert into price_cut (distributor_id, purchase_id, reference, quantity, from_price, to_price, cut_on)
  values (1, 1000000002, 'C1', 10, 11, 10.50, '2027-01-20');
  insert into lot (distributor_id, purchase_id, sku, purchased_on, cost, units, claimed, cut_on, cut_id)
  values (1, 1000000001, 'CB-20', '2027-01-05', 8, 10, 10, null, null),
    (1, 1000000002, 'CB-20', '2027-01-05', 11, 0, 0, null, null),
    (1, 1000000002, 'CB-20', '2027-01-05', 10.50, 10, 10, '2027-01-20', 1000000001);
  insert into cut_source values (1, 1000000001, 2, 10);
  insert into claim (distributor_id, reference, sent, credit) values (1, 'K1', 'null', 45);
  insert into credit (distributor_id, number, claim_id, amount) values (1, 1, 1000000001, 45);
  insert into resale (distributor_id, reference, customer, sku, quantity, sold_on)
  values (1, 'S1', 'CITY', 'CB-20', 20, '2027-02-10');
  insert into resale_match
    (distributor_id, claim_id, resale_id, approval_id, lot_id, quantity, unit_credit)
  values (1, 1000000001, 1, 1, 1, 10, 1), (1, 1000000001, 1, 1, 3, 10, 3.50);
  end $$
  """

test "matches from before they saved what was paid still show it when they're returned" {
  earlier_steps = steps_before("alter table resale_match add paid")
  with_rows(earlier_steps, [earlier_matches], acme => {
    reply = acme.claim("K2", [give_back("R1", "S1", 20)])
    expect reply.json_at("credit") == "-45.00"
    for at, shown in [("11.00", "0.50"), ("8.00", "0.00")] {
      path = "lines.0.matches.{at}"
      expect (reply.json_at("{path}.paid"), reply.json_at("{path}.price_cuts")) == shown
    }
  })
}

// What the same build saved when 5 units of that resale were then returned.
const earlier_return: Sql = """
  do $$ begin
  insert into claim (distributor_id, reference, sent, credit) values (1, 'K2', 'null', -17.50);
  insert into credit (distributor_id, number, claim_id, amount) values (1, 2, 1000000002, -17.50);
  insert into customer_return (distributor_id, claim_id, resale_id, reference, quantity, returned_on)
  values (1, 1000000002, 1, 'R1', 5, '2027-02-20');
  insert into reversal values (1, 1000000002, 1, 2, 5, 3.50);
  update resale set returned = 5;
  update resale_match set returned = 5 where id = 2;
  update lot set claimed = 5 where id = 3;
  update approval set used = 15;
  end $$
  """

test "a return that an earlier build saved can be sent again for more" {
  earlier_steps = steps_before("alter table resale_match add paid")
  with_rows(earlier_steps, [earlier_matches, earlier_return], acme => {
    reply = acme.claim("K3", [give_back("R1", "S1", 7)])
    expect reply.json_at("credit") == "-7.00"
    expect scene.rejections_of(reply, 0) == "5 repeated_return"
  })
}

test "a cut that an earlier build saved with a day in the future stands" {
  scene.with_2026((acme, id) => {
    expect refusal([
      """
        insert into price_cut (distributor_id, purchase_id, reference, quantity, from_price, to_price, cut_on)
        values (1, {id}, 'C1', 100, 10, 9, '2062-01-20')
        """,
      "update lot set units = 0",
      "insert into cut_source values (1, 1000000001, 1, 100)",
      """
        insert into lot (distributor_id, purchase_id, sku, purchased_on, cost, units, cut_on, cut_id)
        values (1, {id}, 'CB-20', '2026-01-05', 9, 100, '2062-01-20', 1000000001)
        """,
    ]) == "saved"
    expect acme.claim("K1", [sale("S1", 1, "2026-02-10")]).json_at("credit") == "2.00"
  })
}
