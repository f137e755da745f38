// No route should be able to break these rules, so the tests write to the tables themselves.
import keys
import sql
import server/scenarios
import server/test_db
import ./main as server
import ./scene { approve, give_back, sale, with_catalog }

with scenarios, Keys, KeyChecks = scene.server_keys()

// Returns the reason that the database gives for refusing some statements, or "saved".
fn refusal(statements: [sql.Statement]) -> Text {
  with db.Pool = db.new_pool(), db.Db = test_db.of_scene() {
    db.transaction(tx => for statement in statements { tx.execute(statement) }) catch e {
      return "{e.detail()}"
    }
  }

  "saved"
}

test "the database refuses a write that breaks a rule" {
  with_catalog(acme => {
    _ = acme.buy("P1", 10, 10, "2027-01-05")
    _ = approve("A1", 7, 8, [acme.id])
    _ = acme.claim("K1", [sale("S1", 5), give_back("R1", "S1", 1)])
    expect refusal(["update lot set claimed = 11"]).contains("unit_is_claimed_once")
    expect refusal(["update lot set claimed = 0"]).contains("lot_counts_live_claims")
    expect refusal(["update lot set units = 11"]).contains("lots_add_up_to_purchase")
    expect refusal(["update lot set cost = 9"]).contains("lot_keeps_its_cost")
    expect refusal(["update purchase set reference = 'P2'"]).contains("purchase_is_final")
    expect refusal(["update approval set quantity_limit = 3"]).contains("limit_holds")
    expect refusal(["update approval set used = 0"]).contains("approval_counts_live_claims")
    expect refusal(["update approval set price = 6"]).contains("approval_keeps_its_terms")
    expect refusal(["update resale set quantity = 4"]).contains("resale_is_credited_once")
    expect refusal(["update reversal set unit_credit = 2"]).contains("reverses_what_was_earned")
    expect refusal(["update claim set credit = 1"]).contains("claim_adds_up")
    expect refusal(["delete from credit"]).contains("claim_adds_up")
    expect refusal(["update credit set number = 2"]).contains("credit_is_final")
  })
}

// Adds a match of one unit to the second resale, and brings all of the totals into line with it.
fn add_match(unit_credit: Int) -> List<sql.Statement> {
  [
    """
      insert into resale_match
        (distributor_id, claim_id, resale_id, approval_id, lot_id, quantity, unit_credit)
      values (1, 1000000001, 2, 1, 1, 1, {unit_credit})
      """,
    "update lot set claimed = claimed + 1",
    "update approval set used = used + 1",
    "update claim set credit = credit + {unit_credit}",
    "delete from credit",
    "insert into credit (distributor_id, number, claim_id, amount) select 1, 1, id, credit from claim",
  ]
}

test "the database refuses a match that earns too much, or that nothing supports" {
  with_catalog(acme => {
    _ = acme.buy("P1", 10, 10, "2027-01-15")
    _ = approve("A1", 7, 8, [acme.id])
    _ = acme.claim("K1", [sale("S1", 1, "2027-01-15"), sale("S2", 1).replace("CITY", "OTHER")])
    expect refusal(add_match(3)).contains("match_is_supported")

    for (day, unit_credit) in [("2027-01-14", 3), ("2027-03-01", 3), ("2027-01-15", 4)] {
      expect refusal([
        "update resale set customer = 'CITY', sold_on = {day}::text::date where id = 2",
      ]) == "saved"
      expect refusal(add_match(unit_credit)).contains("match_is_supported")
    }

    expect refusal(add_match(3)) == "saved"
  })
}

test "a purchase from before each distributor had its own ids keeps its id, and its turn" {
  earlier_steps = Migrations.steps[..24]  // up to count_ids_for_each_distributor
  inserts: List<Sql> = [
    """
      insert into product (sku, name, standard_price) values ('CB-20', 'Breaker', 10);
      insert into customer (code, name) values ('CITY', 'City Hospital');
      insert into distributor (name) values ('acme');
      with old as (insert into purchase values (7, 1, 'OLD', 'CB-20', 1, 9, '2027-01-05'))
      insert into lot (distributor_id, purchase_id, sku, purchased_on, cost, units)
      values (1, 7, 'CB-20', '2027-01-05', 9, 1)
      """,
  ]
  test_db.run(server.main, earlier_steps, inserts: inserts, () => {
    acme = scene.Distributor { id: 1, client: scene.add_account("ann", "distributor", 1) }
    expect acme.buy("NEW", 1, 10, "2027-01-05") == 1_000_000_001
    expect acme.get("purchases/7").text_at("reference") == "OLD"
    _ = approve("A1", 7, 8, [acme.id])
    expect acme.claim("K1", [sale("S1", 1)]).text_at("lines.0.matches.0.purchase") == "OLD"
  })
}
