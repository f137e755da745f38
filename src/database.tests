// No route should be able to break these rules, so the tests write to the tables themselves.
import keys
import sql
import server/scenarios
import ./scene { approve, give_back, refusal, sale, with_distributor }

with scenarios, Keys, KeyChecks = scene.server_keys()

test "the database refuses a write that breaks a rule" {
  with_distributor(acme => {
    _ = acme.buy("P1", 10, 10, "2027-01-05")
    _ = approve("A1", 7, 8, [acme.id])
    _ = acme.claim("K1", [sale("S1", 5), give_back("R1", "S1", 1)])
    expect refusal(["update lot set claimed = 11"]).contains("unit_is_claimed_once")
    expect refusal(["update lot set claimed = 0"]).contains("lot_counts_live_claims")
    expect refusal(["update lot set units = 11"]).contains("lots_add_up_to_purchase")
    expect refusal(["update lot set cost = 11"]).contains("lots_allow_for_price_cuts")
    expect refusal(["update purchase set reference = 'P2'"]).contains("purchase_is_only_repriced")
    expect refusal(["update approval set quantity_limit = 3"]).contains("limit_holds")
    expect refusal(["update approval set used = 0"]).contains("approval_counts_live_claims")
    expect refusal(["update approval set price = 6"]).contains("approval_keeps_its_terms")
    expect refusal(["update resale set quantity = 4"]).contains("resale_is_credited_once")
    expect refusal(["update reversal set unit_credit = 2"]).contains("reverses_what_was_earned")
    expect refusal(["update resale_match set paid = 9"]).contains("match_keeps_what_was_paid")
    expect refusal(["update claim set credit = 1"]).contains("claim_adds_up")
    expect refusal(["delete from credit"]).contains("claim_adds_up")
    expect refusal(["update credit set number = 2"]).contains("credit_is_final")
    expect refusal([
      "update resale_match set returned = 2",
      "update lot set claimed = 3",
      "update approval set used = 3",
    ]).contains("match_counts_reversals")
    expect refusal(["update customer_return set reference = 'R2'"]).contains("return_is_final")
    expect refusal(["update reversal set quantity = 1"]).contains("reversal_is_final")
    expect refusal([
      """
        insert into price_cut (distributor_id, purchase_id, reference, quantity, from_price, to_price, cut_on)
        select 1, id, 'C1', 1, 10, 9, purchased_on from purchase
        """,
    ]).contains("lots_allow_for_price_cuts")
  })
}

test "the database refuses a change that leaves a match unsupported" {
  with_distributor(acme => {
    _ = acme.buy("P1", 10, 10, "2027-01-15")
    _ = approve("A1", 7, 8, [acme.id])
    _ = acme.claim("K1", [sale("S1", 5, "2027-02-10")])
    expect refusal(["update approval set ends_on = '2027-02-09'"])
      .contains("approval_covers_live_claims")
    expect refusal(["update approval set ends_on = '2027-02-10'"]) == "saved"

    changes: List<sql.Statement> = [
      "update resale set customer = 'PORT'",
      "update resale set sku = 'SW-15'",
      "update resale set sold_on = '2027-01-14'",
      "update resale set sold_on = '2027-02-11'",
      "update resale set reference = 'S2'",
    ]
    for at in 0..changes.size {
      expect refusal(changes[at..at + 1]).contains("corrected_resale_fits_its_matches")
    }
  })
}

// These units earn nothing, so each write can leave all of the totals right.
test "the database loses no claim, match, return or reversal" {
  with_distributor(acme => {
    _ = acme.buy("P1", 10, 7, "2027-01-05")
    _ = approve("A1", 7, 8, [acme.id])
    _ = acme.claim("K1", [sale("S1", 1), give_back("R1", "S1", 1), sale("S2", 1)])
    _ = acme.claim("K2", [sale("S3", 1, customer: "PORT"), give_back("R2", "S3", 1)])
    _ = acme.claim("K3", [give_back("R3", "S4", 1)])
    expect refusal(["delete from claim where reference = 'K3'"]).contains("claim_is_kept")
    expect refusal(["update resale_match set claim_id = 1000000003"])
      .contains("match_is_only_returned")
    expect refusal([
      "delete from resale_match where live = 1",
      "update lot set claimed = 0",
      "update approval set used = 0",
    ]).contains("match_is_kept")
    expect refusal([
      "delete from customer_return where reference = 'R2'",
      "update resale set returned = 0 where reference = 'S3'",
    ]).contains("return_is_kept")
    expect refusal([
      "with gone as (delete from reversal returning *) insert into reversal select * from gone",
    ]).contains("reversal_is_kept")
  })
}

test "the database doesn't lose or change a price cut" {
  with_distributor(acme => {
    _ = acme.cut(acme.buy("P1", 10, 10, "2027-01-05"), "C1", 4, 10, 9)
    expect refusal(["delete from purchase"]).contains("price_cut_purchase_id_fkey")
    expect refusal(["delete from price_cut"]).contains("lots_add_up_to_purchase")
    expect refusal(["update price_cut set reference = 'C2'"]).contains("price_cut_is_final")
  })
}

test "the database refuses to give a cut's units to a lot that they didn't come from" {
  with_distributor(acme => {
    id = acme.buy("P1", 10, 10, "2027-01-05")
    _ = (acme.cut(id, "A", 2, 10, 9), acme.cut(id, "B", 2, 10, 9), acme.cut(id, "C", 2, 9, 8))
    expect refusal(["delete from price_cut where reference = 'A'"])
      .contains("cut_source_lot_id_fkey")
    expect refusal(["delete from cut_source"]).contains("cut_has_its_sources")
    expect refusal(["update cut_source set units = 2"]).contains("cut_source_is_final")
    for (lot, outcome) in [(3, "lot_loses_units_only_to_cuts"), (2, "saved")] {
      expect refusal([
        "update lot set units = units + 2 where id = {lot}",
        "delete from price_cut where reference = 'C'",
      ]).contains(outcome)
    }
  })
}

fn reprice(price: Int) -> List<sql.Statement> {
  ["update purchase set unit_price = {price}", "update lot set cost = {price}"]
}

test "the database refuses a new price that's half saved, too low for a credit, or under a cut" {
  with_distributor(acme => {
    id = acme.buy("P1", 10, 10, "2027-01-05")
    _ = approve("A1", 7, 8, [acme.id])
    _ = acme.claim("K1", [sale("S1", 5)])
    expect refusal(["update purchase set unit_price = 11"]).contains("lots_allow_for_price_cuts")
    expect refusal(reprice(9)).contains("lot_cost_covers_live_credits")
    expect refusal(reprice(11)) == "saved" and refusal(reprice(10)) == "saved"

    _ = acme.cut(id, "C1", 4, 10, 9)
    expect refusal(["update purchase set unit_price = 11", "update lot set cost = cost + 1"])
      .contains("lot_keeps_its_cost_under_cuts")
  })
}

// Adds a second claim, which is worth `amount`, and its credit.
fn add_claim(amount: Int, number: Int = 2, paid_to: Int = 1) -> List<sql.Statement> {
  [
    "insert into claim (distributor_id, reference, sent, credit) values (1, 'K2', 'null', {amount})",
    """
      insert into credit (distributor_id, number, claim_id, amount)
      values ({paid_to}, {number}, 1000000002, {amount})
      """,
  ]
}

// Adds a return of one unit of a resale, which reverses `quantity` units of the first match, and
// brings all of the totals into line with that.
fn add_return(resale_id: Int, quantity: Int) -> List<sql.Statement> {
  [
    """
      insert into customer_return (distributor_id, claim_id, resale_id, reference, quantity, returned_on)
      values (1, 1000000002, {resale_id}, 'R1', 1, '2027-02-20')
      """,
    "insert into reversal select 1, claim_id, id, 1, {quantity}, 3 from customer_return",
    "update resale set returned = 1 where id = {resale_id}",
    "update resale_match set returned = {quantity} where id = 1",
    "update lot set claimed = claimed - {quantity}",
    "update approval set used = used - {quantity}",
  ]
}

test "the database refuses a reversal of other units, and a credit that's out of place" {
  with_distributor(acme => {
    bolt = scene.add_distributor("bolt")
    _ = acme.buy("P1", 5, 10, "2027-01-05")
    _ = approve("A1", 7, 8, [acme.id])
    _ = acme.claim("K1", [sale("S1", 5), sale("S2", 1)])
    expect refusal(add_claim(-3) + add_return(2, 1)).contains("reversal_is_of_returned_units")
    expect refusal(add_claim(-6) + add_return(1, 2)).contains("reversal_is_of_returned_units")
    expect refusal(add_claim(-3, 3) + add_return(1, 1)).contains("credit_is_claimants_next")
    expect refusal(add_claim(-3, 1, bolt.id) + add_return(1, 1))
      .contains("credit_is_claimants_next")
    expect refusal([
      "with gone as (delete from credit returning *) insert into credit select * from gone",
    ]).contains("credit_is_kept")
    expect refusal(add_claim(-3) + add_return(1, 1)) == "saved"
  })
}

// Adds one unit to the return R1, which earned nothing, and brings its resale into line with that.
fn add_part(accepted_before: Int, resale_id: Int = 1, days_later: Int = 0) -> List<sql.Statement> {
  [
    """
      insert into customer_return
        (distributor_id, claim_id, resale_id, reference, accepted_before, quantity, returned_on)
      values (1, 1000000001, {resale_id}, 'R1', {accepted_before}, 1, date '2027-02-20' + {days_later}::int)
      """,
    "update resale set returned = returned + 1 where id = {resale_id}",
  ]
}

test "the database refuses a return's units twice, or under another resale or day" {
  with_distributor(acme => {
    _ = acme.claim("K1", [sale("S1", 9), sale("S2", 9), give_back("R1", "S1", 2)])
    expect refusal(add_part(0)).contains("returned_unit_counts_once")
    for part in [add_part(1), add_part(3), add_part(2, resale_id: 2), add_part(2, days_later: 1)] {
      expect refusal(part).contains("return_follows_its_last_part")
    }

    expect refusal(add_part(2)) == "saved"
    expect refusal(add_part(2)).contains("returned_unit_counts_once")
  })
}

// Adds a match of one unit to the second resale, and brings all of the totals into line with it.
fn add_match(unit_credit: Int) -> List<sql.Statement> {
  add_claim(unit_credit) + [
    """
      insert into resale_match
        (distributor_id, claim_id, resale_id, approval_id, lot_id, quantity, unit_credit, paid)
      values (1, 1000000002, 2, 1, 1, 1, {unit_credit}, 10)
      """,
    "update lot set claimed = claimed + 1",
    "update approval set used = used + 1",
  ]
}

test "the database refuses a match that earns too much, or that nothing supports" {
  with_distributor(acme => {
    _ = acme.buy("P1", 10, 10, "2027-01-15")
    _ = approve("A1", 7, 8, [acme.id])
    _ = acme.claim("K1", [sale("S1", 1, "2027-01-15"), sale("S2", 1, customer: "OTHER")])
    expect refusal(add_match(3)).contains("match_is_supported")

    for (day, unit_credit) in [("2027-01-14", 3), ("2027-03-01", 3), ("2027-01-15", 4)] {
      expect refusal([
        "update resale set customer = 'CITY', sold_on = {day}::text::date where id = 2",
      ]) == "saved"
      expect refusal(add_match(unit_credit)).contains("match_is_supported")
    }

    expect refusal(add_match(3)) == "saved"
  })
}
