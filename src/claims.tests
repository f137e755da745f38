import keys
import server/scenarios { kill, start }
import ./database
import ./scene { add_distributor, admin, approve, give_back, rejections_of, sale, with_distributor }

with scenarios, Keys, KeyChecks = scene.server_keys()

test "each claim that's worth anything issues one numbered credit" {
  with_distributor(acme => {
    _ = acme.buy("P1", 10, 10, "2027-01-05")
    _ = approve("A1", 7, 100, [acme.id])
    _ = acme.claim("K1", [sale("S1", 2), sale("S2", 3)])
    _ = acme.claim("K2", [sale("S3", 1, "2027-01-09")])
    last = acme.claim("K3", [give_back("R1", "S1", 1)])

    credits = admin().get(acme.path("credits"))
    expect credits.int_at("items.size") == 2 and credits.json_at("items.0.amount") == "15.00"
    later = acme.get("credits?from_number=2")
    expect later.json_at("items.0.amount") == "-3.00"
    expect later.int_at("items.0.claim_id") == last.int_at("id")
  })
}

test "a claim's answer is kept as it was given, and a repeat gets it again" {
  with_distributor(acme => {
    _ = acme.buy("P1", 2, 10, "2027-01-05")
    _ = approve("A1", 7, 100, [acme.id])
    first = acme.claim("K1", [sale("S1", 3)])
    expect first.text_at("lines.0.rejections.0.explanation").contains("no unclaimed units")

    _ = acme.buy("P2", 2, 10, "2027-01-05")
    kill()
    start([])
    again = acme.claim("K1", [sale("S1", 3)])
    expect (first.status(), again.status()) == (201, 200) and again.body == first.body
    expect admin().get(acme.path("claims/{first.int_at("id")}")).body == first.body
    expect acme.claim("K1", [sale("S2", 3)]).status() == 409
    expect acme.get("claims?reference=K1").json_at("items.0.credit") == "6.00"
    for other in ["K", "K2"] {
      expect acme.get("claims?reference={other}").int_at("items.size") == 0
    }

    for step in [-1, 1] {
      expect acme.get("claims/{first.int_at("id") + step}").status() == 404
    }

    expect acme.get("credits").int_at("items.size") == 1
  })
}

test "a retry doesn't credit twice, whatever went wrong the first time" {
  set_time_limit(5m)
  with_distributor(acme => {
    _ = acme.buy("P1", 10, 10, "2027-01-05")
    _ = approve("A1", 7, 100, [acme.id])
    lines = [sale("S1", 3), give_back("R1", "S1", 1)]
    _ = simulate(() => acme.claim("K1", lines))
    expect acme.claim("K1", lines).json_at("credit") == "6.00"
    expect acme.get("credits").int_at("items.size") == 1
    expect acme.get("approvals").int_at("items.0.used") == 2
  })
}

// The 2nd of March first begins at 10:00 UTC on the 1st, an hour after the scene does.
test "a line's day is in the future until it has begun somewhere on Earth" {
  with_distributor(acme => {
    _ = acme.buy("P1", 10, 10, "2027-01-05")
    _ = approve("A1", 7, 100, [acme.id], ends_on: "2027-12-31")
    lines = [sale("S1", 3, "2027-03-02"), give_back("R1", "S1", 1, "2027-03-02")]
    scenarios.move_clock(59m)
    early = acme.claim("K1", lines)
    expect rejections_of(early, 0) == "3 future_date" and rejections_of(early, 1) == "1 future_date"

    scenarios.move_clock(1m)
    expect acme.claim("K2", lines).json_at("credit") == "6.00"
  })
}

test "the first and last dates that there are follow the same rules" {
  with_distributor(acme => {
    _ = (acme.buy("P1", 1, 10, "0001-01-01"), acme.buy("P2", 5, 20, "9999-12-31"))
    id = approve("A1", 7, 3, [acme.id], ends_on: "9999-12-31")
    reply =
      acme.claim("K1", [sale("S1", 1, "0001-01-01"), sale("S2", 2), sale("S3", 1, "9999-12-31")])
    for at, reason in ["1 outside_dates", "1 no_purchase", "1 future_date"] {
      expect rejections_of(reply, at) == reason
    }

    expect scene.could_still_cost(id) == "26.00"
    expect acme.claim("K2", [sale("S4", 1, "0000-01-01")]).status() == 400
  })
}

test "only a distributor sends its claims, and one bad line refuses them all" {
  with_distributor(acme => {
    body = scene.claim_body("K1", [sale("S1", 1)])
    expect admin().post(acme.path("claims"), body).status() == 403
    expect add_distributor("bolt").client.post(acme.path("claims"), body).status() == 404
    expect acme.claim("K1", [sale("S1", 1), sale("S2", -1)]).status() == 400
    expect acme.claim("K1", []).status() == 400
    expect acme.get("claims").int_at("items.size") == 0
  })
}

test "a claim with too many matches is refused, unless it's a single line" {
  set_time_limit(5m)
  inserts: List<Sql> = [
    """
      with bought as (
        insert into purchase (distributor_id, reference, sku, quantity, unit_price, purchased_on)
        select 1, 'P' || n, 'CB-20', 1, 10, '2027-01-05' from generate_series(1, 10001) n returning *)
      insert into lot (distributor_id, purchase_id, sku, purchased_on, cost, units)
      select 1, id, sku, purchased_on, 10, 1 from bought
      """,
  ]
  scene.with_rows(database.Migrations.steps, inserts, acme => {
    _ = approve("A1", 7, 20_000, [acme.id])
    expect acme.claim("K1", [sale("S1", 10_000), sale("S2", 1)]).text_at("code")
      == "too_many_matches"
    expect acme.claim("K1", [sale("S1", 10_001)]).json_at("credit") == "30003.00"
  })
}
