import keys
import server/scenarios { Reply }
import ./scene { add_distributor, admin, approve, give_back, rejections_of, sale, with_distributor }

with scenarios, Keys, KeyChecks = scene.server_keys()

// Shows a line's answer, as in "3 for -9.00; 5 repeated_return".
fn answer_to(reply: Reply, line: Int) -> Text {
  (accepted, credit) = (reply.int_at("lines.{line}.accepted"), reply.json_at("lines.{line}.credit"))
  "{accepted} for {credit}; {rejections_of(reply, line)}"
}

test "a return reverses what its units earned, whatever has changed since" {
  with_distributor(acme => {
    _ = acme.buy("P1", 4, 10, "2027-01-05")
    later = acme.buy("P2", 4, 12, "2027-01-06")
    id = approve("A1", 7, 100, [acme.id])
    expect acme.claim("K1", [sale("S1", 6)]).json_at("credit") == "22.00"

    expect acme.cut(later, "C1", 2, 12, 8).status() == 201
    expect admin().patch("/products/1", `{"standard_price":8}`).status() == 200
    expect admin().patch("/approvals/{id}", `{"is_closed":true}`).status() == 200

    reply = acme.claim("K2", [give_back("R1", "S1", 3)])
    expect reply.json_at("credit") == "-13.00"
    expect reply.json_at("lines.0.matches.0")
      == `{"quantity":2,"approval":"A1","purchase":"P2",`
        + `"paid":12.00,"price_cuts":0.00,"approved_price":7.00,"unit_credit":5.00}`

    rest = acme.claim("K3", [give_back("R2", "S1", 4)])
    expect rest.json_at("credit") == "-9.00" and rejections_of(rest, 0) == "1 more_than_sold"
  })
}

test "a return frees its units, and makes room under the limit" {
  with_distributor(acme => {
    bolt = add_distributor("bolt")
    for each in [acme, bolt] { _ = each.buy("P1", 5, 10, "2027-01-05") }
    _ = approve("A1", 7, 5, [acme.id, bolt.id])
    _ = acme.claim("K1", [sale("S1", 5), give_back("R1", "S1", 3)])
    expect bolt.claim("K1", [sale("S1", 2)]).json_at("credit") == "6.00"
    expect rejections_of(acme.claim("K2", [sale("S2", 3)]), 0) == "2 limit_reached"
  })
}

test "rejected units come back first, and can't then be claimed" {
  with_distributor(acme => {
    _ = acme.buy("P1", 6, 10, "2027-01-05")
    _ = approve("A1", 7, 100, [acme.id])
    expect acme.claim("K1", [sale("S1", 10)]).json_at("credit") == "18.00"
    expect acme.claim("K2", [give_back("R1", "S1", 3)]).json_at("credit") == "0.00"

    _ = acme.buy("P2", 6, 10, "2027-01-05")
    again = acme.claim("K3", [sale("S1", 10)])
    expect again.json_at("credit") == "3.00"
    expect rejections_of(again, 0) == "6 already_credited, 3 returned"
  })
}

test "a return that's listed before its resale is settled after it" {
  with_distributor(acme => {
    _ = acme.buy("P1", 5, 10, "2027-01-05")
    _ = approve("A1", 7, 100, [acme.id])
    reply = acme.claim("K1", [give_back("R1", "S1", 2, "2027-02-10"), sale("S1", 5, "2027-02-10")])
    expect reply.json_at("lines.0.credit") == "-6.00" and reply.json_at("credit") == "9.00"
  })
}

test "a return waits only for its own resale, so a later sale that day can have its units" {
  with_distributor(acme => {
    _ = acme.buy("P1", 5, 10, "2027-01-05")
    _ = approve("A1", 7, 100, [acme.id])
    first = sale("S1", 5, each("2027-02-01", "2027-02-10"))
    reply =
      acme.claim("K1", [first, give_back("R1", "S1", 2, "2027-02-10"), sale("S2", 2, "2027-02-10")])
    expect rejections_of(reply, 2) == "" and reply.json_at("credit") == "15.00"
  })
}

test "a return is taken once, and only for the distributor's own earlier resale" {
  with_distributor(acme => {
    _ = acme.buy("P1", 5, 10, "2027-01-05")
    _ = approve("A1", 7, 100, [acme.id])
    _ = acme.claim("K1", [sale("S1", 2), give_back("R1", "S1", 2)])
    reply = acme.claim("K2", [
      give_back("R1", "S1", 2),
      give_back("R2", "S1", 1),
      give_back("R3", "S1", 1, "2027-02-09"),
      give_back("R4", "S1", 1, "2027-03-02"),
    ])
    for at, reason in [
      "2 repeated_return", "1 more_than_sold", "1 before_resale", "1 future_date",
    ] {
      expect rejections_of(reply, at) == reason
    }

    other = add_distributor("bolt").claim("K1", [give_back("R1", "S1", 1)])
    expect rejections_of(other, 0) == "1 unknown_resale"
  })
}

// Lists the approvals of a claim's first line, as in "5 under A1, 2 under A2".
fn approvals_of(reply: Reply) -> Text {
  path = "lines.0.matches"
  List
    .filled_by(reply.int_at("{path}.size"), at => {
      "{reply.int_at("{path}.{at}.quantity")} under {reply.text_at("{path}.{at}.approval")}"
    })
    .join(", ")
}

test "equal prices go by the soonest end and then the oldest, and a return undoes that order" {
  with_distributor(acme => {
    _ = acme.buy("P1", 100, 10, "2026-01-05")
    for (name, ends_on) in [("X", "2026-06-30"), ("Y", "2026-03-31"), ("Z", "2026-03-31")] {
      _ = approve(name, 7, 5, [acme.id], "2026-01-01", ends_on)
    }

    sold = acme.claim("K1", [sale("S", 12, "2026-02-10")])
    expect sold.json_at("credit") == "36.00"
    expect approvals_of(sold) == "5 under Y, 5 under Z, 2 under X"
    returned = acme.claim("K2", [give_back("R", "S", 3, "2026-02-20")])
    expect returned.json_at("credit") == "-9.00"
    expect approvals_of(returned) == "2 under X, 1 under Z"
  })
}

test "unmatched units come back first, and then the latest matched, even if others earned nothing" {
  scene.with_purchases([(10, 6, "2026-01-05"), (10, 10, "2026-01-06")], acme => {
    expect acme.sell("S", 25, "2026-02-10")
      == "30.00: 10 of P1 at 6.00, 10 of P2 at 10.00, 5 no_purchase"
    expect acme.send(give_back("R1", "S", 12, "2026-02-20")) == "-21.00: 7 of P2 at 10.00"
    expect acme.send(give_back("R2", "S", 13, "2026-02-20"))
      == "-9.00: 3 of P2 at 10.00, 10 of P1 at 6.00"
  })
}

test "returned units support a sale from before they came back only in a later claim" {
  scene.with_purchases([(5, 10, "2026-01-05")], acme => {
    reply = acme.claim("K", [
      sale("S", 5, "2026-02-01"),
      give_back("R", "S", 5, "2026-02-20"),
      sale("T", 5, "2026-02-10"),
    ])
    for line, answer in ["5 for 15.00; ", "5 for -15.00; ", "0 for 0.00; 5 no_purchase"] {
      expect answer_to(reply, line) == answer
    }

    expect acme.sell("T", 5, "2026-02-10") == "15.00: 5 of P1 at 10.00"
  })
}

test "a resale can be moved past its return, but not made smaller than it" {
  with_distributor(acme => {
    _ = acme.buy("P1", 100, 10, "2026-01-05")
    _ = acme.claim("K", [sale("S", 10, "2026-02-10"), give_back("R", "S", 6, "2026-02-20")])
    _ = acme.approve_2026()
    expect acme.sell("S", 5, "2026-02-10") == "0.00: 5 differs_from_earlier"
    expect answer_to(acme.claim("K2", [sale("S", 8, "2026-03-01")]), 0) == "2 for 6.00; 6 returned"
  })
}

// ## Returns that are sent again

test "the rest of a partly accepted return is taken when it's sent again" {
  with_distributor(acme => {
    _ = acme.buy("P1", 100, 10, "2026-01-05")
    back = give_back("R", "S", 20, "2026-03-20")
    first = acme.claim("K1", [sale("S", 10, "2026-02-10"), copy back])
    expect answer_to(first, 1) == "10 for 0.00; 10 more_than_sold"

    id = acme.approve_2026()
    second = acme.claim("K2", [sale("S", 100, "2026-02-10"), copy back])
    expect answer_to(second, 0) == "90 for 270.00; 10 returned"
    expect answer_to(second, 1) == "10 for -30.00; 10 repeated_return"
    expect second.json_at("credit") == "240.00"
    expect admin().get("/approvals/{id}").int_at("used") == 80

    expect answer_to(acme.claim("K3", [back]), 0) == "0 for 0.00; 20 repeated_return"
    expect acme.get("credits").int_at("items.size") == 1
  })
}

test "a return that's sent again for more takes just the extra units, for its own resale and day" {
  scene.with_2026((acme, _) => {
    first = acme.claim("K1", [sale("S", 50, "2026-02-10"), give_back("R", "S", 5, "2026-03-20")])
    expect first.json_at("credit") == "135.00"
    others = acme.claim("K2", [
      give_back("R", "S", 8, "2026-03-21"),
      sale("T", 10, "2026-02-10"),
      give_back("R", "T", 8, "2026-03-20"),
    ])
    for line in [0, 2] {
      expect answer_to(others, line) == "0 for 0.00; 8 repeated_return"
    }

    twice = acme.claim("K3", List.filled(2, give_back("R", "S", 8, "2026-03-20")))
    expect answer_to(twice, 0) == "3 for -9.00; 5 repeated_return"
    expect answer_to(twice, 1) == "0 for 0.00; 8 repeated_return"
    fewer = acme.claim("K4", [give_back("R", "S", 3, "2026-03-20")])
    expect answer_to(fewer, 0) == "0 for 0.00; 3 repeated_return"
  })
}

test "a return's extra units are rejected for the reasons that a new return's would be" {
  scene.with_2026((acme, _) => {
    unapproved = sale("S", 6, "2026-02-10", "PORT")
    _ = acme.claim("K1", [unapproved, give_back("R", "S", 5, "2026-03-20")])
    back = give_back("R", "S", 9, "2026-03-20")
    expect answer_to(acme.claim("K2", [copy back]), 0)
      == "1 for 0.00; 5 repeated_return, 3 more_than_sold"
    expect answer_to(acme.claim("K3", [copy back]), 0)
      == "0 for 0.00; 6 repeated_return, 3 more_than_sold"

    _ = acme.claim("K4", [sale("S", 20, "2026-03-21")])
    expect answer_to(acme.claim("K5", [back]), 0)
      == "0 for 0.00; 6 repeated_return, 3 before_resale"
  })
}

// ## Returns that are dated before their resale

test "a return that's dated before a resale in its own claim is told so, in any order of lines" {
  order = each([0, 1, 2], [0, 2, 1], [1, 0, 2], [1, 2, 0], [2, 0, 1], [2, 1, 0])
  lines: List<(Text, Text)> = [
    (sale("S", 10, "2026-02-10"), "10 for 30.00; "),
    (give_back("R", "S", 5, "2026-02-05"), "0 for 0.00; 5 before_resale"),
    (give_back("Q", "T", 5, "2026-02-05"), "0 for 0.00; 5 unknown_resale"),
  ]
  scene.with_2026((acme, _) => {
    reply = acme.claim("K1", order.map(at => copy lines[at].0))
    for line, at in order { expect answer_to(reply, line) == lines[at].1 }
    expect acme.claim("K2", [give_back("R", "S", 5, "2026-02-15")]).json_at("credit") == "-15.00"
  })
}

test "a return is told that it's before a resale in its claim, even one that's rejected" {
  scene.with_2026((acme, _) => {
    reply = acme.claim("K1", [sale("S", 10, "2062-02-10"), give_back("R", "S", 5, "2026-02-15")])
    expect rejections_of(reply, 0) == "10 future_date"
    expect rejections_of(reply, 1) == "5 before_resale"
    expect acme.get("credits").int_at("items.size") == 0
  })
}

test "a resale that was dated in the future is unknown to a later claim, until it's sent again" {
  scene.with_2026((acme, _) => {
    back = give_back("R", "S", 5, "2026-02-15")
    expect acme.sell("S", 10, "2062-02-10") == "0.00: 10 future_date"
    expect acme.send(back) == "0.00: 5 unknown_resale"
    reply = acme.claim("K2", [copy back, sale("S", 10, "2026-02-10")])
    expect answer_to(reply, 0) == "5 for -15.00; " and answer_to(reply, 1) == "10 for 30.00; "
  })
}
