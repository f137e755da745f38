// Tests of callers who act at the same time.
import keys
import tasks
import server/scenarios { Reply }
import server/test_db
import ./scene { add_distributor, admin, approve, cents_at, give_back, sale, with_distributor }

with scenarios, Keys, KeyChecks = scene.server_keys()

// Sends a claim and another request at once, in either order, and returns their replies.
fn race(claim: concurrent fn() -> Reply, other: concurrent fn() -> Reply) -> (Reply, Reply) {
  claim_at = each(0, 1)
  replies = simulate(only: [], () => tasks.map_index(2, at => if at == claim_at {
    claim()
  } else {
    other()
  }))

  (replies[claim_at], replies[1 - claim_at])
}

test "distributors who claim at once share the limit, and none of them fails" {
  with_distributor(acme => {
    distributors = [copy acme, add_distributor("bolt"), add_distributor("coil")]
    for each in distributors { _ = each.buy("P1", 10, 10, "2027-01-05") }
    id = approve("A1", 7, 10, distributors.map(each => each.id))
    accepted = tasks.map_index(
      3,
      at => distributors[at].claim("K1", [sale("S1", 4)]).int_at("lines.0.accepted"),
    )
    expect accepted.sorted() == [2, 4, 4]
    expect admin().get("/approvals/{id}").json_at("credited") == "30.00"
  })
}

test "a claim, a resale or a return that's sent twice at once counts once" {
  with_distributor(acme => {
    _ = acme.buy("P1", 99, 10, "2027-01-05")
    _ = approve("A1", 7, 99, [acme.id])
    statuses = tasks.map_index(2, _ => acme.claim("K", [sale("S1", 4)]).status())
    expect statuses.sorted() == [200, 201]
    for (name, line, cents) in [("S", sale("S2", 4), 1200), ("R", give_back("R1", "S2", 1), -300)] {
      expect tasks
          .map_index(2, at => cents_at(acme.claim("{name}{at}", [copy line]), "credit"))
          .sum()
        == cents
    }
  })
}

test "a return that's sent again for more, several times at once, takes back only the largest" {
  with_distributor(acme => {
    _ = acme.buy("P1", 99, 10, "2027-01-05")
    _ = approve("A1", 7, 99, [acme.id])
    _ = acme.claim("K", [sale("S1", 50), give_back("R1", "S1", 2)])
    quantities = [5, 8, 8, 3]
    credits = tasks.map_index(
      4,
      at => cents_at(acme.claim("K{at}", [give_back("R1", "S1", quantities[at])]), "credit"),
    )
    expect credits.sum() == -1800
  })
}

test "when a price cut races a claim, the units still end at the approved price" {
  set_time_limit(5m)
  with_distributor(acme => {
    id = acme.buy("P1", 5, 10, "2027-01-05")
    _ = approve("A1", 7, 99, [acme.id])
    (claimed, cut) =
      race(() => acme.claim("K1", [sale("S1", 5)]), () => acme.cut(id, "C1", 5, 10, 9))
    expect (cut.status(), cents_at(claimed, "credit")) is (201, 1000) | (409, 1500)
  })
}

test "when a lower limit races a claim, the limit that's saved holds" {
  set_time_limit(5m)
  with_distributor(acme => {
    _ = acme.buy("P1", 5, 10, "2027-01-05")
    path = "/approvals/{approve("A1", 7, 5, [acme.id])}"
    (claimed, amended) = race(
      () => acme.claim("K1", [sale("S1", 5)]),
      () => admin().patch(path, `{"quantity_limit":2}`),
    )
    expect (amended.status(), claimed.int_at("lines.0.accepted")) is (200, 2) | (409, 5)
  })
}

test "when an earlier end races a claim, no sale after the end that's saved is credited" {
  set_time_limit(5m)
  with_distributor(acme => {
    _ = acme.buy("P1", 5, 10, "2027-01-05")
    path = "/approvals/{approve("A1", 7, 5, [acme.id])}"
    (claimed, amended) = race(
      () => acme.claim("K1", [sale("S1", 5, "2027-02-10")]),
      () => admin().patch(path, `{"ends_on":"2027-02-09"}`),
    )
    expect (amended.status(), claimed.int_at("lines.0.accepted")) is (200, 0) | (409, 5)
  })
}

test "when a purchase's deletion races a claim, only one of them has its units" {
  set_time_limit(5m)
  with_distributor(acme => {
    path = acme.path("purchases/{acme.buy("P1", 5, 10, "2027-01-05")}")
    _ = approve("A1", 7, 5, [acme.id])
    (claimed, deleted) = race(() => acme.claim("K1", [sale("S1", 5)]), () => admin().delete(path))
    expect (deleted.status(), claimed.int_at("lines.0.accepted")) is (204, 0) | (409, 5)
  })
}

test "when a cut's withdrawal races a claim, the cut either counts and stands, or neither" {
  set_time_limit(5m)
  with_distributor(acme => {
    id = acme.buy("P1", 5, 10, "2027-01-05")
    cut = scene.created(acme.cut(id, "C1", 5, 10, 9))
    _ = approve("A1", 7, 5, [acme.id])
    (claimed, withdrawn) =
      race(() => acme.claim("K1", [sale("S1", 5)]), () => acme.withdraw(id, cut))
    expect (withdrawn.status(), cents_at(claimed, "credit")) is (204, 1500) | (409, 1000)
  })
}

test "when a correction races a claim, all of its lines earn from one price, and none too much" {
  set_time_limit(5m)
  is_lower = each(false, true)
  with_distributor(acme => {
    id = acme.buy("P1", 9, 10, "2027-01-05")
    _ = approve("A1", 7, 9, [acme.id])
    (claimed, corrected) = race(
      () => acme.claim("K1", [sale("S1", 1), sale("S2", 1)]),
      () => acme.correct(id, if is_lower { 8 } else { 12 }),
    )
    outcome = (corrected.status(), cents_at(claimed, "credit"))
    expect if is_lower {
      outcome is (200, 200) | (409, 600)
    } else {
      outcome is (200, 1000) | (200, 600)
    }
  })
}

test "when a correction races a cut, only one of them is saved" {
  set_time_limit(5m)
  with_distributor(acme => {
    id = acme.buy("P1", 5, 10, "2027-01-05")
    _ = approve("A1", 7, 5, [acme.id])
    (cut, corrected) = race(() => acme.cut(id, "C1", 5, 10, 9), () => acme.correct(id, 12))
    credit = cents_at(acme.claim("K1", [sale("S1", 5)]), "credit")
    expect (cut.status(), corrected.status(), credit) is (201, 409, 1000) | (409, 200, 2500)
  })
}

test "when a stock report or its withdrawal races a claim, it limits all of the lines or none" {
  set_time_limit(5m)
  is_withdrawn = each(false, true)
  with_distributor(acme => {
    _ = acme.buy("P1", 9, 10, "2027-01-05")
    _ = approve("A1", 7, 9, [acme.id])
    id = acme.report("H1", if is_withdrawn { 1 } else { 9 })
    body = scene.stock_report("H2", "2027-01-31", [("CB-20", 1)])
    (claimed, other) = race(
      () => acme.claim("K1", [sale("S1", 3), sale("S2", 3)]),
      () => if is_withdrawn {
        acme.withdraw_report(id)
      } else {
        acme.client.post(acme.path("stock-reports"), body)
      },
    )
    expect other.status() == if is_withdrawn { 204 } else { 201 }
    expect (claimed.int_at("lines.0.accepted"), claimed.int_at("lines.1.accepted")) is (1, 0)
      | (3, 3)
  })
}

test "claims that are sent at once share a report's allowance" {
  with_distributor(acme => {
    _ = acme.buy("P1", 99, 10, "2027-01-05")
    _ = approve("A1", 7, 99, [acme.id])
    _ = acme.report("H1", 10)
    accepted =
      tasks.map_index(3, at => acme.claim("K{at}", [sale("S{at}", 4)]).int_at("lines.0.accepted"))
    expect accepted.sorted() == [2, 4, 4]
  })
}

test "when one distributor's return races another's resale, the limit counts both" {
  set_time_limit(5m)
  with_distributor(acme => {
    bolt = add_distributor("bolt")
    for each in [acme, bolt] { _ = each.buy("P1", 5, 10, "2027-01-05") }
    path = "/approvals/{approve("A1", 7, 5, [acme.id, bolt.id])}"
    _ = acme.claim("K1", [sale("S1", 4)])
    (sold, returned) = race(
      () => bolt.claim("K1", [sale("S1", 5)]),
      () => acme.claim("K2", [give_back("R1", "S1", 3)]),
    )
    expect cents_at(returned, "credit") == -900
    expect (sold.int_at("lines.0.accepted"), admin().get(path).int_at("used")) is (1, 2) | (4, 5)
  })
}

test "a price cut that's sent at any point in a claim goes wholly before it or after it" {
  set_time_limit(5m)
  with_distributor(acme => {
    _ = approve("A1", 7, 999, [acme.id])
    scene.slow_the_database()
    var seen = Set<Int>()
    for n in 0..30 {
      id = acme.buy("P{n}", 5, 10, "2027-01-05")
      (claimed, cut) = tasks.all(
        () => acme.claim("K{n}", [sale("S{n}", 5)]),
        () => {
          scenarios.wait(100ms * n)
          acme.cut(id, "C1", 5, 10, 9)
        },
      )

      expect claimed.status() == 201
      expect (cut.status(), cents_at(claimed, "credit")) is (201, 1000) | (409, 1500)
      seen.add(cut.status())
    }

    expect seen.size == 2
  })
}

// A claim that deadlocks is run again, which only shows in the ids that its first run used up.
test "claims that use the same approvals in opposite orders don't deadlock" {
  with_distributor(acme => {
    scene.extend_catalog()
    both = [copy acme, add_distributor("bolt")]
    ids = both.map(each => each.id)
    _ = (approve("A1", 7, 99, ids), approve("A2", 7, 99, ids, customer: "PORT"))
    for each in both { _ = each.buy("P1", 10, 10, "2027-01-05") }
    scene.slow_the_database()
    customers = ["CITY", "PORT"]
    credits = tasks.map_index(
      2,
      at => cents_at(
        both[at].claim("K1", [
          sale("S1", 1, customer: customers[at]),
          sale("S2", 1, customer: customers[at]),
          sale("S3", 1, customer: customers[1 - at]),
        ]),
        "credit",
      ),
    )
    expect credits == [900, 900]
    expect test_db.rows("select max(id) from resale")[0][0] == "6"
  })
}
