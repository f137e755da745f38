// Tests of writes that wait for their turn, and of the callers who needn't.
import keys
import tasks
import server/db
import server/scenarios
import server/test_db
import ./scene { Distributor, add_distributor, admin, approve, created, sale, with_distributor }

with scenarios, Keys, KeyChecks = scene.server_keys()

// Runs `work` after a delay, and returns when it ended.
fn end_of(delay: Duration, work: fn()) -> MonotonicTime {
  scenarios.wait(delay)
  work()
  Clock.monotonic()
}

// ## Writes that wait for a claim

test "writes that wait for one distributor's claim don't hold up another distributor" {
  set_time_limit(5m)
  with_distributor(acme => {
    bolt = add_distributor("bolt")
    for each in [acme, bolt] { _ = each.buy("P1", 100, 10, "2027-01-05") }
    path = "/approvals/{approve("A1", 7, 100, [acme.id])}"
    _ = approve("A2", 7, 100, [bolt.id])
    scene.slow_the_database()
    (claimed, others, _) = tasks.all(
      () => end_of(0s, () => expect acme.claim("K1", scene.sales("S", 50)).status() == 201),
      () => end_of(10s, () => {
        expect bolt.claim("K1", [sale("S1", 1)]).json_at("credit") == "3.00"
        expect bolt.get("credits").int_at("items.size") == 1
        _ = bolt.buy("P2", 1, 10, "2027-01-05")
      }),
      () => end_of(3s, () => tasks.each_index(80, at => if at < 40 {
        _ = acme.buy("W{at}", 1, 10, "2027-01-05")
      } else {
        expect admin().patch(path, `{"quantity_limit":200}`).status() == 200
      })),
    )
    expect others < claimed
  })
}

// Acme's long claim has all of its approvals, the first of which the `sharers` have too. They also
// share the approval `side` with Bolt, which Acme doesn't.
data MonthEnd {
  acme: Distributor,
  bolt: Distributor,
  sharers: List<Distributor>,
  approvals: List<Int>,
  side: Int,
  purchases: List<Int>,  // Acme's, which are too late for its claim. The first `crowd` have a cut.
  cuts: List<Int>,
  reports: List<Int>,
}

// This is more than the server has connections.
const crowd = 20

fn MonthEnd.new(acme: Distributor) -> MonthEnd {
  scene.extend_catalog()
  bolt = add_distributor("bolt")
  sharers = List.filled_by(crowd, at => add_distributor("sharer {at}"))
  for each in sharers + [copy acme, copy bolt] { _ = each.buy("P", 99, 10, "2027-01-05") }
  ids = sharers.map(each => each.id)
  side = approve("SIDE", 7, 999, ids + [bolt.id], customer: "PORT")
  approvals = List.filled_by(
    crowd,
    at => approve("A{at}", 7, 999, if at == 0 { ids + [acme.id] } else { [acme.id] }),
  )
  purchases = List.filled_by(3 * crowd, at => acme.buy("P{at}", 2, 10, "2027-01-06"))
  cuts = List.filled_by(crowd, at => created(acme.cut(purchases[at], "C", 1, 10, 9)))
  reports = List.filled_by(crowd, at => acme.report("H{at}", 999))
  MonthEnd { acme, bolt, sharers, approvals, side, purchases, cuts, reports }
}

type Kind =
  | purchase
  | correction
  | deletion
  | cut
  | withdrawal
  | report
  | report_withdrawal
  | amendment
  | spread_amendment
  | sharing
  | shared_claim

// Sends one of a crowd of writes, and expects its usual answer.
fn MonthEnd.write(self, kind: Kind, at: Size) {
  limit = `{"quantity_limit":500}`
  match kind {
    :purchase => _ = @acme.buy("W{at}", 1, 10, "2027-01-06")
    :correction => expect @acme.correct(@purchases[2 * crowd + at], 11).status() == 200
    :deletion =>
      expect admin().delete(@acme.path("purchases/{@purchases[crowd + at]}")).status() == 204
    :cut => _ = created(@acme.cut(@purchases[at], "W", 1, 10, 8))
    :withdrawal => expect @acme.withdraw(@purchases[at], @cuts[at]).status() == 204
    :report => _ = @acme.report("W{at}", 999)
    :report_withdrawal => expect @acme.withdraw_report(@reports[at]).status() == 204
    :amendment => expect admin().patch("/approvals/{@approvals[0]}", limit).status() == 200
    :spread_amendment => expect admin().patch("/approvals/{@approvals[at]}", limit).status() == 200
    :sharing => expect admin()
        .put("/approvals/{@approvals[0]}/distributors/{@sharers[at].id}", "")
        .status()
      == 200
    :shared_claim => expect @sharers[at].claim("W", [
      sale("S1", 1),
      sale("S2", 1, customer: "PORT"),
    ]).json_at("credit") == "6.00"
  }
}

// Returns how long some requests take that need neither Acme's turn nor its approvals'. Each needs
// something that a sharer's claim does too.
fn MonthEnd.time_others(self, reference: Str) -> Duration {
  began = Clock.monotonic()
  expect @bolt.claim(reference, [sale(reference, 1, customer: "PORT")]).json_at("credit") == "3.00"
  expect @bolt.get("credits").status() == 200
  _ = @sharers[0].buy(reference, 1, 10, "2027-01-05")
  expect admin().patch("/approvals/{@side}", `{"quantity_limit":500}`).status() == 200
  Clock.monotonic() - began
}

// The time varies by seconds with the connections that the requests get. So this opens them all, as
// a crowd would, and returns the slowest of a few tries.
fn MonthEnd.time_on_quiet_server(self) -> Duration {
  tasks.each_index(crowd, _ => _ = @bolt.get("credits"))
  List.filled_by(4, n => @time_others("QUIET{n}")).max() else panic("there are four")
}

// Holds the locks that a claim would on another copy of the server.
fn hold_locks(time: Duration, distributor_id: Int, approval_ids: [Int]) {
  until = Clock.monotonic() + time
  with db.Pool = db.new_pool(), db.Db = test_db.of_scene() {
    db.transaction(tx => {
      _ = tx.all<Int>("select id from distributor where id = {distributor_id} for no key update")
      _ = tx.all<Int>("select id from approval where id = any({approval_ids}) for no key update")
      while Clock.monotonic() < until { _ = tx.one<Int>("select 1") }
    })
  }
}

test "no crowd of waiting writes holds up other callers, and each gets its usual answer" {
  set_time_limit(5m)
  kinds = Kind.all.map(kind => List.filled(1, kind)) + [copy Kind.all[..]]
  sent = kinds[each(0..kinds.size)]
  is_on_other_copy = each(false, true)
  with_distributor(acme => {
    month_end = MonthEnd(acme)
    scene.slow_the_database()
    alone = month_end.time_on_quiet_server()
    (claimed, others, _) = tasks.all(
      () => end_of(0s, () => if is_on_other_copy {
        hold_locks(50s, acme.id, month_end.approvals)
      } else {
        expect acme.claim("K1", scene.sales("S", 70)).status() == 201
      }),
      () => end_of(20s, () => expect month_end.time_others("CROWDED") < alone + 1s),
      () => end_of(5s, () => {
        tasks.each_index(
          crowd * sent.size,
          n => month_end.write(sent[n % sent.size], n / sent.size),
        )
      }),
    )
    expect others < claimed
  })
}

// The queue keeps one copy's writes apart, so this is what shows that they take the locks too.
test "each write waits for another copy's lock on its distributor, or on its approval" {
  set_time_limit(5m)
  kind = each(Kind.all.filter(kind => kind != :sharing))
  with_distributor(acme => {
    month_end = MonthEnd(acme)
    (distributor_id, approval_ids): (Int, List<Int>) = match kind {
      :amendment | :spread_amendment => (0, [month_end.approvals[0]])
      :shared_claim => if each(false, true) {
        (0, [month_end.side])
      } else {
        (month_end.sharers[0].id, [])
      }
      else => (acme.id, [])
    }

    scene.slow_the_database()
    began = Clock.monotonic()
    (_, written) = tasks.all(
      () => hold_locks(40s, distributor_id, approval_ids),
      () => end_of(5s, () => month_end.write(kind, 0)),
    )
    expect written > began + 40s
  })
}

test "a write gets its turn between another copy's claims, however closely they follow each other" {
  with_distributor(acme => {
    path = "/approvals/{approve("A1", 7, 100, [acme.id])}"
    is_amendment = each(false, true)
    scene.slow_the_database()
    (_, second_claim, written) = tasks.all(
      () => end_of(0s, () => hold_locks(20s, acme.id, [1])),
      () => end_of(10s, () => hold_locks(30s, acme.id, [1])),
      () => end_of(5s, () => if is_amendment {
        expect admin().patch(path, `{"is_closed":true}`).status() == 200
      } else {
        _ = acme.buy("P1", 1, 10, "2027-01-05")
      }),
    )
    expect written < second_claim
  })
}

test "a claim uses an approval that's entered while it waits, but not one that comes after it began" {
  with_distributor(acme => {
    _ = acme.buy("P1", 100, 10, "2027-01-05")
    _ = approve("A1", 7, 100, [acme.id])
    scene.slow_the_database()
    var credits: List<Text> = ["", ""]
    _ = tasks.all(
      () => tasks.each(edit credits, (at, credit) => {
        scenarios.wait(2s * at)
        credit = acme.claim("K{at}", scene.sales("S{at}", 20)).json_at("credit")
      }),
      () => end_of(6s, () => _ = approve("A2", 6, 100, [acme.id])),
    )
    expect credits == ["60.00", "80.00"]
  })
}

// ## Claims that pile up

fn time_of(work: fn()) -> Duration {
  began = Clock.monotonic()
  work()
  Clock.monotonic() - began
}

// Returns how much longer some requests take just after a flood of others than they do alone. They
// are sent twice, so they're given a reference to use.
fn delay_by(flood: concurrent fn(), send: fn(Str)) -> Duration {
  alone = time_of(() => send("ALONE"))
  (crowded, _) = tasks.all(() => {
    scenarios.wait(3s)
    time_of(() => send("CROWDED"))
  }, flood)

  crowded - alone
}

test "one distributor's many claims don't hold up another's" {
  set_time_limit(5m)
  with_distributor(acme => {
    bolt = add_distributor("bolt")
    scene.slow_the_database()
    delay = delay_by(
      () => _ = tasks.map_index(24, at => acme.claim("K{at}", scene.sales("S{at}", 4))),
      reference => expect bolt.claim(reference, [sale(reference, 1)]).status() == 201,
    )
    expect delay < 1s
  })
}

test "claims that wait for a distributor or an approval leave the server to everyone else" {
  set_time_limit(5m)
  (distributors, accounts) = each((1, 1), (1, 20), (20, 20))
  with_distributor(acme => {
    others = List.filled_by(distributors, at => add_distributor("other {at}"))
    for each in others { _ = each.buy("P1", 99, 10, "2027-01-05") }
    senders = List.filled_by(accounts, at => {
      id = others[at % distributors].id
      Distributor { id, client: scene.add_account("clerk {at}", "distributor", id) }
    })

    path = "/approvals/{approve("A1", 7, 99, others.map(each => each.id))}"
    purchase = acme.buy("P1", 5, 10, "2027-01-05")
    scene.slow_the_database()
    delay = delay_by(
      () => {
        statuses = tasks.map_index(
          20,
          at => senders[at % accounts].claim("K{at}", scene.sales("S{at}", 4)).status(),
        )
        expect statuses == List.filled(20, 201)
      },
      reference => {
        expect acme.get("credits").status() == 200 and admin().get(path).status() == 200
        expect acme.cut(purchase, reference, 1, 10, 9).status() == 201
      },
    )
    expect delay < 1s and admin().get(path).int_at("used") == 80
  })
}
