// Tests of writes that wait for their turn, and of the callers who needn't.
import keys
import tasks
import server/scenarios { Reply }
import ./scene { Distributor, add_distributor, admin, approve, sale, with_catalog }

with scenarios, Keys, KeyChecks = scene.server_keys()

// Runs `work` after a delay, and returns when it ended.
fn end_of(delay: Duration, work: fn()) -> MonotonicTime {
  scenarios.wait(delay)
  work()
  Clock.monotonic()
}

test "writes that wait for one distributor's claim don't hold up another distributor" {
  set_time_limit(5m)
  with_catalog(acme => {
    bolt = add_distributor("bolt")
    for each in [acme, bolt] { _ = each.buy("P1", 100, 10, "2027-01-05") }
    path = "/approvals/{approve("A1", 7, 100, [acme.id])}"
    _ = approve("A2", 7, 100, [bolt.id])
    scene.slow_the_database()
    (claimed, others, _) = tasks.all(
      () => end_of(0s, () => expect acme.claim("K1", scene.sales("S", 50)).status() == 201),
      () => end_of(10s, () => {
        expect bolt.claim("K1", [sale("S1", 1)]).json_at("credit") == "3.00"
        expect bolt.get("credits").int_at("items.size") == 1
        _ = bolt.buy("P2", 1, 10, "2027-01-05")
      }),
      () => end_of(3s, () => tasks.each_index(80, at => if at < 40 {
        _ = acme.buy("W{at}", 1, 10, "2027-01-05")
      } else {
        expect admin().patch(path, `{"quantity_limit":200}`).status() == 200
      })),
    )
    expect others < claimed
  })
}
