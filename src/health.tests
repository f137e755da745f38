// Tests of /healthz, by which a load balancer chooses the copies to use.
import keys

import random
import tasks
import server/scenarios { PeerResponse, anonymous, set_peer }
import ./scene { add_distributor, admin, with_distributor }

with scenarios, Keys, KeyChecks = scene.server_keys()

// Returns the status of /healthz, which has to come within 15 seconds.
fn health() -> Int { anonymous().with_timeout(15s).get("/healthz").status() }

test "a copy is unhealthy while its database is down or silent, and healthy once that's back" {
  with_distributor(_ => {
    expect health() == 200
    for outage in [PeerResponse.down, :stall] {
      set_peer("sql", outage)
      scenarios.wait(1s)
      expect health() == 503

      set_peer("sql", :ok)
      scenarios.wait(1s)
      expect health() == 200
    }
  })
}

// Each change comes with some connections idle, and other calls may be using or waiting for the
// rest.
test "whatever has happened to the database, each probe says whether it's answering now" {
  set_time_limit(5m)
  seed = each(0..8)
  states: List<(PeerResponse, Int)> = [
    (:ok, 200),
    (:slow(200ms), 200),
    (:down, 503),
    (:stall, 503),
    (:drop, 503),
  ]
  with_distributor(acme => {
    var rng = random.new(u64(seed))
    for _ in 0..12 {
      (state, status) = states[rng.below(states.size)]
      (calls, probes, gap) = (rng.below(2) * rng.below(30), 1 + rng.below(6), 300ms * rng.below(12))
      set_peer("sql", state)
      _ = tasks.all(
        () => tasks.each_index(calls, _ => _ = acme.get("credits")),
        () => tasks.each_index(probes, at => {
          scenarios.wait(1s + gap * at)
          expect health() == status
        }),
      )
    }
  })
}

test "a copy that's busy with claims, and the writes that wait for them, stays healthy" {
  set_time_limit(5m)
  with_distributor(_ => {
    distributors = List.filled_by(20, at => add_distributor("busy {at}"))
    scene.slow_the_database()
    _ = tasks.all(
      () => tasks.each_index(20, at => {
        expect distributors[at].claim("K1", scene.sales("S", 40)).status() == 201
      }),
      () => tasks.each_index(60, at => {
        scenarios.wait(5s)
        _ = distributors[at % 20].buy("P{at}", 1, 10, "2027-01-05")
      }),
      () => for _ in 0..60 {
        expect health() == 200
        scenarios.wait(1s)
      },
    )
  })
}
