// Tests of /healthz, by which a load balancer chooses the copies to use.
import keys

import server/scenarios { anonymous, set_peer }
import ./scene { with_catalog }

with scenarios, Keys, KeyChecks = scene.server_keys()

// Returns the status of /healthz, which has to come within 15 seconds.
fn health() -> Int { anonymous().with_timeout(15s).get("/healthz").status() }

test "a copy is unhealthy while its database is down or silent, and healthy once that's back" {
  with_catalog(_ => {
    expect health() == 200
    for outage in [scenarios.PeerResponse.down, :stall] {
      set_peer("sql", outage)
      scenarios.wait(1s)
      expect health() == 503

      set_peer("sql", :ok)
      scenarios.wait(1s)
      expect health() == 200
    }
  })
}
