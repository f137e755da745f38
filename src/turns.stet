// Runs a write in its turn. A transaction that waits for a lock keeps its connection, and enough of
// those would leave none for other callers. So a write waits in turn_queue before it begins, and
// gives up its transaction if another copy of the server has a lock that it needs.
import backoff { Backoff }
import error
import server/db { Tx }
import server/http
import server/slots
import ./access
import ./turn_queue { Kind, Place, Turn }

// The options of a route whose writes may wait behind claims, each of which has two minutes.
pub const may_wait = http.Options { time_limit: 5m }

// Writes that only tried now and then could miss every gap between another copy's claims. So this
// many may wait in the database, which hands a lock to whoever is next.
const database_waits = slots.Limit { name: "database waits", max_per_key: 2 }

// A write fails with this if it can't have a turn's lock at once.
pub data Taken { turn: Turn }

// Runs `write` as one transaction, once no other write of this copy's has any of the `turns`. It
// has to lock them, and is run again if it fails with Taken.
pub fn transaction<R: Owned>(
  kind: Kind,
  turns: [Turn],
  write: fn(edit Tx) -> R fails error.Error | Taken,
) -> R {
  place = Place()
  var pauses = Backoff(max_attempts: Int.max_value(), first_delay: 10ms, max_delay: 2s)
  loop {
    if not place.wait_for(kind, turns) { fail busy() }
    return db.transaction(tx => write(edit tx)) catch Taken(taken) {
      // It keeps just that turn, so that others who need it stay in the queue.
      if not place.wait_for(:behind_other_copy, [taken.turn]) { fail busy() }
      written = after_other_copy(taken.turn, write) catch Taken(_) { continue }
      written else {
        if not pauses.wait() { fail busy() }
        continue
      }
    }
  }
}

// Runs `write` as soon as it has the turn's lock. Returns none at once if too many are waiting so.
fn after_other_copy<R: Owned>(turn: Turn, write: fn(edit Tx) -> R fails error.Error | Taken) -> R? {
  slots.try_run(database_waits, "", () => db.transaction(tx => {
    access.wait_for_lock(edit tx, turn)
    write(edit tx)
  }))
}

pub fn busy() -> error.Error { error.new(503, code: "busy") }
