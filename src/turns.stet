// Runs a write in its turn. A transaction that waits for a lock keeps its connection, and enough of
// those would leave none for other callers, so a write waits before its transaction begins.
import error
import server/db { Tx }
import server/http
import ./turn_queue { Kind, Place, Turn }

// The options of a route whose writes may wait behind claims, each of which has two minutes.
pub const may_wait = http.Options { time_limit: 5m }

// Runs `write` as one transaction, once no other write of this copy's has any of the `turns`.
pub fn transaction<R: Owned>(
  kind: Kind,
  turns: [Turn],
  write: fn(edit Tx) -> R fails error.Error,
) -> R {
  place = Place()
  if not place.wait_for(kind, turns) { fail busy() }
  db.transaction(tx => write(edit tx))
}

pub fn busy() -> error.Error { error.new(503, code: "busy") }
