// Where this copy's writes wait for their turns. A write gets all that it needs at once, and has
// none of them while it waits behind a claim, so it never passes that wait on to other callers.
import tasks { Notify }

// Writes that have a distributor or an approval in common go one at a time.
pub type Turn = distributor(Int) | approval(Int)

// A claim may keep its turns for minutes. The manufacturer's writes take a few statements, unless
// they're waiting for a lock that another copy of the server has.
pub type Kind = brief | claim | behind_other_copy

// This is half of the database's connections, unless SQL_POOL is set.
const max_claims_at_once = 8

data Write { kind: Kind, turns: List<Turn>, is_running: Bool = false }

spec fn overlap(a: Write, b: Write) -> Bool {
  any turn in a.turns { b.turns.has(turn) }
}

spec fn is_held(turn: Turn, writes: [Write], briefly: Bool) -> Bool {
  any write in writes {
    write.is_running and (write.kind == :brief) == briefly and write.turns.has(turn)
  }
}

spec fn is_behind_claim(write: Write, writes: [Write]) -> Bool {
  not write.is_running and any other in writes {
    other.is_running and other.kind != :brief and overlap(write, other)
  }
}

// The write at `at` has no turn in common with another that's running or starting.
spec fn is_alone(at: Int, writes: [Write], starting: [Size]) -> Bool {
  every other in 0..writes.size {
    if writes[other].is_running or other != at and starting.has(other) {
      not overlap(writes[at], writes[other])
    }
  }
}

spec fn claims_ahead(at: Int, writes: [Write]) -> Int {
  writes.count(other => other.kind == :claim and other.is_running) + writes[..at].count(
    other => other.kind == :claim and not other.is_running and not is_behind_claim(other, writes)
  )
}

// These are the only reasons for which a write may be passed over.
spec fn has_to_wait(at: Int, writes: [Write]) -> Bool {
  any other in 0..writes.size {
    (writes[other].is_running or other < at)
      and overlap(writes[at], writes[other])
      and not is_behind_claim(writes[other], writes)
  } or writes[at].kind == :claim and claims_ahead(at, writes) >= 8
}

// Returns the positions of the waiting writes that can start. `writes` is in order of arrival.
fn ready(writes: [Write]) -> List<Size> {
  // Nothing starts on a turn that's in use, or that another write starts on.
  claim every at in result { at < writes.size and is_alone(at, writes, result) }

  // Writes that are waiting behind a claim hold nobody up, however many there are.
  claim every at in 0..writes.size {
    writes[at].is_running or result.has(at) or has_to_wait(at, writes)
  }

  var in_use = Set<Turn>(), spoken_for = Set<Turn>(), claims = 0
  for done, write in writes {
    invariant every turn: Turn {
      in_use.has(turn) == is_held(turn, writes[..done], true)
        and spoken_for.has(turn) == is_held(turn, writes[..done], false)
    }

    invariant claims == writes[..done].count(other => other.kind == :claim and other.is_running)

    if not write.is_running { continue }
    if write.kind is :brief { in_use.extend(write.turns) } else { spoken_for.extend(write.turns) }
    if write.kind is :claim { claims += 1 }
  }

  var starting = List<Size>()
  for at, write in writes {
    invariant every turn: Turn {
      if is_held(turn, writes, false) { spoken_for.has(turn) }
    }

    invariant every turn in spoken_for {
      any other in 0..writes.size {
        (writes[other].is_running or other < at)
          and writes[other].turns.has(turn)
          and not is_behind_claim(writes[other], writes)
      }
    }

    invariant every started in starting {
      started < at and every turn in writes[started].turns { spoken_for.has(turn) }
    }

    invariant every started in starting { is_alone(started, writes, starting) }
    invariant claims <= claims_ahead(at, writes)
    invariant every done in 0..at {
      writes[done].is_running or starting.has(done) or has_to_wait(done, writes)
    }

    if write.is_running or write.turns.any(turn => spoken_for.has(turn)) { continue }
    if write.kind is :claim {
      if claims >= max_claims_at_once { continue }
      claims += 1
    }

    // It's next for all of its turns. If a brief write has one of them, the others are kept for
    // that moment, or a stream of such writes would cost a claim its place.
    spoken_for.extend(write.turns)
    if not write.turns.any(turn => in_use.has(turn)) { starting.push(at) }
  }

  starting
}

// Each write has the ticket at its own position, and is woken by it.
pub type Queue { tickets: List<Notify> = [], writes: List<Write> = [] }
  where tickets.size == writes.size

pub fn Queue.new() -> Queue { Queue {} }

pub locked port Turns = Queue { ask, is_running, leave }

fn Queue.ask(edit self, ticket: Notify, take write: Write) {
  if @tickets.find(ticket) is some(at) {
    @writes[at] = write
  } else {
    @tickets.push(ticket)
    @writes.push(write)
  }

  @start_ready()
}

fn Queue.is_running(self, ticket: Notify) -> Bool {
  @tickets.find(ticket) is some(at) and @writes[at].is_running
}

fn Queue.leave(edit self, ticket: Notify) {
  at = @tickets.find(ticket) else return
  _ = (@tickets.remove(at), @writes.remove(at))
  @start_ready()
}

fn Queue.start_ready(edit self) {
  for at in ready(@writes) {
    @writes[at].is_running = true
    @tickets[at].wake_all()
  }
}

// A write's place in the queue, which it gives up however its request ends.
pub unique type Place { ticket: Notify } cleanup Turns.leave(ticket)

pub fn Place.new() -> Place { Place { ticket: Notify.new() } }

// Gives up any turns that it had, but not its place, and waits for these. Returns false if the
// request's time runs out first.
pub fn Place.wait_for(self, kind: Kind, turns: [Turn]) -> Bool {
  Turns.ask(@ticket, Write { kind, turns: copy turns })
  @ticket.wait_until(() => Turns.is_running(@ticket))
}
