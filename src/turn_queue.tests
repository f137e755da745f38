const acme = Turn.distributor(1)
const bolt = Turn.distributor(2)
const shared = Turn.approval(1)

fn waiting(kind: Kind, turns: [Turn]) -> Write { Write { kind, turns: copy turns } }

fn running(kind: Kind, turns: [Turn]) -> Write {
  Write { ..waiting(kind, turns), is_running: true }
}

test "the first to arrive goes first" {
  expect ready([waiting(:claim, [bolt, shared]), waiting(:claim, [acme, shared])]) == [0]
  expect ready([waiting(:brief, [acme]), waiting(:brief, [acme]), waiting(:brief, [bolt])])
    == [0, 2]
}

test "a claim keeps its place while a brief write ends, and steps aside for a claim" {
  behind = [waiting(:claim, [bolt, shared]), waiting(:brief, [shared])]
  expect ready([running(:brief, [bolt])] + behind) == []
  expect ready([running(:claim, [bolt])] + behind) == [2]
  expect ready([running(:brief, [bolt]), waiting(:brief, [bolt])] + behind) == [3]
}

test "a ninth claim waits, and doesn't keep billing waiting" {
  claims = List.filled_by(9, at => waiting(:claim, [Turn.distributor(at)]))
  expect ready(claims + [waiting(:brief, [Turn.distributor(8)])]) == [0, 1, 2, 3, 4, 5, 6, 7, 9]
}

test "a write that ends, or runs out of time, lets the next one start" with Turns = Queue() {
  began = Clock.monotonic()
  started_after = tasks.map([10s, 1s, 1h], limit => tasks.limit_waits(limit, () => {
    place = Place()
    if not place.wait_for(:claim, [acme]) { return none }
    waited = Clock.monotonic() - began
    _ = tasks.sleep(5s)
    some(waited.seconds())
  }))

  expect started_after == [0, none, 5]
}
