import ./samples { lot, march, offer }

fn reasons(
  tally: Tally,
  day: Int,
  offers: [Offer],
  lots: [Lot],
  kept_back: Size = 0,
) -> List<(Int, Reason)> {
  judge(tally, march(day), offers, lots, kept_back).rejections
    .map(each => (Int(each.quantity), each.reason))
}

const ten = Tally { sold: 10 }

expect reasons(ten, 15, [offer(7, 10)], [lot(1, 10, 10)]) == []
expect reasons(ten, 15, [], [lot(1, 10, 10)]) == [(10, :no_approval)]
expect reasons(ten, 21, [offer(7, 10)], [lot(1, 10, 10)]) == [(10, :outside_dates)]
expect reasons(ten, 15, [offer(7, 10)], [lot(16, 10, 10)]) == [(10, :no_purchase)]

test "a line that's short of both its limit and its purchases gets both reasons" {
  expect reasons(ten, 15, [offer(7, 8)], [lot(1, 10, 5)])
    == [(2, :limit_reached), (3, :no_purchase)]
  expect reasons(ten, 15, [offer(7, 5)], [lot(1, 10, 8)]) == [(5, :limit_reached)]
}

test "stock reports are blamed only for units that they kept back, and that had approval" {
  expect reasons(ten, 15, [offer(7, 8)], [lot(1, 10, 5)], kept_back: 2)
    == [(2, :limit_reached), (2, :not_in_stock), (1, :no_purchase)]
  expect reasons(ten, 15, [offer(7, 8)], [lot(1, 10, 5)], kept_back: 99)
    == [(2, :limit_reached), (3, :not_in_stock)]
}

test "a closed approval is the reason only if no open one covers the day" {
  closed = Offer { ..offer(7, 10), is_closed: true }
  expect reasons(ten, 15, [closed], [lot(1, 10, 10)]) == [(10, :approval_closed)]
  expect reasons(ten, 15, [closed, offer(8, 0)], [lot(1, 10, 10)]) == [(10, :limit_reached)]
}

test "a resale that's sent again earns only for the units that were rejected" {
  tally = Tally { sold: 10, returned: 1, live: 6 }
  (offers, lots) = ([offer(7, 99)], [lot(1, 10, 99)])
  expect judge(tally, march(15), offers, lots).matches.map(found => found.quantity) == [3]
  expect reasons(tally, 15, offers, lots) == [(6, :already_credited), (1, :returned)]
}

test "any resale can be judged" (
  tally: Tally,
  sold_on: Date,
  offers: List<Offer>,
  lots: List<Lot>,
  kept_back: Size,
) {
  verdict = judge(tally, sold_on, offers, lots, kept_back)
  expect verdict.rejections.all(each => each.quantity <= tally.sold)
}
