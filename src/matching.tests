import ./samples { lot, march, offer }

test "a resale is split across approvals and purchases, in their order" {
  expect match_units(9, march(15), [offer(7, 4), offer(8, 9)], [lot(1, 10, 6), lot(2, 9.50, 6)])
    == [
      Match { offer_at: 0, lot_at: 0, quantity: 4, unit_credit: 3 },
      Match { offer_at: 1, lot_at: 0, quantity: 2, unit_credit: 2 },
      Match { offer_at: 1, lot_at: 1, quantity: 3, unit_credit: 1.50 },
    ]
}

test "an approval covers its first and last days, and no others" {
  expect match_units(1, march(each(10, 20)), [offer(7, 1)], [lot(1, 10, 1)]).size == 1
  expect match_units(1, march(each(9, 21)), [offer(7, 1)], [lot(1, 10, 1)]).is_empty()
}

test "a purchase on the day of the sale counts, and a later one doesn't" {
  found = match_units(5, march(15), [offer(7, 9)], [lot(16, 12, 9), lot(15, 10, 2)])
  expect found == [Match { offer_at: 0, lot_at: 1, quantity: 2, unit_credit: 3 }]
}

test "a unit that already costs no more than the approved price earns nothing" {
  found = match_units(1, march(15), [offer(7, 9)], [lot(1, each(7, 6.99, 0), 1)])
  expect found == [Match { offer_at: 0, lot_at: 0, quantity: 1, unit_credit: 0 }]
}

expect match_units(1, march(15), [], [lot(1, 10, 1)]).is_empty()
expect match_units(1, march(15), [offer(7, 1)], []).is_empty()
