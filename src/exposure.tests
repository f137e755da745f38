expect worst_case(5, 7, []) == 0
expect worst_case(5, 7, [Supply { cost: 6, units: 9 }]) == 0
expect worst_case(5, 7, [Supply { cost: 8, units: 9 }, Supply { cost: 12, units: 2 }]) == 13

test "the worst case is what the dearest units would earn, counted one by one" (
  remaining: u8,
  price: Price,
  stock: List<(Price, u8)>,
) {
  credits = stock.flat_map(((cost, units)) => List.filled(units, max(cost.units - price.units, 0)))
  expected = credits.sorted().last_items(remaining).sum()
  supplies = stock.map(((cost, units)) => Supply { cost, units })
  expect worst_case(remaining, price, supplies).units == expected
}
