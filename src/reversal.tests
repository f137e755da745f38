const matches: List<Earned> = [
  Earned { live: 2, unit_credit: 1.25 },
  Earned { live: 4, unit_credit: 3 },
]

test "each returned unit gives back its own credit, and not an average" {
  expect take_back(3, 6, matches) == Reversal { accepted: 3, undone: [2, 1], amount: 5.50 }
}

test "units that were never matched come back first" {
  expect take_back(4, 10, matches) == Reversal { accepted: 4, undone: [0, 0], amount: 0 }
  expect take_back(5, 10, matches) == Reversal { accepted: 5, undone: [1, 0], amount: 1.25 }
}

test "no more can come back than the customer has" {
  expect take_back(9, 7, matches) == Reversal { accepted: 7, undone: [2, 4], amount: 14.50 }
  expect take_back(1, 0, []) == Reversal { accepted: 0, undone: [], amount: 0 }
}
