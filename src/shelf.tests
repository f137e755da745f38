import ./samples { march }

// Each count has its day and its balance, and each purchase has its day and its unclaimed units.
fn shelf_of(counts: [(Int, Int)], purchases: [(Int, Int)]) -> Shelf {
  Shelf(
    counts.map(((day, balance)) => Count { counted_on: march(day), balance }),
    List.filled_by(purchases.size, id => Bought {
      id,
      purchased_on: march(purchases[id].0),
      unclaimed: purchases[id].1,
    }),
  )
}

// Returns each purchase's share, oldest first.
fn Shelf.shares(self, day: Int) -> List<Int> {
  end = @cutoff(march(day)) else return @purchases.map(bought => Int(bought.unclaimed))
  List.filled(end.at, 0)
    + [Int(end.share)]
    + @purchases[end.at + 1..].map(bought => Int(bought.unclaimed))
}

fn three(counts: [(Int, Int)]) -> Shelf { shelf_of(counts, [(5, 100), (10, 100), (20, 100)]) }

expect three([]).shares(25) == [100, 100, 100]
expect three([(15, 120)]).shares(25) == [20, 100, 100]
expect three([(15, 200)]).cutoff(march(25)) is none
expect three([(15, each(0, -7))]).shares(25) == [0, 0, 100]
expect three([(15, 30)]).cutoff(march(25))?.kept_back == 170
expect shelf_of([(15, 0)], []).cutoff(march(25)) is none

test "a report counts a purchase on its day, and doesn't limit a resale on its day" {
  expect three([(10, 30)]).shares(11) == [0, 30, 100]
  expect three([(10, 30)]).shares(10) == [100, 100, 100]
}

test "a higher count doesn't undo a lower one" {
  expect three([(22, 250), (15, 50)]).shares(25) == [0, 50, 100]
  expect three([(15, 50), (15, 120)]).shares(25) == [0, 50, 100]
}

type Day = Int where 1 <= it <= 8

test "going backwards, each purchase gets what fits every allowance that limits it" (
  reports: List<(Day, i8)>,
  bought: List<(Day, u8)>,
  sold_on: Day,
) {
  counts = reports.map(((day, balance)) => (Int(day), Int(balance)))
  purchases = bought.map(((day, units)) => (Int(day), Int(units) / 8))
  var left = counts.map(count => max(count.1, 0)), expected = List<Int>()
  for (day, units) in purchases.sorted_by(each => each.0).reversed() {
    limits = List.filled_by(counts.size, at => Int(at)).filter(at => day <= counts[at].0 < sold_on)
    share = min(units, limits.map(at => left[at]).min() else units)
    for at in limits { left[at] -= share }
    expected.insert(0, share)
  }

  expect shelf_of(counts, purchases).shares(sold_on) == expected
}
