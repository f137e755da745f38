import ./samples { march }
import ./shelf { Bought }

fn cutoff(id: Int, share: Units) -> Cutoff {
  purchase = Bought { id, purchased_on: march(5), unclaimed: 100 }
  Cutoff { at: 0, purchase, share, kept_back: 100 - share }
}

expect start_of(cutoff(7, 1)) == Start { purchased_on: march(5), purchase_id: 7 }
expect start_of(cutoff(7, 0)) == Start { purchased_on: march(5), purchase_id: 8 }

test "each cutoff's purchase gives its share to those who draw first, and others give everything" {
  var shares = Shares([cutoff(7, 30), cutoff(9, 5)])
  for (id, unclaimed, drawn) in [(7, 20, 20), (8, 99, 99), (9, 20, 5), (7, 20, 10), (7, 20, 0)] {
    expect shares.draw(id, unclaimed) == drawn
  }
}
