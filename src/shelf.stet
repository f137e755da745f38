// Decides how much of each purchase the stock reports leave for a resale.
import sql { Row }
import time { Date }
import ./values { Units }

// What a report says of one product. `balance` is its `on_hand`, plus the matched units that were
// out with customers and have come back, less the live claims on its stock for later resales.
pub data Count is Row { counted_on: Date, balance: Int }

// A purchase, and its units that support no live claim.
pub data Bought is Row { id: Int, purchased_on: Date, unclaimed: Units }

// One distributor's counts and purchases of one product, oldest first. `positions` finds a purchase
// by its id.
pub type Shelf { counts: List<Count>, purchases: List<Bought>, positions: Map<Int, Size> }
  claim every later in 0..@counts.size {
    every at in 0..later { @counts[at].counted_on <= @counts[later].counted_on }
  }

  claim every later in 0..@purchases.size {
    every at in 0..later {
      @purchases[at].purchased_on <= @purchases[later].purchased_on
    }
  }

pub fn Shelf.new(counts: [Count], purchases: [Bought]) -> Shelf {
  in_order = purchases.sorted_by(bought => (bought.purchased_on, bought.id))
  var positions = Map<Int, Size>()
  for at, bought in in_order { positions.put(bought.id, at) }
  Shelf { counts: counts.sorted_by(count => count.counted_on), purchases: in_order, positions }
}

spec fn Shelf.day_of(self, purchase_id: Int) -> Date {
  @purchases[@positions[purchase_id]].purchased_on
}

// The units of a match that a count's balance loses for as long as they're live.
spec fn charged(count: Count, purchased_on: Date, sold_on: Date, units: Int) -> Int {
  if purchased_on <= count.counted_on and sold_on > count.counted_on { units } else { 0 }
}

pub fn Shelf.add_match(edit self, purchase_id: Int, sold_on: Date, quantity: Units) {
  spec purchased_on = (old self).day_of(purchase_id)
  claim every at, count in old @counts {
    @counts[at].balance == count.balance - charged(count, purchased_on, sold_on, quantity)
  }

  @change(purchase_id, sold_on, -quantity)
}

pub fn Shelf.add_reversal(edit self, purchase_id: Int, returned_on: Date, quantity: Units) {
  // Whenever the resale was, its claim is undone, and each count gains the units that were out with
  // the customer on its day.
  spec purchased_on = (old self).day_of(purchase_id)
  claim every sold_on: Date {
    every at, count in old @counts {
      if purchased_on <= sold_on <= returned_on {
        @counts[at].balance
          == count.balance
            + charged(count, purchased_on, sold_on, quantity)
            + if sold_on <= count.counted_on < returned_on { quantity } else { 0 }
      }
    }
  }

  @change(purchase_id, returned_on, quantity)
}

fn Shelf.change(edit self, purchase_id: Int, day: Date, units: Int) {
  at = @positions.get(purchase_id) else panic("a shelf has all of its product's purchases")
  @purchases[at].unclaimed += units
  purchased_on = @purchases[at].purchased_on
  for edit count in @counts {
    if purchased_on <= count.counted_on < day { count.balance += units }
  }
}

// The units still held are the newest, so one purchase marks where the shares end. It's at position
// `at`, and has only `share` of its unclaimed units. `kept_back` counts all the unclaimed units
// that are in no share. shares.stet applies it to the lots.
pub data Cutoff { at: Size, purchase: Bought, share: Units, kept_back: Size }

spec fn unclaimed_by(day: Date, purchases: [Bought]) -> Int {
  purchases.sum(bought => if bought.purchased_on <= day { bought.unclaimed } else { 0 })
}

// The shares of the purchases that were made by a day.
spec fn shares_by(day: Date, purchases: [Bought], cutoff: Cutoff?) -> Int {
  end = cutoff else return unclaimed_by(day, purchases)
  unclaimed_by(day, purchases.last_items(max(purchases.size - end.at - 1, 0)))
    + if end.purchase.purchased_on <= day { end.share } else { 0 }
}

// What's left of a count's allowance once some purchases have had all of their units.
spec fn left_after(count: Count, purchases: [Bought]) -> Int {
  max(count.balance, 0) - unclaimed_by(count.counted_on, purchases)
}

// Whether `room` is the least that's left of the counts, from `first` on, that limit a resale.
spec fn is_least_left(
  room: Int?,
  sold_on: Date,
  counts: [Count],
  first: Size,
  newer: [Bought],
) -> Bool {
  least = room else return every at in first..counts.size { counts[at].counted_on >= sold_on }
  least >= 0
    and every at in first..counts.size {
      if counts[at].counted_on < sold_on { least <= left_after(counts[at], newer) }
    }
    and any at in first..counts.size {
      counts[at].counted_on < sold_on and least == left_after(counts[at], newer)
    }
}

// Returns where the shares end for a resale on that day, or none if the reports keep nothing back.
pub fn Shelf.cutoff(self, sold_on: Date) -> Cutoff? {
  // The resale is never offered more of the purchases that a report counted than it allows.
  claim every count in @counts {
    if count.counted_on < sold_on {
      shares_by(count.counted_on, @purchases, result) <= max(count.balance, 0)
    }
  }

  // Units are kept from it only by an earlier report that counted them, and that has no room left.
  claim if result is some(end) {
    any count in @counts {
      end.purchase.purchased_on <= count.counted_on < sold_on
        and shares_by(count.counted_on, @purchases, result) == max(count.balance, 0)
    }
  }

  claim if result is some(end) {
    end.at < @purchases.size
      and end.purchase == @purchases[end.at]
      and end.share < end.purchase.unclaimed
      and end.kept_back + end.share == @purchases[..end.at + 1].sum(bought => bought.unclaimed)
  }

  // A report limits every purchase before its day, so only the least that any has left matters.
  var room: Int? = none, unseen = @counts.size
  for at, bought in reverse @purchases {
    invariant is_least_left(room, sold_on, @counts, unseen, @purchases[at..])

    while unseen > 0 and @counts[unseen - 1].counted_on >= bought.purchased_on {
      invariant every earlier in 0..unseen {
        unclaimed_by(@counts[earlier].counted_on, @purchases[at + 1..]) == 0
      }

      invariant every seen in unseen..@counts.size {
        bought.purchased_on <= @counts[seen].counted_on
      }

      invariant is_least_left(room, sold_on, @counts, unseen, @purchases[at + 1..])

      unseen -= 1
      count = @counts[unseen]
      allowance = max(count.balance, 0)
      if count.counted_on < sold_on { room = min(room else allowance, allowance) }
    }

    left = room else continue
    if left < bought.unclaimed {
      kept_back = @purchases[..at + 1].sum(each => each.unclaimed) - left
      return Cutoff { at, purchase: bought, share: left, kept_back }
    }

    room = left - bought.unclaimed
  }

  none
}
