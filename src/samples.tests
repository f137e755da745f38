// Values for the tests of the rules.
import time { Date }
import ./matching { Lot, Offer }
import ./values { Price, Units }

pub fn march(day: Int) -> Date { Date.of(2027, 3, day) else panic("that's a day in March") }

// It runs from the 10th to the 20th.
pub fn offer(price: Price, remaining: Units) -> Offer {
  Offer { id: 1, price, starts_on: march(10), ends_on: march(20), is_closed: false, remaining }
}

pub fn lot(day: Int, cost: Price, unclaimed: Units) -> Lot {
  Lot { id: 1, purchased_on: march(day), cost, unclaimed }
}
