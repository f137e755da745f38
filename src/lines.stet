// The lines of a claim, as a distributor sends them and as they're answered.
import format
import json { Json }
import sql { Row }
import time { Date }
import ./rejections { Reason, Rejection }
import ./values { Code, Money, Price, Quantity, Units }

pub type Line = resale(ResaleLine) | customer_return(ReturnLine)

pub Line is Json {
  tag = :member("type")
  customer_return as "return"
}

// `reference` names one line of the distributor's invoice to its customer.
pub data ResaleLine is Json, Row {
  reference: Code,
  customer: Code,
  sku: Code,
  quantity: Quantity,
  sold_on: Date,
}

// `resale` is the reference of the line that sold these units.
pub data ReturnLine is Json { reference: Code, resale: Code, quantity: Quantity, returned_on: Date }

pub fn day_of(line: Line) -> Date {
  claim if line is :resale(sale) { result == sale.sold_on }
  claim if line is :customer_return(back) { result == back.returned_on }

  match line {
    :resale(sale) => sale.sold_on
    :customer_return(back) => back.returned_on
  }
}

spec fn waits_for(line: Line, other: Line) -> Bool {
  line is :customer_return(back)
    and other is :resale(sale)
    and back.resale == sale.reference
    and back.returned_on == sale.sold_on
}

// Returns the lines' positions, in the order to settle them. That's by date, since fewer purchases
// can support an earlier sale. Within a day it's as they were sent, except that a return waits for
// its own resale.
pub fn settling_order(lines: [Line]) -> List<Int> {
  // Each line is settled once.
  claim result.size == lines.size and every at in result { 0 <= at < lines.size }
  claim every later in 0..result.size {
    every turn in 0..later { result[turn] != result[later] }
  }

  claim every later in 0..result.size {
    every turn in 0..later {
      day_of(lines[result[turn]]) <= day_of(lines[result[later]])
        and not waits_for(lines[result[turn]], lines[result[later]])
    }
  }

  // A line overtakes another of its day only if that one's resale hadn't yet been sent.
  claim every later in 0..result.size {
    every turn in 0..later {
      if result[turn] > result[later]
          and day_of(lines[result[turn]]) == day_of(lines[result[later]]) {
        any at in result[turn]..lines.size { waits_for(lines[result[later]], lines[at]) }
      }
    }
  }

  places = places_in_day(lines)
  List
    .filled_by(lines.size, at => Int(at))
    .sorted_by(at => (day_of(lines[at]), places[at], lines[at] is :customer_return(_)))
}

// Returns each line's own position, or for a return that was sent before its resale, that one's.
fn places_in_day(lines: [Line]) -> List<Int> {
  claim result.size == lines.size
  claim every at in 0..lines.size {
    result[at] == at or (at < result[at] < lines.size and waits_for(lines[at], lines[result[at]]))
  }

  claim every at in 0..lines.size {
    every other in 0..lines.size {
      if waits_for(lines[at], lines[other]) { result[at] >= other }
    }
  }

  var resales = Map<(Text, Date), Int>()
  for at, line in lines {
    invariant every key, found in resales {
      0 <= found < at
        and lines[found] is :resale(sale)
        and sale.reference == key.0
        and sale.sold_on == key.1
    }

    invariant every other in 0..at {
      if lines[other] is :resale(sale) {
        resales.get((sale.reference, sale.sold_on)) is some(found) and found >= other
      }
    }

    if line is :resale(sale) { resales.put((sale.reference, sale.sold_on), at) }
  }

  List.filled_by(lines.size, at => match lines[at] {
    :resale(_) => Int(at)
    :customer_return(back) => max(Int(at), resales.get((back.resale, back.returned_on)) else 0)
  })
}

// What a unit's credit was worked out from.
pub data Basis is Json, Row {
  approval: Text,
  purchase: Text,
  paid: Price,
  price_cuts: Price,
  approved_price: Price,
}

pub data Part is Json { quantity: Quantity, basis: format.Flat<Basis>, unit_credit: Price }

data Explained is Json { quantity: Quantity, reason: Reason, explanation: Text }

pub type Outcome {
  reference: Text,
  accepted: Units,
  pub readonly credit: Money,
  pub readonly matches: List<Part>,
  rejections: List<Explained>,
}

pub Outcome is Json { is_saved = true }

pub fn Outcome.new(
  reference: Str,
  accepted: Units,
  credit: Money,
  take matches: List<Part>,
  rejected: [Rejection],
) -> Outcome {
  rejections = rejected.map(each => Explained {
    quantity: each.quantity,
    reason: each.reason,
    explanation: each.reason.explanation,
  })

  Outcome { reference, accepted, credit, matches, rejections }
}

// Returns the outcome of a line whose units are all rejected for one reason.
pub fn Line.rejected_as(self, reason: Reason) -> Outcome {
  (reference, quantity) = match self {
    :resale(sale) => (sale.reference, sale.quantity)
    :customer_return(back) => (back.reference, back.quantity)
  }

  Outcome(reference, 0, 0, [], [Rejection { quantity, reason }])
}
