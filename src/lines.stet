// The lines of a claim, as a distributor sends them and as they're answered.
import format
import json { Json }
import sql { Row }
import time { Date }
import ./rejections { Reason, Rejection }
import ./values { Code, Money, Price, Quantity, Units }

pub type Line = resale(ResaleLine) | customer_return(ReturnLine)

pub Line is Json {
  tag = :member("type")
  customer_return as "return"
}

// `reference` names one line of the distributor's invoice to its customer.
pub data ResaleLine is Json, Row {
  reference: Code,
  customer: Code,
  sku: Code,
  quantity: Quantity,
  sold_on: Date,
}

// `resale` is the reference of the line that sold these units.
pub data ReturnLine is Json { reference: Code, resale: Code, quantity: Quantity, returned_on: Date }

// Returns the lines' positions, in the order to settle them. That's by date, since fewer purchases
// can support an earlier sale. Within a day it's as they were sent, except that a return waits for
// a resale in the same claim.
pub fn settling_order(lines: [Line]) -> List<Int> {
  var resales = Set<Text>()
  for line in lines {
    if line is :resale(sale) { resales.add(sale.reference) }
  }

  List.filled_by(lines.size, at => Int(at)).sorted_by(at => match lines[at] {
    :resale(sale) => (sale.sold_on, false)
    :customer_return(back) => (back.returned_on, resales.has(back.resale))
  })
}

// What a unit's credit was worked out from.
pub data Basis is Json, Row {
  approval: Text,
  purchase: Text,
  paid: Price,
  price_cuts: Price,
  approved_price: Price,
}

pub data Part is Json { quantity: Quantity, basis: format.Flat<Basis>, unit_credit: Price }

data Explained is Json { quantity: Quantity, reason: Reason, explanation: Text }

pub type Outcome {
  reference: Text,
  accepted: Units,
  pub readonly credit: Money,
  matches: List<Part>,
  rejections: List<Explained>,
}

pub Outcome is Json { is_saved = true }

pub fn Outcome.new(
  reference: Str,
  accepted: Units,
  credit: Money,
  take matches: List<Part>,
  rejected: [Rejection],
) -> Outcome {
  rejections = rejected.map(each => Explained {
    quantity: each.quantity,
    reason: each.reason,
    explanation: each.reason.explanation,
  })

  Outcome { reference, accepted, credit, matches, rejections }
}

pub fn Outcome.rejected(reference: Str, quantity: Quantity, reason: Reason) -> Outcome {
  Outcome(reference, 0, 0, [], [Rejection { quantity, reason }])
}
