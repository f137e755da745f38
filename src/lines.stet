// The lines of a claim, as a distributor sends them and as they're answered.
import format
import json { Json }
import sql { Row }
import time { Date }
import ./rejections { Reason, Rejection }
import ./values { Code, Money, Price, Quantity, Units }

pub type Line = resale(ResaleLine)
pub Line is Json { tag = :member("type") }

// `reference` names one line of the distributor's invoice to its customer.
pub data ResaleLine is Json, Row {
  reference: Code,
  customer: Code,
  sku: Code,
  quantity: Quantity,
  sold_on: Date,
}

pub fn Line.day(self) -> Date {
  match self {
    :resale(sale) => sale.sold_on
  }
}

// Returns the lines' positions, in the order to settle them. An earlier sale goes first, since
// fewer purchases can support it.
pub fn settling_order(lines: [Line]) -> List<Int> {
  List.filled_by(lines.size, at => Int(at)).sorted_by(at => lines[at].day())
}

// How one unit's credit was worked out.
pub data Basis is Json, Row {
  approval: Text,
  purchase: Text,
  paid: Price,
  price_cuts: Price,
  approved_price: Price,
  unit_credit: Price,
}

pub data Part is Json { quantity: Quantity, basis: format.Flat<Basis> }

data Explained is Json { quantity: Quantity, reason: Reason, explanation: Text }

pub type Outcome {
  reference: Text,
  accepted: Units,
  pub readonly credit: Money,
  matches: List<Part>,
  rejections: List<Explained>,
}

pub Outcome is Json { is_saved = true }

pub fn Outcome.new(
  reference: Str,
  accepted: Units,
  credit: Money,
  take matches: List<Part>,
  rejected: [Rejection],
) -> Outcome {
  rejections = rejected.map(each => Explained {
    quantity: each.quantity,
    reason: each.reason,
    explanation: each.reason.explanation,
  })

  Outcome { reference, accepted, credit, matches, rejections }
}

pub fn Outcome.rejected(reference: Str, quantity: Quantity, reason: Reason) -> Outcome {
  Outcome(reference, 0, 0, [], [Rejection { quantity, reason }])
}
