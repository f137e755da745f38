// Why some of a line's units weren't accepted.
import json { Json }
import ./values { Quantity, Units }

pub table Reason       | explanation: Str {
  future_date          | "The line is dated in the future."
  differs_from_earlier | "A resale with this reference was already matched or returned, and had other details."
  already_credited     | "These units were accepted when this resale was sent before."
  returned             | "The customer has returned these units."
  no_approval          | "You have no approval for this customer and product."
  outside_dates        | "No approval for this customer and product covers the day of the sale."
  approval_closed      | "The approval has been closed to further claims."
  limit_reached        | "The approval's quantity limit, which all of its distributors share, is used up."
  not_in_stock         | "By your stock reports, your unclaimed units of this product were gone before the day of the sale."
  no_purchase          | "You have no unclaimed units of this product that were bought by the day of the sale."
  unknown_resale       | "You haven't sent a resale with that reference."
  before_resale        | "The return is dated before its resale."
  more_than_sold       | "That's more than the customer still has from the resale."
  repeated_return      | "A return with this reference was already accepted."
}

pub Reason is Json

pub data Rejection is Json { quantity: Quantity, reason: Reason }

// Returns one rejection, or none if there are no units to reject.
pub fn of(quantity: Units, reason: Reason) -> List<Rejection> {
  claim result.sum(rejection => rejection.quantity) == quantity

  if quantity == 0 { [] } else { [Rejection { quantity, reason }] }
}
