// What a resale earns when it's sent, whether or not that's for the first time.
import time { Date }
import ./matching { Lot, Match, Offer }
import ./rejections { Reason, Rejection }
import ./values { Quantity, Units }

// Of the units that were `sold`, those that are `live` were matched and haven't come back. The ones
// that are neither live nor returned were rejected, and may be claimed again.
pub data Tally { sold: Quantity, returned: Units = 0, live: Units = 0 }
  where returned + live <= sold

pub data Verdict { matches: List<Match>, rejections: List<Rejection> }

pub fn judge(tally: Tally, sold_on: Date, offers: [Offer], lots: [Lot]) -> Verdict {
  // Sending a resale again never credits a unit that's already credited, or that has come back.
  claim result.matches.sum(found => found.quantity) + tally.live + tally.returned <= tally.sold

  // Each unit is either matched or rejected with a reason.
  claim result.matches.sum(found => found.quantity)
      + result.rejections.sum(rejection => rejection.quantity)
    == tally.sold

  open = tally.sold - tally.returned - tally.live
  matches = matching.match_units(open, sold_on, offers, lots)
  short = open - matches.sum(found => found.quantity)
  unapproved = max(open - offers.sum(offer => offer.room_on(sold_on)), 0)
  Verdict {
    matches,
    rejections: rejections.of(tally.live, :already_credited)
      + rejections.of(tally.returned, :returned)
      + rejections.of(unapproved, why_unapproved(offers, sold_on))
      + rejections.of(short - unapproved, :no_purchase),
  }
}

// Gives the reason of whichever offer came closest to covering the sale.
fn why_unapproved(offers: [Offer], sold_on: Date) -> Reason {
  if offers.is_empty() { return :no_approval }
  if not offers.any(offer => offer.covers(sold_on)) { return :outside_dates }
  if offers.any(offer => offer.covers(sold_on) and not offer.is_closed) { return :limit_reached }
  :approval_closed
}
