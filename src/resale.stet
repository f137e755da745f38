// What a resale earns when it's sent, whether or not that's for the first time.
import time { Date }
import ./matching { Lot, Match, Offer }
import ./rejections { Reason, Rejection }
import ./values { Quantity, Units }

// Of the units that were `sold`, those that are `live` were matched and haven't come back. The ones
// that are neither live nor returned were rejected, and may be claimed again.
pub data Tally { sold: Quantity, returned: Units = 0, live: Units = 0 }
  where returned + live <= sold

fn Tally.open(self) -> Units { @sold - @returned - @live }

// Returns how many of the resale's open units the offers have room for.
pub fn approved_units(tally: Tally, sold_on: Date, offers: [Offer]) -> Units {
  min(tally.open(), offers.sum(offer => offer.room_on(sold_on)))
}

pub data Verdict { matches: List<Match>, rejections: List<Rejection> }

pub fn judge(tally: Tally, sold_on: Date, offers: [Offer], lots: [Lot]) -> Verdict {
  // Every unit that's neither credited nor returned gets its chance, under the rules of matching.
  claim result.matches
    == matching.match_units(tally.sold - tally.returned - tally.live, sold_on, offers, lots)

  // Sending a resale again never credits a unit that's already credited, or that has come back.
  claim result.matches.sum(found => found.quantity) + tally.live + tally.returned <= tally.sold

  // Each unit is either matched or rejected with a reason.
  claim result.matches.sum(found => found.quantity)
      + result.rejections.sum(rejection => rejection.quantity)
    == tally.sold

  approved = approved_units(tally, sold_on, offers)
  matches = matching.match_units(tally.open(), sold_on, offers, lots)
  matched = matches.sum(found => found.quantity)
  Verdict {
    matches,
    rejections: rejections.of(tally.live, :already_credited)
      + rejections.of(tally.returned, :returned)
      + rejections.of(tally.open() - approved, why_unapproved(offers, sold_on))
      + rejections.of(approved - matched, :no_purchase),
  }
}

// Gives the reason of whichever offer came closest to covering the sale.
fn why_unapproved(offers: [Offer], sold_on: Date) -> Reason {
  if offers.is_empty() { return :no_approval }
  if not offers.any(offer => offer.covers(sold_on)) { return :outside_dates }
  if offers.any(offer => offer.covers(sold_on) and not offer.is_closed) { return :limit_reached }
  :approval_closed
}
