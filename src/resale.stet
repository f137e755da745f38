// What a resale earns when it's sent, whether or not that's for the first time.
import time { Date }
import ./matching { Lot, Match, Offer }
import ./rejections { Reason, Rejection }
import ./values { Quantity, Units }

// Of the units that were `sold`, those that are `live` were matched and haven't come back. The ones
// that are neither live nor returned were rejected, and may be claimed again.
pub data Tally { sold: Quantity, returned: Units = 0, live: Units = 0 }
  where returned + live <= sold

fn Tally.open(self) -> Units { @sold - @returned - @live }

// Returns how many of the resale's open units the offers have room for.
pub fn approved_units(tally: Tally, sold_on: Date, offers: [Offer]) -> Units {
  min(tally.open(), offers.sum(offer => offer.room_on(sold_on)))
}

pub data Verdict { matches: List<Match>, rejections: List<Rejection> }

spec fn rejected_as(verdict: Verdict, reason: Reason) -> Int {
  verdict.rejections.sum(each => if each.reason == reason { each.quantity } else { 0 })
}

spec fn room(offers: [Offer], day: Date) -> Int {
  offers.sum(offer => if matching.is_usable(offer, day) { offer.remaining } else { 0 })
}

// Whether it's true to tell a distributor that this is why its approvals don't cover a unit.
spec fn is_true_of(reason: Reason, offers: [Offer], day: Date) -> Bool {
  is_in_dates = any offer in offers { offer.starts_on <= day <= offer.ends_on }
  is_open = any offer in offers { matching.is_usable(offer, day) }
  match reason {
    :no_approval => offers.is_empty()
    :outside_dates => not offers.is_empty() and not is_in_dates
    :approval_closed => is_in_dates and not is_open
    :limit_reached => is_open
    else => false
  }
}

// `kept_back` counts the unclaimed units that stock reports have kept out of the lots.
pub fn judge(
  tally: Tally,
  sold_on: Date,
  offers: [Offer],
  lots: [Lot],
  kept_back: Size = 0,
) -> Verdict {
  // Every unit that's neither credited nor returned gets its chance, under the rules of matching.
  claim result.matches
    == matching.match_units(tally.sold - tally.returned - tally.live, sold_on, offers, lots)

  // Sending a resale again never credits a unit that's already credited, or that has come back.
  claim result.matches.sum(found => found.quantity) + tally.live + tally.returned <= tally.sold

  // Each unit is either matched or rejected with a reason.
  claim result.matches.sum(found => found.quantity)
      + result.rejections.sum(rejection => rejection.quantity)
    == tally.sold

  // Each reason is true of the units that get it. Only those that the approvals have room for are
  // blamed on the purchases, so with the claims above, the rest are blamed on the approvals.
  claim rejected_as(result, :already_credited) == tally.live
  claim rejected_as(result, :returned) == tally.returned
  claim rejected_as(result, :not_in_stock)
      + rejected_as(result, :no_purchase)
      + result.matches.sum(found => found.quantity)
    == min(tally.sold - tally.returned - tally.live, room(offers, sold_on))

  // The reports are blamed for as many as they kept back, and no more.
  claim rejected_as(result, :not_in_stock)
    == min(kept_back, rejected_as(result, :not_in_stock) + rejected_as(result, :no_purchase))
  claim every each in result.rejections {
    each.reason is :already_credited | :returned | :not_in_stock | :no_purchase
      or is_true_of(each.reason, offers, sold_on)
  }

  approved = approved_units(tally, sold_on, offers)
  matches = matching.match_units(tally.open(), sold_on, offers, lots)
  unmatched = approved - matches.sum(found => found.quantity)
  not_in_stock = min(unmatched, kept_back)
  Verdict {
    matches,
    rejections: rejections.of(tally.live, :already_credited)
      + rejections.of(tally.returned, :returned)
      + rejections.of(tally.open() - approved, why_unapproved(offers, sold_on))
      + rejections.of(not_in_stock, :not_in_stock)
      + rejections.of(unmatched - not_in_stock, :no_purchase),
  }
}

// Gives the reason of whichever offer came closest to covering the sale.
fn why_unapproved(offers: [Offer], sold_on: Date) -> Reason {
  if offers.is_empty() { return :no_approval }
  if not offers.any(offer => offer.covers(sold_on)) { return :outside_dates }
  if offers.any(offer => offer.covers(sold_on) and not offer.is_closed) { return :limit_reached }
  :approval_closed
}
