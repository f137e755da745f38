# Notes

## Open questions

None.

## Rules that must always hold

1. A unit that a distributor bought supports only one live claim.
2. Credits never take a unit's cost below the approved price, counting its price cuts.
3. An approval's quantity limit holds across all the distributors that share it.
4. A customer's return reverses exactly the credit that those units earned.
5. A resale is credited only under an approval for that distributor, customer, product and day, and
   only against a purchase made by that day.
6. Sending a claim or a line again never credits it, or reverses it, twice.
7. A distributor never sees or changes another's purchases, prices, stock or claims.
8. Once a token is replaced, a request that was still arriving or waiting with it gets 401, and saves
   nothing. Only a write that's already past its last wait may finish.
9. A price cut counts against its units' credits until billing withdraws that very cut.
10. Withdrawing a cut never changes what a claim has earned, or what a return takes back.
11. Writes that are waiting for one distributor or approval don't hold up callers who have nothing to
    do with it.
12. While a stock report stands, no resale after its day is matched to more of the earlier purchases
    than it had on hand, allowing for what has been claimed or returned since.
13. Entering or withdrawing a stock report never changes what a claim has earned, or what a return
    takes back.
14. Once a purchase's price is corrected, every resale that's then matched to it earns from the
    corrected price.
15. A correction changes no other purchase, and one that's refused changes nothing.
16. A correction never changes what a claim has earned, or what a return takes back.
17. A cut never takes a unit while leaving an unclaimed one of that purchase that reached the same
    price on an earlier day.
18. However often a return is sent, its reference never takes back more units than the largest
    quantity that it was sent with.
19. A return is never told that its resale wasn't sent when that resale is in the same claim.

## Other rules

- The approved price is what the distributor pays. A unit earns its cost less that price, so a
  resale line has no price or amount of its own.
- A resale takes purchases oldest first, each up to its share. A match is never moved, so a late
  line can get `no_purchase` because a later sale, which could have used a newer purchase, was
  claimed first.
- A stock report limits what resales dated after its day may take from purchases made by its day,
  for the products that it lists. Its allowance for a product, never below zero, is `on_hand`, plus
  the matched units of resales dated by its day whose returns are dated after it, less the live
  claims on those purchases for resales dated after its day.
- The units still held are the newest. So going backwards from the order of matching, a purchase's
  share is as many of its unclaimed units as fit what's left of every allowance that limits it. One
  that no report limits has all of them. Shares are worked out afresh for each line.
- Reports may arrive in any order, and may share a day. One gets 400 if it has an unknown or
  repeated product, or if its day hasn't begun anywhere on Earth. Its lines are shown as they were
  sent. Withdrawing it frees its reference.
- `GET …/stock` is paged as other lists are. It may be asked about any day, and an unknown product
  has no stock. The 400 for a missing `sku` or `on` names no `field`.
- A unit that already costs the approved price or less is matched in its turn, earns nothing, and
  counts toward the approval's limit.
- When only part of a resale was credited, the units that were never matched come back first, and
  then those that were matched last, whether or not they earned anything. That leaves the credit that
  the smaller sale would have earned.
- In a later claim, returned units and their share of the limit may support a sale from before they
  came back. With 5 units bought, sold on the 1st and returned on the 20th, a sale of 5 on the 10th
  is rejected in that claim, and credited when it's sent again.
- Billing pays a price cut outside this service, and records it here. A cut on units that support a
  live claim is refused, so record a cut before paying it.
- A cut gets 400 if its day hasn't begun anywhere on Earth. One that an older build saved with such a
  day stands, and counts at once.
- A cut takes the unclaimed units that have been at its `from_price` longest by `cut_on`, with ties
  going to the cut that was entered first. Once entered, it keeps them, even if an earlier cut is
  recorded afterwards, or if an older build chose them by entry alone.
- Withdrawing a cut gives its units back their cost, their earlier cuts and their place in the order
  of matching, and issues no credit. Its reference is then free.
- An older build didn't save which equally priced units a cut took. Such a cut is taken to have had
  the oldest that fit the saved counts, matches and returns. That can differ from what it really
  took only if a return freed units at that price.
- A purchase can't be deleted once it has been matched (`already_claimed`), or otherwise while it
  has a price cut (`has_price_cuts`).
- A corrected price is what was paid for every unit of the purchase, which keeps its id, its place
  in the order of matching and its share. It applies to whatever is matched afterwards, whatever the
  resale's date. A return shows the `paid` and `price_cuts` that its units were matched at.
- Correcting a purchase to the price that it has gets 200, and changes nothing. Any other price gets
  409 while the purchase has a price cut (`has_price_cuts`), or otherwise if a live claim's credit
  would then take its unit below the approved price (`already_claimed`). Units that earned nothing,
  or have been returned, never stand in the way. Rule 2 has no exception for a price that was keyed
  too high.
- Claims have no deadline. An approval that has ended takes late claims for sales within its dates,
  until a sales manager closes it.
- A distributor's claims have no quota, beyond the size of each. Every claim is kept for good, with
  its rejected lines.
- Distributors who share an approval see how much of its limit is left, and so how many units the
  others have claimed between them. An approval's id tells them how many were entered before it, for
  anyone. That's all that rule 7 lets through: not who claimed, for which day, or at what cost.
- Amounts are in one currency, with two decimal places, and nothing is rounded. A price is at most
  1,000,000.00, and a quantity at most 10,000,000 whole units.
- Codes and references are 1 to 64 printable ASCII characters, and case matters.
- The ids of purchases, price cuts, stock reports and claims are counted for each distributor, so
  distributor 2's begin at 2000000001. None is used twice. Approvals, accounts and distributors are
  the manufacturer's own records, and each kind has one count.
- An approval covers its first and last days, and a purchase on the day of a sale counts as earlier.
- Where approvals overlap, the lowest price is used first, then the one that ends soonest, then the
  oldest. One line may be split across approvals and purchases.
- Within a purchase, a sale first takes the units whose last cut was by its day, cheapest first.
  Then it takes those that were never cut, and last those that were cut later. Ties go to the cut
  that was entered first.
- A claim's lines are settled by date. Within a day they go as sent, except that a return waits for
  its own resale.
- Writes that share a distributor or an approval take turns, in the order that they reach a copy of
  the server. So between claims, the first to arrive gets what's left of a limit. But a claim that's
  waiting behind another lets others use the turns that it also needs, apart from its own
  distributor's later claims, which join the queue one at a time.
- Between copies there's no set order. Two of a copy's writes wait in the database, and any others
  that need another copy's locks try again within two seconds.
- A claim uses the approvals that were there when its turn came.
- Each copy works on eight distributors' claims at most, besides those two writes. A claim that
  isn't done in two minutes, or another write in five, gets 503 and can be sent again.
- `/healthz` gets 503 if the database hasn't answered it in ten seconds, and 200 again once it does,
  with no restart. A copy that's only busy with claims or waiting writes gets 200.
- A claim whose answer would list more than 10,000 matches, counting those of its returns, gets 422
  and saves nothing. Send its lines as several claims. A claim of one line has no such limit.
- Of a resale's rejected units that the approvals had room for, as many as stock reports kept from
  the line get `not_in_stock`, and the rest get `no_purchase`. The others get a reason about the
  approvals.
- A line is rejected if its day hasn't begun anywhere on Earth. A malformed line refuses its whole
  claim with 400.
- A claim that's sent again gets its first answer, with 200. Other lines under its reference get
  409, as does anything else whose code or reference is taken.
- A resale's reference names one invoice line. Sending it in a later claim retries its rejected
  units. Its details can be corrected that way only until some of it has been matched, and its
  quantity can't go below what has been returned. It may be moved to a day after its return. The
  return then stands, and those units earn nothing.
- When a return's reference comes again with the same resale and day, as many of its units as have
  been accepted under it get `repeated_return`. Any beyond those are settled as a new return's would
  be. Once any have been accepted, all get `repeated_return` if it has another resale or day.
- A return gets `before_resale`, and not `unknown_resale`, if its claim has a later-dated resale with
  that reference, whatever becomes of that line.
- A return is taken even if its approval has ended or is closed. Its units can be claimed again, and
  their share of the limit is free again.
- A claim issues one credit for its net amount, which may be negative, or none if that's zero.
- An approval's price, customer, product and start can't change, and a distributor can't be taken
  off it. Close it, and enter another. Its limit and end can't be moved so as to leave out a live
  claim.
- `could_still_cost` supposes that an approval's remaining units are the dearest that could be
  claimed. Those are its distributors' unclaimed units that were bought by its end, and until that
  day is over in UTC, new ones at today's standard price. Of each purchase it counts only the
  dearest, up to its share under the reports dated before the approval starts. A return, an
  amendment, a withdrawal, a higher standard price, sharing the approval, or a purchase that's
  dearer, corrected, recorded late or deleted can raise it. Approvals that overlap each count the
  same units. A closed approval's is zero.
