# Notes

## Rules that must always hold

1. A unit that a distributor bought supports only one live claim.
2. Credits never take a unit's cost below the approved price. Each price cut counts toward that until
   billing withdraws that very cut.
3. An approval's quantity limit holds across all the distributors that share it.
4. A customer's return reverses exactly the credit that those units earned.
5. A resale is credited only under an approval for that distributor, customer, product and day, and
   only against a purchase made by that day.
6. Sending a claim or a line again never credits a unit, or reverses it, twice. So a return's
   reference never takes back more units than the largest quantity that it was sent with.
7. What a claim has earned, and what a return takes back, never change when a price is corrected, a
   cut is withdrawn, or a stock report is entered or withdrawn.
8. Once a purchase's price is corrected, every resale that's then matched to it earns from that
   price. A correction changes no other purchase, and one that's refused changes nothing.
9. A cut never takes a unit while leaving an unclaimed one of that purchase that reached the same
   price on an earlier day.
10. While a stock report stands, no resale after its day is matched to more of the earlier purchases
    than it had on hand, allowing for what has been claimed or returned since.
11. A return is never told that its resale wasn't sent when that resale is in the same claim.
12. A distributor never sees or changes another's purchases, prices, stock or claims. An approval
    shows its distributors only how many units they've claimed between them and, by its id, how many
    approvals were entered before it.
13. Once a token is replaced, a request that was still arriving or waiting with it gets 401, and saves
    nothing. Only a write that's already past its last wait may finish.
14. Writes that are waiting for one distributor or approval don't hold up callers who have nothing to
    do with it.

## Other rules

### Values

- Amounts are in one currency, with two decimal places, and nothing is rounded. A price is at most
  1,000,000.00, and a quantity at most 10,000,000 whole units.
- Codes and references are 1 to 64 printable ASCII characters, and case matters. One that's already
  taken gets 409.
- The ids of purchases, price cuts, stock reports and claims are counted for each distributor, so
  distributor 2's begin at 2000000001. None is used twice. Approvals, accounts and distributors each
  have one count.
- A day is in the future until it has begun somewhere on Earth. A cut or a stock report with such a
  day gets 400, and a claim's line is rejected as `future_date`.

### Approvals

- An approval covers its first and last days. Once it has ended, it still takes claims for sales
  within its dates, until a sales manager closes it.
- Its price, customer, product and start can't change, and a distributor can't be taken off it. Close
  it, and enter another. Its limit and end can't be moved so as to leave out a live claim.
- `could_still_cost` supposes that its remaining units are the dearest that could be claimed. Those
  are its distributors' unclaimed units that were bought by its end, and until that day is over in
  UTC, new ones at today's standard price. Of each purchase it counts only the dearest, up to its
  share under the reports dated before the approval starts. Approvals that overlap each count the
  same units, and a closed one's is zero.
- A return, an amendment, a withdrawal, a higher standard price, sharing the approval, or a purchase
  that's dearer, corrected, recorded late or deleted can raise `could_still_cost`.
- An approval's `GET` is exact. The reply to its `POST`, `PATCH` or `PUT` may have a
  `could_still_cost` that's off, if a claim lands at that moment.

### Claims

- A claim's lines are settled by date. Within a day they go as sent, except that a return waits for
  its own resale.
- A claim issues one credit for its net amount, which may be negative, or none if that's zero.
- A claim that's sent again gets its first answer, with 200. Other lines under its reference get 409.
- A malformed line refuses its whole claim with 400.
- A claim of several lines gets 422, and saves nothing, if its answer would list more than 10,000
  matches, counting those of its returns. Send its lines as several claims.
- A distributor may send any number of claims. Each is kept for good, with its rejected lines.

### Resales

- A resale line has no price or amount of its own. A unit that already costs the approved price or
  less is matched in its turn, earns nothing, and counts toward the approval's limit.
- One line may be split across approvals and purchases. Where approvals overlap, the lowest price is
  used first, then the one that ends soonest, then the oldest.
- Purchases are taken oldest first, each up to its share of the stock. One on the day of the sale
  counts as earlier.
- Within a purchase, a sale first takes the units whose last cut was by its day, cheapest first.
  Then it takes those that were never cut, and last those that were cut later. Ties go to the cut
  that was entered first.
- A match is never moved. So a late line can get `no_purchase` or `not_in_stock` because a later
  sale, which could have used a newer purchase, was claimed first.
- Of the rejected units that the approvals had room for, as many as stock reports kept from the line
  get `not_in_stock`, and the rest get `no_purchase`. The others get a reason about the approvals.
- A resale's reference names one invoice line. Sending it in a later claim retries its rejected
  units. Its details can be corrected that way only until some of it has been matched, and its
  quantity can't go below what has been returned. It may be moved to a day after its return. The
  return then stands, and those units earn nothing.

### Returns

- The units that were never matched come back first, and then those that were matched last, whether
  or not they earned anything. That leaves the credit that the smaller sale would have earned.
- A return shows the `paid` and `price_cuts` that its units were matched at.
- A return is taken even if its approval has ended or is closed. Its units can be claimed again, and
  no longer count toward the limit.
- In a later claim, that may support a sale from before they came back. With 5 units bought, sold on
  the 1st and returned on the 20th, a sale of 5 on the 10th is rejected in that claim, and credited
  when it's sent again.
- When a return's reference comes again with the same resale and day, as many of its units as have
  been accepted under it get `repeated_return`. Any beyond those are settled as a new return's would
  be. Once any have been accepted, all get `repeated_return` if it has another resale or day.
- A return gets `before_resale` if its claim has a later-dated resale with that reference, whatever
  becomes of that line.

### Price cuts

- Billing pays a cut outside this service. A cut on units that support a live claim is refused, so
  record it before paying it.
- A cut takes the unclaimed units that have been at its `from_price` longest by `cut_on`, with ties
  going to the cut that was entered first. It keeps them even if an earlier cut is recorded later.
- A cut that was saved before cuts could be withdrawn is taken to have had the oldest units that fit
  the saved counts, matches and returns. That can differ from what it really took only if a return
  freed units at that price.

### Stock reports

- A report limits what resales dated after its day may take from purchases made by its day, for the
  products that it lists. Its allowance for a product, never below zero, is `on_hand`, plus the
  matched units of resales dated by its day whose returns are dated after it, less the live claims on
  those purchases for resales dated after its day.
- The units still held are the newest. So going backwards from the order of matching, a purchase's
  share is as many of its unclaimed units as fit what's left of every allowance that limits it. One
  that no report limits has all of them. Shares are worked out afresh for each line.
- Reports may arrive in any order, and may share a day. One gets 400 if it has an unknown or repeated
  product. Its lines are shown as they were sent.
- `GET …/stock` may be asked about any day, and an unknown product has no stock. The 400 for a
  missing `sku` or `on` names no `field`.

### Taking turns

- Writes that have a distributor or an approval in common take turns, in the order that they reach a
  copy of the server. So between claims, the first to arrive gets what's left of a limit. But a claim
  that's waiting behind another lets others use the turns that it also needs, apart from its own
  distributor's later claims, which join the queue one at a time.
- A claim uses the approvals that were there when its turn came.
- Between copies there's no set order. Two of a copy's writes wait in the database, and any others
  that need another copy's locks try again within two seconds.
- Each copy works on eight distributors' claims at most, besides those two writes. A claim that
  isn't done in two minutes, or another write in five, gets 503 and can be sent again.
