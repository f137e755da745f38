# Notes

## Open questions

SPEC.md doesn't settle these. Each says what the service does today.

1. **Is the approved price what the distributor pays, or what its customer pays?** What the
   distributor pays. A unit earns its cost less the approved price, so a resale line has no price or
   amount of its own.
2. **Which purchase did a resold unit come from?** The oldest that has an unclaimed unit. The service
   never hears of ordinary sales, so it can't tell that such a unit has already left the shelf.
   A match is never moved, so a late line can get `no_purchase` because a later sale, which could
   have used a newer purchase, was claimed first. The alternative is to redo the later credit.
3. **Which units come back, when only part of a resale was credited?** Those that earned nothing
   first, and then those that were matched last. That leaves the credit that the smaller sale would
   have earned.
4. **Who pays a price cut?** Billing does, outside this service, and records it here. A cut on units
   that support a live claim is refused, so record a cut before paying it.
5. **What of a unit that already costs the approved price or less?** It's matched in its turn, earns
   nothing, and counts toward the approval's limit.
6. **Is there a deadline for claims?** No. An approval that has ended takes late claims for sales
   within its dates, until a sales manager closes it.
7. **May distributors who share an approval see how much of its limit is left?** Yes. That tells each
   how many units the others have claimed between them, which a `limit_reached` would tell it anyway.
   It's all that rule 7 below lets through: not who claimed them, for which day, or at what cost.
   An approval's id also tells them how many approvals were entered before it, for anyone.
8. **May returned units support a sale from before they came back?** Yes, in a later claim, and so
   may their share of the limit. With 5 units bought, sold on the 1st and returned on the 20th, a
   sale of 5 on the 10th is rejected in that claim and credited when it's sent again. The alternative
   is to free them only from the day of the return.
9. **What becomes of a deleted purchase's price cuts?** A purchase that has one can't be deleted.
10. **May a resale be corrected to a day after its return?** Yes, if none of it has been matched. The
    return stands, and those units earn nothing. The alternative is to reject the correction.
11. **Should one distributor's claims have a quota?** They have none, beyond the size of each. Every
    claim is kept for good, with its rejected lines.

## Rules that must always hold

1. A unit that a distributor bought supports only one live claim.
2. Credits never take a unit's cost below the approved price, counting its price cuts.
3. An approval's quantity limit holds across all the distributors that share it.
4. A customer's return reverses exactly the credit that those units earned.
5. A resale is credited only under an approval for that distributor, customer, product and day, and
   only against a purchase made by that day.
6. Sending a claim or a line again never credits it, or reverses it, twice.
7. A distributor never sees or changes another's purchases, prices or claims.
8. Once a token is replaced, a request that was still arriving or waiting with it gets 401, and saves
   nothing. Only a write that's already past its last wait may finish.

## Other rules

- Amounts are in one currency, with two decimal places, and nothing is rounded. A price is at most
  1,000,000.00, and a quantity at most 10,000,000 whole units.
- Codes and references are 1 to 64 printable ASCII characters, and case matters.
- The ids of purchases, price cuts and claims are counted for each distributor, so distributor 2's
  begin at 2000000001. None is used twice. Approvals, accounts and distributors are the
  manufacturer's own records, and each kind has one count.
- An approval covers its first and last days, and a purchase on the day of a sale counts as earlier.
- Where approvals overlap, the lowest price is used first, then the one that ends soonest, then the
  oldest. One line may be split across approvals and purchases.
- Within a purchase, a sale first takes the units whose last cut was by its day, cheapest first.
  Then it takes those that were never cut, and last those that were cut later.
- A claim's lines are settled by date. Within a day they go as sent, except that a return waits for
  its own resale. Between claims, the first to arrive gets what's left of a limit.
- Claims that share a distributor or an approval take turns, and each copy of the server works on
  eight distributors' claims at most. One that isn't done in two minutes gets 503, and can be sent
  again.
- A claim whose answer would list more than 10,000 matches, counting those of its returns, gets 422
  and saves nothing. Send its lines as several claims. A claim of one line has no such limit.
- Of a resale's rejected units, those that the approvals had room for get `no_purchase`, and the rest
  get a reason about the approvals.
- A line is rejected if its day hasn't begun anywhere on Earth. A malformed line refuses its whole
  claim with 400.
- A claim that's sent again gets its first answer, with 200. Other lines under its reference get 409,
  as does anything else whose code or reference is taken.
- A resale's reference names one invoice line. Sending it in a later claim retries its rejected
  units. Its details can be corrected that way only until some of it has been matched, and its
  quantity can't go below what has been returned.
- A return's reference is used up once any of it is accepted.
- A return is taken even if its approval has ended or is closed. Its units can be claimed again, and
  their share of the limit is free again.
- A claim issues one credit for its net amount, which may be negative, or none if that's zero.
- An approval's price, customer, product and start can't change, and a distributor can't be taken off
  it. Close it, and enter another. Its limit and end can't be moved so as to leave out a live claim.
- `could_still_cost` supposes that an approval's remaining units are the dearest that could be
  claimed. Those are its distributors' unclaimed units that were bought by its end, and until that
  day is over in UTC, new ones at today's standard price. A return, an amendment, or a purchase
  that's dearer or recorded late can raise it. Approvals that overlap each count the same units. A
  closed approval's is zero.
