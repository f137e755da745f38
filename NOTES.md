# Notes

## Open questions

SPEC.md doesn't settle these. Each says what the service does today.

1. **Is the approved price what the distributor pays, or what its customer pays?** What the
   distributor pays. A unit earns its cost less the approved price, so a resale line has no price or
   amount of its own.
2. **Which purchase did a resold unit come from?** The oldest that has an unclaimed unit. The service
   never hears of ordinary sales, so it can't tell that such a unit has already left the shelf.
3. **Which units come back, when only part of a resale was credited?** Those that earned nothing
   first, and then those that were matched last. That leaves the credit that the smaller sale would
   have earned.
4. **Who pays a price cut?** Billing does, outside this service, and records it here. A cut on units
   that support a live claim is refused, so record a cut before paying it.
5. **What of a unit that already costs the approved price or less?** It's matched in its turn, earns
   nothing, and counts toward the approval's limit.
6. **Is there a deadline for claims?** No. An approval that has ended takes late claims for sales
   within its dates, until a sales manager closes it.

## Rules that must always hold

1. A unit that a distributor bought supports only one live claim.
2. Credits never take a unit's cost below the approved price, counting its price cuts.
3. An approval's quantity limit holds across all the distributors that share it.
4. A customer's return reverses exactly the credit that those units earned.
5. A resale is credited only under an approval for that distributor, customer, product and day, and
   only against a purchase made by that day.
6. Sending a claim or a line again never credits it, or reverses it, twice.
7. A distributor never sees or changes another's purchases, prices or claims.
