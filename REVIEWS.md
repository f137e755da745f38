# Reviews

## 2027-01-09, after price corrections (4b4f546)

One small bug, in a rejection's reason. I found no credit that breaks the written rules, no lost
data and no panic. Days below are in 2026, and the approval is at 7.00 unless it says otherwise.

### What I tried

- Odd prices, dates from year 0 to 9999, odd references, bad ids and cursors, and paging the stock.
  A stranger, another distributor and each role, on a distributor's reads, claims and corrections.
- 17,000 random requests from 16 callers on two copies: claims, repeats, returns, corrections, cuts,
  reports, withdrawals, deletions and amendments. None got a 500, and the credits, the answers, the
  purchases and the approvals all added up afterwards.
- Killing a copy during a claim, which was then credited once when it was sent again. With 300
  writes waiting behind six large claims, another distributor's claim took 0.02 s.
- Claims of 1,000 lines took 1 to 3 s: with 120,000 matches on one approval, with 1,000 reported
  products, and with 1,000 cuts on one purchase. A page of 100 approvals, each shared by about 1,000
  distributors, took 0.5 s. One line that matched 12,000 purchases took 10 s, and its return 21 s.

### Bugs

1. **A return is told that its resale was never sent, when it's in the same claim.** Buy 10 at 10.00.
   Send one claim with resale S, of 10 on 02-10, and a return of 5 of S that's misdated 02-05.
   - Right: `before_resale`, "The return is dated before its resale." SPEC.md has the service explain
     its rejections, and that's what the same return gets in a later claim.
   - Got: S is accepted, and in the same reply the return gets `unknown_resale`, "You haven't sent a
     resale with that reference." The amounts are right, but the distributor is sent to check a good
     reference, and not the date.

### For the owner to decide

Each of these follows a written rule, and I saw each happen. The costliest come first.

1. **A price that was keyed too high keeps overpaying.** This is NOTES.md's open question. 100 units
   at 10.00 are keyed at 100.00, and a resale of 1 earns 93.00. The correction gets 409
   `already_claimed`, and the other 99 then earn 9,207.00, where 297.00 is due. The ticket says that
   a wrong price often comes to light only with the first claim, so this is half of what it asked
   for. Billing can stop the loss only by recording a cut that it never paid.
2. **A claim that lands during a correction can lose a paid cut.** 100 units are keyed at 8.00, and
   have a paid cut of 0.50. Billing withdraws the cut and corrects the price to 10.00, as README.md
   says. A resale of 100 arrives before the cut is entered again, and earns 300.00, where 250.00 is
   due. The cut then gets 409 `too_few_units`, and the units have really cost 6.50.
3. **Once a cut's unit has been matched, its purchase can never be corrected.** 100 units at 10.00
   are keyed at 8.00, and 40 are cut by 0.50. A resale of 1 takes a cut unit, since those go first.
   The correction gets `has_price_cuts`, and withdrawing the cut gets `already_claimed`, even after a
   return. The other 99 earn 79.50, where 277.50 is due.
4. **A wrong quantity can't be put right after a match.** 100 units at 10.00 are keyed as 1,000, and
   one is resold and returned. The purchase can't be deleted or changed, and a resale of 1,000 then
   earns 3,000.00.
5. **Do matched units that earned nothing come back first?** Buy 10 at 6.00, and then 10 at 10.00. A
   resale of 20 earns 30.00, all from the second purchase, and a return of 10 takes back 30.00.
   NOTES.md says both that "the units that earned nothing come back first", which gives 0.00, and
   that a return leaves what the smaller sale would have earned, which gives 30.00. I took the
   second as meant, and didn't count a bug. If so, NOTES.md should say "that were never matched".
6. **The rest of a partly accepted return is lost.** A resale of 100 is sent as 10, before it has an
   approval, and its return of 20 is accepted for 10. Both are sent again, with the quantity put
   right. The return gets `repeated_return`, and 90 units are credited where the customer kept 80.
7. **`limit_reached` can say that an untouched limit "is used up".** With a limit of 50 and no
   purchases, a resale of 60 gets 50 `no_purchase` and 10 `limit_reached`. All 50 still remain.
