# Reviews

## 2027-01-09, a second look at the same code (3694777)

One more bug, which can change a credit when price cuts are entered out of date order. I found no
lost data and no panic. Days below are in 2026, and the approval is at 7.00 unless it says otherwise.

### What I tried

- Upgrading from the builds before withdrawals (d4f8393) and before corrections (68f57aa), each with
  150 distributors' random cuts, claims and returns. Approvals, purchases, credits and repeated claims
  read as before. After withdrawing and correcting what could be, returning everything left each
  distributor at 0.00. Neither old build started again.
- Dropping the database's connections several times a second during 400 claims, which were sent again
  until they were answered. Each was credited once, with no gap in the numbers. So was a claim whose
  caller hung up, and one whose copy was frozen or told to stop.
- 12,000 reads of an approval while claims landed on another copy, all of them exact. Sharing or
  entering an approval during a long claim, and 16 callers at once entering one approval or replacing
  one token.
- Codes such as `NULL`, `{a,b}` and `1/2" EMT, 10'` in claims, reports and filters. Odd names, odd
  amendments, and today's and tomorrow's dates. The largest claim there can be, for 10^16, and its
  return.
- Three years of one distributor, with 20,000 approvals, 28,800 purchases, 144,000 lines and monthly
  reports of 200 products. No claim of 1,000 lines took 2 s, and a page of approvals took 0.3 s.
- The gaps that README.md and NOTES.md name, and that the last review didn't list. They're below.

### Bugs

1. **A cut takes the units of the cut that was entered first, and not those that have been at its
   price longest.** Buy 100 at 10.00 on 01-05. Enter cuts of 10 units each in this order: B, from
   10.00 to 9.00 on 04-01; A, from 10.00 to 9.00 on 01-20, recorded late; and C, from 9.00 to 8.00 on
   02-01. Send a resale of 20 on 03-01.
   - Right: 40.00. NOTES.md says that a cut "takes the units that have been at its `from_price`
     longest". Those are A's, and B's still cost 10.00 on C's day. So the resale takes C's 10 at 1.00
     each, and then 10 that were never cut at 3.00, since B's were cut later. The same cuts give
     40.00 if A is entered before B.
   - Got: 30.00, for 10 at 1.00 and 10 at 2.00, with no warning. The other 10.00 is paid only if the
     rest of the purchase is claimed too.
   - Withdrawals are the wrong way round as well. Before the resale, withdrawing B gets 409
     `cut_again`, "Some of its units have a later cut", though no cut is dated after it. Withdrawing A
     gets 204, though C was a cut on its units.

### For the owner to decide

I saw each of these happen, and none breaks a written rule. The costliest come first.

1. **What a mistyped approval has overpaid stays paid.** An approval for 100 units is keyed at 0.70,
   and a resale of 60 that cost 10.00 earns 558.00, where 180.00 is due. Sales closes it and enters
   another, as NOTES.md says. The resale, sent again, is `already_credited`, so only a made-up return
   could take the 378.00 back. The new approval also starts with none used. If it's given the same
   limit, 160 units are credited where 100 were meant.
2. **A distributor can choose its dearer purchases with a report.** It has 100 at 7.50 from 01-05, and
   100 at 10.00 from 02-01. A resale of 100 on 02-10 earns 50.00. If it first reports 0 for 01-31,
   that earns 300.00. Its report of 200 for 02-05 is accepted too, though it had bought only 100 in
   between, and nothing tells billing that the two disagree.
3. **A report doesn't limit the resales before it.** Buy 100 at 10.00, and report all 100 on hand on
   01-31. A resale of 100 on 01-20 then earns 300.00, though the report says that none had been sold.
4. **A good resale can be lost for being sent late.** Buy 100 at 10.00 on 01-05, and 100 on 02-01.
   Resales of 100 on 01-20 and on 02-10 earn 600.00 in one claim. If February's is claimed first,
   January's gets `no_purchase`, and they earn 300.00. With a report, a late line gets `not_in_stock`
   in the same way.
5. **A cut that's paid before it's recorded can be paid twice.** Billing pays a cut from 10.00 to 9.00
   on 100 units, and their resale arrives first and earns 300.00. The cut gets 409 `too_few_units`,
   so the service has no record of it, and the units have really cost 6.00.
6. **Units that earn nothing can use up a shared limit.** Two distributors share a limit of 100. One
   resells 100 that cost it 6.00, and earns 0.00. The other's 100, which cost 10.00, then get
   `limit_reached`, under an approval that has credited nothing.
7. **A cut may be dated in the future, and counts at once.** A cut from 10.00 to 9.00 that's misdated
   2062 gets 201. A resale in 2026 then earns 2.00 on one of its units. Lines and reports that are
   dated in the future are refused.
8. **Two more things raise `could_still_cost`,** and NOTES.md's list has neither. For 100 units under a
   running approval, it went from 300.00 to 500.00 when the standard price rose from 10.00 to 12.00.
   It went to 1,300.00 when the approval was shared with a distributor whose stock cost 20.00.
9. **`/healthz` says `ok` while the database can't be reached,** and other calls get 503. README.md
   says that it shows "whether the server is ready", so a load balancer would go on using a copy
   that's cut off.

## 2027-01-09, after price corrections (4b4f546)

One small bug, in a rejection's reason. I found no credit that breaks the written rules, no lost
data and no panic. Days below are in 2026, and the approval is at 7.00 unless it says otherwise.

### What I tried

- Odd prices, dates from year 0 to 9999, odd references, bad ids and cursors, and paging the stock.
  A stranger, another distributor and each role, on a distributor's reads, claims and corrections.
- 17,000 random requests from 16 callers on two copies: claims, repeats, returns, corrections, cuts,
  reports, withdrawals, deletions and amendments. None got a 500, and the credits, the answers, the
  purchases and the approvals all added up afterwards.
- Killing a copy during a claim, which was then credited once when it was sent again. With 300
  writes waiting behind six large claims, another distributor's claim took 0.02 s.
- Claims of 1,000 lines took 1 to 3 s: with 120,000 matches on one approval, with 1,000 reported
  products, and with 1,000 cuts on one purchase. A page of 100 approvals, each shared by about 1,000
  distributors, took 0.5 s. One line that matched 12,000 purchases took 10 s, and its return 21 s.

### Bugs

1. **A return is told that its resale was never sent, when it's in the same claim.** Buy 10 at 10.00.
   Send one claim with resale S, of 10 on 02-10, and a return of 5 of S that's misdated 02-05.
   - Right: `before_resale`, "The return is dated before its resale." SPEC.md has the service explain
     its rejections, and that's what the same return gets in a later claim.
   - Got: S is accepted, and in the same reply the return gets `unknown_resale`, "You haven't sent a
     resale with that reference." The amounts are right, but the distributor is sent to check a good
     reference, and not the date.

### For the owner to decide

Each of these follows a written rule, and I saw each happen. The costliest come first.

1. **A price that was keyed too high keeps overpaying.** This is NOTES.md's open question. 100 units
   at 10.00 are keyed at 100.00, and a resale of 1 earns 93.00. The correction gets 409
   `already_claimed`, and the other 99 then earn 9,207.00, where 297.00 is due. The ticket says that
   a wrong price often comes to light only with the first claim, so this is half of what it asked
   for. Billing can stop the loss only by recording a cut that it never paid.
2. **A claim that lands during a correction can lose a paid cut.** 100 units are keyed at 8.00, and
   have a paid cut of 0.50. Billing withdraws the cut and corrects the price to 10.00, as README.md
   says. A resale of 100 arrives before the cut is entered again, and earns 300.00, where 250.00 is
   due. The cut then gets 409 `too_few_units`, and the units have really cost 6.50.
3. **Once a cut's unit has been matched, its purchase can never be corrected.** 100 units at 10.00
   are keyed at 8.00, and 40 are cut by 0.50. A resale of 1 takes a cut unit, since those go first.
   The correction gets `has_price_cuts`, and withdrawing the cut gets `already_claimed`, even after a
   return. The other 99 earn 79.50, where 277.50 is due.
4. **A wrong quantity can't be put right after a match.** 100 units at 10.00 are keyed as 1,000, and
   one is resold and returned. The purchase can't be deleted or changed, and a resale of 1,000 then
   earns 3,000.00.
5. **Do matched units that earned nothing come back first?** Buy 10 at 6.00, and then 10 at 10.00. A
   resale of 20 earns 30.00, all from the second purchase, and a return of 10 takes back 30.00.
   NOTES.md says both that "the units that earned nothing come back first", which gives 0.00, and
   that a return leaves what the smaller sale would have earned, which gives 30.00. I took the
   second as meant, and didn't count a bug. If so, NOTES.md should say "that were never matched".
6. **The rest of a partly accepted return is lost.** A resale of 100 is sent as 10, before it has an
   approval, and its return of 20 is accepted for 10. Both are sent again, with the quantity put
   right. The return gets `repeated_return`, and 90 units are credited where the customer kept 80.
7. **`limit_reached` can say that an untouched limit "is used up".** With a limit of 50 and no
   purchases, a resale of 60 gets 50 `no_purchase` and 10 `limit_reached`. All 50 still remain.
