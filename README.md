# Special Price Claims

A manufacturer's HTTP service, on Postgres, that checks distributors' claims for discounted resales.
Sales managers approve a special price for one customer and product. Billing records what each
distributor bought, and the price cuts that it has credited. Distributors report their stock, and
send resale and return lines. The service matches each resale to an approval and an earlier purchase
that was still on the shelf, issues the credit, says why it rejected any units, and shows what each
approval could still cost.

[NOTES.md](NOTES.md) has the rules that must hold, and those that the spec leaves unsaid.

## Running it

It needs Postgres 14 or later, and makes its own tables. Any number of copies can share a database.

    stet build
    export ADMIN_TOKEN=$(openssl rand -hex 16)
    kit/bin/with-database tmp/main &

That serves http://127.0.0.1:8080 on a development database. To use your own, set `DATABASE_URL` and
run the program itself. `HOST` and `PORT` say where it listens, and `HOSTS` lists its names. Claims,
and writes that wait for another copy, can hold ten of a copy's 16 connections, so if you set
`SQL_POOL`, keep it well above ten. Each waiting write keeps its caller's connection open, and those
may take three eighths of `ulimit -Hn`.

    post() { curl -s "127.0.0.1:8080$2" -H "Authorization: Bearer $1" --json "$3"; echo; }
    post $ADMIN_TOKEN /products '{"sku": "CB-20", "name": "20 A breaker", "standard_price": 10.00}'
    post $ADMIN_TOKEN /customers '{"code": "CITY", "name": "City Hospital"}'
    post $ADMIN_TOKEN /distributors '{"name": "Acme"}'
    post $ADMIN_TOKEN /accounts '{"name": "ann", "role": "distributor", "distributor_id": 1}'
    ACME=$(post $ADMIN_TOKEN /accounts/2/token '' | cut -d '"' -f 4)

    post $ADMIN_TOKEN /distributors/1/purchases '{"reference": "PO-1", "sku": "CB-20",
      "quantity": 100, "unit_price": 10.00, "purchased_on": "2026-01-05"}'
    post $ADMIN_TOKEN /distributors/1/purchases/1000000001/price-cuts '{"reference": "CUT-1",
      "quantity": 100, "from_price": 10.00, "to_price": 9.50, "cut_on": "2026-01-20"}'
    post $ADMIN_TOKEN /approvals '{"reference": "SPA-1", "customer": "CITY", "sku": "CB-20",
      "price": 7.00, "starts_on": "2026-01-01", "ends_on": "2026-06-30", "quantity_limit": 50,
      "distributor_ids": [1]}'

    post $ACME /distributors/1/claims '{"reference": "FEB", "lines": [
      {"type": "resale", "reference": "INV-7/1", "customer": "CITY", "sku": "CB-20",
       "quantity": 60, "sold_on": "2026-02-10"},
      {"type": "return", "reference": "RMA-1", "resale": "INV-7/1",
       "quantity": 12, "returned_on": "2026-02-20"}]}'
    curl -s 127.0.0.1:8080/approvals/1 -H "Authorization: Bearer $ADMIN_TOKEN"

Of the 60 units, 50 earn 2.50 each, and 10 are rejected as `limit_reached`. The return takes back
those 10, and two that were credited. So the claim's `credit` is 120.00, and the approval
`could_still_cost` 5.00.

To upgrade from a build that can't withdraw cuts, stop all of its copies first, since it takes other
locks. A build that has no stock reports ignores them, so stop its copies before the first report is
entered. A build that can't correct prices fails to match any resale once this one has started, so
stop its copies first too. Do the same with a build that can't take the rest of a return, which
fails on one that has been accepted in parts. None of them starts again on the new tables.

## Routes

An account's role is `distributor`, `sales`, `billing` or `admin`. The last three are employees, and
an admin may do all that the other two may. Below, `…` is `/distributors/:id`, and its readers are
employees and that distributor's own accounts.

| Route | Who | What |
|-|-|-|
| `POST /distributors`, `POST` and `GET /accounts` | admin | Adds distributors and accounts |
| `POST /accounts/:id/token` | admin | Gives a new token, and ends the last one. Account 1's is `ADMIN_TOKEN`, so it gets 409 |
| `GET /me` | anyone signed in | The caller's role and `distributor_id` |
| `POST /products`, `PATCH /products/:id` | billing | Products, and their `standard_price` |
| `POST /customers` | sales | The customers that approvals name |
| `GET /distributors`, `/products`, `/customers` | employees | Lists them |
| `POST /approvals` | sales | Approves a price |
| `PATCH /approvals/:id` | sales | Changes `quantity_limit`, `ends_on` or `is_closed` |
| `PUT /approvals/:id/distributors/:id` | sales | Shares it with another distributor |
| `GET /approvals`, `/approvals/:id` | employees | With `credited` and `could_still_cost` |
| `GET …/approvals` | readers | With `remaining`, but no amounts spent or other distributors |
| `POST …/purchases`, `DELETE …/purchases/:id` | billing | Records a purchase, or deletes one |
| `PATCH …/purchases/:id` | billing | Corrects its `unit_price` |
| `POST …/purchases/:id/price-cuts` | billing | Records a cut on unclaimed units that cost `from_price` |
| `DELETE …/purchases/:id/price-cuts/:cut` | billing | Withdraws a cut |
| `GET …/purchases`, `…/purchases/:id` | readers | The second has its cuts, and its claimed units |
| `POST …/stock-reports` | that distributor, billing | Records the units `on_hand` of up to 1,000 products |
| `GET …/stock-reports`, `…/stock-reports/:id` | readers | The second has its lines |
| `DELETE …/stock-reports/:id` | billing | Withdraws a report |
| `GET …/stock?sku=CB-20&on=2026-02-15` | readers | The `units` of each purchase that a resale on that day could take, oldest first |
| `POST …/claims` | that distributor | Settles up to 1,000 lines, and answers each in order |
| `GET …/claims`, `…/claims/:id` | readers | The second has the answer as it was given |
| `GET …/credits?from_number=1` | readers | The credits to pay, numbered with no gaps |
| `GET /healthz` | anyone | Says whether this copy can serve |

A list has up to 100 `items`, and a `next` to pass as `?after=`. Approvals can be filtered by
`reference`, `customer` and `sku`, purchases by `reference` and `sku`, and claims and stock reports by
`reference`. [src/rejections.stet](src/rejections.stet) lists the reasons for a rejection.

`GET /healthz` gets 503 if the database hasn't answered it in ten seconds, and 200 again once it does,
with no restart. A copy that's only busy with claims or waiting writes gets 200.

## Putting a mistake right

Billing can do each of these. None of them issues a credit, or changes the answer to an earlier claim.

**Correct a purchase's price** by sending `{"unit_price": 10.00}`. That becomes what was paid for all
of its units, and applies to whatever is matched from then on, whatever the resale's date. The
purchase keeps its id, its place in the order of matching and its share of the stock. Sending the
price that it already has gets 200, and changes nothing. Any other price gets 409 in two cases:

- `has_price_cuts` means that the purchase has a price cut, so withdraw that first.
- Otherwise, `already_claimed` means that a live claim's credit would take its units below the
  approved price. Units that earned nothing, or have been returned, never stand in the way.

To stop the unclaimed units from earning too much in that second case, record a price cut on them,
from the price that was keyed to the right one. Once a resale is matched to those units, the cut
stands for good, and so the purchase's own price can no longer be corrected.

**Delete a purchase** if anything else about it is wrong. That gets 409 if it has ever been matched
(`already_claimed`), or otherwise while it has a price cut (`has_price_cuts`).

**Withdraw a price cut** to give its units back their cost, their earlier cuts and their place in the
order of matching. That gets 409 while any of them has a later cut (`cut_again`), and for good once a
resale has been matched to any of them (`already_claimed`), even if they were returned.

**Withdraw a stock report** if its count was too low, since a higher count doesn't undo a lower one.
The reference of a report or a cut that's withdrawn can be used again.

## Stock reports

The service never hears of ordinary sales, so a report says what was left at the end of a day,
including any units in transit.

    post $ACME /distributors/1/stock-reports '{"reference": "JAN", "counted_on": "2026-01-31",
      "lines": [{"sku": "CB-20", "on_hand": 70}]}'

Resales after that day can then take only that many units from the purchases made by it, and those
are the newest. Here 48 are already claimed, so 22 are left. Units that a report keeps from a line
are rejected as `not_in_stock`, and can be sent again. [NOTES.md](NOTES.md) has the exact rule.

## What's proved, and what's tested

No proof can see what a SQL statement does. So the proofs cover the decisions, the database checks
what's saved, and tests cover the statements in between.

**Proved of one line,** given the approvals, purchases, reports, matches and returns that are loaded
for it. That the right ones are loaded, and in the order that NOTES.md gives, is only tested.
- A resale takes no more units from a purchase than are unclaimed, and no more from an approval than
  it has left. Each match has an open approval for that day, and a purchase made by then.
- A unit earns its cost less the approved price, or nothing if it already costs less. So its credit
  never takes it below that price.
- A resale's credited and returned units aren't matched again. Its other units are all matched,
  unless the approvals or the purchases run out. Those are used up in order.
- Each unit of a resale that matching leaves out gets a reason that fits. `limit_reached` means that
  the line asked for more than its open approvals had left, even if none of that was then used. Of
  the units that they had room for, as many get `not_in_stock` as the reports kept back.
- The purchases' shares of the stock fit every report from before the resale. The newest purchases
  get theirs first, and a unit is left out only if a report that counted it has no allowance left.
  That the resale then keeps to those shares is only tested.
- A return takes back just what each of its units earned, and no unit comes back twice. The resale's
  unmatched units come back first. The matched ones follow in order, whether or not they earned
  anything. Returning everything takes back the whole credit.
- When a return is sent again, the units that count as new are just those beyond what its reference
  has had accepted, and none if its resale or day differs. That the server then settles those and no
  others, and so never takes back more than the largest quantity sent, is only tested.

**Proved of a run of steps,** in a model of the books, [src/ledger.stet](src/ledger.stet). Its steps
are purchases, corrections, price cuts and their withdrawals, approvals, amendments, resales (new or
sent again) and returns. After any of them, in any order:
- A purchase's live claims are within the units that were bought, and an approval's are within its
  limit.
- A purchase's units cost, in all, what was paid less the cuts that are recorded at the time. No live
  credit takes a unit's cost below the approved price.
- Each claimed unit has earned its cost less the approved price, or nothing if it costs less. The
  exception is a unit whose price was corrected after it was matched, which keeps what it earned.
- A correction gives all of a purchase's units the new price, and changes no match, credit or other
  purchase. It's refused in just the two cases under "Putting a mistake right". One that's refused, or has
  the same price, changes nothing.
- A resale's net credit is what was earned by its matched units that haven't come back. So it's never
  negative, and it's zero once they've all come back.
- Withdrawing a cut changes no match, and no resale's credit. That its units get their place back,
  and when it's refused, are only tested.

The server doesn't run the ledger. They share the code that matches a resale, picks a cut's units and
reverses a return. That they save the same rows, and refuse the same corrections, is only tested.
The ledger takes one step at a time, and its rules hold whatever the stock reports say. It knows
nothing of distributors, customers, products, references or deleting a purchase. So it isn't proved
that a claim or a return that's sent twice counts only once. That's tested, and the database refuses
a second claim with the same reference.

**Also proved:**
- A cut gets exactly its quantity of the unclaimed units at its price, if there are that many. It
  never takes one and leaves another that reached the price on an earlier day, or on the same day by
  a cut that was entered first. That the right units and days are loaded for it, in the order of
  entry, is only tested.
- `could_still_cost` is the most that any choice of units could earn, from the stock that's counted
  and within the limit. Which stock that is, and what's left of the limit, are only tested.
- A match or a return changes a report's allowance as NOTES.md says. That each line of a claim passes
  that change on to the next is only tested.
- The order for a claim's lines has each of them once. It's by date, and then as they were sent,
  except that a return waits for its own resale if that's on the same day.
- A claim asks the database to lock its approvals before it settles any line. That the right ones get
  locked is only tested.
- A claim of several lines is answered with at most 10,000 matches. That's checked after each line,
  and that a claim within the limit is taken is only tested.
- The queue's rule never starts a write whose distributor or approval is in use. It makes a write
  wait only for a running or earlier one that needs the same distributor or approval, or makes a claim
  wait because eight others are ahead of it. A write that's waiting behind a claim holds nobody up.
  That the queue follows this rule, that each write names the right distributor and approvals, and
  what happens between copies are only tested.

**Checked by the database at every commit:**
- Live claims stay within each purchase, each resale and each approval's shared limit.
- A new match has the right distributor, customer, product, dates and credit. A change to its resale
  has to fit it, and its approval can't end before the sale while it's live.
- A purchase's costs, in all, allow for all of its cuts. No cut is changed, or deleted with its
  purchase. Units change their cost only by a cut or a correction, and a cut's withdrawal puts them
  back where they were.
- Only a purchase's price can change. Its units' cost changes with it, only while it has no cuts, and
  can't fall below the `paid` of a live match that earned credit. A match's `paid` never changes.
- A reversal has its match's unit credit. It belongs to a return of the same resale, which reverses
  no more units than came back.
- Units that are added to a return have its resale and day, and count on from those that it had.
- A claim's credit is its matches less its reversals, and is its own distributor's next in number.
- No claim, match, return, reversal or credit is deleted.
- The first admin has no stored token.

**Only tested:**
- Finding, ordering and saving the rows, correcting a resale, future dates, and why a return is
  rejected. The server is compared with a model that follows each unit, over several products,
  customers and lines, as approvals are amended and time passes. Generated requests look for a 500.
- Which cuts can be withdrawn, and what that puts back. The model withdraws cuts too, and the
  migration that finds where older cuts took their units from has an example.
- Entering and withdrawing stock reports, that neither changes a credit, and the stock that's shown.
  The model follows reports too, and after each step the saved rows are checked for a report whose
  allowance has been passed. A script times the largest claims after three years of reports.
- That a corrected purchase keeps its place and its share, and the `paid` and `price_cuts` that a
  claim or a return shows. The model corrects prices too, and the migration that gives older matches
  their `paid` has an example. A script corrects the largest purchase between the largest claims.
- Roles, and keeping distributors apart. Every route is tried as the wrong caller. Scenes are also
  played twice, with different purchases, prices and claims for one distributor, and another has to
  be sent the same replies in both. It can still see how much of a shared limit is used, and from an
  approval's id, how many were entered before it. How long a reply takes isn't compared.
- Replacing a token. Every route is tried with one that's replaced while the request arrives, and so
  are a claim, a report, a correction, a deletion and an amendment that are waiting for a lock.
- Retries, and requests that arrive at once. The tests inject faults into a claim, race it with
  other writes, and send the largest claims to two copies of the built program. While writes of each
  kind pile up behind a claim, on its copy or another, other callers have to be answered about as
  quickly as before.
- `/healthz`. It's probed while the database refuses connections, is silent and comes back, and has
  to stay 200 while 20 of the largest claims arrive at once.
