# Special Price Claims

Distributors buy a manufacturer's products at a standard price. Sometimes a sales manager approves a
lower price for resales to one customer, and the distributor then claims the difference. This HTTP
service checks those claims for the manufacturer, and keeps its data in Postgres.

Sales managers enter the approvals. Billing records what each distributor bought, and any price cuts
that it has already credited. Distributors report their stock, and send claims that list their
resales and their customers' returns. The service matches each resale to an approval and an earlier
purchase, issues the credit, and says why it rejected any units. It also shows what each approval
could still cost.

[SPEC.md](SPEC.md) is the owner's brief, and [NOTES.md](NOTES.md) has the detailed rules.

## Settling a first claim

You need `stet`, Postgres 14 or later, `openssl` and `curl` 7.82 or later. Paste these commands into a
shell in the project's folder. The first few build the server, start it on port 8080 with an empty
development database, and wait until it answers.

    stet build
    export ADMIN_TOKEN=$(openssl rand -hex 16)
    DATA=$(mktemp -d) kit/bin/with-database tmp/main > server.log 2>&1 &
    SERVER=$!
    curl -s --retry 60 --retry-delay 1 --retry-connrefused 127.0.0.1:8080/healthz; echo

    get() { curl -sS "127.0.0.1:8080$2" -H "Authorization: Bearer $1"; echo; }
    post() { curl -sS "127.0.0.1:8080$2" -H "Authorization: Bearer $1" --json "$3"; echo; }

The admin adds a product, a customer and the distributor Acme, and gives Acme a token.

    post $ADMIN_TOKEN /products '{"sku": "CB-20", "name": "20 A breaker", "standard_price": 10.00}'
    post $ADMIN_TOKEN /customers '{"code": "CITY", "name": "City Hospital"}'
    post $ADMIN_TOKEN /distributors '{"name": "Acme"}'
    post $ADMIN_TOKEN /accounts '{"name": "ann", "role": "distributor", "distributor_id": 1}'
    ACME=$(post $ADMIN_TOKEN /accounts/2/token '' | cut -d '"' -f 4)

Acme bought 100 units at 10.00, and their price was later cut to 9.50. It's approved a price of 7.00
for 50 units that it sells to the hospital.

    post $ADMIN_TOKEN /distributors/1/purchases '{"reference": "PO-1", "sku": "CB-20",
      "quantity": 100, "unit_price": 10.00, "purchased_on": "2026-01-05"}'
    post $ADMIN_TOKEN /distributors/1/purchases/1000000001/price-cuts '{"reference": "CUT-1",
      "quantity": 100, "from_price": 10.00, "to_price": 9.50, "cut_on": "2026-01-20"}'
    post $ADMIN_TOKEN /approvals '{"reference": "SPA-1", "customer": "CITY", "sku": "CB-20",
      "price": 7.00, "starts_on": "2026-01-01", "ends_on": "2026-06-30", "quantity_limit": 50,
      "distributor_ids": [1]}'

Acme claims for a resale of 60 units, of which 12 came back.

    post $ACME /distributors/1/claims '{"reference": "FEB", "lines": [
      {"type": "resale", "reference": "INV-7/1", "customer": "CITY", "sku": "CB-20",
       "quantity": 60, "sold_on": "2026-02-10"},
      {"type": "return", "reference": "RMA-1", "resale": "INV-7/1",
       "quantity": 12, "returned_on": "2026-02-20"}]}'
    get $ADMIN_TOKEN /approvals/1

Of the 60 units, 50 earn 2.50 each, and 10 are rejected as `limit_reached`. The return takes back
those 10, and two that were credited. So the claim's `credit` is 120.00, and the approval
`could_still_cost` 5.00.

The service never hears of ordinary sales. So a stock report says what was left at the end of a day,
including any units in transit, and later resales can take only that many of the earlier purchases.

    post $ACME /distributors/1/stock-reports '{"reference": "JAN", "counted_on": "2026-01-31",
      "lines": [{"sku": "CB-20", "on_hand": 70}]}'
    get $ACME '/distributors/1/stock?sku=CB-20&on=2026-02-15'

Of those 70 units, 48 are already claimed, so 22 are left. When you've finished, stop the server.

    kill $SERVER

## Running it on your own database

Run the program with `DATABASE_URL` and an `ADMIN_TOKEN` of at least 16 bytes. It makes its own
tables, and any number of copies can share a database. `HOST` and `PORT` say where it listens, and
`HOSTS` lists the names that it answers to.

Claims, and writes that wait for another copy, can hold ten of a copy's 16 connections, so if you set
`SQL_POOL`, keep it well above ten. Each waiting write keeps its caller's connection open, and those
may take three eighths of `ulimit -Hn`.

To upgrade, stop all of the old copies, and then start the new ones. They update the tables as they
start, and an older build may then refuse to run on them.

## Routes

An account's role is `distributor`, `sales`, `billing` or `admin`. The last three are employees, and
an admin may do all that the other two may. Below, `…` is `/distributors/:id`, and its readers are
employees and that distributor's own accounts.

| Route | Who | What |
|-|-|-|
| `POST /distributors`, `POST` and `GET /accounts` | admin | Adds distributors and accounts |
| `POST /accounts/:id/token` | admin | Gives a new token, and ends the last one. Account 1's is `ADMIN_TOKEN`, so it gets 409 |
| `GET /me` | anyone signed in | The caller's role and `distributor_id` |
| `POST /products`, `PATCH /products/:id` | billing | Products, and their `standard_price` |
| `POST /customers` | sales | The customers that approvals name |
| `GET /distributors`, `/products`, `/customers` | employees | Lists them |
| `POST /approvals` | sales | Approves a price |
| `PATCH /approvals/:id` | sales | Changes `quantity_limit`, `ends_on` or `is_closed` |
| `PUT /approvals/:id/distributors/:id` | sales | Shares it with another distributor |
| `GET /approvals`, `/approvals/:id` | employees | With `credited` and `could_still_cost` |
| `GET …/approvals` | readers | With `remaining`, but no amounts spent or other distributors |
| `POST …/purchases`, `DELETE …/purchases/:id` | billing | Records a purchase, or deletes one |
| `PATCH …/purchases/:id` | billing | Corrects its `unit_price` |
| `POST …/purchases/:id/price-cuts` | billing | Records a cut on unclaimed units that cost `from_price` |
| `DELETE …/purchases/:id/price-cuts/:cut` | billing | Withdraws a cut |
| `GET …/purchases`, `…/purchases/:id` | readers | The second has its cuts, and its claimed units |
| `POST …/stock-reports` | that distributor, billing | Records the units `on_hand` of up to 1,000 products |
| `GET …/stock-reports`, `…/stock-reports/:id` | readers | The second has its lines |
| `DELETE …/stock-reports/:id` | billing | Withdraws a report |
| `GET …/stock?sku=CB-20&on=2026-02-15` | readers | The `units` of each purchase that a resale on that day could take, oldest first |
| `POST …/claims` | that distributor | Settles up to 1,000 lines, and answers each in order |
| `GET …/claims`, `…/claims/:id` | readers | The second has the answer as it was given |
| `GET …/credits?from_number=1` | readers | The credits to pay, numbered with no gaps |
| `GET /healthz` | anyone | Says whether this copy can serve |

A list has up to 100 `items`, and a `next` to pass as `?after=`. Approvals can be filtered by
`reference`, `customer` and `sku`, purchases by `reference` and `sku`, and claims and stock reports by
`reference`. [src/rejections.stet](src/rejections.stet) lists the reasons for a rejection.

`GET /healthz` answers within 15 seconds. It gets 503 if the database hasn't answered it in ten, and
200 again once it does, with no restart. A copy that's only busy with claims or waiting writes gets 200.

## Putting a mistake right

Billing can do each of these. None of them issues a credit, or changes the answer to an earlier claim.

**Correct a purchase's price** by sending `{"unit_price": 10.00}`. That becomes what was paid for all
of its units, and applies to whatever is matched from then on, whatever the resale's date. The
purchase keeps its id, its place in the order of matching and its share of the stock. Sending the
price that it already has gets 200, and changes nothing. Any other price gets 409 in two cases:

- `has_price_cuts` means that the purchase has a price cut, so withdraw that first.
- Otherwise, `already_claimed` means that a live claim's credit would take its units below the
  approved price. Units that earned nothing, or have been returned, never stand in the way.

To stop the unclaimed units from earning too much in that second case, record a price cut on them,
from the price that was keyed to the right one. Once a resale is matched to those units, the cut
stands for good, and so the purchase's own price can no longer be corrected.

**Delete a purchase** if anything else about it is wrong. That gets 409 if it has ever been matched
(`already_claimed`), or otherwise while it has a price cut (`has_price_cuts`).

**Withdraw a price cut** to give its units back their cost, their earlier cuts and their place in the
order of matching. That gets 409 while any of them has a later cut (`cut_again`), and for good once a
resale has been matched to any of them (`already_claimed`), even if they were returned.

**Withdraw a stock report** if it's wrong, since a higher count doesn't undo a lower one. Lines that it
left `not_in_stock` can then be sent again. A withdrawn report's or cut's reference is free to use.

## What's proved, and what's only tested

`stet prove` checks the proofs, and `stet test --scripts` runs the tests. No proof can see what a SQL
statement does, so the proofs are about the service's decisions, given the rows that it has loaded.

### Proved

- A resale takes no more units than its purchases have unclaimed, or than its approvals have left.
  Each match has an open approval for that day, and a purchase that was made by then.
- A unit earns its cost less the approved price, or nothing if it already costs less.
- A resale's credited and returned units aren't matched again. Its other units are matched unless the
  approvals or the purchases run out, and each that's left gets a reason.
- A return takes back just what each of its units earned, and no unit comes back twice. If it's sent
  again, only the units beyond those that were accepted count as new.
- A price cut takes exactly its quantity, if there are that many unclaimed units at its price. It
  takes those that have been at that price longest.
- Each purchase's share of the stock is worked out so that they fit every earlier report.
- `could_still_cost` is the most that the units it counts could earn, within what's left of the limit.
- In a model of the books, [src/ledger.stet](src/ledger.stet), no run of purchases, corrections, cuts,
  withdrawals of cuts, approvals, amendments, resales and returns breaks the three rules in SPEC.md.
  A unit supports at most one live claim, no live credit takes it below the approved price, each limit
  holds, and a resale's net credit is what its unreturned units earned.

### Checked by the database

At every commit, the database checks that live claims stay within each purchase, resale and limit,
that each new match is supported and earns the right amount, that a return reverses what was earned,
and that each claim's credit adds up. It won't delete a claim, a match, a return or a credit.

### Only tested

- That the server loads the right rows in the right order, keeps to the shares, and saves what it has
  decided. The server never runs the ledger. Over random steps, it's compared with that, and with a
  separate model that follows each unit.
- That a claim or a return that's sent twice counts once, even after a fault or on two copies at once.
- Future dates, why a return is rejected, correcting a resale, and when the server refuses a
  correction, a deletion or a withdrawal.
- Roles, replaced tokens, and keeping distributors apart. Every route is tried as the wrong caller.
  Whether a reply's timing gives anything away isn't tested.
- That writes which arrive at once take turns, and that those which wait don't hold up other callers.
- `/healthz` during outages, upgrades from earlier tables, and the time that the largest claims take.
