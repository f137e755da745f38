// Settles a claim's resale line: loads what resale.stet needs to judge it, and saves the verdict.
import format
import sql { Row }
import server/db { Tx }
import server/row
import ./access { Books, InTurn, Sender }
import ./lines { Basis, Line, Outcome, Part, ResaleLine }
import ./matching { Lot, Match, Offer }
import ./resale { Tally }
import ./settlement { Settlement }
import ./shares { Shares }
import ./shelf { Cutoff }
import ./stock
import ./values { Money, Price, Units }

pub fn settle(edit settlement: Settlement, edit tx: Tx, line: ResaleLine) -> Outcome {
  (resale_id, tally) = record(settlement.sender, edit tx, line)
    else return Line.resale(line).rejected_as(:differs_from_earlier)

  books = settlement.sender.books
  approvals = offers_for(books, edit tx, line).filter(each => settlement.may_use(each.offer.id))
  offers = approvals.map(each => each.offer)
  approved = resale.approved_units(tally, line.sold_on, offers)
  cutoff = settlement.cutoff(line.sku, line.sold_on)
  lots = oldest_lots(books, edit tx, line, cutoff, approved)
  kept_back = cutoff?.kept_back else 0
  verdict = resale.judge(tally, line.sold_on, offers, lots.map(each => each.lot), kept_back)

  var parts = List<Part>()
  for found in verdict.matches {
    (approval, source) = (approvals[found.offer_at], lots[found.lot_at])
    save_match(settlement, edit tx, resale_id, approval.offer, source, found)
    settlement.add_match(line.sku, source.purchase_id, line.sold_on, found.quantity)

    basis = Basis {
      approval: approval.reference,
      purchase: source.purchase,
      paid: source.paid,
      price_cuts: source.paid - source.lot.cost,
      approved_price: approval.offer.price,
    }

    parts.push(Part {
      quantity: found.quantity,
      basis: format.Flat(basis),
      unit_credit: found.unit_credit,
    })
  }

  accepted = verdict.matches.sum(found => found.quantity)
  credit: Money = verdict.matches.sum(found => found.unit_credit * found.quantity)
  Outcome(line.reference, accepted, credit, parts, verdict.rejections)
}

data Earlier is Row { id: Int, line: ResaleLine, returned: Units, live: Units, match_count: Int }

// Saves the resale, even if none of it will be matched, and returns its id. Until some of it has
// been matched, the distributor can correct it by sending it again. Returns none if it's too late.
fn record(sender: InTurn<Sender>, edit tx: Tx, line: ResaleLine) -> (Int, Tally)? {
  (resales, matches) = (access.editable_resales(sender), access.matches(sender.books))
  found = tx.one<Earlier>("""
    select resale.*, coalesce(sum(resale_match.live), 0) as live, count(resale_match.id) as match_count
    from {resales} left join {matches} on resale_match.resale_id = resale.id
    where reference = {line.reference}
    group by resale.id, resale.distributor_id, reference, customer, sku, resale.quantity, sold_on, resale.returned
    """)
  earlier = found else {
    id = row.required(tx.execute_one<Int>("""
      insert into {resales} (distributor_id, reference, customer, sku, quantity, sold_on)
      values ({sender.distributor_id()}, {line.reference}, {line.customer}, {line.sku},
        {line.quantity}, {line.sold_on})
      returning id
      """))
    return (id, Tally { sold: line.quantity })
  }

  if earlier.line != line {
    if earlier.match_count > 0 or line.quantity < earlier.returned { return none }
    tx.must_change("""
      update {resales} set customer = {line.customer}, sku = {line.sku},
        quantity = {line.quantity}, sold_on = {line.sold_on}
      where id = {earlier.id}
      """)
  }

  (earlier.id, Tally { sold: line.quantity, returned: earlier.returned, live: earlier.live })
}

data NamedOffer is Row { offer: Offer, reference: Text }

// The lowest price comes first, and then the approval that ends soonest.
fn offers_for(books: Books, edit tx: Tx, line: ResaleLine) -> List<NamedOffer> {
  tx.all<NamedOffer>("""
    select * from {access.shared_approvals(books)}
    where customer = {line.customer} and sku = {line.sku}
    order by price, ends_on, id
    """)
}

data NamedLot is Row { lot: Lot, purchase_id: Int, purchase: Text, paid: Price }

// A product may have thousands of unclaimed lots, and most lines need one or two. So a line first
// loads a few, and starts again with several times as many until it has enough. Growing this fast,
// even a line that needs 10,000 lots takes only five statements.
const first_lot_limit = 8
const lot_limit_growth = 8

// Returns enough of the oldest lots to cover the `wanted` units, or all that there are. Within a
// purchase, the units that had been cut by the day of the sale come first, since they were the ones
// in stock. Any that were cut after it come last, since they hadn't been sold.
fn oldest_lots(
  books: Books,
  edit tx: Tx,
  line: ResaleLine,
  cutoff: Cutoff?,
  wanted: Units,
) -> List<NamedLot> {
  if wanted == 0 { return [] }
  var limit = first_lot_limit
  loop {
    var lots = tx.all<NamedLot>("""
      select lot.id, lot.purchased_on, cost, units - claimed as unclaimed,
        purchase_id, purchase.reference as purchase, purchase.unit_price as paid
      from {stock.lots_for(books, line.sku, line.sold_on, cutoff)}
        join {access.purchases(books)} on purchase.id = lot.purchase_id
      order by lot.purchased_on, purchase_id, coalesce(cut_on > {line.sold_on}, false), cost, lot.id
      limit {limit}
      """)
    var left = Shares.under(cutoff)
    for edit each in lots {
      each.lot.unclaimed = left.draw(each.purchase_id, each.lot.unclaimed)
    }

    if lots.size < limit or lots.sum(each => each.lot.unclaimed) >= wanted { return lots }
    limit *= lot_limit_growth
  }
}

fn save_match(
  settlement: Settlement,
  edit tx: Tx,
  resale_id: Int,
  offer: Offer,
  source: NamedLot,
  found: Match,
) {
  (sender, claim_id) = (settlement.sender, settlement.claim_id)
  tx.execute("""
    insert into {access.editable_matches(sender)}
      (distributor_id, claim_id, resale_id, approval_id, lot_id, quantity, unit_credit, paid)
    values ({sender.distributor_id()}, {claim_id}, {resale_id}, {offer.id}, {source.lot.id},
      {found.quantity}, {found.unit_credit}, {source.paid})
    """)
  tx.must_change("""
    update {access.editable_lots(sender)} set claimed = claimed + {found.quantity}
    where id = {source.lot.id}
    """)
  tx.must_change("""
    update {access.claimable_approvals(sender)} set used = used + {found.quantity}
    where id = {offer.id}
    """)
}
