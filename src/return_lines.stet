// Settles a claim's return line: loads what reversal.stet needs, and saves what it takes back.
import format
import sql { Row }
import time { Date }
import server/db { Tx }
import server/row
import ./access { Books }
import ./lines { Basis, Outcome, Part, ReturnLine }
import ./rejections { Reason, Rejection }
import ./reversal { Accepted, Earned }
import ./settlement { Settlement }
import ./values { Money, Quantity, Units }

pub fn settle(edit settlement: Settlement, edit tx: Tx, line: ReturnLine) -> Outcome {
  so_far = accepted_under(settlement.sender.books, edit tx, line.reference)
  repeated = reversal.repeated_units(line, so_far)
  rest = if repeated < line.quantity {
    settle_rest(edit settlement, edit tx, line, repeated)
  } else {
    Rest {}
  }

  rejected = rejections.of(repeated, :repeated_return) + rest.rejections
  Outcome(line.reference, rest.accepted, -rest.amount, rest.parts, rejected)
}

// What became of the units that weren't repeats. `amount` is the credit that they took back.
data Rest {
  accepted: Units = 0,
  amount: Money = 0,
  parts: List<Part> = [],
  rejections: List<Rejection> = [],
}

data Resale is Row { id: Int, sku: Text, sold_on: Date, kept: Units }

fn settle_rest(
  edit settlement: Settlement,
  edit tx: Tx,
  line: ReturnLine,
  repeated: Units,
) -> Rest {
  saved = tx.one<Resale>("""
    select id, sku, sold_on, quantity - returned as kept
    from {access.resales(settlement.sender.books)} where reference = {line.resale}
    """)
  if saved is some(resale) and resale.sold_on <= line.returned_on {
    return take_back(edit settlement, edit tx, line, repeated, resale)
  }

  // Lines are settled by date, so a resale of this claim's that hasn't been saved is a later one
  // too.
  is_later = saved is not none or settlement.has_resale(line.resale)
  reason: Reason = if is_later { :before_resale } else { :unknown_resale }
  Rest { rejections: rejections.of(line.quantity - repeated, reason) }
}

// Accepts as many of the rest as the customer still has, and reverses what they earned.
fn take_back(
  edit settlement: Settlement,
  edit tx: Tx,
  line: ReturnLine,
  repeated: Units,
  resale: Resale,
) -> Rest {
  wanted = line.quantity - repeated
  matches = latest_matches(settlement.sender.books, edit tx, resale.id)
  taken = reversal.take_back(wanted, resale.kept, matches.map(each => each.earned))

  var parts = List<Part>()
  if Quantity.of(taken.accepted) is some(accepted) {
    return_id = save_return(settlement, edit tx, resale.id, line, repeated, accepted)
    for at, undone in taken.undone {
      quantity = Quantity.of(undone) else continue
      saved = matches[at]
      save_reversal(settlement, edit tx, return_id, saved, quantity)
      settlement.add_reversal(resale.sku, saved.purchase_id, line.returned_on, quantity)
      parts.push(Part {
        quantity,
        basis: format.Flat(copy saved.basis),
        unit_credit: saved.earned.unit_credit,
      })
    }
  }

  rejected = rejections.of(wanted - taken.accepted, :more_than_sold)
  Rest { accepted: taken.accepted, amount: taken.amount, parts, rejections: rejected }
}

fn accepted_under(books: Books, edit tx: Tx, reference: Str) -> Accepted? {
  tx.one<Accepted>("""
    select returned_on, accepted_before + quantity as units,
      (select reference from {access.resales(books)} where id = customer_return.resale_id) as resale
    from {access.returns(books)} where reference = {reference}
    order by accepted_before desc limit 1
    """)
}

data SavedMatch is Row {
  id: Int,
  earned: Earned,
  lot_id: Int,
  purchase_id: Int,
  approval_id: Int,
  basis: Basis,
}

// The latest comes first, so a return leaves the credit that a smaller sale would have earned.
fn latest_matches(books: Books, edit tx: Tx, resale_id: Int) -> List<SavedMatch> {
  tx.all<SavedMatch>("""
    select resale_match.id, live, unit_credit, lot_id, purchase_id, approval_id,
      approval.reference as approval, approval.price as approved_price,
      purchase.reference as purchase, paid, unit_price - cost as price_cuts
    from {access.matches(books)}
      join {access.shared_approvals(books)} on approval.id = approval_id
      join {access.lots(books)} on lot.id = lot_id
      join {access.purchases(books)} on purchase.id = purchase_id
    where resale_id = {resale_id} and live > 0
    order by resale_match.id desc
    """)
}

fn save_return(
  settlement: Settlement,
  edit tx: Tx,
  resale_id: Int,
  line: ReturnLine,
  accepted_before: Units,
  accepted: Quantity,
) -> Int {
  (sender, claim_id) = (settlement.sender, settlement.claim_id)
  tx.must_change("""
    update {access.editable_resales(sender)} set returned = returned + {accepted}
    where id = {resale_id}
    """)
  row.required(tx.execute_one<Int>("""
    insert into {access.editable_returns(sender)}
      (distributor_id, claim_id, resale_id, reference, accepted_before, quantity, returned_on)
    values ({sender.distributor_id()}, {claim_id}, {resale_id}, {line.reference},
      {accepted_before}, {accepted}, {line.returned_on})
    returning id
    """))
}

// The units go back to their lot, and no longer count toward their approval's limit.
fn save_reversal(
  settlement: Settlement,
  edit tx: Tx,
  return_id: Int,
  saved: SavedMatch,
  quantity: Quantity,
) {
  (sender, claim_id) = (settlement.sender, settlement.claim_id)
  tx.execute("""
    insert into {access.editable_reversals(sender)}
      (distributor_id, claim_id, return_id, match_id, quantity, unit_credit)
    values ({sender.distributor_id()}, {claim_id}, {return_id}, {saved.id},
      {quantity}, {saved.earned.unit_credit})
    """)
  tx.must_change("""
    update {access.editable_matches(sender)} set returned = returned + {quantity}
    where id = {saved.id}
    """)
  tx.must_change("""
    update {access.editable_lots(sender)} set claimed = claimed - {quantity}
    where id = {saved.lot_id}
    """)
  tx.must_change("""
    update {access.claimable_approvals(sender)} set used = used - {quantity}
    where id = {saved.approval_id}
    """)
}
