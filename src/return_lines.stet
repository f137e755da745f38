// Settles a claim's return line: loads what reversal.stet needs, and saves what it takes back.
import format
import sql { Row }
import time { Date }
import server/db { Tx }
import server/row
import ./access { Books, Claimant }
import ./lines { Basis, Line, Outcome, Part, ReturnLine }
import ./rejections { Reason }
import ./reversal { Accepted, Earned }
import ./shelf { Shelf }
import ./values { Quantity, Units }

data Resale is Row { id: Int, sku: Text, sold_on: Date, kept: Units }

// `sent` has all of the claim's lines.
pub fn settle(
  claimant: Claimant,
  edit tx: Tx,
  claim_id: Int,
  edit shelves: Map<Text, Shelf>,
  sent: [Line],
  line: ReturnLine,
) -> Outcome {
  books = claimant.books()
  repeated = reversal.repeated_units(line, accepted_under(books, edit tx, line.reference))
  rest = line.quantity - repeated
  if rest == 0 {
    return Outcome.rejected(line.reference, line.quantity, :repeated_return)
  }

  resale = tx.one<Resale>("""
    select id, sku, sold_on, quantity - returned as kept from {access.resales(books)}
    where reference = {line.resale}
    """)
    else return Outcome.rejected(line.reference, line.quantity, why_unsaved(line.resale, sent))
  repeats = rejections.of(repeated, :repeated_return)
  if line.returned_on < resale.sold_on {
    return Outcome(line.reference, 0, 0, [], repeats + rejections.of(rest, :before_resale))
  }

  matches = latest_matches(books, edit tx, resale.id)
  taken = reversal.take_back(rest, resale.kept, matches.map(each => each.earned))
  rejected = repeats + rejections.of(rest - taken.accepted, :more_than_sold)
  accepted = Quantity.of(taken.accepted) else return Outcome(line.reference, 0, 0, [], rejected)

  return_id = save_return(claimant, edit tx, claim_id, resale.id, line, repeated, accepted)
  var parts = List<Part>()
  for at, undone in taken.undone {
    quantity = Quantity.of(undone) else continue
    saved = matches[at]
    save_reversal(claimant, edit tx, claim_id, return_id, saved, quantity)
    if edit shelves.get(resale.sku) is some(shelf) {
      shelf.add_reversal(saved.purchase_id, line.returned_on, quantity)
    }

    parts.push(Part {
      quantity,
      basis: format.Flat(copy saved.basis),
      unit_credit: saved.earned.unit_credit,
    })
  }

  Outcome(line.reference, accepted, -taken.amount, parts, rejected)
}

// Lines are settled by date, so a resale of this claim's that hasn't been saved is dated after its
// return.
fn why_unsaved(resale: Str, sent: [Line]) -> Reason {
  is_in_claim = sent.any(line => line is :resale(sale) and sale.reference == resale)
  if is_in_claim { :before_resale } else { :unknown_resale }
}

fn accepted_under(books: Books, edit tx: Tx, reference: Str) -> Accepted? {
  tx.one<Accepted>("""
    select returned_on, accepted_before + quantity as units,
      (select reference from {access.resales(books)} where id = customer_return.resale_id) as resale
    from {access.returns(books)} where reference = {reference}
    order by accepted_before desc limit 1
    """)
}

data SavedMatch is Row {
  earned: Earned,
  lot_id: Int,
  purchase_id: Int,
  approval_id: Int,
  basis: Basis,
}

// The latest comes first, so a return leaves the credit that a smaller sale would have earned.
fn latest_matches(books: Books, edit tx: Tx, resale_id: Int) -> List<SavedMatch> {
  tx.all<SavedMatch>("""
    select resale_match.id, live, unit_credit, lot_id, purchase_id, approval_id,
      approval.reference as approval, approval.price as approved_price,
      purchase.reference as purchase, paid, unit_price - cost as price_cuts
    from {access.matches(books)}
      join {access.shared_approvals(books)} on approval.id = approval_id
      join {access.lots(books)} on lot.id = lot_id
      join {access.purchases(books)} on purchase.id = purchase_id
    where resale_id = {resale_id} and live > 0
    order by resale_match.id desc
    """)
}

fn save_return(
  claimant: Claimant,
  edit tx: Tx,
  claim_id: Int,
  resale_id: Int,
  line: ReturnLine,
  accepted_before: Units,
  accepted: Quantity,
) -> Int {
  tx.must_change("""
    update {access.editable_resales(claimant)} set returned = returned + {accepted}
    where id = {resale_id}
    """)
  row.required(tx.execute_one<Int>("""
    insert into {access.editable_returns(claimant)}
      (distributor_id, claim_id, resale_id, reference, accepted_before, quantity, returned_on)
    values ({claimant.books().distributor_id}, {claim_id}, {resale_id}, {line.reference},
      {accepted_before}, {accepted}, {line.returned_on})
    returning id
    """))
}

// The units go back to their lot, and their share of the limit goes back to their approval.
fn save_reversal(
  claimant: Claimant,
  edit tx: Tx,
  claim_id: Int,
  return_id: Int,
  saved: SavedMatch,
  quantity: Quantity,
) {
  tx.execute("""
    insert into {access.editable_reversals(claimant)}
      (distributor_id, claim_id, return_id, match_id, quantity, unit_credit)
    values ({claimant.books().distributor_id}, {claim_id}, {return_id}, {saved.earned.id},
      {quantity}, {saved.earned.unit_credit})
    """)
  tx.must_change("""
    update {access.editable_matches(claimant)} set returned = returned + {quantity}
    where id = {saved.earned.id}
    """)
  tx.must_change("""
    update {access.editable_lots(claimant.locked)} set claimed = claimed - {quantity}
    where id = {saved.lot_id}
    """)
  tx.must_change("""
    update {access.claimable_approvals(claimant)} set used = used - {quantity}
    where id = {saved.approval_id}
    """)
}
