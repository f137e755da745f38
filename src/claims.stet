// A claim is a batch of a distributor's lines, which is settled in one transaction as it arrives.
import error
import json { Json }
import time
import server/db { Tx }
import server/http { Created }
import server/verbs { Verbs }
import ./access { Claimant }
import ./lines { Line, Outcome }
import ./resale_lines
import ./return_lines
import ./values { Code, Money }

pub fn add_routes(edit router: http.Router<Text>) {
  router.with(http.Options { max_body: 1 << 20 }, group => {
    group.change("POST /distributors/:distributor/claims", submit)
  })
}

type Lines = List<Line> where 1 <= it.size <= 1000
data NewClaim is Json { reference: Code, lines: Lines }

data Claim is Json { id: Int, reference: Text, credit: Money, lines: List<Outcome> }

fn submit(claimant: Claimant, edit tx: Tx, new: NewClaim) -> Created<Claim> {
  claims = access.editable_claims(claimant)
  id = tx.execute_one<Int>("""
    insert into {claims} (distributor_id, reference)
    values ({claimant.books().distributor_id}, {new.reference})
    on conflict (distributor_id, reference) do nothing returning id
    """)
    else fail error.conflict("A claim already has that reference.", code: "taken")

  outcomes = settle_all(claimant, edit tx, id, new.lines)
  credit = outcomes.sum(outcome => outcome.credit)
  tx.must_change("update {claims} set credit = {credit} where id = {id}")
  Created(Claim { id, reference: new.reference, credit, lines: outcomes })
}

// Returns the outcomes in the order that the lines were sent.
fn settle_all(claimant: Claimant, edit tx: Tx, claim_id: Int, sent: [Line]) -> List<Outcome> {
  lock_approvals(claimant, edit tx, sent)

  // It's already tomorrow in some places, and the furthest is 14 hours ahead of UTC.
  today = time.date(Clock.now() + 14h)
  var settled = List<(Int, Outcome)>()
  for at in lines.settling_order(sent) {
    outcome = match sent[at] {
      :resale(line) if line.sold_on > today =>
        Outcome.rejected(line.reference, line.quantity, :future_date)
      :resale(line) => resale_lines.settle(claimant, edit tx, claim_id, line)
      :customer_return(line) if line.returned_on > today =>
        Outcome.rejected(line.reference, line.quantity, :future_date)
      :customer_return(line) => return_lines.settle(claimant, edit tx, claim_id, line)
    }

    settled.push((at, outcome))
  }

  settled.sorted_by(each => each.0).map(each => each.1)
}

// Each line locks the approvals that it uses. Locking them all first, in one order, keeps two
// distributors' claims from deadlocking.
fn lock_approvals(claimant: Claimant, edit tx: Tx, sent: [Line]) {
  var customers = List<Text>(), skus = List<Text>(), returned = List<Text>()
  for line in sent {
    match line {
      :resale(sale) => {
        customers.push(sale.customer)
        skus.push(sale.sku)
      }
      :customer_return(back) => returned.push(back.resale)
    }
  }

  _ = tx.all<Int>("""
    select id from {access.claimable_approvals(claimant)}
    where (customer, sku) in (
      select * from unnest({customers}::text[], {skus}::text[])
      union select customer, sku from {access.editable_resales(claimant)}
      where resale.reference = any({returned}))
    order by id for no key update
    """)
}
