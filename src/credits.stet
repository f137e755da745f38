// The credits that claims have earned, for the accounts system to pay. One is negative if its
// claim's returns came to more than its resales.
import json { Json }
import sql { Row }
import server/db { Page, Tx }
import server/http
import server/verbs { Verbs }
import ./access { Books, InTurn, Sender }
import ./values { Money, Paging }

pub fn add_routes(edit router: access.Router) {
  router.query("GET /distributors/:distributor/credits", list_credits)
}

// A distributor's credits are numbered from 1, with no gaps. Its books are locked, so they're also
// committed in that order, and a reader who follows them misses none.
pub fn issue(sender: InTurn<Sender>, edit tx: Tx, claim_id: Int, amount: Money) {
  if amount == 0 { return }
  credits = access.editable_credits(sender)
  last = tx.one<Int>("select number from {credits} order by number desc limit 1") else 0
  tx.execute("""
    insert into {credits} (distributor_id, number, claim_id, amount)
    values ({sender.distributor_id()}, {last + 1}, {claim_id}, {amount})
    """)
}

data Credit is Json, Row { number: Int, claim_id: Int, amount: Money, issued_at: Moment }
data Filter is http.Query { from_number: Int = 1 }

fn list_credits(books: Books, edit tx: Tx, filter: Filter, paging: Paging) -> Page<Credit> {
  rows = access.credits(books).where("number >= {filter.from_number}")
  tx.page<Credit>(rows, "number", paging.page())
}
