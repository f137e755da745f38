// A claim is a batch of a distributor's lines, which is settled in one transaction as it arrives.
import error
import format
import json { Json }
import sql { Row }
import server/db { Page, Tx }
import server/http
import server/row
import server/slots
import server/verbs { Verbs }
import ./access { Books, InTurn, Sender }
import ./credits
import ./lines { Line, Outcome }
import ./resale_lines
import ./return_lines
import ./settlement { Settlement }
import ./turns
import ./values { Code, Money, Paging }

// Claims that share an approval take turns, so at a month's end one may wait for many others.
const time_limit = 2m

// A return frees its units for the next line, so a few lines could otherwise keep an approval
// locked for minutes. One line alone can't be split, and can't reuse its own units.
const max_matches = 10_000

pub fn add_routes(edit router: access.Router) {
  router.with(http.Options { max_body: 1 << 20, time_limit }, group => {
    group.write("POST /distributors/:distributor/claims", submit_in_turn)
  })

  router.query("GET /distributors/:distributor/claims", list_claims)
  router.query("GET /distributors/:distributor/claims/:id", show_claim)
}

type Lines = List<Line> where 1 <= it.size <= 1000
data NewClaim { reference: Code, lines: Lines }
NewClaim is Json { is_saved = true }

data Summary is Json, Row { id: Int, reference: Text, received_at: Moment, credit: Money }
data Claim is Json { summary: format.Flat<Summary>, lines: List<Outcome> }

// What the distributor was told. Later returns don't change it.
data Answer { lines: List<Outcome> = [] }
Answer is Json { is_saved = true }

// A distributor's claims join the queue one at a time, so that they stay in order, and a pile of
// them doesn't go ahead of everyone who comes later.
fn submit_in_turn(caller: Sender, new: NewClaim) -> http.Response {
  slots.run_when_free("claims of {caller.books.distributor_id}", () => 1, time_limit, () => {
    caller.in_turn(
      approvals_to_wait_for(caller.books, new),
      (sender, tx) => submit(sender, edit tx, new),
    )
  }) else fail turns.busy()
}

// A claim that's sent again only gets its first answer, so it needs no approval.
fn approvals_to_wait_for(books: Books, new: NewClaim) -> List<Int> {
  db.all<Int>("""
    select id from {approvals_for(books, new.lines)}
    where not exists (select 1 from {access.claims(books)} where claim.reference = {new.reference})
    """)
}

// Returns the approvals that some lines could use.
fn approvals_for(books: Books, sent: [Line]) -> sql.Rows<access.Approvals> {
  var customers = List<Text>(), skus = List<Text>(), returned = List<Text>()
  for line in sent {
    match line {
      :resale(sale) => {
        customers.push(sale.customer)
        skus.push(sale.sku)
      }
      :customer_return(back) => returned.push(back.resale)
    }
  }

  access.shared_approvals(books).where("""
    (customer, sku) in (
      select * from unnest({customers}::text[], {skus}::text[])
      union select resale.customer, resale.sku from {access.resales(books)}
      where resale.reference = any({returned}))
    """)
}

data Earlier is Row { id: Int, sent: json.AsText<NewClaim> }

// A claim that's sent again gets its first answer, so it's always safe to retry one.
fn submit(sender: InTurn<Sender>, edit tx: Tx, new: NewClaim) -> http.Response {
  claims = access.editable_claims(sender)
  if tx.one<Earlier>("select id, sent from {claims} where reference = {new.reference}")
      is some(earlier) {
    if earlier.sent.value != new {
      fail error.conflict("A claim with other lines already has that reference.", code: "taken")
    }

    return http.json(200, json.encode(show_claim(sender.books, edit tx, earlier.id)))
  }

  id = row.required(tx.execute_one<Int>("""
    insert into {claims} (distributor_id, reference, sent)
    values ({sender.distributor_id()}, {new.reference}, {json.AsText(copy new)}) returning id
    """))
  answer = Answer { lines: settle_all(sender, edit tx, id, new.lines) }
  sender.check_token(edit tx)
  credit = answer.lines.sum(outcome => outcome.credit)
  credits.issue(sender, edit tx, id, credit)
  summary = row.required(tx.execute_one<Summary>("""
    update {claims} set credit = {credit}, answer = {json.AsText(copy answer)} where id = {id}
    returning id, reference, received_at, credit
    """))
  http.json(201, json.encode(Claim { summary: format.Flat(summary), lines: answer.lines }))
}

// Returns the outcomes in the order that the lines were sent.
fn settle_all(sender: InTurn<Sender>, edit tx: Tx, claim_id: Int, sent: [Line]) -> List<Outcome> {
  // Without this, another copy could change an approval while a line is using it.
  claim before resale_lines.settle(_, _, _) { lock_approvals returned _ }
  claim before return_lines.settle(_, _, _) { lock_approvals returned _ }

  // However its lines reuse the same units, a claim that could be split has only so many matches.
  claim if succeeds {
    sent.size == 1 or result.sum(outcome => outcome.matches.size) <= 10_000
  }

  approval_ids = lock_approvals(sender, edit tx, sent)
  var settlement = Settlement(sender, edit tx, claim_id, approval_ids, sent)
  today = values.latest_day()
  var settled = List<(Int, Outcome)>(), match_count = 0
  for at in lines.settling_order(sent) {
    invariant match_count == settled.sum(each => each.1.matches.size)

    outcome = match sent[at] {
      line if lines.day_of(line) > today => line.rejected_as(:future_date)
      :resale(line) => resale_lines.settle(edit settlement, edit tx, line)
      :customer_return(line) => return_lines.settle(edit settlement, edit tx, line)
    }

    match_count += outcome.matches.size
    if match_count > max_matches and sent.size > 1 {
      fail error.new(
        422,
        "These lines have too many matches for one claim. Send them as several.",
        code: "too_many_matches",
      )
    }

    settled.push((at, outcome))
  }

  settled.sorted_by(each => each.0).map(each => each.1)
}

// Returns their ids. More may have been entered or shared since the claim joined the queue.
fn lock_approvals(sender: InTurn<Sender>, edit tx: Tx, sent: [Line]) -> List<Int> {
  claim if succeeds { access.lock_approvals returned _ }

  ids = tx.all<Int>("select id from {approvals_for(sender.books, sent)} order by id")
  access.lock_approvals(edit tx, access.claimable_approvals(sender), ids)
  ids
}

data Filter is http.Query { reference: Code? = none }

fn list_claims(books: Books, edit tx: Tx, filter: Filter, paging: Paging) -> Page<Summary> {
  var rows = access.claims(books)
  if filter.reference is some(reference) { rows = rows.where("reference = {reference}") }
  tx.page<Summary>(rows, "id", paging.page())
}

data Answered is Row { summary: Summary, answer: json.AsText<Answer> }

fn show_claim(books: Books, edit tx: Tx, id: Int) -> Claim {
  found = error.found(
    tx.one<Answered>(
      "select id, reference, received_at, credit, answer from {access.claims(books)} where id = {id}"
    )
  )
  Claim { summary: format.Flat(found.summary), lines: found.answer.value.lines }
}
