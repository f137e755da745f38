// Distributors' counts of the units that they held at the end of a day.
import error
import format
import json { Json }
import sql { Row }
import time { Date }
import server/db { Page, Tx }
import server/http { Created }
import server/verbs { Verbs }
import ./access { Books, Clerk, InTurn, Reporter }
import ./catalog
import ./turns
import ./values { Code, Paging, Units }

pub fn add_routes(edit router: access.Router) {
  router.with(http.Options { ..turns.may_wait, max_body: 1 << 20 }, group => {
    group.write("POST /distributors/:distributor/stock-reports", add_in_turn)
  })

  router.with(turns.may_wait, group => {
    group.write("DELETE /distributors/:distributor/stock-reports/:id", withdraw_in_turn)
  })

  router.query("GET /distributors/:distributor/stock-reports", list_reports)
  router.query("GET /distributors/:distributor/stock-reports/:id", show_report)
}

data Line is Json, Row { sku: Code, on_hand: Units }
type Lines = List<Line> where 1 <= it.size <= 1000
data NewReport is Json { reference: Code, counted_on: Date, lines: Lines }

data Report is Json, Row { id: Int, reference: Text, counted_on: Date }
data ReportInFull is Json { report: format.Flat<Report>, lines: List<Line> }

fn add_in_turn(caller: Reporter, new: NewReport) -> Created<ReportInFull> {
  caller.in_turn((reporter, tx) => add_report(reporter, edit tx, new))
}

data NewCount is Row {
  distributor_id: Int,
  report_id: Int,
  counted_on: Date,
  position: Int,
  line: Line,
}

fn add_report(reporter: InTurn<Reporter>, edit tx: Tx, new: NewReport) -> Created<ReportInFull> {
  skus: List<Text> = new.lines.map(line => copy line.sku)
  error.check(new.counted_on <= values.latest_day(), "counted_on can't be in the future.")
  error.check(Set.of(skus).size == skus.size, "A report can't list a product twice.")
  catalog.check_skus(edit tx, skus)

  distributor_id = reporter.distributor_id()
  report = tx.execute_one<Report>("""
    insert into {access.editable_stock_reports(reporter)} (distributor_id, reference, counted_on)
    values ({distributor_id}, {new.reference}, {new.counted_on})
    on conflict (distributor_id, reference) do nothing returning *
    """)
    else fail error.conflict("A stock report already has that reference.", code: "taken")

  counts = List.filled_by(new.lines.size, position => NewCount {
    distributor_id,
    report_id: report.id,
    counted_on: new.counted_on,
    position,
    line: new.lines[position],
  })

  _ = tx.insert_all(access.editable_stock_counts(reporter), counts)
  Created(ReportInFull { report: format.Flat(report), lines: new.lines })
}

data Filter is http.Query { reference: Code? = none }

fn list_reports(books: Books, edit tx: Tx, filter: Filter, paging: Paging) -> Page<Report> {
  var rows = access.stock_reports(books)
  if filter.reference is some(reference) { rows = rows.where("reference = {reference}") }
  tx.page<Report>(rows, "id", paging.page())
}

fn show_report(books: Books, edit tx: Tx, id: Int) -> ReportInFull {
  report = error.found(tx.find<Report>(access.stock_reports(books), id))
  lines = tx.all<Line>(
    "select sku, on_hand from {access.stock_counts(books)} where report_id = {id} order by position"
  )
  ReportInFull { report: format.Flat(report), lines }
}

// This is for a report that was wrong. Its counts go with it, and no match is moved.
fn withdraw_in_turn(caller: Clerk, id: Int) {
  caller.in_turn((clerk, tx) => {
    tx.must_change("delete from {access.editable_stock_reports(clerk)} where id = {id}")
  })
}
