// Tests of how much work a page of approvals gives Postgres. They count plans, since a test that
// timed a page would be flaky.
import keys
import server/db
import server/scenarios
import server/test_db
import ./database { Migrations }
import ./scene { Distributor }

with scenarios, Keys, KeyChecks = scene.server_keys()

// Postgres plans a statement's first five runs. It then keeps one plan, unless it expects that to
// be slower than planning each run. A scene has enough approvals to tell which it chose.
const trial_plans = 5
const approval_count = 12

// Each distributor buys 100 units of CB-20 at 10.00 on each of 30 days.
const purchases: Sql = """
  with bought as (
    insert into purchase (distributor_id, reference, sku, quantity, unit_price, purchased_on)
    select id, 'P' || n, 'CB-20', 100, 10, date '2026-01-01' + n
    from distributor, generate_series(0, 29) n returning *)
  insert into lot (distributor_id, purchase_id, sku, purchased_on, cost, units)
  select distributor_id, id, sku, purchased_on, 10, 100 from bought
  """

// Runs a scene whose approvals are at 7.00, and shared with a distributor for each of `reports`.
// Each has those purchases, and then reports that many on hand, or sends no report.
fn with_approvals(reports: [Int?], scene_body: fn()) {
  others: Sql =
    "insert into distributor (name) select 'D' || n from generate_series(2, {reports.size}) n"
  scene.with_rows(Migrations.steps, [others, purchases], _ => {
    for at, report in reports {
      on_hand = report else continue
      _ = Distributor { id: at + 1, client: scene.admin() }.report("JAN", on_hand, "2026-01-31")
    }

    ids: List<Int> = List.filled_by(reports.size, at => at + 1)
    for n in 0..approval_count {
      _ = scene.approve("A{n}", 7, 1_000_000, ids, "2026-02-01", "2026-06-30")
    }

    scene_body()
  })
}

data Prepared is Row { statement: Text, custom_plans: Int }

// Loads the approvals' costs on a new connection, and returns the statements that Postgres went on
// planning.
fn replanned() -> List<Text> {
  with db.Pool = db.new_pool(), db.Db = test_db.of_scene() {
    db.snapshot(tx => {
      employee = access.test_employee()
      approvals = tx.all<Approval>("select * from {access.approvals(employee)}")
      expect all_in_full(employee, edit tx, approvals).size == approval_count

      prepared = tx.all<Prepared>("select statement, custom_plans from pg_prepared_statements")
      expect prepared.any(each => each.statement.contains("claimed"))
      prepared.filter(each => each.custom_plans > trial_plans).map(each => copy each.statement)
    })
  }
}

// Returns what an approval could still cost, and expects Postgres to keep its plans.
fn cost_with_kept_plans(reports: [Int?]) -> Text {
  var cost = ""
  with_approvals(reports, () => {
    cost = scene.could_still_cost()
    expect replanned() == []
  })

  cost
}

fn times(count: Size, report: Int?) -> List<Int?> { List.filled(count, report) }

test cost_with_kept_plans {
  times(1, none)                  => "9000.00"
  times(10, none)                 => "90000.00"
  times(50, none)                 => "450000.00"
  times(1, 3000)                  => "9000.00"
  times(5, 1650) + times(5, none) => "69750.00"
  times(10, 1650)                 => "49500.00"
}

type OnHand = Int where 0 <= it <= 4000
type Reports = List<OnHand?> where 1 <= it.size <= 12

test "whoever has reported, Postgres doesn't plan a statement for each approval" (
  reports: Reports,
) {
  set_time_limit(5m)
  units = reports.sum(report => min(report else 3000, 3000))
  expect cost_with_kept_plans(reports.map(report => report.map(n => Int(n)))) == "{3 * units}.00"
}
