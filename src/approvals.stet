// Sales managers' approvals of a special price, for one customer and one product.
import error
import format
import json { Json }
import sql { Row }
import time { Date }
import server/db { Page, Tx }
import server/http { Created }
import server/row
import server/verbs { Verbs }
import ./access { Books, Employee, Sales }
import ./catalog
import ./exposure { Supply }
import ./shelf { Cutoff, Shelf }
import ./stock
import ./turn_queue { Turn }
import ./turns
import ./values { Code, Money, Paging, Price, Quantity, Units }

pub fn add_routes(edit router: access.Router) {
  router.change("POST /approvals", add_approval)
  router.query("GET /approvals", list_approvals)
  router.query("GET /approvals/:id", show_approval)
  router.with(turns.may_wait, group => group.write("PATCH /approvals/:id", amend_in_turn))
  router.change("PUT /approvals/:id/distributors/:distributor_id", share_approval)
  router.query("GET /distributors/:distributor/approvals", list_shared_approvals)
}

// What each of an approval's distributors may see. `used` counts all of their live claims.
data Approval is Json, Row {
  id: Int,
  reference: Text,
  customer: Text,
  sku: Text,
  price: Price,
  starts_on: Date,
  ends_on: Date,
  is_closed: Bool,
  quantity_limit: Units,
  used: Units,
  remaining: Units,
}

// What employees see. The amounts would tell one distributor what the others have paid.
data ApprovalInFull is Json {
  approval: format.Flat<Approval>,
  distributor_ids: List<Int>,
  credited: Money,
  could_still_cost: Money,
}

fn in_full(employee: Employee, edit tx: Tx, approval: Approval) -> ApprovalInFull {
  all_in_full(employee, edit tx, [copy approval])[0]
}

// Returns them in the order of their ids. Those for one product share its shelves, which take all
// of its history to load.
fn all_in_full(employee: Employee, edit tx: Tx, approvals: [Approval]) -> List<ApprovalInFull> {
  var shown = List<ApprovalInFull>()
  for sku, group in approvals.group_by(approval => copy approval.sku) {
    sharers = group.map(approval => tx.all<Int>("""
      select distributor_id from {access.shares(employee)} where approval_id = {approval.id}
      order by distributor_id
      """))
    everyone = Set.of(sharers.flat_map(ids => copy ids)).keys()
    shelves = stock.shelves(edit tx, access.all_stock_tables(employee), sku, everyone)
    for at, approval in group {
      shown.push(with_amounts(employee, edit tx, approval, sharers[at], shelves))
    }
  }

  shown.sorted_by(each => each.approval.value.id)
}

fn with_amounts(
  employee: Employee,
  edit tx: Tx,
  approval: Approval,
  take distributor_ids: List<Int>,
  shelves: Map<Int, Shelf>,
) -> ApprovalInFull {
  credited = row.required(tx.one<Money>("""
    select coalesce(sum(live * unit_credit), 0) from {access.all_matches(employee)}
    where approval_id = {approval.id}
    """))
  supplies = supplies_for(employee, edit tx, approval, distributor_ids, shelves)
  could_still_cost = exposure.worst_case(approval.remaining, approval.price, supplies)
  ApprovalInFull { approval: format.Flat(approval), distributor_ids, credited, could_still_cost }
}

// Returns the units that could still be claimed under an approval. Those are its distributors'
// unclaimed ones that its first day's resales could take, or that were bought since. Until it ends,
// they also include any that they go on to buy at the standard price.
fn supplies_for(
  employee: Employee,
  edit tx: Tx,
  approval: Approval,
  distributor_ids: [Int],
  shelves: Map<Int, Shelf>,
) -> List<Supply> {
  if approval.is_closed { return [] }
  var cutoffs = Map<Int, Cutoff>()
  for id in distributor_ids {
    if shelves.get(id)?.cutoff(approval.starts_on) is some(cutoff) { cutoffs.put(id, cutoff) }
  }

  unlimited = distributor_ids.filter(id => not cutoffs.has(id))
  var supplies = tx.all<Supply>("""
    select cost, least(sum(units - claimed), {approval.remaining}) as units
    from {access.all_lots(employee)}
    where distributor_id = any({unlimited}) and sku = {approval.sku}
      and purchased_on <= {approval.ends_on} and claimed < units
    group by cost
    """)
  supplies.append(shelved_supplies(employee, edit tx, approval, cutoffs))
  if approval.ends_on >= time.date(Clock.now()) {
    cost = row.required(
      tx.one<Price>("select standard_price from {access.products()} where sku = {approval.sku}")
    )
    supplies.push(Supply { cost, units: approval.remaining })
  }

  supplies
}

// `cutoff_id` is the units' purchase, if that's one of the cutoffs.
data Shelved is Row { cutoff_id: Int?, supply: Supply }

// Returns the supplies of the distributors whose reports keep some units back. Of a cutoff's own
// purchase, those are the dearest, up to its share.
fn shelved_supplies(
  employee: Employee,
  edit tx: Tx,
  approval: Approval,
  cutoffs: Map<Int, Cutoff>,
) -> List<Supply> {
  if cutoffs.is_empty() { return [] }
  purchases = cutoffs.values().map(cutoff => cutoff.purchase)
  (days, ids) = (purchases.map(each => each.purchased_on), purchases.map(each => each.id))
  dearest_first = tx.all<Shelved>("""
    select case when purchase_id = cutoff.id then purchase_id end as cutoff_id, cost,
      least(sum(units - claimed), {approval.remaining}) as units
    from unnest({cutoffs.keys()}::bigint[], {days}::date[], {ids}::bigint[])
        as cutoff (distributor_id, day, id),
      lateral (
        select purchase_id, cost, units, claimed from {access.all_lots(employee)}
        where lot.distributor_id = cutoff.distributor_id and sku = {approval.sku}
          and (purchased_on, purchase_id) >= (cutoff.day, cutoff.id)
          and purchased_on <= {approval.ends_on} and claimed < units
        offset 0) shelved
    group by cutoff_id, cost order by cost desc
    """)

  var left = Map.of(cutoffs.values(), cutoff => (cutoff.purchase.id, cutoff.share))
  var supplies = List<Supply>()
  for each in dearest_first {
    var supply = each.supply
    if each.cutoff_id is some(id) {
      supply.units = min(supply.units, left[id])
      left[id] -= supply.units
    }

    supplies.push(supply)
  }

  supplies
}

type DistributorIds = List<Int> where 1 <= it.size <= 1000

data NewApproval is Json {
  reference: Code,
  customer: Code,
  sku: Code,
  price: Price,
  starts_on: Date,
  ends_on: Date,
  quantity_limit: Quantity,
  distributor_ids: DistributorIds,
}

fn add_approval(sales: Sales, edit tx: Tx, new: NewApproval) -> Created<ApprovalInFull> {
  check_dates(new.starts_on, new.ends_on)
  catalog.check_sku(edit tx, new.sku)
  catalog.check_customer(sales.employee, edit tx, new.customer)
  approval = tx.execute_one<Approval>("""
    insert into {access.editable_approvals(sales)}
      (reference, customer, sku, price, starts_on, ends_on, quantity_limit)
    values ({new.reference}, {new.customer}, {new.sku}, {new.price}, {new.starts_on},
      {new.ends_on}, {new.quantity_limit})
    on conflict (reference) do nothing returning *
    """)
    else fail error.conflict("An approval already has that reference.", code: "taken")

  for id in new.distributor_ids {
    found = tx.find<Known>(access.distributors(sales.employee), id)
    add_share(
      sales,
      edit tx,
      approval,
      error.check_field("distributor_ids", found, "has an unknown id"),
    )
  }

  Created(in_full(sales.employee, edit tx, approval))
}

fn check_dates(starts_on: Date, ends_on: Date) {
  error.check(starts_on <= ends_on, "ends_on can't be before starts_on.")
}

data Known is Row { id: Int }

fn add_share(sales: Sales, edit tx: Tx, approval: Approval, distributor: Known) {
  tx.execute("""
    insert into {access.editable_shares(sales)} (approval_id, distributor_id)
    values ({approval.id}, {distributor.id}) on conflict do nothing
    """)
}

fn share_approval(sales: Sales, edit tx: Tx, id: Int, distributor_id: Int) -> ApprovalInFull {
  approval = error.found(tx.find<Approval>(access.approvals(sales.employee), id))
  distributor = error.found(tx.find<Known>(access.distributors(sales.employee), distributor_id))
  add_share(sales, edit tx, approval, distributor)
  in_full(sales.employee, edit tx, approval)
}

// Credits have been worked out from the rest of an approval, so only these may change.
data Amendment is Json { quantity_limit: Units, ends_on: Date, is_closed: Bool }

fn amend_in_turn(sales: Sales, id: Int, patch: http.Patch<Amendment>) -> ApprovalInFull {
  turns.transaction(:brief, [Turn.approval(id)], tx => amend_approval(sales, edit tx, id, patch))
}

fn amend_approval(
  sales: Sales,
  edit tx: Tx,
  id: Int,
  patch: http.Patch<Amendment>,
) -> ApprovalInFull {
  approvals = access.editable_approvals(sales)
  sales.user.check_token(edit tx)
  _ = error.found(tx.find<Known>(approvals, id))
  access.lock_approvals(edit tx, approvals, [id])
  before = row.required(tx.find<Approval>(approvals, id))
  after = patch.applied_to(Amendment {
    quantity_limit: before.quantity_limit,
    ends_on: before.ends_on,
    is_closed: before.is_closed,
  })

  check_dates(before.starts_on, after.ends_on)
  if after.quantity_limit < before.used {
    fail error.conflict("More units than that have been claimed.", code: "already_claimed")
  }

  if after.ends_on < before.ends_on
      and has_live_sale_after(sales.employee, edit tx, id, after.ends_on) {
    fail error.conflict("A sale after that day has been claimed.", code: "already_claimed")
  }

  tx.must_change("""
    update {approvals} set quantity_limit = {after.quantity_limit}, ends_on = {after.ends_on},
      is_closed = {after.is_closed}
    where id = {id}
    """)
  show_approval(sales.employee, edit tx, id)
}

fn has_live_sale_after(employee: Employee, edit tx: Tx, approval_id: Int, day: Date) -> Bool {
  found = tx.one<Int>("""
    select resale.id
    from {access.all_matches(employee)} join {access.all_resales(employee)} on resale.id = resale_id
    where approval_id = {approval_id} and live > 0 and sold_on > {day} limit 1
    """)
  found is not none
}

fn show_approval(employee: Employee, edit tx: Tx, id: Int) -> ApprovalInFull {
  approval = error.found(tx.find<Approval>(access.approvals(employee), id))
  in_full(employee, edit tx, approval)
}

data Filter is http.Query { reference: Code? = none, customer: Code? = none, sku: Code? = none }

fn Filter.applied_to(self, take all: sql.Rows<access.Approvals>) -> sql.Rows<access.Approvals> {
  var rows = all
  if @reference is some(reference) { rows = rows.where("reference = {reference}") }
  if @customer is some(customer) { rows = rows.where("customer = {customer}") }
  if @sku is some(sku) { rows = rows.where("sku = {sku}") }
  rows
}

fn list_approvals(
  employee: Employee,
  edit tx: Tx,
  filter: Filter,
  paging: Paging,
) -> Page<ApprovalInFull> {
  page = tx.page<Approval>(filter.applied_to(access.approvals(employee)), "id", paging.page())
  Page { items: all_in_full(employee, edit tx, page.items), next: page.next }
}

fn list_shared_approvals(
  books: Books,
  edit tx: Tx,
  filter: Filter,
  paging: Paging,
) -> Page<Approval> {
  tx.page<Approval>(filter.applied_to(access.shared_approvals(books)), "id", paging.page())
}
