// Sales managers' approvals of a special price, for one customer and one product.
import error
import json { Json }
import sql { Row }
import time { Date }
import server/db { Page, Tx }
import server/http { Created }
import server/row
import server/verbs { Verbs }
import ./access { Books, Employee, Sales }
import ./approval_costs { ApprovalInFull, all_in_full, in_full }
import ./catalog
import ./turn_queue { Turn }
import ./turns
import ./values { Code, Paging, Price, Quantity, Units }

pub fn add_routes(edit router: access.Router) {
  router.change("POST /approvals", add_approval)
  router.query("GET /approvals", list_approvals)
  router.query("GET /approvals/:id", show_approval)
  router.with(turns.may_wait, group => group.write("PATCH /approvals/:id", amend_in_turn))
  router.change("PUT /approvals/:id/distributors/:distributor_id", share_approval)
  router.query("GET /distributors/:distributor/approvals", list_shared_approvals)
}

// What each of an approval's distributors may see. `used` counts all of their live claims.
pub data Approval is Json, Row {
  id: Int,
  reference: Text,
  customer: Text,
  sku: Text,
  price: Price,
  starts_on: Date,
  ends_on: Date,
  is_closed: Bool,
  quantity_limit: Units,
  used: Units,
  remaining: Units,
}

type DistributorIds = List<Int> where 1 <= it.size <= 1000

data NewApproval is Json {
  reference: Code,
  customer: Code,
  sku: Code,
  price: Price,
  starts_on: Date,
  ends_on: Date,
  quantity_limit: Quantity,
  distributor_ids: DistributorIds,
}

fn add_approval(sales: Sales, edit tx: Tx, new: NewApproval) -> Created<ApprovalInFull> {
  check_dates(new.starts_on, new.ends_on)
  catalog.check_sku(edit tx, new.sku)
  catalog.check_customer(sales.employee, edit tx, new.customer)
  approval = tx.execute_one<Approval>("""
    insert into {access.editable_approvals(sales)}
      (reference, customer, sku, price, starts_on, ends_on, quantity_limit)
    values ({new.reference}, {new.customer}, {new.sku}, {new.price}, {new.starts_on},
      {new.ends_on}, {new.quantity_limit})
    on conflict (reference) do nothing returning *
    """)
    else fail error.conflict("An approval already has that reference.", code: "taken")

  for id in new.distributor_ids {
    found = tx.find<Known>(access.distributors(sales.employee), id)
    share_with(
      sales,
      edit tx,
      approval,
      error.check_field("distributor_ids", found, "has an unknown id"),
    )
  }

  Created(in_full(sales.employee, edit tx, approval))
}

fn check_dates(starts_on: Date, ends_on: Date) {
  error.check(starts_on <= ends_on, "ends_on can't be before starts_on.")
}

data Known is Row { id: Int }

fn share_with(sales: Sales, edit tx: Tx, approval: Approval, distributor: Known) {
  tx.execute("""
    insert into {access.editable_approval_distributors(sales)} (approval_id, distributor_id)
    values ({approval.id}, {distributor.id}) on conflict do nothing
    """)
}

fn share_approval(sales: Sales, edit tx: Tx, id: Int, distributor_id: Int) -> ApprovalInFull {
  approval = error.found(tx.find<Approval>(access.approvals(sales.employee), id))
  distributor = error.found(tx.find<Known>(access.distributors(sales.employee), distributor_id))
  share_with(sales, edit tx, approval, distributor)
  in_full(sales.employee, edit tx, approval)
}

// Credits have been worked out from the rest of an approval, so only these may change.
data Amendment is Json { quantity_limit: Units, ends_on: Date, is_closed: Bool }

fn amend_in_turn(sales: Sales, id: Int, patch: http.Patch<Amendment>) -> ApprovalInFull {
  turns.transaction(:brief, [Turn.approval(id)], tx => amend_approval(sales, edit tx, id, patch))
}

fn amend_approval(
  sales: Sales,
  edit tx: Tx,
  id: Int,
  patch: http.Patch<Amendment>,
) -> ApprovalInFull {
  approvals = access.editable_approvals(sales)
  sales.user.check_token(edit tx)
  _ = error.found(tx.find<Known>(approvals, id))
  access.lock_approvals(edit tx, approvals, [id])
  before = row.required(tx.find<Approval>(approvals, id))
  after = patch.applied_to(Amendment {
    quantity_limit: before.quantity_limit,
    ends_on: before.ends_on,
    is_closed: before.is_closed,
  })

  check_dates(before.starts_on, after.ends_on)
  if after.quantity_limit < before.used {
    fail error.conflict("More units than that have been claimed.", code: "already_claimed")
  }

  if after.ends_on < before.ends_on
      and has_live_sale_after(sales.employee, edit tx, id, after.ends_on) {
    fail error.conflict("A sale after that day has been claimed.", code: "already_claimed")
  }

  tx.must_change("""
    update {approvals} set quantity_limit = {after.quantity_limit}, ends_on = {after.ends_on},
      is_closed = {after.is_closed}
    where id = {id}
    """)
  show_approval(sales.employee, edit tx, id)
}

fn has_live_sale_after(employee: Employee, edit tx: Tx, approval_id: Int, day: Date) -> Bool {
  found = tx.one<Int>("""
    select resale.id
    from {access.all_matches(employee)} join {access.all_resales(employee)} on resale.id = resale_id
    where approval_id = {approval_id} and live > 0 and sold_on > {day} limit 1
    """)
  found is not none
}

fn show_approval(employee: Employee, edit tx: Tx, id: Int) -> ApprovalInFull {
  approval = error.found(tx.find<Approval>(access.approvals(employee), id))
  in_full(employee, edit tx, approval)
}

data Filter is http.Query { reference: Code? = none, customer: Code? = none, sku: Code? = none }

fn Filter.applied_to(self, take all: sql.Rows<access.Approvals>) -> sql.Rows<access.Approvals> {
  var rows = all
  if @reference is some(reference) { rows = rows.where("reference = {reference}") }
  if @customer is some(customer) { rows = rows.where("customer = {customer}") }
  if @sku is some(sku) { rows = rows.where("sku = {sku}") }
  rows
}

fn list_approvals(
  employee: Employee,
  edit tx: Tx,
  filter: Filter,
  paging: Paging,
) -> Page<ApprovalInFull> {
  page = tx.page<Approval>(filter.applied_to(access.approvals(employee)), "id", paging.page())
  Page { items: all_in_full(employee, edit tx, page.items), next: page.next }
}

fn list_shared_approvals(
  books: Books,
  edit tx: Tx,
  filter: Filter,
  paging: Paging,
) -> Page<Approval> {
  tx.page<Approval>(filter.applied_to(access.shared_approvals(books)), "id", paging.page())
}
