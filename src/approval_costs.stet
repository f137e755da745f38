// Loads what an approval has cost, and what exposure.stet needs to say what it could still cost.
import format
import json { Json }
import sql { Row }
import time
import server/db { Tx }
import server/row
import ./access { Employee }
import ./approvals { Approval }
import ./exposure { Supply }
import ./shelf { Cutoff, Shelf }
import ./stock
import ./values { Money, Price }

// What employees see. The amounts would tell one distributor what the others have paid.
pub data ApprovalInFull is Json {
  approval: format.Flat<Approval>,
  distributor_ids: List<Int>,
  credited: Money,
  could_still_cost: Money,
}

pub fn in_full(employee: Employee, edit tx: Tx, approval: Approval) -> ApprovalInFull {
  all_in_full(employee, edit tx, [copy approval])[0]
}

// Returns them in the order of their ids. A product's shelves take all of its history to load, so
// they're loaded once for all of its approvals.
pub fn all_in_full(employee: Employee, edit tx: Tx, approvals: [Approval]) -> List<ApprovalInFull> {
  var shown = List<ApprovalInFull>()
  for sku, group in approvals.group_by(approval => copy approval.sku) {
    usages = group.map(approval => usage_of(employee, edit tx, approval.id))
    everyone = Set.of(usages.flat_map(usage => copy usage.distributor_ids)).keys()
    shelves =
      stock.shelves_by_distributor(edit tx, access.all_stock_tables(employee), sku, everyone)
    for at, approval in group {
      usage = usages[at]
      supplies = supplies_for(employee, edit tx, approval, usage.distributor_ids, shelves)
      shown.push(ApprovalInFull {
        approval: format.Flat(approval),
        distributor_ids: usage.distributor_ids,
        credited: usage.credited,
        could_still_cost: exposure.worst_case(approval.remaining, approval.price, supplies),
      })
    }
  }

  shown.sorted_by(each => each.approval.value.id)
}

// Who may claim under an approval, and what their live claims have earned.
data Usage is Row { distributor_ids: List<Int>, credited: Money }

fn usage_of(employee: Employee, edit tx: Tx, approval_id: Int) -> Usage {
  row.required(tx.one<Usage>("""
    select coalesce(sum(live * unit_credit), 0) as credited,
      array(
        select distributor_id from {access.approval_distributors(employee)}
        where approval_id = {approval_id} order by distributor_id) as distributor_ids
    from {access.all_matches(employee)} where approval_id = {approval_id}
    """))
}

// Returns the units that could still be claimed under an approval. Those are its distributors'
// unclaimed ones that its first day's resales could take, or that were bought since. Until it ends,
// they also include any that they go on to buy at the standard price.
fn supplies_for(
  employee: Employee,
  edit tx: Tx,
  approval: Approval,
  distributor_ids: [Int],
  shelves: Map<Int, Shelf>,
) -> List<Supply> {
  if approval.is_closed { return [] }
  var cutoffs = Map<Int, Cutoff>()
  for id in distributor_ids {
    if shelves.get(id)?.cutoff(approval.starts_on) is some(cutoff) { cutoffs.put(id, cutoff) }
  }

  var supplies = stock.supplies(
    edit tx,
    access.all_lots(employee),
    approval.sku,
    approval.ends_on,
    distributor_ids,
    cutoffs,
    approval.remaining,
  )
  if approval.ends_on >= time.date(Clock.now()) {
    cost = row.required(
      tx.one<Price>("select standard_price from {access.products()} where sku = {approval.sku}")
    )
    supplies.push(Supply { cost, units: approval.remaining })
  }

  supplies
}
