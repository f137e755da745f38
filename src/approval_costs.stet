// Loads what an approval has cost, and what exposure.stet needs to say what it could still cost.
import format
import json { Json }
import sql { Row }
import time
import server/db { Tx }
import server/row
import ./access { Employee }
import ./approvals { Approval }
import ./exposure { Supply }
import ./shelf { Cutoff, Shelf }
import ./stock
import ./values { Money, Price }

// What employees see. The amounts would tell one distributor what the others have paid.
pub data ApprovalInFull is Json {
  approval: format.Flat<Approval>,
  distributor_ids: List<Int>,
  credited: Money,
  could_still_cost: Money,
}

pub fn in_full(employee: Employee, edit tx: Tx, approval: Approval) -> ApprovalInFull {
  all_in_full(employee, edit tx, [copy approval])[0]
}

// Returns them in the order of their ids. Those for one product share its shelves, which take all
// of its history to load.
pub fn all_in_full(employee: Employee, edit tx: Tx, approvals: [Approval]) -> List<ApprovalInFull> {
  var shown = List<ApprovalInFull>()
  for sku, group in approvals.group_by(approval => copy approval.sku) {
    sharers = group.map(approval => tx.all<Int>("""
      select distributor_id from {access.shares(employee)} where approval_id = {approval.id}
      order by distributor_id
      """))
    everyone = Set.of(sharers.flat_map(ids => copy ids)).keys()
    shelves =
      stock.shelves_by_distributor(edit tx, access.all_stock_tables(employee), sku, everyone)
    for at, approval in group {
      shown.push(with_amounts(employee, edit tx, approval, sharers[at], shelves))
    }
  }

  shown.sorted_by(each => each.approval.value.id)
}

fn with_amounts(
  employee: Employee,
  edit tx: Tx,
  approval: Approval,
  take distributor_ids: List<Int>,
  shelves: Map<Int, Shelf>,
) -> ApprovalInFull {
  credited = row.required(tx.one<Money>("""
    select coalesce(sum(live * unit_credit), 0) from {access.all_matches(employee)}
    where approval_id = {approval.id}
    """))
  supplies = supplies_for(employee, edit tx, approval, distributor_ids, shelves)
  could_still_cost = exposure.worst_case(approval.remaining, approval.price, supplies)
  ApprovalInFull { approval: format.Flat(approval), distributor_ids, credited, could_still_cost }
}

// Returns the units that could still be claimed under an approval. Those are its distributors'
// unclaimed ones that its first day's resales could take, or that were bought since. Until it ends,
// they also include any that they go on to buy at the standard price.
fn supplies_for(
  employee: Employee,
  edit tx: Tx,
  approval: Approval,
  distributor_ids: [Int],
  shelves: Map<Int, Shelf>,
) -> List<Supply> {
  if approval.is_closed { return [] }
  var cutoffs = Map<Int, Cutoff>()
  for id in distributor_ids {
    if shelves.get(id)?.cutoff(approval.starts_on) is some(cutoff) { cutoffs.put(id, cutoff) }
  }

  unlimited = distributor_ids.filter(id => not cutoffs.has(id))
  var supplies = tx.all<Supply>("""
    select cost, least(sum(units - claimed), {approval.remaining}) as units
    from {access.all_lots(employee)}
    where distributor_id = any({unlimited}) and sku = {approval.sku}
      and purchased_on <= {approval.ends_on} and claimed < units
    group by cost
    """)
  supplies.append(shelved_supplies(employee, edit tx, approval, cutoffs))
  if approval.ends_on >= time.date(Clock.now()) {
    cost = row.required(
      tx.one<Price>("select standard_price from {access.products()} where sku = {approval.sku}")
    )
    supplies.push(Supply { cost, units: approval.remaining })
  }

  supplies
}

// `cutoff_id` is the units' purchase, if that's one of the cutoffs.
data Shelved is Row { cutoff_id: Int?, supply: Supply }

// Returns the supplies of the distributors whose reports keep some units back. Of a cutoff's own
// purchase, those are the dearest, up to its share.
fn shelved_supplies(
  employee: Employee,
  edit tx: Tx,
  approval: Approval,
  cutoffs: Map<Int, Cutoff>,
) -> List<Supply> {
  if cutoffs.is_empty() { return [] }
  purchases = cutoffs.values().map(cutoff => cutoff.purchase)
  (days, ids) = (purchases.map(each => each.purchased_on), purchases.map(each => each.id))
  dearest_first = tx.all<Shelved>("""
    select case when purchase_id = cutoff.id then purchase_id end as cutoff_id, cost,
      least(sum(units - claimed), {approval.remaining}) as units
    from unnest({cutoffs.keys()}::bigint[], {days}::date[], {ids}::bigint[])
        as cutoff (distributor_id, day, id),
      lateral (
        select purchase_id, cost, units, claimed from {access.all_lots(employee)}
        where lot.distributor_id = cutoff.distributor_id and sku = {approval.sku}
          and (purchased_on, purchase_id) >= (cutoff.day, cutoff.id)
          and purchased_on <= {approval.ends_on} and claimed < units
        offset 0) shelved
    group by cutoff_id, cost order by cost desc
    """)

  var left = Map.of(cutoffs.values(), cutoff => (cutoff.purchase.id, cutoff.share))
  var supplies = List<Supply>()
  for each in dearest_first {
    var supply = each.supply
    if each.cutoff_id is some(id) {
      supply.units = min(supply.units, left[id])
      left[id] -= supply.units
    }

    supplies.push(supply)
  }

  supplies
}
