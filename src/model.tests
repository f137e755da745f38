// A plain model, which follows every unit by itself and shares no code with the server. Amounts are
// in cents, and days are those of February 2027.

pub data Approval { price: Int, limit: Int, last_day: Int, distributors: List<Int> }

// `batch` numbers the purchase or the cut that gave the unit its cost.
data Unit {
  distributor: Int,
  purchase: Int,
  bought_on: Int,
  cost: Int,
  batch: Int,
  cut_on: Int = 0,
  is_claimed: Bool = false,
}

data Earning { unit: Int, approval: Int, cents: Int }

data Sale {
  quantity: Int,
  day: Int,
  returned: Int = 0,
  was_matched: Bool = false,
  earnings: List<Earning> = [],
}

pub type Model {
  pub approvals: List<Approval> = [],
  units: List<Unit> = [],
  batches: Int = 0,
  sales: Map<(Int, Int), Sale> = Map(),
  returns: Set<(Int, Int)> = Set(),
}

pub fn Model.new() -> Model { Model {} }

pub fn Model.buy(edit self, distributor: Int, purchase: Int, quantity: Int, cost: Int, day: Int) {
  @batches += 1
  for _ in 0..quantity {
    @units.push(Unit { distributor, purchase, bought_on: day, cost, batch: @batches })
  }
}

fn Model.unclaimed(self, wanted: fn(Unit) -> Bool) -> List<Int> {
  List
    .filled_by(@units.size, at => Int(at))
    .filter(at => not @units[at].is_claimed and wanted(@units[at]))
}

// Returns whether there were enough units to cut.
pub fn Model.cut(edit self, purchase: Int, quantity: Int, from: Int, to: Int, day: Int) -> Bool {
  found = @unclaimed(unit => unit.purchase == purchase and unit.cost == from)
    .sorted_by(at => @units[at].batch)
  if found.size < quantity { return false }
  @batches += 1
  for at in found[..quantity] {
    @units[at] = Unit { ..@units[at], cost: to, cut_on: day, batch: @batches }
  }

  true
}

fn Model.earnings_under(self, approval: Int) -> List<Int> {
  @sales.values()
    .flat_map(sale => copy sale.earnings)
    .filter(each => each.approval == approval)
    .map(each => each.cents)
}

pub fn Model.used(self, approval: Int) -> Int { @earnings_under(approval).size }
pub fn Model.credited(self, approval: Int) -> Int { @earnings_under(approval).sum() }

// Every approval has ended, so only the units that were bought by then can still be claimed.
pub fn Model.could_still_cost(self, at: Int) -> Int {
  approval = @approvals[at]
  @unclaimed(
    unit => approval.distributors.has(unit.distributor) and unit.bought_on <= approval.last_day
  )
    .map(unit => max(@units[unit].cost - approval.price, 0))
    .sorted()
    .last_items(approval.limit - @used(at))
    .sum()
}

// Returns the units that were accepted, and their credit.
pub fn Model.sell(
  edit self,
  distributor: Int,
  reference: Int,
  quantity: Int,
  day: Int,
) -> (Int, Int) {
  key = (distributor, reference)
  edit sale = @sales.get_or_insert(key, Sale { quantity, day })
  if (sale.quantity, sale.day) != (quantity, day) {
    if sale.was_matched or quantity < sale.returned { return (0, 0) }
    sale.quantity = quantity
    sale.day = day
  }

  wanted = quantity - sale.returned - sale.earnings.size
  var accepted = 0, credit = 0
  for _ in 0..wanted {
    earning = @next_earning(distributor, day) else break
    @units[earning.unit].is_claimed = true
    edit credited = @sales.get(key) else panic("it was added above")
    credited.earnings.push(earning)
    credited.was_matched = true
    accepted += 1
    credit += earning.cents
  }

  (accepted, credit)
}

fn Model.next_earning(self, distributor: Int, day: Int) -> Earning? {
  usable = List.filled_by(@approvals.size, at => Int(at)).filter(at => {
    each = @approvals[at]
    each.distributors.has(distributor) and day <= each.last_day and @used(at) < each.limit
  })

  approval = try usable.min_by(at => (@approvals[at].price, @approvals[at].last_day, at))
  stock = @unclaimed(unit => unit.distributor == distributor and unit.bought_on <= day)
  unit = try stock.min_by(at => {
    each = @units[at]
    ((each.bought_on, each.purchase), each.cut_on > day, each.cost, each.batch)
  })

  Earning { unit, approval, cents: max(@units[unit].cost - @approvals[approval].price, 0) }
}

// Returns the units that were accepted, and their credit, which is negative.
pub fn Model.give_back(
  edit self,
  distributor: Int,
  reference: Int,
  resale: Int,
  quantity: Int,
) -> (Int, Int) {
  if @returns.has((distributor, reference)) { return (0, 0) }
  edit sale = @sales.get((distributor, resale)) else return (0, 0)
  var accepted = 0, credit = 0
  while accepted < quantity and sale.returned < sale.quantity {
    accepted += 1
    sale.returned += 1
    if sale.earnings.size > sale.quantity - sale.returned and sale.earnings.pop() is some(earning) {
      @units[earning.unit].is_claimed = false
      credit -= earning.cents
    }
  }

  if accepted > 0 { @returns.add((distributor, reference)) }
  (accepted, credit)
}
