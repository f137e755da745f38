// A plain model, which follows every unit by itself and shares no code with the server. Amounts are
// in cents, and days and distributors are small numbers.

pub data Approval {
  reference: Text,
  customer: Text,
  sku: Text,
  price: Int,
  limit: Int,
  first_day: Int,
  last_day: Int,
  distributors: List<Int>,
  is_closed: Bool = false,
}

pub data Purchase {
  distributor: Int,
  reference: Text,
  sku: Text,
  quantity: Int,
  paid: Int,
  day: Int,
}

pub data Report { distributor: Int, day: Int, on_hand: Map<Text, Int>, is_withdrawn: Bool = false }

pub data Resale { reference: Text, customer: Text, sku: Text, quantity: Int, day: Int }
pub data Return { reference: Text, resale: Text, quantity: Int, day: Int }
pub type Line = resale(Resale) | give_back(Return)

fn Line.day(self) -> Int {
  match self {
    :resale(sale) => sale.day
    :give_back(back) => back.day
  }
}

// What one unit's credit was worked out from.
pub data Basis { approval: Text, purchase: Text, paid: Int, cuts: Int, price: Int, cents: Int }

// `matched` has an item for each unit that was credited or reversed, and `reasons` has one for each
// that was rejected.
pub data Outcome {
  accepted: Int = 0,
  cents: Int = 0,
  matched: List<Basis> = [],
  reasons: List<Text> = [],
}

fn Outcome.reject(edit self, units: Int, reason: Text) { @reasons.grow_by(units, reason) }

fn rejected(units: Int, reason: Text) -> Outcome { Outcome { reasons: List.filled(units, reason) } }

// `batch` numbers the purchase or the cut that gave the unit its cost. `earlier` has what the unit
// was before each of its cuts.
data Unit {
  purchase: Int,
  cost: Int,
  batch: Int,
  cut_on: Int = 0,
  is_claimed: Bool = false,
  earlier: List<Unit> = [],
}

fn Unit.has_cut(self, batch: Int) -> Bool {
  @batch == batch or @earlier.any(unit => unit.batch == batch)
}

pub data Cut { purchase: Int, batch: Int, was_matched: Bool = false, is_withdrawn: Bool = false }

data Earning { unit: Int, approval: Int, basis: Basis }

// `came_back` has the day that each of its matched units was returned.
data Sale {
  line: Resale,
  returned: Int = 0,
  was_matched: Bool = false,
  earnings: List<Earning> = [],
  came_back: List<Int> = [],
}

pub type Model {
  pub hour: Int,  // since day 0 began in UTC
  pub standard_prices: Map<Text, Int>,
  pub approvals: List<Approval> = [],
  pub readonly purchases: List<Purchase> = [],
  pub readonly credits: List<(Int, Int)> = [],  // Each has its distributor and its amount.
  pub readonly cuts: List<Cut> = [],
  pub readonly reports: List<Report> = [],
  units: List<Unit> = [],
  batches: Int = 0,
  matched_purchases: Set<Int> = Set(),
  pub readonly deleted_purchases: Set<Int> = Set(),
  sales: Map<(Int, Text), Sale> = Map(),
  returns: Map<(Int, Text), List<Return>> = Map(),  // Each accepted unit has its line.
}

pub fn Model.new(hour: Int, take standard_prices: Map<Text, Int>) -> Model {
  Model { hour, standard_prices }
}

fn positions(size: Int) -> List<Int> { List.filled_by(size, at => Int(at)) }

// ## Purchases

pub fn Model.buy(edit self, take purchase: Purchase) {
  @batches += 1
  @units.grow_by(purchase.quantity, Unit {
    purchase: @purchases.size,
    cost: purchase.paid,
    batch: @batches,
  })

  @purchases.push(purchase)
}

fn Model.unclaimed(self, wanted: fn(Unit) -> Bool) -> List<Int> {
  positions(@units.size).filter(at => not @units[at].is_claimed and wanted(@units[at]))
}

fn Model.stock(self, distributors: [Int], sku: Str, day: Int) -> List<Int> {
  @unclaimed(unit => {
    bought = @purchases[unit.purchase]
    distributors.has(bought.distributor)
      and bought.sku == sku
      and bought.day <= day
      and not @deleted_purchases.has(unit.purchase)
  })
}

// This and the manufacturer's other changes return the status that the server should send.
pub fn Model.cut(edit self, purchase: Int, quantity: Int, from: Int, to: Int, day: Int) -> Int {
  if @deleted_purchases.has(purchase) { return 404 }
  if not @has_begun(day) { return 400 }
  found = @unclaimed(unit => unit.purchase == purchase and unit.cost == from)
    .sorted_by(at => (@units[at].cut_on, @units[at].batch))
  if found.size < quantity { return 409 }
  @batches += 1
  for at in found[..quantity] {
    earlier = @units[at].earlier + [copy @units[at]]
    @units[at] = Unit { purchase, cost: to, cut_on: day, batch: @batches, earlier }
  }

  @cuts.push(Cut { purchase, batch: @batches })
  201
}

// This one also returns the code of a conflict.
pub fn Model.withdraw(edit self, at: Int) -> Text {
  cut = @cuts[at]
  if cut.is_withdrawn { return "404" }
  own = positions(@units.size).filter(unit => @units[unit].has_cut(cut.batch))
  if own.any(unit => @units[unit].batch != cut.batch) { return "409 cut_again" }
  if cut.was_matched { return "409 already_claimed" }
  for unit in own {
    @units[unit] = @units[unit].earlier.pop() else panic("it has been cut")
  }

  @cuts[at].is_withdrawn = true
  "204"
}

// This one also returns the code of a conflict.
pub fn Model.correct(edit self, purchase: Int, paid: Int) -> Text {
  if @deleted_purchases.has(purchase) { return "404" }
  if paid == @purchases[purchase].paid { return "200" }
  if @cuts.any(cut => cut.purchase == purchase and not cut.is_withdrawn) {
    return "409 has_price_cuts"
  }

  for each in @sales.values().flat_map(sale => copy sale.earnings) {
    is_credited = @units[each.unit].purchase == purchase and each.basis.cents > 0
    if is_credited and paid - each.basis.cents < each.basis.price { return "409 already_claimed" }
  }

  @purchases[purchase].paid = paid
  for edit unit in @units {
    if unit.purchase == purchase { unit.cost = paid }
  }

  "200"
}

pub fn Model.delete(edit self, purchase: Int) -> Int {
  if @deleted_purchases.has(purchase) { return 404 }
  if @matched_purchases.has(purchase) { return 409 }
  if @units_of(purchase).any(unit => unit.0 < @purchases[purchase].paid) { return 409 }
  @deleted_purchases.add(purchase)
  204
}

// Returns the cost of each of a purchase's units, and whether it's claimed.
pub fn Model.units_of(self, purchase: Int) -> List<(Int, Bool)> {
  @units.filter(unit => unit.purchase == purchase).map(unit => (unit.cost, unit.is_claimed))
}

// ## Stock reports

pub fn Model.report(edit self, take report: Report) -> Int {
  if not @has_begun(report.day) { return 400 }
  @reports.push(report)
  201
}

pub fn Model.withdraw_report(edit self, at: Int) -> Int {
  if @reports[at].is_withdrawn { return 404 }
  @reports[at].is_withdrawn = true
  204
}

fn Model.allowance(self, report: Report, sku: Str) -> Int {
  var units = report.on_hand[sku]
  for (distributor, _), sale in @sales {
    if distributor != report.distributor or sale.line.sku != sku { continue }
    if sale.line.day <= report.day {
      units += sale.came_back.count(day => day > report.day)
    } else {
      units -= sale.earnings.count(each => @purchases[@units[each.unit].purchase].day <= report.day)
    }
  }

  max(units, 0)
}

// Returns the share of each purchase that's made by `bought_by`, under the reports before a day.
// The oldest comes first.
pub fn Model.shares(self, distributor: Int, sku: Str, day: Int, bought_by: Int) -> Map<Int, Int> {
  reports = @reports.filter(each => {
    each.distributor == distributor
      and not each.is_withdrawn
      and each.day < day
      and each.on_hand.has(sku)
  })

  var left = reports.map(each => @allowance(each, sku)), shares = List<(Int, Int)>()
  stock = @stock([distributor], sku, bought_by)
  for purchase in positions(@purchases.size).sorted_by(at => @purchases[at].day).reversed() {
    limits = positions(reports.size).filter(at => @purchases[purchase].day <= reports[at].day)
    var share = stock.count(unit => @units[unit].purchase == purchase)
    for at in limits { share = min(share, left[at]) }
    for at in limits { left[at] -= share }
    if share > 0 { shares.insert(0, (purchase, share)) }
  }

  Map.of_pairs(shares)
}

// ## Approvals

fn Model.earnings_under(self, approval: Int) -> List<Int> {
  @sales.values()
    .flat_map(sale => copy sale.earnings)
    .filter(each => each.approval == approval)
    .map(each => each.basis.cents)
}

pub fn Model.used(self, approval: Int) -> Int { @earnings_under(approval).size }
pub fn Model.credited(self, approval: Int) -> Int { @earnings_under(approval).sum() }
fn Model.room(self, approval: Int) -> Int { @approvals[approval].limit - @used(approval) }

pub fn Model.could_still_cost(self, at: Int) -> Int {
  approval = @approvals[at]
  if approval.is_closed { return 0 }
  var costs = List<Int>()
  for distributor in approval.distributors {
    for purchase, share in @shares(
      distributor, approval.sku, approval.first_day, approval.last_day,
    ) {
      own = @unclaimed(unit => unit.purchase == purchase).map(unit => @units[unit].cost)
      costs.extend(own.sorted().last_items(share))
    }
  }

  if @hour < 24 * (approval.last_day + 1) {
    costs.grow_by(approval.limit, @standard_prices[approval.sku])
  }

  costs.map(cost => max(cost - approval.price, 0)).sorted().last_items(@room(at)).sum()
}

pub fn Model.amend(edit self, at: Int, take amended: Approval) -> Int {
  if amended.last_day < amended.first_day { return 400 }
  is_sale_left_out = @sales.values().any(
    sale => sale.line.day > amended.last_day and sale.earnings.any(each => each.approval == at)
  )
  if is_sale_left_out or amended.limit < @used(at) { return 409 }
  @approvals[at] = amended
  200
}

// ## Claims

// Returns the outcomes in the order of the lines.
pub fn Model.claim(edit self, distributor: Int, lines: [Line]) -> List<Outcome> {
  var outcomes = List.filled(lines.size, Outcome {})
  var waiting = positions(lines.size).sorted_by(at => lines[at].day())
  while waiting.find_where(at => not waiting.any(other => holds_up(lines[other], lines[at])))
      is some(next) {
    at = waiting.remove(next)
    outcomes[at] = match lines[at] {
      :resale(sale) => @sell(distributor, sale)
      :give_back(back) => @give_back(distributor, back, lines)
    }
  }

  cents = outcomes.sum(outcome => outcome.cents)
  if cents != 0 { @credits.push((distributor, cents)) }
  outcomes
}

fn holds_up(line: Line, other: Line) -> Bool {
  line is :resale(sale)
    and other is :give_back(back)
    and sale.reference == back.resale
    and sale.day == back.day
}

// Kiritimati is the first place to begin each day.
fn Model.has_begun(self, day: Int) -> Bool { @hour >= 24 * day - 14 }

fn Model.sell(edit self, distributor: Int, line: Resale) -> Outcome {
  if not @has_begun(line.day) { return rejected(line.quantity, "future_date") }
  key = (distributor, copy line.reference)
  var sale = copy @sales.get_or_insert(key, Sale { line })
  if sale.line != line and (sale.was_matched or line.quantity < sale.returned) {
    return rejected(line.quantity, "differs_from_earlier")
  }

  sale.line = line
  var outcome = rejected(sale.earnings.size, "already_credited")
  outcome.reject(sale.returned, "returned")

  // A unit that has approval and no purchase isn't blamed on the limit, and leaves less room for
  // the next.
  (usable, why_not) = @approvals_for(distributor, line)
  room = usable.sum(at => @room(at))
  var shares = @shares(distributor, line.sku, line.day, line.day)
  var kept_back = @stock([distributor], line.sku, line.day).size - shares.values().sum()
  for turn in 0..line.quantity - outcome.reasons.size {
    if turn >= room {
      outcome.reject(1, why_not)
    } else if @next_earning(distributor, line, usable, shares) is some(earning) {
      shares[@units[earning.unit].purchase] -= 1
      @units[earning.unit].is_claimed = true
      @matched_purchases.add(@units[earning.unit].purchase)
      for edit cut in @cuts {
        if @units[earning.unit].has_cut(cut.batch) { cut.was_matched = true }
      }

      outcome.accepted += 1
      outcome.cents += earning.basis.cents
      outcome.matched.push(earning.basis)
      sale.earnings.push(earning)
      sale.was_matched = true
      @sales[key] = sale
    } else if kept_back > 0 {
      outcome.reject(1, "not_in_stock")
      kept_back -= 1
    } else {
      outcome.reject(1, "no_purchase")
    }
  }

  @sales[key] = sale
  outcome
}

// Returns the approvals that a resale may use, and the reason for any unit that they don't cover.
fn Model.approvals_for(self, distributor: Int, line: Resale) -> (List<Int>, Text) {
  var found = positions(@approvals.size).filter(at => {
    each = @approvals[at]
    each.distributors.has(distributor) and each.customer == line.customer and each.sku == line.sku
  })

  if found.is_empty() { return ([], "no_approval") }
  found.retain(at => @approvals[at].first_day <= line.day <= @approvals[at].last_day)
  if found.is_empty() { return ([], "outside_dates") }
  found.retain(at => not @approvals[at].is_closed)
  if found.is_empty() { return ([], "approval_closed") }
  (found, "limit_reached")
}

fn Model.next_earning(
  self,
  distributor: Int,
  line: Resale,
  usable: [Int],
  shares: Map<Int, Int>,
) -> Earning? {
  with_room = usable.filter(at => @room(at) > 0)
  approval = try with_room.min_by(at => (@approvals[at].price, @approvals[at].last_day, at))
  stock = @stock([distributor], line.sku, line.day)
    .filter(at => (shares.get(@units[at].purchase) else 0) > 0)
  unit = try stock.min_by(at => {
    each = @units[at]
    ((@purchases[each.purchase].day, each.purchase), each.cut_on > line.day, each.cost, each.batch)
  })

  (bought, cost, price) =
    (@purchases[@units[unit].purchase], @units[unit].cost, @approvals[approval].price)
  basis = Basis {
    approval: @approvals[approval].reference,
    purchase: bought.reference,
    paid: bought.paid,
    cuts: bought.paid - cost,
    price,
    cents: max(cost - price, 0),
  }

  Earning { unit, approval, basis }
}

fn Model.give_back(edit self, distributor: Int, line: Return, claimed: [Line]) -> Outcome {
  if not @has_begun(line.day) { return rejected(line.quantity, "future_date") }
  key = (distributor, copy line.reference)
  edit taken = @returns.get_or_insert(key, [])
  if taken.any(each => each.resale != line.resale or each.day != line.day) {
    return rejected(line.quantity, "repeated_return")
  }

  is_sold_later = claimed.any(
    other => other is :resale(later) and later.reference == line.resale and later.day > line.day
  )
  edit sale = @sales.get((distributor, line.resale)) else return rejected(
    line.quantity,
    if is_sold_later { "before_resale" } else { "unknown_resale" },
  )

  var outcome = Outcome {}
  for unit in 0..line.quantity {
    if unit < taken.size {
      outcome.reject(1, "repeated_return")
    } else if line.day < sale.line.day {
      outcome.reject(1, "before_resale")
    } else if sale.returned == sale.line.quantity {
      outcome.reject(1, "more_than_sold")
    } else {
      taken.push(line)
      outcome.accepted += 1
      sale.returned += 1
      if sale.earnings.size > sale.line.quantity - sale.returned
          and sale.earnings.pop() is some(earning) {
        @units[earning.unit].is_claimed = false
        sale.came_back.push(line.day)
        outcome.cents -= earning.basis.cents
        outcome.matched.push(earning.basis)
      }
    }
  }

  outcome
}
