// A slow, plain model of a history, written from the rules in README.md and NOTES.md. It shares no
// code with the program, and counts in cents and millionths of a share.
import decimal
import random
import time { Date }
import ./samples { full_heading }

pub type Count = Int where 1 <= it <= 900
pub type Cents = Int where 0 <= it <= 1_000_000
pub type Factor = Int where 1 <= it <= 7
pub type Percent = Int where 1 <= it <= 105
pub type Days = Int where 0 <= it <= 400
pub type Millionths = Int where 0 <= it <= 100_000_000
pub type Company = alpha | bolt | cog

// A sale is a percentage of what could be sold, so that most sales are possible. For one that has
// counts, that's on top of them.
pub type Deal =
  | buy(Count, is_named: Bool)
  | buy_millionths(Count, is_named: Bool)
  | split(Factor, Factor)
  | sell(Percent)
  | sell_newest(Percent)
  | sell_named(Percent, seed: u32)
  | carry(into: Company, Factor, Factor, spun_off: Millionths?)

pub data Dealing { deal: Deal, company: Company, days_later: Days?, amount: Cents, fee: Cents? }

// The order of the days in the file.
pub type Layout = by_date | backwards | shuffled(seed: u32)

// Unless it `may_stop`, the sales that can't be made are left out, so that long replays are tried
// too. Unless it `may_carry`, so are merges and spin-offs.
pub data Plan { dealings: List<Dealing>, may_stop: Bool, may_carry: Bool, layout: Layout }

pub fn Plan.first(self, count: Size) -> Plan {
  Plan { ..self, dealings: copy @dealings.first_items(count) }
}

// `purchase` counts the rows, in the order of the replay.
pub data ModelLot { name: Text, purchase: Int, shares: Int, cost: Int }

// A security's cost. Each array is for oldest-first, named-lot and average-cost.
pub data Balance {
  held: [Int; 3] = [0; 3],
  carried_out: [Int; 3] = [0; 3],
  carried_in: [Int; 3] = [0; 3],
  paid: Int = 0,
}

fn Balance.sold(self, method: Size) -> Int {
  @paid + @carried_in[method] - @carried_out[method] - @held[method]
}

// One entry that's replayed.
pub data Outcome {
  date: Date,
  security: Text,
  is_sale: Bool = false,
  noun: Text = "split",
  // For a split that leaves every lot as it was, or a carry of no shares, the shares that are held.
  idle_with: Int? = none,
  gains: [Int; 3] = [0; 3],
  // What a sale takes from each lot. The model's average-cost has only a pool.
  oldest_sold: List<ModelLot> = [],
  named_sold: List<ModelLot> = [],
  // Each company's figures after the entry.
  balances: List<Balance> = [],
}

data Account {
  oldest: List<ModelLot> = [],
  named: List<ModelLot> = [],
  pool_shares: Int = 0,
  pool_cost: Int = 0,
  balance: Balance = Balance {},
  lot_names: List<Text> = [],
  splits: List<(Date, Int, Int)> = [],
}

// `history` is the text of the file.
pub data Model { history: Text, outcomes: List<Outcome>, has_stopped: Bool }

fn nearest(amount: Int, numerator: Int, denominator: Int) -> Int {
  Int((i128(amount) * numerator * 2 + denominator) / (i128(denominator) * 2))
}

fn resize(edit lots: [ModelLot], new: Int, former: Int) {
  var running = 0
  for edit lot in lots {
    before = nearest(running, new, former)
    running += lot.shares
    lot.shares = nearest(running, new, former) - before
  }
}

// Takes that many shares from each lot, and returns what was taken.
fn consume(edit lots: List<ModelLot>, counts: [Int]) -> List<ModelLot> {
  var sold = List<ModelLot>()
  for at, edit lot in lots {
    shares = counts[at]
    cost = if shares == lot.shares { lot.cost } else { nearest(lot.cost, shares, lot.shares) }
    if shares > 0 or cost > 0 { sold.push(ModelLot { ..lot, shares, cost }) }
    lot.shares -= shares
    lot.cost -= cost
  }

  lots.retain(lot => lot.shares > 0 or lot.cost > 0)
  sold
}

fn oldest_counts(lots: [ModelLot], shares: Int) -> List<Int> {
  List.filled_by(lots.size, at => {
    (shares - lots[..at].sum(lot => lot.shares)).clamp(0, lots[at].shares)
  })
}

// This is none if the names can't supply the sale.
fn named_counts(lots: [ModelLot], shares: Int, names: [(Text, Int?)]) -> List<Int>? {
  if names.is_empty() { return oldest_counts(lots, shares) }
  var counts = List.filled(lots.size, 0)
  for (name, count) in names {
    counts[try lots.find_where(lot => lot.name == name)] += count else 0
  }

  for at, lot in lots {
    if counts[at] > lot.shares { return none }
  }

  if counts.sum() > shares { return none }

  for (name, count) in names {
    at = try lots.find_where(lot => lot.name == name)
    if count is none {
      counts[at] = min(lots[at].shares, counts[at] + shares - counts.sum())
    }
  }

  if counts.sum() == shares { counts } else { none }
}

// Returns the cells from shares to lot, as the next two do.
fn Account.buy(
  edit self,
  shares: Int,
  is_named: Bool,
  dealing: Dealing,
  date: Date,
  purchase: Int,
) -> Text {
  earlier = @lot_names.count(name => name.starts_with("{date}"))
  name = if is_named {
    "lot{@lot_names.size}"
  } else if earlier == 0 {
    "{date}"
  } else {
    "{date}#{earlier + 1}"
  }

  lot = ModelLot { name, purchase, shares, cost: dealing.amount + (dealing.fee else 0) }
  @lot_names.push(name)
  @oldest.push(lot)
  @named.push(lot)
  @pool_shares += shares
  @pool_cost += lot.cost
  @balance.paid += lot.cost
  "{dealing.figures(shares)},,{if is_named { name } else { "" }}"
}

fn Account.split(edit self, new: Int, former: Int, edit outcome: Outcome) -> Text {
  @splits.push((outcome.date, new, former))
  before = (copy @oldest, copy @named)
  resize(edit @oldest, new, former)
  resize(edit @named, new, former)
  @pool_shares = nearest(@pool_shares, new, former)
  if (@oldest, @named) == before { outcome.idle_with = @pool_shares }
  ",,,{new} for {former},"
}

fn Account.has_split(self, new: Int, former: Int, date: Date) -> Bool {
  @splits.any(split => split.0 == date and split.1 * former == split.2 * new)
}

// `outcome.is_sale` stays false if the sale is refused.
fn Account.sell(edit self, dealing: Dealing, edit outcome: Outcome) -> Text {
  (shares, names) = @order_for(dealing.deal)
  picks = names.map(((name, count)) => {
    if count is some(units) { "{name}={decimal.text(units, 6)}" } else { copy name }
  })

  cells = "{dealing.figures(shares)},,{picks.join(";")}"
  if shares > @pool_shares { return cells }
  counts = named_counts(@named, shares, names) else return cells
  outcome.is_sale = true
  outcome.oldest_sold = consume(edit @oldest, oldest_counts(@oldest, shares))
  outcome.named_sold = consume(edit @named, counts)
  average_cost = nearest(@pool_cost, shares, @pool_shares)
  @pool_shares -= shares
  @pool_cost -= average_cost

  proceeds = dealing.amount - (dealing.fee else 0)
  costs = [cost_of(outcome.oldest_sold), cost_of(outcome.named_sold), average_cost]
  for at, cost in costs { outcome.gains[at] = proceeds - cost }
  cells
}

// A merge is a spin-off of all the cost, after which no share is left.
data Change { from: Company, into: Company, new: Int, former: Int, spun_off: Int? }

fn Change.cost_of(self, cost: Int) -> Int { nearest(cost, @spun_off else 100_000_000, 100_000_000) }

// Carries one method's lots, and returns their cost.
fn Change.move(self, edit from: List<ModelLot>, edit into: List<ModelLot>) -> Int {
  var moved = copy from
  resize(edit moved, @new, @former)
  for at, edit lot in moved {
    lot.cost = @cost_of(lot.cost)
    from[at].cost -= lot.cost
    if @spun_off is none { from[at].shares = 0 }
    full_name = if lot.name.has('/') { lot.name } else { "{@from.name}/{lot.name}" }
    lot.name = full_name.trim_prefix("{@into.name}/")
    if into.find_where(held => held.purchase == lot.purchase) is some(same) {
      into[same].shares += lot.shares
      into[same].cost += lot.cost
    } else if lot.shares > 0 or lot.cost > 0 {
      into.push(lot)
    }
  }

  from.retain(lot => lot.shares > 0 or lot.cost > 0)
  into.sort_by(lot => lot.purchase)
  cost_of(moved)
}

// Returns the cells from shares to percent.
fn Change.apply(self, edit from: Account, edit into: Account, edit outcome: Outcome) -> Text {
  outcome.noun = if @spun_off is none { "merge" } else { "spin-off" }
  percent = if @spun_off is some(millionths) { decimal.text(millionths, 6) } else { "" }
  cells = ",,,{decimal.text(@new, 3)} for 0.00{@former}0,,{@into.name},{percent}"
  if from.pool_shares == 0 {
    outcome.idle_with = 0
    return cells
  }

  costs = [
    @move(edit from.oldest, edit into.oldest),
    @move(edit from.named, edit into.named),
    @cost_of(from.pool_cost),
  ]
  into.pool_shares += nearest(from.pool_shares, @new, @former)
  if @spun_off is none { from.pool_shares = 0 }
  from.pool_cost -= costs[2]
  into.pool_cost += costs[2]
  for method, cost in costs {
    from.balance.carried_out[method] += cost
    into.balance.carried_in[method] += cost
  }

  for lot in into.named { into.lot_names.push_unique(lot.name) }
  cells
}

fn cost_of(lots: [ModelLot]) -> Int { lots.sum(lot => lot.cost) }

// How many shares a sale is for, and the lots that it names, with their counts.
fn Account.order_for(self, deal: Deal) -> (Int, List<(Text, Int?)>) {
  var shares = 0, names = List<(Text, Int?)>()
  if deal is :sell(percent) | :sell_newest(percent) { shares = nearest(@pool_shares, percent, 100) }
  if deal is :sell_newest(_) {
    for lot in reverse @named { names.push((lot.name, none)) }
  }

  if deal is :sell_named(percent, seed) {
    names = @random_names(seed)
    shares = names.sum(((_, count)) => count else 0)
    for lot in @named {
      counted = names.sum(((name, count)) => if name == lot.name { count else 0 } else { 0 })
      if names.has((lot.name, none)) {
        shares += nearest(max(lot.shares - counted, 0), percent, 100)
      }
    }
  }

  (max(shares, 1), names)
}

// Up to five names, which may repeat. About half have a count, and a few of those are too large.
// Now and then one is of any lot that was ever bought, which may have been sold since.
fn Account.random_names(self, seed: u32) -> List<(Text, Int?)> {
  var rng = random.new(seed), names = List<(Text, Int?)>()
  for _ in 0..=rng.below(5) {
    if @named.is_empty() or rng.below(10) == 0 {
      names.push((@lot_names[rng.below(@lot_names.size)], none))
      continue
    }

    lot = @named[rng.below(@named.size)]
    count = max(nearest(lot.shares, [5, 20, 33, 50, 100, 101][rng.below(6)], 100), 1)
    names.push((lot.name, if rng.below(2) == 0 { count } else { none }))
  }

  names
}

fn Dealing.figures(self, shares: Int) -> Text {
  fee = if @fee is some(cents) { decimal.text(cents, 2) } else { "" }
  "{decimal.text(shares, 6)},{decimal.text(@amount, 2)},{fee}"
}

// Moves the days about. The rows of each day run down the file, or up it if the date falls more
// often than it rises.
fn laid_out(rows: [Text], layout: Layout) -> List<Text> {
  var days = rows.map(row => Text(row[..10]))
  match layout {
    :by_date => {}
    :backwards => days.reverse()
    :shuffled(seed) => {
      var rng = random.new(seed)
      rng.shuffle(edit days)
    }
  }

  var falls = 0, rises = 0
  for at in 1..days.size {
    if days[at] < days[at - 1] { falls += 1 }
    if days[at] > days[at - 1] { rises += 1 }
  }

  var waiting = if falls > rises { rows.reversed() } else { copy rows }
  days.map(day => waiting.remove(waiting.find_where(row => row.starts_with(day)) else never))
}

pub fn model_of(plan: Plan) -> Model {
  openings = Company.all.map(company => {
    Dealing { deal: :buy(10, true), company, days_later: none, amount: 10_000, fee: none }
  })

  var accounts = List.filled(Company.all.size, Account {}), day = 10_900
  var rows = List<Text>(), outcomes = List<Outcome>(), has_stopped = false
  var carries = Set<Text>()
  for dealing in openings + plan.dealings {
    day += dealing.days_later else 0
    date = Date.from_day_number(day)
    var account = copy accounts[Int(dealing.company)]
    var outcome = Outcome { date, security: dealing.company.name }
    (action, cells) = match dealing.deal {
      :buy(count, is_named) =>
        ("buy", account.buy(count * 1_000_000, is_named, dealing, date, rows.size))
      :buy_millionths(count, is_named) =>
        ("buy", account.buy(count, is_named, dealing, date, rows.size))
      // A long run of splits would overflow the model. The holding's own tests cover that limit.
      :split(_, _) | :carry(_, _, _, _) if account.pool_shares >= 1 << 50 => continue
      // A file that repeats a split isn't opened.
      :split(new, former) if account.has_split(new, former, date) => continue
      :split(new, former) => ("split", account.split(new, former, edit outcome))
      :carry(into, new, former, spun_off) => {
        verb = if spun_off is none { "merge" } else { "spinoff" }
        if not plan.may_carry or into == dealing.company { continue }

        // Nor is one that repeats a merge or a spin-off.
        key = "{date} {verb} {dealing.company} {into}"
        if carries.has(key) { continue }
        carries.add(key)
        change = Change { from: dealing.company, into, new, former, spun_off }
        (verb, change.apply(edit account, edit accounts[Int(into)], edit outcome))
      }
      else => ("sell", account.sell(dealing, edit outcome))
    }

    if action == "sell" and not outcome.is_sale {
      if not plan.may_stop { continue }
      has_stopped = true
    }

    accounts[Int(dealing.company)] = account
    outcome.balances = accounts.map(each_one => Balance {
      ..each_one.balance,
      held: [cost_of(each_one.oldest), cost_of(each_one.named), each_one.pool_cost],
    })

    blanks = if dealing.deal is :carry(_, _, _, _) { "" } else { ",," }
    rows.push("{date},{action},{outcome.security},{cells}{blanks}\n")
    if not has_stopped { outcomes.push(outcome) }
  }

  Model { history: full_heading + laid_out(rows, plan.layout).join(""), outcomes, has_stopped }
}

// The latest year whose first day, such as 04-06, isn't after the date.
fn tax_year(date: Date, first_day: Str) -> Text {
  if first_day == "01-01" { return "{date.year}" }
  year = if "{date.year}-{first_day}" <= "{date}" { Int(date.year) } else { date.year - 1 }
  "{year}/{"{year + 1}".last_bytes(2)}"
}

pub fn sums_text(cents: [Int]) -> Text {
  cents.map(amount => decimal.text(amount, 2).with_commas()).join(" ")
}

// The rows of the table of gains, with a space between their cells.
pub fn Model.gains_by_year(self, first_day: Str) -> List<Text> {
  sales = @outcomes.filter(outcome => outcome.is_sale)
  years = Set.of(sales.map(sale => tax_year(sale.date, first_day))).keys().sorted()
  var rows = List<Text>()
  for period in years + ["All years"] {
    for subject in Company.all.map(company => Text(company.name)) + ["All securities"] {
      counted = sales.filter(sale => {
        (period == "All years" or period == tax_year(sale.date, first_day))
          and (subject == "All securities" or subject == sale.security)
      })

      if counted.is_empty() and subject != "All securities" { continue }
      rows.push("{period} {subject} {sums_text(gains_of(counted))}")
    }
  }

  rows
}

fn gains_of(outcomes: [Outcome]) -> List<Int> {
  List.filled_by(3, method => outcomes.sum(outcome => outcome.gains[method]))
}

// The warning about an entry that changed nothing, without its advice.
pub fn Outcome.warning(self) -> Text? {
  shares = try @idle_with
  held = decimal.text(shares, 6).without_trailing_zeros().with_commas()
  reason = if shares == 0 { "No shares were held" } else { "The holding stayed at {held}" }
  "{reason}, so this {@noun} changed nothing"
}

// The rows at the foot of the screen, once that entry has been replayed.
pub fn Model.footer_at(self, position: Size) -> Text {
  outcome = @outcomes[position]
  so_far = @outcomes[..=position].filter(earlier => earlier.security == outcome.security)
  balance = outcome.balances[Int(Company.from_name(outcome.security) else never)]
  var rows: List<Text> = [
    "Cost of sales {sums_text(List.filled_by(3, method => balance.sold(method)))}",
    "+ Cost held {sums_text(balance.held)}",
    "+ Carried out {sums_text(balance.carried_out)}",
    "- Carried in {sums_text(balance.carried_in)}",
    "= Cost paid {sums_text([balance.paid; 3])}",
    "Gain so far {sums_text(gains_of(so_far))}",
  ]
  rows.retain(row => not (row.contains("Carried") and row.ends_with(" 0.00 0.00 0.00")))
  rows.join("\n")
}

pub fn Model.has_carries(self) -> Bool { @outcomes.any(outcome => outcome.noun != "split") }

// The rows of the paper's reconciliation for one method, without the method's name.
pub fn Model.reconciliation(self, method: Size) -> List<Text> {
  figures = @outcomes[@outcomes.size - 1].balances.map(balance => {
    var sums: List<Int> = [balance.sold(method), balance.held[method]]
    if @has_carries() {
      sums.extend([balance.carried_out[method], balance.carried_in[method]])
    }

    sums + [balance.paid]
  })

  all = List.filled_by(figures[0].size, column => figures.sum(sums => sums[column]))
  Company.all.map(company => "{company.name} {sums_text(figures[Int(company)])}")
    + ["All securities {sums_text(all)}"]
}
