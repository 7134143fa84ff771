// A slow, plain model of one security, written from the rules in README.md. It shares no code with
// the program, and counts in cents and millionths of a share.
import decimal

pub type Count = Int where 1 <= it <= 900
pub type Cents = Int where 0 <= it <= 1_000_000
pub type Factor = Int where 1 <= it <= 7
pub type Percent = Int where 1 <= it <= 105

// A sale is a percentage of the holding, so that most sales are possible.
pub type Dealing =
  | buy(Count, Cents)
  | buy_millionths(Count, Cents)
  | split(Factor, Factor)
  | sell(Percent, Cents)
  | sell_newest(Percent, Cents)

data ModelLot { name: Text, shares: Int, cost: Int }

pub data Model {
  // The dealings so far, as rows of a history.
  rows: Text = "",
  // For each row before the stop, the gain under oldest-first, named-lot and average-cost.
  gains: List<[Int; 3]> = [],
  has_stopped: Bool = false,
  oldest: List<ModelLot> = [],
  named: List<ModelLot> = [],
  pool_shares: Int = 0,
  pool_cost: Int = 0,
}

fn nearest(amount: Int, numerator: Int, denominator: Int) -> Int {
  Int((i128(amount) * numerator * 2 + denominator) / (i128(denominator) * 2))
}

// Takes shares from the lots in that order, and returns their cost.
fn consume(edit lots: [ModelLot], order: [Int], shares: Int) -> Int {
  var needed = shares, cost = 0
  for at in order {
    count = min(needed, lots[at].shares)
    part = if count == lots[at].shares {
      lots[at].cost
    } else {
      nearest(lots[at].cost, count, lots[at].shares)
    }

    lots[at].shares -= count
    lots[at].cost -= part
    needed -= count
    cost += part
  }

  cost
}

fn resize(edit lots: [ModelLot], new: Int, former: Int) {
  var running = 0
  for edit lot in lots {
    before = nearest(running, new, former)
    running += lot.shares
    lot.shares = nearest(running, new, former) - before
  }
}

fn Model.buy(edit self, shares: Int, cost: Int) {
  lot = ModelLot { name: "lot{@oldest.size}", shares, cost }
  @add_row("buy", "{decimal.text(shares, 6)},{decimal.text(cost, 2)},,,{lot.name}", [0, 0, 0])
  @oldest.push(lot)
  @named.push(lot)
  @pool_shares += shares
  @pool_cost += cost
}

fn Model.split(edit self, new: Int, former: Int) {
  @add_row("split", ",,,{new} for {former},", [0, 0, 0])
  resize(edit @oldest, new, former)
  resize(edit @named, new, former)
  @pool_shares = nearest(@pool_shares, new, former)
}

fn Model.sell(edit self, percent: Int, proceeds: Int, names_newest: Bool) {
  shares = max(nearest(@pool_shares, percent, 100), 1)
  sale = "{decimal.text(shares, 6)},{decimal.text(proceeds, 2)},,"
  if shares > @pool_shares {
    @has_stopped = true
    return @add_row("sell", "{sale},", [0, 0, 0])
  }

  order = List.filled_by(@oldest.size, at => Int(at))
  newest = order.reversed().filter(at => @named[at].shares > 0)
  names = if names_newest { newest.map(at => copy @named[at].name).join(";") } else { "" }
  oldest_cost = consume(edit @oldest, order, shares)
  named_cost = consume(edit @named, if names_newest { newest + order } else { order }, shares)
  average_cost = nearest(@pool_cost, shares, @pool_shares)
  @pool_shares -= shares
  @pool_cost -= average_cost
  gains = [proceeds - oldest_cost, proceeds - named_cost, proceeds - average_cost]
  @add_row("sell", "{sale},{names}", gains)
}

fn Model.add_row(edit self, action: Str, cells: Str, gains: [Int; 3]) {
  @rows.add("{2000 + @rows.count("\n") / 4}-06-01,{action},A,{cells}\n")
  if not @has_stopped { @gains.push(gains) }
}

pub fn model_of(dealings: [Dealing]) -> Model {
  var model = Model {}
  model.buy(10_000_000, 10_000)
  for dealing in dealings {
    match dealing {
      :buy(count, cost) => model.buy(count * 1_000_000, cost)
      :buy_millionths(count, cost) => model.buy(count, cost)
      // A long run of splits would overflow the model. The holding's own tests cover that limit.
      :split(new, former) => if model.pool_shares < 1 << 50 { model.split(new, former) }
      :sell(percent, proceeds) => model.sell(percent, proceeds, false)
      :sell_newest(percent, proceeds) => model.sell(percent, proceeds, true)
    }
  }

  model
}
