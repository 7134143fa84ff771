// Runs a whole history, as far as the first entry that can't have happened.
import ./amounts { Money, rounded }
import ./history { Entry, History }
import ./holding { ByMethod, Draw, Draws, Holding, Refusal }
import ./matching { Method }

pub type Replay {
  pub readonly history: History,
  // There's one for each entry that was replayed. It's zero for anything but a sale.
  pub readonly gains: List<ByMethod<Money>>,
  // Each security, after the last entry that was replayed.
  pub readonly holdings: List<Holding>,
  // Why the entry after that one was refused.
  pub readonly stop: Refusal?,
}

// The shares of a security that these entries leave, worked out without any lots.
pub spec fn shares_after(entries: [Entry], security: Int) -> Int {
  last = entries.last() else return 0
  before = shares_after(entries[..entries.size - 1], security)
  if last.security != security { return before }
  match last.action {
    :buy(purchase) => before + purchase.shares.units
    :split(ratio) => rounded(before, ratio.new, ratio.former)
    :sell(sale) => before - sale.shares.units
  }
}

pub spec fn paid_in(entries: [Entry], security: Int) -> Int {
  entries.sum(entry => {
    if entry.security == security and entry.action is :buy(purchase) {
      purchase.cost.units
    } else {
      0
    }
  })
}

pub spec fn is_oversale(entries: [Entry], position: Int) -> Bool {
  0 <= position < entries.size
    and entries[position].action is :sell(sale)
    and sale.shares.units > shares_after(entries[..position], entries[position].security)
}

pub fn Replay.new(history: History) -> Replay {
  claim result.history == history and result.gains.size <= history.entries.size
  claim (result.stop is none) == (result.gains.size == history.entries.size)

  // The replay never gets past a sale of more shares than are held, and says so if it stops at one.
  claim every position in 0..result.gains.size { not is_oversale(history.entries, position) }
  claim (result.stop is some(:oversold(_))) == is_oversale(history.entries, result.gains.size)

  // The holdings count the entries before the stop, and no others.
  claim result.holdings.size == history.securities.size
  claim every security, held in result.holdings {
    held.shares().units == shares_after(history.entries[..result.gains.size], security)
      and held.paid().units == paid_in(history.entries[..result.gains.size], security)
  }

  var holdings = List.filled(history.securities.size, Holding.new())
  var gains = List<ByMethod<Money>>()
  for position, entry in history.entries {
    invariant gains.size == position and holdings.size == history.securities.size
    invariant every security, held in holdings {
      held.shares().units == shares_after(history.entries[..position], security)
        and held.paid().units == paid_in(history.entries[..position], security)
    }

    draws = holdings[entry.security].apply(position, entry.action) catch refusal {
      return Replay { history, gains, holdings, stop: refusal }
    }

    gains.push(ByMethod {
      oldest_first: draws.oldest_first.sum(draw => draw.gain()),
      named_lot: draws.named_lot.sum(draw => draw.gain()),
      average_cost: draws.average_cost.sum(draw => draw.gain()),
    })
  }

  Replay { history, gains, holdings, stop: none }
}

pub fn Replay.replayed(self) -> [Entry] { @history.entries[..@gains.size] }

// The last entry that can be stepped to, which is the refused one if the replay stopped.
pub fn Replay.last_position(self) -> Size { min(@gains.size, @history.entries.size - 1) }

pub fn Replay.refusal_at(self, position: Size) -> Refusal? {
  if position == @gains.size { @stop } else { none }
}

// The gain on one security's sales, up to and including the entry at `last`.
pub fn Replay.gain_through(self, last: Size, security: Size, method: Method) -> Money {
  var total: Money = 0
  for position, entry in @replayed().first_items(last + 1) {
    if entry.security == security { total += @gains[position].under(method) }
  }

  total
}

// What one entry did to its security. A refused entry did nothing.
pub data Step { position: Size, before: Holding, after: Holding, draws: Draws }

pub fn Step.draw(self, method: Method, purchase: Size) -> Draw? {
  draws = @draws.under(method)
  draw = try draws.get(draws.partition_point(each_draw => each_draw.lot.purchase < purchase))
  if draw.lot.purchase == purchase { draw } else { none }
}

// The purchases that any method took something from, oldest first.
pub fn Step.purchases_sold(self) -> List<Size> {
  @before.purchases_held().filter(purchase => {
    Method.all.any(method => @draw(method, purchase) is not none)
  })
}

// Keeping every step would take memory for every lot at every entry, so this works one out afresh.
pub fn Replay.step(self, position: Size) -> Step {
  require position <= @last_position()

  security = @history.entries[position].security
  var held = Holding.new()
  for earlier, entry in @history.entries[..position] {
    if entry.security == security { _ = @apply_again(edit held, earlier) }
  }

  @step_from(held, position)
}

// Visits the steps of one security in order, without the refused one.
pub fn Replay.each_step<E>(self, security: Size, visit: fn(Step) fails E) {
  var held = Holding.new()
  for position, entry in @replayed() {
    if entry.security != security { continue }
    step = @step_from(held, position)
    visit(step)
    held = step.after
  }
}

fn Replay.step_from(self, take before: Holding, position: Size) -> Step {
  var after = copy before
  draws = if position < @gains.size {
    @apply_again(edit after, position)
  } else {
    holding.no_draws()
  }

  Step { position, before, after, draws }
}

fn Replay.apply_again(self, edit held: Holding, position: Size) -> Draws {
  held.apply(position, @history.entries[position].action) catch _ {
    panic("an entry that was replayed once can be replayed again")
  }
}
