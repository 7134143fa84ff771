// Runs a whole history, as far as the first entry that can't have happened.
import ./amounts { Money, Shares, rounded }
import ./book { total_cost }
import ./history { Entry, History }
import ./holding {
  Applied, ByMethod, Carried, Draw, Draws, Holding, Refusal, cost_drawn_from, is_arrival,
  is_outcome, paid_for, proceeds_of, total_gain,
}
import ./matching { Method }

pub type Replay {
  pub readonly history: History,
  // There's one for each entry that was replayed. It's zero for anything but a sale.
  pub readonly gains: List<ByMethod<Money>>,
  // Each security, after the last entry that was replayed.
  pub readonly holdings: List<Holding>,
  // Why the entry after that one was refused.
  pub readonly stop: Refusal?,
  // The position of each split that was replayed and resized nothing, and of each merger or
  // spin-off of no shares, with the shares then held.
  pub readonly idle_entries: Map<Size, Shares>,
  // What each merger or spin-off that was replayed carried, by its position. With these, a security
  // can be replayed again without the others.
  pub readonly carried: Map<Size, Carried>,
}
  claim @gains.size <= @history.entries.size

  // Each gain is the proceeds less the cost of the parts that its entry draws under that method.
  claim every position, gain in @gains {
    applied_at(@history.entries, position) is some(applied) and are_gains_of(gain, applied.draws)
  }

  claim every security, held in @holdings {
    held == held_before(@history.entries, @gains.size, security)
  }

  claim are_carried_in(@carried, @history.entries, @gains.size)

// What the entries before that position leave of a security.
pub spec fn held_before(entries: [Entry], position: Int, security: Int) -> Holding {
  if not 0 < position <= min(entries.size, 1 << 56) { return Holding.new() }
  last = entries[position - 1]
  held = held_before(entries, position - 1, security)
  if last.security == security {
    if held.applied(position - 1, last.action) is some(applied) { applied.after } else { held }
  } else if last.action is :carry(carry)
      and carry.into == security
      and held_before(entries, position - 1, last.security).carried_by(carry) is some(carried) {
    held.received(carried) else held
  } else {
    held
  }
}

// Each merger or spin-off among the first `count` entries carried what its security then gave.
spec fn are_carried_in(found: Map<Size, Carried>, entries: [Entry], count: Int) -> Bool {
  every position, entry in entries {
    if position < count and entry.action is :carry(carry) {
      found.get(position) is some(carried)
        and held_before(entries, position, entry.security).carried_by(carry) == some(carried)
    }
  }
}

spec fn applied_at(entries: [Entry], position: Size) -> Applied? {
  entry = try entries.get(position)
  held_before(entries, position, entry.security).applied(position, entry.action)
}

pub spec fn are_gains_of(gains: ByMethod<Money>, draws: Draws) -> Bool {
  every method: Method { gains.under(method).units == total_gain(draws.under(method)) }
}

// The shares of a security that these entries leave, worked out without any lots.
pub spec fn shares_after(entries: [Entry], security: Int) -> Int {
  last = entries.last() else return 0
  before = shares_after(entries[..entries.size - 1], security)
  if last.security != security {
    :carry(carry) = last.action else return before
    if carry.into != security { return before }
    held = shares_after(entries[..entries.size - 1], last.security)
    return before + rounded(held, carry.ratio.new, carry.ratio.former)
  }

  match last.action {
    :buy(purchase) => before + purchase.shares.units
    :split(ratio) => rounded(before, ratio.new, ratio.former)
    :sell(sale) => before - sale.shares.units
    :carry(carry) => if carry.kind is :merge { 0 } else { before }
  }
}

pub spec fn paid_in(entries: [Entry], security: Int) -> Int {
  entries.sum(entry => {
    if entry.security == security and entry.action is :buy(purchase) {
      purchase.cost.units
    } else {
      0
    }
  })
}

spec fn proceeds_in(entries: [Entry], security: Int) -> Int {
  entries.sum(entry => {
    if entry.security == security { proceeds_of(entry.action) } else { 0 }
  })
}

// One method's gains on the security, among the first `count` entries.
spec fn gain_in(
  entries: [Entry],
  gains: [ByMethod<Money>],
  count: Int,
  security: Int,
  method: Method,
) -> Int {
  range_list(0, min(count, min(gains.size, entries.size))).sum(position => {
    if entries[position].security == security { gains[position].under(method).units } else { 0 }
  })
}

// The next entry's gain adds to its own security's, and to no other.
proof fn one_more_gain(entries: [Entry], gains: [ByMethod<Money>], gain: ByMethod<Money>) {
  require gains.size < entries.size
  claim every security: Size {
    every method: Method {
      gain_in(entries, gains + [gain], gains.size + 1, security, method)
        == gain_in(entries, gains, gains.size, security, method)
          + if security == entries[gains.size].security { gain.under(method).units } else { 0 }
    }
  }
}

// What the first `count` entries paid for a purchase, less what their sales drew from it.
spec fn cost_unsold(entries: [Entry], count: Int, purchase: Int, method: Method) -> Int {
  if not 0 < count <= min(entries.size, 1 << 56) { return 0 }
  before = cost_unsold(entries, count - 1, purchase, method)
  applied = applied_at(entries, count - 1) else return before
  before
    + paid_for(purchase, count - 1, entries[count - 1].action)
    - cost_drawn_from(purchase, applied.draws.under(method))
}

// What's held of a purchase's cost, across all securities.
spec fn cost_held(holdings: [Holding], purchase: Int, method: Method) -> Int {
  holdings.sum(held => held.cost_from(purchase, method))
}

// What was carried out of all securities, less what was carried into them.
spec fn cost_in_transit(holdings: [Holding], method: Method) -> Int {
  holdings.sum(held => held.books.under(method).carried_out - held.books.under(method).carried_in)
}

pub spec fn is_oversale(entries: [Entry], position: Int) -> Bool {
  0 <= position < entries.size
    and entries[position].action is :sell(sale)
    and sale.shares.units > shares_after(entries[..position], entries[position].security)
}

spec fn is_idle(entries: [Entry], position: Int) -> Bool {
  entry = entries.get(position) else return false
  held = shares_after(entries[..position], entry.security)
  match entry.action {
    :split(_) => shares_after(entries[..position + 1], entry.security) == held
    :carry(_) => held == 0
    :buy(_) | :sell(_) => false
  }
}

// They're all of the idle entries among the first `count` entries, and each has the shares held.
spec fn are_idle_entries(found: Map<Size, Shares>, entries: [Entry], count: Int) -> Bool {
  every position: Size {
    if position < count and is_idle(entries, position) {
      found.get(position) is some(held)
        and held.units == shares_after(entries[..position], entries[position].security)
    } else {
      not found.has(position)
    }
  }
}

pub fn Replay.new(history: History) -> Replay {
  claim result.history == history and result.gains.size <= history.entries.size
  claim (result.stop is none) == (result.gains.size == history.entries.size)

  // The replay never gets past a sale of more shares than are held, and says so if it stops at one.
  claim every position in 0..result.gains.size { not is_oversale(history.entries, position) }
  claim (result.stop is some(:oversold(_))) == is_oversale(history.entries, result.gains.size)

  // It stops only at an entry that can't be replayed.
  claim if history.entries.get(result.gains.size) is some(refused) {
    not held_before(history.entries, result.gains.size, refused.security).can_take(refused.action)
      or (refused.action is :carry(carry)
        and shares_after(history.entries[..result.gains.size + 1], carry.into) > Int.max_value())
  }

  // A split that leaves the holding as it was never goes unnoticed, nor a merger or spin-off of
  // none.
  claim are_idle_entries(result.idle_entries, history.entries, result.gains.size)

  // The holdings count the entries before the stop, and no others.
  claim result.holdings.size == history.securities.size
  claim every security, held in result.holdings {
    held.shares().units == shares_after(history.entries[..result.gains.size], security)
      and held.paid().units == paid_in(history.entries[..result.gains.size], security)
  }

  // No gain is lost or counted twice. Together they're what the sales brought in, less what was
  // paid or carried in for the shares that were sold.
  claim every security, held in result.holdings {
    every method: Method {
      gain_in(history.entries, result.gains, result.gains.size, security, method)
        == proceeds_in(history.entries[..result.gains.size], security)
          - paid_in(history.entries[..result.gains.size], security)
          - held.books.under(method).carried_in
          + held.books.under(method).carried_out
          + total_cost(held.books.under(method).lots)
    }
  } by {
    // Without this step, the search is long and may fail.
    spec book = held.books.under(method)
    prove book.assigned.units
      == held.paid().units + book.carried_in - book.carried_out - total_cost(book.lots)
  }

  // No cent is made or lost. A purchase's cost is what it gave to sales plus what it still holds.
  claim every method: Method {
    every purchase: Int {
      cost_held(result.holdings, purchase, method)
        == cost_unsold(history.entries, result.gains.size, purchase, method)
    }
  }

  // So over all securities, cost assigned to sales plus cost still held equals cost paid.
  claim every method: Method { cost_in_transit(result.holdings, method) == 0 }

  var holdings = List.filled(history.securities.size, Holding.new())
  var gains = List<ByMethod<Money>>(), idle_entries = Map<Size, Shares>()
  var carried = Map<Size, Carried>()
  for position, entry in history.entries {
    invariant gains.size == position and holdings.size == history.securities.size
    invariant are_idle_entries(idle_entries, history.entries, position)
    invariant are_carried_in(carried, history.entries, position)
    invariant every security, held in holdings {
      held.shares().units == shares_after(history.entries[..position], security)
        and held.paid().units == paid_in(history.entries[..position], security)
    }

    invariant every security, held in holdings {
      held == held_before(history.entries, position, security)
    }

    invariant every earlier, gain in gains {
      applied_at(history.entries, earlier) is some(applied) and are_gains_of(gain, applied.draws)
    }

    invariant every security, held in holdings {
      every method: Method {
        gain_in(history.entries, gains, position, security, method)
          == proceeds_in(history.entries[..position], security)
            - held.books.under(method).assigned.units
      }
    }

    invariant every method: Method { cost_in_transit(holdings, method) == 0 }
    invariant every method: Method {
      every purchase: Int {
        cost_held(holdings, purchase, method)
          == cost_unsold(history.entries, position, purchase, method)
      }
    }

    shares = holdings[entry.security].shares()
    draws = apply_entry(edit holdings, edit carried, position, entry) catch refusal {
      return Replay { history, gains, holdings, stop: refusal, idle_entries, carried }
    }

    if (entry.action is :split(_) and holdings[entry.security].shares() == shares)
        or (entry.action is :carry(_) and shares == 0) {
      idle_entries[position] = shares
    }

    gain = gains_of(draws)

    // Without this step, the search for the last invariant is long and may fail.
    proof one_more_gain(history.entries, gains, gain)
    gains.push(gain)
  }

  Replay { history, gains, holdings, stop: none, idle_entries, carried }
}

// Carried lots arrive before they leave, so that a refusal changes neither security.
fn apply_entry(
  edit holdings: [Holding],
  edit carried: Map<Size, Carried>,
  position: Size,
  entry: Entry,
) -> Draws {
  require not entry.carries_into(entry.security)

  claim every method: Method {
    cost_in_transit(holdings, method) == cost_in_transit(old holdings, method)
  }

  claim if fails { identical(holdings, old holdings) }
  claim if succeeds {
    every method: Method {
      every purchase: Int {
        cost_held(holdings, purchase, method) + cost_drawn_from(purchase, result.under(method))
          == cost_held(old holdings, purchase, method) + paid_for(purchase, position, entry.action)
      }
    }
  }

  if entry.action is :carry(carry) {
    lots = holdings[entry.security].carried_by(carry) else fail Refusal.too_many_shares
    holdings[carry.into].receive(lots)
    carried[position] = lots
  }

  holdings[entry.security].apply(position, entry.action)
}

fn gains_of(draws: Draws) -> ByMethod<Money> {
  claim are_gains_of(result, draws)

  ByMethod {
    oldest_first: gain_of(draws.oldest_first),
    named_lot: gain_of(draws.named_lot),
    average_cost: gain_of(draws.average_cost),
  }
}

fn gain_of(draws: [Draw]) -> Money {
  claim result.units == total_gain(draws)

  draws.sum(draw => draw.gain())
}

pub fn Replay.replayed(self) -> [Entry] { @history.entries[..@gains.size] }

// The last entry that can be stepped to, which is the refused one if the replay stopped.
pub fn Replay.last_position(self) -> Size { min(@gains.size, @history.entries.size - 1) }

pub fn Replay.refusal_at(self, position: Size) -> Refusal? {
  if position == @gains.size { @stop } else { none }
}

// The gain on one security's sales, up to and including the entry at `last`.
pub fn Replay.gain_through(self, last: Size, security: Size, method: Method) -> Money {
  claim result.units == gain_in(@history.entries, @gains, last + 1, security, method)

  var total: Money = 0
  for position, entry in @replayed().first_items(last + 1) {
    if entry.security == security { total += @gains[position].under(method) }
  }

  total
}

// What one entry did to its security, or to the one that it carried lots into. A refused entry did
// nothing.
pub data Step { position: Size, security: Size, before: Holding, after: Holding, draws: Draws }

// The step starts from what the earlier entries left, each method does its own part, and the gains
// that the replay has for it are those of its draws.
pub spec fn Replay.has_step(self, step: Step) -> Bool {
  opaque
  entry = @history.entries.get(step.position) else return false
  step.before == held_before(@history.entries, step.position, step.security)
    and if @gains.get(step.position) is some(gains) {
      step.after == held_before(@history.entries, step.position + 1, step.security)
        and if step.security == entry.security {
          is_outcome(step.position, entry.action, step.before, step.after, step.draws)
            and are_gains_of(gains, step.draws)
        } else {
          entry.carries_into(step.security)
            and @carried.get(step.position) is some(carried)
            and is_arrival(carried, step.before, step.after)
            and step.draws == holding.no_draws()
        }
    } else {
      step.position == @gains.size
        and step.after == step.before
        and step.draws == holding.no_draws()
    }
}

pub fn Step.draw(self, method: Method, purchase: Size) -> Draw? {
  draws = @draws.under(method)
  draw = try draws.get(draws.partition_point(each_draw => each_draw.lot.purchase < purchase))
  if draw.lot.purchase == purchase { draw } else { none }
}

// The purchases that any method took something from, oldest first.
pub fn Step.purchases_sold(self) -> List<Size> {
  @before.purchases_held().filter(purchase => {
    Method.all.any(method => @draw(method, purchase) is not none)
  })
}

// Keeping every step would take memory for every lot at every entry, so this works one out afresh.
pub fn Replay.step(self, position: Size) -> Step {
  require position <= @last_position()
  claim result.position == position and @has_step(result)
  claim result.security == @history.entries[position].security

  security = @history.entries[position].security
  var held = Holding.new()
  for earlier, entry in @history.entries[..position] {
    invariant held == held_before(@history.entries, earlier, security)

    if entry.involves(security) { _ = @apply_again(edit held, security, earlier) }
  }

  @step_from(held, security, position)
}

// Visits the steps of one security in order, without the refused one.
pub fn Replay.each_step<E>(self, security: Size, visit: fn(Step) fails E) {
  var held = Holding.new()
  for position, entry in @replayed() {
    invariant held == held_before(@history.entries, position, security)

    if not entry.involves(security) { continue }
    step = @step_from(held, security, position)
    visit(step)
    held = step.after
  }
}

pub spec fn are_held_before(holdings: [Holding], entries: [Entry], position: Int) -> Bool {
  every security, held in holdings { held == held_before(entries, position, security) }
}

// Replays the entry at that position again, on every security's holding, and returns its draws.
pub fn Replay.advance(self, edit holdings: [Holding], position: Size) -> Draws {
  proved require position < @gains.size and are_held_before(holdings, @history.entries, position)
  claim are_held_before(holdings, @history.entries, position + 1)
  claim are_gains_of(@gains[position], result)

  entry = @history.entries[position]
  if entry.action is :carry(carry) and carry.into != entry.security {
    _ = @apply_again(edit holdings[carry.into], carry.into, position)
  }

  @apply_again(edit holdings[entry.security], entry.security, position)
}

fn Replay.step_from(self, take before: Holding, security: Size, position: Size) -> Step {
  proved require position <= @gains.size and position < @history.entries.size
  proved require @history.entries[position].involves(security)
  proved require before == held_before(@history.entries, position, security)
  claim result.position == position and result.security == security and @has_step(result)

  var after = copy before
  draws = if position < @gains.size {
    @apply_again(edit after, security, position)
  } else {
    holding.no_draws()
  }

  Step { position, security, before, after, draws }
}

const replayed_once = "an entry that was replayed once can be replayed again"

fn Replay.apply_again(self, edit held: Holding, security: Size, position: Size) -> Draws {
  entry = @history.entries[position]
  if entry.security == security {
    return held.apply(position, entry.action) catch _ { panic(replayed_once) }
  }

  held.receive(@carried[position]) catch _ { panic(replayed_once) }
  holding.no_draws()
}
