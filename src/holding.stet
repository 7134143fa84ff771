// One security, followed under all three methods at once.
import ./amounts { Money, Shares, is_fraction, prorate, rounded }
import ./book {
  Book, Lot, Ratio, cost_from, is_joined, is_left_after, is_left_behind, is_resized, total_cost,
  total_shares,
}
import ./carrying { Carry, are_carried_by, carried_lots }
import ./matching { Method, NamingError, Pick, can_supply, follows }

pub data ByMethod<T> { oldest_first: T, named_lot: T, average_cost: T }

pub fn by_method<T>(value_for: fn(Method) -> T) -> ByMethod<T> {
  ByMethod {
    oldest_first: value_for(:oldest_first),
    named_lot: value_for(:named_lot),
    average_cost: value_for(:average_cost),
  }
}

pub fn ByMethod.under<T>(self, method: Method) -> read T {
  match method {
    :oldest_first => @oldest_first
    :named_lot => @named_lot
    :average_cost => @average_cost
  }
}

// This is `under` for a caller that edits. If that could edit too, the replay's proofs would be
// slow.
pub fn ByMethod.place_for<T>(self, method: Method) -> edit T {
  match method {
    :oldest_first => @oldest_first
    :named_lot => @named_lot
    :average_cost => @average_cost
  }
}

// `cost` includes any fee.
pub data Purchase { shares: Shares, cost: Money } where shares > 0 and cost >= 0

// `proceeds` is what's left after any fee, so it may be negative.
pub data Sale { shares: Shares, proceeds: Money, picks: List<Pick> = [] } where shares > 0

pub type Action = buy(Purchase) | split(Ratio) | sell(Sale) | carry(Carry)

pub spec fn proceeds_of(action: Action) -> Int {
  if action is :sell(sale) { sale.proceeds.units } else { 0 }
}

// Why an entry can't be replayed.
pub type Refusal = oversold(held: Shares) | badly_named(NamingError) | too_many_shares

// The part of a sale that's traced to one purchase.
pub data Draw { lot: Lot, proceeds: Money }

pub fn Draw.gain(self) -> Money { @proceeds - @lot.cost }

pub spec fn total_gain(draws: [Draw]) -> Int {
  draws.sum(draw => draw.proceeds.units) - draws.sum(draw => draw.lot.cost.units)
}

pub spec fn cost_drawn_from(purchase: Int, draws: [Draw]) -> Int {
  cost_from(purchase, draws.map(draw => draw.lot))
}

pub type Draws = ByMethod<List<Draw>>

pub fn no_draws() -> Draws {
  ByMethod { oldest_first: [], named_lot: [], average_cost: [] }
}

// The draws account for all of a sale's shares and proceeds, and for this much cost.
pub spec fn explains(draws: [Draw], sale: Sale, cost: Int) -> Bool {
  draws.sum(draw => draw.lot.shares.units) == sale.shares.units
    and draws.sum(draw => draw.proceeds.units) == sale.proceeds.units
    and draws.sum(draw => draw.lot.cost.units) == cost
}

// There's a draw for each part that isn't empty, and it has that part's share of the proceeds.
spec fn are_drawn_from(draws: [Draw], parts: [Lot], sale: Sale) -> Bool {
  draws.map(draw => draw.lot) == parts.filter(part => not part.is_empty()) and every draw in draws {
    is_fraction(draw.proceeds.units, draw.lot.shares.units, sale.proceeds.units, sale.shares.units)
  }
}

// The draws are the parts that the method's own rule takes, and just those parts left the book.
spec fn is_sold_by(method: Method, sale: Sale, before: Book, after: Book, draws: [Draw]) -> Bool {
  explains(draws, sale, after.assigned.units - before.assigned.units) and any parts: List<Lot> {
    follows(method, parts, before, sale.shares.units, sale.picks)
      and are_drawn_from(draws, parts, sale)
      and is_left_after(after.lots, parts, before.lots)
  }
}

// The lots that a merger or a spin-off gives of the other security, and their shares.
pub type Carried { pub readonly lots: ByMethod<List<Lot>>, pub readonly shares: Shares }
  claim every method: Method { total_shares(@lots.under(method)) == @shares.units }

pub type Holding { pub readonly books: ByMethod<Book> }
  // The methods agree on the shares held and on the cost paid.
  claim @books.oldest_first.shares == @books.named_lot.shares == @books.average_cost.shares
  claim @books.oldest_first.paid == @books.named_lot.paid == @books.average_cost.paid

pub fn Holding.new() -> Holding {
  empty = Book.new()
  Holding { books: ByMethod { oldest_first: empty, named_lot: empty, average_cost: empty } }
}

pub fn Holding.shares(self) -> Shares { @books.oldest_first.shares }

pub fn Holding.paid(self) -> Money { @books.oldest_first.paid }

// The purchases that any method has something left of, oldest first.
pub fn Holding.purchases_held(self) -> List<Size> {
  var purchases = Method.all.flat_map(method => @books.under(method).lots.map(lot => lot.purchase))
  purchases.sort()
  purchases.dedup()
  purchases
}

// The shares are there, any names can supply them, and the holding stays small enough to count.
pub spec fn Holding.can_take(self, action: Action) -> Bool {
  held = @shares().units
  match action {
    :buy(purchase) => held + purchase.shares.units <= Int.max_value()
    :split(ratio) => rounded(held, ratio.new, ratio.former) <= Int.max_value()
    :sell(sale) => sale.shares.units <= held
      and (sale.picks.is_empty()
        or can_supply(@books.named_lot.lots, sale.shares.units, sale.picks))
    :carry(carry) => rounded(held, carry.ratio.new, carry.ratio.former) <= Int.max_value()
  }
}

// Each method carries its own lots by its own rule. With no shares held, nothing is carried.
pub spec fn Holding.gives(self, carry: Carry, carried: Carried) -> Bool {
  every method: Method {
    if @shares() == 0 {
      carried.lots.under(method).is_empty()
    } else {
      are_carried_by(method, carry, carried.lots.under(method), @books.under(method))
    }
  }
}

// Just the cost that's carried has left the book, and none of it went to a sale.
spec fn is_carried_out(carry: Carry, carried: [Lot], before: Book, after: Book) -> Bool {
  if before.shares == 0 { return after == before }
  after.assigned == before.assigned
    and after.carried_out == before.carried_out + total_cost(carried)
    and is_left_behind(after.lots, carried, before.lots, keeps_shares: carry.kind is not :merge)
}

// Each method's lots have joined its own book, and their cost counts as carried in and not as paid.
pub spec fn is_arrival(carried: Carried, before: Holding, after: Holding) -> Bool {
  opaque
  every method: Method {
    (earlier, later) = (before.books.under(method), after.books.under(method))
    is_joined(later.lots, carried.lots.under(method), earlier.lots)
      and later.carried_in == earlier.carried_in + total_cost(carried.lots.under(method))
      and later.carried_out == earlier.carried_out
      and later.assigned == earlier.assigned
      and later.paid == earlier.paid
  }
}

// What the entry at that position does to each method's book, and what it draws from it.
pub spec fn is_outcome(
  position: Size,
  action: Action,
  before: Holding,
  after: Holding,
  draws: Draws,
) -> Bool {
  opaque
  every method: Method {
    (earlier, later) = (before.books.under(method), after.books.under(method))
    match action {
      :buy(purchase) => draws.under(method).is_empty()
        and later.assigned == earlier.assigned
        and later.lots
          == earlier.lots
            + [Lot { purchase: position, shares: purchase.shares, cost: purchase.cost }]
      :split(ratio) => draws.under(method).is_empty()
        and later.assigned == earlier.assigned
        and is_resized(later.lots, earlier.lots, ratio)
      :sell(sale) => is_sold_by(method, sale, earlier, later, draws.under(method))
      :carry(carry) => draws.under(method).is_empty()
        and before.carried_by(carry) is some(carried)
        and before.gives(carry, carried)
        and is_carried_out(carry, carried.lots.under(method), earlier, later)
    }
  }
}

pub spec fn Holding.cost_from(self, purchase: Int, method: Method) -> Int {
  cost_from(purchase, @books.under(method).lots)
}

// What the entry at that position pays for a purchase, which is nothing unless it is that purchase.
pub spec fn paid_for(purchase: Int, position: Int, action: Action) -> Int {
  if purchase == position and action is :buy(bought) { bought.cost.units } else { 0 }
}

// The lots that the action carries out of the holding.
pub spec fn Holding.lots_leaving(self, action: Action, method: Method) -> [Lot] {
  if action is :carry(carry) and @carried_by(carry) is some(carried) {
    carried.lots.under(method)
  } else {
    []
  }
}

// Replays the entry at that position in the history. Only a sale has draws. A merger or a spin-off
// has another half, in which the other security receives the lots.
pub fn Holding.apply(edit self, position: Size, action: Action) -> Draws {
  claim succeeds == (old self).can_take(action)
  claim if fails { identical(self, old self) }
  claim if succeeds { is_outcome(position, action, old self, self, result) }
  claim if succeeds {
    every method: Method {
      assigned = @books.under(method).assigned.units - (old @books).under(method).assigned.units
      total_gain(result.under(method)) == proceeds_of(action) - assigned
    }
  }

  // A purchase's cost leaves only for a sale or another security.
  claim if succeeds {
    every method: Method {
      every purchase: Int {
        @cost_from(purchase, method)
            + cost_drawn_from(purchase, result.under(method))
            + cost_from(purchase, (old self).lots_leaving(action, method))
          == (old self).cost_from(purchase, method) + paid_for(purchase, position, action)
      }
    }
  }

  claim if succeeds {
    every method: Method {
      (earlier, later) = ((old @books).under(method), @books.under(method))
      later.carried_in == earlier.carried_in
        and later.carried_out
          == earlier.carried_out + total_cost((old self).lots_leaving(action, method))
    }
  }

  match action {
    :buy(purchase) => @buy(position, purchase)
    :split(ratio) => @split(ratio)
    :sell(sale) => return @sell(sale)
    :carry(carry) => @carry_out(carry)
  }

  no_draws()
}

pub data Applied { after: Holding, draws: Draws }

// This is `apply` for claims, which can't call a function that edits. It's none for a refusal.
pub fn Holding.applied(self, position: Size, action: Action) -> Applied? {
  var after = copy self
  draws = after.apply(position, action) catch _ { return none }
  Applied { after, draws }
}

fn Holding.buy(edit self, position: Size, purchase: Purchase) {
  claim if fails { identical(self, old self) }
  claim if succeeds {
    @shares() == (old self).shares() + purchase.shares
      and @paid() == (old self).paid() + purchase.cost
  }

  if @shares().checked_add(purchase.shares) is none { fail Refusal.too_many_shares }
  lot = Lot { purchase: position, shares: purchase.shares, cost: purchase.cost }
  @books.oldest_first.buy(lot)
  @books.named_lot.buy(lot)
  @books.average_cost.buy(lot)
}

fn Holding.split(edit self, ratio: Ratio) {
  claim if fails { identical(self, old self) }
  claim if succeeds {
    @shares().units == rounded((old self).shares().units, ratio.new, ratio.former)
  }

  claim @paid() == (old self).paid()
  claim every method: Method {
    total_cost(@books.under(method).lots) == total_cost((old @books).under(method).lots)
  }

  if ratio.of(@shares()) is none { fail Refusal.too_many_shares }
  @books.oldest_first.split(ratio)
  @books.named_lot.split(ratio)
  @books.average_cost.split(ratio)
}

// This is none if there would be more new shares than can be counted.
pub fn Holding.carried_by(self, carry: Carry) -> Carried? {
  claim (result is not none) == @can_take(:carry(carry))
  claim if result is some(carried) {
    @gives(carry, carried)
      and carried.shares.units == rounded(@shares().units, carry.ratio.new, carry.ratio.former)
  }

  shares = try carry.ratio.of(@shares())
  if @shares() == 0 {
    return Carried { lots: ByMethod { oldest_first: [], named_lot: [], average_cost: [] }, shares }
  }

  lots = ByMethod {
    oldest_first: carried_lots(:oldest_first, @books.oldest_first, carry),
    named_lot: carried_lots(:named_lot, @books.named_lot, carry),
    average_cost: carried_lots(:average_cost, @books.average_cost, carry),
  }

  Carried { lots, shares }
}

fn Holding.carry_out(edit self, carry: Carry) {
  carried = @carried_by(carry) else fail Refusal.too_many_shares
  if @shares() == 0 { return }
  keeps_shares = carry.kind is not :merge
  @books.oldest_first.carry_out(carried.lots.oldest_first, keeps_shares)
  @books.named_lot.carry_out(carried.lots.named_lot, keeps_shares)
  @books.average_cost.carry_out(carried.lots.average_cost, keeps_shares)
}

pub fn Holding.receive(edit self, carried: Carried) {
  claim succeeds == ((old self).shares().units + carried.shares.units <= Int.max_value())
  claim if fails { identical(self, old self) }
  claim if succeeds {
    is_arrival(carried, old self, self) and @shares() == (old self).shares() + carried.shares
  }

  if @shares().checked_add(carried.shares) is none { fail Refusal.too_many_shares }
  @books.oldest_first.carry_in(carried.lots.oldest_first)
  @books.named_lot.carry_in(carried.lots.named_lot)
  @books.average_cost.carry_in(carried.lots.average_cost)
}

// This is `receive` for claims.
pub fn Holding.received(self, carried: Carried) -> Holding? {
  var after = copy self
  after.receive(carried) catch _ { return none }
  after
}

fn Holding.sell(edit self, sale: Sale) -> Draws {
  claim if sale.shares > (old self).shares() { fails Refusal.oversold(_) }
  claim succeeds == (old self).can_take(:sell(sale))
  claim if fails { identical(self, old self) }
  claim if succeeds { @shares() == (old self).shares() - sale.shares }
  claim @paid() == (old self).paid()
  claim if succeeds {
    every method: Method {
      is_sold_by(
        method,
        sale,
        (old @books).under(method),
        @books.under(method),
        result.under(method),
      )
    }
  }

  if sale.shares > @shares() { fail Refusal.oversold(@shares()) }
  named = if sale.picks.is_empty() {
    matching.oldest_first(@books.named_lot, sale.shares)
  } else {
    matching.named_lot(@books.named_lot, sale.shares, sale.picks) catch problem {
      fail Refusal.badly_named(problem)
    }
  }

  oldest = matching.oldest_first(@books.oldest_first, sale.shares)
  average = matching.average_cost(@books.average_cost, sale.shares)
  @books.oldest_first.sell(oldest)
  @books.named_lot.sell(named)
  @books.average_cost.sell(average)
  ByMethod {
    oldest_first: draws_for(sale, oldest),
    named_lot: draws_for(sale, named),
    average_cost: draws_for(sale, average),
  }
}

// Shares out the proceeds among the lots that the sale took something from.
fn draws_for(sale: Sale, parts: [Lot]) -> List<Draw> {
  proved require total_shares(parts) == sale.shares.units
  claim explains(result, sale, total_cost(parts)) and are_drawn_from(result, parts, sale)

  used = parts.filter(part => not part.is_empty())
  cents = prorate(used.map(part => part.shares.units), sale.proceeds.units.abs(), sale.shares.units)
  prove total_shares(used) == sale.shares.units and total_cost(used) == total_cost(parts)
  prove cents.sum() == sale.proceeds.units.abs()

  var draws = List<Draw>()
  for at, lot in used {
    invariant draws.map(draw => draw.lot) == used[..at]
    invariant draws.sum(draw => draw.lot.shares.units) == total_shares(used[..at])
    invariant draws.sum(draw => draw.lot.cost.units) == total_cost(used[..at])
    invariant draws.sum(draw => draw.proceeds.units)
      == if sale.proceeds < 0 { -cents[..at].sum() } else { cents[..at].sum() }

    proceeds = Money.units(if sale.proceeds < 0 { -cents[at] } else { cents[at] })
    draws.push(Draw { lot, proceeds })
  }

  draws
}
