// One security's lots under one matching method. This is the only code that can move cost.
import decimal
import ./amounts { Money, Shares, is_fraction, prorate, rounded }

// Some shares from one purchase, and what they cost. It's what is left of that purchase, the part
// of it that a sale takes, or what it carries into another security. `purchase` is the position of
// the purchase in the history.
pub data Lot { purchase: Size, shares: Shares, cost: Money } where shares >= 0 and cost >= 0

pub fn Lot.is_empty(self) -> Bool { @shares == 0 and @cost == 0 }

pub spec fn total_shares(lots: [Lot]) -> Int { lots.sum(lot => lot.shares.units) }
pub spec fn total_cost(lots: [Lot]) -> Int { lots.sum(lot => lot.cost.units) }

pub spec fn shares_from(purchase: Int, lots: [Lot]) -> Int {
  lots.sum(lot => if lot.purchase == purchase { lot.shares.units } else { 0 })
}

pub spec fn cost_from(purchase: Int, lots: [Lot]) -> Int {
  lots.sum(lot => if lot.purchase == purchase { lot.cost.units } else { 0 })
}

// There's a part for each lot, and no lot gives more than it has.
pub spec fn are_parts_of(parts: [Lot], lots: [Lot]) -> Bool {
  parts.size == lots.size and every i in 0..lots.size {
    parts[i].purchase == lots[i].purchase
      and parts[i].shares <= lots[i].shares
      and parts[i].cost <= lots[i].cost
  }
}

// Each lot gives a new one, which has no more than its cost.
pub spec fn can_carry(carried: [Lot], lots: [Lot]) -> Bool {
  carried.size == lots.size and every i in 0..lots.size {
    carried[i].purchase == lots[i].purchase and carried[i].cost <= lots[i].cost
  }
}

// Each lot is from a later purchase than the one before, so no two are from the same one.
pub spec fn are_in_order(lots: [Lot]) -> Bool {
  every newer in 0..lots.size {
    every older in 0..newer { lots[older].purchase < lots[newer].purchase }
  }
}

// There are `new` shares for every `former` shares. Both count their last decimal place, so 1.5 for
// 1 is 15 for 10, with one place.
pub data Ratio { new: Int, former: Int, places: decimal.Places = 0 } where new > 0 and former > 0

pub Ratio is Shown {
  fn text(self) -> Text {
    [@new, @former].map(side => decimal.text(side, @places).without_trailing_zeros()).join(" for ")
  }
}

// 4 for 2 is equal to 2 for 1.
pub fn Ratio.is_equal_to(self, other: Ratio) -> Bool {
  i128(@new) * other.former == i128(other.new) * @former
}

// This is none if there would be more shares than can be counted.
pub fn Ratio.of(self, shares: Shares) -> Shares? {
  require shares >= 0
  claim (result is none) == (rounded(shares.units, @new, @former) > Int.max_value())
  claim if result is some(resized) { resized.units == rounded(shares.units, @new, @former) }

  units = (i128(shares.units) * @new + @former / 2) / @former
  Shares.units(try Int.of(units))
}

pub type Book {
  pub readonly lots: List<Lot> = [],
  pub readonly shares: Shares = 0,
  pub readonly paid: Money = 0,
  pub readonly assigned: Money = 0,
  // These are in cents. Cost can go back and forth, so they can pass the most that Money holds.
  pub readonly carried_in: i128 = 0,
  pub readonly carried_out: i128 = 0,
}
  // Cost assigned to sales plus cost still held equals cost paid, apart from what was carried.
  claim @assigned.units + total_cost(@lots) + @carried_out - @carried_in == @paid.units
  claim @shares.units == total_shares(@lots)
  claim are_in_order(@lots)

// Each lot keeps its cost, and is less than a millionth of a share from its exact new size.
pub spec fn is_resized(resized: [Lot], lots: [Lot], ratio: Ratio) -> Bool {
  resized.size == lots.size and every i, lot in lots {
    resized[i].purchase == lot.purchase
      and resized[i].cost == lot.cost
      and is_fraction(resized[i].shares.units, lot.shares.units, ratio.new, ratio.former)
  }
}

// What left each lot is its part, and no cost or share moved from one purchase to another.
pub spec fn is_left_after(left: [Lot], parts: [Lot], lots: [Lot]) -> Bool {
  every purchase: Int {
    cost_from(purchase, parts) + cost_from(purchase, left) == cost_from(purchase, lots)
      and shares_from(purchase, parts) + shares_from(purchase, left) == shares_from(purchase, lots)
  }
}

// Each purchase has what it had and what arrived.
pub spec fn is_joined(joined: [Lot], arrivals: [Lot], lots: [Lot]) -> Bool {
  is_left_after(lots, arrivals, joined)
}

// No cost is lost between the lots that are carried and those that are left.
pub spec fn is_left_behind(left: [Lot], carried: [Lot], lots: [Lot], keeps_shares: Bool) -> Bool {
  every purchase: Int {
    cost_from(purchase, carried) + cost_from(purchase, left) == cost_from(purchase, lots)
      and shares_from(purchase, left) == if keeps_shares { shares_from(purchase, lots) } else { 0 }
  }
}

pub fn Book.new() -> Book { Book {} }

// This adds up the lots, so that it's an independent figure to set beside `paid` and `assigned`.
pub fn Book.cost_held(self) -> Money {
  claim result.units + @assigned.units + @carried_out - @carried_in == @paid.units

  @lots.sum(lot => lot.cost)
}

// What's left of a purchase.
pub fn Book.lot(self, purchase: Size) -> Lot? {
  claim if result is some(found) { found.purchase == purchase and @lots.has(found) }
  claim (result is none) == every held in @lots { held.purchase != purchase }

  lot_from(purchase, @lots)
}

// The lots have to be in order.
pub fn lot_from(purchase: Size, lots: [Lot]) -> Lot? {
  lot = try lots.get(lots.partition_point(each_lot => each_lot.purchase < purchase))
  if lot.purchase == purchase { lot } else { none }
}

pub fn Book.buy(edit self, lot: Lot) {
  require @lots.is_empty() or @lots[@lots.size - 1].purchase < lot.purchase
  claim @lots == old @lots + [lot]
  claim @paid == old @paid + lot.cost and @assigned == old @assigned
  claim @shares == old @shares + lot.shares

  @lots.push(lot)
  @shares += lot.shares
  @paid += lot.cost
}

pub fn Book.split(edit self, ratio: Ratio) {
  claim @shares.units == rounded((old @shares).units, ratio.new, ratio.former)
  claim @paid == old @paid and @assigned == old @assigned
  claim is_resized(@lots, old @lots, ratio)

  resized = prorate(@lots.map(lot => lot.shares.units), ratio.new, ratio.former)
  for at in 0..@lots.size { @lots[at].shares = Shares.units(resized[at]) }
  @shares = Shares.units(resized.sum())
}

// Assigns a part of each lot to a sale, and closes the lots that have nothing left.
pub fn Book.sell(edit self, parts: [Lot]) {
  proved require are_parts_of(parts, @lots)

  claim @assigned.units == (old @assigned).units + total_cost(parts) and @paid == old @paid
  claim @shares.units == (old @shares).units - total_shares(parts)
  claim is_left_after(@lots, parts, old @lots)

  for at, part in parts {
    lot = @lots[at]
    @lots[at] = Lot { ..lot, shares: lot.shares - part.shares, cost: lot.cost - part.cost }
    @shares -= part.shares
    @assigned += part.cost
  }

  @lots.retain(lot => not lot.is_empty())
}

// Gives up the cost of the lots that are carried to another security, and in a merger the shares.
pub fn Book.carry_out(edit self, carried: [Lot], keeps_shares: Bool) {
  proved require can_carry(carried, @lots)

  claim @carried_out == old @carried_out + total_cost(carried)
  claim @shares == if keeps_shares { old @shares } else { 0 }
  claim is_left_behind(@lots, carried, old @lots, keeps_shares)

  for at, gone in carried {
    lot = @lots[at]
    shares: Shares = if keeps_shares { lot.shares } else { 0 }
    @lots[at] = Lot { ..lot, shares, cost: lot.cost - gone.cost }
    @carried_out += gone.cost.units
  }

  if not keeps_shares { @shares = 0 }
  @lots.retain(lot => not lot.is_empty())
}

// Takes in lots from another security. Their cost was paid there, so it isn't counted as paid here.
pub fn Book.carry_in(edit self, arrivals: [Lot]) {
  claim @carried_in == old @carried_in + total_cost(arrivals)
  claim @shares.units == (old @shares).units + total_shares(arrivals)
  claim is_joined(@lots, arrivals, old @lots)

  for lot in arrivals {
    if not lot.is_empty() { join(edit @lots, lot) }
    @shares += lot.shares
    @carried_in += lot.cost.units
  }
}

// Puts the lot in its purchase's place, where it becomes one with any that's there.
fn join(edit lots: List<Lot>, lot: Lot) {
  proved require are_in_order(lots)

  claim are_in_order(lots) and is_joined(lots, [lot], old lots)
  claim total_cost(lots) == total_cost(old lots) + lot.cost.units
  claim total_shares(lots) == total_shares(old lots) + lot.shares.units

  at = lots.partition_point(held => held.purchase < lot.purchase)
  if lots.get(at) is some(held) and held.purchase == lot.purchase {
    lots[at] = Lot { ..held, shares: held.shares + lot.shares, cost: held.cost + lot.cost }
  } else {
    lots.insert(at, lot)
  }
}
