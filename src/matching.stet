// The three ways to decide which shares were sold. Each returns the part that the sale takes from
// every lot, and changes nothing.
import ./amounts { Money, Shares, is_fraction, prorate, rounded }
import ./book { Book, Lot, are_parts_of, total_cost, total_shares }

pub table Method | title: Str {
  oldest_first   | "Oldest-first"
  named_lot      | "Named-lot"
  average_cost   | "Average-cost"
}

// The method that was chosen, or all three if none was.
pub fn methods_for(chosen: Method?) -> List<Method> {
  if chosen is some(method) { [method] } else { copy Method.all[..] }
}

// A lot that a sale names. `purchase` is none if no earlier purchase has that name, and `shares` is
// none if the lot is to give as many as are needed.
pub data Pick { name: Text, purchase: Size?, shares: Shares? }
  where shares is none or shares is some(count) and count > 0

pub type NamingError =
  | not_held(name: Text)
  | too_small(name: Text, held: Shares)
  | wrong_total(named: Shares)

// The part is priced at its own lot's cost per share, and the last share takes all that's left.
spec fn is_at_lot_cost(part: Lot, lot: Lot) -> Bool {
  if part.shares == lot.shares {
    part.cost == lot.cost
  } else {
    part.cost.units == rounded(lot.cost.units, part.shares.units, lot.shares.units)
  }
}

spec fn are_priced(parts: [Lot], lots: [Lot]) -> Bool {
  are_parts_of(parts, lots) and every i in 0..lots.size { is_at_lot_cost(parts[i], lots[i]) }
}

// These are the parts that the method's own rule takes from the book, for a sale of that size.
pub spec fn follows(method: Method, parts: [Lot], book: Book, shares: Int, picks: [Pick]) -> Bool {
  are_parts_of(parts, book.lots) and total_shares(parts) == shares and match method {
    :oldest_first => takes_oldest(parts, book.lots)
    :named_lot if picks.is_empty() => takes_oldest(parts, book.lots)
    :named_lot => takes_named(parts, book.lots, picks)
    :average_cost => takes_average(parts, book, shares)
  }
}

fn part_of(lot: Lot, shares: Shares) -> Lot {
  require 0 <= shares <= lot.shares
  claim result.purchase == lot.purchase and result.shares == shares and result.cost <= lot.cost
  claim is_at_lot_cost(result, lot)

  if shares == lot.shares { return lot }
  cost = lot.cost.mul_div(shares.units, lot.shares.units, :half_up) else never
  Lot { ..lot, shares, cost }
}

// No share is taken while an older one is left.
spec fn takes_oldest(parts: [Lot], lots: [Lot]) -> Bool {
  are_priced(parts, lots) and every newer in 0..parts.size {
    every older in 0..newer {
      parts[newer].shares == 0 or parts[older].shares == lots[older].shares
    }
  }
}

pub fn oldest_first(book: Book, shares: Shares) -> List<Lot> {
  require 0 < shares <= book.shares
  claim takes_oldest(result, book.lots) and total_shares(result) == shares.units

  var parts = List<Lot>(), needed = shares
  for at, lot in book.lots {
    invariant total_shares(parts) + needed.units == shares.units
    invariant needed.units == max(shares.units - total_shares(book.lots[..at]), 0)

    part = part_of(lot, min(needed, lot.shares))
    parts.push(part)
    needed -= part.shares
  }

  parts
}

spec fn names(pick: Pick, lot: Lot) -> Bool { pick.purchase == some(lot.purchase) }

// The counts that are written after this lot's name, added up.
spec fn asked_of(lot: Lot, picks: [Pick]) -> Int {
  picks.sum(pick => if names(pick, lot) and pick.shares is some(count) { count.units } else { 0 })
}

// The lot is named without a count, so it may give more than was asked of it.
spec fn is_open(lot: Lot, picks: [Pick]) -> Bool {
  any pick in picks { names(pick, lot) and pick.shares is none }
}

spec fn most_from(lot: Lot, picks: [Pick]) -> Int {
  if is_open(lot, picks) { lot.shares.units } else { asked_of(lot, picks) }
}

// Every name is of a lot that's held and has its count, and the sale is no less than the counts and
// no more than the named lots can give.
pub spec fn can_supply(lots: [Lot], shares: Int, picks: [Pick]) -> Bool {
  (every pick in picks {
    any lot in lots { names(pick, lot) }
  })
    and (every lot in lots { asked_of(lot, picks) <= lot.shares.units })
    and lots.sum(lot => asked_of(lot, picks)) <= shares <= lots.sum(lot => most_from(lot, picks))
}

// Each count is met, and a lot gives more only if it's also named without one.
spec fn meets_counts(parts: [Lot], lots: [Lot], picks: [Pick]) -> Bool {
  parts.size == lots.size and every i in 0..lots.size {
    asked_of(lots[i], picks) <= parts[i].shares.units <= most_from(lots[i], picks)
  }
}

// While a lot that's named without a count has shares left, none is made up from a later name.
spec fn keeps_written_order(parts: [Lot], lots: [Lot], picks: [Pick]) -> Bool {
  parts.size == lots.size and every written in 0..=picks.size {
    every i in 0..lots.size {
      every later in 0..lots.size {
        if is_open(lots[i], picks[..written]) and not is_open(lots[later], picks[..written]) {
          parts[i].shares == lots[i].shares
            or parts[later].shares.units == asked_of(lots[later], picks)
        }
      }
    }
  }
}

spec fn takes_named(parts: [Lot], lots: [Lot], picks: [Pick]) -> Bool {
  are_priced(parts, lots)
    and meets_counts(parts, lots, picks)
    and keeps_written_order(parts, lots, picks)
}

// Picks that give a count are met first, and the others make up the rest in the order written.
pub fn named_lot(book: Book, shares: Shares, picks: [Pick]) -> List<Lot> {
  claim succeeds == can_supply(book.lots, shares.units, picks)
  claim if succeeds {
    takes_named(result, book.lots, picks) and total_shares(result) == shares.units
  }

  // No share is taken from a lot that wasn't named.
  claim if succeeds {
    every part in result {
      part.shares == 0 or any pick in picks { pick.purchase == some(part.purchase) }
    }
  }

  var parts = counted_parts(book, picks)
  named = make_up(edit parts, book, shares, picks)
  if named != shares { fail NamingError.wrong_total(named) }
  parts
}

fn place_of(pick: Pick, book: Book) -> Size {
  claim succeeds == any lot in book.lots { names(pick, lot) }
  claim if succeeds {
    result < book.lots.size and every i, lot in book.lots { names(pick, lot) == (i == result) }
  }

  book.lots.find_where(lot => pick.purchase == some(lot.purchase))
    else fail NamingError.not_held(pick.name)
}

// The parts that the counts alone ask for.
fn counted_parts(book: Book, picks: [Pick]) -> List<Lot> {
  claim succeeds
    == ((every pick in picks {
      pick.shares is none or any lot in book.lots { names(pick, lot) }
    }) and every lot in book.lots { asked_of(lot, picks) <= lot.shares.units })

  claim if succeeds {
    are_priced(result, book.lots)
      and every i, lot in book.lots { result[i].shares.units == asked_of(lot, picks) }
  }

  var parts = book.lots.map(lot => part_of(lot, 0))
  for done, pick in picks {
    invariant every i, lot in book.lots { parts[i].shares.units == asked_of(lot, picks[..done]) }

    count = pick.shares else continue
    at = place_of(pick, book)
    lot = book.lots[at]
    if count > lot.shares - parts[at].shares { fail NamingError.too_small(pick.name, lot.shares) }
    parts[at] = part_of(lot, parts[at].shares + count)
  }

  parts
}

// Adds to the parts from the lots that have no count, and returns what they then come to.
fn make_up(edit parts: [Lot], book: Book, shares: Shares, picks: [Pick]) -> Shares {
  proved require are_priced(parts, book.lots)
  proved require every i, lot in book.lots { parts[i].shares.units == asked_of(lot, picks) }

  claim succeeds == every pick in picks {
    pick.shares is not none or any lot in book.lots { names(pick, lot) }
  }

  claim if succeeds {
    takes_named(parts, book.lots, picks) and result.units == total_shares(parts)
  }

  claim if succeeds and result > shares { result.units == total_shares(old parts) }
  claim if succeeds and result < shares {
    every i, lot in book.lots { parts[i].shares.units == most_from(lot, picks) }
  }

  var named = parts.sum(part => part.shares)
  for done, pick in picks {
    invariant are_priced(parts, book.lots) and named.units == total_shares(parts)
    invariant every i, lot in book.lots { parts[i].shares.units >= asked_of(lot, picks) }

    invariant named >= shares or every i, lot in book.lots {
      not is_open(lot, picks[..done]) or parts[i].shares == lot.shares
    }

    if pick.shares is not none { continue }
    at = place_of(pick, book)
    count = min(book.lots[at].shares - parts[at].shares, max(shares - named, 0))
    parts[at] = part_of(book.lots[at], parts[at].shares + count)
    named += count
  }

  named
}

// The sale costs the holding's average, rounded once, and every lot gives the same fraction of its
// shares and of its cost, to within a millionth of a share and a cent.
spec fn takes_average(parts: [Lot], book: Book, shares: Int) -> Bool {
  held = book.shares.units
  are_parts_of(parts, book.lots)
    and total_cost(parts) == rounded(total_cost(book.lots), shares, held)
    and every i, lot in book.lots {
      is_fraction(parts[i].shares.units, lot.shares.units, shares, held)
        and is_fraction(parts[i].cost.units, lot.cost.units, shares, held)
    }
}

pub fn average_cost(book: Book, shares: Shares) -> List<Lot> {
  require 0 < shares <= book.shares
  claim takes_average(result, book, shares.units) and total_shares(result) == shares.units

  counts = prorate(book.lots.map(lot => lot.shares.units), shares.units, book.shares.units)
  costs = prorate(book.lots.map(lot => lot.cost.units), shares.units, book.shares.units)
  List.filled_by(book.lots.size, at => Lot {
    purchase: book.lots[at].purchase,
    shares: Shares.units(counts[at]),
    cost: Money.units(costs[at]),
  })
}
