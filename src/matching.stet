// The three ways to decide which shares were sold. Each returns the part that the sale takes from
// every lot, and changes nothing.
import ./amounts { Money, Shares, is_fraction, prorate, rounded }
import ./book { Book, Lot, are_parts_of, total_cost, total_shares }

pub table Method | title: Str {
  oldest_first   | "Oldest-first"
  named_lot      | "Named-lot"
  average_cost   | "Average-cost"
}

// A lot that a sale names. `purchase` is none if no earlier purchase has that name, and `shares` is
// none if the lot is to give as many as are needed.
pub data Pick { name: Text, purchase: Size?, shares: Shares? }
  where shares is none or shares is some(count) and count > 0

pub type NamingError =
  | not_held(name: Text)
  | too_small(name: Text, held: Shares)
  | wrong_total(named: Shares)

// The part is priced at its own lot's cost per share, and the last share takes all that's left.
spec fn is_at_lot_cost(part: Lot, lot: Lot) -> Bool {
  if part.shares == lot.shares {
    part.cost == lot.cost
  } else {
    part.cost.units == rounded(lot.cost.units, part.shares.units, lot.shares.units)
  }
}

fn part_of(lot: Lot, shares: Shares) -> Lot {
  require 0 <= shares <= lot.shares
  claim result.purchase == lot.purchase and result.shares == shares and result.cost <= lot.cost
  claim is_at_lot_cost(result, lot)

  if shares == lot.shares { return lot }
  cost = lot.cost.mul_div(shares.units, lot.shares.units, :half_up) else never
  Lot { ..lot, shares, cost }
}

pub fn oldest_first(book: Book, shares: Shares) -> List<Lot> {
  require 0 < shares <= book.shares
  claim are_parts_of(result, book.lots) and total_shares(result) == shares.units
  claim every i in 0..result.size { is_at_lot_cost(result[i], book.lots[i]) }

  // No share is taken while an older one is left.
  claim every newer in 0..result.size {
    every older in 0..newer {
      result[newer].shares == 0 or result[older].shares == book.lots[older].shares
    }
  }

  var parts = List<Lot>(), needed = shares
  for at, lot in book.lots {
    invariant total_shares(parts) + needed.units == shares.units
    invariant needed.units == max(shares.units - total_shares(book.lots[..at]), 0)

    part = part_of(lot, min(needed, lot.shares))
    parts.push(part)
    needed -= part.shares
  }

  parts
}

// Picks that give a count are met first, and the others make up the rest in the order written.
pub fn named_lot(book: Book, shares: Shares, picks: [Pick]) -> List<Lot> {
  claim if succeeds {
    are_parts_of(result, book.lots) and total_shares(result) == shares.units
  }

  claim if succeeds {
    every i in 0..result.size { is_at_lot_cost(result[i], book.lots[i]) }
  }

  // No share is taken from a lot that wasn't named.
  claim if succeeds {
    every part in result {
      part.shares == 0 or any pick in picks { pick.purchase == some(part.purchase) }
    }
  }

  var parts = book.lots.map(lot => part_of(lot, 0)), named: Shares = 0
  for pick in picks.sorted_by(each_pick => each_pick.shares is none) {
    invariant total_shares(parts) == named.units

    at = book.lots.find_where(lot => pick.purchase == some(lot.purchase))
      else fail NamingError.not_held(pick.name)
    left = book.lots[at].shares - parts[at].shares
    count = pick.shares else min(left, max(shares - named, 0))
    if count > left { fail NamingError.too_small(pick.name, book.lots[at].shares) }
    parts[at] = part_of(book.lots[at], parts[at].shares + count)
    named += count
  }

  if named != shares { fail NamingError.wrong_total(named) }
  parts
}

// Takes the same fraction of every lot, which prices the sale at the average cost of the holding.
pub fn average_cost(book: Book, shares: Shares) -> List<Lot> {
  require 0 < shares <= book.shares
  claim are_parts_of(result, book.lots) and total_shares(result) == shares.units
  claim total_cost(result) == rounded(total_cost(book.lots), shares.units, book.shares.units)
  claim every i in 0..result.size {
    is_fraction(result[i].shares.units, book.lots[i].shares.units, shares.units, book.shares.units)
      and is_fraction(
        result[i].cost.units,
        book.lots[i].cost.units,
        shares.units,
        book.shares.units,
      )
  }

  counts = prorate(book.lots.map(lot => lot.shares.units), shares.units, book.shares.units)
  costs = prorate(book.lots.map(lot => lot.cost.units), shares.units, book.shares.units)
  List.filled_by(book.lots.size, at => Lot {
    purchase: book.lots[at].purchase,
    shares: Shares.units(counts[at]),
    cost: Money.units(costs[at]),
  })
}
