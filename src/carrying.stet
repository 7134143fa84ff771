// What a merger or a spin-off makes of each lot. Like matching, this changes nothing.
import ./amounts { Money, Shares, is_fraction, prorate, rounded }
import ./book { Book, Lot, Ratio, can_carry, total_cost, total_shares }
import ./matching { Method }

pub type Percent = Decimal(6) where 0 <= it <= 100

// A merge takes the shares and all of their cost. A spin-off takes only that percent of the cost.
pub type Kind = merge | spinoff(Percent)

// `into` is a position in the history's securities, and `ratio` is its shares for those held.
pub data Carry { into: Size, ratio: Ratio, kind: Kind }

// 100 percent, in millionths.
pub const whole_cost = 100_000_000

// A spin-off's cost is rounded lot by lot, or once for the average-cost pool.
spec fn has_carried_cost(method: Method, kind: Kind, carried: [Lot], lots: [Lot]) -> Bool {
  carried.size == lots.size and match kind {
    :merge => every i, lot in lots { carried[i].cost == lot.cost }
    :spinoff(percent) if method == :average_cost => total_cost(carried)
        == rounded(total_cost(lots), percent.units, 100_000_000)
      and every i, lot in lots {
        is_fraction(carried[i].cost.units, lot.cost.units, percent.units, 100_000_000)
      }
    :spinoff(percent) => every i, lot in lots {
      carried[i].cost.units == rounded(lot.cost.units, percent.units, 100_000_000)
    }
  }
}

// Every lot gives a lot of the other security, whose shares are rounded as a split's are.
pub spec fn are_carried_by(method: Method, carry: Carry, carried: [Lot], book: Book) -> Bool {
  ratio = carry.ratio
  can_carry(carried, book.lots)
    and has_carried_cost(method, carry.kind, carried, book.lots)
    and total_shares(carried) == rounded(book.shares.units, ratio.new, ratio.former)
    and every i, lot in book.lots {
      is_fraction(carried[i].shares.units, lot.shares.units, ratio.new, ratio.former)
    }
}

pub fn carried_lots(method: Method, book: Book, carry: Carry) -> List<Lot> {
  claim are_carried_by(method, carry, result, book)

  counts = prorate(book.lots.map(lot => lot.shares.units), carry.ratio.new, carry.ratio.former)
  held = book.lots.map(lot => lot.cost.units)
  costs = match carry.kind {
    :merge => held
    :spinoff(percent) if method == :average_cost => prorate(held, percent.units, whole_cost)
    :spinoff(percent) =>
      held.map(cost => cost.mul_div(percent.units, whole_cost, :half_up) else never)
  }

  List.filled_by(book.lots.size, at => Lot {
    purchase: book.lots[at].purchase,
    shares: Shares.units(counts[at]),
    cost: Money.units(costs[at]),
  })
}
