// Names a history's lots, and links each sale to the purchases that it names.
import time { Date }
import ./history { Entry, LotNumbers, Problem, carried_name }
import ./holding { Action }
import ./matching { Pick }
import ./spelling { name_key }

// The purchase that each security knows by each name.
type LotNames = Map<(Size, Text), Size>

// Names each unnamed lot after its date, finds the purchase that each pick means, and returns the
// lots' numbers.
pub fn link_lots(
  securities: [Text],
  edit entries: [Entry],
  edit problems: List<Problem>,
) -> List<LotNumbers> {
  claim (old problems).is_prefix_of(problems)
  claim every i in 0..entries.size { is_linked_from(entries[i], (old entries)[i]) }
  claim are_picks_found(securities, entries)

  var purchases = LotNames(), unnamed = Map<(Size, Date), Int>()
  var numbers = List.filled(securities.size, LotNumbers())
  for position in 0..entries.size {
    invariant are_names_in(purchases, securities, entries[..position])
    invariant every other in entries[..position] {
      other.action is not :buy(_) or purchases.has((other.security, name_key(other.lot_name)))
    }

    invariant every done in 0..position { are_found_in(securities, entries[..done], entries[done]) }
    invariant every i in 0..entries.size { is_linked_from(entries[i], (old entries)[i]) }

    edit entry = entries[position]
    match edit entry.action {
      :buy(_) => {
        if entry.lot_name.is_empty() {
          edit count = unnamed.get_or_insert((entry.security, entry.date), 0)
          count += 1
          entry.lot_name = if count == 1 { "{entry.date}" } else { "{entry.date}#{count}" }
        }

        key = (entry.security, name_key(entry.lot_name))
        if purchases.has(key) {
          message = "this security already has a lot \"{entry.lot_name}\""
          problems.push(Problem { line: entry.line, message })
        }

        purchases[key] = position
        number_lot(edit numbers[entry.security], position)
      }
      :sell(sale) => find_picks(edit sale.picks, entry.security, purchases)
      :split(_) | :carry(_) => {}
    }

    Entry { line, security, action, .. } = entries[position]
    :carry(carry) = action else continue
    arrivals = numbers[security].keys().filter(lot => not numbers[carry.into].has(lot)).sorted()
    for purchase in arrivals { number_lot(edit numbers[carry.into], purchase) }
    clash = name_arrivals(securities, entries[..position], arrivals, carry.into, edit purchases)
    if clash is some(name) {
      message = "this would give \"{securities[carry.into]}\" a second lot \"{name}\""
      problems.push(Problem { line, message })
    }
  }

  numbers
}

fn number_lot(edit numbers: LotNumbers, purchase: Size) { numbers[purchase] = numbers.size }

// Names the lots that are new to a security, and returns the first name that it already had.
fn name_arrivals(
  securities: [Text],
  entries: [Entry],
  arrivals: [Size],
  into: Size,
  edit purchases: LotNames,
) -> Text? {
  require every purchase in arrivals {
    entries.get(purchase) is some(entry) and entry.action is :buy(_) and entry.security != into
  }

  proved require are_names_in(purchases, securities, entries)

  claim are_names_in(purchases, securities, entries)
  claim every key, _ in old purchases { purchases.has(key) }

  var clash: Text? = none
  for purchase in arrivals {
    entry = entries[purchase]
    name = carried_name(securities, entry)
    key = (into, name_key(name))

    // Two purchases of one security that share a name have been listed already.
    if clash is none
        and purchases.get(key) is some(other)
        and (entries[other].security != entry.security) {
      clash = name
    }

    purchases[key] = purchase
  }

  clash
}

fn find_picks(edit picks: [Pick], security: Size, purchases: LotNames) {
  claim every i, pick in picks {
    pick.name == (old picks)[i].name
      and pick.shares == (old picks)[i].shares
      and pick.purchase == purchases.get((security, name_key(pick.name)))
  }

  for edit pick in picks {
    pick.purchase = purchases.get((security, name_key(pick.name)))
  }
}

// The rest of this file defines the terms of the claims. It's kept apart from the code on purpose.

// Only a missing lot name and what a sale's names mean have been filled in.
spec fn is_linked_from(linked: Entry, entry: Entry) -> Bool {
  linked == Entry { ..entry, action: linked.action, lot_name: linked.lot_name }
    and has_same_figures(linked.action, entry.action)
    and (entry.lot_name.is_empty() or linked.lot_name == entry.lot_name)
}

// The two are the same, apart from which purchases a sale's names have been found to mean.
pub spec fn has_same_figures(linked: Action, written: Action) -> Bool {
  :sell(sale) = written else return linked == written
  linked is :sell(other)
    and other.shares == sale.shares
    and other.proceeds == sale.proceeds
    and other.picks.size == sale.picks.size
    and every i, pick in sale.picks {
      other.picks[i].name == pick.name and other.picks[i].shares == pick.shares
    }
}

pub spec fn are_picks_found(securities: [Text], entries: [Entry]) -> Bool {
  every position, entry in entries { are_found_in(securities, entries[..position], entry) }
}

// Each of a sale's names means an earlier purchase whose lot goes by that name in its security. A
// name means nothing only if no earlier purchase of that security has it.
spec fn are_found_in(securities: [Text], earlier: [Entry], entry: Entry) -> Bool {
  :sell(sale) = entry.action else return true
  every pick in sale.picks {
    key = name_key(pick.name)
    if pick.purchase is some(at) {
      at < earlier.size and opens_lot(securities, earlier[at], entry.security, key)
    } else {
      every other in earlier {
        other.security != entry.security or not opens_lot(securities, other, entry.security, key)
      }
    }
  }
}

// The entry is a purchase, and its lot goes by that name in that security.
spec fn opens_lot(securities: [Text], entry: Entry, security: Size, key: Str) -> Bool {
  entry.action is :buy(_)
    and if entry.security == security {
      name_key(entry.lot_name) == key
    } else {
      name_key(carried_name(securities, entry)) == key
    }
}

spec fn are_names_in(purchases: LotNames, securities: [Text], entries: [Entry]) -> Bool {
  every key, at in purchases {
    at < entries.size and opens_lot(securities, entries[at], key.0, key.1)
  }
}
