// Names a history's lots, and links each sale to the purchases that it names.
import time { Date }
import ./history { Entry, LotNumbers, Problem, carried_name }
import ./holding { Action }
import ./matching { Pick }
import ./spelling { name_key }

// A purchase's lot first reaches a security at the entry at `position`. That's the purchase itself,
// or a merge or a spin-off. The replay hasn't run yet, so a lot counts even if it has been sold.
data Arrival { position: Size, security: Size, purchase: Size }

fn Arrival.is_carried(self) -> Bool { @position != @purchase }

fn Arrival.name(self, securities: [Text], entries: [Entry]) -> Text {
  entries[@purchase].lot_name_in(@security, securities)
}

// The lots that reach one security, by their purchases. They're in the order of the replay, and
// those of one entry are in the order of their purchases.
type Arrivals = Map<Size, Arrival>

// The same lots, by the keys of their names. Only a bad history has two under one.
type Namesakes = Map<Text, List<Arrival>>

// Fills in each missing lot name and the purchase that each pick means, and returns the lots'
// numbers.
pub fn link_lots(
  securities: [Text],
  edit entries: [Entry],
  edit problems: List<Problem>,
) -> List<LotNumbers> {
  claim (old problems).is_prefix_of(problems)
  claim every i in 0..entries.size { is_linked_from(entries[i], (old entries)[i]) }
  claim are_picks_found(securities, entries)

  name_unnamed_lots(edit entries)
  arrivals = arrivals_in(securities.size, entries)
  namesakes = group_by_name(securities, entries, arrivals)
  clashes = namesakes.flat_map(lots => clashes_in(lots, entries))
  problems.append(clashes.map(clash => problem_with(clash, securities, entries)))
  link_sales(securities, edit entries, namesakes)
  arrivals.map(number_lots)
}

fn name_unnamed_lots(edit entries: [Entry]) {
  claim every i in 0..entries.size { is_linked_from(entries[i], (old entries)[i]) }

  var counts = Map<(Size, Date), Int>()
  for edit entry in entries {
    if entry.action is not :buy(_) or not entry.lot_name.is_empty() { continue }
    edit count = counts.get_or_insert((entry.security, entry.date), 0)
    count += 1
    entry.lot_name = if count == 1 { "{entry.date}" } else { "{entry.date}#{count}" }
  }
}

// These are for each security.
fn arrivals_in(security_count: Size, entries: [Entry]) -> List<Arrivals> {
  claim are_arrivals_in(result, entries)

  var arrivals = List.filled(security_count, Arrivals())
  for position, entry in entries {
    security = entry.security
    if entry.action is :buy(_) {
      arrivals[security][position] = Arrival { position, security, purchase: position }
    } else if entry.action is :carry(carry) {
      new_lots = arrivals[security].keys().filter(lot => not arrivals[carry.into].has(lot))
      for purchase in new_lots.sorted() {
        arrivals[carry.into][purchase] = Arrival { position, security: carry.into, purchase }
      }
    }
  }

  arrivals
}

fn group_by_name(securities: [Text], entries: [Entry], arrivals: [Arrivals]) -> List<Namesakes> {
  proved require are_arrivals_in(arrivals, entries)
  claim are_namesakes_in(result, securities, entries)

  arrivals.map(lots => lots.values().group_by(lot => name_key(lot.name(securities, entries))))
}

// The lots that come to a security under a name that it already has, oldest first.
fn clashes_in(namesakes: Namesakes, entries: [Entry]) -> List<Arrival> {
  var clashes = List<Arrival>()
  for _, lots in namesakes {
    for at in 1..lots.size {
      (earlier, later) = (lots[at - 1], lots[at])

      // Two purchases of one security clash there, and not again wherever they're carried.
      are_from_one = entries[earlier.purchase].security == entries[later.purchase].security
      if not (later.is_carried() and are_from_one) { clashes.push(later) }
    }
  }

  clashes.sorted_by(clash => clash.purchase)
}

fn problem_with(clash: Arrival, securities: [Text], entries: [Entry]) -> Problem {
  name = clash.name(securities, entries)
  message = if clash.is_carried() {
    "this would give \"{securities[clash.security]}\" a second lot \"{name}\""
  } else {
    "this security already has a lot \"{name}\""
  }

  Problem { line: entries[clash.position].line, message }
}

fn link_sales(securities: [Text], edit entries: [Entry], namesakes: [Namesakes]) {
  proved require are_namesakes_in(namesakes, securities, entries)
  claim every i in 0..entries.size { is_linked_from(entries[i], (old entries)[i]) }
  claim are_picks_found(securities, entries)

  for position in 0..entries.size {
    invariant are_namesakes_in(namesakes, securities, entries)
    invariant every done in 0..position { are_found_in(securities, entries[..done], entries[done]) }

    security = entries[position].security
    if edit entries[position].action is :sell(sale) {
      find_picks(edit sale.picks, position, namesakes[security])
    }
  }
}

// A name means the lot that had reached the security under it, before the sale at that position.
fn find_picks(edit picks: [Pick], position: Size, namesakes: Namesakes) {
  claim every i, pick in picks {
    pick.name == (old picks)[i].name
      and pick.shares == (old picks)[i].shares
      and is_found_among(pick, position, namesakes)
  }

  for edit pick in picks {
    lots = namesakes.get(name_key(pick.name))
    pick.purchase = lots?.first_where(lot => lot.position < position)?.purchase
  }
}

fn number_lots(arrivals: Arrivals) -> LotNumbers {
  var numbers = LotNumbers()
  for purchase, _ in arrivals { numbers[purchase] = numbers.size }
  numbers
}

// The rest of this file defines the terms of the claims. It's kept apart from the code on purpose.

// Only a missing lot name and what a sale's names mean have been filled in.
spec fn is_linked_from(linked: Entry, entry: Entry) -> Bool {
  linked == Entry { ..entry, action: linked.action, lot_name: linked.lot_name }
    and has_same_figures(linked.action, entry.action)
    and (entry.lot_name.is_empty() or linked.lot_name == entry.lot_name)
}

// The two are the same, apart from which purchases a sale's names have been found to mean.
pub spec fn has_same_figures(linked: Action, written: Action) -> Bool {
  :sell(sale) = written else return linked == written
  linked is :sell(other)
    and other.shares == sale.shares
    and other.proceeds == sale.proceeds
    and other.picks.size == sale.picks.size
    and every i, pick in sale.picks {
      other.picks[i].name == pick.name and other.picks[i].shares == pick.shares
    }
}

pub spec fn are_picks_found(securities: [Text], entries: [Entry]) -> Bool {
  every position, entry in entries { are_found_in(securities, entries[..position], entry) }
}

// Each of a sale's names means an earlier purchase whose lot goes by that name in its security. A
// name means nothing only if no earlier purchase of that security has it.
spec fn are_found_in(securities: [Text], earlier: [Entry], entry: Entry) -> Bool {
  :sell(sale) = entry.action else return true
  every pick in sale.picks {
    key = name_key(pick.name)
    if pick.purchase is some(at) {
      at < earlier.size and opens_lot(securities, earlier[at], entry.security, key)
    } else {
      every other in earlier {
        other.security != entry.security or not opens_lot(securities, other, entry.security, key)
      }
    }
  }
}

// The entry is a purchase, and its lot goes by that name in that security.
spec fn opens_lot(securities: [Text], entry: Entry, security: Size, key: Str) -> Bool {
  entry.action is :buy(_)
    and if entry.security == security {
      name_key(entry.lot_name) == key
    } else {
      name_key(carried_name(securities, entry)) == key
    }
}

// Each arrival is of a purchase that has been made, and each purchase arrives in its own security.
spec fn are_arrivals_in(arrivals: [Arrivals], entries: [Entry]) -> Bool {
  (every security, lots in arrivals {
    every purchase, lot in lots {
      lot.security == security
        and lot.purchase == purchase
        and purchase <= lot.position
        and entries.get(purchase) is some(entry)
        and entry.action is :buy(_)
    }
  })
    and every position, entry in entries {
      entry.action is not :buy(_)
        or (arrivals.get(entry.security) is some(lots)
          and lots.get(position) is some(lot)
          and lot.position == position)
    }
}

// Each lot is under its own name, and no purchase is missing from its own security.
spec fn are_namesakes_in(namesakes: [Namesakes], securities: [Text], entries: [Entry]) -> Bool {
  (every security, names in namesakes {
    every key, lots in names {
      every lot in lots {
        lot.purchase <= lot.position
          and entries.get(lot.purchase) is some(entry)
          and opens_lot(securities, entry, security, key)
      }
    }
  })
    and every position, entry in entries {
      entry.action is not :buy(_)
        or (namesakes.get(entry.security) is some(names)
          and names.get(name_key(entry.lot_name)) is some(lots)
          and any lot in lots { lot.position == position })
    }
}

spec fn is_found_among(pick: Pick, position: Size, namesakes: Namesakes) -> Bool {
  lots = namesakes.get(name_key(pick.name)) else return pick.purchase is none
  if pick.purchase is some(purchase) {
    any lot in lots { lot.purchase == purchase and lot.position < position }
  } else {
    every lot in lots { lot.position >= position }
  }
}
