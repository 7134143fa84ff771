// Reads a whole history from CSV, and puts its entries in date order.
import time { Date }
import ./amounts { Money }
import ./carrying { Carry }
import ./changes { are_changes_bought, are_changes_distinct, check_changes }
import ./history { Entry, History, Problem }
import ./holding { Action }
import ./linking { are_picks_found, has_same_figures, link_lots }
import ./records { Record }
import ./rows { Dealing, read_dealing, read_heading, too_much_money }
import ./spelling { name_key }

// Every line that's wrong is reported, so that they can all be mended at once.
pub data Unreadable { problems: List<Problem> } where problems.size > 0

pub fn read(text: Str) -> History {
  // Only the heading isn't an entry.
  claim if succeeds { result.entries.size == records.split(text).size - 1 }

  all = records.split(text)
  heading = all.first() else Record { line: 1, cells: [] }
  names = read_heading(heading) catch bad { fail unreadable(heading.line, bad.message) }
  if all.size == 1 {
    fail unreadable(heading.line, "there are no entries under the heading")
  }

  read_body(names, all[1..])
}

fn unreadable(line: Size, message: Str) -> Unreadable {
  Unreadable { problems: [Problem { line, message }] }
}

fn read_body(names: [Text], body: [Record]) -> History {
  // No row is skipped, repeated or made up.
  claim if succeeds {
    result.entries.size == body.size and are_distinct(result.securities)
  }

  claim if succeeds {
    every record in body {
      any entry in result.entries { is_read_from(entry, result.securities, names, record) }
    }
  }

  // A row that can't be understood is listed, whatever is wrong with the others.
  claim every record in body {
    if read_dealing(names, record) fails _ {
      fails Unreadable { problems } and is_listed(record.line, problems)
    }
  }

  claim if succeeds {
    are_in_date_order(result.entries) and are_picks_found(result.securities, result.entries)
  }

  claim if succeeds { result.is_newest_first == mostly_falls(names, body) }
  claim if succeeds and are_in_file_order(body) {
    are_days_in_order(result.entries, is_bottom_up: mostly_falls(names, body))
  }

  claim if succeeds { are_changes_bought(result.entries) }
  claim if succeeds { are_changes_distinct(result.entries) }

  var problems = List<Problem>()
  var history = read_in_direction(names, body, edit problems)
  check_total(history.entries, edit problems)
  history.entries.sort_by(entry => entry.date)
  prove if problems.is_empty() {
    every record in body {
      any entry in history.entries { is_read_from(entry, history.securities, names, record) }
    }
  }

  spec unlinked = history.entries
  history.lot_numbers = link_lots(history.securities, edit history.entries, edit problems)

  // Without this step, the search for the claim that no row is skipped is long and may fail.
  prove every record in body {
    every at, entry in unlinked {
      if is_read_from(entry, history.securities, names, record) {
        is_read_from(history.entries[at], history.securities, names, record)
      }
    }
  }

  check_changes(history, names, body, edit problems)

  problems.sort_by(problem => problem.line)
  problems.dedup_by(problem => problem.line)
  if not problems.is_empty() { fail Unreadable { problems } }
  history
}

// Takes the rows from the top down, or from the bottom up if the file is newest first.
fn read_in_direction(names: [Text], body: [Record], edit problems: List<Problem>) -> History {
  claim are_distinct(result.securities)
  claim every record in body {
    if read_dealing(names, record) fails _ { is_listed(record.line, problems) }
  }

  claim if problems.is_empty() { result.is_newest_first == mostly_falls(names, body) }
  claim if problems.is_empty() {
    result.entries.size == body.size and every record in body {
      any entry in result.entries { is_read_from(entry, result.securities, names, record) }
    }
  } by {
    prove if problems.is_empty() {
      every i, record in body {
        at = if result.is_newest_first { body.size - 1 - i } else { i }
        is_read_from(result.entries[at], result.securities, names, record)
      }
    }
  }

  claim if problems.is_empty() and are_in_file_order(body) {
    are_days_in_order(result.entries, is_bottom_up: result.is_newest_first)
  } by {
    prove if problems.is_empty() {
      every at, entry in result.entries {
        entry.line == body[if result.is_newest_first { body.size - 1 - at } else { at }].line
      }
    }
  }

  var dealings = read_rows(names, body, edit problems)
  dates = dealings.map(dealing => dealing.date)
  is_newest_first = runs_newest_first(dates)
  prove if problems.is_empty() { is_newest_first == mostly_falls(names, body) } by {
    count_same(
      range_list(1, body.size),
      at => is_dated_before(names, body, at, at - 1),
      at => dates[at] < dates[at - 1],
    )
    count_same(
      range_list(1, body.size),
      at => is_dated_before(names, body, at - 1, at),
      at => dates[at - 1] < dates[at],
    )
  }

  // This comes before the securities are looked up, so that each one goes by the same spelling
  // whichever way its file runs.
  if is_newest_first { dealings.reverse() }
  var history = history_of(dealings)
  history.is_newest_first = is_newest_first
  history.was_reordered = not dates.is_sorted()
  history
}

fn read_rows(names: [Text], body: [Record], edit problems: List<Problem>) -> List<Dealing> {
  claim every record in body {
    if read_dealing(names, record) fails _ { is_listed(record.line, problems) }
  }

  claim if problems.is_empty() {
    result.size == body.size and every i, record in body {
      read_dealing(names, record) returns dealing
        and result[i] == dealing
        and dealing.line == record.line
    }
  }

  var dealings = List<Dealing>()
  for record in body {
    dealing = read_dealing(names, record) catch bad {
      problems.push(Problem { line: record.line, message: bad.message })
      continue
    }

    dealings.push(dealing)
  }

  dealings
}

// A file can't prove its order, so this goes by which way its date moves more often.
fn runs_newest_first(dates: [Date]) -> Bool {
  claim result
    == (range_list(1, dates.size).count(at => dates[at] < dates[at - 1])
      > range_list(1, dates.size).count(at => dates[at - 1] < dates[at]))

  var falls = 0, rises = 0
  for at in 1..dates.size {
    if dates[at] < dates[at - 1] { falls += 1 }
    if dates[at] > dates[at - 1] { rises += 1 }
  }

  falls > rises
}

// Makes an entry of each dealing. A security goes by the spelling in its first one.
fn history_of(dealings: [Dealing]) -> History {
  claim are_distinct(result.securities)
  claim result.entries.size == dealings.size
    and every i, dealing in dealings { is_entry_for(result.entries[i], result.securities, dealing) }

  var securities = List<Text>(), places = Map<Text, Size>(), entries = List<Entry>()
  for done, dealing in dealings {
    invariant entries.size == done
      and every i in 0..done { is_entry_for(entries[i], securities, dealings[i]) }

    Dealing { line, date, security: name, terms, lot_name, fee, note } = dealing
    security = look_up(name, edit securities, edit places)
    action: Action = match terms {
      :buy(purchase) => :buy(purchase)
      :sell(sale) => :sell(sale)
      :split(ratio) => :split(ratio)
      :carry(into, ratio, kind) =>
        :carry(Carry { into: look_up(into, edit securities, edit places), ratio, kind })
    }

    entries.push(Entry { line, date, security, action, lot_name, fee, note })
  }

  History { securities, entries }
}

// Returns the security's position, and adds it if it's new.
fn look_up(name: Str, edit securities: List<Text>, edit places: Map<Text, Size>) -> Size {
  proved require are_places_of(places, securities)

  claim are_places_of(places, securities) and (old securities).is_prefix_of(securities)
  claim is_called(securities, result, name)

  security = places.get_or_insert(name_key(name), securities.size)
  if security == securities.size { securities.push(name) }
  security
}

// If all the money in a history can be added up, then so can any of its costs or gains.
fn check_total(entries: [Entry], edit problems: List<Problem>) {
  claim (old problems).is_prefix_of(problems)

  var total: Money = 0
  for entry in entries {
    amount: Money = match entry.action {
      :buy(purchase) => purchase.cost
      :sell(sale) => sale.proceeds.abs()
      :split(_) | :carry(_) => 0
    }

    total = total.checked_add(amount)
      else return problems.push(Problem { line: entry.line, message: too_much_money })
  }
}

// The rest of this file defines the terms of the claims. It's kept apart from the code on purpose.

// The entry has that record's line, and all that its cells say.
spec fn is_read_from(entry: Entry, securities: [Text], names: [Text], record: Record) -> Bool {
  entry.line == record.line
    and read_dealing(names, record) returns dealing
    and is_entry_for(entry, securities, dealing)
}

spec fn is_entry_for(entry: Entry, securities: [Text], dealing: Dealing) -> Bool {
  entry.line == dealing.line
    and entry.date == dealing.date
    and entry.fee == dealing.fee
    and entry.note == dealing.note
    and (dealing.lot_name.is_empty() or entry.lot_name == dealing.lot_name)
    and is_called(securities, entry.security, dealing.security)
    and match dealing.terms {
      :buy(purchase) => entry.action == :buy(purchase)
      :sell(sale) => has_same_figures(entry.action, :sell(sale))
      :split(ratio) => entry.action == :split(ratio)
      :carry(into, ratio, kind) => entry.action is :carry(carry)
        and carry.ratio == ratio
        and carry.kind == kind
        and is_called(securities, carry.into, into)
    }
}

spec fn is_called(securities: [Text], security: Size, written: Str) -> Bool {
  securities.get(security) is some(name) and name_key(name) == name_key(written)
}

// No security is split in two by how its name was typed.
spec fn are_distinct(securities: [Text]) -> Bool {
  every later in 0..securities.size {
    every earlier in 0..later { name_key(securities[earlier]) != name_key(securities[later]) }
  }
}

spec fn are_places_of(places: Map<Text, Size>, securities: [Text]) -> Bool {
  (every place, name in securities { places.get(name_key(name)) == some(place) })
    and every key, place in places {
      securities.get(place) is some(name) and name_key(name) == key
    }
}

spec fn is_listed(line: Int, problems: [Problem]) -> Bool {
  any problem in problems { problem.line == line }
}

spec fn are_in_date_order(entries: [Entry]) -> Bool {
  every later in 0..entries.size {
    every earlier in 0..later { entries[earlier].date <= entries[later].date }
  }
}

spec fn are_in_file_order(body: [Record]) -> Bool {
  every later in 0..body.size {
    every earlier in 0..later { body[earlier].line < body[later].line }
  }
}

spec fn are_days_in_order(entries: [Entry], is_bottom_up: Bool) -> Bool {
  every later in 0..entries.size {
    every earlier in 0..later {
      (first, second) = (entries[earlier], entries[later])
      first.date != second.date
        or if is_bottom_up { first.line > second.line } else { first.line < second.line }
    }
  }
}

// From one row to the next, the date falls more often than it rises.
spec fn mostly_falls(names: [Text], body: [Record]) -> Bool {
  range_list(1, body.size).count(at => is_dated_before(names, body, at, at - 1))
    > range_list(1, body.size).count(at => is_dated_before(names, body, at - 1, at))
}

spec fn is_dated_before(names: [Text], body: [Record], first: Int, second: Int) -> Bool {
  body.get(first) is some(one)
    and body.get(second) is some(other)
    and read_dealing(names, one) returns earlier
    and read_dealing(names, other) returns later
    and earlier.date < later.date
}
