// Checks a history's splits, merges and spin-offs against its other lines.
import time { Date }
import ./history { Entry, History, Problem }
import ./holding { Action }
import ./records { Record }
import ./rows { hides_a_row }
import ./spelling { name_in, name_key }

// A split, a merge or a spin-off under a mistyped name would leave the real holding as it was, and
// one that's listed twice would change it twice.
pub fn check_changes(
  history: History,
  names: [Text],
  body: [Record],
  edit problems: List<Problem>,
) {
  claim (old problems).is_prefix_of(problems)
  claim if problems.is_empty() { are_changes_bought(history.entries) }
  claim if problems.is_empty() { are_changes_distinct(history.entries) }

  bought = securities_bought(history.entries)
  doubtful = maybe_bought(history.securities, names, body, problems)
  days = changes_by_day(history.entries)
  for done, entry in history.entries {
    invariant if problems.is_empty() {
      every checked in history.entries[..done] {
        every other in history.entries {
          other.line >= checked.line or not is_same_change(checked, other)
        }
      }
    }

    change = entry.change() else continue
    if not bought.has(entry.security) and not doubtful.has(entry.security) {
      message = "this {change.verb} \"{history.securities[entry.security]}\", which no line buys"
      problems.push(Problem { line: entry.line, message })
    } else if first_line_repeated_by(entry, days[(entry.security, entry.date)]) is some(first) {
      message = "this repeats the {change.noun} on line {first}"
      problems.push(Problem { line: entry.line, message })
    }
  }
}

// Each security's changes of each day, in the order of their lines.
fn changes_by_day(entries: [Entry]) -> Map<(Size, Date), List<Entry>> {
  claim every entry in entries {
    entry.action is :buy(_) | :sell(_)
      or (result.get((entry.security, entry.date)) is some(changes) and changes.has(entry))
  }

  entries
    .filter(entry => entry.change() is not none)
    .sorted_by(entry => entry.line)
    .group_by(entry => (entry.security, entry.date))
}

// An entry can only repeat a change that's above it in the file.
fn first_line_repeated_by(entry: Entry, changes: [Entry]) -> Size? {
  changes.first_where(
    other => other.line < entry.line and repeats(entry.action, other.action)
  )?.line
}

fn repeats(action: Action, earlier: Action) -> Bool {
  if action is :split(ratio) { return earlier is :split(other) and other.is_equal_to(ratio) }
  action is :carry(carry)
    and earlier is :carry(other)
    and carry.into == other.into
    and (carry.kind is :merge) == (other.kind is :merge)
}

fn securities_bought(entries: [Entry]) -> Set<Size> {
  claim every security in result { is_bought(security, entries) }

  var bought = Set<Size>()
  for entry in entries {
    if entry.action is :buy(_) { bought.add(entry.security) }
    if entry.action is :carry(carry) { bought.add(carry.into) }
  }

  bought
}

// The securities that a bad line may be buying, or carrying lots into. Their changes aren't blamed,
// since someone might then delete a good one. A bad row's cells can be in any columns, and stray
// quotes can hide them.
fn maybe_bought(
  securities: [Text],
  names: [Text],
  body: [Record],
  problems: [Problem],
) -> Set<Size> {
  if problems.is_empty() { return Set() }
  bad_lines = Set.of(problems.map(problem => problem.line))
  var keys = Set<Text>(), are_cells_hidden = false
  for record in body {
    if not bad_lines.has(record.line) { continue }
    if record.damage is not none or hides_a_row(names, record) { are_cells_hidden = true }
    cells = record.cells.map(text => name_key(name_in(text)))
    if cells.any(word => word is "buy" | "merge" | "spinoff") { keys.extend(cells) }
  }

  var found = Set<Size>()
  for security, name in securities {
    if are_cells_hidden or keys.has(name_key(name)) { found.add(security) }
  }

  found
}

// The rest of this file defines the terms of the claims. It's kept apart from the code on purpose.

// No change is lost on a security that no line gives shares.
pub spec fn are_changes_bought(entries: [Entry]) -> Bool {
  every entry in entries {
    entry.action is :buy(_) | :sell(_) or is_bought(entry.security, entries)
  }
}

spec fn is_bought(security: Size, entries: [Entry]) -> Bool {
  any entry in entries {
    (entry.action is :buy(_) and entry.security == security)
      or (entry.action is :carry(carry) and carry.into == security)
  }
}

// On one day, no two lines split a security by the same fraction, or merge it into the same
// security, or spin the same one off from it.
pub spec fn are_changes_distinct(entries: [Entry]) -> Bool {
  every entry in entries {
    every other in entries { entry.line == other.line or not is_same_change(entry, other) }
  }
}

spec fn is_same_change(entry: Entry, other: Entry) -> Bool {
  entry.security == other.security and entry.date == other.date and match entry.action {
    :split(first) =>
      other.action is :split(second) and first.new * second.former == second.new * first.former
    :carry(first) => other.action is :carry(second)
      and first.into == second.into
      and (first.kind is :merge) == (second.kind is :merge)
    :buy(_) | :sell(_) => false
  }
}
