// Reads the cells of a history's heading, and of each row by itself.
import time { Date }
import ./amounts { Money, Shares }
import ./book { Ratio }
import ./carrying { Kind, Percent }
import ./holding { Purchase, Sale }
import ./matching { Pick }
import ./records { Record }
import ./spelling { name_in, name_key, one_line }

// An action as its row has it, in which the other security of a merge or a spin-off is only a name.
pub type Terms = buy(Purchase) | sell(Sale) | split(Ratio) | carry(into: Text, Ratio, Kind)

// What one row says, before its securities and its lots are looked up.
pub data Dealing {
  line: Size,
  date: Date,
  security: Text,
  terms: Terms,
  lot_name: Text,
  fee: Money,
  note: Text,
}

pub data BadRow { message: Text }

pub const too_much_money = "the amounts add up to more than can be counted"

pub table Column | is_required: Bool {
  date           | true
  action         | true
  security       | true
  shares         | true
  amount         | true
  fee            | false
  ratio          | false
  into           | false
  percent        | false
  lot            | false
  note           | false
}

// A record's cells, with the names of their columns.
data Row { names: [Text], cells: [Text] } where cells.size == names.size

fn require_undamaged(record: Record) {
  if record.damage is some(kind) { fail BadRow { message: "{kind.message()}" } }
}

// An unknown column is refused, since ignoring one such as "commission" would change the gains.
pub fn read_heading(heading: Record) -> List<Text> {
  require_undamaged(heading)
  names = heading.cells.map(name => one_line(name).lower_ascii())
  for name in names {
    if not name.is_empty() and Column.from_name(name) is none {
      known = Column.all.map(column => column.name).join(", ")
      fail BadRow { message: "there's a column \"{name}\", but the columns can only be {known}" }
    }
  }

  for column in Column.all {
    count = names.count(name => name == column.name)
    if count > 1 {
      fail BadRow { message: "there's more than one column \"{column.name}\"" }
    }

    if column.is_required and count == 0 {
      fail BadRow { message: "there's no column \"{column.name}\"" }
    }
  }

  names
}

// With a cell too few or too many, there's no telling which column each one belongs to.
fn row_of(names: [Text], record: Record) -> Row {
  require_undamaged(record)
  if hides_a_row(names, record) {
    fail BadRow { message: "a quote in this row isn't closed until a later row" }
  }

  if record.cells.size != names.size {
    cells = record.cells.size.with_noun("cell", "cells")
    fail BadRow { message: "this row has {cells}, but the heading has {names.size}" }
  }

  Row { names, cells: record.cells }
}

pub fn hides_a_row(names: [Text], record: Record) -> Bool {
  record.cells.any(text => holds_a_row(names, text))
}

// Two stray quotes, such as ditto marks, make valid CSV in which one cell has all that's between
// them. A note may have several lines too, but it doesn't have a row's commas around a date or an
// action. In a file that can't have a merge or a spin-off, those are only words.
fn holds_a_row(names: [Text], text: Str) -> Bool {
  text.has('\n')
    and text.count(",") >= Column.all.count(column => column.is_required) - 1
    and text.replace("\n", ",").split(',').any(piece => {
      word = one_line(piece).lower_ascii()
      word is "buy" | "sell" | "split"
        or (word is "merge" | "spinoff" and names.has("into"))
        or Date.read(word) is not none
    })
}

fn cell(row: Row, column: Column) -> Text {
  at = row.names.find_where(name => name == column.name) else return ""
  if column is :security | :into | :lot { name_in(row.cells[at]) } else { one_line(row.cells[at]) }
}

fn bad_cell(row: Row, column: Column, expected: Str) -> BadRow {
  found = cell(row, column)
  shown = if found.is_empty() { "blank" } else { "\"{found}\"" }
  BadRow { message: "{column.name} is {shown}, but should be {expected}" }
}

fn require_blank(row: Row, columns: [Column], kind: Str) {
  for column in columns {
    if not cell(row, column).is_empty() { fail bad_cell(row, column, "blank for a {kind}") }
  }
}

pub fn read_dealing(names: [Text], record: Record) -> Dealing {
  row = row_of(names, record)

  // A spreadsheet often saves some empty columns, but one with something in it needs a name.
  for at, name in row.names {
    if name.is_empty() and not row.cells[at].is_blank() {
      fail BadRow { message: "\"{one_line(row.cells[at])}\" is in a column with no heading" }
    }
  }

  date = Date.read(cell(row, :date)) else fail bad_cell(row, :date, "a date such as 2024-03-31")
  security = cell(row, :security)
  if security.is_empty() { fail bad_cell(row, :security, "a name or a ticker") }
  fee: Money = if cell(row, :fee).is_empty() { 0 } else { money_cell(row, :fee) }
  terms: Terms = match cell(row, :action).lower_ascii() {
    "buy" => :buy(read_purchase(row, fee))
    "sell" => :sell(read_sale(row, fee))
    "split" => :split(read_split(row))
    "merge" => read_merge(row)
    "spinoff" => read_spinoff(row)
    else => fail bad_cell(row, :action, "buy, sell, split, merge or spinoff")
  }

  lot_name = if terms is :buy(_) { cell(row, :lot) } else { "" }
  Dealing { line: record.line, date, security, terms, lot_name, fee, note: cell(row, :note) }
}

fn money_cell(row: Row, column: Column) -> Money {
  amounts.read_money(cell(row, column))
    else fail bad_cell(row, column, "a sum such as 1250.00, with no sign")
}

fn positive_shares(text: Str) -> Shares? {
  shares = try amounts.read_shares(text)
  if shares > 0 { shares } else { none }
}

fn shares_cell(row: Row) -> Shares {
  positive_shares(cell(row, :shares))
    else fail bad_cell(row, :shares, "a number above 0, with at most six decimal places")
}

fn read_purchase(row: Row, fee: Money) -> Purchase {
  require_blank(row, [:ratio, :into, :percent], "purchase")
  if cell(row, :lot).has(';') or cell(row, :lot).has('=') {
    fail bad_cell(row, :lot, "a name without ; or =")
  }

  shares = shares_cell(row)
  cost = money_cell(row, :amount).checked_add(fee) else fail BadRow { message: too_much_money }
  Purchase { shares, cost }
}

fn read_sale(row: Row, fee: Money) -> Sale {
  require_blank(row, [:ratio, :into, :percent], "sale")
  picks = read_picks(cell(row, :lot))
    else fail bad_cell(row, :lot, "the lots that were sold, such as \"first=10; second\"")
  Sale { shares: shares_cell(row), proceeds: money_cell(row, :amount) - fee, picks }
}

fn read_picks(text: Str) -> List<Pick>? {
  var picks = List<Pick>()
  if text.is_empty() { return picks }
  for part in text.split(';') {
    (name, count) = part.cut('=')
    if name.is_blank() { return none }
    shares: Shares? = if count is some(digits) { try positive_shares(digits.trim()) } else { none }
    picks.push(Pick { name: name.trim(), purchase: none, shares })
  }

  picks
}

fn read_split(row: Row) -> Ratio {
  require_blank(row, [:shares, :amount, :fee, :lot, :into, :percent], "split")
  ratio_cell(row)
}

fn read_merge(row: Row) -> Terms {
  require_blank(row, [:shares, :amount, :fee, :lot, :percent], "merge")
  :carry(into_cell(row), ratio_cell(row), :merge)
}

fn read_spinoff(row: Row) -> Terms {
  require_blank(row, [:shares, :amount, :fee, :lot], "spin-off")
  into = into_cell(row)
  ratio = ratio_cell(row)
  percent = read_percent(cell(row, :percent))
    else fail bad_cell(row, :percent, "a number from 0 to 100, with at most six decimal places")
  :carry(into, ratio, :spinoff(percent))
}

fn into_cell(row: Row) -> Text {
  into = cell(row, :into)
  if into.is_empty() or name_key(into) == name_key(cell(row, :security)) {
    fail bad_cell(row, :into, "the name or ticker of another security")
  }

  into
}

fn read_percent(text: Str) -> Percent? {
  units = try amounts.read_units(text, 6)
  if units <= carrying.whole_cost { Percent.units(units) } else { none }
}

fn ratio_cell(row: Row) -> Ratio {
  read_ratio(cell(row, :ratio))
    else fail bad_cell(row, :ratio, "new shares for old, such as \"2 for 1\"")
}

fn read_ratio(text: Str) -> Ratio? {
  plain = text.lower_ascii().replace("-for-", ":").replace("for", ":")
  (before, after) = plain.cut(':')

  // The fewest places that will do leave the most room for a large number.
  for places in 0..=6 {
    new = amounts.read_units(before.trim(), places) else continue
    former = amounts.read_units((try after).trim(), places) else continue
    if new > 0 and former > 0 { return Ratio { new, former, places } }
  }

  none
}
