// Generated files, with their columns in any order and some of their rows spoiled.
import decimal
import random
import ./amounts { Money, Shares }
import ./book { Ratio }
import ./holding { Action, Purchase, Sale }
import ./matching { Pick }
import ./rows { Column }

pub type Kind = buy | sell | split

pub type Flaw =
  | cell_lost
  | cell_added
  | stray_quote
  | bad_date
  | bad_number
  | wrong_cell
  | no_security

pub type Day = Int where 1 <= it <= 4
pub type Company = Int where 0 <= it <= 2
pub type Figure = Int where 1 <= it <= 999_999_999_999

// What one row of a file is meant to say. A split's ratio is `count` for `cents`.
pub data Written {
  kind: Kind,
  day: Day,
  company: Company,
  count: Figure,
  cents: Figure,
  fee: Figure,
}

const spellings: [[Str; 2]; 3] = [["ACME", " acme"], ["Bolt, Inc.", "BOLT,  INC."], ["Ünï", "üNÏ"]]

pub fn Written.cell(self, column: Column, number: Size) -> Text {
  match column {
    :date => "2020-02-0{@day}"
    :action => @kind.name
    :security => spellings[@company][number % 2]
    :into | :percent => ""
    :note => if number % 3 == 0 { "row\n{number}" } else { "row {number}" }
    :ratio if @kind == :split => "{@count} for {@cents}"
    _ if @kind == :split => ""
    :ratio => ""
    :shares => decimal.text(@count, 6)
    :amount => decimal.text(@cents, 2).with_commas()
    :fee => decimal.text(@fee, 2)
    :lot => if @kind == :buy { "lot {number}" } else { "other={decimal.text(@fee, 6)}" }
  }
}

pub fn Written.action(self) -> Action {
  shares = Shares.units(@count)
  pick = Pick { name: "other", purchase: none, shares: Shares.units(@fee) }
  match @kind {
    :buy => :buy(Purchase { shares, cost: Money.units(@cents + @fee) })
    :sell => :sell(Sale { shares, proceeds: Money.units(@cents - @fee), picks: [pick] })
    :split => :split(Ratio { new: @count, former: @cents })
  }
}

fn Written.text(self, columns: [Column], number: Size, flaw: Flaw?) -> Text {
  var cells = columns.map(column => {
    text = match (flaw, column) {
      (some(:bad_date), :date) => "2020-02-30"
      (some(:no_security), :security) => ""
      (some(:bad_number), :amount | :ratio) => "1,5"
      (some(:wrong_cell), :ratio) => "2 for 1"
      (some(:wrong_cell), :fee) => "1"
      else => @cell(column, number)
    }

    if flaw is some(:stray_quote) and column == :action { "{text}\"" } else { "\"{text}\"" }
  })

  if flaw is some(:cell_lost) { _ = cells.pop() }
  if flaw is some(:cell_added) { cells.push("") }
  cells.join(",")
}

// Returns a file with its columns in any order and some blank rows, and the line of each row.
pub fn file_of(rows: [(Written, Flaw?)], seed: u32) -> (Text, List<Size>) {
  var rng = random.new(seed), columns = copy Column.all[..], lines = List<Size>()
  rng.shuffle(edit columns)
  var text = columns.map(column => column.name).join(",") + "\n"
  for number, (row, flaw) in rows {
    text.add(["", "", "\n", ",,\r\n"][rng.below(4)])
    lines.push(text.count("\n") + 1)

    // A stray quote leaves no way to tell where a row of several lines ends, so that one has one.
    text.add(
      row.text(columns, if flaw is some(:stray_quote) { number * 3 + 1 } else { number }, flaw)
    )
    text.add(["\n", "\r\n"][rng.below(2)])
  }

  (text, lines)
}

pub fn is_stray(row: Written, rows: [Written]) -> Bool {
  row.kind == :split and not rows.any(other => other.kind == :buy and other.company == row.company)
}

pub fn is_repeat(row: Written, other: Written) -> Bool {
  row.kind == :split
    and (other.kind, other.company, other.day) == (row.kind, row.company, row.day)
    and i128(row.count) * other.cents == i128(other.count) * row.cents
}

// Follows the rows with a purchase of each company that's split but not bought.
pub fn with_purchases(drawn: [Written]) -> List<Written> {
  var rows = copy drawn
  for row in drawn {
    if is_stray(row, rows) { rows.push(Written { ..row, kind: :buy }) }
  }

  rows
}

pub fn without_repeats(drawn: [Written]) -> List<Written> {
  var rows = List<Written>()
  for row in drawn {
    if not rows.any(other => is_repeat(row, other)) { rows.push(row) }
  }

  rows
}
