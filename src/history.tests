import csv
import decimal
import random
import unicode
import ./amounts { Shares }
import ./book { Ratio }
import ./holding { Purchase, Sale }
import ./rows { Column }
import ./samples { full_heading, heading, problems_in, the_purchases }

test "a file from a spreadsheet is read, whatever its case, spaces and order of columns" {
  history = read(
    "\u{feff}Security, Date ,Action,Amount,Shares,Note\r\n"
      + "Acme,2020-01-02,BUY,\"1,000.50\",10,\"two\nlines\x1b\"\r\n,,,,,\r\n"
      + " ACME ,2020-01-03,Sell,7,1,\r\n"
  )
  expect history.securities == ["Acme"]
  expect history.entries.map(entry => (entry.line, entry.security)) == [(2, 0), (5, 0)]
  expect history.entries[0].note == "two lines\u{fffd}"
}

test "a split is repeated by an equal ratio with other decimal places" {
  splits = "2020-01-02,split,A,,,,3 for 2,\n2020-01-02,split,A,,,,1.50 for 1,"
  expect problems_in("{heading}2020-01-01,buy,A,1,1,,,\n{splits}")
    == "4: this repeats the split on line 3"
}

// A purchase on each of those days, and each of another security.
fn rows_dated(days: [Int]) -> Text {
  List.filled_by(days.size, at => "2020-01-0{days[at]},buy,S{at},1,1,,,\n").join("")
}

test "entries go in date order, and those of one day stay as they were" {
  history = read(heading + rows_dated([3, 3, 1, 2]))
  expect history.entries.map(entry => entry.line) == [4, 5, 2, 3] and history.was_reordered
}

test "it's how often the date falls that counts, and not how far, or in which security" {
  expect read(heading + rows_dated([3, 3, 1])).entries.map(entry => entry.line) == [4, 3, 2]
  expect read(heading + rows_dated([3, 2, 1, 9])).is_newest_first
  expect not read(heading + rows_dated([7, 8, 9, 1])).is_newest_first
}

test "a file of a single day is read from the top" {
  history = read(heading + rows_dated([1, 1, 1]))
  expect history.entries.map(entry => entry.line) == [2, 3, 4] and not history.is_newest_first
}

test "in a newest-first file, it's still the lower of two equal splits that's listed" {
  splits = "2020-01-02,split,A,,,,2:1,\n".repeat(3)
  expect problems_in("{heading}{splits}2020-01-01,buy,A,1,1,,,")
    == "3: this repeats the split on line 2\n4: this repeats the split on line 2"
}

test "a sale names earlier lots of its own security, by name or by date" {
  entries = read(
    heading + """
      2020-01-01,buy,B,1,1,,,gift
      2020-01-01,buy,A,1,1,,,Gift
      2020-01-02,buy,A,1,1,,,
      2020-01-02,buy,A,1,1,,,
      2020-01-03,sell,A,1,1,,,gift = 0.5; 2020-01-02#2;2020-01-02; later
      2020-01-04,buy,A,1,1,,,later
      """
  ).entries
  expect entries[4].action is :sell(sale)
    and sale.picks.map(pick => (pick.purchase, pick.shares))
      == [(1, 0.5), (3, none), (2, none), (none, none)]
}

test "a merge and a spin-off are read, and `into` is a name like any other" {
  history = read("""
    {the_purchases}2021-06-01,SpinOff,ACME,,,,0.5 for 1,,Bolt\u{200b},12.345678
    2021-06-02,Merge,BOLT,,,,1 for 4,,acme,
    """)
  half = Ratio { new: 5, former: 10, places: 1 }
  expect history.securities == ["ACME", "Bolt"]
  expect history.entries[2..].map(entry => (entry.security, entry.action)) == [
    (0, :carry(Carry { into: 1, ratio: half, kind: :spinoff(12.345678) })),
    (1, :carry(Carry { into: 0, ratio: Ratio { new: 1, former: 4 }, kind: :merge })),
  ]
}

test "no kind of bad line hides another, and they're listed in the file's order" {
  expect problems_in(
    heading + """
      2021-02-09,buy,A,1,1,,,x
      2021-02-03,buy,A,1,1
      2021-02-03,buy,A,1,1,000.00,,,
      2021-02-03,buy,A,1,1,,,"y
      soon,buy,A,1,1,,,
      2021-02-04,buy,A,1,1,,,X
      2021-02-05,buy,A,1,1,,,x
      2021-02-06,buy,A,1,90000000000000000,,,
      2021-02-07,buy,A,1,90000000000000000,,,
      Total
      """
  ) == """
    2: this security already has a lot "x"
    3: this row has 5 cells, but the heading has 8
    4: this row has 9 cells, but the heading has 8
    5: {csv.ErrorKind.unclosed_quote.message()}
    6: date is "soon", but should be a date such as 2024-03-31
    8: this security already has a lot "x"
    10: {too_much_money}
    11: this row has 1 cell, but the heading has 8
    """
}

test "a split isn't blamed for a mistake in its purchase" {
  purchase = each(
    "soon,Buy,acme,1,1,,,",
    "2020-01-01,buy,ACME\u{200b},1,1,000.00,,,",
    `2020-01-01,buy,ACME,1,1,,,"x`,
    "2020-01-01,sell,B,1,1,,,\"\n2020-01-01,buy,ACME,1,1,,,\"",
  )
  problems = problems_in("{heading}{purchase}\n2020-01-02,split,ACME,,,,2:1,")
  expect problems.starts_with("2: ") and problems.lines().size == 1
}

test "a bad line that isn't its purchase doesn't hide a stray split" {
  other = each("soon,buy,ACME,1,1,,,", "2020-01-01,buy,ACME,1,1,000.00,,,", "soon,sell,ACNE,1,1,,,")
  expect problems_in("{heading}{other}\n2020-01-02,split,ACNE,,,,2:1,").lines()[1..]
    == [`3: this splits "ACNE", which no line buys`]
}

test "a merge or a spin-off of a security that's never bought is refused" {
  start = "{the_purchases}2021-06-01"
  expect problems_in("{start},merge,ACNE,,,,1:1,,NOVA,")
    == `4: this merges "ACNE", which no line buys`
  expect problems_in("{start},spinoff,ACNE,,,,1:1,,BOLT,20")
    == `4: this spins off from "ACNE", which no line buys`
}

const changes_of_nova = """
  2021-07-01,split,nova,,,,2:1,,,
  2021-08-01,spinoff,nova,,,,1:1,,BOLT,5
  2021-09-01,merge,nova,,,,1:1,,BOLT,
  """

test "a security under `into` counts as bought" {
  row = each("2021-06-01,merge,ACME,,,,1:1,,NOVA,", "2030-06-01,spinoff,ACME,,,,1:1,,NOVA,5")
  expect problems_in("{the_purchases}{row}\n{changes_of_nova}") == ""
}

test "a security's changes aren't blamed for a mistake in the line that has it under `into`" {
  row = each("2021-06-01,Merge,ACME,,,,1:1,,NOVA,5", "soon,spinoff,ACME,,,,1:1,,NOVA,5")
  problems = problems_in("{the_purchases}{row}\n{changes_of_nova}")
  expect problems.starts_with("4: ") and problems.lines().size == 1
}

test "a carried lot can't share a name with another, whichever comes first" {
  start = "{the_purchases}2021-06-01,merge,ACME,,,,1:1,,NOVA,\n"
  expect problems_in("{start}2021-01-01,buy,NOVA,1,1,,,acme/B,,")
    == `4: this would give "NOVA" a second lot "ACME/b"`
  expect problems_in("{start}2022-01-01,buy,NOVA,1,1,,,acme/B,,")
    == `5: this security already has a lot "acme/B"`
  expect problems_in("{start}2021-01-01,buy,{each("NOVA,1,1,,,b", "BOLT,1,1,,,ACME/b")},,") == ""
}

test "carried lots are numbered after a security's own, so that their colors differ" {
  history = read(samples.merged)
  expect [0, 1, 2].map(purchase => history.lot_numbers[1][purchase]) == [1, 0, 2]
}

test "two carried lots whose names have slashes can't be mistaken for each other" {
  expect problems_in("""
    {full_heading}2020-01-01,buy,BRK/B,1,1,,,x,,
    2020-01-01,buy,BRK,1,1,,,B/x,,
    2021-01-01,merge,BRK/B,,,,1:1,,NOVA,
    2021-01-01,merge,BRK,,,,1:1,,NOVA,
    """)
    == `5: this would give "NOVA" a second lot "BRK/B/x"`
}

test "a merge isn't blamed for two purchases that share a name" {
  rows = "2021-01-01,buy,ACME,1,1,,,a,,\n2021-06-01,merge,ACME,,,,1:1,,NOVA,"
  expect problems_in("{the_purchases}{rows}") == `4: this security already has a lot "a"`
}

test "a merge with two things wrong is listed once" {
  rows = "2021-06-01,merge,ACME,,,,1:1,,NOVA,\n".repeat(2) + "2021-01-01,buy,NOVA,1,1,,,ACME/a,,\n"
  expect problems_in("{full_heading}{rows}2019-01-10,buy,ACME,1,1,,,a,,")
    == `3: this would give "NOVA" a second lot "ACME/a"`
}

type Few = Int where 1 <= it <= 2

test "a merge or a spin-off is listed just when an earlier line has it, whatever its figures" (
  drawn: [(Bool, Few, Few, Few, u8)],
) {
  var text = "{full_heading}2020-01-01,buy,S1,1,1,,,,,\n2020-01-01,buy,S2,1,1,,,,,\n"
  var first_lines = Map<Text, Int>(), expected = List<Text>()
  for at, (is_merge, day, from, into, figure) in drawn {
    (action, percent) = if is_merge { ("merge", "") } else { ("spinoff", "{figure % 100}") }
    text.add("2021-06-0{day},{action},S{from},,,,1:{Int(figure) + 1},,T{into},{percent}\n")
    first = first_lines.get_or_insert("{action} {day} {from} {into}", at + 4)
    noun = if is_merge { "merge" } else { "spin-off" }
    if first < at + 4 {
      expected.push("{at + 4}: this repeats the {noun} on line {first}")
    }
  }

  expect problems_in(text) == expected.join("\n")
}

test "the largest ratios are compared exactly" {
  most = Int.max_value()
  splits = [(most, most - 1), (most - 1, most - 2), (most, most), (1, 1)].map(((new, former)) => {
    "2020-01-02,split,A,,,,{new} for {former},\n"
  })

  expect problems_in("{heading}2020-01-01,buy,A,1,1,,,\n{splits.join("")}")
    == "6: this repeats the split on line 5"
}

test "a blank row is ignored, wherever it is and however many cells it has" {
  expect problems_in(",,\n{heading} \n,\n2021-02-03,buy,A,1,1,,,") == ""
  expect problems_in("\n,,\ndate") == `3: there's no column "action"`
}

test "a file that's wrong as a whole is refused" {
  expect problems_in("") == `1: there's no column "date"`
  expect problems_in(heading) == "1: there are no entries under the heading"
  expect problems_in("Date,{heading}") == `1: there's more than one column "date"`
  expect problems_in("date,commission\n").starts_with(`1: there's a column "commission"`)
  expect problems_in("{heading}2021-02-03,buy,A,1,1,000.00,,,\n").starts_with("2: ")
  expect problems_in(heading + "2021-02-03,buy,A,1,1,,,x\n2021-02-04,buy,A,1,1,,,X")
    == `3: this security already has a lot "X"`
  expect problems_in(heading + "2021-02-03,buy,A,1,90000000000000000,,,\n".repeat(2))
    == "3: {too_much_money}"
}

type Kind = buy | sell | split
type Flaw = cell_lost | cell_added | stray_quote | bad_date | bad_number | wrong_cell | no_security
type Day = Int where 1 <= it <= 4
type Company = Int where 0 <= it <= 2
type Figure = Int where 1 <= it <= 999_999_999_999

// What one row of a file is meant to say. A split's ratio is `count` for `cents`.
data Written { kind: Kind, day: Day, company: Company, count: Figure, cents: Figure, fee: Figure }

const spellings: [[Str; 2]; 3] = [["ACME", " acme"], ["Bolt, Inc.", "BOLT,  INC."], ["Ünï", "üNÏ"]]

fn Written.cell(self, column: Column, number: Size) -> Text {
  match column {
    :date => "2020-02-0{@day}"
    :action => @kind.name
    :security => spellings[@company][number % 2]
    :into | :percent => ""
    :note => if number % 3 == 0 { "row\n{number}" } else { "row {number}" }
    :ratio if @kind == :split => "{@count} for {@cents}"
    _ if @kind == :split => ""
    :ratio => ""
    :shares => decimal.text(@count, 6)
    :amount => decimal.text(@cents, 2).with_commas()
    :fee => decimal.text(@fee, 2)
    :lot => if @kind == :buy { "lot {number}" } else { "other={decimal.text(@fee, 6)}" }
  }
}

fn Written.action(self) -> Action {
  shares = Shares.units(@count)
  pick = Pick { name: "other", purchase: none, shares: Shares.units(@fee) }
  match @kind {
    :buy => :buy(Purchase { shares, cost: Money.units(@cents + @fee) })
    :sell => :sell(Sale { shares, proceeds: Money.units(@cents - @fee), picks: [pick] })
    :split => :split(Ratio { new: @count, former: @cents })
  }
}

fn Written.text(self, columns: [Column], number: Size, flaw: Flaw?) -> Text {
  var cells = columns.map(column => {
    text = match (flaw, column) {
      (some(:bad_date), :date) => "2020-02-30"
      (some(:no_security), :security) => ""
      (some(:bad_number), :amount | :ratio) => "1,5"
      (some(:wrong_cell), :ratio) => "2 for 1"
      (some(:wrong_cell), :fee) => "1"
      else => @cell(column, number)
    }

    if flaw is some(:stray_quote) and column == :action { "{text}\"" } else { "\"{text}\"" }
  })

  if flaw is some(:cell_lost) { _ = cells.pop() }
  if flaw is some(:cell_added) { cells.push("") }
  cells.join(",")
}

// Returns a file with its columns in any order and some blank rows, and the line of each row.
fn file_of(rows: [(Written, Flaw?)], seed: u32) -> (Text, List<Size>) {
  var rng = random.new(seed), columns = copy Column.all[..], lines = List<Size>()
  rng.shuffle(edit columns)
  var text = columns.map(column => column.name).join(",") + "\n"
  for number, (row, flaw) in rows {
    text.add(["", "", "\n", ",,\r\n"][rng.below(4)])
    lines.push(text.count("\n") + 1)

    // A stray quote leaves no way to tell where a row of several lines ends, so that one has one.
    text.add(
      row.text(columns, if flaw is some(:stray_quote) { number * 3 + 1 } else { number }, flaw)
    )
    text.add(["\n", "\r\n"][rng.below(2)])
  }

  (text, lines)
}

fn is_stray(row: Written, rows: [Written]) -> Bool {
  row.kind == :split and not rows.any(other => other.kind == :buy and other.company == row.company)
}

fn is_repeat(row: Written, other: Written) -> Bool {
  row.kind == :split
    and (other.kind, other.company, other.day) == (row.kind, row.company, row.day)
    and i128(row.count) * other.cents == i128(other.count) * row.cents
}

// Follows the rows with a purchase of each company that's split but not bought.
fn with_purchases(drawn: [Written]) -> List<Written> {
  var rows = copy drawn
  for row in drawn {
    if is_stray(row, rows) { rows.push(Written { ..row, kind: :buy }) }
  }

  rows
}

fn without_repeats(drawn: [Written]) -> List<Written> {
  var rows = List<Written>()
  for row in drawn {
    if not rows.any(other => is_repeat(row, other)) { rows.push(row) }
  }

  rows
}

test "every row becomes one entry, with its own figures" (drawn: [Written], seed: u32) {
  rows = with_purchases(without_repeats(drawn))
  if rows.is_empty() { return }
  (text, lines) = file_of(rows.map(row => (row, none)), seed)
  history = read(text)
  expect history.entries.size == rows.size
  expect history.securities.size == Set.of(rows.map(row => row.company)).size
  expect history.was_reordered == not rows.map(row => row.day).is_sorted()

  var trend = 0
  for at in 1..rows.size { trend += (rows[at].day - rows[at - 1].day).sign() }
  expect history.is_newest_first == (trend < 0)

  var position = 0
  for day in 1..=4 {
    for turn in 0..rows.size {
      number = if trend < 0 { rows.size - 1 - turn } else { turn }
      row = rows[number]
      if row.day != day { continue }
      entry = history.entries[position]
      position += 1
      expect entry.line == lines[number] and "{entry.date}" == "2020-02-0{day}"
      expect entry.action == row.action() and entry.note == "row {number}"
      expect entry.fee.units == if row.kind == :split { 0 } else { row.fee }
      expect entry.lot_name == if row.kind == :buy { "lot {number}" } else { "" }
      expect ["ACME", "BOLT, INC.", "ÜNÏ"][row.company]
        == unicode.upper(history.securities[entry.security])
    }
  }
}

test "the lines that are listed are just the bad ones" (drawn: [(Written, Flaw?)], seed: u32) {
  if drawn.is_empty() { return }
  var rows = copy drawn
  for (row, _) in drawn {
    if is_stray(row, rows.filter(other => other.1 is none).map(other => other.0)) {
      rows.push((Written { ..row, kind: :buy }, none))
    }
  }

  (text, lines) = file_of(rows, seed)
  var bad_lines = List<Text>()
  for number, (row, flaw) in rows {
    is_repeated = rows[..number].any(other => other.1 is none and is_repeat(row, other.0))
    if flaw is not none or is_repeated { bad_lines.push("{lines[number]}") }
  }

  expect problems_in(text).lines().map(line => Text(line.cut(':').0)) == bad_lines
}

test "a split is listed just when no line buys its security" (drawn: [Written], seed: u32) {
  // In a long file, every company is bought.
  rows = drawn.first_items(8)
  if rows.is_empty() { return }
  (text, lines) = file_of(rows.map(row => (row, none)), seed)
  var expected = List<Text>()
  for number, row in rows {
    name = ["ACME", "BOLT, INC.", "ÜNÏ"][row.company]
    if is_stray(row, rows) {
      expected.push("{lines[number]}: this splits \"{name}\", which no line buys")
    } else if rows[..number].find_where(other => is_repeat(row, other)) is some(first) {
      expected.push("{lines[number]}: this repeats the split on line {lines[first]}")
    }
  }

  expect unicode.upper(problems_in(text)) == unicode.upper(expected.join("\n"))
}

type Small = Int where 1 <= it <= 4

// The figures are small, so that ratios are often equal.
test "a split is listed just when an earlier line has it too" (
  splits: [(Day, Company, Small, Small)],
  seed: u32,
) {
  rows = with_purchases(splits.map(((day, company, count, cents)) => {
    Written { kind: :split, day, company, count, cents, fee: 1 }
  }))

  if rows.is_empty() { return }
  (text, lines) = file_of(rows.map(row => (row, none)), seed)
  var expected = List<Text>()
  for number, row in rows {
    if rows[..number].find_where(other => is_repeat(row, other)) is some(first) {
      expected.push("{lines[number]}: this repeats the split on line {lines[first]}")
    }
  }

  expect problems_in(text) == expected.join("\n")
}

// These are typed by hand, so their quotes aren't escaped. Two may pair up and make valid CSV.
const typed_notes: [Str; 5] = ["", "a note", `"`, `"as above`, `of 9 May"`]

test "a typed history is opened with all of its rows, or not at all" (drawn: [Written], seed: u32) {
  rows = with_purchases(without_repeats(drawn.first_items(4)))
  if rows.is_empty() { return }
  var rng = random.new(seed), columns = copy Column.all[..]
  rng.shuffle(edit columns)
  var text = columns.map(column => column.name).join(",")
  for number, row in rows {
    note = typed_notes[rng.below(typed_notes.size)]
    cells = columns.map(column => {
      if column == :note { Text(note) } else { row.cell(column, number).replace(",", "") }
    })

    text.add("\n{cells.join(",")}")
  }

  history = read(text) catch _ {
    expect text.has('"')
    return
  }

  expect history.entries.size == text.lines().size - 1
}
