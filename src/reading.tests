import csv
import random
import unicode
import ./book { Ratio }
import ./rows { Column }
import ./sample_files {
  Flaw, Written, file_of, is_repeat, is_stray, with_purchases, without_repeats,
}
import ./samples { full_heading, heading, problems_in, the_purchases }

test "a file from a spreadsheet is read, whatever its case, spaces and order of columns" {
  history = read(
    "\u{feff}Security, Date ,Action,Amount,Shares,Note\r\n"
      + "Acme,2020-01-02,BUY,\"1,000.50\",10,\"two\nlines\x1b\"\r\n,,,,,\r\n"
      + " ACME ,2020-01-03,Sell,7,1,\r\n"
  )
  expect history.securities == ["Acme"]
  expect history.entries.map(entry => (entry.line, entry.security)) == [(2, 0), (5, 0)]
  expect history.entries[0].note == "two lines\u{fffd}"
}

// A purchase on each of those days, and each of another security.
fn rows_dated(days: [Int]) -> Text {
  List.filled_by(days.size, at => "2020-01-0{days[at]},buy,S{at},1,1,,,\n").join("")
}

test "entries go in date order, and those of one day stay as they were" {
  history = read(heading + rows_dated([3, 3, 1, 2]))
  expect history.entries.map(entry => entry.line) == [4, 5, 2, 3] and history.was_reordered
}

test "it's how often the date falls that counts, and not how far, or in which security" {
  expect read(heading + rows_dated([3, 3, 1])).entries.map(entry => entry.line) == [4, 3, 2]
  expect read(heading + rows_dated([3, 2, 1, 9])).is_newest_first
  expect not read(heading + rows_dated([7, 8, 9, 1])).is_newest_first
}

test "a file of a single day is read from the top" {
  history = read(heading + rows_dated([1, 1, 1]))
  expect history.entries.map(entry => entry.line) == [2, 3, 4] and not history.is_newest_first
}

test "a merge and a spin-off are read, and `into` is a name like any other" {
  history = read("""
    {the_purchases}2021-06-01,SpinOff,ACME,,,,0.5 for 1,,Bolt\u{200b},12.345678
    2021-06-02,Merge,BOLT,,,,1 for 4,,acme,
    """)
  half = Ratio { new: 5, former: 10, places: 1 }
  expect history.securities == ["ACME", "Bolt"]
  expect history.entries[2..].map(entry => (entry.security, entry.action)) == [
    (0, :carry(Carry { into: 1, ratio: half, kind: :spinoff(12.345678) })),
    (1, :carry(Carry { into: 0, ratio: Ratio { new: 1, former: 4 }, kind: :merge })),
  ]
}

test "no kind of bad line hides another, and they're listed in the file's order" {
  expect problems_in(
    heading + """
      2021-02-09,buy,A,1,1,,,x
      2021-02-03,buy,A,1,1
      2021-02-03,buy,A,1,1,000.00,,,
      2021-02-03,buy,A,1,1,,,"y
      soon,buy,A,1,1,,,
      2021-02-04,buy,A,1,1,,,X
      2021-02-05,buy,A,1,1,,,x
      2021-02-06,buy,A,1,90000000000000000,,,
      2021-02-07,buy,A,1,90000000000000000,,,
      Total
      """
  ) == """
    2: this security already has a lot "x"
    3: this row has 5 cells, but the heading has 8
    4: this row has 9 cells, but the heading has 8
    5: {csv.ErrorKind.unclosed_quote.message()}
    6: date is "soon", but should be a date such as 2024-03-31
    8: this security already has a lot "x"
    10: {too_much_money}
    11: this row has 1 cell, but the heading has 8
    """
}

test "a merge with two things wrong is listed once" {
  rows = "2021-06-01,merge,ACME,,,,1:1,,NOVA,\n".repeat(2) + "2021-01-01,buy,NOVA,1,1,,,ACME/a,,\n"
  expect problems_in("{full_heading}{rows}2019-01-10,buy,ACME,1,1,,,a,,")
    == `3: this would give "NOVA" a second lot "ACME/a"`
}

test "a blank row is ignored, wherever it is and however many cells it has" {
  expect problems_in(",,\n{heading} \n,\n2021-02-03,buy,A,1,1,,,") == ""
  expect problems_in("\n,,\ndate") == `3: there's no column "action"`
}

test "a file that's wrong as a whole is refused" {
  expect problems_in("") == `1: there's no column "date"`
  expect problems_in(heading) == "1: there are no entries under the heading"
  expect problems_in("Date,{heading}") == `1: there's more than one column "date"`
  expect problems_in("date,commission\n").starts_with(`1: there's a column "commission"`)
  expect problems_in("{heading}2021-02-03,buy,A,1,1,000.00,,,\n").starts_with("2: ")
  expect problems_in(heading + "2021-02-03,buy,A,1,1,,,x\n2021-02-04,buy,A,1,1,,,X")
    == `3: this security already has a lot "X"`
  expect problems_in(heading + "2021-02-03,buy,A,1,90000000000000000,,,\n".repeat(2))
    == "3: {too_much_money}"
}

test "every row becomes one entry, with its own figures" (drawn: [Written], seed: u32) {
  rows = with_purchases(without_repeats(drawn))
  if rows.is_empty() { return }
  (text, lines) = file_of(rows.map(row => (row, none)), seed)
  history = read(text)
  expect history.entries.size == rows.size
  expect history.securities.size == Set.of(rows.map(row => row.company)).size
  expect history.was_reordered == not rows.map(row => row.day).is_sorted()

  var trend = 0
  for at in 1..rows.size { trend += (rows[at].day - rows[at - 1].day).sign() }
  expect history.is_newest_first == (trend < 0)

  var position = 0
  for day in 1..=4 {
    for turn in 0..rows.size {
      number = if trend < 0 { rows.size - 1 - turn } else { turn }
      row = rows[number]
      if row.day != day { continue }
      entry = history.entries[position]
      position += 1
      expect entry.line == lines[number] and "{entry.date}" == "2020-02-0{day}"
      expect entry.action == row.action() and entry.note == "row {number}"
      expect entry.fee.units == if row.kind == :split { 0 } else { row.fee }
      expect entry.lot_name == if row.kind == :buy { "lot {number}" } else { "" }
      expect ["ACME", "BOLT, INC.", "ÜNÏ"][row.company]
        == unicode.upper(history.securities[entry.security])
    }
  }
}

test "the lines that are listed are just the bad ones" (drawn: [(Written, Flaw?)], seed: u32) {
  if drawn.is_empty() { return }
  var rows = copy drawn
  for (row, _) in drawn {
    if is_stray(row, rows.filter(other => other.1 is none).map(other => other.0)) {
      rows.push((Written { ..row, kind: :buy }, none))
    }
  }

  (text, lines) = file_of(rows, seed)
  var bad_lines = List<Text>()
  for number, (row, flaw) in rows {
    is_repeated = rows[..number].any(other => other.1 is none and is_repeat(row, other.0))
    if flaw is not none or is_repeated { bad_lines.push("{lines[number]}") }
  }

  expect problems_in(text).lines().map(line => Text(line.cut(':').0)) == bad_lines
}

// These are typed by hand, so their quotes aren't escaped. Two may pair up and make valid CSV.
const typed_notes: [Str; 5] = ["", "a note", `"`, `"as above`, `of 9 May"`]

test "a typed history is opened with all of its rows, or not at all" (drawn: [Written], seed: u32) {
  rows = with_purchases(without_repeats(drawn.first_items(4)))
  if rows.is_empty() { return }
  var rng = random.new(seed), columns = copy Column.all[..]
  rng.shuffle(edit columns)
  var text = columns.map(column => column.name).join(",")
  for number, row in rows {
    note = typed_notes[rng.below(typed_notes.size)]
    cells = columns.map(column => {
      if column == :note { Text(note) } else { row.cell(column, number).replace(",", "") }
    })

    text.add("\n{cells.join(",")}")
  }

  history = read(text) catch _ {
    expect text.has('"')
    return
  }

  expect history.entries.size == text.lines().size - 1
}
