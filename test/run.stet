// Types into the built program, PROGRAM, on a terminal of its own, and checks what it draws and
// writes, for the examples and for two very long histories, one of which is run both ways up.
import exec
import file_details
import io
import net
import settings
import tasks
import time
import extra/tui

const example: [u8] = embed "../examples/client.csv"
const merger_example: [u8] = embed "../examples/merger.csv"

// Plays the program's output on `screen`, which is a terminal emulator, until that shows `text`.
fn wait_for(terminal: net.Conn, edit screen: tui.Pane, text: Str) {
  while not screen.frame(0).text().contains(text) {
    output = tasks.limit_waits(60s, () => terminal.next()) catch _ { none }
    _ = screen.push(output else panic("it didn't show {text}, but {screen.frame(0).text()}"))
  }
}

// Turns client.csv into a named pipe, and starts a program that writes the history to it once.
fn pipe_in_place() -> exec.Child {
  io.rename("client.csv", "source.csv")
  file_details.make_pipe("client.csv", 0x180)
  :started(writer) = exec.start("cp source.csv client.csv") else panic("cp didn't start")
  writer
}

// Opens the history, types each group of keys and waits for its text, and returns the paper.
fn paper_after(history: [u8], steps: [(Str, Str)], is_piped: Bool = false) -> Text {
  program = settings.program("PROGRAM") else panic("PROGRAM isn't set")
  options = exec.Start {
    input: :terminal,
    output: :terminal,
    rows: 24,
    columns: 80,
    input_permit: exec.any_input(),
  }

  io.save("client.csv", history)
  writer: exec.Child? = if is_piped { pipe_in_place() } else { none }
  :started(child) = exec.start("{program} client.csv", options) else panic("it didn't start")
  terminal = Exec.stream(child, :input) else panic("it has no terminal")
  var screen = tui.Pane.new(80, 24, 0)
  wait_for(terminal, edit screen, "entry 1 of")
  for (keys, text) in steps {
    terminal.add(keys.bytes)
    wait_for(terminal, edit screen, text)
  }

  terminal.add("q".bytes)

  // Read to the end, since it can't end while the terminal's buffer is full.
  while tasks.limit_waits(10s, () => terminal.next()) is not none {}
  if not exec.wait_for_end(child) is :exited(0) { panic("it didn't end cleanly") }
  if writer is some(cp) { _ = exec.wait_for_end(cp) }
  io.read_text("working-paper.txt")
}

// Checks how many rows the sales that were last saved have, and what their gains add up to.
fn require_sales(row_count: Int, cents: Int) {
  text = io.read_text("sales.csv")
  gains = text.lines()[1..].map(row => {
    (row.cut_last(',').1 else "").replace(".", "").to_int() else panic("{row} has no gain")
  })

  if (gains.size, gains.sum()) != (row_count, cents) {
    panic("the sales have {gains.size} rows, and their gains are {gains.sum()} cents")
  }
}

fn require_row(paper: Str, row: Str) {
  if not paper.lines().any(line => line.words().list().join(" ") == row) {
    panic("the paper has no row {row}")
  }
}

// 20,000 entries in 100 securities. Each has 150 purchases for 100.01 and a split, and then 49
// sales for 400.00 that leave nothing. So every method has to end with the same gain.
fn long_history(is_newest_first: Bool) -> Text {
  var rows = List<Text>()
  for round in 0..200 {
    date = time.Date.from_day_number(7000 + round * 60)
    for security in 0..100 {
      rows.push(match round {
        0..=149 => "{date},buy,S{security},{if round % 2 == 0 { 4 } else { 10 }},100.01,\n"
        150 => "{date},split,S{security},,,7 for 3\n"
        else => "{date},sell,S{security},50,400.00,\n"
      })
    }
  }

  if is_newest_first { rows.reverse() }
  "date,action,security,shares,amount,ratio\n{rows.join("")}"
}

// 20,000 entries again. Each of 100 securities has the same 150 purchases, spins off another and
// then merges into it. That one has 48 sales for 400.00 that leave nothing.
fn long_merged_history() -> Text {
  var text = "date,action,security,shares,amount,ratio,into,percent\n"
  for round in 0..200 {
    date = time.Date.from_day_number(7000 + round * 60)
    for number in 0..100 {
      text.add(match round {
        0..=149 => "{date},buy,S{number},{if round % 2 == 0 { 4 } else { 10 }},100.01,,,\n"
        150 => "{date},spinoff,S{number},,,0.5 for 1,T{number},33.333333\n"
        151 => "{date},merge,S{number},,,1.5 for 1,T{number},\n"
        else => "{date},sell,T{number},43.75,400.00,,,\n"
      })
    }
  }

  text
}

fn check_mergers() {
  short = paper_after(merger_example, [
    ("  ", "→ Carried"),
    ("s2", "Wrote sales.csv"),
    ("w2", "is already there"),
    ("y", "Wrote working-paper.txt"),
  ])
  require_row(short, "2022 NOVA 2,100.00 1,300.00 1,700.00")
  require_row(short, "Named-lot ACME/bonus 2020-01-10 3 50 2,500.00 1,200.00 1,300.00")
  require_sales(1, 130_000)

  long = paper_after(long_merged_history(), [
    ("\x1b[F", "entry 20000 of 20000"),
    ("s3", "Wrote sales.csv"),
    ("w3", "is already there"),
    ("y", "Wrote working-paper.txt"),
  ])
  paid = "1,500,150.00"
  require_row(long, "All years All securities 419,850.00 419,850.00 419,850.00")
  require_row(long, "Average-cost All securities {paid} 0.00 {paid} {paid} {paid}")
  require_sales(100 * 48 * 150, 41_985_000)
}

// A second read of the pipe would wait for ever.
fn check_pipe() {
  steps = [("s1", "Wrote sales.csv"), ("w1", "is already there"), ("y", "Wrote working-paper.txt")]
  short = paper_after(merger_example, steps, is_piped: true)
  require_row(short, "Oldest-first ACME/first 2019-01-10 2 50 2,500.00 400.00 2,100.00")
  require_sales(1, 210_000)
}

fn main() {
  short = paper_after(example, [
    ("nn", "Sell 450 ACME for 12,595.05"),
    ("f2360.70", "matches to the cent"),
    ("\rwa", "Wrote working-paper.txt"),
  ])
  require_row(short, "2022, All securities Named-lot 2,360.70 exact")
  require_row(short, "Named-lot Total 450 12,595.05 10,239.93 2,355.12")

  for is_newest_first in [false, true] {
    long = paper_after(long_history(is_newest_first), [
      ("\x1b[F", "entry 20000 of 20000"),
      ("s3", "Wrote sales.csv"),
      ("w3", "is already there"),
      ("y", "Wrote working-paper.txt"),
    ])
    require_row(long, "All years All securities 459,850.00 459,850.00 459,850.00")
    require_row(long, "Average-cost All securities 1,500,150.00 0.00 1,500,150.00")
    require_sales(100 * 49 * 150, 45_985_000)
    if long.contains("taken as newest first") != is_newest_first {
      panic("the paper has the wrong direction")
    }
  }

  check_mergers()
  check_pipe()
}
