// A Session runs the view with no terminal.
import ./model { Plan, model_of, sums_text }
import ./samples { acme, case_of, oversale }

const right = "\x1b[C"
const left = "\x1b[D"
const down = "\x1b[B"
const end = "\x1b[F"

fn render(edit session: ui.Session, edit state: App) -> tui.Frame {
  session.render((edit provider) => with ui.View = edit provider { show(edit state) })
}

// Returns the screen after these keys are typed, with each run of spaces as one.
fn screen_after(rows: Str, keys: Str, height: Size = 24) -> Text {
  var state = App.new(case_of(rows)), session = ui.Session.new((80, height))
  session.send_keys(keys)
  render(edit session, edit state)
    .text()
    .lines()
    .map(line => line.words().list().join(" "))
    .join("\n")
}

test "the history shows each sale's gain under the three methods" {
  expect screen_after(acme, "n").contains("2022-02-01 Sell 250 ACME 3,250.00 1,750.00 2,500.00")
}

test "a large loss isn't cut short" {
  screen = screen_after("2020-01-01,buy,A,1,123456789,,,\n2020-01-02,sell,A,1,0,,,", "")
  expect screen.contains("Sell 1 A -123,456,789.00 -123,456,789.00 -123,456,789.00")
}

test "keys step forward, back and from sale to sale" {
  expect screen_after(acme, left).contains("entry 1 of 7")
  expect screen_after(acme, "").contains("Buy 100 ACME for 1,000.00 after a fee of 10.00 (line 2)")
  expect screen_after(acme, "{right} {down}{left}").contains("entry 3 of 7")
  expect screen_after(acme, "nn").contains("entry 6 of 7")
  expect screen_after(acme, "{end}n{right}").contains("entry 7 of 7")
  expect screen_after(acme, "{end}ppp").contains("entry 5 of 7")
}

test "a sale shows the lots that each method uses up, and what's left" {
  expect screen_after(acme, "n").contains("""
    ░ Sold shares cost shares cost shares cost
    first 200 1,000.00 50 250.00 125 625.00
    second 50 750.00 200 3,000.00 125 1,875.00
    █ Still held shares cost shares cost shares cost
    first - 150 750.00 75 375.00
    second 150 2,250.00 - 75 1,125.00
    """)
}

test "the costs are reconciled at each entry" {
  expect screen_after(acme, "nnn").contains("""
    Cost of sales 2,500.00 3,500.00 3,000.00
    + Cost held 1,500.00 500.00 1,000.00
    = Cost paid 4,000.00 4,000.00 4,000.00
    Gain so far 4,000.00 3,000.00 3,500.00
    """)
}

test "the bar hatches the shares that were sold" {
  expect screen_after(acme, "n")
    .contains("░░░░░░░░░░░░░███████ ░░░███████░░░░░░░░░░ ░░░░░░████░░░░░░████")
}

test "a split shows each lot's shares before and after" {
  expect screen_after(acme, "   ").contains("first 100→200 1,000.00 100→200 1,000.00")
}

test "it says when named-lot has no names to go by" {
  expect screen_after(acme, "nn").contains("None named: oldest")
  expect not screen_after(acme, "n").contains("None named")
}

test "a count that doesn't fit beside its cost is shortened, or gets its own row" {
  expect screen_after("2020-01-01,buy,A,1234.567891,98765.43,,,", "")
    .contains("~1,234.56 98,765.43")
  screen = screen_after("2020-01-01,buy,A,1234567.123456,98765432.10,,,", "")
  expect screen.count("1,234,567.123456") == 5 and screen.count("98,765,432.10") == 10
}

test "a purchase scrolls to its new lot, and u and d scroll the rest" {
  rows = List.filled_by(30, at => "2020-01-01,buy,A,1,1,,,lot{at + 1}").join("\n")
  expect screen_after(rows, end).contains("lot30 1")
    and not screen_after(rows, end).contains("lot20 1")
  expect screen_after(rows, "{end}uu").contains("lot20 1")
  expect screen_after(rows, "{end}uudd").contains("lot30 1")
}

test "g shows the gains by year, and goes back to the same entry" {
  expect screen_after(acme, "g").contains("2022 All securities 3,246.67 1,746.67 2,496.67")
  expect screen_after(acme, "ngg").contains("Sell 250 ACME for 5,000.00")
  expect screen_after(acme + oversale, "g").contains("Incomplete")
  expect not screen_after(acme, "g").contains("Incomplete")
}

test "f looks for a figure as it's typed" {
  expect screen_after(acme, "f").contains("Type a figure")
  expect screen_after(acme, "f1746.67").contains("2022, All securities Named-lot 1,746.67 exact")
}

test "? lists the keys, and Escape closes the list" {
  expect screen_after(acme, "").ends_with("? keys q quit")
  expect screen_after(acme, "?").contains("r reload the history")
  expect not screen_after(acme, "?\x1b").contains("r reload the history")
}

test "the screen says if the file wasn't in date order" {
  expect screen_after(acme + "2001-01-01,buy,A,1,1,,,", "").contains("sorted by date")
}

test "the refused entry stays in sight, however many follow it" {
  screen = screen_after(acme + oversale + "2025-01-01,buy,A,1,1,,,\n".repeat(40), end)
  expect screen.contains("Sell 101 ACME stopped")
}

test "no key steps past an oversale" {
  screen = screen_after(acme + oversale, each(end, "nnnnnn", " ".repeat(12), down.repeat(12)))
  expect screen.contains("stops at line 9 entry 8 of 10")
  expect screen.contains("Sell 101 ACME stopped stopped stopped")
  expect screen.contains("The replay stops here. It sells 101 and the holding is 100.")
}

test "no keys or clicks show an entry that wasn't reached" (choices: List<u8>) {
  var state = App.new(case_of(acme + oversale)), session = ui.Session.new((80, 24))
  _ = render(edit session, edit state)
  for choice in choices.first_items(40) {
    events = session.active_events()
    session.send_event(events[choice % events.size])
    _ = render(edit session, edit state)
    expect state.step.position <= 7
  }
}

test "a screen of any size can be drawn" (columns: u8, rows: u8, position: u8) {
  var state = App.new(case_of(acme + oversale))
  var session = ui.Session.new((Int(columns), Int(rows)))
  state.move_to(position % 8)
  session.send_keys(each("", "g", "w", "f12", "?"))
  _ = render(edit session, edit state)
}

test "any entry shows the model's gains and costs, each in its own column" (plan: Plan, at: u8) {
  expected = model_of(plan.first(20))
  position = expected.outcomes.size - 1 - at % expected.outcomes.size
  outcome = expected.outcomes[position]
  screen = screen_after(expected.rows, right.repeat(position))
  expect screen.contains("\n{expected.footer_at(position)}\n")
  expect not outcome.is_sale or screen.contains("{outcome.security} {sums_text(outcome.gains)}")
}

test "g shows the model's totals" (plan: Plan) {
  expected = model_of(plan.first(20))
  lines = screen_after(expected.rows, "g", height: 80).lines().map(line => Text(line))
  expect lines.filter(
    line => line.contains(".")
      and not line.contains("client.csv")
      and not line.starts_with("Incomplete")
  ) == expected.gains_by_year("01-01")
}
