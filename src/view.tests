// A Session runs the view with no terminal.
import random
import unicode
import ./app { Notice }
import ./case_file { CaseFile }
import ./model { Plan, model_of, sums_text }
import ./printed { squeezed }
import ./samples {
  acme, case_of, early_spinoff, full_heading, heading, merged, newest_first, oversale, renamed,
  spun_off, the_purchase, the_sale,
}

const right = "\x1b[C"
const left = "\x1b[D"
const down = "\x1b[B"
const end = "\x1b[F"

fn render(edit session: ui.Session, edit state: App) -> tui.Frame {
  session.render((edit provider) => with ui.View = edit provider { show(edit state) })
}

// Returns the screen after these keys are typed, with each run of spaces as one.
fn screen_after(history: Str, keys: Str, height: Size = 24) -> Text {
  var state = App.new(case_of(history)), session = ui.Session.new((80, height))
  session.send_keys(keys)
  squeezed(render(edit session, edit state).text())
}

test "the history shows each sale's gain under the three methods" {
  expect screen_after(acme, "n").contains("2022-02-01 Sell 250 ACME 3,250.00 1,750.00 2,500.00")
}

test "a Turkish name in capitals is the same security, but a name without its accent isn't" {
  (name, capitals, expected) = each(
    ("Şişe", "ŞİŞE", "Sell 100 Şişe 1,600.00 1,600.00 850.00"),
    ("Yapı", "YAPI", "Sell 100 Yapı 1,600.00 1,600.00 850.00"),
    ("Nestlé", "NESTLE", "Sell 100 NESTLE 100.00 100.00 100.00"),
  )
  history = heading + """
    2019-01-10,buy,{name},100,1000.00,,,
    2020-01-10,buy,{capitals},100,2500.00,,,
    2022-03-01,sell,{capitals},100,2600.00,,,
    """
  expect screen_after(history, "").contains(expected)
}

test "a sale can name a Turkish lot in capitals" {
  history = heading + """
    2019-01-10,buy,ACME,100,1000.00,,,ilk
    2020-01-10,buy,ACME,100,2500.00,,,ikinci
    2022-03-01,sell,ACME,100,2600.00,,,İKİNCİ
    """
  expect screen_after(history, "").contains("Sell 100 ACME 1,600.00 100.00 850.00")
}

test "a large loss isn't cut short" {
  screen = screen_after("{heading}2020-01-01,buy,A,1,123456789,,,\n2020-01-02,sell,A,1,0,,,", "")
  expect screen.contains("Sell 1 A -123,456,789.00 -123,456,789.00 -123,456,789.00")
}

test "keys step forward, back and from sale to sale" {
  expect screen_after(acme, left).contains("entry 1 of 7")
  expect screen_after(acme, "").contains("Buy 100 ACME for 1,000.00 after a fee of 10.00 (line 2)")
  expect screen_after(acme, "{right} {down}{left}").contains("entry 3 of 7")
  expect screen_after(acme, "nn").contains("entry 6 of 7")
  expect screen_after(acme, "{end}n{right}").contains("entry 7 of 7")
  expect screen_after(acme, "{end}ppp").contains("entry 5 of 7")
}

test "a sale shows the lots that each method uses up, and what's left" {
  expect screen_after(acme, "n").contains("""
    ░ Sold shares cost shares cost shares cost
    first 200 1,000.00 50 250.00 125 625.00
    second 50 750.00 200 3,000.00 125 1,875.00
    █ Still held shares cost shares cost shares cost
    first - 150 750.00 75 375.00
    second 150 2,250.00 - 75 1,125.00
    """)
}

test "the costs are reconciled at each entry" {
  expect screen_after(acme, "nnn").contains("""
    Cost of sales 2,500.00 3,500.00 3,000.00
    + Cost held 1,500.00 500.00 1,000.00
    = Cost paid 4,000.00 4,000.00 4,000.00
    Gain so far 4,000.00 3,000.00 3,500.00
    """)
}

test "the bar hatches the shares that were sold" {
  expect screen_after(acme, "n")
    .contains("░░░░░░░░░░░░░███████ ░░░███████░░░░░░░░░░ ░░░░░░████░░░░░░████")
}

test "a split shows each lot's shares before and after" {
  expect screen_after(acme, "   ").contains("first 100→200 1,000.00 100→200 1,000.00")
  expect screen_after("{acme}2024-01-01,split,ACME,,,,3 for 1,", end).contains("""
    first - 100→300 500.00 50→150 250.00
    second 100→300 1,500.00 - 50→150 750.00
    """)
}

test "it says at a split if no shares were held" {
  history = "{the_purchase}2012-06-01,split,ACME,,,,2 for 1,\n{the_sale}"
  expect screen_after(history, "").contains("No shares were held")
  expect not screen_after(history, right).contains("No shares were held")
}

test "a spin-off shows what each lot carried under each method, and what's left" {
  screen = screen_after(spun_off, "   ")
  expect screen.contains("""
    → Carried shares cost shares cost shares cost
    ACME/a - 50 200.00 25 100.00
    ACME/b 50 600.00 - 25 300.00
    █ Still held shares cost shares cost shares cost
    a - 100 800.00 50 400.00
    b 100 2,400.00 - 50 1,200.00
    """)
  expect screen.contains("""
    Cost of sales 1,000.00 3,000.00 2,000.00
    + Cost held 2,400.00 800.00 1,600.00
    + Carried out 600.00 200.00 400.00
    = Cost paid 4,000.00 4,000.00 4,000.00
    """)
}

test "a sale after a merge shows the carried lots in their places, and what was carried in" {
  screen = screen_after(merged, "n", height: 30)
  expect screen.contains("""
    ░ Sold shares cost shares cost shares cost
    ACME/a 50 1,000.00 - 25 500.00
    2019-07-01 50 2,500.00 100 5,000.00 50 2,500.00
    ACME/b - - 25 1,500.00
    """)
  expect screen.contains("""
    + Cost held 5,500.00 4,000.00 4,500.00
    - Carried in 4,000.00 4,000.00 4,000.00
    = Cost paid 5,000.00 5,000.00 5,000.00
    """)
}

test "a carried lot that's named after its date fits on one row" {
  history = full_heading + """
    2019-01-10,buy,GOOGL,1,5,,,,,
    2020-01-10,merge,GOOGL,,,,2:1,,B,
    2021-01-10,sell,B,2,9,,,,,
    """
  expect screen_after(history, each(" ", "n")).contains("\nGOOGL/2019-01-10 2 5.00 2 5.00 2 5.00\n")
}

test "it says at a merge or a spin-off if no shares were held" {
  expect screen_after(early_spinoff, "").contains("No shares were held, so this spin-off changed")
  expect screen_after("{renamed}2023-01-01,merge,ACME,,,,1:1,,NOVA,", end)
    .contains("No shares were held, so this merge changed nothing")
  expect not screen_after(renamed, "  ").contains("changed nothing")
}

test "it says when named-lot has no names to go by" {
  expect screen_after(acme, "nn").contains("None named: oldest")
  expect not screen_after(acme, "n").contains("None named")
}

test "a count that doesn't fit beside its cost is shortened, or gets its own row" {
  expect screen_after("{heading}2020-01-01,buy,A,1234.567891,98765.43,,,", "")
    .contains("~1,234.56 98,765.43")
  screen = screen_after("{heading}2020-01-01,buy,A,1234567.123456,98765432.10,,,", "")
  expect screen.count("1,234,567.123456") == 5 and screen.count("98,765,432.10") == 10
}

test "at a split, neither count is broken across rows" {
  (before, ratio, after) =
    each(("1,234.5678", "10 for 1", "12,345.678"), ("123.456789", "2 for 1", "246.913578"))
  history =
    "{heading}2019-01-10,buy,ACME,\"{before}\",12000.00,,,\n2020-06-01,split,ACME,,,,{ratio},"
  lots = screen_after(history, end).cut_text("█ Held").1 else panic("no lots")
  expect lots.count(before) == 3 and lots.count(after) == 3
}

test "a large gain doesn't break a count in the list" {
  history = "{heading}2019-01-10,buy,ACME,1234567.123456,1,,,\n2020-06-01,sell,ACME,1,2000000001,,,"
  expect screen_after(history, end).contains("~1,234,567.12")
}

// The count in full, and cut to two places if it has more.
fn forms_of(whole: Str, fraction: Str) -> List<Text> {
  if fraction.is_empty() { return [whole.with_commas()] }
  var forms: List<Text> = ["{whole.with_commas()}.{fraction}"]
  if fraction.size > 2 { forms.push("~{whole.with_commas()}.{fraction[..2]}") }
  forms
}

// The numbers that have a 7, an 8 or a 9, without any punctuation after them.
fn counts_in(screen: Str) -> List<Text> {
  unicode
    .split_where(screen, char => char is not '0'..='9' | ',' | '.' | '~')
    .filter(word => word.bytes.any(byte => byte is '7'..='9'))
    .map(word => Text(word.trim_suffix(".").trim_suffix(",")))
}

// Only the counts have the digits 7 to 9, so any piece of one can be told from the other figures.
test "a count under a billion is whole on one row, or is cut to two places and marked" (seed: u32) {
  var rng = random.new(seed)
  (tens, places) = (rng.below(3), [0, 3, 5, 6, 6][rng.below(5)])
  point = 1 + rng.below(9 - tens)
  digits = List.filled_by(point + max(places, tens), _ => "{7 + rng.below(3)}").join("")
  before = forms_of(digits[..point], digits[point..])
  after = forms_of(digits[..point + tens], digits[point + tens..])
  (name, zeros) = ("W".repeat(1 + rng.below(70)), "0".repeat(rng.below(17)))
  history = full_heading + """
    2020-01-01,buy,A,{before[0].replace(",", "")},1{zeros},,,,,
    2020-01-02,merge,A,,,,1 for 1,,{name},
    2020-01-03,split,{name},,,,1{"0".repeat(tens)} for 1,,,
    2020-01-04,sell,{name},{after[0].replace(",", "")},2{zeros},,,,,
    2020-01-05,sell,{name},{after[0].replace(",", "")},1,,,,,
    """

  var state = App.new(case_of(history))
  var session = ui.Session.new(each((80, 24), (80 + rng.below(61), 30)))
  var seen = Set<Text>()
  for keys in ["", " ", " ", " ", " ", "f-1{"0".repeat(rng.below(17))}"] {
    session.send_keys(keys)
    screen = render(edit session, edit state).text()
    in_front = if state.dialog is none { screen } else { inside_dialog(screen) }
    for count in counts_in(in_front) {
      expect (before + after).has(count)
      seen.add(count)
    }
  }

  expect seen.has(before[0]) and seen.has(after[0])
}

test "a purchase scrolls to its new lot, and u and d scroll the rest" {
  history = heading + List.filled_by(30, at => "2020-01-01,buy,A,1,1,,,lot{at + 1}").join("\n")
  expect screen_after(history, end).contains("lot30 1")
    and not screen_after(history, end).contains("lot20 1")
  expect screen_after(history, "{end}uu").contains("lot20 1")
  expect screen_after(history, "{end}uudd").contains("lot30 1")
}

type Scrolling = keys | wheel

// Scrolls the lots until nothing moves, and returns what's under the bars of shares at each step.
fn scroll_through(
  edit session: ui.Session,
  edit state: App,
  how: Scrolling,
  is_down: Bool,
) -> List<Text> {
  var seen = List<Text>()
  loop {
    screen = render(edit session, edit state).text()
    (above, some(below)) = screen.cut_text("\nShares ") else panic("there are no lots in {screen}")
    if seen.last() == some(below) { return seen }
    seen.push(below)
    act: tui.MouseAction = if is_down { :scroll_down } else { :scroll_up }
    session.send_event(match how {
      :keys => :key(:char(if is_down { 'd' } else { 'u' }), :plain)
      :wheel => :mouse(tui.MouseEvent { act, column: 5, row: above.count("\n") + 2, mods: :plain })
    })
  }
}

test "on a crowded screen, scrolling either way shows every lot" {
  name = each("NOVA", "Vanguard Total Stock Market Index Fund", "Fund ".repeat(40))
  var text = """
    date,action,security,shares,amount,ratio,into,percent,note
    2021-04-10,sell,{name},800,6000,,,,"Per the broker's statement of March, confirmed by the client by telephone on 4 April"
    2020-03-10,spinoff,{name},,,1 for 2,BOLT,20,
    2020-02-10,merge,ACME,,,1 for 1,{name},,
    """
  for month in reverse 1..=7 { text.add("\n2019-0{month}-10,buy,ACME,100,1000,,,,") }
  var state = App.new(case_of(text))
  var session = ui.Session.new((80, 24))
  session.send_keys(end)
  how = each(Scrolling.all)
  for is_down in [true, false] {
    seen = scroll_through(edit session, edit state, how, is_down).join("\n")
    for month in 1..=7 { expect seen.contains("ACME/2019-0{month}-10") }
  }
}

test "a name that crowds out the list leaves the stop in sight, and the keys still step" {
  name = "Fund ".repeat(300)
  history = "{heading}2020-01-01,buy,{name},1,1,,,\n2020-01-02,sell,{name},2,1,,,"
  screen = screen_after(history, down)
  expect screen.contains("The replay stops here.") and not screen.contains("Date Entry")
  expect screen_after(history, "{end}\x1b[A").contains("entry 1 of 2")
}

// All that can take rows from the lots, or give a lot more of them.
data Crowd {
  name_size: u8,
  lot_name_size: u8,
  last_entry: u8,
  has_huge_sums: Bool,
  has_long_counts: Bool,
  has_notes: Bool,
  is_newest_first: Bool,
}

fn Crowd.case(self) -> CaseFile {
  (name, lot) = ("N{"ame ".repeat(@name_size)}", "x".repeat(@lot_name_size % 60))
  shares = if @has_long_counts { "1234567.123456" } else { "100" }
  amount = if @has_huge_sums { "9000000000000000" } else { "1000" }
  var rows = List.filled_by(7, at => "2019-0{at + 1}-10,buy,ACME,{shares},{amount},,,L{at}{lot},,")
  rows.extend([
    "2020-02-10,merge,ACME,,,,1 for 1,,{name},",
    "2020-03-10,spinoff,{name},,,,1 for 2,,BOLT,20",
    [
      "2021-04-10,buy,{name},1,1,,,,,",
      "2021-04-10,split,{name},,,,{1 + @last_entry % 2} for 1,,,",
      "2021-04-10,sell,{name},150,1,,,,,",
      "2021-04-10,sell,{name},150,1,,,{name},,",
      "2021-04-10,spinoff,{name},,,,1 for 2,,Other {name},20",
    ][@last_entry % 5],
  ])
  if @is_newest_first { rows.reverse() }
  note = if @has_notes { "word ".repeat(40) } else { "" }
  text = "{full_heading.trim()},note\n{rows.map(row => "{row},{note}\n").join("")}"
  case_of(text)
}

// The rows under the bars of shares, without the scrollbar, the rule or blank ones.
fn rows_under_bars(below: Str) -> List<Text> {
  below.lines()[1..]
    .map(line => squeezed(line.replace("┃", "").replace("─", "")))
    .filter(line => not line.is_empty())
}

// A lot's figures can take three rows, so any three have to be seen together.
test "scrolling either way shows all that a tall screen does of the lots" (
  crowd: Crowd,
  more_columns: u8,
  more_rows: u8,
  how: Scrolling,
  has_saved: Bool,
) {
  set_time_limit(120s)
  var state = App.new(crowd.case())
  state.move_to(9)
  (columns, rows) = each((80, 24), (80 + more_columns % 40, 24 + more_rows % 12))
  var tall = ui.Session.new((columns, 300))
  whole = rows_under_bars(scroll_through(edit tall, edit state, :keys, is_down: true)[0])
  foot_at = whole.find_where(row => row.starts_with("Cost of sales")) else panic("no foot")
  (lots, foot) = (whole[..foot_at], whole[foot_at..whole.size - 1].join("\n"))
  expect lots.any(row => row.contains("L6"))

  if has_saved {
    state.notice = Notice { text: "Wrote it", warning: "Check it" }
  }

  var session = ui.Session.new((columns, rows))
  expect render(edit session, edit state).text().contains("Wrote it\nCheck it") == has_saved
  _ = scroll_through(edit session, edit state, how, is_down: false)
  for is_down in [true, false] {
    seen = scroll_through(edit session, edit state, how, is_down)
      .map(below => rows_under_bars(below).join("\n"))
    expect seen.all(screen => screen.contains(foot))
    for at in 3..=lots.size {
      expect seen.any(screen => screen.contains(lots[at - 3..at].join("\n")))
    }
  }
}

test "g shows the gains by year, and goes back to the same entry" {
  expect screen_after(acme, "g").contains("2022 All securities 3,246.67 1,746.67 2,496.67")
  expect screen_after(acme, "ngg").contains("Sell 250 ACME for 5,000.00")
  expect screen_after(acme + oversale, "g").contains("Incomplete")
  expect not screen_after(acme, "g").contains("Incomplete")
}

test "a sale of every share leaves nothing held, and Escape comes back to it from the gains" {
  history = "{heading}2019-01-10,buy,ACME,100,1000.00,,,\n2022-03-01,sell,ACME,100,2000.00,,,"
  screen = screen_after(history, "n")
  expect screen.contains("""
    ░ Sold shares cost shares cost shares cost
    2019-01-10 100 1,000.00 100 1,000.00 100 1,000.00
    Nothing held
    """)
  expect screen.contains("entry 2 of 2") and screen_after(history, "ng\x1b") == screen
}

test "f looks for a figure as it's typed" {
  expect screen_after(acme, "f").contains("Type a figure")
  expect screen_after(acme, "f1746.67").contains("2022, All securities Named-lot 1,746.67 exact")
}

test "? lists the keys, and Escape closes the list" {
  expect screen_after(acme, "").ends_with("? keys q quit")
  expect screen_after(acme, "?").contains("r reload the history")
  expect not screen_after(acme, "?\x1b").contains("r reload the history")
}

test "s is among the keys, and asks for a method on either screen" {
  start = each("", "g")
  expect screen_after(acme, start).contains("w paper s CSV ? keys q quit")
  expect screen_after(acme, "{start}?").contains("s save the sales for a spreadsheet")
  expect screen_after(acme, "{start}s").contains("a All three")
}

test "a notice stays until the next key, which still does its job" (seconds: u16) {
  var state = App.new(case_of(acme)), session = ui.Session.new((80, 24))
  state.notice = Notice { text: "Done" }
  _ = render(edit session, edit state)
  session.advance(1s * seconds)
  expect render(edit session, edit state).text().trim().ends_with("\nDone")

  session.send_keys(each(right, down, " "))
  screen = render(edit session, edit state).text()
  expect screen.contains("entry 2 of 7") and screen.trim().ends_with("q quit")
}

test "the screen says if the file wasn't in date order" {
  expect screen_after(acme + "2001-01-01,buy,A,1,1,,,", "").contains("sorted by date")
}

test "the screen says if the file was taken as newest first" {
  history =
    heading + each("", "2024-01-10,sell,ACME,101,1,,,\n") + newest_first.trim_prefix(heading)
  expect screen_after(history, each("", end, "g")).contains("taken as newest first")
  expect not screen_after(acme + each("", "2001-01-01,buy,A,1,1,,,"), "").contains("newest first")
}

test "the refused entry stays in sight, however many follow it" {
  screen = screen_after(acme + oversale + "2025-01-01,buy,A,1,1,,,\n".repeat(40), end)
  expect screen.contains("Sell 101 ACME stopped")
}

test "no key steps past an oversale" {
  screen = screen_after(acme + oversale, each(end, "nnnnnn", " ".repeat(12), down.repeat(12)))
  expect screen.contains("stops at line 9 entry 8 of 10")
  expect screen.contains("Sell 101 ACME stopped stopped stopped")
  expect screen.contains("The replay stops here. It sells 101 and the holding is 100.")
}

test "a split that leaves too many shares to count stops the replay" {
  history = heading + """
    2019-01-10,buy,ACME,"5,000,000,000,000",1000.00,,,
    2020-06-01,split,ACME,,,,2 for 1,
    """
  screen = screen_after(history, end)
  expect screen.contains("stops at line 3")
  expect screen.contains("The replay stops here. It would leave more shares than can be counted.")
}

test "no keys or clicks show an entry that wasn't reached" (choices: List<u8>) {
  var state = App.new(case_of(acme + oversale)), session = ui.Session.new((80, 24))
  _ = render(edit session, edit state)
  for choice in choices.first_items(40) {
    events = session.active_events()
    session.send_event(events[choice % events.size])
    _ = render(edit session, edit state)
    expect state.step.position <= 7
  }
}

test "a screen of any size can be drawn" (columns: u8, rows: u8, position: u8) {
  var state = App.new(case_of(acme + oversale))
  var session = ui.Session.new((Int(columns), Int(rows)))
  state.move_to(position % 8)
  session.send_keys(each("", "g", "w", "s", "f12", "?"))
  _ = render(edit session, edit state)
}

test "any entry shows the model's gains and costs, each in its own column" (plan: Plan, at: u8) {
  expected = model_of(plan.first(20))
  position = expected.outcomes.size - 1 - at % expected.outcomes.size
  outcome = expected.outcomes[position]
  screen = screen_after(expected.history, right.repeat(position))
  expect screen.contains("\n{expected.footer_at(position)}\n")
  expect not outcome.is_sale or screen.contains("{outcome.security} {sums_text(outcome.gains)}")
}

test "the screen warns at just the entries that changed nothing" (plan: Plan) {
  expected = model_of(plan.first(12))
  var state = App.new(case_of(expected.history)), session = ui.Session.new((80, 24))
  for outcome in expected.outcomes {
    screen = render(edit session, edit state).text()
    if outcome.warning() is some(warning) {
      expect screen.contains(warning)
    } else {
      expect not screen.contains("changed nothing")
    }

    session.send_keys(right)
  }
}

test "g shows the model's totals" (plan: Plan) {
  expected = model_of(plan.first(20))
  screen = screen_after(expected.history, "g", height: 80)
  below_rule = screen.cut_text("─\n").1 else panic("no rule")
  rows = below_rule.cut_text("g replay").0.lines().filter(line => not line.is_empty())
  expect rows.join("\n") == expected.gains_by_year("01-01").join("\n")
}

const funds = heading + """
  2019-03-04,buy,Vanguard Total Stock Market Index Admiral,1000,100000.00,10.00,,Inherited from Aunt Mary
  2019-03-04,buy,Vanguard Total Stock Market Index Investor,1000,30000.00,,,
  2020-06-01,buy,Vanguard Total Stock Market Index Admiral,1000,150000.00,,,
  2021-01-15,split,Vanguard Total Stock Market Index Admiral,,,,2 for 1,
  2022-02-01,sell,Vanguard Total Stock Market Index Admiral,2500,300000.00,4.95,,
  2022-05-01,sell,Vanguard Total Stock Market Index Investor,100,4000.00,,,

  """

test "the list and the heading tell two long names apart, and keep the figures after them" {
  expect screen_after(funds, "").contains("Buy 1,000 Vanguard Total\nStock Market Index Investor")
  expect screen_after(funds, "   ").contains("Market Index Admiral 2 for 1")
  expect squeezed(screen_after(funds, "n").replace("─", "").replace("\n", " ")).contains(
    "Sell 2,500 Vanguard Total Stock Market Index Admiral for 299,995.05 after a fee of 4.95 (line 6)"
  )
}

test "g gives a long name in full" {
  expect screen_after(funds, "g").contains("""
    2022 Vanguard Total 162,485.05 162,485.05 143,738.80
    Stock Market Index
    Admiral
    2022 Vanguard Total 1,000.00 1,000.00 1,000.00
    Stock Market Index
    Investor
    """)
}

// The lines between the sides of the dialog.
fn inside_dialog(screen: Str) -> Text {
  screen.lines().filter_map(line => line.split_text("│").get(1)?.trim()).join("\n")
}

fn dialog_after(history: Str, keys: Str) -> Text { inside_dialog(screen_after(history, keys)) }

test "f gives a long name in full, with its gain and how far off that is" {
  expect dialog_after(funds, "f200000").contains("""
    Sales Method Gain Off by
    2022, All securities Oldest-first, 163,485.05 -36,514.95
    Named-lot
    All years, All securities Oldest-first, 163,485.05 -36,514.95
    Named-lot
    2022, Vanguard Total Stock Market Oldest-first, 162,485.05 -37,514.95
    Index Admiral Named-lot
    All years, Vanguard Total Stock Oldest-first, 162,485.05 -37,514.95
    Market Index Admiral Named-lot
    2022-02-01 Sell 2,500 Vanguard Oldest-first, 162,485.05 -37,514.95
    Total Stock Market Index Admiral Named-lot
    """)
}

test "Page Down reaches the last of many matches" {
  sales = List.filled_by(12, at => "{2011 + at}-03-01,sell,A,10,600,,,\n").join("")
  seen =
    dialog_after("{heading}2010-01-01,buy,A,200,2000,,,\n{sales}", "f500" + "\x1b[6~".repeat(3))
  expect seen.contains("2022-03-01 Sell 10 A Any 500.00 exact")
}

test "no name of up to 100 columns hides a figure" {
  name = each("W".repeat(100), "Fund ".repeat(20), "株".repeat(50), "W".repeat(18))
  history = heading + """
    2020-01-01,buy,{name},1,1000000,,,{name}
    2020-01-02,sell,{name},1,3345678.91,1,,
    """
  gains = "2,345,677.91 2,345,677.91 2,345,677.91"
  expect screen_after(history, "n").count(gains) == 2
  expect screen_after(history, "g").count(gains) == 4

  // A dialog that's taller than the screen scrolls.
  seen = dialog_after(history, "f1") + dialog_after(history, "f1\x1b[6~")
  expect seen.count("Any 2,345,677.91 2,345,676.91") >= 5 and seen.contains("2020-01-02 Sell 1")
}

test "a long note gets two rows, and leaves room for the lots" {
  text = "date,action,security,shares,amount,note\n2020-01-01,buy,A,1,7,{"word ".repeat(500)}"
  var state = App.new(case_of(text))
  var session = ui.Session.new((80, 24))
  screen = render(edit session, edit state).text()
  expect screen.lines().count(line => line.starts_with("  word word")) == 2
  expect screen.contains("…") and screen.contains("█ Held") and screen.contains("Gain so far")
}
