// The working paper: plain text that traces every gain to its purchases.
import unicode { Align }
import ./amounts { Money, Shares, cents_text, money_text, shares_text }
import ./book { Book, Lot, lot_from }
import ./carrying { Carry }
import ./case_file { CaseFile }
import ./history { Entry }
import ./matching { Method }
import ./outlay { Item, Outlay }
import ./replay { Replay, Step }
import ./reported
import ./tally { Tally }
import ./wording

const conventions = """
  A purchase's fee is part of its cost, and a sale's fee comes off its proceeds.
  Oldest-first sells the earliest shares that are still held.
  Named-lot sells the lots that the history names, or the oldest if it names none.
  Average-cost sells the same fraction of every lot that's held.
  Cost is rounded to the nearest cent at each sale, and the rest stays with the lot.
  Shares are counted to six places, as they stood on the day of each entry.
  No wash-sale, same-day or holding-period rule is applied.
  This paper doesn't say which method is lawful. That's for its preparer to decide.

  """

const carry_conventions = """
  A merger or a spin-off isn't a sale. Each method carries its own lots into the other security.
  A carried lot keeps its purchase's date and line, and is called after the security that was bought.
  A spin-off's cost is rounded to the nearest cent for each lot, or once for average-cost.
  Carried cost counts as paid only in the security that was bought.

  """

type Row = List<Text>
type Table { rows: List<Row>, text_columns: Size }

// The first few columns hold words, and the rest hold figures.
fn Table.new(words: [Text], figures: [Text]) -> Table {
  Table { rows: [words + figures], text_columns: words.size }
}

fn Table.text(self) -> Text {
  alignments =
    List.filled_by(@rows[0].size, at => if at < @text_columns { Align.left } else { Align.right })
  lines = unicode.format_table(@rows, alignments).lines().map(line => {
    if line.is_empty() { "\n" } else { "    {line}\n" }
  })

  lines.join("") + "\n"
}

// The gains always compare all three methods. If one is chosen, only that one is traced. The paper
// is passed to `add` in pieces, since average-cost has a row for every lot at every sale.
pub fn write<E>(case: CaseFile, chosen: Method?, figure: Money?, add: fn(Str) fails E) {
  methods = matching.methods_for(chosen)
  securities: List<Size> = List
    .filled_by(case.run.holdings.size, at => Size(at))
    .sorted_by(at => case.run.history.securities[at][..])

  add(front_page(case, chosen))
  if not case.run.idle_entries.is_empty() { add(idle_list(case.run)) }
  add(heading("Gains by tax year") + gains_table(case).text())
  if figure is some(gain) {
    add(heading("The reported figure") + reported.findings(case, gain).text() + "\n")
  }

  add(heading("Cost reconciliation") + reconciliation(case.run, securities, methods).text())
  for security in securities { write_trace(case.run, security, methods, add) }
  add(heading("Conventions") + conventions)
  if not case.run.carried.is_empty() { add(carry_conventions) }
}

fn heading(title: Str) -> Text { "\n{title}\n{"=".repeat(unicode.display_width(title))}\n\n" }

fn front_page(case: CaseFile, chosen: Method?) -> Text {
  run = case.run
  choice = if chosen is some(method) {
    "{method.title}, chosen by the preparer"
  } else {
    "not chosen, so all three are traced"
  }

  var page = """
    WORKING PAPER: WHICH SHARES WERE SOLD

    History:   {case.name}
    SHA-256:   {case.checksum}
    Replayed:  {run.replayed().size} of {run.history.entries.size.with_noun("entry", "entries")}
    Tax year:  starts on {case.year_start} (month and day)
    Method:    {choice}

    """

  if run.history.is_newest_first {
    page.add(
      "\nThe file was taken as newest first, since its date falls more often than it rises.\n"
    )
    page.add(
      "Entries were sorted by date, and those of one day were replayed from the bottom up.\n"
    )
  } else if run.history.was_reordered {
    page.add(
      "\nThe file isn't in date order. Entries of the same day were kept in the file's order.\n"
    )
  }

  if run.stop is some(refusal) {
    entry = run.history.entries[run.last_position()]
    page.add("\nINCOMPLETE. The replay stopped at {wording.description(run.history, entry)}.\n")
    page.add("{wording.reason(entry, refusal)}\n")
    page.add("No figure below counts that entry or any later one, for any security.\n")
  }

  page
}

fn idle_list(run: Replay) -> Text {
  are_splits = run.idle_entries.all((position, _) => not run.carried.has(position))
  var lines = heading("{if are_splits { "Splits" } else { "Entries" }} that changed nothing")
  for position, held in run.idle_entries {
    entry = run.history.entries[position]
    lines.add("{wording.description(run.history, entry)}\n")
    lines.add("    {wording.idle(entry, held)}\n\n")
  }

  lines
}

fn gains_table(case: CaseFile) -> Table {
  var sheet = Table(["Tax year", "Security"], Method.all.map(method => Text(method.title)))
  for total in case.totals {
    gains = Method.all.map(method => money_text(total.gains.under(method)))
    sheet.rows.push([total.period(case.year_start), total.subject(case.run)] + gains)
  }

  sheet
}

// A table has the columns of carried cost only if it covers a merge or a spin-off.
fn items_for(carry_count: Int) -> List<Item> {
  Item.all.filter(item => carry_count > 0 or not item.is_carried)
}

fn titles(items: [Item]) -> List<Text> { items.map(item => Text(item.title)) }

fn outlay_cells(outlay: Outlay, items: [Item]) -> List<Text> {
  items.map(item => cents_text(outlay.cents(item)))
}

fn reconciliation(run: Replay, securities: [Size], methods: [Method]) -> Table {
  items = items_for(run.carried.size)
  var sheet = Table(["Method", "Security"], titles(items))
  for method in methods {
    var all = Outlay {}
    for security in securities {
      book = run.holdings[security].books.under(method)
      all.add(book)
      name = run.history.securities[security]
      sheet.rows.push([method.title, name] + outlay_cells(Outlay.of(book), items))
    }

    sheet.rows.push([method.title, "All securities"] + outlay_cells(all, items))
  }

  sheet
}

const lot_columns: List<Text> = ["Method", "Lot", "Bought", "Line"]

// A table of lots, with a blank row between one method's rows and the next's.
fn table_by_method(columns: [Text], methods: [Method], rows_for: fn(Method) -> List<Row>) -> Table {
  var sheet = Table(lot_columns, columns)
  for at, method in methods {
    if at > 0 { sheet.rows.push([]) }
    sheet.rows.append(rows_for(method))
  }

  sheet
}

fn lot_cells(run: Replay, method: Method, security: Size, purchase: Size) -> List<Text> {
  entry = run.history.entries[purchase]
  [method.title, run.history.lot_name(security, purchase), "{entry.date}", "{entry.line}"]
}

fn write_trace<E>(run: Replay, security: Size, methods: [Method], add: fn(Str) fails E) {
  add(heading("Trace of {run.history.securities[security]}"))

  // Steps are slow to work out and too large to keep, so the tally sees them on the same walk.
  var tally = Tally.new(methods)
  run.each_step(security, step => {
    write_step(run, step, methods, add)
    tally.count(run, step)
  })

  if tally.is_empty() { return add("No purchase was replayed.\n") }
  add("Where the cost of each purchase went\n\n")
  add(outlay_table(run, security, tally, methods).text())
}

fn write_step<E>(run: Replay, step: Step, methods: [Method], add: fn(Str) fails E) {
  proved require run.has_step(step)

  entry = run.history.entries[step.position]
  add(entry_lines(run, entry))
  match entry.action {
    :buy(_) => {}
    :split(_) => add(split_table(run, step, methods).text())
    :sell(_) => add(sale_table(run, step, methods).text())
    :carry(_) if run.idle_entries.get(step.position) is some(held) =>
      add("    {wording.idle(entry, held)}\n\n")
    :carry(carry) if carry.into == step.security => add(arrival_table(run, step, methods).text())
    :carry(carry) => add(departure_table(run, step, carry, methods).text())
  }
}

fn entry_lines(run: Replay, entry: Entry) -> Text {
  var lines = "{wording.description(run.history, entry)}\n"
  if not entry.note.is_empty() { lines.add("    Note: {entry.note}\n") }
  match entry.action {
    :buy(_) => lines.add("    Opens lot {entry.lot_name}\n")
    :split(_) | :carry(_) => {}
    :sell(sale) => lines.add("    {wording.naming(sale.picks)}\n")
  }

  lines + "\n"
}

fn split_table(run: Replay, step: Step, methods: [Method]) -> Table {
  proved require run.has_step(step)

  var sheet = Table(lot_columns, ["Shares before", "Shares after", "Cost, unchanged"])
  for method in methods {
    before = step.before.books.under(method).lots
    for at, lot in step.after.books.under(method).lots {
      counts = [shares_text(before[at].shares), shares_text(lot.shares), money_text(lot.cost)]
      sheet.rows.push(lot_cells(run, method, step.security, lot.purchase) + counts)
    }
  }

  sheet
}

fn sale_table(run: Replay, step: Step, methods: [Method]) -> Table {
  // So each total, which is the gain that the screen shows, is the sum of the rows above it.
  proved require run.has_step(step)

  table_by_method(["Shares", "Proceeds", "Cost", "Gain"], methods, method => {
    draws = step.draws.under(method)
    var rows = draws.map(draw => {
      lot_cells(run, method, step.security, draw.lot.purchase)
        + sale_cells(draw.lot.shares, draw.proceeds, draw.lot.cost, draw.gain())
    })

    total = sale_cells(
      draws.sum(draw => draw.lot.shares),
      draws.sum(draw => draw.proceeds),
      draws.sum(draw => draw.lot.cost),
      run.gains[step.position].under(method),
    )
    rows.push([method.title, "Total", "", ""] + total)
    rows
  })
}

fn sale_cells(shares: Shares, proceeds: Money, cost: Money, gain: Money) -> List<Text> {
  [shares_text(shares), money_text(proceeds), money_text(cost), money_text(gain)]
}

// What each lot had, and what it gave to the other security.
fn departure_table(run: Replay, step: Step, carry: Carry, methods: [Method]) -> Table {
  proved require run.has_step(step)

  new_shares = "Shares of {run.history.securities[carry.into]}"
  columns: List<Text> = [
    "Shares before",
    "Cost before",
    new_shares,
    "Cost carried out",
    "Shares left",
    "Cost left",
  ]
  table_by_method(columns, methods, method => {
    carried = run.carried[step.position].lots.under(method)
    left = step.after.books.under(method).lots
    stages = step.before.books.under(method).lots.map(before => {
      [before, part_from(before.purchase, carried), part_from(before.purchase, left)]
    })

    carry_rows(run, method, step.security, stages)
  })
}

// What each lot brought, and all the lots that are then held.
fn arrival_table(run: Replay, step: Step, methods: [Method]) -> Table {
  proved require run.has_step(step)

  columns: List<Text> = ["Shares carried in", "Cost carried in", "Shares held", "Cost held"]
  table_by_method(columns, methods, method => {
    carried = run.carried[step.position].lots.under(method)
    held = step.after.books.under(method).lots
    stages = held.map(lot => [part_from(lot.purchase, carried), lot])
    carry_rows(run, method, step.security, stages)
  })
}

// A row for each purchase, with its shares and cost at each of `n` stages, and one for them all.
fn carry_rows<n>(run: Replay, method: Method, security: Size, purchases: [[Lot; n]]) -> List<Row> {
  var rows = purchases.map(stages => {
    lot_cells(run, method, security, stages[0].purchase)
      + stages.flat_map(lot => shares_and_cost([lot]))
  })

  var total: Row = [method.title, "All lots", "", ""]
  for stage in 0..n {
    total += shares_and_cost(purchases.map(stages => stages[stage]))
  }

  rows.push(total)
  rows
}

fn shares_and_cost(lots: [Lot]) -> List<Text> {
  [shares_text(lots.sum(lot => lot.shares)), money_text(lots.sum(lot => lot.cost))]
}

// What these lots have of a purchase, which may be nothing.
fn part_from(purchase: Size, lots: [Lot]) -> Lot {
  lot_from(purchase, lots) else Lot { purchase, shares: 0, cost: 0 }
}

fn outlay_table(run: Replay, security: Size, tally: Tally, methods: [Method]) -> Table {
  items = items_for(tally.carry_count)
  table_by_method(["Shares held"] + titles(items), methods, method => {
    held = run.holdings[security].books.under(method).lots
    tally.purchases().map(purchase => {
      left = part_from(purchase, held)
      lot_cells(run, method, security, purchase)
        + [shares_text(left.shares)]
        + outlay_cells(tally.outlay_of(left, method), items)
    })
  })
}
