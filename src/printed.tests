// Reads back what the program printed, on the screen or in the paper.
import ./amounts { Money, Shares, read_money, read_shares }
import ./matching { Method }

// Makes one space of each run of them, and trims each line.
pub fn squeezed(text: Str) -> Text {
  text.lines().map(line => line.words().list().join(" ")).join("\n")
}

// A row of a table of lots. Each cell is under its column's title.
pub data PrintedRow { cells: Map<Text, Text> }

pub fn PrintedRow.has(self, column: Str) -> Bool { @cells.has(column) }

pub fn PrintedRow.is_total(self) -> Bool { not @has("Line") }

pub fn PrintedRow.shares(self, column: Str) -> Shares { shares_in(@cells[column]) }

pub fn PrintedRow.cost(self, column: Str) -> Money { cost_in(@cells[column]) }

// Unlike a cost, this may be negative.
pub fn PrintedRow.sum(self, column: Str) -> Money {
  Money.read(@cells[column].replace(",", "")) else panic("no sum under {column}")
}

fn shares_in(text: Str) -> Shares { read_shares(text) else panic("{text} isn't a count") }

fn cost_in(text: Str) -> Money { read_money(text) else panic("{text} isn't a cost") }

// A line that starts at the paper's margin, and all that's indented under it.
pub data Passage {
  title: Text,      // An entry's is without its line.
  line: Text?,      // Only an entry has one.
  security: Text?,  // This is none outside the traces.
  remarks: List<Text> = [],
  columns: List<Text> = [],
  rows: List<PrintedRow> = [],
}

pub fn Passage.rows_under(self, method: Method) -> List<PrintedRow> {
  @rows.filter(row => row.cells["Method"] == method.title)
}

pub fn Passage.date(self) -> Text { @title.cut(' ').0 }

// The name, the shares and the cost of the lot that a purchase opens.
pub fn Passage.purchase(self) -> (Text, Shares, Money)? {
  words = @title.words().list()
  [_, "Buy", shares, _, "for", cost, ..] = words else return none
  name = try @remarks.last()?.strip_prefix("Opens lot ")
  (Text(name), shares_in(shares), cost_in(cost))
}

pub fn Passage.security_sold(self) -> Text? {
  words = @title.words().list()
  if words is [_, "Sell", _, security, ..] { security } else { none }
}

pub fn passages_in(paper: Str) -> List<Passage> {
  var passages = List<Passage>(), security: Text? = none
  for text in paper.lines() {
    if text.starts_with(" ") {
      passages[passages.size - 1].add(text)
    } else if not text.is_empty() {
      if text.strip_prefix("Trace of ") is some(name) { security = name }
      if text == "Conventions" { security = none }
      (title, rest) = text.cut_text(" (line ")
      line = rest.map(number => Text(number.cut(')').0))
      passages.push(Passage { title: squeezed(title), line, security })
    }
  }

  passages
}

fn Passage.add(edit self, text: Str) {
  var cells = text.split_text("  ").map(cell => Text(cell.trim())).filter(cell => cell != "")
  if text.trim().starts_with("Method ") and cells[1] == "Lot" {
    @columns = cells
  } else if @columns.is_empty() {
    @remarks.push(squeezed(text))
  } else {
    // A total has no purchase, so those cells are blank.
    is_total = cells[1] == "Total" or cells[1] == "All lots"
    columns = @columns.filter(title => not is_total or (title != "Bought" and title != "Line"))
    if cells.size != columns.size { panic("this doesn't fit its table: {text}") }
    pairs = List.filled_by(cells.size, at => (copy columns[at], copy cells[at]))
    @rows.push(PrintedRow { cells: Map.of_pairs(pairs) })
  }
}
