// Gains added up by tax year and by security.
import time { Date }
import ./amounts { Money }
import ./holding { ByMethod }
import ./replay { Replay }

// The first day of the tax year, which is written as 04-06.
pub data YearStart { month: Int = 1, day: Int = 1 }

pub YearStart is Shown {
  fn text(self) -> Text { "{@month.zero_pad(2)}-{@day.zero_pad(2)}" }
}

pub YearStart is FromText {
  misfit = "must be a month and a day, such as 04-06"

  fn read(text: Str) -> YearStart? {
    // 2001 wasn't a leap year, so this refuses a day that some years lack.
    date = try Date.read("2001-{text}")
    YearStart { month: date.month, day: date.day }
  }
}

pub fn YearStart.year_of(self, date: Date) -> Text {
  if self == YearStart {} { return "{date.year}" }
  first = if (Int(date.month), Int(date.day)) < (@month, @day) {
    date.year - 1
  } else {
    Int(date.year)
  }

  "{first}/{((first + 1) % 100).zero_pad(2)}"
}

// `security` is none for the total of them all.
pub data Total { period: Text, security: Size?, gains: ByMethod<Money> }

pub fn Total.subject(self, run: Replay) -> Text {
  if @security is some(at) { run.history.securities[at] } else { "All securities" }
}

// Each year that has a sale, and then all years together. Each ends with its total.
pub fn totals(run: Replay, start: YearStart) -> List<Total> {
  var sales = List<Size>(), years = Map<Text, List<Size>>()
  for position, entry in run.replayed() {
    if entry.action is not :sell(_) { continue }
    sales.push(position)
    years.get_or_insert(start.year_of(entry.date), []).push(position)
  }

  var rows = List<Total>()
  for year, positions in years { rows.append(totals_for(run, year, positions)) }
  rows + totals_for(run, "All years", sales)
}

fn totals_for(run: Replay, period: Str, sales: [Size]) -> List<Total> {
  var rows = List<Total>()
  for security, positions in sales.group_by(position => run.history.entries[position].security) {
    rows.push(Total { period, security, gains: gain_on(run, positions) })
  }

  rows.sort_by(row => row.subject(run))
  rows + [Total { period, security: none, gains: gain_on(run, sales) }]
}

fn gain_on(run: Replay, sales: [Size]) -> ByMethod<Money> {
  ByMethod {
    oldest_first: sales.sum(position => run.gains[position].oldest_first),
    named_lot: sales.sum(position => run.gains[position].named_lot),
    average_cost: sales.sum(position => run.gains[position].average_cost),
  }
}
