// Gains added up by tax year and by security.
import time { Date }
import ./amounts { Money }
import ./holding { ByMethod }
import ./matching { Method }
import ./replay { Replay }

// The first day of the tax year, which is written as 04-06.
pub data YearStart { month: Int = 1, day: Int = 1 }

pub YearStart is Shown {
  fn text(self) -> Text { "{@month.zero_pad(2)}-{@day.zero_pad(2)}" }
}

pub YearStart is FromText {
  misfit = "must be a month and a day, such as 04-06"

  fn read(text: Str) -> YearStart? {
    // 2001 wasn't a leap year, so this refuses a day that some years lack.
    date = try Date.read("2001-{text}")
    YearStart { month: date.month, day: date.day }
  }
}

// The date is in the tax year that starts in that calendar year.
spec fn YearStart.has_in(self, year: Int, date: Date) -> Bool {
  has_started = date.month > @month or (date.month == @month and date.day >= @day)
  (date.year == year and has_started) or (date.year == year + 1 and not has_started)
}

// The calendar year in which the date's tax year starts.
pub fn YearStart.year_of(self, date: Date) -> Int {
  claim every year: Int { @has_in(year, date) == (year == result) }

  if (Int(date.month), Int(date.day)) < (@month, @day) { date.year - 1 } else { Int(date.year) }
}

// What the tax year that starts in that calendar year is called, such as 2021 or 2021/22.
pub fn YearStart.year_name(self, first: Int) -> Text {
  if self == YearStart {} { "{first}" } else { "{first}/{((first + 1) % 100).zero_pad(2)}" }
}

// `year` and `security` are none for the total of them all.
pub data Total { year: Int?, security: Size?, gains: ByMethod<Money> }

pub fn Total.period(self, start: YearStart) -> Text {
  if @year is some(first) { start.year_name(first) } else { "All years" }
}

pub fn Total.subject(self, run: Replay) -> Text {
  if @security is some(at) { run.history.securities[at] } else { "All securities" }
}

pub spec fn is_sale_in(run: Replay, position: Int, start: YearStart, year: Int?) -> Bool {
  run.history.entries.get(position) is some(entry)
    and entry.action is :sell(_)
    and if year is some(first) { start.has_in(first, entry.date) } else { true }
}

// The entry's gain, or nothing if it's of another security.
pub spec fn gain_at(run: Replay, position: Int, security: Size?, method: Method) -> Int {
  gains = run.gains.get(position) else return 0
  if security is none or security == some(run.history.entries[position].security) {
    gains.under(method).units
  } else {
    0
  }
}

spec fn has_row(rows: [Total], year: Int?, security: Size?) -> Bool {
  any row in rows { row.year == year and row.security == security }
}

spec fn has_no_repeats(rows: [Total]) -> Bool {
  every later in 0..rows.size {
    every earlier in 0..later {
      rows[earlier].year != rows[later].year or rows[earlier].security != rows[later].security
    }
  }
}

// The positions of that year's sales, or of all of them, as far as the replay got.
spec fn sales_in(run: Replay, start: YearStart, year: Int?) -> [Int] {
  range_list(0, run.gains.size).filter(position => is_sale_in(run, position, start, year))
}

spec fn is_sum_of(total: Total, run: Replay, sales: [Int]) -> Bool {
  every method: Method {
    total.gains.under(method).units
      == sales.sum(position => gain_at(run, position, total.security, method))
  }
}

// There's a total for these sales together, and one for each security among them.
spec fn covers(rows: [Total], run: Replay, year: Int?, sales: [Int]) -> Bool {
  has_row(rows, year, none) and every position in sales {
    run.history.entries.get(position) is some(sale) and has_row(rows, year, sale.security)
  }
}

// Each total is the sum of its own sales' gains, and none is there twice or missing.
pub spec fn are_totals_of(rows: [Total], run: Replay, start: YearStart) -> Bool {
  (every row in rows { is_sum_of(row, run, sales_in(run, start, row.year)) })
    and has_no_repeats(rows)
    and every year: Int? {
      sales = sales_in(run, start, year)
      if year is none or not sales.is_empty() { covers(rows, run, year, sales) }
    }
}

// Each year that has a sale, and then all years together. Each ends with its total.
pub fn totals(run: Replay, start: YearStart) -> List<Total> {
  claim are_totals_of(result, run, start)

  var sales = List<Int>(), years = Map<Int, List<Int>>()
  for position, entry in run.replayed() {
    invariant sales == range_list(0, position).filter(at => is_sale_in(run, at, start, none))
    invariant every year: Int {
      (years.get(year) else [])
        == range_list(0, position).filter(at => is_sale_in(run, at, start, year))
    }

    if entry.action is not :sell(_) { continue }
    sales.push(position)
    years.get_or_insert(start.year_of(entry.date), []).push(position)
  }

  prove sales == sales_in(run, start, none)
  prove every year: Int { (years.get(year) else []) == sales_in(run, start, year) }
  var rows = List<Total>()
  for year, positions in years {
    invariant every row in rows { is_sum_of(row, run, sales_in(run, start, row.year)) }
    invariant every row in rows {
      row.year is some(done) and years.has(done) and not _rest.has(done)
    }

    invariant has_no_repeats(rows)
    invariant every done, its_sales in years {
      _rest.has(done) or covers(rows, run, done, its_sales)
    }

    prove positions == sales_in(run, start, year)
    rows.append(totals_for(run, year, positions))
  }

  rows + totals_for(run, none, sales)
}

fn totals_for(run: Replay, year: Int?, sales: [Int]) -> List<Total> {
  claim every row in result { row.year == year and is_sum_of(row, run, sales) }
  claim has_no_repeats(result) and covers(result, run, year, sales)

  var rows = List<Total>()
  groups = sales.group_by(position => run.history.entries[position].security)
  for security, positions in groups {
    invariant every row in rows { row.year == year and is_sum_of(row, run, sales) }

    prove every method: Method {
      positions.sum(position => gain_at(run, position, none, method))
        == sales.sum(position => gain_at(run, position, security, method))
    }

    rows.push(Total { year, security, gains: gain_on(run, positions) })
  }

  rows.sort_by(row => row.subject(run))
  rows + [Total { year, security: none, gains: gain_on(run, sales) }]
}

fn gain_on(run: Replay, sales: [Int]) -> ByMethod<Money> {
  claim every method: Method {
    result.under(method).units == sales.sum(position => gain_at(run, position, none, method))
  }

  ByMethod {
    oldest_first: sales.sum(position => run.gains[position].oldest_first),
    named_lot: sales.sum(position => run.gains[position].named_lot),
    average_cost: sales.sum(position => run.gains[position].average_cost),
  }
}
