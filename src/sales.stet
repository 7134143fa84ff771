// The sales file: CSV with a row for each lot of each sale, for a spreadsheet.
import csv
import ./case_file { CaseFile }
import ./holding { Draw, Draws, Holding, total_gain }
import ./matching { Method }
import ./replay
import ./years { gain_at, is_sale_in }

const heading =
  "method,tax_year,security,sold,sale_line,lot,bought,purchase_line,shares,proceeds,cost,gain\n"

// One lot of one sale. `sale` is the sale's position in the history.
data Row { method: Method, year: Int, security: Size, sale: Size, draw: Draw }

spec fn Row.counts_in(self, method: Method, year: Int?, security: Size?) -> Bool {
  @method == method
    and (year is none or year == some(@year))
    and (security is none or security == some(@security))
}

// The gains of one method's rows. `year` and `security` are none for them all, as in a total.
spec fn gain_in(rows: [Row], method: Method, year: Int?, security: Size?) -> Int {
  rows.sum(row => {
    if row.counts_in(method, year, security) {
      row.draw.proceeds.units - row.draw.lot.cost.units
    } else {
      0
    }
  })
}

spec fn is_listed(method: Method, chosen: Method?) -> Bool {
  chosen is none or chosen == some(method)
}

// The file is passed to `add` in pieces, since average-cost has a row for every lot at every sale.
pub fn write<E>(case: CaseFile, chosen: Method?, add: fn(Str) fails E) {
  add(heading)
  _ = write_rows(case, chosen, add)
}

// Returns the rows that it wrote, which only the claim reads, so they take no memory.
fn write_rows<E>(case: CaseFile, chosen: Method?, add: fn(Str) fails E) -> ProofOnly<List<Row>> {
  // Under each method that's listed, the rows' gains add up to every one of the program's totals.
  claim if succeeds {
    every total in case.totals {
      every method: Method {
        if is_listed(method, chosen) {
          gain_in(result, method, total.year, total.security) == total.gains.under(method).units
        }
      }
    }
  }

  var written: ProofOnly<List<Row>> = proof_only([])
  var holdings = List.filled(case.run.holdings.size, Holding.new())
  for position in 0..case.run.gains.size {
    invariant replay.are_held_before(holdings, case.run.history.entries, position)
    invariant every method: Method {
      every year: Int? {
        every security: Size? {
          if is_listed(method, chosen) {
            gain_in(written, method, year, security)
              == range_list(0, position)
                .filter(at => is_sale_in(case.run, at, case.year_start, year))
                .sum(at => gain_at(case.run, at, security, method))
          }
        }
      }
    }

    draws = case.run.advance(edit holdings, position)
    rows = rows_of(case, position, draws, chosen)
    for row in rows { add(row.line(case)) }
    written = proof_only(written + rows)
  }

  written
}

// The rows for the entry at that position, which has none unless it's a sale.
fn rows_of(case: CaseFile, position: Size, draws: Draws, chosen: Method?) -> List<Row> {
  proved require position < case.run.gains.size
    and replay.are_gains_of(case.run.gains[position], draws)
  claim every method: Method {
    every year: Int? {
      every security: Size? {
        gain_in(result, method, year, security)
          == if is_listed(method, chosen)
              and is_sale_in(case.run, position, case.year_start, year) {
                gain_at(case.run, position, security, method)
              } else {
                0
              }
      }
    }
  }

  entry = case.run.history.entries[position]
  if entry.action is not :sell(_) { return [] }
  year = case.year_start.year_of(entry.date)
  methods = matching.methods_for(chosen)
  var rows = List<Row>()
  for at, method in methods {
    invariant every row in rows { row.year == year and row.security == entry.security }
    invariant every other: Method {
      gain_in(rows, other, none, none)
        == if methods[..at].has(other) { total_gain(draws.under(other)) } else { 0 }
    }

    rows += draws.under(method)
      .map(draw => Row { method, year, security: entry.security, sale: position, draw })
  }

  rows
}

fn Row.line(self, case: CaseFile) -> Text {
  history = case.run.history
  (sale, purchase) = (history.entries[@sale], history.entries[@draw.lot.purchase])

  // A writer `for_people` would alter some names, and quote cells that don't need it.
  var writer = csv.Writer.for_programs(',', line_ending: :lf)
  writer.write_row([
    @method.title,
    case.year_start.year_name(@year),
    history.securities[@security],
    "{sale.date}",
    "{sale.line}",
    history.lot_name(@security, @draw.lot.purchase),
    "{purchase.date}",
    "{purchase.line}",
    @draw.lot.shares.text().without_trailing_zeros(),
    @draw.proceeds.text(),
    @draw.lot.cost.text(),
    @draw.gain().text(),
  ])
  writer.take_text()
}
