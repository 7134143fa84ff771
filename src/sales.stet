// The sales file: CSV with a row for each lot of each sale, for a spreadsheet.
import csv
import ./case_file { CaseFile }
import ./holding { Draw }
import ./matching { Method }

const heading =
  "method,tax_year,security,sold,sale_line,lot,bought,purchase_line,shares,proceeds,cost,gain\n"

// One lot of one sale. `sale` is the sale's position in the history.
data Row { method: Method, year: Int, security: Size, sale: Size, draw: Draw }

// The file is passed to `add` a row at a time, since average-cost has one for every lot at every
// sale.
pub fn write<E>(case: CaseFile, chosen: Method?, add: fn(Str) fails E) {
  add(heading)
  case.run.each_sale((sale, draws) => {
    entry = case.run.history.entries[sale]
    year = case.year_start.year_of(entry.date)
    for method in matching.methods_for(chosen) {
      for draw in draws.under(method) {
        add(Row { method, year, security: entry.security, sale, draw }.line(case))
      }
    }
  })
}

fn Row.line(self, case: CaseFile) -> Text {
  history = case.run.history
  (sale, purchase) = (history.entries[@sale], history.entries[@draw.lot.purchase])

  // A writer `for_people` would alter some names, and quote cells that don't need it.
  var writer = csv.Writer.for_programs(',', line_ending: :lf)
  writer.write_row([
    @method.title,
    case.year_start.year_name(@year),
    history.securities[@security],
    "{sale.date}",
    "{sale.line}",
    history.lot_name(@security, @draw.lot.purchase),
    "{purchase.date}",
    "{purchase.line}",
    @draw.lot.shares.text().without_trailing_zeros(),
    @draw.proceeds.text(),
    @draw.lot.cost.text(),
    @draw.gain().text(),
  ])
  writer.take_text()
}
