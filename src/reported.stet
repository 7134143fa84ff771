// Looks for where a reported gain could have come from.
import decimal
import unicode { Align }
import ./amounts { Money, money_text }
import ./case_file { CaseFile }
import ./holding { ByMethod }
import ./matching { Method }
import ./wording

// Near misses make the list up to this size.
const usual_size = 5

// A loss is written as -12.50 or (12.50).
pub fn read(typed: Str) -> Money? {
  text = typed.trim()
  if text.strip_prefix("-") is some(loss) { return -(try amounts.read_money(loss)) }
  if text.strip_prefix("(") is some(loss) {
    return -(try amounts.read_money(try loss.strip_suffix(")")))
  }

  amounts.read_money(text)
}

// A gain that some methods give for a total or for one sale.
data Candidate { source: Source, methods: List<Method>, gain: Money }

// A position in the case's totals, or in its entries.
type Source = total(Size) | sale(Size)

fn candidates_for(source: Source, gains: ByMethod<Money>) -> List<Candidate> {
  Method.all
    .group_by(method => gains.under(method).units)
    .map((cents, methods) => { Candidate { source, methods, gain: Money.units(cents) } })
}

fn Candidate.excess(self, figure: Money) -> i128 { i128(@gain.units) - figure.units }

// No exact match is left out. Of two that are equally near, a total comes before a single sale.
fn nearest(case: CaseFile, figure: Money) -> List<Candidate> {
  var all = List<Candidate>()
  for at, total in case.totals { all.append(candidates_for(:total(at), total.gains)) }
  for position, entry in case.run.replayed() {
    if entry.action is :sell(_) {
      all.append(candidates_for(:sale(position), case.run.gains[position]))
    }
  }

  all.sort_by(candidate => max(candidate.excess(figure), -candidate.excess(figure)))
  all.truncate(max(usual_size, all.count(candidate => candidate.gain == figure)))
  all
}

// A row of the table of the nearest gains.
pub data Finding { sales: Text, methods: Text, gain: Text, off_by: Text }

// A sentence, and a table whose first row has its headings.
pub data Findings { verdict: Text, rows: List<Finding> }

pub fn Findings.text(self) -> Text {
  cells: List<List<Text>> = @rows.map(row => [row.sales, row.methods, row.gain, row.off_by])
  "{@verdict}\n\n{unicode.format_table(cells, [Align.left, :left, :right, :right])}"
}

pub fn findings(case: CaseFile, figure: Money) -> Findings {
  found = nearest(case, figure)
  verdict = if found.any(candidate => candidate.gain == figure) {
    "{money_text(figure)} matches to the cent."
  } else {
    "No total or sale comes to {money_text(figure)}. These are the nearest."
  }

  var rows: List<Finding> = [
    Finding { sales: "Sales", methods: "Method", gain: "Gain", off_by: "Off by" },
  ]
  for candidate in found {
    excess = candidate.excess(figure)
    off_by = if excess == 0 { "exact" } else { decimal.text(excess, 2).with_commas() }
    rows.push(Finding {
      sales: source_text(case, candidate.source),
      methods: methods_text(candidate.methods),
      gain: money_text(candidate.gain),
      off_by,
    })
  }

  caveat = if case.run.stop is none {
    ""
  } else {
    "\nOnly the sales from before the stop were searched."
  }

  Findings { verdict: verdict + caveat, rows }
}

fn source_text(case: CaseFile, source: Source) -> Text {
  match source {
    :total(at) => "{case.totals[at].period(case.year_start)}, {case.totals[at].subject(case.run)}"
    :sale(position) => {
      entry = case.run.history.entries[position]
      "{entry.date} {wording.summary(case.run.history, entry)}"
    }
  }
}

fn methods_text(methods: [Method]) -> Text {
  if methods.size == Method.all.size { return "Any" }
  methods.map(method => method.title).join(", ")
}
