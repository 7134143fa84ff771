import ./model { Plan, model_of }
import ./printed { squeezed }
import ./samples { acme, case_of, heading, oversale, renamed }

fn found_for(figure: Money) -> List<Text> {
  findings(case_of(acme), figure).text().lines().map(squeezed)
}

test "a figure is read as a gain or a loss" {
  expect read(" 1,746.67 ") == some(1746.67)
  expect read(each("-3.33", "(3.33)")) == some(-3.33)
  expect read(each("", "-", "(3", "--3", "3.333")) is none
}

test "a figure is traced to the year and the method that give it" {
  lines = found_for(1746.67)
  expect lines[0] == "1,746.67 matches to the cent."
  expect lines[3] == "2022, All securities Named-lot 1,746.67 exact"
  expect lines[4] == "2022, ACME Named-lot 1,750.00 3.33"
  expect lines[5] == "2022-02-01 Sell 250 ACME Named-lot 1,750.00 3.33"
}

test "methods that agree are listed together" {
  expect found_for(-3.33)[3] == "2022, BOLT Any -3.33 exact"
}

test "a figure that's a cent off isn't called a match" {
  lines = found_for(1746.68)
  expect lines[0] == "No total or sale comes to 1,746.68. These are the nearest."
  expect lines[3] == "2022, All securities Named-lot 1,746.67 -0.01"
}

test "a gain that was made in several years is traced to each of them" {
  sales = List.filled_by(4, at => "{2018 + at}-03-01,sell,A,10,600,,,\n").join("")
  text = findings(case_of("{heading}2010-01-01,buy,A,100,1000,,,\n{sales}"), 500).text()
  expect text.contains("{each(2018..2022)}, All securities")
}

test "a gain on carried lots is found under the security that was sold" {
  exact =
    findings(case_of(renamed), 1000).rows.filter(row => row.off_by == "exact").map(row => row.sales)
  expect exact.has("2022, NOVA") and not exact.any(source => source.contains("ACME"))
}

test "a search of a replay that stopped says so" {
  expect findings(case_of(acme + oversale), 1).verdict.contains("before the stop")
}

test "any figure can be looked for" (figure: Money) { expect found_for(figure).size == 8 }

test "a figure is a match just when the model has it for a sale or a total" (plan: Plan, at: u8) {
  expected = model_of(plan.first(20))
  totals = expected.gains_by_year("01-01").flat_map(row => {
    row.words().list().last_items(3).map(word => read(word) else panic("no sum"))
  })

  sales = expected.outcomes.filter(outcome => outcome.is_sale)
  known = totals + sales.flat_map(sale => sale.gains.map(cents => Money.units(cents)))
  figure = known[at % known.size] + Money.units(each(0, 1))
  expect findings(case_of(expected.history), figure).verdict.contains("matches")
    == known.has(figure)
}

// With so few prices, many gains are equal. A's lots cost 1 and 3 a share, and B's costs 1.
test "every sale and total that gives a figure is listed, with its methods" (sales: [(u8, Bool)]) {
  var rows = "2000-01-01,buy,A,20,20,,,\n2000-01-01,buy,A,20,60,,,\n2000-01-01,buy,B,20,20,,,\n"
  for at, (price, is_a) in sales.first_items(20) {
    rows.add(
      "{2001 + at / 2}-0{1 + at % 2}-01,sell,{if is_a { "A" } else { "B" }},1,{2 + price % 2},,,\n"
    )
  }

  case = case_of(heading + rows)
  figure = Money.units(each(0, 100, 200))
  var sources = case.totals.map(total => {
    ("{total.period(case.year_start)}, {total.subject(case.run)}", total.gains)
  })

  for position, entry in case.run.replayed() {
    if entry.action is :sell(_) {
      sources.push(
        ("{entry.date} {wording.summary(case.run.history, entry)}", case.run.gains[position])
      )
    }
  }

  expected = sources.filter_map(((source, gains)) => {
    methods = Method.all.filter(method => gains.under(method) == figure)
    if methods.is_empty() { none } else { "{source} {methods_text(methods)}" }
  })

  exact = findings(case, figure).rows.filter(row => row.off_by == "exact")
  expect exact.map(row => "{row.sales} {row.methods}") == expected
}
