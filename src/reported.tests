import ./model { Plan, model_of }
import ./samples { acme, case_of, oversale }

fn found_for(figure: Money) -> List<Text> {
  findings(case_of(acme), figure).text().lines().map(line => line.words().list().join(" "))
}

test "a figure is read as a gain or a loss" {
  expect read(" 1,746.67 ") == some(1746.67)
  expect read(each("-3.33", "(3.33)")) == some(-3.33)
  expect read(each("", "-", "(3", "--3", "3.333")) is none
}

test "a figure is traced to the year and the method that give it" {
  lines = found_for(1746.67)
  expect lines[0] == "1,746.67 matches to the cent."
  expect lines[3] == "2022, All securities Named-lot 1,746.67 exact"
  expect lines[4] == "2022, ACME Named-lot 1,750.00 3.33"
  expect lines[5] == "2022-02-01 Sell 250 ACME Named-lot 1,750.00 3.33"
}

test "methods that agree are listed together" {
  expect found_for(-3.33)[3] == "2022, BOLT Any -3.33 exact"
}

test "a figure that's a cent off isn't called a match" {
  lines = found_for(1746.68)
  expect lines[0] == "No total or sale comes to 1,746.68. These are the nearest."
  expect lines[3] == "2022, All securities Named-lot 1,746.67 -0.01"
}

test "a gain that was made in several years is traced to each of them" {
  sales = List.filled_by(4, at => "{2018 + at}-03-01,sell,A,10,600,,,\n").join("")
  text = findings(case_of("2010-01-01,buy,A,100,1000,,,\n{sales}"), 500).text()
  expect text.contains("{each(2018..2022)}, All securities")
}

test "a search of a replay that stopped says so" {
  expect findings(case_of(acme + oversale), 1).verdict.contains("before the stop")
}

test "any figure can be looked for" (figure: Money) { expect found_for(figure).size == 8 }

test "a figure is a match just when the model has it for a sale or a total" (plan: Plan, at: u8) {
  expected = model_of(plan.first(20))
  totals = expected.gains_by_year("01-01").flat_map(row => {
    row.words().list().last_items(3).map(word => read(word) else panic("no sum"))
  })

  sales = expected.outcomes.filter(outcome => outcome.is_sale)
  known = totals + sales.flat_map(sale => sale.gains.map(cents => Money.units(cents)))
  figure = known[at % known.size] + Money.units(each(0, 1))
  expect findings(case_of(expected.rows), figure).verdict.contains("matches") == known.has(figure)
}
