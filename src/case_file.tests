import decimal
import random
import ./paper
import ./reported
import ./sales
import ./samples { full_heading }

// A number from 1 to the largest that can be read, and often close to one end or the other.
fn extreme(edit rng: random.Rng) -> Int {
  max((Int.max_value() >> [0, 1, 1, 2, 2, 3, 31, 60, 62][rng.below(9)]) - rng.below(2), 1)
}

fn extreme_row(edit rng: random.Rng, may_carry: Bool) -> Text {
  security = ["A", "A", "B"][rng.below(3)]
  if rng.below(5) == 0 {
    return "split,{security},,,,{extreme(edit rng)} for {extreme(edit rng)},,,"
  }

  if may_carry and rng.below(3) == 0 {
    sides = List.filled_by(2, _ => decimal.text(extreme(edit rng), 6))
    cells = "{security},,,,{sides.join(" for ")},,{if security == "A" { "B" } else { "A" }}"
    return ["merge,{cells},", "spinoff,{cells},100", "spinoff,{cells},99.999999"][rng.below(3)]
  }

  // Most sales have to be possible, or the replay would stop before their gains are added up.
  shares = decimal.text(if rng.below(3) == 0 { extreme(edit rng) } else { 1 }, 6)
  amount = decimal.text(extreme(edit rng), 2)
  fee = if rng.below(3) == 0 { decimal.text(extreme(edit rng), 2) } else { "" }
  "{["buy", "sell"][rng.below(2)]},{security},{shares},{amount},{fee},,,,"
}

// An overflow would panic, and so fail the test.
test "the largest figures are refused or worked out, and never overflow" (seed: u32) {
  var rng = random.new(u64(seed) * 10 + u64(each(0..10)))
  var text = "{full_heading}2020-01-01,buy,A,1000,1,,,,,\n2020-01-01,buy,B,1000,1,,,,,\n"
  may_carry = each(false, true)
  for day in 2..=2 + rng.below(6) {
    text.add("2020-01-0{day},{extreme_row(edit rng, may_carry)}\n")
  }

  case = CaseFile.read("client.csv", text, YearStart {}) catch e {
    expect e.problems.all(problem => problem.message.contains("more than can be counted"))
    return
  }

  var written = ""
  paper.write(case, none, reported.read("-92233720368547758.07"), piece => written.add(piece))
  expect written.contains("INCOMPLETE") == (case.run.stop is not none)
  sales.write(case, none, _ => {})
}
