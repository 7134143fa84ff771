import ./amounts { money_text }
import ./model { Plan, model_of }
import ./samples { acme, heading, oversale, replay_of }

fn oldest_first_totals(history: Str, start: YearStart) -> List<Text> {
  run = replay_of(history)
  totals(run, start).map(row => "{row.period(start)} {row.subject(run)} {row.gains.oldest_first}")
}

test "gains are added up by year and by security, as far as the replay got" {
  expect oldest_first_totals(acme + each("", oversale), YearStart {}) == [
    "2022 ACME 3250.00",
    "2022 BOLT -3.33",
    "2022 All securities 3246.67",
    "2023 ACME 750.00",
    "2023 All securities 750.00",
    "All years ACME 4000.00",
    "All years BOLT -3.33",
    "All years All securities 3996.67",
  ]
}

test "a history with no sales has a total of nothing" {
  expect oldest_first_totals("{heading}2020-01-01,buy,A,1,1,,,", YearStart {})
    == ["All years All securities 0.00"]
}

fn year_of(date: Str, start: Str) -> Text? {
  run = replay_of("{heading}{date},buy,A,1,1,,,\n{date},sell,A,1,1,,,")
  first_day = try YearStart.read(start)
  totals(run, first_day)[0].period(first_day)
}

test "a tax year may start on any day that every year has" {
  expect year_of("2000-04-05", "04-06") == "1999/00"
  expect year_of("2000-04-06", "04-06") == "2000/01"
  expect year_of("2000-12-31", "01-01") == "2000"
  expect YearStart.read(each("02-29", "13-01", "April", "")) is none
}

// The year starts on the day of an entry or next to it, where a sale could fall on the wrong side.
test "the totals match a plain model's, whenever the year starts" (plan: Plan, entry: u8) {
  expected = model_of(plan.first(60))
  near = expected.outcomes[entry % expected.outcomes.size].date
  day = "{Date.from_day_number(near.day_number() + each(-1, 0, 1))}".last_bytes(5)
  start = YearStart.read(day) else YearStart {}
  run = replay_of(expected.history)
  expect totals(run, start).map(total => {
    gains = Method.all.map(method => money_text(total.gains.under(method)))
    "{total.period(start)} {total.subject(run)} {gains.join(" ")}"
  }) == expected.gains_by_year("{start}")
}
