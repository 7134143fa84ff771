import ./samples { acme, oversale, replay_of }

fn oldest_first_totals(rows: Str, start: YearStart) -> List<Text> {
  run = replay_of(rows)
  totals(run, start).map(row => "{row.period} {row.subject(run)} {row.gains.oldest_first}")
}

test "gains are added up by year and by security, as far as the replay got" {
  expect oldest_first_totals(acme + each("", oversale), YearStart {}) == [
    "2022 ACME 3250.00",
    "2022 BOLT -3.33",
    "2022 All securities 3246.67",
    "2023 ACME 750.00",
    "2023 All securities 750.00",
    "All years ACME 4000.00",
    "All years BOLT -3.33",
    "All years All securities 3996.67",
  ]
}

test "a history with no sales has a total of nothing" {
  expect oldest_first_totals("2020-01-01,buy,A,1,1,,,", YearStart {})
    == ["All years All securities 0.00"]
}

fn year_of(date: Str, start: Str) -> Text? {
  (try YearStart.read(start)).year_of(try Date.read(date))
}

test "a tax year may start on any day that every year has" {
  expect year_of("2000-04-05", "04-06") == "1999/00"
  expect year_of("2000-04-06", "04-06") == "2000/01"
  expect year_of("2000-12-31", "01-01") == "2000"
  expect YearStart.read(each("02-29", "13-01", "April", "")) is none
}
