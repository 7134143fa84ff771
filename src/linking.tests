import ./reading { read }
import ./samples { full_heading, heading, problems_in, the_purchases }

test "a sale names earlier lots of its own security, by name or by date" {
  entries = read(
    heading + """
      2020-01-01,buy,B,1,1,,,gift
      2020-01-01,buy,A,1,1,,,Gift
      2020-01-02,buy,A,1,1,,,
      2020-01-02,buy,A,1,1,,,
      2020-01-03,sell,A,1,1,,,gift = 0.5; 2020-01-02#2;2020-01-02; later
      2020-01-04,buy,A,1,1,,,later
      """
  ).entries
  expect entries[4].action is :sell(sale)
    and sale.picks.map(pick => (pick.purchase, pick.shares))
      == [(1, 0.5), (3, none), (2, none), (none, none)]
}

test "a carried lot can't share a name with another, whichever comes first" {
  start = "{the_purchases}2021-06-01,merge,ACME,,,,1:1,,NOVA,\n"
  expect problems_in("{start}2021-01-01,buy,NOVA,1,1,,,acme/B,,")
    == `4: this would give "NOVA" a second lot "ACME/b"`
  expect problems_in("{start}2022-01-01,buy,NOVA,1,1,,,acme/B,,")
    == `5: this security already has a lot "acme/B"`
  expect problems_in("{start}2021-01-01,buy,{each("NOVA,1,1,,,b", "BOLT,1,1,,,ACME/b")},,") == ""
}

test "carried lots are numbered after a security's own, so that their colors differ" {
  history = read(samples.merged)
  expect [0, 1, 2].map(purchase => history.lot_numbers[1][purchase]) == [1, 0, 2]
}

test "two carried lots whose names have slashes can't be mistaken for each other" {
  expect problems_in("""
    {full_heading}2020-01-01,buy,BRK/B,1,1,,,x,,
    2020-01-01,buy,BRK,1,1,,,B/x,,
    2021-01-01,merge,BRK/B,,,,1:1,,NOVA,
    2021-01-01,merge,BRK,,,,1:1,,NOVA,
    """)
    == `5: this would give "NOVA" a second lot "BRK/B/x"`
}

test "a merge isn't blamed for two purchases that share a name" {
  rows = "2021-01-01,buy,ACME,1,1,,,a,,\n2021-06-01,merge,ACME,,,,1:1,,NOVA,"
  expect problems_in("{the_purchases}{rows}") == `4: this security already has a lot "a"`
}
