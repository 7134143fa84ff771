import ./reading { read }
import ./samples { heading, problems_in, the_purchases }

test "a fee adds to a purchase's cost, and comes off a sale's proceeds" {
  entries = read("{heading}2020-01-02,buy,A,10,100,5,,\n2020-01-03,sell,A,2.5,3,5,,\n").entries
  expect entries[0].action == :buy(Purchase { shares: 10, cost: 105 })
  expect entries[1].action == :sell(Sale { shares: 2.5, proceeds: -2 })
}

test "a column with no heading is allowed only if it's empty" {
  padded = "date,action,security,shares,amount,,\n2020-01-02,buy,A,1,1,,"
  expect problems_in(padded) == ""
  expect problems_in("{padded}9.95") == `2: "9.95" is in a column with no heading`
}

test "a ratio is new shares for old" {
  ratio = each("3:2", "3 for 2", "3-For-2")
  expect read("{heading}2020-01-01,buy,A,1,1,,,\n2020-01-02,split,A,,,,{ratio},").entries[1].action
    == :split(Ratio { new: 3, former: 2 })
}

test "a ratio's numbers follow the rules for any other number" {
  expect read_ratio("1 for 1,000") == Ratio { new: 1, former: 1000 }
  expect read_ratio(each("+2 for 1", "2 for +1", "1,5 for 1", "2", "2:1:1")) is none
}

test "either side of a ratio may have six decimal places, and it's shown as it was written" {
  expect read_ratio("1.5 for 1") == Ratio { new: 15, former: 10, places: 1 }
  expect read_ratio("2:0.000001") == Ratio { new: 2_000_000, former: 1, places: 6 }
  expect read_ratio(each("1.0000001 for 1", "1 for 0.0000001", "0.0 for 1", "1 for 0.0")) is none

  text = each("0.241917 for 1", "100 for 2.5", "10 for 200", "{Int.max_value()} for 1")
  expect read_ratio(text) is some(ratio) and "{ratio}" == text
}

test "every bad line is reported, with what it should be" {
  expect problems_in(
    heading + """
      2021-02-30,buy,A,1,1,,,
      2021-02-03,gift,A,1,1,,,
      2021-02-03,buy,,1,1,,,
      2021-02-03,buy,A,0,1,,,
      2021-02-03,buy,A,1,,,,
      2021-02-03,buy,A,1,1,-1,,
      2021-02-03,buy,A,1,1,,,a=b
      2021-02-03,sell,A,1,1,,2:1,
      2021-02-03,sell,A,1,1,,,a=0
      2021-02-03,split,A,,5,,2:1,
      2021-02-03,split,A,,,,1:0,
      """
  ) == """
    2: date is "2021-02-30", but should be a date such as 2024-03-31
    3: action is "gift", but should be buy, sell, split, merge or spinoff
    4: security is blank, but should be a name or a ticker
    5: shares is "0", but should be a number above 0, with at most six decimal places
    6: amount is blank, but should be a sum such as 1250.00, with no sign
    7: fee is "-1", but should be a sum such as 1250.00, with no sign
    8: lot is "a=b", but should be a name without ; or =
    9: ratio is "2:1", but should be blank for a sale
    10: lot is "a=0", but should be the lots that were sold, such as "first=10; second"
    11: amount is "5", but should be blank for a split
    12: ratio is "1:0", but should be new shares for old, such as "2 for 1"
    """
}

test "into and percent are needed by their own actions, and refused in any other" {
  other = "should be the name or ticker of another security"
  number = "should be a number from 0 to 100, with at most six decimal places"
  (row, column, found, expected) = each(
    ("merge,ACME,,,,1:1,,acme,", "into", `"acme"`, other),
    ("merge,ACME,,,,1:1,,,", "into", "blank", other),
    ("spinoff,ACME,,,,1:1,,ACME,5", "into", `"ACME"`, other),
    ("merge,ACME,,,,1:1,,NOVA,20", "percent", `"20"`, "should be blank for a merge"),
    ("spinoff,ACME,,,,1:1,,BOLT,", "percent", "blank", number),
    ("spinoff,ACME,,,,1:1,,BOLT,100.5", "percent", `"100.5"`, number),
    ("spinoff,ACME,,,,1:1,,BOLT,0.0000001", "percent", `"0.0000001"`, number),
    ("spinoff,ACME,,,,1:1,,BOLT,-1", "percent", `"-1"`, number),
    ("buy,ACME,1,1,,,,NOVA,", "into", `"NOVA"`, "should be blank for a purchase"),
    ("buy,ACME,1,1,,,,,5", "percent", `"5"`, "should be blank for a purchase"),
    ("sell,ACME,1,1,,,,NOVA,", "into", `"NOVA"`, "should be blank for a sale"),
    ("sell,ACME,1,1,,,,,5", "percent", `"5"`, "should be blank for a sale"),
    ("split,ACME,,,,2:1,,NOVA,", "into", `"NOVA"`, "should be blank for a split"),
    ("split,ACME,,,,2:1,,,5", "percent", `"5"`, "should be blank for a split"),
  )
  expect problems_in("{the_purchases}2021-06-01,{row}") == "4: {column} is {found}, but {expected}"
}

test "a merge or a spin-off needs a ratio, and has no shares, amount, fee or lot" {
  (action, percent) = each(("merge", ""), ("spinoff", "0"), ("spinoff", "100"))
  (cells, column) = each(
    (",,,1:1,", ""),
    (",,,,", "ratio"),
    ("1,,,1:1,", "shares"),
    (",1,,1:1,", "amount"),
    (",,1,1:1,", "fee"),
    (",,,1:1,a", "lot"),
  )
  row = "2021-06-01,{action},ACME,{cells},NOVA,{percent}"
  expect problems_in("{the_purchases}{row}").cut_text(" is ").0
    == if column.is_empty() { "" } else { "4: {column}" }
}

test "two ditto marks don't hide the row between them" {
  expect problems_in("""
    date,action,security,shares,amount,note
    2020-01-01,buy,A,10,100,From the broker
    2020-02-01,buy,A,10,900,"
    2020-03-01,sell,A,10,5000,"
    2021-03-01,sell,A,10,1000,
    """)
    == "3: a quote in this row isn't closed until a later row"
}

test "a merge between stray quotes is a hidden row only in a file that can have one" {
  row = "2020-01-02,buy,A,1,1,\"told to\nwait,{each("merge", "spinoff")},hold,think,call\""
  expect problems_in("date,action,security,shares,amount,note\n{row}") == ""
  expect problems_in("date,action,security,shares,amount,note,into\n{row},")
    == "2: a quote in this row isn't closed until a later row"
}

test "a note of several lines may have commas, dates and actions in its sentences" {
  note = "Told to sell on 2020-01-02, by phone,\nfor 1,250,000.00, or to buy more, but not both"
  expect problems_in("date,action,security,shares,amount,note\n2020-01-02,buy,A,1,1,\"{note}\"")
    == ""
}

test "no text in a cell makes the reader panic" (text: Text, column: u8) {
  var cells: List<Text> = ["2020-01-01", each("buy", "sell", "split"), "A", "1", "1", "", "", ""]
  cells[column % 8] = text
  _ = problems_in(heading + cells.join(","))
}
