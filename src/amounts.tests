test "amounts are read with or without commas between thousands" {
  expect read_money("1234.5") == some(1234.50)
  expect read_money("1,234,567.89") == some(1234567.89)
  expect read_money("0") == some(0)
  expect read_shares("0.000001") == some(0.000001)
}

test "an amount that could be misread is refused" {
  text = each("", ".", "12,5", "1,23.00", "0,500", "1.234,56", "1.000", "1e3", "-5", "$5", "1.2.3")
  expect read_money(text) is none
}

expect read_shares("0.0000001") is none
expect read_money("99999999999999999999") is none

expect money_text(-1234.5) == "-1,234.50"
expect shares_text(1200) == "1,200"
expect shares_text(1200.25) == "1,200.25"

test "what's shown can be read back" (count: Size) {
  expect read_money(money_text(Money.units(count))) == some(Money.units(count))
  expect read_shares(shares_text(Shares.units(count))) == some(Shares.units(count))
}

test "the odd cent goes to one part, and isn't lost" {
  expect prorate([1, 1, 1], 100, 3) == [33, 34, 33]
  expect prorate([100, 300, 100], 1, 3) == [33, 100, 34]
  expect prorate([1], 1, 2) == [1]
  expect prorate([], 1, 2).is_empty()
}

test "a product that doesn't fit in an Int is still exact" {
  most = Int.max_value()
  expect prorate([most], most - 1, most) == [most - 1]
}
