fn two_lots() -> Holding {
  var holding = Holding.new()
  _ = holding.apply(0, :buy(Purchase { shares: 100, cost: 1000 }))
  _ = holding.apply(1, :buy(Purchase { shares: 100, cost: 3000 }))
  holding
}

fn gains(draws: [Draw]) -> List<(Size, Money)> {
  draws.map(draw => (draw.lot.purchase, draw.gain()))
}

fn naming(purchase: Size) -> List<Pick> { [Pick { name: "it", purchase, shares: none }] }

test "one sale is a gain, a loss or neither, by the method" {
  var holding = two_lots()
  _ = holding.apply(2, :split(Ratio { new: 2, former: 1 }))
  draws = holding.apply(3, :sell(Sale { shares: 100, proceeds: 1000, picks: naming(1) }))
  expect gains(draws.oldest_first) == [(0, 500)]
  expect gains(draws.named_lot) == [(1, -500)]
  expect gains(draws.average_cost) == [(0, 250), (1, -250)]
  expect holding.shares() == 300 and holding.paid() == 4000
}

test "a sale that names no lots takes the oldest that named-lot still has" {
  var holding = two_lots()
  _ = holding.apply(2, :sell(Sale { shares: 60, proceeds: 0, picks: naming(1) }))
  draws = holding.apply(3, :sell(Sale { shares: 110, proceeds: 0 }))
  expect gains(draws.named_lot) == [(0, -1000), (1, -300)]
  expect gains(draws.oldest_first) == [(0, -400), (1, -2100)]
}

test "every share can be sold, and not a millionth more" {
  var holding = two_lots()
  expect holding.apply(2, :sell(Sale { shares: 200.000001, proceeds: 1 })) fails :oversold(200)
  _ = holding.apply(2, :sell(Sale { shares: 200, proceeds: 1 }))
  expect Method.all.all(method => holding.books.under(method).lots.is_empty())
}

test "a sale whose names fail is counted under no method" {
  var holding = two_lots()
  sale = Sale { shares: 150, proceeds: 1, picks: naming(1) }
  expect holding.apply(2, :sell(sale)) fails :badly_named(:wrong_total(100))
  expect holding == two_lots()
}

test "a fee that's more than the price adds to the loss" {
  var holding = two_lots()
  draws = holding.apply(2, :sell(Sale { shares: 200, proceeds: -0.03 }))
  expect gains(draws.oldest_first) == [(0, -1000.02), (1, -3000.01)]
}

test "a holding that's too large to count is refused" {
  var holding = two_lots()
  huge = each(
    Action.split(Ratio { new: Int.max_value(), former: 1 }),
    Action.buy(Purchase { shares: Shares.units(Int.max_value()), cost: 0 }),
  )
  expect holding.apply(2, huge) fails :too_many_shares
}
