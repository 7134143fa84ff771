import ./samples { book_of }

fn carried(method: Method, lots: [(Shares, Money)], ratio: Ratio, kind: Kind) -> Text {
  carried_lots(method, book_of(lots), Carry { into: 1, ratio, kind })
    .map(lot => "{amounts.shares_text(lot.shares)} for {lot.cost}")
    .join(", ")
}

const one_for_one = Ratio { new: 1, former: 1 }

test "a merge carries all the cost, and rounds the new shares once" {
  third = Ratio { new: 1, former: 3 }
  expect carried(each(Method.all), [(100, 1), (300, 2), (100, 3)], third, :merge)
    == "33.333333 for 1.00, 100 for 2.00, 33.333334 for 3.00"
}

test "a spin-off's cost is rounded lot by lot, or once for the pool" {
  lots: List<(Shares, Money)> = [(1, 1000.02), (1, 3000.02)]
  expect carried(each(Method.oldest_first, Method.named_lot), lots, one_for_one, :spinoff(25))
    == "1 for 250.01, 1 for 750.01"
  expect carried(:average_cost, lots, one_for_one, :spinoff(25)) == "1 for 250.01, 1 for 750.00"
}

test "a spin-off may take none of the cost, or all of it" {
  method = each(Method.all)
  expect carried(method, [(2, 9.99)], one_for_one, :spinoff(0)) == "2 for 0.00"
  expect carried(method, [(2, 9.99)], one_for_one, :spinoff(100)) == "2 for 9.99"
}
