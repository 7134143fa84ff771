import ./samples { book_of }

test "a split resizes every lot and leaves its cost" {
  var book = book_of([(100, 1000), (15, 200)])
  book.split(Ratio { new: 3, former: 2 })
  expect book == book_of([(150, 1000), (22.5, 200)])
}

test "a split that doesn't come out even rounds the holding once" {
  var book = book_of([(100, 1), (300, 2), (100, 3)])
  book.split(Ratio { new: 1, former: 3 })
  expect book == book_of([(33.333333, 1), (100, 2), (33.333334, 3)])
}

test "a lot that a reverse split shrinks to nothing keeps its cost" {
  var book = book_of([(0.000001, 5)])
  book.split(Ratio { new: 1, former: 10 })
  expect book.shares == 0 and book.cost_held() == 5
}

test "a sale moves cost from the lots, and closes one that's used up" {
  var book = book_of([(100, 1000), (50, 800)])
  book.sell([
    Lot { purchase: 0, shares: 100, cost: 1000 },
    Lot { purchase: 1, shares: 5, cost: 80 },
  ])
  expect book.lots == [Lot { purchase: 1, shares: 45, cost: 720 }]
  expect book.shares == 45 and book.assigned == 1080 and book.cost_held() == 720
}

test "a spin-off leaves the shares, and a merger leaves nothing" {
  var book = book_of([(100, 1000)])
  book.carry_out([Lot { purchase: 0, shares: 7, cost: 200 }], keeps_shares: true)
  expect book.lots == [Lot { purchase: 0, shares: 100, cost: 800 }] and book.shares == 100
  book.carry_out([Lot { purchase: 0, shares: 7, cost: 800 }], keeps_shares: false)
  expect book.lots.is_empty() and book.shares == 0
  expect book.carried_out == 100_000 and book.paid == 1000 and book.assigned == 0
}

test "carried lots go in the order of their purchases, and two of one purchase become one" {
  var book = Book.new()
  for purchase in [1, 3] { book.buy(Lot { purchase, shares: 10, cost: 100 }) }
  book.carry_in([0, 2, 3, 4].map(purchase => Lot { purchase, shares: 1, cost: 5 }))
  expect book.lots.map(lot => (lot.purchase, lot.shares, lot.cost))
    == [(0, 1, 5), (1, 10, 100), (2, 1, 5), (3, 11, 105), (4, 1, 5)]
  expect book.shares == 24 and book.carried_in == 2000 and book.paid == 200
}

test "a carried lot with no shares is kept only if it has a cost" {
  var book = Book.new()
  book.carry_in([Lot { purchase: 0, shares: 0, cost: 0 }, Lot { purchase: 1, shares: 0, cost: 5 }])
  expect book.lots == [Lot { purchase: 1, shares: 0, cost: 5 }]
}
