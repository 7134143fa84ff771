fn book_of(lots: [(Shares, Money)]) -> Book {
  var book = Book.new()
  for purchase, (shares, cost) in lots { book.buy(Lot { purchase, shares, cost }) }
  book
}

test "a split resizes every lot and leaves its cost" {
  var book = book_of([(100, 1000), (15, 200)])
  book.split(Ratio { new: 3, former: 2 })
  expect book == book_of([(150, 1000), (22.5, 200)])
}

test "a split that doesn't come out even rounds the holding once" {
  var book = book_of([(100, 1), (300, 2), (100, 3)])
  book.split(Ratio { new: 1, former: 3 })
  expect book == book_of([(33.333333, 1), (100, 2), (33.333334, 3)])
}

test "a lot that a reverse split shrinks to nothing keeps its cost" {
  var book = book_of([(0.000001, 5)])
  book.split(Ratio { new: 1, former: 10 })
  expect book.shares == 0 and book.cost_held() == 5
}

test "a sale moves cost from the lots, and closes one that's used up" {
  var book = book_of([(100, 1000), (50, 800)])
  book.sell([
    Lot { purchase: 0, shares: 100, cost: 1000 },
    Lot { purchase: 1, shares: 5, cost: 80 },
  ])
  expect book.lots == [Lot { purchase: 1, shares: 45, cost: 720 }]
  expect book.shares == 45 and book.assigned == 1080 and book.cost_held() == 720
}
