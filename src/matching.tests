import ./samples { book_of }

fn three_lots() -> Book { book_of([(100, 1000), (50, 1000), (50, 2000)]) }

fn taken(parts: [Lot]) -> Text {
  parts.map(part => "{amounts.shares_text(part.shares)} for {part.cost}").join(", ")
}

fn pick(purchase: Size, shares: Shares?) -> Pick { Pick { name: "#{purchase}", purchase, shares } }

test "oldest-first uses up one lot before it starts on the next" {
  expect taken(oldest_first(three_lots(), 120)) == "100 for 1000.00, 20 for 400.00, 0 for 0.00"
}

test "part of a lot costs its fraction to the nearest cent, with half a cent rounded up" {
  expect taken(oldest_first(book_of([(3, 1)]), 1)) == "1 for 0.33"
  expect taken(oldest_first(book_of([(2, 0.01)]), 1)) == "1 for 0.01"
}

test "the cost of a lot with no shares left goes to the next sale" {
  expect taken(oldest_first(book_of([(10, 10), (0, 5)]), 1)) == "1 for 1.00, 0 for 5.00"
}

test "named-lot takes the counts that are named" {
  parts = named_lot(three_lots(), 60, [pick(2, 50), pick(0, 10)])
  expect taken(parts) == "10 for 100.00, 0 for 0.00, 50 for 2000.00"
}

test "lots without a count make up the rest, in the order written" {
  parts = named_lot(three_lots(), 65, [pick(2, none), pick(1, none), pick(0, 5)])
  expect taken(parts) == "5 for 50.00, 10 for 200.00, 50 for 2000.00"
}

test "names that can't supply the sale are refused" {
  expect named_lot(three_lots(), 10, [pick(7, 10)]) fails :not_held("#7")
  expect named_lot(three_lots(), 60, [pick(1, 60)]) fails :too_small("#1", 50)
  expect named_lot(three_lots(), 60, [pick(1, 30), pick(1, 30)]) fails :too_small("#1", 50)
  expect named_lot(three_lots(), 60, [pick(1, none)]) fails :wrong_total(50)
  expect named_lot(three_lots(), 60, [pick(0, 70), pick(1, none)]) fails :wrong_total(70)
}

test "average-cost takes the same fraction of every lot" {
  expect taken(average_cost(three_lots(), 50)) == "25 for 250.00, 12.5 for 250.00, 12.5 for 500.00"
}

test "average-cost rounds the sale once, and not each lot" {
  parts = average_cost(book_of([(1, 1), (1, 1), (1, 1)]), 1)
  expect taken(parts) == "0.333333 for 0.33, 0.333334 for 0.34, 0.333333 for 0.33"
}
