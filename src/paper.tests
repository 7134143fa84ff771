import ./amounts { Shares }
import ./model { Plan, model_of, sums_text }
import ./printed { Passage, PrintedRow, passages_in, squeezed }
import ./samples {
  acme, case_of, early_spinoff, full_heading, merged, newest_first, oversale, paper_of, renamed,
  spun_off, the_purchase, the_sale,
}

fn paper_for(history: Str, chosen: Method? = none) -> Text { squeezed(paper_of(history, chosen)) }

test "a sale's gain is traced to its purchases under each method" {
  expect paper_for(acme).contains("""
    2022-02-01 Sell 250 ACME for 5,000.00 (line 6)
    Lots named: second=200; first=50

    Method Lot Bought Line Shares Proceeds Cost Gain
    Oldest-first first 2019-03-04 2 200 4,000.00 1,000.00 3,000.00
    Oldest-first second 2020-06-01 3 50 1,000.00 750.00 250.00
    Oldest-first Total 250 5,000.00 1,750.00 3,250.00

    Named-lot first 2019-03-04 2 50 1,000.00 250.00 750.00
    Named-lot second 2020-06-01 3 200 4,000.00 3,000.00 1,000.00
    Named-lot Total 250 5,000.00 3,250.00 1,750.00

    Average-cost first 2019-03-04 2 125 2,500.00 625.00 1,875.00
    Average-cost second 2020-06-01 3 125 2,500.00 1,875.00 625.00
    Average-cost Total 250 5,000.00 2,500.00 2,500.00
    """)
}

test "the paper shows splits, unnamed sales and the reconciliation" {
  text = paper_for(acme)
  expect text.contains("Oldest-first second 2020-06-01 3 100 200 3,000.00")
  expect text.contains("(line 8)\nNo lots are named, so named-lot takes the oldest.")
  expect text.contains("Named-lot All securities 3,533.33 566.67 4,100.00")
  expect text.contains("Replayed: 7 of 7 entries") and not text.contains("INCOMPLETE")
}

test "a chosen method is the only one traced, and the gains still compare all three" {
  text = paper_for(acme, :named_lot)
  expect text.contains("Method: Named-lot, chosen by the preparer")
  expect text.contains("2023 ACME 750.00 1,250.00 1,000.00")
  expect text.contains("Named-lot Total") and not text.contains("Oldest-first Total")
  expect paper_for(acme).contains("Method: not chosen")
}

test "a paper for a replay that stopped says so first, and has the figures from before the stop" {
  (front, figures_after) = paper_for(acme + oversale).cut_text("Gains by tax year")
  expect front.contains("INCOMPLETE. The replay stopped at 2024-01-10 Sell 101 ACME")
  expect figures_after == paper_for(acme).cut_text("Gains by tax year").1
}

test "a paper for a replay that stopped says why" {
  (sale, reason) = each(
    ("101,1,,,", "It sells 101 and the holding is 100."),
    ("1,1,,,second", `It names lot "second", which named-lot doesn't hold.`),
    ("1,1,,,first=101", `It takes more from lot "first" than the 100 that named-lot holds.`),
    ("7,1,,,first=5", "It sells 7, but the lots that it names come to 5."),
  )
  expect paper_for("{acme}2024-01-10,sell,ACME,{sale}").contains("(line 9).\n{reason}")
}

test "an entry's note is printed under it" {
  history = "date,action,security,shares,amount,note\n2020-01-01,buy,A,1,7,A gift"
  expect paper_of(history).contains("(line 2)\n    Note: A gift\n")
}

test "the paper says if the file wasn't in date order" {
  expect paper_for(acme + "2001-01-01,buy,A,1,1,,,").contains("isn't in date order")
  expect not paper_for(acme).contains("isn't in date order")
}

test "the paper says if the file was taken as newest first" {
  front = paper_for(newest_first).cut_text("Gains by tax year").0
  expect front.contains("taken as newest first") and not front.contains("kept in the file's order")
  expect not paper_for(acme + each("", "2001-01-01,buy,A,1,1,,,")).contains("newest first")
}

test "a split of no shares is listed above the gains, and the paper is complete" {
  text = paper_for("{the_purchase}2012-06-01,split,ACME,,,,2 for 1,\n{the_sale}")
  front = text.cut_text("Gains by tax year").0
  expect front.contains("2012-06-01 Split ACME 2 for 1 (line 3)\nNo shares were held")
  expect text.contains("2022 ACME 2,000.00 2,000.00 2,000.00") and not text.contains("INCOMPLETE")
}

test "a split is listed if its shares were sold, or its ratio is too near 1 to show" {
  text = paper_for("""
    {the_purchase}{the_sale}2020-02-01,split,ACME,,,,2 for 2,
    2020-03-01,split,ACME,,,,1000000001 for 1000000000,
    2023-01-01,split,ACME,,,,2 for 1,
    2024-01-01,sell,ACME,1,1,,,
    2025-01-01,split,ACME,,,,2 for 1,
    """)

  // The last split comes after the stop, so it isn't replayed.
  expect text.contains("""
    2020-02-01 Split ACME 2 for 2 (line 4)
    The holding stayed at 100, so this split changed nothing. Check its ratio.

    2020-03-01 Split ACME 1000000001 for 1000000000 (line 5)
    The holding stayed at 100, so this split changed nothing. Check its ratio.

    2023-01-01 Split ACME 2 for 1 (line 6)
    No shares were held, so this split changed nothing. Check its date.


    Gains by tax year
    """)
  expect not paper_for(acme).contains("changed nothing")
}

test "a spin-off of no shares is listed above the gains, and a change of name isn't" {
  text = paper_for(early_spinoff)
  expect text.cut_text("Gains by tax year").0.contains("""
    Entries that changed nothing
    ============================

    2012-06-01 Spin off BOLT from ACME 1 for 1 with 20% of the cost (line 4)
    No shares were held, so this spin-off changed nothing. Check its date.
    """)
  expect not text.contains("INCOMPLETE") and not paper_for(renamed).contains("changed nothing")
}

test "a gain after a change of name is traced to the first purchase, and belongs to the new name" {
  text = paper_for(renamed)
  expect text.contains("Average-cost\n2022 NOVA 2,000.00 1,000.00 1,500.00\n2022 All securities")
  expect text.contains("Oldest-first ACME/a 2019-01-10 2 50 2,500.00 500.00 2,000.00")
  expect text.contains("Named-lot ACME/b 2020-01-10 3 50 2,500.00 1,500.00 1,000.00")
}

test "a spin-off is in the traces of both securities" {
  (parent, some(child)) = paper_for(spun_off).cut_text("Trace of BOLT") else panic("no trace")
  entry = "2021-06-01 Spin off BOLT from ACME 0.5 for 1 with 20% of the cost (line 5)"
  expect parent.contains("""
    {entry}

    Method Lot Bought Line Shares before Cost before Shares of BOLT Cost carried out Shares left Cost left
    Oldest-first b 2020-01-10 3 100 3,000.00 50 600.00 100 2,400.00
    Oldest-first All lots 100 3,000.00 50 600.00 100 2,400.00

    Named-lot a 2019-01-10 2 100 1,000.00 50 200.00 100 800.00
    Named-lot All lots 100 1,000.00 50 200.00 100 800.00

    Average-cost a 2019-01-10 2 50 500.00 25 100.00 50 400.00
    Average-cost b 2020-01-10 3 50 1,500.00 25 300.00 50 1,200.00
    Average-cost All lots 100 2,000.00 50 400.00 100 1,600.00
    """)
  expect child.contains(entry)
    and child.contains("Oldest-first ACME/b 2020-01-10 3 50 600.00 50 600.00")
}

test "a merge shows the lots that arrive among those that are held" {
  expect paper_for(merged, :named_lot).contains("""
    2021-06-01 Merge ACME into BOLT 1 for 2 (line 5)

    Method Lot Bought Line Shares carried in Cost carried in Shares held Cost held
    Named-lot ACME/a 2019-01-10 2 50 1,000.00 50 1,000.00
    Named-lot 2019-07-01 2019-07-01 3 0 0.00 100 5,000.00
    Named-lot ACME/b 2020-01-10 4 50 3,000.00 50 3,000.00
    Named-lot All lots 100 4,000.00 200 9,000.00
    """)
}

test "carried cost is reconciled, and isn't counted as paid again" {
  text = paper_for(spun_off, :oldest_first)
  expect text.contains("""
    Method Security Cost of sales + Cost held + Carried out - Carried in = Cost paid
    Oldest-first ACME 1,000.00 2,400.00 600.00 0.00 4,000.00
    Oldest-first BOLT 600.00 0.00 0.00 600.00 0.00
    Oldest-first All securities 1,600.00 2,400.00 600.00 600.00 4,000.00
    """)
  expect text.contains("Oldest-first b 2020-01-10 3 100 0.00 2,400.00 600.00 0.00 3,000.00")
  expect text.contains("Oldest-first ACME/b 2020-01-10 3 0 600.00 0.00 0.00 600.00 0.00")
  expect text.contains("isn't a sale") and not paper_for(acme).lower_ascii().contains("carried")
}

test "the largest cost can be carried back and forth" {
  there_and_back = [2, 3].map(day => {
    "2020-01-0{day},merge,A,,,,1:1,,B,\n2020-01-0{day},merge,B,,,,1:1,,A,\n"
  })

  most = "90,000,000,000,000,000.00"
  carried = "360,000,000,000,000,000.00"
  expect paper_for(
    "{full_heading}2020-01-01,buy,A,1,90000000000000000,,,,,\n{there_and_back.join("")}"
  ).contains("All securities 0.00 {most} {carried} {carried} {most}")
}

// This reads the printed figures, as someone checking the paper with a calculator would.
test "every table of a sale or a purchase adds up as printed" (plan: Plan) {
  expected = model_of(plan.first(20))
  method = each(Method.all)
  var gain: Money = 0
  for passage in passages_in(paper_of(expected.history, method)) {
    for row in passage.rows {
      if row.has("= Cost paid") {
        var spent = row.sum("Cost of sales") + row.sum("+ Cost held")
        if row.has("- Carried in") { spent += row.sum("+ Carried out") - row.sum("- Carried in") }
        expect spent == row.sum("= Cost paid")
      } else if row.has("Gain") and row.is_total() {
        parts = passage.rows.filter(part => not part.is_total())
        for column in ["Proceeds", "Cost", "Gain"] {
          expect row.sum(column) == parts.sum(part => part.sum(column))
        }

        gain += row.sum("Gain")
      } else if row.has("Gain") {
        expect row.sum("Proceeds") - row.sum("Cost") == row.sum("Gain")
      }
    }
  }

  expect gain.units == expected.outcomes.sum(outcome => outcome.gains[Int(method)])
}

data Parcel { shares: Shares = 0, cost: Money = 0 }

fn Parcel.plus(self, other: Parcel) -> Parcel {
  Parcel { shares: @shares + other.shares, cost: @cost + other.cost }
}

fn Parcel.minus(self, other: Parcel) -> Parcel {
  Parcel { shares: @shares - other.shares, cost: @cost - other.cost }
}

fn parcel_in(row: PrintedRow, shares_column: Str, cost_column: Str) -> Parcel {
  Parcel { shares: row.shares(shares_column), cost: row.cost(cost_column) }
}

// This follows each lot down the page, by its security, its name, its date and its line.
test "each lot's printed shares and cost carry on from one table to the next" (plan: Plan) {
  method = each(Method.all)
  var held = Map<Text, Parcel>()
  for passage in passages_in(paper_of(model_of(plan.first(20)).history)) {
    security = passage.security else continue
    if passage.purchase() is some((name, shares, cost)) and passage.line is some(line) {
      held["{security} {name} {passage.date()} {line}"] = Parcel { shares, cost }
    }

    for row in passage.rows_under(method) {
      if row.is_total() { continue }
      key = "{security} {row.cells["Lot"]} {row.cells["Bought"]} {row.cells["Line"]}"

      // A lot from elsewhere starts with nothing.
      if row.cells["Lot"].has('/') { _ = held.get_or_insert(key, Parcel {}) }
      edit lot = held.get(key) else panic("no purchase for {key}")
      if row.has("Gain") {
        lot = lot.minus(parcel_in(row, "Shares", "Cost"))
      } else if row.has("Cost left") {
        expect lot == parcel_in(row, "Shares before", "Cost before")
        expect lot.cost - row.cost("Cost carried out") == row.cost("Cost left")
        lot = parcel_in(row, "Shares left", "Cost left")
      } else if row.has("Cost carried in") {
        lot = lot.plus(parcel_in(row, "Shares carried in", "Cost carried in"))
        expect lot == parcel_in(row, "Shares held", "Cost held")
      } else if row.has("Shares after") {
        expect lot == parcel_in(row, "Shares before", "Cost, unchanged")
        lot.shares = row.shares("Shares after")
      } else {
        expect lot == parcel_in(row, "Shares held", "+ Cost held")
      }
    }
  }
}

test "what one trace carries out of a purchase, another carries in" (plan: Plan) {
  method = each(Method.all)
  var in_transit = Map<Text, Parcel>()
  for passage in passages_in(paper_of(model_of(plan.first(20)).history)) {
    entry = "{passage.title} {passage.line else continue}"
    new_shares = passage.columns.first_where(title => title.starts_with("Shares of "))
    for row in passage.rows_under(method) {
      purchase = if row.is_total() { "all" } else { row.cells["Line"] }
      edit carried = in_transit.get_or_insert("{entry} {purchase}", Parcel {})
      if new_shares is some(column) {
        carried = carried.plus(parcel_in(row, column, "Cost carried out"))
      } else if row.has("Cost carried in") {
        carried = carried.minus(parcel_in(row, "Shares carried in", "Cost carried in"))
      }
    }
  }

  expect in_transit.all((_, carried) => carried == Parcel {})
}

test "the gains and the reconciliation are printed as the model has them" (plan: Plan) {
  expected = model_of(plan.first(30))
  text = paper_for(expected.history)
  gains = expected.gains_by_year("01-01").join("\n")
  expect text.contains("Tax year Security Oldest-first Named-lot Average-cost\n{gains}\n\n")

  costs = Method.all.flat_map(method => {
    expected.reconciliation(Int(method)).map(row => "{method.title} {row}")
  })

  carried = if expected.has_carries() { " + Carried out - Carried in" } else { "" }
  expect text.contains("Cost of sales + Cost held{carried} = Cost paid\n{costs.join("\n")}\n\n")
}

test "every sale is printed once, with the model's gain under each method" (plan: Plan) {
  expected = model_of(plan.first(30))
  passages = passages_in(paper_of(expected.history))
  sales = expected.outcomes.filter(outcome => outcome.is_sale).sorted_by(sale => sale.security[..])
  for method in Method.all {
    rows = passages.flat_map(passage => passage.rows_under(method))
    expect rows.filter(row => row.cells["Lot"] == "Total").map(row => copy row.cells["Gain"])
      == sales.map(sale => sums_text([sale.gains[Int(method)]]))
  }
}

test "the front page lists just the replayed entries that changed nothing" (plan: Plan) {
  expected = model_of(plan.first(30))
  entries = case_of(expected.history).run.history.entries
  front = paper_for(expected.history).cut_text("Gains by tax year").0
  for position, outcome in expected.outcomes {
    warning = outcome.warning() else continue
    expect front.contains("(line {entries[position].line})\n{warning}.")
  }

  expect front.count("changed nothing.")
    == expected.outcomes.count(outcome => outcome.idle_with is not none)
}

fn unnumbered_paper(rows: [Text]) -> List<Passage> {
  var passages = passages_in(paper_of(full_heading + rows.join("\n")))
  for edit passage in passages {
    passage.line = none
    for edit row in passage.rows { _ = row.cells.swap_remove("Line") }
  }

  // These say which file it was, and which way it ran.
  passages.filter(passage => {
    not ["SHA-256", "The file", "Entries"].any(start => passage.title.starts_with(start))
  })
}

test "reversing a history changes only the line numbers in its paper" (plan: Plan) {
  in_order = model_of(Plan { ..plan.first(20), layout: :by_date }).history.lines()[1..]
  if in_order[0][..10] == in_order[in_order.size - 1][..10] { return }

  // A security goes by its first spelling, so the rows don't all have the same one.
  rows = List.filled_by(in_order.size, at => {
    if at % 2 == 0 { Text(in_order[at]) } else { in_order[at].upper_ascii() }
  })

  expect unnumbered_paper(rows.reversed()) == unnumbered_paper(rows)
}
