import ./amounts { Money }
import ./model { Plan, model_of, sums_text }
import ./printed { passages_in }
import ./samples { case_of, paper_of, sale_of_both, spun_off, the_purchases }
import ./years { YearStart }

fn file_for(case: CaseFile, chosen: Method?) -> Text {
  var text = ""
  write(case, chosen, piece => text.add(piece))
  text
}

fn rows_for(history: Str, chosen: Method?) -> List<Text> {
  file_for(case_of(history), chosen).lines()[1..].map(line => Text(line))
}

test "a sale has a row for each lot, with the methods and the lots in the paper's order" {
  expect file_for(case_of(the_purchases + sale_of_both), none) == """
    method,tax_year,security,sold,sale_line,lot,bought,purchase_line,shares,proceeds,cost,gain
    Oldest-first,2022,ACME,2022-03-01,4,a,2019-01-10,2,100,4000.00,1000.00,3000.00
    Oldest-first,2022,ACME,2022-03-01,4,b,2020-01-10,3,50,2000.00,1500.00,500.00
    Named-lot,2022,ACME,2022-03-01,4,a,2019-01-10,2,50,2000.00,500.00,1500.00
    Named-lot,2022,ACME,2022-03-01,4,b,2020-01-10,3,100,4000.00,3000.00,1000.00
    Average-cost,2022,ACME,2022-03-01,4,a,2019-01-10,2,75,3000.00,750.00,2250.00
    Average-cost,2022,ACME,2022-03-01,4,b,2020-01-10,3,75,3000.00,2250.00,750.00

    """
}

test "a history with no sales has only the heading" {
  expect file_for(case_of(the_purchases), none) == heading
}

test "sales are in the order of the replay, across all securities" {
  history = """
    {the_purchases}2020-02-03,buy,BOLT,10,100.00,,,,,
    2023-01-05,sell,ACME,10,400.00,,,,,
    2021-05-04,sell,BOLT,4,60.00,,,,,
    """
  expect rows_for(history, :oldest_first) == [
    "Oldest-first,2021,BOLT,2021-05-04,6,2020-02-03,2020-02-03,4,4,60.00,40.00,20.00",
    "Oldest-first,2023,ACME,2023-01-05,5,a,2019-01-10,2,10,400.00,100.00,300.00",
  ]
}

test "a lot that was spun off has its carried name and its purchase's date" {
  expect rows_for(spun_off, :named_lot) == [
    "Named-lot,2020,ACME,2020-09-01,4,b,2020-01-10,3,100,4000.00,3000.00,1000.00",
    "Named-lot,2022,BOLT,2022-03-01,6,ACME/a,2019-01-10,2,50,900.00,200.00,700.00",
  ]
}

test "figures have no commas, and a lot with cost but no shares has a row" {
  history = samples.heading + """
    2020-01-01,buy,A,0.000001,5.00,,,dust
    2020-01-02,buy,A,"10,000,000","2,000,000.00",,,rest
    2020-01-03,split,A,,,,1 for 10,
    2020-01-04,sell,A,"1,000,000",0,"1,000.00",,
    """
  expect rows_for(history, :oldest_first) == [
    "Oldest-first,2020,A,2020-01-04,5,dust,2020-01-01,2,0,0.00,5.00,-5.00",
    "Oldest-first,2020,A,2020-01-04,5,rest,2020-01-02,3,1000000,-1000.00,2000000.00,-2001000.00",
  ]
}

// Each name is typed in the history just as it should be saved.
test "a name is saved as it is, and is quoted only if it has a comma or a quote" {
  name = each(`"1,000 Oaks"`, `"5"" Pipe"`, "Café S.A.", "O'Neil & Co", "#1", "-A", "@B", "007")
  history = """
    date,action,security,shares,amount,lot
    2020-01-01,buy,{name},1,1,{name}
    2020-01-02,sell,{name},1,3,{name}
    """
  expect file_for(case_of(history), :named_lot)
    == "{heading}Named-lot,2020,{name},2020-01-02,3,{name},2020-01-01,2,1,3.00,1.00,2.00\n"
}

// The file's rows under its heading, as a spreadsheet would read them.
fn cells_for(case: CaseFile, chosen: Method?) -> List<List<Text>> {
  var rows = csv.rows(file_for(case, chosen), ',') catch e { panic("it isn't CSV: {e}") }
  rows.split_off(1)
}

fn cents_in(cell: Str) -> Int { (Money.read(cell) else panic("no sum")).units }

// The year starts on the day of an entry, where a sale could fall on the wrong side.
test "the rows' gains add up to the model's totals by year and security" (plan: Plan, entry: u8) {
  expected = model_of(Plan { ..plan.first(30), may_stop: false })
  day = "{expected.outcomes[entry % expected.outcomes.size].date}".last_bytes(5)
  start = YearStart.read(each(day, "01-01")) else YearStart {}
  var sums = Map<Text, [Int; 3]>()
  for row in cells_for(case_of(expected.history, start), none) {
    method = Method.all.find_where(method => method.title == row[0]) else panic("no method")
    sums.get_or_insert("{row[1]} {row[2]}", [0; 3])[method] += cents_in(row[11])
  }

  expect sums.map((subject, gains) => "{subject} {sums_text(gains)}").sorted()
    == expected.gains_by_year("{start}").filter(total => not total.contains("All "))
}

// Retypes the sales from the paper's traces, as its reader used to, and leaves out the tax year.
fn retyped(paper: Str) -> List<List<Text>> {
  var rows = List<List<Text>>()
  for passage in passages_in(paper) {
    security = passage.security_sold() else continue
    line = passage.line else panic("a sale has no line")
    for row in passage.rows {
      if row.is_total() { continue }
      sale: List<Text> = [row.cells["Method"], security, passage.date(), line]
      columns = ["Lot", "Bought", "Line", "Shares", "Proceeds", "Cost", "Gain"]
      rows.push(sale + columns.map(column => row.cells[column].replace(",", "")))
    }
  }

  rows
}

test "the rows are those of the paper's traces, in the order of the replay" (plan: Plan) {
  history = model_of(Plan { ..plan.first(20), may_stop: false }).history
  case = case_of(history)
  chosen: Method? = each(none, :oldest_first, :named_lot, :average_cost)
  traced = retyped(paper_of(history, chosen))
  expect cells_for(case, chosen).map(row => row[..1] + row[2..])
    == case.run.history.entries.flat_map(entry => traced.filter(row => row[3] == "{entry.line}"))
}
