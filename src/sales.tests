import ./samples { case_of, sale_of_both, spun_off, the_purchases }
import ./years { YearStart }

fn file_for(case: CaseFile, chosen: Method?) -> Text {
  var text = ""
  write(case, chosen, piece => text.add(piece))
  text
}

fn rows_for(history: Str, chosen: Method?) -> List<Text> {
  file_for(case_of(history), chosen).lines()[1..].map(line => Text(line))
}

test "a sale has a row for each lot, with the methods and the lots in the paper's order" {
  expect file_for(case_of(the_purchases + sale_of_both), none) == """
    method,tax_year,security,sold,sale_line,lot,bought,purchase_line,shares,proceeds,cost,gain
    Oldest-first,2022,ACME,2022-03-01,4,a,2019-01-10,2,100,4000.00,1000.00,3000.00
    Oldest-first,2022,ACME,2022-03-01,4,b,2020-01-10,3,50,2000.00,1500.00,500.00
    Named-lot,2022,ACME,2022-03-01,4,a,2019-01-10,2,50,2000.00,500.00,1500.00
    Named-lot,2022,ACME,2022-03-01,4,b,2020-01-10,3,100,4000.00,3000.00,1000.00
    Average-cost,2022,ACME,2022-03-01,4,a,2019-01-10,2,75,3000.00,750.00,2250.00
    Average-cost,2022,ACME,2022-03-01,4,b,2020-01-10,3,75,3000.00,2250.00,750.00

    """
}

test "a history with no sales has only the heading" {
  expect file_for(case_of(the_purchases), none) == heading
}

test "sales are in the order of the replay, across all securities" {
  history = """
    {the_purchases}2020-02-03,buy,BOLT,10,100.00,,,,,
    2023-01-05,sell,ACME,10,400.00,,,,,
    2021-05-04,sell,BOLT,4,60.00,,,,,
    """
  expect rows_for(history, :oldest_first) == [
    "Oldest-first,2021,BOLT,2021-05-04,6,2020-02-03,2020-02-03,4,4,60.00,40.00,20.00",
    "Oldest-first,2023,ACME,2023-01-05,5,a,2019-01-10,2,10,400.00,100.00,300.00",
  ]
}

test "a lot that was spun off has its carried name and its purchase's date" {
  expect rows_for(spun_off, :named_lot) == [
    "Named-lot,2020,ACME,2020-09-01,4,b,2020-01-10,3,100,4000.00,3000.00,1000.00",
    "Named-lot,2022,BOLT,2022-03-01,6,ACME/a,2019-01-10,2,50,900.00,200.00,700.00",
  ]
}

test "figures have no commas, and a lot with cost but no shares has a row" {
  history = """
    2020-01-01,buy,A,0.000001,5.00,,,dust
    2020-01-02,buy,A,"10,000,000","2,000,000.00",,,rest
    2020-01-03,split,A,,,,1 for 10,
    2020-01-04,sell,A,"1,000,000",0,"1,000.00",,
    """
  expect rows_for(history, :oldest_first) == [
    "Oldest-first,2020,A,2020-01-04,5,dust,2020-01-01,2,0,0.00,5.00,-5.00",
    "Oldest-first,2020,A,2020-01-04,5,rest,2020-01-02,3,1000000,-1000.00,2000000.00,-2001000.00",
  ]
}

// Each name is typed in the history just as it should be saved.
test "a name is saved as it is, and is quoted only if it has a comma or a quote" {
  name = each(`"1,000 Oaks"`, `"5"" Pipe"`, "Café S.A.", "O'Neil & Co", "#1", "-A", "@B", "007")
  history = """
    date,action,security,shares,amount,lot
    2020-01-01,buy,{name},1,1,{name}
    2020-01-02,sell,{name},1,3,{name}
    """
  expect file_for(CaseFile.read("client.csv", history, YearStart {}), :named_lot)
    == "{heading}Named-lot,2020,{name},2020-01-02,3,{name},2020-01-01,2,1,3.00,1.00,2.00\n"
}
