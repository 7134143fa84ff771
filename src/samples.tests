// The samples that several modules' tests use. A history begins with its heading, unless it's to
// follow another.
import system { FakeDisk }
import ./amounts { Money, Shares }
import ./book { Book, Lot }
import ./case_file { CaseFile }
import ./matching { Method }
import ./paper
import ./reading { read }
import ./replay { Replay }
import ./years { YearStart }

pub const heading = "date,action,security,shares,amount,fee,ratio,lot\n"

// Two lots of ACME, a split and two sales, with another security in between.
pub const acme = heading + """
  2019-03-04,buy,ACME,100,990.00,10.00,,first
  2020-06-01,buy,ACME,100,3000.00,,,second
  2020-07-01,buy,BOLT,3,100.00,,,
  2021-01-15,split,ACME,,,,2 for 1,
  2022-02-01,sell,ACME,250,5000.00,,,second=200; first=50
  2022-05-01,sell,BOLT,1,30.00,,,
  2023-09-01,sell,ACME,50,1500.00,,,

  """

// To follow `acme`, which leaves 100 shares. The entries after the first would be fine.
pub const oversale = """
  2024-01-10,sell,ACME,101,9000.00,,,
  2024-02-10,buy,ACME,500,7000.00,,,
  2024-03-10,sell,BOLT,1,8000.00,,,

  """

// With a split of 2 for 1 between them the gain is 2,500.00, and without one it's 2,000.00.
pub const the_purchase = "{heading}2020-01-10,buy,ACME,100,1000.00,,,\n"
pub const the_sale = "2022-03-01,sell,ACME,100,3000.00,,,\n"

// The day's split comes before its sale.
pub const newest_first = heading + """
  2021-06-01,sell,ACME,100,3000.00,,,
  2021-06-01,split,ACME,,,,2 for 1,
  2020-01-10,buy,ACME,100,1000.00,,,

  """

// Merges and spin-offs need two more columns.
pub const full_heading = "date,action,security,shares,amount,fee,ratio,lot,into,percent\n"

const lot_a = "2019-01-10,buy,ACME,100,1000.00,,,a,,\n"
const lot_b = "2020-01-10,buy,ACME,100,3000.00,,,b,,\n"
pub const the_purchases = "{full_heading}{lot_a}{lot_b}"

// To follow the purchases. It names them in the other order.
pub const sale_of_both = "2022-03-01,sell,ACME,150,6000.00,,,b; a,,\n"

pub const renamed = """
  {the_purchases}2021-06-01,merge,ACME,,,,1 for 1,,NOVA,
  2022-03-01,sell,NOVA,50,2500.00,,,ACME/b,,

  """

// BOLT's own lot was bought between ACME's two.
pub const merged = full_heading + """
  {lot_a}2019-07-01,buy,BOLT,100,5000.00,,,,,
  {lot_b}2021-06-01,merge,ACME,,,,1 for 2,,BOLT,
  2022-03-01,sell,BOLT,100,8000.00,,,2019-07-01,,

  """

// The year is mistyped, so nothing is held yet.
pub const early_spinoff = "{the_purchases}2012-06-01,spinoff,ACME,,,,1 for 1,,BOLT,20\n"

// The methods hold different lots at the spin-off.
pub const spun_off = """
  {the_purchases}2020-09-01,sell,ACME,100,4000.00,,,b,,
  2021-06-01,spinoff,ACME,,,,0.5 for 1,,BOLT,20
  2022-03-01,sell,BOLT,50,900.00,,,,,

  """

pub fn case_of(history: Str, year_start: YearStart = YearStart {}) -> CaseFile {
  CaseFile.read("client.csv", history, year_start) catch e { panic("a bad sample: {e.problems}") }
}

pub fn replay_of(history: Str) -> Replay { case_of(history).run }

pub fn problems_in(text: Str) -> Text {
  _ = read(text) catch e {
    return e.problems.map(problem => "{problem.line}: {problem.message}").join("\n")
  }

  ""
}

pub fn paper_of(history: Str, chosen: Method? = none) -> Text {
  var text = ""
  paper.write(case_of(history), chosen, none, piece => text.add(piece))
  text
}

pub fn disk_with_history() -> FakeDisk {
  var disk = FakeDisk.new()
  disk.files["client.csv"] = copy acme.bytes
  disk
}

pub fn book_of(lots: [(Shares, Money)]) -> Book {
  var held = Book.new()
  for purchase, (shares, cost) in lots { held.buy(Lot { purchase, shares, cost }) }
  held
}
