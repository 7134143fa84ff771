// Where the cost of a purchase or a security came from, and where it went.
import ./amounts { Money }
import ./book { Book }

pub data Outlay {
  assigned: Money = 0,
  held: Money = 0,
  carried_out: i128 = 0,  // These two are in cents, as a book's are.
  carried_in: i128 = 0,
  paid: Money = 0,
}

// The parts of an outlay, in the order in which the screen and the paper add them up.
pub table Item | title: Str      | is_carried: Bool {
  assigned     | "Cost of sales" | false
  held         | "+ Cost held"   | false
  carried_out  | "+ Carried out" | true
  carried_in   | "- Carried in"  | true
  paid         | "= Cost paid"   | false
}

pub fn Outlay.of(book: Book) -> Outlay {
  var outlay = Outlay {}
  outlay.add(book)
  outlay
}

pub fn Outlay.add(edit self, book: Book) {
  @assigned += book.assigned
  @held += book.cost_held()
  @carried_out += book.carried_out
  @carried_in += book.carried_in
  @paid += book.paid
}

pub fn Outlay.cents(self, item: Item) -> i128 {
  match item {
    :assigned => @assigned.units
    :held => @held.units
    :carried_out => @carried_out
    :carried_in => @carried_in
    :paid => @paid.units
  }
}
