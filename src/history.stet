// A client's dealings, in the order in which they're replayed.
import time { Date }
import ./amounts { Money }
import ./holding { Action }

pub data Entry {
  line: Size,
  date: Date,
  security: Size,  // A position in the history's `securities`.
  action: Action,
  lot_name: Text = "",  // Only a purchase has one.
  fee: Money = 0,       // This is already counted in the action's cost or proceeds.
  note: Text = "",
}

pub fn Entry.carries_into(self, security: Int) -> Bool {
  @action is :carry(carry) and carry.into == security
}

pub fn Entry.involves(self, security: Int) -> Bool {
  @security == security or @carries_into(security)
}

// The entries that change a holding without a purchase or a sale.
pub table Change | noun: Str  | verb: Str {
  split          | "split"    | "splits"
  merge          | "merge"    | "merges"
  spinoff        | "spin-off" | "spins off from"
}

pub fn Entry.change(self) -> Change? {
  match @action {
    :buy(_) | :sell(_) => none
    :split(_) => :split
    :carry(carry) if carry.kind is :merge => :merge
    :carry(_) => :spinoff
  }
}

// For each purchase whose lot may have been in a security, how many others were there before it.
pub type LotNumbers = Map<Size, Size>

pub data History {
  securities: List<Text>,
  entries: List<Entry>,
  lot_numbers: List<LotNumbers> = [],  // There's one for each security.
  was_reordered: Bool = false,
  is_newest_first: Bool = false,  // Each day's entries were taken from the bottom of the file up.
}

// What a purchase's lot is called in that security.
pub fn History.lot_name(self, security: Size, purchase: Size) -> Text {
  @entries[purchase].lot_name_in(security, @securities)
}

pub fn Entry.lot_name_in(self, security: Size, securities: [Text]) -> Text {
  if @security == security { @lot_name } else { carried_name(securities, self) }
}

pub fn carried_name(securities: [Text], purchase: Entry) -> Text {
  "{securities[purchase.security]}/{purchase.lot_name}"
}

// What's wrong with a line of a history's file.
pub data Problem { line: Size, message: Text }
