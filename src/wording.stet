// The sentences that the screen and the working paper share.
import ./amounts { Shares, money_text, shares_text, shares_text_within }
import ./history { Entry, History }
import ./holding { Refusal }
import ./matching { Pick }
import ./replay { Replay }

// A few words, for a row of a list. `room` is the most columns that a share count may take.
pub fn summary(dealings: History, entry: Entry, room: Int = Int.max_value()) -> Text {
  security = dealings.securities[entry.security]
  match entry.action {
    :buy(purchase) => "Buy {shares_text_within(purchase.shares, room)} {security}"
    :split(ratio) => "Split {security} {ratio}"
    :sell(sale) => "Sell {shares_text_within(sale.shares, room)} {security}"
    :carry(carry) => {
      into = dealings.securities[carry.into]
      match carry.kind {
        :merge => "Merge {security} into {into} {carry.ratio}"
        :spinoff(_) => "Spin off {into} from {security} {carry.ratio}"
      }
    }
  }
}

pub fn description(dealings: History, entry: Entry) -> Text {
  fee = if entry.fee == 0 { "" } else { " after a fee of {money_text(entry.fee)}" }
  terms = match entry.action {
    :buy(purchase) => " for {money_text(purchase.cost)}{fee}"
    :carry(carry) if carry.kind is :spinoff(percent) =>
      " with {percent.text().without_trailing_zeros()}% of the cost"
    :split(_) | :carry(_) => ""
    :sell(sale) => " for {money_text(sale.proceeds)}{fee}"
  }

  "{entry.date} {summary(dealings, entry)}{terms} (line {entry.line})"
}

pub fn naming(picks: [Pick]) -> Text {
  if picks.is_empty() { return "No lots are named, so named-lot takes the oldest." }
  names = picks.map(pick => {
    if pick.shares is some(shares) { "{pick.name}={shares_text(shares)}" } else { copy pick.name }
  })

  "Lots named: {names.join("; ")}"
}

pub fn idle(entry: Entry, held: Shares) -> Text {
  if held == 0 {
    change = entry.change() else panic("a purchase or a sale isn't idle")
    return "No shares were held, so this {change.noun} changed nothing. Check its date."
  }

  "The holding stayed at {shares_text(held)}, so this split changed nothing. Check its ratio."
}

// This is none if every entry changed something.
pub fn idle_summary(run: Replay) -> Text? {
  first = run.history.entries[try run.idle_entries.keys().min()]
  count = run.idle_entries.size
  subject = if count == 1 { "It's" } else { "The first is" }
  "{count.with_noun("entry", "entries")} changed nothing. {subject} at line {first.line}."
}

pub fn reason(entry: Entry, refusal: Refusal) -> Text {
  sold = if entry.action is :sell(sale) { shares_text(sale.shares) } else { "" }
  match refusal {
    :oversold(held) => "It sells {sold} and the holding is {shares_text(held)}. A purchase or a split may be missing."
    :badly_named(:not_held(name)) => "It names lot \"{name}\", which named-lot doesn't hold."
    :badly_named(:too_small(name, held)) =>
      "It takes more from lot \"{name}\" than the {shares_text(held)} that named-lot holds."
    :badly_named(:wrong_total(named)) =>
      "It sells {sold}, but the lots that it names come to {shares_text(named)}."
    :too_many_shares => "It would leave more shares than can be counted."
  }
}
