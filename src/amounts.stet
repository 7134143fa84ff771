// Exact money and share counts: reading them, showing them, and sharing them out.
import decimal

pub type Money = Decimal(2)
pub type Shares = Decimal(6)

// Reads a number such as 1234.5 or 1,234.50, which has no sign, as a count of its last place.
// Anything that could mean something else, such as 12,5 or 1e3, is refused, and nothing is rounded.
pub fn read_units(text: Str, places: Int) -> Int? {
  plain = text.replace(",", "")
  if not plain.bytes.all(byte => byte.is_digit() or byte == '.') { return none }
  if text != plain and (text != plain.with_commas() or text.starts_with("0")) { return none }
  decimal.read_entered(plain, places)
}

pub fn read_money(text: Str) -> Money? { Money.units(try read_units(text, 2)) }

pub fn read_shares(text: Str) -> Shares? { Shares.units(try read_units(text, 6)) }

pub fn money_text(amount: Money) -> Text { amount.text().with_commas() }

// This is for a sum that may be more than Money holds.
pub fn cents_text(cents: i128) -> Text { decimal.text(cents, 2).with_commas() }

pub fn shares_text(shares: Shares) -> Text { shares.text().without_trailing_zeros().with_commas() }

// Leaves off what's past two places, and marks that with a ~.
pub fn short_shares_text(shares: Shares) -> Text {
  short = Shares.units(shares.units - shares.units % 10_000)
  if short == shares { shares_text(shares) } else { "~{shares_text(short)}" }
}

// If even the short form is too wide, the count is left out, since a piece would read as another.
pub fn shares_text_within(shares: Shares, columns: Int) -> Text {
  for text in [shares_text(shares), short_shares_text(shares)] {
    if text.size <= columns { return text }
  }

  "…"
}

// `amount * numerator / denominator` to the nearest whole number, with a half rounded up.
pub spec fn rounded(amount: Int, numerator: Int, denominator: Int) -> Int {
  if denominator > 0 { (amount * numerator + denominator / 2) / denominator } else { 0 }
}

// `part` is less than one unit from `whole * numerator / denominator`, so it's exact if that
// divides evenly.
pub spec fn is_fraction(part: Int, whole: Int, numerator: Int, denominator: Int) -> Bool {
  -denominator < part * denominator - whole * numerator < denominator
}

// Multiplies each part by a fraction. What one part gains or loses by rounding is carried to the
// next, so the total is rounded only once, and no cent or share goes missing between the parts.
pub fn prorate(parts: [Int], numerator: Int, denominator: Int) -> List<Int> {
  require numerator >= 0, denominator > 0
  require every part in parts { part >= 0 }

  claim result.size == parts.size
  claim result.sum() == rounded(parts.sum(), numerator, denominator)
  claim every i in 0..parts.size { is_fraction(result[i], parts[i], numerator, denominator) }
  claim every i in 0..parts.size { result[i] >= 0 }
  claim if numerator <= denominator {
    every i in 0..parts.size { result[i] <= parts[i] }
  }

  var scaled = List<Int>(), carry = denominator / 2
  for at, part in parts {
    invariant 0 <= carry < denominator and scaled.size == at
    invariant scaled.sum() * denominator + carry == parts[..at].sum() * numerator + denominator / 2

    due = i128(part) * numerator + carry
    scaled.push(Int(due / denominator))
    carry = Int(due % denominator)
  }

  scaled
}
