// What the colors mean. Nothing is shown by color alone.
import extra/tui { Style }
import ./amounts { Money }

pub const plain = Style {}
pub const strong = Style { bold: true }
pub const muted = Style { dim: true }
pub const alarm = Style { color: :red, bold: true }

pub fn of_gain(gain: Money) -> Style {
  Style { color: if gain < 0 { :red } else if gain > 0 { :green } else { :usual } }
}
