// What the colors mean. Nothing is shown by color alone.
import extra/tui { Color, Style }
import ./amounts { Money }

pub const plain = Style {}
pub const strong = Style { bold: true }
pub const muted = Style { dim: true }
pub const alarm = Style { color: :red, bold: true }

const lot_colors: [Color; 4] = [:cyan, :yellow, :magenta, :numbered(12)]

pub fn of_lot(lot_number: Size) -> Style {
  Style { color: lot_colors[lot_number % lot_colors.size] }
}

pub fn of_gain(gain: Money) -> Style {
  Style { color: if gain < 0 { :red } else if gain > 0 { :green } else { :usual } }
}
