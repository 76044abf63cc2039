// The colors and signs that the screens share. Nothing is told by color alone.
import extra/tui { Color, Style }
import ./piece { Kind }

pub const plain = Style {}
pub const strong = Style { bold: true }
pub const faint = Style { dim: true }
pub const good = Style { color: :green }
pub const costly = Style { color: :yellow }
pub const wrong = Style { color: :red, bold: true }

pub const flag = "✗"

pub table kind_color(kind: Kind) -> Color {
  :routine => :cyan
  :data    => :magenta
}

pub table kind_sign(kind: Kind) -> Str {
  :routine => "ƒ"
  :data    => "▦"
}

pub fn switches_text(count: Int) -> Text {
  "{count.with_commas()} {if count == 1 { "switch" } else { "switches" }}"
}
