// The colors and signs that the screens share. Nothing is told by color alone.
import extra/tui { Style }
import ./cartridge { Rate }
import ./piece { Kind }
import ./sight { Link, Reach }

pub const plain = Style {}
pub const strong = Style { bold: true }
pub const faint = Style { dim: true }
pub const good = Style { color: :green }
pub const costly = Style { color: :yellow }
pub const wrong = Style { color: :red, bold: true }

pub const flag = "✗"
pub const mark = "●"
pub const pin = "⚑"

pub table kind_style(kind: Kind) -> Style {
  :routine => Style { color: :cyan }
  :data    => Style { color: :magenta }
}

pub table kind_sign(kind: Kind) -> Str {
  :routine => "ƒ"
  :data    => "▦"
}

pub table reach_style(reach: Reach) -> Style {
  :direct       => good
  :switched     => costly
  :out_of_sight => wrong
  :undecided    => faint
}

pub fn link_sign(link: Link) -> Str {
  if link.reach is :out_of_sight { flag } else if link.is_outgoing { "→" } else { "←" }
}

pub fn rate_text(rate: Rate) -> Text {
  if rate == 0 { "now and then" } else { "{rate.with_commas()} a frame" }
}

pub fn switches_text(count: Int) -> Text {
  "{count.with_commas()} {if count == 1 { "switch" } else { "switches" }}"
}
