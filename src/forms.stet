// What the dialogs share.
import extra/term_ui as ui
import ./look

// What a dialog says of itself after each pass. One may close so that a plan is shown in its place.
pub type Status = open | closed | closed_for_plan

// Reads a number in decimal, or in hex after $ or 0x.
pub fn parse_number(typed: Str) -> Int? {
  text = typed.trim()
  hex = text.strip_prefix("$") else text.strip_prefix("0x")
  if hex is some(digits) { digits.parse_digits(16) } else { text.parse_digits(10) }
}

// A text input with a title, which is also its name. Returns true at Enter.
pub fn field(title: Str, edit value: Text, placeholder: Str) -> Bool {
  var is_entered = false
  titled(title, () => is_entered = ui.text_input(title, edit value, placeholder: placeholder))
  is_entered
}

pub fn titled(title: Str, control: fn()) {
  ui.row(() => {
    is_focused = ui.has_focus(title)
    ui.label(
      "{if is_focused { "▸" } else { " " }} {title}",
      style: if is_focused { look.strong } else { look.plain },
      width: :fixed(13),
    )
    control()
  })
}

// The end of a form: what's wrong with it, if anything, and its keys.
pub fn footer(problem: Str, keys: Str) {
  if problem.is_empty() { ui.label("") } else { ui.text(problem, style: look.costly) }
  ui.text(keys, style: look.faint)
}

test parse_number {
  " 256 "  => 256
  "$1fF"   => 511
  "0x4000" => 16_384
  ""       => none
  "$"      => none
  "-1"     => none
  "1k"     => none
}
