// The dialog that lists every key and sign.
import extra/term_ui as ui
import ./forms { Status }
import ./look

const editing_keys: List<(Text, Text)> = [
  ("←↑↓→ hjkl", "select a piece"),
  ("f", "next flagged piece"),
  ("PgUp PgDn", "scroll its uses"),
  ("a", "add a piece"),
  ("e Enter", "edit it"),
  ("u", "say what it uses"),
  ("d Delete", "delete it"),
  ("z y", "undo, redo"),
  ("w", "write the address map"),
]

const moving_keys: List<(Text, Text)> = [
  ("Space", "mark or unmark it"),
  ("Esc", "unmark everything"),
  ("m", "move the marked here"),
  ("0-9", "send to that bank"),
  ("x", "send to the shelf"),
  ("s", "suggest moves"),
  ("o", "plan the whole game"),
  ("p", "pin against s and o"),
  ("+ -", "add or remove a bank"),
  ("q", "quit"),
]

pub fn show() -> Status {
  var status = Status.open
  ui.dialog("help", "Keys and signs", width: :fixed(76), () => {
    ui.row(() => {
      key_column(editing_keys, 11)
      key_column(moving_keys, 7)
    })

    ui.separator()
    ui.text("The console sees the fixed bank and one other, so the rest are hidden.")
    ui.text("Using a piece in a switchable bank from outside it costs two switches.")
    ui.text("o shows its plan first. There, + and - try more or fewer banks.")
    ui.separator()
    legend()
    if ui.is_pressed(:escape)
        or ui.is_pressed(:enter)
        or ui.is_pressed(:char('?'))
        or ui.is_pressed(:char('q')) {
      status = :closed
    }
  })

  status
}

fn key_column(rows: [(Text, Text)], key_width: Size) {
  ui.column(width: :fill, () => {
    for (key, action) in rows {
      ui.row(() => {
        ui.label(key, style: look.strong, width: :fixed(key_width))
        ui.label(action)
      })
    }
  })
}

fn legend() {
  ui.row(gap: 3, () => {
    ui.label("{look.kind_sign(:routine)} ▓ routine", style: look.kind_style(:routine))
    ui.label("{look.kind_sign(:data)} ▒ data", style: look.kind_style(:data))
    ui.label("░ padding", style: look.costly)
    ui.label("· free", style: look.faint)
    ui.label("█ selected", style: look.strong)
    ui.label("{look.mark} marked")
  })

  ui.row(gap: 3, () => {
    ui.label("{look.flag} out of sight", style: look.wrong)
    ui.label("→ used by this piece")
    ui.label("← uses this piece")
    ui.label("{look.pin} pinned")
  })
}
