// The dialog that adds a piece, or edits one.
import extra/term_ui as ui
import ./app { App }
import ./console { bank_size }
import ./forms { Status }
import ./piece { Alignment, Kind, Name, Piece, PieceSize }

// `editing` is none for a new piece, and `kind` is a position in `Kind.all`.
pub type PieceForm {
  editing: Name? = none,
  name: Text = "",
  size: Text = "",
  alignment: Text = "",
  kind: Size = 0,
  problem: Text = "",
}

type Mistake { field: Text, advice: Text }

pub fn PieceForm.blank() -> PieceForm { PieceForm {} }

pub fn PieceForm.of(piece: Piece) -> PieceForm {
  PieceForm {
    editing: piece.name,
    name: piece.name,
    size: "{piece.size}",
    alignment: "{piece.alignment}",
    kind: Int(piece.kind),
  }
}

pub fn PieceForm.show(edit self, edit state: App) -> Status {
  var status = Status.open
  title = if @editing is some(name) { "Edit {name}" } else { "Add a piece to {state.lane.title()}" }
  ui.dialog("piece", title, width: :fixed(60), () => {
    entered = [
      forms.field("Name", edit @name, "such as draw_hero"),
      forms.field("Size", edit @size, "in bytes, such as 640 or $280"),
      forms.field("Alignment", edit @alignment, "1"),
    ]
    forms.titled("Kind", () => ui.tabs("Kind", ["Routine", "Data"], edit @kind))
    forms.footer(@problem, "Tab next field   ←→ kind   Enter save   Esc cancel")

    if entered.has(true) or ui.is_pressed(:enter) { status = @submit(edit state) }
    if ui.is_pressed(:escape) { status = :closed }
  })

  status
}

fn PieceForm.submit(edit self, edit state: App) -> Status {
  piece = @parse() catch mistake {
    @problem = mistake.advice
    ui.focus(mistake.field)
    return :open
  }

  (if @editing is some(name) {
    state.revise(name, piece)
  } else {
    state.add(piece)
  }) catch refusal {
    @problem = "{refusal}"
    return :open
  }

  :closed
}

fn PieceForm.parse(self) -> Piece {
  name = Name.of(@name.trim()) else fail Mistake {
    field: "Name",
    advice: "Give it a name made of letters, digits, _ and dots.",
  }

  size = parse_size(@size)
    else fail Mistake { field: "Size", advice: "Give it a size from 1 to {bank_size} bytes." }

  alignment = parse_alignment(@alignment) else fail Mistake {
    field: "Alignment",
    advice: "The alignment has to be a power of two, from 1 to {bank_size}.",
  }

  Piece { name, kind: Kind.all[@kind], size, alignment }
}

fn parse_size(typed: Str) -> PieceSize? { PieceSize.of(try forms.parse_number(typed)) }

fn parse_alignment(typed: Str) -> Alignment? {
  if typed.is_blank() { 1 } else { Alignment.of(try forms.parse_number(typed)) }
}
