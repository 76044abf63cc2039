// The dialog that offers clusters to move together.
import extra/term_ui as ui
import ./app { App }
import ./cartridge { Cartridge, Lane }
import ./forms { Status }
import ./look
import ./suggest { Gain, Suggestion }

const offered_count = 6

// The cartridge can't change while this is open, so the suggestions stay true.
pub type SuggestionsDialog { offered: List<Suggestion>, selected: Size = 0 }

pub fn SuggestionsDialog.new(cart: Cartridge) -> SuggestionsDialog {
  SuggestionsDialog { offered: suggest.suggestions(cart, offered_count) }
}

pub fn SuggestionsDialog.show(edit self, edit state: App) -> Status {
  var status = Status.open
  ui.dialog("suggestions", "Suggested moves", width: :fixed(76), () => {
    if @offered.is_empty() {
      ui.text("No move was found that fits and helps.")
      ui.text("If something's still wrong, make room, or add a bank with +.", style: look.faint)
      ui.text(
        "Or press o to plan the whole game, which can move many pieces at once.",
        style: look.faint,
      )
      if ui.is_pressed(:char('o'), help: "plan") { status = :closed_for_plan }
    } else {
      @selected = ui.list(
        "offered",
        @offered.size,
        @selected,
        height: :fixed(@offered.size * 2),
        at => suggestion_rows(@offered[at]),
      )
      ui.separator()
      if ui.is_pressed(:enter, help: "move them") {
        state.move_to(@offered[@selected].names, :bank(@offered[@selected].bank))
        status = :closed
      }

      if ui.is_pressed(:char(' '), help: "only mark them") {
        state.mark_only(@offered[@selected].names)
        status = :closed
      }
    }

    if ui.is_pressed(:escape, help: "close") { status = :closed }
    ui.key_help()
  })

  status
}

fn suggestion_rows(suggestion: Suggestion) {
  names = suggestion.names.map(name => "{name}").sorted().join(", ")
  ui.row(gap: 1, padding: (1, 0), () => {
    ui.label("To {Lane.bank(suggestion.bank).title()}: {names}", style: look.strong, width: :fill)
    ui.label(suggestion.bytes.with_noun("byte", "bytes"))
  })

  ui.label("   {gain_text(suggestion.gain)}")
}

fn gain_text(gain: Gain) -> Text {
  var parts = List<Text>()
  if gain.reads_mended > 0 {
    parts.push("brings {gain.reads_mended.with_noun("read", "reads")} into sight")
  }

  if gain.pieces_placed > 0 { parts.push("takes {gain.pieces_placed} off the shelf") }
  if gain.switches_saved > 0 {
    parts.push("saves {look.switches_text(gain.switches_saved)}")
  }

  if gain.switches_saved < 0 {
    parts.push("costs {look.switches_text(-gain.switches_saved)}")
  }

  parts.join(", ")
}
