// The dialog that lists what a routine uses. The user chooses a piece, says how often it's used,
// and then goes on to the next.
import extra/term_ui as ui
import ./app { App }
import ./cartridge { Cartridge, Entry, Rate, Use, max_rate }
import ./forms { Status }
import ./look
import ./piece { Name }

// `target` is none while a piece is being chosen.
pub type UsesForm {
  user: Name,
  search: Text = "",
  selected: Size = 0,
  target: Name? = none,
  rate: Text = "",
  problem: Text = "",
}

// `rate` is none if the routine doesn't use this piece.
type Choice { entry: Entry, rate: Rate? }

pub fn UsesForm.new(user: Name) -> UsesForm { UsesForm { user } }

pub fn UsesForm.show(edit self, edit state: App) -> Status {
  var status = Status.open
  ui.dialog("uses", "What {@user} uses", width: :fixed(64), () => {
    if @target is some(target) {
      @ask_for_rate(edit state, Use { user: @user, target })
    } else {
      @ask_for_target(state.version.cart)
      if ui.is_pressed(:escape) { status = :closed }
    }
  })

  status
}

fn UsesForm.ask_for_target(edit self, cart: Cartridge) {
  is_entered = forms.field("Piece", edit @search, "type part of its name")
  if ui.has_changed("search", @search) { @selected = 0 }

  choices = @choices(cart)
  ui.separator()
  @selected = ui.list(
    "choices",
    choices.size,
    @selected,
    takes_focus: false,
    height: :fixed(8),
    at => { choice_row(choices[at]) },
  )
  forms.footer(
    if choices.is_empty() { "No other piece has such a name." } else { "" },
    "↑↓ choose   Enter say how often   Esc done",
  )

  if is_entered and choices.get(@selected) is some(choice) {
    @target = choice.entry.piece.name
    @rate = choice.rate.map(rate => "{rate}") else ""
  }
}

// An exact match comes first, and then the pieces that are already used.
fn UsesForm.choices(self, cart: Cartridge) -> List<Choice> {
  search = @search.trim()
  wanted = search.lower_ascii()
  var choices = List<Choice>()
  for name, entry in cart.entries {
    if not name.lower_ascii().contains(wanted) { continue }

    // A routine's call of itself costs nothing, so it's only listed if a file has put it there.
    rate = cart.uses.get(Use { user: @user, target: name })
    if name != @user or rate is not none { choices.push(Choice { entry, rate }) }
  }

  choices.sorted_by(choice => {
    (choice.entry.piece.name != search, choice.rate is none, choice.entry.piece.name[..])
  })
}

fn choice_row(choice: Choice) {
  piece = choice.entry.piece
  ui.row(gap: 1, padding: (1, 0), () => {
    ui.label(
      "{look.kind_sign(piece.kind)} {piece.name}",
      style: look.kind_style(piece.kind),
      width: :fill,
    )
    ui.label(choice.entry.lane.title(), width: :fixed(8))
    ui.label(
      choice.rate.map(rate => look.rate_text(rate)) else "",
      align: :right,
      width: :fixed(16),
    )
  })
}

fn UsesForm.ask_for_rate(edit self, edit state: App, use: Use) {
  ui.text("How many times a frame does {use.user} use {use.target}?")
  is_entered = forms.field("Times", edit @rate, "leave this empty if it never does")
  forms.footer(@problem, "0 is less than once a frame   Enter save   Esc back")

  if is_entered {
    if @rate.is_blank() {
      state.remove_use(use)
    } else if parse_rate(@rate) is some(rate) {
      state.set_use(use, rate)
    } else {
      @problem = "That has to be a whole number from 0 to {max_rate.with_commas()}."
      return
    }
  }

  if is_entered or ui.is_pressed(:escape) { self = UsesForm.new(use.user) }
}

fn parse_rate(typed: Str) -> Rate? { Rate.of(try forms.parse_number(typed)) }
