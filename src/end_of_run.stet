// Keeps the user's work when a run ends: in its own file, or else in a new one, or else by printing
// it.
import ./app { App }
import ./cartridge { Cartridge }
import ./file_format
import ./saving
import ./storage { CartridgeFile }

// Why the work isn't in its own file, and the file that it's in, if any.
pub type Unsaved { reason: Text, rescued: Text? }

// Returns none if there's nothing to report. It prints nothing, since the screen is still up.
pub fn keep_work(path: Path, edit file: CartridgeFile, edit state: App) -> Unsaved? {
  // An earlier save isn't enough, since something may have overwritten it.
  claim if result is none and old state.has_been_changed {
    CartridgeFile.save returned _ or storage.confirm_saved returned _
  }

  claim if result is none { not state.has_unsaved_changes }
  claim if result is some(unsaved) {
    if unsaved.rescued is none { storage.rescue failed _ } else { storage.rescue returned _ }
  }

  claim if not old state.has_been_changed {
    CartridgeFile.save never called and storage.rescue never called
  }

  if not state.has_been_changed { return none }
  save_or_confirm(path, edit file, edit state) catch e {
    rescued: Text? = storage.rescue(state.version.cart).display() catch _ { none }
    return Unsaved { reason: e.message, rescued }
  }

  none
}

fn save_or_confirm(path: Path, edit file: CartridgeFile, edit state: App) {
  if state.has_unsaved_changes {
    saving.save(path, edit file, edit state)
  } else {
    storage.confirm_saved(path, state.version.cart)
  }
}

// Prints the work if it's in no file, and returns a message that says where it is.
pub fn report(unsaved: Unsaved, cart: Cartridge) -> Text {
  if unsaved.rescued is some(name) {
    return "can't save the cartridge, so it's in {name} instead: {unsaved.reason}"
  }

  Console.print(file_format.encode(cart))
  "can't save the cartridge, so it's printed above: {unsaved.reason}"
}
