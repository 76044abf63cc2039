// Saves each change to the cartridge while the screen is open.
import extra/term_ui as ui
import ./app { App }
import ./storage { CartridgeFile }

// The keys that arrive together are handled and drawn first, and so share one save. With any longer
// delay, a slow key that came next could get ahead of it.
//
// This relies on term_ui firing a timer that's due before it takes the next keys. It does, but it
// doesn't promise to, so test/prompt_saves.py checks that.
const save_delay = 1us
const retry_delay = 250ms

pub fn save(path: Path, edit file: CartridgeFile, edit state: App) {
  // Saving at any other time would rewrite a file that was only looked at.
  proved require state.has_unsaved_changes

  file.save(path, state.version.cart)
  state.mark_saved()
}

// Each pass of the view calls this. The user can go on working after a failure, and the save is
// tried again.
pub fn autosave(path: Path, edit file: CartridgeFile, edit state: App) {
  if not state.has_unsaved_changes { return }
  if ui.after("save", save_delay) or ui.every("retry", retry_delay) {
    save(path, edit file, edit state) catch e { state.save_problem = e.message }
  }
}
