// Writes the address map when the user asks, and says how that went.
import ./app { App }
import ./storage { CartridgeFile }

pub fn write_map(path: Path, map_path: Path, file: CartridgeFile, edit state: App) {
  if file.has_changed(path) {
    return state.report_problem(
      "Can't write the map: the cartridge's file has changed. Quit and open it again."
    )
  }

  storage.save_map(map_path, path, state.version.cart) catch e {
    return state.report_problem("Can't write the map: {e.message}.")
  }

  state.report_map_written(map_path.display())
}
