// Reads and writes the user's files. A change that's in the cartridge's file when a save checks it
// is never overwritten.
import io
import ./address_map
import ./cartridge { Cartridge }
import ./file_comparison { is_respaced }
import ./file_format
import ./opening { Opened }

// The screen freezes while a save waits for another copy's to finish.
const time_to_wait = 2s

const changed_message = "something else has changed the file"

pub data Error { message: Text }

// `expected` is what the file holds if nobody else has changed it, with none for a missing file. It
// has two items after a save that failed, since that may still have reached the disk.
pub type CartridgeFile { expected: Frozen<List<List<u8>?>> }

// A missing file is an empty cartridge, and isn't created until it's saved.
pub fn open(path: Path) -> (Opened, CartridgeFile) {
  contents = io.read(path) catch e {
    if e.reason is :missing {
      return (Opened { cart: Cartridge.new() }, CartridgeFile { expected: Frozen.of([none]) })
    }

    fail Error { message: "{e}" }
  }

  opened = opening.open(contents) catch e {
    fail Error { message: "it isn't a valid cartridge: {e.reason}" }
  }

  (opened, CartridgeFile { expected: Frozen.of([contents]) })
}

pub fn CartridgeFile.save(edit self, path: Path, cart: Cartridge) {
  contents = file_format.encode(cart).into_bytes()
  io.update(path, wait: time_to_wait, found => {
    current = found.map(bytes => copy bytes)
    if not @expected.value.has(current) { fail Error { message: changed_message } }

    @expected = Frozen.of([current, contents])
    contents
  }) catch io.Error(e) {
    fail Error { message: "{e}" }
  }

  @expected = Frozen.of([contents])
}

// A pipe that's read a second time would wait for ever.
fn read_again(path: Path) -> List<u8> {
  if io.stat(path) is some(found) and found.kind is not :file { fail io.error(path, :not_file) }
  io.read(path)
}

// Returns true if the file differs in more than spacing from what was last read or saved, or can't
// be read. A missing file has no newer sizes, so that doesn't count.
pub fn CartridgeFile.has_changed(self, path: Path) -> Bool {
  now = read_again(path) catch e { return e.reason is not :missing }
  not @expected.value.any(known => known is some(was) and (was == now or is_respaced(was, now)))
}

// Fails unless the file still holds a cartridge that was saved in it. A build may have given it new
// sizes, or a new order.
pub fn confirm_saved(path: Path, cart: Cartridge) {
  claim if succeeds { file_comparison.holds returned true }

  now = read_again(path) catch e { fail Error { message: "{e}" } }
  if not file_comparison.holds(now, cart) { fail Error { message: changed_message } }
}

// Saves work that can't go in its own file under a new name, which it returns.
pub fn rescue(cart: Cartridge) -> Path {
  claim if succeeds { io.save_new returned _ }

  contents = file_format.encode(cart).into_bytes()
  io.make_folders("unsaved")
  var number = 0
  loop {
    number += 1
    path: Path = "unsaved/{number}.json"
    io.save_new(path, contents, wait: time_to_wait) catch io.Error { reason: :exists, .. } {
      continue
    }

    return path
  }
}

// Replaces only an earlier map, so that a slip in the map's name can't destroy another file.
pub fn save_map(path: Path, cartridge_path: Path, cart: Cartridge) {
  // This compares the names with their links resolved, since the cartridge may not exist yet.
  is_cartridge = io.is_within(path, cartridge_path) catch e { fail Error { message: "{e}" } }
  if is_cartridge {
    fail Error { message: "{path.display()} is the cartridge's own file" }
  }

  contents = address_map.render(cart).into_bytes()
  io.update(path, wait: time_to_wait, found => {
    if found is some(bytes)
        and not bytes.is_empty()
        and not bytes.starts_with(address_map.first_line) {
      fail Error { message: "{path.display()} is already there, and isn't an address map" }
    }

    contents
  }) catch io.Error(e) {
    fail Error { message: "{e}" }
  }
}
