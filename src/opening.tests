// Opens files that were saved, written by hand or damaged. overflow.tests has the outgrown ones.
import json
import ./address_map
import ./drawn
import ./helpers { Pick, Sketch, block, example_file, file_with, intact, names_in, routines }

fn why_invalid(contents: Str) -> Text {
  _ = open(contents) catch e { return e.reason }
  "it's valid"
}

fn with_piece(fields: Str) -> Text { `{"banks": [[{"kind": "data", ` + fields + `}]]}` }

fn with_uses(uses: Str) -> Text {
  `{"banks": [[{"name": "f", "kind": "routine", "size": 1}]], "uses": [` + uses + `]}`
}

test "a cartridge reads back with the same addresses" (sketch: Sketch, removed: Pick) {
  var cart = sketch.build()
  cart.remove("p{removed}")
  expect intact(file_format.encode(cart)) == cart
}

test "a cartridge of any shape reads back with the same addresses and the same map" (seed: u64) {
  cart = drawn.from_seed(seed)
  reopened = intact(file_format.encode(cart))
  expect reopened == cart
  expect address_map.render(reopened) == address_map.render(cart)
}

test "a short file written by hand is laid out" {
  small = `{"name": "b", "kind": "data", "size": 9}`
  aligned = `{"name": "a", "kind": "data", "size": 256, "alignment": 256}`
  cart = intact("\{\"banks\": [[], [{small}, {aligned}], []]}")
  expect cart.banks.size == 3 and names_in(cart, :bank(1)) == "a b"
}

test "a file opens if its 17 pieces only fit in an order that it doesn't give" {
  pieces = routines(0, 15) + [block("tiles", 1600, 256), block("sprites", 2700, 256)]
  expect intact(file_with(pieces)).banks[1].pieces.size == 17
}

// A file that a script wrote is searched each time that it's opened, until a change is saved.
test "the searches give a file the addresses that they always have" {
  few = [block("a", 2100, 4096), block("b", 2100, 4096), block("c", 5000), block("d", 5500)]
  expect names_in(intact(file_with(few)), :bank(1)) == "a d b c"

  many = routines(0, 15) + [block("tiles", 1600, 256), block("sprites", 2700, 256)]
  expect names_in(intact(file_with(many)), :bank(1))
    == "sprites r4 r0 r1 r10 r11 r12 r14 r2 r13 r5 tiles r9 r6 r8 r7 r3"
}

test "a file whose pinned pieces overfill a bank says by how much" {
  expect why_invalid(file_with([block("cave", 9000), block("mine", 8000)], are_pinned: true))
    == "The sizes alone come to 616 bytes more than bank 1 holds."
}

test "a file that breaks a rule is refused, with the reason" {
  use = `{"user": "f", "target": "f", "per_frame": 1}`
  expect why_invalid(with_uses(use)) == "it's valid"
  expect why_invalid(with_uses("{use}, {use}")) == "The use of f by f is listed twice."
  expect why_invalid(with_uses(use.replace(`t": "f"`, `t": "g"`))) == "There's no piece named g."
  expect why_invalid(with_uses(use.replace("1", "-1"))).contains("uses[0].per_frame")
  expect why_invalid(with_piece(`"name": "a b", "size": 1`)).contains("letters, digits")
  expect why_invalid(with_piece(`"name": "a", "size": 16385`)).contains("banks[0][0].size")
  expect why_invalid(with_piece(`"name": "a", "size": 1, "alignment": 3`)).contains("power of two")
  expect why_invalid(with_piece(`"name": "a", "size": 1, "align": 4`)).contains("isn't known")
  expect why_invalid(with_piece(`"name": "a", "size": 1}, {"kind": "data", "name": "a", "size": 2`))
    == "There's already a piece named a."
  whole_bank = `"name": "a", "size": 16384, "pinned": true`
  expect why_invalid(
    with_piece(whole_bank + `}, {"kind": "data", "name": "b", "size": 1, "pinned": true`)
  ) == "The sizes alone come to 1 byte more than bank 0 holds."
  expect why_invalid(`{"banks": [` + "[], ".repeat(256) + "[]]}")
    == "A cartridge can't have more than 256 banks."
}

// Returns the example with one more key in one of its objects, and the path to that object.
fn with_extra_key(key: Str, object: u8) -> (Text, Text) {
  var paths: List<Text> = [""]
  for bank, count in [7, 5, 5, 5] {
    paths.append(List.filled_by(count, at => "banks[{bank}][{at}]."))
  }

  paths.append(List.filled_by(2, at => "shelf[{at}].") + List.filled_by(27, at => "uses[{at}]."))

  chosen = Int(object) % paths.size
  var parts = example_file.utf8_lossy().split('{').map(part => "{part}")
  parts[chosen + 1].insert(0, "{json.quote(key)}: 1, ")
  (parts.join("\{"), paths[chosen])
}

test "an unknown key is named, wherever it is" (object: u8) {
  key = each("colour", "Name", "size ", "größe", "*", "")
  (contents, path) = with_extra_key(key, each(0, object))
  expect why_invalid(contents).starts_with("\"{path}{key}\": isn't known")
}

test "any unknown key is short and safe to print" (text: Text, object: u8) {
  odd = each(text, "\x1b[2J\r\n", "\u{9b}2J\x7f", "\u{202e}", "\"", "é")
  (contents, path) = with_extra_key("key{odd.repeat(each(1, 5000))}", each(0, object))
  reason = why_invalid(contents)
  expect reason.starts_with("\"{path}key") and reason.char_count() <= 200
  expect not reason.char_list().any(char => char.is_unsafe_to_print())
}

test "a damaged file is refused or read, with no panic" (sketch: Sketch, position: u16, byte: u8) {
  var contents = file_format.encode(sketch.build()).into_bytes()
  contents[Int(position) % contents.size] = byte
  _ = open(contents) catch _ {}
}
