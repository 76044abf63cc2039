import system { FakeDisk }
import ./helpers { example }

with Fs, Disk, FileInfo, FileControl = FakeDisk.new()

fn with_banks(count: Int) -> Cartridge {
  var cart = example()
  while cart.banks.size < count { cart.add_bank() }
  cart
}

test "a save doesn't overwrite someone else's change" {
  var file = open("game.json").1
  file.save("game.json", example())
  Fs.files["game.json"] = copy "edited by hand".bytes
  expect file.save("game.json", with_banks(5)) fails Error { .. }
  expect Fs.files["game.json"] == "edited by hand"
}

test "a save that failed can be tried again, whether or not it reached the disk" {
  var file = open("game.json").1
  file.save("game.json", example())
  simulate(() => file.save("game.json", with_banks(5)) catch _ {})
  expect [example(), with_banks(5)].has(open("game.json").0.cart)

  file.save("game.json", with_banks(6))
  expect open("game.json").0.cart == with_banks(6)
}

test "a power cut in a save leaves the old cartridge or the new, and keeps one that was finished" {
  var file = open("game.json").1
  file.save("game.json", example())
  Disk.power_loss_after = each(0..16)
  is_saved = {
    file.save("game.json", with_banks(5))
    true
  } catch _ {
    false
  }

  Disk.restart(each(0..4))
  found = open("game.json").0.cart
  if is_saved {
    expect found == with_banks(5)
  } else {
    expect [example(), with_banks(5)].has(found)
  }
}

test "a file has changed if more than its spacing has" {
  first = `{"banks": [[{"name": "ab", "kind": "data", "size": 10}]]}`
  (now, has_changed) = each(
    (first, false),
    (first.replace(" ", ""), false),
    ("\r\n{first.replace("[", "\t[\n")} ", false),
    (first.replace("10", "11"), true),
    (first.replace("10", "1 0"), true),
    (first.replace("ab", "a b"), true),
    (first.replace(`"kind": "data", "size": 10`, `"size": 10, "kind": "data"`), true),
    ("", true),
  )
  Fs.files["game.json"] = copy first.bytes
  file = open("game.json").1
  Fs.files["game.json"] = copy now.bytes
  expect file.has_changed("game.json") == has_changed
}

test "a file that appears has changed, unless it's from a save that seemed to fail" {
  var file = open("game.json").1
  simulate(() => file.save("game.json", with_banks(5)) catch _ {})
  expect not file.has_changed("game.json")

  Fs.files["game.json"] = file_format.encode(example()).into_bytes()
  expect file.has_changed("game.json")
}
