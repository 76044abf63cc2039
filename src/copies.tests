// These tests run whole copies of the program on a simulated machine.
import sim
import extra/tui
import server/scenarios {
  HostProcess, becomes_true, main_host, read_file, start_command, write_file,
}
import ./helpers { intact }
import ./main

fn shows(process: HostProcess, expected: Str) -> Bool {
  becomes_true(5s, () => {
    var pane = tui.Pane.new(80, 24, 0)
    _ = pane.push(process.terminal_output().bytes)
    pane.frame(0).text().contains(expected)
  })
}

fn saved_banks(name: Str = "game.json") -> Int? {
  read_file(name).map(text => intact(text).banks.size)
}

test "a change is saved without quitting, so a kill doesn't lose it" with scenarios {
  scenarios.run(main.main, autostart: false, () => {
    process = start_command("game.json", has_terminal: true)
    process.type_text("+")
    expect becomes_true(1s, () => saved_banks() == 3)
    process.signal(:kill)
    expect shows(start_command("game.json", has_terminal: true), "Bank 2")
  })
}

test "a change is saved within a quarter of a second, even while keys keep coming" with scenarios {
  sim.set_max_delay(0ms)  // The quarter of a second doesn't count the disk's own time.
  scenarios.run(main.main, autostart: false, () => {
    process = start_command("game.json", has_terminal: true)
    expect shows(process, "Fixed")
    for (key, banks) in [("+", 3), ("+", 4), ("z", 3), ("y", 4)] {
      process.type_text(key)
      for _ in 0..5 {
        scenarios.wait(50ms)
        process.type_text("j")
      }

      expect saved_banks() == banks
    }
  })
}

test "a save that failed is tried again, with no key" with scenarios {
  scenarios.run(main.main, autostart: false, () => {
    process = start_command("game.json", has_terminal: true)
    expect shows(process, "Fixed")
    main_host().edit_disk(disk => disk.failing_syncs = 3)
    process.type_text("+")
    expect shows(process, "Not saved")
    expect becomes_true(2s, () => saved_banks() == 3)
  })
}

test "the work is saved if the terminal's input or output closes" with scenarios {
  scenarios.run(main.main, autostart: false, () => {
    process = start_command("game.json", has_terminal: true)
    expect shows(process, "Fixed")
    main_host().edit_disk(disk => disk.failing_syncs = 1)  // This leaves the save to the end.
    process.type_text("+")
    scenarios.wait(100ms)
    expect shows(process, "Added bank 2") and saved_banks() is none

    if each(true, false) {
      process.close_input()
    } else {
      process.close_output()
      process.type_text("l")
    }

    expect becomes_true(1s, () => saved_banks() == 3)
  })
}

test "of two copies that change one file at once, one saves and the other says so" with scenarios {
  scenarios.run(main.main, autostart: false, () => {
    first = start_command("game.json", has_terminal: true)
    second = start_command("game.json", has_terminal: true)
    expect shows(first, "Fixed") and shows(second, "Fixed")
    first.type_text("+q")
    second.type_text("++q")

    outcome = (first.wait_for_exit(10s), second.wait_for_exit(10s), saved_banks())
    expect outcome == (0, 1, 3) or outcome == (1, 0, 4)
    expect saved_banks("unsaved/1.json") == if saved_banks() == 3 { 4 } else { 3 }
  })
}

test "work is kept if a script rewrites the file, and then the terminal hangs up" with scenarios {
  scenarios.run(main.main, autostart: false, () => {
    process = start_command("game.json", has_terminal: true)
    expect shows(process, "Fixed")
    write_file("game.json", `{"banks": []}`)
    process.type_text("+")
    expect shows(process, "Not saved")
    process.signal(:hup)
    expect process.wait_for_exit(10s) is not none

    expect saved_banks() == 2
    expect saved_banks("unsaved/1.json") == 3
  })
}

type Obstacle = rewritten | removed | no_folder
type WayOut = quit | ctrl_c | terminated | hung_up | input_closed

// Adds this many banks in a run that can't save its file.
fn run_without_saving(obstacle: Obstacle, way_out: WayOut, added: Size) {
  write_file("game.json", `{"banks": []}`)
  name = if obstacle is :no_folder { "missing/game.json" } else { "game.json" }
  process = start_command(name, has_terminal: true)
  expect shows(process, "Fixed")
  if obstacle is :rewritten { write_file(name, `{"banks": [[]]}`) }
  if obstacle is :removed {
    main_host().edit_disk(disk => _ = disk.files.swap_remove(name))
  }

  process.type_text("+".repeat(added))
  expect shows(process, "Not saved")
  match way_out {
    :quit => process.type_text("q")
    :ctrl_c => process.type_text("\x03")
    :terminated => process.signal(:term)
    :hung_up => process.signal(:hup)
    :input_closed => process.close_input()
  }

  expect process.wait_for_exit(10s) is some(code) and code != 0
}

test "whatever stops a save, and however a run ends, each run's work is on the disk"
    with scenarios {
  (obstacle, way_out) = (each(Obstacle.all), each(WayOut.all))
  scenarios.run(main.main, autostart: false, () => {
    run_without_saving(obstacle, way_out, 1)
    run_without_saving(obstacle, way_out, 2)
    expect saved_banks("unsaved/1.json") == 3 and saved_banks("unsaved/2.json") == 4
  })
}
