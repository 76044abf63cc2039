// These tests run whole copies of the program on a simulated machine.
import extra/tui
import server/scenarios { HostProcess, becomes_true, read_file, start_command }
import ./file_format
import ./main

fn shows(process: HostProcess, expected: Str) -> Bool {
  becomes_true(5s, () => {
    var pane = tui.Pane.new(80, 24, 0)
    _ = pane.push(process.terminal_output().bytes)
    pane.frame(0).text().contains(expected)
  })
}

fn saved_banks() -> Int? {
  read_file("game.json").map(text => file_format.decode(text).banks.size)
}

test "a change is saved without quitting, so a kill doesn't lose it" with scenarios {
  scenarios.run(main.main, autostart: false, () => {
    process = start_command("game.json", has_terminal: true)
    process.type_text("+")
    expect becomes_true(1s, () => saved_banks() == 3)
    process.signal(:kill)
    expect shows(start_command("game.json", has_terminal: true), "Bank 2")
  })
}

test "of two copies that change one file at once, one saves and the other says so" with scenarios {
  scenarios.run(main.main, autostart: false, () => {
    first = start_command("game.json", has_terminal: true)
    second = start_command("game.json", has_terminal: true)
    expect shows(first, "Fixed") and shows(second, "Fixed")
    first.type_text("+q")
    second.type_text("++q")

    outcome = (first.wait_for_exit(10s), second.wait_for_exit(10s), saved_banks())
    expect outcome == (0, 1, 3) or outcome == (1, 0, 4)
  })
}
