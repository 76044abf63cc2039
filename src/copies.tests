// These tests run whole copies of the program on a simulated machine.
import sim
import server/scenarios { becomes_true, main_host }
import ./main
import ./running { Run, saved_banks }

test "a change is saved without quitting, so a kill doesn't lose it" with scenarios {
  scenarios.run(main.main, autostart: false, () => {
    run = Run.start()
    run.press("+")
    expect becomes_true(1s, () => saved_banks() == 3)
    run.process.signal(:kill)
    expect Run.start().shows("Bank 2")
  })
}

test "a change is saved within a quarter of a second, even while keys keep coming" with scenarios {
  sim.set_max_delay(0ms)  // The quarter of a second doesn't count the disk's own time.
  scenarios.run(main.main, autostart: false, () => {
    run = Run.open()
    for (key, banks) in [("+", 3), ("+", 4), ("z", 3), ("y", 4)] {
      run.press(key)
      for _ in 0..5 {
        scenarios.wait(50ms)
        run.press("j")
      }

      expect saved_banks() == banks
    }
  })
}

test "a save that failed is tried again, with no key" with scenarios {
  scenarios.run(main.main, autostart: false, () => {
    run = Run.open()
    main_host().edit_disk(disk => disk.failing_syncs = 3)
    run.press("+")
    expect run.shows("Not saved")
    expect becomes_true(2s, () => saved_banks() == 3)
  })
}

test "of two copies that change one file at once, one saves and the other says so" with scenarios {
  scenarios.run(main.main, autostart: false, () => {
    first = Run.start()
    second = Run.start()
    expect first.shows("Fixed") and second.shows("Fixed")
    first.press("+q")
    second.press("++q")

    outcome = (first.process.wait_for_exit(10s), second.process.wait_for_exit(10s), saved_banks())
    expect outcome == (0, 1, 3) or outcome == (1, 0, 4)
    expect saved_banks("unsaved/1.json") == if saved_banks() == 3 { 4 } else { 3 }
  })
}
