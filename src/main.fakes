// For tests that call the real main on a fake terminal and disk, and say `with main`. Time is
// simulated, so waiting takes no time. To look at the screen during a run, use running.tests.
import sockets { FakeSignals }
import system { FakeDisk, FakeEnv, FakeLog, FakeStdin, FakeStdout }
import unix { FakeTerminal }
import ./cartridge { Cartridge }
import ./helpers { intact }

with Env = FakeEnv { vars: Map(), arguments: ["game.json"] },
  Fs, Disk, FileInfo = FakeDisk.new(),
  Log = FakeLog.new(),
  Signals = FakeSignals.new(),
  Stdin = FakeStdin { input: [], stays_open: true },
  Stdout, Console = FakeStdout.new(),
  Terminal = FakeTerminal.new()

pub fn saved() -> Cartridge { intact(Fs.files["game.json"]) }

// The first save fails, and a run that ends after a second is too short for it to be tried again.
pub fn add_bank_and_fail_to_save() {
  Disk.failing_syncs = 1
  Stdin.after(900ms, "+")
}
