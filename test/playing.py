"""Plays the built program, $PROGRAM, on a terminal of its own, for the scripts beside this."""
import contextlib
import fcntl
import json
import os
import pathlib
import pty
import re
import select
import signal
import struct
import subprocess
import tempfile
import termios
import time

FRAME_END = b"\x1b[?2026l"
FULL_SCREEN_END = b"\x1b[?1049l"


def big_game(bank_count=16, per_bank=40, size=200):
    count = bank_count * per_bank
    pieces = [{"name": f"p{at}", "kind": "routine", "size": size} for at in range(count)]
    return json.dumps({
        "banks": [pieces[at:at + per_bank] for at in range(0, count, per_bank)],
        "uses": [
            {"user": f"p{at}", "target": f"p{(7 * at + 1) % count}", "per_frame": 1}
            for at in range(count)
        ],
    })


def names_in(path):
    saved = json.loads(path.read_text())
    return {piece["name"] for lane in saved["banks"] + [saved.get("shelf", [])] for piece in lane}


def banks_of(path):
    return json.loads(path.read_text())["banks"]


def shelf_of(path):
    return [piece["name"] for piece in json.loads(path.read_text()).get("shelf", [])]


class Player:
    def __init__(self, folder, size=(80, 24), sends_hangup=True, map_name=None):
        """Only a program's controlling terminal sends it SIGHUP when it closes."""
        self.file, self.rescued = folder / "game.json", folder / "unsaved/1.json"
        self.map = folder / (map_name or "addresses.map")
        self.columns, rows = size
        self.keyboard, terminal = pty.openpty()
        fcntl.ioctl(terminal, termios.TIOCSWINSZ, struct.pack("4H", rows, self.columns, 0, 0))
        self.program = subprocess.Popen(
            [os.environ["PROGRAM"], "game.json"] + (["--map", map_name] if map_name else []),
            cwd=folder,
            stdin=terminal,
            stdout=terminal,
            stderr=terminal,
            start_new_session=True,
            preexec_fn=(lambda: fcntl.ioctl(0, termios.TIOCSCTTY, 0)) if sends_hangup else None,
        )
        self.terminal_name = os.ttyname(terminal)
        os.close(terminal)
        self.cells = [[" "] * self.columns for _ in range(rows)]
        self.row, self.column, self.undrawn = 0, 0, b""

    def screen(self):
        return "\n".join("".join(row) for row in self.cells)

    def read(self, seconds):
        """Takes the next output, if any comes in time, and draws each frame that's whole."""
        if select.select([self.keyboard], [], [], max(seconds, 0))[0]:
            self.undrawn += os.read(self.keyboard, 65536)
        frames, _, self.undrawn = self.undrawn.rpartition(FRAME_END)
        for numbers, command, text in re.findall(r"\x1b\[([0-?]*)(.)|([^\x1b]+)", frames.decode()):
            if command == "H":
                self.row, self.column = (int(number) - 1 for number in (numbers or "1;1").split(";"))
            elif command == "K":
                start = 0 if numbers == "2" else self.column
                self.cells[self.row][start:] = " " * (self.columns - start)
            self.cells[self.row][self.column:self.column + len(text)] = text
            self.column += len(text)

    def pause(self, seconds):
        end = time.monotonic() + seconds
        while time.monotonic() < end:
            self.read(end - time.monotonic())

    def press(self, keys, expected="", within=60):
        """Sends the keys in one write, and waits for the screen to show the text."""
        os.write(self.keyboard, keys.encode())
        end = time.monotonic() + within
        while expected not in self.screen():
            assert time.monotonic() < end, f"{keys!r} didn't show {expected}, but\n{self.screen()}"
            self.read(end - time.monotonic())

    def type(self, keys, gap):
        for at, key in enumerate(keys):
            self.pause(gap if at > 0 else 0)
            self.press(key)

    def close_screen(self, key, within=60):
        """Sends the key, and waits for the program to leave the full screen."""
        self.press(key)
        end = time.monotonic() + within
        while FULL_SCREEN_END not in self.undrawn:
            assert time.monotonic() < end, f"{key!r} didn't close the screen"
            self.read(end - time.monotonic())

    def stall_terminal(self):
        """From now on it takes no output."""
        terminal = os.open(self.terminal_name, os.O_RDWR | os.O_NOCTTY)
        termios.tcflow(terminal, termios.TCOOFF)
        os.close(terminal)

    def fill_terminal(self):
        """Has the screen redrawn without reading it, so that it stalls partway through a frame."""
        for _ in range(100):
            os.write(self.keyboard, b"\x0c")
            time.sleep(0.005)

    def close_terminal(self):
        os.close(self.keyboard)
        assert self.program.wait(60) == -signal.SIGHUP

    def terminate(self):
        self.program.terminate()
        assert self.exit_code() == -signal.SIGTERM

    def exit_code(self):
        with contextlib.suppress(OSError):  # A read fails once the program has ended.
            while select.select([self.keyboard], [], [], 60)[0]:
                os.read(self.keyboard, 65536)
        return self.program.wait(60)


def bursts(rng):
    """Runs of keys that each take many seconds on a large game. None undoes an earlier change."""
    actions = ["o\r", "o+\r", "o--\r", "s\r", "xs\r", "pp", "+zy-", "w", "j ", "e\t\x15199\rj"]
    for action in actions:
        yield action * (4000 // len(action))
    yield "o" + "+-" * 1000
    for _ in range(4):
        yield "".join(rng.choices(actions, k=500))


@contextlib.contextmanager
def playing(game, within=60, **options):
    """Opens the game in a fresh folder, and waits for its first screen. None is a missing file."""
    with tempfile.TemporaryDirectory(dir=".") as name:
        folder = pathlib.Path(name)
        if game is not None:
            (folder / "game.json").write_text(game)
        player = Player(folder, **options)
        try:
            player.press("", "a frame", within)
            yield player
        finally:
            player.program.kill()
            player.program.wait()
