#!/usr/bin/env python3
"""Checks that work on the screen is kept, whatever keys are waiting when the run ends."""
import os
import random
import signal
import time

from playing import Player, big_game, bursts, names_in, playing

rng = random.Random(1)
game, rebuilt = big_game(255, 64), big_game(255, 64, size=201)
all_but_p0 = {f"p{at}" for at in range(1, 255 * 64)}


def delete_without_saving(player):
    player.file.write_text(rebuilt)
    player.press("d", "Not saved")


def check_kept(player, how):
    assert player.rescued.exists(), f"the work was lost after {how}"
    assert names_in(player.rescued) == all_but_p0 and player.file.read_text() == rebuilt, how


for keys in bursts(rng):
    with playing(game) as player:
        delete_without_saving(player)
        player.press(keys)
        player.pause(rng.uniform(0, 0.5))
        end_run = rng.choice([Player.close_terminal, Player.terminate])
        end_run(player)
        check_kept(player, f"{keys[:20]!r}… and {end_run.__name__}")

# Once the screen has closed, a second Ctrl-C arrives as a signal.
for key in ["q", "\x03"]:
    for late in [signal.SIGINT, signal.SIGHUP, signal.SIGTERM, signal.SIGQUIT]:
        with playing(game) as player:
            delete_without_saving(player)
            player.close_screen(key)
            time.sleep(0.002)
            player.program.send_signal(late)
            player.exit_code()
            check_kept(player, f"{key!r} and {late.name}")

# The program can't put back a terminal that takes no output, and is ended while it tries to.
stalls = [(Player.stall_terminal, keys) for keys in ["", "j", "o+", "q", "\x03", "\x1a"]]
for stall, keys in stalls + [(Player.fill_terminal, "")]:
    with playing(game) as player:
        delete_without_saving(player)
        stall(player)
        player.press(keys)
        time.sleep(0.1)
        player.program.terminate()
        deadline = time.monotonic() + 5
        while not player.rescued.exists() and time.monotonic() < deadline:
            time.sleep(0.01)
        check_kept(player, f"{stall.__name__}, {keys!r} and SIGTERM")

# Reading the file again mustn't wait for a pipe that has taken its place.
with playing(game) as player:
    player.press("d", "Deleted p0")
    player.press("w", "Wrote the address map")
    player.file.unlink()
    os.mkfifo(player.file)
    player.press("w", "Can't write the map")
    player.press("q")
    assert player.exit_code() == 1 and names_in(player.rescued) == all_but_p0
