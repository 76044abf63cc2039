#!/usr/bin/env python3
"""Checks that a change is saved within a quarter of a second of being shown."""
import time

from playing import big_game, playing, shelf_of


def check_saved_in_time(player, keys):
    player.press("x", "Moved p0 to Shelf")
    deadline = time.monotonic() + 0.25
    player.press(keys)
    player.pause(deadline - time.monotonic())
    assert shelf_of(player.file) == ["p0"], f"it wasn't saved in time before {keys[:20]!r}"


with playing(big_game()) as player:
    check_saved_in_time(player, "o" + "+" * 20)

with playing(big_game(256, 64)) as player:
    check_saved_in_time(player, "o" + "-" * 20)
    player.pause(0.75)
    player.close_terminal()
    assert shelf_of(player.file) == ["p0"]
