#!/usr/bin/env python3
"""Checks that a change is saved within a quarter of a second of being shown."""
import random
import time

from playing import big_game, bursts, names_in, playing, shelf_of


def follow_change(player, change, message, keys):
    """Sends the keys as soon as the message shows, and returns a quarter of a second after it."""
    player.press(change, message)
    deadline = time.monotonic() + 0.25
    player.press(keys)
    player.pause(deadline - time.monotonic())


with playing(big_game()) as player:
    follow_change(player, "x", "Moved p0 to Shelf", "o" + "+" * 20)
    assert shelf_of(player.file) == ["p0"], "it wasn't saved in time"

with playing(big_game(256, 64)) as player:
    follow_change(player, "x", "Moved p0 to Shelf", "o" + "-" * 20)
    assert shelf_of(player.file) == ["p0"], "it wasn't saved in time"
    player.pause(0.75)
    player.close_terminal()
    assert shelf_of(player.file) == ["p0"]

# The keys come at once, so even a timer of a millisecond would often be too late.
game = big_game(255, 64)
for keys in bursts(random.Random(2)):
    with playing(game) as player:
        follow_change(player, "d", "Deleted p0", keys)
        assert "p0" not in names_in(player.file), f"it wasn't saved in time before {keys[:20]!r}…"
