#!/usr/bin/env python3
"""Closes the terminal of the built program, $PROGRAM, just after a change, and checks its file."""
from playing import banks_of, playing

for sends_hangup in [True, False]:
    with playing(None, sends_hangup=sends_hangup) as player:
        player.press("+", "Added")
        player.close_terminal()
        assert len(banks_of(player.file)) == 3, sends_hangup

with playing(None) as player:
    player.file.write_text("a script's")
    player.press("+", "Added")
    player.close_terminal()
    assert player.file.read_text() == "a script's"
    assert len(banks_of(player.rescued)) == 3
