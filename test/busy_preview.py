#!/usr/bin/env python3
"""Presses keys in the preview faster than plans can be found."""
import random

from playing import Player, banks_of, big_game, playing, shelf_of


def hold_plus_with_unsaved_work(player):
    player.file.write_text(big_game(size=201))
    player.press("x", "Not saved")
    player.press("o", "would move")
    player.type("+" * 30, gap=0.033)


for end_run in [Player.close_terminal, Player.terminate]:
    for delay in [0, 1]:
        with playing(big_game()) as player:
            hold_plus_with_unsaved_work(player)
            player.pause(delay)
            end_run(player)
            assert player.rescued.exists(), f"{end_run.__name__} lost the work after {delay} s"
            assert len(banks_of(player.rescued)) == 16
            assert shelf_of(player.rescued) == ["p0"]
            assert player.file.read_text() == big_game(size=201)

with playing(big_game()) as player:
    hold_plus_with_unsaved_work(player)
    player.press("", "Banks: 16 → 46", within=3)

with playing(big_game()) as slow, playing(big_game()) as ahead:
    for key, banks in [("o", 16), ("+", 17), ("+", 18), ("+", 19), ("-", 18)]:
        slow.press(key, f"Banks: 16 → {banks}")
    slow.press("\r", "Took the plan for 18 banks")
    ahead.press("o+++-\r", "Took the plan for 18 banks")
    for player in [slow, ahead]:
        assert player.screen().startswith(" 0 switches a frame")
        player.press("q")
        assert player.exit_code() == 0
    assert ahead.file.read_bytes() == slow.file.read_bytes()

# The preview catches up as quickly whatever other keys come between, and however fast they come.
rng = random.Random(1)
scroll_keys = ["\x1b[A", "\x1b[B", "\x1b[5~", "\x1b[6~", "\x1b[H", "\x1b[F"]
for gap in [0, 0.033, 0.15]:
    with playing(big_game()) as player:
        keys = ["o"] + rng.choices(["+"] * 6 + ["-"] + scroll_keys, k=30) + ["+"] * 3 + ["\x1b[B"]
        player.type(keys, gap)
        player.press("", f"Banks: 16 → {16 + keys.count('+') - keys.count('-')}", within=3)
