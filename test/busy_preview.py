#!/usr/bin/env python3
"""Presses keys in the preview faster than plans can be found."""
import json

from playing import Player, big_game, playing, shelf_of


def hold_plus_with_unsaved_work(player):
    player.file.write_text(big_game(size=201))
    player.press("x", "Not saved")
    player.press("o", "would move")
    player.hold("+", 30)


for end_run in [Player.close_terminal, Player.terminate]:
    for delay in [0, 1]:
        with playing(big_game()) as player:
            hold_plus_with_unsaved_work(player)
            player.pause(delay)
            end_run(player)
            assert player.rescued.exists(), f"{end_run.__name__} lost the work after {delay} s"
            assert len(json.loads(player.rescued.read_text())["banks"]) == 16
            assert shelf_of(player.rescued) == ["p0"]
            assert player.file.read_text() == big_game(size=201)

with playing(big_game()) as player:
    hold_plus_with_unsaved_work(player)
    player.press("", "Banks: 16 → 46", within=3)

with playing(big_game()) as slow, playing(big_game()) as ahead:
    for key, banks in [("o", 16), ("+", 17), ("+", 18), ("+", 19), ("-", 18)]:
        slow.press(key, f"Banks: 16 → {banks}")
    slow.press("\r", "Took the plan for 18 banks")
    ahead.press("o+++-\r", "Took the plan for 18 banks")
    for player in [slow, ahead]:
        assert player.screen().startswith(" 0 switches a frame")
        player.press("q")
        assert player.exit_code() == 0
    assert ahead.file.read_bytes() == slow.file.read_bytes()
