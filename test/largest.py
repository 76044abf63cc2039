#!/usr/bin/env python3
"""Runs the built program, $PROGRAM, on the largest cartridges, and checks the maps that it writes."""
import json
import random
import time

from playing import playing

BANK_SIZE = 16384


def piece(name, kind, size, alignment=1):
    return {"name": name, "kind": kind, "size": size, "alignment": alignment}


def every_bank():
    """All 256 banks, nearly full, with 16,384 pieces and about 50,000 uses."""
    rng = random.Random(1)
    banks = [
        [
            piece(f"p{bank}_{at}", ["routine", "data"][at % 2], rng.randint(150, 240), 1 << at % 5)
            for at in range(64)
        ]
        for bank in range(256)
    ]
    uses = {}
    for bank, pieces in enumerate(banks):
        for routine in pieces[::2]:
            for _ in range(6):
                target = rng.choice(banks[bank if rng.random() < 0.8 else rng.randrange(256)])
                uses[routine["name"], target["name"]] = rng.randrange(100)
    return banks, uses


def one_byte_pieces():
    """A bank of 16,384 one-byte pieces in one chain of calls, of which half are aligned."""
    chain = [piece(f"p{at}", "routine", 1, 1 + at % 2) for at in range(BANK_SIZE)]
    uses = {(f"p{at}", f"p{at + 1}"): 1 for at in range(BANK_SIZE - 1)}
    uses["main", "p0"] = 5  # So moving the start of the chain to the fixed bank helps.
    return [[piece("main", "routine", 1)], chain, []], uses


def crowded(bank_count, piece_count, alignment):
    """Banks with many bytes to spare, but no aligned place left for a piece that they call."""
    rng = random.Random(1)
    banks = [
        [piece(f"p{bank}_{at}", "routine", alignment // 2, alignment) for at in range(piece_count)]
        for bank in range(1, bank_count)
    ]
    for pieces in banks:
        pieces[0]["size"] += BANK_SIZE - piece_count * alignment
    names = [each["name"] for pieces in banks for each in pieces]
    uses = {(user, rng.choice(names)): rng.randint(2, 99) for user in names for _ in range(3)}

    # The one move that fits saves the least, so it's the last to be tried.
    banks[0].append(piece("tick", "routine", 1))
    uses["main", "tick"] = 1
    return [[piece("main", "routine", BANK_SIZE - 1)]] + banks, uses


def nearly_full_banks():
    """256 banks of 17 to 40 pieces, with few bytes to spare for padding."""
    # A few such banks in 1,000 are refused, most rightly. This seed draws none of those.
    rng, banks = random.Random(3), []
    while len(banks) < 256:
        count = rng.randint(17, 40)
        sizes = [rng.randint(10, 32000 // count) for _ in range(count)]
        if 16200 <= sum(sizes) <= 16300:
            alignments = [rng.choice([256, 16, 1, 1, 1, 1]) for _ in sizes]
            shapes = enumerate(zip(sizes, alignments))
            banks.append([piece(f"p{len(banks)}_{at}", "routine", *shape) for at, shape in shapes])
    return banks


def file_of(banks, uses):
    listed = [{"user": u, "target": t, "per_frame": rate} for (u, t), rate in uses.items()]
    return json.dumps({"banks": banks, "uses": listed})


def play(game, steps, seconds=60):
    """Types each step's keys, waits for its text, and quits. Returns the file and any map."""
    start = time.monotonic()
    with playing(game, within=seconds, size=(160, 40), map_name="game.map") as player:
        print(f"opening: {time.monotonic() - start:.2f} s")
        for keys, expected in steps:
            start = time.monotonic()
            player.press(keys, expected, within=seconds)
            print(f"{keys!r}: {time.monotonic() - start:.2f} s")
        player.close_screen("q", within=seconds)
        assert player.exit_code() == 0
        address_map = player.map.read_text() if player.map.exists() else None
        return player.file.read_bytes().decode(), address_map


def check_map(banks, uses, saved, address_map):
    """Works out from the map's addresses what its other lines should say."""
    pieces = {each["name"]: each for held in banks for each in held}
    lines = address_map.splitlines()

    bank_of, reached = {}, 0
    for line in lines:
        if line and not line.startswith(";"):
            place, _, image, _, _, _, name = line.split()
            bank, start, size = int(place[:2], 16), int(image, 16), pieces[name]["size"]
            assert name not in bank_of and start % pieces[name]["alignment"] == 0, line
            assert max(reached, bank * BANK_SIZE) <= start <= (bank + 1) * BANK_SIZE - size, line
            bank_of[name], reached = bank, start + size
    assert bank_of.keys() == pieces.keys()

    far = [(user, target) for user, target in uses if bank_of[target] not in (0, bank_of[user])]
    assert lines[1] == f"; {2 * sum(uses[use] for use in far)} bank switches a frame", lines[1]
    flagged = {(line.split()[4], line.split()[8]) for line in lines if "OUT OF SIGHT" in line}
    assert flagged == {
        (user, target) for user, target in far if bank_of[user] and pieces[target]["kind"] == "data"
    }

    listed = json.loads(saved)["banks"]
    assert bank_of == {each["name"]: bank for bank, held in enumerate(listed) for each in held}


for banks, uses in [every_bank(), one_byte_pieces()]:
    written = play(file_of(banks, uses), [
        ("l", "in bank 1"),
        ("e_\r", "Edited"),
        ("z", "Undone"),
        ("x", "Moved"),
        ("z", "Undone"),
        ("s", "Suggested moves"),
        ("\r", "Moved"),
        ("w", "Wrote the address map"),
    ])
    check_map(banks, uses, *written)

# From a few pieces in every bank, through the most that are searched, to thousands of gaps in one.
for shape in [(256, 8, 2048), (256, 15, 1024), (256, 64, 256), (33, 512, 32), (3, 4096, 4)]:
    play(file_of(*crowded(*shape)), [("s", "To Fixed: tick"), ("\r", "Moved")], seconds=15)

banks = nearly_full_banks()
written = play(
    file_of(banks, {}),
    [
        ("lx", "Moved"),
        ("p", "Pinned"),  # This keeps the first move's message from being taken for the second's.
        ("1", "Moved"),
        ("w", "Wrote"),
    ],
    seconds=5,
)
check_map(banks, {}, *written)


def take_plan(banks, uses, steps=(("o", "would move"),)):
    """Returns the map after these steps and Enter."""
    ending = [("\r", "Took the plan"), ("w", "Wrote")]
    saved, address_map = play(file_of(banks, uses), [*steps, *ending], seconds=15)
    check_map(banks, uses, saved, address_map)
    return address_map


# Two copies get the same plan, and + leaves it at 256 banks.
first_map = take_plan(*every_bank())
assert take_plan(*every_bank(), [("o", "would move"), ("+", "more than 256")]) == first_map

# main and the end of the chain trade places.
take_plan(*one_byte_pieces(), [("o", "2 pieces would move")])

# In the last of these, the search misses the one move that helps, but the suggestions have it.
for shape in [(14, 15, 1024), (256, 64, 256), (5, 4096, 4)]:
    take_plan(*crowded(*shape))


def outgrown(shapes, bank_count=256):
    """Banks that each list a routine for every size and alignment that `shapes` returns."""
    return [
        [piece(f"p{bank}_{at}", "routine", *shape) for at, shape in enumerate(shapes())]
        for bank in range(bank_count)
    ]


def open_outgrown(banks, expected):
    """Opens the file within five seconds, and quits with it as it was."""
    game = file_of(banks, {})
    left, _ = play(game, [("", expected)], seconds=5)
    assert left == game


open_outgrown(outgrown(lambda: [(260, 1)] * 64), "256 banks can't hold all their pieces, so 256")
open_outgrown([[]] + outgrown(lambda: [(200, 1)] * 16384, 1), "so 16,303 went")

# In these, padding keeps out many pieces whose sizes would fit.
open_outgrown(outgrown(lambda: [(260, 256)] * 64), "so 8,192 went")
open_outgrown([[]] + outgrown(lambda: [(1, 2)] * 16384, 1), "so 8,192 went")
clash = [(2100, 4096)] * 4 + [(2000, 1)]
open_outgrown(outgrown(lambda: clash + [(50, 1)] * 59), "so 15,360 went")

# Nearly full banks with padding, after every piece has grown by 2 in 100.
banks = nearly_full_banks()
for held in banks:
    for each in held:
        each["size"] += each["size"] // 50
open_outgrown(banks, "went to the shelf")
