# Cartridge Bank Packer

A full-screen terminal program for fitting a homemade game into a cartridge. The console sees one
fixed bank and one switchable bank at a time, of 16 KiB each. You list your routines and data, say
how often they use each other, and move them among the banks. The program lays out each bank, counts
the switches in a frame, flags reads that would be out of sight, suggests clusters to move together,
plans a layout for the whole game and writes an address map.

     82 switches a frame   ✗ 3 reads out of sight   2 on the shelf, not counted
    ────────────────────────────────────────────────────────────────────────────────
     Fixed             │ Bank 1 ✗          │ Bank 2 ✗   hidden │ Bank 3 ✗   hidden ▸
     ▒▒▒▓▓▓▓▓▓▓▓▓▓▓··· │ ▒▒▒▒▒▒▒▒▓▓▓▓██··· │ ▒▒▒░▒▒▒▒▒▒▓▓▓▓··· │ ▒▒▒▓▓▒▒▓········· │
      used   pad  free │  used   pad  free │  used   pad  free │  used   pad  free │
     13356    72  2956 │ 12900     0  3484 │ 12300  1348  2736 │  7700     0  8684 │
    ───────────────────│───────────────────│───────────────────│───────────────────│
     ▦ font        3000│ ▦ miner_art   4000│ ▦ cave_map    3000│✗▦ bat_art     2000│
     ▦ sine_table   256│✗▦ song_cave   3300│ ▦ cave_tiles  4100│ ▦ waves        500│
     ƒ collide     3100│←ƒ miner_move  2900│✗▦ drill_art   1100│✗ƒ play_music  2800│
     ƒ text_box    2600│ ƒ miner_draw  1500│ ƒ cave_scroll 2400│ ▦ sounds      1500│
     ƒ main ⚑      2200│✗ƒ drill       1200│✗ƒ bat_think   1700│→ƒ play_sound   900│
    ╭ drill ───────────────────────────────────────────────────────────────────────╮
    │ Routine, 1,200 bytes, in bank 1 at $6DB4-$7263                               │
    │ ✗ reads     drill_art          Bank 2          2 a frame  OUT OF SIGHT       │
    │ → calls     play_sound         Bank 3          1 a frame  2 switches         │
    ╰──────────────────────────────────────────────────────────────────────────────╯

## Running it

    stet build
    cp examples/moon_miner.json tmp/game.json
    tmp/main tmp/game.json --map tmp/game.map

Press `f` to see a flagged routine, `s` and Enter to take the best suggestion, `o` and Enter to lay
out the whole game, `w` to write the map and `q` to quit. The file is saved after every change, and
one that doesn't exist yet starts as an empty cartridge. Without `--map`, the map goes to
addresses.map. If the file can't be saved, as when a build script has rewritten it, your work goes
in the folder unsaved when you quit.

| Key | What it does |
|-|-|
| Arrows, `hjkl`, Home, End | Select a piece. Banks that can't be seen with its bank are dimmed |
| `f` | Go to the next flagged piece |
| Page Up, Page Down | Scroll the selected piece's uses |
| `a`, `e` or Enter, `d` or Delete | Add, edit or delete a piece |
| `u` | Say what the selected routine uses, and how often |
| Space, Esc, `m` | Mark a piece, unmark all, and move the marked ones to the cursor's lane |
| `0` to `9`, `x` | Send the marked pieces, or else the selected one, to that bank or to the shelf |
| `s` | Suggest moves |
| `o` | Plan a layout for the whole game, and preview it |
| `p` | Pin a piece, so that no suggestion or plan moves it. Do that for your main loop and interrupts |
| `+`, `-` | Add a bank, or remove the last one |
| `z`, `y` | Undo and redo |
| `w`, `?`, `q` | Write the map, list the keys and signs, and quit |

When a piece is added, edited, moved or deleted, the others in its bank may get new addresses, even
if they're pinned. So write the map again afterward.

The terminal should be at least 60 columns by 14 rows.

The file is JSON, like the example, so a build script can write it.

## Building while the program is open
The program only takes sizes from the file when it opens it. A change that's in the file when a save
checks it is never overwritten. The screen says "Not saved" instead, and your work goes in unsaved/
when the run ends. There are two limits to that, and in both a build's sizes are lost with no warning:

- A write in the instant between a save's check and the save itself is overwritten.
- A save puts a new file in place of the old one. So if a script opens the file before a save and
  writes to it afterward, as Python's `"r+"` can, it writes to the old one.

To build safely, keep the build and the saves apart:

1. Stop changing the cartridge, and wait a second. A change is saved within a quarter of a second of
   being shown, unless the screen says "Not saved" or you've pressed Ctrl-Z.
2. Run the build. Have it open the file afresh, keep the layout that it finds, change just the sizes
   and close it. Change nothing until it has finished.
3. Quit and open the file again, before you change anything more or write the map.

If the file has changed in more than spacing since the program last read or saved it, or can't be
read, `w` leaves any earlier map alone, and says this. A missing file doesn't stop it.

    Can't write the map: the cartridge's file has changed. Quit and open it again.

If you changed anything in a run, the program reads the file again however the run ends. If that no
longer holds the cartridge on your screen, or is missing or invalid, it's left as it is. Your
cartridge goes in unsaved/, the program says so, and `q` exits with 1. Differences in sizes, order or
spacing don't count, even if the sizes overfill a bank. So **a build's size replaces one that you
typed,** with no warning.

## Opening a game that has outgrown a bank
If a file lists too much for a bank, by sizes or by padding, the last unpinned piece in that list goes
to the shelf, and then the next, until the rest fit. None is brought back, even if it would now fit.
You get what you'd get from a file that listed those pieces on the shelf. The cursor starts on the
first piece that left the lowest such bank, and until your first key the message line says one of:

    Bank 1 can't hold all its pieces, so 2 went to the shelf. Press o for a plan.
    3 banks can't hold all their pieces, so 5 went to the shelf. Press o for a plan.

The fixed bank is Bank 0 there. With over 16 pieces in a bank, the [search](#how-a-bank-is-packed)
may give up though some order fits. If that may have happened in any of the banks, the message starts
"No order was found for all the pieces in bank 1", or "in 3 banks", instead.

Opening isn't a change. There's nothing to undo, and the file isn't saved until you change something.
That save lists the pieces on the shelf.

If a bank's pinned pieces alone are too much for it, the file is refused, with the figure for all
that the bank lists. A file with any other fault is refused too. The exit code is then 1, and the file
is left as it was.

## Planning the whole game
`o` looks for a better layout of all the pieces, in banks and on the shelf. Better means fewer reads
out of sight, then fewer pieces on the shelf, and then fewer switches. Among equals it prefers to
move fewer pieces. It never moves a pinned piece, shelves a piece or puts a new read out of sight,
and a bank that gains and loses nothing keeps its addresses.

The preview has each figure as it is and as it would be. Its list has what would stay on the shelf,
what would stay out of sight, and every move.

| Key | What it does in the preview |
|-|-|
| Up, Down, Page Up, Page Down, Home, End | Scroll the list |
| `+`, `-` | Plan again from the cartridge as it is, with one bank more or fewer at the end |
| Enter | Take the plan, with its number of banks, as one change that `z` undoes |
| Esc | Close it, and change nothing |

While it looks for a plan the preview says so, and takes keys as usual. If you hold `+`, it only
finishes the last plan. Keys that you type ahead do what they do when typed slowly, so Enter waits
for its plan and takes it. A signal or a closed terminal drops any keys that are still waiting.

A plan for fewer banks rehouses every piece of those that go, and may cost switches. A bank that
holds a pinned piece can't go.

The search has limits:

- It tries moves and swaps of groups of pieces at random, and not every layout. So its plan may not be
  the best, and if it finds none, one may still exist. After you take a plan, `o` may find another.
- It's at least as good as the first suggestion, unless it's for fewer banks. Reopening a file can
  change how `s` breaks a tie. If that suggestion beats the search, the plan can change with it.
- It has a fixed seed and counts steps, not seconds, so any machine gives the same plan. It takes 16
  rounds of 12,000 steps for each piece, up to 120 million in all. So over 625 pieces get fewer
  rounds, over 5,000 get one, and over 10,000 get a shorter one.
- It's weakest when nearly every byte is needed. Drawn games of about 170 pieces were all placed with
  2 bytes in 100 to spare. With 1 in 100, a quarter to a half of them left a piece on the shelf.
- It mostly packs a bank in the order given or the quick one, and has time for few of the searches
  below. So it can miss a layout whose padding needs one.

## How a bank is packed
The program tries the order given, and a quick one with the strictest alignments first. If neither
fits, it searches:

- With up to 16 pieces it tries every order, so they're accepted if any order fits.
- With more, it swaps and moves pieces, and stops at the first order that fits. For n pieces it gives
  up after 4,000,000 / n tries, which is 100,000 for 40 pieces. So it can miss an order that fits.
  Of drawn banks of 17 to 40 pieces with 84 to 184 bytes to spare, it accepts over 99 in 100.

A refusal names the bank and gives one of three reasons, each with a number of bytes:

- The sizes alone come to that much more than a bank holds.
- Because of padding no order fits, and the best runs that far past the end. This is only said of up
  to 16 pieces.
- No order was found, and the best one tried runs that far past the end. Another order may fit.

## What's proved
The proofs stop short of the keys, the screen and the disk. That a key asks for the right change, that
the screen and the map show the results, and what reaches the disk are only tested. Nor do the proofs
rule out a panic. If a key caused one, the screen would say so and take that key back, and if
the search for a plan did, the preview would say so.

Layouts:

- Each piece in a bank is laid out once, there. No two overlap, each is aligned, and none runs past
  the end.
- Used bytes, padding and free bytes add up to 16,384, and the used bytes are the pieces' sizes.
- A switchable routine that reads data in another switchable bank is flagged, and so is that data.
  Nothing else is.
- Each time that a piece in a switchable bank is used from another bank counts as two switches, and
  nothing else counts. The count, the flags and the shelf are never those of an earlier layout.
- Up to 16 pieces are accepted in a bank if any order of them fits.
- A refusal's reason and figure are true. If it says that the sizes are too large or that no order
  fits, then none does. The figure for "no order fits" is the best order's. For "no order was found"
  it's a real order's, no worse than the one given.

Changes:

- A move loses or alters no piece or use, and only the pieces that you asked for change lanes. No
  address changes in a bank that it has nothing to do with.
- A move to the shelf is never refused. Nor is one to another bank, if the pieces fit in the order
  given after those that are there.
- An edit keeps the piece's bank, its pin and every use at its rate, even with a new name. It adds no
  use and alters no other piece. That an edit that fits is accepted is only tested.
- A move or an edit that's refused changes nothing.
- A deletion takes away that piece and the uses to and from it, and no others.
- Pinning a piece, setting or removing a use, adding or removing a bank, and adding a piece to the
  shelf each change nothing else. Adding a piece to a bank puts it on the shelf and then moves it.

Suggestions and plans:

- Taking a suggestion puts no new read out of sight.
- A plan loses, adds and alters no piece, pin or use, and has the number of banks that you asked for.
  Its layout is better than yours, unless you asked for fewer banks. How often the search finds a
  plan is only tested.
- A plan's figures are those of its layout, and it lists just the pieces that change lanes. Taking it
  gives that layout and those figures, and keeps the old layout as the next step to undo.

Opening and saving:

- If a saved file opens, every piece has the bank, the address and the pin that it had, and the uses
  are the same. That it does open, and gains no piece, is only tested.
- Opening a file loses or alters no piece, pin or use that was read from its JSON. A pinned piece is
  where the file lists it, and any other is there or on the shelf.
- For a bank that's too full, the program finds the fewest unpinned pieces to drop from the end of
  its list so that the rest are accepted. That just those go to the shelf is only tested.
- A bank is judged unable to hold all its pieces only if no order of them fits.
- Opening leaves nothing to undo and no unsaved work, and only unsaved work is ever saved. That the
  file is untouched if you look around and quit, with nothing in unsaved/, is only tested.
- After any change, undo or redo, your work counts as unsaved until a save succeeds.
- When the screen closes after any change, your work is saved or found in its file, or else put in a
  new file, or if that fails too, printed. In those last two cases the run ends as a failure. That the
  screen closes within the five seconds that the program has after a signal is only tested.
- Your work is only found in a file that lists your number of banks, each piece in its lane with its
  pin, and just your uses. That new sizes or a new order don't stop it being found is only tested.
- No map is written without a check that the file hasn't changed. That the check is right is only
  tested.

## What's checked as it runs
- Names, sizes, alignments and rates, as they're typed, and a whole file whenever it's opened.
- Before a plan is shown, that it moves no pinned piece, shelves none and puts no new read out of
  sight. It's proved that no plan can skip this check.
- Before each save, that nothing else has changed the file, within the
  [two limits](#building-while-the-program-is-open) above.

## What's only tested
Many of these tests draw cartridges of up to 60 pieces of any size, in 2 to 256 banks.

- How tightly a bank is packed, and that at least 95 in 100 nearly full banks of 17 to 40 pieces are
  accepted. That a move, an addition, an edit and a file each give the packer's answer.
- That suggestions fit, do what they say and leave pinned pieces alone, and that no move of one
  piece does better than the first.
- How good a plan is. It's as good as every suggestion, moves no piece that could as well have
  stayed, and is the best there is for 100 puzzles of six pieces. At least 95 in 100 drawn games come
  out as well as by hand, whether they start on the shelf or scattered. A plan keeps the addresses
  of the banks that it leaves alone, and is the same when its file is opened again.
- The keys, the forms, undo and the screen. The totals, each bank's byte counts, the ✗ signs and the
  addresses on it are set against the cartridge after random keys, on screens from 60 by 14 up.
- That an outgrown file opens just as if it had been mended by hand, and is refused if it can't be.
- The text of the address map, and that a file's unknown key is named and safe to print.
- Saving, including after a signal, a hangup or a failure of the terminal, with a failing disk or a
  power cut, and with two copies on one file.
- On a real terminal, behind thousands of slow keys, that a change is saved within a quarter of a
  second, and that a hangup or a signal keeps your work. A signal does on a stalled terminal too.
- That the preview shows the plan for the latest number of banks within three seconds, and that keys
  typed ahead there give the same screen and cartridge as slow ones.
- When `w` is refused, and when work goes in unsaved/, after drawn rewrites of the file.
- Speed. With 256 nearly full banks, 16,384 pieces and about 50,000 uses, opening the file and
  making suggestions each take about 0.2 seconds. If padding rules out nearly every move,
  suggestions take up to a second. A search that gives up on a bank takes about 10 ms, and a file of
  256 banks with under 200 bytes to spare in each opens in about 0.1 seconds. Planning takes about
  0.3 seconds for 200 pieces and 1.5 for the largest cartridge, or up to 0.8 and 2.1 if padding rules
  out nearly every move.
- The speed of opening an outgrown file. With 16,384 pieces and no padding it takes under 0.1
  seconds, and drawn files of 256 padded banks took up to 3. Lists that plainly can't fit are skipped,
  but any other that's refused costs a search of up to 10 ms. A bank that was made to need 55 of
  those took 0.35 seconds, so a file with 256 of them would take about 90.
