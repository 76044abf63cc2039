# Cartridge Bank Packer

This is a full-screen terminal program for fitting a homemade game into a cartridge. You list your
routines and data, which it calls *pieces*, say how often they use each other, and put them in banks.
It chooses their addresses, and writes those in an address map.

The imaginary console has from 2 to 256 banks of 16 KiB. It always sees the fixed bank, which is bank
0, at $0000, and it sees one of the others at a time at $4000. That has two consequences:

- Using a piece in a switchable bank from another bank costs two *switches*, one there and one back.
  The program counts the switches in a frame.
- A routine in a switchable bank can't read data in another switchable bank. The program flags such
  a read as *out of sight*.

A piece that has no bank yet waits on the *shelf*, where its uses aren't counted or flagged. The
program can suggest moves, or plan a layout for the whole game.

## From a file to its map
This small game is in examples/first_game.json. `hero` reads art that's in another bank, and `song`
has no bank yet.

```json
{
  "banks": [
    [{"name": "main", "kind": "routine", "size": 2000, "pinned": true}],
    [{"name": "hero", "kind": "routine", "size": 4000}],
    [{"name": "hero_art", "kind": "data", "size": 12000, "alignment": 256}]
  ],
  "shelf": [{"name": "song", "kind": "data", "size": 6000}],
  "uses": [
    {"user": "main", "target": "hero", "per_frame": 1},
    {"user": "hero", "target": "hero_art", "per_frame": 5}
  ]
}
```

The program saves each change in the file that it opened, so run it on a copy. The terminal should be
at least 60 columns by 14 rows.

```sh
stet build
cp examples/first_game.json tmp/game.json
tmp/main tmp/game.json --map tmp/game.map
```

Press `f` to go to the flagged routine. At 80 by 24, the screen is then this:

```text
 12 switches a frame   ✗ 1 read out of sight   1 on the shelf, not counted
────────────────────────────────────────────────────────────────────────────────
 Fixed             │ Bank 1 ✗          │ Bank 2 ✗   hidden │ Shelf             │
 ▓▓··············· │ █████············ │ ▒▒▒▒▒▒▒▒▒▒▒▒····· │                   │
  used   pad  free │  used   pad  free │  used   pad  free │ not in any bank   │
  2000     0 14384 │  4000     0 12384 │ 12000     0  4384 │ 6,000 bytes       │
───────────────────│───────────────────│───────────────────│───────────────────│
←ƒ main ⚑      2000│✗ƒ hero        4000│✗▦ hero_art   12000│ ▦ song        6000│
                   │                   │                   │                   │
                   │                   │                   │                   │
                   │                   │                   │                   │
                   │                   │                   │                   │
                   │                   │                   │                   │
                   │                   │                   │                   │
╭ hero ────────────────────────────────────────────────────────────────────────╮
│ Routine, 4,000 bytes, in bank 1 at $4000-$4F9F                               │
│ ✗ reads     hero_art          Bank 2          5 a frame  OUT OF SIGHT        │
│ ← called by main              Fixed           1 a frame  2 switches          │
│                                                                              │
│                                                                              │
│                                                                              │
╰──────────────────────────────────────────────────────────────────────────────╯

? help  a add  e edit  u uses  space mark  m move  s suggest  w map  q quit
```

Press `o` to see a plan, which moves `hero` to its art and `song` to the fixed bank. Press Enter to
take it, `w` to write the map and `q` to quit. tmp/game.map now has this:

```text
; Cartridge address map
; 2 bank switches a frame
;
; start  last   image   size  align  kind     name

; Bank 0, fixed: 8000 used + 0 padding + 8384 free = 16384
00:0000  07CF  000000   2000      1  routine  main
00:07D0  1F3F  0007D0   6000      1  data     song

; Bank 1, switchable: 0 used + 0 padding + 16384 free = 16384

; Bank 2, switchable: 16000 used + 0 padding + 384 free = 16384
02:4000  6EDF  008000  12000    256  data     hero_art
02:6EE0  7E7F  00AEE0   4000      1  routine  hero
```

Each piece's line has its bank and first address, its last address and its offset in the cartridge's
image, all in hex. Padding is the gaps between pieces, and free bytes are those after the last one.
Without `--map`, the map goes to addresses.map.

For a larger game, try examples/moon_miner.json. To start your own, name a file that doesn't exist
yet, which opens as an empty cartridge, or have a build script write one like the example:

- A name is made of ASCII letters, digits, `_` and `.`, and no two pieces have the same one.
- A size is from 1 to 16,384 bytes, and an alignment is a power of two up to that.
- Only a routine can use another piece. `per_frame` is a whole number up to 4,294,967,295, and 0 means
  less than once a frame.
- `alignment`, `pinned`, `shelf` and `uses` can be left out.

## The keys
| Key | What it does |
|-|-|
| Arrows, `hjkl`, Home, End | Select a piece. Banks that can't be seen with its bank are dimmed |
| `f` | Go to the next flagged piece |
| Page Up, Page Down | Scroll the selected piece's uses |
| `a`, `e` or Enter, `d` or Delete | Add, edit or delete a piece |
| `u` | Say what the selected routine uses, and how often |
| Space, Esc, `m` | Mark a piece, unmark all, and move the marked ones to the cursor's lane |
| `0` to `9`, `x` | Send the marked pieces, or else the selected one, to that bank or to the shelf |
| `s` | Suggest moves |
| `o` | Plan a layout for the whole game, and preview it |
| `p` | Pin a piece, so that no suggestion or plan moves it. Do that for your main loop and interrupts |
| `+`, `-` | Add a bank, or remove the last one |
| `z`, `y` | Undo and redo |
| `w`, `?`, `q` | Write the map, list the keys and signs, and quit |

A plan looks for a better layout of all the pieces, in banks and on the shelf. Better means fewer
reads out of sight, then fewer pieces on the shelf, and then fewer switches. Among equals it prefers
to move fewer pieces, and a bank that gains and loses nothing keeps its addresses.

The preview has each figure as it is and as it would be. Below those it lists what would stay on the
shelf, what would stay out of sight, and every move, which you can scroll. Enter takes the plan as one
change that `z` undoes, and Esc closes it. There, `+` and `-` plan again from the cartridge as it is,
with one bank more or fewer at the end. A plan for fewer banks rehouses every piece of those that go,
and may cost switches. A bank that holds a pinned piece can't go.

## Working with a build script
The program only takes sizes from the file when it opens it. To build safely while it's open, keep the
build and the saves apart:

1. Stop changing the cartridge, and wait a second. A change is saved within a quarter of a second of
   being shown, unless the screen says "Not saved" or you've pressed Ctrl-Z.
2. Run the build. Have it open the file afresh, keep the layout that it finds, change just the sizes
   and close it. Change nothing until it has finished.
3. Quit and open the file again, before you change anything more or write the map.

If you carry on instead, a save finds that the file has changed and leaves it alone, and the screen
says "Not saved". If the file has changed in more than spacing since the program last read or saved
it, or can't be read, `w` refuses too, and leaves any earlier map alone. A missing file doesn't stop
`w`.

If you changed anything in a run, the program reads the file again however the run ends. If your work
can't be saved there, or the file no longer holds the cartridge on your screen, or is missing or
invalid, the file is left as it is. Your cartridge goes in a new file such as unsaved/1.json, below the
working folder. The program says so, and `q` exits with 1. Once your work has been saved, differences
in sizes, order or spacing don't count, even if the sizes overfill a bank.

A build may leave a bank with too much, by sizes or by padding. When you open that file, the last
unpinned piece in the bank's list goes to the shelf, and then the next, until the rest fit. None is
brought back, even if it would now fit. The screen says how many went, and `o` can look for new places
for them. That isn't a change, so there's nothing to undo, and the file isn't saved until you make one.

If a bank's pinned pieces alone are too much for it, or the file has any other fault, the program
says why, leaves the file as it was and exits with 1.

## Limits
### Addresses
- You choose only banks. There's no way to tie a piece to an address, such as a reset vector.
- When a piece is added, edited, moved or deleted, the others in its bank may get new addresses, even
  if they're pinned. So write the map again afterward.

### Builds and saves
- **A build's sizes can be lost with no warning, in two ways.** A write in the instant between a
  save's check and the save itself is overwritten. And a save puts a new file in place of the old one,
  so a script that opens the file before a save and writes afterward, as Python's `"r+"` can, writes
  to the old one.
- **A build's size replaces one that you typed,** with no warning.
- A build stops all saving for the rest of the run, even if it changes only the spacing, unless the
  file is put back byte for byte. Later work ends in unsaved/ with the old sizes, to be merged by hand.
- If unsaved/ can't be written either, as on a full disk, your work is printed. It's then lost if the
  terminal has hung up, or has too little scrollback.
- A piece of 0 bytes, or one that has outgrown a whole bank, stops the file from opening. The message
  gives its place, as in `banks[1][3].size`, but not its name.

### Packing a bank
The program tries the order given, and a quick one with the strictest alignments first. If neither
fits, it searches. With up to 16 pieces it tries every order. With more, it swaps and moves pieces
until an order fits, and for n pieces it gives up after 4,000,000 / n tries. So it can refuse pieces
that would fit, or shelve them as it opens a file. Of drawn banks of 17 to 40 pieces with 84 to 184
bytes to spare, it accepts over 99 in 100, but of 20 that were built to fit to the byte, it missed 4.

A refusal names the bank and gives one of three reasons, each with a number of bytes:

- The sizes alone come to that much more than a bank holds.
- Because of padding no order fits, and the best runs that far past the end. This is only said of up
  to 16 pieces.
- No order was found, and the best one tried runs that far past the end. Another order may fit.

### Suggestions and plans
- Suggestions look one move ahead, so they can miss a layout that needs room to be made first.
- A plan comes from moving and swapping groups of pieces at random, and not from trying every layout.
  So it may not be the best, and if none is found, one may still exist. After you take a plan, `o` may
  find another, and `+` in the preview can give a worse plan than the one before.
- A plan is at least as good as the first suggestion, unless it's for fewer banks. Reopening a file can
  change how `s` breaks a tie. If that suggestion beats the search, the plan can change with it.
- Otherwise a cartridge gets the same plan on any machine, since the search has a fixed seed and counts
  steps. It takes 16 rounds of 12,000 steps for each piece, up to 120 million in all. So over 625
  pieces get fewer rounds, over 5,000 get one, and over 10,000 get a shorter one.
- The search is weakest when nearly every byte is needed. Drawn games of about 170 pieces were all
  placed with 2 bytes in 100 to spare. With 1 in 100, a quarter to a half of them left a piece on the
  shelf.
- It mostly packs a bank in the order given or the quick one, so it can miss a layout whose padding
  needs the packer's search.

### Speed
- With 256 nearly full banks, 16,384 pieces and about 50,000 uses, opening the file and making
  suggestions each take about 0.2 seconds, and planning takes 1.5. Planning 200 pieces takes about 0.3.
  If padding rules out nearly every move, suggestions take up to a second, and those two plans take up
  to 2.1 and 0.8 seconds.
- A file of 256 banks with under 200 bytes to spare in each opens in about 0.1 seconds, and so does an
  outgrown one of 16,384 pieces with no padding.
- An outgrown file with padding can be slow to open, and nothing is drawn meanwhile. Each search that
  gives up on a bank takes about 10 ms. Drawn files of 256 such banks took up to 8 seconds, and one
  whose banks each list 32 pieces of 300 bytes aligned to 512, and then 32 of 250 bytes, took 43. The
  slowest bank that's known takes 0.35 seconds, so a file with 256 of them would take about 90.

### Small screens
- At 60 columns, a piece's address or a suggestion's cost can be cut off, and Enter takes a suggestion
  at once. With six suggestions at 14 rows, the line that gives their keys is out of view.
- "Not saved" is hidden behind the preview at 80 by 24, and behind `u` and `s` too at 60 by 14.

## What's proved, and what's only tested
The proofs stop short of the keys, the screen and the disk. That a key asks for the right change, that
the screen and the map show the results, and what reaches the disk are only tested. Nor do the proofs
rule out a panic. If a key caused one, the screen would say so and take that key back, and if the
search for a plan did, the preview would say so.

To run the proofs, use `stet prove`, and to run the tests, use `stet test --scripts`. Many of the tests
draw cartridges of up to 60 pieces of any size, in 2 to 256 banks.

### Layouts
These are proved:

- Each piece in a bank is laid out once, there. No two overlap, each is aligned, and none runs past
  the end.
- Used bytes, padding and free bytes add up to 16,384, and the used bytes are the pieces' sizes.
- A switchable routine that reads data in another switchable bank is flagged, and so is that data.
  Nothing else is.
- Each time that a piece in a switchable bank is used from another bank counts as two switches, and
  nothing else counts. The count, the flags and the shelf are never those of an earlier layout.
- Up to 16 pieces are accepted in a bank if any order of them fits.
- A refusal's reason and figure are true. If it says that the sizes are too large or that no order
  fits, then none does. The figure for "no order fits" is the best order's. For "no order was found"
  it's a real order's, no worse than the one given.

Only tests cover how tightly a bank is packed, that at least 95 in 100 nearly full banks of 17 to 40
pieces are accepted, and that a move, an addition, an edit and a file each give the packer's answer.

### Changes
These are proved:

- A move loses or alters no piece or use, and only the pieces that you asked for change lanes. No
  address changes in a bank that it has nothing to do with.
- A move to the shelf is never refused. Nor is one to another bank, if the pieces fit in the order
  given after those that are there.
- An edit keeps the piece's bank, its pin and every use at its rate, even with a new name. It adds no
  use and alters no other piece.
- A move or an edit that's refused changes nothing.
- A deletion takes away that piece and the uses to and from it, and no others.
- Pinning a piece, setting or removing a use, adding or removing a bank, and adding a piece to the
  shelf each change nothing else. Adding a piece to a bank puts it on the shelf and then moves it.

Names, sizes, alignments and rates are checked as they're typed. Only tests cover that an edit that
fits is accepted, and the forms, undo and the screen. They type random keys on screens from 60 by 14
up, and set the totals, the byte counts, the ✗ signs and the addresses against the cartridge.

### Suggestions and plans
These are proved:

- Taking a suggestion puts no new read out of sight.
- A plan loses, adds and alters no piece, pin or use, and has the number of banks that you asked for.
  Its layout is better than yours, unless you asked for fewer banks.
- A plan's figures are those of its layout, and it lists just the pieces that change lanes. Taking it
  gives that layout and those figures, and keeps the old layout as the next step to undo.
- No plan is shown without a check that it moves no pinned piece, shelves none and puts no new read
  out of sight. That rule is checked for every plan, and isn't proved of the search itself.

The rest is only tested. Suggestions fit, do what they say and leave pinned pieces alone, and no move
of one piece does better than the first. A plan is as good as every suggestion, moves no piece that
could as well have stayed, keeps the addresses of the banks that it leaves alone, and is the same when
its file is opened again. It's the best there is for 100 puzzles of six pieces, and at least 95 in 100
drawn games come out as well as by hand. The preview catches up within three seconds, and keys that are
typed ahead there do what they do when typed slowly.

### Opening and saving
These are proved:

- If a saved file opens, every piece has the bank, the address and the pin that it had, and the uses
  are the same. That it does open, and gains no piece, is only tested.
- Opening a file loses or alters no piece, pin or use that was read from its JSON. A pinned piece is
  where the file lists it, and any other is there or on the shelf.
- For a bank that's too full, the program finds the fewest unpinned pieces to drop from the end of
  its list so that the rest are accepted. That just those go to the shelf is only tested.
- A bank is judged unable to hold all its pieces only if no order of them fits.
- Opening leaves nothing to undo and no unsaved work, and only unsaved work is ever saved. That the
  file is untouched if you look around and quit, with nothing in unsaved/, is only tested.
- After any change, undo or redo, your work counts as unsaved until a save succeeds.
- When the screen closes after any change, your work is saved or found in its file, or else put in a
  new file, or if that fails too, printed. In those last two cases the run ends as a failure. That the
  screen closes within the five seconds that the program has after a signal is only tested.
- Your work is only found in a file that lists your number of banks, each piece in its lane with its
  pin, and just your uses. That new sizes or a new order don't stop it being found is only tested.
- No map is written without a check that the file hasn't changed. That the check is right is only
  tested.

A whole file is checked whenever it's opened, and each save checks that nothing else has changed it.
Only tests cover the map's text, the messages about a file's faults and the program's speed. They also
cover saving with a failing disk, a power cut, a build's rewrites and two copies on one file. On a real
terminal, behind thousands of slow keys, they check that a change is saved within a quarter of a
second, and that a hangup or a signal keeps your work. A signal does on a stalled terminal too.
