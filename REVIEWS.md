# Reviews

## 2027-01-09, of 520d27a
I ran the built program on a pseudo-terminal, and found two bugs. Both involve keys that wait
behind a plan.

### What I tried
- 240 drawn files with padding, pins and extreme rates, of which 149 had outgrown a bank and 2 were
  refused. What went to the shelf, the message and the cursor matched a separate model that tries
  every order. Each file that opened then got a plan, 60 random actions, a map, undo to the start and
  a reopening. The figures, pins, uses and addresses were all right.
- Files that are empty, cut short or doubled, or have a byte order mark, repeated keys, odd numbers or
  257 banks, and outgrown files with a second fault. Each opened, or was refused and left alone.
- Links, a missing folder, a file that's deleted or rewritten while it's open, a map aimed at the
  cartridge, piped input, signals, and a rescue that has to be printed.
- Each dialog at 60 by 14 and through resizes from 0 by 0 to 600 by 200, and `s` and `o` on up to
  16,384 pieces.

### Bugs
Both use this game of 640 routines. Their timings are from a machine that plans it in 0.6 seconds.

    import json
    pieces = [{"name": f"p{i}", "kind": "routine", "size": 200} for i in range(640)]
    uses = [{"user": f"p{i}", "target": f"p{(i * 7 + 1) % 640}", "per_frame": 1} for i in range(640)]
    banks = [pieces[at:at + 40] for at in range(0, 640, 40)]
    json.dump({"banks": banks, "uses": uses}, open("game.json", "w"))

**1. Unsaved work is lost if the terminal is closed while the preview is catching up with `+`.**

- Input: Open the game. Rewrite game.json with sizes of 201, as a build script would. Press `x`, and
  the screen says "Not saved: … If you quit, your work will be put in unsaved/ or printed." Press `o`,
  wait for the preview, and hold `+` for a second (30 presses, 33 ms apart). The screen freezes, and
  would take 17 seconds to catch up. A second later, close the terminal or send SIGTERM.
- Right answer: The work is in unsaved/1.json, as it is after the same steps without `+`. Rule 8 in
  NOTES.md says that work is never silently lost, and README.md called this proved "however the
  screen ends, short of a kill".
- What it did: It ended by the signal after 5 seconds, with no unsaved folder and no cartridge
  printed. So every change since the script ran is gone. SIGTERM only gave "stopped: the grace period
  after a signal ran out". That happened in 9 runs of 9. With 200 pieces or 12,800 it happened in
  some runs, depending on the timing.
- It doesn't need a build script. Press `x`, and as soon as "Moved p0 to Shelf" shows, send `o` and 20
  `+` in one write, as a stalled connection would. Close the terminal a second later. The move is in
  neither game.json nor unsaved/.

**2. A change can go unsaved for many seconds if a plan follows it.**

- Input: Open the game, press `x`, and send `o` and 20 `+` as above, but leave the terminal open.
- Right answer: NOTES.md says that a change is saved within a quarter of a second, and excepts only
  Ctrl-Z.
- What it did: It saved after 12 seconds, and showed no warning. With just `x` and then `o`, typed
  150 ms apart, it took 0.7 seconds. A build that starts in that time reads the old layout.

### For the owner to decide
- **`w` writes a map of old sizes without a warning.** Open a game, let the build script change a size
  from 200 to 900, and press `w`. It says "Wrote the address map", and the map has 200. That matches
  the screen, but pieces that are built to that map could overlap. Only a save notices that the file
  has changed. Should `w` notice too?
- **Nor does quitting notice.** If a script overwrites a change that was already saved, `q` exits with
  0 and rescues nothing, though the screen still showed that change.
- **An outgrown file can be slow to open,** as README.md and NOTES.md admit, and a plain file will do
  it. Let each bank list 32 pieces of 300 bytes aligned to 512, and then 32 of 250 bytes. With 16
  banks it took 3 seconds, and with 256 it took 43, with nothing drawn meanwhile. Drawn files of 256
  banks, with about 100 pieces in each and half of them aligned to 256, took 6 and 8 seconds.
- **Opening can shelve pieces that would fit,** as README.md admits. Of 20 shuffled banks that were
  built to fit to the byte, with padding to avoid, 4 sent pieces to the shelf. Each rightly said "No
  order was found". On the open question in NOTES.md: that wording isn't rare. It showed for 5 of my
  6 drawn games with about 40 to 110 pieces in a bank, and alignments of 256 or 1,024.
- **At 60 columns an address can be out of view.** The example opens with "font: Data, 3,000 bytes,
  aligned to 1024, in bank 0 at $0…", and the lanes are too narrow to give it. The map has it.

## 2027-01-09, of 96deeb1
I ran the built program on a pseudo-terminal, looking where the review above didn't, and found one
rare bug. The code is the same, so its two bugs are still open.

### What I tried
- Rule 8's promise about old files. I built five earlier versions, back to b94ed87, and gave each
  120 drawn files. Every file that one of them opened has the same map today.
- The forms, in 60 runs of 80 drawn steps typed ahead, with hex numbers, renames, and names that are
  long or differ only in case. Each saved file matched a separate model.
- 317 suggestions, taken in drawn games. 287 did just what they said. In the other 30 the line was
  cut off in a figure of billions, so they couldn't be compared.
- Plans for games with a known answer, of 5 to 256 banks: dropping a bank, and placing one module or
  all of them from the shelf. Each was solved. On 27 other games, with up to 16,128 pieces on the
  shelf or routines that use everything, `s` took at most 1.3 seconds and `o` 1.9.
- Ctrl-Z under a shell with unsaved work, and then `fg`, `bg`, `kill`, `exit` or a closed terminal.
  Also a terminal that stops reading. The work was saved or rescued each time.
- A folder or link that's replaced while it's open, odd file names, a map aimed at a pipe or a
  folder, pasted text, other terminals' key codes, and keys pressed behind a dialog.

### Bugs
**1. A build's new sizes are lost without a warning if it writes them just as the program saves.**

- Input: Open a copy of the example and press `+`. From 248 to 256 ms later, which is when the save
  comes, have a script write the example to that file with `main` at 2,301 bytes in place of 2,200.
  Press `w` and `q`. Repeat a few hundred times, with the delay drawn at random.
- Right answer: The file has 2,301 however the two fall. NOTES.md says that "a file that something
  else has changed since it was read isn't overwritten".
- What it did: In 8 runs of 800 the file had the added bank and 2,200, and so the script's write was
  gone. There was no "Not saved", the map had the old size, and the exit code was 0. Four were with
  a script that writes in place, and four with one that renames a new file over the old.
- I aimed at the save. That rate suggests about a tenth of a millisecond of risk in each one, so a
  user would seldom meet it, and the next build writes the sizes again.

### For the owner to decide
- **A script that holds the file open loses its sizes far more easily.** Let it open the file with
  Python's `"r+"` and read it. Press `+`, and half a second later let it write its sizes and close.
  Both end without an error, and the file has the old sizes. Should README.md warn of that?
- **A build stops all saving for the rest of the run, even if it changes only the spacing.** No key
  reads the file again, so later work ends in unsaved/ with the old sizes, to be merged by hand. And
  "Not saved" is hidden behind the preview at 80 by 24, and behind `u` and `s` too at 60 by 14.
- **A piece that outgrows a whole bank still stops the file from opening,** as does one that a build
  shrinks to 0 bytes. The message has `banks[1][3].size`, but not the piece's name.
- **At 60 columns a suggestion's cost can be out of view.** One read "brings 1 read into sight, takes
  1 off the shelf, co…", and Enter takes it at once. With six suggestions at 14 rows, the line that
  gives the dialog's keys is out of view too.
- **`+` in the preview can give a worse plan,** though the one before would do with an empty bank
  added. It did for 1 of 36 planned games that I grew by 2%, with 46 switches for 44. In a game grown
  by 8%, it left 3 pieces on the shelf with 10 banks, and 4 with 11.
