# Notes

## Rules that must always hold
1. My pieces never overlap, break their alignment or run past a bank's end.
2. A switchable routine that reads data from another switchable bank is always flagged, however
   seldom it reads it.
3. Used bytes, padding and free bytes add up to each bank's size.
4. No move, plan or opening of a file loses, doubles or alters a piece or a use. A move that's refused
   changes nothing.
5. The switches that I'm shown are those of the layout that I'm looking at.
6. A suggestion or a plan fits, gives exactly what it showed me, and puts no new read out of sight.
7. I'm never told that pieces can't fit when some order of them does.
8. My work is never silently lost, whatever keys are waiting and however the run ends, short of a
   kill. It has the same addresses when I open it again. A file that opened in an earlier version
   still opens, with the same addresses.
9. Neither a plan nor opening a file moves a pinned piece.
10. A plan never shelves a piece, and unless I ask for fewer banks, it's better than what I have.
11. If I open a file and quit without a change, it's byte for byte as it was or as a build left it,
    and nothing goes in unsaved/.
12. I'm never given a map of sizes that the file had already replaced when I pressed `w`.
13. A change that's in the file when a save checks it is never overwritten.

## Other rules
These are the ones that neither SPEC.md nor README.md gives.

### Pieces and banks
- A read that's out of sight still costs its switches, so that breaking a layout can't make it look
  faster.
- A routine that has uses can't be changed to data. Its call of itself costs nothing, and only a file
  can add one, but `u` can remove it.
- Numbers can be typed in hex, after `$` or `0x`.
- A bank's pieces change order only if that ends the bank sooner, and the same pieces in the same
  order always get the same answer.
- A new piece that doesn't fit in the cursor's bank goes on the shelf. An edit that doesn't fit is
  refused.
- The last bank can only be removed if it's empty, or a plan rehouses its pieces.
- Undo goes back 200 changes in one run, or fewer if there are over 10,000 pieces and uses.

### Suggestions and plans
- Suggestions put mended reads first, then pieces taken off the shelf, then switches saved. Ties go by
  the order in which pieces and uses were added.
- If padding rules out so many moves that trying them takes about a second, the rest are suggested
  only if they fit in a bank's free bytes. Only the first 16 moves that repack a bank of more than 16
  pieces get its full search, and later ones have to fit in the order given or the quick one.
- When `s` finds no move, `o` works without closing it first.
- A plan ignores marks, and leaves a pinned piece on the shelf. A read with an end on the shelf isn't
  out of sight, so a plan can't make it so.
- A plan for more banks adds them all, even any that it leaves empty. One for fewer is offered even if
  it's no better.
- The preview lists its moves by the bank that they go to, and then by name. A `+` or `-` that's
  refused leaves the plan as it was. If there's no plan, Enter closes it and leaves nothing to undo.
- While it looks for a plan the preview says so, and it only finishes the one for the latest number of
  banks. An Enter that's typed ahead waits for its plan and takes it unseen, and later keys wait too.

### The screen
- At 60 by 14 and larger, each lane in view lists at least three of its pieces, and the selected one
  is listed. The totals, each bank's byte counts and the latest message stay in view, and all of the
  preview can be read. The panel shrinks to allow that, and under 19 rows the rules and the panel's
  border are left out.
- Only the warning that work isn't saved takes rows from the list, and it's cut at a third of the
  screen. A refusal for want of room, or the message on opening, is wrapped over the line of keys, to
  two rows, or three under 80 columns. Other messages are wrapped only under 80 columns.
- Esc followed at once by a letter is read as Alt with that letter, and does nothing.

### Opening
- An outgrown file opens as if its shelf ended with the pieces that went, in the order that they went,
  and the first save lists them there. The cursor starts on the first that left the lowest such bank.
- The message on opening lasts until the first key, and calls the fixed bank Bank 0. By rule 7, it only
  says that banks "can't hold" their pieces if that's certain of them all, and otherwise that no order
  was found.
- If a bank can't take its pinned pieces alone, the figure given is for all that the bank lists.
- An unknown key is a fault, and the first is named with its place, as in `banks[1][0].align`. That's
  cut to 80 bytes, and control characters are replaced.

### Saving, the map and the end of a run
- A save that Ctrl-Z has held up waits until the program resumes or ends. While one fails, for any
  reason, the screen says so, and it's tried again four times a second and at the end of the run.
- The map is written even if reads are flagged or pieces are on the shelf, and lists those at its top.
  It replaces only an earlier map or an empty file, and is refused the cartridge's name.
- For `w`, a file has changed even if only the order of its keys has, or if it has appeared since the
  run began without one.
- The file is checked at the end of a run even if every change was undone. Sizes that overfill a bank
  with pinned pieces alone don't count as a difference, but an added piece does, and so does a file
  that can't be read.
- A signal or a closed terminal drops the keys that are still waiting, even an Enter that waits for its
  plan. The work is kept before the terminal is put back, and a signal that comes after that is ignored.
- A run that a signal ended exits by that signal, even if its work went in unsaved/ or was printed.

### Time allowed
- A file of 256 nearly full banks opens within five seconds. So does one that has outgrown them, unless
  the packer's search gives up hundreds of times as the pieces leave.
- Planning takes about a second at most for 200 pieces, and five for 256 banks, 16,384 pieces and
  50,000 uses. No other key takes more than about a second.
