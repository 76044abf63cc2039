# Notes

## Rules that must always hold
1. My pieces never overlap, break their alignment or run past a bank's end.
2. A switchable routine that reads data from another switchable bank is always flagged, however
   seldom it reads it.
3. Used bytes, padding and free bytes add up to each bank's size.
4. Moving pieces never loses, doubles or changes one, and a move that's refused changes nothing.
5. The switches that I'm shown are those of the layout that I'm looking at.
6. A suggestion fits, does what it promises, and never puts data out of a routine's sight.
7. I'm never told that pieces can't fit when some order of them does.
8. My work is never silently lost, whatever keys are waiting and however the run ends, short of a
   kill. It has the same addresses when I open it again. A file that opened in an earlier version
   still opens, with the same addresses.
9. Taking a plan gives exactly the layout and the figures that its preview showed.
10. A plan never loses or alters a piece, moves a pinned one, shelves one, or puts a new read out of
    sight.
11. Unless I ask for fewer banks, any plan that I'm offered is better than what I have.
12. Opening a file never loses or alters a piece or a use, and never takes a pinned piece from its
    bank.
13. If I open a file and quit without a change, it's byte for byte as it was or as a build left it,
    and nothing goes in unsaved/.
14. I'm never given a map of sizes that the file had already replaced when I pressed `w`.
15. A change that's in the file when a save checks it is never overwritten.

## Other rules
- Every bank holds 16 KiB. Bank 0 is always seen at $0000, and one of banks 1 to 255 is seen at $4000.
- Each use of a piece in a switchable bank, from outside that bank, counts as two switches: one there
  and one back. So does a read that's out of sight, so that breaking a layout can't make it look
  faster.
- The program chooses addresses, and the user only chooses banks. There's no way to tie a piece to an
  address, such as a reset vector.
- A routine in the fixed bank may read any bank, at the cost of switches. Calls are never flagged.
- Only routines use other pieces, so a routine that has uses can't be changed to data.
- A routine's call of itself costs nothing. Only a file can add one, but `u` can remove it.
- A name is made of ASCII letters, digits, `_` and `.`, and no two pieces have the same one.
- A size is from 1 to 16,384 bytes, and an alignment is a power of two up to that.
- A rate is a whole number up to 4,294,967,295. A rate of 0 means less than once a frame.
- Numbers can be typed in hex, after `$` or `0x`.
- Padding is the gaps between pieces, and free bytes are those after the last one.
- A bank's pieces change order only if that ends the bank sooner. Up to 16 pieces are accepted in a
  bank if any order of them fits. With more, at least 95 in 100 nearly full banks are accepted, and
  the same pieces in the same order always get the same answer.
- A file of 256 nearly full banks opens within five seconds. So does one that has outgrown them,
  unless the packer's search gives up hundreds of times as the pieces leave. Planning takes about a
  second at most for 200 pieces, and five for 256 banks, 16,384 pieces and 50,000 uses. No other key
  takes more than about a second.
- The shelf holds pieces that have no bank. Their uses aren't counted or flagged until they get one.
- A new piece that doesn't fit in the cursor's bank goes on the shelf. An edit that doesn't fit is
  refused.
- Only the last bank can be removed, and only if it's empty or a plan rehouses its pieces. There are
  always at least two.
- Suggestions put mended reads first, then pieces taken off the shelf, then switches saved. They look
  one move ahead, so they can miss a better layout that needs room to be made first.
- If padding rules out so many moves that trying them takes about a second, the rest are suggested
  only if they fit in a bank's free bytes. Only the first 16 moves that repack a bank of more than 16
  pieces get its full search, and later ones have to fit in the order given or the quick one.
- One layout is better than another if it has fewer reads out of sight. Ties go to fewer pieces on
  the shelf, and then to fewer switches. Among equals, a plan prefers to move fewer pieces.
- A plan leaves a pinned piece on the shelf, ignores marks, and keeps the addresses of a bank that
  gains and loses no piece. A read with an end on the shelf isn't out of sight, so a plan can't make
  it so.
- The same cartridge and number of banks give the same plan on any machine. Unless it's for fewer
  banks, it's at least as good as the best suggestion. Where those two rules clash, matching the
  suggestion wins. They can, since `s` breaks ties by the order in which pieces and uses were added,
  and reopening a file can change that.
- A plan for more banks is offered only if its layout is better, and then it adds them all, even any
  that it leaves empty. One for fewer is offered even if it's no better.
- In the preview, a `+` or `-` that's refused leaves the plan as it was. If there's no plan, Enter
  closes the preview and leaves nothing to undo. All of the preview can be read at 60 by 14. Its
  moves are listed by the bank that they go to, and then by name.
- The preview catches up within three seconds of the last key, since it only finishes the plan for
  the latest number of banks. Keys that are typed ahead do what they do when typed slowly. So Enter
  waits for its plan and takes it unseen, and the keys after it wait too.
- A signal or a closed terminal drops the keys that are still waiting, including such an Enter. The
  work is kept before the terminal is put back, and a signal that comes after that is ignored.
- When `s` finds no move, `o` works without closing it first.
- At 60 by 14 and larger, each lane in view lists at least three of its pieces, and the selected one
  is listed. The totals, each bank's byte counts and the latest message stay in view. The panel
  shrinks to allow that, and under 19 rows the rules and the panel's border are left out.
- Only the warning that work isn't saved takes rows from the list, and it's cut at a third of the
  screen. A refusal for want of room is wrapped over the line of keys, to two rows, or three under 80
  columns. Other messages are wrapped only under 80 columns.
- Undo goes back 200 changes in one run, or fewer if there are over 10,000 pieces and uses.
- Once the screen shows a change, it's saved within a quarter of a second, whatever keys follow. If
  Ctrl-Z suspends the program before that, the save waits until it resumes or ends. A save that fails
  is tried again four times a second, and at the end of the run.
- When a file is opened, a bank that's too full, by sizes or by padding, sends the last unpinned piece
  in its list to the shelf until the rest fit. The result is that of a file whose shelf ends with
  those pieces, in the order that they went. That isn't a change, so it isn't saved or undone.
- Until the first key, a message says how many pieces went, and it's wrapped as a refusal is. The
  cursor starts on the first that left the lowest such bank. By rule 7, the message only says that a
  bank "can't hold" its pieces if that's certain, and otherwise that no order was found.
- A file that isn't a valid cartridge isn't opened or changed. Nor is one with a bank that can't take
  its pinned pieces alone, and the figure given is for all that the bank lists. Nor is one with an
  unknown key. The first such key is named with its place, as in `banks[1][0].align`. That's cut to
  80 bytes, and control characters are replaced.
- A save fails if its check finds any change to the file, even of spacing alone. It can't see one
  that's written between that check and the save, or through a handle that was opened before a save,
  and those are lost without a warning.
- While a save fails, the screen says so. If it still fails at the end, the program says where the
  work went instead. The exit code is then 1, unless a signal ended the run, in which case it exits
  by that signal.
- If anything was changed in a run, even if it was undone, the file has to hold the screen's cartridge
  at the end. If it doesn't, that's kept and reported as unsaved work is, and the file is left alone.
  Sizes, order and spacing may differ, even if the sizes overfill a bank or its pinned pieces do.
  Anything else counts, such as an added piece. So does a file that's missing, can't be read or is
  invalid, as one with a size of 0 or over 16,384 is.
- Work that can't be saved in its own file goes in a new one at the end of the run, such as
  unsaved/1.json below the working folder. If that fails too, as on a full disk, it's printed. It's
  then lost if the terminal has hung up, or has too little scrollback.
- Esc followed at once by a letter is read as Alt with that letter, and does nothing.
- The map is written even if reads are flagged or pieces are on the shelf, and lists those at its
  top. It replaces only an earlier map or an empty file, and is refused the cartridge's name.
- `w` is refused if the file has changed in more than spacing since it was last read or saved, even
  if only in the order of its keys. The same message is given if the file can't be read, or has
  appeared since the run began without one. A missing file doesn't stop `w`.
