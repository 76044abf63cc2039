# Reviews

## 2027-01-09, of 520d27a
I ran the built program on a pseudo-terminal. The bugs that I found have been fixed.

### What I tried
- 240 drawn files with padding, pins and extreme rates, of which 149 had outgrown a bank and 2 were
  refused. What went to the shelf, the message and the cursor matched a separate model that tries
  every order. Each file that opened then got a plan, 60 random actions, a map, undo to the start and
  a reopening. The figures, pins, uses and addresses were all right.
- Files that are empty, cut short or doubled, or have a byte order mark, repeated keys, odd numbers or
  257 banks, and outgrown files with a second fault. Each opened, or was refused and left alone.
- Links, a missing folder, a file that's deleted or rewritten while it's open, a map aimed at the
  cartridge, piped input, signals, and a rescue that has to be printed.
- Each dialog at 60 by 14 and through resizes from 0 by 0 to 600 by 200, and `s` and `o` on up to
  16,384 pieces.

### For the owner to decide
- **An outgrown file can be slow to open,** as README.md and NOTES.md admit, and a plain file will do
  it. Let each bank list 32 pieces of 300 bytes aligned to 512, and then 32 of 250 bytes. With 16
  banks it took 3 seconds, and with 256 it took 43, with nothing drawn meanwhile. Drawn files of 256
  banks, with about 100 pieces in each and half of them aligned to 256, took 6 and 8 seconds.
- **Opening can shelve pieces that would fit,** as README.md admits. Of 20 shuffled banks that were
  built to fit to the byte, with padding to avoid, 4 sent pieces to the shelf. Each rightly said "No
  order was found".
- **At 60 columns an address can be out of view.** The example opens with "font: Data, 3,000 bytes,
  aligned to 1024, in bank 0 at $0…", and the lanes are too narrow to give it. The map has it.

## 2027-01-09, of 96deeb1
I ran the built program on a pseudo-terminal, looking where the review above didn't. The one rare
bug that I found is now a limit that README.md gives.

### What I tried
- Rule 8's promise about old files. I built five earlier versions, back to b94ed87, and gave each
  120 drawn files. Every file that one of them opened has the same map today.
- The forms, in 60 runs of 80 drawn steps typed ahead, with hex numbers, renames, and names that are
  long or differ only in case. Each saved file matched a separate model.
- 317 suggestions, taken in drawn games. 287 did just what they said. In the other 30 the line was
  cut off in a figure of billions, so they couldn't be compared.
- Plans for games with a known answer, of 5 to 256 banks: dropping a bank, and placing one module or
  all of them from the shelf. Each was solved. On 27 other games, with up to 16,128 pieces on the
  shelf or routines that use everything, `s` took at most 1.3 seconds and `o` 1.9.
- Ctrl-Z under a shell with unsaved work, and then `fg`, `bg`, `kill`, `exit` or a closed terminal.
  Also a terminal that stops reading. The work was saved or rescued each time.
- A folder or link that's replaced while it's open, odd file names, a map aimed at a pipe or a
  folder, pasted text, other terminals' key codes, and keys pressed behind a dialog.

### For the owner to decide
- **A build stops all saving for the rest of the run, even if it changes only the spacing.** No key
  reads the file again, so later work ends in unsaved/ with the old sizes, to be merged by hand. And
  "Not saved" is hidden behind the preview at 80 by 24, and behind `u` and `s` too at 60 by 14.
- **A piece that outgrows a whole bank still stops the file from opening,** as does one that a build
  shrinks to 0 bytes. The message has `banks[1][3].size`, but not the piece's name.
- **At 60 columns a suggestion's cost can be out of view.** One read "brings 1 read into sight, takes
  1 off the shelf, co…", and Enter takes it at once. With six suggestions at 14 rows, the line that
  gives the dialog's keys is out of view too.
- **`+` in the preview can give a worse plan,** though the one before would do with an empty bank
  added. It did for 1 of 36 planned games that I grew by 2%, with 46 switches for 44. In a game grown
  by 8%, it left 3 pieces on the shelf with 10 banks, and 4 with 11.
