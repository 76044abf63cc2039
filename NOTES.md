# Notes

## Open questions
The spec leaves these open. Each says what the program does today.

- **What is the console like?** Every bank holds 16 KiB. Bank 0 is always seen at $0000, and one of
  banks 1 to 255 is seen at $4000.
- **What does a use cost?** The spec gives how often pieces use each other, but not in what order.
  So each use of a piece in a switchable bank, from outside that bank, counts as two switches: one
  there and one back. A game that leaves a bank switched in between uses will need fewer.
- **Does a read that's out of sight cost switches?** Yes, so that breaking a layout can't make it
  look faster.

## Rules that must always hold
1. My pieces never overlap, break their alignment or run past a bank's end.
2. A switchable routine that reads data from another switchable bank is always flagged, however
   seldom it reads it.
3. Used bytes, padding and free bytes add up to each bank's size.
4. Moving pieces never loses, doubles or changes one, and a move that's refused changes nothing.
5. The switches that I'm shown are those of the layout that I'm looking at.
6. A suggestion fits, does what it promises, and never puts data out of a routine's sight.
7. My work is never silently lost, and it has the same addresses when I open it again.
