# Reviews

## 2027-01-08, at f6865d7
No bug found.

### What was tried
- The built program on a terminal: swaps made twice and undone, refusals by either household and by
  a settled one, other keys in the help and the build dialog, `n` held past the last year, and undo,
  Tab, `r` and `e` on the closing map.
- Resizing from 1 by 1 to 250 by 60 in the middle of a swap, `q` in a tiny window, pasted text,
  Ctrl-Z and `fg`, Ctrl-C, no terminal, bad estate numbers, and `e` after the largest one.
- Enter, `c` and `s` on every home in years 3, 6, 9, 12 and 15 of estates 0 to 24, which is 34,188
  screens at 80 by 24. Nothing panicked, and no line was cut short.
- `c` for every household of estates 0 to 149, with an empty tower and nobody settled. The slowest
  search took 57 ms.
- The tests' automatic player on estates 20 to 399, since the game deals out far more estates than
  the 20 that are tested. It cleared them all in time.

### For the owner to decide
These are all as NOTES.md or README.md says, so none is counted as a bug.

1. **One key on the closing map throws the game away.** On estate 8, close the help, press `n`
   fifteen times, and then `e` or `r`. Nothing is asked, and `u` gives "There's nothing to undo."
   Until that key, `u` could still go back through the whole game. `q` there doesn't ask either, nor
   does Ctrl-C at any time, and games aren't saved. Should `r` and `e` ask, or be undoable?
2. **A settled household refuses some swaps that the ticket would allow.** After the ticket's case
   7, swapping Jung with Lund gives "Jung won't go back to an old block.", though both homes have
   the bedrooms and neither household minds stairs. This is the open question in NOTES.md.
3. **A settled household can still be parted from its friends.** On estate 8, press `b`, `1`, `n`,
   and move Kerr to Holly 2. Then move Kerr's only friend, Moss, to Elder 1. The move is accepted,
   and Kerr's card goes from "Moss next block" to "Moss far off". Only its own moves are guarded.
