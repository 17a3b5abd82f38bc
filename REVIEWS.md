# Reviews

## 2027-01-08, at f6865d7
No bug found.

### What was tried
- The built program on a terminal: swaps made twice and undone, refusals by either household and by
  a settled one, other keys in the help and the build dialog, `n` held past the last year, and undo,
  Tab, `r` and `e` on the closing map.
- Resizing from 1 by 1 to 250 by 60 in the middle of a swap, `q` in a tiny window, pasted text,
  Ctrl-Z and `fg`, Ctrl-C, no terminal, bad estate numbers, and `e` after the largest one.
- Enter, `c` and `s` on every home in years 3, 6, 9, 12 and 15 of estates 0 to 24, which is 34,188
  screens at 80 by 24. Nothing panicked, and no line was cut short.
- `c` for every household of estates 0 to 149, with an empty tower and nobody settled. The slowest
  search took 57 ms.
- The tests' automatic player on estates 20 to 399, since the game deals out far more estates than
  the 20 that are tested. It cleared them all in time.

### For the owner to decide
These are all as NOTES.md or README.md says, so none is counted as a bug.

1. **One key on the closing map throws the game away.** On estate 8, close the help, press `n`
   fifteen times, and then `e` or `r`. Nothing is asked, and `u` gives "There's nothing to undo."
   Until that key, `u` could still go back through the whole game. `q` there doesn't ask either, nor
   does Ctrl-C at any time, and games aren't saved. Should `r` and `e` ask, or be undoable?
2. **A settled household refuses some swaps that the ticket would allow.** After the ticket's case
   7, swapping Jung with Lund gives "Jung won't go back to an old block.", though both homes have
   the bedrooms and neither household minds stairs. This is the open question in NOTES.md.
3. **A settled household can still be parted from its friends.** On estate 8, press `b`, `1`, `n`,
   and move Kerr to Holly 2. Then move Kerr's only friend, Moss, to Elder 1. The move is accepted,
   and Kerr's card goes from "Moss next block" to "Moss far off". Only its own moves are guarded.

## 2027-01-08, a second review, at 7b57408
No bug found.

### What was tried
- All 100,000 estates that the game deals at random, from year 1 to the closing map. Everyone starts
  well housed under a name of their own, three families change each year, and nothing panicked.
- The tests' automatic player on estates 400 to 9,999. It cleared them all in time, though 2074 and
  8660 took more than its usual 200 attempts, and all 15 years.
- Every household's card in every year of 60 estates, after random swaps had scattered their
  friends, which is 30,600 screens at 80 by 24. Each named every friend, and none was cut short.
- The year's news with two works ending at once, which is the most that can, since the households
  need five blocks standing. It fits its card.
- On the built program, 16 runs of 200 random keys, from years 2 to 9, typed one by one and then
  sent all at once. Both ways ended with the same homes, counts and cards, and so did a redraw.
- 2,000 swaps in one game, and then undo back to the first screen. With that history a key takes
  about 6 ms, and the program holds 44 MB.
- Control keys, capitals, function keys and non-ASCII letters, none of which changed anything. Also
  `NO_COLOR`, `LC_ALL=C`, three plainer values of `TERM`, closing the terminal during a game, and
  ordering a tower in year 15.

### For the owner to decide
Both follow the rules in NOTES.md, so neither is counted as a bug. Each begins on estate 8, after
Enter has closed the help. The three points of the review above are still open.

1. **`c` can refill an old block that has just been emptied.** Press `b`, `4`, `n`, `n`, and empty
   Ash by `c` and Enter on Ruiz, Ford, Park, Toth, Chen and Webb, in that order. Then press `c` on
   Bell. The first row is "Bell: Cedar 3 → Ash 4", with no warning, and after Enter, `d` on Ash
   gives "The wrecking ball waits: 1 household still lives here." One `u` mends it. Only the chosen
   household's own old block is kept out of a chain. Should an empty old block be kept out too?
2. **Chains ignore the forecasts, and hide them.** Press `b`, `1`, `n`, and then `c` on Abdi, whose
   frail parent is moving in. The only row is "1 move  ● 36  ill-housed 0", to Cedar 5, which has
   one bedroom and is up the stairs. After Enter and `n`, Abdi is ill-housed, though Holly 2 was
   free and would have suited. A move by hand shows "Soon: a frail parent is moving in" on its
   card, but no forecast is on the screen while chains are. Should the movers' forecasts be shown?
