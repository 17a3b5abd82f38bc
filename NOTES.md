# Notes

## Rules that must always hold
1. Demolition never begins while anyone lives in the block.
2. Every household has exactly one address, in a block that's standing. Nobody is ever lost.
3. No apartment holds two households.
4. Nobody moves into a home with too few bedrooms, or with stairs that they can't climb.
5. A household's favorite home is the one nearest its friends, of those that it would accept.
6. The closing map's count of old neighbors is the true one.
7. No move or swap unsettles a settled household, and none of its own takes it farther from its
   friends.
8. A household's reason for refusing a home is true, and so is the notice that says why it has no
   home to go to.
9. Estates 0 to 19 can be cleared in time, and estate 8 can earn three stars.
10. Every move of an offered chain would be accepted by hand, in that order. Making the chain leaves
    the same game as those moves would, with the counts that its row promised.
11. No offered chain moves anybody into an empty old block. Of the chains that are allowed, none
    beats an offered one, and the game says there's none only when there's none.
12. A chain is made whole or not at all, and one undo puts back the very same game.
13. A swap exchanges two households' addresses and changes nothing else on the estate, or it isn't
    made at all.
14. While a swap is being chosen, Tab offers exactly the households that Enter would swap with.
15. A chain's warning names exactly the movers who'd be ill-housed after Enter and `n`.
16. One undo straight after `r` or `e` puts back the very same game and history.

## Other rules
- A household is settled while it's in a new block and its home meets its needs, whatever is
  forecast. It refuses every home in an old block, and any that's farther from its friends. Undo
  still takes back the move that settled it.
- A friend may move away from a settled household, since otherwise a block might never be emptied.
- Only a settled household refuses a home on account of its friends. Any other takes any free home
  that meets its needs, old or new.
- A refusal gives the first reason that applies: bedrooms, stairs, an old block, and then friends.
- When a settled household has nowhere to go, the notice blames friends if a free new home meets its
  needs, and the old blocks if only old ones do. Otherwise it says that no free home suits it.
- The notice that no free home suits a household ends "Press c for a chain." only if it has one.
- A chain for a household is one to four moves, each by a different household, ending with its own.
  The first is into a free home, and each later one into the home just freed. Each mover has to
  accept as the estate then stands. If the household lives in an old block, nobody in the chain
  moves into or within that block. Nor does anybody move into an old block that's empty when `c` is
  pressed, though a move by hand may.
- A chain's result is the header's old neighbors and ill-housed after it. One result beats another
  if it's better on one count and no worse on the other. One chain is offered for each unbeaten
  result, most old neighbors first.
- Among chains with the same result, the one offered has the fewest moves, then the greatest sum of
  its movers' nearness to friends once all have moved, then the most movers in new blocks, and then
  the fewest bedrooms in the homes moved into. A tie after that goes the same way every time.
- In a chain's card, each mover who has a forecast gets its mark from the year's card. The warning
  follows the moves, in the color of a refusal, and names its movers in the order of their moves.
  With nobody to name, there's no such line. Forecasts don't change which chains are offered, their
  order or their counts.
- While chains are on offer, the cursor stays on the household, and only Tab, Shift-Tab, Enter,
  Escape and `q` do anything. `c` does nothing while a move is being arranged, in a dialog, or on
  the closing map.
- A chain's moves count as if made by hand, so they can lengthen an earlier chain, and the notice
  and the cursor are as after the last of them. Undoing it puts the cursor on the household.
- In a swap, each household judges the other's home as it would a free one, with its nearness to
  friends measured once both have moved. If both refuse, the reason given is that of the household
  that `s` was pressed on.
- A swap takes no time and is one step for undo. It's in no chain, so `c` and the counts of moves
  and chains leave it out.
- `s` puts the cursor on the first household that it can swap with, by block from the left and then
  by door number, and Tab follows that order. From anywhere else, Tab and Shift-Tab go to the first.
  Enter leaves the cursor where it is, and Escape puts it back.
- While a swap is being chosen, only the arrows, `hjkl`, Tab, Shift-Tab, Enter, Escape and `q` do
  anything, and a refusal doesn't end the choosing. `s` does nothing while a move or a chain is
  being chosen, in a dialog, or on the closing map.
- Next door means across the landing, or directly above or below. Old neighbors are the pairs who
  were next door in year 1, and they count wherever they're next door again.
- Nearness to friends is the sum of 3 for each friend next door, 2 for one elsewhere in the block
  and 1 for one in the next block.
- Two people share a bedroom. A home is step-free on the ground floor, or in a block with a lift.
- A family that outgrows its home, or can't manage its stairs any more, stays there until it's moved.
  It counts as ill-housed.
- Three families change each year, and each change is shown a year ahead. None changes at the end of
  the last year. Households never form, split or die out.
- An estate's number fixes how its families will change, whatever the player does or undoes.
- A walk-up or a family house has no lift, and takes a year to build. A lift house or a tower has
  one, and takes two.
- From the ground up, the bedrooms are 1+2, 2+3, 2+2 in a walk-up; 3+3, 3+3 in a family house; 3+2,
  2+1, 2+3 in a lift house; and 3+2, 2+1, 1+2, 1+1 in a tower.
- Demolition takes a year, and counts if it begins in the last one. An empty new block can be
  demolished too.
- The game ends after year 15, or sooner by `f` once the old blocks are gone.
- Moves are free and take no time, and any number of plots can be worked on at once.
- Between two homes that are as near its friends, a household prefers a new one, and then the
  smaller.
- In a household's list of homes, those in its own old block come last, even if one is its favorite.
- `q` asks before it leaves a game that's under way, whatever the size of the window. Ctrl-C doesn't
  ask, and nor do `q`, `r` and `e` on the closing map. A game is under way only while it has a step
  of its own to undo, so `q` doesn't ask straight after `r` or `e`.
- Undoing `r` or `e` shows the closing map, even if Tab had flipped it to the first year.
- Nothing of the game shows around the help, at any size. The other dialogs open over the game.
- A free home's card names the last ten movers in its chain, and counts the moves before those.
- With an old block left there are no stars. Otherwise, fewer than 40% of old neighbors next door
  earns one, and anything from there to the three-star mark earns two.
