# Notes

## Rules that must always hold
1. Demolition never begins while anyone lives in the block.
2. Every household has exactly one address, in a block that's standing, and no apartment holds two.
   Nobody is ever lost.
3. Nobody moves into a home with too few bedrooms, or with stairs that they can't climb.
4. A household's favorite home is the one nearest its friends, of those that it would accept.
5. No move or swap unsettles a settled household, and none of its own takes it farther from its
   friends.
6. A household's reason for refusing a home is true, and so is the notice that says why it has no
   home to go to.
7. A swap exchanges two households' addresses and changes nothing else on the estate, or it isn't
   made at all. While one is being chosen, Tab offers exactly the households that Enter would swap
   with.
8. No offered chain moves anybody into an empty old block, or into or within the old block of the
   household that it's for. No chain that's allowed beats an offered one, and the game says there's
   none only when there's none.
9. Every move of an offered chain would be accepted by hand, in that order. The chain is made whole
   or not at all, and leaves the same game as those moves would, with the counts that its row
   promised.
10. A chain's warning names exactly the movers who'd be ill-housed after Enter and `n`.
11. One undo puts back the very same game and history as before the last action, whether that was a
    move, a whole chain, a swap, `b`, `d`, `n`, `f`, `r` or `e`.
12. The closing map's count of old neighbors is the true one.
13. Estates 0 to 19 can be cleared in time, and estate 8 can earn three stars.

## Other rules

### Homes and moves
- Two people share a bedroom. A home is step-free on the ground floor, or in a block with a lift.
- Next door means across the landing, or directly above or below. Old neighbors are the pairs who
  were next door in year 1, and they count wherever they're next door again.
- Nearness to friends is the sum of 3 for each friend next door, 2 for one elsewhere in the block
  and 1 for one in the next block. Friendship is mutual, and lasts the whole game.
- A household that isn't settled takes any free home that meets its needs, old or new. A forecast
  doesn't unsettle a household until it comes true.
- A friend may move away from a settled household, since otherwise a block might never be emptied.
- A refusal gives the first reason that applies: bedrooms, stairs, an old block, and then friends.
- When a settled household has nowhere to go, the notice blames friends if a free new home meets its
  needs, and the old blocks if only old ones do. Otherwise it says that no free home suits it, and
  ends "Press c for a chain." only if it has one.
- Between two homes that are as near its friends, a household prefers a new one, and then the
  smaller. In its list of homes, those in its own old block come last, even if one is its favorite.
- A free home's card names the last ten movers in its chain, and counts the moves before those.

### Chains
- Each move of a chain is by a different household. The first is into a free home, and each later
  one into the home just freed.
- One chain beats another if it's better on one of its row's two counts and no worse on the other.
  The rows go from most old neighbors to fewest.
- Among chains with the same counts, the one offered has the fewest moves, then the greatest sum of
  its movers' nearness to friends once all have moved, then the most movers in new blocks, and then
  the fewest bedrooms in the homes moved into. A tie after that goes the same way every time.
- A chain's warning follows its moves, in the color of a refusal, and names its movers in the order
  of their moves. With nobody to name, there's no such line.
- A chain's moves can lengthen an earlier chain, and the notice and the cursor are as after the last
  of them.

### Swaps
- Nearness to friends is measured once both households have moved. If both refuse, the reason given
  is that of the household that `s` was pressed on.
- `s` puts the cursor on the first household that it can swap with, by block from the left and then
  by door number, and Tab follows that order. From anywhere else, Tab and Shift-Tab go to the first.
  Enter leaves the cursor where it is.

### Keys and the screen
- While a move, a chain or a swap is being chosen, only Tab, Shift-Tab, Enter, Escape, `q` and the
  cursor keys do anything, and for a chain the cursor stays on the household. A refusal doesn't end
  the choosing, and Escape puts the cursor back. A dialog and the closing map take only their own
  keys.
- Undo puts the cursor where it was when the action was confirmed. If it goes back to a game that's
  over, it shows the closing map, even if Tab had flipped that to the first year.
- `q` asks first only while the game isn't over and has a step of its own to undo, whatever the size
  of the window. Ctrl-C never asks.
- Nothing of the game shows around the help, at any size.

### Blocks, years and the score
- A walk-up or a family house has no lift, and takes a year to build. A lift house or a tower has
  one, and takes two.
- From the ground up, the bedrooms are 1+2, 2+3, 2+2 in a walk-up; 3+3, 3+3 in a family house; 3+2,
  2+1, 2+3 in a lift house; and 3+2, 2+1, 1+2, 1+1 in a tower.
- Demolition takes a year, and counts if it begins in the last one. An empty new block can be
  demolished too.
- Moves and swaps are free and take no time, and any number of plots can be worked on at once.
- Three families change each year, but none at the end of the last. An estate's number fixes how,
  whatever the player does or undoes. Households never form, split or die out.
- With an old block left there are no stars. Otherwise, fewer than 40% of old neighbors next door
  earns one, and anything from there to the three-star mark earns two.
