# Before the Wrecking Ball

A terminal game. Replace six worn apartment blocks in 15 years, with one patch of spare ground,
while 34 households still live there. Build, move people in, and demolish a block once it's empty.
Each move frees a home for somebody else, and families grow, shrink and age as you go. Each change
is forecast a year ahead. A family whose home no longer suits it is ill-housed, and stays there
until you move it. The closing map shows how many old neighbors still live next door.

    ┌╌╌╌╌┬╌╌╌╌┐ ┏━━━━┳━━━━┓     ▮ ▯  a bedroom in use, and a spare one
    ╎Khan╎free╎ ┃free┃free┃     !    a bedroom too few
    ╎▮▮! ╎▯   ╎ ┃▯▯  ↕▯   ┃     ▼    can't climb stairs (✗ if the home has them)
    ├╌╌●╌┼╌╌╌╌┤ ┠────╂────┨     ↕    a lift
    ╎Diaz♥Chen╎ ┃Ruiz┃free┃     ●    old neighbors, still next door
    ╎▮▼  ╎▮▮  ╎ ┃▮▯▯ ↕▯▯  ┃     ♥    who are friends too
    ┴────┴────┴ ┻━━━━┻━━━━┻     ♡    friends who weren't neighbors before

## Playing
It needs a UTF-8 terminal of at least 80 by 24.

    stet build
    tmp/main        # a random estate
    tmp/main 8      # estate number 8, which is the same every time

| Key | What it does |
|-|-|
| Arrows, or `hjkl` | Look around |
| Tab, Shift-Tab | Go to a free home, or through the matches, the chains or the partners for a swap |
| Enter | On a free home, list who'd take it. On a household, list the homes it would take. Again to move, or Escape to cancel |
| `c` | On a household, list the best chains of moves that would rehouse it. Enter makes one, and Escape cancels |
| `s` | On a household, choose another to swap homes with. Enter swaps them, and Escape cancels |
| `b`, then `1` to `4` | Build on spare ground |
| `d` | Demolish the block under the cursor |
| `n` | Next year |
| `u` | Undo, as far back as you like |
| `f` | Finish early, once the old blocks are gone |
| `?`, `q` | Help, quit |

A household in a new home that suits it is settled. It won't go back to an old block, or move
farther from its friends.

`c` looks at every chain of up to four moves that ends with the household's own, and that moves
nobody into or within its old block, or into an old block that's empty. A row such as
`2 moves  ● 34  ill-housed 0` gives the header's counts after that chain, and there's a row for each
result that no other chain beats. One `u` takes a whole chain back.

`c` warns of forecasts, but doesn't plan for them. A mover whose family is about to change has a
mark such as `(soon +1▼)`, and `Won't suit next year: Abdi` names those whose new home will then be
too small or up stairs that they can't climb. The rows count only this year, and Enter still makes
the chain.

A swap moves two households at once, and needs no free home. Each has to accept the other's home as
it would a free one, so a settled household won't swap into an old block, or end up farther from its
friends. A swap frees no home, so it's in no chain.

After a move the cursor rests on the home that was freed, so Enter carries the chain on. Three stars
need every old block gone, 70% of old neighbors next door, and 90% of households in a home that
suits them. Games aren't saved. On the closing map, Tab flips to the first year and back, `r` plays
the same estate again and `e` goes on to the next. Each of those two is one step for undo, so `u`
brings back the closing map and then goes back through that game, and any before it.

## What's proved
The claims use src/rules.stet, which states the rules without calling the code that it judges.

Blocks and years:
- Demolition begins only on an empty block, and an empty one that's standing can always be
  demolished. Nothing alters a block that anyone lives in.
- Spare ground can always be built on. A lift house and a tower have a lift, and take two years to
  build. The other designs have none, and take one year. A demolition takes one year too.
- Building and demolition change only their own plot. Neither they nor the passing years move or
  lose anybody.
- Ordering work or making a move leaves the year and the forecasts as they were. When a year passes,
  a family's size and its need for a step-free home change just as was forecast.
- The funding runs out after year 15. The game can be finished sooner once the old blocks are gone,
  and not before.

Homes and moves:
- Every household has one address, in a block that's standing, and no apartment holds two.
- A move changes one household's address and nothing else on the estate.
- A household moves only to a free home with enough bedrooms and no stairs that it can't climb. It
  accepts every such home, unless it's settled and the home is in an old block or farther from its
  friends.
- A household's reason for refusing a home or a swap is true. So is its reason for having no free
  home to go to.
- A settled household stays settled until its own needs change, or you undo. No move or swap of its
  own takes it farther from its friends, though a friend can still move away from it.
- Nearness to friends counts each friend once: 3 next door, 2 elsewhere in the block and 1 in the
  next block. Friendship is mutual, and lasts the whole game.
- Of the free homes that a household would accept, none is nearer its friends than its favorite. A
  free home's takers are exactly those who'd accept it.

Swaps:
- A swap is made if each household would accept the other's home as it would a free one, and not
  otherwise. Nearness to friends is measured once both have moved.
- It exchanges their two addresses, and changes nothing else on the estate, nor the year or the
  chains. A refused swap changes nothing. If both refuse, the reason is that of the household that
  began the swap.
- The partners that are found for a household are exactly those that it can swap with.

Chains:
- Every chain that's found is one to four moves by different households, and ends by rehousing the
  chosen one. The first move is into a free home, and each later one into the home just freed.
- Each mover accepts in its turn, and ends up in a home that suits it. If the chosen household lives
  in an old block, nobody moves into or within that block.
- Nobody moves into an empty old block, so one that could be demolished before a chain still can be.
- A chain's result is its counts of old neighbors and ill-housed, and both are true. One result
  beats another if it's better on one count and no worse on the other.
- One chain is found for each unbeaten result, most old neighbors first. If any chain keeps to those
  rules, at least one is found.
- Among chains with the same result, the one that's found has the fewest moves, then the greatest
  nearness to friends, then the most movers in new blocks, and then the fewest bedrooms.
- A chain is made whole if each move would be accepted, and otherwise not at all. It leaves the same
  estate as those moves would by hand, and takes no time.
- The movers that are picked for a chain's warning are exactly those who'd be ill-housed if the
  chain were made and the year then ended, in the order of their moves.

The score and undo:
- The counts of old neighbors still next door, friends who share a block, well-housed households
  and old blocks are exact, and the stars follow from them. Old neighbors are counted from each
  household's first address, which never changes. That it's recorded rightly is only tested.
- One undo straight after a move, a chain, a swap, a building order, a demolition, a new year, an
  early finish or a new game puts back the very same game, estate number and history as before.

The proofs stop at the game's state and its history. They don't cover what the screen shows, or
which action a key leads to, with which household and plot. So it's only tested that a refusal's
notice gives the proved reason, and that Tab reaches every partner and chain that was found. The
proofs don't say that nothing panics.

## What's checked as it runs
The opening estate is checked as it's made, for one real address each and no shared apartment. A
forecast is checked to be a change that the family can undergo.

## What's only tested
- The screen. Tests read the closing map, the header, the cards and the lists of matches and chains
  in many generated games, and compare them with the proved answers.
- The keys, by examples and by pressing them at random, early and late in a game. That includes that
  `q` asks first once a game is under way, that looking around leaves the history alone, that undo
  goes back through several games, and that nothing can be moved or built once the game is over.
- That nothing shows around the help, and that closing it brings the game back as it was.
- Each design's bedrooms, the order of homes that are equally near, and the order of takers.
- That Tab goes through a swap's whole list, by block and then by door, and that the swap's card and
  notices agree with a slow model in many generated games.
- How moves are counted into chains for the cards and the closing map, and that a chain made with
  `c` leaves those counts, the notice and the cursor as its moves would by hand.
- That a chain's card shows each mover's forecast and the proved warning, with nothing cut short.
- That `c` takes under a second with twenty homes free, in one game on the built program.
- The words of the help, the verdict and a household's reasons, which reason it gives when several
  are true, and the reason why a demolition is refused.
- The opening estate, which families change, and that the player can't alter that.
- That the game can be won. A plain automatic player finishes estates 0 to 19 in time, and
  test/run.stet plays a three-star game on the built program.
