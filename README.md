# Before the Wrecking Ball

This is a game for the terminal, about rebuilding a housing estate without scattering its
friendships. You have 15 years to replace six worn apartment blocks, with one patch of spare ground,
while 34 households still live there. You build a block, move people in, and demolish an old one
once it's empty. Each move frees a home for somebody else. At the end, the closing map shows how
many old neighbors still live next door.

## How to play
You need a UTF-8 terminal of at least 80 by 24.

    stet build
    tmp/main        # a random estate
    tmp/main 8      # estate number 8, which is the same every time

The screen shows the street from the front, with an old block drawn as on the left and a new one as
on the right. The cards below the street describe whatever the cursor is on.

    ┌╌╌╌╌┬╌╌╌╌┐ ┏━━━━┳━━━━┓     ▮ ▯  a bedroom in use, and a spare one
    ╎Khan╎free╎ ┃free┃free┃     !    a bedroom too few
    ╎▮▮! ╎▯   ╎ ┃▯▯  ↕▯   ┃     ▼    can't climb stairs (✗ if the home has them)
    ├╌╌●╌┼╌╌╌╌┤ ┠────╂────┨     ↕    a lift
    ╎Diaz♥Chen╎ ┃Ruiz┃free┃     ●    old neighbors, still next door
    ╎▮▼  ╎▮▮  ╎ ┃▮▯▯ ↕▯▯  ┃     ♥    who are friends too
    ┴────┴────┴ ┻━━━━┻━━━━┻     ♡    friends who weren't neighbors before

| Key | What it does |
|-|-|
| Arrows, or `hjkl` | Move the cursor. |
| Tab, Shift-Tab | Go through the free homes, or through the choices for a move, a chain or a swap. |
| Enter | List the homes that a household would take, or who would take a free home. |
| `c` | List the best chains of moves that would rehouse a household. |
| `s` | Choose who a household swaps homes with. |
| Enter, Escape | Make the move, the chain or the swap that you've chosen, or cancel it. |
| `b`, then `1` to `4` | Build on spare ground. |
| `d` | Demolish the block under the cursor. |
| `n` | Go on to next year. |
| `u` | Undo, as far back as you like. |
| `f` | Finish early, once the old blocks are gone. |
| `?`, `q` | Show the help, or quit. Games aren't saved. |

### Your first demolition
Run `tmp/main 8`, and press these keys. They build a new block, Holly, and move everyone into it
from Gorse, the old block on its right.

| Press | To | The screen then says |
|-|-|-|
| Enter | close the help | There's spare ground. Press b to build on it. |
| `b` | see the designs | What shall we build? |
| `3` | order a lift house | Its 6 homes open in 2 years. |
| `n` `n` | wait two years | Holly opened |
| → → ↑ | go to a household | Tran, at Gorse 3 |
| Enter | see its favorite home | Tran: Gorse 3 → Holly 1 |
| Enter | move it there | Tran moved to Holly 1, which frees Gorse 3. |
| ↓ `c` | find chains for Kerr | Chains for Kerr (2) |
| Enter | make the first one | Kerr moved to Holly 2, which frees Gorse 1. |
| → Enter Enter | move Moss | Moss moved to Holly 4, which frees Gorse 2. |
| ↑ Enter Enter | move Pham | Pham moved to Holly 3, which frees Gorse 4. |
| ↑ Enter Enter | move Aziz | Aziz moved to Holly 5, which frees Gorse 6. |
| ← Enter Enter | move Jung | Jung moved to Holly 6. Gorse is empty. Press d for the wrecking ball. |
| `d` | demolish Gorse | Gorse, coming down |
| `n` | wait a year | Gorse is gone |

It's now year 4. Five old blocks are left, 37 of the 38 pairs of old neighbors are still next door,
and you can build again where Gorse stood.

### Households
A home suits a household if it has enough bedrooms and no stairs that they can't climb, and nobody
moves into one that doesn't. A household in a new home that suits it is settled. It won't go back to
an old block, or move farther from its friends.

Families grow, shrink and age, and each change is forecast a year ahead. A family whose home no
longer suits it is ill-housed, and stays there until you move it.

### Chains and swaps
After a move, the cursor rests on the home that was freed, so Enter carries the chain on.

`c` finds a chain for you. It looks at every chain of up to four moves that ends with the
household's own, and that keeps out of its old block and any empty old block. A row such as
`2 moves  ● 34  ill-housed 0` gives the header's counts after that chain, and there's a row for each
result that no other chain beats.

`c` warns of forecasts, but doesn't plan for them. A mover whose family is about to change has a
mark such as `(soon +1▼)`, and `Won't suit next year: Abdi` names those whose new home will then be
too small or up stairs that they can't climb. Enter still makes the chain.

A swap moves two households at once, and needs no free home. Each has to accept the other's home as
it would a free one. A swap frees no home, so it's in no chain, and isn't counted among the moves.

### The end
The game ends after year 15, or sooner by `f`. Three stars need every old block gone, 70% of old
neighbors next door, and 90% of households in a home that suits them. On the closing map, Tab flips
to the first year and back, `r` plays the same estate again, and `e` goes on to the next. `u` can
take you back through earlier games too. NOTES.md has the finer rules.

## What's proved
These hold in every game, by the rules as src/rules/ states them apart from the code.

- Demolition begins only on an empty block. Every household has one address, in a block that's
  standing, and no apartment holds two.
- Nobody moves into a home that doesn't suit them. A move or a swap is made just when those who'd
  move accept it, and changes nothing else on the estate.
- A household's reason for refusing is true, and no home that it would accept is nearer its friends
  than its favorite.
- No move or swap unsettles a settled household, and none of its own takes it farther from its
  friends.
- Each chain that's found is allowed, and no allowed chain beats it. One is found if there is any.
  Its counts and the movers in its warning are right, and it's made whole or not at all.
- A block with a lift takes two years to build, and any other takes one, as does a demolition.
  Families change just as was forecast.
- The score's counts are exact, and the stars follow from them.
- One undo straight after an action puts back the very same game and history.

The proofs stop at the game's state and its history, and don't say that nothing panics.
`stet prove --list-claims` lists them all.

## What's only tested
- The screen and the keys are tested by examples, by random keys, and by comparing the screens of
  generated games with the proved answers. That includes which action a key leads to, which reason
  a notice gives, the order of the lists, and how moves are counted into chains.
- The designs' bedrooms, the opening estate with its record of who was next door, and which families
  change are tested. The game also checks, as it runs, that the opening addresses are real and
  unshared, and that each forecast is possible.
- An automatic player clears estates 0 to 19 in time. On the built program, one game earns three
  stars, and in another `c` takes under a second with twenty homes free.

`stet test --scripts` runs the tests, which include the example above.
