# Before the Wrecking Ball

A terminal game. Replace six worn apartment blocks in 15 years, with one patch of spare ground,
while 34 households still live there. Build, move people in, and demolish a block once it's empty.
Each move frees a home for somebody else, and families grow, shrink and age as you go. The closing
map shows how many old neighbors still live next door.

    ┌╌╌╌╌┬╌╌╌╌┐ ┏━━━━┳━━━━┓     ▮ ▯  a bedroom in use, and a spare one
    ╎Khan╎free╎ ┃free┃free┃     !    a bedroom too few
    ╎▮▮! ╎▯   ╎ ┃▯▯  ↕▯   ┃     ▼    can't climb stairs (✗ if the home has them)
    ├╌╌●╌┼╌╌╌╌┤ ┠────╂────┨     ↕    a lift
    ╎Diaz♥Chen╎ ┃Ruiz┃free┃     ●    old neighbors, still next door
    ╎▮▼  ╎▮▮  ╎ ┃▮▯▯ ↕▯▯  ┃     ♥    who are friends too
    ┴────┴────┴ ┻━━━━┻━━━━┻     ♡    friends who weren't neighbors before

## Playing
It needs a UTF-8 terminal of at least 80 by 24.

    stet build
    tmp/main        # a random estate
    tmp/main 8      # estate number 8, which is the same every time

| Key | What it does |
|-|-|
| Arrows, or `hjkl` | Look around |
| Tab, Shift-Tab | Go to a free home, or while arranging a move, through the list of matches |
| Enter | On a free home, list who'd take it. On a household, list the homes it would take. Again to move, or Escape to cancel |
| `b`, then `1` to `4` | Build on spare ground |
| `d` | Demolish the block under the cursor |
| `n` | Next year |
| `u` | Undo, as far back as you like |
| `f` | Finish early, once the old blocks are gone |
| `?`, `q` | Help, quit |

After a move the cursor rests on the home that was freed, so Enter carries the chain on. Three stars
need every old block gone, 70% of old neighbors next door, and 90% of households in a home that
suits them. Games aren't saved.

## What's proved
- Demolition begins only on an empty block, and an empty one that's standing can always be demolished.
- Every household has one address, in a block that's standing, and no apartment holds two. For the
  opening estate, that's checked as it's made.
- A move changes one household's address and nothing else on the estate. Building, demolition and
  the passing years move nobody and lose nobody.
- A household moves only to a free home with enough bedrooms and no stairs that it can't climb. It
  accepts every such home, unless it's settled in a new one and would be less near its friends.
- Its favorite is the one nearest its friends, of all that it would accept. The measure of nearness,
  here and above, is only tested.
- The count of old neighbors who are still next door is exact. Drawing it is only tested.

## What's only tested
The screen and the keys, undo, how families change, building times, chains, and the other scores. A
plain automatic player shows that estates 0 to 19 can be finished in time, and test/run.stet plays a
three-star game on the built program.
