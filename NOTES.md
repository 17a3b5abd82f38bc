# Notes

## Open questions
- **How strong is "preferring one near its friends"?** If it always bound, nobody would be the first
  to leave an old block. So a household in an old block, or in a home that no longer suits it,
  accepts any home that meets its needs, and names the one nearest its friends as its favorite. One
  that's settled in a new home that suits it refuses to move farther from its friends.
- **When does the game end?** The spec doesn't say. The funding runs out after a fixed number of
  years, and the player may finish sooner once the six old blocks are down.

## Rules that must always hold
1. Demolition never begins while anyone lives in the block.
2. Every household has exactly one address, in a block that's standing. Nobody is ever lost.
3. No apartment holds two households.
4. Nobody moves into a home with too few bedrooms, or with stairs that they can't climb.
5. A household's favorite home is the one nearest its friends, and one that's settled is never
   moved farther from them.
6. The closing map's count of old neighbors is the true one.
