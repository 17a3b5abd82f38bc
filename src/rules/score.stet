// The counts on the closing map, and the stars. The count of the well-housed is in homes.stet.
part of rules

spec fn count_pairs(households: [Household], is_counted: fn(Household, Household) -> Bool) -> Int {
  range_list(0, households.size)
    .sum(at => households[..at].count(other => is_counted(households[at], other)))
}

pub spec fn old_neighbors(households: [Household]) -> Int {
  count_pairs(households, (a, b) => are_next_door(a.first_address, b.first_address))
}

pub spec fn old_neighbors_next_door(households: [Household]) -> Int {
  count_pairs(
    households,
    (a, b) => are_next_door(a.first_address, b.first_address)
      and are_next_door(a.address, b.address),
  )
}

// Each friendship is in both households' lists, so only the later household counts it.
pub spec fn friendships(households: [Household]) -> Int {
  range_list(0, households.size).sum(at => households[at].friends.count(id => Int(id) < at))
}

pub spec fn friendships_in_one_block(households: [Household]) -> Int {
  range_list(0, households.size).sum(
    at => households[at].friends.count(
      id => Int(id) < at
        and households.get(Int(id)) is some(friend)
        and friend.address.plot == households[at].address.plot
    )
  )
}

// An old block counts until its ground is clear.
pub spec fn old_blocks(plots: Plots) -> Int {
  plots.count(
    plot => plot is :rising(block, _) | :standing(block) | :falling(block) and block.is_old
  )
}

pub spec fn stars(outcome: Tally) -> Int {
  (neighbors, suited) = (outcome.neighbors, outcome.suited)
  if outcome.old_blocks_left > 0 { return 0 }
  if 10 * neighbors.count < 4 * neighbors.total { return 1 }
  is_best = 10 * neighbors.count >= 7 * neighbors.total and 10 * suited.count >= 9 * suited.total
  if is_best { 3 } else { 2 }
}
