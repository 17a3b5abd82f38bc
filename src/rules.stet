// The rules in NOTES.md, in terms for claims to use. They're written from the notes, and call none
// of the code that they judge, so that one slip can't change both.
import ./blocks { Address, Block, Plot, PlotNumber, plot_count }
import ./designs { Design }
import ./estate { Estate, Household, Id, Impasse, Plots, Refusal }
import ./families { Family }
import ./offers { Move, Offer }
import ./tally { Tally }

pub spec fn are_next_door(a: Address, b: Address) -> Bool {
  shares_landing = a.floor == b.floor and a.side != b.side
  is_stacked = a.side == b.side and (a.floor == b.floor + 1 or b.floor == a.floor + 1)
  a.plot == b.plot and (shares_landing or is_stacked)
}

// What one friend adds to a home's nearness to friends.
pub spec fn points(home: Address, friend: Address) -> Int {
  if are_next_door(home, friend) { return 3 }
  if home.plot == friend.plot { return 2 }
  if home.plot == friend.plot + 1 or friend.plot == home.plot + 1 { 1 } else { 0 }
}

pub spec fn nearness_to_friends(households: [Household], friends: [Id], home: Address) -> Int {
  friends.sum(id => if households.get(Int(id)) is some(friend) {
    points(home, friend.address)
  } else {
    0
  })
}

pub spec fn meets_needs(plots: Plots, family: Family, address: Address) -> Bool {
  :standing(block) = plots[address.plot] else return false
  (left, right) = block.floors.get(address.floor) else return false
  beds = 2 * if address.side is :left { left } else { right }
  has_stairs = address.floor > 0 and not block.has_lift
  family.people <= beds and not (family.needs_step_free and has_stairs)
}

pub spec fn is_ill_housed(street: Estate, id: Id) -> Bool {
  street.households.get(Int(id)) is some(household)
    and not meets_needs(street.plots, household.family, household.address)
}

pub spec fn is_settled(plots: Plots, household: Household) -> Bool {
  meets_needs(plots, household.family, household.address)
    and plots[household.address.plot] is :standing(block)
    and not block.is_old
}

spec fn is_in_old_block(plots: Plots, address: Address) -> Bool {
  plots[address.plot] is :standing(block) and block.is_old
}

pub spec fn is_free(street: Estate, address: Address) -> Bool {
  every household in street.households { household.address != address }
}

spec fn is_free_and_fits(street: Estate, mover: Household, to: Address) -> Bool {
  is_free(street, to) and meets_needs(street.plots, mover.family, to)
}

spec fn loses_friends(street: Estate, mover: Household, to: Address) -> Bool {
  nearness_to_friends(street.households, mover.friends, to)
    < nearness_to_friends(street.households, mover.friends, mover.address)
}

pub spec fn accepts(street: Estate, mover: Household, to: Address) -> Bool {
  is_step_back = is_in_old_block(street.plots, to) or loses_friends(street, mover, to)
  is_free_and_fits(street, mover, to) and not (is_settled(street.plots, mover) and is_step_back)
}

// A household never gives a false reason for refusing a home, though there may be others too.
pub spec fn is_true_reason(street: Estate, mover: Household, to: Address, reason: Refusal) -> Bool {
  :standing(block) = street.plots[to.plot] else return reason is :no_home
  (left, right) = block.floors.get(to.floor) else return reason is :no_home
  match reason {
    :no_home => false
    :occupied => not is_free(street, to)
    :unfit(:too_small) => mover.family.people > 2 * if to.side is :left { left } else { right }
    :unfit(:stairs) => mover.family.needs_step_free and to.floor > 0 and not block.has_lift
    :old_block => is_settled(street.plots, mover) and block.is_old
    :farther_from_friends => is_settled(street.plots, mover) and loses_friends(street, mover, to)
  }
}

// The households once `a` and `b` have each other's address.
spec fn exchanged(households: [Household], a: Household, b: Household) -> [Household] {
  households.map(household => if household.address == a.address {
    Household { ..household, address: b.address }
  } else if household.address == b.address {
    Household { ..household, address: a.address }
  } else {
    household
  })
}

pub spec fn nearness_after_swap(street: Estate, mover: Household, partner: Household) -> Int {
  nearness_to_friends(exchanged(street.households, mover, partner), mover.friends, partner.address)
}

spec fn loses_friends_by_swap(street: Estate, mover: Household, partner: Household) -> Bool {
  nearness_after_swap(street, mover, partner)
    < nearness_to_friends(street.households, mover.friends, mover.address)
}

pub spec fn accepts_swap(street: Estate, mover: Household, partner: Household) -> Bool {
  is_step_back =
    is_in_old_block(street.plots, partner.address) or loses_friends_by_swap(street, mover, partner)
  meets_needs(street.plots, mover.family, partner.address)
    and not (is_settled(street.plots, mover) and is_step_back)
}

pub spec fn can_swap(street: Estate, a: Household, b: Household) -> Bool {
  a.address != b.address and accepts_swap(street, a, b) and accepts_swap(street, b, a)
}

// Somebody lives at `place` who can swap with this household.
pub spec fn has_partner_at(street: Estate, mover: Household, place: Address) -> Bool {
  any other in street.households { other.address == place and can_swap(street, mover, other) }
}

pub spec fn is_true_swap_reason(
  street: Estate,
  mover: Household,
  partner: Household,
  reason: Refusal,
) -> Bool {
  match reason {
    :no_home | :occupied => false
    :unfit(_) | :old_block => is_true_reason(street, mover, partner.address, reason)
    :farther_from_friends =>
      is_settled(street.plots, mover) and loses_friends_by_swap(street, mover, partner)
  }
}

// No two of these reasons for having nowhere to go are true at once.
pub spec fn is_true_impasse(street: Estate, mover: Household, reason: Impasse) -> Bool {
  has_fit = any to: Address { is_free_and_fits(street, mover, to) }
  has_new_fit = any to: Address {
    is_free_and_fits(street, mover, to) and not is_in_old_block(street.plots, to)
  }

  match reason {
    :none_fit => not has_fit
    :only_old_fit => is_settled(street.plots, mover) and has_fit and not has_new_fit
    :new_are_farther => is_settled(street.plots, mover) and has_new_fit and every to: Address {
      if is_free_and_fits(street, mover, to) and not is_in_old_block(street.plots, to) {
        loses_friends(street, mover, to)
      }
    }
  }
}

// A block that anyone lives in is left exactly as it was.
pub spec fn spares_lived_in_blocks(before: Estate, after: Estate) -> Bool {
  every household in before.households {
    after.plots[household.address.plot] == before.plots[household.address.plot]
  }
}

// The same households are there, and nobody's first address is rewritten.
pub spec fn loses_nobody(before: Estate, after: Estate) -> Bool {
  after.households.size == before.households.size and every at, was in before.households {
    after.households[at].family.name == was.family.name
      and after.households[at].first_address == was.first_address
  }
}

// A household changes its address only by a move that it accepts, or a swap that both accept.
pub spec fn moves_only_the_willing(before: Estate, after: Estate) -> Bool {
  every at, was in before.households {
    if after.households.get(at) is some(now) and now.address != was.address {
      accepts(before, was, now.address) or any partner in before.households {
        can_swap(before, was, partner) and is_one_swap(before, after, was, partner)
      }
    }
  }
}

// Only a change in its own needs unsettles a household, and it never moves farther from its
// friends. This doesn't rely on `accepts`, so that a loophole there can't be one here too.
pub spec fn keeps_the_settled(before: Estate, after: Estate) -> Bool {
  every at, was in before.households {
    if is_settled(before.plots, was) and after.households.get(at) is some(now) {
      has_new_needs = now.family.people != was.family.people
        or now.family.needs_step_free != was.family.needs_step_free
      is_as_near = nearness_to_friends(after.households, was.friends, now.address)
        >= nearness_to_friends(before.households, was.friends, was.address)
      (is_settled(after.plots, now) or has_new_needs) and (now.address == was.address or is_as_near)
    }
  }
}

pub spec fn keeps_friendships(before: Estate, after: Estate) -> Bool {
  every at, was in before.households {
    after.households.get(at) is some(now) and now.friends == was.friends
  }
}

// One household has a new address, and nothing else on the estate has changed.
pub spec fn is_one_move(before: Estate, after: Estate, mover: Id, to: Address) -> Bool {
  after.plots == before.plots
    and after.households.size == before.households.size
    and every at, was in before.households {
      after.households[at] == if at == Int(mover) { Household { ..was, address: to } } else { was }
    }
}

// Two households have each other's address, and nothing else on the estate has changed.
pub spec fn is_one_swap(before: Estate, after: Estate, a: Household, b: Household) -> Bool {
  after.plots == before.plots and after.households == exchanged(before.households, a, b)
}

pub spec fn changes_only_plot(before: Estate, after: Estate, plot: PlotNumber) -> Bool {
  after.households == before.households and every other in 0..plot_count {
    if other != plot { after.plots[other] == before.plots[other] }
  }
}

// It's the same block that's falling, so an old one still counts as old.
pub spec fn is_pulled_down(before: Plot, after: Plot) -> Bool {
  before is :standing(block) and after == :falling(block)
}

pub spec fn is_built_to(block: Block, design: Design) -> Bool {
  block.has_lift == (design is :lift_house | :tower) and not block.is_old
}

pub spec fn years_to_build(design: Design) -> Int {
  match design {
    :walk_up | :family_house => 1
    :lift_house | :tower => 2
  }
}

// A year's work by the builders or the wreckers. Time alone never brings a block down.
pub spec fn is_plot_a_year_on(before: Plot, after: Plot) -> Bool {
  match before {
    :spare | :falling(_) => after is :spare
    :standing(_) => after == before
    :rising(block, years) if years > 1 => after == :rising(block, years - 1)
    :rising(block, _) => after == :standing(block)
  }
}

// The family with next year's needs, or none if no family could be that size.
spec fn as_forecast(before: Family) -> Family? {
  (growth, turns_frail) = match before.outlook {
    none => (0, false)
    some(:birth | :partner) => (1, false)
    some(:grandparent) => (1, true)
    some(:leaving | :death) => (-1, false)
    some(:frailty) => (0, true)
  }

  Family {
    ..before,
    people: try families.People.of(before.people + growth),
    needs_step_free: before.needs_step_free or turns_frail,
  }
}

// What was forecast comes true, once, and nothing else happens to a family but a birthday.
pub spec fn is_family_a_year_on(before: Family, after: Family) -> Bool {
  as_forecast(before) is some(expected)
    and after.people == expected.people
    and after.needs_step_free == expected.needs_step_free
    and after.age == before.age + 1
    and after.outlook is none
}

pub spec fn will_meet_needs(street: Estate, id: Id, address: Address) -> Bool {
  street.households.get(Int(id)) is some(household)
    and as_forecast(household.family) is some(family)
    and meets_needs(street.plots, family, address)
}

// The coming year's forecasts are made at the turn of the year too, so they're left out.
pub spec fn is_a_year_on(before: Estate, after: Estate) -> Bool {
  is_work_done = every plot in 0..plot_count {
    is_plot_a_year_on(before.plots[plot], after.plots[plot])
  }

  is_work_done and every at, was in before.households {
    after.households.get(at) is some(now)
      and now.address == was.address
      and is_family_a_year_on(was.family, Family { ..now.family, outlook: none })
  }
}

spec fn count_pairs(households: [Household], is_counted: fn(Household, Household) -> Bool) -> Int {
  range_list(0, households.size)
    .sum(at => households[..at].count(other => is_counted(households[at], other)))
}

pub spec fn old_neighbors(households: [Household]) -> Int {
  count_pairs(households, (a, b) => are_next_door(a.first_address, b.first_address))
}

pub spec fn old_neighbors_next_door(households: [Household]) -> Int {
  count_pairs(
    households,
    (a, b) => are_next_door(a.first_address, b.first_address)
      and are_next_door(a.address, b.address),
  )
}

// Each friendship is in both households' lists, so only the later household counts it.
pub spec fn friendships(households: [Household]) -> Int {
  range_list(0, households.size).sum(at => households[at].friends.count(id => Int(id) < at))
}

pub spec fn friendships_in_one_block(households: [Household]) -> Int {
  range_list(0, households.size).sum(
    at => households[at].friends.count(
      id => Int(id) < at
        and households.get(Int(id)) is some(friend)
        and friend.address.plot == households[at].address.plot
    )
  )
}

pub spec fn well_housed(street: Estate) -> Int {
  street.households.count(
    household => meets_needs(street.plots, household.family, household.address)
  )
}

// An old block counts until its ground is clear.
pub spec fn old_blocks(plots: Plots) -> Int {
  plots.count(
    plot => plot is :rising(block, _) | :standing(block) | :falling(block) and block.is_old
  )
}

pub spec fn stars(outcome: Tally) -> Int {
  (neighbors, suited) = (outcome.neighbors, outcome.suited)
  if outcome.old_blocks_left > 0 { return 0 }
  if 10 * neighbors.count < 4 * neighbors.total { return 1 }
  is_best = 10 * neighbors.count >= 7 * neighbors.total and 10 * suited.count >= 9 * suited.total
  if is_best { 3 } else { 2 }
}

// The estate once these moves have been made by hand, in order.
pub spec fn after_moves(street: Estate, moves: [Move]) -> Estate {
  claim result.plots == street.plots and result.households.size == street.households.size
  claim every at, was in street.households {
    result.households[at].family == was.family
      and if moves.all(move => Int(move.mover) != at) { result.households[at] == was }
  }

  last = moves.last() else return street
  after_moves(street, moves[..moves.size - 1]).with_move(last)
}

pub spec fn is_accepted(street: Estate, move: Move) -> Bool {
  street.households.get(Int(move.mover)) is some(mover) and accepts(street, mover, move.to)
}

pub spec fn are_accepted(street: Estate, moves: [Move]) -> Bool {
  every at, move in moves { is_accepted(after_moves(street, moves[..at]), move) }
}

pub spec fn is_in_empty_old_block(street: Estate, address: Address) -> Bool {
  is_in_old_block(street.plots, address)
    and every household in street.households { household.address.plot != address.plot }
}

// Says whether a chain for `chosen` can go on from its `earlier` moves with this one.
pub spec fn can_follow(street: Estate, chosen: Id, earlier: [Move], move: Move) -> Bool {
  is_into_own_old_block = street.households.get(Int(chosen)) is some(household)
    and is_in_old_block(street.plots, household.address)
    and move.to.plot == household.address.plot
  skips_freed_home = earlier.last() is some(previous)
    and street.households.get(Int(previous.mover))?.address != move.to

  is_accepted(after_moves(street, earlier), move)
    and earlier.all(other => other.mover != move.mover)
    and not (is_into_own_old_block or is_in_empty_old_block(street, move.to) or skips_freed_home)
}

pub spec fn is_start_of_chain(street: Estate, chosen: Id, moves: [Move]) -> Bool {
  every at, move in moves { can_follow(street, chosen, moves[..at], move) }
}

pub spec fn is_chain(street: Estate, chosen: Id, moves: [Move]) -> Bool {
  1 <= moves.size <= 4
    and moves[moves.size - 1].mover == chosen
    and is_start_of_chain(street, chosen, moves)
}

// The household has a different home that suits it, nobody has lost one that suited them, and if
// its block is old, it has left and nobody has come. This doesn't rely on `is_chain`, so that a
// loophole there can't be one here too.
pub spec fn rehouses_harmlessly(before: Estate, after: Estate, chosen: Id) -> Bool {
  home = before.households.get(Int(chosen))?.address else return false
  every at, was in before.households {
    after.households.get(at) is some(now)
      and if now.address == was.address {
        at != Int(chosen)
      } else {
        meets_needs(after.plots, now.family, now.address)
          and not (is_in_old_block(before.plots, home) and now.address.plot == home.plot)
      }
  }
}

// Every old block that could be demolished before still can be. This doesn't rely on `is_chain`
// either.
pub spec fn holds_up_no_demolition(before: Estate, after: Estate) -> Bool {
  every now in after.households {
    if is_in_old_block(after.plots, now.address) {
      any was in before.households { was.address.plot == now.address.plot }
    }
  }
}

// A chain's result, and then what breaks a tie between chains with the same result.
pub spec data Merit {
  neighbors: Int,
  ill_housed: Int,
  moves: Int,
  nearness: Int,
  in_new_blocks: Int,
  bedrooms: Int,
}

pub spec fn bedrooms(plots: Plots, address: Address) -> Int {
  :standing(block) = plots[address.plot] else return 0
  (left, right) = block.floors.get(address.floor) else return 0
  if address.side is :left { left } else { right }
}

pub spec fn merit(moves: [Move], after: Estate) -> Merit {
  opaque
  Merit {
    neighbors: old_neighbors_next_door(after.households),
    ill_housed: after.households.size - well_housed(after),
    moves: moves.size,
    nearness: moves.sum(move => if after.households.get(Int(move.mover)) is some(mover) {
      nearness_to_friends(after.households, mover.friends, move.to)
    } else {
      0
    }),
    in_new_blocks: moves.count(move => not is_in_old_block(after.plots, move.to)),
    bedrooms: moves.sum(move => bedrooms(after.plots, move.to)),
  }
}

// What an offer says of its own chain.
pub spec fn promise(offer: Offer) -> Merit {
  Merit {
    neighbors: offer.outcome.neighbors,
    ill_housed: offer.outcome.ill_housed,
    moves: offer.tiebreak.moves,
    nearness: offer.tiebreak.nearness,
    in_new_blocks: offer.tiebreak.in_new_blocks,
    bedrooms: offer.tiebreak.bedrooms,
  }
}

pub spec fn is_true_offer(street: Estate, chosen: Id, offer: Offer) -> Bool {
  is_chain(street, chosen, offer.moves)
    and promise(offer) == merit(offer.moves, after_moves(street, offer.moves))
}

pub spec fn beats(a: Merit, b: Merit) -> Bool {
  (a.neighbors > b.neighbors and a.ill_housed <= b.ill_housed)
    or (a.ill_housed < b.ill_housed and a.neighbors >= b.neighbors)
}

pub spec fn is_same_result(a: Merit, b: Merit) -> Bool {
  a.neighbors == b.neighbors and a.ill_housed == b.ill_housed
}

pub spec fn wins_tie(a: Merit, b: Merit) -> Bool {
  if not is_same_result(a, b) { return false }
  if a.moves != b.moves { return a.moves < b.moves }
  if a.nearness != b.nearness { return a.nearness > b.nearness }
  if a.in_new_blocks != b.in_new_blocks { return a.in_new_blocks > b.in_new_blocks }
  a.bedrooms < b.bedrooms
}

pub spec fn is_as_good(a: Merit, b: Merit) -> Bool {
  beats(a, b) or (is_same_result(a, b) and not wins_tie(b, a))
}

pub spec fn has_as_good(offered: [Offer], rival: Merit) -> Bool {
  any offer in offered { is_as_good(promise(offer), rival) }
}

// Each offer has a result of its own, which none of the others beats.
pub spec fn are_unbeaten(offered: [Offer]) -> Bool {
  every i, a in offered {
    every j, b in offered {
      if i < j {
        not (beats(promise(a), promise(b))
          or beats(promise(b), promise(a))
          or is_same_result(promise(a), promise(b)))
      }
    }
  }
}
