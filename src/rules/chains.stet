// Which lists of moves are chains, and then which chains deserve to be offered.
part of rules

// The estate once these moves have been made by hand, in order.
pub spec fn after_moves(street: Estate, moves: [Move]) -> Estate {
  claim result.plots == street.plots and result.households.size == street.households.size
  claim every at, was in street.households {
    result.households[at].family == was.family
      and if moves.all(move => Int(move.mover) != at) { result.households[at] == was }
  }

  last = moves.last() else return street
  after_moves(street, moves[..moves.size - 1]).with_move(last)
}

pub spec fn is_accepted(street: Estate, move: Move) -> Bool {
  street.households.get(Int(move.mover)) is some(mover) and accepts(street, mover, move.to)
}

pub spec fn are_accepted(street: Estate, moves: [Move]) -> Bool {
  every at, move in moves { is_accepted(after_moves(street, moves[..at]), move) }
}

// Says whether a chain for `chosen` can go on from its `earlier` moves with this one.
pub spec fn can_follow(street: Estate, chosen: Id, earlier: [Move], move: Move) -> Bool {
  is_into_own_old_block = street.households.get(Int(chosen)) is some(household)
    and is_in_old_block(street.plots, household.address)
    and move.to.plot == household.address.plot
  skips_freed_home = earlier.last() is some(previous)
    and street.households.get(Int(previous.mover))?.address != move.to

  is_accepted(after_moves(street, earlier), move)
    and earlier.all(other => other.mover != move.mover)
    and not (is_into_own_old_block or is_in_empty_old_block(street, move.to) or skips_freed_home)
}

pub spec fn is_start_of_chain(street: Estate, chosen: Id, moves: [Move]) -> Bool {
  every at, move in moves { can_follow(street, chosen, moves[..at], move) }
}

pub spec fn is_chain(street: Estate, chosen: Id, moves: [Move]) -> Bool {
  1 <= moves.size <= 4
    and moves[moves.size - 1].mover == chosen
    and is_start_of_chain(street, chosen, moves)
}

// A chain's result, and then what breaks a tie between chains with the same result.
pub spec data Merit {
  neighbors: Int,
  ill_housed: Int,
  moves: Int,
  nearness: Int,
  in_new_blocks: Int,
  bedrooms: Int,
}

pub spec fn merit(moves: [Move], after: Estate) -> Merit {
  opaque
  Merit {
    neighbors: old_neighbors_next_door(after.households),
    ill_housed: after.households.size - well_housed(after),
    moves: moves.size,
    nearness: moves.sum(move => if after.households.get(Int(move.mover)) is some(mover) {
      nearness_to_friends(after.households, mover.friends, move.to)
    } else {
      0
    }),
    in_new_blocks: moves.count(move => not is_in_old_block(after.plots, move.to)),
    bedrooms: moves.sum(move => bedrooms(after.plots, move.to)),
  }
}

// What an offer says of its own chain.
pub spec fn promise(offer: Offer) -> Merit {
  Merit {
    neighbors: offer.outcome.neighbors,
    ill_housed: offer.outcome.ill_housed,
    moves: offer.tiebreak.moves,
    nearness: offer.tiebreak.nearness,
    in_new_blocks: offer.tiebreak.in_new_blocks,
    bedrooms: offer.tiebreak.bedrooms,
  }
}

pub spec fn is_true_offer(street: Estate, chosen: Id, offer: Offer) -> Bool {
  is_chain(street, chosen, offer.moves)
    and promise(offer) == merit(offer.moves, after_moves(street, offer.moves))
}

pub spec fn beats(a: Merit, b: Merit) -> Bool {
  (a.neighbors > b.neighbors and a.ill_housed <= b.ill_housed)
    or (a.ill_housed < b.ill_housed and a.neighbors >= b.neighbors)
}

pub spec fn is_same_result(a: Merit, b: Merit) -> Bool {
  a.neighbors == b.neighbors and a.ill_housed == b.ill_housed
}

pub spec fn wins_tie(a: Merit, b: Merit) -> Bool {
  if not is_same_result(a, b) { return false }
  if a.moves != b.moves { return a.moves < b.moves }
  if a.nearness != b.nearness { return a.nearness > b.nearness }
  if a.in_new_blocks != b.in_new_blocks { return a.in_new_blocks > b.in_new_blocks }
  a.bedrooms < b.bedrooms
}

pub spec fn is_as_good(a: Merit, b: Merit) -> Bool {
  beats(a, b) or (is_same_result(a, b) and not wins_tie(b, a))
}

pub spec fn has_as_good(offered: [Offer], rival: Merit) -> Bool {
  any offer in offered { is_as_good(promise(offer), rival) }
}

// Each offer has a result of its own, which none of the others beats.
pub spec fn are_unbeaten(offered: [Offer]) -> Bool {
  every i, a in offered {
    every j, b in offered {
      if i < j {
        not (beats(promise(a), promise(b))
          or beats(promise(b), promise(a))
          or is_same_result(promise(a), promise(b)))
      }
    }
  }
}
