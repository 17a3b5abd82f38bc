// Finds a household's chains by trying every one. Copying the estate for each would be too slow, so
// it makes the moves on one copy and takes them back, which only the estate's own module can do.
part of estate

// Lists the chains that are worth offering, beginning with the one that keeps most old neighbors.
pub fn Estate.offers_for(self, chosen: Id) -> List<Offer> {
  require Int(chosen) < @households.size

  claim every offer in result { rules.is_true_offer(self, chosen, offer) }

  // A chain is left out only for one that's as good, so the list is empty only if there's none.
  claim every chain: List<Move> {
    if rules.is_chain(self, chosen, chain) { is_covered(result, self, chain) }
  }

  claim rules.are_unbeaten(result)
  claim every at in 1..result.size {
    result[at - 1].outcome.neighbors > result[at].outcome.neighbors
  }

  var trial = copy self, best = List<Offer>()
  free = @empty_homes()
  for at, home in free {
    invariant every chain: List<Move> {
      if rules.is_chain(self, chosen, chain) and free[..at].has(chain[0].to) {
        is_covered(best, self, chain)
      }
    }

    trial.try_chains(self, chosen, [], home, edit best)
  }

  prove every chain: List<Move> {
    if rules.is_chain(self, chosen, chain) { free.has(chain[0].to) }
  } by {
    prove rules.can_follow(self, chosen, chain[..0], chain[0])
  }

  best.sorted_by(offer => -offer.outcome.neighbors)
}

// Tries each chain that begins with the moves `made` since `start`, and goes on into `vacancy`.
fn Estate.try_chains(
  edit self,
  start: Estate,
  chosen: Id,
  made: [Move],
  vacancy: Address,
  edit best: List<Offer>,
) {
  proved require identical(self, rules.after_moves(start, made))
  proved require is_open(start, chosen, made, vacancy) and are_sound(best, start, chosen)

  claim identical(self, old self) and are_sound(best, start, chosen)
  claim every chain: List<Move> {
    if is_covered(old best, start, chain) or goes_on(start, chosen, chain, made, vacancy) {
      is_covered(best, start, chain)
    }
  }

  is_own_old_block =
    vacancy.plot == start.households[chosen].address.plot and start.home_of(chosen).is_old
  if is_own_old_block or start.is_empty_old_block(vacancy.plot) { return }

  for at in 0..@households.size {
    invariant identical(self, old self) and are_sound(best, start, chosen)
    invariant every chain: List<Move> {
      is_tried = goes_on(start, chosen, chain, made, vacancy) and Int(chain[made.size].mover) < at
      if is_covered(old best, start, chain) or is_tried { is_covered(best, start, chain) }
    }

    mover = Id.at(@households, at)
    if mover != chosen and made.size == offers.max_moves - 1 { continue }
    if made.any(move => move.mover == mover) or @refusal(mover, vacancy) is not none { continue }

    moves = made + [Move { mover, to: vacancy }]
    proof one_more_move(start, chosen, made, Move { mover, to: vacancy })
    freed = replace(edit @households[mover].address, vacancy)
    prove identical(self, rules.after_moves(start, moves))
    if mover == chosen {
      offers.consider(edit best, Offer.of(moves, self))
    } else {
      @try_chains(start, chosen, moves, freed, edit best)
    }

    @households[mover].address = freed
  }
}

// These moves have freed `vacancy`, and there's room for the chosen household's own.
spec fn is_open(street: Estate, chosen: Id, made: [Move], vacancy: Address) -> Bool {
  made.size < offers.max_moves
    and rules.is_start_of_chain(street, chosen, made)
    and made.all(move => move.mover != chosen)
    and if made.last() is some(last) {
      street.households.get(Int(last.mover))?.address == vacancy
    } else {
      true
    }
}

spec fn goes_on(street: Estate, chosen: Id, chain: [Move], made: [Move], vacancy: Address) -> Bool {
  rules.is_chain(street, chosen, chain)
    and made.size < chain.size
    and chain[..made.size] == made
    and chain[made.size].to == vacancy
}

spec fn are_sound(best: [Offer], street: Estate, chosen: Id) -> Bool {
  rules.are_unbeaten(best) and every offer in best { rules.is_true_offer(street, chosen, offer) }
}

spec fn is_covered(best: [Offer], street: Estate, chain: [Move]) -> Bool {
  rules.has_as_good(best, rules.merit(chain, rules.after_moves(street, chain)))
}

proof fn one_more_move(street: Estate, chosen: Id, made: [Move], move: Move) {
  require rules.is_start_of_chain(street, chosen, made),
    rules.can_follow(street, chosen, made, move)
  claim rules.is_start_of_chain(street, chosen, made + [move])
  claim identical(
    rules.after_moves(street, made + [move]),
    rules.after_moves(street, made).with_move(move),
  )
  claim every each in made + [move] {
    rules.after_moves(street, made + [move]).households.get(Int(each.mover))?.address == each.to
  }

  movers_arrive(street, chosen, made + [move])
}

// Nobody moves twice, so each mover is still in the home that it took.
pub proof fn movers_arrive(street: Estate, chosen: Id, moves: [Move]) {
  require rules.is_start_of_chain(street, chosen, moves)
  claim every move in moves {
    rules.after_moves(street, moves).households.get(Int(move.mover))?.address == move.to
  }

  if not moves.is_empty() { movers_arrive(street, chosen, moves[..moves.size - 1]) }
}

pub proof fn chains_do_no_harm(street: Estate, chosen: Id, chain: [Move]) {
  require rules.is_chain(street, chosen, chain)
  claim rules.are_accepted(street, chain)
  claim rules.rehouses_harmlessly(street, rules.after_moves(street, chain), chosen)
  claim rules.holds_up_no_demolition(street, rules.after_moves(street, chain))

  movers_arrive(street, chosen, chain)
}
