// What a chain of moves would achieve, and which chains are worth offering to the player.
import ./blocks { Address }
import ./estate { Estate, Id }
import ./rules
import ./tally

pub const max_moves = 4

pub data Move { mover: Id, to: Address }

// The header's two counts after a chain.
pub data Outcome { neighbors: Size, ill_housed: Size }

// This decides between chains with the same outcome.
pub data Tiebreak {
  moves: Int,
  nearness: Int,       // The sum of the movers' nearness to friends, once all have moved.
  in_new_blocks: Int,  // The movers who end up in a new block.
  bedrooms: Int,       // The bedrooms in the homes that are moved into.
}

// A chain that the player could make. Once it has been made, the game records it as a MadeChain.
pub data Offer { moves: List<Move>, outcome: Outcome, tiebreak: Tiebreak }

// Weighs a chain by the estate that its moves have left.
pub fn Offer.of(take moves: List<Move>, after: Estate) -> Offer {
  proved require every move in moves { after.households.get(Int(move.mover))?.address == move.to }
  claim result.moves == old moves and rules.promise(result) == rules.merit(result.moves, after)

  suited = tally.suited(after)
  outcome = Outcome {
    neighbors: tally.neighbors(after.households).count,
    ill_housed: suited.total - suited.count,
  }

  nearness = moves.sum(move => after.nearness_to_friends(move.mover, move.to))
  var in_new_blocks = 0, bedrooms = 0
  for at, move in moves {
    invariant bedrooms == moves[..at].sum(made => rules.bedrooms(after.plots, made.to))

    home = after.home_of(move.mover)
    if not home.is_old { in_new_blocks += 1 }
    bedrooms += home.bedrooms
  }

  tiebreak = Tiebreak { moves: moves.size, nearness, in_new_blocks, bedrooms }
  Offer { moves, outcome, tiebreak }
}

// The first count that differs decides, and the lower key is preferred.
fn Tiebreak.key(self) -> (Int, Int, Int, Int) { (@moves, -@nearness, -@in_new_blocks, @bedrooms) }

// Says whether this leaves no reason to offer `other` too.
fn Offer.is_as_good_as(self, other: Offer) -> Bool {
  claim result == rules.is_as_good(rules.promise(self), rules.promise(other))

  if @outcome == other.outcome { return @tiebreak.key() <= other.tiebreak.key() }
  @outcome.neighbors >= other.outcome.neighbors and @outcome.ill_housed <= other.outcome.ill_housed
}

// Keeps one chain in `best` for each outcome that's unbeaten so far. The earlier wins a tie.
pub fn consider(edit best: List<Offer>, take offer: Offer) {
  claim every kept in best { kept == old offer or (old best).has(kept) }
  claim if rules.are_unbeaten(old best) { rules.are_unbeaten(best) }
  claim rules.has_as_good(best, rules.promise(old offer))
  claim every rival: rules.Merit {
    if rules.has_as_good(old best, rival) { rules.has_as_good(best, rival) }
  }

  if best.any(kept => kept.is_as_good_as(offer)) { return }
  best.retain(kept => not offer.is_as_good_as(kept))
  best.push(offer)
}

// Lists the movers whose new homes won't suit them next year, in the order of their moves.
pub fn ill_housed_next_year(street: Estate, moves: [Move]) -> List<Id> {
  claim result == moves
    .filter(move => not rules.will_meet_needs(street, move.mover, move.to))
    .map(move => move.mover)

  moves.filter(move => not street.will_suit(move.mover, move.to)).map(move => move.mover)
}

pub proof fn warnings_come_true(street: Estate, chosen: Id, chain: List<Move>, next_year: Estate) {
  require rules.is_chain(street, chosen, chain)
  require rules.is_a_year_on(rules.after_moves(street, chain), next_year)
  claim if ill_housed_next_year(street, chain) returns named {
    named
      == chain.filter(move => rules.is_ill_housed(next_year, move.mover)).map(move => move.mover)
  }

  estate.movers_arrive(street, chosen, chain)
  filter_same(
    chain,
    move => not rules.will_meet_needs(street, move.mover, move.to),
    move => rules.is_ill_housed(next_year, move.mover),
  )
}
