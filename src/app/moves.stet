// Choosing one move by hand, or a chain of them, and making them.
part of app

// Lists the other ends that would be accepted for a move that begins at `anchor`, best first.
pub fn App.matches(self, anchor: Address) -> List<Address> {
  street = @game.estate
  if street.occupant(anchor) is some(id) {
    // A move within an old block gets it no nearer to being empty, so those homes come last.
    is_in_old_block = street.home_of(id).is_old
    return street.choices(id).sorted_by(place => is_in_old_block and place.plot == anchor.plot)
  }

  // Whoever has just left a home could go back to it, but that's seldom what the player wants.
  leaver = @game.made_chain_to(anchor)?.movers.last()
  street.takers(anchor).sorted_by(id => id == leaver).map(id => street.households[id].address)
}

pub fn App.begin_move(edit self) {
  if @plot() is not :standing(_) { return @refuse("Nobody can live here now.") }
  best = @matches(@cursor).first() else return @refuse(words.no_match(@game.estate, @cursor))
  @mode = :choosing_move(@cursor)
  @cursor = best
}

// Returns who would move where, if the anchor and the cursor were confirmed.
pub fn App.proposed_move(self) -> (Id, Address)? {
  :choosing_move(anchor) = @mode else return none
  if @game.estate.occupant(anchor) is some(id) {
    if @game.estate.home(@cursor) is none or @selected() is not none { return none }
    return (id, @cursor)
  }

  (try @selected(), anchor)
}

pub fn App.confirm_move(edit self) {
  claim is_undoable(old self, self)

  (mover, to) = @proposed_move() else return @refuse("A move needs a household and a free home.")
  @make_moves([Move { mover, to }])
}

pub fn App.begin_chain(edit self) {
  id = @selected() else return @refuse("Choose a household, and press c for a chain.")
  offered = @game.estate.offers_for(id)
  if offered.is_empty() { return @refuse(words.no_chain(@game.estate, id)) }
  @mode = :choosing_chain(offered, 0)
}

// `step` is 1 for the next row, and -1 for the one before.
pub fn App.cycle_chains(edit self, step: Int) {
  if edit @mode is :choosing_chain(offered, row) { row = (row + step).floor_mod(offered.size) }
}

pub fn App.confirm_chain(edit self) {
  claim is_undoable(old self, self)
  claim if old @mode is :choosing_chain(offered, row) and offered.get(row) is some(offer) {
    makes_all_or_none(old self, self, offer.moves)
  }

  if @mode is :choosing_chain(offered, row) { @make_moves(offered[row].moves) }
}

// Makes all of the moves as one action, or none of them. The cursor goes to the home that the last
// one freed, so that the chain can go on from there.
fn App.make_moves(edit self, moves: [Move]) {
  claim makes_all_or_none(old self, self, moves)

  last = moves.last() else panic("a chain has at least one move")
  from = @game.estate.households[last.mover].address
  var next = copy @game
  for at, move in moves {
    invariant rules.are_accepted(@game.estate, moves[..at])
    invariant identical(next.estate, rules.after_moves(@game.estate, moves[..at]))

    next.move(move.mover, move.to) catch reason {
      return @refuse(words.refusal(@game.estate, move.mover, reason))
    }
  }

  @go_on_to(next)

  @notice = Notice { text: words.move(@game.estate, last.mover, from) }
  @mode = :browsing
  @cursor = from
}

// If each move would be accepted in turn, they're all made, as one step. Otherwise none is.
spec fn makes_all_or_none(before: App, after: App, moves: [Move]) -> Bool {
  if not rules.are_accepted(before.game.estate, moves) { return is_same_game(before, after) }
  is_one_step(before, after)
    and identical(after.game.estate, rules.after_moves(before.game.estate, moves))
    and game.takes_no_time(before.game, after.game)
}
