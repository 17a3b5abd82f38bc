// Finds a household's chains by trying every one. Copying the estate for each would take seconds,
// so it makes the moves on one copy and takes them back, which only the estate's own module can do.
part of estate

// Lists the chains that are worth offering, beginning with the one that keeps most old neighbors.
pub fn Estate.chains_for(self, chosen: Id) -> List<Offer> {
  require Int(chosen) < @households.size

  var trial = copy self, best = List<Offer>()
  for home in @empty_homes() { trial.try_chains(chosen, [], home, edit best) }
  best.sorted_by(offer => -offer.outcome.neighbors)
}

// Tries each chain that begins with the moves already `made`, and goes on into `vacancy`.
fn Estate.try_chains(
  edit self,
  chosen: Id,
  made: [Move],
  vacancy: Address,
  edit best: List<Offer>,
) {
  if vacancy.plot == @households[chosen].address.plot and @home_of(chosen).is_old { return }

  for at in 0..@households.size {
    mover = Id.at(@households, at)
    if mover != chosen and made.size == offers.max_moves - 1 { continue }
    if made.any(move => move.mover == mover) or @refusal(mover, vacancy) is not none { continue }

    moves = made + [Move { mover, to: vacancy }]
    freed = replace(edit @households[mover].address, vacancy)
    if mover == chosen {
      offers.consider(edit best, Offer.of(moves, self))
    } else {
      @try_chains(chosen, moves, freed, edit best)
    }

    @households[mover].address = freed
  }
}
