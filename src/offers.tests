// Sets the chains on offer beside a slow model, which makes every possible chain by hand.
import random
import ./blocks { PlotNumber }
import ./planner { Year }
import ./samples { at, id_of, small_estate }

test "a household that fits no free home outside its old block is offered one that another leaves" {
  var street = small_estate()
  (diaz, chen, ruiz) = (id_of(street, "Diaz"), id_of(street, "Chen"), id_of(street, "Ruiz"))
  street.move(chen, at(2, 0, :right))
  expect street.choices(diaz) == [at(0, 0, :right)]

  // Ruiz would take either home upstairs, but only this one is next door to Diaz afterward.
  expect street.offers_for(diaz).map(offer => offer.moves)
    == [[Move { mover: ruiz, to: at(2, 1, :left) }, Move { mover: diaz, to: at(2, 0, :left) }]]
}

test "an estate with no free home has no chains" {
  small = small_estate()
  var plots: estate.Plots = [:spare; 7]
  plots[0] = :standing(blocks.Block { name: "Holly", floors: [(3, 3)] })
  full =
    Estate.new(plots, small.households[..2].map(was => estate.Household { ..was, friends: [] }))
  expect full.offers_for(id_of(full, each("Diaz", "Chen"))).is_empty()
}

// A chain's two counts, and then the four things that break a tie. More is better in all of them.
data Score { counts: (Int, Int), tiebreak: (Int, Int, Int, Int) }

fn score(after: Estate, moves: [Move]) -> Score {
  header = tally.of(after)
  var nearness = 0, in_new_blocks = 0, bedrooms = 0
  for move in moves {
    home = after.home(move.to) else panic("only a home is accepted")
    nearness += after.nearness_to_friends(move.mover, after.households[move.mover].address)
    if not home.is_old { in_new_blocks += 1 }
    bedrooms += home.bedrooms
  }

  Score {
    counts: (header.neighbors.count, header.suited.count - header.suited.total),
    tiebreak: (-moves.size, nearness, in_new_blocks, -bedrooms),
  }
}

// Lists every chain that begins with the moves `made`, and goes on into one of `homes`.
fn every_chain(
  street: Estate,
  chosen: Id,
  barred: [PlotNumber],
  made: [Move],
  homes: [Address],
) -> List<(List<Move>, Score)> {
  var found = List<(List<Move>, Score)>()
  movers: List<Id> = if made.size == 3 { [chosen] } else { street.ids() }
  for to in homes.filter(home => not barred.has(home.plot)) {
    for mover in movers.filter(id => made.all(move => move.mover != id)) {
      var next = copy street
      next.move(mover, to) catch _ { continue }
      moves = made + [Move { mover, to }]
      if mover == chosen {
        found.push((moves, score(next, moves)))
      } else {
        found.append(every_chain(next, chosen, barred, moves, [street.households[mover].address]))
      }
    }
  }

  found
}

fn beats(a: (Int, Int), b: (Int, Int)) -> Bool {
  (a.0 > b.0 and a.1 >= b.1) or (a.1 > b.1 and a.0 >= b.0)
}

fn expect_best_offered(street: Estate, chosen: Id) {
  own_plot = street.households[chosen].address.plot
  var barred = List<PlotNumber>()
  for number, plot in street.plots {
    is_old = plot is :standing(block) and block.is_old
    if is_old and (number == own_plot or street.households_in(number) == 0) { barred.push(number) }
  }

  chains = every_chain(street, chosen, barred, [], street.empty_homes())
  results = Set.of(chains.map(chain => chain.1.counts)).keys()
  unbeaten = results.filter(counts => not results.any(other => beats(other, counts)))

  offered = street.offers_for(chosen)
  promised: List<(Int, Int)> =
    offered.map(offer => (offer.outcome.neighbors, -offer.outcome.ill_housed))
  expect promised == unbeaten.sorted().reversed()
  for row, offer in offered {
    rivals = chains.filter(chain => chain.1.counts == promised[row])
    (_, own) = rivals.first_where(chain => chain.0 == offer.moves) else panic("it's no such chain")
    expect rivals.all(chain => chain.1.tiebreak <= own.tiebreak)
  }
}

test "the preferred chain is offered for each unbeaten result, and no other" (
  seed: u32,
  year: Year,
) {
  set_time_limit(120s)
  var rng = random.new(seed)
  street = planner.game_in(seed, year).estate
  for chosen in rng.sample(street.ids(), 2) { expect_best_offered(street, chosen) }
}

test "with an old block empty, the best of the chains that keep out of it are offered" (
  seed: u32,
  year: Year,
) {
  set_time_limit(120s)
  var rng = random.new(seed)
  played = planner.with_old_block_emptied(planner.game_in(seed, year), edit rng) else return
  for chosen in rng.sample(played.estate.ids(), 4) { expect_best_offered(played.estate, chosen) }
}
