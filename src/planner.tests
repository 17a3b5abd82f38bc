// A plain player, which shows that the game can be won by the moves that a person can make. Each
// year it tries a few ways to empty each old block, and keeps the one that parts the fewest
// neighbors. It orders designs at random.
import random { Rng }
import ./app { App }
import ./blocks { Address, PlotNumber, plot_count }
import ./designs { Design }
import ./estate { Id }
import ./game { Game }
import ./tally

pub type Year = Int where 1 <= it <= 15

const tries_for_each_block = 10
const careless_moves = 6

// Plays the same estate again, with other designs, until it wins.
fn winning_game(seed: u32, attempts: Int) -> Game? {
  var rng = random.new(seed)
  for _ in 0..attempts {
    ended = play(seed, edit rng)
    if ended.estate.old_blocks_left() == 0 { return ended }
  }

  none
}

// Plays until `year`, and then makes a few careless moves. That leaves old blocks and new ones,
// parted friends and ill-housed families, for other tests to look at.
pub fn game_in(seed: u32, year: Year) -> Game {
  var rng = random.new(seed)
  var current = play(seed, edit rng, until: year)
  while current.year < year { current.end_year() }
  for id in rng.sample(current.estate.ids(), careless_moves) {
    if rng.choice(current.estate.choices(id)) is some(address) { current.move(id, address) }
  }

  current
}

pub fn app_in(seed: u32, year: Year) -> App { App { ..App.new(seed), game: game_in(seed, year) } }

// The old blocks are gone, and the game has still to be finished.
pub fn winning_app(seed: u32) -> App {
  App { ..App.new(seed), game: winning_game(seed, 200) else panic("estate {seed} can be won") }
}

// Empties one of the old blocks, if it can, and leaves it standing.
pub fn with_old_block_emptied(current: Game, edit rng: Rng) -> Game? {
  for plot in 0..plot_count {
    if not (current.estate.plots[plot] is :standing(block) and block.is_old) { continue }
    if emptied(current, plot, edit rng) is some(next) { return next }
  }

  none
}

fn play(seed: u32, edit rng: Rng, until: Int? = none) -> Game {
  var current = Game.new(seed)
  while not current.is_over and current.year != until {
    while best_clearance(current, edit rng) is some(cleared) { current = cleared }
    relieve_hardship(edit current)
    if current.estate.old_blocks_left() == 0 { break }

    for plot in 0..plot_count {
      if current.estate.plots[plot] is :spare {
        current.build(plot, Design.all[rng.below(Design.all.size)])
      }
    }

    current.end_year()
  }

  current
}

fn best_clearance(current: Game, edit rng: Rng) -> Game? {
  var outcomes = List<Game>()
  for plot in 0..plot_count {
    if not (current.estate.plots[plot] is :standing(block) and block.is_old) { continue }
    if current.estate.households_in(plot) > current.estate.empty_homes().size + 2 { continue }
    for _ in 0..tries_for_each_block {
      var cleared = emptied(current, plot, edit rng) else continue
      cleared.demolish(plot)
      outcomes.push(cleared)
    }
  }

  outcomes.max_by(outcome => tally.of(outcome.estate).neighbors.count)
}

fn emptied(take current: Game, plot: PlotNumber, edit rng: Rng) -> Game? {
  var leavers =
    current.estate.ids().filter(id => current.estate.households[id].address.plot == plot)
  rng.shuffle(edit leavers)
  for id in leavers {
    if not rehouse(edit current, id, plot, edit rng) { return none }
  }

  current
}

// Moves a household out of `plot`, directly or by a chain of two moves.
fn rehouse(edit current: Game, id: Id, plot: PlotNumber, edit rng: Rng) -> Bool {
  if pick_home(current, id, plot, edit rng) is some(address) {
    current.move(id, address)
    return true
  }

  var others = current.estate.ids()
  rng.shuffle(edit others)
  for other in others {
    freed = current.estate.households[other].address
    would_fit =
      current.estate.households[id].family.shortfall(current.estate.home_of(other)) is none
    if freed.plot != plot
        and would_fit
        and pick_home(current, other, plot, edit rng) is some(address) {
      current.move(other, address)
      current.move(id, freed)
      return true
    }
  }

  false
}

fn pick_home(current: Game, id: Id, avoided: PlotNumber, edit rng: Rng) -> Address? {
  street = current.estate
  var choices = street.choices(id).filter(address => address.plot != avoided)
  rng.shuffle(edit choices)
  choices.max_by(address => {
    neighbors = street.old_neighbors_near(id, address).size
    (street.home(address)?.is_old == false, neighbors)
  })
}

fn relieve_hardship(edit current: Game) {
  for id in current.estate.ids() {
    if current.estate.hardship(id) is none or current.estate.home_of(id).is_old { continue }
    if current.estate.choices(id).first() is some(address) { current.move(id, address) }
  }
}

test "the old blocks can all be replaced before the funding runs out" {
  set_time_limit(120s)
  expect winning_game(u32(each(0..20)), 200) is not none
}

test "the best verdict is within reach, but isn't the usual one" {
  set_time_limit(120s)
  var rng = random.new(1)
  stars = List.filled_by(30, _ => tally.of(play(8, edit rng).estate).verdict().stars)
  expect 1 <= stars.count(count => count == 3) < 10
}
