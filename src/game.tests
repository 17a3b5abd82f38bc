import ./blocks
import ./samples { at, id_of, small_estate }

// Compares all that a player can see of two games.
pub fn is_same(a: Game, b: Game) -> Bool {
  a.estate == b.estate
    and (a.year, a.is_over) == (b.year, b.is_over)
    and a.news == b.news
    and a.made_chains == b.made_chains
}

fn small_game() -> Game { Game { estate: small_estate(), rng: random.new(1) } }

test "a move into a freed home carries its chain on" {
  var game = small_game()
  (chen, khan, diaz) =
    (id_of(game.estate, "Chen"), id_of(game.estate, "Khan"), id_of(game.estate, "Diaz"))
  game.move(chen, at(2, 1, :left))
  game.move(diaz, at(2, 0, :right))
  game.move(khan, at(0, 0, :right))
  expect game.made_chains.map(chain => chain.movers) == [[chen, khan], [diaz]]
  expect game.made_chain_to(at(0, 1, :left))?.movers == [chen, khan]
  expect game.made_chain_to(at(0, 0, :right)) is none
}

test "a refused move starts no chain" {
  var game = small_game()
  expect game.move(id_of(game.estate, "Diaz"), at(2, 1, :left)) fails :unfit(:stairs)
  expect game.made_chains.is_empty()
}

test "a swap takes no time, and neither starts a chain nor carries one on" {
  var game = small_game()
  game.move(id_of(game.estate, "Diaz"), at(2, 0, :right))
  chains = copy game.made_chains
  game.swap(id_of(game.estate, "Diaz"), id_of(game.estate, "Ruiz"))
  expect game.estate.occupant(at(2, 0, :left)) == id_of(game.estate, "Diaz")
  expect game.made_chains == chains and game.year == 1
}

test "demolition ends the chains in a block, and the news tells of the works" {
  var game = small_game()
  game.build(1, :walk_up)
  game.end_year()
  expect game.news == [:opened("Iris")]

  game.move(id_of(game.estate, "Diaz"), at(1, 0, :left))
  game.move(id_of(game.estate, "Chen"), at(2, 1, :left))
  game.move(id_of(game.estate, "Khan"), at(1, 1, :right))
  game.demolish(0)
  expect game.made_chains.all(chain => chain.vacancy is none)
  expect not game.finish()

  game.end_year()
  expect game.news[0] == :cleared("Ash")
  expect game.finish() and game.is_over
}

test "spare ground can always be built on, and no two blocks share a name" {
  var game = small_game()
  for plot in [1, 3, 4, 5, 6] { game.build(plot, :walk_up) }
  game.end_year()
  for name in ["Diaz", "Chen", "Khan"] {
    id = id_of(game.estate, name)
    game.move(id, game.estate.choices(id).first_where(home => home.plot != 0) else panic("no home"))
  }

  game.demolish(0)
  game.end_year()
  game.build(0, :tower)
  expect Set.of(game.estate.plots.filter_map(plot => plot.block()).map(block => block.name)).size
    == 7
  expect game.build(0, :tower) fails :not_spare
}

test "families change just as was forecast, and the funding runs out" (seed: u32) {
  var game = Game.new(seed)
  for _ in 1..last_year {
    before = copy game.estate.households
    game.end_year()
    expect not game.is_over and game.news.size == changes_each_year
    for index, household in game.estate.households {
      family = before[index].family
      expect household.family.people == family.people + (family.outlook?.growth else 0)
    }
  }

  game.end_year()
  expect game.is_over and game.year == last_year and game.news.is_empty()
}

test "exactly three families change each year, and the news names them" (seed: u32) {
  var game = Game.new(seed)
  for _ in 1..15 {
    before = game.estate.households.map(household => household.family)
    game.end_year()

    var changes = List<News>()
    for id: Id, household in game.estate.households {
      (was, now) = (before[Int(id)], household.family)
      if (was.people, was.needs_step_free) != (now.people, now.needs_step_free) {
        changes.push(:changed(id, was.outlook else panic("{was.name} changed without warning")))
      }
    }

    expect changes.size == 3 and game.news == changes
  }
}

test "nothing that the player does alters how the families change" (seed: u32) {
  var idle = Game.new(seed), busy = Game.new(seed), rng = random.new(seed)
  while not idle.is_over {
    for plot in 0..blocks.plot_count {
      busy.build(plot, Design.all[rng.below(Design.all.size)]) catch _ {}
      busy.demolish(plot) catch _ {}
    }

    for id in rng.sample(busy.estate.ids(), 3) {
      if rng.choice(busy.estate.choices(id)) is some(to) { busy.move(id, to) }
    }

    idle.end_year()
    busy.end_year()
    expect busy.estate.households.map(household => household.family)
      == idle.estate.households.map(household => household.family)
  }

  expect not busy.made_chains.is_empty()
}

test "a demolition that begins in the last year counts" {
  var game = Game { ..small_game(), year: last_year - 1 }
  game.build(1, :walk_up)
  game.end_year()
  for (name, home) in [
    ("Diaz", at(1, 0, :left)),
    ("Chen", at(1, 1, :left)),
    ("Khan", at(1, 1, :right)),
  ] {
    game.move(id_of(game.estate, name), home)
  }

  game.demolish(0)
  game.end_year()
  expect game.is_over and game.estate.old_blocks_left() == 0
}
