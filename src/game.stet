// One game: the estate, the calendar, the news and the chains that have been made.
import random { Rng }
import ./blocks { Address, PlotNumber }
import ./designs { Design }
import ./estate { Estate, Id }
import ./families { Change }
import ./opening
import ./rules

pub const last_year = 15
const changes_each_year = 3

// There's a name for each plot, so they're all taken only when no ground is spare.
const new_block_names = ["Holly", "Iris", "Juniper", "Larch", "Maple", "Oak", "Rowan"]

pub type News = opened(name: Text) | cleared(name: Text) | changed(Id, Change)

// Moves that have been made, by hand or with c. Each mover took the home that the one before had
// left. `vacancy` is the home that the last one freed, until its block is demolished.
pub data MadeChain { movers: List<Id>, vacancy: Address? }

pub type Game {
  pub readonly estate: Estate,
  pub readonly year: Int = 1,
  pub readonly is_over: Bool = false,
  pub readonly news: List<News> = [],  // This is what happened at the turn of this year.
  pub readonly made_chains: List<MadeChain> = [],
  rng: Rng,
}
  claim 1 <= @year <= last_year
  // The estate's own methods keep these rules. Here they stop it from being swapped for another.
  claim every method { rules.spares_lived_in_blocks(old @estate, @estate) }
  claim every method { rules.loses_nobody(old @estate, @estate) }
  claim every method { rules.moves_only_the_willing(old @estate, @estate) }
  claim every method { rules.keeps_the_settled(old @estate, @estate) }
  // Friendships are made with the estate, and last the whole game.
  claim every method { rules.keeps_friendships(old @estate, @estate) }

pub fn Game.new(seed: u32) -> Game {
  var rng = random.new(seed)
  var game = Game { estate: opening.new_estate(edit rng), rng }
  game.forecast_changes()
  game
}

pub fn Game.move(edit self, id: Id, to: Address) {
  require Int(id) < @estate.households.size
  claim succeeds == rules.accepts(old @estate, (old @estate).households[id], to)
  claim if succeeds { rules.is_one_move(old @estate, @estate, id, to) }
  claim if succeeds { takes_no_time(old self, self) } else { identical(self, old self) }

  from = @estate.households[id].address
  @estate.move(id, to)
  if edit @made_chains.first_where(chain => chain.vacancy == to) is some(chain) {
    chain.movers.push(id)
    chain.vacancy = from
  } else {
    @made_chains.push(MadeChain { movers: [id], vacancy: from })
  }
}

// A swap frees no home, so it's in no chain.
pub fn Game.swap(edit self, first: Id, second: Id) {
  require Int(first) < @estate.households.size, Int(second) < @estate.households.size
  require first != second

  spec a = (old @estate).households[first]
  spec b = (old @estate).households[second]
  claim succeeds == rules.can_swap(old @estate, a, b)
  claim if succeeds { rules.is_one_swap(old @estate, @estate, a, b) }
  claim if succeeds { changes_only_estate(old self, self) } else { identical(self, old self) }

  @estate.swap(first, second)
}

pub spec fn changes_only_estate(before: Game, after: Game) -> Bool {
  identical(after, Game { ..before, estate: after.estate })
}

// Returns the chain of moves that left this home empty.
pub fn Game.made_chain_to(self, address: Address) -> MadeChain? {
  @made_chains.first_where(chain => chain.vacancy == address)
}

pub fn Game.build(edit self, plot: PlotNumber, design: Design) {
  claim succeeds == ((old @estate).plots[plot] is :spare)
  claim if succeeds {
    @estate.plots[plot] is :rising(block, years)
      and rules.is_built_to(block, design)
      and years == rules.years_to_build(design)
  }

  claim rules.changes_only_plot(old @estate, @estate, plot)
  claim if succeeds { takes_no_time(old self, self) } else { identical(self, old self) }

  taken = @estate.plots.filter_map(site => site.block()).map(block => block.name)
  name = new_block_names.first_where(name => taken.all(other => other != name))
    else fail estate.Obstacle.not_spare

  @estate.build(plot, design, name)
}

pub fn Game.demolish(edit self, plot: PlotNumber) {
  spec is_empty = (old @estate).households.all(household => household.address.plot != plot)

  claim succeeds == (is_empty and (old @estate).plots[plot] is :standing(_))
  claim if succeeds {
    rules.is_pulled_down((old @estate).plots[plot], @estate.plots[plot])
  }

  claim rules.changes_only_plot(old @estate, @estate, plot)
  claim if succeeds { takes_no_time(old self, self) } else { identical(self, old self) }

  @estate.demolish(plot)
  for edit chain in @made_chains {
    if chain.vacancy?.plot == plot { chain.vacancy = none }
  }
}

// The calendar, the news and the draws that are still to come are all as they were.
pub spec fn takes_no_time(before: Game, after: Game) -> Bool {
  identical(after, Game { ..before, estate: after.estate, made_chains: after.made_chains })
}

// Goes on to the next year, or ends the game if this was the last. Nothing is forecast in the last
// year, so no family changes when it's too late to help them.
pub fn Game.end_year(edit self) {
  claim @year == min(old @year + 1, 15) and @is_over == (old @is_over or old @year == 15)
  claim rules.is_a_year_on(old @estate, @estate)

  @news = coming_news(@estate)
  @estate.pass_year()
  if @year == last_year {
    @is_over = true
    return
  }

  @year += 1
  if @year < last_year { @forecast_changes() }
}

// Ends the game early. Returns false if an old block is still there.
pub fn Game.finish(edit self) -> Bool {
  claim result == (rules.old_blocks(@estate.plots) == 0)
  claim identical(self, Game { ..old self, is_over: old @is_over or result })

  if @estate.old_blocks_left() > 0 { return false }
  @is_over = true
  true
}

fn coming_news(street: Estate) -> List<News> {
  var news = List<News>()
  for plot in street.plots {
    if plot is :rising(block, 1) { news.push(:opened(block.name)) }
    if plot is :falling(block) { news.push(:cleared(block.name)) }
  }

  for id: Id, household in street.households {
    if household.family.outlook is some(change) { news.push(:changed(id, change)) }
  }

  news
}

fn Game.forecast_changes(edit self) {
  var possible = List<(Id, Change)>()
  for id in @estate.ids() {
    changes = Change.all.filter(change => @estate.households[id].family.can_undergo(change))
    if @rng.choice(changes) is some(change) { possible.push((id, change)) }
  }

  for (id, change) in @rng.sample(possible, changes_each_year) { @estate.forecast(id, change) }
}
