// The state of the interface, and what the player can do to it. It knows nothing of keys or cells.
import ./blocks { Address, Plot, plot_count }
import ./designs { Design }
import ./estate { Household, Id }
import ./game { Game }
import ./offers { Move, Offer }
import ./rules
import ./words

pub type Direction = up | down | left | right

pub type Mode =
  | browsing
  // One end of a move has been chosen, a household or a free home, and the cursor picks the other.
  | choosing_move(anchor: Address)
  // The chains are for the household under the cursor, and `row` is the one that's selected.
  | choosing_chain(offered: List<Offer>, row: Size)
  // One household has been chosen for a swap, and the cursor picks the other.
  | choosing_swap(first: Id)
  | choosing_design
  | reading_help
  | quitting

pub data Notice { text: Text, is_refusal: Bool = false }

// What an undo puts back.
pub data Snapshot { seed: u32, game: Game, cursor: Address }

pub data App {
  seed: u32,
  game: Game,
  // On a plot where nobody can live, the cursor stands for the whole plot.
  cursor: Address,
  mode: Mode = :browsing,
  notice: Notice? = none,  // This lasts until the next key.
  // There's one from before each action, in this game and the earlier ones. They're frozen because
  // the whole state is copied for every key.
  past: List<Frozen<Snapshot>> = [],
  shows_opening: Bool = false,  // The closing map can flip back to the first year.
}

pub fn App.new(seed: u32) -> App {
  first = Game.new(seed)
  spare = first.estate.plots.find_where(plot => plot is :spare) else panic("one plot starts spare")
  App { seed, game: first, cursor: Address { plot: spare, floor: 0, side: :left } }
}

pub fn App.plot(self) -> Plot { @game.estate.plots[@cursor.plot] }

pub fn App.selected(self) -> Id? { @game.estate.occupant(@cursor) }

// Returns the home where a move or a swap was begun, while its other end is being chosen.
pub fn App.anchor(self) -> Address? {
  match @mode {
    :choosing_move(anchor) => anchor
    :choosing_swap(first) => @game.estate.households[first].address
    else => none
  }
}

// The cursor wraps around the ends of the street.
pub fn App.step(edit self, direction: Direction) {
  has_homes = @plot() is :standing(_)
  match direction {
    :up => if @cursor.floor < blocks.max_floors - 1 { @cursor.floor += 1 }
    :down => if @cursor.floor > 0 { @cursor.floor -= 1 }
    :left if has_homes and @cursor.side is :right => @cursor.side = :left
    :right if has_homes and @cursor.side is :left => @cursor.side = :right
    :left => @cursor = Address {
      ..@cursor,
      plot: (@cursor.plot - 1).floor_mod(plot_count),
      side: :right,
    }
    :right => @cursor = Address { ..@cursor, plot: (@cursor.plot + 1) % plot_count, side: :left }
  }

  @keep_cursor_indoors()
}

fn App.keep_cursor_indoors(edit self) {
  if @plot() is :standing(block) { @cursor.floor = min(@cursor.floor, block.floors.size - 1) }
}

// Lists the places that are worth going to, best first: the free homes, or while a move or a swap
// is being arranged, the other ends that would be accepted.
pub fn App.candidates(self) -> List<Address> {
  claim if @mode is :choosing_swap(first) {
    every place: Address {
      result.has(place) == rules.has_partner_at(@game.estate, @game.estate.households[first], place)
    }
  }

  street = @game.estate
  if @mode is :choosing_swap(first) { return street.swap_choices(first) }
  :choosing_move(anchor) = @mode else return street.empty_homes()
  if street.occupant(anchor) is some(id) {
    // A move within an old block gets it no nearer to being empty, so those homes come last.
    is_in_old_block = street.home_of(id).is_old
    return street.choices(id).sorted_by(place => is_in_old_block and place.plot == anchor.plot)
  }

  // Whoever has just left a home could go back to it, but that's seldom what the player wants.
  leaver = @game.made_chain_to(anchor)?.movers.last()
  street.takers(anchor).sorted_by(id => id == leaver).map(id => street.households[id].address)
}

// `step` is 1 for the next chain or candidate, and -1 for the one before.
pub fn App.cycle(edit self, step: Int) {
  if edit @mode is :choosing_chain(offered, row) {
    row = (row + step).floor_mod(offered.size)
    return
  }

  places = @candidates()
  if places.is_empty() { return @refuse("No home is free.") }
  @cursor = match places.find(@cursor) {
    some(at) => places[(at + step).floor_mod(places.size)]
    none => places[0]
  }
}

// Returns who would move where, if the anchor and the cursor were confirmed.
pub fn App.proposed_move(self) -> (Id, Address)? {
  :choosing_move(anchor) = @mode else return none
  if @game.estate.occupant(anchor) is some(id) {
    if @game.estate.home(@cursor) is none or @selected() is not none { return none }
    return (id, @cursor)
  }

  (try @selected(), anchor)
}

pub fn App.begin_move(edit self) {
  if @plot() is not :standing(_) { return @refuse("Nobody can live here now.") }
  @mode = :choosing_move(@cursor)
  if @candidates().first() is some(best) {
    @cursor = best
  } else {
    @mode = :browsing
    @refuse(words.no_match(@game.estate, @cursor))
  }
}

pub fn App.confirm_move(edit self) {
  claim is_undoable(old self, self)

  (mover, to) = @proposed_move() else return @refuse("A move needs a household and a free home.")
  @make_moves([Move { mover, to }])
}

pub fn App.begin_chain(edit self) {
  id = @selected() else return @refuse("Choose a household, and press c for a chain.")
  offered = @game.estate.offers_for(id)
  if offered.is_empty() { return @refuse(words.no_chain(@game.estate, id)) }
  @mode = :choosing_chain(offered, 0)
}

pub fn App.confirm_chain(edit self) {
  claim is_undoable(old self, self)
  claim if old @mode is :choosing_chain(offered, row) and offered.get(row) is some(offer) {
    makes_all_or_none(old self, self, offer.moves)
  }

  if @mode is :choosing_chain(offered, row) { @make_moves(offered[row].moves) }
}

// Makes all of the moves as one action, or none of them. The cursor goes to the home that the last
// one freed, so that the chain can go on from there.
fn App.make_moves(edit self, moves: [Move]) {
  claim makes_all_or_none(old self, self, moves)

  last = moves.last() else panic("a chain has at least one move")
  from = @game.estate.households[last.mover].address
  var next = copy @game
  for at, move in moves {
    invariant rules.are_accepted(@game.estate, moves[..at])
    invariant identical(next.estate, rules.after_moves(@game.estate, moves[..at]))

    next.move(move.mover, move.to) catch reason {
      return @refuse(words.refusal(@game.estate, move.mover, reason))
    }
  }

  @go_on_to(next)

  @notice = Notice { text: words.move(@game.estate, last.mover, from) }
  @mode = :browsing
  @cursor = from
}

// Returns who would swap with whom, if the cursor were confirmed.
pub fn App.proposed_swap(self) -> (Id, Id)? {
  :choosing_swap(first) = @mode else return none
  second = try @selected()
  if second == first { none } else { (first, second) }
}

pub fn App.begin_swap(edit self) {
  first = @selected() else return @refuse("Choose a household, and press s to swap.")
  @cursor =
    @game.estate.swap_choices(first).first() else return @refuse(words.no_swap(@game.estate, first))
  @mode = :choosing_swap(first)
}

pub fn App.confirm_swap(edit self) {
  claim is_undoable(old self, self)
  claim if old @mode is :choosing_swap(first)
      and (old @game).estate.households.get(Int(first)) is some(mover) {
    swaps_or_does_nothing(old self, self, mover)
  }

  (first, second) = @proposed_swap() else return @refuse("A swap needs two households.")
  var next = copy @game
  next.swap(first, second) catch refusal {
    return @refuse(words.refusal(@game.estate, refusal.refuser, refusal.reason))
  }

  @go_on_to(next)
  @notice = Notice { text: words.swapped(@game.estate, first, second) }
  @mode = :browsing
}

pub fn App.cancel(edit self) {
  if @anchor() is some(anchor) { @cursor = anchor }
  @mode = :browsing
}

// If the cursor isn't on spare ground, it goes to some.
pub fn App.begin_building(edit self) {
  if @plot() is not :spare {
    @cursor.plot = @game.estate.plots.find_where(plot => plot is :spare)
      else return @refuse("No ground is spare. Empty a block and demolish it first.")
  }

  @mode = :choosing_design
}

pub fn App.build(edit self, design: Design) {
  claim is_undoable(old self, self)

  @mode = :browsing
  var next = copy @game
  next.build(@cursor.plot, design) catch obstacle { return @refuse(words.obstacle(obstacle)) }
  @go_on_to(next)
}

pub fn App.demolish(edit self) {
  claim is_undoable(old self, self)

  var next = copy @game
  next.demolish(@cursor.plot) catch obstacle { return @refuse(words.obstacle(obstacle)) }
  @go_on_to(next)
}

pub fn App.end_year(edit self) {
  claim is_undoable(old self, self)
  claim rules.is_a_year_on((old @game).estate, @game.estate)

  var next = copy @game
  next.end_year()
  @go_on_to(next)
  @keep_cursor_indoors()
}

pub fn App.finish(edit self) {
  claim is_undoable(old self, self)

  var next = copy @game
  if not next.finish() {
    return @refuse("The work isn't finished while an old block is there.")
  }

  @go_on_to(next)
}

pub fn App.start_game(edit self, seed: u32) {
  require @game.is_over
  claim is_one_step(old self, self) and @seed == seed

  fresh = App.new(seed)
  @go_on_to(fresh.game)
  self = App { ..fresh, past: @past }
}

// Says whether the player has done something in this game, and it isn't over. A snapshot of a game
// that's over is of the one before this.
pub fn App.is_under_way(self) -> Bool {
  not @game.is_over and @past.last() is some(latest) and not latest.game.is_over
}

pub fn App.undo(edit self) {
  claim if (old @past).is_empty() {
    is_same_game(old self, self)
  } else {
    is_one_step(self, old self)
  }

  earlier = @past.pop() else return @refuse("There's nothing to undo.")
  @seed = earlier.seed
  @game = earlier.game
  @shows_opening = false
  @cursor = earlier.cursor
}

spec fn is_same_game(before: App, after: App) -> Bool {
  after.seed == before.seed
    and identical(after.game, before.game)
    and identical(after.past, before.past)
}

// The history has gained the whole of the earlier game, its number and where the cursor was.
spec fn is_one_step(earlier: App, later: App) -> Bool {
  snapshot = Snapshot { seed: earlier.seed, game: earlier.game, cursor: earlier.cursor }
  identical(later.past[..], earlier.past + [Frozen.of(snapshot)])
}

spec fn is_undoable(before: App, after: App) -> Bool {
  is_same_game(before, after) or is_one_step(before, after)
}

// If each move would be accepted in turn, they're all made, as one step. Otherwise none is.
spec fn makes_all_or_none(before: App, after: App, moves: [Move]) -> Bool {
  if not rules.are_accepted(before.game.estate, moves) { return is_same_game(before, after) }
  is_one_step(before, after)
    and identical(after.game.estate, rules.after_moves(before.game.estate, moves))
    and game.takes_no_time(before.game, after.game)
}

// If the cursor is on a household that can swap with `mover`, they swap, as one step. Otherwise
// nothing is done.
spec fn swaps_or_does_nothing(before: App, after: App, mover: Household) -> Bool {
  street = before.game.estate
  if not rules.has_partner_at(street, mover, before.cursor) { return is_same_game(before, after) }
  is_one_step(before, after)
    and game.changes_only_estate(before.game, after.game)
    and any partner in street.households {
      partner.address == before.cursor
        and rules.is_one_swap(street, after.game.estate, mover, partner)
    }
}

fn App.go_on_to(edit self, take next: Game) {
  @past.push(Frozen.of(Snapshot { seed: @seed, game: replace(edit @game, next), cursor: @cursor }))
}

fn App.refuse(edit self, text: Str) { @notice = Notice { text, is_refusal: true } }
