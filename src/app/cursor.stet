// What the cursor is on, and how it moves. None of this is a step for undo.
part of app

pub type Direction = up | down | left | right

pub fn App.plot(self) -> Plot { @game.estate.plots[@cursor.plot] }

pub fn App.selected(self) -> Id? { @game.estate.occupant(@cursor) }

// The cursor wraps around the ends of the street.
pub fn App.step(edit self, direction: Direction) {
  has_homes = @plot() is :standing(_)
  match direction {
    :up => if @cursor.floor < blocks.max_floors - 1 { @cursor.floor += 1 }
    :down => if @cursor.floor > 0 { @cursor.floor -= 1 }
    :left if has_homes and @cursor.side is :right => @cursor.side = :left
    :right if has_homes and @cursor.side is :left => @cursor.side = :right
    :left => @cursor = Address {
      ..@cursor,
      plot: (@cursor.plot - 1).floor_mod(plot_count),
      side: :right,
    }
    :right => @cursor = Address { ..@cursor, plot: (@cursor.plot + 1) % plot_count, side: :left }
  }

  @keep_cursor_indoors()
}

fn App.keep_cursor_indoors(edit self) {
  if @plot() is :standing(block) { @cursor.floor = min(@cursor.floor, block.floors.size - 1) }
}

// Lists the places that are worth going to, best first: the free homes, or while a move or a swap
// is being arranged, the other ends that would be accepted.
pub fn App.candidates(self) -> List<Address> {
  claim if @mode is :choosing_swap(first) {
    every place: Address {
      result.has(place) == rules.has_partner_at(@game.estate, @game.estate.households[first], place)
    }
  }

  street = @game.estate
  if @mode is :choosing_swap(first) { return street.swap_choices(first) }
  :choosing_move(anchor) = @mode else return street.empty_homes()
  if street.occupant(anchor) is some(id) {
    // A move within an old block gets it no nearer to being empty, so those homes come last.
    is_in_old_block = street.home_of(id).is_old
    return street.choices(id).sorted_by(place => is_in_old_block and place.plot == anchor.plot)
  }

  // Whoever has just left a home could go back to it, but that's seldom what the player wants.
  leaver = @game.made_chain_to(anchor)?.movers.last()
  street.takers(anchor).sorted_by(id => id == leaver).map(id => street.households[id].address)
}

// `step` is 1 for the next chain or candidate, and -1 for the one before.
pub fn App.cycle(edit self, step: Int) {
  if edit @mode is :choosing_chain(offered, row) {
    row = (row + step).floor_mod(offered.size)
    return
  }

  places = @candidates()
  if places.is_empty() { return @refuse("No home is free.") }
  @cursor = match places.find(@cursor) {
    some(at) => places[(at + step).floor_mod(places.size)]
    none => places[0]
  }
}
