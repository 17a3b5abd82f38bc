// What the cursor is on, and how it moves. None of this is a step for undo.
part of app

pub type Direction = up | down | left | right

pub fn App.plot(self) -> Plot { @game.estate.plots[@cursor.plot] }

pub fn App.selected(self) -> Id? { @game.estate.occupant(@cursor) }

// The cursor wraps around the ends of the street.
pub fn App.step(edit self, direction: Direction) {
  has_homes = @plot() is :standing(_)
  match direction {
    :up => if @cursor.floor < blocks.max_floors - 1 { @cursor.floor += 1 }
    :down => if @cursor.floor > 0 { @cursor.floor -= 1 }
    :left if has_homes and @cursor.side is :right => @cursor.side = :left
    :right if has_homes and @cursor.side is :left => @cursor.side = :right
    :left => @cursor = Address {
      ..@cursor,
      plot: (@cursor.plot - 1).floor_mod(plot_count),
      side: :right,
    }
    :right => @cursor = Address { ..@cursor, plot: (@cursor.plot + 1) % plot_count, side: :left }
  }

  @keep_cursor_indoors()
}

fn App.keep_cursor_indoors(edit self) {
  if @plot() is :standing(block) { @cursor.floor = min(@cursor.floor, block.floors.size - 1) }
}

// `step` is 1 for the next of these places, and -1 for the one before. From anywhere else, the
// cursor goes to the first.
pub fn App.cycle(edit self, places: [Address], step: Int) {
  require not places.is_empty()

  @cursor = match places.find(@cursor) {
    some(at) => places[(at + step).floor_mod(places.size)]
    none => places[0]
  }
}

pub fn App.cycle_free_homes(edit self, step: Int) {
  free = @game.estate.empty_homes()
  if free.is_empty() { return @refuse("No home is free.") }
  @cycle(free, step)
}
