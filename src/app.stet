// The state of the interface, and what the player can do to it. It knows nothing of keys or cells.
import ./blocks { Address, Plot, plot_count }
import ./estate { Id }
import ./game { Game }

pub type Direction = up | down | left | right

pub data App {
  seed: u32,
  game: Game,
  // On a plot where nobody can live, the cursor stands for the whole plot.
  cursor: Address,
}

pub fn App.new(seed: u32) -> App {
  first = Game.new(seed)
  spare = first.estate.plots.find_where(plot => plot is :spare) else panic("one plot starts spare")
  App { seed, game: first, cursor: Address { plot: spare, floor: 0, side: :left } }
}

pub fn App.plot(self) -> Plot { @game.estate.plots[@cursor.plot] }

pub fn App.selected(self) -> Id? { @game.estate.occupant(@cursor) }

// The cursor wraps around the ends of the street.
pub fn App.step(edit self, direction: Direction) {
  has_homes = @plot() is :standing(_)
  match direction {
    :up => if @cursor.floor < blocks.max_floors - 1 { @cursor.floor += 1 }
    :down => if @cursor.floor > 0 { @cursor.floor -= 1 }
    :left if has_homes and @cursor.side is :right => @cursor.side = :left
    :right if has_homes and @cursor.side is :left => @cursor.side = :right
    :left => @cursor = Address {
      ..@cursor,
      plot: (@cursor.plot - 1).floor_mod(plot_count),
      side: :right,
    }
    :right => @cursor = Address { ..@cursor, plot: (@cursor.plot + 1) % plot_count, side: :left }
  }

  @keep_cursor_indoors()
}

fn App.keep_cursor_indoors(edit self) {
  if @plot() is :standing(block) { @cursor.floor = min(@cursor.floor, block.floors.size - 1) }
}
