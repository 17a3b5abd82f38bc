// The state of the interface, and what the player can do to it. It knows nothing of keys or cells.
part app/cursor, app/history, app/moves, app/swaps, app/works

import ./blocks { Address, Plot, plot_count }
import ./designs { Design }
import ./estate { Household, Id }
import ./game { Game }
import ./offers { Move, Offer }
import ./rules
import ./words

// `view.play` leads to what each mode shows, and to what its keys do.
pub type Mode =
  | browsing
  // One end of a move has been chosen, a household or a free home, and the cursor picks the other.
  | choosing_move(anchor: Address)
  // The chains are for the household under the cursor, and `row` is the one that's selected.
  | choosing_chain(offered: List<Offer>, row: Size)
  // One household has been chosen for a swap, and the cursor picks the other.
  | choosing_swap(first: Id)
  | choosing_design
  | reading_help
  | quitting

pub data Notice { text: Text, is_refusal: Bool = false }

pub data App {
  seed: u32,
  game: Game,
  // On a plot where nobody can live, the cursor stands for the whole plot.
  cursor: Address,
  mode: Mode = :browsing,
  notice: Notice? = none,  // This lasts until the next key.
  // There's one from before each action, in this game and the earlier ones. They're frozen because
  // the whole state is copied for every key.
  past: List<Frozen<Snapshot>> = [],
  shows_opening: Bool = false,  // The closing map can flip back to the first year.
}

pub fn App.new(seed: u32) -> App { App.from_snapshot(Snapshot.at_start(seed), []) }

// Leaves any mode, with the cursor back where a move or a swap was begun.
pub fn App.cancel(edit self) {
  match @mode {
    :choosing_move(anchor) => @cursor = anchor
    :choosing_swap(first) => @cursor = @game.estate.households[first].address
    :browsing | :choosing_chain(_, _) | :choosing_design | :reading_help | :quitting => {}
  }

  @mode = :browsing
}

fn App.refuse(edit self, text: Str) { @notice = Notice { text, is_refusal: true } }
