// The steps that undo goes back through, in this game and the earlier ones.
part of app

// What an undo puts back.
pub data Snapshot { seed: u32, game: Game, cursor: Address }

// A game begins with the cursor on the spare ground.
fn Snapshot.at_start(seed: u32) -> Snapshot {
  claim result.seed == seed

  first = Game.new(seed)
  spare = first.estate.plots.find_where(plot => plot is :spare) else panic("one plot starts spare")
  Snapshot { seed, game: first, cursor: Address { plot: spare, floor: 0, side: :left } }
}

// Starting a game and undoing both go through here. Whatever a snapshot doesn't hold begins afresh,
// so nothing is carried over from the screen before, such as a flipped closing map.
fn App.from_snapshot(take snapshot: Snapshot, take past: List<Frozen<Snapshot>>) -> App {
  App { seed: snapshot.seed, game: snapshot.game, cursor: snapshot.cursor, past }
}

fn App.remember(edit self, take earlier: Game) {
  @past.push(Frozen.of(Snapshot { seed: @seed, game: earlier, cursor: @cursor }))
}

// Every action changes the game through here, which makes it one step for undo.
fn App.go_on_to(edit self, take next: Game) {
  earlier = replace(edit @game, next)
  @remember(earlier)
}

pub fn App.start_game(edit self, seed: u32) {
  require @game.is_over
  claim is_one_step(old self, self) and @seed == seed

  @remember(@game)
  self = App.from_snapshot(Snapshot.at_start(seed), replace(edit @past, []))
}

pub fn App.undo(edit self) {
  claim if (old @past).is_empty() {
    is_same_game(old self, self)
  } else {
    is_one_step(self, old self)
  }

  earlier = @past.pop() else return @refuse("There's nothing to undo.")
  self = App.from_snapshot(earlier, replace(edit @past, []))
}

// Says whether the player has done something in this game, and it isn't over. A snapshot of a game
// that's over is of the one before this.
pub fn App.is_under_way(self) -> Bool {
  not @game.is_over and @past.last() is some(latest) and not latest.game.is_over
}

spec fn is_same_game(before: App, after: App) -> Bool {
  after.seed == before.seed
    and identical(after.game, before.game)
    and identical(after.past, before.past)
}

// The history has gained the whole of the earlier game, its number and where the cursor was.
spec fn is_one_step(earlier: App, later: App) -> Bool {
  snapshot = Snapshot { seed: earlier.seed, game: earlier.game, cursor: earlier.cursor }
  identical(later.past[..], earlier.past + [Frozen.of(snapshot)])
}

spec fn is_undoable(before: App, after: App) -> Bool {
  is_same_game(before, after) or is_one_step(before, after)
}
