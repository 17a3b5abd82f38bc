// Plays estate 8 for other tests, which can then go by the names of its households and their homes.
import ./app { App }
import ./blocks { Address }
import ./samples { id_of }
import ./screens { Screen }
import ./words

// These keys build a lift house, and move all of Gorse into it.
pub const gorse_emptied = "b3nnllk\r\rj\r\rl\r\rk\r\rk\r\rh\r\r"

pub fn after(keys: Str) -> App {
  var state = App.new(8)
  _ = screens.press(edit state, keys)
  state
}

pub fn screen_after(keys: Str) -> Screen { screens.of(App.new(8), keys) }

// Moves these households to Holly 1, Holly 2 and so on.
pub fn holly_with(names: [Str]) -> App {
  var state = after("b1n")
  for index, name in names { move(edit state, name, "Holly {index + 1}") }
  state
}

// This leaves no home free but those in Ash.
pub fn ash_emptied_by_hand() -> App {
  var state = after("b2n")
  for (name, home) in [
    ("Ruiz", "Elder 1"),
    ("Ford", "Holly 3"),
    ("Park", "Holly 2"),
    ("Toth", "Holly 1"),
    ("Chen", "Holly 4"),
    ("Webb", "Cedar 5"),
  ] {
    move(edit state, name, home)
  }

  state
}

pub fn place(state: App, home: Str) -> Address {
  street = state.game.estate
  blocks.all_addresses()
      .first_where(at => street.home(at) is not none and words.address(street, at) == home)
    else panic("no {home}")
}

pub fn address_of(state: App, name: Str) -> Address {
  state.game.estate.households[id_of(state.game.estate, name)].address
}

pub fn on(state: App, name: Str) -> App {
  App { ..state, cursor: address_of(state, name), notice: none }
}

pub fn press_on(start: App, name: Str, keys: Str) -> Screen { screens.of(on(start, name), keys) }

// Presses Enter to confirm a move, and returns the notice.
pub fn try_move(edit state: App, name: Str, home: Str) -> Text {
  state.mode = :choosing_move(address_of(state, name))
  state.cursor = place(state, home)
  screen = screens.press(edit state, "\r")
  state.cancel()
  screen.notice()
}

pub fn move(edit state: App, name: Str, home: Str) {
  expect try_move(edit state, name, home).starts_with("{name} moved to {home}")
  expect address_of(state, name) == place(state, home)
}
