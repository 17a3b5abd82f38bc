// What a settled household will and won't do, as the player sees it. These tests play estate 8 from
// year 2, when Holly has just opened.
import ./app { App }
import ./blocks { Address }
import ./samples { id_of }
import ./screens { Screen }
import ./words

// Moves these households to Holly 1, Holly 2 and so on.
fn holly_with(names: [Str]) -> App {
  var state = App.new(8)
  _ = screens.press(edit state, "b1n")
  for index, name in names { move(edit state, name, "Holly {index + 1}") }
  state
}

fn place(state: App, home: Str) -> Address {
  street = state.game.estate
  blocks.all_addresses()
      .first_where(at => street.home(at) is not none and words.address(street, at) == home)
    else panic("no {home}")
}

fn address_of(state: App, name: Str) -> Address {
  state.game.estate.households[id_of(state.game.estate, name)].address
}

// Presses Enter to confirm a move, and returns the notice.
fn offer(edit state: App, name: Str, home: Str) -> Text {
  state.mode = :pairing(address_of(state, name))
  state.cursor = place(state, home)
  screen = screens.press(edit state, "\r")
  state.cancel()
  screen.notice()
}

fn move(edit state: App, name: Str, home: Str) {
  expect offer(edit state, name, home).starts_with("{name} moved to {home}")
  expect address_of(state, name) == place(state, home)
}

// Returns the screen that Enter on a home leads to.
fn enter_on(state: App, home: Str) -> Screen {
  var looking = App { ..state, cursor: place(state, home) }
  screens.press(edit looking, "\r")
}

test "a settled household can't be led away from its friends by way of an old block" {
  var state = holly_with([])
  move(edit state, "Kerr", "Holly 2")
  _ = offer(edit state, "Kerr", "Gorse 1")
  _ = offer(edit state, "Kerr", "Elder 1")
  expect words.address(state.game.estate, address_of(state, "Kerr")) == "Holly 2"
}

test "with nowhere to go, a settled household speaks of friends if a free new home fits" {
  expect enter_on(holly_with(["Moss", "Kerr", "Pham"]), "Holly 2").notice()
    == "Kerr is settled, and every free new home that fits is farther from friends."
}

test "with nowhere to go, a settled household speaks of old blocks if only old homes fit" {
  expect enter_on(holly_with(["Moss", "Kerr", "Pham", "Tran", "Jung", "Aziz"]), "Holly 5").notice()
    == "Jung is settled, and won't go back to an old block."
}
