// What a settled household will and won't do, as the player sees it. These tests play estate 8 from
// year 2, when Holly has just opened.
import ./app { App }
import ./estate_8 { address_of, holly_with, move, place, try_move }
import ./samples { id_of }
import ./screens { Screen }
import ./words

fn kerr_settled() -> App {
  var state = holly_with([])
  move(edit state, "Kerr", "Holly 2")
  state
}

fn expect_refusal(before: App, name: Str, home: Str, reason: Str) {
  var state = copy before
  expect try_move(edit state, name, home) == reason
  expect state.game.estate == before.game.estate
    and state.game.made_chains == before.game.made_chains
  expect state.past.size == before.past.size
}

// Tries every free home, and lists the ones that the household moves to.
fn accepted_by(before: App, name: Str) -> List<Text> {
  street = before.game.estate
  street.empty_homes().map(to => words.address(street, to)).filter(home => {
    var state = copy before
    _ = try_move(edit state, name, home)
    address_of(state, name) == place(state, home)
  })
}

fn look_at(state: App, home: Str) -> Screen {
  screens.of(App { ..state, cursor: place(state, home) })
}

// Returns the screen that Enter on a home leads to.
fn enter_on(state: App, home: Str) -> Screen {
  screens.of(App { ..state, cursor: place(state, home) }, "\r")
}

test "a settled household can't be led away from its friends by way of an old block" {
  var state = kerr_settled()
  _ = try_move(edit state, "Kerr", "Gorse 1")
  _ = try_move(edit state, "Kerr", "Elder 1")
  expect words.address(state.game.estate, address_of(state, "Kerr")) == "Holly 2"
}

test "a settled household lists only new homes, and its favorite is one of them" {
  screen = enter_on(kerr_settled(), "Holly 2")
  expect screen.shows("Homes for Kerr (4)")
  expect screen.card(:side).map(line => copy line[5..12])
    == ["Holly 3", "Holly 5", "Holly 6", "Holly 4"]
  expect screen.shows("Kerr: Holly 2 → Holly 3") and screen.shows("it's their favorite free home.")
}

test "a settled household says that it won't go back, unless the home is too small anyway" {
  state = kerr_settled()
  expect_refusal(state, "Kerr", each("Gorse 1", "Elder 1"), "Kerr won't go back to an old block.")
  expect_refusal(state, "Kerr", "Cedar 5", "Kerr needs 2 bedrooms.")
}

test "a settled household isn't among its old home's takers, and the chain goes on without it" {
  var state = kerr_settled()
  expect look_at(state, "Gorse 1").shows("29 households would take it.")
  expect enter_on(state, "Gorse 1").shows("Takers for Gorse 1 (29)")
  takers = state.matches(place(state, "Gorse 1"))
  expect not takers.has(address_of(state, "Kerr"))

  move(edit state, "Zulu", "Gorse 1")
  expect look_at(state, "Cedar 1").shows("Chain of 2: Kerr ← Zulu ← ?")
}

test "undo takes back the move that settled a household" {
  var state = kerr_settled()
  _ = screens.press(edit state, "u")
  expect address_of(state, "Kerr") == place(state, "Gorse 1")
  move(edit state, "Kerr", "Elder 1")
}

test "a forecast doesn't unsettle a household, but outgrowing its home does" {
  var state = holly_with(["Abdi"])
  abdi = id_of(state.game.estate, "Abdi")
  expect state.game.estate.households[abdi].family.outlook == :grandparent
  expect_refusal(state, "Abdi", "Elder 1", "Abdi won't go back to an old block.")

  _ = screens.press(edit state, "n")
  screen = look_at(state, "Holly 1")
  expect screen.shows("3 people: ") and screen.shows("Has 1 bedroom")
  expect accepted_by(state, "Abdi") == ["Elder 1", "Holly 2"]
}

test "a settled household refuses a new home that's farther from its friends" {
  state = holly_with(["Moss", "Kerr"])
  expect accepted_by(state, "Kerr") == ["Holly 3"]
  expect_refusal(state, "Kerr", "Holly 6", "Kerr won't move away from friends.")
}

test "with nowhere to go, a settled household speaks of friends if a free new home fits" {
  expect enter_on(holly_with(["Moss", "Kerr", "Pham"]), "Holly 2").notice()
    == "Kerr is settled, and every free new home that fits is farther from friends."
}

test "with nowhere to go, a settled household speaks of old blocks if only old homes fit" {
  expect enter_on(holly_with(["Moss", "Kerr", "Pham", "Tran", "Jung", "Aziz"]), "Holly 5").notice()
    == "Jung is settled, and won't go back to an old block."
}
