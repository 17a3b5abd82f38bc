// Swapping homes with s, as the player sees it. The examples play estate 8.
import ./app { App }
import ./by_hand { address_of, after, on, place, press_on }
import ./screens { Screen, press }
import ./words

const shift_tab = "\x1b[Z"

fn card(screen: Screen) -> List<Text> { screen.card_lines(2, 40) }

fn under_cursor(state: App) -> Text {
  words.name(state.game.estate, state.selected() else panic("the cursor is on no household"))
}

fn begun(start: App, name: Str) -> App {
  var state = on(start, name)
  _ = press(edit state, "s")
  expect state.mode is :swapping(_)
  state
}

// Lists the households that the cursor goes to, a key at a time.
fn visits(take state: App, keys: [Str]) -> List<Text> {
  keys.map(key => {
    _ = press(edit state, key)
    under_cursor(state)
  })
}

test "s goes to the first partner, and Tab and Shift-Tab go through them and wrap around" {
  expect visits(on(App.new(8), "Vega"), ["s", "\t", "\t", "\t", "\t", "\t", shift_tab])
    == ["Ford", "Nash", "Bell", "Wong", "Tran", "Ford", "Tran"]
}

test "the arrows go anywhere, and Tab comes back to the first partner" {
  expect visits(on(App.new(8), "Vega"), ["s", each("k", "\x1b[A"), each("\t", shift_tab)])
    == ["Ford", "Chen", "Ford"]
}

test "the main card gives both moves" {
  expect card(press_on(App.new(8), "Vega", "s"))
    == ["Vega: Elder 5 → Ash 4", "Ford: Ash 4 → Elder 5", "Yes, they both agree."]
}

test "the street picks out both households, and fades those who can't swap" {
  state = begun(App.new(8), "Vega")
  screen = screens.of(state)
  expect screen.name_style(address_of(state, each("Vega", "Ford"))).reverse
  faded = screen.name_style(place(state, "Cedar 5"))
  expect screen.name_style(address_of(state, "Moss")) == faded
  expect screen.name_style(address_of(state, "Tran")) != faded
}

test "s asks for a household on a free home, and on spare ground" {
  var state = App.new(8)
  if each(true, false) { state.cursor = place(state, "Cedar 5") }
  expect press(edit state, "s").notice() == "Choose a household, and press s to swap."
  expect state.mode is :browsing
}

test "s says so when there's no partner" {
  var state = on(after("nn"), "Abdi")
  expect press(edit state, "s").notice() == "Nobody can swap with Abdi."
  expect state.mode is :browsing and under_cursor(state) == "Abdi"
}

test "other keys do nothing while a swap is chosen, and Escape leaves all as it was" {
  start = each(App.new(8), after("b1n"))
  key = each("b", "d", "n", "u", "f", "c", "s", "?")
  expect press_on(start, "Vega", "s\t" + key) == press_on(start, "Vega", "s\t")

  var state = on(start, "Vega")
  expect press(edit state, "s\t{key}\x1b") == screens.of(on(start, "Vega"))
  expect state.game.estate == start.game.estate and state.past.size == start.past.size
  expect (press(edit state, "u").notice() == "There's nothing to undo.") == start.past.is_empty()
}

test "s does nothing while a move or a chain is chosen, in a dialog, or on the closing map" {
  (before, keys) =
    each(("", "\r"), ("", "c"), ("", "?"), ("", "b"), ("n", "q"), ("n".repeat(14), "n"))
  state = after(before)
  expect press_on(state, "Ford", keys + "s") == press_on(state, "Ford", keys)
}
