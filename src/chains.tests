// Finding a chain with c, as the player sees it. The examples play estate 8.
import ./app { App }
import ./blocks
import ./by_hand { address_of, holly_with, move, place }
import ./screens { Screen, press }
import ./words

fn after(keys: Str) -> App {
  var state = App.new(8)
  _ = press(edit state, keys)
  state
}

// This leaves both free homes in Cedar.
fn gray_in_elder() -> App {
  var state = App.new(8)
  move(edit state, "Gray", "Elder 1")
  state
}

fn only_tran_in_gorse() -> App {
  var state = holly_with(["Moss", "Kerr"])
  for index, name in ["Pham", "Jung", "Aziz"] { move(edit state, name, "Holly {index + 4}") }
  state
}

fn on(state: App, name: Str) -> App {
  App { ..state, cursor: address_of(state, name), notice: none }
}

fn press_on(start: App, name: Str, keys: Str) -> Screen {
  var state = on(start, name)
  press(edit state, keys)
}

fn card_lines(screen: Screen, column: Int, width: Size) -> List<Text> {
  List
    .filled_by(5, line => screen.at(column, 16 + line, width).words().list().join(" "))
    .filter(line => not line.is_empty())
}

fn moves(screen: Screen) -> List<Text> { card_lines(screen, 2, 40) }
fn rows(screen: Screen) -> List<Text> { card_lines(screen, 46, 32) }

test "c lists a household's chains, and gives the moves in order" {
  screen = press_on(App.new(8), "Vega", "c")
  expect screen.shows("Chains for Vega (1)") and rows(screen) == ["3 moves ● 32 ill-housed 0"]
  expect moves(screen) == ["Chen: Ash 6 → Cedar 5", "Ford: Ash 4 → Ash 6", "Vega: Elder 5 → Ash 4"]
}

test "no chain leads into a household's own old block, though it can move there by hand" {
  var state = App.new(8)
  screen = press_on(state, "Lund", "c")
  expect rows(screen) == ["2 moves ● 34 ill-housed 0"]
  expect moves(screen)[0] == "Chen: Ash 6 → Cedar 5"
  expect moves(screen)[1].starts_with("Lund: Elder") and moves(screen)[1].ends_with("→ Ash 6")
  move(edit state, "Lund", "Elder 1")
}

test "c asks for a household on a free home, and on spare ground" {
  var state = App.new(8)
  if each(true, false) { state.cursor = place(state, "Cedar 5") }
  expect press(edit state, "c").notice() == "Choose a household, and press c for a chain."
}

test "c says so when there's no chain" {
  expect press_on(gray_in_elder(), "Bell", "c").notice()
    == "No chain of up to 4 moves works for Bell."
}

test "of two chains that tie, one is offered" {
  screen = press_on(gray_in_elder(), "Vega", "c")
  expect rows(screen) == ["2 moves ● 32 ill-housed 0"]
  expect moves(screen) == ["Ford: Ash 4 → Cedar 6", "Vega: Elder 5 → Ash 4"]
}

test "Tab and Shift-Tab go through the chains, and wrap around" {
  state = after("b1nn")
  first = press_on(state, "Moss", each("c", "c\t\t", "c\t\x1b[Z"))
  expect first.shows("Chains for Moss (2)")
  expect rows(first) == ["1 move ● 36 ill-housed 1", "2 moves ● 34 ill-housed 0"]
  expect moves(first) == ["Moss: Gorse 2 → Holly 1"]
  expect first.style(46, 16).reverse and not first.style(46, 17).reverse

  second = press_on(state, "Moss", each("c\t", "c\x1b[Z"))
  expect moves(second) == ["Abdi: Birch 2 → Holly 2", "Moss: Gorse 2 → Birch 2"]
  expect second.style(46, 17).reverse and not second.style(46, 16).reverse
}

fn picked_out(state: App, screen: Screen) -> List<Text> {
  blocks.all_addresses()
    .filter(home => state.game.estate.home(home) is not none and screen.name_style(home).reverse)
    .map(home => words.address(state.game.estate, home))
}

test "the street picks out the homes in the selected chain" {
  state = after("b1nn")
  expect picked_out(state, press_on(state, "Moss", "c")) == ["Holly 1", "Gorse 2"]
  expect picked_out(state, press_on(state, "Moss", "c\t")) == ["Birch 2", "Holly 2", "Gorse 2"]
}

test "a long chain is offered alone if it beats every shorter one" {
  screen = press_on(only_tran_in_gorse(), "Tran", "c")
  expect rows(screen) == ["4 moves ● 37 ill-housed 0"]
  expect moves(screen) == [
    "Jung: Holly 5 → Holly 3",
    "Aziz: Holly 6 → Holly 5",
    "Pham: Holly 4 → Holly 6",
    "Tran: Gorse 3 → Holly 4",
  ]
}

test "a settled household has chains too, but none that takes it from its friends" {
  state = holly_with(["Moss", "Kerr"])
  screen = press_on(state, "Kerr", "c")
  expect rows(screen) == ["1 move ● 36 ill-housed 0"]
    and moves(screen) == ["Kerr: Holly 2 → Holly 3"]
  expect press_on(state, "Moss", "c").notice() == "No chain of up to 4 moves works for Moss."
}

test "other keys do nothing among the chains, and Escape leaves all as it was" {
  start = each(App.new(8), after("b1n"))
  key = each("b", "d", "n", "u", "f", "c", "?", "h", "j", "\x1b[C")
  expect press_on(start, "Vega", "c" + key) == press_on(start, "Vega", "c")

  var state = on(start, "Vega")
  expect press(edit state, "c{key}\x1b") == screens.of(on(start, "Vega"))
  expect state.game.estate == start.game.estate and state.past.size == start.past.size
  expect (press(edit state, "u").notice() == "There's nothing to undo.") == start.past.is_empty()
}

test "c does nothing while a move is being arranged, in a dialog, or on the closing map" {
  (before, keys) = each(("", "\r"), ("", "?"), ("", "b"), ("n", "q"), ("n".repeat(14), "n"))
  state = after(before)
  expect press_on(state, "Chen", keys + "c") == press_on(state, "Chen", keys)
}
