// Finding a chain with c, as the player sees it. Most examples play estate 8.
import random
import ./app { App }
import ./blocks
import ./estate_8 { address_of, after, ash_emptied_by_hand, holly_with, move, on, place, press_on }
import ./game { is_same }
import ./palette
import ./planner { Year, app_in }
import ./samples { id_of }
import ./screens { Screen, press }
import ./words

// This leaves both free homes in Cedar.
fn gray_in_elder() -> App {
  var state = App.new(8)
  move(edit state, "Gray", "Elder 1")
  state
}

fn only_tran_in_gorse() -> App {
  var state = holly_with(["Moss", "Kerr"])
  for index, name in ["Pham", "Jung", "Aziz"] { move(edit state, name, "Holly {index + 4}") }
  state
}

test "c lists a household's chains, and gives the moves in order" {
  screen = press_on(App.new(8), "Vega", "c")
  expect screen.shows("Chains for Vega (1)")
    and screen.card(:side) == ["3 moves  ● 32  ill-housed 0"]
  expect screen.card(:main)
    == ["Chen: Ash 6 → Cedar 5", "Ford: Ash 4 → Ash 6", "Vega: Elder 5 → Ash 4 (soon +1)"]
}

test "no chain leads into a household's own old block, though it can move there by hand" {
  var state = App.new(8)
  screen = press_on(state, "Lund", "c")
  expect screen.card(:side) == ["2 moves  ● 34  ill-housed 0"]
  expect screen.card(:main)[0] == "Chen: Ash 6 → Cedar 5"
  expect screen.card(:main)[1].starts_with("Lund: Elder")
    and screen.card(:main)[1].ends_with("→ Ash 6")
  move(edit state, "Lund", "Elder 1")
}

test "c asks for a household on a free home, and on spare ground" {
  var state = App.new(8)
  if each(true, false) { state.cursor = place(state, "Cedar 5") }
  expect press(edit state, "c").notice() == "Choose a household, and press c for a chain."
}

test "c says so when there's no chain" {
  expect press_on(gray_in_elder(), "Bell", "c").notice()
    == "No chain of up to 4 moves works for Bell."
}

test "when no free home suits a household, Enter suggests c only if it has a chain" {
  expect press_on(App.new(8), "Vega", "\r").notice()
    == "No free home suits Vega (5 people: 3 bedrooms). Press c for a chain."
  expect press_on(gray_in_elder(), "Bell", "\r").notice()
    == "No free home suits Bell (5 people: 3 bedrooms)."
}

test "of two chains that tie, one is offered" {
  screen = press_on(gray_in_elder(), "Vega", "c")
  expect screen.card(:side) == ["2 moves  ● 32  ill-housed 0"]
  expect screen.card(:main) == ["Ford: Ash 4 → Cedar 6", "Vega: Elder 5 → Ash 4 (soon +1)"]
}

test "Tab and Shift-Tab go through the chains, and wrap around" {
  state = after("b1nn")
  first = press_on(state, "Moss", each("c", "c\t\t", "c\t\x1b[Z"))
  expect first.shows("Chains for Moss (2)")
  expect first.card(:side) == ["1 move   ● 36  ill-housed 1", "2 moves  ● 34  ill-housed 0"]
  expect first.card(:main) == ["Moss: Gorse 2 → Holly 1"]
  expect first.line_style(:side, 0).reverse and not first.line_style(:side, 1).reverse

  second = press_on(state, "Moss", each("c\t", "c\x1b[Z"))
  expect second.card(:main) == ["Abdi: Birch 2 → Holly 2", "Moss: Gorse 2 → Birch 2"]
  expect second.line_style(:side, 1).reverse and not second.line_style(:side, 0).reverse
}

fn picked_out(state: App, screen: Screen) -> List<Text> {
  blocks.all_addresses()
    .filter(home => state.game.estate.home(home) is not none and screen.name_style(home).reverse)
    .map(home => words.address(state.game.estate, home))
}

test "the street picks out the homes in the selected chain" {
  state = after("b1nn")
  expect picked_out(state, press_on(state, "Moss", "c")) == ["Holly 1", "Gorse 2"]
  expect picked_out(state, press_on(state, "Moss", "c\t")) == ["Birch 2", "Holly 2", "Gorse 2"]
}

test "a long chain is offered alone if it beats every shorter one" {
  screen = press_on(only_tran_in_gorse(), "Tran", "c")
  expect screen.card(:side) == ["4 moves  ● 37  ill-housed 0"]
  expect screen.card(:main) == [
    "Jung: Holly 5 → Holly 3",
    "Aziz: Holly 6 → Holly 5",
    "Pham: Holly 4 → Holly 6",
    "Tran: Gorse 3 → Holly 4",
  ]
}

test "a settled household has chains too, but none that takes it from its friends" {
  state = holly_with(["Moss", "Kerr"])
  screen = press_on(state, "Kerr", "c")
  expect screen.card(:side) == ["1 move   ● 36  ill-housed 0"]
    and screen.card(:main) == ["Kerr: Holly 2 → Holly 3"]
  expect press_on(state, "Moss", "c").notice() == "No chain of up to 4 moves works for Moss."
}

test "other keys do nothing among the chains, and Escape leaves all as it was" {
  start = each(App.new(8), after("b1n"))
  key = each("b", "d", "n", "u", "f", "c", "?", "h", "j", "\x1b[C")
  expect press_on(start, "Vega", "c" + key) == press_on(start, "Vega", "c")

  var state = on(start, "Vega")
  expect press(edit state, "c{key}\x1b") == screens.of(on(start, "Vega"))
  expect state.game.estate == start.game.estate and state.past.size == start.past.size
  expect (press(edit state, "u").notice() == "There's nothing to undo.") == start.past.is_empty()
}

test "c does nothing while a move is being arranged, in a dialog, or on the closing map" {
  (before, keys) = each(("", "\r"), ("", "?"), ("", "b"), ("n", "q"), ("n".repeat(14), "n"))
  state = after(before)
  expect press_on(state, "Chen", keys + "c") == press_on(state, "Chen", keys)
}

test "Enter makes a whole chain, and one undo takes it all back" {
  var state = on(App.new(8), "Vega")
  made = press(edit state, "c\r")
  expect made.shows("next door 32/38")
    and made.notice() == "Vega moved to Ash 4, which frees Elder 5."
  expect made.shows("Elder 5, free") and made.shows("Chain of 3: Chen ← Ford ← Vega ← ?")

  undone = press(edit state, "u")
  expect undone.shows("next door 38/38") and undone == screens.of(on(App.new(8), "Vega"))
  expect press(edit state, "u").notice() == "There's nothing to undo."
}

test "a chain lengthens an earlier one, on the cards and the closing map, until it's undone" {
  var state = on(gray_in_elder(), "Vega")
  made = press(edit state, "c\r")
  expect made.shows("Elder 5, free") and made.shows("Chain of 3: Gray ← Ford ← Vega ← ?")
  expect press_on(state, "Vega", "n".repeat(15)).shows("3 moves in 1 chain. The longest had 3.")

  _ = press(edit state, "u")
  expect address_of(state, "Gray") == place(state, "Elder 1")
  state.cursor = place(state, "Cedar 6")
  expect screens.of(state).shows("Chain of 1: Gray ← ?")
}

test "Enter makes the chain that's selected" {
  made = press_on(after("b1nn"), "Moss", "c\t\t\x1b[Z\r")
  expect made.shows("next door 34/38    Ill-housed 0")
  expect made.notice() == "Moss moved to Birch 2, which frees Gorse 2."
}

test "a chain that empties an old block calls for the wrecking ball" {
  var state = on(only_tran_in_gorse(), "Tran")
  expect screens.of(state).shows("next door 34/38")
  expect press(edit state, "c\r").notice()
    == "Tran moved to Holly 4. Gorse is empty. Press d for the wrecking ball."
  expect press(edit state, "d").shows("Gorse, coming down")
}

test "no chain refills an old block that has just been emptied" {
  var state = after("b4nn")
  for (name, home) in [
    ("Ruiz", "Elder 1"),
    ("Ford", "Holly 2"),
    ("Park", "Holly 3"),
    ("Toth", "Holly 4"),
    ("Chen", "Holly 1"),
    ("Webb", "Holly 5"),
  ] {
    state = on(state, name)
    _ = press(edit state, "c\r")
    expect address_of(state, name) == place(state, home)
  }

  state = on(state, "Bell")
  screen = press(edit state, "c")
  expect screen.card(:side) == ["3 moves  ● 32  ill-housed 1", "4 moves  ● 26  ill-housed 0"]
  expect screen.card(:main)
    == ["Ford: Holly 2 → Holly 6", "Chen: Holly 1 → Holly 2", "Bell: Cedar 3 → Holly 1"]

  _ = press(edit state, "\r")
  state.cursor = place(state, "Ash 1")
  expect press(edit state, "d").shows("Ash, coming down")
}

test "there's no chain if only an empty old block has room, until somebody moves in by hand" {
  var state = ash_emptied_by_hand()
  expect press_on(state, "Bell", "c").notice() == "No chain of up to 4 moves works for Bell."

  move(edit state, "Bell", "Ash 4")
  screen = press_on(state, "Shah", "c")
  expect screen.card(:side) == ["1 move   ● 31  ill-housed 0"]
    and screen.card(:main) == ["Shah: Cedar 4 → Ash 6"]
}

test "a chain warns of a home that won't suit next year, and Enter still makes it" {
  state = after("b1n")
  screen = press_on(state, "Abdi", "c")
  expect screen.card(:side) == ["1 move   ● 36  ill-housed 0"]
  expect screen.card(:main) == ["Abdi: Birch 2 → Cedar 5 (soon +1▼)", "Won't suit next year: Abdi"]
  expect screen.line_style(:main, 1) == palette.trouble
  expect press_on(state, "Abdi", "c\r").notice() == "Abdi moved to Cedar 5, which frees Birch 2."
}

test "the warning is about the chain that's selected" {
  state = after("n".repeat(7))
  expect press_on(state, "Shah", "c").card(:main) == ["Shah: Cedar 4 → Elder 1 (soon +1▼)"]
  expect press_on(state, "Shah", "c\t").card(:main) == [
    "Boyd: Elder 4 → Elder 1",
    "Shah: Cedar 4 → Elder 4 (soon +1▼)",
    "Won't suit next year: Shah",
  ]
}

fn is_ill_housed(state: App, name: Str) -> Bool {
  state.game.estate.hardship(id_of(state.game.estate, name)) is not none
}

test "four moves and a warning of three movers fit the card" {
  var state = App.new(1)
  _ = press(edit state, "nnnn")
  state = on(state, "Jung")
  expect press(edit state, "c\t").card(:main) == [
    "Ivey: Elder 6 → Gorse 2",
    "Boyd: Elder 5 → Elder 6 (soon ▼)",
    "Hall: Elder 4 → Elder 5 (soon +1)",
    "Jung: Ash 1 → Elder 4 (soon +1▼)",
    "Won't suit next year: Boyd, Hall, Jung",
  ]

  _ = press(edit state, "\rn")
  expect ["Boyd", "Hall", "Jung"].all(name => is_ill_housed(state, name))
  expect not is_ill_housed(state, "Ivey")
}

test "a chain keeps its row's promise, and does just what its card's moves do by hand" (
  seed: u32,
  year: Year,
) {
  set_time_limit(120s)
  var rng = random.new(seed)
  played = app_in(seed, year)
  for resident in rng.sample(played.game.estate.households, 3) {
    start = on(played, resident.family.name)
    listed = press_on(start, resident.family.name, "c")
    if listed.notice().starts_with("No chain") { continue }

    for row, promise in listed.card(:side) {
      var state = copy start, manual = copy start
      offered = press(edit state, "c" + "\t".repeat(row))
      var last_notice = ""
      steps = offered.card(:main).filter(line => not line.starts_with("Won't suit next year: "))
      for line in steps {
        (proposal, _) = line.cut_text(" (soon ")
        (name, some(homes)) = proposal.cut_text(": ") else panic("{line} has no mover")
        (from, some(to)) = homes.cut_text(" → ") else panic("{line} has no new home")
        expect address_of(manual, name) == place(manual, from)
        last_notice = estate_8.try_move(edit manual, name, to)
        expect address_of(manual, name) == place(manual, to)
      }

      made = press(edit state, "\r")
      [_, _, _, neighbors, _, ill_housed] = screens.numbers(made.row(0)) else panic("no header")
      expect screens.numbers(promise) == [steps.size, neighbors, ill_housed]
      expect is_same(state.game, manual.game)
      expect state.cursor == manual.cursor and made.notice() == last_notice

      _ = press(edit state, "u")
      expect is_same(state.game, start.game)
        and state.cursor == start.cursor
        and state.past.is_empty()
    }
  }
}

test "a chain marks each forecast, and warns of just the movers who are ill-housed a year on" (
  seed: u32,
  year: Year,
) {
  set_time_limit(120s)
  var rng = random.new(seed)
  played = app_in(seed, year)
  street = played.game.estate
  changing = street.ids().filter(id => street.households[id].family.outlook is not none)
  for chosen in changing + rng.sample(street.ids(), 1) {
    var listed = on(played, words.name(street, chosen))
    listed.begin_chain()
    :choosing_chain(offered, _) = listed.mode else continue
    for row, offer in offered {
      var state = copy listed
      card = press(edit state, "\t".repeat(row)).card(:main)
      _ = press(edit state, "\rn")

      var expected = offer.moves.map(step => {
        line = words.proposal(street, step.mover, step.to)
        change = street.households[step.mover].family.outlook else return line
        "{line} (soon {change.mark})"
      })

      names = offer.moves.map(step => words.name(street, step.mover))
      ill_housed = names.filter(name => is_ill_housed(state, name))
      if not ill_housed.is_empty() {
        expected.push("Won't suit next year: {ill_housed.join(", ")}")
      }

      expect card == expected
    }
  }
}
