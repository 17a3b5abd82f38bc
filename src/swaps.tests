// Swapping homes with s, as the player sees it. The examples play estate 8.
import random
import ./app { App }
import ./blocks
import ./estate_8 { address_of, after, holly_with, move, on, place, press_on }
import ./estate { Estate, Household, Id }
import ./game { is_same }
import ./planner { Year, app_in }
import ./screens { press }
import ./words

const shift_tab = "\x1b[Z"

fn under_cursor(state: App) -> Text {
  words.name(state.game.estate, state.selected() else panic("the cursor is on no household"))
}

fn begun(start: App, name: Str) -> App {
  var state = on(start, name)
  _ = press(edit state, "s")
  expect state.mode is :choosing_swap(_)
  state
}

// Lists the households that the cursor goes to, a key at a time.
fn visits(take state: App, keys: [Str]) -> List<Text> {
  keys.map(key => {
    _ = press(edit state, key)
    under_cursor(state)
  })
}

test "s goes to the first partner, and Tab and Shift-Tab go through them and wrap around" {
  expect visits(on(App.new(8), "Vega"), ["s", "\t", "\t", "\t", "\t", "\t", shift_tab])
    == ["Ford", "Nash", "Bell", "Wong", "Tran", "Ford", "Tran"]
}

test "the arrows go anywhere, and Tab comes back to the first partner" {
  expect visits(on(App.new(8), "Vega"), ["s", each("k", "\x1b[A"), each("\t", shift_tab)])
    == ["Ford", "Chen", "Ford"]
}

test "the main card gives both moves" {
  expect press_on(App.new(8), "Vega", "s").card(:main)
    == ["Vega: Elder 5 → Ash 4", "Ford: Ash 4 → Elder 5", "Yes, they both agree."]
}

test "the line of keys gives those for choosing a swap" {
  expect press_on(App.new(8), "Vega", "s").line_of_keys()
    == "enter swap  tab next household  escape cancel"
}

test "the street picks out both households, and fades those who can't swap" {
  state = begun(App.new(8), "Vega")
  screen = screens.of(state)
  expect screen.name_style(address_of(state, each("Vega", "Ford"))).reverse
  faded = screen.name_style(place(state, "Cedar 5"))
  expect screen.name_style(address_of(state, "Moss")) == faded
  expect screen.name_style(address_of(state, "Tran")) != faded
}

test "s asks for a household on a free home, and on spare ground" {
  var state = App.new(8)
  if each(true, false) { state.cursor = place(state, "Cedar 5") }
  expect press(edit state, "s").notice() == "Choose a household, and press s to swap."
  expect state.mode is :browsing
}

test "s says so when there's no partner" {
  var state = on(after("nn"), "Abdi")
  expect press(edit state, "s").notice() == "Nobody can swap with Abdi."
  expect state.mode is :browsing and under_cursor(state) == "Abdi"
}

test "other keys do nothing while a swap is chosen, and Escape leaves all as it was" {
  start = each(App.new(8), after("b1n"))
  key = each("b", "d", "n", "u", "f", "c", "s", "?")
  expect press_on(start, "Vega", "s\t" + key) == press_on(start, "Vega", "s\t")

  var state = on(start, "Vega")
  expect press(edit state, "s\t{key}\x1b") == screens.of(on(start, "Vega"))
  expect state.game.estate == start.game.estate and state.past.size == start.past.size
  expect (press(edit state, "u").notice() == "There's nothing to undo.") == start.past.is_empty()
}

test "s does nothing while a move or a chain is chosen, in a dialog, or on the closing map" {
  (before, keys) =
    each(("", "\r"), ("", "c"), ("", "?"), ("", "b"), ("n", "q"), ("n".repeat(14), "n"))
  state = after(before)
  expect press_on(state, "Ford", keys + "s") == press_on(state, "Ford", keys)
}

test "Enter swaps them and leaves the cursor where it is, and one undo puts both back" {
  start = App.new(8)
  var state = on(start, "Vega")
  made = press(edit state, "s\r")
  expect made.notice() == "Vega and Ford swapped homes." and made.shows("next door 33/38")
  expect made.shows("Vega, at Ash 4") and address_of(state, "Ford") == place(state, "Elder 5")

  expect press(edit state, "u").shows("next door 38/38") and is_same(state.game, start.game)
  expect press(edit state, "u").notice() == "There's nothing to undo."
}

fn expect_refusal(start: App, first: Str, second: Str, reason: Str) {
  var state = on(begun(start, first), second)
  screen = press(edit state, "\r")
  expect screen.notice() == reason and screen.card(:main)[2] == reason
  expect is_same(state.game, start.game) and state.past.size == start.past.size
  expect state.mode is :choosing_swap(_) and under_cursor(state) == second
}

test "a refusal is on the card and in the notice, nobody moves, and the choosing goes on" {
  expect_refusal(App.new(8), "Vega", "Moss", "Vega needs 3 bedrooms.")
  expect_refusal(App.new(8), "Moss", "Vega", "Moss can't climb the stairs.")
  expect_refusal(App.new(8), "Aziz", "Moss", "Moss can't climb the stairs.")
}

test "Enter anywhere but on another household asks for two" {
  start = App.new(8)
  var state = begun(start, "Vega")
  state.cursor = each(place(start, "Cedar 5"), start.cursor, address_of(start, "Vega"))
  expect press(edit state, "\r").notice() == "A swap needs two households."
  expect state.mode is :choosing_swap(_)
    and is_same(state.game, start.game)
    and state.past.is_empty()
}

test "a swap can rehouse a family that has outgrown its home" {
  var state = on(after("nnn"), "Nash")
  expect screens.of(state).shows("Year 4 of 15") and screens.of(state).shows("Ill-housed 3")
  expect visits(copy state, ["s", "\t", shift_tab]) == ["Wong", "Wong", "Wong"]
  expect press(edit state, "s\r").shows("next door 33/38    Ill-housed 2")
  expect address_of(state, "Nash") == place(state, "Fir 1")
  expect address_of(state, "Wong") == place(state, "Birch 3")
}

test "a swap is in no chain, on the cards or the closing map" {
  var state = App.new(8)
  move(edit state, "Gray", "Elder 1")
  state = on(state, "Vega")
  made = press(edit state, "s\r")
  expect made.notice() == "Vega and Ford swapped homes." and made.shows("next door 32/38")

  state.cursor = place(state, "Cedar 6")
  expect screens.of(state).shows("Chain of 1: Gray ← ?")
  expect press(edit state, "n".repeat(15)).shows("1 move in 1 chain. The longest had 1.")
}

test "two settled households can swap, if neither ends up farther from its friends" {
  var state = after("b1n")
  for (name, home) in [("Jung", "Holly 5"), ("Aziz", "Holly 6"), ("Pham", "Holly 3")] {
    move(edit state, name, home)
  }

  expect screens.of(state).shows("next door 34/38")
  state = on(begun(state, "Jung"), "Aziz")
  made = press(edit state, "\r")
  expect made.notice() == "Jung and Aziz swapped homes." and made.shows("next door 35/38")
}

test "a settled household won't swap into an old block, or away from its friends" {
  var state = holly_with(["Moss", "Kerr"])
  move(edit state, "Pham", "Holly 3")
  move(edit state, "Jung", "Holly 6")
  expect_refusal(state, "Ford", "Kerr", "Kerr won't go back to an old block.")
  expect_refusal(state, "Jung", "Kerr", "Kerr won't move away from friends.")
}

// The rest is a slow model. It exchanges the two addresses first, and judges what has come of it.
fn exchanged(street: Estate, first: Id, second: Id) -> List<Household> {
  var households = copy street.households
  households[Int(first)].address = street.households[second].address
  households[Int(second)].address = street.households[first].address
  households
}

fn nearness(households: [Household], id: Id) -> Int {
  household = households[Int(id)]
  household.friends.sum(
    friend => blocks.nearness(household.address, households[Int(friend)].address).points
  )
}

fn complaint(street: Estate, swapped: [Household], id: Id) -> Text? {
  family = street.households[id].family
  home = street.home(swapped[Int(id)].address) else panic("somebody lived there")
  if family.people > 2 * home.bedrooms {
    return "{family.name} needs {(family.people + 1) / 2} bedrooms."
  }

  if family.needs_step_free and not home.is_step_free {
    return "{family.name} can't climb the stairs."
  }

  if street.home_of(id).is_old or street.hardship(id) is not none { return none }
  if home.is_old { return "{family.name} won't go back to an old block." }
  if nearness(swapped, id) >= nearness(street.households, id) { return none }
  "{family.name} won't move away from friends."
}

test "Enter does what the card and the model say, and Tab offers just those that it swaps with" (
  seed: u32,
  year: Year,
) {
  set_time_limit(120s)
  var rng = random.new(seed)
  start = app_in(seed, year)
  street = start.game.estate
  first = rng.choice(street.ids()) else panic("somebody lives here")
  name = words.name(street, first)

  var partners = List<Household>()
  for second in street.ids().filter(id => id != first) {
    other = street.households[second]
    swapped = exchanged(street, first, second)
    reason = complaint(street, swapped, first) else complaint(street, swapped, second)
    var state = App { ..start, mode: :choosing_swap(first), cursor: other.address }
    here = words.address(street, street.households[first].address)
    there = words.address(street, other.address)
    expect screens.of(state).card(:main) == [
      "{name}: {here} → {there}",
      "{other.family.name}: {there} → {here}",
      reason else "Yes, they both agree.",
    ]

    notice = press(edit state, "\r").notice()
    expect notice == (reason else "{name} and {other.family.name} swapped homes.")
    expect state.cursor == other.address and state.game.made_chains == start.game.made_chains
    if reason is none {
      partners.push(other)
      expect state.game.estate.households == swapped
      state.undo()
    }

    expect is_same(state.game, start.game) and state.past.is_empty()
  }

  names = partners
    .sorted_by(partner => (partner.address.plot, partner.address.door()))
    .map(partner => partner.family.name)
  if names.is_empty() {
    expect press_on(start, name, "s").notice() == "Nobody can swap with {name}."
  } else {
    expect visits(on(start, name), ["s"] + List.filled(names.size, "\t")) == names + [names[0]]
  }
}
