// Going back with u, in one game and through earlier ones. The examples begin on estate 8.
import random
import ./app { App }
import ./estate_8 { after, screen_after }
import ./game { is_same }
import ./screens { press, quits }

test "u takes back one action at a time, and the same future follows" {
  expect screen_after("b4nnuuu") == screen_after("")
  expect screen_after("b4nnun") == screen_after("b4nn")
  expect screen_after("ldu").shows("There's nothing to undo.")
}

test "undo after r or e brings back the closing map, and then the game before it" {
  (key, neighbors) = each(("e", "39/39"), ("r", "38/38"))
  var state = after("n".repeat(15))
  begun = press(edit state, key)
  expect begun.shows("Year 1 of 15") and begun.shows("next door {neighbors}")

  back = press(edit state, "u")
  expect back.shows("Estate 8: the closing map, in year 15")
  expect back.shows("23 of 34 households have a home that suits them")
  expect press(edit state, "\t").shows("Estate 8: as it was in year 1")
  expect press(edit state, "u").shows("Year 15 of 15")
}

test "the closing map doesn't stay flipped to the first year after an undo" {
  var state = after("n".repeat(15))
  expect press(edit state, "\t").shows("Estate 8: as it was in year 1")
  expect press(edit state, "un").shows("Estate 8: the closing map, in year 15")
  expect press(edit state, "\teu").shows("Estate 8: the closing map, in year 15")
}

test "nor does the next game's closing map open on the first year" {
  expect screen_after("n".repeat(15) + "\te" + "n".repeat(15)).shows("Estate 9: the closing map")
}

test "estate 0 comes after the last one, and undo goes back to that" {
  var state = App.new(4294967295)
  expect press(edit state, "n".repeat(15) + "e?").shows("Before the Wrecking Ball: estate 0 ")
  expect press(edit state, "\ru").shows("Estate 4294967295: the closing map, in year 15")
}

test "undo goes back through several games" {
  var state = after("n".repeat(15) + "e" + "n".repeat(15) + "r")
  expect quits(state, each("q", "nuq")) and not quits(state, "nq")
  expect press(edit state, "u").shows("Estate 9: the closing map")
  expect press(edit state, "u".repeat(16)).shows("Estate 8: the closing map")
  expect press(edit state, "u".repeat(15)) == screens.of(App.new(8))
  expect press(edit state, "u").notice() == "There's nothing to undo."
}

// Keys pressed at random seldom reach the end of a game, so most of these are for next year.
const playing_keys = "n".repeat(30) + "uuub1\t\r\r\x1b\x1b\x1blcsdfre?"
const closing_keys = "rreeuu\t\t\r\x1bnbdfcs?"

test "over several games, no key loses a step, and q asks just when this one is under way" (
  seed: u32,
) {
  set_time_limit(120s)
  var rng = random.new(seed), state = App.new(seed), is_under_way = false
  var earlier = List<(App, Bool)>()
  for _ in 0..120 {
    before = copy state
    keys = if state.game.is_over { closing_keys } else { playing_keys }
    key = keys.char_list()[rng.below(keys.size)]
    _ = press(edit state, "{key}")

    if key == 'u' and before.mode is :browsing {
      (expected, was_under_way) = earlier.pop() else (before, is_under_way)
      expect_same_game(state, expected)
      is_under_way = was_under_way
    } else if is_same(state.game, before.game) {
      expect_same_game(state, before)
    } else {
      earlier.push((before, is_under_way))
      is_under_way = not (before.game.is_over or state.game.is_over)
    }

    if state.mode is :browsing { expect quits(state, "q") == not is_under_way }
  }

  while earlier.pop() is some((expected, _)) {
    state.undo()
    expect_same_game(state, expected)
  }
}

fn expect_same_game(state: App, expected: App) {
  expect (state.seed, state.past.size) == (expected.seed, expected.past.size)
  expect is_same(state.game, expected.game)
}
