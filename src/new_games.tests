// Starting another game from the closing map, and undoing that.
import ./app { App }
import ./by_hand { after }
import ./screens { press, quits }

test "undo after r or e brings back the closing map, and then the game before it" {
  (key, neighbors) = each(("e", "39/39"), ("r", "38/38"))
  var state = after("n".repeat(15))
  begun = press(edit state, key)
  expect begun.shows("Year 1 of 15") and begun.shows("next door {neighbors}")

  back = press(edit state, "u")
  expect back.shows("Estate 8: the closing map, in year 15")
  expect back.shows("23 of 34 households have a home that suits them")
  expect press(edit state, "\t").shows("Estate 8: as it was in year 1")
  expect press(edit state, "u").shows("Year 15 of 15")
}

test "undo goes back through several games" {
  var state = after("n".repeat(15) + "e" + "n".repeat(15) + "r")
  expect quits(state, each("q", "nuq")) and not quits(state, "nq")
  expect press(edit state, "u").shows("Estate 9: the closing map")
  expect press(edit state, "u".repeat(16)).shows("Estate 8: the closing map")
  expect press(edit state, "u".repeat(15)) == screens.of(App.new(8))
  expect press(edit state, "u").notice() == "There's nothing to undo."
}
