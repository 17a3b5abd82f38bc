// Plays the example in README.md, a row of its table at a time. Change the two together.
import ./app { App }
import ./screens { press }

const up = "\x1b[A"
const down = "\x1b[B"
const right = "\x1b[C"
const left = "\x1b[D"

test "the example of play runs as shown" {
  var state = App { ..App.new(8), mode: :reading_help }
  for (keys, shown) in [
    ("\r", "There's spare ground. Press b to build on it."),
    ("b", "What shall we build?"),
    ("3", "Its 6 homes open in 2 years."),
    ("nn", "Holly opened"),
    (right + right + up, "Tran, at Gorse 3"),
    ("\r", "Tran: Gorse 3 → Holly 1"),
    ("\r", "Tran moved to Holly 1, which frees Gorse 3."),
    (down + "c", "Chains for Kerr (2)"),
    ("\r", "Kerr moved to Holly 2, which frees Gorse 1."),
    (right + "\r\r", "Moss moved to Holly 4, which frees Gorse 2."),
    (up + "\r\r", "Pham moved to Holly 3, which frees Gorse 4."),
    (up + "\r\r", "Aziz moved to Holly 5, which frees Gorse 6."),
    (left + "\r\r", "Jung moved to Holly 6. Gorse is empty. Press d for the wrecking ball."),
    ("d", "Gorse, coming down"),
    ("n", "Gorse is gone"),
  ] {
    expect press(edit state, keys).shows(shown)
  }

  expect screens.of(state).shows("Year 4 of 15    Old blocks 5    Old neighbors next door 37/38")
}
