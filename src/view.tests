// The street, the cursor and the lines around them, on estate 8.
import ./estate_8 { gorse_emptied, press_on, screen_after }
import ./screens

test "the street fits the smallest screen, with the cursor on the spare ground" {
  screen = screen_after("")
  expect screen.shows("Year 1 of 15    Old blocks 6    Old neighbors next door 38/38")
  expect screen.shows("Ash       Birch      Cedar      Elder       Fir     ▸ spare ◂    Gorse")
}

test "the arrows and hjkl move the cursor, which wraps around and stays indoors" {
  expect screen_after(each("lk", "\x1b[C\x1b[A")).shows("Tran, at Gorse 3")
  expect screen_after("lll").shows("Ruiz, at Ash 1")
  expect screen_after("kkkkh").shows("Reid, at Fir 6")
}

test "a household's card gives its needs, its home and its friends" {
  screen = screen_after("llll")
  expect screen.shows("1 bedroom, no stairs") and screen.shows("Has 1 bedroom, step-free")
  expect screen.shows("Friends: Ford next door")
}

test "a small screen says what it needs" {
  expect screens.of(App.new(8), size: each((79, 24), (80, 23))).shows("80 by 24")
}

test "the machines move by themselves, and nothing else does" {
  (keys, is_moving) = each(("", false), ("b1", true), (gorse_emptied + "d", true))
  var state = App.new(8), session = screens.session_with(keys)
  before = screens.render(edit session, edit state)
  session.advance(layout.beat_time)
  later = screens.render(edit session, edit state)
  expect (later.lines() != before.lines()) == is_moving
}

test "the line of keys gives c, and then the keys for choosing a chain" {
  expect screen_after("").line_of_keys()
    == "enter move  c chain  tab free  b build  d wreck  n year  u undo  ? help  q quit"
  expect screen_after("lc").line_of_keys() == "enter make the moves  tab next chain  escape cancel"
}

test "the line below the cards says what to do next" {
  expect screen_after("").notice() == "There's spare ground. Press b to build on it."
  expect screen_after("b1").notice() == "Work is under way. Press n for next year."
  expect screen_after("b1n").notice()
    == "Empty an old block. Press Enter on a household, or on a free home."
}

test "the line below the cards says how to choose a move, a chain or a swap" {
  (key, advice) = each(
    ("\r", "Pick with Tab or arrows. ♥ is how near friends are, ● counts old neighbors."),
    ("c", "Each row gives the counts after that chain. ● is old neighbors next door."),
    ("s", "Pick who swaps with Chen, with Tab or arrows."),
  )
  expect press_on(App.new(8), "Chen", key).notice() == advice
}
