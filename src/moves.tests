// Arranging a move with Enter, as the player sees it. The examples play estate 8.
import ./app { App }
import ./estate { Id }
import ./estate_8 { address_of, on, screen_after }
import ./palette
import ./planner { Year, app_in }
import ./screens { press }

test "a free home lists its takers, and a move leaves the cursor on the home that it frees" {
  listed = screen_after("\t\t\r")
  expect listed.shows("Boyd: Elder 4 → Elder 1") and listed.shows("Takers for Elder 1 (30)")

  moved = screen_after("\t\t\r\r")
  expect moved.shows("Boyd moved to Elder 1, which frees Elder 4.")
  expect moved.shows("Elder 4, free") and moved.shows("Old neighbors next door 37/38")
}

test "Enter carries a chain on with somebody else" {
  screen = screen_after("\t\t\r\r\r\r")
  expect screen.shows("Chain of 2: Boyd ← ") and not screen.shows("Boyd ← Boyd")
}

test "a long chain isn't cut off before its open end" {
  screen = screen_after("\t\t" + "\r\r".repeat(22))
  expect screen.shows("Chain of 22: ") and screen.shows("← ?") and not screen.shows("…")
}

test "a household starts at its favorite home, and says so of another" {
  expect screen_after("lllk\r").shows("Yes, it's their favorite free home.")
  expect screen_after("lllk\r\t").shows("Yes, though they'd prefer Cedar 5.")
  expect screen_after("lllk\r\t\x1b[Z") == screen_after("lllk\r")
}

test "a refusal gives its reason and moves nobody" {
  screen = screen_after("\t\rl\r")
  expect screen.count("Zulu needs 2 bedrooms.") == 2 and screen.shows("╎free╎Gray╎")
  expect screen_after("\t\rh\r").shows("Ward can't climb the stairs.")
  expect screen_after("lk\r").shows("No free home suits Tran (6 people: 3 bedrooms).")
  expect screen_after("\r").shows("Nobody can live here now.")
}

test "Enter on a second household asks for a free home, and the choosing goes on" {
  var state = on(App.new(8), "Chen")
  screen = press(edit state, "\r" + "\x1b[D".repeat(4) + "\r")
  expect state.cursor == address_of(state, "Park")
  expect screen.notice() == "A move needs a household and a free home."
  expect screen.title(:side) == "Homes for Chen (2)"
  expect press(edit state, "\t\r").notice() == "Chen moved to Cedar 5, which frees Ash 6."
}

test "Escape puts the cursor back, and the next key clears a notice" {
  expect screen_after("\t\r\t\x1b") == screen_after("\t")
  expect screen_after("\rlh") == screen_after("")
}

test "a mover's friends and old neighbors stand out, and refused homes fade" (
  seed: u32,
  year: Year,
) {
  set_time_limit(120s)
  state = app_in(seed, year)
  street = state.game.estate
  id = street.ids()[Int(seed) % 34]
  mover = street.households[id]
  screen = screens.of(App { ..state, mode: :choosing_move(mover.address), cursor: mover.address })

  for other_id: Id, other in street.households {
    style = screen.name_style(other.address)
    expect style.underline == mover.friends.has(other_id)
    expect (style.background != :usual)
      == (mover.friends.has(other_id) or street.were_neighbors(id, other_id))
  }

  for home in street.empty_homes() {
    expect (screen.name_style(home) == palette.good) == street.choices(id).has(home)
  }
}
