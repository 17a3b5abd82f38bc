// The help, as the player sees it. The examples play estate 8.
import ./app { App }
import ./blocks
import ./estate_8 { screen_after }
import ./planner { Year, app_in }
import ./screens { Screen }

test "the help fits the smallest screen, and so does the line of keys" {
  screen = screen_after("?")
  expect screen.shows("Before the Wrecking Ball: estate 8") and screen.shows("Press Enter to play")
  expect screen_after("?\r") == screen_after("") and screen_after("").shows("? help  q quit")
}

// Reads the screen as one line, without the box's sides, so it doesn't matter where the help wraps.
fn help_words() -> Text {
  screen_after("?").lines().join(" ").replace("│", " ").words().list().join(" ")
}

test "the help gives the rule for the settled, every mark and every key, with nothing cut off" {
  phrases = [
    "Replace six worn blocks in 15 years",
    "Once settled in a new home that suits them, they won't go back to an old block or move away from friends.",
    "keep 70% of old neighbors next door and house 90% well.",
    "▮ a bedroom in use ▯ a spare one ! one too few ↕ a lift",
    "▼ needs a lift or the ground floor ✗ needs that, and lacks it",
    "Next door, or just above or below: ● old neighbors ♥ friends too ♡ friends who weren't neighbors",
    "arrows look around (or hjkl) b build u undo",
    "tab go to a free home d demolish f finish early",
    "enter arrange a move n next year q quit",
    "c find a chain of moves for a household",
    "s swap a household's home with another's",
    "Press Enter to play, and ? to see this again. ╰───",
  ]

  for phrase in phrases { expect help_words().contains(phrase) }
  expect not screen_after("?").shows("…")
}

test "the help explains every mark on a block that's standing" (seed: u32, year: Year) {
  set_time_limit(120s)
  state = app_in(seed, year)
  screen = screens.of(state)
  help = help_words()
  for home in blocks.all_addresses().filter(home => state.game.estate.home(home) is not none) {
    (column, row) = screens.door(home)

    // This takes in the apartment, its ceiling and the wall on its right.
    for char in List.filled_by(3, line => screen.at(column, row - 1 + line, 5)).join("").chars {
      is_name_or_wall = char is ' ' | 'a'..='z' | 'A'..='Z' | '─'..='╿'
      if not is_name_or_wall { expect help.contains(" {char} ") }
    }
  }
}

// Returns whatever is on the screen outside the help's frame, without the spaces.
fn around_help(screen: Screen) -> Text {
  rows = screen.lines()
  top = rows.find_where(row => row.contains("╭ Before the")) else panic("the help isn't shown")
  left = rows[top].cut_text("╭ Before the").0.char_count()
  var outside = ""
  for row, line in rows {
    for column, char in line.char_list() {
      is_inside = top <= row < top + 23 and left <= column < left + 74
      if not is_inside and char != ' ' { outside.push_char(char) }
    }
  }

  outside
}

test "nothing shows around the help, at the start or later, and Enter brings the game back" {
  size = each((80, 24), (100, 30))
  first = App { ..App.new(8), mode: :reading_help }
  expect around_help(screens.of(first, "", size)) == ""
  expect screens.of(first, "\r", size) == screens.of(App.new(8), "", size)
  expect around_help(screens.of(App.new(8), "n?", size)) == ""
  expect screens.of(App.new(8), "n?\r", size) == screens.of(App.new(8), "n", size)
}

type Columns = Int where 80 <= it <= 300
type Rows = Int where 24 <= it <= 100

test "in any game and at any size, the help stands alone and closes on the game as it was" (
  seed: u32,
  year: Year,
  columns: Columns,
  rows: Rows,
) {
  set_time_limit(120s)
  state = app_in(seed, year)
  size: (Int, Int) = (columns, rows)
  expect around_help(screens.of(state, "?", size)) == ""
  for key in ["\r", "\x1b", "?"] {
    expect screens.of(state, "?" + key, size) == screens.of(state, "", size)
  }
}
