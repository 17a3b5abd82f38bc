// A Session runs the view with no terminal. These tests play estate 8.
import ./by_hand { after, screen_after }
import ./planner { Year, app_in }
import ./screens { Screen, quits }

test "the street fits the smallest screen, with the cursor on the spare ground" {
  screen = screen_after("")
  expect screen.shows("Year 1 of 15    Old blocks 6    Old neighbors next door 38/38")
  expect screen.shows("Ash       Birch      Cedar      Elder       Fir     ▸ spare ◂    Gorse")
}

test "the arrows and hjkl move the cursor, which wraps around and stays indoors" {
  expect screen_after(each("lk", "\x1b[C\x1b[A")).shows("Tran, at Gorse 3")
  expect screen_after("lll").shows("Ruiz, at Ash 1")
  expect screen_after("kkkkh").shows("Reid, at Fir 6")
}

test "a household's card gives its needs, its home and its friends" {
  screen = screen_after("llll")
  expect screen.shows("1 bedroom, no stairs") and screen.shows("Has 1 bedroom, step-free")
  expect screen.shows("Friends: Ford next door")
}

test "a small screen says what it needs" {
  expect screens.of(App.new(8), size: each((79, 24), (80, 23))).shows("80 by 24")
}

test "a free home lists its takers, and a move leaves the cursor on the home that it frees" {
  offered = screen_after("\t\t\r")
  expect offered.shows("Boyd: Elder 4 → Elder 1") and offered.shows("Takers for Elder 1 (30)")

  moved = screen_after("\t\t\r\r")
  expect moved.shows("Boyd moved to Elder 1, which frees Elder 4.")
  expect moved.shows("Elder 4, free") and moved.shows("Old neighbors next door 37/38")
}

test "Enter carries a chain on with somebody else" {
  screen = screen_after("\t\t\r\r\r\r")
  expect screen.shows("Chain of 2: Boyd ← ") and not screen.shows("Boyd ← Boyd")
}

test "a long chain isn't cut off before its open end" {
  screen = screen_after("\t\t" + "\r\r".repeat(22))
  expect screen.shows("Chain of 22: ") and screen.shows("← ?") and not screen.shows("…")
}

test "a household starts at its favorite home, and says so of another" {
  expect screen_after("lllk\r").shows("Yes, it's their favorite free home.")
  expect screen_after("lllk\r\t").shows("Yes, though they'd prefer Cedar 5.")
  expect screen_after("lllk\r\t\x1b[Z") == screen_after("lllk\r")
}

test "a refusal gives its reason and moves nobody" {
  screen = screen_after("\t\rl\r")
  expect screen.count("Zulu needs 2 bedrooms.") == 2 and screen.shows("╎free╎Gray╎")
  expect screen_after("\t\rh\r").shows("Ward can't climb the stairs.")
  expect screen_after("lk\r").shows("No free home suits Tran (6 people: 3 bedrooms).")
  expect screen_after("\r").shows("Nobody can live here now.")
}

test "Escape puts the cursor back, and the next key clears a notice" {
  expect screen_after("\t\r\t\x1b") == screen_after("\t")
  expect screen_after("\rlh") == screen_after("")
}

// These keys build a lift house, and move all of Gorse into it.
const gorse_emptied = "b3nnllk\r\rj\r\rl\r\rk\r\rk\r\rh\r\r"

test "b offers the designs from anywhere, beside what each old block needs" {
  screen = screen_after("hhhb")
  expect screen.shows("1 Walk-up        2 Family house   3 Lift house     4 Tower")
  expect screen.shows("Gorse  ▮▮▮   ▮▮    ▮▮    ▮▮    ▮▼    ▮ ")
  expect screen_after("hhhb\x1b") == screen_after("")
  expect screen_after("b1b").shows("No ground is spare.")
}

test "the designs are shown as they are, and each key builds its own" {
  offer = screen_after("b")
  expect offer.shows("┃▯  ┃▯▯ ┃        ┃▯▯▯┃▯▯▯┃        ┃▯▯▯↕▯▯ ┃        ┃▯▯▯↕▯▯ ┃")
  expect offer.shows("6 homes          4 homes          6 homes          8 homes")
  expect offer.shows("stairs           stairs           lift             lift")
  expect offer.shows("1 year           1 year           2 years          2 years")

  (key, opening, lift) = each(
    ("1", "6 homes open in 1 year.", "no lift."),
    ("2", "4 homes open in 1 year.", "no lift."),
    ("3", "6 homes open in 2 years.", "a lift."),
    ("4", "8 homes open in 2 years.", "a lift."),
  )
  expect screen_after("b" + key).shows(opening) and screen_after("b" + key).shows(lift)
}

test "a block opens as the years pass, and the news tells how families have changed" {
  expect screen_after("b4").shows("Its 8 homes open in 2 years.")
  expect screen_after("b2").shows("Bedrooms from the ground up: 3+3, 3+3.")
  screen = screen_after("b4nn")
  expect screen.shows("Holly opened") and screen.shows("Holly 1, free")
  expect screen.shows("Abdi: a parent moved in") and screen.shows("Ill-housed 1")
  expect screen.shows("Soon: Webb +1 Nash +1▼ Boyd +1")
}

test "the wrecking ball waits until a block is empty" {
  expect screen_after("ld").shows("The wrecking ball waits: 6 households still live here.")
  expect screen_after("d").shows("There's no block standing here to demolish.")
  expect screen_after(gorse_emptied).shows("Gorse is empty.")
  expect screen_after(gorse_emptied + "d").shows("Gorse, coming down")
  expect screen_after(gorse_emptied + "dn").shows("Old blocks 5")
}

test "a block isn't called empty while its last household is there" {
  one_left = gorse_emptied.trim_suffix("h\r\r")
  expect screen_after(one_left + "d").shows("1 household still lives here.")
  expect not screen_after(one_left + each("", "k")).shows("is empty")
}

test "an empty new block can be demolished too" {
  expect screen_after("b1nd").shows("Holly, coming down")
  expect screen_after("b1ndn").shows("▸ spare ◂") and screen_after("b1ndn").shows("Old blocks 6")
}

test "u takes back one action at a time, and the same future follows" {
  expect screen_after("b4nnuuu") == screen_after("")
  expect screen_after("b4nnun") == screen_after("b4nn")
  expect screen_after("ldu").shows("There's nothing to undo.")
}

test "when the funding runs out, the closing map gives the count" {
  expect screen_after("n".repeat(14)).shows("This is the last year.")
  screen = screen_after(gorse_emptied + "d" + "n".repeat(13))
  expect screen.shows("Estate 8: the closing map, in year 15")
  expect screen.shows("☆☆☆ The funding ran out") and screen.shows("1 of 6 old blocks are gone")
  expect screen.shows("6 moves in 6 chains.")
}

test "the count on the closing map is the number of ties that it draws" {
  lines = screens.of(planner.winning_app(8), "f").lines()
  map = lines[1..=picture.min_rows].join("")
  expect lines[16].contains(
    " {map.count("●") + map.count("♥")} of 38 pairs of old neighbors still live next door"
  )
  expect lines[19].contains("6 of 6 old blocks are gone")
}

test "f finishes only once the old blocks are gone" {
  expect screen_after("f").shows("The work isn't finished")

  state = planner.winning_app(8)
  expect screens.of(state).shows("press f to finish")
  expect screens.of(state, "f").shows("the closing map, in year {state.game.year}")
}

test "from the closing map you can look back, undo, retry or go on" {
  ended = gorse_emptied + "d" + "n".repeat(13)
  expect not screen_after(ended).shows("Gorse") and screen_after(ended + "\t").shows("Gorse")
  expect screen_after(ended + "u").shows("Year 15 of 15")
  expect screen_after(ended + "r") == screen_after("")
  expect screen_after(ended + "e") == screens.of(App.new(9))
  expect screen_after(ended + "nbd\r") == screen_after(ended)
}

test "the machines move by themselves, and nothing else does" {
  (keys, is_moving) = each(("", false), ("b1", true), (gorse_emptied + "d", true))
  var state = App.new(8), session = screens.session_with(keys)
  before = screens.render(edit session, edit state)
  session.advance(beat_time)
  later = screens.render(edit session, edit state)
  expect (later.lines() != before.lines()) == is_moving
}

test "the help fits the smallest screen, and so does the line of keys" {
  screen = screen_after("?")
  expect screen.shows("Before the Wrecking Ball: estate 8") and screen.shows("Press Enter to play")
  expect screen_after("?\r") == screen_after("") and screen_after("").shows("? help  q quit")
}

test "the line of keys gives c, and then the keys for choosing a chain" {
  expect screen_after("").line_of_keys()
    == "enter move  c chain  tab free  b build  d wreck  n year  u undo  ? help  q quit"
  expect screen_after("lc").line_of_keys() == "enter make the moves  tab next chain  escape cancel"
}

// Reads the columns that the help's box covers as one line, so it doesn't matter where they wrap.
fn help_words() -> Text {
  screen = screens.of(App { ..App.new(8), mode: :reading_help })
  rows = List.filled_by(screen.rows.size, row => screen.at(4, row, 72))
  rows.join(" ").words().list().join(" ")
}

test "the help gives the rule for the settled, every mark and every key, with nothing cut off" {
  phrases = [
    "Replace six worn blocks in 15 years",
    "Once settled in a new home that suits them, they won't go back to an old block or move away from friends.",
    "keep 70% of old neighbors next door and house 90% well.",
    "▮ a bedroom in use ▯ a spare one ! one too few ↕ a lift",
    "▼ needs a lift or the ground floor ✗ needs that, and lacks it",
    "Next door, or just above or below: ● old neighbors ♥ friends too ♡ friends who weren't neighbors",
    "arrows look around (or hjkl) b build u undo",
    "tab go to a free home d demolish f finish early",
    "enter arrange a move n next year q quit",
    "c find a chain of moves for a household",
    "s swap a household's home with another's",
    "Press Enter to play, and ? to see this again. ───",
  ]

  for phrase in phrases { expect help_words().contains(phrase) }
  expect not screen_after("?").shows("…")
}

// Returns whatever is on the screen outside the help's frame, without the spaces.
fn around_help(screen: Screen) -> Text {
  rows = screen.lines()
  top = rows.find_where(row => row.contains("╭ Before the")) else panic("the help isn't shown")
  left = rows[top].cut_text("╭ Before the").0.char_count()
  var outside = ""
  for row, line in rows {
    for column, char in line.char_list() {
      is_inside = top <= row < top + 23 and left <= column < left + 74
      if not is_inside and char != ' ' { outside.push_char(char) }
    }
  }

  outside
}

test "nothing shows around the help, at the start or later, and Enter brings the game back" {
  size = each((80, 24), (100, 30))
  first = App { ..App.new(8), mode: :reading_help }
  expect around_help(screens.of(first, "", size)) == ""
  expect screens.of(first, "\r", size) == screens.of(App.new(8), "", size)
  expect around_help(screens.of(App.new(8), "n?", size)) == ""
  expect screens.of(App.new(8), "n?\r", size) == screens.of(App.new(8), "n", size)
}

test "q asks first, if there's a game to lose" {
  expect quits(App.new(8), each("q", "?q", "\t\rq", "lcq", "lsq", "b1qy", "b1lcqy", "b1lsqy"))
  expect not quits(App.new(8), each("b1q", "b1qny", "b1lcq", "b1lsq"))
  expect screen_after("b1ls").shows("The swap") and screen_after("b1lsqn") == screen_after("b1l")
  expect screen_after("b1qn") == screen_after("b1")
}

test "q asks first in a window that has become too small, too" {
  var state = App.new(8), session = screens.session_with("b1")
  _ = screens.render(edit session, edit state)
  session.resize(each((79, 24), (80, 23), (30, 6)))
  session.send_keys("q")
  asked = screens.render(edit session, edit state)
  expect not session.has_quit() and asked.shows("y quit  n keep playing")

  answer = each("y", "n")
  session.send_keys(answer)
  _ = screens.render(edit session, edit state)
  expect session.has_quit() == (answer == "y")
}

test "q quits a small window at once, before a game has begun or after it has ended" {
  expect quits(after(each("", "n".repeat(15))), "q", (79, 24))
}

test "the help explains every mark on a block that's standing" (seed: u32, year: Year) {
  set_time_limit(120s)
  state = app_in(seed, year)
  screen = screens.of(state)
  help = help_words()
  for home in blocks.all_addresses().filter(home => state.game.estate.home(home) is not none) {
    (column, row) = screens.door(home)

    // This takes in the apartment, its ceiling and the wall on its right.
    for char in List.filled_by(3, line => screen.at(column, row - 1 + line, 5)).join("").chars {
      is_name_or_wall = char is ' ' | 'a'..='z' | 'A'..='Z' | '─'..='╿'
      if not is_name_or_wall { expect help.contains(" {char} ") }
    }
  }
}

type Columns = Int where min_columns <= it <= 300
type Rows = Int where min_rows <= it <= 100

test "in any game and at any size, the help stands alone and closes on the game as it was" (
  seed: u32,
  year: Year,
  columns: Columns,
  rows: Rows,
) {
  set_time_limit(120s)
  state = app_in(seed, year)
  size: (Int, Int) = (columns, rows)
  expect around_help(screens.of(state, "?", size)) == ""
  for key in ["\r", "\x1b", "?"] {
    expect screens.of(state, "?" + key, size) == screens.of(state, "", size)
  }
}

test "the designs are set beside what those in each old block need now" (seed: u32, year: Year) {
  set_time_limit(120s)
  state = App { ..app_in(seed, year), mode: :choosing_design }
  screen = screens.of(state).lines().join("\n")
  for number, plot in state.game.estate.plots {
    :standing(block) = plot else continue
    if not block.is_old { continue }

    (_, some(rest)) = screen.cut_text("│   {block.name.pad_end(7)}") else panic("no {block.name}")
    needs = state.game.estate.households
      .filter(household => household.address.plot == number)
      .map(household => {
        family = household.family
        "▮".repeat((family.people + 1) / 2) + if family.needs_step_free { "▼" } else { "" }
      })

    expect rest.cut_text("│").0.words().map(word => "{word}").sorted() == needs.sorted()
  }
}

test "a mover's friends and old neighbors stand out, and refused homes fade" (
  seed: u32,
  year: Year,
) {
  set_time_limit(120s)
  state = app_in(seed, year)
  street = state.game.estate
  id = street.ids()[Int(seed) % 34]
  mover = street.households[id]
  screen = screens.of(App { ..state, mode: :pairing(mover.address), cursor: mover.address })

  for other_id: Id, other in street.households {
    style = screen.name_style(other.address)
    expect style.underline == mover.friends.has(other_id)
    expect (style.background != :usual)
      == (mover.friends.has(other_id) or street.were_neighbors(id, other_id))
  }

  for home in street.empty_homes() {
    expect (screen.name_style(home) == palette.good) == street.choices(id).has(home)
  }
}
