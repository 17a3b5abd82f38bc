// The closing map, as the player sees it. The examples play estate 8. The other tests read the map
// and the header of many different games, beside the tally and the estate, which are proved.
import ./blocks { Address }
import ./estate { Estate, Id }
import ./estate_8 { gorse_emptied, screen_after }
import ./planner { Year, app_in }
import ./screens { Screen }

test "when the funding runs out, the closing map gives the count" {
  expect screen_after("n".repeat(14)).shows("This is the last year.")
  screen = screen_after(gorse_emptied + "d" + "n".repeat(13))
  expect screen.shows("Estate 8: the closing map, in year 15")
  expect screen.shows("☆☆☆ The funding ran out") and screen.shows("1 of 6 old blocks are gone")
  expect screen.shows("6 moves in 6 chains.")
}

test "the count on the closing map is the number of ties that it draws" {
  lines = screens.of(planner.winning_app(8), "f").lines()
  map = lines[1..=picture.min_rows].join("")
  expect lines[16].contains(
    " {map.count("●") + map.count("♥")} of 38 pairs of old neighbors still live next door"
  )
  expect lines[19].contains("6 of 6 old blocks are gone")
}

test "f finishes only once the old blocks are gone" {
  expect screen_after("f").shows("The work isn't finished")

  state = planner.winning_app(8)
  expect screens.of(state).shows("press f to finish")
  expect screens.of(state, "f").shows("the closing map, in year {state.game.year}")
}

test "from the closing map you can look back, undo, retry or go on" {
  to_end = gorse_emptied + "d" + "n".repeat(13)
  expect not screen_after(to_end).shows("Gorse") and screen_after(to_end + "\t").shows("Gorse")
  expect screen_after(to_end + "u").shows("Year 15 of 15")
  expect screen_after(to_end + "r") == screen_after("")
  expect screen_after(to_end + "e") == screens.of(App.new(9))
  expect screen_after(to_end + "nbd\r") == screen_after(to_end)
}

// The player stops working in `year`, and lets the funding run out.
fn ended(seed: u32, year: Year) -> App {
  var state = app_in(seed, year)
  while not state.game.is_over { state.game.end_year() }
  state
}

// Returns the two numbers on a bar, once it has checked that the bar is drawn to them.
fn read_bar(screen: Screen, row: Int, caption: Str) -> Share {
  line = screen.row(row)
  [count, total] = screens.numbers(line) else panic("not a bar: {line}")
  expect line.contains("{count} of {total} {caption}")
  expect line.count("━") == 20 * count / total
  Share { count, total }
}

fn expect_true_report(screen: Screen, street: Estate) {
  truth = tally.of(street)
  expect read_bar(screen, 16, "pairs of old neighbors still live next door") == truth.neighbors
  expect read_bar(screen, 17, "pairs of friends share a block") == truth.friendships
  expect read_bar(screen, 18, "households have a home that suits them") == truth.suited
  expect read_bar(screen, 19, "old blocks are gone")
    == Share { count: 6 - truth.old_blocks_left, total: 6 }

  (title, verdict) = (screen.row(15), truth.verdict())
  expect title.count("★") == verdict.stars and title.count("☆") == 3 - verdict.stars
  expect title.contains(verdict.words)
}

// Returns whatever is drawn in the wall or the floor between two homes that are next door.
fn mark_between(screen: Screen, a: Address, b: Address) -> Text {
  (first, second) = (screens.door(a), screens.door(b))
  if a.floor == b.floor { return screen.at(min(first.0, second.0) + 4, first.1, 1) }
  screen.at(first.0 + 2, max(first.1, second.1) - 1, 1)
}

fn expect_true_map(screen: Screen, street: Estate) {
  map = List.filled_by(14, row => screen.row(row + 1)).join("")
  var ties = 0
  for id: Id, household in street.households {
    (column, row) = screens.door(household.address)
    expect screen.at(column, row, 4).trim() == household.family.name
    expect map.count(household.family.name) == 1

    block = street.plots[household.address.plot].block()
    expect (screen.at(6 + 11 * household.address.plot, row + 1, 1) == "↕") == block?.has_lift

    rooms = screen.at(column, row + 1, 4)
    expect (rooms.contains("!") or rooms.contains("✗")) == (street.hardship(id) is not none)

    for other in street.households[..Int(id)] {
      if not blocks.is_next_door(household.address, other.address) { continue }
      mark = mark_between(screen, household.address, other.address)
      were_neighbors = blocks.is_next_door(household.first_address, other.first_address)
      expect (mark is "●" | "♥") == were_neighbors
      expect (mark is "♡" | "♥") == other.friends.has(id)
      if mark is "●" | "♥" | "♡" { ties += 1 }
    }
  }

  expect map.count("●") + map.count("♥") + map.count("♡") == ties
}

test "the closing map and its report are true" (seed: u32, year: Year) {
  set_time_limit(120s)
  state = ended(seed, year)
  screen = screens.of(state)
  expect_true_report(screen, state.game.estate)
  expect_true_map(screen, state.game.estate)

  // A household has the color of the block that it began in.
  for household in state.game.estate.households {
    expect screen.name_style(household.address).color
      == palette.origin(household.first_address.plot)
  }

  lengths = state.game.made_chains.map(chain => chain.movers.size)
  if lengths.max() is some(longest) {
    expect screens.numbers(screen.row(20)) == [lengths.sum(), lengths.size, longest]
  }
}

test "they're true of games that were won, and Tab shows the first year beside the same report" {
  set_time_limit(120s)
  seed = u32(each(0..6))
  var state = planner.winning_app(seed)
  won = state.game
  now = screens.press(edit state, "f")
  expect state.game.is_over
  expect_true_report(now, won.estate)
  expect_true_map(now, won.estate)

  then = screens.press(edit state, "\t")
  expect_true_report(then, won.estate)
  expect_true_map(then, Game.new(seed).estate)
}

test "the header and the street are true during a game" (seed: u32, year: Year) {
  set_time_limit(120s)
  state = app_in(seed, year)
  street = state.game.estate
  screen = screens.of(state)
  expect_true_map(screen, street)

  truth = tally.of(street)
  expect screen.row(0).trim()
    == [
      "Year {year} of 15",
      "Old blocks {truth.old_blocks_left}",
      "Old neighbors next door {truth.neighbors.count}/{truth.neighbors.total}",
      "Ill-housed {34 - truth.suited.count}",
    ].join("    ")
}
