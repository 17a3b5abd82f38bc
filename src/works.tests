// Choosing a design, building and demolishing, as the player sees it. The examples play estate 8.
import ./app { App }
import ./estate_8 { ash_emptied_by_hand, gorse_emptied, screen_after }
import ./planner { Year, app_in }
import ./screens { press }

test "b offers the designs from anywhere, beside what each old block needs" {
  screen = screen_after("hhhb")
  expect screen.shows("1 Walk-up        2 Family house   3 Lift house     4 Tower")
  expect screen.shows("Gorse  ▮▮▮   ▮▮    ▮▮    ▮▮    ▮▼    ▮ ")
  expect screen_after("hhhb\x1b") == screen_after("")
  expect screen_after("b1b").shows("No ground is spare.")
}

test "the designs are shown as they are, and each key builds its own" {
  dialog = screen_after("b")
  expect dialog.shows("┃▯  ┃▯▯ ┃        ┃▯▯▯┃▯▯▯┃        ┃▯▯▯↕▯▯ ┃        ┃▯▯▯↕▯▯ ┃")
  expect dialog.shows("6 homes          4 homes          6 homes          8 homes")
  expect dialog.shows("stairs           stairs           lift             lift")
  expect dialog.shows("1 year           1 year           2 years          2 years")

  (key, opening, lift) = each(
    ("1", "6 homes open in 1 year.", "no lift."),
    ("2", "4 homes open in 1 year.", "no lift."),
    ("3", "6 homes open in 2 years.", "a lift."),
    ("4", "8 homes open in 2 years.", "a lift."),
  )
  expect screen_after("b" + key).shows(opening) and screen_after("b" + key).shows(lift)
}

test "the designs are set beside what those in each old block need now" (seed: u32, year: Year) {
  set_time_limit(120s)
  state = App { ..app_in(seed, year), mode: :choosing_design }
  screen = screens.of(state).lines().join("\n")
  for number, plot in state.game.estate.plots {
    :standing(block) = plot else continue
    if not block.is_old { continue }

    (_, some(rest)) = screen.cut_text("│   {block.name.pad_end(7)}") else panic("no {block.name}")
    needs = state.game.estate.households
      .filter(household => household.address.plot == number)
      .map(household => {
        family = household.family
        "▮".repeat((family.people + 1) / 2) + if family.needs_step_free { "▼" } else { "" }
      })

    expect rest.cut_text("│").0.words().map(word => "{word}").sorted() == needs.sorted()
  }
}

test "a block opens as the years pass, and the news tells how families have changed" {
  expect screen_after("b4").shows("Its 8 homes open in 2 years.")
  expect screen_after("b2").shows("Bedrooms from the ground up: 3+3, 3+3.")
  screen = screen_after("b4nn")
  expect screen.shows("Holly opened") and screen.shows("Holly 1, free")
  expect screen.shows("Abdi: a parent moved in") and screen.shows("Ill-housed 1")
  expect screen.shows("Soon: Webb +1 Nash +1▼ Boyd +1")
}

test "the wrecking ball waits until a block is empty" {
  expect screen_after("ld").shows("The wrecking ball waits: 6 households still live here.")
  expect screen_after("d").shows("There's no block standing here to demolish.")
  expect screen_after(gorse_emptied).shows("Gorse is empty.")
  expect screen_after(gorse_emptied + "d").shows("Gorse, coming down")
  expect screen_after(gorse_emptied + "dn").shows("Old blocks 5")
}

test "a block isn't called empty while its last household is there" {
  one_left = gorse_emptied.trim_suffix("h\r\r")
  expect screen_after(one_left + "d").shows("1 household still lives here.")
  expect not screen_after(one_left + each("", "k")).shows("is empty")
}

test "an empty new block can be demolished too" {
  expect screen_after("b1nd").shows("Holly, coming down")
  expect screen_after("b1ndn").shows("▸ spare ◂") and screen_after("b1ndn").shows("Old blocks 6")
}

test "the screen follows an emptied block until its ground is spare" {
  var state = ash_emptied_by_hand()
  expect press(edit state, "\x1b[A").notice()
    == "Ash is empty. Go to it, and press d for the wrecking ball."
  expect press(edit state, "d").card(:main) == ["The ground will be clear next year."]
  expect press(edit state, "\t").notice() == "No home is free."

  cleared = press(edit state, "n")
  expect cleared.card(:side).last() == "Ash is gone"
  expect cleared.card(:main) == ["There's room here for one new block."]
}
