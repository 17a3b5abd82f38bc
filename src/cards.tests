// Reads the cards in the middle of many different games. What a household would accept, its
// favorite and its nearness to friends are proved, so these check that the cards pass them on.
import random
import ./blocks
import ./estate { Household }
import ./planner { Year, app_in }
import ./screens

fn choosing_move(state: App, anchor: Address, cursor: Address) -> App {
  App { ..state, mode: :choosing_move(anchor), cursor }
}

fn some_households(street: Estate, seed: u32) -> List<Id> {
  var rng = random.new(seed)
  rng.sample(street.ids(), 4)
}

fn name_of(street: Estate, place: Address) -> Text {
  :standing(block) = street.plots[place.plot] else panic("no block stands there")
  "{block.name} {2 * place.floor + if place.side is :left { 1 } else { 2 }}"
}

fn friends_seen_from(street: Estate, resident: Household, place: Address) -> Text {
  if resident.friends.is_empty() { return "They keep to themselves." }

  var groups = List<Text>()
  for (points, phrase) in [(3, "next door"), (2, "same block"), (1, "next block"), (0, "far off")] {
    names = resident.friends
      .map(friend => street.households[friend])
      .filter(friend => blocks.nearness(place, friend.address).points == points)
      .map(friend => friend.family.name)
    if not names.is_empty() { groups.push("{names.join(", ")} {phrase}") }
  }

  "Friends: {groups.join("; ")}."
}

fn answer_to(street: Estate, id: Id, to: Address) -> Text {
  family = street.households[id].family
  home = street.home(to) else panic("only homes are proposed")
  if family.people > 2 * home.bedrooms {
    return "{family.name} needs {(family.people + 1) / 2} bedrooms."
  }

  if family.needs_step_free and not home.is_step_free {
    return "{family.name} can't climb the stairs."
  }

  if home.is_old and not street.home_of(id).is_old and street.hardship(id) is none {
    return "{family.name} won't go back to an old block."
  }

  choices = street.choices(id)
  if not choices.has(to) { return "{family.name} won't move away from friends." }
  if to == choices[0] { return "Yes, it's their favorite free home." }
  "Yes, though they'd prefer {name_of(street, choices[0])}."
}

test "a household's card tells of the home that it has now" (seed: u32, year: Year) {
  set_time_limit(120s)
  state = app_in(seed, year)
  street = state.game.estate
  for id, resident in street.households {
    screen = screens.of(App { ..state, cursor: resident.address })
    card = screen.card_text(:main)
    (family, home) = (resident.family, street.home_of(Id.at(street.households, id)))
    expect screen.title(:main) == "{family.name}, at {name_of(street, resident.address)}"
    expect screens.numbers(card) == [family.people, (family.people + 1) / 2, home.bedrooms]
    expect card.contains("no stairs") == family.needs_step_free
    expect card.contains("step-free") == home.is_step_free
    is_too_small = family.people > 2 * home.bedrooms
    expect card.contains("(too small)") == is_too_small
    expect card.contains("(can't climb)")
      == (family.needs_step_free and not home.is_step_free and not is_too_small)
    expect card.contains("Soon: ") == (family.outlook is not none)
    expect card.ends_with(friends_seen_from(street, resident, resident.address))
  }
}

test "a move's card tells of the home that's proposed, and Enter does just what it says" (
  seed: u32,
  year: Year,
) {
  set_time_limit(120s)
  start = app_in(seed, year)
  street = start.game.estate
  for id in some_households(street, seed) {
    mover = street.households[id]
    for to in street.empty_homes() {
      // The player can begin from either end.
      for (anchor, cursor) in [(mover.address, to), (to, mover.address)] {
        var state = choosing_move(start, anchor, cursor)
        screen = screens.of(state)
        answer = answer_to(street, id, to)
        expect screen.title(:main)
          == "{mover.family.name}: {name_of(street, mover.address)} → {name_of(street, to)}"
        expect screen.card_text(:main).contains(answer)
        expect screen.card_text(:main).ends_with(friends_seen_from(street, mover, to))

        _ = screens.press(edit state, "\r")
        var expected = copy street.households
        if answer.starts_with("Yes") { expected[Int(id)].address = to }
        expect state.game.estate.households == expected
      }
    }
  }
}

fn notice_for(street: Estate, id: Id) -> Text {
  family = street.households[id].family
  fitting = street.empty_homes()
    .filter_map(to => street.home(to))
    .filter(home => family.shortfall(home) is none)
  if fitting.is_empty() {
    lack = "No free home suits {family.name} ({words.needs(family)})."
    return if street.offers_for(id).is_empty() { lack } else { "{lack} Press c for a chain." }
  }

  if fitting.all(home => home.is_old) {
    return "{family.name} is settled, and won't go back to an old block."
  }

  "{family.name} is settled, and every free new home that fits is farther from friends."
}

test "Enter on a household with nowhere to go says why" (seed: u32, year: Year) {
  set_time_limit(120s)
  start = app_in(seed, year)
  street = start.game.estate
  for id in street.ids().filter(id => street.choices(id).is_empty()) {
    state = App { ..start, cursor: street.households[id].address }
    expect screens.of(state, "\r").notice() == notice_for(street, id)
  }
}

type ChainLength = Int where 1 <= it <= 120

test "a chain's card accounts for every move, and ends with the latest" (
  seed: u32,
  year: Year,
  length: ChainLength,
) {
  set_time_limit(120s)
  var rng = random.new(seed), state = app_in(seed, year)
  state.cursor = rng.choice(state.game.estate.empty_homes()) else return
  for _ in 0..length {
    id = rng.choice(state.game.estate.takers(state.cursor)) else break
    from = state.game.estate.households[id].address
    state.game.move(id, state.cursor)
    state.cursor = from
  }

  chain = state.game.made_chain_to(state.cursor) else return
  names = chain.movers.map(id => state.game.estate.households[id].family.name)
  card = screens.of(state).card_text(:main)
  (_, some(links)) = card.cut_text("Chain of {names.size}: ") else panic("no chain in {card}")

  // The earliest movers may be counted and not named.
  unnamed = screens.numbers(links).first() else 0
  expect unnamed < names.size and links.ends_with("{names[unnamed..].join(" ← ")} ← ?")
  expect links.count("←") == names.size - unnamed + min(unnamed, 1)
}

// Reads every page of the list of matches. Each line is for a household and a home that it would
// take.
fn expect_list(state: App, anchor: Address, moves: [(Id, Address)]) {
  street = state.game.estate
  is_of_homes = street.occupant(anchor) is not none
  for page in moves.chunks(lines) {
    shown = page.map(((id, to)) => if is_of_homes { to } else { street.households[id].address })
    screen = screens.of(choosing_move(state, anchor, shown[0]))
    expect screen.title(:side).ends_with("({moves.size})")

    for line, (id, to) in page {
      mover = street.households[id]
      neighbors = street.households.count(
        other => blocks.is_next_door(other.first_address, mover.first_address)
          and blocks.is_next_door(other.address, to)
      )
      text = screen.card(:side)[line].words().list().join(" ")
      rooms = picture.rooms_in_use(mover.family, street.home(to) else panic("it isn't a home"))
      expect text
        == "{mover.family.name} {name_of(street, shown[line])} {rooms} ♥ {street.nearness_to_friends(id, to)} ● {neighbors}"
    }
  }
}

test "a household's list has its favorite first, except that its own old block comes last" (
  seed: u32,
  year: Year,
) {
  set_time_limit(120s)
  state = app_in(seed, year)
  street = state.game.estate
  for id in some_households(street, seed) {
    from = street.households[id].address
    last = street.choices(id).filter(to => street.home_of(id).is_old and to.plot == from.plot)
    homes = street.choices(id).filter(to => not last.has(to)) + last
    expect_list(state, from, homes.map(to => (id, to)))
  }
}

test "a home's list has those nearest their friends first, and whoever left it last" (
  seed: u32,
  year: Year,
) {
  set_time_limit(120s)
  state = app_in(seed, year)
  street = state.game.estate
  for to in street.empty_homes() {
    takers = street.takers(to)
    expect takers
      .map(id => (-street.nearness_to_friends(id, to), -street.old_neighbors_near(id, to).size))
      .is_sorted()
    expect screens.of(App { ..state, cursor: to })
      .card_text(:main)
      .contains("{takers.size.with_noun("household", "households")} would take it.")

    last = takers.filter(id => id == state.game.made_chain_to(to)?.movers.last())
    expect_list(state, to, (takers.filter(id => not last.has(id)) + last).map(id => (id, to)))
  }
}
