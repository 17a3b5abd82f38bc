// Presses whatever keys the screen is listening for, and checks the rules from outside after each.
import random
import extra/term_ui as ui
import ./app { App }
import ./estate { Estate }
import ./game { Game, is_same }
import ./planner { Year, app_in }
import ./screens

fn expect_rules_kept(before: Estate, after: Estate, is_one_move: Bool) {
  expect after.households.size == 34
  expect Set.of(after.households.map(household => household.address)).size == 34

  for index, household in after.households {
    address = household.address
    :standing(block) = after.plots[address.plot] else panic("{household.family.name} has no block")
    (left, right) = block.floors[address.floor]
    if is_one_move and address != before.households[index].address {
      expect household.family.people <= 2 * if address.side is :left { left } else { right }
      expect address.floor == 0 or block.has_lift or not household.family.needs_step_free
    }
  }
}

test "no keys break a rule, panic or overflow the screen" (seed: u32, is_large: Bool) {
  set_time_limit(120s)
  var rng = random.new(seed), state = App.new(seed)
  var session = ui.Session.new(if is_large { (141, 40) } else { (80, 24) })
  _ = screens.render(edit session, edit state)
  for _ in 0..100 {
    before = copy state
    event = rng.choice(session.active_events()) else panic("some key is always live")
    if event is :key(:char('q'), _) { continue }
    session.send_event(event)
    screen = screens.render(edit session, edit state)

    expect_rules_kept(
      before.game.estate,
      state.game.estate,
      is_one_move: state.past.size > before.past.size,
    )
    expect not screen.shows("…")
  }
}

// Keys pressed at random seldom get a block emptied, so this begins partway through a game.
test "later in a game, the keys keep the rules and undo retraces every step" (
  seed: u32,
  year: Year,
) {
  set_time_limit(120s)
  var rng = random.new(seed), state = app_in(seed, year)
  var session = ui.Session.new((80, 24)), earlier = List<Game>()
  _ = screens.render(edit session, edit state)
  for _ in 0..60 {
    before = copy state.game
    event = rng.choice(session.active_events()) else panic("some key is always live")
    if event is :key(:char('q'), _) { continue }
    session.send_event(event)
    screen = screens.render(edit session, edit state)
    expect not screen.shows("…")

    is_undo = event is :key(:char('u'), _)
    expect_rules_kept(before.estate, state.game.estate, is_one_move: not is_undo)
    if is_undo {
      expect is_same(state.game, earlier.pop() else before)
    } else if not is_same(state.game, before) {
      earlier.push(before)
    }
  }

  while earlier.pop() is some(expected) {
    state.undo()
    expect is_same(state.game, expected)
  }

  expect state.past.is_empty()
}
