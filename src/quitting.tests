// When q asks before it leaves. The examples play estate 8.
import random
import extra/term_ui as ui
import ./app { App }
import ./estate_8 { after, on, screen_after }
import ./screens { press, quits }

test "q asks first, if there's a game to lose" {
  expect quits(App.new(8), each("q", "?q", "\t\rq", "lcq", "lsq", "b1qy", "b1lcqy", "b1lsqy"))
  expect not quits(App.new(8), each("b1q", "b1qny", "b1lcq", "b1lsq"))
  expect screen_after("b1ls").shows("The swap") and screen_after("b1lsqn") == screen_after("b1l")
  expect screen_after("b1qn") == screen_after("b1")
}

test "q drops a move, a chain or a swap that was being chosen" {
  start = on(after("b1"), "Chen")
  var state = copy start
  asked = press(edit state, each("\r", "c", "s") + "\tq")
  expect asked.shows("Leave the estate?") and asked.shows("This game won't be saved.")

  back = press(edit state, "\x1b")
  expect back.title(:main) == "Chen, at Ash 6" and back == screens.of(start)
  expect state.mode is :browsing and state.game.estate == start.game.estate
}

test "q asks first in a window that has become too small, too" {
  var state = App.new(8), session = screens.session_with("b1")
  _ = screens.render(edit session, edit state)
  session.resize(each((79, 24), (80, 23), (30, 6)))
  session.send_keys("q")
  asked = screens.render(edit session, edit state)
  expect not session.has_quit() and asked.shows("y quit  n keep playing")

  answer = each("y", "n")
  session.send_keys(answer)
  _ = screens.render(edit session, edit state)
  expect session.has_quit() == (answer == "y")
}

test "q quits a small window at once, before a game has begun or after it has ended" {
  expect quits(after(each("", "n".repeat(15))), "q", (79, 24))
}

test "a game that's under way is only ever left by answering yes" (seed: u32) {
  set_time_limit(120s)
  sizes = [(80, 24), (141, 40), (79, 24), (80, 23), (30, 6)]
  var rng = random.new(seed), state = App.new(seed), session = ui.Session.new(sizes[0])
  state.end_year()
  for _ in 0..60 {
    if rng.chance(0.2) { session.resize(sizes[rng.below(sizes.size)]) }
    screen = screens.render(edit session, edit state)
    before = copy state
    event = rng.choice(session.active_events()) else panic("some key is always live")
    session.send_event(event)
    _ = screens.render(edit session, edit state)

    is_yes = event is :key(:char('y'), _) and screen.shows("y quit")
    if not before.past.is_empty() and not before.game.is_over {
      expect session.has_quit() == is_yes
      expect state.past.size >= before.past.size - if event is :key(:char('u'), _) { 1 } else { 0 }
    }

    if session.has_quit() { return }
  }
}
