// Plays three games of estate 8 on the built program, PROGRAM, each on a terminal of its own. One
// earns three stars, one times the slowest search for chains, and one makes a swap.
import exec
import net
import settings
import tasks
import extra/tui

// The keys for each year of a three-star game on estate 8.
const three_stars = [
  "b3n",
  "n",
  "hhhhhhk\r\rl\rhk\rhj\rlllll\rl\r\rkk\r\rdn",
  "b1n",
  "hhhhhhjj\rhhhhhhhjj\rk\rhk\rk\rhkk\rh\rkk\rj\r\rj\r\rdn",
  "b4n",
  "hhkk\r\rn",
  "lllllj\rllj\rhj\rlllllllkk\rk\r\rk\rllljj\rljj\r\rkk\rjjj\rdllll\r\rn",
  "hhhhb2n",
  "l\r\rk\r\rjj\r\rlkk\r\rj\rhhhhh\rj\r\rdn",
  "b4n",
  "n",
  "lllll\r\rk\rj\rlj\r\rk\r\rk\rl\rh\rlk\rdn",
  "b2n",
  "hj\rlk\rk\rllllj\rh\r\rlk\rlll\rl\r\rhhk\r\rdn",
]

// These build only towers, and empty the old blocks by chains. They leave twenty homes free in year
// 12, and the cursor on Gill, whose chains take the longest to find.
const twenty_free = [
  "b4n",
  "n",
  "llllc\rlkc\rhkc\rljjc\rkkc\rhjc\rdn",
  "b4n",
  "n",
  "llc\rlkc\rjc\rhkc\rljjc\rhc\rdllkc\rhc\rlkc\rjjc\rhc\rdn",
  "b4b4n",
  "n",
  "lllllc\rhkkc\rjjc\rlkc\rkc\rhjc\rdlllllc\rjc\rlkc\rhkc\rljjc\rkkc\rdn",
  "b4b4n",
  "n",
  "lljj",
]

// Plays the program's output on `screen`, which is a terminal emulator, until that shows `text`.
fn wait_for(terminal: net.Conn, edit screen: tui.Pane, text: Str) {
  while not screen.frame(0).text().contains(text) {
    output = tasks.limit_waits(10s, () => terminal.next()) catch _ { none }
    _ = screen.push(output else panic("it didn't show {text}, but {screen.frame(0).text()}"))
  }
}

// Presses the keys for each year, and then calls `finish`, which has to quit.
fn play<E>(years: [Str], finish: fn(net.Conn, edit tui.Pane) fails E) {
  program = settings.program("PROGRAM") else panic("PROGRAM isn't set")
  options = exec.Start {
    input: :terminal,
    output: :terminal,
    rows: 24,
    columns: 80,
    input_permit: exec.any_input(),
  }

  :started(child) = exec.start("{program} 8", options) else panic("it didn't start")
  terminal = Exec.stream(child, :input) else panic("it has no terminal")
  var screen = tui.Pane.new(80, 24, 0)
  wait_for(terminal, edit screen, "Press Enter to play")
  terminal.add("\r".bytes)
  for index, keys in years {
    wait_for(terminal, edit screen, "Year {index + 1} of 15")
    terminal.add(keys.bytes)
  }

  finish(terminal, edit screen)

  // Read to the end, since it can't end while the terminal's buffer is full.
  while tasks.limit_waits(10s, () => terminal.next()) is not none {}
  if not exec.wait_for_end(child) is :exited(0) { panic("it didn't end cleanly") }
}

// The best verdict can be reached by the keys alone.
fn earn_three_stars() {
  play(three_stars, (terminal, edit screen) => {
    wait_for(terminal, edit screen, "★★★ New walls, and the same old knock at the door.")
    wait_for(terminal, edit screen, "30 of 38 pairs of old neighbors still live next door")
    wait_for(terminal, edit screen, "34 of 34 households have a home that suits them")
    terminal.add("q".bytes)
  })
}

// The search grows with the number of free homes, and has to stay under a second.
fn time_chains() {
  play(twenty_free, (terminal, edit screen) => {
    wait_for(terminal, edit screen, "Gill, at ")
    if screen.frame(0).text().count("┃free") != 20 { panic("twenty homes aren't free") }

    pressed = Clock.monotonic()
    terminal.add("c".bytes)
    wait_for(terminal, edit screen, "Chains for Gill")
    taken = Clock.monotonic() - pressed
    if taken >= 1s { panic("c took {taken}") }
    terminal.add("qy".bytes)
  })
}

// Neither of the other games presses s.
fn swap_homes() {
  play([], (terminal, edit screen) => {
    terminal.add("hhhhkks".bytes)
    wait_for(terminal, edit screen, "Ford: Ash 4 → Elder 5")
    terminal.add("\r".bytes)
    wait_for(terminal, edit screen, "Vega and Ford swapped homes.")
    terminal.add("qy".bytes)
  })
}

fn main() {
  earn_three_stars()
  time_chains()
  swap_homes()
}
