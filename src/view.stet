// What the screen shows, and what each key does.
import extra/term_ui as ui
import extra/tui { Key, Run }
import ./app { App, Direction }
import ./blocks { Address }
import ./cards
import ./closing
import ./dialogs
import ./estate { Estate, Id }
import ./game
import ./palette
import ./picture { Emphasis }
import ./tally
import ./words

const min_columns = 80
const min_rows = 24
const beat_time = 400ms

// On a tall screen the street gets this much more sky, and the rest is left blank.
const extra_sky = 4

// This runs again after every key or timer, so change the state only inside a handler, such as
// `if ui.is_pressed(…)` or `if ui.every(…)`.
pub fn show(edit state: App) {
  ui.with_size((columns, rows) => {
    if columns < min_columns or rows < min_rows {
      ask_for_room(edit state)
    } else {
      street_rows = picture.min_rows + min(rows - min_rows, extra_sky)
      if state.game.is_over {
        closing.show(edit state, street_rows)
      } else {
        play(edit state, street_rows)
      }
    }
  })
}

fn ask_for_room(edit state: App) {
  ui.text(
    "The estate needs a terminal of {min_columns} by {min_rows}. Enlarge this one, or press q to quit."
  )
  if state.mode is :quitting { return dialogs.confirm_quit(edit state) }
  if ui.is_pressed(:char('q')) { dialogs.ask_to_quit(edit state) }
}

fn play(edit state: App, street_rows: Size) {
  // The help can nearly fill the screen, which would leave only scraps of the game around it.
  if state.mode is not :reading_help { draw_game(state, street_rows) }

  ui.intercept_keys(_ => {
    state.notice = none
    false
  })

  if state.mode is not :choosing_chain(_, _) { cursor_keys(edit state) }
  match state.mode {
    :browsing => browsing_keys(edit state)
    :choosing_move(_) => move_keys(edit state)
    :choosing_chain(_, _) => chain_keys(edit state)
    :choosing_swap(_) => swap_keys(edit state)
    :choosing_design => dialogs.choose_design(edit state)
    :reading_help => dialogs.help(edit state)
    :quitting => dialogs.confirm_quit(edit state)
  }
}

fn draw_game(state: App, street_rows: Size) {
  header(state)
  street_view(state, street_rows)
  ui.row(height: :fixed(cards.lines + 2), () => {
    if state.mode is :choosing_chain(offered, row) {
      return cards.offered_chains(state, offered, row)
    }

    cards.selection(state)
    if state.mode is :choosing_move(anchor) {
      cards.candidates(state, anchor)
    } else {
      cards.news(state.game)
    }
  })

  notice(state)
  ui.key_help()
}

fn street_view(state: App, rows: Size) {
  // The timer's only job is to make the view run again while a machine is at work.
  if state.game.estate.has_works() { _ = ui.every("machines", beat_time) }
  beat = ui.elapsed().ms() / beat_time.ms()
  candidates = state.candidates()
  ui.canvas(height: :fixed(rows), (edit frame) => {
    picture.draw(
      edit frame,
      state.game.estate,
      state.cursor.plot,
      beat,
      address => emphasis(state, candidates, address),
    )
  })
}

fn notice(state: App) {
  shown = state.notice else return ui.label(advice(state))
  ui.label(shown.text, style: if shown.is_refusal { palette.trouble } else { palette.good })
}

fn advice(state: App) -> Text {
  if state.mode is :choosing_chain(_, _) {
    return "Each row gives the counts after that chain. ● is old neighbors next door."
  }

  if state.mode is :choosing_swap(first) {
    return "Pick who swaps with {words.name(state.game.estate, first)}, with Tab or arrows."
  }

  if state.mode is not :choosing_move(_) { return words.advice(state.game) }
  "Pick with Tab or arrows. ♥ is how near friends are, ● counts old neighbors."
}

fn header(state: App) {
  now = tally.of(state.game.estate)
  ill_housed = now.suited.total - now.suited.count
  ui.styled_text(
    runs: [
      Run { text: "Year {state.game.year} of {game.last_year}", style: palette.strong },
      Run { text: "    Old blocks {now.old_blocks_left}" },
      Run {
        text: "    Old neighbors next door {now.neighbors.count}/{now.neighbors.total}",
        style: palette.neighbor,
      },
      Run {
        text: "    Ill-housed {ill_housed}",
        style: if ill_housed > 0 { palette.trouble } else { palette.plain },
      },
    ],
    wraps: false,
    align: :center,
  )
}

// Picks out the cursor, and the friends and old neighbors of the household that it's about. While a
// move or a swap is being arranged, whatever would be refused fades, and so does whatever is
// outside a chain.
fn emphasis(state: App, candidates: [Address], address: Address) -> Emphasis {
  if address == state.cursor { return :cursor }
  if state.mode is :choosing_chain(offered, row) {
    return if offered[row].moves.any(move => move.to == address) { :chosen } else { :faded }
  }

  street = state.game.estate
  anchor = state.anchor() else return tie(street, state.selected(), address)
  if address == anchor { return :chosen }

  found = tie(street, street.occupant(anchor) else state.selected(), address)
  if found is :plain and not candidates.has(address) { :faded } else { found }
}

fn tie(street: Estate, household: Id?, address: Address) -> Emphasis {
  subject = household else return :plain
  other = street.occupant(address) else return :plain
  if street.households[subject].friends.has(other) { return :friend }
  if street.were_neighbors(subject, other) { :neighbor } else { :plain }
}

fn cursor_keys(edit state: App) {
  keys: [(Key, Char, Direction); 4] = [
    (:left, 'h', :left),
    (:down, 'j', :down),
    (:up, 'k', :up),
    (:right, 'l', :right),
  ]
  for (arrow, letter, direction) in keys {
    if ui.is_pressed(arrow) or ui.is_pressed(:char(letter)) { state.step(direction) }
  }
}

fn browsing_keys(edit state: App) {
  if ui.is_pressed(:enter, help: "move") { state.begin_move() }
  if ui.is_pressed(:char('c'), help: "chain") { state.begin_chain() }
  if ui.is_pressed(:char('s')) { state.begin_swap() }
  cycle_keys(edit state, help: "free")
  if ui.is_pressed(:char('b'), help: "build") { state.begin_building() }
  if ui.is_pressed(:char('d'), help: "wreck") { state.demolish() }
  if ui.is_pressed(:char('n'), help: "year") { state.end_year() }
  if ui.is_pressed(:char('f')) { state.finish() }
  if ui.is_pressed(:char('u'), help: "undo") { state.undo() }
  if ui.is_pressed(:char('?'), help: "help") { state.mode = :reading_help }
  if ui.is_pressed(:char('q'), help: "quit") { dialogs.ask_to_quit(edit state) }
}

fn move_keys(edit state: App) {
  if ui.is_pressed(:enter, help: "move in") { state.confirm_move() }
  cycle_keys(edit state, help: "next on the list")
  if ui.is_pressed(:escape, help: "cancel") { state.cancel() }
  if ui.is_pressed(:char('q')) { dialogs.ask_to_quit(edit state) }
}

fn chain_keys(edit state: App) {
  if ui.is_pressed(:enter, help: "make the moves") { state.confirm_chain() }
  cycle_keys(edit state, help: "next chain")
  if ui.is_pressed(:escape, help: "cancel") { state.cancel() }
  if ui.is_pressed(:char('q')) { dialogs.ask_to_quit(edit state) }
}

fn swap_keys(edit state: App) {
  if ui.is_pressed(:enter, help: "swap") { state.confirm_swap() }
  cycle_keys(edit state, help: "next household")
  if ui.is_pressed(:escape, help: "cancel") { state.cancel() }
  if ui.is_pressed(:char('q')) { dialogs.ask_to_quit(edit state) }
}

fn cycle_keys(edit state: App, help: Str) {
  if ui.is_pressed(:tab, help: help) { state.cycle(1) }
  if ui.is_pressed(:tab, mods: :shift) { state.cycle(-1) }
}
