// What the screen shows, and what each key does, a mode at a time.
import extra/term_ui as ui
import extra/tui { Key }
import ./app { App, Direction }
import ./blocks { Address }
import ./cards
import ./closing
import ./dialogs
import ./estate { Estate, Id }
import ./layout
import ./offers { Offer }
import ./picture { Emphasis }
import ./words

const min_columns = 80
const min_rows = 24

// On a tall screen the street gets this much more sky, and the rest is left blank.
const extra_sky = 4

// This runs again after every key or timer, so change the state only inside a handler, such as
// `if ui.is_pressed(…)` or `if ui.every(…)`.
pub fn show(edit state: App) {
  ui.with_size((columns, rows) => {
    if columns < min_columns or rows < min_rows {
      ask_for_room(edit state)
    } else {
      street_rows = picture.min_rows + min(rows - min_rows, extra_sky)
      if state.game.is_over {
        closing.show(edit state, street_rows)
      } else {
        play(edit state, street_rows)
      }
    }
  })
}

fn ask_for_room(edit state: App) {
  ui.text(
    "The estate needs a terminal of {min_columns} by {min_rows}. Enlarge this one, or press q to quit."
  )
  if state.mode is :quitting { return dialogs.confirm_quit(edit state) }
  if ui.is_pressed(:char('q')) { dialogs.ask_to_quit(edit state) }
}

fn play(edit state: App, street_rows: Size) {
  ui.intercept_keys(_ => {
    state.notice = none
    false
  })

  match state.mode {
    :browsing => browse(edit state, street_rows)
    :choosing_move(anchor) => choose_move(edit state, street_rows, anchor)
    :choosing_chain(offered, row) => choose_chain(edit state, street_rows, offered, row)
    :choosing_swap(first) => choose_swap(edit state, street_rows, first)
    :choosing_design => {
      draw_browsing(state, street_rows)
      dialogs.choose_design(edit state)
    }
    // The help can nearly fill the screen, which would leave only scraps of the game around it.
    :reading_help => dialogs.help(edit state)
    :quitting => {
      draw_browsing(state, street_rows)
      dialogs.confirm_quit(edit state)
    }
  }
}

fn browse(edit state: App, street_rows: Size) {
  draw_browsing(state, street_rows)
  cursor_keys(edit state)
  if ui.is_pressed(:enter, help: "move") { state.begin_move() }
  if ui.is_pressed(:char('c'), help: "chain") { state.begin_chain() }
  if ui.is_pressed(:char('s')) { state.begin_swap() }
  if tab_step(help: "free") is some(step) { state.cycle_free_homes(step) }
  if ui.is_pressed(:char('b'), help: "build") { state.begin_building() }
  if ui.is_pressed(:char('d'), help: "wreck") { state.demolish() }
  if ui.is_pressed(:char('n'), help: "year") { state.end_year() }
  if ui.is_pressed(:char('f')) { state.finish() }
  if ui.is_pressed(:char('u'), help: "undo") { state.undo() }
  if ui.is_pressed(:char('?'), help: "help") { state.mode = :reading_help }
  if ui.is_pressed(:char('q'), help: "quit") { dialogs.ask_to_quit(edit state) }
}

fn draw_browsing(state: App, street_rows: Size) {
  layout.draw(
    state,
    street_rows,
    emphasis: address => tie(state.game.estate, state.selected(), address),
    advice: words.advice(state.game),
    draw_cards: () => {
      cards.selection(state)
      cards.news(state.game)
    },
  )
}

fn choose_move(edit state: App, street_rows: Size, anchor: Address) {
  matches = state.matches(anchor)
  layout.draw(
    state,
    street_rows,
    emphasis: address => emphasis_from(state, anchor, matches, address),
    advice: "Pick with Tab or arrows. ♥ is how near friends are, ● counts old neighbors.",
    draw_cards: () => {
      match state.proposed_move() {
        some((id, to)) => cards.proposed_move(state.game.estate, id, to)
        none => cards.selection(state)
      }

      cards.matches(state, anchor, matches)
    },
  )

  cursor_keys(edit state)
  if ui.is_pressed(:enter, help: "move in") { state.confirm_move() }
  if tab_step(help: "next on the list") is some(step) { state.cycle(matches, step) }
  leaving_keys(edit state)
}

// The cursor stays on the household, and whatever is outside the selected chain fades.
fn choose_chain(edit state: App, street_rows: Size, offered: [Offer], row: Size) {
  moves = offered[row].moves
  layout.draw(
    state,
    street_rows,
    emphasis: address => if moves.any(move => move.to == address) { :chosen } else { :faded },
    advice: "Each row gives the counts after that chain. ● is old neighbors next door.",
    draw_cards: () => cards.offered_chains(state, offered, row),
  )

  if ui.is_pressed(:enter, help: "make the moves") { state.confirm_chain() }
  if tab_step(help: "next chain") is some(step) { state.cycle_chains(step) }
  leaving_keys(edit state)
}

fn choose_swap(edit state: App, street_rows: Size, first: Id) {
  anchor = state.game.estate.households[first].address
  partners = state.partners()
  layout.draw(
    state,
    street_rows,
    emphasis: address => emphasis_from(state, anchor, partners, address),
    advice: "Pick who swaps with {words.name(state.game.estate, first)}, with Tab or arrows.",
    draw_cards: () => {
      match state.proposed_swap() {
        some((_, second)) => cards.proposed_swap(state.game.estate, first, second)
        none => cards.selection(state)
      }

      cards.news(state.game)
    },
  )

  cursor_keys(edit state)
  if ui.is_pressed(:enter, help: "swap") { state.confirm_swap() }
  if tab_step(help: "next household") is some(step) { state.cycle(partners, step) }
  leaving_keys(edit state)
}

// This is for a move or a swap that was begun at `anchor`. The friends and old neighbors of the
// household that it's about stand out, and any other end that would be refused fades.
fn emphasis_from(state: App, anchor: Address, accepted: [Address], address: Address) -> Emphasis {
  if address == anchor { return :chosen }

  street = state.game.estate
  found = tie(street, street.occupant(anchor) else state.selected(), address)
  if found is :plain and not accepted.has(address) { :faded } else { found }
}

// Picks out a household's friends and old neighbors.
fn tie(street: Estate, household: Id?, address: Address) -> Emphasis {
  subject = household else return :plain
  other = street.occupant(address) else return :plain
  if street.households[subject].friends.has(other) { return :friend }
  if street.were_neighbors(subject, other) { :neighbor } else { :plain }
}

fn cursor_keys(edit state: App) {
  keys: [(Key, Char, Direction); 4] = [
    (:left, 'h', :left),
    (:down, 'j', :down),
    (:up, 'k', :up),
    (:right, 'l', :right),
  ]
  for (arrow, letter, direction) in keys {
    if ui.is_pressed(arrow) or ui.is_pressed(:char(letter)) { state.step(direction) }
  }
}

// Returns 1 for Tab, and -1 for Shift-Tab.
fn tab_step(help: Str) -> Int? {
  is_forward = ui.is_pressed(:tab, help: help)
  is_back = ui.is_pressed(:tab, mods: :shift)
  if is_forward { 1 } else if is_back { -1 } else { none }
}

// These are the ways out of choosing a move, a chain or a swap.
fn leaving_keys(edit state: App) {
  if ui.is_pressed(:escape, help: "cancel") { state.cancel() }
  if ui.is_pressed(:char('q')) { dialogs.ask_to_quit(edit state) }
}
