// What the screen shows, and what each key does.
import extra/term_ui as ui
import extra/tui { Key, Run }
import ./app { App, Direction }
import ./blocks { Address }
import ./cards
import ./game
import ./palette
import ./picture { Emphasis }
import ./tally

const min_columns = 80
const min_rows = 24
const card_rows = 7

// On a tall screen the street gets this much more sky, and the rest is left blank.
const extra_sky = 4

// This runs again after every key or timer, so change the state only inside a handler, such as
// `if ui.is_pressed(…)` or `if ui.every(…)`.
pub fn show(edit state: App) {
  ui.with_size((columns, rows) => {
    if columns < min_columns or rows < min_rows {
      ui.text(
        "The estate needs a terminal of {min_columns} by {min_rows}. Enlarge this one, or press q to quit."
      )
      if ui.is_pressed(:char('q')) { ui.quit() }
    } else {
      play(edit state, street_rows: picture.min_rows + min(rows - min_rows, extra_sky))
    }
  })
}

fn play(edit state: App, street_rows: Size) {
  header(state)
  ui.canvas(height: :fixed(street_rows), (edit frame) => {
    picture.draw(
      edit frame,
      state.game.estate,
      state.cursor.plot,
      address => emphasis(state, address),
    )
  })

  ui.row(height: :fixed(card_rows), () => cards.selection(state))
  ui.key_help()

  cursor_keys(edit state)
  if ui.is_pressed(:char('q'), help: "quit") { ui.quit() }
}

fn header(state: App) {
  now = tally.of(state.game.estate)
  unsuited = now.suited.total - now.suited.count
  ui.styled_text(
    runs: [
      Run { text: "Year {state.game.year} of {game.last_year}", style: palette.strong },
      Run { text: "    Old blocks {now.old_blocks_left}" },
      Run {
        text: "    Old neighbors next door {now.neighbors.count}/{now.neighbors.total}",
        style: palette.neighbor,
      },
      Run {
        text: "    Ill-housed {unsuited}",
        style: if unsuited > 0 { palette.trouble } else { palette.plain },
      },
    ],
    wraps: false,
    align: :center,
  )
}

// Picks out the cursor, and the friends and old neighbors of the household that it's on.
fn emphasis(state: App, address: Address) -> Emphasis {
  if address == state.cursor { return :cursor }
  street = state.game.estate
  subject = state.selected() else return :plain
  other = street.occupant(address) else return :plain
  if street.households[subject].friends.has(other) { return :friend }
  if street.were_neighbors(subject, other) { :neighbor } else { :plain }
}

fn cursor_keys(edit state: App) {
  keys: [(Key, Char, Direction); 4] = [
    (:left, 'h', :left),
    (:down, 'j', :down),
    (:up, 'k', :up),
    (:right, 'l', :right),
  ]
  for (arrow, letter, direction) in keys {
    if ui.is_pressed(arrow) or ui.is_pressed(:char(letter)) { state.step(direction) }
  }
}
