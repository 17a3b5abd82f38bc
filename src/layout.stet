// The screen during a game, from the header down to the line of keys. Each mode fills it in.
import extra/term_ui as ui
import extra/tui { Run }
import ./app { App }
import ./blocks { Address }
import ./cards
import ./game
import ./palette
import ./picture { Emphasis }
import ./tally

pub const beat_time = 400ms

// `emphasis` is for every home but the one under the cursor, and a notice takes the place of
// `advice`.
pub fn draw(
  state: App,
  street_rows: Size,
  emphasis: fn(Address) -> Emphasis,
  advice: Str,
  draw_cards: fn(),
) {
  header(state)
  street_view(state, street_rows, emphasis)
  ui.row(height: :fixed(cards.lines + 2), draw_cards)
  notice(state, advice)
  ui.key_help()
}

fn header(state: App) {
  now = tally.of(state.game.estate)
  ill_housed = now.suited.total - now.suited.count
  ui.styled_text(
    runs: [
      Run { text: "Year {state.game.year} of {game.last_year}", style: palette.strong },
      Run { text: "    Old blocks {now.old_blocks_left}" },
      Run {
        text: "    Old neighbors next door {now.neighbors.count}/{now.neighbors.total}",
        style: palette.neighbor,
      },
      Run {
        text: "    Ill-housed {ill_housed}",
        style: if ill_housed > 0 { palette.trouble } else { palette.plain },
      },
    ],
    wraps: false,
    align: :center,
  )
}

fn street_view(state: App, rows: Size, emphasis: fn(Address) -> Emphasis) {
  // The timer's only job is to make the view run again while a machine is at work.
  if state.game.estate.has_works() { _ = ui.every("machines", beat_time) }
  beat = ui.elapsed().ms() / beat_time.ms()
  ui.canvas(height: :fixed(rows), (edit frame) => {
    picture.draw(
      edit frame,
      state.game.estate,
      state.cursor.plot,
      beat,
      address => if address == state.cursor { :cursor } else { emphasis(address) },
    )
  })
}

fn notice(state: App, advice: Str) {
  shown = state.notice else return ui.label(advice)
  ui.label(shown.text, style: if shown.is_refusal { palette.trouble } else { palette.good })
}
