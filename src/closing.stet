// The closing map, which shows how many old neighbors still live next to each other.
import extra/term_ui as ui
import extra/tui { Run, Style }
import ./app { App }
import ./cards
import ./game { Game }
import ./opening
import ./palette
import ./picture
import ./tally { Share }

const bar_width = 20

pub fn show(edit state: App, street_rows: Size) {
  shown = if state.shows_opening { Game.new(state.seed) } else { state.game }
  title = if state.shows_opening {
    "as it was in year 1"
  } else {
    "the closing map, in year {state.game.year}"
  }

  ui.label("Estate {state.seed}: {title}", style: palette.strong, align: :center)
  ui.canvas(
    height: :fixed(street_rows),
    (edit frame) => picture.draw(edit frame, shown.estate, none, 0, _ => :plain),
  )
  report(state.game)
  ui.styled_text(
    [
      Run { text: "●", style: palette.neighbor },
      Run { text: " old neighbors  " },
      Run { text: "♥", style: palette.friend },
      Run { text: " who are friends too  " },
      Run { text: "♡", style: palette.friend },
      Run { text: " other friends  Colors: their old block" },
    ],
    wraps: false,
  )
  ui.key_help()

  if ui.is_pressed(:tab, help: "then and now") { state.shows_opening = not state.shows_opening }
  if ui.is_pressed(:char('u'), help: "undo") { state.undo() }
  if ui.is_pressed(:char('r'), help: "retry") { state.start_game(state.seed) }
  if ui.is_pressed(:char('e'), help: "next estate") { state.start_game(state.seed +% 1) }
  if ui.is_pressed(:char('q'), help: "quit") { ui.quit() }
}

fn report(ended: Game) {
  outcome = tally.of(ended.estate)
  verdict = outcome.verdict()
  stars = "★".repeat(verdict.stars) + "☆".repeat(3 - verdict.stars)
  ui.panel(
    "{stars} {verdict.words}",
    height: :fixed(cards.lines + 2),
    padding: (1, 0),
    border_style: palette.machine,
    () => {
      bar(outcome.neighbors, "pairs of old neighbors still live next door", palette.neighbor)
      bar(outcome.friendships, "pairs of friends share a block", palette.friend)
      bar(outcome.suited, "households have a home that suits them", palette.good)
      bar(
        Share {
          count: opening.old_block_count - outcome.old_blocks_left,
          total: opening.old_block_count,
        },
        "old blocks are gone",
        palette.machine,
      )

      lengths = ended.made_chains.map(chain => chain.movers.size)
      if lengths.max() is some(longest) {
        ui.label(
          "{lengths.sum().with_noun("move", "moves")} in {lengths.size.with_noun("chain", "chains")}. The longest had {longest}."
        )
      }
    },
  )
}

fn bar(share: Share, caption: Str, style: Style) {
  filled = if share.total == 0 { bar_width } else { bar_width * share.count / share.total }
  ui.styled_text(
    [
      Run { text: "━".repeat(filled), style },
      Run { text: "┈".repeat(bar_width - filled), style: palette.muted },
      Run { text: "{share.count} of {share.total}".pad_start(10), style },
      Run { text: " {caption}" },
    ],
    wraps: false,
  )
}
