// The dialogs, each with its own keys. The help has the screen to itself, and the others open over
// whatever is there.
import extra/term_ui as ui
import extra/tui
import ./app { App }
import ./blocks
import ./designs { Design }
import ./estate { Estate }
import ./game
import ./palette
import ./tally

const story = """
  Replace six worn blocks in {game.last_year} years, with one patch of spare ground, while everyone still lives here. Build, move people in, and demolish a block once it's empty. Each move frees a home for somebody else.

  Nobody takes a home that's too small or has stairs they can't climb. Once settled in a new home that suits them, they won't go back to an old block or move away from friends. For three stars, keep {tally.most_neighbors}% of old neighbors next door and house {tally.most_suited}% well.
  """

const legend = """
  ▮ a bedroom in use    ▯ a spare one    ! one too few    ↕ a lift
  ▼ needs a lift or the ground floor     ✗ needs that, and lacks it
  Next door, or just above or below:  ● old neighbors  ♥ friends too
                                      ♡ friends who weren't neighbors
  """

const keys = """
  arrows  look around (or hjkl)     b  build        u  undo
  tab     go to a free home         d  demolish     f  finish early
  enter   arrange a move            n  next year    q  quit
  c       find a chain of moves for a household
  s       swap a household's home with another's
  """

pub fn help(edit state: App) {
  ui.dialog(
    "help",
    "Before the Wrecking Ball: estate {state.seed}",
    width: :fixed(74),
    gap: 1,
    () => {
      ui.text(story)
      ui.text(legend, style: palette.neighbor)
      ui.text(keys, style: palette.machine)
      ui.label("Press Enter to play, and ? to see this again.", style: palette.strong)

      if ui.is_pressed(:enter) or ui.is_pressed(:escape) or ui.is_pressed(:char('?')) {
        state.cancel()
      }

      if ui.is_pressed(:char('q')) { ask_to_quit(edit state) }
    },
  )
}

// There's nothing to lose until the player has done something, or once the game is over.
pub fn ask_to_quit(edit state: App) {
  state.cancel()
  if state.is_under_way() { state.mode = :quitting } else { ui.quit() }
}

pub fn confirm_quit(edit state: App) {
  ui.dialog("quit", "Leave the estate?", () => {
    ui.text("This game won't be saved.")
    if ui.is_pressed(:char('y'), help: "quit") { ui.quit() }
    if ui.is_pressed(:char('n'), help: "keep playing") or ui.is_pressed(:escape) { state.cancel() }
    ui.key_help()
  })
}

pub fn choose_design(edit state: App) {
  ui.dialog("design", "What shall we build?", width: :fixed(72), () => {
    columns(Design.all.map(design => "{Int(design) + 1} {design.title}"), palette.strong)
    for floor in reverse 0..blocks.max_floors {
      columns(Design.all.map(design => floor_plan(design, floor)), palette.good)
    }

    columns(Design.all.map(design => "{2 * design.floors().size} homes"))
    columns(Design.all.map(design => if design.has_lift { "lift" } else { "stairs" }))
    columns(Design.all.map(design => design.years.with_noun("year", "years")))
    ui.separator()
    demand(state.game.estate)
    ui.separator()
    ui.label("1 to {Design.all.size} build  escape cancel", style: palette.muted)

    for design in Design.all {
      if ui.is_pressed(:char(Char(u8(Int('1') + Int(design))))) { state.build(design) }
    }

    if ui.is_pressed(:escape) { state.cancel() }
  })
}

fn columns(cells: [Text], style: tui.Style = palette.plain) {
  ui.label(cells.map(cell => cell.pad_end(17)).join("").trim_end(), style: style)
}

fn floor_plan(design: Design, floor: Int) -> Text {
  (left, right) = design.floors().get(floor) else return ""
  "┃{"▯".repeat(left).pad_end(3)}{if design.has_lift { "↕" } else { "┃" }}{"▯".repeat(right).pad_end(3)}┃"
}

// Lists what the households in each old block need, largest first, to set beside the designs.
fn demand(street: Estate) {
  ui.label("Bedrooms needed in the old blocks (▼ no stairs):")
  for number, plot in street.plots {
    :standing(block) = plot else continue
    if not block.is_old { continue }
    needs = street.households
      .filter(household => household.address.plot == number)
      .map(household => household.family)
      .sorted_by(family => -family.bedrooms_needed())
      .map(
        family => (
          "▮".repeat(family.bedrooms_needed()) + if family.needs_step_free { "▼" } else { "" }
        ).pad_end(5)
      )
    ui.label("  {block.name.pad_end(7)}{needs.join(" ")}", style: tui.Style {
      color: palette.origin(number),
    })
  }
}
