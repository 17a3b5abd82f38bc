// The boxes that open over the street.
import extra/term_ui as ui
import extra/tui
import ./app { App }
import ./blocks
import ./designs { Design }
import ./estate { Estate }
import ./palette

pub fn choose_design(edit state: App) {
  ui.dialog("design", "What shall we build?", width: :fixed(72), () => {
    columns(Design.all.map(design => "{Int(design) + 1} {design.title}"), palette.strong)
    for floor in reverse 0..blocks.max_floors {
      columns(Design.all.map(design => floor_plan(design, floor)), palette.good)
    }

    columns(Design.all.map(design => "{2 * design.floors().size} homes"))
    columns(Design.all.map(design => if design.has_lift { "lift" } else { "stairs" }))
    columns(Design.all.map(design => design.years.with_noun("year", "years")))
    ui.separator()
    demand(state.game.estate)
    ui.separator()
    ui.label("1 to {Design.all.size} build  escape cancel", style: palette.muted)

    for design in Design.all {
      if ui.is_pressed(:char(Char(u8(Int('1') + Int(design))))) { state.build(design) }
    }

    if ui.is_pressed(:escape) { state.cancel() }
  })
}

fn columns(cells: [Text], style: tui.Style = palette.plain) {
  ui.label(cells.map(cell => cell.pad_end(17)).join("").trim_end(), style: style)
}

fn floor_plan(design: Design, floor: Int) -> Text {
  (left, right) = design.floors().get(floor) else return ""
  "┃{"▯".repeat(left).pad_end(3)}{if design.has_lift { "↕" } else { "┃" }}{"▯".repeat(right).pad_end(3)}┃"
}

// Lists what the households in each old block need, largest first, to set beside the designs.
fn demand(street: Estate) {
  ui.label("Bedrooms needed in the old blocks (▼ no stairs):")
  for number, plot in street.plots {
    :standing(block) = plot else continue
    if not block.is_old { continue }
    needs = street.households
      .filter(household => household.address.plot == number)
      .map(household => household.family)
      .sorted_by(family => -family.bedrooms_needed())
      .map(
        family => (
          "▮".repeat(family.bedrooms_needed()) + if family.needs_step_free { "▼" } else { "" }
        ).pad_end(5)
      )
    ui.label("  {block.name.pad_end(7)}{needs.join(" ")}", style: tui.Style {
      color: palette.origin(number),
    })
  }
}
