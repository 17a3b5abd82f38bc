// The panels below the street, which describe whatever the cursor is on.
import extra/term_ui as ui
import extra/tui { Run }
import ./app { App }
import ./blocks { Address, Home }
import ./estate { Estate, Id }
import ./palette
import ./words

pub fn card(title: Str, weight: u16, children: fn()) {
  ui.panel(
    title,
    width: :weighted(weight),
    height: :fill,
    padding: (1, 0),
    border_style: palette.muted,
    children,
  )
}

fn main_card(title: Str, children: fn()) { card(title, 11, children) }

pub fn selection(state: App) {
  street = state.game.estate
  if state.selected() is some(id) { return household(street, id) }
  match state.plot() {
    :standing(_) => empty_home(state, street.home(state.cursor) else panic("the cursor is indoors"))
    :spare => main_card("Spare ground", () => ui.text("There's room here for one new block."))
    :rising(block, years_left) => main_card("{block.name}, being built", () => {
      ui.text("Its {2 * block.floors.size} homes open in {years_left.with_noun("year", "years")}.")
    })
    :falling(block) => main_card("{block.name}, coming down", () => {
      ui.text("The ground will be clear next year.")
    })
  }
}

fn household(street: Estate, id: Id) {
  resident = street.households[id]
  main_card("{resident.family.name}, at {words.address(street, resident.address)}", () => {
    ui.label(words.needs(resident.family))
    var runs: List<Run> = [Run { text: "Has {words.home(street.home_of(id))}" }]
    if street.hardship(id) is some(lack) {
      runs.push(Run { text: " ({words.shortfall(lack)})", style: palette.trouble })
    }

    ui.styled_text(runs)
    outlook(street, id)
    ui.text(words.friends(street, id, resident.address))
  })
}

fn outlook(street: Estate, id: Id) {
  if street.households[id].family.outlook is some(change) {
    ui.label("Soon: {change.forecast}", style: palette.machine)
  }
}

fn empty_home(state: App, home: Home) {
  main_card("{words.address(state.game.estate, state.cursor)}, free", () => {
    ui.label(words.home(home))
  })
}
