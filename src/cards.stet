// The panels below the street, which describe whatever the cursor is on.
import extra/term_ui as ui
import extra/tui { Run }
import ./app { App }
import ./blocks { Address, Home }
import ./estate { Estate, Id }
import ./game { Game }
import ./offers { Offer }
import ./palette
import ./picture
import ./words

// This is how many lines fit inside a card.
pub const lines = 5

fn card(title: Str, weight: u16, children: fn()) {
  ui.panel(title, width: :weighted(weight), height: :fill, padding: (1, 0), children)
}

fn main_card(title: Str, children: fn()) { card(title, 11, children) }
fn side_card(title: Str, children: fn()) { card(title, 9, children) }

pub fn selection(state: App) {
  street = state.game.estate
  if state.selected() is some(id) { return household(street, id) }
  match state.plot() {
    :standing(_) => empty_home(state, street.home(state.cursor) else panic("the cursor is indoors"))
    :spare => main_card("Spare ground", () => ui.text("There's room here for one new block."))
    :rising(block, years_left) => main_card("{block.name}, being built", () => {
      ui.text("Its {2 * block.floors.size} homes open in {years_left.with_noun("year", "years")}.")
      floors = block.floors.map(((left, right)) => "{left}+{right}")
      ui.text(
        "Bedrooms from the ground up: {floors.join(", ")}. It has {if block.has_lift { "a" } else { "no" }} lift."
      )
    })
    :falling(block) => main_card("{block.name}, coming down", () => {
      ui.text("The ground will be clear next year.")
    })
  }
}

fn household(street: Estate, id: Id) {
  resident = street.households[id]
  main_card("{resident.family.name}, at {words.address(street, resident.address)}", () => {
    ui.label(words.needs(resident.family))
    var runs: List<Run> = [Run { text: "Has {words.home(street.home_of(id))}" }]
    if street.hardship(id) is some(lack) {
      runs.push(Run { text: " ({words.shortfall(lack)})", style: palette.trouble })
    }

    ui.styled_text(runs)
    outlook(street, id)
    ui.text(words.friends(street, id, resident.address))
  })
}

fn outlook(street: Estate, id: Id) {
  if street.households[id].family.outlook is some(change) {
    ui.label("Soon: {change.forecast}", style: palette.machine)
  }
}

fn empty_home(state: App, home: Home) {
  main_card("{words.address(state.game.estate, state.cursor)}, free", () => {
    ui.label(words.home(home))
    street = state.game.estate
    ui.label(
      "{street.takers(state.cursor).size.with_noun("household", "households")} would take it."
    )
    if state.game.made_chain_to(state.cursor) is some(chain) {
      ui.text(words.made_chain(street, chain.movers), style: palette.machine)
    }
  })
}

pub fn proposed_move(street: Estate, id: Id, to: Address) {
  resident = street.households[id]
  main_card(words.proposal(street, id, to), () => {
    ui.label(words.needs(resident.family))
    if street.refusal(id, to) is some(reason) {
      ui.label(words.refusal(street, id, reason), style: palette.trouble)
    } else if street.choices(id)[0] == to {
      ui.label("Yes, it's their favorite free home.", style: palette.good)
    } else {
      ui.label("Yes, though they'd prefer {words.address(street, street.choices(id)[0])}.")
    }

    outlook(street, id)
    ui.text(words.friends(street, id, to))
  })
}

pub fn proposed_swap(street: Estate, first: Id, second: Id) {
  main_card("The swap", () => {
    ui.label(words.proposal(street, first, street.households[second].address))
    ui.label(words.proposal(street, second, street.households[first].address))
    if street.swap_refusal(first, second) is some(refusal) {
      ui.label(words.refusal(street, refusal.refuser, refusal.reason), style: palette.trouble)
    } else {
      ui.label("Yes, they both agree.", style: palette.good)
    }
  })
}

// Shows the page of a move's matches that has the cursor on it.
pub fn matches(state: App, anchor: Address, places: [Address]) {
  street = state.game.estate
  mover = street.occupant(anchor)
  title = if mover is some(id) {
    "Homes for {words.name(street, id)}"
  } else {
    "Takers for {words.address(street, anchor)}"
  }

  first = (places.find(state.cursor) else 0) / lines * lines
  side_card("{title} ({places.size})", () => {
    for place in places[first..].first_items(lines) {
      id = mover else street.occupant(place) else panic("a taker lives there")
      match_row(
        street,
        id,
        if mover is none { anchor } else { place },
        place,
        is_selected: place == state.cursor,
      )
    }
  })
}

fn match_row(street: Estate, id: Id, to: Address, shown: Address, is_selected: Bool) {
  home = street.home(to) else panic("only a home is accepted")
  rooms = picture.rooms_in_use(street.households[id].family, home)
  nearness = street.nearness_to_friends(id, to)
  neighbors = street.old_neighbors_near(id, to).size
  ui.styled_text(
    [
      Run {
        text: "{words.name(street, id).pad_end(5)}{words.address(street, shown).pad_end(10)}{rooms.pad_end(4)}",
        style: tui.Style { reverse: is_selected },
      },
      Run {
        text: "  ♥ {nearness}".pad_end(6),
        style: if nearness > 0 { palette.friend } else { palette.muted },
      },
      Run {
        text: "  ● {neighbors}",
        style: if neighbors > 0 { palette.neighbor } else { palette.muted },
      },
    ],
    wraps: false,
  )
}

// The main card has the selected chain's moves, and the side card has a row for each chain. Those
// fit on one page, since each has its own count of ill-housed, which only its movers can change.
pub fn offered_chains(state: App, offered: [Offer], selected: Size) {
  street = state.game.estate
  main_card("The moves, in order", () => {
    moves = offered[selected].moves
    for move in moves { ui.label(words.offered_move(street, move.mover, move.to)) }

    // There's room for three names, and no more families than that change in a year.
    warned_of = offers.ill_housed_next_year(street, moves)
    if not warned_of.is_empty() {
      ui.label(words.offer_warning(street, warned_of), style: palette.trouble)
    }
  })

  chosen = state.selected() else panic("the cursor stays on the household")
  side_card("Chains for {words.name(street, chosen)} ({offered.size})", () => {
    for row, offer in offered { offer_row(offer, is_selected: row == selected) }
  })
}

fn offer_row(offer: Offer, is_selected: Bool) {
  outcome = offer.outcome
  ui.styled_text(
    [
      Run {
        text: offer.moves.size.with_noun("move", "moves").pad_end(7),
        style: tui.Style { reverse: is_selected },
      },
      Run { text: "  ● {outcome.neighbors}".pad_end(6), style: palette.neighbor },
      Run {
        text: "  ill-housed {outcome.ill_housed}",
        style: if outcome.ill_housed > 0 { palette.trouble } else { palette.plain },
      },
    ],
    wraps: false,
  )
}

// The works are on the street for all to see, so the families come first.
pub fn news(current: Game) {
  street = current.estate
  side_card("Year {current.year}", () => {
    var works = List<Text>()
    for item in current.news {
      match item {
        :opened(name) => works.push("{name} opened")
        :cleared(name) => works.push("{name} is gone")
        :changed(id, change) => {
          style = if street.hardship(id) is none { palette.plain } else { palette.trouble }
          ui.label("{words.name(street, id)}: {change.report}", style: style)
        }
      }
    }

    coming = street.households.filter_map(resident => {
      change = try resident.family.outlook
      "{resident.family.name} {change.mark}"
    })

    if not coming.is_empty() { ui.label("Soon: {coming.join(" ")}", style: palette.machine) }
    if not works.is_empty() { ui.label(works.join(", "), style: palette.good) }
  })
}
