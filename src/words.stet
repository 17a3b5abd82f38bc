// How the interface puts the estate into words.
import ./blocks { Address, Home, Nearness }
import ./estate { Estate, Id, Obstacle, Refusal }
import ./families { Family, Shortfall }
import ./game { Game }
import ./offers

pub fn name(street: Estate, id: Id) -> Text { street.households[id].family.name }

pub fn address(street: Estate, place: Address) -> Text {
  block = street.plots[place.plot].block() else panic("only a home's address is shown")
  "{block.name} {place.door()}"
}

pub fn bedrooms(count: Int) -> Text { count.with_noun("bedroom", "bedrooms") }

pub fn needs(family: Family) -> Text {
  access = if family.needs_step_free { ", no stairs" } else { "" }
  "{family.people.with_noun("person", "people")}: {bedrooms(family.bedrooms_needed())}{access}"
}

pub fn home(place: Home) -> Text {
  "{bedrooms(place.bedrooms)}, {if place.is_step_free { "step-free" } else { "up stairs" }}"
}

pub table shortfall(lack: Shortfall) -> Str {
  :too_small => "too small"
  :stairs    => "can't climb"
}

// Says how near a household's friends would be if it lived at `place`.
pub fn friends(street: Estate, id: Id, place: Address) -> Text {
  groups = Nearness.all.filter_map(nearness => {
    there = street.households[id].friends.filter(
      friend => blocks.nearness(place, street.households[friend].address) == nearness
    )
    if there.is_empty() { return none }
    "{there.map(friend => name(street, friend)).join(", ")} {nearness.words}"
  })

  if groups.is_empty() { "They keep to themselves." } else { "Friends: {groups.join("; ")}." }
}

pub fn proposal(street: Estate, id: Id, to: Address) -> Text {
  "{name(street, id)}: {address(street, street.households[id].address)} → {address(street, to)}"
}

pub fn offered_move(street: Estate, id: Id, to: Address) -> Text {
  line = proposal(street, id, to)
  change = street.households[id].family.outlook else return line
  "{line} (soon {change.mark})"
}

pub fn offer_warning(street: Estate, movers: [Id]) -> Text {
  "Won't suit next year: {movers.map(id => name(street, id)).join(", ")}"
}

// Reports a move that has been made.
pub fn move(street: Estate, id: Id, from: Address) -> Text {
  moved = "{name(street, id)} moved to {address(street, street.households[id].address)}"
  if street.plots[from.plot] is :standing(block) and street.is_empty_old_block(from.plot) {
    return "{moved}. {block.name} is empty. Press d for the wrecking ball."
  }

  "{moved}, which frees {address(street, from)}."
}

pub fn swapped(street: Estate, first: Id, second: Id) -> Text {
  "{name(street, first)} and {name(street, second)} swapped homes."
}

// A free home's card has room for this many names.
const named_movers = 10

pub fn made_chain(street: Estate, movers: [Id]) -> Text {
  unnamed = movers.size - named_movers
  earlier = if unnamed > 0 { "{unnamed.with_noun("move", "moves")} ← " } else { "" }
  names = movers.last_items(named_movers).map(id => name(street, id))
  "Chain of {movers.size}: {earlier}{names.join(" ← ")} ← ?"
}

pub fn refusal(street: Estate, id: Id, reason: Refusal) -> Text {
  family = street.households[id].family
  match reason {
    :no_home => "Nobody can live there now."
    :occupied => "That home is taken."
    :unfit(:too_small) => "{family.name} needs {bedrooms(family.bedrooms_needed())}."
    :unfit(:stairs) => "{family.name} can't climb the stairs."
    :old_block => "{family.name} won't go back to an old block."
    :farther_from_friends => "{family.name} won't move away from friends."
  }
}

// Says why no move can begin from this home.
pub fn no_match(street: Estate, place: Address) -> Text {
  id = street.occupant(place) else return "Nobody would take this home."
  family = street.households[id].family
  match street.impasse(id) {
    :none_fit => {
      hint = if street.offers_for(id).is_empty() { "" } else { " Press c for a chain." }
      "No free home suits {family.name} ({needs(family)}).{hint}"
    }
    :only_old_fit => "{family.name} is settled, and won't go back to an old block."
    :new_are_farther =>
      "{family.name} is settled, and every free new home that fits is farther from friends."
  }
}

pub fn no_chain(street: Estate, id: Id) -> Text {
  "No chain of up to {offers.max_moves} moves works for {name(street, id)}."
}

pub fn no_swap(street: Estate, id: Id) -> Text { "Nobody can swap with {name(street, id)}." }

pub fn obstacle(reason: Obstacle) -> Text {
  match reason {
    :not_spare => "That ground isn't spare."
    :not_standing => "There's no block standing here to demolish."
    :lived_in(count) => "The wrecking ball waits: {count.with_noun("household still lives", "households still live")} here."
  }
}

// Suggests what to do next.
pub fn advice(current: Game) -> Text {
  street = current.estate
  for number, plot in street.plots {
    if plot is :standing(block) and street.is_empty_old_block(number) {
      return "{block.name} is empty. Go to it, and press d for the wrecking ball."
    }
  }

  if street.old_blocks_left() == 0 {
    return "The old blocks are gone. Make any last changes, and press f to finish."
  }

  if current.year == game.last_year { return "This is the last year. Press n for the closing map." }
  if street.plots.any(plot => plot is :spare) {
    return "There's spare ground. Press b to build on it."
  }

  if street.has_works() { return "Work is under way. Press n for next year." }

  "Empty an old block. Press Enter on a household, or on a free home."
}
