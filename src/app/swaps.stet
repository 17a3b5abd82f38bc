// Choosing a swap, and making it.
part of app

pub fn App.begin_swap(edit self) {
  first = @selected() else return @refuse("Choose a household, and press s to swap.")
  @cursor =
    @game.estate.swap_choices(first).first() else return @refuse(words.no_swap(@game.estate, first))
  @mode = :choosing_swap(first)
}

// Lists the homes of those who'd agree to the swap that's being chosen.
pub fn App.partners(self) -> List<Address> {
  claim if @mode is :choosing_swap(first) {
    every place: Address {
      result.has(place) == rules.has_partner_at(@game.estate, @game.estate.households[first], place)
    }
  }

  :choosing_swap(first) = @mode else return []
  @game.estate.swap_choices(first)
}

// Returns who would swap with whom, if the cursor were confirmed.
pub fn App.proposed_swap(self) -> (Id, Id)? {
  :choosing_swap(first) = @mode else return none
  second = try @selected()
  if second == first { none } else { (first, second) }
}

pub fn App.confirm_swap(edit self) {
  claim is_undoable(old self, self)
  claim if old @mode is :choosing_swap(first)
      and (old @game).estate.households.get(Int(first)) is some(mover) {
    swaps_or_does_nothing(old self, self, mover)
  }

  (first, second) = @proposed_swap() else return @refuse("A swap needs two households.")
  var next = copy @game
  next.swap(first, second) catch refusal {
    return @refuse(words.refusal(@game.estate, refusal.refuser, refusal.reason))
  }

  @go_on_to(next)
  @notice = Notice { text: words.swapped(@game.estate, first, second) }
  @mode = :browsing
}

// If the cursor is on a household that can swap with `mover`, they swap, as one step. Otherwise
// nothing is done.
spec fn swaps_or_does_nothing(before: App, after: App, mover: Household) -> Bool {
  street = before.game.estate
  if not rules.has_partner_at(street, mover, before.cursor) { return is_same_game(before, after) }
  is_one_step(before, after)
    and game.changes_only_estate(before.game, after.game)
    and any partner in street.households {
      partner.address == before.cursor
        and rules.is_one_swap(street, after.game.estate, mover, partner)
    }
}
