// Which homes are near each other, and what a home is to the household that lives in it.
part of rules

pub spec fn are_next_door(a: Address, b: Address) -> Bool {
  shares_landing = a.floor == b.floor and a.side != b.side
  is_stacked = a.side == b.side and (a.floor == b.floor + 1 or b.floor == a.floor + 1)
  a.plot == b.plot and (shares_landing or is_stacked)
}

// What one friend adds to a home's nearness to friends.
pub spec fn points(home: Address, friend: Address) -> Int {
  if are_next_door(home, friend) { return 3 }
  if home.plot == friend.plot { return 2 }
  if home.plot == friend.plot + 1 or friend.plot == home.plot + 1 { 1 } else { 0 }
}

pub spec fn nearness_to_friends(households: [Household], friends: [Id], home: Address) -> Int {
  friends.sum(id => if households.get(Int(id)) is some(friend) {
    points(home, friend.address)
  } else {
    0
  })
}

pub spec fn bedrooms(plots: Plots, address: Address) -> Int {
  :standing(block) = plots[address.plot] else return 0
  (left, right) = block.floors.get(address.floor) else return 0
  if address.side is :left { left } else { right }
}

spec fn is_in_old_block(plots: Plots, address: Address) -> Bool {
  plots[address.plot] is :standing(block) and block.is_old
}

pub spec fn is_in_empty_old_block(street: Estate, address: Address) -> Bool {
  is_in_old_block(street.plots, address)
    and every household in street.households { household.address.plot != address.plot }
}

pub spec fn is_free(street: Estate, address: Address) -> Bool {
  every household in street.households { household.address != address }
}

pub spec fn meets_needs(plots: Plots, family: Family, address: Address) -> Bool {
  :standing(block) = plots[address.plot] else return false
  (left, right) = block.floors.get(address.floor) else return false
  beds = 2 * if address.side is :left { left } else { right }
  has_stairs = address.floor > 0 and not block.has_lift
  family.people <= beds and not (family.needs_step_free and has_stairs)
}

pub spec fn is_ill_housed(street: Estate, id: Id) -> Bool {
  street.households.get(Int(id)) is some(household)
    and not meets_needs(street.plots, household.family, household.address)
}

pub spec fn well_housed(street: Estate) -> Int {
  street.households.count(
    household => meets_needs(street.plots, household.family, household.address)
  )
}

pub spec fn is_settled(plots: Plots, household: Household) -> Bool {
  meets_needs(plots, household.family, household.address)
    and plots[household.address.plot] is :standing(block)
    and not block.is_old
}
