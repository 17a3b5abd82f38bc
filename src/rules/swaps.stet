// Which households can swap, why they refuse, and what a swap changes.
part of rules

// The households once `a` and `b` have each other's address.
spec fn exchanged(households: [Household], a: Household, b: Household) -> [Household] {
  households.map(household => if household.address == a.address {
    Household { ..household, address: b.address }
  } else if household.address == b.address {
    Household { ..household, address: a.address }
  } else {
    household
  })
}

pub spec fn nearness_after_swap(street: Estate, mover: Household, partner: Household) -> Int {
  nearness_to_friends(exchanged(street.households, mover, partner), mover.friends, partner.address)
}

spec fn loses_friends_by_swap(street: Estate, mover: Household, partner: Household) -> Bool {
  nearness_after_swap(street, mover, partner)
    < nearness_to_friends(street.households, mover.friends, mover.address)
}

pub spec fn accepts_swap(street: Estate, mover: Household, partner: Household) -> Bool {
  is_step_back =
    is_in_old_block(street.plots, partner.address) or loses_friends_by_swap(street, mover, partner)
  meets_needs(street.plots, mover.family, partner.address)
    and not (is_settled(street.plots, mover) and is_step_back)
}

pub spec fn can_swap(street: Estate, a: Household, b: Household) -> Bool {
  a.address != b.address and accepts_swap(street, a, b) and accepts_swap(street, b, a)
}

// Somebody lives at `place` who can swap with this household.
pub spec fn has_partner_at(street: Estate, mover: Household, place: Address) -> Bool {
  any other in street.households { other.address == place and can_swap(street, mover, other) }
}

pub spec fn is_true_swap_reason(
  street: Estate,
  mover: Household,
  partner: Household,
  reason: Refusal,
) -> Bool {
  match reason {
    :no_home | :occupied => false
    :unfit(_) | :old_block => is_true_reason(street, mover, partner.address, reason)
    :farther_from_friends =>
      is_settled(street.plots, mover) and loses_friends_by_swap(street, mover, partner)
  }
}

// Two households have each other's address, and nothing else on the estate has changed.
pub spec fn is_one_swap(before: Estate, after: Estate, a: Household, b: Household) -> Bool {
  after.plots == before.plots and after.households == exchanged(before.households, a, b)
}
