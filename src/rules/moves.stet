// Which free homes a household accepts, why it refuses the rest, and what a move changes.
part of rules

spec fn is_free_and_fits(street: Estate, mover: Household, to: Address) -> Bool {
  is_free(street, to) and meets_needs(street.plots, mover.family, to)
}

spec fn loses_friends(street: Estate, mover: Household, to: Address) -> Bool {
  nearness_to_friends(street.households, mover.friends, to)
    < nearness_to_friends(street.households, mover.friends, mover.address)
}

pub spec fn accepts(street: Estate, mover: Household, to: Address) -> Bool {
  is_step_back = is_in_old_block(street.plots, to) or loses_friends(street, mover, to)
  is_free_and_fits(street, mover, to) and not (is_settled(street.plots, mover) and is_step_back)
}

// A household never gives a false reason for refusing a home, though there may be others too.
pub spec fn is_true_reason(street: Estate, mover: Household, to: Address, reason: Refusal) -> Bool {
  :standing(block) = street.plots[to.plot] else return reason is :no_home
  (left, right) = block.floors.get(to.floor) else return reason is :no_home
  match reason {
    :no_home => false
    :occupied => not is_free(street, to)
    :unfit(:too_small) => mover.family.people > 2 * if to.side is :left { left } else { right }
    :unfit(:stairs) => mover.family.needs_step_free and to.floor > 0 and not block.has_lift
    :old_block => is_settled(street.plots, mover) and block.is_old
    :farther_from_friends => is_settled(street.plots, mover) and loses_friends(street, mover, to)
  }
}

// No two of these reasons for having nowhere to go are true at once.
pub spec fn is_true_impasse(street: Estate, mover: Household, reason: Impasse) -> Bool {
  has_fit = any to: Address { is_free_and_fits(street, mover, to) }
  has_new_fit = any to: Address {
    is_free_and_fits(street, mover, to) and not is_in_old_block(street.plots, to)
  }

  match reason {
    :none_fit => not has_fit
    :only_old_fit => is_settled(street.plots, mover) and has_fit and not has_new_fit
    :new_are_farther => is_settled(street.plots, mover) and has_new_fit and every to: Address {
      if is_free_and_fits(street, mover, to) and not is_in_old_block(street.plots, to) {
        loses_friends(street, mover, to)
      }
    }
  }
}

// One household has a new address, and nothing else on the estate has changed.
pub spec fn is_one_move(before: Estate, after: Estate, mover: Id, to: Address) -> Bool {
  after.plots == before.plots
    and after.households.size == before.households.size
    and every at, was in before.households {
      after.households[at] == if at == Int(mover) { Household { ..was, address: to } } else { was }
    }
}
