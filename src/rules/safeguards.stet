// The harm that no change to the estate may do. The last three say again what the rules for moves
// and chains are meant to achieve, so on purpose they aren't written in terms of those rules.
part of rules

// A block that anyone lives in is left exactly as it was.
pub spec fn spares_lived_in_blocks(before: Estate, after: Estate) -> Bool {
  every household in before.households {
    after.plots[household.address.plot] == before.plots[household.address.plot]
  }
}

// The same households are there, and nobody's first address is rewritten.
pub spec fn loses_nobody(before: Estate, after: Estate) -> Bool {
  after.households.size == before.households.size and every at, was in before.households {
    after.households[at].family.name == was.family.name
      and after.households[at].first_address == was.first_address
  }
}

pub spec fn keeps_friendships(before: Estate, after: Estate) -> Bool {
  every at, was in before.households {
    after.households.get(at) is some(now) and now.friends == was.friends
  }
}

// A household changes its address only by a move that it accepts, or a swap that both accept.
pub spec fn moves_only_the_willing(before: Estate, after: Estate) -> Bool {
  every at, was in before.households {
    if after.households.get(at) is some(now) and now.address != was.address {
      accepts(before, was, now.address) or any partner in before.households {
        can_swap(before, was, partner) and is_one_swap(before, after, was, partner)
      }
    }
  }
}

// Only a change in its own needs unsettles a household, and it never moves farther from its
// friends. This doesn't rely on `accepts`, so that a loophole there can't be one here too.
pub spec fn keeps_the_settled(before: Estate, after: Estate) -> Bool {
  every at, was in before.households {
    if is_settled(before.plots, was) and after.households.get(at) is some(now) {
      has_new_needs = now.family.people != was.family.people
        or now.family.needs_step_free != was.family.needs_step_free
      is_as_near = nearness_to_friends(after.households, was.friends, now.address)
        >= nearness_to_friends(before.households, was.friends, was.address)
      (is_settled(after.plots, now) or has_new_needs) and (now.address == was.address or is_as_near)
    }
  }
}

// The household has a different home that suits it, nobody has lost one that suited them, and if
// its block is old, it has left and nobody has come. This doesn't rely on `is_chain`, so that a
// loophole there can't be one here too.
pub spec fn rehouses_harmlessly(before: Estate, after: Estate, chosen: Id) -> Bool {
  home = before.households.get(Int(chosen))?.address else return false
  every at, was in before.households {
    after.households.get(at) is some(now)
      and if now.address == was.address {
        at != Int(chosen)
      } else {
        meets_needs(after.plots, now.family, now.address)
          and not (is_in_old_block(before.plots, home) and now.address.plot == home.plot)
      }
  }
}

// Every old block that could be demolished before still can be. This doesn't rely on `is_chain`
// either.
pub spec fn holds_up_no_demolition(before: Estate, after: Estate) -> Bool {
  every now in after.households {
    if is_in_old_block(after.plots, now.address) {
      any was in before.households { was.address.plot == now.address.plot }
    }
  }
}
