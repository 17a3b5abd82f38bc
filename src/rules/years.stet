// What building and demolition do to a plot, and what a year does to the plots and the families.
part of rules

pub spec fn changes_only_plot(before: Estate, after: Estate, plot: PlotNumber) -> Bool {
  after.households == before.households and every other in 0..plot_count {
    if other != plot { after.plots[other] == before.plots[other] }
  }
}

pub spec fn is_built_to(block: Block, design: Design) -> Bool {
  block.has_lift == (design is :lift_house | :tower) and not block.is_old
}

pub spec fn years_to_build(design: Design) -> Int {
  match design {
    :walk_up | :family_house => 1
    :lift_house | :tower => 2
  }
}

// It's the same block that's falling, so an old one still counts as old.
pub spec fn is_pulled_down(before: Plot, after: Plot) -> Bool {
  before is :standing(block) and after == :falling(block)
}

// A year's work by the builders or the wreckers. Time alone never brings a block down.
pub spec fn is_plot_a_year_on(before: Plot, after: Plot) -> Bool {
  match before {
    :spare | :falling(_) => after is :spare
    :standing(_) => after == before
    :rising(block, years) if years > 1 => after == :rising(block, years - 1)
    :rising(block, _) => after == :standing(block)
  }
}

// The family with next year's needs, or none if no family could be that size.
spec fn as_forecast(before: Family) -> Family? {
  (growth, turns_frail) = match before.outlook {
    none => (0, false)
    some(:birth | :partner) => (1, false)
    some(:grandparent) => (1, true)
    some(:leaving | :death) => (-1, false)
    some(:frailty) => (0, true)
  }

  Family {
    ..before,
    people: try families.People.of(before.people + growth),
    needs_step_free: before.needs_step_free or turns_frail,
  }
}

pub spec fn will_meet_needs(street: Estate, id: Id, address: Address) -> Bool {
  street.households.get(Int(id)) is some(household)
    and as_forecast(household.family) is some(family)
    and meets_needs(street.plots, family, address)
}

// What was forecast comes true, once, and nothing else happens to a family but a birthday.
pub spec fn is_family_a_year_on(before: Family, after: Family) -> Bool {
  as_forecast(before) is some(expected)
    and after.people == expected.people
    and after.needs_step_free == expected.needs_step_free
    and after.age == before.age + 1
    and after.outlook is none
}

pub spec fn same_addresses(now: [Household], before: [Household]) -> Bool {
  now.size == before.size and every i in 0..now.size { now[i].address == before[i].address }
}

// The coming year's forecasts are made at the turn of the year too, so they're left out.
pub spec fn is_a_year_on(before: Estate, after: Estate) -> Bool {
  is_work_done = every plot in 0..plot_count {
    is_plot_a_year_on(before.plots[plot], after.plots[plot])
  }

  is_work_done and every at, was in before.households {
    after.households.get(at) is some(now)
      and now.address == was.address
      and is_family_a_year_on(was.family, Family { ..now.family, outlook: none })
  }
}
