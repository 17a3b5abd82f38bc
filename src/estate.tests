import ./samples { at, id_of, small_estate }

test "a move takes one home and frees another" {
  var street = small_estate()
  chen = id_of(street, "Chen")
  street.move(chen, at(2, 0, :right))
  expect street.occupant(at(2, 0, :right)) == chen
  expect street.empty_homes()
    == [at(0, 0, :right), at(0, 1, :right), at(2, 1, :left), at(2, 1, :right)]
}

test "a household refuses what isn't an empty home that meets its needs" {
  var street = small_estate()
  diaz = id_of(street, "Diaz")
  expect street.move(diaz, each(at(1, 0, :left), at(2, 2, :left))) fails :no_home
  expect street.move(diaz, each(at(2, 0, :left), at(0, 0, :left))) fails :occupied
  expect street.move(diaz, at(2, 1, :left)) fails :unfit(:stairs)
  expect street.move(id_of(street, "Khan"), at(2, 1, :right)) fails :unfit(:too_small)
  expect street.households == small_estate().households
}

test "a household prefers the home nearest its friends" {
  var street = small_estate()
  khan = id_of(street, "Khan")
  street.befriend(khan, id_of(street, "Diaz"))
  street.move(id_of(street, "Chen"), at(2, 1, :left))
  expect street.choices(khan) == [at(0, 0, :right), at(2, 0, :right)]  // The first is old.
}

test "every friend counts toward how near a home is" {
  var street = small_estate()
  chen = id_of(street, "Chen")
  street.befriend(chen, id_of(street, "Ruiz"))
  street.move(id_of(street, "Diaz"), at(2, 0, :right))
  street.befriend(chen, id_of(street, "Khan"))
  expect street.nearness_to_friends(chen, at(2, 1, :left)) == 2 + 3 + 0
  expect street.nearness_to_friends(chen, at(0, 1, :right)) == 0 + 0 + 3
}

test "with no friend near, it prefers a new home, and then the smaller" {
  street = small_estate()
  expect street.choices(id_of(street, "Khan")) == [at(2, 0, :right), at(2, 1, :left)]
}

test "a new home comes before an old one, even if the old one is a closer fit" {
  var street = small_estate()
  street.move(id_of(street, "Chen"), at(2, 1, :left))
  street.build(1, :family_house, "Iris")
  street.pass_year()
  choices = street.choices(id_of(street, "Khan"))
  expect choices.size == 6 and choices[0] == at(2, 0, :right) and choices[5] == at(0, 0, :right)
}

test "a settled household won't leave its friends, but one in an old block will" {
  var street = small_estate()
  street.move(id_of(street, "Diaz"), at(2, 0, :right))
  ruiz = id_of(street, "Ruiz")
  expect street.move(ruiz, at(2, 1, :left)) fails :farther_from_friends
  expect street.choices(ruiz) == [at(2, 1, :right)]  // This is still next door to Diaz.

  var fresh = small_estate()
  fresh.move(id_of(fresh, "Chen"), at(2, 1, :left))
}

test "a settled household refuses an old home, even one that's nearer its friends" {
  var street = small_estate()
  ruiz = id_of(street, "Ruiz")
  expect street.nearness_to_friends(ruiz, at(0, 1, :right))
    > street.nearness_to_friends(ruiz, at(2, 0, :left))
  expect street.move(ruiz, at(0, 1, :right)) fails :old_block
}

test "a settled household speaks of bedrooms or stairs before an old block" {
  var street = small_estate()
  (diaz, khan) = (id_of(street, "Diaz"), id_of(street, "Khan"))
  street.move(diaz, at(2, 0, :right))
  street.move(khan, at(2, 1, :left))
  expect street.refusal(diaz, at(0, 1, :right)) == :unfit(:stairs)
  expect street.refusal(khan, at(0, 1, :right)) == :unfit(:too_small)
}

test "a block opens only when its years of building are over" {
  var street = small_estate()
  design = each(Design.all)
  street.build(1, design, "Iris")
  for _ in 0..design.years {
    expect street.move(id_of(street, "Diaz"), at(1, 0, :left)) fails :no_home
    street.pass_year()
  }

  street.move(id_of(street, "Diaz"), at(1, 0, :left))
}

test "each design opens on time, with the bedrooms and the stairs that it promises" {
  (design, years, bedrooms, step_free_homes) = each(
    (Design.walk_up, 1, "1 2 2 3 2 2", 2),
    (Design.family_house, 1, "3 3 3 3", 2),
    (Design.lift_house, 2, "3 2 2 1 2 3", 6),
    (Design.tower, 2, "3 2 2 1 1 2 1 1", 8),
  )

  var street = small_estate()
  street.build(1, design, "Iris")
  for _ in 0..years {
    expect street.plots[1] is :rising(_, _)
    street.pass_year()
  }

  homes =
    street.empty_homes().filter(place => place.plot == 1).filter_map(place => street.home(place))
  expect homes.map(home => "{home.bedrooms}").join(" ") == bedrooms
  expect homes.count(home => home.is_step_free) == step_free_homes
}

test "only spare ground can be built on" {
  var street = small_estate()
  street.build(1, :tower, "Iris")
  expect street.build(each(0, 1, 2), :walk_up, "Juniper") fails :not_spare
}

test "demolition waits for the last household, and then takes a year" {
  var street = small_estate()
  street.build(1, :walk_up, "Iris")
  street.pass_year()
  expect street.demolish(0) fails :lived_in(3)
  street.move(id_of(street, "Diaz"), at(1, 0, :left))
  street.move(id_of(street, "Chen"), at(1, 0, :right))
  expect street.demolish(0) fails :lived_in(1)
  street.move(id_of(street, "Khan"), at(1, 1, :left))
  street.demolish(0)

  expect street.move(id_of(street, "Khan"), at(0, 1, :left)) fails :no_home
  expect street.demolish(each(0, 3)) fails :not_standing
  expect street.build(0, :walk_up, "Juniper") fails :not_spare
  expect street.old_blocks_left() == 1
  street.pass_year()
  expect street.plots[0] is :spare and street.old_blocks_left() == 0
}

test "a family that outgrows its new home keeps it, but will leave its friends for a larger one" {
  var street = small_estate()
  chen = id_of(street, "Chen")
  street.build(1, :walk_up, "Iris")
  street.pass_year()
  street.move(chen, at(1, 0, :right))
  expect street.refusal(chen, at(2, 1, :left)) == :farther_from_friends

  street.forecast(chen, :birth)
  street.pass_year()
  expect street.households[chen].address == at(1, 0, :right) and street.hardship(chen) == :too_small
  street.move(chen, at(2, 1, :left))
}

test "a home is offered first to whoever has friends near it" {
  street = small_estate()
  names = street.takers(at(2, 0, :right)).map(id => street.households[id].family.name)
  expect names == ["Diaz", "Chen", "Khan", "Ruiz"]
}

test "a swap exchanges two addresses, and nothing else" {
  var street = small_estate(), expected = small_estate().households
  (chen, khan) = (id_of(street, "Chen"), id_of(street, "Khan"))
  street.swap(chen, khan)
  expected[Int(chen)].address = at(0, 1, :left)
  expected[Int(khan)].address = at(0, 0, :right)
  expect street.households == expected and street.plots == small_estate().plots
}

test "either household can refuse a swap, and if both do, the first gives its reason" {
  var street = small_estate()
  (first, second, refuser, reason) = each(
    ("Chen", "Diaz", "Chen", Shortfall.too_small),
    ("Diaz", "Chen", "Chen", Shortfall.too_small),
    ("Diaz", "Khan", "Diaz", Shortfall.stairs),
    ("Khan", "Diaz", "Khan", Shortfall.too_small),
  )
  (a, b) = (id_of(street, first), id_of(street, second))
  expect street.swap_refusal(a, b)
    == SwapRefusal { refuser: id_of(street, refuser), reason: :unfit(reason) }
  expect street.swap(a, b) fails SwapRefusal { .. }
  expect street == small_estate()
}

test "a settled household won't swap into an old block, or away from its friends" {
  var street = small_estate()
  (chen, diaz, ruiz) = (id_of(street, "Chen"), id_of(street, "Diaz"), id_of(street, "Ruiz"))
  expect street.swap_refusal(chen, ruiz) == SwapRefusal { refuser: ruiz, reason: :old_block }

  street.move(diaz, at(2, 0, :right))
  street.move(chen, at(2, 1, :left))
  expect street.swap_refusal(chen, ruiz)
    == SwapRefusal { refuser: ruiz, reason: :farther_from_friends }
}

test "settled friends can swap with each other, since they stay as near" {
  var street = small_estate()
  (diaz, ruiz) = (id_of(street, "Diaz"), id_of(street, "Ruiz"))
  street.move(diaz, at(2, 0, :right))
  street.swap(diaz, ruiz)
  expect street.occupant(at(2, 0, :left)) == diaz and street.occupant(at(2, 0, :right)) == ruiz
}

test "a settled household counts a friend that it swaps with where that friend will be" {
  var street = small_estate()
  (chen, khan, ruiz) = (id_of(street, "Chen"), id_of(street, "Khan"), id_of(street, "Ruiz"))
  street.befriend(chen, khan)
  street.befriend(chen, ruiz)
  street.build(1, :walk_up, "Iris")
  street.pass_year()
  street.move(chen, at(2, 0, :right))
  street.move(khan, at(1, 0, :right))

  // Chen would be nearer Diaz by one and farther from Ruiz by two, and Khan would be no nearer.
  expect street.swap_refusal(chen, khan)
    == SwapRefusal { refuser: chen, reason: :farther_from_friends }
}

test "a household can swap only with those who'd agree" {
  street = small_estate()
  expect street.swap_choices(id_of(street, "Chen")) == [at(0, 1, :left)]
  expect street.swap_choices(id_of(street, each("Diaz", "Ruiz"))).is_empty()
}
