fn estate_for(seed: u32) -> Estate {
  var rng = random.new(seed)
  new_estate(edit rng)
}

test "there are six old blocks, one spare plot and two empty homes" (seed: u32) {
  street = estate_for(seed)
  expect street.old_blocks_left() == 6 and street.plots.count(plot => plot is :spare) == 1
  expect street.households.size == 34 and street.empty_homes().size == 2
}

test "everyone starts with their own name, in a home that suits them" (seed: u32) {
  street = estate_for(seed)
  expect Set.of(street.households.map(household => household.family.name)).size == 34
  expect street.ids().all(id => street.hardship(id) is none)
}

test "the old neighbors are those who are next door in year 1" (seed: u32) {
  expect estate_for(seed).households.all(household => household.first_address == household.address)
}

test "friendship is mutual" (seed: u32) {
  street = estate_for(seed)
  for id in street.ids() {
    expect street.households[id].friends.all(friend => street.households[friend].friends.has(id))
  }
}

test "a seed always gives the same estate" {
  expect estate_for(7).households == estate_for(7).households
  expect estate_for(7).households != estate_for(8).households
}

expect surnames.all(name => name.size <= 4)
