fn home(bedrooms: Bedrooms, is_step_free: Bool) -> Home {
  Home { bedrooms, is_step_free, is_old: false }
}

test "two people share a bedroom" {
  sizes: List<People> = [1, 2, 3, 4, 5, 6]
  needs = sizes.map(people => Family { name: "Diaz", people, age: 40 }.bedrooms_needed())
  expect needs == [1, 1, 2, 2, 3, 3]
}

test "a home has to be large enough, and step-free for those who need it" {
  family = Family { name: "Diaz", people: 3, age: 70, needs_step_free: true }
  expect family.shortfall(home(1, true)) == :too_small
  expect family.shortfall(home(2, false)) == :stairs
  expect family.shortfall(home(each(2, 3), true)) is none
}

test "a forecast comes true once" {
  var family = Family { name: "Diaz", people: 2, age: 30, outlook: :birth }
  family.grow_older()
  family.grow_older()
  expect family == Family { name: "Diaz", people: 3, age: 32 }
}

test "a frail parent needs a bed and no stairs" {
  var family = Family { name: "Diaz", people: 4, age: 50, outlook: :grandparent }
  family.grow_older()
  expect family.bedrooms_needed() == 3 and family.needs_step_free
}

test "frailty rules out stairs for good" {
  var family = Family { name: "Diaz", people: 2, age: 80, outlook: :frailty }
  expect family.shortfall(home(1, false)) is none
  family.grow_older()
  expect family.people == 2 and family.shortfall(home(1, false)) == :stairs

  family.outlook = :death
  family.grow_older()
  expect family.people == 1 and family.shortfall(home(1, false)) == :stairs
}

test "the mark that warns of a change says what it will do" {
  change = each(Change.all)
  var family = Family { name: "Diaz", people: 3, age: 50, outlook: change }
  family.grow_older()
  growth = ["-1", "", "+1"][family.people - 2]
  expect change.mark == "{growth}{if family.needs_step_free { "▼" } else { "" }}"
}

test "no possible change empties a household or outgrows the largest home" {
  var family = Family { name: "Diaz", people: each(1..7), age: each(20, 45, 50, 70, 90) }
  change = each(Change.all)
  if family.can_undergo(change) { family.outlook = change }
  family.grow_older()
  expect family.people >= 1 and family.shortfall(home(3, true)) is none
}
