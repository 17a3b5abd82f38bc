import ./samples { at, id_of, small_estate }

test "at first every old neighbor is next door" {
  expect of(small_estate()) == Tally {
    old_blocks_left: 1,
    neighbors: Share { count: 2, total: 2 },
    friendships: Share { count: 1, total: 2 },
    suited: Share { count: 4, total: 4 },
  }
}

test "neighbors count again once they're reunited, but new ones never do" {
  var street = small_estate()
  street.move(id_of(street, "Diaz"), at(2, 0, :right))
  expect of(street).neighbors == Share { count: 0, total: 2 }

  street.build(1, :lift_house, "Iris")
  for _ in 0..2 { street.pass_year() }
  street.move(id_of(street, "Chen"), at(1, 1, :left))
  street.move(id_of(street, "Khan"), at(1, 2, :left))
  expect of(street).neighbors.count == 0

  street.move(id_of(street, "Diaz"), at(1, 1, :right))
  expect of(street).neighbors == Share { count: 1, total: 2 }
}

test "friends count by where they live now" {
  var street = small_estate()
  street.move(id_of(street, "Chen"), at(2, 1, :left))
  expect of(street).friendships == Share { count: 0, total: 2 }
  street.move(id_of(street, "Diaz"), at(2, 0, :right))
  expect of(street).friendships == Share { count: 2, total: 2 }
}

test "a household is ill-housed for want of a bedroom, and for stairs that it can't climb" {
  var street = small_estate()
  ruiz = id_of(street, "Ruiz")
  street.move(ruiz, at(2, 1, :right))
  street.forecast(id_of(street, "Chen"), :birth)
  street.pass_year()
  expect of(street).suited == Share { count: 3, total: 4 }

  while not street.households[ruiz].family.can_undergo(:frailty) { street.pass_year() }
  street.forecast(ruiz, :frailty)
  street.pass_year()
  expect street.hardship(ruiz) == :stairs and of(street).suited == Share { count: 2, total: 4 }
}

fn verdict_for(old_blocks_left: Size, neighbors: Int, suited: Int) -> Verdict {
  Tally {
    old_blocks_left,
    neighbors: Share { count: neighbors, total: 100 },
    friendships: Share { count: 0, total: 0 },
    suited: Share { count: suited, total: 100 },
  }.verdict()
}

test "keeping everyone together by building nothing earns no stars" {
  expect verdict_for(1, 100, 100).stars == 0
}

test "the verdict goes by neighbors kept, and the best needs homes that suit" {
  expect verdict_for(0, 39, 100) == :scattered
  expect verdict_for(0, each(40, 69), 100) == :mixed
  expect verdict_for(0, 70, 89) == :cramped
  expect verdict_for(0, 70, 90) == :together
}
