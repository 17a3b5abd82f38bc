import ./samples { at, id_of, small_estate }

// Returns the left of the picture, from this many rows above its foot.
fn foot_of(street: Estate, rows: Size) -> List<Text> {
  var frame = Frame.new((80, min_rows))
  draw(edit frame, street, 0, 0, _ => :plain)
  frame.text().lines().last_items(rows).map(line => {
    var left = ""
    for char in line.char_list().first_items(34) { left.push_char(char) }
    left.trim_end()
  })
}

test "the picture shows each home, who lives there and their ties" {
  expect foot_of(small_estate(), 8) == [
    " ┌╌╌╌╌┬╌╌╌╌┐           ┏━━━━┳━━━━┓",
    " ╎Khan╎free╎           ┃free┃free┃",
    " ╎▮▮  ╎▯   ╎   ▄█▄     ┃▯▯▯ ┃▯   ┃",
    " ├╌╌●╌┼╌╌╌╌┤  ▐███▌ ▄  ┠────╂────┨",
    " ╎Diaz♥Chen╎   ▀█▀ ███ ┃Ruiz┃free┃",
    " ╎▮▼  ╎▮▮  ╎ ,  ┃ . ┃ ,┃▮▯  ┃▯▯  ┃",
    "▀┴────┴────┴▀▀▀▀▀▀▀▀▀▀▀┻━━━━┻━━━━┻",
    "   ▸ Ash ◂     spare      Holly",
  ]
}

test "friends who weren't neighbors have a mark of their own" {
  var street = small_estate()
  street.move(id_of(street, "Diaz"), at(2, 0, :right))
  expect foot_of(street, 4)[0] == " ╎free╎Chen╎   ▀█▀ ███ ┃Ruiz♡Diaz┃"
}

test "a need that isn't met shows without color" {
  family = Family { name: "Diaz", people: 5, age: 50, needs_step_free: true }
  expect rooms_in_use(family, Home { bedrooms: 2, is_step_free: false, is_old: true }) == "▮▮!✗"
}
