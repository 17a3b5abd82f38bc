import ./samples { at }

test "next door is across the landing, above or below, and nowhere else" {
  doors = all_addresses().filter(other => is_next_door(at(2, 1, :left), other))
  expect doors == [at(2, 0, :left), at(2, 1, :right), at(2, 2, :left)]
}

test "nearness falls off along the street" {
  home = at(2, 0, :right)
  expect nearness(home, at(2, 0, :left)) == :next_door
  expect nearness(home, at(2, 1, :left)) == :same_block
  expect nearness(home, at(3, 0, :left)) == :next_block
  expect nearness(home, at(0, 0, :right)) == :far
}

test "doors are numbered from the ground up" {
  expect all_addresses()[..8].map(address => address.door()) == [1, 2, 3, 4, 5, 6, 7, 8]
}

test "only a standing block has homes, and only as high as it goes" {
  block = Block { name: "Ash", floors: [(1, 2), (3, 1)] }
  plot = Plot.standing(block)
  expect plot.home(0, :right) == Home { bedrooms: 2, is_step_free: true, is_old: false }
  expect plot.home(1, :left) == Home { bedrooms: 3, is_step_free: false, is_old: false }
  expect plot.home(2, :left) is none
  expect each(Plot.spare, Plot.rising(block, 1), Plot.falling(block)).home(0, :left) is none
}
