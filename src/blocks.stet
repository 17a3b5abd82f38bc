// The ground and the buildings. The estate is one street of plots, and a block has two apartments
// on each floor.
import ./rules

pub const plot_count = 7
pub const max_floors = 4

pub type PlotNumber = Int where 0 <= it < plot_count
pub type Floor = Int where 0 <= it < max_floors  // The ground floor is 0.
pub type Bedrooms = Int where 1 <= it <= 3
pub type Side = left | right

pub data Address { plot: PlotNumber, floor: Floor, side: Side }

// The bedrooms of the two apartments on each floor, from the ground up.
pub type Floors = List<(Bedrooms, Bedrooms)> where 1 <= it.size <= max_floors

pub data Block { name: Text, floors: Floors, has_lift: Bool = false, is_old: Bool = false }

// What an apartment offers to whoever lives in it.
pub data Home { bedrooms: Bedrooms, is_step_free: Bool, is_old: Bool }

pub type Plot = spare | rising(block: Block, years_left: Int) | standing(Block) | falling(Block)

pub table Nearness | points: Size | words: Str {
  next_door        | 3            | "next door"
  same_block       | 2            | "same block"
  next_block       | 1            | "next block"
  far              | 0            | "far off"
}

// The number on the door. They start from 1, at the left of the ground floor.
pub fn Address.door(self) -> Int { 2 * @floor + Int(@side) + 1 }

// Two homes are next door if they share a landing, or one is directly above the other.
pub fn is_next_door(a: Address, b: Address) -> Bool {
  claim result == rules.are_next_door(a, b)

  a.plot == b.plot and (a.floor - b.floor).abs() + (Int(a.side) - Int(b.side)).abs() == 1
}

pub fn nearness(a: Address, b: Address) -> Nearness {
  claim result.points == rules.points(a, b)

  if is_next_door(a, b) { return :next_door }
  match (a.plot - b.plot).abs() {
    0 => :same_block
    1 => :next_block
    else => :far
  }
}

pub proof fn nearness_is_mutual(a: Address, b: Address) { claim nearness(a, b) == nearness(b, a) }

// Returns none unless there's an apartment there that people can live in.
pub fn Plot.home(self, floor: Floor, side: Side) -> Home? {
  claim (result is not none) == (self is :standing(block) and floor < block.floors.size)
  claim if result is some(home) and self is :standing(block) {
    home.is_step_free == (floor == 0 or block.has_lift)
  }

  :standing(block) = self else return none
  (left, right) = try block.floors.get(floor)
  Home {
    bedrooms: if side is :left { left } else { right },
    is_step_free: floor == 0 or block.has_lift,
    is_old: block.is_old,
  }
}

pub fn Plot.block(self) -> Block? {
  match self {
    :spare => none
    :rising(block, _) | :standing(block) | :falling(block) => block
  }
}

// A demolition takes one year.
pub fn Plot.pass_year(edit self) {
  self = match self {
    :rising(block, years_left) if years_left > 1 => :rising(block, years_left - 1)
    :rising(block, _) | :standing(block) => :standing(block)
    :spare | :falling(_) => :spare
  }
}

// Lists every place on the street where an apartment could be, by plot and then by door.
pub fn all_addresses() -> List<Address> {
  claim every address: Address { result.has(address) }

  var addresses = List<Address>()
  for plot in 0..plot_count {
    for floor in 0..max_floors {
      for side in Side.all { addresses.push(Address { plot, floor, side }) }
    }
  }

  addresses
}
