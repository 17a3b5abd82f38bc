// Makes up the estate that a game begins with: six old blocks, nearly full, and one spare plot.
import random { Rng }
import ./blocks { Address, Bedrooms, Block, Home, plot_count }
import ./estate { Estate, Household, Plots }
import ./families { Family, People }

const old_block_names = ["Ash", "Birch", "Cedar", "Elder", "Fir", "Gorse"]
pub const old_block_count = old_block_names.size
const old_block_bedrooms: List<Bedrooms> = [1, 1, 2, 2, 2, 3]
const empty_at_first = 2
const distant_friendships = 4

// A name has to fit in an apartment on the map, which has room for four letters.
const surnames = [
  "Abdi", "Aziz", "Bell", "Berg", "Bose", "Boyd", "Chen", "Cole", "Cruz", "Diaz", "Dunn", "Ford",
  "Gill", "Gray", "Haas", "Hall", "Ivey", "Jung", "Kaya", "Kerr", "Khan", "Lund", "Mora", "Moss",
  "Nagy", "Nash", "Ojo", "Park", "Pham", "Popa", "Reid", "Ross", "Ruiz", "Sato", "Shah", "Tate",
  "Toth", "Tran", "Vega", "Ward", "Webb", "Wong", "Yang", "Zulu",
]

pub fn new_estate(edit rng: Rng) -> Estate {
  plots = old_street(edit rng)
  var street = Estate.new(plots, residents(plots, edit rng))
  make_friends(edit street, edit rng)
  street
}

fn old_street(edit rng: Rng) -> Plots {
  var plots: Plots = [:spare; plot_count]
  spare = rng.below(plot_count)
  for index, name in old_block_names {
    var sizes = old_block_bedrooms
    rng.shuffle(edit sizes)
    floors = [(sizes[0], sizes[1]), (sizes[2], sizes[3]), (sizes[4], sizes[5])]
    plots[if index < spare { index } else { index + 1 }] =
      :standing(Block { name, floors, is_old: true })
  }

  plots
}

fn residents(plots: Plots, edit rng: Rng) -> List<Household> {
  var homes = List<(Address, Home)>()
  for address in blocks.all_addresses() {
    if plots[address.plot].home(address.floor, address.side) is some(home) {
      homes.push((address, home))
    }
  }

  for _ in 0..empty_at_first { _ = homes.remove(rng.below(homes.size)) }

  names = rng.sample(surnames, homes.size)
  var households = List<Household>()
  for index, (address, home) in homes {
    family = family_for(home, names[index], edit rng)
    households.push(Household { family, address, first_address: address })
  }

  households
}

// Everyone starts in a home that suits them, and some have a bedroom to spare.
fn family_for(home: Home, name: Str, edit rng: Rng) -> Family {
  has_spare_room = home.bedrooms > 1 and rng.chance(0.25)
  rooms_used = if has_spare_room { home.bedrooms - 1 } else { home.bedrooms }
  people: People = 2 * rooms_used - rng.below(2)
  is_retired = people <= 2 and rng.chance(0.6)
  age = if is_retired { rng.between(60, 80) } else { rng.between(24, 50) }
  Family { name, people, age, needs_step_free: home.is_step_free and age >= 66 }
}

// About half of the neighbors are friends. A few friends live in different blocks.
fn make_friends(edit street: Estate, edit rng: Rng) {
  for (a, b) in street.old_neighbors() {
    if rng.chance(0.5) { street.befriend(a, b) }
  }

  for pair in rng.sample(street.ids(), 2 * distant_friendships).chunks(2) {
    street.befriend(pair[0], pair[1])
  }
}
