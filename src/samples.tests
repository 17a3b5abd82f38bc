// A small estate for tests, whose every household is known:
//
//     Ash (old)           spare        Holly (new)
//     Khan ▮▮   free ▯                 free ▯▯▯  free ▯
//     Diaz ▮▼   Chen ▮▮                Ruiz ▮▯   free ▯▯
//
// Diaz is friends with Chen and Ruiz. Neither block has a lift.
import ./blocks { Address, Block, Floor, PlotNumber, Side }
import ./estate { Estate, Household, Id, Plots }
import ./families { Family }

pub fn at(plot: PlotNumber, floor: Floor, side: Side) -> Address { Address { plot, floor, side } }

pub fn id_of(street: Estate, name: Str) -> Id {
  street.ids().first_where(id => street.households[id].family.name == name) else panic("no {name}")
}

fn living_at(address: Address, take family: Family) -> Household {
  Household { family, address, first_address: address }
}

pub fn small_estate() -> Estate {
  var plots: Plots = [:spare; 7]
  plots[0] = :standing(Block { name: "Ash", floors: [(1, 2), (2, 1)], is_old: true })
  plots[2] = :standing(Block { name: "Holly", floors: [(2, 2), (3, 1)] })

  households: List<Household> = [
    living_at(at(0, 0, :left), Family { name: "Diaz", people: 1, age: 80, needs_step_free: true }),
    living_at(at(0, 0, :right), Family { name: "Chen", people: 4, age: 40 }),
    living_at(at(0, 1, :left), Family { name: "Khan", people: 3, age: 30 }),
    living_at(at(2, 0, :left), Family { name: "Ruiz", people: 2, age: 60 }),
  ]
  var street = Estate.new(plots, households)
  street.befriend(id_of(street, "Diaz"), id_of(street, "Chen"))
  street.befriend(id_of(street, "Diaz"), id_of(street, "Ruiz"))
  street
}
