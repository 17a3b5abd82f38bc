// The blocks that the player can order. None is a copy of an old block, so emptying one takes some
// rearranging.
import ./blocks { Block, Floors }

pub table Design | title: Str     | years: Int | has_lift: Bool {
  walk_up        | "Walk-up"      | 1          | false
  family_house   | "Family house" | 1          | false
  lift_house     | "Lift house"   | 2          | true
  tower          | "Tower"        | 2          | true
}

pub fn Design.floors(self) -> Floors {
  match self {
    :walk_up => [(1, 2), (2, 3), (2, 2)]
    :family_house => [(3, 3), (3, 3)]
    :lift_house => [(3, 2), (2, 1), (2, 3)]
    :tower => [(3, 2), (2, 1), (1, 2), (1, 1)]
  }
}

pub fn Design.block(self, name: Str) -> Block {
  Block { name, floors: @floors(), has_lift: @has_lift }
}
