// How the rebuilding has turned out, as the header and the closing map report it.
import ./blocks { is_next_door }
import ./estate { Estate, Household }
import ./rules

// These are the percentages that the verdicts go by.
const some_neighbors = 40
pub const most_neighbors = 70
pub const most_suited = 90

pub data Share { count: Size, total: Size }

pub data Tally {
  old_blocks_left: Size,
  neighbors: Share,    // Pairs of old neighbors who are still next door.
  friendships: Share,  // Pairs of friends who live in one block.
  suited: Share,       // Households whose home meets their needs.
}

pub table Verdict | stars: Size | words: Str {
  unfinished      | 0           | "The funding ran out with old blocks still standing."
  scattered       | 1           | "The homes are new, but the neighbors are strangers."
  mixed           | 2           | "A new estate, with some familiar faces on the stairs."
  cramped         | 2           | "The neighbors stayed close, but too many homes don't fit."
  together        | 3           | "New walls, and the same old knock at the door."
}

pub fn of(street: Estate) -> Tally {
  claim result.old_blocks_left == rules.old_blocks(street.plots)
  claim result.neighbors.total == rules.old_neighbors(street.households)
  claim result.neighbors.count == rules.old_neighbors_next_door(street.households)
  claim result.friendships.total == rules.friendships(street.households)
  claim result.friendships.count == rules.friendships_in_one_block(street.households)
  claim result.suited.total == street.households.size
  claim result.suited.count == rules.well_housed(street)

  Tally {
    old_blocks_left: street.old_blocks_left(),
    neighbors: neighbors(street.households),
    friendships: friendships(street),
    suited: suited(street),
  }
}

pub fn Tally.verdict(self) -> Verdict {
  claim result.stars == rules.stars(self)

  if @old_blocks_left > 0 { return :unfinished }
  if not @neighbors.reaches(some_neighbors) { return :scattered }
  if not @neighbors.reaches(most_neighbors) { return :mixed }
  if @suited.reaches(most_suited) { :together } else { :cramped }
}

fn Share.reaches(self, percent: Int) -> Bool { 100 * @count >= percent * @total }

pub fn suited(street: Estate) -> Share {
  claim result.total == street.households.size and result.count == rules.well_housed(street)

  Share {
    count: street.ids().count(id => street.hardship(id) is none),
    total: street.households.size,
  }
}

pub fn neighbors(households: [Household]) -> Share {
  claim result.total == rules.old_neighbors(households)
  claim result.count == rules.old_neighbors_next_door(households)

  var share = Share { count: 0, total: 0 }
  for at, household in households {
    for other in households[..at] {
      if is_next_door(household.first_address, other.first_address) {
        share.total += 1
        if is_next_door(household.address, other.address) { share.count += 1 }
      }
    }
  }

  share
}

fn friendships(street: Estate) -> Share {
  claim result.total == rules.friendships(street.households)
  claim result.count == rules.friendships_in_one_block(street.households)

  var share = Share { count: 0, total: 0 }
  for id in street.ids() {
    household = street.households[id]
    for friend in household.friends.filter(friend => friend < id) {
      share.total += 1
      if street.households[friend].address.plot == household.address.plot { share.count += 1 }
    }
  }

  share
}
