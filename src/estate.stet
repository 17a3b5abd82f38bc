// Who lives where. Every change to a plot or an address goes through this module, which keeps the
// rules that must always hold.
part chain_search

import ./blocks { Address, Home, Plot, PlotNumber, plot_count }
import ./designs { Design }
import ./families { Change, Family, Shortfall }
import ./offers { Move, Offer }
import ./rules

pub type Id = index of Estate.households
pub type Plots = [Plot; plot_count]

pub data Household {
  family: Family,
  address: Address,
  first_address: Address,  // This is where they lived when the game began.
  friends: List<Id> = [],
}

pub type Estate { pub readonly plots: Plots, pub readonly households: List<Household> }
  // Every household's address is an apartment in a block that's standing.
  claim every household in @households { has_home(@plots, household.address) }
  // No apartment holds two households.
  claim every i in 0..@households.size {
    every j in 0..@households.size {
      if i != j { @households[i].address != @households[j].address }
    }
  }
  // Friendship is mutual, and nobody is their own friend or counts one twice.
  claim every at, household in @households {
    every friend in household.friends {
      Int(friend) != at
        and household.friends.count_of(friend) == 1
        and @households.get(Int(friend)) is some(other)
        and any back in other.friends { Int(back) == at }
    }
  }
  // These hold for any change to the estate, including one that's added later.
  claim every method { rules.spares_lived_in_blocks(old self, self) }
  claim every method { rules.loses_nobody(old self, self) }
  claim every method { rules.moves_only_the_willing(old self, self) }
  claim every method { rules.keeps_the_settled(old self, self) }

pub type Refusal = no_home | occupied | unfit(Shortfall) | old_block | farther_from_friends
pub data SwapRefusal { refuser: Id, reason: Refusal }
pub type Impasse = none_fit | only_old_fit | new_are_farther
pub type Obstacle = not_spare | not_standing | lived_in(households: Size)

fn has_home(plots: Plots, address: Address) -> Bool {
  plots[address.plot] is :standing(block) and address.floor < block.floors.size
}

pub fn Estate.new(take plots: Plots, take households: List<Household>) -> Estate {
  require every household in households { has_home(plots, household.address) }
  require every household in households { household.friends.is_empty() }
  require every i in 0..households.size {
    every j in 0..households.size {
      if i != j { households[i].address != households[j].address }
    }
  }

  Estate { plots, households }
}

pub fn Estate.befriend(edit self, a: Id, b: Id) {
  require a != b
  claim rules.same_addresses(@households, old @households)
  claim @households[a].friends.has(b)

  @households[a].friends.push_unique(b)
  @households[b].friends.push_unique(a)
}

pub fn Estate.ids(self) -> List<Id> {
  claim result.size == @households.size and every at, id in result { Int(id) == at }

  var ids = List<Id>()
  for id: Id, _ in @households { ids.push(id) }
  ids
}

pub fn Estate.home(self, address: Address) -> Home? {
  @plots[address.plot].home(address.floor, address.side)
}

pub fn Estate.occupant(self, address: Address) -> Id? {
  claim (result is none) == @households.all(household => household.address != address)
  claim if result is some(id) { @households[id].address == address }

  Id.at(@households, try @households.find_where(household => household.address == address))
}

pub fn Estate.empty_homes(self) -> List<Address> {
  claim every address: Address {
    result.has(address) == (has_home(@plots, address) and rules.is_free(self, address))
  }

  blocks.all_addresses()
    .filter(address => @home(address) is not none and @occupant(address) is none)
}

pub fn Estate.home_of(self, id: Id) -> Home {
  @home(@households[id].address) else panic("every address is a home")
}

// Says what's wrong with the home that a household has now. A family can outgrow its home.
pub fn Estate.hardship(self, id: Id) -> Shortfall? {
  claim (result is none)
    == rules.meets_needs(@plots, @households[id].family, @households[id].address)

  @households[id].family.shortfall(@home_of(id))
}

// Says whether a home will meet a household's needs once its forecast has come true.
pub fn Estate.will_suit(self, id: Id, address: Address) -> Bool {
  claim result == rules.will_meet_needs(self, id, address)

  home = @home(address) else return false
  var family = copy @households[id].family
  family.grow_older()
  family.shortfall(home) is none
}

// Measures how near a household's friends would be if it lived at `address`.
pub fn Estate.nearness_to_friends(self, id: Id, address: Address) -> Int {
  claim result == rules.nearness_to_friends(@households, @households[id].friends, address)

  @households[id].friends.sum(
    friend => blocks.nearness(address, @households[friend].address).points
  )
}

// A household that has a new home which suits it has no reason to leave its friends, or to go back
// to an old block.
pub fn Estate.is_settled(self, id: Id) -> Bool { not @home_of(id).is_old and @hardship(id) is none }

// Says why a household wouldn't move to `address`, or returns none if it would.
pub fn Estate.refusal(self, id: Id, address: Address) -> Refusal? {
  require Int(id) < @households.size
  claim (result is none) == rules.accepts(self, @households[id], address)
  claim if result is some(reason) { rules.is_true_reason(self, @households[id], address, reason) }

  home = @home(address) else return :no_home
  if @occupant(address) is not none { return :occupied }
  @objection(id, home, () => @nearness_to_friends(id, address))
}

// Says what a household has against a home, whether it would get there by a move or by a swap.
// `nearness_there` measures how near its friends would then be.
fn Estate.objection(self, id: Id, home: Home, nearness_there: fn() -> Int) -> Refusal? {
  if @households[id].family.shortfall(home) is some(shortfall) { return :unfit(shortfall) }
  if @is_settled(id) {
    if home.is_old { return :old_block }
    if nearness_there() < @nearness_to_friends(id, @households[id].address) {
      return :farther_from_friends
    }
  }

  none
}

// Says why a household that refuses every free home has nowhere to go.
pub fn Estate.impasse(self, id: Id) -> Impasse {
  require Int(id) < @households.size

  spec mover = @households[id]
  spec is_stuck = every address: Address { not rules.accepts(self, mover, address) }
  claim if is_stuck { rules.is_true_impasse(self, mover, result) }

  free = @empty_homes()
  if free.any(address => @refusal(id, address) == :farther_from_friends) { return :new_are_farther }
  if free.any(address => @refusal(id, address) == :old_block) { :only_old_fit } else { :none_fit }
}

// Lists the homes that a household would accept, beginning with its favorite, which is the one
// nearest its friends. Between two that are as near, it prefers a new one, and then the smaller.
pub fn Estate.choices(self, id: Id) -> List<Address> {
  require Int(id) < @households.size

  spec mover = @households[id]
  claim every address in result { rules.accepts(self, mover, address) }
  claim every address: Address {
    if rules.accepts(self, mover, address) { result.has(address) }
  }

  claim every address in result {
    rules.nearness_to_friends(@households, mover.friends, address)
      <= rules.nearness_to_friends(@households, mover.friends, result[0])
  }

  accepted = blocks.all_addresses().filter(address => @refusal(id, address) is none)
  by_fit = accepted.sorted_by(address => {
    home = @home(address) else panic("only a home is accepted")
    (home.is_old, home.bedrooms)
  })

  by_fit.sorted_by(address => -@nearness_to_friends(id, address))
}

// Lists the households that would accept a home, beginning with those who'd have the most friends
// near it, and then the most old neighbors. After that, it goes by need and by the closest fit.
pub fn Estate.takers(self, address: Address) -> List<Id> {
  claim every id: Id {
    result.has(id)
      == (@households.get(Int(id)) is some(household) and rules.accepts(self, household, address))
  }

  claim result.size == @households.count(household => rules.accepts(self, household, address))

  @ids()
    .filter(id => @refusal(id, address) is none)
    .sorted_by(
      id => (
        -@nearness_to_friends(id, address),
        -@old_neighbors_near(id, address).size,
        @hardship(id) is none,
        -@households[id].family.bedrooms_needed(),
      )
    )
}

pub fn Estate.move(edit self, id: Id, to: Address) {
  require Int(id) < @households.size

  claim succeeds == rules.accepts(old self, (old self).households[id], to)
  claim if succeeds { rules.is_one_move(old self, self, id, to) }
  claim if fails { identical(self, old self) }

  if @refusal(id, to) is some(reason) { fail reason }
  @households[id].address = to
}

// The estate after one move, for `rules.after_moves`. A move that would be refused changes nothing.
//
// This is a rule, and is here only because no other module can build an Estate from its fields.
// It's safe to judge the search by it, since it never runs and calls only the rules, and its claim
// holds it to what they say a move is. So don't write it in terms of `move` or `refusal`.
pub spec fn Estate.with_move(self, move: Move) -> Estate {
  claim if rules.is_accepted(self, move) { rules.is_one_move(self, result, move.mover, move.to) }

  if not rules.is_accepted(self, move) { return self }
  moved = Household { ..@households[move.mover], address: move.to }
  Estate { plots: @plots, households: @households.with_item_at(Int(move.mover), moved) }
}

// The partner may be one of the household's friends, and it moves too.
fn Estate.nearness_after_swap(self, id: Id, partner: Id) -> Int {
  require Int(id) < @households.size, Int(partner) < @households.size
  claim result == rules.nearness_after_swap(self, @households[id], @households[partner])

  @households[id].friends.sum(friend => {
    friends_home = @households[if friend == partner { id } else { friend }].address
    blocks.nearness(@households[partner].address, friends_home).points
  })
}

fn Estate.objection_to_swap(self, id: Id, partner: Id) -> SwapRefusal? {
  reason = try @objection(id, @home_of(partner), () => @nearness_after_swap(id, partner))
  SwapRefusal { refuser: id, reason }
}

// Says who wouldn't swap and why, or returns none if both would. The first household speaks first.
pub fn Estate.swap_refusal(self, first: Id, second: Id) -> SwapRefusal? {
  require Int(first) < @households.size, Int(second) < @households.size, first != second

  spec a = @households[first]
  spec b = @households[second]
  claim (result is none) == rules.can_swap(self, a, b)
  claim if result is some(refusal) {
    if rules.accepts_swap(self, a, b) {
      refusal.refuser == second and rules.is_true_swap_reason(self, b, a, refusal.reason)
    } else {
      refusal.refuser == first and rules.is_true_swap_reason(self, a, b, refusal.reason)
    }
  }

  @objection_to_swap(first, second) else @objection_to_swap(second, first)
}

// Lists the homes of those that a household can swap with, by plot and then by door.
pub fn Estate.swap_choices(self, id: Id) -> List<Address> {
  require Int(id) < @households.size
  claim every address: Address {
    result.has(address) == rules.has_partner_at(self, @households[id], address)
  }

  blocks.all_addresses().filter(
    address => @occupant(address) is some(other)
      and other != id
      and @swap_refusal(id, other) is none
  )
}

pub fn Estate.swap(edit self, first: Id, second: Id) {
  require Int(first) < @households.size, Int(second) < @households.size, first != second

  spec a = (old self).households[first]
  spec b = (old self).households[second]
  claim succeeds == rules.can_swap(old self, a, b)
  claim if succeeds { rules.is_one_swap(old self, self, a, b) } else { identical(self, old self) }

  if @swap_refusal(first, second) is some(refusal) { fail refusal }
  (from, to) = (@households[first].address, @households[second].address)
  @households[first].address = to
  @households[second].address = from
}

pub fn Estate.build(edit self, plot: PlotNumber, design: Design, name: Str) {
  claim succeeds == ((old @plots)[plot] is :spare)
  claim if succeeds {
    @plots[plot] is :rising(block, years)
      and rules.is_built_to(block, design)
      and years == rules.years_to_build(design)
  }

  claim if fails { identical(self, old self) }
  claim rules.changes_only_plot(old self, self, plot)

  if @plots[plot] is not :spare { fail Obstacle.not_spare }
  @plots[plot] = :rising(design.block(name), design.years)
}

pub fn Estate.households_in(self, plot: PlotNumber) -> Size {
  @households.count(household => household.address.plot == plot)
}

pub fn Estate.is_empty_old_block(self, plot: PlotNumber) -> Bool {
  @plots[plot] is :standing(block) and block.is_old and @households_in(plot) == 0
}

pub fn Estate.demolish(edit self, plot: PlotNumber) {
  spec is_empty = (old @households).all(household => household.address.plot != plot)

  claim succeeds == (is_empty and (old @plots)[plot] is :standing(_))
  claim if succeeds { rules.is_pulled_down((old @plots)[plot], @plots[plot]) }
  claim if fails { identical(self, old self) }
  claim rules.changes_only_plot(old self, self, plot)

  :standing(block) = @plots[plot] else fail Obstacle.not_standing
  remaining = @households_in(plot)
  if remaining > 0 { fail Obstacle.lived_in(remaining) }
  @plots[plot] = :falling(copy block)
}

pub fn Estate.forecast(edit self, id: Id, change: Change) {
  require @households[id].family.can_undergo(change)
  claim rules.same_addresses(@households, old @households)
  claim @households[id].family == Family { ..(old self).households[id].family, outlook: change }

  @households[id].family.outlook = change
}

// The builders and the wreckers do a year's work, and every family grows older.
pub fn Estate.pass_year(edit self) {
  claim rules.same_addresses(@households, old @households)
  claim every plot in 0..plot_count { rules.is_plot_a_year_on((old @plots)[plot], @plots[plot]) }
  claim every at, was in old @households {
    rules.is_family_a_year_on(was.family, @households[at].family)
  }

  for edit plot in @plots { plot.pass_year() }
  for edit household in @households { household.family.grow_older() }
}

pub fn Estate.has_works(self) -> Bool { @plots.any(plot => plot is :rising(_, _) | :falling(_)) }

// This counts a block that's being demolished, until its ground is clear.
pub fn Estate.old_blocks_left(self) -> Size {
  @plots.count(plot => plot.block() is some(block) and block.is_old)
}

pub fn Estate.were_neighbors(self, a: Id, b: Id) -> Bool {
  blocks.is_next_door(@households[a].first_address, @households[b].first_address)
}

// Lists each pair of households that lived next door when the game began, once.
pub fn Estate.old_neighbors(self) -> List<(Id, Id)> {
  var pairs = List<(Id, Id)>()
  for a in @ids() {
    for b in @ids() {
      if a < b and @were_neighbors(a, b) { pairs.push((a, b)) }
    }
  }

  pairs
}

// Lists the old neighbors who'd be next door if a household lived at `address`.
pub fn Estate.old_neighbors_near(self, id: Id, address: Address) -> List<Id> {
  @ids().filter(
    other => @were_neighbors(id, other) and blocks.is_next_door(address, @households[other].address)
  )
}
