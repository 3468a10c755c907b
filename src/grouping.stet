// Finds sets of differences that repeatedly occur together.
//
// `find` has the steps. What a group explains is taken out of the search, and the rest of its
// machines' differences stay in. A machine can so be in several groups, one for each of its
// histories.
import ./fractions { is_majority, three_quarters_of }
import ./software { Difference }

part grouping/candidates, grouping/search, grouping/specs

pub type MinMachines = Int where it >= 2

// One difference on this many machines makes a group by itself, however large the fleet.
const enough_for_one_difference = 25

// A group of unrecognized names alone needs this many machines. That a handful of machines share
// software which nobody has cataloged explains nothing, and it may be malware.
const enough_for_unrecognized = 10

// `machine` is a position in the list given to `find`. `shares` is the part of the group's
// differences that applies to it.
pub data Member { machine: Int, shares: List<Difference> }
pub data Group { differences: List<Difference>, members: List<Member> }

pub fn Group.explained(self) -> Int { @members.sum(member => member.shares.size) }

fn Group.is_small_and_unrecognized(self) -> Bool {
  @members.size < enough_for_unrecognized
    and @differences.all(difference => not difference.software.is_recognized)
}

// Takes each machine's differences, and returns the groups, with those that explain most first.
pub fn find(machines: [Set<Difference>], min_machines: MinMachines) -> List<Group> {
  claim every group in result { group.is_drawn_from(machines) and group.may_stay() }
  claim every difference: Difference {
    left_with(difference, machines, result).size < max(25, min_machines)
  }

  var search = Search(machines, min_machines)
  seeds = List.filled_by(search.holders.size, id => id).sorted_by(id => -search.holders[id].size)
  search.group_around(seeds)

  // One difference alone is weak evidence of a shared history, so it has to be on one machine in a
  // hundred.
  search.group_lone(seeds, max(machines.size.ceil_div(100), min_machines))
  search.group_repeated_leftovers()

  // In a large fleet this asks for fewer machines. It comes after the leftovers, or it would break
  // up their sets.
  search.group_lone_on_many(seeds)
  search.drop_and_regroup(seeds)

  spec limit = max(enough_for_one_difference, min_machines)
  prove every holding in search.holders { holding.size < limit }

  search.groups.sort_by(group => -group.explained())
  prove every difference: Difference {
    left_with(difference, machines, search.groups).size < limit
  } by {
    few_are_left(search, difference, limit)
  }

  search.groups
}

// Each difference in turn, commonest first, is the seed of a set: itself and the differences that
// go with it. The machines that have three quarters of that set become a group.
fn Search.group_around(edit self, seeds: [DifferenceId]) {
  claim @continues(old self)

  for seed in seeds {
    while @best_around(seed) is some(found) { @take_out(found) }
  }
}

// Makes a group of each seed that's open on at least `needed` machines.
fn Search.group_lone(edit self, seeds: [DifferenceId], needed: MinMachines) {
  claim @continues(old self)
  claim every seed in seeds { @holders.get(seed) is some(left) and left.size < needed }
  claim adds_groups(old @groups, @groups, needed)

  for seed in seeds {
    if @holders[seed].size < needed { continue }
    @take_out(Candidate { ids: [seed], machines: @holders[seed] })
  }
}

// Groups the machines that are left with just the same differences. Sets that share their
// differences evenly hide one another from every seed, and are only found this way.
fn Search.group_repeated_leftovers(edit self) {
  claim @continues(old self)

  // The first set of each round always settles, so this ends.
  loop {
    repeated = @repeated_leftovers()
    if repeated.is_empty() { break }
    for ids in repeated {
      if @settle(ids) is some(found) { @take_out(found) }
    }
  }
}

// Leaves no difference open on so many machines that they can't be called unusual.
fn Search.group_lone_on_many(edit self, seeds: [DifferenceId]) {
  @group_lone(seeds, max(enough_for_one_difference, @min_machines))
}

// Dropping groups can leave a name on many machines again, and it's then a group of its own.
fn Search.drop_and_regroup(edit self, seeds: [DifferenceId]) {
  claim @continues(old self)
  claim every seed in seeds {
    @holders.get(seed) is some(left) and left.size < max(25, @min_machines)
  }

  // Every other group stays just as it was, and no small one is added.
  claim adds_groups((old @groups).filter(group => group.may_stay()), @groups, 25)

  @drop_small_unrecognized()
  @group_lone_on_many(seeds)
}

// What the dropped groups explained is open again.
fn Search.drop_small_unrecognized(edit self) {
  claim @continues(old self)
  claim @groups == (old @groups).filter(group => group.may_stay())

  @reopen(held_by_small_unrecognized(@groups))
  @groups.retain(group => not group.is_small_and_unrecognized())
}
