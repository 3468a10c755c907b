// Finds sets of differences that repeatedly occur together.
//
// Each difference in turn, commonest first, is the seed of a set: itself and the differences that
// go with it. The machines that have three quarters of that set become a group, and what it
// explains is taken out of the search. A machine can so be in several groups, one for each of its
// histories. Machines that are left with just the same differences become a group too. Last, so
// does any one difference that's still common.
//
// That a handful of machines share software which nobody has cataloged explains nothing, so those
// groups are then dropped. A name that this leaves common is still a group.
import ./fractions { is_majority, three_quarters_of }
import ./software { Difference }

part grouping/candidates, grouping/search, grouping/specs

pub type MinMachines = Int where it >= 2

// A difference on this many machines isn't unusual, however large the fleet.
const common = 25

// A group of unrecognized names alone needs this many machines.
const enough_for_unrecognized = 10

// `machine` is a position in the list given to `find`. `shares` is the part of the group's
// differences that applies to it.
pub data Member { machine: Int, shares: List<Difference> }
pub data Group { differences: List<Difference>, members: List<Member> }

pub fn Group.explained(self) -> Int { @members.sum(member => member.shares.size) }

fn Group.is_suspect(self) -> Bool {
  @members.size < enough_for_unrecognized
    and @differences.all(difference => not difference.software.is_recognized)
}

// Takes each machine's differences, and returns the groups, with those that explain most first.
pub fn find(machines: [Set<Difference>], min_machines: MinMachines) -> List<Group> {
  claim every group in result { group.is_drawn_from(machines) and group.may_stay() }
  claim every difference: Difference {
    left_with(difference, machines, result).size < max(common, min_machines)
  }

  var search = Search(machines, min_machines)
  seeds = List.filled_by(search.holders.size, id => id).sorted_by(id => -search.holders[id].size)
  for seed in seeds {
    while search.best_around(seed) is some(found) { search.take_out(found) }
  }

  // One difference alone is weak evidence of a shared history, so it has to be widespread.
  search.take_out_lone(seeds, max(machines.size.ceil_div(100), min_machines))

  // Sets that share their differences evenly hide one another from every seed. The first set of
  // each round always settles, so this ends.
  loop {
    repeated = search.repeated_leftovers()
    if repeated.is_empty() { break }
    for ids in repeated {
      if search.settle(ids) is some(found) { search.take_out(found) }
    }
  }

  // This comes last, or it would break up those sets.
  search.take_out_lone(seeds, max(common, min_machines))
  search.drop_suspects(seeds)
  prove every holding in search.holders { holding.size < max(common, min_machines) }

  search.groups.sort_by(group => -group.explained())
  prove every difference: Difference {
    left_with(difference, machines, search.groups).size < max(common, min_machines)
  } by {
    few_are_left(search, difference, max(common, min_machines))
  }

  search.groups
}
