// The terms that the claims about grouping use, and a lemma. Nothing here runs.
part of grouping

// Whether this group has ten machines, or a cataloged product among its differences.
pub spec fn Group.may_stay(self) -> Bool {
  @members.size >= 10 or any difference in @differences { difference.software.is_recognized }
}

// Whether this group accounts for that difference of that machine.
pub spec fn Group.explains(self, machine: Int, difference: Difference) -> Bool {
  any member in @members { member.machine == machine and member.shares.has(difference) }
}

// The machines that have this difference, and no group to explain it.
pub spec fn left_with(
  difference: Difference,
  machines: [Set<Difference>],
  groups: [Group],
) -> [Int] {
  range_list(0, machines.size).filter(machine => is_left(machine, difference, machines, groups))
}

pub spec fn is_left(
  machine: Int,
  difference: Difference,
  machines: [Set<Difference>],
  groups: [Group],
) -> Bool {
  0 <= machine < machines.size
    and machines[machine].has(difference)
    and every group in groups { not group.explains(machine, difference) }
}

// Whether each member's shares are differences of its machine, and of this group.
pub spec fn Group.is_drawn_from(self, machines: [Set<Difference>]) -> Bool {
  every member in @members {
    0 <= member.machine < machines.size and every difference in member.shares {
      machines[member.machine].has(difference) and @differences.has(difference)
    }
  }
}

// Whether this is a later state of the same search.
spec fn Search.continues(self, earlier: Search) -> Bool {
  identical(@given, earlier.given)
    and @holders.size == earlier.holders.size
    and @min_machines == earlier.min_machines
}

// Whether each machine really has the differences that are open for it.
spec fn is_within(
  open: [List<DifferenceId>],
  differences: [Difference],
  given: [Set<Difference>],
) -> Bool {
  open.size == given.size and every machine, ids in open {
    every id in ids {
      0 <= id < differences.size and given[machine].has(differences[id])
    }
  }
}

spec fn all_have(holding: [Int], difference: Difference, given: [Set<Difference>]) -> Bool {
  every machine in holding { 0 <= machine < given.size and given[machine].has(difference) }
}

// A difference is left on no more machines than it has holders.
proof fn few_are_left(search: Search, difference: Difference, limit: Int) {
  require limit > 0, every holding in search.holders { holding.size < limit }
  claim left_with(difference, search.given, search.groups).size < limit

  left = left_with(difference, search.given, search.groups)
  if search.differences.find(difference) is some(id) {
    pigeonhole(left, machine => machine, search.holders[id])
  }
}

// Whether the groups are as they were, but for new ones at the end with at least `needed` machines.
spec fn adds_groups(before: [Group], after: [Group], needed: Int) -> Bool {
  before.size <= after.size and every at, group in after {
    if at < before.size { group == before[at] } else { group.members.size >= needed }
  }
}

spec fn are_sorted_through(open: [List<DifferenceId>], last: DifferenceId) -> Bool {
  every ids in open {
    ids.is_sorted() and every id in ids { id <= last }
  }
}

// Whether all that was open still is, but that these machines' members now share those ids.
spec fn moves_to_members(
  before: [List<DifferenceId>],
  after: [List<DifferenceId>],
  ids: Set<DifferenceId>,
  machines: [Int],
  members: [Member],
  differences: [Difference],
) -> Bool {
  after.size == before.size and every machine, had in before {
    every id in had {
      if ids.has(id) and machines.has(machine) {
        any member in members {
          member.machine == machine
            and differences.get(id) is some(named)
            and member.shares.has(named)
        }
      } else {
        after[machine].has(id)
      }
    }
  }
}

// Whether each member's shares are differences that its machine has, and that have one of these
// ids.
spec fn share_only(
  members: [Member],
  ids: [DifferenceId],
  differences: [Difference],
  given: [Set<Difference>],
) -> Bool {
  every member in members {
    0 <= member.machine < given.size and every difference in member.shares {
      given[member.machine].has(difference) and any id in ids { differences.get(id) == difference }
    }
  }
}

// Whether the holders are as they were, but that these ids have lost those machines.
spec fn removes_holders(
  before: [List<Int>],
  after: [List<Int>],
  ids: [DifferenceId],
  machines: Set<Int>,
) -> Bool {
  after.size == before.size and every id, had in before {
    after[id].size <= had.size and every machine: Int {
      after[id].has(machine) == (had.has(machine) and not (ids.has(id) and machines.has(machine)))
    }
  }
}

// Whether just the same is open as before, and also this id on those machines.
spec fn opens_id(
  before: [List<DifferenceId>],
  after: [List<DifferenceId>],
  id: DifferenceId,
  machines: [Int],
) -> Bool {
  after.size == before.size and every machine, had in before {
    every each: Int {
      after[machine].has(each) == (had.has(each) or (each == id and machines.has(machine)))
    }
  }
}

// Whether that machine is listed under this difference.
spec fn lists(held: Map<Difference, List<Int>>, difference: Difference, machine: Int) -> Bool {
  held.get(difference) is some(holding) and holding.has(machine)
}
