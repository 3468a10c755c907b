// Keeps track of what the groups so far explain, and what they leave open.
part of grouping

// A position in `Search.differences`.
type DifferenceId = Int

// `open` and `holders` are two views of what no group explains yet: by machine, and by difference.
type Search {
  differences: List<Difference>,
  open: List<List<DifferenceId>>,
  holders: List<List<Int>>,
  groups: List<Group> = [],
  min_machines: MinMachines,
  given: ProofOnly<List<Set<Difference>>>,  // Each machine's differences at the start.
}
  claim is_within(@open, @differences, @given)
  // So machines that have the same differences open have equal lists.
  claim every ids in @open { ids.is_sorted() }
  claim every group in @groups { group.is_drawn_from(@given) }
  // Every difference has an id, and only a group takes it out of the two views.
  claim every had in @given {
    every difference in had { @differences.has(difference) }
  }
  claim @holders.size == @differences.size and every id, difference in @differences {
    every machine, ids in @open {
      if is_left(machine, difference, @given, @groups) { ids.has(id) and @holders[id].has(machine) }
    }
  }

fn Search.new(machines: [Set<Difference>], min_machines: MinMachines) -> Search {
  claim identical(result.given, machines) and result.min_machines == min_machines

  var holders_of = Map<Difference, List<Int>>()
  for machine, differences in machines {
    invariant every key, holding in holders_of { all_have(holding, key, machines) }
    invariant every done in 0..machine {
      every key in machines[done] { holders_of.get(key) is some(holding) and holding.has(done) }
    }

    for difference in differences { holders_of.get_or_insert(difference, []).push(machine) }
  }

  // Ids follow the names, so that no tie is settled by the order of the input.
  differences = software.in_order(holders_of.keys())
  prove every key, _ in holders_of { differences.has(key) }
  holders = differences.map(difference => holders_of[difference])
  var open = List.filled(machines.size, List<DifferenceId>())
  for id, holding in holders {
    invariant is_within(open, differences, machines) and are_sorted_through(open, id)
    invariant every done in 0..id {
      every machine in holders[done] { 0 <= machine < open.size and open[machine].has(done) }
    }

    prove all_have(holding, differences[id], machines)
    for machine in holding { open[machine].push(id) }
  }

  Search { differences, open, holders, min_machines, given: proof_only(machines) }
}

// Makes a group of the candidate, whose differences are then no longer open on its machines.
fn Search.take_out(edit self, found: Candidate) {
  claim adds_groups(old @groups, @groups, found.machines.size)
  claim @continues(old self)
  claim every id, had in old @holders { @holders[id].size <= had.size }
  claim every id in found.ids {
    every machine in @holders[id] {
      (old @holders)[id].has(machine) and not found.machines.has(machine)
    }
  }

  ids = Set.of(found.ids)
  var members = List<Member>()
  for at, machine in found.machines {
    invariant moves_to_members(old @open, @open, ids, found.machines[..at], members, @differences)
    invariant share_only(members, found.ids, @differences, @given)

    shares = @open[machine].filter(id => ids.has(id)).map(id => @differences[id])
    members.push(Member { machine, shares })
    @open[machine].retain(id => not ids.has(id))
  }

  machines = Set.of(found.machines)
  for at, id in found.ids {
    invariant removes_holders(old @holders, @holders, found.ids[..at], machines)

    @holders[id].retain(machine => not machines.has(machine))
  }

  @groups.push(Group { differences: found.ids.map(id => @differences[id]), members })
}

// Opens each of these differences again on its machines, so that their groups can be dropped.
fn Search.reopen(edit self, freed: Map<Difference, List<Int>>) {
  proved require every key: Difference, machine: Int {
    if lists(freed, key, machine) { 0 <= machine < @given.size and @given[machine].has(key) }
  }

  claim @continues(old self) and identical(@groups, old @groups)
  claim every id, named in @differences {
    every machine, ids in @open {
      if lists(freed, named, machine) { ids.has(id) and @holders[id].has(machine) }
    }
  }

  for id, difference in @differences {
    holding = freed.get(difference) else continue
    spec before = @open
    for count, machine in holding {
      invariant opens_id(before, @open, id, holding[..count])

      @open[machine].push(id)
    }

    @holders[id].extend(holding)
    @holders[id].sort()
  }

  for edit ids in @open { ids.sort() }
}

// The machines on which a small group of unrecognized names explains each difference.
fn held_by_small_unrecognized(groups: [Group]) -> Map<Difference, List<Int>> {
  claim every key: Difference, machine: Int {
    lists(result, key, machine)
      == any group in groups { not group.may_stay() and group.explains(machine, key) }
  }

  var held = Map<Difference, List<Int>>()
  for group in groups {
    if group.is_small_and_unrecognized() { add_shares(edit held, group.members) }
  }

  held
}

fn add_shares(edit held: Map<Difference, List<Int>>, members: [Member]) {
  claim every key: Difference, machine: Int {
    lists(held, key, machine)
      == (lists(old held, key, machine)
        or any member in members { member.machine == machine and member.shares.has(key) })
  }

  for at, member in members {
    for count, difference in member.shares {
      invariant every key: Difference, machine: Int {
        lists(held, key, machine)
          == (lists(old held, key, machine)
            or (member.machine == machine and member.shares[..count].has(key))
            or any done in members[..at] { done.machine == machine and done.shares.has(key) })
      }

      held.get_or_insert(difference, []).push(member.machine)
    }
  }
}
