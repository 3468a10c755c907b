// Finds sets of differences that repeatedly occur together.
//
// Each difference in turn, commonest first, is the seed of a set: itself and the differences that
// go with it. The machines that have three quarters of that set become a group, and what it
// explains is taken out of the search. A machine can so be in several groups, one for each of its
// histories. Machines that are left with just the same differences become a group too. Last, so
// does any one difference that's still common.
//
// That a handful of machines share software which nobody has cataloged explains nothing, so those
// groups are then dropped. A name that this leaves common is still a group.
import ./fractions { is_majority, three_quarters_of }
import ./software { Difference }

pub type MinMachines = Int where it >= 2

// A difference on this many machines isn't unusual, however large the fleet.
const common = 25

// A group of unrecognized names alone needs this many machines.
const enough_for_unrecognized = 10

// `machine` is a position in the list given to `find`. `shares` is the part of the group's
// differences that applies to it.
pub data Member { machine: Int, shares: List<Difference> }
pub data Group { differences: List<Difference>, members: List<Member> }

pub fn Group.explained(self) -> Int { @members.sum(member => member.shares.size) }

fn Group.is_suspect(self) -> Bool {
  @members.size < enough_for_unrecognized
    and @differences.all(difference => not difference.software.is_recognized)
}

// Whether this group has ten machines, or a cataloged product among its differences.
pub spec fn Group.may_stay(self) -> Bool {
  @members.size >= 10 or any difference in @differences { difference.software.is_recognized }
}

// Whether this group accounts for that difference of that machine.
pub spec fn Group.explains(self, machine: Int, difference: Difference) -> Bool {
  any member in @members { member.machine == machine and member.shares.has(difference) }
}

// Takes each machine's differences, and returns the groups, with those that explain most first.
pub fn find(machines: [Set<Difference>], min_machines: MinMachines) -> List<Group> {
  claim every group in result { group.is_drawn_from(machines) and group.may_stay() }
  claim every difference: Difference {
    left_with(difference, machines, result).size < max(common, min_machines)
  }

  var search = Search(machines, min_machines)
  seeds = List.filled_by(search.holders.size, id => id).sorted_by(id => -search.holders[id].size)
  for seed in seeds {
    while search.best_around(seed) is some(found) { search.take_out(found) }
  }

  // One difference alone is weak evidence of a shared history, so it has to be widespread.
  search.take_out_lone(seeds, max(machines.size.ceil_div(100), min_machines))

  // Sets that share their differences evenly hide one another from every seed. The first set of
  // each round always settles, so this ends.
  loop {
    repeated = search.repeated_leftovers()
    if repeated.is_empty() { break }
    for ids in repeated {
      if search.settle(ids) is some(found) { search.take_out(found) }
    }
  }

  // This comes last, or it would break up those sets.
  search.take_out_lone(seeds, max(common, min_machines))
  search.drop_suspects(seeds)
  prove every holding in search.holders { holding.size < max(common, min_machines) }

  search.groups.sort_by(group => -group.explained())
  prove every difference: Difference {
    left_with(difference, machines, search.groups).size < max(common, min_machines)
  } by {
    few_are_left(search, difference, max(common, min_machines))
  }

  search.groups
}

// The machines that have this difference, and no group to explain it.
pub spec fn left_with(
  difference: Difference,
  machines: [Set<Difference>],
  groups: [Group],
) -> [Int] {
  range_list(0, machines.size).filter(machine => is_left(machine, difference, machines, groups))
}

pub spec fn is_left(
  machine: Int,
  difference: Difference,
  machines: [Set<Difference>],
  groups: [Group],
) -> Bool {
  0 <= machine < machines.size
    and machines[machine].has(difference)
    and every group in groups { not group.explains(machine, difference) }
}

// Whether each member's shares are differences of its machine, and of this group.
pub spec fn Group.is_drawn_from(self, machines: [Set<Difference>]) -> Bool {
  every member in @members {
    0 <= member.machine < machines.size and every difference in member.shares {
      machines[member.machine].has(difference) and @differences.has(difference)
    }
  }
}

// A position in `Search.differences`.
type DifferenceId = Int

// `open` and `holders` are two views of what no group explains yet: by machine, and by difference.
type Search {
  differences: List<Difference>,
  open: List<List<DifferenceId>>,
  holders: List<List<Int>>,
  groups: List<Group> = [],
  min_machines: MinMachines,
  given: ProofOnly<List<Set<Difference>>>,  // Each machine's differences at the start.
}
  claim is_within(@open, @differences, @given)
  claim every group in @groups { group.is_drawn_from(@given) }
  // Every difference has an id, and only a group takes it out of the two views.
  claim every had in @given {
    every difference in had { @differences.has(difference) }
  }
  claim @holders.size == @differences.size and every id, difference in @differences {
    every machine, ids in @open {
      if is_left(machine, difference, @given, @groups) { ids.has(id) and @holders[id].has(machine) }
    }
  }

// Whether each machine really has the differences that are open for it.
spec fn is_within(
  open: [List<DifferenceId>],
  differences: [Difference],
  given: [Set<Difference>],
) -> Bool {
  open.size == given.size and every machine, ids in open {
    every id in ids {
      0 <= id < differences.size and given[machine].has(differences[id])
    }
  }
}

spec fn all_have(holding: [Int], difference: Difference, given: [Set<Difference>]) -> Bool {
  every machine in holding { 0 <= machine < given.size and given[machine].has(difference) }
}

// A difference is left on no more machines than it has holders.
proof fn few_are_left(search: Search, difference: Difference, limit: Int) {
  require limit > 0, every holding in search.holders { holding.size < limit }
  claim left_with(difference, search.given, search.groups).size < limit

  left = left_with(difference, search.given, search.groups)
  if search.differences.find(difference) is some(id) {
    pigeonhole(left, machine => machine, search.holders[id])
  }
}

// Both lists are sorted.
data Candidate { ids: List<DifferenceId>, machines: List<Int> }

fn Search.new(machines: [Set<Difference>], min_machines: MinMachines) -> Search {
  claim identical(result.given, machines)

  var holders_of = Map<Difference, List<Int>>()
  for machine, differences in machines {
    invariant every key, holding in holders_of { all_have(holding, key, machines) }
    invariant every done in 0..machine {
      every key in machines[done] { holders_of.get(key) is some(holding) and holding.has(done) }
    }

    for difference in differences { holders_of.get_or_insert(difference, []).push(machine) }
  }

  // Ids follow the names, so that no tie is settled by the order of the input.
  differences = software.in_order(holders_of.keys())
  prove every key, _ in holders_of { differences.has(key) }
  holders = differences.map(difference => holders_of[difference])
  var open = List.filled(machines.size, List<DifferenceId>())
  for id, holding in holders {
    invariant is_within(open, differences, machines)
    invariant every done in 0..id {
      every machine in holders[done] { 0 <= machine < open.size and open[machine].has(done) }
    }

    prove all_have(holding, differences[id], machines)
    for machine in holding { open[machine].push(id) }
  }

  Search { differences, open, holders, min_machines, given: proof_only(machines) }
}

fn Search.best_around(self, seed: DifferenceId) -> Candidate? {
  with_seed = @holders[seed].size
  if with_seed < @min_machines { return none }

  companions = tally(@open, @holders[seed]).filter((id, with_both) => {
    Overlap { fleet: @open.size, with_seed, with_other: @holders[id].size, with_both }.is_telling()
  })

  // The loosest companions can make a set that few machines can join, so try without them too.
  var sets = [4, 3, 2].map(quarters => {
    companions.filter((_, with_both) => 4 * with_both >= quarters * with_seed).keys().sorted()
  })

  sets.dedup()
  sets.filter_map(ids => @settle(ids)).max_by(found => @saving(found))
}

// The sets that are all that's open on enough machines, largest first. They have to be a tenth of
// the machines with the set's rarest difference, or they may only have met by chance.
fn Search.repeated_leftovers(self) -> List<List<DifferenceId>> {
  var counts = Map<List<DifferenceId>, Int>()
  for ids in @open {
    if ids.size >= 2 { counts.increment(ids) }
  }

  repeated = counts.filter((ids, count) => {
    count >= @min_machines and ids.any(id => 10 * count >= @holders[id].size)
  })

  repeated.keys().sorted().sorted_by(ids => -ids.size)
}

// How many machines there are, and how many have the seed, another difference, or both.
data Overlap { fleet: Int, with_seed: Int, with_other: Int, with_both: Int }

// Whether the two differences seem to have one cause, and don't just happen to meet.
fn Overlap.is_telling(self) -> Bool {
  with_either = @with_seed + @with_other - @with_both
  nearly_coincide = 10 * @with_both >= 9 * with_either
  usually_follows = is_majority(@with_both, @with_seed)
  is_fair_share = 10 * @with_both >= @with_other
  is_twice_as_likely =
    @with_both * (@fleet - @with_seed) > 2 * (@with_other - @with_both) * @with_seed

  nearly_coincide or (usually_follows and is_fair_share and is_twice_as_likely)
}

// Shrinks a set until every member has three quarters of it, and each of its differences is on most
// of the members.
fn Search.settle(self, take ids: List<DifferenceId>) -> Candidate? {
  while ids.size >= 2 {
    machines = reaching(tally(@holders, ids), three_quarters_of(ids.size))
    counts = tally(@open, machines)
    needed = max(@min_machines, machines.size / 2 + 1)
    typical = ids.filter(id => counts.get(id) is some(count) and count >= needed)
    if typical.size == ids.size { return Candidate { ids, machines } }
    ids = typical
  }

  none
}

// How many fewer things the report has to say if this becomes a group.
fn Search.saving(self, found: Candidate) -> Int {
  counts = tally(@holders, found.ids)
  explained = found.machines.sum(machine => counts[machine])
  departures = found.ids.size * found.machines.size - explained
  explained - departures - found.ids.size - found.machines.size
}

// Makes a group of each seed that's open on at least `needed` machines.
fn Search.take_out_lone(edit self, seeds: [DifferenceId], needed: MinMachines) {
  claim identical(@given, old @given) and @holders.size == old @holders.size
  claim every seed in seeds { @holders.get(seed) is some(left) and left.size < needed }
  claim adds_groups(old @groups, @groups, needed)

  for seed in seeds {
    if @holders[seed].size < needed { continue }
    @take_out(Candidate { ids: [seed], machines: @holders[seed] })
  }
}

// Whether the groups are as they were, but for new ones at the end with at least `needed` machines.
spec fn adds_groups(before: [Group], after: [Group], needed: Int) -> Bool {
  before.size <= after.size and every at, group in after {
    if at < before.size { group == before[at] } else { group.members.size >= needed }
  }
}

fn Search.take_out(edit self, found: Candidate) {
  claim adds_groups(old @groups, @groups, found.machines.size)
  claim identical(@given, old @given) and @holders.size == old @holders.size
  claim every id, had in old @holders { @holders[id].size <= had.size }
  claim every id in found.ids {
    every machine in @holders[id] {
      (old @holders)[id].has(machine) and not found.machines.has(machine)
    }
  }

  ids = Set.of(found.ids)
  var members = List<Member>()
  for at, machine in found.machines {
    invariant every each, had in old @open {
      every id in had {
        if ids.has(id) and found.machines[..at].has(each) {
          any member in members {
            member.machine == each and member.shares.has(@differences[id])
          }
        } else {
          @open[each].has(id)
        }
      }
    }

    invariant every member in members {
      0 <= member.machine < @given.size and every difference in member.shares {
        @given[member.machine].has(difference)
          and any id in found.ids { @differences.get(id) == difference }
      }
    }

    shares = @open[machine].filter(id => ids.has(id)).map(id => @differences[id])
    members.push(Member { machine, shares })
    @open[machine].retain(id => not ids.has(id))
  }

  machines = Set.of(found.machines)
  for at, id in found.ids {
    invariant @holders.size == old @holders.size and every each, had in old @holders {
      @holders[each].size <= had.size and every machine: Int {
        @holders[each].has(machine)
          == (had.has(machine) and not (found.ids[..at].has(each) and machines.has(machine)))
      }
    }

    @holders[id].retain(machine => not machines.has(machine))
  }

  @groups.push(Group { differences: found.ids.map(id => @differences[id]), members })
}

// Drops the suspect groups. If that leaves a name common again, it becomes a group of its own.
// Nothing else can be grouped afterward, since `open`'s lists are left out of order.
fn Search.drop_suspects(edit self, seeds: [DifferenceId]) {
  claim identical(@given, old @given) and @holders.size == old @holders.size
  claim every seed in seeds {
    @holders.get(seed) is some(left) and left.size < max(common, old @min_machines)
  }

  // Every other group stays just as it was, and no small one is added.
  claim adds_groups((old @groups).filter(group => group.may_stay()), @groups, 25)

  freed = held_by_suspects(@groups)
  prove every key: Difference, machine: Int {
    if lists(freed, key, machine) { 0 <= machine < @given.size and @given[machine].has(key) }
  }

  for id, difference in @differences {
    invariant every each, named in @differences {
      every machine, ids in @open {
        if is_left(machine, named, @given, @groups)
            or (each < id and lists(freed, named, machine)) {
          ids.has(each) and @holders[each].has(machine)
        }
      }
    }

    holding = freed.get(difference) else continue
    spec before = @open
    for count, machine in holding {
      invariant @open.size == before.size and every at, had in before {
        every each: Int {
          @open[at].has(each) == (had.has(each) or (each == id and holding[..count].has(at)))
        }
      }

      @open[machine].push(id)
    }

    @holders[id].extend(holding)
    @holders[id].sort()
  }

  @groups.retain(group => not group.is_suspect())
  @take_out_lone(seeds, max(common, @min_machines))
}

// The machines on which a suspect group explains each difference.
fn held_by_suspects(groups: [Group]) -> Map<Difference, List<Int>> {
  claim every key: Difference, machine: Int {
    lists(result, key, machine)
      == any group in groups { not group.may_stay() and group.explains(machine, key) }
  }

  var held = Map<Difference, List<Int>>()
  for group in groups {
    if group.is_suspect() { add_shares(edit held, group.members) }
  }

  held
}

fn add_shares(edit held: Map<Difference, List<Int>>, members: [Member]) {
  claim every key: Difference, machine: Int {
    lists(held, key, machine)
      == (lists(old held, key, machine)
        or any member in members { member.machine == machine and member.shares.has(key) })
  }

  for at, member in members {
    for count, difference in member.shares {
      invariant every key: Difference, machine: Int {
        lists(held, key, machine)
          == (lists(old held, key, machine)
            or (member.machine == machine and member.shares[..count].has(key))
            or any done in members[..at] { done.machine == machine and done.shares.has(key) })
      }

      held.get_or_insert(difference, []).push(member.machine)
    }
  }
}

spec fn lists(held: Map<Difference, List<Int>>, difference: Difference, machine: Int) -> Bool {
  held.get(difference) is some(holding) and holding.has(machine)
}

// Counts how many of the chosen lists each number is in.
fn tally(lists: [List<Int>], chosen: [Int]) -> Map<Int, Int> {
  var counts = Map<Int, Int>()
  for at in chosen {
    for number in lists[at] { counts.increment(number) }
  }

  counts
}

fn reaching(counts: Map<Int, Int>, needed: Int) -> List<Int> {
  counts.filter((_, count) => count >= needed).keys().sorted()
}
