// Proposes the sets that could become groups. Nothing here changes the search. The claims hold
// whatever it proposes, so only tests check that it proposes well.
part of grouping

// Both lists are sorted.
data Candidate { ids: List<DifferenceId>, machines: List<Int> }

// The set of the seed and its companions that shortens the report most, if any makes a group.
fn Search.best_around(self, seed: DifferenceId) -> Candidate? {
  with_seed = @holders[seed].size
  if with_seed < @min_machines { return none }

  companions = tally(@open, @holders[seed]).filter((id, with_both) => {
    Overlap { fleet: @open.size, with_seed, with_other: @holders[id].size, with_both }.is_telling()
  })

  // The loosest companions can make a set that few machines can join, so try without them too.
  var sets = [4, 3, 2].map(quarters => {
    companions.filter((_, with_both) => 4 * with_both >= quarters * with_seed).keys().sorted()
  })

  sets.dedup()
  sets.filter_map(ids => @settle(ids)).max_by(found => @saving(found))
}

// The sets that are all that's open on enough machines, largest first. They have to be a tenth of
// the machines with the set's rarest difference, or they may only have met by chance.
fn Search.repeated_leftovers(self) -> List<List<DifferenceId>> {
  var counts = Map<List<DifferenceId>, Int>()
  for ids in @open {
    if ids.size >= 2 { counts.increment(ids) }
  }

  repeated = counts.filter((ids, count) => {
    count >= @min_machines and ids.any(id => 10 * count >= @holders[id].size)
  })

  repeated.keys().sorted().sorted_by(ids => -ids.size)
}

// How many machines there are, and how many have the seed, another difference, or both.
data Overlap { fleet: Int, with_seed: Int, with_other: Int, with_both: Int }

// Whether the two differences seem to have one cause, and don't just happen to meet. Each test
// rules out one kind of chance. The figures themselves are a matter of judgment.
fn Overlap.is_telling(self) -> Bool {
  @nearly_coincides() or (@usually_follows() and @is_fair_share() and @is_twice_as_likely())
}

// Nine in ten of the machines that have either have both, which leaves room for a few stragglers.
// That's enough by itself, since a history that reached nearly the whole fleet leaves too few other
// machines for `is_twice_as_likely` to compare with.
fn Overlap.nearly_coincides(self) -> Bool {
  10 * @with_both >= 9 * (@with_seed + @with_other - @with_both)
}

// Most of the seed's machines have the other. A group only keeps a difference that most of its
// machines have, so there's no use in proposing a rarer one.
fn Overlap.usually_follows(self) -> Bool { is_majority(@with_both, @with_seed) }

// At least a tenth of the other's machines have the seed. A rare seed's few machines can all have a
// far commoner difference by chance. Asking for only a tenth lets one difference, such as a missing
// new version, be part of several histories.
fn Overlap.is_fair_share(self) -> Bool { 10 * @with_both >= @with_other }

// The other is more than twice as likely on a machine with the seed as on one without it. A
// difference that's almost everywhere follows every seed, and says nothing about this one.
fn Overlap.is_twice_as_likely(self) -> Bool {
  @with_both * (@fleet - @with_seed) > 2 * (@with_other - @with_both) * @with_seed
}

// Shrinks a set until every member has three quarters of it, and each of its differences is on most
// of the members.
fn Search.settle(self, take ids: List<DifferenceId>) -> Candidate? {
  while ids.size >= 2 {
    machines = reaching(tally(@holders, ids), three_quarters_of(ids.size))
    counts = tally(@open, machines)
    needed = max(@min_machines, machines.size / 2 + 1)
    typical = ids.filter(id => counts.get(id) is some(count) and count >= needed)
    if typical.size == ids.size { return Candidate { ids, machines } }
    ids = typical
  }

  none
}

// How many fewer things the report has to say if this becomes a group.
fn Search.saving(self, found: Candidate) -> Int {
  counts = tally(@holders, found.ids)
  explained = found.machines.sum(machine => counts[machine])
  departures = found.ids.size * found.machines.size - explained
  explained - departures - found.ids.size - found.machines.size
}

// Counts how many of the chosen lists each number is in.
fn tally(lists: [List<Int>], chosen: [Int]) -> Map<Int, Int> {
  var counts = Map<Int, Int>()
  for at in chosen {
    for number in lists[at] { counts.increment(number) }
  }

  counts
}

// The numbers that were counted at least `needed` times, in order.
fn reaching(counts: Map<Int, Int>, needed: Int) -> List<Int> {
  counts.filter((_, count) => count >= needed).keys().sorted()
}
