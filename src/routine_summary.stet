// Adds up the fleet's routine software, and decides which unrecognized names it fully covers.
import ./account { Account }
import ./software { Software }
import ./survey { Survey }

// On how many machines one kind of software is routine, and each item of that kind.
pub data Tally { machines: Int = 0, items: Map<Software, Int> = Map() }

pub data RoutineSummary {
  kinds: Map<Text, Tally>,
  wholly_routine: Set<Text>,  // The unrecognized names that needn't be listed anywhere else.
}

pub fn RoutineSummary.new(found: Survey) -> RoutineSummary {
  kinds = tally_kinds(found.accounts)
  RoutineSummary { kinds, wholly_routine: wholly_routine(kinds, found) }
}

fn tally_kinds(accounts: [Account]) -> Map<Text, Tally> {
  var kinds = Map<Text, Tally>()
  for subject in accounts {
    var counted = Set<Text>()
    for difference, kind in subject.routine {
      edit tally = kinds.get_or_insert(kind, Tally {})
      if counted.add(kind) { tally.machines += 1 }
      tally.items.increment(difference.software)
    }
  }

  kinds
}

// The names that are in a tally, and that a row in force fits on every machine that has them. For a
// machine that isn't compared, that has to be a row with a blank role.
fn wholly_routine(kinds: Map<Text, Tally>, found: Survey) -> Set<Text> {
  var counts = Map<Text, Int>()  // A name's kind can differ from role to role.
  for _, tally in kinds {
    for item, count in tally.items {
      if not item.is_recognized { counts.get_or_insert(item.name, 0) += count }
    }
  }

  counts.retain((name, count) => {
    count == found.unrecognized[name].machines.size
      or found.routine.fits_every_role(name, found.today)
  })

  Set.of(counts.keys())
}
