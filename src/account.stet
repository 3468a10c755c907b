// The account of one machine: how it differs from its build, and where each difference is filed.
// Grouping only moves differences within an account, so no mistake there can lose or invent one.
import time { Date }
import ./exceptions { Exception }
import ./routine { Routine, Rule }
import ./software { Difference, Software, extra, missing }

pub data Machine {
  name: Text,
  role: Text,
  build: Frozen<Set<Software>>,
  installed: Set<Software>,
  granted: List<Exception> = [],
}

pub type Account {
  pub readonly machine: Machine,
  pub readonly today: Date,
  pub readonly grouped: Map<Difference, Int>,  // Each has the number of its group.
  pub readonly individual: Set<Difference>,
  pub readonly routine: Map<Difference, Text> = Map(),  // Each has its kind.
}
  // The build, the group differences and the individual differences give exactly the inventory.
  claim every item: Software {
    @machine.installed.has(item)
      == (@lists(extra(item)) or (@machine.build.has(item) and not @lists(missing(item))))
  }
  // No difference is made up.
  claim every difference: Difference {
    if @lists(difference) { @machine.really_has(difference) }
  }
  // No difference is counted twice.
  claim every difference: Difference {
    not (@grouped.has(difference) and @individual.has(difference))
  }
  // No excused difference is in a group.
  claim every difference, _ in @grouped { not @machine.is_excused(difference, @today) }
  // A routine difference is an individual one, so it's in no group. An exception in force wins.
  claim every difference, _ in @routine {
    @individual.has(difference) and not @machine.is_excused(difference, @today)
  }
  // Nothing missing is ever routine.
  claim every difference, _ in @routine { difference.change == :extra }

spec fn Account.lists(self, difference: Difference) -> Bool {
  @grouped.has(difference) or @individual.has(difference)
}

pub spec fn Machine.really_has(self, difference: Difference) -> Bool {
  match difference.change {
    :missing => @build.has(difference.software) and not @installed.has(difference.software)
    :extra => @installed.has(difference.software) and not @build.has(difference.software)
  }
}

pub spec fn Machine.is_excused(self, difference: Difference, today: Date) -> Bool {
  any exception in @granted {
    exception.allows == difference
      and not (exception.until < today)
      and not (exception.from is some(first) and today < first)
  }
}

// Whether the machine has this difference, and it isn't in a group, routine or excused.
pub spec fn Account.leaves_open(self, difference: Difference) -> Bool {
  @machine.really_has(difference)
    and not @grouped.has(difference)
    and not @routine.has(difference)
    and not @machine.is_excused(difference, @today)
}

// Compares a machine with its build. Every difference starts as an individual one.
pub fn Account.new(take machine: Machine, today: Date) -> Account {
  claim identical(result.machine, old machine) and result.today == today
  claim result.grouped.is_empty() and result.routine.is_empty()

  lacks = machine.build.difference(machine.installed).map(item => missing(item))
  adds = machine.installed.difference(machine.build).map(item => extra(item))
  Account { machine, today, grouped: Map(), individual: Set.of(lacks + adds) }
}

// Whether the account has just the routine differences and kinds that these rules give it.
pub spec fn Account.follows(self, rules: [Rule]) -> Bool {
  every difference: Difference {
    if @machine.really_has(difference) and not @machine.is_excused(difference, @today) {
      routine.is_kind(@routine.get(difference), rules, difference, @machine.role, @today)
    }
  }
}

// A machine is left with just what it would be if its routine software weren't installed.
pub proof fn routine_is_as_if_absent(actual: Account, without: Account) {
  require actual.grouped.is_empty(), without.grouped.is_empty(), without.routine.is_empty()
  require identical(without.machine, Machine {
    ..actual.machine,
    installed: without.machine.installed,
  })

  require without.today == actual.today
  require every item: Software {
    without.machine.installed.has(item)
      == (actual.machine.installed.has(item) and not actual.routine.has(extra(item)))
  }

  claim actual.unexplained() == without.unexplained()
}

// Marks the individual differences that are routine.
pub fn Account.set_aside(edit self, edit declared: Routine) {
  proved require @grouped.is_empty() and @routine.is_empty()
  claim identical(@machine, old @machine) and @today == old @today and @grouped.is_empty()
  claim @follows(declared.rules) and identical(declared.rules, old declared.rules)

  for difference in @individual {
    invariant identical(declared.rules, old declared.rules)
    invariant every each: Difference {
      if @individual.has(each) and not _rest.has(each) and not @machine.is_excused(each, @today) {
        routine.is_kind(@routine.get(each), declared.rules, each, @machine.role, @today)
      } else {
        not @routine.has(each)
      }
    }

    kind = declared.kind_of(difference, @machine.role, @today) else continue
    if exceptions.verdict(difference, @machine.granted, @today) is :excused(_) { continue }
    @routine[difference] = kind
  }
}

// The exceptions' verdict on a difference, unless it's routine.
pub type Standing = excused(Exception) | routine(kind: Text) | expired(Exception) | unexcused

pub fn Account.standing(self, difference: Difference) -> Standing {
  claim (result is :excused(_)) == @machine.is_excused(difference, @today)

  if @routine.get(difference) is some(kind) { return :routine(kind) }
  match exceptions.verdict(difference, @machine.granted, @today) {
    :excused(exception) => :excused(exception)
    :expired(exception) => :expired(exception)
    :unexcused => :unexcused
  }
}

// The differences that aren't in a group, routine or excused.
pub fn Account.unexplained(self) -> Set<Difference> {
  claim every difference: Difference { result.has(difference) == @leaves_open(difference) }

  // A difference whose exceptions have all expired doesn't drop out of sight, unless it's routine.
  claim every difference in @individual {
    result.has(difference)
      or @routine.has(difference)
      or @machine.granted.any(each => each.allows == difference and @today <= each.until)
  }

  @individual.filter(difference => @standing(difference) is :expired(_) | :unexcused)
}

pub fn Account.move_to_group(edit self, difference: Difference, number: Int) {
  require @individual.has(difference)
  proved require not @machine.is_excused(difference, @today) and not @routine.has(difference)
  claim identical(@routine, old @routine)
  claim identical(@machine, old @machine) and @today == old @today
  claim @grouped.get(difference) == number and not (old @grouped).has(difference)
  claim every other: Difference {
    other == difference or @grouped.get(other) == (old @grouped).get(other)
  }

  @individual.swap_remove(difference)
  @grouped[difference] = number
}
