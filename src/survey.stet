// Compares every machine with its build, and files the differences that groups explain.
import time { Date }
import ./account { Account, Machine }
import ./fleet { Fleet, Sightings, Skipped }
import ./grouping { Group, Member, MinMachines }
import ./routine { Routine, Rule }
import ./software { Difference }

// A group's members are positions in `accounts`. Its number is its own position plus one.
pub type Survey {
  pub readonly today: Date,
  pub readonly accounts: List<Account>,
  pub readonly groups: List<Group>,
  pub readonly skipped: List<Skipped>,
  pub readonly unrecognized: Map<Text, Sightings>,
  pub readonly routine: Routine,  // What set the accounts' routine software aside.
}
  // The plain report prints the groups, but it's the accounts that add up to the inventories. So
  // the two have to agree on which differences are in which group.
  claim every at, group in @groups {
    every member in group.members {
      is_filed(member, at + 1, @accounts)
        and every difference in member.shares { group.differences.has(difference) }
    }
  }
  claim are_explained(@accounts, @groups)

// Whether the member's account has all of its shares in that group.
spec fn is_filed(member: Member, number: Int, accounts: [Account]) -> Bool {
  0 <= member.machine < accounts.size and every difference in member.shares {
    accounts[member.machine].grouped.get(difference) == number
  }
}

// Whether each difference that an account has in a group is one of its shares in that group.
spec fn are_explained(accounts: [Account], groups: [Group]) -> Bool {
  every machine, each in accounts {
    every difference, number in each.grouped {
      1 <= number <= groups.size and groups[number - 1].explains(machine, difference)
    }
  }
}

pub fn Survey.new(
  take given: Fleet,
  today: Date,
  min_machines: MinMachines,
  rules: [Rule] = [],
) -> Survey {
  // Every machine has an account, is left as it was given, and is judged by the day that was given.
  claim result.today == today and result.accounts.size == old given.machines.size
  claim every at, machine in old given.machines {
    identical(result.accounts[at].machine, machine) and result.accounts[at].today == today
  }

  claim identical(result.skipped, old given.skipped)
  claim identical(result.unrecognized, old given.unrecognized)

  // Software is routine just where a rule in force for the machine's role fits it.
  claim every each in result.accounts { each.follows(rules) }

  // No difference is left unexplained on 25 machines, unless that's too few for a group.
  claim every difference: Difference {
    result.accounts.count(each => each.leaves_open(difference)) < max(25, min_machines)
  }

  // No group of fewer than ten machines is made of unrecognized names alone.
  claim every group in result.groups { group.may_stay() }

  Fleet { machines, skipped, unrecognized } = take given
  var declared = Routine(rules)
  var accounts = open_accounts(machines, today, edit declared)
  spec opened = accounts
  unexplained = accounts.map(each => each.unexplained())
  groups = grouping.find(unexplained, min_machines)
  for at, group in groups {
    invariant every done in 0..at {
      every member in groups[done].members { is_filed(member, done + 1, accounts) }
    }

    invariant accounts.size == opened.size and every each, was in opened {
      identical(accounts[each].machine, was.machine)
        and identical(accounts[each].routine, was.routine)
        and accounts[each].today == today
    }

    file_group(edit accounts, group, at + 1)
  }

  prove every difference: Difference {
    accounts.count(each => each.leaves_open(difference))
      <= grouping.left_with(difference, unexplained, groups).size
  } by {
    open_is_left(difference, accounts, unexplained, groups)
  }

  Survey { today, accounts, groups, skipped, unrecognized, routine: declared }
}

fn open_accounts(
  take machines: List<Machine>,
  today: Date,
  edit declared: Routine,
) -> List<Account> {
  claim result.size == old machines.size
  claim every at, machine in old machines {
    identical(result[at].machine, machine) and result[at].today == today
  }

  claim every each in result { each.grouped.is_empty() and each.follows(old declared.rules) }

  var accounts = List<Account>()
  for machine in take machines {
    var opened = Account(machine, today)
    opened.set_aside(edit declared)
    accounts.push(opened)
  }

  accounts
}

// Counting the accounts that leave a difference open finds no more than the search left with it.
proof fn open_is_left(
  difference: Difference,
  accounts: [Account],
  machines: [Set<Difference>],
  groups: [Group],
) {
  require accounts.size <= machines.size
  require every at, each in accounts {
    if each.leaves_open(difference) { grouping.is_left(at, difference, machines, groups) }
  }

  claim accounts.count(each => each.leaves_open(difference))
    <= range_list(0, accounts.size)
      .filter(machine => grouping.is_left(machine, difference, machines, groups)).size

  if accounts.size > 0 {
    open_is_left(difference, accounts[..accounts.size - 1], machines, groups)
  }
}

// Moves each member's shares into the group, in that member's account.
fn file_group(edit accounts: List<Account>, group: Group, number: Int) {
  proved require every member in group.members {
    0 <= member.machine < accounts.size and every difference in member.shares {
      not accounts[member.machine].machine.is_excused(difference, accounts[member.machine].today)
        and not accounts[member.machine].routine.has(difference)
    }
  }

  claim every member in group.members { is_filed(member, number, accounts) }
  claim only_files(group, number, old accounts, accounts)

  for at, member in group.members {
    for count, difference in member.shares {
      invariant only_files(group, number, old accounts, accounts)
      invariant every done in group.members[..at] { is_filed(done, number, accounts) }
      invariant every done in member.shares[..count] {
        accounts[member.machine].grouped.get(done) == number
      }

      accounts[member.machine].move_to_group(difference, number)
    }
  }
}

// Whether the accounts are as they were, but that some of the group's shares have moved into it.
spec fn only_files(group: Group, number: Int, before: [Account], after: [Account]) -> Bool {
  after.size == before.size and every at, was in before {
    identical(after[at].machine, was.machine)
      and after[at].today == was.today
      and identical(after[at].routine, was.routine)
      and every difference: Difference {
        after[at].grouped.get(difference) == was.grouped.get(difference)
          or (not was.grouped.has(difference)
            and after[at].grouped.get(difference) == number
            and group.explains(at, difference))
      }
  }
}

// The machines that have something unexplained, starting with those that have most.
pub fn Survey.unusual(self) -> List<read Account> {
  // No machine that needs attention is left out.
  claim every each in @accounts {
    every difference: Difference {
      if each.leaves_open(difference) {
        any listed in result { identical(listed, each) }
      }
    }
  }

  // Nothing else is listed, and those with most come first.
  claim every listed in result {
    not listed.unexplained().is_empty() and any each in @accounts { identical(listed, each) }
  }

  claim result.size == @accounts.count(each => each.unexplained().size > 0)
  claim every at in 1..result.size {
    result[at - 1].unexplained().size >= result[at].unexplained().size
  }

  counts = @accounts.map(each => each.unexplained().size)
  positions = List.filled_by(counts.size, at => at).filter(at => counts[at] > 0)
  var found = List<read Account>()
  for at in positions.sorted_by(at => -counts[at]) { found.push(@accounts[at]) }
  found
}
