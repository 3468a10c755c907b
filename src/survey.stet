// Compares every machine with its build, and files the differences that groups explain.
import time { Date }
import ./account { Account }
import ./fleet { Fleet, Sightings, Skipped }
import ./grouping { Group, MinMachines }
import ./software { Difference }

// A group's members are positions in `accounts`. Its number is its own position plus one.
pub data Survey {
  today: Date,
  accounts: List<Account>,
  groups: List<Group>,
  skipped: List<Skipped>,
  unrecognized: Map<Text, Sightings>,
}

pub fn Survey.new(take given: Fleet, today: Date, min_machines: MinMachines) -> Survey {
  // Every machine has an account, is left as it was given, and is judged by the day that was given.
  claim result.today == today and result.accounts.size == old given.machines.size
  claim every at, machine in old given.machines {
    identical(result.accounts[at].machine, machine) and result.accounts[at].today == today
  }

  claim identical(result.skipped, old given.skipped)
  claim identical(result.unrecognized, old given.unrecognized)

  Fleet { machines, skipped, unrecognized } = take given
  var accounts = List<Account>()
  for machine in take machines { accounts.push(Account(machine, today)) }

  groups = grouping.find(accounts.map(each => each.unexplained()), min_machines)
  for at, group in groups {
    for member in group.members {
      for difference in member.shares { accounts[member.machine].move_to_group(difference, at + 1) }
    }
  }

  Survey { today, accounts, groups, skipped, unrecognized }
}

// The machines that have something unexplained, starting with those that have most.
pub fn Survey.unusual(self) -> List<read Account> {
  // No machine that needs attention is left out.
  claim every each in @accounts {
    every difference: Difference {
      if each.leaves_open(difference) {
        any listed in result { identical(listed, each) }
      }
    }
  }

  // Nothing else is listed, and no machine is listed twice.
  claim every listed in result {
    not listed.unexplained().is_empty() and any each in @accounts { identical(listed, each) }
  }

  claim result.size == @accounts.count(each => each.unexplained().size > 0)
  claim every at in 1..result.size {
    result[at - 1].unexplained().size >= result[at].unexplained().size
  }

  counts = @accounts.map(each => each.unexplained().size)
  positions = List.filled_by(counts.size, at => at).filter(at => counts[at] > 0)
  var found = List<read Account>()
  for at in positions.sorted_by(at => -counts[at]) { found.push(@accounts[at]) }
  found
}
