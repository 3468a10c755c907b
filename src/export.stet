// The report as JSON, for other programs. Suites are spelled out as their components.
import json { Json }
import time { Date }
import ./account { Account }
import ./history { History }
import ./policy { Policy }
import ./software { Change, Difference }
import ./suites { Suite }
import ./survey { Survey }

pub data Document {
  date: Date,
  builds: Map<Text, List<Text>>,
  groups: List<GroupEntry>,
  machines: List<MachineEntry>,
  unrecognized: List<UnrecognizedEntry>,
  not_compared: List<SkippedEntry>,
}

pub Document is Json

pub data GroupEntry {
  number: Int,
  history: Text,
  differences: List<DifferenceEntry>,
  machines: List<Text>,
}

pub data MachineEntry {
  name: Text,
  role: Text,
  suites: List<Text>,
  group_differences: List<DifferenceEntry>,
  individual_differences: List<DifferenceEntry>,
}

pub data DifferenceEntry {
  change: Change,
  name: Text,
  recognized: Bool,
  group: Int? = none,
  excused_until: Date? = none,
  exception_ended: Date? = none,
  routine: Text? = none,
}

pub data UnrecognizedEntry { name: Text, versions: List<Text>, machines: List<Text> }
pub data SkippedEntry { name: Text, reason: Text }

pub fn to_json(found: Survey, defined: Policy) -> Text {
  histories = history.guess(found.groups, found.accounts, defined)
  document = Document {
    date: found.today,
    builds: Map.of(defined.builds.values().sorted_by(build => build.role), build => {
      (build.role, build.products.map(item => item.name).sorted())
    }),
    groups: List.filled_by(found.groups.size, at => group_entry(at, found, histories[at])),
    machines: found.accounts.map(each => machine_entry(each, defined.suites)),
    unrecognized: found.unrecognized.keys().sorted().map(name => {
      seen = found.unrecognized[name]
      UnrecognizedEntry {
        name,
        versions: seen.versions.keys().sorted(),
        machines: seen.machines.keys().sorted(),
      }
    }),
    not_compared: found.skipped.map(each => SkippedEntry {
      name: each.name,
      reason: each.gap.reason(),
    }),
  }

  "{json.encode(document)}\n"
}

fn group_entry(at: Int, found: Survey, guessed: History) -> GroupEntry {
  group = found.groups[at]
  GroupEntry {
    number: at + 1,
    history: guessed.title(),
    differences: group.differences.map(each => difference_entry(each)),
    machines: group.members.map(member => found.accounts[member.machine].machine.name),
  }
}

fn machine_entry(subject: Account, known: [Suite]) -> MachineEntry {
  MachineEntry {
    name: subject.machine.name,
    role: subject.machine.role,
    suites: suites.condense(subject.machine.installed, known).suites.map(suite => suite.name),
    group_differences: filed_entries(subject, subject.grouped.keys()),
    individual_differences: filed_entries(subject, subject.individual.keys()),
  }
}

fn filed_entries(subject: Account, differences: [Difference]) -> List<DifferenceEntry> {
  software.in_order(differences).map(difference => {
    var entry = DifferenceEntry {
      ..difference_entry(difference),
      group: subject.grouped.get(difference),
    }

    match subject.standing(difference) {
      :excused(exception) => entry.excused_until = exception.until
      :routine(kind) => entry.routine = kind
      :expired(exception) => entry.exception_ended = exception.until
      :unexcused => {}
    }

    entry
  })
}

fn difference_entry(difference: Difference) -> DifferenceEntry {
  item = difference.software
  DifferenceEntry { change: difference.change, name: item.name, recognized: item.is_recognized }
}
