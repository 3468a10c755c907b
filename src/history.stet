// Guesses how a group's machines came to differ. The guess is only a heading: it never changes what
// is reported as a difference.
import ./account { Account, Machine }
import ./builds { Builds }
import ./fractions { is_majority, is_three_quarters }
import ./grouping { Group }
import ./policy { Build, Policy }
import ./software { Difference }
import ./votes { Vote }

pub type History =
  | expired_exceptions
  | unfinished_upgrade
  | early_upgrade
  | other_version
  | mixed_build(role: Text)
  | swapped_build(role: Text)
  | added_build(role: Text)
  | incomplete_suite(name: Text)
  | not_installed
  | added
  | unknown

pub fn History.title(self) -> Text {
  match self {
    :expired_exceptions => "exceptions that have expired"
    :unfinished_upgrade => "an unfinished upgrade"
    :early_upgrade => "an upgrade ahead of the build"
    :other_version => "another version of approved software"
    :mixed_build(role) => "the {role} build, and some of their own"
    :swapped_build(role) => "the {role} build in place of their own"
    :added_build(role) => "the {role} build on top of their own"
    :incomplete_suite(name) => "an incomplete {name}"
    :not_installed => "approved software that was removed or never arrived"
    :added => "software added outside the build"
    :unknown => "cause unknown"
  }
}

// Each group's history.
pub fn guess(groups: [Group], accounts: [Account], defined: Policy) -> List<History> {
  builds = Builds(defined.builds.values())
  winners = votes.winners(groups, accounts, builds, defined.suites)
  List.filled_by(groups.size, at => history_of(groups[at], winners[at], accounts, builds))
}

fn history_of(group: Group, winner: Vote?, accounts: [Account], builds: Builds) -> History {
  if has_lapsed(group, accounts) { return :expired_exceptions }

  vote = winner else return plain_guess(group.differences)
  match vote {
    :upgrade(:behind) => :unfinished_upgrade
    :upgrade(:unordered) => :other_version
    :upgrade(:ahead) => :early_upgrade
    :other_build(lead) => {
      var machines = List<read Machine>()
      for member in group.members { machines.push(accounts[member.machine].machine) }
      with_own_builds(builds.best_fit(group.differences, lead, machines), machines)
    }
    :part_of_suite(name) => :incomplete_suite(name)
  }
}

// Whether most of the machines have an expired exception for each difference that they share.
fn has_lapsed(group: Group, accounts: [Account]) -> Bool {
  lapsed = group.members.count(member => {
    member.shares.all(each => accounts[member.machine].standing(each) is :expired(_))
  })

  is_majority(lapsed, group.members.size)
}

// Says what became of the machines' own builds. That's read from their inventories, since what they
// lack may be in other groups, or in none.
fn with_own_builds(other: Build, machines: [read Machine]) -> History {
  var keeping = 0, lacking = 0
  for machine in machines {
    own = machine.build.difference(other.products)
    kept = own.count(item => machine.installed.has(item))
    if own.is_empty() or is_three_quarters(kept, own.size) { keeping += 1 }
    if is_three_quarters(own.size - kept, own.size) { lacking += 1 }
  }

  if is_majority(lacking, machines.size) { return :swapped_build(other.role) }
  if is_majority(keeping, machines.size) { return :added_build(other.role) }
  :mixed_build(other.role)
}

fn plain_guess(differences: [Difference]) -> History {
  if differences.all(each => each.change == :missing) { return :not_installed }
  if differences.all(each => each.change == :extra) { :added } else { :unknown }
}
