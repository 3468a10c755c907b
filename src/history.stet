// Guesses how a group's machines came to differ. The guess is only a heading: it never changes what
// is reported as a difference.
import ./account { Account, Machine }
import ./builds { Additions, Builds, Lead }
import ./fractions { is_majority, is_three_quarters }
import ./grouping { Group }
import ./policy { Build, Policy }
import ./software { Difference, Software }
import ./suites { Suite }
import ./versions { BuildVersions, GroupVersions }

pub type History =
  | expired_exceptions
  | unfinished_upgrade
  | early_upgrade
  | other_version
  | mixed_build(role: Text)
  | swapped_build(role: Text)
  | added_build(role: Text)
  | incomplete_suite(name: Text)
  | not_installed
  | added
  | unknown

pub fn History.title(self) -> Text {
  match self {
    :expired_exceptions => "exceptions that have expired"
    :unfinished_upgrade => "an unfinished upgrade"
    :early_upgrade => "an upgrade ahead of the build"
    :other_version => "another version of approved software"
    :mixed_build(role) => "the {role} build, and some of their own"
    :swapped_build(role) => "the {role} build in place of their own"
    :added_build(role) => "the {role} build on top of their own"
    :incomplete_suite(name) => "an incomplete {name}"
    :not_installed => "approved software that was removed or never arrived"
    :added => "software added outside the build"
    :unknown => "cause unknown"
  }
}

// Each group's history.
pub fn guess(groups: [Group], accounts: [Account], defined: Policy) -> List<History> {
  builds = Builds(defined.builds.values())
  var polls = groups.map(group => Poll(group.differences, builds))

  // Going role by role studies each build once, however many groups its machines are in.
  for _, voters in voters_by_role(groups, accounts) {
    var own = OwnBuild(voters.build, defined.suites)
    for alike in voters.groups.chunks_by(at => at) {
      at = alike[0]
      vote = upgrade_vote(polls[at], own)
        else build_vote(polls[at], edit own, builds)
        else suite_vote(groups[at].differences, own)
        else continue
      polls[at].votes.get_or_insert(vote, 0) += alike.size
    }
  }

  List.filled_by(groups.size, at => decide(polls[at], groups[at], accounts, builds))
}

// One role's machines. A group's position is in `groups` once for each of them that it has.
data Voters { build: Frozen<Set<Software>>, groups: List<Int> = [] }

fn voters_by_role(groups: [Group], accounts: [Account]) -> Map<Text, Voters> {
  var by_role = Map<Text, Voters>()
  for at, group in groups {
    for member in group.members {
      machine = accounts[member.machine].machine
      by_role.get_or_insert_by(machine.role, () => Voters { build: machine.build }).groups.push(at)
    }
  }

  by_role
}

// What a group's differences suggest for one machine. A build only becomes a heading once the
// machines' inventories have been read.
type Vote = heading(History) | build(Lead)

// What a group's differences say whatever the role, and how many machines cast each vote.
data Poll { versions: GroupVersions, leads: List<Lead>, votes: Map<Vote, Int> = Map() }

fn Poll.new(differences: [Difference], builds: Builds) -> Poll {
  Poll { versions: GroupVersions(differences), leads: builds.leads(differences) }
}

// What a role's build says, whatever the group.
data OwnBuild {
  products: Frozen<Set<Software>>,
  suites: List<Suite>,
  versions: BuildVersions,
  additions: Additions? = none,  // Most roles never need these.
}

fn OwnBuild.new(products: Frozen<Set<Software>>, known: [Suite]) -> OwnBuild {
  OwnBuild {
    products,
    suites: suites.condense(products, known).suites,
    versions: BuildVersions(products),
  }
}

fn upgrade_vote(poll: Poll, own: OwnBuild) -> Vote? {
  :heading(match try poll.versions.upgrade_from(own.versions) {
    :behind => :unfinished_upgrade
    :unordered => :other_version
    :ahead => :early_upgrade
  })
}

fn build_vote(poll: Poll, edit own: OwnBuild, builds: Builds) -> Vote? {
  if poll.leads.is_empty() { return none }

  additions = own.additions.take() else builds.additions_to(own.products)
  lead = additions.pointed_to(poll.leads)
  own.additions = additions
  :build(try lead)
}

// The differences are some, but not all, of the components of an approved suite.
fn suite_vote(differences: [Difference], own: OwnBuild) -> Vote? {
  for suite in own.suites {
    is_within = differences.all(each => suite.components.has(each.software))
    if is_within and differences.size < suite.components.size {
      return :heading(:incomplete_suite(suite.name))
    }
  }

  none
}

fn decide(poll: Poll, group: Group, accounts: [Account], builds: Builds) -> History {
  lapsed = group.members.count(member => {
    member.shares.all(each => accounts[member.machine].standing(each) is :expired(_))
  })

  if is_majority(lapsed, group.members.size) { return :expired_exceptions }

  for vote, count in poll.votes {
    if not is_majority(count, group.members.size) { continue }
    match vote {
      :heading(history) => return history
      :build(winner) => {
        var machines = List<read Machine>()
        for member in group.members { machines.push(accounts[member.machine].machine) }
        return with_own_builds(builds.best_fit(group.differences, winner, machines), machines)
      }
    }
  }

  plain_guess(group.differences)
}

// Says what became of the machines' own builds. That's read from their inventories, since what they
// lack may be in other groups, or in none.
fn with_own_builds(other: Build, machines: [read Machine]) -> History {
  var keeping = 0, lacking = 0
  for machine in machines {
    own = machine.build.difference(other.products)
    kept = own.count(item => machine.installed.has(item))
    if own.is_empty() or is_three_quarters(kept, own.size) { keeping += 1 }
    if is_three_quarters(own.size - kept, own.size) { lacking += 1 }
  }

  if is_majority(lacking, machines.size) { return :swapped_build(other.role) }
  if is_majority(keeping, machines.size) { return :added_build(other.role) }
  :mixed_build(other.role)
}

fn plain_guess(differences: [Difference]) -> History {
  if differences.all(each => each.change == :missing) { return :not_installed }
  if differences.all(each => each.change == :extra) { :added } else { :unknown }
}
