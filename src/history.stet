// Guesses how a group's machines came to differ. The guess is only a heading: it never changes what
// is reported as a difference.
import unicode
import ./account { Account }
import ./builds { Builds, Lead }
import ./fractions { is_majority, is_three_quarters, three_quarters_of }
import ./grouping { Group }
import ./policy { Build, Policy }
import ./software { Difference, Software }
import ./suites { Suite }
import ./versions { BuildVersions, GroupVersions, Upgrade }

pub type History =
  | expired_exceptions
  | unfinished_upgrade
  | early_upgrade
  | other_version
  | other_build(role: Text)
  | swapped_build(role: Text)
  | added_build(role: Text)
  | incomplete_suite(name: Text)
  | not_installed
  | added
  | unknown

pub fn History.title(self) -> Text {
  match self {
    :expired_exceptions => "exceptions that have expired"
    :unfinished_upgrade => "an unfinished upgrade"
    :early_upgrade => "an upgrade ahead of the build"
    :other_version => "another version of approved software"
    :other_build(role) => "the {role} build, and some of their own"
    :swapped_build(role) => "the {role} build in place of their own"
    :added_build(role) => "the {role} build on top of their own"
    :incomplete_suite(name) => "an incomplete {name}"
    :not_installed => "approved software that was removed or never arrived"
    :added => "software added outside the build"
    :unknown => "cause unknown"
  }
}

// Each group's history.
pub fn guess(groups: [Group], accounts: [Account], defined: Policy) -> List<History> {
  builds = Builds(defined.builds.values())
  var polls = groups.map(group => Poll(group.differences, builds))

  // Going role by role studies each build once, however many groups its machines are in.
  for _, voters in voters_by_role(groups, accounts) {
    var own = OwnBuild(voters.build, defined.suites)
    for alike in voters.groups.chunks_by(at => at) {
      at = alike[0]
      vote = polls[at].versions.upgrade_from(own.versions).map(each => upgrade_history(each))
        else other_build(polls[at].leads, edit own, builds)
        else incomplete_suite(groups[at].differences, own)
        else continue
      polls[at].votes.get_or_insert(vote, 0) += alike.size
    }
  }

  List.filled_by(groups.size, at => decide(polls[at], groups[at], accounts, builds))
}

// One role's machines. A group's position is in `groups` once for each of them that it has.
data Voters { build: Frozen<Set<Software>>, groups: List<Int> = [] }

fn voters_by_role(groups: [Group], accounts: [Account]) -> Map<Text, Voters> {
  var by_role = Map<Text, Voters>()
  for at, group in groups {
    for member in group.members {
      machine = accounts[member.machine].machine
      by_role.get_or_insert_by(machine.role, () => Voters { build: machine.build }).groups.push(at)
    }
  }

  by_role
}

// What a group's differences say whatever the role, and how many machines suggest each history.
data Poll {
  versions: GroupVersions,
  leads: List<Lead>,  // The builds that could get votes, starting with those that account for most.
  votes: Map<History, Int> = Map(),
}

fn Poll.new(differences: [Difference], builds: Builds) -> Poll {
  extras = software.with_change(differences, :extra)

  // A single product isn't a build. Most groups stop here, and never go through the builds.
  if differences.size < 2 or not extras.any(item => builds.any_has(item)) {
    return Poll { versions: GroupVersions(differences), leads: [] }
  }

  leads =
    builds.leads(differences, three_quarters_of(differences.size)).filter(lead => lead.gained > 0)
  Poll { versions: GroupVersions(differences), leads: leads.sorted_by(lead => -lead.accounted) }
}

// What a role's build says, whatever the group.
data OwnBuild {
  products: Frozen<Set<Software>>,
  suites: List<Suite>,
  versions: BuildVersions,
  overlaps: List<Int>? = none,  // With each other build. Most roles never need these.
}

fn OwnBuild.new(products: Frozen<Set<Software>>, known: [Suite]) -> OwnBuild {
  OwnBuild {
    products,
    suites: suites.condense(products, known).suites,
    versions: BuildVersions(products),
  }
}

fn decide(poll: Poll, group: Group, accounts: [Account], builds: Builds) -> History {
  lapsed = group.members.count(member => {
    member.shares.all(each => accounts[member.machine].standing(each) is :expired(_))
  })

  if is_majority(lapsed, group.members.size) { return :expired_exceptions }

  for history, count in poll.votes {
    if not is_majority(count, group.members.size) { continue }
    :other_build(role) = history else return history
    winner = poll.leads.first_where(lead => builds.all[lead.at].role == role)
      else panic("only a lead gets votes")
    rivals = builds.leads(group.differences, winner.accounted).map(lead => builds.all[lead.at])
    return with_own_builds(least_lacked(rivals, group, accounts), group, accounts)
  }

  plain_guess(group.differences)
}

// The build of which the group's machines lack the fewest products, all told.
fn least_lacked(rivals: [Build], group: Group, accounts: [Account]) -> Build {
  if rivals is [only] { return only }

  var holders = Map<Software, Int>()
  for member in group.members {
    for item in accounts[member.machine].machine.installed { holders.increment(item) }
  }

  rivals.min_by(build => {
    lacked = build.products.keys().sum(item => group.members.size - (holders.get(item) else 0))
    (lacked, build.products.size, unicode.name_key(build.role))
  }) else panic("the build that was voted for is a rival")
}

// Says what became of the members' own builds. That's read from their inventories, since what they
// lack may be in other groups, or in none.
fn with_own_builds(other: Build, group: Group, accounts: [Account]) -> History {
  var keeping = 0, lacking = 0
  for member in group.members {
    machine = accounts[member.machine].machine
    own = machine.build.difference(other.products)
    kept = own.count(item => machine.installed.has(item))
    if own.is_empty() or is_three_quarters(kept, own.size) { keeping += 1 }
    if is_three_quarters(own.size - kept, own.size) { lacking += 1 }
  }

  if is_majority(lacking, group.members.size) { return :swapped_build(other.role) }
  if is_majority(keeping, group.members.size) { return :added_build(other.role) }
  :other_build(other.role)
}

fn plain_guess(differences: [Difference]) -> History {
  if differences.all(each => each.change == :missing) { return :not_installed }
  if differences.all(each => each.change == :extra) { :added } else { :unknown }
}

table upgrade_history(upgrade: Upgrade) -> History {
  :behind    => :unfinished_upgrade
  :unordered => :other_version
  :ahead     => :early_upgrade
}

// Three quarters of the differences lead toward another build, and they bring in as much of what it
// adds.
fn other_build(leads: [Lead], edit own: OwnBuild, builds: Builds) -> History? {
  if leads.is_empty() { return none }

  overlaps = own.overlaps.take() else builds.overlaps(own.products.keys())
  best = leads.first_where(lead => {
    added = builds.all[lead.at].products.size - overlaps[lead.at]
    is_three_quarters(lead.gained, added)
  })

  own.overlaps = overlaps
  best.map(lead => History.other_build(builds.all[lead.at].role))
}

// The differences are some, but not all, of the components of an approved suite.
fn incomplete_suite(differences: [Difference], own: OwnBuild) -> History? {
  for suite in own.suites {
    is_within = differences.all(each => suite.components.has(each.software))
    if is_within and differences.size < suite.components.size {
      return :incomplete_suite(suite.name)
    }
  }

  none
}
