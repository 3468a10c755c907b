// Guesses how a group's machines came to differ. The guess is only a heading: it never changes what
// is reported as a difference.
import unicode
import ./account { Account }
import ./grouping { Group }
import ./names
import ./policy { Build, Policy }
import ./software { Difference, Software }
import ./suites

pub type History =
  | expired_exceptions
  | unfinished_upgrade
  | early_upgrade
  | other_version
  | other_build(role: Text)
  | swapped_build(role: Text)
  | added_build(role: Text)
  | incomplete_suite(name: Text)
  | not_installed
  | added
  | unknown

pub fn History.title(self) -> Text {
  match self {
    :expired_exceptions => "exceptions that have expired"
    :unfinished_upgrade => "an unfinished upgrade"
    :early_upgrade => "an upgrade ahead of the build"
    :other_version => "another version of approved software"
    :other_build(role) => "the {role} build, and some of their own"
    :swapped_build(role) => "the {role} build in place of their own"
    :added_build(role) => "the {role} build on top of their own"
    :incomplete_suite(name) => "an incomplete {name}"
    :not_installed => "approved software that was removed or never arrived"
    :added => "software added outside the build"
    :unknown => "cause unknown"
  }
}

pub fn guess(group: Group, accounts: [Account], defined: Policy) -> History {
  lapsed = group.members.count(member => {
    member.shares.all(each => accounts[member.machine].standing(each) is :expired(_))
  })

  if 2 * lapsed > group.members.size { return :expired_exceptions }

  var votes = Map<History, Int>(), by_role = Map<Text, History>()
  for member in group.members {
    subject = accounts[member.machine]
    votes.increment(by_role.get_or_insert_by(subject.machine.role, () => {
      guess_from_build(group.differences, subject.machine.build, defined)
    }))
  }

  for history, count in votes {
    if 2 * count <= group.members.size { continue }
    :other_build(role) = history else return history
    needed = accounted_for(defined.builds[unicode.name_key(role)], group.differences).size
    rivals =
      defined.builds.values().filter(each => accounted_for(each, group.differences).size >= needed)
    return with_own_builds(least_lacked(rivals, group, accounts), group, accounts)
  }

  plain_guess(group.differences)
}

// The extras that the build has, and the missing products that it hasn't.
fn accounted_for(build: Build, differences: [Difference]) -> List<Difference> {
  differences.filter(each => build.products.has(each.software) == (each.change == :extra))
}

// The build of which the group's machines lack the fewest products, all told.
fn least_lacked(rivals: [Build], group: Group, accounts: [Account]) -> Build {
  if rivals is [only] { return only }

  var holders = Map<Software, Int>()
  for member in group.members {
    for item in accounts[member.machine].machine.installed { holders.increment(item) }
  }

  rivals.min_by(build => {
    lacked = build.products.keys().sum(item => group.members.size - (holders.get(item) else 0))
    (lacked, build.products.size, unicode.name_key(build.role))
  }) else panic("the build that was voted for is a rival")
}

// Says what became of the members' own builds. That's read from their inventories, since what they
// lack may be in other groups, or in none.
fn with_own_builds(other: Build, group: Group, accounts: [Account]) -> History {
  var keeping = 0, lacking = 0
  for member in group.members {
    machine = accounts[member.machine].machine
    own = machine.build.difference(other.products)
    kept = own.count(item => machine.installed.has(item))
    if own.is_empty() or is_most(kept, own.size) { keeping += 1 }
    if is_most(own.size - kept, own.size) { lacking += 1 }
  }

  if 2 * lacking > group.members.size { return :swapped_build(other.role) }
  if 2 * keeping > group.members.size { :added_build(other.role) } else { :other_build(other.role) }
}

fn plain_guess(differences: [Difference]) -> History {
  if differences.all(each => each.change == :missing) { return :not_installed }
  if differences.all(each => each.change == :extra) { :added } else { :unknown }
}

fn guess_from_build(differences: [Difference], build: Set<Software>, defined: Policy) -> History {
  upgrade(differences, build)
    else other_build(differences, build, defined)
    else incomplete_suite(differences, build, defined)
    else plain_guess(differences)
}

fn is_most(part: Int, whole: Int) -> Bool { part > 0 and 4 * part >= 3 * whole }

// Most of the differences are other versions of approved products, or the versions they displace.
fn upgrade(differences: [Difference], build: Set<Software>) -> History? {
  var involved = Set<Software>(), is_behind = false, is_unordered = false
  for difference in differences {
    if difference.change != :extra or not difference.software.is_recognized { continue }
    found = Release(difference.software.name)
    for item in build {
      approved = Release(item.name)
      if approved.family != found.family { continue }
      if found.version.is_empty() or approved.version.is_empty() { continue }
      involved.extend([item, difference.software])
      if found.is_year != approved.is_year {
        is_unordered = true  // The names don't say whether Word 2016 came before Word 365.
      } else if found.version < approved.version {
        is_behind = true
      }
    }
  }

  explained = differences.count(each => involved.has(each.software))
  if not is_most(explained, differences.size) { return none }
  if is_behind { return :unfinished_upgrade }
  if is_unordered { :other_version } else { :early_upgrade }
}

// A product's name, as its numbers, without leading zeros, and its other words.
data Release { family: List<Text>, version: List<(Int, Text)>, is_year: Bool }

fn Release.new(name: Str) -> Release {
  words = names.words(name)
  parts = words
    .filter(word => names.is_number(word))
    .flat_map(word => word.split('.').map(part => copy part[part.skip(0, "0")..]))
  Release {
    family: words.filter(word => not names.is_number(word)),
    version: parts.map(digits => (digits.size, digits)),  // The length puts 8 before 17.
    is_year: parts.first()?.to_int() is some(1990..=2099),
  }
}

// Most of the differences lead toward another build, and they bring in most of what it adds.
fn other_build(differences: [Difference], own: Set<Software>, defined: Policy) -> History? {
  if differences.size < 2 { return none }  // There can be thousands of such groups, and of builds.

  builds = defined.builds.values()
  var best: History? = none, best_size = 1  // A single product isn't a build.
  for other in builds.sorted_by(each => (each.products.size, unicode.name_key(each.role))) {
    toward = accounted_for(other, differences)
    gained = toward.count(each => each.change == :extra)
    if toward.size <= best_size or not is_most(toward.size, differences.size) { continue }
    if not is_most(gained, other.products.difference(own).size) { continue }
    best = :other_build(other.role)
    best_size = toward.size
  }

  best
}

// The differences are some, but not all, of the components of an approved suite.
fn incomplete_suite(differences: [Difference], build: Set<Software>, defined: Policy) -> History? {
  for suite in suites.condense(build, defined.suites).suites {
    is_within = differences.all(each => suite.components.has(each.software))
    if is_within and differences.size < suite.components.size {
      return :incomplete_suite(suite.name)
    }
  }

  none
}
