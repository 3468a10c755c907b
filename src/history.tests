import random
import ./account { Machine }
import ./catalog { Catalog }
import ./exceptions { Exception }
import ./fleet { Fleet }
import ./grouping { Member }
import ./helpers { date, differences, products }
import ./software { Software }
import ./suites { Suite }
import ./survey { Survey }

// Guessing never reads the catalog, so this one is empty.
fn policy_of(builds: [Build], known: [Suite] = []) -> Policy {
  by_role = Map.of(builds, build => (build.role.lower_ascii(), build))
  Policy { catalog: Catalog.new(), suites: known, builds: by_role }
}

fn survey_of(machines: [Machine]) -> Survey {
  Survey(Fleet { machines, skipped: [], unrecognized: Map() }, date("2027-01-07"), 3)
}

// The heading of a group whose one member has just these differences.
fn title_for(
  changes: [Difference],
  approved: Str = "Word, Excel, Java 17, Python 3.9, CRM",
) -> Text {
  finance = Build { role: "Finance", products: Frozen.of(products("Word, Excel, SAP, Tax")) }
  defined = policy_of([finance], [Suite { name: "Office", components: products("Word, Excel") }])

  build = products(approved)
  var installed = build.filter(item => not changes.has(software.missing(item)))
  installed.extend(changes.filter(each => each.change == :extra).map(each => each.software))
  machine = Machine { name: "", role: "Sales", build: Frozen.of(build), installed }
  group = Group { differences: changes, members: [Member { machine: 0, shares: changes }] }
  guess([group], [Account(machine, date("2027-01-07"))], defined)[0].title()
}

test "a group's differences suggest its history" {
  (changes, title) = each(
    ("-Java 17, +Java 8", "an unfinished upgrade"),
    ("+Java 8", "an unfinished upgrade"),
    ("-Python 3.9, +Python 3.05", "an unfinished upgrade"),
    ("-Python 3.9, +Python 3.12", "an upgrade ahead of the build"),
    ("-CRM, -Java 17, -Python 3.9, +SAP, +Tax", "the Finance build in place of their own"),
    ("-CRM, +SAP, +Tax", "the Finance build, and some of their own"),
    ("+SAP, +Tax", "the Finance build on top of their own"),
    ("-Excel", "an incomplete Office"),
  )
  expect title_for(differences(changes)) == title
}

test "weak evidence gets only a plain description" {
  expect title_for(differences(each("+SAP", "+Java 8, +Tetris", "+Word 97")))
    == "software added outside the build"
  expect title_for(differences(each("-CRM, -Java 17", "-Word, -Excel")))
    == "approved software that was removed or never arrived"
  expect title_for(differences("+Word 1991 (2016).2016"), "Word 2021")
    == "software added outside the build"
  expect title_for(differences("-CRM, +Tetris")) == "cause unknown"
}

// A drawn product. It's a year by the list that it was drawn from, and not by reading its name.
data Edition { name: Text, is_year: Bool, numbers: List<Int> }

fn draw_edition(family: Str, edit rng: random.Rng) -> Edition {
  years = [1990, 1991, 2016, 2021, 2098, 2099]
  others = [0, 8, 17, 200, 365, 1989, 2100, 20160]
  is_year = rng.chance(0.5)
  first = if is_year { years[rng.below(years.size)] } else { others[rng.below(others.size)] }
  var edition = Edition {
    name: "{family} {first.zero_pad(rng.below(6))}",
    is_year,
    numbers: [first],
  }

  for _ in 0..rng.below(3) {
    later = [1, 12, 2016][rng.below(3)]
    edition.name.add(if rng.chance(0.5) { ".{later}" } else { " {later}" })
    edition.numbers.push(later)
  }

  edition
}

test "only versions of the same kind make a group behind or ahead" (seed: u64) {
  var rng = random.new(seed), approved = List<Text>(), extras = List<Difference>()
  var titles = Set<Text>()
  for family in ["Word", "7-Zip", "Tool x64"][..1 + rng.below(3)] {
    own = List.filled_by(1 + rng.below(2), _ => draw_edition(family, edit rng))
    approved += own.map(each => each.name)
    for _ in 0..=rng.below(2) {
      found = draw_edition(family, edit rng)
      if approved.has(found.name) { continue }
      extras.push_unique(software.extra(software.product(found.name)))
      for wanted in own {
        if found.is_year != wanted.is_year {
          titles.add("another version of approved software")
        } else if found.numbers < wanted.numbers {
          titles.add("an unfinished upgrade")
        }
      }

      expected = ["an unfinished upgrade", "another version of approved software"].first_where(
        title => titles.has(title)
      ) else "an upgrade ahead of the build"
      expect title_for(extras, approved.join(", ")) == expected
    }
  }
}

test "most of a group's machines have to agree on what its version is" {
  (on_365, on_2021, title) = each(
    (3, 2, "another version of approved software"),
    (2, 3, "an unfinished upgrade"),
    (2, 2, "software added outside the build"),
  )
  extras = differences("+Word 2016")
  accounts = List.filled_by(on_365 + on_2021, at => {
    word = if at < on_365 { "Word 365" } else { "Word 2021" }
    (build, installed) = (Frozen.of(products(word)), products("{word}, Word 2016"))
    Account(Machine { name: "", role: word, build, installed }, date("2027-01-07"))
  })

  members = List.filled_by(accounts.size, machine => Member { machine, shares: extras })
  expect guess([Group { differences: extras, members }], accounts, policy_of([]))[0].title()
    == title
}

test "an unrecognized name isn't taken for an old version" {
  expect title_for([software.extra(software.unrecognized("Java 8"))])
    == "software added outside the build"
}

// Word, and some products that no other department has.
fn department(role: Str, size: Int) -> Build {
  own = List.filled_by(size, at => software.product("{role}-{at}"))
  Build { role, products: Frozen.of(products("Word").union(Set.of(own))) }
}

// The headings of the groups that these machines, which have the Finance build, are put in for it.
fn finance_headings(finance: Build, machines: [Machine]) -> List<Text> {
  clean = Machine {
    name: "",
    role: finance.role,
    build: finance.products,
    installed: finance.products,
  }

  found = survey_of(machines + List.filled(100, clean))
  groups = found.groups.filter(each => each.differences.has(helpers.difference("+Finance-0")))
  expect groups.sum(group => group.members.size) == machines.size
  Set.of(guess(groups, found.accounts, policy_of([finance])).map(each => each.title())).keys()
}

test "a heading says whether machines with another build kept their own" (seed: u64) {
  var rng = random.new(seed), machines = List<Machine>()
  (has_kept, expected) = each(
    (true, "the Finance build on top of their own"),
    (false, "the Finance build in place of their own"),
  )
  finance = department("Finance", 2 + rng.below(6))
  for number in 0..=rng.below(4) {
    own = department("Role{number}", 1 + rng.below(8))
    var installed = Set.of(finance.products.keys())
    if has_kept { installed.add_all(own.products) }

    // One product of a large build, lost or left behind, doesn't change what happened.
    if own.products.size > 5 and rng.chance(0.5) {
      stray = software.product("{own.role}-0")
      if has_kept { installed.swap_remove(stray) } else { installed.add(stray) }
    }

    machine = Machine { name: "", role: own.role, build: own.products, installed }
    machines += List.filled(3 + rng.below(4), machine)
  }

  expect finance_headings(finance, machines) == [expected]
}

// Builds, and machines whose roles have them.
data Company { builds: List<Build>, machines: List<Machine> }

// Each group, with its heading.
fn Company.headings(self) -> List<(Group, Text)> {
  office = Suite { name: "Office", components: products("Word, Excel, Access") }
  found = survey_of(@machines)
  histories = guess(found.groups, found.accounts, policy_of(@builds, [office]))
  List.filled_by(histories.size, at => (found.groups[at], histories[at].title()))
}

// The builds overlap. Machines of a few roles were all given the first, and then each gained or
// lost each product with the chance `noise`.
fn draw_company(noise: F64, edit rng: random.Rng) -> Company {
  known = products("Word, Excel, Access, SAP, Tax, CRM, Zoom 5, Zoom 6, Zoom 2020")
  var roles: List<Text> = ["Audit", "billing", "Finance", "hr", "Legal", "Sales"]
  rng.shuffle(edit roles)
  builds =
    roles.map(role => Build { role, products: Frozen.of(known.filter(_ => rng.chance(0.5))) })

  reimaged = 1 + rng.below(3)
  machines = List.filled_by(3 + rng.below(10), _ => {
    own = builds[1 + rng.below(reimaged)]
    installed = known.filter(item => builds[0].products.has(item) != rng.chance(noise))
    Machine { name: "", role: own.role, build: own.products, installed }
  })

  Company { builds, machines }
}

test "expired exceptions head a group if most machines have them all, and else change nothing" (
  seed: u64,
) {
  var rng = random.new(seed)
  var company = draw_company(each(0.0, 0.1), edit rng)
  without = company.headings()
  for edit machine in company.machines {
    coverage = [0.0, 0.8, 1.0][rng.below(3)]
    changes = machine.build.map(item => software.missing(item))
      + machine.installed.map(item => software.extra(item))
    machine.granted = changes
      .filter(_ => rng.chance(coverage))
      .map(allows => Exception { allows, until: date("2027-01-06") })
  }

  expected: List<Text> = without.map(((group, heading)) => {
    lapsed = group.members.count(member => {
      granted = company.machines[member.machine].granted
      member.shares.all(share => granted.any(each => each.allows == share))
    })

    if lapsed > group.members.size / 2 { "exceptions that have expired" } else { heading }
  })

  expect company.headings().map(each => each.1) == expected
}

test "machines with exactly one build aren't said to have a build with a product that they lack" (
  seed: u64,
) {
  var rng = random.new(seed)
  company = draw_company(0.0, edit rng)
  for (_, heading) in company.headings() {
    named = company.builds.first_where(build => heading.starts_with("the {build.role} build"))
      else continue
    expect company.builds[0].products.has_all(named.products)
  }
}

test "a build that has none of a group's extras is named, if it accounts for as much and fits better" {
  builds = [("Sales", "Word, CRM, Tax, SAP"), ("Audit", "Word, SAP, Excel"), ("Kiosk", "Word")].map(
    ((role, names)) => Build { role, products: Frozen.of(products(names)) }
  )
  machine = Machine {
    name: "",
    role: "Sales",
    build: builds[0].products,
    installed: products("Word, Excel"),
  }

  expect Company { builds, machines: List.filled(3, machine) }.headings().map(each => each.1)
    == ["the Kiosk build in place of their own"]
}

// The model votes for a build by its role, and knows nothing of leads.
type ModelVote = heading(History) | build(role: Text)

// A plain model of the headings of drawn companies, which have no exceptions.
fn Company.model_heading(self, group: Group) -> History {
  changes = group.differences
  machines = group.members.map(member => @machines[member.machine])
  votes = machines.filter_map(machine => @model_vote(changes, machine.build))
  winner = votes.first_where(vote => votes.count(each => each == vote) > machines.size / 2) else {
    extras = changes.count(each => each.change == :extra)
    return if extras == 0 {
      :not_installed
    } else if extras == changes.size {
      :added
    } else {
      :unknown
    }
  }

  role = match winner {
    :heading(history) => return history
    :build(voted) => voted
  }

  suggested = @builds.first_where(build => build.role == role) else panic("votes are for builds")
  rivals =
    @builds.filter(build => accounted(build, changes).size >= accounted(suggested, changes).size)
  named = rivals.sorted_by(build => {
    lacked = machines.sum(machine => build.products.difference(machine.installed).size)
    (lacked, build.products.size, build.role.lower_ascii())
  })[0]

  // How many products of its own each machine has, and how many it lacks.
  fates = machines.map(machine => {
    own = machine.build.difference(named.products)
    (own.intersection(machine.installed).size, own.difference(machine.installed).size)
  })

  if fates.count(((kept, lost)) => lost > 0 and lost >= 3 * kept) > machines.size / 2 {
    return :swapped_build(named.role)
  }

  if fates.count(((kept, lost)) => kept >= 3 * lost) > machines.size / 2 {
    return :added_build(named.role)
  }

  :mixed_build(named.role)
}

fn accounted(build: Build, changes: [Difference]) -> List<Difference> {
  changes.filter(each => match each.change {
    :extra => build.products.has(each.software)
    :missing => not build.products.has(each.software)
  })
}

fn Company.model_vote(self, changes: [Difference], own: Set<Software>) -> ModelVote? {
  zooms = products("Zoom 5, Zoom 6, Zoom 2020")
  (approved, found) =
    (zooms.intersection(own), zooms.filter(item => changes.has(software.extra(item))))
  pairs = found.keys().flat_map(extra => approved.map(item => "{extra.name} for {item.name}"))
  involved = changes.count(each => approved.union(found).has(each.software))
  if not pairs.is_empty() and 4 * involved >= 3 * changes.size {
    if pairs.has("Zoom 5 for Zoom 6") { return :heading(:unfinished_upgrade) }
    is_unordered = pairs.any(pair => pair.count("2020") == 1)
    return :heading(if is_unordered { :other_version } else { :early_upgrade })
  }

  plausible = @builds.filter(build => {
    toward = accounted(build, changes)
    gained = toward.count(each => each.change == :extra)
    toward.size >= 2
      and 4 * toward.size >= 3 * changes.size
      and gained > 0
      and 4 * gained >= 3 * build.products.difference(own).size
  })

  best = plausible.min_by(
    build => (-accounted(build, changes).size, build.products.size, build.role.lower_ascii())
  )
  if best is some(build) { return :build(build.role) }

  office = products("Word, Excel, Access")
  is_part = changes.size < 3 and changes.all(each => office.has(each.software))
  if is_part and own.has_all(office) { :heading(:incomplete_suite("Office")) } else { none }
}

test "headings agree with a plain model" (seed: u64) {
  var rng = random.new(seed)
  company = draw_company(each(0.0, 0.1, 0.25), edit rng)
  for (group, heading) in company.headings() {
    expect heading == company.model_heading(group).title()
  }
}

test "drawn companies reach every heading of the model" {
  var rng = random.new(1), seen = List<Text>()
  for _ in 0..300 {
    seen += draw_company(0.1, edit rng).headings().map(each => each.1)
  }

  phrases = [
    "unfinished", "ahead", "another version", "some of their own", "in place", "on top",
    "incomplete", "removed", "added", "unknown",
  ]
  expect phrases.filter(phrase => not seen.any(each => each.contains(phrase))).is_empty()
}
