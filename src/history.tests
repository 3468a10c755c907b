import random
import ./account { Machine }
import ./catalog { Catalog }
import ./fleet { Fleet }
import ./grouping { Member }
import ./helpers { date, differences, products }
import ./suites { Suite }
import ./survey { Survey }

// The heading of a group whose one member has just these differences.
fn title_for(changes: [Difference]) -> Text {
  finance = Build { role: "Finance", products: Frozen.of(products("Word, Excel, SAP, Tax")) }
  defined = Policy {
    catalog: Catalog.new(),
    suites: [Suite { name: "Office", components: products("Word, Excel") }],
    builds: Map.of_pairs([("finance", finance)]),
  }

  build = products("Word, Excel, Java 17, Python 3.9, CRM")
  var installed = build.filter(item => not changes.has(software.missing(item)))
  installed.extend(changes.filter(each => each.change == :extra).map(each => each.software))
  machine = Machine { name: "", role: "Sales", build: Frozen.of(build), installed }
  group = Group { differences: changes, members: [Member { machine: 0, shares: changes }] }
  guess(group, [Account(machine, date("2027-01-07"))], defined).title()
}

test "a group's differences suggest its history" {
  (changes, title) = each(
    ("-Java 17, +Java 8", "an unfinished upgrade"),
    ("+Java 8", "an unfinished upgrade"),
    ("-Python 3.9, +Python 3.05", "an unfinished upgrade"),
    ("-Python 3.9, +Python 3.12", "an upgrade ahead of the build"),
    ("-CRM, -Java 17, -Python 3.9, +SAP, +Tax", "the Finance build in place of their own"),
    ("-CRM, +SAP, +Tax", "the Finance build, and some of their own"),
    ("+SAP, +Tax", "the Finance build on top of their own"),
    ("-Excel", "an incomplete Office"),
  )
  expect title_for(differences(changes)) == title
}

test "weak evidence gets only a plain description" {
  expect title_for(differences(each("+SAP", "+Java 8, +Tetris", "+Word 97")))
    == "software added outside the build"
  expect title_for(differences(each("-CRM, -Java 17", "-Word, -Excel")))
    == "approved software that was removed or never arrived"
  expect title_for(differences("-CRM, +Tetris")) == "cause unknown"
}

type Part = Int where 0 <= it <= 120
type Width = Int where 1 <= it <= 4

test "versions are ordered as their numbers are, however they're padded" (
  first: (Part, Part),
  second: (Part, Part),
  widths: (Width, Width),
) {
  a = Release("Tool {first.0}.{first.1.zero_pad(widths.0)}")
  b = Release("Tool {second.0}.{second.1.zero_pad(widths.1)}")
  expect (a.version < b.version) == (first < second)
}

test "an unrecognized name isn't taken for an old version" {
  expect title_for([software.extra(software.unrecognized("Java 8"))])
    == "software added outside the build"
}

// Word, and some products that no other department has.
fn department(role: Str, size: Int) -> Build {
  own = List.filled_by(size, at => software.product("{role}-{at}"))
  Build { role, products: Frozen.of(products("Word").union(Set.of(own))) }
}

// The headings of the groups that these machines, which have the Finance build, are put in for it.
fn finance_headings(finance: Build, machines: [Machine]) -> List<Text> {
  clean = Machine {
    name: "",
    role: finance.role,
    build: finance.products,
    installed: finance.products,
  }

  given = Fleet { machines: machines + List.filled(100, clean), skipped: [], unrecognized: Map() }
  found = Survey(given, date("2027-01-07"), 3)
  defined = Policy {
    catalog: Catalog.new(),
    suites: [],
    builds: Map.of_pairs([("finance", finance)]),
  }

  groups = found.groups.filter(each => each.differences.has(helpers.difference("+Finance-0")))
  expect groups.sum(group => group.members.size) == machines.size
  Set.of(groups.map(group => guess(group, found.accounts, defined).title())).keys()
}

test "a heading says whether machines with another build kept their own" (seed: u64) {
  var rng = random.new(seed), machines = List<Machine>()
  (has_kept, expected) = each(
    (true, "the Finance build on top of their own"),
    (false, "the Finance build in place of their own"),
  )
  finance = department("Finance", 2 + rng.below(6))
  for number in 0..=rng.below(4) {
    own = department("Role{number}", 1 + rng.below(8))
    var installed = Set.of(finance.products.keys())
    if has_kept { installed.add_all(own.products) }

    // One product of a large build, lost or left behind, doesn't change what happened.
    if own.products.size > 5 and rng.chance(0.5) {
      stray = software.product("{own.role}-0")
      if has_kept { installed.swap_remove(stray) } else { installed.add(stray) }
    }

    machine = Machine { name: "", role: own.role, build: own.products, installed }
    machines += List.filled(3 + rng.below(4), machine)
  }

  expect finance_headings(finance, machines) == [expected]
}
