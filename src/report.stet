// The report that support staff read.
import unicode
import ./account { Account }
import ./grouping { Group }
import ./history
import ./policy { Policy }
import ./routine_summary { RoutineSummary, Tally }
import ./software { Difference }
import ./suites { Suite }
import ./survey { Survey }
import ./wording { difference_lines, name_lines, software_lines }

pub fn whole_fleet(found: Survey, defined: Policy) -> Text {
  known = defined.suites
  unusual = found.unusual()
  titles = history.guess(found.groups, found.accounts, defined).map(each => each.title())
  var paragraphs: List<List<Text>> = [summary(found, unusual.size), overview(found.groups, titles)]
  for at, group in found.groups {
    paragraphs.push(section("Group {at + 1}: {titles[at]}", group_lines(group, found, known)))
  }

  unusual_lines = unusual.flat_map(each => machine_lines(each, each.unexplained(), known))
  excused_lines = found.accounts.flat_map(each => machine_lines(each, excused(each), known))
  skipped_lines = found.skipped.map(each => "{each.name}: {each.gap.reason()}")
  routine = RoutineSummary(found)
  paragraphs.push(section("Unusual machines", unusual_lines))
  paragraphs.push(section("Excused by exceptions", excused_lines))
  paragraphs.push(section("Unrecognized products", unrecognized_lines(found, routine)))
  paragraphs.push(section("Not compared", skipped_lines))
  paragraphs.push(section("Routine software", routine_lines(routine.kinds)))
  page(paragraphs)
}

// One machine's whole account, from its build to its inventory. It's none for an unknown name.
pub fn one_machine(name: Str, found: Survey, known: [Suite]) -> Text? {
  key = unicode.name_key(name)
  if found.accounts.first_where(each => unicode.name_key(each.machine.name) == key)
      is some(subject) {
    return account_page(subject, known)
  }

  skipped = try found.skipped.first_where(each => unicode.name_key(each.name) == key)
  names = found.unrecognized.filter((_, seen) => seen.machines.has(skipped.name))
  page([
    ["{skipped.name} wasn't compared: {skipped.gap.reason()}"],
    section("Unrecognized products", names.keys().sorted().map(each => "\"{each}\"")),
  ])
}

fn account_page(subject: Account, known: [Suite]) -> Text {
  var paragraphs: List<List<Text>> = [
    ["{machine_heading(subject)} on {subject.today}"],
    section("Approved build", software_lines(subject.machine.build, known)),
  ]
  for number in group_numbers(subject) {
    shares = subject.grouped.filter((_, group) => group == number).keys()
    paragraphs.push(
      section("Differences in group {number}", remarked_lines(subject, shares, known))
    )
  }

  individual = remarked_lines(subject, subject.individual.keys(), known)
  paragraphs.push(section("Individual differences", individual))
  paragraphs.push(section("Normalized inventory", software_lines(subject.machine.installed, known)))
  page(paragraphs)
}

// Every line goes through here, so nothing from the input reaches the terminal unescaped.
fn page(paragraphs: [List<Text>]) -> Text {
  shown = paragraphs.filter(lines => not lines.is_empty())
  shown.map(lines => lines.map(line => "{wording.visible(line)}\n").join("")).join("\n")
}

fn section(heading: Str, lines: [Text]) -> List<Text> {
  if lines.is_empty() { return [] }
  [copy heading] + lines.map(line => "  {line}")
}

fn excused(subject: Account) -> Set<Difference> {
  subject.individual.filter(each => subject.standing(each) is :excused(_))
}

fn summary(found: Survey, unusual: Int) -> List<Text> {
  compared = found.accounts.size
  approved = found.accounts.count(each => each.grouped.is_empty() and each.unexplained().is_empty())
  grouped = found.accounts.sum(each => each.grouped.size)
  individual = found.accounts.sum(each => each.individual.size)
  allowed = found.accounts.sum(each => excused(each).size)
  routine = found.accounts.sum(each => each.routine.size)

  var filed: List<(Int, Str)> = [(grouped, "in groups"), (allowed, "excused")]
  if routine > 0 { filed.push((routine, "routine")) }
  filed.push((individual - allowed - routine, "unexplained"))

  var lines: List<Text> = [
    breakdown(compared.with_noun("machine", "machines"), [
      (approved, "as approved"),
      (compared - approved - unusual, "explained by groups"),
      (unusual, "unusual"),
    ]),
    breakdown((grouped + individual).with_noun("difference", "differences"), filed),
  ]
  if not found.skipped.is_empty() {
    lines.push("{found.skipped.size.with_noun("other machine", "other machines")} not compared")
  }

  section("Workstations against their builds on {found.today}", lines)
}

fn breakdown(total: Str, parts: [(Int, Str)]) -> Text {
  counts = parts.map(((count, label)) => "{count.with_commas()} {label}")
  "{total}: {counts.join(", ")}"
}

fn overview(groups: [Group], titles: [Text]) -> List<Text> {
  if groups.is_empty() { return [] }
  var rows: List<List<Text>> = [["Group", "Machines", "Differences", "Likely history"]]
  for at, group in groups {
    rows.push([
      "{at + 1}",
      group.members.size.with_commas(),
      "{group.differences.size}",
      titles[at],
    ])
  }

  unicode.format_table(rows, [:right, :right, :right]).lines().map(line => "  {line}")
}

fn group_lines(group: Group, found: Survey, known: [Suite]) -> List<Text> {
  var roles = Map<Text, Int>(), lapsed = List<Text>()
  var by_shares = Map<List<Difference>, List<Text>>()
  for member in group.members {
    subject = found.accounts[member.machine]
    roles.increment(subject.machine.role)
    by_shares.get_or_insert(member.shares, []).push(subject.machine.name)
    if member.shares.any(each => subject.standing(each) is :expired(_)) {
      lapsed.push(subject.machine.name)
    }
  }

  var lines = difference_lines(group.differences, known)
  lines += name_lines("Roles", roles.map((role, count) => "{role} ({count})").sorted())
  for shares in by_shares.keys().sorted_by(shares => -shares.size) {
    absent = group.differences.filter(each => not shares.has(each))
    lines += name_lines(if absent.is_empty() { "Machines" } else { "Also" }, by_shares[shares])
    lines += difference_lines(absent, known).map(line => "  but not:  {line}")
  }

  if not lapsed.is_empty() { lines += name_lines("Exception expired on", lapsed) }
  lines
}

fn machine_lines(subject: Account, differences: Set<Difference>, known: [Suite]) -> List<Text> {
  section(machine_heading(subject), remarked_lines(subject, differences.keys(), known))
}

fn machine_heading(subject: Account) -> Text {
  groups = group_numbers(subject).map(number => ", group {number}").join("")
  "{subject.machine.name} ({subject.machine.role}{groups})"
}

fn group_numbers(subject: Account) -> List<Int> { Set.of(subject.grouped.values()).keys().sorted() }

// Components only join into a suite if the same remark is true of them all.
fn remarked_lines(subject: Account, differences: [Difference], known: [Suite]) -> List<Text> {
  var lines = List<Text>()
  by_remark = differences.group_by(each => wording.remark(subject.standing(each)))
  for remark in by_remark.keys().sorted() {
    lines += difference_lines(by_remark[remark], known).map(line => line + remark)
  }

  lines
}

fn unrecognized_lines(found: Survey, routine: RoutineSummary) -> List<Text> {
  names = found.unrecognized.keys().filter(name => not routine.wholly_routine.has(name)).sorted()
  names.sorted_by(name => -found.unrecognized[name].machines.size).map(name => {
    seen = found.unrecognized[name]
    line = "\"{name}\" {on_machines(seen.machines.size)}"
    if seen.versions.is_empty() { return line }
    "{line}, version {seen.versions.keys().sorted().join(", ")}"
  })
}

fn routine_lines(kinds: Map<Text, Tally>) -> List<Text> {
  kinds.keys().sorted().flat_map(kind => {
    tally = kinds[kind]
    items = tally.items.keys().sorted().sorted_by(item => -tally.items[item])
    lines = items.map(item => "{wording.item_name(item)} {on_machines(tally.items[item])}")
    section("{kind} {on_machines(tally.machines)}", lines)
  })
}

fn on_machines(count: Int) -> Text { "on {count.with_noun("machine", "machines")}" }
