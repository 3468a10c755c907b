// Reads the plain report back as a person would, and checks it against generated fleets.
import ./samples { Declaration, Drift, Sample, Workstation }

// A page's paragraphs by their headings, without their indentation and with wrapped lists rejoined.
fn sections(printed: Str) -> Map<Text, List<Text>> {
  var found = Map<Text, List<Text>>()
  unwrapped = printed.replace(",\n      ", ", ")
  for paragraph in unwrapped.split_text("\n\n") {
    lines = paragraph.lines().map(line => copy line.trim_prefix("  "))
    expect not found.has(lines[0])
    found[lines[0]] = copy lines[1..]
  }

  found
}

fn lines_under(heading: Str, printed: Str) -> List<Text> { sections(printed).get(heading) else [] }

fn listed(text: Str) -> List<Text> { text.split_text(", ").map(item => copy item) }

// What a line of software stands for, which is several products if it's a suite.
fn meanings(line: Str) -> List<Text> {
  if line.strip_suffix(`" (unrecognized)`) is some(quoted) { return ["?{quoted[1..]}"] }
  if line.cut_text(" (suite of ") is (suite, some(parts)) {
    expect listed(parts.trim_suffix(")")) == samples.components[suite]
    return samples.components[suite]
  }

  [copy line.cut_text(" (part of ").0]
}

fn drifts(line: Str) -> List<Drift> {
  meanings(line[9..]).map(meaning => Drift { change: line[..9].trim(), meaning })
}

// Reads one machine's differences, and checks what's said of each one's exceptions.
fn remarked_drifts(lines: [Text], machine: Workstation) -> List<Drift> {
  lines.flat_map(line => {
    (text, remark) = line.cut_text(" [")
    for drift in drifts(text) {
      expect fair_remarks(drift, machine).has((remark else "").trim_suffix("]"))
    }

    drifts(text)
  })
}

// There are several if exceptions with different reasons end on the same day.
fn fair_remarks(drift: Drift, machine: Workstation) -> List<Text> {
  day = (machine.excused_until(drift) else machine.exception_ended(drift)) else return [""]
  verdict = if machine.excused_until(drift) is none { "exception ended" } else { "excused until" }
  machine.grants_for(drift).filter(grant => grant.until == day).map(grant => {
    reason = if grant.reason.is_empty() { "" } else { ": {grant.reason}" }
    "{verdict} {samples.written_day(day)}{reason}"
  })
}

// What a group's paragraph says: its differences, which of them each member has, and its footnotes.
data PrintedGroup {
  differences: List<Drift> = [],
  shares: Map<Text, List<Drift>> = Map(),
  roles: List<Text> = [],
  lapsed: List<Text> = [],
}

fn read_group(lines: [Text]) -> PrintedGroup {
  var group = PrintedGroup {}, members = List<Text>()
  for line in lines {
    match line.cut_text(": ") {
      ("Roles", some(roles)) => group.roles = listed(roles)
      ("Exception expired on", some(names)) => group.lapsed = listed(names)
      ("Machines" | "Also", some(names)) => {
        members = listed(names)
        for name in members {
          expect not group.shares.has(name)
          group.shares[name] = group.differences
        }
      }
      ("  but not", some(absent)) => for drift in drifts(absent.trim_start()) {
        expect group.differences.has(drift)
        for name in members { group.shares[name].retain(each => each != drift) }
      }
      else => group.differences += drifts(line)
    }
  }

  group
}

fn read_groups(printed: Str) -> List<PrintedGroup> {
  var groups = List<PrintedGroup>()
  for heading, lines in sections(printed) {
    if heading.starts_with("Group {groups.size + 1}: ") { groups.push(read_group(lines)) }
  }

  groups
}

// Splits a section into each machine's heading and lines.
fn by_machine(lines: [Text]) -> Map<Text, List<Text>> {
  var found = Map<Text, List<Text>>(), heading = ""
  for line in lines {
    if line.strip_prefix("  ") is some(inner) {
      found[heading].push(inner)
    } else {
      expect not found.has(line)
      heading = line
      found[heading] = []
    }
  }

  found
}

// All that the report says of one machine.
data Reading {
  machine: Workstation,
  heading: Text,
  by_group: Map<Int, List<Drift>>,
  unexplained: List<Drift>,
  excused: List<Drift>,
}

fn Reading.grouped(self) -> List<Drift> { @by_group.values().flat_map(shares => shares) }

fn read_machines(printed: Str, machines: [Workstation]) -> List<Reading> {
  groups = read_groups(printed)
  unusual = by_machine(lines_under("Unusual machines", printed))
  allowed = by_machine(lines_under("Excused by exceptions", printed))
  samples.compared(machines).map(machine => {
    var by_group = Map<Int, List<Drift>>()
    for at, group in groups {
      if group.shares.get(machine.name) is some(shares) { by_group[at + 1] = shares }
    }

    numbers = by_group.keys().map(number => ", group {number}").join("")
    heading = "{machine.name} ({machine.role}{numbers})"
    Reading {
      machine,
      heading,
      by_group,
      unexplained: remarked_drifts(unusual.get(heading) else [], machine),
      excused: remarked_drifts(allowed.get(heading) else [], machine),
    }
  })
}

test "the report adds up to each inventory, and excuses just what it should" (seed: u64) {
  sample = Sample.draw(seed)
  (machines, printed) = (sample.machines, sample.report())
  for reading in read_machines(printed, machines) {
    machine = reading.machine
    faults = reading.grouped() + reading.unexplained
    expect machine.rebuilt(faults + reading.excused) == machine.installed()
    expect faults.all(drift => machine.excused_until(drift) is none)
    expect reading.excused.all(drift => machine.excused_until(drift) is not none)
  }
}

test "the most unusual machines come first, and the summary counts what follows it" (seed: u64) {
  sample = Sample.draw(seed)
  (machines, printed) = (sample.machines, sample.report())
  readings = read_machines(printed, machines)
  unusual = readings.filter(each => not each.unexplained.is_empty())
  expect by_machine(lines_under("Unusual machines", printed)).keys()
    == unusual.sorted_by(each => -each.unexplained.size).map(each => each.heading)

  approved = readings.count(each => each.unexplained.is_empty() and each.by_group.is_empty())
  explained = readings.count(each => each.unexplained.is_empty() and not each.by_group.is_empty())
  grouped = readings.sum(each => each.grouped().size)
  allowed = readings.sum(each => each.excused.size)
  open = readings.sum(each => each.unexplained.size)
  var expected: List<List<Int>> = [
    [readings.size, approved, explained, unusual.size],
    [grouped + allowed + open, grouped, allowed, open],
  ]
  if machines.size > readings.size { expected.push([machines.size - readings.size]) }

  counts = lines_under("Workstations against their builds on 2027-01-05", printed)
  expect counts.map(line => line.words().filter_map(word => word.to_int())) == expected
}

test "a group's counts, roles and expired exceptions are those of its members" (seed: u64) {
  sample = Sample.draw(seed)
  (machines, printed) = (sample.machines, sample.report())
  groups = read_groups(printed)
  rows = lines_under("Group  Machines  Differences  Likely history", printed)
  expect rows.size == groups.size

  for at, group in groups {
    members = samples.compared(machines).filter(each => group.shares.has(each.name))
    expect members.size == group.shares.size
    expect rows[at].words().filter_map(word => word.to_int())
      == [at + 1, members.size, group.differences.size]

    by_role = members.group_by(each => each.role)
    expect group.roles == by_role.map((role, alike) => "{role} ({alike.size})").sorted()

    lapsed = members.filter(each => {
      group.shares[each.name].any(drift => each.exception_ended(drift) is not none)
    })

    expect group.lapsed == lapsed.map(each => each.name)
  }
}

test "the report has every unrecognized name, and every machine that wasn't compared" (seed: u64) {
  sample = Sample.draw(seed)
  (machines, printed) = (sample.machines, sample.report())
  names = samples.unrecognized_names(machines).sorted_by(each => -each.machines.size)
  expect lines_under("Unrecognized products", printed) == names.map(each => {
    versions = if each.versions.is_empty() { "" } else { ", version {each.versions.join(", ")}" }
    "\"{each.name}\" on {each.machines.size.with_noun("machine", "machines")}{versions}"
  })

  expect lines_under("Not compared", printed)
    == machines.filter_map(each => each.gap().map(gap => "{each.name}: {gap}"))
}

fn Sample.page_of(self, machine: Workstation) -> Text {
  one_machine(machine.name.lower_ascii(), @found, @defined.suites)
    else panic("every machine has a page")
}

fn check_account(printed: Str, reading: Reading) {
  machine = reading.machine
  expect printed.lines()[0] == "{reading.heading} on 2027-01-05"
  expect software_under("Approved build", printed) == samples.builds[machine.role]
  expect software_under("Normalized inventory", printed) == machine.installed().keys().sorted()

  var by_group = Map<Int, List<Drift>>()
  for heading, lines in sections(printed) {
    number = heading.strip_prefix("Differences in group ")?.to_int() else continue
    by_group[number] = remarked_drifts(lines, machine)
  }

  expect by_group.map((number, shares) => (number, Set.of(shares)))
    == reading.by_group.map((number, shares) => (number, Set.of(shares)))

  grouped = by_group.values().flat_map(shares => shares)
  individual = remarked_drifts(lines_under("Individual differences", printed), machine)
  expect machine.rebuilt(grouped + individual) == machine.installed()
}

fn software_under(heading: Str, printed: Str) -> List<Text> {
  lines_under(heading, printed).flat_map(line => meanings(line)).sorted()
}

test "one machine's page adds up to its inventory, and agrees with the report" (seed: u64) {
  sample = Sample.draw(seed)
  for reading in read_machines(sample.report(), sample.machines) {
    check_account(sample.page_of(reading.machine), reading)
  }
}

test "the page of a machine that wasn't compared has its unrecognized names" (seed: u64) {
  sample = Sample.draw(seed)
  for machine in sample.machines {
    gap = machine.gap() else continue
    printed = sample.page_of(machine)
    expect printed.lines()[0] == "{machine.name} wasn't compared: {gap}"
    expect lines_under("Unrecognized products", printed)
      == samples.unrecognized_names([machine]).map(each => "\"{each.name}\"")
  }
}

test "generated fleets reach the report's rarer lines" {
  reports = List.filled_by(40, seed => Sample.draw(u64(seed)).report())
  phrases = [
    "but not:  ",
    "Exception expired on: ",
    "Office Pro (suite of",
    "(part of",
    "[excused until",
    "[exception ended",
    ", version ",
    "has no role",
    "has no build",
    "isn't in the inventory",
    ",\n      WS-",
  ]
  expect phrases.filter(phrase => not reports.any(each => each.contains(phrase))).is_empty()
}

test "groups and unusual machines are as if the routine software weren't installed" (seed: u64) {
  sample = Sample.draw(seed, has_routine: true)
  (machines, declared) = (sample.machines, sample.declared)
  stripped = machines.map(machine => {
    kinds = machine.routine(declared)
    Workstation {
      ..machine,
      listings: machine.listings.filter(each => not kinds.has(each.meaning)),
    }
  })

  (actual, expected) = (sections(sample.report()), sections(sample.again(stripped).report()))
  top = "Workstations against their builds on 2027-01-05"
  changed = [top, "Unrecognized products", "Routine software"]
  expect actual.filter((heading, _) => not changed.has(heading))
    == expected.filter((heading, _) => not changed.has(heading))
  expect actual[top][0] == expected[top][0]

  set_aside = machines.sum(each => each.routine(declared).size)
  var counts = expected[top][1].words().filter_map(word => word.to_int())
  counts[0] += set_aside
  if set_aside > 0 { counts.insert(3, set_aside) }
  expect actual[top][1].words().filter_map(word => word.to_int()) == counts
}

test "routine software is listed by kind, with the machines where it's routine" (seed: u64) {
  sample = Sample.draw(seed, has_routine: true)
  marked = sample.machines.map(each => each.routine(sample.declared))
  var expected = List<Text>()
  for kind in Set.of(marked.flat_map(kinds => kinds.values())).keys().sorted() {
    holders = marked.count(kinds => kinds.values().has(kind))
    expected.push("{kind} on {holders.with_noun("machine", "machines")}")

    items = marked.flat_map(kinds => kinds.filter((_, each) => each == kind).keys())
    ranked = items.group_by(meaning => meaning).map((meaning, alike) => {
      name = copy meaning.trim_prefix("?")
      shown = if name == meaning { name } else { "\"{name}\" (unrecognized)" }
      (-alike.size, name, "  {shown} on {alike.size.with_noun("machine", "machines")}")
    })

    expected += ranked.sorted().map(each => each.2)
  }

  expect lines_under("Routine software", sample.report()) == expected
}

test "an unrecognized name is only left out if it's shown as routine, and is so on every machine" (
  seed: u64,
) {
  sample = Sample.draw(seed, has_routine: true)
  machines = sample.machines

  // A row for each role covers every compared machine, as a blank role does, but no other machine.
  spells_out_roles = each(false, true)
  declared = sample.declared.flat_map(row => {
    if row.role != "" or not spells_out_roles { return List.filled(1, row) }
    samples.builds.keys().map(role => Declaration { ..row, role })
  })

  expected = lines_under("Unrecognized products", sample.again(machines).report()).filter(line => {
    meaning = "?{line[1..].cut('"').0}"
    holders = machines.filter(each => each.installed().has(meaning))
    samples.compared(holders).is_empty()
      or holders.any(each => each.kind_of(meaning, declared) is none)
  })

  expect lines_under("Unrecognized products", sample.again(machines, declared).report()) == expected
}
