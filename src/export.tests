// Checks the rules from the CSV files through to the JSON, on generated fleets.
import ./helpers { date }
import ./samples { Drift, Sample }

fn DifferenceEntry.drift(self) -> Drift {
  Drift { change: @change.name, meaning: if @recognized { @name } else { "?{@name}" } }
}

fn day(number: Int?) -> Date? { date(samples.written_day(try number)) }

fn Sample.json(self) -> Text { to_json(@found, @defined) }
fn Sample.document(self) -> Document { json.decode<Document>(@json()) }

test "the output adds up to each inventory, and excuses just what it should" (seed: u64) {
  sample = Sample.draw(seed)
  machines = samples.compared(sample.machines)
  (document, plain) = (sample.document(), sample.report())
  expect document.builds == samples.builds and document.date == date("2027-01-05")
  expect document.machines.map(each => (each.name, each.role))
    == machines.map(each => (each.name, each.role))

  for at, machine in machines {
    entry = document.machines[at]
    installed = machine.installed()
    differences = entry.group_differences + entry.individual_differences
    expect machine.rebuilt(differences.map(each => each.drift())) == installed

    has_office = installed.has("Word") and installed.has("Excel")
    edition = if installed.has("Access") { "Office Pro" } else { "Office" }
    expect entry.suites.join(", ") == if has_office { edition } else { "" }

    for difference in differences {
      expect difference.excused_until == day(machine.excused_until(difference.drift()))
      expect difference.exception_ended == day(machine.exception_ended(difference.drift()))
    }

    for difference in entry.group_differences {
      group = document.groups[(difference.group else panic("it names its group")) - 1]
      expect group.number == difference.group and difference.excused_until is none
      expect group.differences.has(DifferenceEntry {
        ..difference,
        group: none,
        exception_ended: none,
      })
    }

    for group in document.groups {
      expect group.machines.has(machine.name)
        == entry.group_differences.any(each => each.group == group.number)
    }

    expect plain.contains(machine.name) == (installed != Set.of(samples.builds[machine.role]))
    for listing in machine.listings {
      expect plain.contains("\"{listing.written}\" (unrecognized)")
        == machines.any(each => each.installed().has("?{listing.written}"))
    }
  }
}

test "the JSON has every unrecognized name, and every machine that wasn't compared" (seed: u64) {
  sample = Sample.draw(seed)
  (machines, document) = (sample.machines, sample.document())
  expect document.unrecognized.map(each => (each.name, each.versions, each.machines))
    == samples.unrecognized_names(machines).map(each => (each.name, each.versions, each.machines))
  expect document.not_compared
    == machines.filter_map(each => some(SkippedEntry { name: each.name, reason: try each.gap() }))
}

test "the order of the rows changes nothing" (seed: u64) {
  first = Sample.draw(seed)
  second = first.again(first.machines)
  expect (second.json(), second.report()) == (first.json(), first.report())
}

test "the JSON marks just what's routine, and loses none of it" (seed: u64) {
  sample = Sample.draw(seed, has_routine: true)
  document = sample.document()
  expect document.unrecognized == sample.again(sample.machines).document().unrecognized

  for at, machine in samples.compared(sample.machines) {
    entry = document.machines[at]
    differences = entry.group_differences + entry.individual_differences
    expect machine.rebuilt(differences.map(each => each.drift())) == machine.installed()
    expect entry.group_differences.all(each => each.routine is none)

    kinds = machine.routine(sample.declared)
    for difference in differences {
      drift = difference.drift()
      ended = if kinds.has(drift.meaning) { none } else { machine.exception_ended(drift) }
      expect difference.routine == kinds.get(drift.meaning)
      expect difference.excused_until == day(machine.excused_until(drift))
      expect difference.exception_ended == day(ended)
    }
  }
}
