// Checks the rules from the CSV files through to the output, on generated fleets. What's expected
// is worked out from the table below, with none of the program's own code.
import random
import ./fleet { Fleet }
import ./helpers { date }
import ./report
import ./sheet { Sheet }

// A meaning that starts with "?" is an unrecognized name.
table Listing | written: Str      | meaning: Str {
  word        | "MS Word"         | "Word"
  untidy_word | "ms  WORD (x64)"  | "Word"
  excel       | "MS Excel"        | "Excel"
  old_java    | "Java 8.1"        | "Java 8"
  new_java    | "Java(TM) 17.0.2" | "Java 17"
  viewer      | "MS Word Viewer"  | "?MS Word Viewer"
  namesake    | "Excel"           | "?Excel"
  game        | " tetris "        | "? tetris "
}

const builds: Map<Text, List<Text>> =
  Map.of_pairs([("Sales", ["Excel", "Word"]), ("Lab", ["Java 17", "Word"])])

// The report is for 5 January, and these are days of that month.
data Grant { change: Text, product: Text, from: Int, until: Int }
data Workstation { name: Text, role: Text, listings: List<Listing>, grants: List<Grant> }

// Machines are copies of a few images, with a little noise, so that groups form.
fn generate(edit rng: random.Rng) -> List<Workstation> {
  images = List.filled_by(3, _ => Listing.all.filter(_ => rng.below(2) == 0))
  List.filled_by(rng.below(20), number => {
    image = images[rng.below(3)]
    Workstation {
      name: "WS-{number.zero_pad(2)}",
      role: ["Sales", "Lab"][rng.below(2)],
      listings: Listing.all.filter(listing => image.has(listing) != (rng.below(10) == 0)),
      grants: List.filled_by(rng.below(4), _ => {
        from = 3 + rng.below(4)
        product = ["Word", "Excel", "Java 8", "Java 17"][rng.below(4)]
        Grant {
          change: ["extra", "missing"][rng.below(2)],
          product,
          from,
          until: from + rng.below(3),
        }
      }),
    }
  })
}

fn shuffled(header: Str, take rows: List<Text>, edit rng: random.Rng) -> Sheet {
  rng.shuffle(edit rows)
  Sheet { name: "test", text: "{header}\n{rows.join("\n")}" }
}

// Returns the JSON and the plain report, for the rows in some order.
fn outputs(machines: [Workstation], edit rng: random.Rng) -> (Text, Text) {
  spellings: List<Text> = [
    "Word,MS Word,", "Excel,MS Excel,", "Java 8,Java 8.#,", "Java 17,Java 17.#,",
  ]
  defined = Policy.read(
    shuffled("product,name,version", spellings, edit rng),
    shuffled("suite,component", ["Office,Word", "Office,Excel"], edit rng),
    shuffled("role,product", ["Sales,Office", "Lab,Java 17", "Lab,Word"], edit rng),
  )

  var roles = List<Text>(), inventory = List<Text>(), granted = List<Text>()
  for machine in machines {
    roles.push("{machine.name},{machine.role}")
    inventory.push("{machine.name},")
    for listing in machine.listings { inventory.push("{machine.name},{listing.written}") }
    for grant in machine.grants {
      days = "2027-01-0{grant.from},2027-01-0{grant.until}"
      granted.push("{machine.name},{grant.change},{grant.product},{days}")
    }
  }

  workstations = Fleet.read(
    defined,
    shuffled("machine,role", roles, edit rng),
    shuffled("machine,name", inventory, edit rng),
    shuffled("machine,allows,product,from,until", granted, edit rng),
  )
  found = Survey(workstations, date("2027-01-05"), 3)
  (to_json(found, defined), report.whole_fleet(found, defined))
}

// Applies the differences to the build. Each one has to change something.
fn rebuilt(entry: MachineEntry) -> Set<Text> {
  var installed = Set.of(builds[entry.role])
  for difference in entry.group_differences + entry.individual_differences {
    name = if difference.recognized { difference.name } else { "?{difference.name}" }
    has_changed = match difference.change {
      :extra => installed.add(name)
      :missing => installed.swap_remove(name)
    }

    expect has_changed
  }

  installed
}

fn is_excused(difference: DifferenceEntry, machine: Workstation) -> Bool {
  difference.recognized and machine.grants.any(grant => {
    grant.change == difference.change.name
      and grant.product == difference.name
      and grant.from <= 5 <= grant.until
  })
}

test "the output adds up to each inventory, and excuses just what it should" (seed: u64) {
  var rng = random.new(seed)
  machines = generate(edit rng)
  (encoded, plain) = outputs(machines, edit rng)
  document = json.decode<Document>(encoded)
  expect document.builds == builds
  expect document.machines.map(each => (each.name, each.role))
    == machines.map(each => (each.name, each.role))

  for at, machine in machines {
    entry = document.machines[at]
    installed = Set.of(machine.listings.map(listing => copy listing.meaning))
    expect rebuilt(entry) == installed
    expect entry.suites.has("Office") == (installed.has("Word") and installed.has("Excel"))

    for difference in entry.group_differences {
      group = document.groups[(difference.group else panic("it names its group")) - 1]
      expect group.machines.has(machine.name) and not is_excused(difference, machine)
      expect group.differences.has(DifferenceEntry {
        ..difference,
        group: none,
        exception_ended: none,
      })
    }

    for difference in entry.individual_differences {
      expect (difference.excused_until is not none) == is_excused(difference, machine)
    }

    expect plain.contains(machine.name) == (installed != Set.of(builds[machine.role]))
    for listing in machine.listings {
      expect plain.contains("\"{listing.written}\" (unrecognized)")
        == listing.meaning.starts_with("?")
    }
  }
}

test "the order of the rows changes nothing" (seed: u64) {
  var rng = random.new(seed)
  machines = generate(edit rng)
  first = outputs(machines, edit rng)
  expect outputs(machines, edit rng) == first
}
