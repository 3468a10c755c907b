// Generates fleets as CSV files, for tests that check the rules through to the output. What's
// expected is worked out from the tables below, with none of the program's own code.
import random
import ./fleet { Fleet }
import ./helpers { csv, date }
import ./policy { Policy }
import ./report
import ./routine
import ./sheet { Sheet }
import ./survey { Survey }

// A meaning that starts with "?" is an unrecognized name.
pub table Listing | written: Str      | version: Str | meaning: Str {
  word            | "MS Word"         | ""           | "Word"
  untidy_word     | "ms  WORD (x64)"  | "16"         | "Word"
  excel           | "MS Excel"        | ""           | "Excel"
  access          | "MS Access"       | ""           | "Access"
  old_java        | "Java 8.1"        | ""           | "Java 8"
  new_java        | "Java(TM) 17.0.2" | ""           | "Java 17"
  zoom            | "Zoom"            | "6.1"        | "Zoom"
  old_zoom        | "Zoom"            | "5.17"       | "?Zoom"
  older_zoom      | "Zoom"            | "4"          | "?Zoom"
  viewer          | "MS Word Viewer"  | ""           | "?MS Word Viewer"
  namesake        | "Excel"           | ""           | "?Excel"
  game            | " tetris "        | ""           | "? tetris "
  loud_game       | "TETRIS"          | "1"          | "?TETRIS"
}

pub const components: Map<Text, List<Text>> =
  Map.of_pairs([("Office", ["Excel", "Word"]), ("Office Pro", ["Access", "Excel", "Word"])])

pub const builds: Map<Text, List<Text>> = Map.of_pairs([
  ("Sales", ["Excel", "Word"]),
  ("Lab", ["Java 17", "Word", "Zoom"]),
  ("Kiosk", ["Zoom"]),
])

// Days are those of January 2027.
const today = 5

pub fn written_day(day: Int) -> Text { "2027-01-{day.zero_pad(2)}" }

// A difference: "extra" or "missing", and a meaning.
pub data Drift { change: Text, meaning: Text }
pub data Grant { change: Text, product: Text, from: Int?, until: Int, reason: Text }

// A row of routine.csv, and the meanings that its product or name covers.
pub data Declaration { kind: Text, role: Text, cells: Text, covers: List<Text>, until: Int? }

const targets: List<(Text, List<Text>)> = [
  ("Excel,", ["Excel"]),
  ("Zoom,", ["Zoom"]),
  ("Java 8,", ["Java 8"]),
  ("Office Pro,", ["Access", "Excel", "Word"]),
  (",zoom", ["?Zoom"]),
  (",Excel", ["?Excel"]),
  (",MS *", ["?MS Word Viewer"]),
  (",Tet*", ["? tetris ", "?TETRIS"]),
  (",Tetris (x64)", []),
  (",Java #", []),
]

pub data Workstation {
  name: Text,
  role: Text,
  written_role: Text,
  is_inventoried: Bool,
  listings: List<Listing>,
  grants: List<Grant>,
}

// Why it can't be compared, if it can't.
pub fn Workstation.gap(self) -> Text? {
  if @role.is_empty() { return "it has no role" }
  if not builds.has(@role) { return "its role, {@written_role}, has no build" }
  if @is_inventoried { none } else { "it isn't in the inventory" }
}

pub fn Workstation.installed(self) -> Set<Text> {
  Set.of(@listings.map(listing => copy listing.meaning))
}

// Applies these differences to the build. Each one has to change something.
pub fn Workstation.rebuilt(self, drifts: [Drift]) -> Set<Text> {
  expect Set.of(drifts.map(drift => drift.meaning)).size == drifts.size

  var installed = Set.of(builds[@role])
  for drift in drifts {
    has_changed = match drift.change {
      "extra" => installed.add(drift.meaning)
      "missing" => installed.swap_remove(drift.meaning)
      else => false
    }

    expect has_changed
  }

  installed
}

pub fn Workstation.grants_for(self, drift: Drift) -> List<Grant> {
  @grants.filter(grant => {
    is_component = components.get(grant.product) is some(parts) and parts.has(drift.meaning)
    grant.change == drift.change and (grant.product == drift.meaning or is_component)
  })
}

pub fn Workstation.excused_until(self, drift: Drift) -> Int? {
  begun = @grants_for(drift).filter(grant => (grant.from else 1) <= today)
  begun.map(grant => grant.until).filter(day => day >= today).max()
}

// The last day on which the difference was excused, if it no longer is.
pub fn Workstation.exception_ended(self, drift: Drift) -> Int? {
  if @excused_until(drift) is not none { return none }
  @grants_for(drift).map(grant => grant.until).filter(day => day < today).max()
}

// The first kind of the rows that are in force for this machine, and cover that meaning.
pub fn Workstation.kind_of(self, meaning: Text, declared: [Declaration]) -> Text? {
  in_force =
    declared.filter(row => (row.role == "" or row.role == @role) and (row.until else 31) >= today)
  in_force.filter(row => row.covers.has(meaning)).map(row => row.kind).min()
}

// The kind of each meaning that's routine on this machine.
pub fn Workstation.routine(self, declared: [Declaration]) -> Map<Text, Text> {
  if @gap() is not none { return Map() }
  Map.of_pairs(@installed().filter_map(meaning => {
    if builds[@role].has(meaning) { return none }
    if @excused_until(Drift { change: "extra", meaning }) is not none { return none }
    some((meaning, try @kind_of(meaning, declared)))
  }))
}

pub fn compared(machines: [Workstation]) -> List<Workstation> {
  machines.filter(machine => machine.gap() is none)
}

// Both lists are sorted.
pub data UnrecognizedName { name: Text, versions: List<Text>, machines: List<Text> }

pub fn unrecognized_names(machines: [Workstation]) -> List<UnrecognizedName> {
  listings = machines.flat_map(each => each.listings).filter(each => each.meaning.starts_with("?"))
  Set.of(listings.map(each => copy each.written)).keys().sorted().map(name => {
    versioned = listings.filter(each => each.written == name and not each.version.is_empty())
    UnrecognizedName {
      name,
      versions: Set.of(versioned.map(each => copy each.version)).keys().sorted(),
      machines: machines.filter(each => each.installed().has("?{name}")).map(each => each.name),
    }
  })
}

// Machines are copies of a few images, with a little noise, so that groups form.
fn draw_machines(edit rng: random.Rng) -> List<Workstation> {
  images = List.filled_by(3, _ => Listing.all.filter(_ => rng.below(2) == 0))
  List.filled_by(rng.below(30), number => {
    image = images[rng.below(3)]
    role = if rng.below(10) == 0 {
      pick(["", "Legal"], edit rng)
    } else {
      pick(["Sales", "Lab", "Kiosk"], edit rng)
    }

    is_inventoried = rng.below(20) > 0
    is_clean = rng.below(5) == 0
    listings = Listing.all.filter(listing => {
      is_approved = builds.get(role) is some(build) and build.has(listing.meaning)
      is_expected = if is_clean { is_approved } else { image.has(listing) }
      is_inventoried and is_expected != (rng.below(12) == 0)
    })

    grants = List.filled_by(rng.below(8), _ => draw_grant(edit rng))
    (name, written_role) = ("WS-{number.zero_pad(2)}", in_any_case(role, edit rng))
    Workstation { name, role, written_role, is_inventoried, listings, grants }
  })
}

fn pick(choices: [Str], edit rng: random.Rng) -> Text { choices[rng.below(choices.size)] }

fn draw_grant(edit rng: random.Rng) -> Grant {
  first = today - 2 + rng.below(4)
  Grant {
    change: pick(["extra", "missing"], edit rng),
    product: pick(["Word", "Excel", "Java 8", "Java 17", "Zoom", "Office", "Office Pro"], edit rng),
    from: if rng.below(4) == 0 { none } else { some(first) },
    until: first + rng.below(3),
    reason: pick(["", "audit", "payroll"], edit rng),
  }
}

fn draw_declarations(edit rng: random.Rng) -> List<Declaration> {
  List.filled_by(rng.below(16), _ => {
    (cells, covers) = targets[rng.below(targets.size)]
    Declaration {
      kind: pick(["Drivers", "Tools", "apps"], edit rng),
      role: pick(["", "Sales", "Lab", "Kiosk"], edit rng),
      cells,
      covers,
      until: if rng.below(2) == 0 { none } else { some(today - 1 + rng.below(3)) },
    }
  })
}

fn shuffled(header: Str, take rows: List<Text>, edit rng: random.Rng) -> Sheet {
  rng.shuffle(edit rows)
  csv("test", "{header}\n{rows.join("\n")}")
}

// A drawn fleet, and what the program made of its files.
pub data Sample {
  machines: List<Workstation>,
  declared: List<Declaration>,
  found: Survey,
  defined: Policy,
  rng: random.Rng,  // For the order of the rows, if it's surveyed again.
}

pub fn Sample.draw(seed: u64, has_routine: Bool = false) -> Sample {
  var rng = random.new(seed)
  machines = draw_machines(edit rng)
  declared = if has_routine { draw_declarations(edit rng) } else { [] }
  surveyed(machines, declared, rng)
}

// Surveys these machines and routine rows in place of the drawn ones, in another order of rows.
pub fn Sample.again(self, machines: [Workstation], declared: [Declaration] = []) -> Sample {
  surveyed(machines, declared, @rng)
}

pub fn Sample.report(self) -> Text { report.whole_fleet(@found, @defined) }

// Writes the files with their rows in some order, and has the program read and survey them.
fn surveyed(machines: [Workstation], declared: [Declaration], take rng: random.Rng) -> Sample {
  spellings: List<Text> = [
    "Word,MS Word,", "Excel,MS Excel,", "Access,MS Access,",
    "Java 8,Java 8.#,", "Java 17,Java 17.#,", "Zoom,Zoom,6",
  ]
  parts = components.keys().flat_map(suite => components[suite].map(part => "{suite},{part}"))
  approved: List<Text> = ["Sales,Office", "Lab,Java 17", "Lab,Word", "Lab,Zoom", "Kiosk,Zoom"]
  defined = Policy.read(
    shuffled("product,name,version", spellings, edit rng),
    shuffled("suite,component", parts, edit rng),
    shuffled("role,product", approved, edit rng),
  )

  var roles = List<Text>(), inventory = List<Text>(), granted = List<Text>()
  for machine in machines {
    roles.push("{machine.name},{machine.written_role}")
    if machine.is_inventoried { inventory.push("{machine.name},,") }
    for listing in machine.listings {
      inventory.push("{in_any_case(machine.name, edit rng)},{listing.written},{listing.version}")
    }

    for grant in machine.grants {
      days = "{grant.from.map(day => written_day(day)) else ""},{written_day(grant.until)}"
      terms = "{grant.change},{grant.product},{days},{grant.reason}"
      granted.push("{in_any_case(machine.name, edit rng)},{terms}")
    }
  }

  workstations = Fleet.read(
    defined,
    shuffled("machine,role", roles, edit rng),
    shuffled("machine,name,version", inventory, edit rng),
    shuffled("machine,allows,product,from,until,reason", granted, edit rng),
  )
  rows = declared.map(row => {
    until = row.until.map(day => written_day(day)) else ""
    "{row.kind},{in_any_case(row.role, edit rng)},{row.cells},{until}"
  })

  rules = routine.read_rules(shuffled("kind,role,product,name,until", rows, edit rng), defined)
  found = Survey(workstations, date(written_day(today)), 3, rules)
  Sample { machines, declared, found, defined, rng }
}

fn in_any_case(name: Str, edit rng: random.Rng) -> Text {
  if rng.below(2) == 0 { name.lower_ascii() } else { name }
}
