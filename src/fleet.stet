// Reads the workstations: their roles, what they have installed, and their exceptions.
import unicode
import ./account { Machine }
import ./exceptions { Exception }
import ./policy { Policy }
import ./sheet { Row, Sheet }
import ./software { Change, Difference, Software }

pub data Fleet {
  machines: List<Machine>,
  skipped: List<Skipped>,
  unrecognized: Map<Text, Sightings>,  // By original name. It covers the skipped machines too.
}

// A machine that can't be compared. One that sent no inventory isn't missing its whole build.
pub data Skipped { name: Text, gap: Gap }
pub type Gap = no_role | no_build(role: Text) | no_inventory

pub fn Gap.reason(self) -> Text {
  match self {
    :no_role => "it has no role"
    :no_build(role) => "its role, {role}, has no build"
    :no_inventory => "it isn't in the inventory"
  }
}

pub data Sightings { machines: Set<Text> = Set(), versions: Set<Text> = Set() }

// What the files have said of one machine so far.
data Record {
  name: Text,
  role: Text? = none,
  has_inventory: Bool = false,
  installed: Set<Software> = Set(),
  granted: List<Exception> = [],
}

// The key is the machine's `name_key`.
type Records { by_key: Map<Text, Record> = Map() }

// The machines come out in order of name.
pub fn Fleet.read(policy: Policy, roles: Sheet, inventory: Sheet, granted: Sheet?) -> Fleet {
  var records = Records {}
  records.read_roles(roles)
  unrecognized = records.read_inventory(inventory, policy)
  if granted is some(given) { records.read_exceptions(given, policy) }

  var fleet = Fleet { machines: [], skipped: [], unrecognized }
  var listed = (take records.by_key).into_list()
  listed.sort_by(((key, _)) => key[..])
  for entry in take listed { fleet.add(take entry.1, policy) }
  fleet
}

fn Fleet.add(edit self, take record: Record, policy: Policy) {
  Record { name, role, has_inventory, installed, granted } = take record
  role_name = role else return @skipped.push(Skipped { name, gap: :no_role })
  build = policy.builds.get(unicode.name_key(role_name))
    else return @skipped.push(Skipped { name, gap: :no_build(role_name) })
  if not has_inventory { return @skipped.push(Skipped { name, gap: :no_inventory }) }

  @machines.push(Machine { name, role: build.role, build: build.products, installed, granted })
}

fn Records.named_in(edit self, row: Row) -> edit Record fails sheet.BadInput {
  name = row.filled("machine")
  @by_key.get_or_insert_by(unicode.name_key(name), () => Record { name })
}

fn Records.read_roles(edit self, given: Sheet) {
  given.each_row(["machine", "role"], row => {
    edit record = @named_in(row)
    role = row.trimmed("role")
    if role.is_empty() { return }
    if record.role is some(other) and unicode.name_key(other) != unicode.name_key(role) {
      fail row.mistake("\"{record.name}\" already has the role \"{other}\"")
    }

    record.role = role
  })
}

// Returns the names that the catalog doesn't recognize.
fn Records.read_inventory(edit self, given: Sheet, policy: Policy) -> Map<Text, Sightings> {
  var unrecognized = Map<Text, Sightings>()
  var identified = Map<(Text, Text), Software>()  // Most rows repeat a name and a version.
  given.each_row(["machine", "name"], optional: ["version"], row => {
    edit record = @named_in(row)
    record.has_inventory = true
    (name, version) = (row.original("name"), row.trimmed("version"))
    if name.is_empty() and version.is_empty() { return }

    item =
      identified.get_or_insert_by((name, version), () => policy.catalog.identify(name, version))
    record.installed.add(item)
    if item.is_recognized { return }

    edit sightings = unrecognized.get_or_insert(name, Sightings {})
    sightings.machines.add(record.name)
    if not version.is_empty() { sightings.versions.add(version) }
  })

  unrecognized
}

fn Records.read_exceptions(edit self, given: Sheet, policy: Policy) {
  given.each_row(["machine", "allows", "product", "from", "until"], optional: ["reason"], row => {
    change = Change.from_name(row.trimmed("allows").lower_ascii())
      else fail row.mistake(`the column "allows" has to say "extra" or "missing"`)
    from = if row.trimmed("from").is_empty() { none } else { some(row.date("from")) }
    until = row.date("until")
    if from is some(first) and until < first { fail row.mistake("it ends before it begins") }

    edit record = @named_in(row)
    for product in policy.products_in(row) {
      allows = Difference { change, software: product }
      record.granted.push(Exception { allows, from, until, reason: row.trimmed("reason") })
    }
  })
}
