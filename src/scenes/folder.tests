// Writes the folder that a scene runs the command on. A scene is a test of the real main on a
// simulated machine, and the other files here have those of one subject each.
import server/scenarios { CommandResult, write_file }
import ../main

// The command's whole input. A file that has no rows here is left out.
pub data Folder {
  catalog: List<Text> = [],               // product,name,version
  suites: List<(Text, List<Text>)> = [],  // Each suite, and its components.
  builds: List<(Text, List<Text>)> = [],  // Each role, and its products.
  machines: List<Batch> = [],             // These make both machines.csv and inventory.csv.
  exceptions: List<Text> = [],            // machine,allows,product,from,until,reason
  routine: List<Text> = [],               // kind,role,product,name,until
  verbatim: List<(Text, Text)> = [],      // A file's name and text, for a test of its format.
}

// Machines that are alike. With no role they aren't in machines.csv, and with nothing installed
// they aren't in inventory.csv. An entry of `installed` is "name" or "name,version".
pub data Batch { names: List<Text>, role: Text?, installed: List<Text> }

pub fn Batch.new(names: [Text], role: Str?, installed: [Text]) -> Batch {
  Batch { names, role, installed }
}

// The names from "WS-08" through "WS-11", say, each with at least as many digits as the first.
pub fn series(first: Str, last: Str) -> List<Text> {
  prefix = first[..first.find_in(ascii_set("0123456789")) else panic("the name has a number")]
  (from, to) = (number_in(first[prefix.size..]), number_in(last[prefix.size..]))
  List.filled_by(to - from + 1, at => "{prefix}{(from + at).zero_pad(first.size - prefix.size)}")
}

fn number_in(digits: Str) -> Int { digits.to_int() else panic("the name ends with a number") }

// Catalog rows for products that the inventory lists under their own names.
pub fn own_names(products: [Text]) -> List<Text> { products.map(name => "{name},{name},") }

// Runs the scene on a machine whose folder `in` has these files, and no others.
pub fn with_folder(folder: Folder, scene: fn()) {
  main.with_command(() => {
    write_csv("catalog", "product,name,version", folder.catalog)
    write_csv("suites", "suite,component", pairs(folder.suites))
    write_csv("builds", "role,product", pairs(folder.builds))
    write_machines(folder.machines)
    write_csv("exceptions", "machine,allows,product,from,until,reason", folder.exceptions)
    write_csv("routine", "kind,role,product,name,until", folder.routine)
    for (name, text) in folder.verbatim { write_file("in/{name}", text) }
    scene()
  })
}

fn pairs(lists: [(Text, List<Text>)]) -> List<Text> {
  lists.flat_map(((owner, items)) => items.map(item => "{owner},{item}"))
}

// The inventory only has a version column if some entry gives a version.
fn write_machines(batches: [Batch]) {
  var roles = List<Text>(), inventory = List<Text>()
  for batch in batches {
    for name in batch.names {
      if batch.role is some(role) { roles.push("{name},{role}") }
      inventory += batch.installed.map(entry => "{name},{entry}")
    }
  }

  write_csv("machines", "machine,role", roles)
  if inventory.all(row => row.count(",") == 1) {
    write_csv("inventory", "machine,name", inventory)
  } else {
    padded = inventory.map(row => if row.count(",") == 1 { "{row}," } else { row })
    write_csv("inventory", "machine,name,version", padded)
  }
}

fn write_csv(name: Str, header: Str, rows: [Text]) {
  if not rows.is_empty() { write_file("in/{name}.csv", "{header}\n{rows.join("\n")}\n") }
}

pub fn refusal(message: Str) -> CommandResult {
  CommandResult { exit_code: 2, stderr: "drift: {message}\n" }
}
