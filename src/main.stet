// The command: reads a folder of CSV files, and prints a report. Only this module uses ports.
import cli
import file_details
import io
import system
import time { Date }
import zone
import ./export
import ./fleet { Fleet }
import ./grouping { MinMachines }
import ./policy { Policy }
import ./report
import ./routine
import ./sheet { BadInput, Sheet }
import ./survey { Survey }

// Compares workstations with their approved builds, and groups the differences.
data Options {
  folder: cli.File,  // the folder that has the CSV files
  on: Date?,  // judge exceptions and routine.csv by this day, such as 2027-03-31, and not today
  min_machines: MinMachines = 3,  // the fewest machines that make a group
  machine: Text?,  // show this machine's build, differences and inventory
  json: Bool,  // print the whole report as JSON
  strict: Bool,  // for an audit: don't read routine.csv, and set nothing aside
} where not json or machine is none, "--json and --machine can't be used together"

Options is cli.Cli {
  folder as "FOLDER", on as "--on DATE", machine as "--machine NAME"
}

data UnknownMachine { name: Text }

fn read_sheet(folder: Path, name: Str) -> Sheet {
  Sheet { name, text: io.read_text("{folder}/{name}") }
}

// A broken link is an error, and not a file that was left out.
fn read_optional_sheet(folder: Path, name: Str) -> Sheet? {
  if file_details.metadata("{folder}/{name}", follow: false) is none { return none }
  read_sheet(folder, name)
}

fn local_date() -> Date { zone.local(system.time_zone()).to_local(Clock.now()).date }

fn run(options: Options) -> Text {
  // The survey is for the day that --on gives, or else for today.
  claim before Survey.new(_, today, _, _) {
    if options.on is some(day) { today == day } else { local_date returned today }
  }

  // An audit sets nothing aside.
  claim before Survey.new(_, _, _, used) { not options.strict or used.is_empty() }

  folder = options.folder.path()
  defined = Policy.read(
    read_sheet(folder, "catalog.csv"),
    read_optional_sheet(folder, "suites.csv"),
    read_sheet(folder, "builds.csv"),
  )
  declared = if options.strict { none } else { read_optional_sheet(folder, "routine.csv") }
  rules = if declared is some(given) { routine.read_rules(given, defined) } else { [] }
  workstations = Fleet.read(
    defined,
    read_sheet(folder, "machines.csv"),
    read_sheet(folder, "inventory.csv"),
    read_optional_sheet(folder, "exceptions.csv"),
  )

  found = Survey(workstations, options.on else local_date(), options.min_machines, rules)
  if options.machine is some(name) {
    return report.one_machine(name, found, defined.suites) else fail UnknownMachine { name }
  }

  if options.json { export.to_json(found, defined) } else { report.whole_fleet(found, defined) }
}

fn report_error(exit_code: u8, message: Str) -> u8 {
  io.report(exit_code, "drift: {system.unquoted_line(message)}")
}

fn main() -> u8 {
  options = cli.read<Options>("drift") catch e { return cli.report(e) }
  output = run(options) catch failure {
    return report_error(2, match failure {
      BadInput(e) => "{e.file}, line {e.line}: {e.message}"
      UnknownMachine(e) => "there's no machine called \"{e.name}\""
      io.Error(e) => "{e}"
      zone.UnknownZone(e) => "{e}"
    })
  }

  io.with_stdout(add => add(output)) catch e {
    return report_error(3, "the output is incomplete: {e}")
  }

  0
}
