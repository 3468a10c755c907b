// What routine.csv sets aside, and how each kind of output shows it.
import server/scenarios { CommandResult, run_command, write_file }
import ./folder { Batch, Folder, refusal, with_folder }

with scenarios

// Drivers and updates

// WS-1 to WS-3 are behind with Zoom. All else that differs is routine, but for mimikatz.
const drivers_fleet = Folder {
  catalog: ["Chrome,Google Chrome,", "Zoom 5,Zoom,5", "Zoom 6,Zoom,6"],
  builds: [("Sales", ["Chrome", "Zoom 6"])],
  machines: [
    Batch(["WS-1"], "Sales", [
      "Google Chrome,131",
      "Zoom,5.9",
      "Security Update for Windows (KB5001)",
    ]),
    Batch(["WS-2", "WS-3"], "Sales", ["Google Chrome,131", "Zoom,5.9"]),
    Batch(["WS-4"], "Sales", [
      "Google Chrome,131",
      "Zoom,6.2",
      "Security Update for Windows (KB5002)",
      "Dell Audio Driver,2.0",
    ]),
    Batch(["WS-5"], "Sales", [
      "Google Chrome,131",
      "Zoom,6.2",
      "Dell Audio Driver,2.1",
      "Dell USB Dock Driver (x64),1.0",
    ]),
    Batch(["WS-6"], "Sales", [
      "Google Chrome,131",
      "Zoom,6.2",
      "Security Update for Windows (KB5002)",
      "Dell Audio Driver,2.1",
      "mimikatz,2.2",
    ]),
  ],
  routine: ["Updates,,,Security Update for Windows KB*,", "Drivers,,,Dell * Driver,"],
}

test "drivers and updates make no group, and no machine unusual" {
  expected = """
    Workstations against their builds on 2027-01-07
      6 machines: 2 as approved, 3 explained by groups, 1 unusual
      14 differences: 6 in groups, 0 excused, 7 routine, 1 unexplained

      Group  Machines  Differences  Likely history
          1         3            2  an unfinished upgrade

    Group 1: an unfinished upgrade
      missing  Zoom 6
      extra    Zoom 5
      Roles: Sales (3)
      Machines: WS-1, WS-2, WS-3

    Unusual machines
      WS-6 (Sales)
        extra    "mimikatz" (unrecognized)

    Unrecognized products
      "mimikatz" on 1 machine, version 2.2

    Routine software
      Drivers on 3 machines
        "Dell Audio Driver" (unrecognized) on 3 machines
        "Dell USB Dock Driver (x64)" (unrecognized) on 1 machine
      Updates on 3 machines
        "Security Update for Windows (KB5002)" (unrecognized) on 2 machines
        "Security Update for Windows (KB5001)" (unrecognized) on 1 machine

    """
  with_folder(drivers_fleet, () => {
    expect run_command("in --on 2027-01-07") == CommandResult { stdout: expected }
  })
}

test "--strict reports drivers and updates like anything else" {
  expected = """
    Workstations against their builds on 2027-01-07
      6 machines: 0 as approved, 2 explained by groups, 4 unusual
      14 differences: 6 in groups, 0 excused, 8 unexplained

      Group  Machines  Differences  Likely history
          1         3            2  an unfinished upgrade

    Group 1: an unfinished upgrade
      missing  Zoom 6
      extra    Zoom 5
      Roles: Sales (3)
      Machines: WS-1, WS-2, WS-3

    Unusual machines
      WS-6 (Sales)
        extra    "Dell Audio Driver" (unrecognized)
        extra    "Security Update for Windows (KB5002)" (unrecognized)
        extra    "mimikatz" (unrecognized)
      WS-4 (Sales)
        extra    "Dell Audio Driver" (unrecognized)
        extra    "Security Update for Windows (KB5002)" (unrecognized)
      WS-5 (Sales)
        extra    "Dell Audio Driver" (unrecognized)
        extra    "Dell USB Dock Driver (x64)" (unrecognized)
      WS-1 (Sales, group 1)
        extra    "Security Update for Windows (KB5001)" (unrecognized)

    Unrecognized products
      "Dell Audio Driver" on 3 machines, version 2.0, 2.1
      "Security Update for Windows (KB5002)" on 2 machines
      "Dell USB Dock Driver (x64)" on 1 machine, version 1.0
      "Security Update for Windows (KB5001)" on 1 machine
      "mimikatz" on 1 machine, version 2.2

    """
  with_folder(drivers_fleet, () => {
    expect run_command("in --on 2027-01-07 --strict") == CommandResult { stdout: expected }
  })
}

// Roles, suites and dates

// Firefox is routine everywhere. Planning, until 7 January, and Nmap are routine in Engineering.
const tools_fleet = Folder {
  catalog: [
    "Chrome,Google Chrome,",
    "Firefox,Mozilla Firefox,",
    "Project,Microsoft Project,",
    "Visio,Microsoft Visio,",
  ],
  suites: [("Planning", ["Project", "Visio"])],
  builds: [("Engineering", ["Chrome"]), ("Sales", ["Chrome"])],
  machines: [
    Batch(["E-1"], "Engineering", [
      "Mozilla Firefox",
      "Microsoft Project",
      "Microsoft Visio",
      "Nmap 7.95,7.95",
    ]),
    Batch(["E-2"], "Engineering", ["Google Chrome", "Mozilla Firefox", "Microsoft Visio"]),
    Batch(["S-1"], "Sales", ["Google Chrome", "Nmap 7.95,7.95"]),
  ],
  exceptions: ["E-2,extra,Firefox,,2027-03-31,testing", "E-2,extra,Visio,,2026-12-31,diagrams"],
  routine: [
    "Browsers,,Firefox,,",
    "Browsers,,Chrome,,",
    "Tools,engineering,Planning,,2027-01-07",
    "Tools,Engineering,,Nmap #,",
  ],
}

test "an exception in force wins over a routine row, and an expired one is ignored" {
  expected = """
    Workstations against their builds on 2027-01-07
      3 machines: 1 as approved, 0 explained by groups, 2 unusual
      8 differences: 0 in groups, 1 excused, 5 routine, 2 unexplained

    Unusual machines
      E-1 (Engineering)
        missing  Chrome
      S-1 (Sales)
        extra    "Nmap 7.95" (unrecognized)

    Excused by exceptions
      E-2 (Engineering)
        extra    Firefox [excused until 2027-03-31: testing]

    Unrecognized products
      "Nmap 7.95" on 2 machines, version 7.95

    Routine software
      Browsers on 1 machine
        Firefox on 1 machine
      Tools on 2 machines
        Visio on 2 machines
        "Nmap 7.95" (unrecognized) on 1 machine
        Project on 1 machine

    """
  with_folder(tools_fleet, () => {
    expect run_command("in --on 2027-01-07") == CommandResult { stdout: expected }
  })
}

test "--machine marks routine differences, and joins them into suites" {
  expected = """
    E-1 (Engineering) on 2027-01-07

    Approved build
      Chrome

    Individual differences
      missing  Chrome
      extra    Firefox [routine: Browsers]
      extra    Planning (suite of Project, Visio) [routine: Tools]
      extra    "Nmap 7.95" (unrecognized) [routine: Tools]

    Normalized inventory
      Planning (suite of Project, Visio)
      Firefox
      "Nmap 7.95" (unrecognized)

    """
  with_folder(tools_fleet, () => {
    expect run_command("in --on 2027-01-07 --machine E-1") == CommandResult { stdout: expected }
  })
}

test "the JSON gives a routine difference's kind, and still every unrecognized name" {
  expected = `{"date":"2027-01-08","builds":{"Engineering":["Chrome"],"Sales":["Chrome"]},`
    + `"groups":[],"machines":[{"name":"E-1","role":"Engineering","suites":["Planning"],`
    + `"group_differences":[],"individual_differences":[`
    + `{"change":"missing","name":"Chrome","recognized":true},`
    + `{"change":"extra","name":"Firefox","recognized":true,"routine":"Browsers"},`
    + `{"change":"extra","name":"Nmap 7.95","recognized":false,"routine":"Tools"},`
    + `{"change":"extra","name":"Project","recognized":true},`
    + `{"change":"extra","name":"Visio","recognized":true}]},`
    + `{"name":"E-2","role":"Engineering","suites":[],"group_differences":[],`
    + `"individual_differences":[`
    + `{"change":"extra","name":"Firefox","recognized":true,"excused_until":"2027-03-31"},`
    + `{"change":"extra","name":"Visio","recognized":true,"exception_ended":"2026-12-31"}]},`
    + `{"name":"S-1","role":"Sales","suites":[],"group_differences":[],`
    + `"individual_differences":[{"change":"extra","name":"Nmap 7.95","recognized":false}]}],`
    + `"unrecognized":[{"name":"Nmap 7.95","versions":["7.95"],"machines":["E-1","S-1"]}],`
    + `"not_compared":[]}`
  with_folder(tools_fleet, () => {
    expect run_command("in --on 2027-01-08 --json") == CommandResult { stdout: "{expected}\n" }
  })
}

test "--strict doesn't read routine.csv, whatever the other options" {
  options = each("", "--json", "--machine E-2", "--min-machines 2")
  with_folder(tools_fleet, () => {
    strict = run_command("in --on 2027-01-07 --strict {options}")
    expect strict.exit_code == 0 and strict != run_command("in --on 2027-01-07 {options}")

    write_file("in/routine.csv", [u8(0xff)])
    expect run_command("in --on 2027-01-07 --strict {options}") == strict

    write_file("in/routine.csv", "kind,role,product,name,until\n")
    expect run_command("in --on 2027-01-07 {options}") == strict
  })
}

// The names that stay under "Unrecognized products"

test "names that only look routine, or are on no compared machine, stay unrecognized" {
  folder = Folder {
    catalog: ["Chrome,Google Chrome,", "Visio,Microsoft Visio,"],
    builds: [("Sales", ["Chrome"])],
    machines: [
      Batch(["WS-1"], "Sales", [
        "Google Chrome",
        "Microsoft Visio (x64)",
        "Microsoft Visual C++ 2013 (x64)",
        "Microsoft Visual C++ 2013 (x86)",
        "MICROSOFT(R) ODBC Driver - x64",
        "x64 Driver",
        "Audio Driver Booster",
        "HP Audio Driver",
        "KB5001",
        "KB5001 Remover",
      ]),
      Batch(["WS-2"], "Lab", ["HP Audio Driver", "HP Dock Driver"]),
    ],
    routine: ["Runtimes,,,Microsoft * (x64),", "Drivers,,,* Driver,", "Updates,,,KB*,"],
  }

  expected = """
    Workstations against their builds on 2027-01-07
      1 machine: 0 as approved, 0 explained by groups, 1 unusual
      9 differences: 0 in groups, 0 excused, 4 routine, 5 unexplained
      1 other machine not compared

    Unusual machines
      WS-1 (Sales)
        extra    "Audio Driver Booster" (unrecognized)
        extra    "KB5001 Remover" (unrecognized)
        extra    "Microsoft Visual C++ 2013 (x86)" (unrecognized)
        extra    Visio
        extra    "x64 Driver" (unrecognized)

    Unrecognized products
      "Audio Driver Booster" on 1 machine
      "HP Dock Driver" on 1 machine
      "KB5001 Remover" on 1 machine
      "Microsoft Visual C++ 2013 (x86)" on 1 machine
      "x64 Driver" on 1 machine

    Not compared
      WS-2: its role, Lab, has no build

    Routine software
      Drivers on 1 machine
        "HP Audio Driver" (unrecognized) on 1 machine
        "MICROSOFT(R) ODBC Driver - x64" (unrecognized) on 1 machine
      Runtimes on 1 machine
        "Microsoft Visual C++ 2013 (x64)" (unrecognized) on 1 machine
      Updates on 1 machine
        "KB5001" (unrecognized) on 1 machine

    """
  with_folder(folder, () => {
    expect run_command("in --on 2027-01-07") == CommandResult { stdout: expected }
  })
}

test "a name that's routine for one role isn't hidden on a machine that isn't compared" {
  folder = Folder {
    catalog: ["Chrome,Chrome,"],
    builds: [("Security", ["Chrome"])],
    machines: [
      Batch(["WS-1"], "Security", ["Chrome", "mimikatz", "Nmap", "Wireshark", "Dell Audio Driver"]),
      Batch(["WS-2"], none, ["Chrome", "mimikatz", "Dell Audio Driver"]),
      Batch(["WS-3"], "Intern", ["Nmap", "Dell Video Driver"]),
    ],
    routine: [
      "Tools,Security,,mimikatz,",
      "Tools,Security,,Nmap,",
      "Tools,,,Nmap,2027-01-06",
      "Tools,Security,,Wireshark,",
      "Drivers,,,Dell * Driver,2027-01-07",
    ],
  }

  expected = """
    Workstations against their builds on 2027-01-07
      1 machine: 1 as approved, 0 explained by groups, 0 unusual
      4 differences: 0 in groups, 0 excused, 4 routine, 0 unexplained
      2 other machines not compared

    Unrecognized products
      "Nmap" on 2 machines
      "mimikatz" on 2 machines
      "Dell Video Driver" on 1 machine

    Not compared
      WS-2: it has no role
      WS-3: its role, Intern, has no build

    Routine software
      Drivers on 1 machine
        "Dell Audio Driver" (unrecognized) on 1 machine
      Tools on 1 machine
        "Nmap" (unrecognized) on 1 machine
        "Wireshark" (unrecognized) on 1 machine
        "mimikatz" (unrecognized) on 1 machine

    """
  with_folder(folder, () => {
    expect run_command("in --on 2027-01-07") == CommandResult { stdout: expected }
  })
}

// Mistakes

test "a mistake in routine.csv is refused with its line" {
  (rows, message) = each(
    (
      "Drivers,,,* Driver,\nRuntimes,,,* # (x64),",
      `line 3: the name "* # (x64)" needs a word that isn't *, # or a tag`,
    ),
    ("Drivers,Slaes,,* Driver,2026-12-31", `line 2: the role "Slaes" has no build`),
  )
  folder = Folder {
    catalog: ["Chrome,Google Chrome,"],
    builds: [("Sales", ["Chrome"])],
    machines: [Batch(["WS-1"], "Sales", ["Google Chrome"])],
    routine: [rows],
  }

  with_folder(folder, () => {
    expect run_command("in --on 2027-01-07") == refusal("routine.csv, {message}")
  })
}
