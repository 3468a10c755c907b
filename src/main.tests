// These tests run the real main on a simulated machine.
import json
import server/scenarios { CommandResult, run_command, start_command, write_file }

const files: List<(Text, Text)> = [
  ("catalog", "product,name,version\nWord,MS Word,\nJava 8,Java 8 Update #,\nJava 17,Java 17.#,"),
  ("builds", "role,product\nSales,Word\nSales,Java 17"),
  ("machines", "machine,role\nA,Sales\nB,Sales\nC,Sales\nD,Sales\nE,Sales"),
  (
    "inventory",
    """
      machine,name
      A,MS Word
      A,Java 8 Update 1
      B,ms word (x64)
      B,Java(TM) 8 Update 2
      C,MS Word Viewer
      C,Java 8 Update 3
      D,MS Word
      D,Java 17.0.9
      """,
  ),
]

// Runs the scene on a machine that has the command. Only this file can name main.
pub fn with_command(scene: fn()) { scenarios.run(main, autostart: false, scene) }

fn with_tool(scene: fn()) {
  scenarios.run(main, autostart: false, () => {
    for (name, text) in files { write_file("in/{name}.csv", text) }
    scene()
  })
}

fn grant(rows: Str) {
  write_file("in/exceptions.csv", "machine,allows,product,from,until,reason\n{rows}")
}

fn refusal(message: Str) -> CommandResult {
  CommandResult { exit_code: 2, stderr: "drift: {message}\n" }
}

test "the report has the groups, and then the unusual machines" with scenarios {
  expected = """
    Workstations against their builds on 2027-01-07
      4 machines: 1 as approved, 2 explained by groups, 1 unusual
      8 differences: 6 in groups, 0 excused, 2 unexplained
      1 other machine not compared

      Group  Machines  Differences  Likely history
          1         3            2  an unfinished upgrade

    Group 1: an unfinished upgrade
      missing  Java 17
      extra    Java 8
      Roles: Sales (3)
      Machines: A, B, C

    Unusual machines
      C (Sales, group 1)
        missing  Word
        extra    "MS Word Viewer" (unrecognized)

    Unrecognized products
      "MS Word Viewer" on 1 machine

    Not compared
      E: it isn't in the inventory

    """
  with_tool(() => {
    expect run_command("in --on 2027-01-07") == CommandResult { stdout: expected }
  })
}

test "an exception keeps a machine out of a group until it expires" with scenarios {
  with_tool(() => {
    grant("A,extra,Java 8,,2027-01-07,payroll\nA,missing,Java 17,,2027-01-07,")
    last_day = run_command("in --on 2027-01-07 --min-machines 2").stdout
    expect last_day.contains("2 as approved") and last_day.contains("Machines: B, C\n")
    expect last_day.contains("extra    Java 8 [excused until 2027-01-07: payroll]")

    next_day = run_command("in --on 2027-01-08").stdout
    expect next_day.contains("Machines: A, B, C\n  Exception expired on: A\n")
    expect next_day.contains("1 as approved") and next_day.contains(", 0 excused")

    ungrouped = run_command("in --on 2027-01-08 --min-machines 4").stdout
    expect ungrouped.contains("3 unusual") and ungrouped.contains("Unusual machines\n  C (Sales)")
    expect ungrouped.contains("extra    Java 8 [exception ended 2027-01-07: payroll]")
  })
}

test "--machine shows how one machine adds up" with scenarios {
  expected = """
    C (Sales, group 1) on 2027-01-07

    Approved build
      Java 17
      Word

    Differences in group 1
      missing  Java 17
      extra    Java 8

    Individual differences
      extra    "MS Word Viewer" (unrecognized)
      missing  Word [excused until 2027-06-30]

    Normalized inventory
      Java 8
      "MS Word Viewer" (unrecognized)

    """
  with_tool(() => {
    grant("C,missing,Word,,2027-06-30,")
    expect run_command("in --on 2027-01-07 --machine c") == CommandResult { stdout: expected }
    expect run_command("in --machine E").stdout == "E wasn't compared: it isn't in the inventory\n"
    expect run_command("in --machine F") == refusal(`there's no machine called "F"`)
  })
}

test "--json gives each machine's differences, and where they're filed" with scenarios {
  with_tool(() => {
    grant("C,missing,Word,,2027-06-30,\nC,extra,Java 8,,2026-12-31,")
    document = json.parse(run_command("in --on 2027-01-07 --json").stdout)
    expect document.at("builds").json() == `{"Sales":["Java 17","Word"]}`
    expect document.at("groups").item(0).at("machines").json() == `["A","B","C"]`
    expect document.at("not_compared").item(0).at("name").text() == "E"

    machine = document.at("machines").item(2)
    expect machine.at("group_differences").item(1).json()
      == `{"change":"extra","name":"Java 8","recognized":true,"group":1,`
        + `"exception_ended":"2026-12-31"}`
    expect machine.at("individual_differences").json()
      == `[{"change":"extra","name":"MS Word Viewer","recognized":false},`
        + `{"change":"missing","name":"Word","recognized":true,"excused_until":"2027-06-30"}]`
    expect run_command("in --json --machine C").exit_code == 2
  })
}

// Reports on machines WS-1, WS-2 and so on, which each have one of the `installed` names and
// versions. Their build is the product of the catalog's first row.
fn report_on(catalog: [Str], installed: [Str]) -> CommandResult {
  var machines = "machine,role\n", inventory = "machine,name,version\n"
  for at, row in installed {
    machines.add("WS-{at + 1},Sales\n")
    inventory.add("WS-{at + 1},{row}\n")
  }

  write_file("in/catalog.csv", "product,name,version\n{catalog.join("\n")}")
  write_file("in/builds.csv", "role,product\nSales,{catalog[0].cut(',').0}")
  write_file("in/machines.csv", machines)
  write_file("in/inventory.csv", inventory)
  run_command("in --on 2027-01-07")
}

test "without --on, the date is today's" with scenarios {
  with_tool(() => {
    expect run_command("in").stdout.contains("on {time.date(Clock.now())}\n")
  })
}

// The simulated clock starts at about 09:00 UTC on 1 March 2027.
test "without --on, an exception expires by the local day" with scenarios {
  with_tool(() => {
    grant("C,missing,Word,,2027-02-28,")
    expect run_command("TZ=HST10 in").stdout.contains("Word [excused until 2027-02-28]")
    expect run_command("TZ=JST-9 in").stdout.contains("Word [exception ended 2027-02-28]")
    expect run_command("TZ=Nowhere in").exit_code == 2
  })
}

test "bad input gives a message and no report" with scenarios {
  with_tool(() => {
    expect run_command("x") == refusal(`"x/catalog.csv": no such file or folder`)
    expect run_command("in --on 2027-02-30").exit_code == 2
    expect run_command("in --min-machines 1").exit_code == 2
    grant("A,extra,Java 8,,7/1/27,")
    expect run_command("in")
      == refusal(`exceptions.csv, line 2: "7/1/27" isn't a date such as 2027-03-31`)
    write_file("in/exceptions.csv", [u8(0xff), 0xfe])
    expect run_command("in").exit_code == 2
  })
}

test "an optional column can't be there twice" with scenarios {
  (file, header) = each(
    ("inventory.csv", "machine,name,version,Version"),
    ("exceptions.csv", "machine,allows,product,from,until,reason,reason"),
  )
  with_tool(() => {
    write_file("in/{file}", header)
    expect run_command("in") == refusal("{file}, line 1: two columns have the same name")
  })
}

test "a reader that goes away ends the tool with 141" with scenarios {
  with_tool(() => {
    process = start_command("in")
    process.close_output()
    expect process.wait_for_exit(1m) == 141
  })
}

fn write_rows(file: Str, rows: [Str]) { write_file("in/{file}.csv", "{rows.join("\n")}\n") }

// Firefox is routine everywhere. Planning, until 7 January, and Nmap are routine in Engineering.
fn write_tools_fleet() {
  write_rows("catalog", [
    "product,name,version",
    "Chrome,Google Chrome,",
    "Firefox,Mozilla Firefox,",
    "Project,Microsoft Project,",
    "Visio,Microsoft Visio,",
  ])
  write_rows("suites", ["suite,component", "Planning,Project", "Planning,Visio"])
  write_rows("builds", ["role,product", "Engineering,Chrome", "Sales,Chrome"])
  write_rows("machines", ["machine,role", "E-1,Engineering", "E-2,Engineering", "S-1,Sales"])
  write_rows("inventory", [
    "machine,name,version",
    "E-1,Mozilla Firefox,",
    "E-1,Microsoft Project,",
    "E-1,Microsoft Visio,",
    "E-1,Nmap 7.95,7.95",
    "E-2,Google Chrome,",
    "E-2,Mozilla Firefox,",
    "E-2,Microsoft Visio,",
    "S-1,Google Chrome,",
    "S-1,Nmap 7.95,7.95",
  ])
  write_rows("exceptions", [
    "machine,allows,product,from,until,reason",
    "E-2,extra,Firefox,,2027-03-31,testing",
    "E-2,extra,Visio,,2026-12-31,diagrams",
  ])
  write_rows("routine", [
    "kind,role,product,name,until",
    "Browsers,,Firefox,,",
    "Browsers,,Chrome,,",
    "Tools,engineering,Planning,,2027-01-07",
    "Tools,Engineering,,Nmap #,",
  ])
}

test "--machine marks routine differences, and joins them into suites" with scenarios {
  expected = """
    E-1 (Engineering) on 2027-01-07

    Approved build
      Chrome

    Individual differences
      missing  Chrome
      extra    Firefox [routine: Browsers]
      extra    Planning (suite of Project, Visio) [routine: Tools]
      extra    "Nmap 7.95" (unrecognized) [routine: Tools]

    Normalized inventory
      Planning (suite of Project, Visio)
      Firefox
      "Nmap 7.95" (unrecognized)

    """
  with_tool(() => {
    write_tools_fleet()
    expect run_command("in --on 2027-01-07 --machine E-1") == CommandResult { stdout: expected }
  })
}

test "the JSON gives a routine difference's kind, and still every unrecognized name"
    with scenarios {
  expected = `{"date":"2027-01-08","builds":{"Engineering":["Chrome"],"Sales":["Chrome"]},`
    + `"groups":[],"machines":[{"name":"E-1","role":"Engineering","suites":["Planning"],`
    + `"group_differences":[],"individual_differences":[`
    + `{"change":"missing","name":"Chrome","recognized":true},`
    + `{"change":"extra","name":"Firefox","recognized":true,"routine":"Browsers"},`
    + `{"change":"extra","name":"Nmap 7.95","recognized":false,"routine":"Tools"},`
    + `{"change":"extra","name":"Project","recognized":true},`
    + `{"change":"extra","name":"Visio","recognized":true}]},`
    + `{"name":"E-2","role":"Engineering","suites":[],"group_differences":[],`
    + `"individual_differences":[`
    + `{"change":"extra","name":"Firefox","recognized":true,"excused_until":"2027-03-31"},`
    + `{"change":"extra","name":"Visio","recognized":true,"exception_ended":"2026-12-31"}]},`
    + `{"name":"S-1","role":"Sales","suites":[],"group_differences":[],`
    + `"individual_differences":[{"change":"extra","name":"Nmap 7.95","recognized":false}]}],`
    + `"unrecognized":[{"name":"Nmap 7.95","versions":["7.95"],"machines":["E-1","S-1"]}],`
    + `"not_compared":[]}`
  with_tool(() => {
    write_tools_fleet()
    expect run_command("in --on 2027-01-08 --json") == CommandResult { stdout: "{expected}\n" }
  })
}

test "--strict doesn't read routine.csv, whatever the other options" with scenarios {
  options = each("", "--json", "--machine E-2", "--min-machines 2")
  with_tool(() => {
    write_tools_fleet()
    strict = run_command("in --on 2027-01-07 --strict {options}")
    expect strict.exit_code == 0 and strict != run_command("in --on 2027-01-07 {options}")

    write_file("in/routine.csv", [u8(0xff)])
    expect run_command("in --on 2027-01-07 --strict {options}") == strict

    write_rows("routine", ["kind,role,product,name,until"])
    expect run_command("in --on 2027-01-07 {options}") == strict
  })
}

test "a mistake in routine.csv is refused with its line" with scenarios {
  (rows, message) = each(
    (
      "Drivers,,,* Driver,\nRuntimes,,,* # (x64),",
      `line 3: the name "* # (x64)" needs a word that isn't *, # or a tag`,
    ),
    ("Drivers,Slaes,,* Driver,2026-12-31", `line 2: the role "Slaes" has no build`),
  )
  with_tool(() => {
    write_rows("routine", ["kind,role,product,name,until", rows])
    expect report_on(["Chrome,Google Chrome,"], ["Google Chrome,"])
      == refusal("routine.csv, {message}")
  })
}

test "an exception in force wins over a routine row, and an expired one is ignored" with scenarios {
  expected = """
    Workstations against their builds on 2027-01-07
      3 machines: 1 as approved, 0 explained by groups, 2 unusual
      8 differences: 0 in groups, 1 excused, 5 routine, 2 unexplained

    Unusual machines
      E-1 (Engineering)
        missing  Chrome
      S-1 (Sales)
        extra    "Nmap 7.95" (unrecognized)

    Excused by exceptions
      E-2 (Engineering)
        extra    Firefox [excused until 2027-03-31: testing]

    Unrecognized products
      "Nmap 7.95" on 2 machines, version 7.95

    Routine software
      Browsers on 1 machine
        Firefox on 1 machine
      Tools on 2 machines
        Visio on 2 machines
        "Nmap 7.95" (unrecognized) on 1 machine
        Project on 1 machine

    """
  with_tool(() => {
    write_tools_fleet()
    expect run_command("in --on 2027-01-07") == CommandResult { stdout: expected }
  })
}

fn write_drivers_fleet() {
  write_rows("catalog", [
    "product,name,version",
    "Chrome,Google Chrome,",
    "Zoom 5,Zoom,5",
    "Zoom 6,Zoom,6",
  ])
  write_rows("builds", ["role,product", "Sales,Chrome", "Sales,Zoom 6"])
  write_rows("machines", [
    "machine,role", "WS-1,Sales", "WS-2,Sales", "WS-3,Sales", "WS-4,Sales", "WS-5,Sales",
    "WS-6,Sales",
  ])
  write_rows("inventory", [
    "machine,name,version",
    "WS-1,Google Chrome,131",
    "WS-1,Zoom,5.9",
    "WS-2,Google Chrome,131",
    "WS-2,Zoom,5.9",
    "WS-3,Google Chrome,131",
    "WS-3,Zoom,5.9",
    "WS-4,Google Chrome,131",
    "WS-4,Zoom,6.2",
    "WS-5,Google Chrome,131",
    "WS-5,Zoom,6.2",
    "WS-6,Google Chrome,131",
    "WS-6,Zoom,6.2",
    "WS-1,Security Update for Windows (KB5001),",
    "WS-4,Security Update for Windows (KB5002),",
    "WS-6,Security Update for Windows (KB5002),",
    "WS-4,Dell Audio Driver,2.0",
    "WS-5,Dell Audio Driver,2.1",
    "WS-6,Dell Audio Driver,2.1",
    "WS-5,Dell USB Dock Driver (x64),1.0",
    "WS-6,mimikatz,2.2",
  ])
  write_rows("routine", [
    "kind,role,product,name,until",
    "Updates,,,Security Update for Windows KB*,",
    "Drivers,,,Dell * Driver,",
  ])
}

test "drivers and updates make no group, and no machine unusual" with scenarios {
  expected = """
    Workstations against their builds on 2027-01-07
      6 machines: 2 as approved, 3 explained by groups, 1 unusual
      14 differences: 6 in groups, 0 excused, 7 routine, 1 unexplained

      Group  Machines  Differences  Likely history
          1         3            2  an unfinished upgrade

    Group 1: an unfinished upgrade
      missing  Zoom 6
      extra    Zoom 5
      Roles: Sales (3)
      Machines: WS-1, WS-2, WS-3

    Unusual machines
      WS-6 (Sales)
        extra    "mimikatz" (unrecognized)

    Unrecognized products
      "mimikatz" on 1 machine, version 2.2

    Routine software
      Drivers on 3 machines
        "Dell Audio Driver" (unrecognized) on 3 machines
        "Dell USB Dock Driver (x64)" (unrecognized) on 1 machine
      Updates on 3 machines
        "Security Update for Windows (KB5002)" (unrecognized) on 2 machines
        "Security Update for Windows (KB5001)" (unrecognized) on 1 machine

    """
  with_tool(() => {
    write_drivers_fleet()
    expect run_command("in --on 2027-01-07") == CommandResult { stdout: expected }
  })
}

test "--strict reports drivers and updates like anything else" with scenarios {
  expected = """
    Workstations against their builds on 2027-01-07
      6 machines: 0 as approved, 2 explained by groups, 4 unusual
      14 differences: 6 in groups, 0 excused, 8 unexplained

      Group  Machines  Differences  Likely history
          1         3            2  an unfinished upgrade

    Group 1: an unfinished upgrade
      missing  Zoom 6
      extra    Zoom 5
      Roles: Sales (3)
      Machines: WS-1, WS-2, WS-3

    Unusual machines
      WS-6 (Sales)
        extra    "Dell Audio Driver" (unrecognized)
        extra    "Security Update for Windows (KB5002)" (unrecognized)
        extra    "mimikatz" (unrecognized)
      WS-4 (Sales)
        extra    "Dell Audio Driver" (unrecognized)
        extra    "Security Update for Windows (KB5002)" (unrecognized)
      WS-5 (Sales)
        extra    "Dell Audio Driver" (unrecognized)
        extra    "Dell USB Dock Driver (x64)" (unrecognized)
      WS-1 (Sales, group 1)
        extra    "Security Update for Windows (KB5001)" (unrecognized)

    Unrecognized products
      "Dell Audio Driver" on 3 machines, version 2.0, 2.1
      "Security Update for Windows (KB5002)" on 2 machines
      "Dell USB Dock Driver (x64)" on 1 machine, version 1.0
      "Security Update for Windows (KB5001)" on 1 machine
      "mimikatz" on 1 machine, version 2.2

    """
  with_tool(() => {
    write_drivers_fleet()
    expect run_command("in --on 2027-01-07 --strict") == CommandResult { stdout: expected }
  })
}

fn write_lookalike_fleet() {
  write_rows("catalog", ["product,name,version", "Chrome,Google Chrome,", "Visio,Microsoft Visio,"])
  write_rows("builds", ["role,product", "Sales,Chrome"])
  write_rows("machines", ["machine,role", "WS-1,Sales", "WS-2,Lab"])
  write_rows("inventory", [
    "machine,name",
    "WS-1,Google Chrome",
    "WS-1,Microsoft Visio (x64)",
    "WS-1,Microsoft Visual C++ 2013 (x64)",
    "WS-1,Microsoft Visual C++ 2013 (x86)",
    "WS-1,MICROSOFT(R) ODBC Driver - x64",
    "WS-1,x64 Driver",
    "WS-1,Audio Driver Booster",
    "WS-1,HP Audio Driver",
    "WS-1,KB5001",
    "WS-1,KB5001 Remover",
    "WS-2,HP Audio Driver",
    "WS-2,HP Dock Driver",
  ])
  write_rows("routine", [
    "kind,role,product,name,until",
    "Runtimes,,,Microsoft * (x64),",
    "Drivers,,,* Driver,",
    "Updates,,,KB*,",
  ])
}

test "names that only look routine, or are on no compared machine, stay unrecognized"
    with scenarios {
  expected = """
    Workstations against their builds on 2027-01-07
      1 machine: 0 as approved, 0 explained by groups, 1 unusual
      9 differences: 0 in groups, 0 excused, 4 routine, 5 unexplained
      1 other machine not compared

    Unusual machines
      WS-1 (Sales)
        extra    "Audio Driver Booster" (unrecognized)
        extra    "KB5001 Remover" (unrecognized)
        extra    "Microsoft Visual C++ 2013 (x86)" (unrecognized)
        extra    Visio
        extra    "x64 Driver" (unrecognized)

    Unrecognized products
      "Audio Driver Booster" on 1 machine
      "HP Dock Driver" on 1 machine
      "KB5001 Remover" on 1 machine
      "Microsoft Visual C++ 2013 (x86)" on 1 machine
      "x64 Driver" on 1 machine

    Not compared
      WS-2: its role, Lab, has no build

    Routine software
      Drivers on 1 machine
        "HP Audio Driver" (unrecognized) on 1 machine
        "MICROSOFT(R) ODBC Driver - x64" (unrecognized) on 1 machine
      Runtimes on 1 machine
        "Microsoft Visual C++ 2013 (x64)" (unrecognized) on 1 machine
      Updates on 1 machine
        "KB5001" (unrecognized) on 1 machine

    """
  with_tool(() => {
    write_lookalike_fleet()
    expect run_command("in --on 2027-01-07") == CommandResult { stdout: expected }
  })
}

test "a name that's routine for one role isn't hidden on a machine that isn't compared"
    with scenarios {
  expected = """
    Workstations against their builds on 2027-01-07
      1 machine: 1 as approved, 0 explained by groups, 0 unusual
      4 differences: 0 in groups, 0 excused, 4 routine, 0 unexplained
      2 other machines not compared

    Unrecognized products
      "Nmap" on 2 machines
      "mimikatz" on 2 machines
      "Dell Video Driver" on 1 machine

    Not compared
      WS-2: it has no role
      WS-3: its role, Intern, has no build

    Routine software
      Drivers on 1 machine
        "Dell Audio Driver" (unrecognized) on 1 machine
      Tools on 1 machine
        "Nmap" (unrecognized) on 1 machine
        "Wireshark" (unrecognized) on 1 machine
        "mimikatz" (unrecognized) on 1 machine

    """
  with_tool(() => {
    write_rows("catalog", ["product,name,version", "Chrome,Chrome,"])
    write_rows("builds", ["role,product", "Security,Chrome"])
    write_rows("machines", ["machine,role", "WS-1,Security", "WS-3,Intern"])
    write_rows("inventory", [
      "machine,name",
      "WS-1,Chrome",
      "WS-1,mimikatz",
      "WS-1,Nmap",
      "WS-1,Wireshark",
      "WS-1,Dell Audio Driver",
      "WS-2,Chrome",
      "WS-2,mimikatz",
      "WS-2,Dell Audio Driver",
      "WS-3,Nmap",
      "WS-3,Dell Video Driver",
    ])
    write_rows("routine", [
      "kind,role,product,name,until",
      "Tools,Security,,mimikatz,",
      "Tools,Security,,Nmap,",
      "Tools,,,Nmap,2027-01-06",
      "Tools,Security,,Wireshark,",
      "Drivers,,,Dell * Driver,2027-01-07",
    ])
    expect run_command("in --on 2027-01-07") == CommandResult { stdout: expected }
  })
}
