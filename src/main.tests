// These tests run the real main on a simulated machine.
import json
import server/scenarios { CommandResult, run_command, start_command, write_file }

const files: List<(Text, Text)> = [
  ("catalog", "product,name,version\nWord,MS Word,\nJava 8,Java 8 Update #,\nJava 17,Java 17.#,"),
  ("builds", "role,product\nSales,Word\nSales,Java 17"),
  ("machines", "machine,role\nA,Sales\nB,Sales\nC,Sales\nD,Sales\nE,Sales"),
  (
    "inventory",
    """
      machine,name
      A,MS Word
      A,Java 8 Update 1
      B,ms word (x64)
      B,Java(TM) 8 Update 2
      C,MS Word Viewer
      C,Java 8 Update 3
      D,MS Word
      D,Java 17.0.9
      """,
  ),
]

// Runs the scene on a machine that has the command. Only this file can name main.
pub fn with_command(scene: fn()) { scenarios.run(main, autostart: false, scene) }

fn with_tool(scene: fn()) {
  scenarios.run(main, autostart: false, () => {
    for (name, text) in files { write_file("in/{name}.csv", text) }
    scene()
  })
}

fn grant(rows: Str) {
  write_file("in/exceptions.csv", "machine,allows,product,from,until,reason\n{rows}")
}

fn refusal(message: Str) -> CommandResult {
  CommandResult { exit_code: 2, stderr: "drift: {message}\n" }
}

test "the report has the groups, and then the unusual machines" with scenarios {
  expected = """
    Workstations against their builds on 2027-01-07
      4 machines: 1 as approved, 2 explained by groups, 1 unusual
      8 differences: 6 in groups, 0 excused, 2 unexplained
      1 other machine not compared

      Group  Machines  Differences  Likely history
          1         3            2  an unfinished upgrade

    Group 1: an unfinished upgrade
      missing  Java 17
      extra    Java 8
      Roles: Sales (3)
      Machines: A, B, C

    Unusual machines
      C (Sales, group 1)
        missing  Word
        extra    "MS Word Viewer" (unrecognized)

    Unrecognized products
      "MS Word Viewer" on 1 machine

    Not compared
      E: it isn't in the inventory

    """
  with_tool(() => {
    expect run_command("in --on 2027-01-07") == CommandResult { stdout: expected }
  })
}

test "an exception keeps a machine out of a group until it expires" with scenarios {
  with_tool(() => {
    grant("A,extra,Java 8,,2027-01-07,payroll\nA,missing,Java 17,,2027-01-07,")
    last_day = run_command("in --on 2027-01-07 --min-machines 2").stdout
    expect last_day.contains("2 as approved") and last_day.contains("Machines: B, C\n")
    expect last_day.contains("extra    Java 8 [excused until 2027-01-07: payroll]")

    next_day = run_command("in --on 2027-01-08").stdout
    expect next_day.contains("Machines: A, B, C\n  Exception expired on: A\n")
    expect next_day.contains("1 as approved") and next_day.contains(", 0 excused")

    ungrouped = run_command("in --on 2027-01-08 --min-machines 4").stdout
    expect ungrouped.contains("3 unusual") and ungrouped.contains("Unusual machines\n  C (Sales)")
    expect ungrouped.contains("extra    Java 8 [exception ended 2027-01-07: payroll]")
  })
}

test "--machine shows how one machine adds up" with scenarios {
  expected = """
    C (Sales, group 1) on 2027-01-07

    Approved build
      Java 17
      Word

    Differences in group 1
      missing  Java 17
      extra    Java 8

    Individual differences
      extra    "MS Word Viewer" (unrecognized)
      missing  Word [excused until 2027-06-30]

    Normalized inventory
      Java 8
      "MS Word Viewer" (unrecognized)

    """
  with_tool(() => {
    grant("C,missing,Word,,2027-06-30,")
    expect run_command("in --on 2027-01-07 --machine c") == CommandResult { stdout: expected }
    expect run_command("in --machine E").stdout == "E wasn't compared: it isn't in the inventory\n"
    expect run_command("in --machine F") == refusal(`there's no machine called "F"`)
  })
}

test "--json gives each machine's differences, and where they're filed" with scenarios {
  with_tool(() => {
    grant("C,missing,Word,,2027-06-30,\nC,extra,Java 8,,2026-12-31,")
    document = json.parse(run_command("in --on 2027-01-07 --json").stdout)
    expect document.at("builds").json() == `{"Sales":["Java 17","Word"]}`
    expect document.at("groups").item(0).at("machines").json() == `["A","B","C"]`
    expect document.at("not_compared").item(0).at("name").text() == "E"

    machine = document.at("machines").item(2)
    expect machine.at("group_differences").item(1).json()
      == `{"change":"extra","name":"Java 8","recognized":true,"group":1,`
        + `"exception_ended":"2026-12-31"}`
    expect machine.at("individual_differences").json()
      == `[{"change":"extra","name":"MS Word Viewer","recognized":false},`
        + `{"change":"missing","name":"Word","recognized":true,"excused_until":"2027-06-30"}]`
    expect run_command("in --json --machine C").exit_code == 2
  })
}

// Reports on machines WS-1, WS-2 and so on, which each have one of the `installed` names and
// versions. Their build is the product of the catalog's first row.
fn report_on(catalog: [Str], installed: [Str]) -> CommandResult {
  var machines = "machine,role\n", inventory = "machine,name,version\n"
  for at, row in installed {
    machines.add("WS-{at + 1},Sales\n")
    inventory.add("WS-{at + 1},{row}\n")
  }

  write_file("in/catalog.csv", "product,name,version\n{catalog.join("\n")}")
  write_file("in/builds.csv", "role,product\nSales,{catalog[0].cut(',').0}")
  write_file("in/machines.csv", machines)
  write_file("in/inventory.csv", inventory)
  run_command("in --on 2027-01-07")
}

// So many machines of one role, with the same names installed.
data Batch { count: Int, role: Text = "Sales", installed: List<Text> }

// Each product is cataloged under its own name. `named` names a machine by its number, from 1.
fn write_fleet(products: [Text], builds: [Text], batches: [Batch], named: fn(Int) -> Text) {
  var machines = "machine,role\n", inventory = "machine,name\n"
  for at, batch in batches.flat_map(each => List.filled(each.count, each)) {
    machine = named(at + 1)
    machines.add("{machine},{batch.role}\n")
    for name in batch.installed { inventory.add("{machine},{name}\n") }
  }

  catalog = products.map(name => "{name},{name},")
  write_file("in/catalog.csv", "product,name,version\n{catalog.join("\n")}")
  write_file("in/builds.csv", "role,product\n{builds.join("\n")}")
  write_file("in/machines.csv", machines)
  write_file("in/inventory.csv", inventory)
}

// Of these 2,700 machines, 25 lack their antivirus and 25 their VPN, and 26 have each difference in
// Java. That's less than one in a hundred.
fn write_large_fleet() {
  write_fleet(
    ["Antivirus", "Java 11", "Java 17", "Java 21", "Java 8", "OS", "VPN"],
    ["Sales,Antivirus", "Sales,VPN", "Dev,Java 17", "Lab,Java 21", "K,OS"],
    [
      Batch { count: 24, installed: ["VPN"] },
      Batch { count: 1, installed: ["VPN", "mimikatz"] },
      Batch { count: 25, installed: ["Antivirus"] },
      Batch { count: 13, role: "Dev", installed: ["Java 11"] },
      Batch { count: 13, role: "Lab", installed: ["Java 11"] },
      Batch { count: 13, role: "Dev", installed: ["Java 8"] },
      Batch { count: 13, role: "Lab", installed: ["Java 8"] },
      Batch { count: 2598, role: "K", installed: ["OS"] },
    ],
    n => n.zero_pad(4),
  )
  grant("0001,missing,Antivirus,,2027-01-06,\n0050,missing,VPN,,2027-01-07,")
}

test "25 machines that lack their antivirus are a group, and 24 that lack a VPN aren't"
    with scenarios {
  without_vpn = List.filled_by(24, at => "  00{26 + at} (Sales)\n    missing  VPN").join("\n")
  expected = """
    Workstations against their builds on 2027-01-07
      2,700 machines: 2,599 as approved, 76 explained by groups, 25 unusual
      155 differences: 129 in groups, 1 excused, 25 unexplained

      Group  Machines  Differences  Likely history
          1        13            2  an unfinished upgrade
          2        13            2  an unfinished upgrade
          3        13            2  an unfinished upgrade
          4        13            2  an unfinished upgrade
          5        25            1  approved software that was removed or never arrived

    Group 1: an unfinished upgrade
      missing  Java 17
      extra    Java 11
      Roles: Dev (13)
      Machines: 0051, 0052, 0053, 0054, 0055, 0056, 0057, 0058, 0059, 0060, 0061, 0062, 0063

    Group 2: an unfinished upgrade
      missing  Java 21
      extra    Java 11
      Roles: Lab (13)
      Machines: 0064, 0065, 0066, 0067, 0068, 0069, 0070, 0071, 0072, 0073, 0074, 0075, 0076

    Group 3: an unfinished upgrade
      missing  Java 17
      extra    Java 8
      Roles: Dev (13)
      Machines: 0077, 0078, 0079, 0080, 0081, 0082, 0083, 0084, 0085, 0086, 0087, 0088, 0089

    Group 4: an unfinished upgrade
      missing  Java 21
      extra    Java 8
      Roles: Lab (13)
      Machines: 0090, 0091, 0092, 0093, 0094, 0095, 0096, 0097, 0098, 0099, 0100, 0101, 0102

    Group 5: approved software that was removed or never arrived
      missing  Antivirus
      Roles: Sales (25)
      Machines: 0001, 0002, 0003, 0004, 0005, 0006, 0007, 0008, 0009, 0010, 0011, 0012, 0013, 0014, 0015,
          0016, 0017, 0018, 0019, 0020, 0021, 0022, 0023, 0024, 0025
      Exception expired on: 0001

    Unusual machines
      0025 (Sales, group 5)
        extra    "mimikatz" (unrecognized)
    {without_vpn}

    Excused by exceptions
      0050 (Sales)
        missing  VPN [excused until 2027-01-07]

    Unrecognized products
      "mimikatz" on 1 machine

    """
  with_tool(() => {
    write_large_fleet()
    expect run_command("in --on 2027-01-07") == CommandResult { stdout: expected }
  })
}

test "25 machines aren't a group if --min-machines asks for more" with scenarios {
  expected = """
    0002 (Sales) on 2027-01-07

    Approved build
      Antivirus
      VPN

    Individual differences
      missing  Antivirus

    Normalized inventory
      VPN

    """
  with_tool(() => {
    write_large_fleet()
    expect run_command("in --on 2027-01-07 --min-machines 26 --machine 0002")
      == CommandResult { stdout: expected }
  })
}

test "without --on, the date is today's" with scenarios {
  with_tool(() => {
    expect run_command("in").stdout.contains("on {time.date(Clock.now())}\n")
  })
}

// The simulated clock starts at about 09:00 UTC on 1 March 2027.
test "without --on, an exception expires by the local day" with scenarios {
  with_tool(() => {
    grant("C,missing,Word,,2027-02-28,")
    expect run_command("TZ=HST10 in").stdout.contains("Word [excused until 2027-02-28]")
    expect run_command("TZ=JST-9 in").stdout.contains("Word [exception ended 2027-02-28]")
    expect run_command("TZ=Nowhere in").exit_code == 2
  })
}

test "bad input gives a message and no report" with scenarios {
  with_tool(() => {
    expect run_command("x") == refusal(`"x/catalog.csv": no such file or folder`)
    expect run_command("in --on 2027-02-30").exit_code == 2
    expect run_command("in --min-machines 1").exit_code == 2
    grant("A,extra,Java 8,,7/1/27,")
    expect run_command("in")
      == refusal(`exceptions.csv, line 2: "7/1/27" isn't a date such as 2027-03-31`)
    write_file("in/exceptions.csv", [u8(0xff), 0xfe])
    expect run_command("in").exit_code == 2
  })
}

test "an optional column can't be there twice" with scenarios {
  (file, header) = each(
    ("inventory.csv", "machine,name,version,Version"),
    ("exceptions.csv", "machine,allows,product,from,until,reason,reason"),
  )
  with_tool(() => {
    write_file("in/{file}", header)
    expect run_command("in") == refusal("{file}, line 1: two columns have the same name")
  })
}

test "a reader that goes away ends the tool with 141" with scenarios {
  with_tool(() => {
    process = start_command("in")
    process.close_output()
    expect process.wait_for_exit(1m) == 141
  })
}

fn write_rows(file: Str, rows: [Str]) { write_file("in/{file}.csv", "{rows.join("\n")}\n") }

// Firefox is routine everywhere. Planning, until 7 January, and Nmap are routine in Engineering.
fn write_tools_fleet() {
  write_rows("catalog", [
    "product,name,version",
    "Chrome,Google Chrome,",
    "Firefox,Mozilla Firefox,",
    "Project,Microsoft Project,",
    "Visio,Microsoft Visio,",
  ])
  write_rows("suites", ["suite,component", "Planning,Project", "Planning,Visio"])
  write_rows("builds", ["role,product", "Engineering,Chrome", "Sales,Chrome"])
  write_rows("machines", ["machine,role", "E-1,Engineering", "E-2,Engineering", "S-1,Sales"])
  write_rows("inventory", [
    "machine,name,version",
    "E-1,Mozilla Firefox,",
    "E-1,Microsoft Project,",
    "E-1,Microsoft Visio,",
    "E-1,Nmap 7.95,7.95",
    "E-2,Google Chrome,",
    "E-2,Mozilla Firefox,",
    "E-2,Microsoft Visio,",
    "S-1,Google Chrome,",
    "S-1,Nmap 7.95,7.95",
  ])
  write_rows("exceptions", [
    "machine,allows,product,from,until,reason",
    "E-2,extra,Firefox,,2027-03-31,testing",
    "E-2,extra,Visio,,2026-12-31,diagrams",
  ])
  write_rows("routine", [
    "kind,role,product,name,until",
    "Browsers,,Firefox,,",
    "Browsers,,Chrome,,",
    "Tools,engineering,Planning,,2027-01-07",
    "Tools,Engineering,,Nmap #,",
  ])
}

test "--machine marks routine differences, and joins them into suites" with scenarios {
  expected = """
    E-1 (Engineering) on 2027-01-07

    Approved build
      Chrome

    Individual differences
      missing  Chrome
      extra    Firefox [routine: Browsers]
      extra    Planning (suite of Project, Visio) [routine: Tools]
      extra    "Nmap 7.95" (unrecognized) [routine: Tools]

    Normalized inventory
      Planning (suite of Project, Visio)
      Firefox
      "Nmap 7.95" (unrecognized)

    """
  with_tool(() => {
    write_tools_fleet()
    expect run_command("in --on 2027-01-07 --machine E-1") == CommandResult { stdout: expected }
  })
}

test "the JSON gives a routine difference's kind, and still every unrecognized name"
    with scenarios {
  expected = `{"date":"2027-01-08","builds":{"Engineering":["Chrome"],"Sales":["Chrome"]},`
    + `"groups":[],"machines":[{"name":"E-1","role":"Engineering","suites":["Planning"],`
    + `"group_differences":[],"individual_differences":[`
    + `{"change":"missing","name":"Chrome","recognized":true},`
    + `{"change":"extra","name":"Firefox","recognized":true,"routine":"Browsers"},`
    + `{"change":"extra","name":"Nmap 7.95","recognized":false,"routine":"Tools"},`
    + `{"change":"extra","name":"Project","recognized":true},`
    + `{"change":"extra","name":"Visio","recognized":true}]},`
    + `{"name":"E-2","role":"Engineering","suites":[],"group_differences":[],`
    + `"individual_differences":[`
    + `{"change":"extra","name":"Firefox","recognized":true,"excused_until":"2027-03-31"},`
    + `{"change":"extra","name":"Visio","recognized":true,"exception_ended":"2026-12-31"}]},`
    + `{"name":"S-1","role":"Sales","suites":[],"group_differences":[],`
    + `"individual_differences":[{"change":"extra","name":"Nmap 7.95","recognized":false}]}],`
    + `"unrecognized":[{"name":"Nmap 7.95","versions":["7.95"],"machines":["E-1","S-1"]}],`
    + `"not_compared":[]}`
  with_tool(() => {
    write_tools_fleet()
    expect run_command("in --on 2027-01-08 --json") == CommandResult { stdout: "{expected}\n" }
  })
}

test "--strict doesn't read routine.csv, whatever the other options" with scenarios {
  options = each("", "--json", "--machine E-2", "--min-machines 2")
  with_tool(() => {
    write_tools_fleet()
    strict = run_command("in --on 2027-01-07 --strict {options}")
    expect strict.exit_code == 0 and strict != run_command("in --on 2027-01-07 {options}")

    write_file("in/routine.csv", [u8(0xff)])
    expect run_command("in --on 2027-01-07 --strict {options}") == strict

    write_rows("routine", ["kind,role,product,name,until"])
    expect run_command("in --on 2027-01-07 {options}") == strict
  })
}

test "a mistake in routine.csv is refused with its line" with scenarios {
  (rows, message) = each(
    (
      "Drivers,,,* Driver,\nRuntimes,,,* # (x64),",
      `line 3: the name "* # (x64)" needs a word that isn't *, # or a tag`,
    ),
    ("Drivers,Slaes,,* Driver,2026-12-31", `line 2: the role "Slaes" has no build`),
  )
  with_tool(() => {
    write_rows("routine", ["kind,role,product,name,until", rows])
    expect report_on(["Chrome,Google Chrome,"], ["Google Chrome,"])
      == refusal("routine.csv, {message}")
  })
}

test "an exception in force wins over a routine row, and an expired one is ignored" with scenarios {
  expected = """
    Workstations against their builds on 2027-01-07
      3 machines: 1 as approved, 0 explained by groups, 2 unusual
      8 differences: 0 in groups, 1 excused, 5 routine, 2 unexplained

    Unusual machines
      E-1 (Engineering)
        missing  Chrome
      S-1 (Sales)
        extra    "Nmap 7.95" (unrecognized)

    Excused by exceptions
      E-2 (Engineering)
        extra    Firefox [excused until 2027-03-31: testing]

    Unrecognized products
      "Nmap 7.95" on 2 machines, version 7.95

    Routine software
      Browsers on 1 machine
        Firefox on 1 machine
      Tools on 2 machines
        Visio on 2 machines
        "Nmap 7.95" (unrecognized) on 1 machine
        Project on 1 machine

    """
  with_tool(() => {
    write_tools_fleet()
    expect run_command("in --on 2027-01-07") == CommandResult { stdout: expected }
  })
}

fn write_drivers_fleet() {
  write_rows("catalog", [
    "product,name,version",
    "Chrome,Google Chrome,",
    "Zoom 5,Zoom,5",
    "Zoom 6,Zoom,6",
  ])
  write_rows("builds", ["role,product", "Sales,Chrome", "Sales,Zoom 6"])
  write_rows("machines", [
    "machine,role", "WS-1,Sales", "WS-2,Sales", "WS-3,Sales", "WS-4,Sales", "WS-5,Sales",
    "WS-6,Sales",
  ])
  write_rows("inventory", [
    "machine,name,version",
    "WS-1,Google Chrome,131",
    "WS-1,Zoom,5.9",
    "WS-2,Google Chrome,131",
    "WS-2,Zoom,5.9",
    "WS-3,Google Chrome,131",
    "WS-3,Zoom,5.9",
    "WS-4,Google Chrome,131",
    "WS-4,Zoom,6.2",
    "WS-5,Google Chrome,131",
    "WS-5,Zoom,6.2",
    "WS-6,Google Chrome,131",
    "WS-6,Zoom,6.2",
    "WS-1,Security Update for Windows (KB5001),",
    "WS-4,Security Update for Windows (KB5002),",
    "WS-6,Security Update for Windows (KB5002),",
    "WS-4,Dell Audio Driver,2.0",
    "WS-5,Dell Audio Driver,2.1",
    "WS-6,Dell Audio Driver,2.1",
    "WS-5,Dell USB Dock Driver (x64),1.0",
    "WS-6,mimikatz,2.2",
  ])
  write_rows("routine", [
    "kind,role,product,name,until",
    "Updates,,,Security Update for Windows KB*,",
    "Drivers,,,Dell * Driver,",
  ])
}

test "drivers and updates make no group, and no machine unusual" with scenarios {
  expected = """
    Workstations against their builds on 2027-01-07
      6 machines: 2 as approved, 3 explained by groups, 1 unusual
      14 differences: 6 in groups, 0 excused, 7 routine, 1 unexplained

      Group  Machines  Differences  Likely history
          1         3            2  an unfinished upgrade

    Group 1: an unfinished upgrade
      missing  Zoom 6
      extra    Zoom 5
      Roles: Sales (3)
      Machines: WS-1, WS-2, WS-3

    Unusual machines
      WS-6 (Sales)
        extra    "mimikatz" (unrecognized)

    Unrecognized products
      "mimikatz" on 1 machine, version 2.2

    Routine software
      Drivers on 3 machines
        "Dell Audio Driver" (unrecognized) on 3 machines
        "Dell USB Dock Driver (x64)" (unrecognized) on 1 machine
      Updates on 3 machines
        "Security Update for Windows (KB5002)" (unrecognized) on 2 machines
        "Security Update for Windows (KB5001)" (unrecognized) on 1 machine

    """
  with_tool(() => {
    write_drivers_fleet()
    expect run_command("in --on 2027-01-07") == CommandResult { stdout: expected }
  })
}

test "--strict reports drivers and updates like anything else" with scenarios {
  expected = """
    Workstations against their builds on 2027-01-07
      6 machines: 0 as approved, 2 explained by groups, 4 unusual
      14 differences: 6 in groups, 0 excused, 8 unexplained

      Group  Machines  Differences  Likely history
          1         3            2  an unfinished upgrade

    Group 1: an unfinished upgrade
      missing  Zoom 6
      extra    Zoom 5
      Roles: Sales (3)
      Machines: WS-1, WS-2, WS-3

    Unusual machines
      WS-6 (Sales)
        extra    "Dell Audio Driver" (unrecognized)
        extra    "Security Update for Windows (KB5002)" (unrecognized)
        extra    "mimikatz" (unrecognized)
      WS-4 (Sales)
        extra    "Dell Audio Driver" (unrecognized)
        extra    "Security Update for Windows (KB5002)" (unrecognized)
      WS-5 (Sales)
        extra    "Dell Audio Driver" (unrecognized)
        extra    "Dell USB Dock Driver (x64)" (unrecognized)
      WS-1 (Sales, group 1)
        extra    "Security Update for Windows (KB5001)" (unrecognized)

    Unrecognized products
      "Dell Audio Driver" on 3 machines, version 2.0, 2.1
      "Security Update for Windows (KB5002)" on 2 machines
      "Dell USB Dock Driver (x64)" on 1 machine, version 1.0
      "Security Update for Windows (KB5001)" on 1 machine
      "mimikatz" on 1 machine, version 2.2

    """
  with_tool(() => {
    write_drivers_fleet()
    expect run_command("in --on 2027-01-07 --strict") == CommandResult { stdout: expected }
  })
}

fn write_lookalike_fleet() {
  write_rows("catalog", ["product,name,version", "Chrome,Google Chrome,", "Visio,Microsoft Visio,"])
  write_rows("builds", ["role,product", "Sales,Chrome"])
  write_rows("machines", ["machine,role", "WS-1,Sales", "WS-2,Lab"])
  write_rows("inventory", [
    "machine,name",
    "WS-1,Google Chrome",
    "WS-1,Microsoft Visio (x64)",
    "WS-1,Microsoft Visual C++ 2013 (x64)",
    "WS-1,Microsoft Visual C++ 2013 (x86)",
    "WS-1,MICROSOFT(R) ODBC Driver - x64",
    "WS-1,x64 Driver",
    "WS-1,Audio Driver Booster",
    "WS-1,HP Audio Driver",
    "WS-1,KB5001",
    "WS-1,KB5001 Remover",
    "WS-2,HP Audio Driver",
    "WS-2,HP Dock Driver",
  ])
  write_rows("routine", [
    "kind,role,product,name,until",
    "Runtimes,,,Microsoft * (x64),",
    "Drivers,,,* Driver,",
    "Updates,,,KB*,",
  ])
}

test "names that only look routine, or are on no compared machine, stay unrecognized"
    with scenarios {
  expected = """
    Workstations against their builds on 2027-01-07
      1 machine: 0 as approved, 0 explained by groups, 1 unusual
      9 differences: 0 in groups, 0 excused, 4 routine, 5 unexplained
      1 other machine not compared

    Unusual machines
      WS-1 (Sales)
        extra    "Audio Driver Booster" (unrecognized)
        extra    "KB5001 Remover" (unrecognized)
        extra    "Microsoft Visual C++ 2013 (x86)" (unrecognized)
        extra    Visio
        extra    "x64 Driver" (unrecognized)

    Unrecognized products
      "Audio Driver Booster" on 1 machine
      "HP Dock Driver" on 1 machine
      "KB5001 Remover" on 1 machine
      "Microsoft Visual C++ 2013 (x86)" on 1 machine
      "x64 Driver" on 1 machine

    Not compared
      WS-2: its role, Lab, has no build

    Routine software
      Drivers on 1 machine
        "HP Audio Driver" (unrecognized) on 1 machine
        "MICROSOFT(R) ODBC Driver - x64" (unrecognized) on 1 machine
      Runtimes on 1 machine
        "Microsoft Visual C++ 2013 (x64)" (unrecognized) on 1 machine
      Updates on 1 machine
        "KB5001" (unrecognized) on 1 machine

    """
  with_tool(() => {
    write_lookalike_fleet()
    expect run_command("in --on 2027-01-07") == CommandResult { stdout: expected }
  })
}

// Sales has Chrome and Zoom 6, and so has each machine unless it has Zoom 5. An entry gives the
// other names on so many machines.
fn write_sales_fleet(entries: [(Int, Str)]) {
  batches = entries.map(((count, names)) => {
    others = names.split_text(", ").filter(name => not name.is_empty()).map(name => copy name)
    approved: List<Text> = if others.has("Zoom 5") { ["Chrome"] } else { ["Chrome", "Zoom 6"] }
    Batch { count, installed: approved + others }
  })

  write_fleet(
    ["Chrome", "Visio", "Zoom 5", "Zoom 6"],
    ["Sales,Chrome", "Sales,Zoom 6"],
    batches,
    n => "WS-{n.zero_pad(2)}",
  )
}

// WS-03 is behind, with two others, and has the same unrecognized names as WS-04 and WS-05.
fn write_overlapping_fleet() {
  write_sales_fleet([
    (2, "Zoom 5"),
    (1, "Zoom 5, AnyDesk, Hola VPN, Steam"),
    (2, "AnyDesk, Hola VPN, Steam"),
    (3, ""),
  ])
}

test "three machines with the same unrecognized names are unusual" with scenarios {
  expected = """
    Workstations against their builds on 2027-01-07
      6 machines: 2 as approved, 0 explained by groups, 4 unusual
      8 differences: 0 in groups, 0 excused, 8 unexplained

    Unusual machines
      WS-04 (Sales)
        extra    "KMSpico" (unrecognized)
        extra    "Steam" (unrecognized)
        extra    "mimikatz" (unrecognized)
      WS-02 (Sales)
        extra    "KMSpico" (unrecognized)
        extra    "mimikatz" (unrecognized)
      WS-03 (Sales)
        extra    "KMSpico" (unrecognized)
        extra    "mimikatz" (unrecognized)
      WS-01 (Sales)
        extra    "Steam" (unrecognized)

    Unrecognized products
      "KMSpico" on 3 machines
      "mimikatz" on 3 machines
      "Steam" on 2 machines

    """
  with_tool(() => {
    write_sales_fleet([
      (1, "Steam"),
      (2, "KMSpico, mimikatz"),
      (1, "KMSpico, mimikatz, Steam"),
      (2, ""),
    ])
    expect run_command("in --on 2027-01-07") == CommandResult { stdout: expected }
  })
}

test "unrecognized names are a group on ten machines, but not on nine" with scenarios {
  nine = List.filled_by(9, at => {
    "  WS-0{at + 1} (Sales)\n"
      + "    extra    \"AnyDesk\" (unrecognized)\n"
      + "    extra    \"Hola VPN\" (unrecognized)"
  })

  expected = """
    Workstations against their builds on 2027-01-07
      22 machines: 3 as approved, 10 explained by groups, 9 unusual
      28 differences: 10 in groups, 0 excused, 18 unexplained

      Group  Machines  Differences  Likely history
          1        10            1  software added outside the build

    Group 1: software added outside the build
      extra    "Steam" (unrecognized)
      Roles: Sales (10)
      Machines: WS-11, WS-12, WS-13, WS-14, WS-15, WS-16, WS-17, WS-18, WS-19, WS-20

    Unusual machines
    {nine.join("\n")}

    Unrecognized products
      "Steam" on 10 machines
      "AnyDesk" on 9 machines
      "Hola VPN" on 9 machines

    """
  with_tool(() => {
    write_sales_fleet([(9, "AnyDesk, Hola VPN"), (1, ""), (10, "Steam"), (2, "")])
    expect run_command("in --on 2027-01-07") == CommandResult { stdout: expected }
  })
}

test "one cataloged product keeps a small group" with scenarios {
  expected = """
    Workstations against their builds on 2027-01-07
      9 machines: 3 as approved, 3 explained by groups, 3 unusual
      9 differences: 6 in groups, 0 excused, 3 unexplained

      Group  Machines  Differences  Likely history
          1         3            2  software added outside the build

    Group 1: software added outside the build
      extra    "Stencil Pack" (unrecognized)
      extra    Visio
      Roles: Sales (3)
      Machines: WS-01, WS-02, WS-03

    Unusual machines
      WS-04 (Sales)
        extra    "Nmap" (unrecognized)
      WS-05 (Sales)
        extra    "Nmap" (unrecognized)
      WS-06 (Sales)
        extra    "Nmap" (unrecognized)

    Unrecognized products
      "Nmap" on 3 machines
      "Stencil Pack" on 3 machines

    """
  with_tool(() => {
    write_sales_fleet([(3, "Visio, Stencil Pack"), (3, "Nmap"), (3, "")])
    expect run_command("in --on 2027-01-07") == CommandResult { stdout: expected }
  })
}

test "a dropped group leaves no gap, and its machines stay in their other groups" with scenarios {
  expected = """
    Workstations against their builds on 2027-01-07
      8 machines: 3 as approved, 2 explained by groups, 3 unusual
      15 differences: 6 in groups, 0 excused, 9 unexplained

      Group  Machines  Differences  Likely history
          1         3            2  an unfinished upgrade

    Group 1: an unfinished upgrade
      missing  Zoom 6
      extra    Zoom 5
      Roles: Sales (3)
      Machines: WS-01, WS-02, WS-03

    Unusual machines
      WS-03 (Sales, group 1)
        extra    "AnyDesk" (unrecognized)
        extra    "Hola VPN" (unrecognized)
        extra    "Steam" (unrecognized)
      WS-04 (Sales)
        extra    "AnyDesk" (unrecognized)
        extra    "Hola VPN" (unrecognized)
        extra    "Steam" (unrecognized)
      WS-05 (Sales)
        extra    "AnyDesk" (unrecognized)
        extra    "Hola VPN" (unrecognized)
        extra    "Steam" (unrecognized)

    Unrecognized products
      "AnyDesk" on 3 machines
      "Hola VPN" on 3 machines
      "Steam" on 3 machines

    """
  with_tool(() => {
    write_overlapping_fleet()
    expect run_command("in --on 2027-01-07") == CommandResult { stdout: expected }
  })
}

test "--machine shows nothing of a dropped group" with scenarios {
  expected = """
    WS-03 (Sales, group 1) on 2027-01-07

    Approved build
      Chrome
      Zoom 6

    Differences in group 1
      missing  Zoom 6
      extra    Zoom 5

    Individual differences
      extra    "AnyDesk" (unrecognized)
      extra    "Hola VPN" (unrecognized)
      extra    "Steam" (unrecognized)

    Normalized inventory
      "AnyDesk" (unrecognized)
      Chrome
      "Hola VPN" (unrecognized)
      "Steam" (unrecognized)
      Zoom 5

    """
  with_tool(() => {
    write_overlapping_fleet()
    expect run_command("in --on 2027-01-07 --machine WS-03") == CommandResult { stdout: expected }
  })
}

test "the JSON shows nothing of a dropped group" with scenarios {
  behind = `"group_differences":[{"change":"extra","name":"Zoom 5","recognized":true,"group":1},`
    + `{"change":"missing","name":"Zoom 6","recognized":true,"group":1}]`
  unusual = `"individual_differences":[{"change":"extra","name":"AnyDesk","recognized":false},`
    + `{"change":"extra","name":"Hola VPN","recognized":false},`
    + `{"change":"extra","name":"Steam","recognized":false}]`
  machines = List.filled_by(8, at => {
    grouped = if at < 3 { behind } else { `"group_differences":[]` }
    individual = if 2 <= at < 5 { unusual } else { `"individual_differences":[]` }
    "\{\"name\":\"WS-0{at + 1}\",\"role\":\"Sales\",\"suites\":[],{grouped},{individual}}"
  })

  expected = `{"date":"2027-01-07","builds":{"Sales":["Chrome","Zoom 6"]},`
    + `"groups":[{"number":1,"history":"an unfinished upgrade","differences":[`
    + `{"change":"extra","name":"Zoom 5","recognized":true},`
    + `{"change":"missing","name":"Zoom 6","recognized":true}],`
    + `"machines":["WS-01","WS-02","WS-03"]}],"machines":[`
    + machines.join(",")
    + `],"unrecognized":[{"name":"AnyDesk","versions":[],"machines":["WS-03","WS-04","WS-05"]},`
    + `{"name":"Hola VPN","versions":[],"machines":["WS-03","WS-04","WS-05"]},`
    + `{"name":"Steam","versions":[],"machines":["WS-03","WS-04","WS-05"]}],`
    + `"not_compared":[]}`
    + "\n"
  with_tool(() => {
    write_overlapping_fleet()
    expect run_command("in --on 2027-01-07 --json") == CommandResult { stdout: expected }
  })
}

test "the machines under \"Also\" count toward the ten" with scenarios {
  expected = """
    Workstations against their builds on 2027-01-07
      12 machines: 2 as approved, 10 explained by groups, 0 unusual
      39 differences: 39 in groups, 0 excused, 0 unexplained

      Group  Machines  Differences  Likely history
          1        10            4  software added outside the build

    Group 1: software added outside the build
      extra    "Label Designer" (unrecognized)
      extra    "Label Fonts" (unrecognized)
      extra    "Label Printer" (unrecognized)
      extra    "Label Updater" (unrecognized)
      Roles: Sales (10)
      Machines: WS-01, WS-02, WS-03, WS-04, WS-05, WS-06, WS-07, WS-08, WS-09
      Also: WS-10
        but not:  extra    "Label Updater" (unrecognized)

    Unrecognized products
      "Label Designer" on 10 machines
      "Label Fonts" on 10 machines
      "Label Printer" on 10 machines
      "Label Updater" on 9 machines

    """
  with_tool(() => {
    most = "Label Designer, Label Fonts, Label Printer"
    write_sales_fleet([(9, "{most}, Label Updater"), (1, most), (2, "")])
    expect run_command("in --on 2027-01-07") == CommandResult { stdout: expected }
  })
}

test "a lower --min-machines doesn't bring a dropped group back" with scenarios {
  expected = """
    Workstations against their builds on 2027-01-07
      5 machines: 1 as approved, 2 explained by groups, 2 unusual
      7 differences: 2 in groups, 0 excused, 3 routine, 2 unexplained

      Group  Machines  Differences  Likely history
          1         2            1  software added outside the build

    Group 1: software added outside the build
      extra    Visio
      Roles: Sales (2)
      Machines: WS-01, WS-05

    Unusual machines
      WS-03 (Sales)
        extra    "Nmap" (unrecognized)
      WS-04 (Sales)
        extra    "Nmap" (unrecognized)

    Unrecognized products
      "Nmap" on 2 machines

    Routine software
      Drivers on 3 machines
        "Dell Audio Driver" (unrecognized) on 3 machines

    """
  with_tool(() => {
    write_sales_fleet([
      (1, "Dell Audio Driver, Visio"),
      (1, "Dell Audio Driver"),
      (1, "Dell Audio Driver, Nmap"),
      (1, "Nmap"),
      (1, "Visio"),
    ])
    write_rows("routine", ["kind,role,product,name,until", "Drivers,,,Dell * Driver,"])
    expect run_command("in --on 2027-01-07 --min-machines 2") == CommandResult { stdout: expected }
  })
}

test "a name that dropped groups leave on 25 machines is a group of its own" with scenarios {
  expected = """
    Workstations against their builds on 2027-01-07
      85 machines: 60 as approved, 0 explained by groups, 25 unusual
      50 differences: 25 in groups, 0 excused, 25 unexplained

      Group  Machines  Differences  Likely history
          1        25            1  software added outside the build

    Group 1: software added outside the build
      extra    "mimikatz" (unrecognized)
      Roles: Sales (25)
      Machines: WS-01, WS-02, WS-03, WS-04, WS-05, WS-06, WS-07, WS-08, WS-09, WS-10, WS-11, WS-12, WS-13,
          WS-14, WS-15, WS-16, WS-17, WS-18, WS-19, WS-20, WS-21, WS-22, WS-23, WS-24, WS-25

    Unusual machines
      WS-01 (Sales, group 1)
        extra    "Steam" (unrecognized)

    """
  with_tool(() => {
    write_sales_fleet([
      (8, "mimikatz, Steam"),
      (9, "mimikatz, KMSpico"),
      (8, "mimikatz, Nmap"),
      (60, ""),
    ])
    expect run_command("in --on 2027-01-07").stdout.starts_with(expected)
  })
}

test "a name that's routine for one role isn't hidden on a machine that isn't compared"
    with scenarios {
  expected = """
    Workstations against their builds on 2027-01-07
      1 machine: 1 as approved, 0 explained by groups, 0 unusual
      4 differences: 0 in groups, 0 excused, 4 routine, 0 unexplained
      2 other machines not compared

    Unrecognized products
      "Nmap" on 2 machines
      "mimikatz" on 2 machines
      "Dell Video Driver" on 1 machine

    Not compared
      WS-2: it has no role
      WS-3: its role, Intern, has no build

    Routine software
      Drivers on 1 machine
        "Dell Audio Driver" (unrecognized) on 1 machine
      Tools on 1 machine
        "Nmap" (unrecognized) on 1 machine
        "Wireshark" (unrecognized) on 1 machine
        "mimikatz" (unrecognized) on 1 machine

    """
  with_tool(() => {
    write_rows("catalog", ["product,name,version", "Chrome,Chrome,"])
    write_rows("builds", ["role,product", "Security,Chrome"])
    write_rows("machines", ["machine,role", "WS-1,Security", "WS-3,Intern"])
    write_rows("inventory", [
      "machine,name",
      "WS-1,Chrome",
      "WS-1,mimikatz",
      "WS-1,Nmap",
      "WS-1,Wireshark",
      "WS-1,Dell Audio Driver",
      "WS-2,Chrome",
      "WS-2,mimikatz",
      "WS-2,Dell Audio Driver",
      "WS-3,Nmap",
      "WS-3,Dell Video Driver",
    ])
    write_rows("routine", [
      "kind,role,product,name,until",
      "Tools,Security,,mimikatz,",
      "Tools,Security,,Nmap,",
      "Tools,,,Nmap,2027-01-06",
      "Tools,Security,,Wireshark,",
      "Drivers,,,Dell * Driver,2027-01-07",
    ])
    expect run_command("in --on 2027-01-07") == CommandResult { stdout: expected }
  })
}
