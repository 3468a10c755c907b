// These tests run the real main on a simulated machine.
import json
import server/scenarios { CommandResult, run_command, start_command, write_file }

const files: List<(Text, Text)> = [
  ("catalog", "product,name,version\nWord,MS Word,\nJava 8,Java 8 Update #,\nJava 17,Java 17.#,"),
  ("builds", "role,product\nSales,Word\nSales,Java 17"),
  ("machines", "machine,role\nA,Sales\nB,Sales\nC,Sales\nD,Sales\nE,Sales"),
  (
    "inventory",
    """
      machine,name
      A,MS Word
      A,Java 8 Update 1
      B,ms word (x64)
      B,Java(TM) 8 Update 2
      C,MS Word Viewer
      C,Java 8 Update 3
      D,MS Word
      D,Java 17.0.9
      """,
  ),
]

// Runs the scene on a machine that has the command. Only this file can name main.
pub fn with_command(scene: fn()) { scenarios.run(main, autostart: false, scene) }

fn with_tool(scene: fn()) {
  scenarios.run(main, autostart: false, () => {
    for (name, text) in files { write_file("in/{name}.csv", text) }
    scene()
  })
}

fn grant(rows: Str) {
  write_file("in/exceptions.csv", "machine,allows,product,from,until,reason\n{rows}")
}

fn refusal(message: Str) -> CommandResult {
  CommandResult { exit_code: 2, stderr: "drift: {message}\n" }
}

test "the report has the groups, and then the unusual machines" with scenarios {
  expected = """
    Workstations against their builds on 2027-01-07
      4 machines: 1 as approved, 2 explained by groups, 1 unusual
      8 differences: 6 in groups, 0 excused, 2 unexplained
      1 other machine not compared

      Group  Machines  Differences  Likely history
          1         3            2  an unfinished upgrade

    Group 1: an unfinished upgrade
      missing  Java 17
      extra    Java 8
      Roles: Sales (3)
      Machines: A, B, C

    Unusual machines
      C (Sales, group 1)
        missing  Word
        extra    "MS Word Viewer" (unrecognized)

    Unrecognized products
      "MS Word Viewer" on 1 machine

    Not compared
      E: it isn't in the inventory

    """
  with_tool(() => {
    expect run_command("in --on 2027-01-07") == CommandResult { stdout: expected }
  })
}

test "an exception keeps a machine out of a group until it expires" with scenarios {
  with_tool(() => {
    grant("A,extra,Java 8,,2027-01-07,payroll\nA,missing,Java 17,,2027-01-07,")
    last_day = run_command("in --on 2027-01-07 --min-machines 2").stdout
    expect last_day.contains("2 as approved") and last_day.contains("Machines: B, C\n")
    expect last_day.contains("extra    Java 8 [excused until 2027-01-07: payroll]")

    next_day = run_command("in --on 2027-01-08").stdout
    expect next_day.contains("Machines: A, B, C\n  Exception expired on: A\n")
    expect next_day.contains("1 as approved") and next_day.contains(", 0 excused")

    ungrouped = run_command("in --on 2027-01-08 --min-machines 4").stdout
    expect ungrouped.contains("3 unusual") and ungrouped.contains("Unusual machines\n  C (Sales)")
    expect ungrouped.contains("extra    Java 8 [exception ended 2027-01-07: payroll]")
  })
}

test "--machine shows how one machine adds up" with scenarios {
  expected = """
    C (Sales, group 1) on 2027-01-07

    Approved build
      Java 17
      Word

    Differences in group 1
      missing  Java 17
      extra    Java 8

    Individual differences
      extra    "MS Word Viewer" (unrecognized)
      missing  Word [excused until 2027-06-30]

    Normalized inventory
      Java 8
      "MS Word Viewer" (unrecognized)

    """
  with_tool(() => {
    grant("C,missing,Word,,2027-06-30,")
    expect run_command("in --on 2027-01-07 --machine c") == CommandResult { stdout: expected }
    expect run_command("in --machine E").stdout == "E wasn't compared: it isn't in the inventory\n"
    expect run_command("in --machine F") == refusal(`there's no machine called "F"`)
  })
}

test "--json gives each machine's differences, and where they're filed" with scenarios {
  with_tool(() => {
    grant("C,missing,Word,,2027-06-30,\nC,extra,Java 8,,2026-12-31,")
    document = json.parse(run_command("in --on 2027-01-07 --json").stdout)
    expect document.at("builds").json() == `{"Sales":["Java 17","Word"]}`
    expect document.at("groups").item(0).at("machines").json() == `["A","B","C"]`
    expect document.at("not_compared").item(0).at("name").text() == "E"

    machine = document.at("machines").item(2)
    expect machine.at("group_differences").item(1).json()
      == `{"change":"extra","name":"Java 8","recognized":true,"group":1,`
        + `"exception_ended":"2026-12-31"}`
    expect machine.at("individual_differences").json()
      == `[{"change":"extra","name":"MS Word Viewer","recognized":false},`
        + `{"change":"missing","name":"Word","recognized":true,"excused_until":"2027-06-30"}]`
    expect run_command("in --json --machine C").exit_code == 2
  })
}

test "without --on, the date is today's" with scenarios {
  with_tool(() => {
    expect run_command("in").stdout.contains("on {time.date(Clock.now())}\n")
  })
}

// The simulated clock starts at about 09:00 UTC on 1 March 2027.
test "without --on, an exception expires by the local day" with scenarios {
  with_tool(() => {
    grant("C,missing,Word,,2027-02-28,")
    expect run_command("TZ=HST10 in").stdout.contains("Word [excused until 2027-02-28]")
    expect run_command("TZ=JST-9 in").stdout.contains("Word [exception ended 2027-02-28]")
    expect run_command("TZ=Nowhere in").exit_code == 2
  })
}

test "bad input gives a message and no report" with scenarios {
  with_tool(() => {
    expect run_command("x") == refusal(`"x/catalog.csv": no such file or folder`)
    expect run_command("in --on 2027-02-30").exit_code == 2
    expect run_command("in --min-machines 1").exit_code == 2
    grant("A,extra,Java 8,,7/1/27,")
    expect run_command("in")
      == refusal(`exceptions.csv, line 2: "7/1/27" isn't a date such as 2027-03-31`)
    write_file("in/exceptions.csv", [u8(0xff), 0xfe])
    expect run_command("in").exit_code == 2
  })
}

test "an optional column can't be there twice" with scenarios {
  (file, header) = each(
    ("inventory.csv", "machine,name,version,Version"),
    ("exceptions.csv", "machine,allows,product,from,until,reason,reason"),
  )
  with_tool(() => {
    write_file("in/{file}", header)
    expect run_command("in") == refusal("{file}, line 1: two columns have the same name")
  })
}

test "a reader that goes away ends the tool with 141" with scenarios {
  with_tool(() => {
    process = start_command("in")
    process.close_output()
    expect process.wait_for_exit(1m) == 141
  })
}
