// The three kinds of output, and the day by which they judge exceptions.
import json
import time
import server/scenarios { CommandResult, run_command }
import ./folder { Batch, Folder, own_names, refusal, with_folder }

with scenarios

// A, B and C are behind with Java, and C has a viewer in place of Word. E sent no inventory.
const java_fleet = Folder {
  catalog: ["Word,MS Word,", "Java 8,Java 8 Update #,", "Java 17,Java 17.#,"],
  builds: [("Sales", ["Word", "Java 17"])],
  machines: [
    Batch(["A"], "Sales", ["MS Word", "Java 8 Update 1"]),
    Batch(["B"], "Sales", ["ms word (x64)", "Java(TM) 8 Update 2"]),
    Batch(["C"], "Sales", ["MS Word Viewer", "Java 8 Update 3"]),
    Batch(["D"], "Sales", ["MS Word", "Java 17.0.9"]),
    Batch(["E"], "Sales", []),
  ],
}

// The report, --machine and --json

test "the report has the groups, and then the unusual machines" {
  expected = """
    Workstations against their builds on 2027-01-07
      4 machines: 1 as approved, 2 explained by groups, 1 unusual
      8 differences: 6 in groups, 0 excused, 2 unexplained
      1 other machine not compared

      Group  Machines  Differences  Likely history
          1         3            2  an unfinished upgrade

    Group 1: an unfinished upgrade
      missing  Java 17
      extra    Java 8
      Roles: Sales (3)
      Machines: A, B, C

    Unusual machines
      C (Sales, group 1)
        missing  Word
        extra    "MS Word Viewer" (unrecognized)

    Unrecognized products
      "MS Word Viewer" on 1 machine

    Not compared
      E: it isn't in the inventory

    """
  with_folder(java_fleet, () => {
    expect run_command("in --on 2027-01-07") == CommandResult { stdout: expected }
  })
}

test "--machine shows how one machine adds up" {
  folder = Folder { ..java_fleet, exceptions: ["C,missing,Word,,2027-06-30,"] }
  expected = """
    C (Sales, group 1) on 2027-01-07

    Approved build
      Java 17
      Word

    Differences in group 1
      missing  Java 17
      extra    Java 8

    Individual differences
      extra    "MS Word Viewer" (unrecognized)
      missing  Word [excused until 2027-06-30]

    Normalized inventory
      Java 8
      "MS Word Viewer" (unrecognized)

    """
  with_folder(folder, () => {
    expect run_command("in --on 2027-01-07 --machine c") == CommandResult { stdout: expected }
    expect run_command("in --machine E").stdout == "E wasn't compared: it isn't in the inventory\n"
    expect run_command("in --machine F") == refusal(`there's no machine called "F"`)
  })
}

test "--machine shows a suite that lies within a larger one as the larger" {
  folder = Folder {
    catalog: own_names(["Word", "Excel", "Access"]),
    suites: [("Standard", ["Word", "Excel"]), ("Professional", ["Word", "Excel", "Access"])],
    builds: [("Sales", ["Standard"])],
    machines: [Batch(["WS-1"], "Sales", ["Word", "Excel", "Access", "Word (x64)"])],
  }

  expected = """
    WS-1 (Sales) on 2027-01-07

    Approved build
      Standard (suite of Excel, Word)

    Individual differences
      extra    Access (part of Professional)

    Normalized inventory
      Professional (suite of Access, Excel, Word)

    """
  with_folder(folder, () => {
    expect run_command("in --on 2027-01-07 --machine ws-1") == CommandResult { stdout: expected }
  })
}

test "a machine that isn't compared shows its unrecognized names, and no cataloged product" {
  folder = Folder {
    catalog: own_names(["Chrome", "Visio"]),
    builds: [("Sales", ["Chrome"])],
    machines: [
      Batch(["WS-1"], "Sales", ["Chrome", "Dell Audio Driver", "Nmap"]),
      Batch(["WS-2"], "Intern", ["Visio", "Steam", "Dell Audio Driver"]),
    ],
    routine: ["Drivers,,,Dell * Driver,"],
  }

  expected = """
    WS-2 wasn't compared: its role, Intern, has no build

    Unrecognized products
      "Dell Audio Driver"
      "Steam"

    """
  with_folder(folder, () => {
    expect run_command("in --on 2027-01-07 --machine WS-2") == CommandResult { stdout: expected }
  })
}

test "--json gives each machine's differences, and where they're filed" {
  folder = Folder {
    ..java_fleet,
    exceptions: ["C,missing,Word,,2027-06-30,", "C,extra,Java 8,,2026-12-31,"],
  }

  with_folder(folder, () => {
    document = json.parse(run_command("in --on 2027-01-07 --json").stdout)
    expect document.at("builds").json() == `{"Sales":["Java 17","Word"]}`
    expect document.at("groups").item(0).at("machines").json() == `["A","B","C"]`
    expect document.at("not_compared").item(0).at("name").text() == "E"

    machine = document.at("machines").item(2)
    expect machine.at("group_differences").item(1).json()
      == `{"change":"extra","name":"Java 8","recognized":true,"group":1,`
        + `"exception_ended":"2026-12-31"}`
    expect machine.at("individual_differences").json()
      == `[{"change":"extra","name":"MS Word Viewer","recognized":false},`
        + `{"change":"missing","name":"Word","recognized":true,"excused_until":"2027-06-30"}]`
    expect run_command("in --json --machine C").exit_code == 2
  })
}

// Exceptions and dates

test "an exception keeps a machine out of a group until it expires" {
  folder = Folder {
    ..java_fleet,
    exceptions: ["A,extra,Java 8,,2027-01-07,payroll", "A,missing,Java 17,,2027-01-07,"],
  }

  with_folder(folder, () => {
    last_day = run_command("in --on 2027-01-07 --min-machines 2").stdout
    expect last_day.contains("2 as approved") and last_day.contains("Machines: B, C\n")
    expect last_day.contains("extra    Java 8 [excused until 2027-01-07: payroll]")

    next_day = run_command("in --on 2027-01-08").stdout
    expect next_day.contains("Machines: A, B, C\n  Exception expired on: A\n")
    expect next_day.contains("1 as approved") and next_day.contains(", 0 excused")

    ungrouped = run_command("in --on 2027-01-08 --min-machines 4").stdout
    expect ungrouped.contains("3 unusual") and ungrouped.contains("Unusual machines\n  C (Sales)")
    expect ungrouped.contains("extra    Java 8 [exception ended 2027-01-07: payroll]")
  })
}

test "an exception excuses nothing before it begins, between two terms or for the other change" {
  folder = Folder {
    catalog: own_names(["Chrome", "Project", "Visio"]),
    suites: [("Planning", ["Project", "Visio"])],
    builds: [("Sales", ["Chrome"])],
    machines: [
      Batch(["WS-1"], "Sales", ["Chrome", "Visio"]),
      Batch(["WS-2"], "Sales", ["Chrome", "Project", "Visio"]),
      Batch(["WS-3"], "Sales", ["Chrome", "Project"]),
      Batch(["WS-4"], "Sales", [""]),  // It was inventoried, and has nothing.
    ],
    exceptions: [
      "WS-1,extra,Visio,2027-01-08,2027-06-30,starts tomorrow",
      "WS-2,extra,Planning,2027-01-07,2027-01-07,one day",
      "WS-3,extra,Project,,2027-01-06,trial",
      "WS-3,extra,Project,2027-02-01,2027-06-30,renewal",
      "WS-4,extra,Chrome,,2027-06-30,the other change",
    ],
  }

  expected = """
    Workstations against their builds on 2027-01-07
      4 machines: 1 as approved, 0 explained by groups, 3 unusual
      5 differences: 0 in groups, 2 excused, 3 unexplained

    Unusual machines
      WS-1 (Sales)
        extra    Visio (part of Planning)
      WS-3 (Sales)
        extra    Project (part of Planning) [exception ended 2027-01-06: trial]
      WS-4 (Sales)
        missing  Chrome

    Excused by exceptions
      WS-2 (Sales)
        extra    Planning (suite of Project, Visio) [excused until 2027-01-07: one day]

    """
  with_folder(folder, () => {
    expect run_command("in --on 2027-01-07") == CommandResult { stdout: expected }
  })
}

test "without --on, the date is today's" {
  with_folder(java_fleet, () => {
    expect run_command("in").stdout.contains("on {time.date(Clock.now())}\n")
  })
}

// The simulated clock starts at about 09:00 UTC on 1 March 2027.
test "without --on, an exception expires by the local day" {
  folder = Folder { ..java_fleet, exceptions: ["C,missing,Word,,2027-02-28,"] }
  with_folder(folder, () => {
    expect run_command("TZ=HST10 in").stdout.contains("Word [excused until 2027-02-28]")
    expect run_command("TZ=JST-9 in").stdout.contains("Word [exception ended 2027-02-28]")
    expect run_command("TZ=Nowhere in").exit_code == 2
  })
}
