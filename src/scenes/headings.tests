// The likely history that heads each group.
import server/scenarios { CommandResult, run_command }
import ./folder { Batch, Folder, own_names, series, with_folder }

with scenarios

// Upgrades

test "Word 2016 in place of Word 365 isn't ahead of the build" {
  folder = Folder {
    catalog: own_names(["Word 365", "Word 2016"]),
    builds: [("Sales", ["Word 365"])],
    machines: [Batch(series("WS-1", "WS-3"), "Sales", ["Word 2016"])],
  }

  expected = """
    Workstations against their builds on 2027-01-07
      3 machines: 0 as approved, 3 explained by groups, 0 unusual
      6 differences: 6 in groups, 0 excused, 0 unexplained

      Group  Machines  Differences  Likely history
          1         3            2  another version of approved software

    Group 1: another version of approved software
      missing  Word 365
      extra    Word 2016
      Roles: Sales (3)
      Machines: WS-1, WS-2, WS-3

    """
  with_folder(folder, () => {
    expect run_command("in --on 2027-01-07") == CommandResult { stdout: expected }
  })
}

test "Word 365 in place of Word 2016 isn't behind, in the JSON either" {
  folder = Folder {
    catalog: own_names(["Word 2016", "Word 365"]),
    builds: [("Sales", ["Word 2016"])],
    machines: [Batch(series("WS-1", "WS-3"), "Sales", ["Word 365"])],
  }

  machines = ["WS-1", "WS-2", "WS-3"].map(name => {
    `{"name":"`
      + name
      + `","role":"Sales","suites":[],"group_differences":[`
      + `{"change":"missing","name":"Word 2016","recognized":true,"group":1},`
      + `{"change":"extra","name":"Word 365","recognized":true,"group":1}],`
      + `"individual_differences":[]}`
  })

  expected = `{"date":"2027-01-07","builds":{"Sales":["Word 2016"]},"groups":[{"number":1,`
    + `"history":"another version of approved software","differences":[`
    + `{"change":"missing","name":"Word 2016","recognized":true},`
    + `{"change":"extra","name":"Word 365","recognized":true}],`
    + `"machines":["WS-1","WS-2","WS-3"]}],"machines":[`
    + machines.join(",")
    + `],"unrecognized":[],"not_compared":[]}`
  with_folder(folder, () => {
    expect run_command("in --on 2027-01-07 --json") == CommandResult { stdout: "{expected}\n" }
  })
}

test "an older version outweighs a pair that can't be put in order" {
  folder = Folder {
    catalog: own_names(["Java 17", "Word 365", "Java 8", "Word 2016"]),
    builds: [("Sales", ["Java 17", "Word 365"])],
    machines: [Batch(series("WS-1", "WS-3"), "Sales", ["Java 8", "Word 2016"])],
  }

  expected = """
    Workstations against their builds on 2027-01-07
      3 machines: 0 as approved, 3 explained by groups, 0 unusual
      12 differences: 12 in groups, 0 excused, 0 unexplained

      Group  Machines  Differences  Likely history
          1         3            4  an unfinished upgrade

    Group 1: an unfinished upgrade
      missing  Java 17
      missing  Word 365
      extra    Java 8
      extra    Word 2016
      Roles: Sales (3)
      Machines: WS-1, WS-2, WS-3

    """
  with_folder(folder, () => {
    expect run_command("in --on 2027-01-07") == CommandResult { stdout: expected }
  })
}

test "a pair that can't be put in order outweighs a newer version" {
  folder = Folder {
    catalog: own_names(["Java 17", "Word 2016", "Java 21", "Word 365"]),
    builds: [("Sales", ["Java 17", "Word 2016"])],
    machines: [Batch(series("WS-1", "WS-3"), "Sales", ["Java 21", "Word 365"])],
  }

  expected = """
    Workstations against their builds on 2027-01-07
      3 machines: 0 as approved, 3 explained by groups, 0 unusual
      12 differences: 12 in groups, 0 excused, 0 unexplained

      Group  Machines  Differences  Likely history
          1         3            4  another version of approved software

    Group 1: another version of approved software
      missing  Java 17
      missing  Word 2016
      extra    Java 21
      extra    Word 365
      Roles: Sales (3)
      Machines: WS-1, WS-2, WS-3

    """
  with_folder(folder, () => {
    expect run_command("in --on 2027-01-07") == CommandResult { stdout: expected }
  })
}

test "years run from 1990 through 2099, up to any dot" {
  approved: List<Text> = ["CAD 12", "Draw 12", "IDE 2023.2", "Maps 2099", "Word 2021"]
  others: List<Text> = ["CAD 1989", "Draw 1990.1", "IDE 2099.1", "Maps 2100", "Word 2016"]
  swapping = List.filled_by(5, at => approved[..at] + [others[at]] + approved[at + 1..])
  folder = Folder {
    catalog: own_names(approved + others),
    builds: [("Sales", approved)],
    machines: [
      Batch(series("WS-01", "WS-07"), "Sales", swapping[0]),
      Batch(series("WS-08", "WS-13"), "Sales", swapping[1]),
      Batch(series("WS-14", "WS-18"), "Sales", swapping[2]),
      Batch(series("WS-19", "WS-22"), "Sales", swapping[3]),
      Batch(series("WS-23", "WS-25"), "Sales", swapping[4]),
    ],
  }

  expected = """
    Workstations against their builds on 2027-01-07
      25 machines: 0 as approved, 25 explained by groups, 0 unusual
      50 differences: 50 in groups, 0 excused, 0 unexplained

      Group  Machines  Differences  Likely history
          1         7            2  an upgrade ahead of the build
          2         6            2  another version of approved software
          3         5            2  an upgrade ahead of the build
          4         4            2  another version of approved software
          5         3            2  an unfinished upgrade

    Group 1: an upgrade ahead of the build
      missing  CAD 12
      extra    CAD 1989
      Roles: Sales (7)
      Machines: WS-01, WS-02, WS-03, WS-04, WS-05, WS-06, WS-07

    Group 2: another version of approved software
      missing  Draw 12
      extra    Draw 1990.1
      Roles: Sales (6)
      Machines: WS-08, WS-09, WS-10, WS-11, WS-12, WS-13

    Group 3: an upgrade ahead of the build
      missing  IDE 2023.2
      extra    IDE 2099.1
      Roles: Sales (5)
      Machines: WS-14, WS-15, WS-16, WS-17, WS-18

    Group 4: another version of approved software
      missing  Maps 2099
      extra    Maps 2100
      Roles: Sales (4)
      Machines: WS-19, WS-20, WS-21, WS-22

    Group 5: an unfinished upgrade
      missing  Word 2021
      extra    Word 2016
      Roles: Sales (3)
      Machines: WS-23, WS-24, WS-25

    """
  with_folder(folder, () => {
    expect run_command("in --on 2027-01-07") == CommandResult { stdout: expected }
  })
}

// Another department's build

test "machines that lost their own departments' builds aren't said to have them" {
  folder = Folder {
    catalog: own_names(["CRM", "Pay", "SAP", "Tax"]),
    builds: [("Sales", ["CRM"]), ("HR", ["Pay"]), ("Finance", ["SAP", "Tax"])],
    machines: [Batch(["A", "B"], "Sales", ["SAP", "Tax"]), Batch(["C", "D"], "HR", ["SAP", "Tax"])],
  }

  with_folder(folder, () => {
    expect run_command("in").stdout.contains("Group 1: the Finance build in place of their own")
  })
}

test "machines with exactly the Finance build aren't said to have Audit's" {
  finance: List<Text> = ["Word", "Excel", "Outlook", "SAP", "Tax", "Ledger"]
  folder = Folder {
    catalog: own_names([
      "Word", "Excel", "Outlook", "CRM", "Payroll", "Cases", "SAP", "Tax", "Ledger", "ACL",
    ]),
    builds: [
      ("Sales", ["Word", "Excel", "Outlook", "CRM"]),
      ("HR", ["Word", "Excel", "Outlook", "Payroll"]),
      ("Legal", ["Word", "Excel", "Outlook", "Cases"]),
      ("Finance", finance),
      ("Audit", ["SAP", "Tax", "Ledger", "ACL"]),
    ],
    machines: [
      Batch(series("WS-1", "WS-3"), "Sales", finance),
      Batch(series("WS-4", "WS-6"), "HR", finance),
      Batch(series("WS-7", "WS-9"), "Legal", finance),
    ],
  }

  expected = """
    Workstations against their builds on 2027-01-07
      9 machines: 0 as approved, 9 explained by groups, 0 unusual
      36 differences: 36 in groups, 0 excused, 0 unexplained

      Group  Machines  Differences  Likely history
          1         9            3  the Finance build in place of their own
          2         3            1  approved software that was removed or never arrived
          3         3            1  approved software that was removed or never arrived
          4         3            1  approved software that was removed or never arrived

    Group 1: the Finance build in place of their own
      extra    Ledger
      extra    SAP
      extra    Tax
      Roles: HR (3), Legal (3), Sales (3)
      Machines: WS-1, WS-2, WS-3, WS-4, WS-5, WS-6, WS-7, WS-8, WS-9

    Group 2: approved software that was removed or never arrived
      missing  CRM
      Roles: Sales (3)
      Machines: WS-1, WS-2, WS-3

    Group 3: approved software that was removed or never arrived
      missing  Cases
      Roles: Legal (3)
      Machines: WS-7, WS-8, WS-9

    Group 4: approved software that was removed or never arrived
      missing  Payroll
      Roles: HR (3)
      Machines: WS-4, WS-5, WS-6

    """
  with_folder(folder, () => {
    expect run_command("in --on 2027-01-07") == CommandResult { stdout: expected }
  })
}

test "of builds that fit as well, the smallest is named, and then the first in any case" {
  folder = Folder {
    catalog: own_names([
      "Word", "Excel", "Outlook", "CRM", "SAP", "Tax", "Ledger", "Bank", "Invoices",
    ]),
    builds: [
      ("Sales", ["Word", "Excel", "Outlook", "CRM"]),
      ("Accounts", ["Word", "Excel", "Outlook", "CRM", "SAP", "Tax", "Ledger", "Bank"]),
      ("Finance", ["Word", "Excel", "Outlook", "SAP", "Tax", "Ledger", "Bank"]),
      ("billing", ["Word", "Excel", "Outlook", "SAP", "Tax", "Ledger", "Invoices"]),
      ("Kiosk", ["SAP", "Tax"]),
    ],
    machines: [
      Batch(series("WS-1", "WS-3"), "Sales", [
        "Word", "Excel", "Outlook", "CRM", "SAP", "Tax", "Ledger",
      ]),
    ],
  }

  expected = """
    Workstations against their builds on 2027-01-07
      3 machines: 0 as approved, 3 explained by groups, 0 unusual
      9 differences: 9 in groups, 0 excused, 0 unexplained

      Group  Machines  Differences  Likely history
          1         3            3  the billing build on top of their own

    Group 1: the billing build on top of their own
      extra    Ledger
      extra    SAP
      extra    Tax
      Roles: Sales (3)
      Machines: WS-1, WS-2, WS-3

    """
  with_folder(folder, () => {
    expect run_command("in --on 2027-01-07") == CommandResult { stdout: expected }
  })
}

test "the order of a role's spellings doesn't choose a group's history" {
  lab: List<(Text, List<Text>)> = [("Lab", ["B"]), ("lab", ["C"])]
  folder = Folder {
    catalog: own_names(["A", "B", "C"]),
    builds: [("Sales", ["A"]), ("audit", ["B", "C"])] + each(lab, lab.reversed()),
    machines: [Batch(["A", "B", "C"], "Sales", ["B", "C"]), Batch(["D", "E"], "Sales", [])],
  }

  with_folder(folder, () => {
    expect run_command("in").stdout.contains("Group 1: the audit build in place of their own")
  })
}

test "routine software counts as installed when a build is named, in the JSON too" {
  folder = Folder {
    catalog: own_names(["Word", "CRM", "SAP", "Tax", "Ledger", "Visio", "Project", "ACL"]),
    builds: [
      ("Sales", ["Word", "CRM"]),
      ("Finance", ["Word", "SAP", "Tax", "Ledger", "Visio", "Project"]),
      ("Audit", ["SAP", "Tax", "Ledger", "ACL"]),
    ],
    machines: [
      Batch(series("WS-1", "WS-3"), "Sales", [
        "Word", "CRM", "SAP", "Tax", "Ledger", "Visio", "Project",
      ]),
    ],
    routine: ["Tools,,Visio,,", "Tools,,Project,,"],
  }

  after_name =
    `","role":"Sales","suites":[],"group_differences":[{"change":"extra","name":"Ledger",`
      + `"recognized":true,"group":1},{"change":"extra","name":"SAP","recognized":true,`
      + `"group":1},{"change":"extra","name":"Tax","recognized":true,"group":1}],`
      + `"individual_differences":[{"change":"extra","name":"Project","recognized":true,`
      + `"routine":"Tools"},{"change":"extra","name":"Visio","recognized":true,`
      + `"routine":"Tools"}]}`
  expected =
    `{"date":"2027-01-07","builds":{"Audit":["ACL","Ledger","SAP","Tax"],"Finance":["Ledger",`
      + `"Project","SAP","Tax","Visio","Word"],"Sales":["CRM","Word"]},"groups":[{"number":1,`
      + `"history":"the Finance build on top of their own","differences":[{"change":"extra",`
      + `"name":"Ledger","recognized":true},{"change":"extra","name":"SAP","recognized":true},`
      + `{"change":"extra","name":"Tax","recognized":true}],"machines":["WS-1","WS-2","WS-3"]}],`
      + `"machines":[`
      + ["WS-1", "WS-2", "WS-3"].map(name => `{"name":"` + name + after_name).join(",")
      + `],"unrecognized":[],"not_compared":[]}`
  with_folder(folder, () => {
    expect run_command("in --on 2027-01-07 --json") == CommandResult { stdout: "{expected}\n" }
  })
}

test "a heading may name a build that has none of the group's extras" {
  folder = Folder {
    catalog: own_names(["Word", "Excel", "CRM", "SAP", "Tax"]),
    builds: [
      ("Sales", ["Word", "CRM", "SAP", "Tax"]),
      ("Audit", ["Word", "SAP", "Excel"]),
      ("Kiosk", ["Word"]),
    ],
    machines: [Batch(series("WS-1", "WS-3"), "Sales", ["Word", "Excel"])],
  }

  expected = """
    Workstations against their builds on 2027-01-07
      3 machines: 0 as approved, 3 explained by groups, 0 unusual
      12 differences: 12 in groups, 0 excused, 0 unexplained

      Group  Machines  Differences  Likely history
          1         3            4  the Kiosk build in place of their own

    Group 1: the Kiosk build in place of their own
      missing  CRM
      missing  SAP
      missing  Tax
      extra    Excel
      Roles: Sales (3)
      Machines: WS-1, WS-2, WS-3

    """
  with_folder(folder, () => {
    expect run_command("in --on 2027-01-07") == CommandResult { stdout: expected }
  })
}

// Expired exceptions

test "a group is put down to expired exceptions if most of its machines had them" {
  folder = Folder {
    catalog: own_names(["Java 8", "Java 17"]),
    builds: [("Sales", ["Java 17"])],
    machines: [Batch(["A", "B", "C"], "Sales", ["Java 8"])],
    exceptions: [
      "A,extra,Java 8,,2026-01-01,",
      "A,missing,Java 17,,2026-01-01,",
      "B,extra,Java 8,,2026-01-01,",
      "B,missing,Java 17,,2026-01-01,",
    ],
  }

  with_folder(folder, () => {
    expect run_command("in").stdout.contains("Group 1: exceptions that have expired")
  })
}

test "expired exceptions on just half of the machines don't hide an unfinished upgrade" {
  folder = Folder {
    catalog: ["Zoom 5,Zoom,5", "Zoom 6,Zoom,6", "Java 8,Java,8", "Java 17,Java,17"],
    builds: [("Sales", ["Zoom 6"]), ("HR", ["Java 17"])],
    machines: [
      Batch(series("WS-1", "WS-4"), "Sales", ["Zoom,5.9"]),
      Batch(series("WS-5", "WS-7"), "HR", ["Java,8.0"]),
    ],
    exceptions: [
      "WS-1,extra,Zoom 5,,2026-12-31,",
      "WS-1,missing,Zoom 6,,2026-12-31,",
      "WS-2,extra,Zoom 5,,2026-12-31,",
      "WS-2,missing,Zoom 6,,2026-12-31,",
      "WS-5,extra,Java 8,,2026-12-31,",
      "WS-5,missing,Java 17,,2026-12-31,",
      "WS-6,extra,Java 8,,2026-12-31,",
      "WS-6,missing,Java 17,,2026-12-31,",
    ],
  }

  expected = """
    Workstations against their builds on 2027-01-07
      7 machines: 0 as approved, 7 explained by groups, 0 unusual
      14 differences: 14 in groups, 0 excused, 0 unexplained

      Group  Machines  Differences  Likely history
          1         4            2  an unfinished upgrade
          2         3            2  exceptions that have expired

    Group 1: an unfinished upgrade
      missing  Zoom 6
      extra    Zoom 5
      Roles: Sales (4)
      Machines: WS-1, WS-2, WS-3, WS-4
      Exception expired on: WS-1, WS-2

    Group 2: exceptions that have expired
      missing  Java 17
      extra    Java 8
      Roles: HR (3)
      Machines: WS-5, WS-6, WS-7
      Exception expired on: WS-5, WS-6

    """
  with_folder(folder, () => {
    expect run_command("in --on 2027-01-07") == CommandResult { stdout: expected }
  })
}

// The other headings

test "a mixed build, an unknown cause and an incomplete suite have headings of their own" {
  folder = Folder {
    catalog: own_names([
      "Word", "Excel", "Access", "Falcon", "McAfee", "CRM", "Quotes", "SAP", "Tax",
    ]),
    suites: [("Office", ["Word", "Excel", "Access"])],
    builds: [
      ("Legal", ["Office"]),
      ("HR", ["Falcon"]),
      ("Sales", ["CRM", "Quotes"]),
      ("Finance", ["SAP", "Tax"]),
    ],
    machines: [
      Batch(series("L-1", "L-5"), "Legal", ["Word", "Excel"]),
      Batch(series("H-1", "H-4"), "HR", ["McAfee"]),
      Batch(series("S-1", "S-3"), "Sales", ["CRM", "SAP", "Tax"]),
    ],
  }

  expected = """
    Workstations against their builds on 2027-01-07
      12 machines: 0 as approved, 12 explained by groups, 0 unusual
      22 differences: 22 in groups, 0 excused, 0 unexplained

      Group  Machines  Differences  Likely history
          1         3            3  the Finance build, and some of their own
          2         4            2  cause unknown
          3         5            1  an incomplete Office

    Group 1: the Finance build, and some of their own
      missing  Quotes
      extra    SAP
      extra    Tax
      Roles: Sales (3)
      Machines: S-1, S-2, S-3

    Group 2: cause unknown
      missing  Falcon
      extra    McAfee
      Roles: HR (4)
      Machines: H-1, H-2, H-3, H-4

    Group 3: an incomplete Office
      missing  Access (part of Office)
      Roles: Legal (5)
      Machines: L-1, L-2, L-3, L-4, L-5

    """
  with_folder(folder, () => {
    expect run_command("in --on 2027-01-07") == CommandResult { stdout: expected }
  })
}
