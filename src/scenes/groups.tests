// Which machines make a group, and which stay unusual.
import server/scenarios { CommandResult, run_command }
import ./folder { Batch, Folder, own_names, series, with_folder }

with scenarios

// A single difference on many machines

// Of these 2,700 machines, 25 lack their antivirus and 25 their VPN, and 26 have each difference in
// Java. That's less than one in a hundred.
const large_fleet = Folder {
  catalog: own_names(["Antivirus", "Java 11", "Java 17", "Java 21", "Java 8", "OS", "VPN"]),
  builds: [
    ("Sales", ["Antivirus", "VPN"]),
    ("Dev", ["Java 17"]),
    ("Lab", ["Java 21"]),
    ("K", ["OS"]),
  ],
  machines: [
    Batch(series("0001", "0024"), "Sales", ["VPN"]),
    Batch(["0025"], "Sales", ["VPN", "mimikatz"]),
    Batch(series("0026", "0050"), "Sales", ["Antivirus"]),
    Batch(series("0051", "0063"), "Dev", ["Java 11"]),
    Batch(series("0064", "0076"), "Lab", ["Java 11"]),
    Batch(series("0077", "0089"), "Dev", ["Java 8"]),
    Batch(series("0090", "0102"), "Lab", ["Java 8"]),
    Batch(series("0103", "2700"), "K", ["OS"]),
  ],
  exceptions: ["0001,missing,Antivirus,,2027-01-06,", "0050,missing,VPN,,2027-01-07,"],
}

test "25 machines that lack their antivirus are a group, and 24 that lack a VPN aren't" {
  without_vpn = List.filled_by(24, at => "  00{26 + at} (Sales)\n    missing  VPN").join("\n")
  expected = """
    Workstations against their builds on 2027-01-07
      2,700 machines: 2,599 as approved, 76 explained by groups, 25 unusual
      155 differences: 129 in groups, 1 excused, 25 unexplained

      Group  Machines  Differences  Likely history
          1        13            2  an unfinished upgrade
          2        13            2  an unfinished upgrade
          3        13            2  an unfinished upgrade
          4        13            2  an unfinished upgrade
          5        25            1  approved software that was removed or never arrived

    Group 1: an unfinished upgrade
      missing  Java 17
      extra    Java 11
      Roles: Dev (13)
      Machines: 0051, 0052, 0053, 0054, 0055, 0056, 0057, 0058, 0059, 0060, 0061, 0062, 0063

    Group 2: an unfinished upgrade
      missing  Java 21
      extra    Java 11
      Roles: Lab (13)
      Machines: 0064, 0065, 0066, 0067, 0068, 0069, 0070, 0071, 0072, 0073, 0074, 0075, 0076

    Group 3: an unfinished upgrade
      missing  Java 17
      extra    Java 8
      Roles: Dev (13)
      Machines: 0077, 0078, 0079, 0080, 0081, 0082, 0083, 0084, 0085, 0086, 0087, 0088, 0089

    Group 4: an unfinished upgrade
      missing  Java 21
      extra    Java 8
      Roles: Lab (13)
      Machines: 0090, 0091, 0092, 0093, 0094, 0095, 0096, 0097, 0098, 0099, 0100, 0101, 0102

    Group 5: approved software that was removed or never arrived
      missing  Antivirus
      Roles: Sales (25)
      Machines: 0001, 0002, 0003, 0004, 0005, 0006, 0007, 0008, 0009, 0010, 0011, 0012, 0013, 0014, 0015,
          0016, 0017, 0018, 0019, 0020, 0021, 0022, 0023, 0024, 0025
      Exception expired on: 0001

    Unusual machines
      0025 (Sales, group 5)
        extra    "mimikatz" (unrecognized)
    {without_vpn}

    Excused by exceptions
      0050 (Sales)
        missing  VPN [excused until 2027-01-07]

    Unrecognized products
      "mimikatz" on 1 machine

    """
  with_folder(large_fleet, () => {
    expect run_command("in --on 2027-01-07") == CommandResult { stdout: expected }
  })
}

test "25 machines aren't a group if --min-machines asks for more" {
  expected = """
    0002 (Sales) on 2027-01-07

    Approved build
      Antivirus
      VPN

    Individual differences
      missing  Antivirus

    Normalized inventory
      VPN

    """
  with_folder(large_fleet, () => {
    expect run_command("in --on 2027-01-07 --min-machines 26 --machine 0002")
      == CommandResult { stdout: expected }
  })
}

// Small groups of unrecognized names

test "three machines with the same unrecognized names are unusual" {
  folder = Folder {
    catalog: own_names(["Chrome", "Visio", "Zoom 5", "Zoom 6"]),
    builds: [("Sales", ["Chrome", "Zoom 6"])],
    machines: [
      Batch(["WS-01"], "Sales", ["Chrome", "Zoom 6", "Steam"]),
      Batch(series("WS-02", "WS-03"), "Sales", ["Chrome", "Zoom 6", "KMSpico", "mimikatz"]),
      Batch(["WS-04"], "Sales", ["Chrome", "Zoom 6", "KMSpico", "mimikatz", "Steam"]),
      Batch(series("WS-05", "WS-06"), "Sales", ["Chrome", "Zoom 6"]),
    ],
  }

  expected = """
    Workstations against their builds on 2027-01-07
      6 machines: 2 as approved, 0 explained by groups, 4 unusual
      8 differences: 0 in groups, 0 excused, 8 unexplained

    Unusual machines
      WS-04 (Sales)
        extra    "KMSpico" (unrecognized)
        extra    "Steam" (unrecognized)
        extra    "mimikatz" (unrecognized)
      WS-02 (Sales)
        extra    "KMSpico" (unrecognized)
        extra    "mimikatz" (unrecognized)
      WS-03 (Sales)
        extra    "KMSpico" (unrecognized)
        extra    "mimikatz" (unrecognized)
      WS-01 (Sales)
        extra    "Steam" (unrecognized)

    Unrecognized products
      "KMSpico" on 3 machines
      "mimikatz" on 3 machines
      "Steam" on 2 machines

    """
  with_folder(folder, () => {
    expect run_command("in --on 2027-01-07") == CommandResult { stdout: expected }
  })
}

test "unrecognized names are a group on ten machines, but not on nine" {
  folder = Folder {
    catalog: own_names(["Chrome", "Visio", "Zoom 5", "Zoom 6"]),
    builds: [("Sales", ["Chrome", "Zoom 6"])],
    machines: [
      Batch(series("WS-01", "WS-09"), "Sales", ["Chrome", "Zoom 6", "AnyDesk", "Hola VPN"]),
      Batch(["WS-10"], "Sales", ["Chrome", "Zoom 6"]),
      Batch(series("WS-11", "WS-20"), "Sales", ["Chrome", "Zoom 6", "Steam"]),
      Batch(series("WS-21", "WS-22"), "Sales", ["Chrome", "Zoom 6"]),
    ],
  }

  nine = List.filled_by(9, at => {
    "  WS-0{at + 1} (Sales)\n"
      + "    extra    \"AnyDesk\" (unrecognized)\n"
      + "    extra    \"Hola VPN\" (unrecognized)"
  })

  expected = """
    Workstations against their builds on 2027-01-07
      22 machines: 3 as approved, 10 explained by groups, 9 unusual
      28 differences: 10 in groups, 0 excused, 18 unexplained

      Group  Machines  Differences  Likely history
          1        10            1  software added outside the build

    Group 1: software added outside the build
      extra    "Steam" (unrecognized)
      Roles: Sales (10)
      Machines: WS-11, WS-12, WS-13, WS-14, WS-15, WS-16, WS-17, WS-18, WS-19, WS-20

    Unusual machines
    {nine.join("\n")}

    Unrecognized products
      "Steam" on 10 machines
      "AnyDesk" on 9 machines
      "Hola VPN" on 9 machines

    """
  with_folder(folder, () => {
    expect run_command("in --on 2027-01-07") == CommandResult { stdout: expected }
  })
}

test "the machines under \"Also\" count toward the ten" {
  most: List<Text> = ["Chrome", "Zoom 6", "Label Designer", "Label Fonts", "Label Printer"]
  folder = Folder {
    catalog: own_names(["Chrome", "Visio", "Zoom 5", "Zoom 6"]),
    builds: [("Sales", ["Chrome", "Zoom 6"])],
    machines: [
      Batch(series("WS-01", "WS-09"), "Sales", most + ["Label Updater"]),
      Batch(["WS-10"], "Sales", most),
      Batch(series("WS-11", "WS-12"), "Sales", ["Chrome", "Zoom 6"]),
    ],
  }

  expected = """
    Workstations against their builds on 2027-01-07
      12 machines: 2 as approved, 10 explained by groups, 0 unusual
      39 differences: 39 in groups, 0 excused, 0 unexplained

      Group  Machines  Differences  Likely history
          1        10            4  software added outside the build

    Group 1: software added outside the build
      extra    "Label Designer" (unrecognized)
      extra    "Label Fonts" (unrecognized)
      extra    "Label Printer" (unrecognized)
      extra    "Label Updater" (unrecognized)
      Roles: Sales (10)
      Machines: WS-01, WS-02, WS-03, WS-04, WS-05, WS-06, WS-07, WS-08, WS-09
      Also: WS-10
        but not:  extra    "Label Updater" (unrecognized)

    Unrecognized products
      "Label Designer" on 10 machines
      "Label Fonts" on 10 machines
      "Label Printer" on 10 machines
      "Label Updater" on 9 machines

    """
  with_folder(folder, () => {
    expect run_command("in --on 2027-01-07") == CommandResult { stdout: expected }
  })
}

test "one cataloged product keeps a small group" {
  folder = Folder {
    catalog: own_names(["Chrome", "Visio", "Zoom 5", "Zoom 6"]),
    builds: [("Sales", ["Chrome", "Zoom 6"])],
    machines: [
      Batch(series("WS-01", "WS-03"), "Sales", ["Chrome", "Zoom 6", "Visio", "Stencil Pack"]),
      Batch(series("WS-04", "WS-06"), "Sales", ["Chrome", "Zoom 6", "Nmap"]),
      Batch(series("WS-07", "WS-09"), "Sales", ["Chrome", "Zoom 6"]),
    ],
  }

  expected = """
    Workstations against their builds on 2027-01-07
      9 machines: 3 as approved, 3 explained by groups, 3 unusual
      9 differences: 6 in groups, 0 excused, 3 unexplained

      Group  Machines  Differences  Likely history
          1         3            2  software added outside the build

    Group 1: software added outside the build
      extra    "Stencil Pack" (unrecognized)
      extra    Visio
      Roles: Sales (3)
      Machines: WS-01, WS-02, WS-03

    Unusual machines
      WS-04 (Sales)
        extra    "Nmap" (unrecognized)
      WS-05 (Sales)
        extra    "Nmap" (unrecognized)
      WS-06 (Sales)
        extra    "Nmap" (unrecognized)

    Unrecognized products
      "Nmap" on 3 machines
      "Stencil Pack" on 3 machines

    """
  with_folder(folder, () => {
    expect run_command("in --on 2027-01-07") == CommandResult { stdout: expected }
  })
}

test "a lower --min-machines doesn't bring a dropped group back" {
  folder = Folder {
    catalog: own_names(["Chrome", "Visio", "Zoom 5", "Zoom 6"]),
    builds: [("Sales", ["Chrome", "Zoom 6"])],
    machines: [
      Batch(["WS-01"], "Sales", ["Chrome", "Zoom 6", "Dell Audio Driver", "Visio"]),
      Batch(["WS-02"], "Sales", ["Chrome", "Zoom 6", "Dell Audio Driver"]),
      Batch(["WS-03"], "Sales", ["Chrome", "Zoom 6", "Dell Audio Driver", "Nmap"]),
      Batch(["WS-04"], "Sales", ["Chrome", "Zoom 6", "Nmap"]),
      Batch(["WS-05"], "Sales", ["Chrome", "Zoom 6", "Visio"]),
    ],
    routine: ["Drivers,,,Dell * Driver,"],
  }

  expected = """
    Workstations against their builds on 2027-01-07
      5 machines: 1 as approved, 2 explained by groups, 2 unusual
      7 differences: 2 in groups, 0 excused, 3 routine, 2 unexplained

      Group  Machines  Differences  Likely history
          1         2            1  software added outside the build

    Group 1: software added outside the build
      extra    Visio
      Roles: Sales (2)
      Machines: WS-01, WS-05

    Unusual machines
      WS-03 (Sales)
        extra    "Nmap" (unrecognized)
      WS-04 (Sales)
        extra    "Nmap" (unrecognized)

    Unrecognized products
      "Nmap" on 2 machines

    Routine software
      Drivers on 3 machines
        "Dell Audio Driver" (unrecognized) on 3 machines

    """
  with_folder(folder, () => {
    expect run_command("in --on 2027-01-07 --min-machines 2") == CommandResult { stdout: expected }
  })
}

// What a dropped group leaves behind

// WS-03 is behind, with two others, and has the same unrecognized names as WS-04 and WS-05.
const overlapping_fleet = Folder {
  catalog: own_names(["Chrome", "Visio", "Zoom 5", "Zoom 6"]),
  builds: [("Sales", ["Chrome", "Zoom 6"])],
  machines: [
    Batch(series("WS-01", "WS-02"), "Sales", ["Chrome", "Zoom 5"]),
    Batch(["WS-03"], "Sales", ["Chrome", "Zoom 5", "AnyDesk", "Hola VPN", "Steam"]),
    Batch(series("WS-04", "WS-05"), "Sales", ["Chrome", "Zoom 6", "AnyDesk", "Hola VPN", "Steam"]),
    Batch(series("WS-06", "WS-08"), "Sales", ["Chrome", "Zoom 6"]),
  ],
}

test "a dropped group leaves no gap, and its machines stay in their other groups" {
  expected = """
    Workstations against their builds on 2027-01-07
      8 machines: 3 as approved, 2 explained by groups, 3 unusual
      15 differences: 6 in groups, 0 excused, 9 unexplained

      Group  Machines  Differences  Likely history
          1         3            2  an unfinished upgrade

    Group 1: an unfinished upgrade
      missing  Zoom 6
      extra    Zoom 5
      Roles: Sales (3)
      Machines: WS-01, WS-02, WS-03

    Unusual machines
      WS-03 (Sales, group 1)
        extra    "AnyDesk" (unrecognized)
        extra    "Hola VPN" (unrecognized)
        extra    "Steam" (unrecognized)
      WS-04 (Sales)
        extra    "AnyDesk" (unrecognized)
        extra    "Hola VPN" (unrecognized)
        extra    "Steam" (unrecognized)
      WS-05 (Sales)
        extra    "AnyDesk" (unrecognized)
        extra    "Hola VPN" (unrecognized)
        extra    "Steam" (unrecognized)

    Unrecognized products
      "AnyDesk" on 3 machines
      "Hola VPN" on 3 machines
      "Steam" on 3 machines

    """
  with_folder(overlapping_fleet, () => {
    expect run_command("in --on 2027-01-07") == CommandResult { stdout: expected }
  })
}

test "--machine shows nothing of a dropped group" {
  expected = """
    WS-03 (Sales, group 1) on 2027-01-07

    Approved build
      Chrome
      Zoom 6

    Differences in group 1
      missing  Zoom 6
      extra    Zoom 5

    Individual differences
      extra    "AnyDesk" (unrecognized)
      extra    "Hola VPN" (unrecognized)
      extra    "Steam" (unrecognized)

    Normalized inventory
      "AnyDesk" (unrecognized)
      Chrome
      "Hola VPN" (unrecognized)
      "Steam" (unrecognized)
      Zoom 5

    """
  with_folder(overlapping_fleet, () => {
    expect run_command("in --on 2027-01-07 --machine WS-03") == CommandResult { stdout: expected }
  })
}

test "the JSON shows nothing of a dropped group" {
  behind = `"group_differences":[{"change":"extra","name":"Zoom 5","recognized":true,"group":1},`
    + `{"change":"missing","name":"Zoom 6","recognized":true,"group":1}]`
  unusual = `"individual_differences":[{"change":"extra","name":"AnyDesk","recognized":false},`
    + `{"change":"extra","name":"Hola VPN","recognized":false},`
    + `{"change":"extra","name":"Steam","recognized":false}]`
  machines = List.filled_by(8, at => {
    grouped = if at < 3 { behind } else { `"group_differences":[]` }
    individual = if 2 <= at < 5 { unusual } else { `"individual_differences":[]` }
    "\{\"name\":\"WS-0{at + 1}\",\"role\":\"Sales\",\"suites\":[],{grouped},{individual}}"
  })

  expected = `{"date":"2027-01-07","builds":{"Sales":["Chrome","Zoom 6"]},`
    + `"groups":[{"number":1,"history":"an unfinished upgrade","differences":[`
    + `{"change":"extra","name":"Zoom 5","recognized":true},`
    + `{"change":"missing","name":"Zoom 6","recognized":true}],`
    + `"machines":["WS-01","WS-02","WS-03"]}],"machines":[`
    + machines.join(",")
    + `],"unrecognized":[{"name":"AnyDesk","versions":[],"machines":["WS-03","WS-04","WS-05"]},`
    + `{"name":"Hola VPN","versions":[],"machines":["WS-03","WS-04","WS-05"]},`
    + `{"name":"Steam","versions":[],"machines":["WS-03","WS-04","WS-05"]}],`
    + `"not_compared":[]}`
    + "\n"
  with_folder(overlapping_fleet, () => {
    expect run_command("in --on 2027-01-07 --json") == CommandResult { stdout: expected }
  })
}

test "a name that dropped groups leave on 25 machines is a group of its own" {
  folder = Folder {
    catalog: own_names(["Chrome", "Visio", "Zoom 5", "Zoom 6"]),
    builds: [("Sales", ["Chrome", "Zoom 6"])],
    machines: [
      Batch(series("WS-01", "WS-08"), "Sales", ["Chrome", "Zoom 6", "mimikatz", "Steam"]),
      Batch(series("WS-09", "WS-17"), "Sales", ["Chrome", "Zoom 6", "mimikatz", "KMSpico"]),
      Batch(series("WS-18", "WS-25"), "Sales", ["Chrome", "Zoom 6", "mimikatz", "Nmap"]),
      Batch(series("WS-26", "WS-85"), "Sales", ["Chrome", "Zoom 6"]),
    ],
  }

  expected = """
    Workstations against their builds on 2027-01-07
      85 machines: 60 as approved, 0 explained by groups, 25 unusual
      50 differences: 25 in groups, 0 excused, 25 unexplained

      Group  Machines  Differences  Likely history
          1        25            1  software added outside the build

    Group 1: software added outside the build
      extra    "mimikatz" (unrecognized)
      Roles: Sales (25)
      Machines: WS-01, WS-02, WS-03, WS-04, WS-05, WS-06, WS-07, WS-08, WS-09, WS-10, WS-11, WS-12, WS-13,
          WS-14, WS-15, WS-16, WS-17, WS-18, WS-19, WS-20, WS-21, WS-22, WS-23, WS-24, WS-25

    Unusual machines
      WS-01 (Sales, group 1)
        extra    "Steam" (unrecognized)

    """
  with_folder(folder, () => {
    expect run_command("in --on 2027-01-07").stdout.starts_with(expected)
  })
}

test "a machine with only a name that's left on 25 machines isn't unusual" {
  folder = Folder {
    catalog: own_names(["Chrome"]),
    builds: [("Sales", ["Chrome"])],
    machines: [
      Batch(series("WS-01", "WS-08"), "Sales", ["Chrome", "mimikatz", "KMSpico"]),
      Batch(series("WS-09", "WS-16"), "Sales", ["Chrome", "mimikatz", "Nmap"]),
      Batch(series("WS-17", "WS-24"), "Sales", ["Chrome", "mimikatz", "Steam"]),
      Batch(["WS-25"], "Sales", ["Chrome", "mimikatz"]),
      Batch(series("WS-26", "WS-85"), "Sales", ["Chrome"]),
    ],
  }

  unusual = List.filled_by(24, at => {
    name = ["KMSpico", "Nmap", "Steam"][at / 8]
    "  WS-{(at + 1).zero_pad(2)} (Sales, group 1)\n    extra    \"{name}\" (unrecognized)"
  })

  expected = """
    Workstations against their builds on 2027-01-07
      85 machines: 60 as approved, 1 explained by groups, 24 unusual
      49 differences: 25 in groups, 0 excused, 24 unexplained

      Group  Machines  Differences  Likely history
          1        25            1  software added outside the build

    Group 1: software added outside the build
      extra    "mimikatz" (unrecognized)
      Roles: Sales (25)
      Machines: WS-01, WS-02, WS-03, WS-04, WS-05, WS-06, WS-07, WS-08, WS-09, WS-10, WS-11, WS-12, WS-13,
          WS-14, WS-15, WS-16, WS-17, WS-18, WS-19, WS-20, WS-21, WS-22, WS-23, WS-24, WS-25

    Unusual machines
    {unusual.join("\n")}

    Unrecognized products
      "mimikatz" on 25 machines
      "KMSpico" on 8 machines
      "Nmap" on 8 machines
      "Steam" on 8 machines

    """
  with_folder(folder, () => {
    expect run_command("in --on 2027-01-07") == CommandResult { stdout: expected }
  })
}
