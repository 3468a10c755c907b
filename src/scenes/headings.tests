// The likely history that heads each group.
import server/scenarios { CommandResult, run_command }
import ./folder { Batch, Folder, own_names, series, with_folder }

with scenarios

test "Word 2016 in place of Word 365 isn't ahead of the build" {
  folder = Folder {
    catalog: own_names(["Word 365", "Word 2016"]),
    builds: [("Sales", ["Word 365"])],
    machines: [Batch(series("WS-1", "WS-3"), "Sales", ["Word 2016"])],
  }

  expected = """
    Workstations against their builds on 2027-01-07
      3 machines: 0 as approved, 3 explained by groups, 0 unusual
      6 differences: 6 in groups, 0 excused, 0 unexplained

      Group  Machines  Differences  Likely history
          1         3            2  another version of approved software

    Group 1: another version of approved software
      missing  Word 365
      extra    Word 2016
      Roles: Sales (3)
      Machines: WS-1, WS-2, WS-3

    """
  with_folder(folder, () => {
    expect run_command("in --on 2027-01-07") == CommandResult { stdout: expected }
  })
}

test "Word 365 in place of Word 2016 isn't behind, in the JSON either" {
  folder = Folder {
    catalog: own_names(["Word 2016", "Word 365"]),
    builds: [("Sales", ["Word 2016"])],
    machines: [Batch(series("WS-1", "WS-3"), "Sales", ["Word 365"])],
  }

  machines = ["WS-1", "WS-2", "WS-3"].map(name => {
    `{"name":"`
      + name
      + `","role":"Sales","suites":[],"group_differences":[`
      + `{"change":"missing","name":"Word 2016","recognized":true,"group":1},`
      + `{"change":"extra","name":"Word 365","recognized":true,"group":1}],`
      + `"individual_differences":[]}`
  })

  expected = `{"date":"2027-01-07","builds":{"Sales":["Word 2016"]},"groups":[{"number":1,`
    + `"history":"another version of approved software","differences":[`
    + `{"change":"missing","name":"Word 2016","recognized":true},`
    + `{"change":"extra","name":"Word 365","recognized":true}],`
    + `"machines":["WS-1","WS-2","WS-3"]}],"machines":[`
    + machines.join(",")
    + `],"unrecognized":[],"not_compared":[]}`
  with_folder(folder, () => {
    expect run_command("in --on 2027-01-07 --json") == CommandResult { stdout: "{expected}\n" }
  })
}

test "an older version outweighs a pair that can't be put in order" {
  folder = Folder {
    catalog: own_names(["Java 17", "Word 365", "Java 8", "Word 2016"]),
    builds: [("Sales", ["Java 17", "Word 365"])],
    machines: [Batch(series("WS-1", "WS-3"), "Sales", ["Java 8", "Word 2016"])],
  }

  expected = """
    Workstations against their builds on 2027-01-07
      3 machines: 0 as approved, 3 explained by groups, 0 unusual
      12 differences: 12 in groups, 0 excused, 0 unexplained

      Group  Machines  Differences  Likely history
          1         3            4  an unfinished upgrade

    Group 1: an unfinished upgrade
      missing  Java 17
      missing  Word 365
      extra    Java 8
      extra    Word 2016
      Roles: Sales (3)
      Machines: WS-1, WS-2, WS-3

    """
  with_folder(folder, () => {
    expect run_command("in --on 2027-01-07") == CommandResult { stdout: expected }
  })
}

test "a pair that can't be put in order outweighs a newer version" {
  folder = Folder {
    catalog: own_names(["Java 17", "Word 2016", "Java 21", "Word 365"]),
    builds: [("Sales", ["Java 17", "Word 2016"])],
    machines: [Batch(series("WS-1", "WS-3"), "Sales", ["Java 21", "Word 365"])],
  }

  expected = """
    Workstations against their builds on 2027-01-07
      3 machines: 0 as approved, 3 explained by groups, 0 unusual
      12 differences: 12 in groups, 0 excused, 0 unexplained

      Group  Machines  Differences  Likely history
          1         3            4  another version of approved software

    Group 1: another version of approved software
      missing  Java 17
      missing  Word 2016
      extra    Java 21
      extra    Word 365
      Roles: Sales (3)
      Machines: WS-1, WS-2, WS-3

    """
  with_folder(folder, () => {
    expect run_command("in --on 2027-01-07") == CommandResult { stdout: expected }
  })
}

test "years run from 1990 through 2099, up to any dot" {
  approved: List<Text> = ["CAD 12", "Draw 12", "IDE 2023.2", "Maps 2099", "Word 2021"]
  others: List<Text> = ["CAD 1989", "Draw 1990.1", "IDE 2099.1", "Maps 2100", "Word 2016"]
  swapping = List.filled_by(5, at => approved[..at] + [others[at]] + approved[at + 1..])
  folder = Folder {
    catalog: own_names(approved + others),
    builds: [("Sales", approved)],
    machines: [
      Batch(series("WS-01", "WS-07"), "Sales", swapping[0]),
      Batch(series("WS-08", "WS-13"), "Sales", swapping[1]),
      Batch(series("WS-14", "WS-18"), "Sales", swapping[2]),
      Batch(series("WS-19", "WS-22"), "Sales", swapping[3]),
      Batch(series("WS-23", "WS-25"), "Sales", swapping[4]),
    ],
  }

  expected = """
    Workstations against their builds on 2027-01-07
      25 machines: 0 as approved, 25 explained by groups, 0 unusual
      50 differences: 50 in groups, 0 excused, 0 unexplained

      Group  Machines  Differences  Likely history
          1         7            2  an upgrade ahead of the build
          2         6            2  another version of approved software
          3         5            2  an upgrade ahead of the build
          4         4            2  another version of approved software
          5         3            2  an unfinished upgrade

    Group 1: an upgrade ahead of the build
      missing  CAD 12
      extra    CAD 1989
      Roles: Sales (7)
      Machines: WS-01, WS-02, WS-03, WS-04, WS-05, WS-06, WS-07

    Group 2: another version of approved software
      missing  Draw 12
      extra    Draw 1990.1
      Roles: Sales (6)
      Machines: WS-08, WS-09, WS-10, WS-11, WS-12, WS-13

    Group 3: an upgrade ahead of the build
      missing  IDE 2023.2
      extra    IDE 2099.1
      Roles: Sales (5)
      Machines: WS-14, WS-15, WS-16, WS-17, WS-18

    Group 4: another version of approved software
      missing  Maps 2099
      extra    Maps 2100
      Roles: Sales (4)
      Machines: WS-19, WS-20, WS-21, WS-22

    Group 5: an unfinished upgrade
      missing  Word 2021
      extra    Word 2016
      Roles: Sales (3)
      Machines: WS-23, WS-24, WS-25

    """
  with_folder(folder, () => {
    expect run_command("in --on 2027-01-07") == CommandResult { stdout: expected }
  })
}
