// Which product a name stands for, and how a name is shown if it stands for none.
import json
import server/scenarios { CommandResult, run_command }
import ./folder { Batch, Folder, refusal, with_folder }

with scenarios

// Tags

test "a second tag doesn't pass a 32-bit product off as the approved one" {
  folder = Folder {
    catalog: ["Firefox,Mozilla Firefox,", "Firefox 32-bit,Mozilla Firefox (x86),"],
    builds: [("Sales", ["Firefox"])],
    machines: [
      Batch(["WS-1"], "Sales", ["Mozilla Firefox (x86 en-US)"]),
      Batch(["WS-2"], "Sales", ["Mozilla Firefox (x64 en-US)"]),
    ],
  }

  expected = """
    Workstations against their builds on 2027-01-07
      2 machines: 1 as approved, 0 explained by groups, 1 unusual
      2 differences: 0 in groups, 0 excused, 2 unexplained

    Unusual machines
      WS-1 (Sales)
        missing  Firefox
        extra    Firefox 32-bit

    """
  with_folder(folder, () => {
    expect run_command("in --on 2027-01-07") == CommandResult { stdout: expected }
  })
}

test "further tags don't hide an approved product" {
  folder = Folder {
    catalog: ["Firefox,Mozilla Firefox (x64),"],
    builds: [("Sales", ["Firefox"])],
    machines: [
      Batch(["WS-1"], "Sales", ["Mozilla Firefox (x64 en-US)"]),
      Batch(["WS-2"], "Sales", ["Mozilla Firefox - de-DE (x64)"]),
    ],
  }

  expected = """
    Workstations against their builds on 2027-01-07
      2 machines: 2 as approved, 0 explained by groups, 0 unusual
      0 differences: 0 in groups, 0 excused, 0 unexplained

    """
  with_folder(folder, () => {
    expect run_command("in --on 2027-01-07") == CommandResult { stdout: expected }
  })
}

test "tags aren't synonyms" {
  folder = Folder {
    catalog: ["Notepad++,Notepad++ (x64),"],
    builds: [("Sales", ["Notepad++"])],
    machines: [
      Batch(["WS-1"], "Sales", ["Notepad++ (64-bit x64)"]),
      Batch(["WS-2"], "Sales", ["Notepad++ (64-bit)"]),
    ],
  }

  expected = """
    Workstations against their builds on 2027-01-07
      2 machines: 1 as approved, 0 explained by groups, 1 unusual
      2 differences: 0 in groups, 0 excused, 2 unexplained

    Unusual machines
      WS-2 (Sales)
        missing  Notepad++
        extra    "Notepad++ (64-bit)" (unrecognized)

    Unrecognized products
      "Notepad++ (64-bit)" on 1 machine

    """
  with_folder(folder, () => {
    expect run_command("in --on 2027-01-07") == CommandResult { stdout: expected }
  })
}

test "a name that ties between products is shown as unrecognized" {
  folder = Folder {
    catalog: [
      "Firefox,Mozilla Firefox,",
      "Firefox 32-bit,Mozilla Firefox (x86),",
      "German Firefox,Mozilla Firefox (de-DE),",
    ],
    builds: [("Sales", ["Firefox"])],
    machines: [
      Batch(["WS-1"], "Sales", ["Mozilla Firefox (x86 de-DE)"]),
      Batch(["WS-2"], "Sales", ["Mozilla Firefox (x64 de-DE)"]),
    ],
  }

  expected = """
    Workstations against their builds on 2027-01-07
      2 machines: 0 as approved, 0 explained by groups, 2 unusual
      4 differences: 0 in groups, 0 excused, 4 unexplained

    Unusual machines
      WS-1 (Sales)
        missing  Firefox
        extra    "Mozilla Firefox (x86 de-DE)" (unrecognized)
      WS-2 (Sales)
        missing  Firefox
        extra    German Firefox

    Unrecognized products
      "Mozilla Firefox (x86 de-DE)" on 1 machine

    """
  with_folder(folder, () => {
    expect run_command("in --on 2027-01-07") == CommandResult { stdout: expected }
  })
}

test "the row with more tags wins, wherever they stand in the name" {
  folder = Folder {
    catalog: ["Firefox,Mozilla Firefox # (x64),", "German Firefox,Mozilla Firefox # (x64 de-DE),"],
    builds: [("Sales", ["Firefox"])],
    machines: [
      Batch(["WS-1"], "Sales", ["Mozilla Firefox (de-DE) 128.0 (64-bit x64)"]),
      Batch(["WS-2"], "Sales", ["Mozilla Firefox x64 128.0 (x64 en-US)"]),
    ],
  }

  expected = """
    Workstations against their builds on 2027-01-07
      2 machines: 1 as approved, 0 explained by groups, 1 unusual
      2 differences: 0 in groups, 0 excused, 2 unexplained

    Unusual machines
      WS-1 (Sales)
        missing  Firefox
        extra    German Firefox

    """
  with_folder(folder, () => {
    expect run_command("in --on 2027-01-07") == CommandResult { stdout: expected }
  })
}

test "a row with more tags only wins if its version fits" {
  folder = Folder {
    catalog: ["Firefox,Mozilla Firefox,", "Old Firefox,Mozilla Firefox (x86),115"],
    builds: [("Sales", ["Firefox"])],
    machines: [
      Batch(["WS-1"], "Sales", ["Mozilla Firefox (x86 en-US),115.3"]),
      Batch(["WS-2"], "Sales", ["Mozilla Firefox (x86 en-US),128.0"]),
    ],
  }

  expected = """
    Workstations against their builds on 2027-01-07
      2 machines: 1 as approved, 0 explained by groups, 1 unusual
      2 differences: 0 in groups, 0 excused, 2 unexplained

    Unusual machines
      WS-1 (Sales)
        missing  Firefox
        extra    Old Firefox

    """
  with_folder(folder, () => {
    expect run_command("in --on 2027-01-07") == CommandResult { stdout: expected }
  })
}

test "two products can't have the same tags in another order" {
  folder = Folder {
    catalog: ["Firefox,Mozilla Firefox (x64 en-US),", "Other,Mozilla Firefox (en-US x64),"],
    builds: [("Sales", ["Firefox"])],
    machines: [Batch(["WS-1"], "Sales", ["Mozilla Firefox (x64 en-US)"])],
  }

  clash = `"Mozilla Firefox (en-US x64)" could mean either "Other" or "Firefox"`
  with_folder(folder, () => {
    expect run_command("in --on 2027-01-07") == refusal("catalog.csv, line 3: {clash}")
  })
}

// Trademark signs

test "a trademark sign before punctuation doesn't hide an approved product" {
  folder = Folder {
    catalog: [
      "Graphics,Intel-Grafiktreiber,",
      "Minecraft,Minecraft: Education Edition,",
      "SAS,SAS®/STAT,",
      "Java 8,Java 8,",
      "Notepad,Notepad,",
    ],
    builds: [("Sales", ["Graphics", "Minecraft", "SAS", "Java 8", "Notepad"])],
    machines: [
      Batch(["WS-1"], "Sales", [
        "Intel®-Grafiktreiber",
        "Minecraft™: Education Edition",
        "SAS/STAT",
        "Java(TM)8",
        "Notepad®",
      ]),
      Batch(["WS-2"], "Sales", [
        "INTEL(R)-Grafiktreiber (x64)",
        "Minecraft(TM): Education Edition",
        "SAS(R)/STAT",
        "Java™ 8",
        "Notepad®++",
      ]),
    ],
  }

  expected = """
    Workstations against their builds on 2027-01-07
      2 machines: 1 as approved, 0 explained by groups, 1 unusual
      2 differences: 0 in groups, 0 excused, 2 unexplained

    Unusual machines
      WS-2 (Sales)
        missing  Notepad
        extra    "Notepad®++" (unrecognized)

    Unrecognized products
      "Notepad®++" on 1 machine

    """
  with_folder(folder, () => {
    expect run_command("in --on 2027-01-07") == CommandResult { stdout: expected }
  })
}

test "two products can't differ only by a trademark sign" {
  folder = Folder {
    catalog: ["Chipset,Intel-Chipsatz,", "Other,Intel(R)-Chipsatz,"],
    builds: [("Sales", ["Chipset"])],
    machines: [Batch(["WS-1"], "Sales", ["Intel-Chipsatz"])],
  }

  clash = `"Intel(R)-Chipsatz" could mean either "Other" or "Chipset"`
  with_folder(folder, () => {
    expect run_command("in --on 2027-01-07") == refusal("catalog.csv, line 3: {clash}")
  })
}

test "trademark signs are read the same way for routine names" {
  folder = Folder {
    catalog: ["Chrome,Chrome,"],
    builds: [("Sales", ["Chrome"])],
    machines: [
      Batch(["WS-1"], "Sales", ["Chrome", "Intel®-Chipsatz Software", "Realtek Audio Driver"]),
    ],
    routine: ["Drivers,,,Intel-Chipsatz *,", "Drivers,,,Realtek(R)* Driver,"],
  }

  expected = """
    Workstations against their builds on 2027-01-07
      1 machine: 1 as approved, 0 explained by groups, 0 unusual
      2 differences: 0 in groups, 0 excused, 2 routine, 0 unexplained

    Routine software
      Drivers on 1 machine
        "Intel®-Chipsatz Software" (unrecognized) on 1 machine
        "Realtek Audio Driver" (unrecognized) on 1 machine

    """
  with_folder(folder, () => {
    expect run_command("in --on 2027-01-07") == CommandResult { stdout: expected }
  })
}

// Invisible and control characters

test "a name with a line break can't forge a line, and the JSON has it as it is" {
  name = "Word\n  extra    Zoom\u{200b}"
  folder = Folder {
    catalog: ["Word,Word,"],
    builds: [("Sales", ["Word"])],
    machines: [Batch(["WS-1"], "Sales", ["\"{name}\""])],
  }

  shown = `"Word<U+000A>  extra    Zoom<U+200B>"`
  with_folder(folder, () => {
    printed = run_command("in --on 2027-01-07").stdout
    expect printed.contains("{shown} (unrecognized)") and printed.contains("{shown} on 1 machine")
    expect run_command("in --machine WS-1").stdout.count("{shown} (unrecognized)") == 2

    document = json.parse(run_command("in --json").stdout)
    expect document.at("unrecognized").item(0).at("name").text() == name
  })
}
