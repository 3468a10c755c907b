// How the files are read, and how the command ends when it can't read them or print.
import server/scenarios { CommandResult, run_command, start_command, write_file }
import ./folder { Batch, Folder, refusal, with_folder }

with scenarios

const valid = Folder {
  catalog: ["Word,MS Word,"],
  builds: [("Sales", ["Word"])],
  machines: [Batch(["A"], "Sales", ["MS Word"])],
}

test "untidy exports are read, and a misnamed optional file is passed over" {
  inventory = "\u{feff}Name;Publisher;MACHINE\r\n"
    + "Word 2021 - de-de;Acme, Inc.;WS-1\r\n"
    + "Word 2021 - sv-se;Acme, Inc.;WS-2\r\n"
    + "Wo\u{200b}rd 2021;;WS-3\r\n"
  folder = Folder {
    catalog: ["Word 2021,Word 2021,"],
    verbatim: [
      ("builds.csv", "role|product\nSales|Word 2021\n"),
      ("machines.csv", "Machine\tRole\nWS-1\tsales\nWS-2\tsales\nWS-3\tsales\nWS-4\tsales\n"),
      ("inventory.csv", inventory),
      ("exception.csv", "machine,allows,product,from,until\nWS-2,missing,Word 2021,,2027-06-30\n"),
    ],
  }

  expected = """
    Workstations against their builds on 2027-01-07
      3 machines: 1 as approved, 0 explained by groups, 2 unusual
      4 differences: 0 in groups, 0 excused, 4 unexplained
      1 other machine not compared

    Unusual machines
      WS-2 (Sales)
        missing  Word 2021
        extra    "Word 2021 - sv-se" (unrecognized)
      WS-3 (Sales)
        missing  Word 2021
        extra    "Wo<U+200B>rd 2021" (unrecognized)

    Unrecognized products
      "Word 2021 - sv-se" on 1 machine
      "Wo<U+200B>rd 2021" on 1 machine

    Not compared
      WS-4: it isn't in the inventory

    """
  with_folder(folder, () => {
    expect run_command("in --on 2027-01-07") == CommandResult { stdout: expected }
  })
}

test "a missing folder or a bad option gives a message and no report" {
  with_folder(valid, () => {
    expect run_command("x") == refusal(`"x/catalog.csv": no such file or folder`)
    expect run_command("in --on 2027-02-30").exit_code == 2
    expect run_command("in --min-machines 1").exit_code == 2
  })
}

test "a mistake in a file gives a message and no report" {
  with_folder(Folder { ..valid, exceptions: ["A,extra,Word,,7/1/27,"] }, () => {
    expect run_command("in")
      == refusal(`exceptions.csv, line 2: "7/1/27" isn't a date such as 2027-03-31`)
    write_file("in/exceptions.csv", [u8(0xff), 0xfe])
    expect run_command("in").exit_code == 2
  })
}

test "a machine with two roles is refused, but not one whose role is spelled twice" {
  folder = Folder {
    catalog: ["Chrome,Chrome,"],
    builds: [("Sales", ["Chrome"]), ("Legal", ["Chrome"])],
    machines: [
      Batch(["WS-1"], "Sales", ["Chrome"]),
      Batch(["ws-1"], "SALES", []),
      Batch(["WS-1"], "Legal", []),
    ],
  }

  with_folder(folder, () => {
    expect run_command("in --on 2027-01-07")
      == refusal(`machines.csv, line 4: "WS-1" already has the role "SALES"`)
  })
}

test "an optional column can't be there twice" {
  (file, header) = each(
    ("inventory.csv", "machine,name,version,Version"),
    ("exceptions.csv", "machine,allows,product,from,until,reason,reason"),
  )
  with_folder(Folder { ..valid, verbatim: [(file, header)] }, () => {
    expect run_command("in") == refusal("{file}, line 1: two columns have the same name")
  })
}

test "a reader that goes away ends the tool with 141" {
  with_folder(valid, () => {
    process = start_command("in")
    process.close_output()
    expect process.wait_for_exit(1m) == 141
  })
}
