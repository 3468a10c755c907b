// How the files are read, and how the command ends when it can't read them or print.
import server/scenarios { CommandResult, run_command, start_command, write_file }
import ./folder { Batch, Folder, refusal, with_folder }

with scenarios

const valid = Folder {
  catalog: ["Word,MS Word,"],
  builds: [("Sales", ["Word"])],
  machines: [Batch(["A"], "Sales", ["MS Word"])],
}

test "a missing folder or a bad option gives a message and no report" {
  with_folder(valid, () => {
    expect run_command("x") == refusal(`"x/catalog.csv": no such file or folder`)
    expect run_command("in --on 2027-02-30").exit_code == 2
    expect run_command("in --min-machines 1").exit_code == 2
  })
}

test "a mistake in a file gives a message and no report" {
  with_folder(Folder { ..valid, exceptions: ["A,extra,Word,,7/1/27,"] }, () => {
    expect run_command("in")
      == refusal(`exceptions.csv, line 2: "7/1/27" isn't a date such as 2027-03-31`)
    write_file("in/exceptions.csv", [u8(0xff), 0xfe])
    expect run_command("in").exit_code == 2
  })
}

test "an optional column can't be there twice" {
  (file, header) = each(
    ("inventory.csv", "machine,name,version,Version"),
    ("exceptions.csv", "machine,allows,product,from,until,reason,reason"),
  )
  with_folder(Folder { ..valid, verbatim: [(file, header)] }, () => {
    expect run_command("in") == refusal("{file}, line 1: two columns have the same name")
  })
}

test "a reader that goes away ends the tool with 141" {
  with_folder(valid, () => {
    process = start_command("in")
    process.close_output()
    expect process.wait_for_exit(1m) == 141
  })
}
