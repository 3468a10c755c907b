import ./helpers { csv, date, difference, office_policy, products }

fn fleet_of(roles: Str = "WS-1,Sales", inventory: Str = "WS-1,,", granted: Str = "") -> Fleet {
  Fleet.read(
    office_policy(),
    csv("machines", "machine,role\n{roles}"),
    csv("inventory", "machine,name,version\n{inventory}"),
    csv("exceptions", "machine,allows,product,from,until\n{granted}"),
  )
}

fn complaint(roles: Str = "", granted: Str = "") -> Text {
  _ = fleet_of(roles, granted: granted) catch e { return e.message }
  "none"
}

test "a machine's rows are gathered and normalized" {
  inventory = "ws-1,MS Word,\n WS-1,ms word (x64),16\nWS-1,Zoom,6.1\nWS-1,Zoom,5\nWS-1, Tetris ,"
  [machine] = fleet_of("WS-1,sales\nws-1,SALES", inventory).machines else panic("one machine")
  unrecognized = Set.of([software.unrecognized("Zoom"), software.unrecognized(" Tetris ")])
  expect machine.name == "WS-1" and machine.role == "Sales"
  expect machine.installed == products("Word, Zoom").union(unrecognized)
}

test "a machine that can't be compared is set aside, and its unrecognized names are kept" {
  fleet = fleet_of("B,Sales\nA,Legal\nE,", "A,Tetris,1\nC,Tetris,2", "D,extra,Zoom,,2027-01-01")
  expect fleet.machines.is_empty()
  expect fleet.skipped.map(each => "{each.name} {each.gap}")
    == [`A no_build("Legal")`, "B no_inventory", "C no_role", "D no_role", "E no_role"]
  expect fleet.unrecognized["Tetris"].machines.keys() == ["A", "C"]
  expect fleet.unrecognized["Tetris"].versions.keys() == ["1", "2"]
}

test "a row with no name or version reports a machine with nothing installed" {
  expect fleet_of(inventory: "WS-1,,").machines[0].installed.is_empty()
}

test "each spelling of an unrecognized name is kept, even a blank one that has a version" {
  spellings = ["Tetris", "TETRIS", " Tetris ", "Tetris (x64)", ""]
  fleet = fleet_of(inventory: spellings.map(name => "WS-1,{name},2").join("\n"))
  expect fleet.machines[0].installed == Set.of(spellings.map(name => software.unrecognized(name)))
  expect fleet.unrecognized.keys() == spellings.map(name => copy name)
}

test "an exception for a suite covers each component, on its own machine only" {
  fleet = fleet_of("A,Sales\nB,Sales", "A,,\nB,,", "b,Missing,Office,2027-01-01,2027-02-01")
  expect fleet.machines[0].granted.is_empty()
  expect fleet.machines[1].granted == ["-Word", "-Excel"].map(text => {
    Exception { allows: difference(text), from: date("2027-01-01"), until: date("2027-02-01") }
  })
}

test "a machine has only one role" {
  expect complaint(roles: "A,Sales\na,Legal") == `"A" already has the role "Sales"`
}

test "an exception that's unclear, or has no end, is refused" {
  expect complaint(granted: "A,extra,Zoom,,") == `the column "until" is blank`
  expect complaint(granted: "A,extra,Zoom,2027-01-02,2027-01-01") == "it ends before it begins"
  expect complaint(granted: "A,yes,Zoom,,2027-01-01")
    == `the column "allows" has to say "extra" or "missing"`
  expect complaint(granted: "A,extra,Tetris,,2027-01-01")
    == `"Tetris" is neither a product of the catalog nor a suite`
}
