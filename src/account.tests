import ./helpers { date, difference, products }

fn sample(today: Str) -> Account {
  machine = Machine {
    name: "WS-1",
    role: "Sales",
    build: Frozen.of(products("Word, Excel")),
    installed: products("Word, Visio"),
    granted: [Exception { allows: difference("+Visio"), until: date("2027-03-31") }],
  }

  Account(machine, date(today))
}

test "an excused difference is still an individual one" {
  account = sample("2027-03-31")
  expect account.individual == Set.of([difference("-Excel"), difference("+Visio")])
  expect account.unexplained() == Set.of([difference("-Excel")])
}

test "a difference needs explaining again once its exception has expired" {
  expect sample("2027-04-01").unexplained() == Set.of([difference("-Excel"), difference("+Visio")])
}

test "a difference that moves to a group is no longer individual" {
  var account = sample("2027-04-01")
  account.move_to_group(difference("-Excel"), 1)
  expect account.grouped == Map.of_pairs([(difference("-Excel"), 1)])
  expect account.individual == Set.of([difference("+Visio")])
}

test "an unrecognized name doesn't stand in for the approved product of that name" {
  namesake = software.unrecognized("Zoom")
  machine = Machine {
    name: "WS-1",
    role: "Sales",
    build: Frozen.of(products("Zoom")),
    installed: Set.of([namesake]),
  }

  expect Account(machine, date("2027-01-07")).unexplained()
    == Set.of([difference("-Zoom"), extra(namesake)])
}
