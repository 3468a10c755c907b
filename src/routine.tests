import ./helpers { csv, date, difference, office_policy }

fn routine_of(rows: Str) -> Routine {
  defined = office_policy(build: "Lab,Zoom")
  Routine(read_rules(csv("routine", "kind,role,product,name,until\n{rows}"), defined))
}

fn Routine.ask(edit self, asked: Difference, role: Str = "Lab", on: Str = "2027-01-07") -> Text? {
  @kind_of(asked, role, date(on))
}

fn unrecognized(name: Str) -> Difference { software.extra(software.unrecognized(name)) }

test "a product's row covers that product, or a suite's components, and only as extras" {
  var routine = routine_of("Tools,,Office,,")
  expect routine.ask(difference(each("+Word", "+Excel"))) == "Tools"
  expect routine.ask(each(difference("-Word"), difference("+Zoom"), unrecognized("Word"))) is none
}

test "a name's row covers no recognized product" {
  var routine = routine_of("Tools,,,Zoom,")
  expect routine.ask(unrecognized("Zoom")) == "Tools"
  expect routine.ask(difference("+Zoom")) is none
}

test "a row counts for its role, through its last day" {
  var routine = routine_of("Tools, LAB ,Word,,2027-01-07")
  expect routine.ask(difference("+Word"), "Lab", each("1999-12-31", "2027-01-07")) == "Tools"
  expect routine.ask(difference("+Word"), "Lab", each("2027-01-08", "9999-01-01")) is none
  expect routine.ask(difference("+Word"), "Sales") is none
}

test "only a row in force with a blank role fits a name for every role" {
  var routine = routine_of("Drivers,Lab,,* Driver,\nTools,,,HP *,2027-01-07")
  has_been_asked = each(false, true)
  if has_been_asked { expect routine.ask(unrecognized("HP Driver")) == "Drivers" }

  expect routine.fits_every_role("HP Driver", date("2027-01-07"))
  expect not routine.fits_every_role("HP Driver", date("2027-01-08"))
  expect not routine.fits_every_role("Dell Driver", date("2027-01-07"))
}

test "of the kinds in force, the first by character code wins, whatever the rows' tags" {
  rows = ["audio,,,* Driver (x64),", "Zeta,,,HP *,", "Écran,,,HP *,", "A,,,HP *,2026-01-01"]
  var routine = routine_of(each(rows.join("\n"), rows.reversed().join("\n")))
  expect routine.ask(unrecognized("HP Driver (x64)")) == "Zeta"
}

test "a mistake is refused, even in a row that has ended" {
  (row, message) = each(
    (" ,,Word,,2020-01-01", `the column "kind" is blank`),
    ("A,,Word,Word,2020-01-01", "it needs either a product or a name, and not both"),
    ("A,, , ,2020-01-01", "it needs either a product or a name, and not both"),
    ("A,,word,,2020-01-01", `"word" is neither a product of the catalog nor a suite`),
    ("A,Legal,Word,,2020-01-01", `the role "Legal" has no build`),
    ("A,,Word,,2020-02-30", `"2020-02-30" isn't a date such as 2027-03-31`),
    ("A,,,* x64,2020-01-01", `the name "* x64" needs a word that isn't *, # or a tag`),
  )
  expect complaint("A,,Zoom,,\n{row}") == "3: {message}"
}

fn complaint(rows: Str) -> Text {
  _ = routine_of(rows) catch e { return "{e.line}: {e.message}" }
  "none"
}
