import ./helpers { differences, products }

const office = Suite { name: "Office", components: products("Word, Excel") }

test "a whole suite takes one line, and a part of one names it" {
  expect difference_lines(differences("+Zoom, -Word, -Excel"), [office])
    == ["missing  Office (suite of Excel, Word)", "extra    Zoom"]
  expect difference_lines(differences("+Word, -Excel"), [office])
    == ["missing  Excel (part of Office)", "extra    Word (part of Office)"]
}

test "an unrecognized name is shown as it was written" (name: Text) {
  expect software_lines(Set.of([software.unrecognized(name)]), [office])
    == ["\"{name}\" (unrecognized)"]
}

test "invisible and control characters are spelled out" {
  expect visible("Zo\u{200b}om\n\u{1b}[2J Café®") == "Zo<U+200B>om<U+000A><U+001B>[2J Café®"
}

test "a long list of names is wrapped between names" {
  (a, b, c) = ("a".repeat(45), "b".repeat(45), "c".repeat(120))
  expect name_lines("  On", [a, b, c, "d"]) == ["  On: {a}, {b},", "    {c},", "    d"]
}
