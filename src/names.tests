test "case, spacing and trademark signs don't matter" {
  name = each("Acme Writer", "  ACME\u{a0} writer\t", "Acme(R) Writer™", "Acme® - Writer (TM)")
  expect words(name) == ["acme", "writer"]
}

test "punctuation that tells products apart is kept" {
  expect words("Notepad++") == ["notepad++"]
  expect words("Visual C# .NET") == ["visual", "c#", ".net"]
}

test "tags are set apart, and words that only look like them are kept" {
  expect Name("Firefox (x64 en-US)") == Name { words: ["firefox"], tags: Set.of(["x64", "en-us"]) }
  expect Name("Wi-Fi x64dbg") == Name { words: ["wi-fi", "x64dbg"], tags: Set() }
}

test "a number is digits, with single dots between them" {
  expect is_number(each("8", "3.12.1", "007"))
  expect not is_number(each("", ".", "3.", "3..1", "v3", "3b", "-1"))
}

test "a series ends at a dot or a space" {
  expect is_in_series(each("3.1", "3.1.4", "3.1 (build 9)"), each("3.1", "3", ""))
  expect not is_in_series(each("3.12", "3", "13.1", ""), "3.1")
}
