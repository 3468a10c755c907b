fn matches(pattern: Str, name: Str) -> Bool {
  (Pattern.parse(pattern) else panic("tests give allowed names")).fits(Name(name))
}

test "a name is matched like the catalog's, with # and tags" {
  expect matches("Nmap #", each("NMAP(R) 7.95", "Nmap - 7 (x64)"))
  expect not matches("Nmap #", each("Nmap", "Nmap beta", "Nmap 7.95 Helper"))
  expect matches("Python 3.12.# (x64)", "x64 Python 3.12.1 (en-US)")
  expect not matches("Python 3.12.# (x64)", each("Python 3.1 (x64)", "Python 3.12.1 (64-bit)"))
}

test "the word * stands for one or more words that aren't tags" {
  expect matches("Dell * Driver", each("Dell Audio Driver", "Dell Driver Dock Driver (x64)"))
  expect not matches("Dell * Driver", each("Dell Driver", "Dell x64 Driver", "Dell A Driver Pro"))
  expect not matches("* Driver", each("", " ", "x64", "Driver"))
}

test "a word that ends in * stands for one word that begins that way" {
  expect matches("Update KB*", each("Update (KB5001)", "update kb"))
  expect not matches("Update KB*", each("Update", "Update AKB1", "Update KB1 Remover"))
  expect matches("Tool x*", "Tool x64dbg") and not matches("Tool x*", "Tool x64")
}

test "any other * stands for itself" {
  (pattern, fitting, other) = each(
    ("*Driver", "*driver", "AudioDriver"),
    ("A*B", "a*b", "AxB"),
    ("A*B*", "A*Bc", "AxBc"),
    ("**", "*x", "x"),
    ("#*", "#1", "1"),
  )
  expect matches(pattern, fitting) and not matches(pattern, other)
}

test "a name of nothing but *, # and tags is refused" {
  expect Pattern.parse(each("*", "#", "x64", "* # (x64)", "* - *", "(R)")) is none
  expect Pattern.parse(each("KB*", "3.12.#", "* C#")) is not none
}

test "many *s don't make a long name slow" {
  pattern = "* a ".repeat(30) + "b"
  expect not matches(pattern, "a ".repeat(500)) and matches(pattern, "a ".repeat(500) + "b")
}

// Tries every number of words for each *.
fn fits_slowly(pattern: [Text], words: [Text]) -> Bool {
  if pattern.is_empty() or words.is_empty() { return pattern.is_empty() and words.is_empty() }
  if pattern[0] == "*" {
    return any taken in 1..=words.size { fits_slowly(pattern[1..], words[taken..]) }
  }

  is_alike = match pattern[0] {
    "#" => words[0] == "1"
    "a*" => words[0] == "a" or words[0] == "ab"
    else => words[0] == pattern[0]
  }

  is_alike and fits_slowly(pattern[1..], words[1..])
}

// Every list of these words, up to that length.
fn phrases(words: [Text], longest: Int) -> List<List<Text>> {
  var found: List<List<Text>> = [[]]
  if longest == 0 { return found }
  for shorter in phrases(words, longest - 1) { found += words.map(word => shorter + [word]) }
  found
}

test "matching agrees with a slow model on every short name" {
  all_names = phrases(["a", "ab", "1"], 5)
  for pattern in phrases(["a", "a*", "#", "*"], 5) {
    parts = pattern.map(word => read_part(word))
    for words in all_names {
      expect parts_fit(parts, words) == fits_slowly(pattern, words)
    }
  }
}

test "the index finds just the patterns that fit" {
  written = phrases(["a", "a*", "é*", "1.#", "#", "*", "x64"], 3).map(words => words.join(" "))
  index = Index(written.filter_map(each => Pattern.parse(each)))
  for words in phrases(["a", "ab", "éa", "1.2", "12", "x64"], 3) {
    name = Name(words.join(" "))
    expect index.fitting(name).sorted().map(at => index.patterns[at])
      == index.patterns.filter(pattern => pattern.fits(name))
  }
}
