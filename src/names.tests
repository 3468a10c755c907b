import random

test "case, spacing and trademark signs don't matter" {
  name = each("Acme Writer", "  ACME\u{a0} writer\t", "Acme(R) Writer™", "Acme® - Writer (TM)")
  expect words(name) == ["acme", "writer"]
}

const signs: List<Text> = ["®", "™", "(R)", "(r)", "(TM)", "(tM)"]

// Names are drawn from these pieces. They can join into signs, tags, numbers and accented letters.
const word_starts: List<Text> = ["e", "R", "TM", "T", "M", "É", "版", "x64", "64", "٣", "#", "*"]

const other_pieces: List<Text> = signs + [
  "(",
  "(R",
  "(TM",
  ")",
  ",",
  " ",
  "\u{a0}",
  "-",
  "-bit",
  "–",
  "/",
  ":",
  ".",
  "+",
  "_",
  "\u{301}",
]

fn draw_text(edit rng: random.Rng) -> Text {
  pieces = word_starts + other_pieces
  List.filled_by(rng.below(5), _ => pieces[rng.below(pieces.size)]).join("")
}

test "a trademark sign is a space before a letter, a digit, # or *, and nothing anywhere else" (
  seed: u64,
) {
  var rng = random.new(seed)
  for sign in signs {
    (before, after) = (draw_text(edit rng), draw_text(edit rng))
    expect words("{before}{sign}") == words(before)
    for next in word_starts + other_pieces {
      gap = if word_starts.has(next) { " " } else { "" }
      expect words("{before}{sign}{next}{after}") == words("{before}{gap}{next}{after}")
    }
  }
}

test "punctuation that tells products apart is kept" {
  expect words("Notepad++") == ["notepad++"]
  expect words("Visual C# .NET") == ["visual", "c#", ".net"]
}

test "tags are set apart, and words that only look like them are kept" {
  expect Name("Firefox (x64 en-US)") == Name { words: ["firefox"], tags: Set.of(["x64", "en-us"]) }
  expect Name("Wi-Fi x64dbg") == Name { words: ["wi-fi", "x64dbg"], tags: Set() }
}

test "a number is digits, with single dots between them" {
  expect is_number(each("8", "3.12.1", "007"))
  expect not is_number(each("", ".", "3.", "3..1", "v3", "3b", "-1"))
}

test "a series ends at a dot or a space" {
  expect is_in_series(each("3.1", "3.1.4", "3.1 (build 9)"), each("3.1", "3", ""))
  expect not is_in_series(each("3.12", "3", "13.1", ""), "3.1")
}
