// The names in routine.csv. They're matched like the catalog's, and may also have `*` in them.
import ./catalog { Word }
import ./names { Name }

// `*` is `any_words`, and `KB*` is a prefix.
pub type Part = word(Word) | prefix(Text) | any_words

pub data Pattern { parts: List<Part>, tags: List<Text> }

// Returns none for a name of nothing but `*`, `#` and tags, which could fit nearly anything.
pub fn Pattern.parse(written: Str) -> Pattern? {
  Name { words, tags } = Name(written)
  if words.all(word => word == "*" or word == "#") { return none }
  Pattern { parts: words.map(word => read_part(word)), tags: tags.keys() }
}

fn read_part(word: Str) -> Part {
  start = word.strip_suffix("*") else return :word(catalog.read_word(word))
  if start.is_empty() { :any_words } else { :prefix(start) }
}

pub fn Pattern.fits(self, name: Name) -> Bool {
  parts_fit(@parts, name.words) and @tags.all(tag => name.tags.has(tag))
}

// Each `*` takes one word at first. On a mismatch the latest takes one more. An earlier one never
// has to, since the latest could take those words as well, so many `*`s don't multiply the work.
fn parts_fit(parts: [Part], words: [Text]) -> Bool {
  var part_at = 0, word_at = 0
  var retry: (Int, Int)? = none  // The latest `*`, and the next word that it would take.
  while word_at < words.size {
    if part_at < parts.size and parts[part_at].fits(words[word_at]) {
      if parts[part_at] is :any_words { retry = (part_at, word_at + 1) }
      part_at += 1
      word_at += 1
    } else {
      (part_at, word_at) = retry else return false
    }
  }

  part_at == parts.size
}

fn Part.fits(self, word: Str) -> Bool {
  match self {
    :word(expected) => expected.fits(word)
    :prefix(start) => word.starts_with(start)
    :any_words => true
  }
}

// What every word that fits this part begins with.
fn Part.start(self) -> List<u8> {
  match self {
    :word(:exact(text)) | :word(:series(text)) | :prefix(text) => copy text.bytes
    :any_words => []
  }
}

// Finds the patterns that fit a name, without trying them all. Each is filed under the start of one
// of its parts, and is only tried on names that have a word which begins that way.
pub type Index {
  pub readonly patterns: List<Pattern>,
  by_start: Map<List<u8>, List<Int>>,
  sizes: Set<Int>,  // Those of the starts.
}

pub fn Index.new(take patterns: List<Pattern>) -> Index {
  var uses_of = Map<List<u8>, Int>()
  for pattern in patterns {
    for part in pattern.parts { uses_of.increment(part.start()) }
  }

  var by_start = Map<List<u8>, List<Int>>(), sizes = Set<Int>()
  for at, pattern in patterns {
    starts = pattern.parts.map(part => part.start())
    rarest =
      starts.min_by(start => (start.is_empty(), uses_of[start])) else panic("a pattern has a word")
    by_start.get_or_insert(rarest, []).push(at)
    sizes.add(rarest.size)
  }

  Index { patterns, by_start, sizes }
}

// The positions of the patterns that fit.
pub fn Index.fitting(self, name: Name) -> List<Int> {
  var likely = Set<Int>()
  for word in name.words {
    for size in @sizes {
      if size <= word.size and @by_start.get(word.bytes[..size]) is some(filed) {
        likely.extend(filed)
      }
    }
  }

  likely.keys().filter(at => @patterns[at].fits(name))
}
