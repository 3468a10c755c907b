// The names in routine.csv. They're matched like the catalog's, and may also have `*` in them.
import ./catalog { Word }
import ./names { Name }

// `*` is `any_words`, and `KB*` is a prefix.
pub type Part = word(Word) | prefix(Text) | any_words

pub data Pattern { parts: List<Part>, tags: List<Text> }

// Returns none for a name of nothing but `*`, `#` and tags, which could fit nearly anything.
pub fn Pattern.parse(written: Str) -> Pattern? {
  Name { words, tags } = Name(written)
  if words.all(word => word == "*" or word == "#") { return none }
  Pattern { parts: words.map(word => read_part(word)), tags: tags.keys() }
}

fn read_part(word: Str) -> Part {
  start = word.strip_suffix("*") else return :word(catalog.read_word(word))
  if start.is_empty() { :any_words } else { :prefix(start) }
}

pub fn Pattern.fits(self, name: Name) -> Bool {
  parts_fit(@parts, name.words) and @tags.all(tag => name.tags.has(tag))
}

// Each `*` takes one word at first. On a mismatch the latest takes one more. An earlier one never
// has to, since the latest could take those words as well, so many `*`s don't multiply the work.
fn parts_fit(parts: [Part], words: [Text]) -> Bool {
  claim if result {
    every part in parts {
      any word in words { part.fits(word) }
    }
  }

  var part_at = 0, word_at = 0
  var retry: (Int, Int)? = none  // The latest `*`, and the next word that it would take.
  while word_at < words.size {
    invariant 0 <= part_at <= parts.size
      and if retry is some((star_at, _)) { 0 <= star_at <= part_at }
    invariant every done in 0..part_at {
      any word in words { parts[done].fits(word) }
    }

    if part_at < parts.size and parts[part_at].fits(words[word_at]) {
      if parts[part_at] is :any_words { retry = (part_at, word_at + 1) }
      part_at += 1
      word_at += 1
    } else {
      (part_at, word_at) = retry else return false
    }
  }

  part_at == parts.size
}

fn Part.fits(self, word: Str) -> Bool {
  match self {
    :word(expected) => expected.fits(word)
    :prefix(start) => word.starts_with(start)
    :any_words => true
  }
}

// What every word that fits this part begins with.
fn Part.start(self) -> List<u8> {
  match self {
    :word(:exact(text)) | :word(:series(text)) | :prefix(text) => copy text.bytes
    :any_words => []
  }
}

// Finds the patterns that fit a name, without trying them all. Each is filed under the start of one
// of its parts, and is only tried on names that have a word which begins that way.
pub type Index {
  pub readonly patterns: List<Pattern>,
  by_start: Map<List<u8>, List<Int>>,
  sizes: Set<Int>,  // Those of the starts.
}
  claim every at, pattern in @patterns { is_filed(pattern, at, @by_start, @sizes) }

spec fn is_filed(
  pattern: Pattern,
  at: Int,
  by_start: Map<List<u8>, List<Int>>,
  sizes: Set<Int>,
) -> Bool {
  any part in pattern.parts {
    sizes.has(part.start().size) and by_start.get(part.start()) is some(filed) and filed.has(at)
  }
}

pub fn Index.new(take patterns: List<Pattern>) -> Index {
  claim result.patterns == old patterns

  var uses_of = Map<List<u8>, Int>()
  for pattern in patterns {
    for part in pattern.parts { uses_of.increment(part.start()) }
  }

  var by_start = Map<List<u8>, List<Int>>(), sizes = Set<Int>()
  for at, pattern in patterns {
    invariant every done in 0..at { is_filed(patterns[done], done, by_start, sizes) }

    starts = pattern.parts.map(part => part.start())
    rarest =
      starts.min_by(start => (start.is_empty(), uses_of[start])) else panic("a pattern has a word")
    by_start.get_or_insert(rarest, []).push(at)
    sizes.add(rarest.size)
  }

  Index { patterns, by_start, sizes }
}

// Whether these are the positions of just the patterns that fit.
pub spec fn Index.are_fitting(self, positions: [Int], name: Name) -> Bool {
  every at: Int {
    positions.has(at) == (0 <= at < @patterns.size and @patterns[at].fits(name))
  }
}

pub fn Index.fitting(self, name: Name) -> List<Int> {
  claim @are_fitting(result, name)

  likely = Set.of(name.words.flat_map(word => @filed_for(word)))
  prove every at, pattern in @patterns {
    if pattern.fits(name) { likely.has(at) }
  }

  likely.keys().filter(at => @patterns[at].fits(name))
}

// The positions of the patterns that are filed under a start of this word.
fn Index.filed_for(self, word: [u8]) -> List<Int> {
  claim every start, filed in @by_start {
    if @sizes.has(start.size) and word.starts_with(start) {
      every at in filed { result.has(at) }
    }
  }

  var found = List<Int>()
  for size in @sizes {
    invariant every start, filed in @by_start {
      if @sizes.has(start.size) and not _rest.has(start.size) and word.starts_with(start) {
        every at in filed { found.has(at) }
      }
    }

    if size <= word.size and @by_start.get(word[..size]) is some(filed) { found.extend(filed) }
  }

  found
}
