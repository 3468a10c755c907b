// The names in routine.csv. They're matched like the catalog's, and may also have `*` in them.
import ./catalog { Word }
import ./names { Name }

// `*` is `any_words`, and `KB*` is a prefix.
pub type Part = word(Word) | prefix(Text) | any_words

pub data Pattern { parts: List<Part>, tags: Set<Text> }

// Returns none for a name of nothing but `*`, `#` and tags, which could fit nearly anything.
pub fn Pattern.parse(written: Str) -> Pattern? {
  Name { words, tags } = Name(written)
  if words.all(word => word == "*" or word == "#") { return none }
  Pattern { parts: words.map(word => read_part(word)), tags }
}

fn read_part(word: Str) -> Part {
  start = word.strip_suffix("*") else return :word(catalog.read_word(word))
  if start.is_empty() { :any_words } else { :prefix(start) }
}

pub fn Pattern.fits(self, name: Name) -> Bool {
  parts_fit(@parts, name.words) and name.tags.has_all(@tags)
}

// Each `*` takes one word at first. On a mismatch the latest takes one more. An earlier one never
// has to, since the latest could take those words as well, so many `*`s don't multiply the work.
fn parts_fit(parts: [Part], words: [Text]) -> Bool {
  var part_at = 0, word_at = 0
  var retry: (Int, Int)? = none  // The latest `*`, and the next word that it would take.
  while word_at < words.size {
    if part_at < parts.size and parts[part_at].fits(words[word_at]) {
      if parts[part_at] is :any_words { retry = (part_at, word_at + 1) }
      part_at += 1
      word_at += 1
    } else {
      (part_at, word_at) = retry else return false
    }
  }

  part_at == parts.size
}

fn Part.fits(self, word: Str) -> Bool {
  match self {
    :word(expected) => expected.fits(word)
    :prefix(start) => word.starts_with(start)
    :any_words => true
  }
}
