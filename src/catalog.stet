// The catalog says which of the inventory's names stand for which product.
import ./names
import ./software { Software }

// A word of a spelling. `#` is the series of all numbers, and `3.12.#` is the series 3.12.
type Word = exact(Text) | series(Text)

// One way that a product appears in the inventory. `series` is for the inventory's version column.
data Spelling { product: Text, words: List<Word>, series: Text }

pub type Catalog {
  pub readonly products: Set<Text> = Set(),
  // A name is only tried against the spellings that have its shape.
  by_shape: Map<List<Text>, List<Spelling>> = Map(),
}

pub type BadSpelling = no_words | bad_version | clashes_with(product: Text)

pub fn Catalog.new() -> Catalog { Catalog {} }

// Adds a spelling. It's refused if some name could fit both it and another product's, so that the
// order of the catalog never decides what a name means.
pub fn Catalog.add(edit self, product: Str, name: Str, series: Str = "") {
  words = names.words(name)
  if words.is_empty() { fail BadSpelling.no_words }
  if not series.is_empty() and not names.is_number(series) { fail BadSpelling.bad_version }

  spelling = Spelling { product, words: words.map(word => read_word(word)), series }
  edit alike = @by_shape.get_or_insert(shape(words), [])
  for other in alike {
    if other.product != product and other.overlaps(spelling) {
      fail BadSpelling.clashes_with(other.product)
    }
  }

  alike.push(spelling)
  @products.add(product)
}

// Normalizes one row of the inventory. The name is first tried with its packaging, so that a
// catalog can tell a 32-bit product from a 64-bit one.
pub fn Catalog.identify(self, name: Str, version: Str = "") -> Software {
  // What isn't recognized keeps its original name.
  claim result.is_recognized or result.name == name

  // A name is only taken for a product if it fits one of that product's spellings word for word.
  claim if result.is_recognized {
    @spells(result.name, names.words(name), version)
      or @spells(result.name, names.without_packaging(names.words(name)), version)
  }

  words = names.words(name)
  found = @find(words, version) else @find(names.without_packaging(words), version)
  if found is some(product) { software.product(product) } else { software.unrecognized(name) }
}

spec fn Catalog.spells(self, product: Str, words: [Text], version: Str) -> Bool {
  any _, spellings in @by_shape {
    any spelling in spellings {
      spelling.product == product and spelling.fits(words, version)
    }
  }
}

fn Catalog.find(self, words: [Text], version: Str) -> Text? {
  claim if result is some(product) { @spells(product, words, version) }

  alike = try @by_shape.get(shape(words))
  alike.first_where(spelling => spelling.fits(words, version))?.product
}

fn Spelling.fits(self, words: [Text], version: Str) -> Bool {
  words.size == @words.size
    and names.is_in_series(version, @series)
    and every at in 0..words.size { @words[at].fits(words[at]) }
}

fn Spelling.overlaps(self, other: Spelling) -> Bool {
  other.words.size == @words.size
    and series_overlap(@series, other.series)
    and every at in 0..@words.size { @words[at].overlaps(other.words[at]) }
}

fn Word.fits(self, word: Str) -> Bool {
  match self {
    :exact(text) => word == text
    :series(series) => names.is_number(word) and names.is_in_series(word, series)
  }
}

fn Word.overlaps(self, other: Word) -> Bool {
  match (self, other) {
    (:exact(text), _) => other.fits(text)
    (_, :exact(text)) => @fits(text)
    (:series(ours), :series(theirs)) => series_overlap(ours, theirs)
  }
}

fn series_overlap(a: Str, b: Str) -> Bool { names.is_in_series(a, b) or names.is_in_series(b, a) }

fn read_word(word: Str) -> Word {
  if word == "#" { return :series("") }
  if word.strip_suffix(".#") is some(series) and names.is_number(series) { return :series(series) }
  :exact(word)
}

// The words with every number, and every pattern for one, blanked out.
fn shape(words: [Text]) -> List<Text> {
  words.map(word => if names.is_number(word.trim_suffix(".#")) { "#" } else { copy word })
}
