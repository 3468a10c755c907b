// The catalog says which of the inventory's names stand for which product.
import ./names { Name }
import ./software { Software }

// A word of a spelling. `#` is the series of all numbers, and `3.12.#` is the series 3.12.
pub type Word = exact(Text) | series(Text)

// One way that a product appears in the inventory. `series` is for the inventory's version column.
data Spelling { product: Text, words: List<Word>, tags: Set<Text>, series: Text }

type ByTags = Map<List<Text>, List<Spelling>>  // The key is the spellings' tags, sorted.

pub type Catalog {
  pub readonly products: Set<Text> = Set(),
  // A name is only tried against the spellings that have its shape and no tag that it lacks.
  by_shape: Map<List<Text>, ByTags> = Map(),
}
  // The index never hides a spelling from a name that fits it.
  claim every key, by_tags in @by_shape {
    every tags, alike in by_tags {
      every spelling in alike {
        spelling.shape() == key and every tag in tags { spelling.tags.has(tag) }
      }
    }
  }

pub type BadSpelling = no_words | bad_version | clashes_with(product: Text)

pub fn Catalog.new() -> Catalog {
  claim every spelling: Spelling { not result.has(spelling) }

  Catalog {}
}

// Adds a spelling. It's refused if another product's has the same tags and some name could fit
// both.
pub fn Catalog.add(edit self, product: Str, name: Str, series: Str = "") {
  // It keeps the old spellings and adds just the new one, or nothing if that's refused.
  claim every each: Spelling {
    @has(each)
      == ((old self).has(each) or (succeeds and identical(each, Spelling(product, name, series))))
  }

  claim every each: Text {
    @products.has(each) == ((old @products).has(each) or (succeeds and each == product))
  }

  // A well-formed spelling is only refused if it clashes with one that's there.
  claim if fails and Spelling(product, name, series).is_well_formed() {
    any other: Spelling {
      @has(other) and other.clashes_with(Spelling(product, name, series))
    }
  }

  spelling = Spelling(product, name, series)
  if spelling.words.is_empty() and spelling.tags.is_empty() { fail BadSpelling.no_words }
  if not series.is_empty() and not names.is_number(series) { fail BadSpelling.bad_version }

  edit by_tags = @by_shape.get_or_insert(spelling.shape(), Map())
  edit alike = by_tags.get_or_insert(spelling.tags.keys().sorted(), [])
  for other in alike {
    if other.clashes_with(spelling) { fail BadSpelling.clashes_with(other.product) }
  }

  alike.push(spelling)
  @products.add(product)
}

// Normalizes one row of the inventory.
pub fn Catalog.identify(self, name: Str, version: Str = "") -> Software {
  // What isn't recognized keeps its original name.
  claim result.is_recognized or result.name == name

  // A name is only taken for a product if it fits one of that product's spellings and has all of
  // its tags, and no spelling that fits has those tags and more.
  claim if result.is_recognized {
    any spelling: Spelling {
      spelling.product == result.name and @remains(spelling, Name(name), version)
    }
  }

  // Nor is it taken for a product that ties with another.
  claim every spelling: Spelling {
    if result.is_recognized and @remains(spelling, Name(name), version) {
      spelling.product == result.name
    }
  }

  // If a spelling remains, only a tie leaves the name unrecognized.
  claim every spelling: Spelling {
    if not result.is_recognized and @remains(spelling, Name(name), version) {
      any other: Spelling {
        other.product != spelling.product and @remains(other, Name(name), version)
      }
    }
  }

  found = @find(Name(name), version)
  if found is some(product) { software.product(product) } else { software.unrecognized(name) }
}

// What a name means depends on which spellings the catalog has, and not on their order.
pub proof fn order_is_ignored(a: Catalog, b: Catalog, name: Str, version: Str) {
  require every spelling: Spelling { a.has(spelling) == b.has(spelling) }

  claim a.identify(name, version) == b.identify(name, version)
}

// Adding tags that no spelling has never changes a name's product.
pub proof fn unused_tags_are_ignored(
  known: Catalog,
  name: Str,
  tagged: Str,
  added: Set<Text>,
  version: Str,
) {
  require Name(tagged).words == Name(name).words
  require Name(tagged).tags == Name(name).tags.union(added)
  require every spelling: Spelling { not (known.has(spelling) and spelling.tags.has_any(added)) }
  require known.identify(name, version).is_recognized

  claim known.identify(tagged, version) == known.identify(name, version)

  prove every spelling: Spelling {
    if known.has(spelling) {
      spelling.fits(Name(tagged), version) == spelling.fits(Name(name), version)
    }
  } by {
    fit_ignores_other_tags(spelling, Name(name), Name(tagged), added, version)
  }

  prove every spelling: Spelling {
    known.remains(spelling, Name(tagged), version) == known.remains(spelling, Name(name), version)
  }
}

proof fn fit_ignores_other_tags(
  spelling: Spelling,
  name: Name,
  tagged: Name,
  added: Set<Text>,
  version: Str,
) {
  require tagged.words == name.words, tagged.tags == name.tags.union(added)
  require not spelling.tags.has_any(added)

  claim spelling.fits(tagged, version) == spelling.fits(name, version)
}

spec fn Catalog.has(self, spelling: Spelling) -> Bool {
  any _, by_tags in @by_shape {
    any _, alike in by_tags { is_among(spelling, alike) }
  }
}

spec fn Spelling.is_well_formed(self) -> Bool {
  @words.size + @tags.size > 0 and (@series.is_empty() or names.is_number(@series))
}

spec fn is_among(spelling: Spelling, spellings: [Spelling]) -> Bool {
  any each in spellings { identical(each, spelling) }
}

// Whether this spelling fits the name, and no other that fits has its tags and more.
spec fn Catalog.remains(self, spelling: Spelling, name: Name, version: Str) -> Bool {
  @has(spelling)
    and spelling.fits(name, version)
    and name.tags.has_all(spelling.tags)
    and every other: Spelling {
      if @has(other) and other.fits(name, version) and other.tags.has_all(spelling.tags) {
        spelling.tags.has_all(other.tags)
      }
    }
}

// Returns none if no spelling fits, or if several products tie.
fn Catalog.find(self, name: Name, version: Str) -> Text? {
  fitting = @fitting(name, version)
  remaining = fitting.filter(spelling => not fitting.any(other => spelling.gives_way_to(other)))
  prove every spelling in remaining { @remains(spelling, name, version) }
  prove every spelling: Spelling {
    if @remains(spelling, name, version) { is_among(spelling, remaining) }
  }

  first = try remaining.first()
  if remaining.all(spelling => spelling.product == first.product) { first.product } else { none }
}

fn Catalog.fitting(self, name: Name, version: Str) -> List<Spelling> {
  claim every spelling in result { @has(spelling) and spelling.fits(name, version) }
  claim every spelling: Spelling {
    if @has(spelling) and spelling.fits(name, version) { is_among(spelling, result) }
  }

  prove every spelling: Spelling {
    if spelling.fits(name, version) { spelling.shape() == shape(name.words) }
  }

  by_tags = @by_shape.get(shape(name.words)) else return []
  var found = List<Spelling>()
  for tags, alike in by_tags {
    invariant every key, tried in by_tags {
      every spelling in tried {
        if not _rest.has(key) and spelling.fits(name, version) { is_among(spelling, found) }
      }
    }

    if not tags.all(tag => name.tags.has(tag)) { continue }
    found += alike.filter(spelling => spelling.fits(name, version))
  }

  found
}

fn Spelling.new(product: Str, name: Str, series: Str) -> Spelling {
  claim result.product == product and result.series == series and result.tags == Name(name).tags

  // No word is dropped, and only # or one that ends in .# stands for anything but itself.
  claim result.words.size == Name(name).words.size
  claim every at, word in Name(name).words {
    word == "#" or word.ends_with(".#") or result.words[at] == :exact(word)
  }

  Name { words, tags } = Name(name)
  Spelling { product, words: words.map(word => read_word(word)), tags, series }
}

fn Spelling.fits(self, name: Name, version: Str) -> Bool {
  name.words.size == @words.size
    and names.is_in_series(version, @series)
    and every at in 0..@words.size { @words[at].fits(name.words[at]) }
    and name.tags.has_all(@tags)
}

fn Spelling.gives_way_to(self, other: Spelling) -> Bool {
  other.tags.has_all(@tags) and not @tags.has_all(other.tags)
}

fn Spelling.clashes_with(self, other: Spelling) -> Bool {
  other.product != @product
    and other.words.size == @words.size
    and series_overlap(@series, other.series)
    and every at in 0..@words.size { @words[at].overlaps(other.words[at]) }
    and other.tags == @tags
}

pub fn Word.fits(self, word: Str) -> Bool {
  match self {
    :exact(text) => word == text
    :series(series) => names.is_number(word) and names.is_in_series(word, series)
  }
}

fn Word.overlaps(self, other: Word) -> Bool {
  match (self, other) {
    (:exact(text), _) => other.fits(text)
    (_, :exact(text)) => @fits(text)
    (:series(ours), :series(theirs)) => series_overlap(ours, theirs)
  }
}

fn series_overlap(a: Str, b: Str) -> Bool { names.is_in_series(a, b) or names.is_in_series(b, a) }

pub fn read_word(word: Str) -> Word {
  if word == "#" { return :series("") }
  if word.strip_suffix(".#") is some(series) and names.is_number(series) { return :series(series) }
  :exact(word)
}

// A name's words, with every number blanked out.
fn shape(words: [Text]) -> List<Text> { words.map(word => blank_number(word)) }

// The shape of the names that this fits.
fn Spelling.shape(self) -> List<Text> {
  @words.map(word => if word is :exact(text) { blank_number(text) } else { "#" })
}

fn blank_number(word: Str) -> Text {
  if names.is_number(word) { "#" } else { word }
}
