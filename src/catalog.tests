import random

fn sample() -> Catalog {
  var known = Catalog.new()
  known.add("Notepad++", "Notepad++")
  known.add("Java 8", "Java 8 Update #")
  known.add("Python 3.1", "Python 3.1.#")
  known.add("Python 3.12", "Python 3.12.#")
  known.add("Zoom", "Zoom", series: "6")
  known.add("Viewer", "Viewer")
  known.add("Old Viewer", "Viewer (x86)")
  known
}

test "untidy names are recognized" {
  known = sample()
  expect known.identify(" NOTEPAD++ (64-bit x64)") == software.product("Notepad++")
  expect known.identify("Java(TM) 8  Update 391", "8.0.3910") == software.product("Java 8")
  expect known.identify(each("Python 3.12", "Python 3.12.1")) == software.product("Python 3.12")
  expect known.identify("Python 3.1.2") == software.product("Python 3.1")
}

test "a name that's only similar keeps its original spelling" {
  name = each(
    "Notepad",
    "Notepad+",
    "Notepad++ Portable",
    "Notepad++ 2",
    "Notepad++ (cracked)",
    "N\u{43e}tepad++",
    "Note\u{200b}pad++",
    "Java 9 Update 1",
    "Java 8 Update",
    "Java 8 Update #",
    "Java 8 Update Helper",
    "Python 3.13.0",
    "Python 3.12.#",
    " (x64) ",
    "",
  )
  expect sample().identify(name) == software.unrecognized(name)
}

test "no ASCII character but a space, a comma or a parenthesis can be slipped into a name" {
  known = sample()
  name = each("Viewer", "Notepad++")
  for code in 33..127 {
    mark = "{Char(u8(code))}"
    if "(),".contains(mark) { continue }
    var near = List.filled_by(name.size + 1, at => "{name[..at]}{mark}{name[at..]}")
    if mark != "-" { near += ["{name} {mark}", "{mark} {name}"] }
    for written in near {
      expect known.identify(written) == software.unrecognized(written)
    }
  }
}

test "an edition, an accent or a look-alike letter isn't tidied away" {
  name = each("Viewer Pro", "Viewer (Beta)", "Viewer - Trial", "Viewer Viewer", "Víewer", "Ｖiewer")
  expect sample().identify(name) == software.unrecognized(name)
}

test "a version outside the cataloged series isn't the product, though it has the same name" {
  expect sample().identify("Zoom", "6.2.1 (4501)") == software.product("Zoom")
  expect sample().identify("Zoom", each("5.17", "60.1", "")) == software.unrecognized("Zoom")
}

test "a # that's part of a word stands only for itself" {
  word = each("C#", "v#", "8#", "v8.#")
  var known = Catalog.new()
  known.add("Tools", "Tools {word}")
  expect known.identify("Tools {word}") == software.product("Tools")

  near = "Tools {each("8", "8.1", "C", "C8", "F#", "v8", "v8.1")}"
  expect known.identify(near) == software.unrecognized(near)
}

test "packaging counts where the catalog spells it out" {
  expect sample().identify("Viewer x86") == software.product("Old Viewer")
  expect sample().identify("Viewer x64") == software.product("Viewer")
}

test "no name can mean two products" {
  var known = sample()
  expect known.add(
    "Other",
    each("Python 3.12.4", "python 3.12.#", "Python 3.12.0.#"),
  ) fails :clashes_with("Python 3.12")
  expect known.add("Other", "Java # Update 5") fails :clashes_with("Java 8")
  expect known.add("Other", "Zoom", each("", "6.2")) fails :clashes_with("Zoom")
  known.add("Zoom 5", "Zoom", "5")
  known.add("Java 8", "Java 8 Update 391")
}

test "a spelling needs a word, and its version has to be a number" {
  var known = Catalog.new()
  expect known.add("Other", "(TM) -") fails :no_words
  expect known.add("Other", "Other", "5.x") fails :bad_version
}

// The tests below draw catalogs and names from a few words, tags and versions, so that rows often
// compete. What's expected is worked out from README.md's rules, with none of the program's code.
const drawn_tags: List<Text> = ["x64", "64-bit", "de-DE"]

// What a row can say, and which of the drawn names and versions that matches.
const names_matching: Map<Text, List<Text>> = Map.of_pairs([
  ("", [""]),
  ("App", ["App"]),
  ("App #", ["App 1.5", "App 2"]),
  ("App 1.#", ["App 1.5"]),
  ("App 2", ["App 2"]),
])

const versions_matching: Map<Text, List<Text>> =
  Map.of_pairs([("", ["6.1", "7"]), ("6", ["6.1"]), ("7", ["7"])])

data Entry { words: Text, tags: Set<Text>, version: Text }
data Row { product: Text, entry: Entry }

fn Row.matches(self, installed: Entry) -> Bool {
  names_matching[@entry.words].has(installed.words)
    and versions_matching[@entry.version].has(installed.version)
    and installed.tags.has_all(@entry.tags)
}

fn Row.gives_way_to(self, other: Row) -> Bool {
  other.entry.tags.has_all(@entry.tags) and other.entry.tags.size > @entry.tags.size
}

fn Row.clashes_with(self, other: Row) -> Bool {
  @product != other.product
    and @entry.tags == other.entry.tags
    and names_with(@entry.tags).any(installed => @matches(installed) and other.matches(installed))
}

fn expected_product(rows: [Row], installed: Entry) -> Text? {
  fitting = rows.filter(row => row.matches(installed))
  remaining = fitting.filter(row => not fitting.any(other => row.gives_way_to(other)))
  [product] = Set.of(remaining.map(row => row.product)).keys() else return none
  product
}

fn names_with(tags: Set<Text>) -> List<Entry> {
  ["", "App", "App 1.5", "App 2"].flat_map(words => {
    ["6.1", "7"].map(version => Entry { words, tags, version })
  })
}

fn draw_tags(edit rng: random.Rng) -> Set<Text> { Set.of(drawn_tags.filter(_ => rng.chance(0.5))) }

fn draw_row(edit rng: random.Rng) -> Row {
  words = names_matching.keys()[rng.below(names_matching.size)]
  version = versions_matching.keys()[rng.below(versions_matching.size)]
  var tags = draw_tags(edit rng)
  if words.is_empty() { tags.add("x64") }  // A row can't be blank, but it can be all tags.
  Row { product: "Product {rng.below(3)}", entry: Entry { words, tags, version } }
}

fn draw_rows(edit rng: random.Rng) -> List<Row> {
  var rows = List<Row>()
  for _ in 0..rng.below(25) {
    row = draw_row(edit rng)
    if not rows.any(other => row.clashes_with(other)) { rows.push(row) }
  }

  rows
}

// Writes each tag once or twice, anywhere among the words.
fn Entry.written(self, edit rng: random.Rng) -> Text {
  var pieces = @words.words().map(word => copy word)
  for tag in @tags {
    for _ in 0..=rng.below(2) { pieces.insert(rng.below(pieces.size + 1), "({tag})") }
  }

  pieces.join(" ")
}

fn Catalog.add_row(edit self, row: Row, edit rng: random.Rng) {
  @add(row.product, row.entry.written(edit rng), row.entry.version)
}

fn catalog_in_any_order(take rows: List<Row>, edit rng: random.Rng) -> Catalog {
  var known = Catalog.new()
  rng.shuffle(edit rows)
  for row in rows { known.add_row(row, edit rng) }
  known
}

test "a name means the product of the rows that remain, in any order of rows" (seed: u64) {
  var rng = random.new(seed)
  rows = draw_rows(edit rng)
  for _ in 0..4 {
    known = catalog_in_any_order(rows, edit rng)
    for installed in names_with(draw_tags(edit rng)) {
      name = installed.written(edit rng)
      expected = expected_product(rows, installed).map(product => software.product(product))
      expect known.identify(name, installed.version) == (expected else software.unrecognized(name))
    }
  }
}

test "a tag that no row has never changes a name's product" (seed: u64) {
  var rng = random.new(seed)
  known = catalog_in_any_order(draw_rows(edit rng), edit rng)
  for installed in names_with(draw_tags(edit rng)) {
    found = known.identify(installed.written(edit rng), installed.version)
    if not found.is_recognized { continue }
    tagged = Entry { ..installed, tags: installed.tags.union(Set.of(["ja-JP"])) }
    expect known.identify(tagged.written(edit rng), installed.version) == found
  }
}

test "a row is refused just when it clashes with an earlier one" (seed: u64) {
  var rng = random.new(seed)
  rows = draw_rows(edit rng)
  for _ in 0..4 {
    var known = catalog_in_any_order(rows, edit rng)
    row = draw_row(edit rng)
    if rows.any(other => row.clashes_with(other)) {
      expect known.add_row(row, edit rng) fails :clashes_with(_)
    } else {
      expect known.add_row(row, edit rng) succeeds
    }
  }
}
