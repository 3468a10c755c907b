fn sample() -> Catalog {
  var known = Catalog.new()
  known.add("Notepad++", "Notepad++")
  known.add("Java 8", "Java 8 Update #")
  known.add("Python 3.1", "Python 3.1.#")
  known.add("Python 3.12", "Python 3.12.#")
  known.add("Zoom", "Zoom", series: "6")
  known.add("Viewer", "Viewer")
  known.add("Old Viewer", "Viewer (x86)")
  known
}

test "untidy names are recognized" {
  known = sample()
  expect known.identify(" NOTEPAD++ (64-bit x64)") == software.product("Notepad++")
  expect known.identify("Java(TM) 8  Update 391", "8.0.3910") == software.product("Java 8")
  expect known.identify(each("Python 3.12", "Python 3.12.1")) == software.product("Python 3.12")
  expect known.identify("Python 3.1.2") == software.product("Python 3.1")
}

test "a name that's only similar keeps its original spelling" {
  name = each(
    "Notepad",
    "Notepad+",
    "Notepad++ Portable",
    "Notepad++ 2",
    "Notepad++ (cracked)",
    "N\u{43e}tepad++",
    "Note\u{200b}pad++",
    "Java 9 Update 1",
    "Java 8 Update",
    "Java 8 Update #",
    "Java 8 Update Helper",
    "Python 3.13.0",
    "Python 3.12.#",
    " (x64) ",
    "",
  )
  expect sample().identify(name) == software.unrecognized(name)
}

test "a version outside the cataloged series isn't the product, though it has the same name" {
  expect sample().identify("Zoom", "6.2.1 (4501)") == software.product("Zoom")
  expect sample().identify("Zoom", each("5.17", "60.1", "")) == software.unrecognized("Zoom")
}

test "packaging counts where the catalog spells it out" {
  expect sample().identify("Viewer x86") == software.product("Old Viewer")
  expect sample().identify("Viewer x64") == software.product("Viewer")
}

test "no name can mean two products" {
  var known = sample()
  expect known.add(
    "Other",
    each("Python 3.12.4", "python 3.12.#", "Python 3.12.0.#"),
  ) fails :clashes_with("Python 3.12")
  expect known.add("Other", "Java # Update 5") fails :clashes_with("Java 8")
  expect known.add("Other", "Zoom", each("", "6.2")) fails :clashes_with("Zoom")
  known.add("Zoom 5", "Zoom", "5")
  known.add("Java 8", "Java 8 Update 391")
}

test "a spelling needs a word, and its version has to be a number" {
  var known = Catalog.new()
  expect known.add("Other", "(TM) -") fails :no_words
  expect known.add("Other", "Other", "5.x") fails :bad_version
}
