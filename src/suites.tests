import ./helpers { products }

const standard = Suite { name: "Standard", components: products("Word, Excel") }
const professional = Suite { name: "Professional", components: products("Word, Excel, Access") }
const author = Suite { name: "Author", components: products("Word, Publisher") }
const editions: List<Suite> = [standard, professional, author]

test "a suite is recognized by its components" {
  expect condense(products("Excel, Zoom, Word"), editions)
    == Condensed { suites: [standard], others: products("Zoom") }
}

test "a part of a suite stays as its components" {
  expect condense(products("Excel, Access"), editions)
    == Condensed { suites: [], others: products("Excel, Access") }
}

test "the larger edition wins" {
  expect condense(products("Word, Excel, Access"), editions).suites == [professional]
}

test "two suites can share a component" {
  expect condense(products("Word, Excel, Publisher"), editions).suites == [standard, author]
}

test "an unrecognized name doesn't complete a suite" {
  items = Set.of([software.product("Word"), software.unrecognized("Excel")])
  expect condense(items, editions) == Condensed { suites: [], others: items }
}
