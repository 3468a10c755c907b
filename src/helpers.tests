// Short ways to write test data.
import time { Date }
import ./policy { Policy }
import ./sheet { Sheet }
import ./software { Difference, Software }

pub fn date(text: Str) -> Date { Date.parse(text) else panic("tests give real dates") }

// Reads "+Word" as an extra product, and "-Word" as a missing one.
pub fn difference(text: Str) -> Difference {
  product = software.product(text[1..])
  if text.starts_with("+") { software.extra(product) } else { software.missing(product) }
}

// Reads a list such as "Word, Excel".
pub fn products(text: Str) -> Set<Software> {
  Set.of(items(text).map(name => software.product(name)))
}

fn items(text: Str) -> List<Str> {
  text.split(',').map(item => item.trim()).filter(item => not item.is_empty())
}

// Reads a list such as "+Word, -Excel".
pub fn differences(text: Str) -> List<Difference> { items(text).map(item => difference(item)) }

pub fn csv(name: Str, text: Str) -> Sheet { Sheet { name, text } }

// Reads a policy of Word, Excel and Zoom 6, in which Sales has Office, with these rows added.
pub fn office_policy(spelling: Str = "", suite: Str = "", build: Str = "") -> Policy {
  Policy.read(
    csv("catalog", "product,name,version\nWord,MS Word,\nExcel,MS Excel,\nZoom,Zoom,6\n{spelling}"),
    csv("suites", "suite,component\nOffice,Word\nOffice,Excel\n{suite}"),
    csv("builds", "role,product\nSales,Office\n{build}"),
  )
}
