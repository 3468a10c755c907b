import ./catalog { Catalog }
import ./helpers { differences, products }
import ./suites { Suite }

fn title_for(changes: [Difference]) -> Text {
  finance = Build { role: "Finance", products: Frozen.of(products("Word, Excel, SAP, Tax")) }
  defined = Policy {
    catalog: Catalog.new(),
    suites: [Suite { name: "Office", components: products("Word, Excel") }],
    builds: Map.of_pairs([("finance", finance)]),
  }

  guess_from_build(changes, products("Word, Excel, Java 17, Python 3.9, CRM"), defined).title()
}

test "a group's differences suggest its history" {
  (changes, title) = each(
    ("-Java 17, +Java 8", "an unfinished upgrade"),
    ("+Java 8", "an unfinished upgrade"),
    ("-Python 3.9, +Python 3.12", "an upgrade ahead of the build"),
    ("-CRM, +SAP, +Tax", "the Finance build in place of their own"),
    ("+SAP, +Tax", "the Finance build on top of their own"),
    ("-Excel", "an incomplete Office"),
  )
  expect title_for(differences(changes)) == title
}

test "weak evidence gets only a plain description" {
  expect title_for(differences(each("+SAP", "+Java 8, +Tetris", "+Word 97")))
    == "software added outside the build"
  expect title_for(differences(each("-CRM, -Java 17", "-Word, -Excel")))
    == "approved software that was removed or never arrived"
  expect title_for(differences("-CRM, +Tetris")) == "cause unknown"
}

test "an unrecognized name isn't taken for an old version" {
  expect title_for([software.extra(software.unrecognized("Java 8"))])
    == "software added outside the build"
}
