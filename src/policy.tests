import ./helpers { office_policy, products }

fn complaint(spelling: Str = "", suite: Str = "", build: Str = "") -> Text {
  _ = office_policy(spelling, suite, build) catch e { return "{e.file} {e.line}: {e.message}" }
  "none"
}

test "a build holds a suite's components, and its role can be written in any case" {
  builds = office_policy(build: "SALES,Zoom\nsales,Word").builds.values()
  expect builds == [Build { role: "Sales", products: Frozen.of(products("Word, Excel, Zoom")) }]
}

test "a mistake in the catalog is refused" {
  expect complaint(spelling: "Writer,ms word,")
    == `catalog 5: "ms word" could mean either "Writer" or "Word"`
  expect complaint(spelling: "Zoom,Zoom,v6") == `catalog 5: "v6" isn't a version such as 6 or 6.2`
  expect complaint(spelling: "Zoom,(R),") == `catalog 5: the name "(R)" has no words`
}

test "suites and builds can only name what's defined" {
  expect complaint(suite: "Office,Visio") == `suites 4: "Visio" isn't a product of the catalog`
  expect complaint(suite: "Zoom,Word") == `suites 4: "Zoom" is already a product's name`
  expect complaint(build: "Sales,MS Word")
    == `builds 3: "MS Word" is neither a product of the catalog nor a suite`
}
