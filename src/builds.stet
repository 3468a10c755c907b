// Finds the builds that a group's differences lead toward. There can be thousands of builds and of
// groups, so builds are looked up by their products.
import unicode
import ./policy { Build }
import ./software { Difference, Software }

pub type Builds {
  pub readonly all: List<Build>,  // The smallest is first, and then the first by name in any case.
  by_product: Map<Software, List<Int>>,  // Positions in `all`.
}

pub fn Builds.new(defined: [Build]) -> Builds {
  all = defined.sorted_by(build => (build.products.size, unicode.name_key(build.role)))
  var by_product = Map<Software, List<Int>>()
  for at, build in all {
    for item in build.products { by_product.get_or_insert(item, []).push(at) }
  }

  Builds { all, by_product }
}

pub fn Builds.any_has(self, item: Software) -> Bool { @by_product.has(item) }

// How many of these items each build has.
pub fn Builds.overlaps(self, items: [Software]) -> List<Int> {
  var counts = List.filled(@all.size, 0)
  for item in items {
    holders = @by_product.get(item) else continue
    for at in holders { counts[at] += 1 }
  }

  counts
}

// A build accounts for the extras that it has, which are `gained`, and for the missing products
// that it hasn't. `at` is its position in `Builds.all`.
pub data Lead { at: Int, gained: Int, accounted: Int }

// The builds that account for at least `needed` of the differences, in the order of `all`.
pub fn Builds.leads(self, differences: [Difference], needed: Int) -> List<Lead> {
  missing = software.with_change(differences, :missing)
  kept = @overlaps(missing)
  var leads = List<Lead>()
  for at, gained in @overlaps(software.with_change(differences, :extra)) {
    accounted = gained + missing.size - kept[at]
    if accounted >= needed { leads.push(Lead { at, gained, accounted }) }
  }

  leads
}
