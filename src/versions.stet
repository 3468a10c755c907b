// Reads the version numbers in products' names, and tells whether a group's differences are other
// versions of what a build approves.
import ./fractions { is_three_quarters }
import ./names
import ./software { Difference, Software }

// How a group's versions compare with a build's.
pub type Upgrade = behind | unordered | ahead

// A product's name, as its numbers, without leading zeros, and its other words.
data Release { family: List<Text>, version: List<(Int, Text)>, is_year: Bool }

fn Release.new(name: Str) -> Release {
  words = names.words(name)
  parts = words
    .filter(word => names.is_number(word))
    .flat_map(word => word.split('.').map(part => copy part[part.skip(0, "0")..]))
  Release {
    family: words.filter(word => not names.is_number(word)),
    version: parts.map(digits => (digits.size, digits)),  // The length puts 8 before 17.
    is_year: parts.first()?.to_int() is some(1990..=2099),
  }
}

// It's none for an unrecognized name, and for a product whose name has no number.
fn release_of(item: Software) -> Release? {
  if not item.is_recognized { return none }
  release = Release(item.name)
  if release.version.is_empty() { none } else { release }
}

// The versions in one build.
pub type BuildVersions {
  products: Frozen<Set<Software>>,
  // Each family's latest year, and its latest other version.
  newest: Map<List<Text>, List<Release>>,
}

pub fn BuildVersions.new(products: Frozen<Set<Software>>) -> BuildVersions {
  var newest = products.filter_map(item => release_of(item)).group_by(each => each.family)
  for _, edit alike in newest {
    alike.sort_by(each => (each.is_year, each.version))
    alike.reverse()
    alike.dedup_by(each => each.is_year)
  }

  BuildVersions { products, newest }
}

// The versions among one group's differences.
pub type GroupVersions {
  extras: List<Release>,
  displaced: List<Software>,  // The missing products that are other versions of those.
  difference_count: Int,
}

pub fn GroupVersions.new(differences: [Difference]) -> GroupVersions {
  extras = software.with_change(differences, :extra).filter_map(item => release_of(item))
  families = Set.of(extras.map(found => found.family))
  displaced = software.with_change(differences, :missing)
    .filter(item => { release_of(item) is some(lost) and families.has(lost.family) })
  GroupVersions { extras, displaced, difference_count: differences.size }
}

// It's none unless three quarters of the differences are other versions of the build's products, or
// the versions that those displace.
pub fn GroupVersions.upgrade_from(self, build: BuildVersions) -> Upgrade? {
  var explained = @displaced.count(item => build.products.has(item))
  var is_behind = false, is_unordered = false
  for found in @extras {
    relatives = build.newest.get(found.family) else continue
    explained += 1
    for approved in relatives {
      if found.is_year != approved.is_year {
        is_unordered = true  // The names don't say whether Word 2016 came before Word 365.
      } else if found.version < approved.version {
        is_behind = true
      }
    }
  }

  if not is_three_quarters(explained, @difference_count) { return none }
  if is_behind { return :behind }
  if is_unordered { :unordered } else { :ahead }
}
