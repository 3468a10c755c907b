// What a machine can have installed, and how that can differ from its build.

// A product of the catalog, or else a name exactly as the inventory spelled it. The two are never
// equal, even if they have the same name.
pub data Software { name: Text, is_recognized: Bool }
Software is Ordered

pub fn product(name: Str) -> Software { Software { name, is_recognized: true } }
pub fn unrecognized(name: Str) -> Software { Software { name, is_recognized: false } }

pub type Change = missing | extra
pub data Difference { change: Change, software: Software }

pub fn missing(software: Software) -> Difference { Difference { change: :missing, software } }
pub fn extra(software: Software) -> Difference { Difference { change: :extra, software } }

pub fn with_change(differences: [Difference], change: Change) -> List<Software> {
  differences.filter(each => each.change == change).map(each => each.software)
}

// Sorts by name, so that a product's old and new versions end up side by side.
pub fn in_order(differences: [Difference]) -> List<Difference> {
  differences.sorted_by(difference => (difference.software, Int(difference.change)))
}
