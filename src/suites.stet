// Recognizes suites by their components. Machines are compared component by component, so that a
// suite with one part missing shows as that part. Suites only shorten what's reported.
import ./software { Software }

pub data Suite { name: Text, components: Set<Software> }

// A set of software, as the suites that it holds and whatever is in none of them.
pub data Condensed { suites: List<Suite>, others: Set<Software> }

// A suite that lies within a larger one, as a standard edition does, gives way to that one.
pub fn condense(items: Set<Software>, known: [Suite]) -> Condensed {
  // A suite is only recognized if all of its components are there.
  claim every suite in result.suites {
    every component in suite.components { items.has(component) }
  }

  // Nothing is lost or added.
  claim every item: Software {
    items.has(item)
      == (result.others.has(item) or result.suites.any(suite => suite.components.has(item)))
  }

  whole = known.filter(suite => items.has_all(suite.components))
  suites = whole.filter(suite => not whole.any(other => other.surpasses(suite)))
  others = items.filter(item => not suites.any(suite => suite.components.has(item)))
  Condensed { suites, others }
}

fn Suite.surpasses(self, other: Suite) -> Bool {
  @components.size > other.components.size and @components.has_all(other.components)
}
