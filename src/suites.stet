// Recognizes suites by their components. Machines are compared component by component, so that a
// suite with one part missing shows as that part. Suites only shorten what's reported.
import ./software { Software }

pub data Suite { name: Text, components: Set<Software> }

// A set of software, as the suites that it holds and whatever is in none of them.
pub data Condensed { suites: List<Suite>, others: Set<Software> }

// A suite that lies within a larger one, as a standard edition does, gives way to that one.
pub fn condense(items: Set<Software>, known: [Suite]) -> Condensed {
  // A suite is only recognized if all of its components are there.
  claim every suite in result.suites {
    every component in suite.components { items.has(component) }
  }

  // A suite that's all there is recognized, unless it lies within a larger one that's all there.
  claim every suite in known {
    if items.has_all(suite.components) and not gives_way(suite, items, known) {
      result.suites.has(suite)
    }
  }

  claim every suite in result.suites { not gives_way(suite, items, known) }

  // No suite is made up, and none of a recognized suite's components is also listed by itself.
  claim every suite in result.suites {
    known.has(suite) and not result.others.has_any(suite.components)
  }

  // Nothing is lost or added.
  claim every item: Software {
    items.has(item)
      == (result.others.has(item) or result.suites.any(suite => suite.components.has(item)))
  }

  whole = known.filter(suite => items.has_all(suite.components))
  suites = whole.filter(suite => not whole.any(other => other.surpasses(suite)))
  others = items.filter(item => not suites.any(suite => suite.components.has(item)))
  Condensed { suites, others }
}

spec fn gives_way(suite: Suite, items: Set<Software>, known: [Suite]) -> Bool {
  any other in known {
    items.has_all(other.components) and lies_within(suite, other)
  }
}

spec fn lies_within(suite: Suite, other: Suite) -> Bool {
  other.components.has_all(suite.components) and not suite.components.has_all(other.components)
}

fn Suite.surpasses(self, other: Suite) -> Bool {
  claim result == lies_within(other, self)

  proof subset_size(other.components, @components)
  @components.size > other.components.size and @components.has_all(other.components)
}

proof fn subset_size(part: Set<Software>, whole: Set<Software>) {
  claim if whole.has_all(part) { (part.size < whole.size) == not part.has_all(whole) }

  if whole.has_all(part) { pigeonhole(part.keys(), item => item, whole.keys()) }
}
