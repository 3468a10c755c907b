// Routine software: extras, such as drivers and updates, that staff have set aside for the fleet.
import time { Date }
import unicode
import ./names { Name }
import ./patterns { Index, Pattern }
import ./policy { Policy }
import ./sheet { Row, Sheet }
import ./software { Difference }

// A row of routine.csv. Its role is spelled as its build's is, and `until` is its last day.
pub data Rule { kind: Text, role: Text? = none, target: Target, until: Date? = none }

pub type Target = product(Text) | names(Pattern)

// A suite's row gives a rule for each component.
pub fn read_rules(given: Sheet, defined: Policy) -> List<Rule> {
  var rules = List<Rule>()
  given.each_row(["kind", "role", "product", "name", "until"], row => {
    (kind, role) = (row.filled("kind"), read_role(row, defined))
    until = if row.trimmed("until").is_empty() { none } else { some(row.date("until")) }
    for target in read_targets(row, defined) { rules.push(Rule { kind, role, target, until }) }
  })

  rules
}

fn read_role(row: Row, defined: Policy) -> Text? {
  role = row.trimmed("role")
  if role.is_empty() { return none }
  build = defined.builds.get(unicode.name_key(role))
    else fail row.mistake("the role \"{role}\" has no build")
  build.role
}

fn read_targets(row: Row, defined: Policy) -> List<Target> {
  name = row.trimmed("name")
  if name.is_empty() == row.trimmed("product").is_empty() {
    fail row.mistake("it needs either a product or a name, and not both")
  }

  if name.is_empty() {
    return defined.products_in(row).map(item => Target.product(item.name))
  }

  pattern = Pattern.parse(name)
    else fail row.mistake("the name \"{name}\" needs a word that isn't *, # or a tag")
  [:names(pattern)]
}

// Tells which differences are routine. Most names are on many machines, and a pattern may be
// repeated for many roles, so no name is matched against a pattern twice.
pub type Routine {
  pub readonly rules: ProofOnly<List<Rule>>,
  by_target: Map<Target, List<Rule>>,
  index: Index,
  by_pattern: List<List<Rule>>,           // The rules for each of the index's patterns.
  fitting: Map<Text, List<Int>> = Map(),  // The index's answers so far.
}
  // Filing the rules loses none, and adds none.
  claim every target, alike in @by_target {
    every rule in alike { rule.target == target and @rules.has(rule) }
  }
  claim every rule in @rules {
    @by_target.get(rule.target) is some(alike)
      and alike.has(rule)
      and if rule.target is :names(pattern) { @index.patterns.has(pattern) }
  }
  claim @by_pattern.size == @index.patterns.size
    and every at, pattern in @index.patterns { @by_target.get(:names(pattern)) == @by_pattern[at] }
  // No saved answer is wrong.
  claim every name, positions in @fitting { @index.are_fitting(positions, Name(name)) }

// Whether the rule fits this difference, that role and that day.
pub spec fn Rule.covers(self, difference: Difference, role: Str, today: Date) -> Bool {
  item = difference.software
  difference.change == :extra
    and not (@role is some(only) and only != role)
    and not (@until is some(last) and last < today)
    and match @target {
      :product(name) => item.is_recognized and item.name == name
      :names(pattern) => not item.is_recognized and pattern.fits(Name(item.name))
    }
}

// Whether `found` is the first kind of the rules that cover the difference, or none if none does.
pub spec fn is_kind(
  found: Text?,
  rules: [Rule],
  difference: Difference,
  role: Str,
  today: Date,
) -> Bool {
  kind = found else return every rule in rules { not rule.covers(difference, role, today) }
  (any rule in rules { rule.covers(difference, role, today) and rule.kind == kind })
    and every rule in rules {
      if rule.covers(difference, role, today) { kind <= rule.kind }
    }
}

pub fn Routine.new(rules: [Rule]) -> Routine {
  claim identical(result.rules, rules)

  by_target = rules.group_by(rule => rule.target)
  index = Index(by_target.keys().filter_map(target => {
    if target is :names(pattern) { some(pattern) } else { none }
  }))

  Routine {
    rules: proof_only(rules),
    by_target,
    index,
    by_pattern: index.patterns.map(each => by_target[:names(each)]),
  }
}

// The kind of routine software that this difference is, for that role on that day, if it's any.
pub fn Routine.kind_of(edit self, difference: Difference, role: Str, today: Date) -> Text? {
  claim is_kind(result, @rules, difference, role, today) and identical(@rules, old @rules)

  if difference.change == :missing { return none }

  name = difference.software.name
  if difference.software.is_recognized {
    return first_kind(try @by_target.get(:product(name)), role, today)
  }

  if @by_pattern.is_empty() { return none }
  positions = @fitting.get_or_insert_by(name, () => @index.fitting(Name(name)))
  prove every at in positions {
    0 <= at < @by_pattern.size and every rule in @by_pattern[at] {
      @rules.has(rule) and rule.covers(difference, role, today) == rule.applies(role, today)
    }
  }

  prove every rule in @rules {
    if rule.covers(difference, role, today) {
      any at in positions { @by_pattern[at].has(rule) }
    }
  }

  positions.filter_map(at => first_kind(@by_pattern[at], role, today)).min()
}

// Whether a rule with a blank role fits this unrecognized name on that day.
pub fn Routine.fits_every_role(self, name: Str, today: Date) -> Bool {
  positions = @fitting.get(name) else @index.fitting(Name(name))
  positions.any(at => @by_pattern[at].any(rule => rule.role is none and rule.is_in_force(today)))
}

fn first_kind(rules: [Rule], role: Str, today: Date) -> Str? {
  claim if result is some(kind) {
    any rule in rules { rule.applies(role, today) and rule.kind == kind }
  }

  claim every rule in rules {
    if rule.applies(role, today) { result is some(kind) and kind <= rule.kind }
  }

  rules.filter_map(rule => if rule.applies(role, today) { some(rule.kind[..]) } else { none }).min()
}

fn Rule.applies(self, role: Str, today: Date) -> Bool { @is_for(role) and @is_in_force(today) }
fn Rule.is_for(self, role: Str) -> Bool { @role is none or @role == role }
fn Rule.is_in_force(self, today: Date) -> Bool { today <= (@until else today) }
