// Routine software: extras, such as drivers and updates, that staff have set aside for the fleet.
import time { Date }
import unicode
import ./names { Name }
import ./patterns { Pattern }
import ./policy { Policy }
import ./sheet { Row, Sheet }
import ./software { Difference, Software }

// A row of routine.csv. Its role is spelled as its build's is, and `until` is its last day.
pub data Rule { kind: Text, role: Text? = none, target: Target, until: Date? = none }

// A suite has been replaced by its components.
pub type Target = products(Set<Software>) | names(Pattern)

pub fn read_rules(given: Sheet, defined: Policy) -> List<Rule> {
  var rules = List<Rule>()
  given.each_row(["kind", "role", "product", "name", "until"], row => {
    rules.push(Rule {
      kind: row.filled("kind"),
      role: read_role(row, defined),
      target: read_target(row, defined),
      until: if row.trimmed("until").is_empty() { none } else { some(row.date("until")) },
    })
  })

  rules
}

fn read_role(row: Row, defined: Policy) -> Text? {
  role = row.trimmed("role")
  if role.is_empty() { return none }
  build = defined.builds.get(unicode.name_key(role))
    else fail row.mistake("the role \"{role}\" has no build")
  build.role
}

fn read_target(row: Row, defined: Policy) -> Target {
  name = row.trimmed("name")
  if name.is_empty() == row.trimmed("product").is_empty() {
    fail row.mistake("it needs either a product or a name, and not both")
  }

  if name.is_empty() { return :products(defined.products_in(row)) }
  pattern = Pattern.parse(name)
    else fail row.mistake("the name \"{name}\" needs a word that isn't *, # or a tag")
  :names(pattern)
}

// Tells which differences are routine. Most software is on many machines, so each item is matched
// against the rules just once.
pub type Routine { pub readonly rules: List<Rule>, fitting: Map<Software, List<Int>> = Map() }

pub fn Routine.new(take rules: List<Rule>) -> Routine { Routine { rules } }

// The kind of routine software that this difference is, for that role on that day, if it's any.
pub fn Routine.kind_of(edit self, difference: Difference, role: Str, today: Date) -> Text? {
  if @rules.is_empty() or difference.change == :missing { return none }

  item = difference.software
  positions = @fitting.get_or_insert_by(item, () => find_fitting(@rules, item))
  at = try positions.first_where(at => @rules[at].is_in_force(role, today))
  @rules[at].kind
}

// The positions of the rules that fit, in the order of their kinds.
fn find_fitting(rules: [Rule], item: Software) -> List<Int> {
  name = Name(item.name)
  positions = List.filled_by(rules.size, at => at).filter(at => rules[at].target.fits(item, name))
  positions.sorted_by(at => rules[at].kind[..])
}

fn Target.fits(self, item: Software, name: Name) -> Bool {
  match self {
    :products(listed) => listed.has(item)
    :names(pattern) => not item.is_recognized and pattern.fits(name)
  }
}

fn Rule.is_in_force(self, role: Str, today: Date) -> Bool {
  (@role is none or @role == role) and today <= (@until else today)
}
