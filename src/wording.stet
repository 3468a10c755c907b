// Puts software and differences into words for a terminal.
import unicode
import ./account { Standing }
import ./exceptions { Exception }
import ./software { Change, Difference, Software }
import ./suites { Suite }

const line_width = 100

// Spells out each character that's invisible or could control the terminal, so that a name can
// neither pass for another one nor forge a line of the report.
pub fn visible(text: Str) -> Text {
  var shown = ""
  for char in text.chars {
    if char.is_unsafe_to_print() or unicode.is_default_ignorable(char) {
      shown.add("<U+{Int(char).hex(4).upper_ascii()}>")
    } else {
      shown.push_char(char)
    }
  }

  shown
}

// A line for each whole suite, and one for each other item.
pub fn software_lines(items: Set<Software>, known: [Suite]) -> List<Text> {
  condensed = suites.condense(items, known)
  condensed.suites.map(suite => suite_line(suite))
    + condensed.others.keys().sorted().map(item => item_line(item, known))
}

fn suite_line(suite: Suite) -> Text {
  "{suite.name} (suite of {suite.components.map(item => item.name).sorted().join(", ")})"
}

pub fn item_name(item: Software) -> Text {
  if item.is_recognized { item.name } else { "\"{item.name}\" (unrecognized)" }
}

fn item_line(item: Software, known: [Suite]) -> Text {
  if not item.is_recognized { return item_name(item) }
  owners = known.filter(suite => suite.components.has(item)).map(suite => suite.name)
  if owners.is_empty() { item.name } else { "{item.name} (part of {owners.join(", ")})" }
}

pub fn difference_lines(differences: [Difference], known: [Suite]) -> List<Text> {
  Change.all.flat_map(change => {
    items = software.with_change(differences, change)
    software_lines(Set.of(items), known).map(line => "{change.name.pad_end(7)}  {line}")
  })
}

// What follows a difference, on its line.
pub fn remark(standing: Standing) -> Text {
  match standing {
    :excused(exception) => " [excused until {terms(exception)}]"
    :routine(kind) => " [routine: {kind}]"
    :expired(exception) => " [exception ended {terms(exception)}]"
    :unexcused => ""
  }
}

fn terms(exception: Exception) -> Text {
  if exception.reason.is_empty() { return "{exception.until}" }
  "{exception.until}: {exception.reason}"
}

// Lists names after a label, on as many lines as they need. No name is split.
pub fn name_lines(label: Str, names: [Text]) -> List<Text> {
  var lines = List<Text>(), line = "{label}:"
  for at, name in names {
    piece = if at + 1 < names.size { " {name}," } else { " {name}" }
    if unicode.display_width(line + piece) > line_width { lines.push(replace(edit line, "   ")) }
    line.add(piece)
  }

  lines + [line]
}
