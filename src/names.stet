// Tidies product names and reads their version numbers. Only spelling is tidied: nothing here
// measures how alike two names are, since that would fold one product into another.
import unicode

const trademarks: List<Text> = ["(r)", "(tm)", "®", "™"]
const separators: List<Text> = ["(", ")", ","]
const dashes: List<Text> = ["-", "–", "—"]

// Languages are listed, and not matched by their form, which "wi-fi" has too.
const packaging: Set<Text> = Set.of([
  "x64", "x86", "x86_64", "amd64", "arm64", "32-bit", "64-bit",
  "en-us", "en-gb", "de-de", "es-es", "fr-fr", "it-it", "ja-jp", "nl-nl", "pt-br", "zh-cn",
])

// Splits a name into lower-case words, without trademark signs, parentheses, commas or lone dashes.
// Other punctuation stays, because Notepad++ isn't Notepad.
pub fn words(name: Str) -> List<Text> {
  var tidy = unicode.name_key(without_trademarks(name))
  for mark in separators { tidy = tidy.replace(mark, " ") }
  unicode.words(tidy).filter(word => not dashes.has(word)).map(word => copy word)
}

// A sign stands for a space if a word could begin right after it, as in "Java(TM)8". Any other is
// as if it weren't there, even inside another sign or between a letter and its accent.
fn without_trademarks(name: Str) -> Text {
  var kept = "", follows_sign = false
  for char in name.chars {
    if follows_sign and can_begin_word(char) { kept.push(' ') }
    kept.push_char(char)
    follows_sign = char is ')' | '®' | '™' and drop_final_sign(edit kept)
  }

  kept
}

// Returns false if the text doesn't end with a trademark sign.
fn drop_final_sign(edit text: Text) -> Bool {
  sign = trademarks.first_where(each => text.last_bytes(each.size).equals_no_case_ascii(each))
    else return false
  text.truncate(text.size - sign.size)
  true
}

fn can_begin_word(char: Char) -> Bool {
  unicode.is_letter(char) or unicode.is_digit(char) or char is '#' | '*'
}

// A tidied name. Its tags only say which processor or language an installer was for, so they're
// kept apart from its other words, and have no place or order.
pub data Name { words: List<Text>, tags: Set<Text> }

pub fn Name.new(written: Str) -> Name {
  tidy = words(written)
  Name {
    words: tidy.filter(word => not packaging.has(word)),
    tags: Set.of(tidy.filter(word => packaging.has(word))),
  }
}

// Whether this is a version number, such as 8 or 3.12.1.
pub fn is_number(word: Str) -> Bool {
  word.split('.').all(part => not part.is_empty() and part.bytes.all(byte => byte.is_digit()))
}

// Whether a version belongs to a series, as 3.1 and 3.1.4 belong to 3.1, and 3.12 doesn't. Every
// version belongs to the empty series.
pub fn is_in_series(version: Str, series: Str) -> Bool {
  rest = version.strip_prefix(series) else return false
  series.is_empty() or rest.is_empty() or rest.starts_with(".") or rest.starts_with(" ")
}
