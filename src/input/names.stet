// How the names of actors and locations are matched.
import unicode

const dot_above = '\u{307}'

// Two names have the same key if they differ only in case, in spaces at either end, or in how an
// accent was typed. Turkish pairs I with ı and İ with i, so those four are one letter.
pub fn name_key(name: Str) -> Text {
  folded = unicode.name_key(name)
  if not folded.chars.any(c => c == 'ı' or c == dot_above) { return folded }

  var plain = "", is_on_i = false
  for c in unicode.nfd(folded).chars {
    if is_on_i and c == dot_above { continue }
    is_on_i = c is 'i' | 'ı' or (is_on_i and goes_before_dot(c))
    plain.push_char(if c == 'ı' { 'i' } else { c })
  }

  unicode.name_key(plain)
}

// The normal form puts an accent that's under a letter between that letter and its dot.
fn goes_before_dot(c: Char) -> Bool { not unicode.nfd("{dot_above}{c}").starts_with("{dot_above}") }
