// Compares the names of planes and bidders, which are often pasted from other documents.
import unicode

// Only letters and digits count, in any case or width. Spaces and dashes come in many kinds that
// look the same, and some characters can't be seen at all.
pub fn is_same_name(a: Str, b: Str) -> Bool { key_of(a) == key_of(b) }

fn key_of(name: Str) -> Text {
  var letters = ""
  for c in unicode.nfkc(name).chars {
    if unicode.is_word_char(c) and not unicode.is_default_ignorable(c) { letters.push_char(c) }
  }

  unicode.name_key(letters)
}
