// Decides whether two planes or two bidders have the same name. Names are often pasted from other
// documents.
//
// name_matching.stet looks for a name in a text by looser rules, and the two mustn't be merged. A
// match here keeps a real plane or firm out of the sale, and nobody can overrule it. So accents
// count, and there are no guesses. It compares whole names, so it doesn't matter where words end.
import unicode

// Only letters and digits count, in any case or width. Spaces and dashes come in many kinds that
// look the same, and some characters can't be seen at all.
pub fn is_same_name(a: Str, b: Str) -> Bool { key_of(a) == key_of(b) }

fn key_of(name: Str) -> Text {
  var letters = ""
  for c in unicode.nfkc(name).chars {
    if unicode.is_word_char(c) and not unicode.is_default_ignorable(c) { letters.push_char(c) }
  }

  unicode.name_key(letters)
}
