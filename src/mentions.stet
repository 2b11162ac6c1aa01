// Finds a bidder's name in a sheet. The app keeps rivals apart, but a sheet is free text, and could
// give one away by a slip such as "as Corvus asked".
import text_search
import unicode
import ../share/firm { Firm }
import ../share/wording { Wording }

// Returns the short names of the firms that the sheet names, by either of their names.
pub fn named_in(sheet: Wording, firms: [Firm]) -> List<Text> {
  text = spaced_words("{sheet.title}\n{sheet.body}")
  named = firms.filter(firm => has_name(text, firm.name) or has_name(text, firm.short_name))
  named.map(firm => Text(firm.short_name))
}

// A name in Latin letters has to be whole words, so that "Tern" isn't found in "external". Other
// scripts may not put spaces between words.
fn has_name(spaced_text: Str, name: Str) -> Bool {
  words = spaced_words(name)
  if words.is_blank() { return false }
  is_latin = words.bytes.all(byte => byte < 128)
  spaced_text.contains(if is_latin { words[..] } else { words.trim() })
}

// Drops case, accents and punctuation, and leaves a space on both sides of each word.
fn spaced_words(text: Str) -> Text {
  folded = text_search.fold(text)
  words = unicode.split_where(folded, c => not (unicode.is_letter(c) or unicode.is_digit(c)))
  " {words.filter(word => not word.is_empty()).join(" ")} "
}
