// Finds a bidder's name in a sheet. The app keeps rivals apart, but a sheet is free text, and could
// give one away by a slip such as "as Corvus asked".
import text_search
import unicode
import ../share/firm { Firm }
import ../share/wording { Wording }

// Returns the short names of the firms that the sheet names, by either of their names.
pub fn named_in(sheet: Wording, firms: [Firm]) -> List<Text> {
  text = spaced_words("{sheet.title}\n{sheet.body}")
  named = firms.filter(firm => has_name(text, firm.name) or has_name(text, firm.short_name))
  named.map(firm => Text(firm.short_name))
}

// A name in Latin letters has to be whole words, so that "Tern" isn't found in "external". Other
// scripts may not put spaces between words.
fn has_name(spaced_text: Str, name: Str) -> Bool {
  words = spaced_words(name)
  if words.is_blank() { return false }
  is_latin = words.bytes.all(byte => byte < 128)
  spaced_text.contains(if is_latin { words[..] } else { words.trim() })
}

// Drops case, accents, punctuation and what's invisible, and leaves a space on both sides of each
// word. A word also ends where Latin letters meet another script's.
fn spaced_words(text: Str) -> Text {
  var words = " ", previous = Writing.no_word
  for c in text_search.fold("{text} ").chars {
    if unicode.is_default_ignorable(c) { continue }
    writing = writing_of(c)
    if writing != previous and previous is not :no_word { words.push(' ') }
    if writing is not :no_word { words.push_char(c) }
    previous = writing
  }

  words
}

type Writing = latin | other_script | no_word

fn writing_of(c: Char) -> Writing {
  if not (unicode.is_letter(c) or unicode.is_digit(c)) { return :no_word }
  if c.is_digit() or unicode.script(c) is :latin { :latin } else { :other_script }
}
