// Decides whether a name is in some text, in any script. It knows nothing of the sale.
//
// spelling.stet compares names too, by other rules, and the two mustn't be merged. A miss here
// gives a rival away for good, so this also looks past accents and decorations, and reports a
// guess. It has to know where words end too, since a name is only a small part of the text.
import text_search
import unicode

// It's a `guess` if whole words in a row only spell the name, as "an A check" spells ANA, or if the
// name has one more vowel sign on its last letter, as जेटी has for जेट.
pub type Likeness = absent | guess | as_written

// A text that's ready to be searched for any number of names.
pub type Searchable { forms: List<PlainText> }

// A sign such as ² or ⓒ may be part of a name or just stand beside one, so it's read both ways.
pub fn Searchable.new(text: Str) -> Searchable {
  var without_signs = ""
  for c in text.chars {
    without_signs.push_char(if is_letter_like_sign(c) { ' ' } else { c })
  }

  if without_signs == text { return Searchable { forms: [PlainText(text)] } }
  Searchable { forms: [PlainText(text), PlainText(without_signs)] }
}

pub fn Searchable.likeness_to(self, name: Str) -> Likeness {
  sought = PlainText(name)
  likenesses = @forms.map(it => it.likeness_to(sought))
  if likenesses.has(:as_written) { return :as_written }
  if likenesses.has(:guess) { :guess } else { :absent }
}

// ## Comparing words

// `letters` is `words` without its spaces.
data PlainText { words: Text, letters: Text }

fn PlainText.new(text: Str) -> PlainText {
  words = spaced_words(text)
  PlainText { letters: words.replace(" ", ""), words }
}

// A name in Latin letters has to be whole words, so that "Tern" isn't found in "external". Other
// scripts may not put spaces between words.
fn PlainText.likeness_to(self, name: PlainText) -> Likeness {
  if name.letters.is_empty() or not @letters.contains(name.letters) { return :absent }
  is_latin = name.words.bytes.all(byte => byte < 128)
  endings = @words.split_text(if is_latin { name.words[..] } else { name.words.trim() }).list()[1..]
  if endings.any(rest => not starts_with_mark(rest)) { return :as_written }

  // A vowel sign on the name's last letter may make another word, or just be its grammar.
  if not endings.is_empty() or @spells(name) { :guess } else { :absent }
}

fn starts_with_mark(text: Str) -> Bool {
  text.chars.first() is some(c) and unicode.mark_category(c) is not none
}

// Whether whole words in a row have just the name's letters.
fn PlainText.spells(self, name: PlainText) -> Bool {
  var starts = Set<Int>(), end = 0
  for word in @words.words() {
    _ = starts.add(end)
    end += word.size
    if starts.has(end - name.letters.size) and @letters[..end].ends_with(name.letters) {
      return true
    }
  }

  false
}

// ## Making text plain

fn is_letter_like_sign(c: Char) -> Bool {
  Int(c) >= 128 and writing_of(c) is :no_word and not spaced_words("{c}").is_blank()
}

// Drops case, accents, punctuation and what's invisible, and leaves a space on both sides of each
// word. A word also ends where Latin letters meet another script's.
fn spaced_words(text: Str) -> Text {
  var words = " ", previous = Writing.no_word
  for c in text_search.fold(unstyled("{text} ")).chars {
    if is_ignored_mark(c, previous) { continue }
    writing = writing_of(c)
    if writing != previous and previous is not :no_word { words.push(' ') }
    if writing is not :no_word { words.push_char(without_small_capital(c)) }
    previous = writing
  }

  words
}

// Gives one spelling for every width, letter style and Unicode form.
fn unstyled(text: Str) -> Text {
  var plain = ""
  for c in text.chars {
    if not unicode.is_default_ignorable(c) { plain.push_char(plain_char(c)) }
  }

  unicode.nfkc(plain)
}

// NFKC leaves these as they are, or gets them wrong for a search.
fn plain_char(c: Char) -> Char {
  match c {
    '™' | '℠' => ' '
    // It's what the half-width ﾞ often becomes, and belongs to the kana before it.
    '゛' => '\u{3099}'
    '゜' => '\u{309a}'
    '⒜'..='⒵' => nth_letter(Int(c) - Int('⒜'))
    '🄐'..='🄩' => nth_letter(Int(c) - Int('🄐'))
    '🅐'..='🅩' => nth_letter(Int(c) - Int('🅐'))
    '🅰'..='🆉' => nth_letter(Int(c) - Int('🅰'))
    else => c
  }
}

const small_capitals: List<Char> = "ᴀʙᴄᴅᴇꜰɢʜɪᴊᴋʟᴍɴᴏᴘꞯʀꜱᴛᴜᴠᴡxʏᴢ".chars.list()

fn without_small_capital(c: Char) -> Char {
  if Int(c) >= 128 and small_capitals.find(c) is some(index) { nth_letter(index) } else { c }
}

fn nth_letter(index: Int) -> Char { Char(u8(Int('a') + index)) }

// Many scripts write their vowels and tones as marks. Any other mark is an accent or a decoration,
// such as a stroke or a ring.
fn is_ignored_mark(c: Char, on: Writing) -> Bool {
  kind = unicode.mark_category(c) else return false
  on is not :other_script
    or kind is :enclosing_mark
    or unicode.script(c) is :inherited
    or is_nukta(c)
}

// Indian scripts put this dot under a consonant, and writers often leave it out.
fn is_nukta(c: Char) -> Bool {
  c is '\u{93c}' | '\u{9bc}' | '\u{a3c}' | '\u{abc}' | '\u{b3c}' | '\u{c3c}' | '\u{cbc}'
}

type Writing = latin | other_script | no_word

fn writing_of(c: Char) -> Writing {
  if unicode.mark_category(c) is not none { return :other_script }
  if not (unicode.is_letter(c) or unicode.is_digit(c)) { return :no_word }
  if c.is_digit() or unicode.script(c) is :latin { :latin } else { :other_script }
}
