// Finds a bidder's name in a sheet or a plane's details. The app keeps rivals apart, but those are
// free text, and could give one away by a slip such as "as Corvus asked".
import text_search
import unicode
import server/private_rows { Reader }
import ../share/aircraft { Aircraft }
import ./state { State }

// Some text about a plane that a bidder may be shown.
pub type Passage = sheet(id: Text) | details(Aircraft)

pub data Showing { passage: Passage, bidder_id: Text }

// A name or a short name that a bidder has, or once had. It's a guess if the passage only spells
// it, as "an A check" spells ANA.
pub data Name { text: Text, bidder_id: Text, is_former: Bool, is_guess: Bool = false }

// `names` are those in the passage that belong to other bidders than the one it's shown to.
pub data Mention { shown: Showing, names: List<Name> }

pub fn among(db: State, reader: Reader, plane_id: Str, showings: [Showing]) -> List<Mention> {
  var searched = Map<Passage, List<Name>>(), found = List<Mention>()
  for shown in Set.of(showings) {
    if not searched.has(shown.passage) {
      searched[shown.passage] = names_in(db, reader, plane_id, shown.passage)
    }

    names = searched[shown.passage].filter(name => name.bidder_id != shown.bidder_id)
    if not names.is_empty() { found.push(Mention { shown, names }) }
  }

  found
}

pub fn names_in(db: State, reader: Reader, plane_id: Str, passage: Passage) -> List<Name> {
  readings = readings_of(match passage {
    :sheet(id) => {
      stored = db.sheets.get((plane_id, id)) else return []
      sheet = stored.read(reader) else panic("every private row is the seller's")
      "{sheet.wording.title}\n{sheet.wording.body}"
    }
    :details(it) => "{it.registration}\n{it.model}\n{it.serial_number}\n{it.year_built}"
  })

  db.bidders.all().keys().flat_map(id => names_of(db, reader, id)).filter_map(name => {
    sought = Reading(name.text)
    likenesses = readings.map(it => it.likeness_to(sought))
    if likenesses.has(:as_written) { return name }
    if likenesses.has(:guess) { Name { ..name, is_guess: true } } else { none }
  })
}

// The current ones come first, and none comes twice.
fn names_of(db: State, reader: Reader, bidder_id: Str) -> List<Name> {
  var names = List<Name>()
  current = db.bidders.get(bidder_id) else panic("its id was just listed")
  former = (db.renames.get(bidder_id) else []).reversed().map(rename => rename.was)
  for age, stored in [current] + former {
    firm = stored.read(reader)?.firm else panic("every private row is the seller's")
    for text in [Text(firm.name), Text(firm.short_name)] {
      if not names.any(it => it.text == text) {
        names.push(Name { text, bidder_id, is_former: age > 0 })
      }
    }
  }

  names
}

// ## Comparing the words

// `letters` is `words` without its spaces.
data Reading { words: Text, letters: Text }

fn Reading.new(text: Str) -> Reading {
  words = spaced_words(text)
  Reading { letters: words.replace(" ", ""), words }
}

type Likeness = absent | guess | as_written

// A name in Latin letters has to be whole words, so that "Tern" isn't found in "external". Other
// scripts may not put spaces between words.
fn Reading.likeness_to(self, name: Reading) -> Likeness {
  if name.letters.is_empty() or not @letters.contains(name.letters) { return :absent }
  is_latin = name.words.bytes.all(byte => byte < 128)
  endings = @words.split_text(if is_latin { name.words[..] } else { name.words.trim() }).list()[1..]
  if endings.any(rest => not starts_with_mark(rest)) { return :as_written }

  // A vowel sign on the name's last letter may make another word, or just be its grammar.
  if not endings.is_empty() or @spells(name) { :guess } else { :absent }
}

fn starts_with_mark(text: Str) -> Bool {
  text.chars.first() is some(c) and unicode.mark_category(c) is not none
}

// Whether whole words in a row have just the name's letters.
fn Reading.spells(self, name: Reading) -> Bool {
  var starts = Set<Int>(), end = 0
  for word in @words.words() {
    _ = starts.add(end)
    end += word.size
    if starts.has(end - name.letters.size) and @letters[..end].ends_with(name.letters) {
      return true
    }
  }

  false
}

// A sign such as ² or ⓒ may be part of a name or just stand beside one, so it's read both ways.
fn readings_of(text: Str) -> List<Reading> {
  var without_signs = ""
  for c in text.chars {
    without_signs.push_char(if is_letter_like_sign(c) { ' ' } else { c })
  }

  if without_signs == text { return [Reading(text)] }
  [Reading(text), Reading(without_signs)]
}

fn is_letter_like_sign(c: Char) -> Bool {
  Int(c) >= 128 and writing_of(c) is :no_word and not spaced_words("{c}").is_blank()
}

// Drops case, accents, punctuation and what's invisible, and leaves a space on both sides of each
// word. A word also ends where Latin letters meet another script's.
fn spaced_words(text: Str) -> Text {
  var words = " ", previous = Writing.no_word
  for c in text_search.fold(unstyled("{text} ")).chars {
    if is_ignored_mark(c, previous) { continue }
    writing = writing_of(c)
    if writing != previous and previous is not :no_word { words.push(' ') }
    if writing is not :no_word { words.push_char(without_small_capital(c)) }
    previous = writing
  }

  words
}

// Gives one spelling for every width, letter style and Unicode form.
fn unstyled(text: Str) -> Text {
  var plain = ""
  for c in text.chars {
    if not unicode.is_default_ignorable(c) { plain.push_char(plain_char(c)) }
  }

  unicode.nfkc(plain)
}

// NFKC leaves these as they are, or gets them wrong for a search.
fn plain_char(c: Char) -> Char {
  match c {
    '™' | '℠' => ' '
    // It's what the half-width ﾞ often becomes, and belongs to the kana before it.
    '゛' => '\u{3099}'
    '゜' => '\u{309a}'
    '⒜'..='⒵' => nth_letter(Int(c) - Int('⒜'))
    '🄐'..='🄩' => nth_letter(Int(c) - Int('🄐'))
    '🅐'..='🅩' => nth_letter(Int(c) - Int('🅐'))
    '🅰'..='🆉' => nth_letter(Int(c) - Int('🅰'))
    else => c
  }
}

const small_capitals: List<Char> = "ᴀʙᴄᴅᴇꜰɢʜɪᴊᴋʟᴍɴᴏᴘꞯʀꜱᴛᴜᴠᴡxʏᴢ".chars.list()

fn without_small_capital(c: Char) -> Char {
  if Int(c) >= 128 and small_capitals.find(c) is some(index) { nth_letter(index) } else { c }
}

fn nth_letter(index: Int) -> Char { Char(u8(Int('a') + index)) }

// Many scripts write their vowels and tones as marks. Any other mark is an accent or a decoration,
// such as a stroke or a ring.
fn is_ignored_mark(c: Char, on: Writing) -> Bool {
  kind = unicode.mark_category(c) else return false
  on is not :other_script
    or kind is :enclosing_mark
    or unicode.script(c) is :inherited
    or is_nukta(c)
}

// Indian scripts put this dot under a consonant, and writers often leave it out.
fn is_nukta(c: Char) -> Bool {
  c is '\u{93c}' | '\u{9bc}' | '\u{a3c}' | '\u{abc}' | '\u{b3c}' | '\u{c3c}' | '\u{cbc}'
}

type Writing = latin | other_script | no_word

fn writing_of(c: Char) -> Writing {
  if unicode.mark_category(c) is not none { return :other_script }
  if not (unicode.is_letter(c) or unicode.is_digit(c)) { return :no_word }
  if c.is_digit() or unicode.script(c) is :latin { :latin } else { :other_script }
}
