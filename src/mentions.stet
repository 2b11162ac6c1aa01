// Finds a bidder's name in a sheet or a plane's details. The app keeps rivals apart, but those are
// free text, and could give one away by a slip such as "as Corvus asked".
import text_search
import unicode
import server/private_rows { Reader }
import ../share/aircraft { Aircraft }
import ./state { State }

// Some text about a plane that a bidder may be shown.
pub type Passage = sheet(id: Text) | details(Aircraft)

pub data Showing { passage: Passage, bidder_id: Text }

// A name or a short name that a bidder has, or once had.
pub data Name { text: Text, bidder_id: Text, is_former: Bool }

// `names` are those in the passage that belong to other bidders than the one it's shown to.
pub data Mention { shown: Showing, names: List<Name> }

pub fn among(db: State, reader: Reader, plane_id: Str, showings: [Showing]) -> List<Mention> {
  var searched = Map<Passage, List<Name>>(), found = List<Mention>()
  for shown in Set.of(showings) {
    if not searched.has(shown.passage) {
      searched[shown.passage] = names_in(db, reader, plane_id, shown.passage)
    }

    names = searched[shown.passage].filter(name => name.bidder_id != shown.bidder_id)
    if not names.is_empty() { found.push(Mention { shown, names }) }
  }

  found
}

pub fn names_in(db: State, reader: Reader, plane_id: Str, passage: Passage) -> List<Name> {
  text = spaced_words(match passage {
    :sheet(id) => {
      stored = db.sheets.get((plane_id, id)) else return []
      sheet = stored.read(reader) else panic("every private row is the seller's")
      "{sheet.wording.title}\n{sheet.wording.body}"
    }
    :details(it) => "{it.registration}\n{it.model}\n{it.serial_number}\n{it.year_built}"
  })

  db.bidders.all()
    .keys()
    .flat_map(id => names_of(db, reader, id).filter(it => has_name(text, it.text)))
}

// The current ones come first, and none comes twice.
fn names_of(db: State, reader: Reader, bidder_id: Str) -> List<Name> {
  var names = List<Name>()
  current = db.bidders.get(bidder_id) else panic("its id was just listed")
  former = (db.renames.get(bidder_id) else []).reversed().map(rename => rename.was)
  for age, stored in [current] + former {
    firm = stored.read(reader)?.firm else panic("every private row is the seller's")
    for text in [Text(firm.name), Text(firm.short_name)] {
      if not names.any(it => it.text == text) {
        names.push(Name { text, bidder_id, is_former: age > 0 })
      }
    }
  }

  names
}

// A name in Latin letters has to be whole words, so that "Tern" isn't found in "external". Other
// scripts may not put spaces between words.
fn has_name(spaced_text: Str, name: Str) -> Bool {
  words = spaced_words(name)
  if words.is_blank() { return false }
  is_latin = words.bytes.all(byte => byte < 128)
  spaced_text.contains(if is_latin { words[..] } else { words.trim() })
}

// Drops case, accents, punctuation and what's invisible, and leaves a space on both sides of each
// word. A word also ends where Latin letters meet another script's.
fn spaced_words(text: Str) -> Text {
  var words = " ", previous = Writing.no_word
  for c in text_search.fold("{text} ").chars {
    if unicode.is_default_ignorable(c) { continue }
    writing = writing_of(c)
    if writing != previous and previous is not :no_word { words.push(' ') }
    if writing is not :no_word { words.push_char(c) }
    previous = writing
  }

  words
}

type Writing = latin | other_script | no_word

fn writing_of(c: Char) -> Writing {
  if not (unicode.is_letter(c) or unicode.is_digit(c)) { return :no_word }
  if c.is_digit() or unicode.script(c) is :latin { :latin } else { :other_script }
}
