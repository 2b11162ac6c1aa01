// Finds which bidders a sheet or a plane's details name. The app keeps rivals apart, but those are
// free text, and could give one away by a slip such as "as Corvus asked". name_matching.stet
// decides what counts as a name.
import server/private_rows { Reader }
import ../share/aircraft { Aircraft }
import ./name_matching { Searchable }
import ./state { State }

// Some text about a plane that a bidder may be shown.
pub type Passage = sheet(id: Text) | details(Aircraft)

pub data Showing { passage: Passage, bidder_id: Text }

// A name or a short name that a bidder has, or once had. It's a guess if the passage only spells
// it, as "an A check" spells ANA, or has one more vowel sign on its last letter, as जेटी has for जेट.
pub data Name { text: Text, bidder_id: Text, is_former: Bool, is_guess: Bool = false }

// `names` are those in the passage that belong to other bidders than the one it's shown to.
pub data Mention { shown: Showing, names: List<Name> }

pub fn among(db: State, reader: Reader, plane_id: Str, showings: [Showing]) -> List<Mention> {
  var searched = Map<Passage, List<Name>>(), found = List<Mention>()
  for shown in Set.of(showings) {
    if not searched.has(shown.passage) {
      searched[shown.passage] = names_in(db, reader, plane_id, shown.passage)
    }

    names = searched[shown.passage].filter(name => name.bidder_id != shown.bidder_id)
    if not names.is_empty() { found.push(Mention { shown, names }) }
  }

  found
}

pub fn names_in(db: State, reader: Reader, plane_id: Str, passage: Passage) -> List<Name> {
  text = Searchable(match passage {
    :sheet(id) => {
      stored = db.sheets.get((plane_id, id)) else return []
      sheet = stored.read(reader) else panic("every private row is the seller's")
      "{sheet.wording.title}\n{sheet.wording.body}"
    }
    :details(it) => "{it.registration}\n{it.model}\n{it.serial_number}\n{it.year_built}"
  })

  db.bidders.all().keys().flat_map(id => names_of(db, reader, id)).filter_map(name => {
    match text.likeness_to(name.text) {
      :as_written => name
      :guess => Name { ..name, is_guess: true }
      :absent => none
    }
  })
}

// The current ones come first, and none comes twice.
fn names_of(db: State, reader: Reader, bidder_id: Str) -> List<Name> {
  var names = List<Name>()
  current = db.bidders.get(bidder_id) else panic("its id was just listed")
  former = (db.renames.get(bidder_id) else []).reversed().map(rename => rename.was)
  for age, stored in [current] + former {
    firm = stored.read(reader)?.firm else panic("every private row is the seller's")
    for text in [Text(firm.name), Text(firm.short_name)] {
      if not names.any(it => it.text == text) {
        names.push(Name { text, bidder_id, is_former: age > 0 })
      }
    }
  }

  names
}
