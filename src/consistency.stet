// How the saved rows agree with one another. A new build checks all the rows when it starts, and
// every change is proved to keep them so. Other proofs may therefore assume `is_consistent`.
import server/private_rows
import server/saved_state { Checks }
import ../share/firm { Firm }
import ../share/question { QuestionText }
import ./access
import ./state { EntryKey, QuestionKey, ReleaseKey, seller, Sheet, SheetKey, State }

pub fn corrections_follow_originals(before: State, after: State) -> Bool {
  after.releases.all_changes(before.releases, (key, _, new_release) => {
    new_release is none or has_original(after, key)
  })
}

fn has_original(db: State, key: ReleaseKey) -> Bool {
  original = access.original_of(db, key.0, key.1) else return true
  db.releases.has((key.0, original, key.2))
}

// At a start `before` is empty. This walks every row, so it's skipped once the sale has a plane.
pub fn check_at_start(before: State, after: State, edit checks: Checks) {
  claim if before.planes.size() == 0 and checks.have_passed() { is_consistent(after) }

  checks.guard_rule(
    "the saved rows agree with one another",
    before.planes.size() > 0 or all_rows_agree(after),
  )
}

fn all_rows_agree(db: State) -> Bool {
  claim result == is_consistent(db)

  db.releases.all().keys().all(key => {
    has_original(db, key) and db.sheets.has((key.0, key.1)) and db.entries.has((key.0, key.2))
  })
    and db.entries.all().keys().all(key => db.planes.has(key.0) and db.bidders.has(key.1))
    and db.seats.all().values().all(seat => db.bidders.has(seat.bidder_id))
    and db.sheets.all().keys().all(key => db.sheets.get(key)?.owner == seller)
    and db.bidders.all().keys().all(id => db.bidders.get(id)?.owner == seller)
}

// ## What proofs may assume

pub spec fn is_consistent(db: State) -> Bool {
  has_every_original(db) and has_every_reference(db) and is_all_the_sellers(db)
}

spec fn has_every_original(db: State) -> Bool {
  every key: ReleaseKey {
    if db.releases.row(key) is not none
        and saved_sheet(db, (key.0, key.1))?.corrects is some(original) {
      db.releases.row((key.0, original, key.2)) is not none
    }
  }
}

spec fn has_every_reference(db: State) -> Bool {
  (every key: ReleaseKey {
    if db.releases.row(key) is not none {
      db.sheets.row((key.0, key.1)) is not none and db.entries.row((key.0, key.2)) is not none
    }
  })
    and (every id: Text {
      if db.seats.row(id) is some(seat) { db.bidders.row(seat.bidder_id) is not none }
    })
    and every key: EntryKey {
      if db.entries.row(key) is not none {
        db.planes.row(key.0) is not none and db.bidders.row(key.1) is not none
      }
    }
}

spec fn is_all_the_sellers(db: State) -> Bool {
  (every key: SheetKey {
    if db.sheets.row(key) is some(stored) { stored.owner == seller }
  })
    and every id: Text {
      if db.bidders.row(id) is some(stored) { stored.owner == seller }
    }
}

pub spec fn saved_sheet(db: State, key: SheetKey) -> Sheet? {
  (try db.sheets.row(key)).read(private_rows.read_as(seller))
}

// Its text, and when it was asked.
pub spec fn saved_question(db: State, key: QuestionKey) -> (QuestionText, Moment)? {
  question = try db.questions.row(key)
  (try question.text.read(private_rows.read_as(seller)), question.at)
}

pub spec fn saved_firm(db: State, bidder_id: Str) -> Firm? {
  (try db.bidders.row(bidder_id)).read(private_rows.read_as(seller))?.firm
}

pub spec fn are_short_names(db: State, names: [Text], bidder_ids: [Text]) -> Bool {
  names.size == bidder_ids.size
    and every i in 0..names.size { saved_firm(db, bidder_ids[i])?.short_name == names[i] }
}

pub proof fn a_new_sale_is_consistent() { claim is_consistent(State {}) }
