// Who may see and do what. Queries and mutations get their rows from these functions, and don't
// test the user themselves.
import calls
import server/backend { Staff, User }
import server/private_rows { Private, Reader }
import ../share/aircraft { Aircraft }
import ../share/firm { Firm }
import ../share/question { QuestionText }
import ./consistency { are_short_names, saved_firm, saved_question, saved_sheet }
import ./mentions { Mention, Name, Passage, Showing }
import ./roles { Role }
import ./state {
  Entry, EntryKey, Plane, Question, QuestionKey, Release, ReleaseKey, seller, Sheet, State,
}

pub fn is_on_team(rank: Int) -> Bool { rank >= Role.team.rank() }
pub fn is_lead(rank: Int) -> Bool { rank >= Role.lead.rank() }

// Returns the id of the sheet that this one corrects. It needs no caller, so that a rule can ask.
pub fn original_of(db: State, plane_id: Str, sheet_id: Str) -> Text? {
  claim result == saved_sheet(db, (plane_id, sheet_id))?.corrects

  stored = try db.sheets.get((plane_id, sheet_id))
  stored.read(private_rows.read_as(seller))?.corrects
}

// ## The deal team

// A caller who is on the deal team, and so may see the whole sale. Only `team` makes one.
pub check Team { pub readonly user_id: Text, reader: Reader } where reader.owner == seller

pub fn team(db: State, staff: Staff) -> Team {
  // Even if they were somehow given a role, someone who acts for a bidder isn't let in.
  claim succeeds == not db.seats.has(staff.id)

  if db.seats.has(staff.id) { fail calls.forbidden("That's only for the deal team.") }
  Team { user_id: staff.id, reader: private_rows.read_as(seller) }
}

pub fn check_is_lead(rank: Int) {
  claim succeeds == (rank >= Role.lead.rank())

  if not is_lead(rank) { fail calls.forbidden("Only a deal lead can do that.") }
}

pub fn Team.plane(self, db: State, id: Str) -> Plane {
  db.planes.get(id) else fail calls.not_found("That plane isn't in the sale.")
}

pub fn Team.aircraft_at(self, db: State, id: Str, revision: Int) -> Aircraft {
  db.aircraft_at(id, revision) else fail calls.not_found("That plane isn't in the sale.")
}

// Anything that changes a plane, its bidders or its sheets asks for it here.
pub fn Team.open_plane(self, db: State, id: Str) -> Plane {
  plane = @plane(db, id)
  if plane.closing is not none {
    fail calls.invalid(
      "Bidding on {plane.aircraft.registration} has closed, so it can't be changed."
    )
  }

  plane
}

pub fn Team.bidder(self, db: State, id: Str) -> Firm {
  claim succeeds == (db.bidders.row(id) is not none)
  claim if succeeds { result == saved_firm(db, id) }

  @unwrap(db.bidders.get(id) else fail calls.not_found("That bidder isn't in the sale.")).firm
}

// What the bidder was called after that many renames.
pub fn Team.bidder_at(self, db: State, id: Str, naming: Int) -> Firm {
  @unwrap(db.bidder_at(id, naming) else fail calls.not_found("That bidder isn't in the sale.")).firm
}

// By id, in the order that they were added.
pub fn Team.bidders(self, db: State) -> Map<Text, Firm> {
  Map.of(db.bidders.all().to_list(), ((id, stored)) => (id, @unwrap(stored).firm))
}

pub fn Team.short_names(self, db: State, bidder_ids: [Text]) -> List<Text> {
  claim succeeds == every id in bidder_ids { db.bidders.row(id) is not none }
  claim if succeeds { are_short_names(db, result, bidder_ids) }

  bidder_ids.map(id => Text(@bidder(db, id).short_name))
}

pub fn Team.sheet(self, db: State, plane_id: Str, id: Str) -> Sheet {
  @unwrap(
    db.sheets.get((plane_id, id)) else fail calls.not_found(
      "That sheet doesn't exist. It may have been a draft that was deleted."
    )
  )
}

pub fn Team.question(self, db: State, key: QuestionKey) -> Question {
  db.questions.get(key) else fail calls.not_found("That question doesn't exist.")
}

pub fn Team.names_in(self, db: State, plane_id: Str, passage: Passage) -> List<Name> {
  mentions.names_in(db, @reader, plane_id, passage)
}

pub fn Team.mentions(self, db: State, plane_id: Str, showings: [Showing]) -> List<Mention> {
  mentions.among(db, @reader, plane_id, showings)
}

pub fn Team.unwrap<T: Copy + Owned>(self, stored: Private<T>) -> T {
  stored.read(@reader) else panic("every private row is the seller's")
}

// ## A bidder's room

// This opens one bidder's room. Only that bidder's people and the team can get one.
pub check RoomKey { pub readonly bidder_id: Text }

pub fn own_room(db: State, user: User) -> RoomKey {
  claim if succeeds { db.seats.row(user.id)?.bidder_id == result.bidder_id }

  seat = db.seats.get(user.id) else fail calls.forbidden("Only a bidder's people have a room.")
  RoomKey { bidder_id: seat.bidder_id }
}

pub fn Team.room_key(self, db: State, bidder_id: Str) -> RoomKey {
  _ = @bidder(db, bidder_id)
  RoomKey { bidder_id }
}

pub fn RoomKey.firm(self, db: State) -> Firm {
  stored = db.bidders.get(@bidder_id) else fail calls.not_found()
  stored.read(private_rows.read_as(seller))?.firm else panic("every private row is the seller's")
}

pub fn RoomKey.entries(self, db: State) -> List<(EntryKey, Entry)> {
  claim every (key, entry) in result { key.1 == @bidder_id and db.entries.row(key) == entry }
  claim every key: EntryKey {
    if key.1 == @bidder_id and db.entries.row(key) is some(entry) { result.has((key, entry)) }
  }

  claim result.strictly_sorted((a, b) => a.0 < b.0)

  db.entries.all_with_key(it => it.bidder, @bidder_id).to_list()
}

pub fn RoomKey.releases(self, db: State) -> List<(ReleaseKey, Release)> {
  claim every (key, release) in result { key.2 == @bidder_id and db.releases.row(key) == release }
  claim every key: ReleaseKey {
    if key.2 == @bidder_id and db.releases.row(key) is some(release) { result.has((key, release)) }
  }

  claim result.strictly_sorted((a, b) => a.0 < b.0)

  db.releases.all_with_key(it => it.bidder, @bidder_id).to_list()
}

pub fn RoomKey.release(self, db: State, number: Int) -> (ReleaseKey, Release) {
  @releases(db).first_where(((_, release)) => release.number == number)
    else fail calls.not_found("That sheet isn't in your room.")
}

// This is the only way in which a bidder's people can read a sheet.
pub fn RoomKey.released_sheet(self, db: State, plane_id: Str, sheet_id: Str) -> Sheet? {
  spec is_released = db.releases.row((plane_id, sheet_id, @bidder_id)) is not none
  claim result == if is_released { saved_sheet(db, (plane_id, sheet_id)) } else { none }

  if not db.releases.has((plane_id, sheet_id, @bidder_id)) { return none }
  stored = try db.sheets.get((plane_id, sheet_id))
  stored.read(private_rows.read_as(seller))
}

pub fn RoomKey.question_keys(self, db: State, plane_id: Str) -> List<QuestionKey> {
  claim every key in result {
    key.0 == plane_id and key.1 == @bidder_id and db.questions.row(key) is not none
  }

  claim every key: QuestionKey {
    if key.0 == plane_id and key.1 == @bidder_id and db.questions.row(key) is not none {
      result.has(key)
    }
  }

  claim result.strictly_sorted((a, b) => a < b)

  db.questions.all().under((plane_id, @bidder_id)).keys()
}

// This is the only way in which a bidder's people can read a question. It has when that was asked.
pub fn RoomKey.question(self, db: State, plane_id: Str, number: Int) -> (QuestionText, Moment)? {
  claim result == saved_question(db, (plane_id, @bidder_id, number))

  question = try db.questions.get((plane_id, @bidder_id, number))
  (try question.text.read(private_rows.read_as(seller)), question.at)
}
