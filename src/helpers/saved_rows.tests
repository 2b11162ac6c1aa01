// Sales that are built row by row, with no server, and the means to try the rules on them.
import server/private_rows { Private }
import server/saved_state
import ../../share/aircraft { Aircraft }
import ../../share/firm { Firm }
import ../../share/question { QuestionText }
import ../../share/wording { Wording }
import ../roles { Role }
import ../state {
  Bidder, Closing, Entry, Fate, Outcome, Plane, Question, QuestionKey, Release, Revision, Seat,
  seller, Sheet, State,
}

pub const released_at = Moment.from_seconds(1_000_000)

pub const five_days_on = released_at + 120h

pub const a320 = Aircraft {
  registration: "EI-GXA",
  model: "A320",
  serial_number: "1",
  year_built: 2014,
}

pub const by_tom = Release { at: released_at, by_id: "tom", number: 1 }

pub const first_revision = Revision {
  at: released_at,
  by_id: "tom",
  was: Aircraft { ..a320, registration: "EI-OLD" },
}

pub const first_question: QuestionKey = ("a320", "tern", 1)

pub fn sheet_titled(title: Str) -> Private<Sheet> {
  Private(seller, Sheet { wording: Wording { title, body: "As inspected." }, author_id: "tom" })
}

pub fn bidder_named(name: Str) -> Private<Bidder> {
  Private(seller, Bidder { firm: Firm { name: "{name} Air", short_name: name } })
}

pub fn question_saying(text: QuestionText) -> Question {
  Question { text: Private(seller, text), at: released_at, by_id: "tom", naming: 0, order: 0 }
}

pub fn outcome_of(fate: Fate) -> Outcome {
  Outcome { fate, at: released_at, by_id: "tom", naming: 0 }
}

// ## Sales

// Tern and Corvus are bidding on the A320, and Halcyon has withdrawn. Only Tern has the sheet about
// its engines, and the one about its lease is a draft.
pub fn sample_state() -> State {
  var db = State {}
  db.planes.insert("a320", Plane { aircraft: a320, minimum_days: 5 })
  db.seats.insert("tia", Seat { bidder_id: "tern" })
  for id in ["tern", "corvus", "halcyon"] {
    db.entries.insert(("a320", id), Entry { is_withdrawn: id == "halcyon", since: released_at })
  }

  for id in ["engines", "lease"] { db.sheets.insert(("a320", id), sheet_titled(id)) }
  db.releases.insert(("a320", "engines", "tern"), by_tom)
  db
}

pub fn evened_state() -> State {
  var db = sample_state()
  db.releases.insert(("a320", "engines", "corvus"), by_tom)
  for id in ["tern", "corvus"] { db.arrivals.insert(id, released_at) }
  db
}

// Tom acts for Tern here.
pub fn seated_state() -> State {
  var db = evened_state()
  db.seats.insert("tom", Seat { bidder_id: "tern" })
  db
}

pub fn asked_state() -> State {
  var db = seated_state()
  db.questions.insert(first_question, question_saying("Why?"))
  db
}

pub fn with_cut_off(before: State, at: Moment?) -> State {
  var db = copy before
  _ = db.planes.update("a320", plane => plane.cut_off = at)
  db
}

pub fn close_at(edit db: State, at: Moment) {
  _ = db.planes.update("a320", plane => plane.closing = Closing { at, by_id: "tom" })
}

// ## Trying the rules

// Returns the name of the rule that stops Tom from making this edit, if one does.
pub fn broken_by(
  make_edit: fn(edit State),
  role: Role = :lead,
  before: State = sample_state(),
  now: Moment = released_at,
) -> Text? {
  var after = copy before, tx = saved_state.fake_tx("tom", now, role.rank())
  make_edit(edit after)
  first_broken(before, after, edit tx)
}

pub fn first_broken(before: State, after: State, edit tx: saved_state.Tx) -> Text? {
  saved_state.run_rules(before, after, edit tx)
  tx.broken_rule.map(rule => "{rule.text()}")
}
