// Bidders' questions, as the deal team sees them and replies. asking.stet has the bidders' side.
import calls { Seen }
import server/backend { Staff, Tx }
import ../share/firm { Firm }
import ../share/question { Reason }
import ../share/wording { Wording }
import ./access { Team }
import ./account
import ./notices
import ./sheets
import ./state { Fate, QuestionKey, State }

// A question as someone saw it when they chose to reply.
pub data Pending { plane_id: Text, bidder_id: Text, number: Int, sheet_id: Text? }

// A waiting question is `frozen` while its firm is withdrawn.
pub type Progress = waiting | frozen | answered | declined(Reason) | taken_back

// `sheet_id` is its answer, or the sheet that's chosen for it while it waits.
pub data ListedQuestion {
  key order: Int,
  plane_id: Text,
  bidder_id: Text,
  number: Int,
  registration: Text,
  firm: Firm,
  text: Text,
  asked_by: Text,
  asked_at: Moment,
  progress: Progress,
  sheet_id: Text?,
}

fn listed(db: State, team: Team, key: QuestionKey) -> ListedQuestion {
  (plane_id, bidder_id, number) = key
  question = team.question(db, key)
  fate = db.outcomes.get(key)?.fate
  ListedQuestion {
    order: question.order,
    plane_id,
    bidder_id,
    number,
    registration: team.plane(db, plane_id).aircraft.registration,
    firm: team.bidder(db, bidder_id),
    text: team.unwrap(question.text),
    asked_by: account.name_of(db, question.by_id),
    asked_at: question.at,
    progress: match fate {
      none => if db.is_bidding(plane_id, bidder_id) { :waiting } else { :frozen }
      some(:answered(_)) => :answered
      some(:declined(reason)) => :declined(reason)
      some(:taken_back) => :taken_back
    },
    sheet_id: match fate {
      none => db.choices.get(key)
      some(:answered(id)) => id
      else => none
    },
  }
}

fn oldest_first(db: State, team: Team, keys: [QuestionKey]) -> List<ListedQuestion> {
  keys.map(key => listed(db, team, key)).sorted_by(it => it.order)
}

// This has frozen questions too, for as long as their bidders can be reinstated.
export query waiting(staff: Staff, db: State) -> List<ListedQuestion> {
  keys = db.questions.all().keys().filter(key => db.is_waiting(key) and not db.is_closed(key.0))
  oldest_first(db, access.team(db, staff), keys)
}

export query of_plane(staff: Staff, db: State, plane_id: Text) -> List<ListedQuestion> {
  oldest_first(db, access.team(db, staff), db.questions.all().under(plane_id).keys())
}

export query one(
  staff: Staff,
  db: State,
  plane_id: Text,
  bidder_id: Text,
  number: Int,
) -> ListedQuestion {
  listed(db, access.team(db, staff), (plane_id, bidder_id, number))
}

// This releases nothing. The question is answered once its firm has the sheet, which may be now.
export mutation choose(
  staff: Staff,
  edit db: State,
  edit tx: Tx,
  seen: Seen<Pending>,
  sheet_id: Text,
) {
  spec asked = (seen.value.plane_id, seen.value.bidder_id, seen.value.number)
  claim identical(db.releases, (old db).releases)
  claim if succeeds {
    db.choices.row(asked) == sheet_id
      and db.is_waiting(asked) == (db.releases.row((asked.0, sheet_id, asked.1)) is none)
  }

  team = access.team(db, staff)
  key = still_waiting(db, team, seen)
  if not db.sheets.has((key.0, sheet_id)) {
    fail calls.invalid("That isn't a sheet about this plane. It may be a draft that was deleted.")
  }

  db.choices.put(key, sheet_id)
  if db.releases.has((key.0, sheet_id, key.1)) {
    reply(edit db, edit tx, team, key, :answered(sheet_id))
  }
}

// Writes a new draft and chooses it. Returns its id.
export mutation draft_answer(
  staff: Staff,
  edit db: State,
  edit tx: Tx,
  seen: Seen<Pending>,
  wording: Wording,
) -> Text {
  key = still_waiting(db, access.team(db, staff), seen)
  sheet_id = sheets.add(staff, edit db, edit tx, key.0, none, wording)
  db.choices.put(key, sheet_id)
  sheet_id
}

// A step calls this once it has made its releases, whose own mail will do for the answers.
pub fn answer_by_releases(edit db: State, tx: Tx, plane_id: Str) {
  for key, sheet_id in db.choices.all().under(plane_id).to_map() {
    if db.is_waiting(key)
        and db.is_bidding(key.0, key.1)
        and db.releases.has((key.0, sheet_id, key.1)) {
      db.add_outcome(tx, key, :answered(sheet_id))
    }
  }
}

export mutation decline(
  staff: Staff,
  edit db: State,
  edit tx: Tx,
  seen: Seen<Pending>,
  reason: Reason,
) {
  team = access.team(db, staff)
  access.check_is_lead(tx.role)
  key = still_waiting(db, team, seen)
  reply(edit db, edit tx, team, key, :declined(reason))
}

fn reply(edit db: State, edit tx: Tx, team: Team, key: QuestionKey, fate: Fate) {
  registration = team.plane(db, key.0).aircraft.registration
  db.add_outcome(tx, key, fate)
  notices.queue_question_news(db, edit tx, [key.1], :replied(registration))
}

// Returns the question's key, if the team can reply to it.
fn still_waiting(db: State, team: Team, seen: Seen<Pending>) -> QuestionKey {
  Pending { plane_id, bidder_id, number, .. } = seen.value
  key: QuestionKey = (plane_id, bidder_id, number)
  _ = team.open_plane(db, plane_id)
  _ = team.question(db, key)
  if db.outcomes.has(key) { fail calls.invalid("That question is no longer waiting.") }
  if not db.is_bidding(plane_id, bidder_id) {
    fail calls.invalid(
      "{team.bidder(db, bidder_id).name} has withdrawn, so its question is frozen."
    )
  }

  seen.check_unchanged(Pending { plane_id, bidder_id, number, sheet_id: db.choices.get(key) })
  key
}
