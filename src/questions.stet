// Bidders' questions, as the deal team sees them and replies. asking.stet has the bidders' side.
import calls { Seen }
import server/backend { Staff, Tx }
import ../share/firm { Firm }
import ../share/question { Reason }
import ./access { Team }
import ./account
import ./state { QuestionKey, State }

// A question as someone saw it when they chose to reply.
pub data Pending { plane_id: Text, bidder_id: Text, number: Int }

// A waiting question is `frozen` while its firm is withdrawn.
pub type Progress = waiting | frozen | declined(Reason) | taken_back

pub data ListedQuestion {
  key order: Int,
  plane_id: Text,
  bidder_id: Text,
  number: Int,
  registration: Text,
  firm: Firm,
  text: Text,
  asked_by: Text,
  asked_at: Moment,
  progress: Progress,
}

fn listed(db: State, team: Team, key: QuestionKey) -> ListedQuestion {
  (plane_id, bidder_id, number) = key
  question = team.question(db, key)
  ListedQuestion {
    order: question.order,
    plane_id,
    bidder_id,
    number,
    registration: team.plane(db, plane_id).aircraft.registration,
    firm: team.bidder(db, bidder_id),
    text: team.unwrap(question.text),
    asked_by: account.name_of(db, question.by_id),
    asked_at: question.at,
    progress: match db.outcomes.get(key)?.fate {
      none => if db.is_bidding(plane_id, bidder_id) { :waiting } else { :frozen }
      some(:declined(reason)) => :declined(reason)
      some(:taken_back) => :taken_back
    },
  }
}

fn oldest_first(db: State, team: Team, keys: [QuestionKey]) -> List<ListedQuestion> {
  keys.map(key => listed(db, team, key)).sorted_by(it => it.order)
}

// This has frozen questions too, for as long as their bidders can be reinstated.
export query waiting(staff: Staff, db: State) -> List<ListedQuestion> {
  keys = db.questions.all().keys().filter(key => db.is_waiting(key) and not db.is_closed(key.0))
  oldest_first(db, access.team(db, staff), keys)
}

export query of_plane(staff: Staff, db: State, plane_id: Text) -> List<ListedQuestion> {
  oldest_first(db, access.team(db, staff), db.questions.all().under(plane_id).keys())
}

export query one(
  staff: Staff,
  db: State,
  plane_id: Text,
  bidder_id: Text,
  number: Int,
) -> ListedQuestion {
  listed(db, access.team(db, staff), (plane_id, bidder_id, number))
}

export mutation decline(
  staff: Staff,
  edit db: State,
  edit tx: Tx,
  seen: Seen<Pending>,
  reason: Reason,
) {
  team = access.team(db, staff)
  access.check_is_lead(tx.role)
  db.add_outcome(tx, still_waiting(db, team, seen), :declined(reason))
}

// Returns the question's key, if the team can reply to it.
fn still_waiting(db: State, team: Team, seen: Seen<Pending>) -> QuestionKey {
  Pending { plane_id, bidder_id, number } = seen.value
  key: QuestionKey = (plane_id, bidder_id, number)
  _ = team.open_plane(db, plane_id)
  _ = team.question(db, key)
  if db.outcomes.has(key) { fail calls.invalid("That question is no longer waiting.") }
  if not db.is_bidding(plane_id, bidder_id) {
    fail calls.invalid(
      "{team.bidder(db, bidder_id).name} has withdrawn, so its question is frozen."
    )
  }

  seen.check_unchanged(Pending { plane_id, bidder_id, number })
  key
}
