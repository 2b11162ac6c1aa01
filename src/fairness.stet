// The harms that the rules about closing have to prevent, in terms of the saved rows alone. Each is
// worded from a bidder's side. Nothing calls this code.
part of closing

import ./consistency { saved_sheet }
import ./footing { Correction }
import ./state { QuestionKey, ReleaseKey }

// If a plane may close, whatever my rival was sent was sent to me too, at least the minimum ago.
pub proof fn nobody_bids_at_a_disadvantage(
  db: State,
  plane_id: Text,
  plane: Plane,
  now: Moment,
  me: Text,
  rival: Text,
  sheet_id: Text,
) {
  require db.contest(plane_id, plane).may_close(now)
  require db.entries.row((plane_id, me))?.is_withdrawn == false
  require db.entries.row((plane_id, rival))?.is_withdrawn == false
  require db.releases.row((plane_id, sheet_id, rival)) is not none
  claim db.releases.row((plane_id, sheet_id, me)) is some(mine)
    and now.micros() - mine.at.micros() >= plane.minimum_days * 86_400_000_000
}

// Nor have I been left with a sheet that anyone, even a bidder that has gone, was told is wrong.
pub proof fn nobody_bids_on_a_sheet_known_to_be_wrong(
  db: State,
  plane: Plane,
  now: Moment,
  me: Text,
  correction: ReleaseKey,
  original: Text,
) {
  require db.contest(correction.0, plane).may_close(now)
  require db.entries.row((correction.0, me))?.is_withdrawn == false
  require db.releases.row((correction.0, original, me)) is not none
  require db.releases.row(correction) is not none
  require saved_sheet(db, (correction.0, correction.1))?.corrects == original
  claim db.releases.row((correction.0, correction.1, me)) is some(mine)
    and now.micros() - mine.at.micros() >= plane.minimum_days * 86_400_000_000

  contest = db.contest(correction.0, plane)
  prove contest.corrections.has(Correction { sheet_id: correction.1, original_id: original })
  prove contest.bidders.has(me) and contest.is_held(original)
  prove contest.is_held(correction.1)
  prove contest.holds(me, correction.1)
}

// And I've been able to get into my room for the whole minimum.
pub proof fn nobody_is_shut_out_on_arriving(
  db: State,
  plane_id: Text,
  plane: Plane,
  now: Moment,
  me: Text,
) {
  require db.contest(plane_id, plane).may_close(now)
  require db.entries.row((plane_id, me))?.is_withdrawn == false
  claim db.arrivals.row(me) is some(arrived)
    and now.micros() - arrived.micros() >= plane.minimum_days * 86_400_000_000
}

// Nor am I still waiting for a reply, or before the cut-off that I was given.
pub proof fn nobody_is_shut_out_while_asking(
  db: State,
  plane: Plane,
  now: Moment,
  question: QuestionKey,
) {
  require db.contest(question.0, plane).may_close(now)
  claim if plane.cut_off is some(at) { now >= at }
  claim if db.entries.row((question.0, question.1))?.is_withdrawn == false
      and db.questions.row(question) is not none {
    db.outcomes.row(question) is not none
  }
}
