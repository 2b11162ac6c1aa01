// Who may ask a question and when, and how it ends.
part of rules

import ../../share/question { max_questions }

pub fn check_questions(before: State, after: State, edit tx: Tx) {
  kept_questions_stay =
    tx.keeps_rule("a question and its outcome never change", questions_stay(before, after))
  proved require kept_questions_stay

  tx.guard_rule(
    "a question is asked by its own firm, while that may ask",
    new_questions_are_true(before, after, tx),
  )

  tx.guard_rule("only its own firm takes a question back", only_askers_take_back(before, after, tx))

  kept_new_outcomes_are_true = tx.keeps_rule(
    "an outcome is dated and signed truly, and ends a remaining bidder's question",
    new_outcomes_are_true(before, after, tx),
  )
  proved require kept_new_outcomes_are_true

  kept_replies_are_allowed = tx.keeps_rule(
    "a question's only reply is a sheet that its firm has, or a lead's fixed reason",
    replies_are_allowed(before, after, tx),
  )
  proved require kept_replies_are_allowed

  tx.guard_rule(
    "a question is answered just when its firm has the chosen sheet",
    answers_follow_choices(before, after),
  )
}

fn questions_stay(before: State, after: State) -> Bool {
  after.questions.all_old_rows(before.questions, _ => false)
    and after.outcomes.all_old_rows(before.outcomes, _ => false)
}

fn new_questions_are_true(before: State, after: State, tx: Tx) -> Bool {
  after.questions.all_changes(
    before.questions,
    ((plane_id, bidder_id, number), _, new_question) => {
      question = new_question else return true
      question.at == tx.now
        and question.by_id == tx.user_id
        and after.seats.get(tx.user_id)?.bidder_id == bidder_id
        and after.is_bidding(plane_id, bidder_id)
        and number == before.questions.count_under((plane_id, bidder_id)) + 1
        and number <= max_questions
        and may_still_ask(after, plane_id, bidder_id, tx.now)
    },
  )
}

// ../footing.stet has its own, which this judges.
const day_to_ask = 24h

// This is kept apart from `asking_of`, which decides the same for a room.
fn may_still_ask(db: State, plane_id: Str, bidder_id: Str, now: Moment) -> Bool {
  own = db.releases.all_with_key(it => it.bidder, bidder_id).to_list()
  first = own.filter(it => it.0.0 == plane_id).map(it => it.1.at).min() else return false
  cut_off = db.planes.get(plane_id)?.cut_off else return true
  now < cut_off
    or now < first + day_to_ask
    or (db.arrivals.get(bidder_id) is some(at) and now < at + day_to_ask)
    or (db.entries.get((plane_id, bidder_id)) is some(entry) and now < entry.since + day_to_ask)
}

fn only_askers_take_back(before: State, after: State, tx: Tx) -> Bool {
  after.outcomes.all_changes(before.outcomes, ((_, bidder_id, _), _, outcome) => {
    outcome?.fate is not some(:taken_back) or after.seats.get(tx.user_id)?.bidder_id == bidder_id
  })
}

fn new_outcomes_are_true(before: State, after: State, tx: Tx) -> Bool {
  after.outcomes.all_changes(before.outcomes, (key, _, new_outcome) => {
    outcome = new_outcome else return true
    outcome.at == tx.now
      and outcome.by_id == tx.user_id
      and before.is_waiting(key)
      and after.is_bidding(key.0, key.1)
  })
}

fn replies_are_allowed(before: State, after: State, tx: Tx) -> Bool {
  after.outcomes.all_changes(before.outcomes, (key, _, outcome) => match outcome?.fate {
    some(:answered(sheet_id)) =>
      tx.role >= Role.team.rank() and after.releases.has((key.0, sheet_id, key.1))
    some(:declined(_)) => tx.role >= Role.lead.rank()
    some(:taken_back) | none => true
  })
}

fn answers_follow_choices(before: State, after: State) -> Bool {
  var plane_ids = Set<Text>()
  _ = after.choices.all_changes(before.choices, (key, _, _) => {
    _ = plane_ids.add(key.0)
    true
  })

  _ = after.releases.all_changes(before.releases, (key, _, _) => {
    _ = plane_ids.add(key.0)
    true
  })

  for plane_id in plane_ids {
    for key, sheet_id in after.choices.all().under(plane_id).to_map() {
      if after.is_waiting(key) and after.releases.has((plane_id, sheet_id, key.1)) { return false }
    }
  }

  after.outcomes.all_changes(before.outcomes, (key, _, outcome) => {
    outcome?.fate is not some(:answered(sheet_id)) or after.choices.get(key) == sheet_id
  })
}
