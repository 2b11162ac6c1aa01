import ../helpers/saved_rows {
  asked_state, broken_by, by_tom, close_at, first_question, five_days_on, outcome_of,
  question_saying, released_at, seated_state, with_cut_off,
}
import ../roles { Role }
import ../state { Entry, Outcome, Question, QuestionKey, Release, Seat, State }

test "a question and its outcome never change" {
  rule = "a question and its outcome never change"
  var ended = asked_state()
  ended.outcomes.insert(first_question, outcome_of(:taken_back))
  reworded = question_saying("Why not?")
  expect broken_by(db => db.questions.put(first_question, reworded), before: ended) == rule
  expect broken_by(db => db.questions.remove(first_question), before: ended) == rule
  expect broken_by(db => db.outcomes.remove(first_question), before: ended) == rule
}

fn broken_by_asking(
  before: State,
  key: QuestionKey = first_question,
  question: Question = question_saying("Why?"),
) -> Text? {
  broken_by(db => db.questions.put(key, question), role: :bidder, before: before)
}

test "a question is asked by its own firm, while that may ask" {
  rule = "a question is asked by its own firm, while that may ask"
  (seated, why) = (seated_state(), question_saying("Why?"))
  expect broken_by_asking(seated) is none
  expect broken_by_asking(seated, key: ("a320", "corvus", 1)) == rule
  expect broken_by_asking(seated, key: ("a320", "tern", 2)) == rule
  expect broken_by_asking(seated, question: Question { ..why, at: five_days_on }) == rule
  expect broken_by_asking(seated, question: Question { ..why, by_id: "tia" }) == rule
  expect broken_by_asking(seated, question: Question { ..why, naming: 1 })
    == "a new line of the record has its bidder's current name"

  var withdrawn = copy seated, untold = copy seated, spent = copy seated, closed = copy seated
  withdrawn.entries.put(("a320", "tern"), Entry { is_withdrawn: true, since: released_at })
  untold.releases.remove(("a320", "engines", "tern"))
  for number in 1..=100 { spent.questions.insert(("a320", "tern", number), why) }
  close_at(edit closed, five_days_on)
  expect broken_by_asking(withdrawn) == rule and broken_by_asking(untold) == rule
  expect broken_by_asking(spent, key: ("a320", "tern", 101)) == rule
  expect broken_by_asking(closed) == "a closed plane never changes"
}

test "nothing is asked from the cut-off on, except in a firm's first day or first day back" {
  var before = with_cut_off(seated_state(), released_at)
  (since_sheet, since_arrival, since_return) =
    (each(24h - 1ms, 24h), each(24h - 1ms, 24h), each(24h - 1ms, 24h))
  before.entries.put(("a320", "tern"), Entry {
    is_withdrawn: false,
    since: released_at - since_return,
  })

  before.releases.put(("a320", "engines", "tern"), Release {
    ..by_tom,
    at: released_at - since_sheet,
  })

  before.releases.put(("a320", "lease", "tern"), Release { ..by_tom, number: 2 })
  before.arrivals.put("tern", released_at - since_arrival)
  expect (broken_by_asking(before) is none)
    == (since_sheet < 24h or since_arrival < 24h or since_return < 24h)
  expect broken_by_asking(with_cut_off(before, released_at + 1ms)) is none
}

fn broken_by_ending(before: State, outcome: Outcome, role: Role = :lead) -> Text? {
  broken_by(db => db.outcomes.put(first_question, outcome), role: role, before: before)
}

test "an outcome is true, and only a remaining firm takes its own question back" {
  rule = "an outcome is dated and signed truly, and ends a remaining bidder's question"
  (asked, taken_back) = (asked_state(), outcome_of(:taken_back))
  expect broken_by_ending(asked, taken_back, role: :bidder) is none
  expect broken_by_ending(asked, Outcome { ..taken_back, at: five_days_on }) == rule
  expect broken_by_ending(asked, Outcome { ..taken_back, by_id: "tia" }) == rule
  expect broken_by_ending(seated_state(), taken_back) == rule

  var withdrawn = copy asked, rival = copy asked, closed = copy asked
  withdrawn.entries.put(("a320", "tern"), Entry { is_withdrawn: true, since: released_at })
  rival.seats.put("tom", Seat { bidder_id: "corvus" })
  close_at(edit closed, five_days_on)
  expect broken_by_ending(withdrawn, taken_back) == rule
  expect broken_by_ending(rival, taken_back) == "only its own firm takes a question back"
  expect broken_by_ending(closed, taken_back) == "a closed plane never changes"
}

test "a question's only reply is a sheet that its firm has, or a lead's fixed reason" {
  rule = "a question's only reply is a sheet that its firm has, or a lead's fixed reason"
  declined = outcome_of(:declined(:not_known))
  expect broken_by_ending(asked_state(), declined) is none
  expect broken_by_ending(asked_state(), declined, role: each(Role.bidder, :team)) == rule

  var chosen = asked_state()
  chosen.choices.put(first_question, "engines")
  expect broken_by_ending(chosen, outcome_of(:answered("engines")), role: :team) is none
  expect broken_by_ending(chosen, outcome_of(:answered("engines")), role: :bidder) == rule
  expect broken_by_ending(chosen, outcome_of(:answered("lease"))) == rule
}

test "a question is answered just when its firm has the chosen sheet" {
  rule = "a question is answered just when its firm has the chosen sheet"
  var asked = asked_state()
  expect broken_by_ending(asked, outcome_of(:answered("engines"))) == rule
  expect broken_by(db => db.choices.put(first_question, "engines"), before: asked) == rule
  expect broken_by(db => db.choices.put(first_question, "lease"), before: asked) is none
  expect broken_by(db => db.choices.put(first_question, "lease"), role: :bidder, before: asked)
    == "only the team changes the sale"

  asked.choices.put(first_question, "lease")
  second = Release { ..by_tom, number: 2 }
  expect broken_by(db => db.releases.put(("a320", "lease", "tern"), second), before: asked) == rule
}
