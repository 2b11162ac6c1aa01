import ../helpers/saved_rows {
  asked_state, broken_by, by_tom, close_at, evened_state, first_question, five_days_on, outcome_of,
  released_at, with_cut_off,
}
import ../state { Entry, Event, Release }

test "bidding only closes on an even footing, after the minimum" {
  rule = "bidding only closes on an even footing, after the minimum"
  (even, early) = (evened_state(), five_days_on - 1ms)
  expect broken_by(db => close_at(edit db, five_days_on), before: even, now: five_days_on) is none
  expect broken_by(db => close_at(edit db, five_days_on), now: five_days_on) == rule
  expect broken_by(db => close_at(edit db, each(early, five_days_on)), before: even, now: early)
    == rule

  var late = evened_state()
  if each(true, false) {
    late.arrivals.remove("tern")
  } else {
    late.arrivals.put("tern", released_at + 1ms)
  }

  expect broken_by(db => close_at(edit db, five_days_on), before: late, now: five_days_on) == rule
}

test "the change that closes a plane can't also raise its minimum past the wait" {
  broken = broken_by(
    db => {
      _ = db.planes.update("a320", it => it.minimum_days = 6)
      close_at(edit db, five_days_on)
    },
    before: evened_state(),
    now: five_days_on,
  )
  expect broken == "bidding only closes on an even footing, after the minimum"
}

test "only a lead closes bidding" {
  expect broken_by(
    db => close_at(edit db, five_days_on),
    role: :team,
    before: evened_state(),
    now: five_days_on,
  ) == "only a lead closes bidding"
}

test "a closed plane never changes" {
  rule = "a closed plane never changes"
  var closed = evened_state()
  close_at(edit closed, five_days_on)
  expect broken_by(db => _ = db.planes.update("a320", it => it.closing = none), before: closed)
    == rule
  expect broken_by(db => db.entries.remove(("a320", "tern")), before: closed) == rule
  expect broken_by(db => db.sheets.remove(("a320", "lease")), before: closed) == rule
  expect broken_by(db => db.releases.put(("a320", "lease", "tern"), by_tom), before: closed) == rule
}

test "the change that closes a plane can't also slip in a release" {
  late = Release { ..by_tom, at: five_days_on }
  broken = broken_by(
    db => {
      db.releases.put(("a320", "lease", "tern"), late)
      close_at(edit db, five_days_on)
    },
    before: evened_state(),
    now: five_days_on,
  )
  expect broken == "a closed plane never changes"
}

test "bidding doesn't close while a remaining bidder's question is waiting" {
  var asked = asked_state()
  expect broken_by(db => close_at(edit db, five_days_on), before: asked, now: five_days_on)
    == "bidding only closes on an even footing, after the minimum"

  if each(true, false) {
    asked.outcomes.insert(first_question, outcome_of(:taken_back))
  } else {
    asked.entries.put(("a320", "tern"), Entry { is_withdrawn: true, since: released_at })
  }

  expect broken_by(db => close_at(edit db, five_days_on), before: asked, now: five_days_on) is none
}

test "bidding doesn't close before the cut-off, nor in the change that moves that" {
  rule = "bidding only closes on an even footing, after the minimum"
  (due, not_due) =
    (with_cut_off(evened_state(), five_days_on), with_cut_off(evened_state(), five_days_on + 1ms))
  expect broken_by(db => close_at(edit db, five_days_on), before: due, now: five_days_on) is none
  expect broken_by(db => close_at(edit db, five_days_on), before: not_due, now: five_days_on)
    == rule

  later = five_days_on + 48h
  moved_too = broken_by(db => {
    db = with_cut_off(db, later)
    db.events.put(("a320", "1"), Event {
      at: five_days_on,
      by_id: "tom",
      change: :cut_off_set(later),
    })

    close_at(edit db, five_days_on)
  }, before: due, now: five_days_on)

  expect moved_too == rule
}

test "where there's a cut-off, bidding doesn't close in a remaining bidder's first day back" {
  (cut_off, is_withdrawn, ago) =
    (each(none, some(released_at)), each(false, true), each(24h - 1ms, 24h))
  var before = with_cut_off(evened_state(), cut_off)
  before.entries.put(("a320", "corvus"), Entry { is_withdrawn, since: five_days_on - ago })
  broken = broken_by(db => close_at(edit db, five_days_on), before: before, now: five_days_on)
  expect (broken is none) == (cut_off is none or is_withdrawn or ago == 24h)
}
