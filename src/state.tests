// These tests break each rule in `State.rules` on purpose. The mutations never do, so nothing else
// would notice if a rule were weakened or removed.
import ./mentions { Name, Passage, Showing }

const a320 = Aircraft {
  registration: "EI-GXA",
  model: "A320",
  serial_number: "1",
  year_built: 2014,
}

pub const released_at = Moment.from_seconds(1_000_000)

pub fn sheet_titled(title: Str) -> Private<Sheet> {
  Private(seller, Sheet { wording: Wording { title, body: "As inspected." }, author_id: "tom" })
}

// Tern and Corvus are bidding on the A320, and Halcyon has withdrawn. Only Tern has the sheet about
// its engines, and the one about its lease is a draft.
pub fn sample_state() -> State {
  var db = State {}
  db.planes.insert("a320", Plane { aircraft: a320, minimum_days: 5 })
  db.seats.insert("tia", Seat { bidder_id: "tern" })
  for id in ["tern", "corvus", "halcyon"] {
    db.entries.insert(("a320", id), Entry { is_withdrawn: id == "halcyon", since: released_at })
  }

  for id in ["engines", "lease"] { db.sheets.insert(("a320", id), sheet_titled(id)) }
  db.releases.insert(("a320", "engines", "tern"), by_tom)
  db
}

pub const by_tom = Release { at: released_at, by_id: "tom", number: 1 }

// Returns the name of the rule that stops Tom from making this edit, if one does.
fn broken_by(
  make_edit: fn(edit State),
  role: Role = :lead,
  before: State = sample_state(),
  now: Moment = released_at,
) -> Text? {
  var after = copy before, tx = saved_state.fake_tx("tom", now, role.rank())
  make_edit(edit after)
  first_broken(before, after, edit tx)
}

pub fn first_broken(before: State, after: State, edit tx: saved_state.Tx) -> Text? {
  saved_state.run_rules(before, after, edit tx)
  tx.broken_rule.map(rule => "{rule.text()}")
}

test "only the team can set someone else's name" {
  expect broken_by(db => db.names.put("tom", "Tom"), role: :bidder) is none
  expect broken_by(db => db.names.put("ann", "Ann"), role: :team) is none
  expect broken_by(db => db.names.put("ann", "Ann"), role: :bidder) is not none
}

test "only the team changes the sale" {
  rule = "only the team changes the sale"
  plane = Plane { aircraft: a320, minimum_days: 5 }
  expect broken_by(db => db.planes.put("new", plane), role: :team) is none
  expect broken_by(db => db.planes.put("new", plane), role: :bidder) == rule
  bidder = Private(seller, Bidder { firm: Firm { name: "Tern Air", short_name: "Tern" } })
  expect broken_by(db => db.bidders.put("new", bidder), role: :bidder) == rule
  expect broken_by(db => db.seats.put("tom", Seat { bidder_id: "tern" }), role: :bidder) == rule
  expect broken_by(db => db.entries.remove(("a320", "corvus")), role: :bidder) == rule
  expect broken_by(db => db.sheets.remove(("a320", "lease")), role: :bidder) == rule
  expect broken_by(db => db.releases.put(("a320", "lease", "tern"), by_tom), role: :bidder) == rule
}

test "nobody moves from one bidder to another" {
  expect broken_by(db => db.seats.put("new", Seat { bidder_id: "corvus" })) is none
  expect broken_by(db => db.seats.put("tia", Seat { bidder_id: "corvus" }))
    == "nobody moves from one bidder to another"
}

// Adds an account, and returns its id.
fn add_account(edit tx: saved_state.Tx, role: Role) -> Text {
  id = members.add_account(edit tx, "amy@example.com", members.no_password(), database).id
  members.set_role(edit tx, id, role.rank(), members.allowed_by_app(), database)
  id
}

test "a seat can't be taken from someone who still has an account" {
  var before = sample_state(), tx = saved_state.fake_tx("tom", released_at, Role.lead.rank())
  id = add_account(edit tx, :bidder)
  before.seats.insert(id, Seat { bidder_id: "tern" })
  var after = copy before
  after.seats.remove(id)
  expect first_broken(before, after, edit tx) == "nobody moves from one bidder to another"
}

test "nobody both acts for a bidder and is on the team" {
  (role, was_seated) = (each(Role.all), each(false, true))
  var before = sample_state(), tx = saved_state.fake_tx("tom", released_at, Role.lead.rank())
  id = add_account(edit tx, role)
  if was_seated { before.seats.insert(id, Seat { bidder_id: "tern" }) }
  var after = copy before
  after.seats.put(id, Seat { bidder_id: "tern" })
  expect first_broken(before, after, edit tx)
    == if role is :bidder { none } else { some("nobody both acts for a bidder and is on the team") }
}

test "a released sheet is never rewritten" {
  rule = "a released sheet is never rewritten"
  expect broken_by(db => db.sheets.put(("a320", "lease"), sheet_titled("New"))) is none
  expect broken_by(db => db.sheets.put(("a320", "engines"), sheet_titled("New"))) == rule
  expect broken_by(db => db.sheets.remove(("a320", "engines"))) == rule
}

test "a release is never taken back" {
  rule = "a release is never taken back"
  key: ReleaseKey = ("a320", "engines", "tern")
  expect broken_by(db => db.releases.remove(key)) == rule
  expect broken_by(db => db.releases.put(key, Release { ..by_tom, number: 2 })) == rule
}

test "a release is dated and signed truly, and goes to a remaining bidder" {
  rule = "a release is dated and signed truly, and goes to a remaining bidder"
  expect broken_by(db => db.releases.put(("a320", "lease", "corvus"), by_tom)) is none
  expect broken_by(db => db.releases.put(("a320", "unwritten", "corvus"), by_tom)) == rule

  outsider = each("halcyon", "stranger")
  expect broken_by(db => db.releases.put(("a320", "lease", outsider), by_tom)) == rule

  forged = each(Release { ..by_tom, at: released_at - 1s }, Release { ..by_tom, by_id: "ann" })
  expect broken_by(db => db.releases.put(("a320", "lease", "corvus"), forged)) == rule
}

test "a bidder's releases are numbered by themselves" {
  rule = "a bidder's releases are numbered by themselves"
  second = Release { ..by_tom, number: 2 }
  expect broken_by(db => db.releases.put(("a320", "lease", "tern"), second)) is none
  expect broken_by(db => db.releases.put(("a320", "lease", "tern"), by_tom)) == rule
  expect broken_by(db => db.releases.put(("a320", "lease", "corvus"), second)) == rule

  same_number_twice = broken_by(db => {
    for sheet_id in ["engines", "lease"] { db.releases.put(("a320", sheet_id, "corvus"), by_tom) }
  })

  expect same_number_twice == rule
}

test "a bidder that has a correction has the sheet that it corrects" {
  var before = sample_state()
  wording = Wording { title: "Correction", body: "Engine 2 has been swapped." }
  correction = Sheet { wording, author_id: "tom", corrects: "engines" }
  before.sheets.insert(("a320", "correction"), Private(seller, correction))
  second = Release { ..by_tom, number: 2 }
  expect broken_by(db => db.releases.put(("a320", "correction", "tern"), second), before: before)
    is none
  expect broken_by(db => db.releases.put(("a320", "correction", "corvus"), by_tom), before: before)
    == "a bidder that has a correction has the sheet that it corrects"

  both_at_once = broken_by(db => {
    db.releases.put(("a320", "correction", "corvus"), by_tom)
    db.releases.put(("a320", "engines", "corvus"), second)
  }, before: before)

  expect both_at_once is none
}

test "after a release, a plane stays the same and its minimum isn't shortened" {
  rule = "after a release, a plane stays the same and its minimum isn't shortened"
  expect broken_by(db => _ = db.planes.update("a320", it => it.minimum_days = 6)) is none
  expect broken_by(db => _ = db.planes.update("a320", it => it.minimum_days = 4)) == rule
  expect broken_by(db => _ = db.planes.update("a320", it => it.aircraft.model = "A321")) == rule
  expect broken_by(db => db.planes.remove("a320")) == rule
}

const five_days_on = released_at + 120h

pub fn evened_state() -> State {
  var db = sample_state()
  db.releases.insert(("a320", "engines", "corvus"), by_tom)
  for id in ["tern", "corvus"] { db.arrivals.insert(id, released_at) }
  db
}

fn close_at(edit db: State, at: Moment) {
  _ = db.planes.update("a320", plane => plane.closing = Closing { at, by_id: "tom" })
}

test "bidding only closes on an even footing, after the minimum" {
  rule = "bidding only closes on an even footing, after the minimum"
  (even, early) = (evened_state(), five_days_on - 1ms)
  expect broken_by(db => close_at(edit db, five_days_on), before: even, now: five_days_on) is none
  expect broken_by(db => close_at(edit db, five_days_on), now: five_days_on) == rule
  expect broken_by(db => close_at(edit db, each(early, five_days_on)), before: even, now: early)
    == rule

  var late = evened_state()
  if each(true, false) {
    late.arrivals.remove("tern")
  } else {
    late.arrivals.put("tern", released_at + 1ms)
  }

  expect broken_by(db => close_at(edit db, five_days_on), before: late, now: five_days_on) == rule
}

test "the change that closes a plane can't also raise its minimum past the wait" {
  broken = broken_by(
    db => {
      _ = db.planes.update("a320", it => it.minimum_days = 6)
      close_at(edit db, five_days_on)
    },
    before: evened_state(),
    now: five_days_on,
  )
  expect broken == "bidding only closes on an even footing, after the minimum"
}

test "only a lead closes bidding" {
  expect broken_by(
    db => close_at(edit db, five_days_on),
    role: :team,
    before: evened_state(),
    now: five_days_on,
  ) == "only a lead closes bidding"
}

test "a closed plane never changes" {
  rule = "a closed plane never changes"
  var closed = evened_state()
  close_at(edit closed, five_days_on)
  expect broken_by(db => _ = db.planes.update("a320", it => it.closing = none), before: closed)
    == rule
  expect broken_by(db => db.entries.remove(("a320", "tern")), before: closed) == rule
  expect broken_by(db => db.sheets.remove(("a320", "lease")), before: closed) == rule
  expect broken_by(db => db.releases.put(("a320", "lease", "tern"), by_tom), before: closed) == rule
}

test "the change that closes a plane can't also slip in a release" {
  late = Release { ..by_tom, at: five_days_on }
  broken = broken_by(
    db => {
      db.releases.put(("a320", "lease", "tern"), late)
      close_at(edit db, five_days_on)
    },
    before: evened_state(),
    now: five_days_on,
  )
  expect broken == "a closed plane never changes"
}

test "only a sheet's recipient marks it as opened, once" {
  rule = "only a sheet's recipient marks it as opened, once"
  var seated = evened_state()
  seated.seats.insert("tom", Seat { bidder_id: "tern" })
  opened = Reading { at: released_at }
  expect broken_by(
    db => db.readings.put(("a320", "engines", "tern"), opened),
    role: :bidder,
    before: seated,
  ) is none
  expect broken_by(db => db.readings.put(("a320", "engines", "corvus"), opened), before: seated)
    == rule
  expect broken_by(db => db.readings.put(("a320", "lease", "tern"), opened), before: seated) == rule

  seated.readings.put(("a320", "engines", "tern"), Reading { at: released_at - 1h })
  expect broken_by(db => db.readings.put(("a320", "engines", "tern"), opened), before: seated)
    == rule
}

test "the record is only added to" {
  event = Event { at: released_at, by_id: "tom", change: :withdrew("halcyon") }
  expect broken_by(db => db.events.put(("a320", "1"), event)) is none
  expect broken_by(db => db.events.put(("a320", "1"), event), role: :bidder) is not none

  var recorded = sample_state()
  recorded.events.put(("a320", "1"), event)
  expect broken_by(db => db.events.remove(("a320", "1")), before: recorded)
    == "the record is only added to"
}

test "the saved rows agree with one another" {
  seat = Seat { bidder_id: "tern" }
  tern = Private(seller, Bidder { firm: Firm { name: "Tern Air", short_name: "Tern" } })
  var with_tern = State {}
  with_tern.bidders.insert("tern", tern)
  expect broken_by(db => db.seats.put("tia", seat), before: with_tern) is none
  expect broken_by(db => db.seats.put("tia", seat), before: State {})
    == "the saved rows agree with one another"
}

test "a bidder that has no sheets can't be deleted from a plane, or withdrawn without a trace" {
  key: EntryKey = ("a320", "corvus")
  withdrawn = Entry { is_withdrawn: true, since: five_days_on }
  expect broken_by(db => db.entries.remove(key), now: five_days_on)
    == "a bidder only leaves a plane by withdrawing"
  expect broken_by(db => db.entries.put(key, withdrawn), now: five_days_on)
    == "each entry, withdrawal and reinstatement is on the record"
}

test "a remaining bidder's entry keeps its time" {
  moved = Entry { is_withdrawn: false, since: released_at + each(-1s, 1s) }
  expect broken_by(db => db.entries.put(("a320", "corvus"), moved))
    == "a remaining bidder's entry keeps its time"
}

test "a change to an entry needs a new line that says just what happened" {
  rule = "each entry, withdrawal and reinstatement is on the record"
  (id, is_withdrawn, change) = each(
    ("osprey", false, Change.entered("osprey")),
    ("corvus", true, Change.withdrew("corvus")),
    ("halcyon", false, Change.reinstated("halcyon")),
  )

  entry = Entry { is_withdrawn, since: released_at }
  line = Event { at: released_at, by_id: "tom", change }
  expect broken_by_entry(id, entry, line) is none
  expect broken_by_entry(id, entry, line, plane_id: "b737") == rule
  expect broken_by_entry(id, entry, Event { ..line, change: :withdrew("tern") }) == rule
  expect broken_by_entry(id, entry, Event { ..line, by_id: "ann" }) == rule
  expect broken_by_entry(id, entry, Event { ..line, at: released_at - 1s }) == rule
  expect broken_by_entry(id, Entry { ..entry, since: released_at - 1s }, line) == rule

  var recorded = sample_state()
  recorded.events.put(("a320", "1"), line)
  expect broken_by(db => db.entries.put(("a320", id), entry), before: recorded) == rule
}

fn broken_by_entry(bidder_id: Str, entry: Entry, line: Event, plane_id: Str = "a320") -> Text? {
  broken_by(db => {
    db.entries.put(("a320", bidder_id), entry)
    db.events.put((plane_id, "1"), line)
  })
}

test "a firm only arrives when one of its people accepts, and that never moves" {
  at = each(released_at, footing.before_any_release)
  expect broken_by(db => db.arrivals.put("tern", at))
    == "a firm arrives when one of its people accepts"

  var arrived = sample_state()
  arrived.arrivals.put("tern", released_at - 1h)
  expect broken_by(db => db.arrivals.put("tern", at), before: arrived) == "an arrival never moves"
  expect broken_by(db => db.arrivals.remove("tern"), before: arrived) == "an arrival never moves"
}

test "each arrival is on the record, once, with who accepted and the firm's name of the day" {
  var before = sample_state(), tx = saved_state.fake_tx("tom", released_at, 0)
  var after = copy before
  after.arrivals.put("tern", released_at)
  expect not rules.arrivals_are_recorded(before, after, tx)

  line = Acceptance { by_id: each("tom", "ann"), naming: each(0, 1) }
  after.acceptances.put("tern", line)
  expect rules.arrivals_are_recorded(before, after, tx)
    == (line.by_id == "tom" and line.naming == 0)
  expect broken_by(db => db.acceptances.remove("tern"), before: after) == "an arrival never moves"

  before.arrivals.put("tern", released_at)
  expect broken_by(db => db.acceptances.put("tern", line), before: before)
    == "each arrival is on the record"
}

pub fn bidder_named(name: Str) -> Private<Bidder> {
  Private(seller, Bidder { firm: Firm { name: "{name} Air", short_name: name } })
}

test "each rename stays on the record, with the name that it replaced" {
  rule = "each rename stays on the record, with the name that it replaced"
  var before = sample_state()
  before.bidders.insert("tern", bidder_named("Tern"))
  expect broken_by(db => db.bidders.put("tern", bidder_named("Gull")), before: before) == rule

  line = Rename { at: released_at, by_id: "tom", was: bidder_named("Tern") }
  first = Rename { ..line, was: bidder_named("Auk") }
  before.renames.put("tern", [first])
  expect broken_by(db => db.renames.remove("tern"), before: before) == rule

  renames: List<Rename> = [
    each(copy first, copy line),
    each(
      copy line,
      Rename { ..line, at: five_days_on },
      Rename { ..line, by_id: "ann" },
      Rename { ..line, was: bidder_named("Skua") },
    ),
  ]

  broken = broken_by(db => {
    db.bidders.put("tern", bidder_named("Gull"))
    db.renames.put("tern", renames)
  }, before: before)

  expect if renames == [first, line] { broken is none } else { broken == rule }
}

test "a new line of the record has its bidder's current name" {
  var before = sample_state()
  before.seats.put("tom", Seat { bidder_id: "tern" })
  before.renames.put("tern", [Rename { at: released_at, by_id: "tom", was: bidder_named("Gull") }])

  naming = each(0, 1, 2)
  rule = if naming == 1 {
    none
  } else {
    some("a new line of the record has its bidder's current name")
  }

  release = Release { ..by_tom, number: 2, naming }
  expect broken_by(db => db.releases.put(("a320", "lease", "tern"), release), before: before)
    == rule
  opened = Reading { at: released_at, naming }
  expect broken_by(db => db.readings.put(("a320", "engines", "tern"), opened), before: before)
    == rule
  event = Event { at: released_at, by_id: "tom", change: :entered("tern"), naming }
  expect broken_by(db => db.events.put(("a320", "1"), event), before: before) == rule
}

const first_revision = Revision {
  at: released_at,
  by_id: "tom",
  was: Aircraft { ..a320, registration: "EI-OLD" },
}

// The plane "new" has been edited once, and has no releases.
fn revised_state() -> State {
  var db = sample_state()
  db.planes.insert("new", Plane { aircraft: a320, minimum_days: 5 })
  db.revisions.insert("new", [first_revision])
  db
}

test "each edit of a plane stays on the record, with the details that it replaced" {
  rule = "each edit of a plane stays on the record, with the details that it replaced"
  before = revised_state()
  edited = Plane { aircraft: Aircraft { ..a320, year_built: 2015 }, minimum_days: 5 }
  line = Revision { ..first_revision, was: a320 }
  expect broken_by(db => db.planes.put("new", edited), before: before) == rule
  expect broken_by(db => db.revisions.remove("new"), before: before) == rule
  expect broken_by(db => db.revisions.put("new", [first_revision, line]), before: before) == rule

  revisions: List<Revision> = [
    each(copy first_revision, copy line),
    each(
      copy line,
      copy first_revision,
      Revision { ..line, at: five_days_on },
      Revision { ..line, by_id: "ann" },
    ),
  ]

  broken = broken_by(db => {
    db.planes.put("new", edited)
    db.revisions.put("new", revisions)
  }, before: before)

  expect if revisions == [first_revision, line] { broken is none } else { broken == rule }
}

test "a new line of the record has its plane's current registration" {
  rule = "a new line of the record has its plane's current registration"
  event = Event { at: released_at, by_id: "tom", change: :minimum_set(5), revision: each(0, 1, 2) }
  broken = broken_by(db => db.events.put(("new", "1"), event), before: revised_state())
  expect if event.revision == 1 { broken is none } else { broken == rule }
}

type Exposure = release | entry | reinstatement | new_details

test "no bidder is newly shown a rival's name unless a lead confirms it" {
  (exposure, role, confirmed_for) =
    (each(Exposure.all), each(Role.team, :lead), each("nobody", "halcyon", "corvus"))
  rule = "no bidder is newly shown a rival's name unless a lead confirms it"
  named = Aircraft { ..a320, model: "A320 (ex Tern)" }
  (entry, out) = (
    Entry { is_withdrawn: false, since: released_at },
    Entry { is_withdrawn: true, since: released_at },
  )

  // Tern is now called Gull, and Halcyon is about to read its former name.
  var before = sample_state()
  before.bidders.insert("tern", bidder_named("Gull"))
  before.renames.insert("tern", [
    Rename { at: released_at, by_id: "tom", was: bidder_named("Tern") },
  ])

  before.planes.insert("new", Plane {
    aircraft: if exposure is :new_details { a320 } else { named },
    minimum_days: 5,
  })

  if exposure is not :entry {
    before.entries.insert(("new", "halcyon"), if exposure is :reinstatement { out } else { entry })
  }

  before.sheets.insert(("new", "gear"), sheet_titled("As Tern asked"))
  passage: Passage = if exposure is :release { :sheet("gear") } else { :details(named) }
  mention = Mention {
    shown: Showing { passage, bidder_id: confirmed_for },
    names: [Name { text: "Tern", bidder_id: "tern", is_former: true }],
  }

  var after = copy before, tx = saved_state.fake_tx("tom", released_at, role.rank())
  match exposure {
    :release => after.releases.put(("new", "gear", "halcyon"), by_tom)
    :new_details => {
      after.planes.put("new", Plane { aircraft: named, minimum_days: 5 })
      after.revisions.put("new", [Revision { ..first_revision, was: a320 }])
    }
    :entry | :reinstatement => {
      after.entries.put(("new", "halcyon"), entry)
      after.add_event(
        edit tx,
        "new",
        if exposure is :entry { :entered("halcyon") } else { :reinstated("halcyon") },
      )
    }
  }

  if confirmed_for != "nobody" {
    after.add_event(edit tx, "new", :confirmed(confirmed_for, Private(seller, mention)))
  }

  broken = first_broken(before, after, edit tx)
  expect if role is :lead and confirmed_for == "halcyon" { broken is none } else { broken == rule }
}

const first_question: QuestionKey = ("a320", "tern", 1)

fn question_saying(text: QuestionText) -> Question {
  Question { text: Private(seller, text), at: released_at, by_id: "tom", naming: 0, order: 0 }
}

// Tom acts for Tern here.
fn seated_state() -> State {
  var db = evened_state()
  db.seats.insert("tom", Seat { bidder_id: "tern" })
  db
}

fn asked_state() -> State {
  var db = seated_state()
  db.questions.insert(first_question, question_saying("Why?"))
  db
}

fn outcome_of(fate: Fate) -> Outcome { Outcome { fate, at: released_at, by_id: "tom", naming: 0 } }

test "a question and its outcome never change" {
  rule = "a question and its outcome never change"
  var ended = asked_state()
  ended.outcomes.insert(first_question, outcome_of(:taken_back))
  reworded = question_saying("Why not?")
  expect broken_by(db => db.questions.put(first_question, reworded), before: ended) == rule
  expect broken_by(db => db.questions.remove(first_question), before: ended) == rule
  expect broken_by(db => db.outcomes.remove(first_question), before: ended) == rule
}

fn broken_by_asking(
  before: State,
  key: QuestionKey = first_question,
  question: Question = question_saying("Why?"),
) -> Text? {
  broken_by(db => db.questions.put(key, question), role: :bidder, before: before)
}

test "a question is asked by its own firm, while that may ask" {
  rule = "a question is asked by its own firm, while that may ask"
  (seated, why) = (seated_state(), question_saying("Why?"))
  expect broken_by_asking(seated) is none
  expect broken_by_asking(seated, key: ("a320", "corvus", 1)) == rule
  expect broken_by_asking(seated, key: ("a320", "tern", 2)) == rule
  expect broken_by_asking(seated, question: Question { ..why, at: five_days_on }) == rule
  expect broken_by_asking(seated, question: Question { ..why, by_id: "tia" }) == rule
  expect broken_by_asking(seated, question: Question { ..why, naming: 1 })
    == "a new line of the record has its bidder's current name"

  var withdrawn = copy seated, untold = copy seated, spent = copy seated, closed = copy seated
  withdrawn.entries.put(("a320", "tern"), Entry { is_withdrawn: true, since: released_at })
  untold.releases.remove(("a320", "engines", "tern"))
  for number in 1..=100 { spent.questions.insert(("a320", "tern", number), why) }
  close_at(edit closed, five_days_on)
  expect broken_by_asking(withdrawn) == rule and broken_by_asking(untold) == rule
  expect broken_by_asking(spent, key: ("a320", "tern", 101)) == rule
  expect broken_by_asking(closed) == "a closed plane never changes"
}

fn broken_by_ending(before: State, outcome: Outcome, role: Role = :lead) -> Text? {
  broken_by(db => db.outcomes.put(first_question, outcome), role: role, before: before)
}

test "an outcome is true, and only a remaining firm takes its own question back" {
  rule = "an outcome is dated and signed truly, and ends a remaining bidder's question"
  (asked, taken_back) = (asked_state(), outcome_of(:taken_back))
  expect broken_by_ending(asked, taken_back, role: :bidder) is none
  expect broken_by_ending(asked, Outcome { ..taken_back, at: five_days_on }) == rule
  expect broken_by_ending(asked, Outcome { ..taken_back, by_id: "tia" }) == rule
  expect broken_by_ending(seated_state(), taken_back) == rule

  var withdrawn = copy asked, rival = copy asked, closed = copy asked
  withdrawn.entries.put(("a320", "tern"), Entry { is_withdrawn: true, since: released_at })
  rival.seats.put("tom", Seat { bidder_id: "corvus" })
  close_at(edit closed, five_days_on)
  expect broken_by_ending(withdrawn, taken_back) == rule
  expect broken_by_ending(rival, taken_back) == "only its own firm takes a question back"
  expect broken_by_ending(closed, taken_back) == "a closed plane never changes"
}

test "bidding doesn't close while a remaining bidder's question is waiting" {
  var asked = asked_state()
  expect broken_by(db => close_at(edit db, five_days_on), before: asked, now: five_days_on)
    == "bidding only closes on an even footing, after the minimum"

  if each(true, false) {
    asked.outcomes.insert(first_question, outcome_of(:taken_back))
  } else {
    asked.entries.put(("a320", "tern"), Entry { is_withdrawn: true, since: released_at })
  }

  expect broken_by(db => close_at(edit db, five_days_on), before: asked, now: five_days_on) is none
}

test "a question's only reply is a sheet that its firm has, or a lead's fixed reason" {
  rule = "a question's only reply is a sheet that its firm has, or a lead's fixed reason"
  declined = outcome_of(:declined(:not_known))
  expect broken_by_ending(asked_state(), declined) is none
  expect broken_by_ending(asked_state(), declined, role: each(Role.bidder, :team)) == rule

  var chosen = asked_state()
  chosen.choices.put(first_question, "engines")
  expect broken_by_ending(chosen, outcome_of(:answered("engines")), role: :team) is none
  expect broken_by_ending(chosen, outcome_of(:answered("engines")), role: :bidder) == rule
  expect broken_by_ending(chosen, outcome_of(:answered("lease"))) == rule
}

test "a question is answered just when its firm has the chosen sheet" {
  rule = "a question is answered just when its firm has the chosen sheet"
  var asked = asked_state()
  expect broken_by_ending(asked, outcome_of(:answered("engines"))) == rule
  expect broken_by(db => db.choices.put(first_question, "engines"), before: asked) == rule
  expect broken_by(db => db.choices.put(first_question, "lease"), before: asked) is none
  expect broken_by(db => db.choices.put(first_question, "lease"), role: :bidder, before: asked)
    == "only the team changes the sale"

  asked.choices.put(first_question, "lease")
  second = Release { ..by_tom, number: 2 }
  expect broken_by(db => db.releases.put(("a320", "lease", "tern"), second), before: asked) == rule
}

fn with_cut_off(before: State, at: Moment?) -> State {
  var db = copy before
  _ = db.planes.update("a320", plane => plane.cut_off = at)
  db
}

fn broken_by_cut_off(before: State, at: Moment?, role: Role = :lead) -> Text? {
  broken_by(db => {
    db = with_cut_off(db, at)
    if at is some(time) {
      db.events.put(("a320", "1"), Event {
        at: released_at,
        by_id: "tom",
        change: :cut_off_set(time),
      })
    }
  }, role: role, before: before)
}

test "only a lead sets a cut-off, from 24 hours to 30 days ahead, and it only moves later" {
  rule = "only a lead sets a cut-off, from 24 hours to 30 days ahead, and it only moves later"
  (unset, set) = (sample_state(), with_cut_off(sample_state(), five_days_on))
  expect broken_by_cut_off(unset, released_at + each(24h, 720h)) is none
  expect broken_by_cut_off(unset, released_at + each(24h - 1ms, 720h + 1ms)) == rule
  expect broken_by_cut_off(unset, five_days_on, role: :team) == rule
  expect broken_by_cut_off(set, five_days_on + 1ms) is none
  expect broken_by_cut_off(set, five_days_on - 1ms) == rule and broken_by_cut_off(set, none) == rule
  expect broken_by(db => db = copy set) == "each cut-off is on the record"
}

test "bidding doesn't close before the cut-off, nor in the change that moves that" {
  rule = "bidding only closes on an even footing, after the minimum"
  (due, not_due) =
    (with_cut_off(evened_state(), five_days_on), with_cut_off(evened_state(), five_days_on + 1ms))
  expect broken_by(db => close_at(edit db, five_days_on), before: due, now: five_days_on) is none
  expect broken_by(db => close_at(edit db, five_days_on), before: not_due, now: five_days_on)
    == rule

  later = five_days_on + 48h
  moved_too = broken_by(db => {
    db = with_cut_off(db, later)
    db.events.put(("a320", "1"), Event {
      at: five_days_on,
      by_id: "tom",
      change: :cut_off_set(later),
    })

    close_at(edit db, five_days_on)
  }, before: due, now: five_days_on)

  expect moved_too == rule
}

test "where there's a cut-off, bidding doesn't close in a remaining bidder's first day back" {
  (cut_off, is_withdrawn, ago) =
    (each(none, some(released_at)), each(false, true), each(24h - 1ms, 24h))
  var before = with_cut_off(evened_state(), cut_off)
  before.entries.put(("a320", "corvus"), Entry { is_withdrawn, since: five_days_on - ago })
  broken = broken_by(db => close_at(edit db, five_days_on), before: before, now: five_days_on)
  expect (broken is none) == (cut_off is none or is_withdrawn or ago == 24h)
}

test "nothing is asked from the cut-off on, except in a firm's first day or first day back" {
  var before = with_cut_off(seated_state(), released_at)
  (since_sheet, since_arrival, since_return) =
    (each(24h - 1ms, 24h), each(24h - 1ms, 24h), each(24h - 1ms, 24h))
  before.entries.put(("a320", "tern"), Entry {
    is_withdrawn: false,
    since: released_at - since_return,
  })

  before.releases.put(("a320", "engines", "tern"), Release {
    ..by_tom,
    at: released_at - since_sheet,
  })

  before.releases.put(("a320", "lease", "tern"), Release { ..by_tom, number: 2 })
  before.arrivals.put("tern", released_at - since_arrival)
  expect (broken_by_asking(before) is none)
    == (since_sheet < 24h or since_arrival < 24h or since_return < 24h)
  expect broken_by_asking(with_cut_off(before, released_at + 1ms)) is none
}
