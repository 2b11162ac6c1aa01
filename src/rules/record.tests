import ../../share/aircraft { Aircraft }
import ../helpers/saved_rows {
  a320, bidder_named, broken_by, by_tom, first_revision, five_days_on, released_at, sample_state,
}
import ../state { Event, Plane, Reading, Release, Rename, Revision, Seat, State }

test "the record is only added to" {
  event = Event { at: released_at, by_id: "tom", change: :withdrew("halcyon") }
  expect broken_by(db => db.events.put(("a320", "1"), event)) is none
  expect broken_by(db => db.events.put(("a320", "1"), event), role: :bidder) is not none

  var recorded = sample_state()
  recorded.events.put(("a320", "1"), event)
  expect broken_by(db => db.events.remove(("a320", "1")), before: recorded)
    == "the record is only added to"
}

test "each rename stays on the record, with the name that it replaced" {
  rule = "each rename stays on the record, with the name that it replaced"
  var before = sample_state()
  before.bidders.insert("tern", bidder_named("Tern"))
  expect broken_by(db => db.bidders.put("tern", bidder_named("Gull")), before: before) == rule

  line = Rename { at: released_at, by_id: "tom", was: bidder_named("Tern") }
  first = Rename { ..line, was: bidder_named("Auk") }
  before.renames.put("tern", [first])
  expect broken_by(db => db.renames.remove("tern"), before: before) == rule

  renames: List<Rename> = [
    each(copy first, copy line),
    each(
      copy line,
      Rename { ..line, at: five_days_on },
      Rename { ..line, by_id: "ann" },
      Rename { ..line, was: bidder_named("Skua") },
    ),
  ]

  broken = broken_by(db => {
    db.bidders.put("tern", bidder_named("Gull"))
    db.renames.put("tern", renames)
  }, before: before)

  expect if renames == [first, line] { broken is none } else { broken == rule }
}

test "a new line of the record has its bidder's current name" {
  var before = sample_state()
  before.seats.put("tom", Seat { bidder_id: "tern" })
  before.renames.put("tern", [Rename { at: released_at, by_id: "tom", was: bidder_named("Gull") }])

  naming = each(0, 1, 2)
  rule = if naming == 1 {
    none
  } else {
    some("a new line of the record has its bidder's current name")
  }

  release = Release { ..by_tom, number: 2, naming }
  expect broken_by(db => db.releases.put(("a320", "lease", "tern"), release), before: before)
    == rule
  opened = Reading { at: released_at, naming }
  expect broken_by(db => db.readings.put(("a320", "engines", "tern"), opened), before: before)
    == rule
  event = Event { at: released_at, by_id: "tom", change: :entered("tern"), naming }
  expect broken_by(db => db.events.put(("a320", "1"), event), before: before) == rule
}

// The plane "new" has been edited once, and has no releases.
fn revised_state() -> State {
  var db = sample_state()
  db.planes.insert("new", Plane { aircraft: a320, minimum_days: 5 })
  db.revisions.insert("new", [first_revision])
  db
}

test "each edit of a plane stays on the record, with the details that it replaced" {
  rule = "each edit of a plane stays on the record, with the details that it replaced"
  before = revised_state()
  edited = Plane { aircraft: Aircraft { ..a320, year_built: 2015 }, minimum_days: 5 }
  line = Revision { ..first_revision, was: a320 }
  expect broken_by(db => db.planes.put("new", edited), before: before) == rule
  expect broken_by(db => db.revisions.remove("new"), before: before) == rule
  expect broken_by(db => db.revisions.put("new", [first_revision, line]), before: before) == rule

  revisions: List<Revision> = [
    each(copy first_revision, copy line),
    each(
      copy line,
      copy first_revision,
      Revision { ..line, at: five_days_on },
      Revision { ..line, by_id: "ann" },
    ),
  ]

  broken = broken_by(db => {
    db.planes.put("new", edited)
    db.revisions.put("new", revisions)
  }, before: before)

  expect if revisions == [first_revision, line] { broken is none } else { broken == rule }
}

test "a new line of the record has its plane's current registration" {
  rule = "a new line of the record has its plane's current registration"
  event = Event { at: released_at, by_id: "tom", change: :minimum_set(5), revision: each(0, 1, 2) }
  broken = broken_by(db => db.events.put(("new", "1"), event), before: revised_state())
  expect if event.revision == 1 { broken is none } else { broken == rule }
}
