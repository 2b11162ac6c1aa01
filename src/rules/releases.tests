import ../helpers/saved_rows { broken_by, by_tom, evened_state, released_at, sheet_titled }
import ../state { Reading, Release, ReleaseKey, Seat }

test "a released sheet is never rewritten" {
  rule = "a released sheet is never rewritten"
  expect broken_by(db => db.sheets.put(("a320", "lease"), sheet_titled("New"))) is none
  expect broken_by(db => db.sheets.put(("a320", "engines"), sheet_titled("New"))) == rule
  expect broken_by(db => db.sheets.remove(("a320", "engines"))) == rule
}

test "a release is never taken back" {
  rule = "a release is never taken back"
  key: ReleaseKey = ("a320", "engines", "tern")
  expect broken_by(db => db.releases.remove(key)) == rule
  expect broken_by(db => db.releases.put(key, Release { ..by_tom, number: 2 })) == rule
}

test "a release is dated and signed truly, and goes to a remaining bidder" {
  rule = "a release is dated and signed truly, and goes to a remaining bidder"
  expect broken_by(db => db.releases.put(("a320", "lease", "corvus"), by_tom)) is none
  expect broken_by(db => db.releases.put(("a320", "unwritten", "corvus"), by_tom)) == rule

  outsider = each("halcyon", "stranger")
  expect broken_by(db => db.releases.put(("a320", "lease", outsider), by_tom)) == rule

  forged = each(Release { ..by_tom, at: released_at - 1s }, Release { ..by_tom, by_id: "ann" })
  expect broken_by(db => db.releases.put(("a320", "lease", "corvus"), forged)) == rule
}

test "after a release, a plane stays the same and its minimum isn't shortened" {
  rule = "after a release, a plane stays the same and its minimum isn't shortened"
  expect broken_by(db => _ = db.planes.update("a320", it => it.minimum_days = 6)) is none
  expect broken_by(db => _ = db.planes.update("a320", it => it.minimum_days = 4)) == rule
  expect broken_by(db => _ = db.planes.update("a320", it => it.aircraft.model = "A321")) == rule
  expect broken_by(db => db.planes.remove("a320")) == rule
}

test "a bidder's releases are numbered by themselves" {
  rule = "a bidder's releases are numbered by themselves"
  second = Release { ..by_tom, number: 2 }
  expect broken_by(db => db.releases.put(("a320", "lease", "tern"), second)) is none
  expect broken_by(db => db.releases.put(("a320", "lease", "tern"), by_tom)) == rule
  expect broken_by(db => db.releases.put(("a320", "lease", "corvus"), second)) == rule

  same_number_twice = broken_by(db => {
    for sheet_id in ["engines", "lease"] { db.releases.put(("a320", sheet_id, "corvus"), by_tom) }
  })

  expect same_number_twice == rule
}

test "only a sheet's recipient marks it as opened, once" {
  rule = "only a sheet's recipient marks it as opened, once"
  var seated = evened_state()
  seated.seats.insert("tom", Seat { bidder_id: "tern" })
  opened = Reading { at: released_at }
  expect broken_by(
    db => db.readings.put(("a320", "engines", "tern"), opened),
    role: :bidder,
    before: seated,
  ) is none
  expect broken_by(db => db.readings.put(("a320", "engines", "corvus"), opened), before: seated)
    == rule
  expect broken_by(db => db.readings.put(("a320", "lease", "tern"), opened), before: seated) == rule

  seated.readings.put(("a320", "engines", "tern"), Reading { at: released_at - 1h })
  expect broken_by(db => db.readings.put(("a320", "engines", "tern"), opened), before: seated)
    == rule
}
