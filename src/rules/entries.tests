import ../helpers/saved_rows { broken_by, five_days_on, released_at, sample_state }
import ../state { Change, Entry, EntryKey, Event }

test "a bidder that has no sheets can't be deleted from a plane, or withdrawn without a trace" {
  key: EntryKey = ("a320", "corvus")
  withdrawn = Entry { is_withdrawn: true, since: five_days_on }
  expect broken_by(db => db.entries.remove(key), now: five_days_on)
    == "a bidder only leaves a plane by withdrawing"
  expect broken_by(db => db.entries.put(key, withdrawn), now: five_days_on)
    == "each entry, withdrawal and reinstatement is on the record"
}

test "a remaining bidder's entry keeps its time" {
  moved = Entry { is_withdrawn: false, since: released_at + each(-1s, 1s) }
  expect broken_by(db => db.entries.put(("a320", "corvus"), moved))
    == "a remaining bidder's entry keeps its time"
}

test "a change to an entry needs a new line that says just what happened" {
  rule = "each entry, withdrawal and reinstatement is on the record"
  (id, is_withdrawn, change) = each(
    ("osprey", false, Change.entered("osprey")),
    ("corvus", true, Change.withdrew("corvus")),
    ("halcyon", false, Change.reinstated("halcyon")),
  )

  entry = Entry { is_withdrawn, since: released_at }
  line = Event { at: released_at, by_id: "tom", change }
  expect broken_by_entry(id, entry, line) is none
  expect broken_by_entry(id, entry, line, plane_id: "b737") == rule
  expect broken_by_entry(id, entry, Event { ..line, change: :withdrew("tern") }) == rule
  expect broken_by_entry(id, entry, Event { ..line, by_id: "ann" }) == rule
  expect broken_by_entry(id, entry, Event { ..line, at: released_at - 1s }) == rule
  expect broken_by_entry(id, Entry { ..entry, since: released_at - 1s }, line) == rule

  var recorded = sample_state()
  recorded.events.put(("a320", "1"), line)
  expect broken_by(db => db.entries.put(("a320", id), entry), before: recorded) == rule
}

fn broken_by_entry(bidder_id: Str, entry: Entry, line: Event, plane_id: Str = "a320") -> Text? {
  broken_by(db => {
    db.entries.put(("a320", bidder_id), entry)
    db.events.put((plane_id, "1"), line)
  })
}
