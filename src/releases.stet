// Releasing sheets to bidders.
import calls { Seen }
import server/backend { Staff, Tx }
import ./access { Team }
import ./consistency { saved_sheet }
import ./footing { Gap }
import ./notices
import ./outlook { Remedy }
import ./sheets { SheetText }
import ./state { Release, ReleaseKey, State }

// `seen` is the wording that the person read, so nobody releases a teammate's edit unread.
export mutation release(
  staff: Staff,
  edit db: State,
  edit tx: Tx,
  seen: Seen<SheetText>,
  bidder_ids: List<Text>,
) {
  team = access.team(db, staff)
  (plane_id, id) = (seen.value.plane_id, seen.value.id)
  _ = team.open_plane(db, plane_id)
  seen.check_unchanged(SheetText { plane_id, id, wording: team.sheet(db, plane_id, id).wording })
  if sheets.named_bidders(db, team, plane_id, id).first() is some(name) {
    fail calls.invalid(
      "This sheet names {name}, which is a bidder. Take the name out, and then release it."
    )
  }

  if bidder_ids.is_empty() { fail calls.invalid("Choose at least one bidder.") }
  give(edit db, edit tx, team, plane_id, bidder_ids.map(bidder_id => Gap {
    sheet_id: id,
    bidder_id,
  }))
}

// This makes the releases that the person saw listed, or none if the list has changed.
export mutation even_out(staff: Staff, edit db: State, edit tx: Tx, seen: Seen<Remedy>) {
  team = access.team(db, staff)
  plane_id = seen.value.plane_id
  gaps = db.contest(plane_id, team.open_plane(db, plane_id)).gaps()
  seen.check_unchanged(
    Remedy { plane_id, gaps },
    message: "The releases that are needed have changed, so none were made. Check the new list.",
  )
  give(edit db, edit tx, team, plane_id, gaps)
}

// A bidder that already has a sheet keeps its date, so a second release doesn't restart the wait.
fn give(edit db: State, edit tx: Tx, team: Team, plane_id: Str, wanted: [Gap]) {
  var recipients = List<Text>()
  for gap in wanted {
    invariant only_adds_true_releases(old db, db, tx, plane_id)
    invariant every key: ReleaseKey {
      db.releases.row(key) == (old db).releases.row(key)
        or wanted.has(Gap { sheet_id: key.1, bidder_id: key.2 })
    }

    key: ReleaseKey = (plane_id, gap.sheet_id, gap.bidder_id)
    if db.releases.get(key) is not none { continue }
    if not db.sheets.has((plane_id, gap.sheet_id)) { fail calls.not_found() }
    if not db.is_bidding(plane_id, gap.bidder_id) {
      name = team.bidder(db, gap.bidder_id).name
      fail calls.invalid("{name} isn't bidding on this plane, so nothing was released.")
    }

    number = db.releases.count_by(it => it.bidder, gap.bidder_id) + 1
    db.releases.put(key, Release { at: tx.now, by_id: tx.user_id, number })
    recipients.push(gap.bidder_id)
  }

  check_have_originals(db, team, plane_id, wanted)
  notices.queue_for(db, edit tx, recipients)
}

// A correction alone would make little sense, and would show that a rival had been told more. This
// is checked once all the releases are made, so it doesn't matter which of them comes first.
fn check_have_originals(db: State, team: Team, plane_id: Str, given: [Gap]) {
  claim succeeds == every gap in given {
    if saved_sheet(db, (plane_id, gap.sheet_id))?.corrects is some(original) {
      db.releases.row((plane_id, original, gap.bidder_id)) is not none
    }
  }

  for gap in given {
    original = access.original_of(db, plane_id, gap.sheet_id) else continue
    if not db.releases.has((plane_id, original, gap.bidder_id)) {
      name = team.bidder(db, gap.bidder_id).name
      fail calls.invalid(
        "{name} doesn't have the sheet that this corrects. Release that one first."
      )
    }
  }
}

spec fn only_adds_true_releases(before: State, after: State, tx: Tx, plane_id: Str) -> Bool {
  every key: ReleaseKey {
    after.releases.row(key) == before.releases.row(key)
      or (before.releases.row(key) is none
        and after.releases.row(key) is some(added)
        and added.at == tx.now
        and added.by_id == tx.user_id
        and key.0 == plane_id
        and before.sheets.row((key.0, key.1)) is not none
        and before.is_bidding(key.0, key.2))
  }
}
