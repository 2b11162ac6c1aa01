// Releasing sheets to bidders.
import calls { Seen }
import server/backend { Staff, Tx }
import ./access { Team }
import ./consistency { is_consistent, saved_sheet }
import ./disclosures { is_confirmed }
import ./footing { Gap }
import ./mentions { Mention }
import ./notices
import ./outlook { Remedy }
import ./questions
import ./sheets { SheetText }
import ./state { Plane, Release, ReleaseKey, State }

// `seen` is the wording that the person read, so nobody releases a teammate's edit unread.
export mutation release(
  staff: Staff,
  edit db: State,
  edit tx: Tx,
  seen: Seen<SheetText>,
  bidder_ids: List<Text>,
  confirmed: List<Mention> = [],
) {
  spec shown = seen.value
  spec chosen = bidder_ids.map(bidder_id => Gap { sheet_id: shown.id, bidder_id })

  // The sheet that was read goes to all those who were chosen, and nothing goes to anyone else.
  claim if succeeds {
    saved_sheet(db, (shown.plane_id, shown.id))?.wording == shown.wording
      and adds_just(old db, db, tx.now, shown.plane_id, chosen)
  }

  // A draft also has to pass the search for names, so that it's accepted is only tested.
  claim if not (old db).seats.has(staff.id)
      and (old db).planes.row(shown.plane_id) is some(plane)
      and plane.closing is none
      and (old db).is_released(shown.plane_id, shown.id)
      and saved_sheet(old db, (shown.plane_id, shown.id))?.wording == shown.wording
      and not chosen.is_empty()
      and is_confirmed(old db, old tx.role, shown.plane_id, :releases(chosen), confirmed)
      and (every gap in chosen { can_be_given(old db, shown.plane_id, gap, chosen) }) {
    succeeds
  }

  team = access.team(db, staff)
  (plane_id, id) = (seen.value.plane_id, seen.value.id)
  _ = team.open_plane(db, plane_id)
  seen.check_unchanged(SheetText { plane_id, id, wording: team.sheet(db, plane_id, id).wording })
  if sheets.named_bidders(db, team, plane_id, id).first() is some(name) {
    fail calls.invalid(
      "This sheet names {name}, which is a bidder. Take the name out, and then release it."
    )
  }

  if bidder_ids.is_empty() { fail calls.invalid("Choose at least one bidder.") }
  wanted = bidder_ids.map(bidder_id => Gap { sheet_id: id, bidder_id })
  disclosures.confirm(edit db, edit tx, team, plane_id, :releases(wanted), confirmed)
  give(edit db, edit tx, team, plane_id, wanted)
}

// This makes the releases that the person saw listed, or none if the list has changed.
export mutation even_out(
  staff: Staff,
  edit db: State,
  edit tx: Tx,
  seen: Seen<Remedy>,
  confirmed: List<Mention> = [],
) {
  spec listed = seen.value
  spec open_plane = (old db).planes.row(listed.plane_id)

  // The team isn't refused if its list is up to date.
  claim if is_consistent(old db)
      and not (old db).seats.has(staff.id)
      and open_plane is some(plane)
      and plane.closing is none
      and listed.gaps == (old db).contest(listed.plane_id, plane).gaps()
      and is_confirmed(old db, old tx.role, listed.plane_id, :releases(listed.gaps), confirmed) {
    succeeds
  }

  claim if succeeds { adds_just(old db, db, tx.now, listed.plane_id, listed.gaps) }

  // The saved plane is then even, and has the earliest close that was promised for it.
  claim if succeeds {
    db.planes.row(listed.plane_id) is some(plane)
      and db.contest(listed.plane_id, plane).is_even()
      and db.contest(listed.plane_id, plane).earliest_close(tx.now)
        == (old db).contest(listed.plane_id, plane).earliest_close(tx.now)
  }

  team = access.team(db, staff)
  plane_id = seen.value.plane_id
  plane = team.open_plane(db, plane_id)
  contest = db.contest(plane_id, plane)
  gaps = contest.gaps()
  seen.check_unchanged(
    Remedy { plane_id, gaps },
    message: "The releases that are needed have changed, so none were made. Check the new list.",
  )
  proof gaps_can_be_given(db, plane_id, plane)
  disclosures.confirm(edit db, edit tx, team, plane_id, :releases(seen.value.gaps), confirmed)
  give(edit db, edit tx, team, plane_id, gaps)
  proof saved_plane_is_evened(old db, db, plane_id, plane, gaps, tx.now)
}

// A bidder that already has a sheet keeps its date, so a second release doesn't restart the wait.
fn give(edit db: State, edit tx: Tx, team: Team, plane_id: Str, wanted: [Gap]) {
  claim if succeeds { adds_just(old db, db, tx.now, plane_id, wanted) }
  claim if (every gap in wanted { can_be_given(old db, plane_id, gap, wanted) }) { succeeds }

  var recipients = List<Text>()
  for done, gap in wanted {
    invariant every earlier in wanted[..done] {
      db.releases.row((plane_id, earlier.sheet_id, earlier.bidder_id)) is not none
    }

    invariant only_adds_true_releases(old db, db, tx, plane_id)
    invariant every key: ReleaseKey {
      db.releases.row(key) == (old db).releases.row(key)
        or wanted.has(Gap { sheet_id: key.1, bidder_id: key.2 })
    }

    key: ReleaseKey = (plane_id, gap.sheet_id, gap.bidder_id)
    if db.releases.get(key) is not none { continue }
    if not db.sheets.has((plane_id, gap.sheet_id)) { fail calls.not_found() }
    if not db.is_bidding(plane_id, gap.bidder_id) {
      name = team.bidder(db, gap.bidder_id).name
      fail calls.invalid("{name} isn't bidding on this plane, so nothing was released.")
    }

    number = db.releases.count_by(it => it.bidder, gap.bidder_id) + 1
    naming = db.naming(gap.bidder_id)
    db.releases.put(key, Release { at: tx.now, by_id: tx.user_id, number, naming })
    recipients.push(gap.bidder_id)
  }

  check_have_originals(db, team, plane_id, wanted)
  questions.answer_by_releases(edit db, tx, plane_id)
  notices.queue_release(db, edit tx, recipients)
}

// A correction alone would make little sense, and would show that a rival had been told more. This
// is checked once all the releases are made, so it doesn't matter which of them comes first.
fn check_have_originals(db: State, team: Team, plane_id: Str, given: [Gap]) {
  claim succeeds == every gap in given {
    if saved_sheet(db, (plane_id, gap.sheet_id))?.corrects is some(original) {
      db.releases.row((plane_id, original, gap.bidder_id)) is not none
    }
  }

  for gap in given {
    original = access.original_of(db, plane_id, gap.sheet_id) else continue
    if not db.releases.has((plane_id, original, gap.bidder_id)) {
      name = team.bidder(db, gap.bidder_id).name
      fail calls.invalid(
        "{name} doesn't have the sheet that this corrects. Release that one first."
      )
    }
  }
}

spec fn only_adds_true_releases(before: State, after: State, tx: Tx, plane_id: Str) -> Bool {
  every key: ReleaseKey {
    after.releases.row(key) == before.releases.row(key)
      or (before.releases.row(key) is none
        and after.releases.row(key) is some(added)
        and added.at == tx.now
        and added.by_id == tx.user_id
        and key.0 == plane_id
        and before.sheets.row((key.0, key.1)) is not none
        and before.is_bidding(key.0, key.2))
  }
}

// The wanted releases that were missing are made at `now`, and no others are made or changed.
spec fn adds_just(before: State, after: State, now: Moment, plane_id: Str, wanted: [Gap]) -> Bool {
  every key: ReleaseKey {
    if before.releases.row(key) is none
        and key.0 == plane_id
        and wanted.has(Gap { sheet_id: key.1, bidder_id: key.2 }) {
      after.releases.row(key)?.at == now
    } else {
      after.releases.row(key) == before.releases.row(key)
    }
  }
}

spec fn can_be_given(db: State, plane_id: Str, gap: Gap, with_it: [Gap]) -> Bool {
  db.sheets.row((plane_id, gap.sheet_id)) is not none
    and db.is_bidding(plane_id, gap.bidder_id)
    and if saved_sheet(db, (plane_id, gap.sheet_id))?.corrects is some(original) {
      db.releases.row((plane_id, original, gap.bidder_id)) is not none
        or with_it.has(Gap { sheet_id: original, bidder_id: gap.bidder_id })
    }
}

// A rival that has a correction has its original, so whoever lacks both is owed both.
proof fn gaps_can_be_given(db: State, plane_id: Text, plane: Plane) {
  spec gaps = db.contest(plane_id, plane).gaps()
  claim if is_consistent(db) {
    every gap in gaps { can_be_given(db, plane_id, gap, gaps) }
  }

  prove every gap in gaps { db.is_bidding(plane_id, gap.bidder_id) }
  prove every gap in gaps {
    any key: ReleaseKey {
      key.0 == plane_id and key.1 == gap.sheet_id and db.releases.row(key) is not none
    }
  }

  contest = db.contest(plane_id, plane)
  prove every held in contest.holdings {
    if is_consistent(db)
        and saved_sheet(db, (plane_id, held.sheet_id))?.corrects is some(original) {
      contest.holds(held.bidder_id, original)
    }
  }

  prove every gap in gaps {
    if is_consistent(db) and saved_sheet(db, (plane_id, gap.sheet_id))?.corrects is some(original) {
      contest.has_or_is_owed(gap.bidder_id, original, gaps)
    }
  }
}

proof fn saved_plane_is_evened(
  before: State,
  after: State,
  plane_id: Text,
  plane: Plane,
  gaps: [Gap],
  now: Moment,
) {
  require gaps == before.contest(plane_id, plane).gaps()
    and adds_just(before, after, now, plane_id, gaps)
  require identical(after.entries, before.entries)
    and identical(after.arrivals, before.arrivals)
    and identical(after.sheets, before.sheets)

  spec (was, evened) = (before.contest(plane_id, plane), after.contest(plane_id, plane))
  claim evened.is_even() and evened.earliest_close(now) == was.earliest_close(now)

  prove every gap in gaps {
    before.releases.row((plane_id, gap.sheet_id, gap.bidder_id)) is none
  }

  // No draft is released, so there's no new correction to owe.
  prove every gap in gaps {
    any key: ReleaseKey {
      key.0 == plane_id and key.1 == gap.sheet_id and before.releases.row(key) is not none
    }
  }

  prove every fix in evened.corrections { was.corrections.has(fix) }
  prove evened.follows(was, gaps, now)
  footing.filling_the_gaps_is_enough(was, gaps, now, evened)
}
