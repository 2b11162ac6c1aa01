// What a release has to be, what it fixes for good, and who marks it as opened.
part of rules

pub fn check_releases(before: State, after: State, edit tx: Tx) {
  kept_released_sheets_stay =
    tx.keeps_rule("a released sheet is never rewritten", released_sheets_stay(before, after))
  proved require kept_released_sheets_stay

  kept_releases_stay = tx.keeps_rule("a release is never taken back", releases_stay(before, after))
  proved require kept_releases_stay

  kept_new_releases_are_true = tx.keeps_rule(
    "a release is dated and signed truly, and goes to a remaining bidder",
    new_releases_are_true(before, after, tx),
  )
  proved require kept_new_releases_are_true

  kept_terms_stay = tx.keeps_rule(
    "after a release, a plane stays the same and its minimum isn't shortened",
    terms_stay(before, after),
  )
  proved require kept_terms_stay

  tx.guard_rule("a bidder's releases are numbered by themselves", numbers_are_own(before, after))

  tx.guard_rule(
    "only a sheet's recipient marks it as opened, once",
    readings_are_true(before, after, tx),
  )
}

fn released_sheets_stay(before: State, after: State) -> Bool {
  after.sheets.all_changes(before.sheets, ((plane_id, id), old_sheet, _) => {
    old_sheet is none or not before.is_released(plane_id, id)
  })
}

fn releases_stay(before: State, after: State) -> Bool {
  after.releases.all_old_rows(before.releases, _ => false)
}

fn new_releases_are_true(before: State, after: State, tx: Tx) -> Bool {
  after.releases.all_changes(before.releases, ((plane_id, sheet_id, bidder_id), _, new_release) => {
    release = new_release else return true
    release.at == tx.now
      and release.by_id == tx.user_id
      and after.sheets.has((plane_id, sheet_id))
      and after.is_bidding(plane_id, bidder_id)
  })
}

fn terms_stay(before: State, after: State) -> Bool {
  after.planes.all_changes(before.planes, (id, old_plane, new_plane) => {
    was = old_plane else return true
    not before.has_releases(id)
      or (new_plane is some(now)
        and now.aircraft == was.aircraft
        and now.minimum_days >= was.minimum_days)
  })
}

// A bidder is shown these numbers, so they mustn't skip when a rival is sent something. It opens
// a sheet by its number, so no two may be the same.
fn numbers_are_own(before: State, after: State) -> Bool {
  var given = Set<(Text, Int)>()
  after.releases.all_changes(before.releases, ((_, _, bidder_id), _, new_release) => {
    release = new_release else return true
    had = before.releases.count_by(it => it.bidder, bidder_id)
    had < release.number <= after.releases.count_by(it => it.bidder, bidder_id)
      and given.add((bidder_id, release.number))
  })
}

fn readings_are_true(before: State, after: State, tx: Tx) -> Bool {
  after.readings.all_changes(before.readings, (key, old_reading, new_reading) => {
    old_reading is none
      and new_reading?.at == tx.now
      and after.releases.has(key)
      and after.seats.get(tx.user_id)?.bidder_id == key.2
  })
}
