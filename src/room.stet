// A bidder's private room. It's made from that bidder's own entries and releases, and has no id,
// count or date that depends on a rival. That's why it doesn't show a plane's earliest close.
import calls
import server/backend { Now, Staff, Tx, User }
import ../share/aircraft { Aircraft }
import ../share/wording { Wording }
import ./access { RoomKey }
import ./state { Reading, Release, ReleaseKey, State }

pub data Room { firm_name: Text, planes: List<RoomPlane> }

// Its sheets are listed newest first.
pub data RoomPlane { aircraft: Aircraft, standing: Standing, sheets: List<RoomSheet> }

// `open` has the end of the minimum after this bidder's own latest sheet, until that has passed.
pub type Standing = open(Moment?) | closed(Moment) | withdrawn

// `corrects` is the number of an earlier sheet in the same room.
pub data RoomSheet {
  key number: Int,
  wording: Wording,
  released_at: Moment,
  is_new: Bool,
  corrects: Int?,
}

pub data OpenSheet { aircraft: Aircraft, sheet: RoomSheet }

export query mine(user: User, db: State, now: Now) -> Room {
  room(db, access.own_room(db, user), now)
}

// This shows the team just what the bidder sees.
export query preview(staff: Staff, db: State, now: Now, bidder_id: Text) -> Room {
  room(db, access.team(db, staff).room_key(db, bidder_id), now)
}

export query sheet(user: User, db: State, number: Int) -> OpenSheet {
  key = access.own_room(db, user)
  (release_key, release) = key.release(db, number)
  OpenSheet {
    aircraft: plane_of(db, release_key.0).aircraft,
    sheet: room_sheet(db, key, release_key, release),
  }
}

// Only the first opening by anyone at the firm is kept.
export mutation mark_opened(user: User, edit db: State, edit tx: Tx, number: Int) {
  (release_key, _) = access.own_room(db, user).release(db, number)
  if not db.readings.has(release_key) { db.readings.insert(release_key, Reading { at: tx.now }) }
}

fn room(db: State, key: RoomKey, now: Moment) -> Room {
  releases = key.releases(db)
  var planes = List<RoomPlane>()
  for (plane_id, _), entry in key.entries(db) {
    sheets = releases
      .filter(((release_key, _)) => release_key.0 == plane_id)
      .map(((release_key, release)) => room_sheet(db, key, release_key, release))
      .sorted_by(it => -it.number)

    // A bidder that was added by mistake, and withdrawn before any release, no longer sees the
    // plane.
    if entry.is_withdrawn and sheets.is_empty() { continue }
    plane = plane_of(db, plane_id)
    standing = if entry.is_withdrawn { Standing.withdrawn } else { standing_of(plane, sheets, now) }
    planes.push(RoomPlane { aircraft: plane.aircraft, standing, sheets })
  }

  Room { firm_name: key.firm(db).name, planes }
}

fn standing_of(plane: state.Plane, sheets: [RoomSheet], now: Moment) -> Standing {
  if plane.closing is some(closing) { return :closed(closing.at) }
  latest = sheets.map(it => it.released_at).max() else return :open(none)
  until = latest + 24h * plane.minimum_days
  :open(if now < until { until } else { none })
}

fn room_sheet(db: State, key: RoomKey, release_key: ReleaseKey, release: Release) -> RoomSheet {
  sheet = key.released_sheet(db, release_key.0, release_key.1) else fail calls.not_found()
  RoomSheet {
    number: release.number,
    wording: sheet.wording,
    released_at: release.at,
    is_new: not db.readings.has(release_key),
    corrects: if sheet.corrects is some(original) {
      db.releases.get((release_key.0, original, release_key.2))?.number
    } else {
      none
    },
  }
}

fn plane_of(db: State, id: Str) -> state.Plane {
  db.planes.get(id) else panic("a plane that has bidders is in the sale")
}
