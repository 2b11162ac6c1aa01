// A bidder's private room. It's made from that bidder's own rows, and has no id,
// count or date that depends on a rival. That's why it doesn't show a plane's earliest close.
part asking
part privacy
part room_claims

import calls
import server/backend { Now, Staff, Tx, User }
import ../share/aircraft { Aircraft }
import ../share/wording { Wording }
import ./access { RoomKey }
import ./consistency { is_consistent }
import ./footing { day_of_minimum }
import ./promises { is_within_minimum }
import ./state { Plane, Reading, Release, ReleaseKey, State }

pub data Room { firm_name: Text, planes: List<RoomPlane> }

// Its sheets are listed newest first.
pub data RoomPlane {
  aircraft: Aircraft,
  standing: Standing,
  sheets: List<RoomSheet>,
  asking: Asking,
  questions: List<RoomQuestion>,
}

// `open` has the end of the minimum after this bidder's own latest sheet or its own arrival,
// whichever is later, until that has passed.
pub type Standing = open(Moment?) | closed(Moment) | withdrawn

// `corrects` is the number of an earlier sheet in the same room.
pub data RoomSheet {
  key number: Int,
  wording: Wording,
  released_at: Moment,
  is_new: Bool,
  corrects: Int?,
}

pub data OpenSheet { aircraft: Aircraft, sheet: RoomSheet }

export query mine(user: User, db: State, now: Now) -> Room {
  claim if is_consistent(db) and db.seats.row(user.id) is some(seat) {
    succeeds and are_planes_of(result.planes, db, seat.bidder_id)
  }

  room(db, access.own_room(db, user), now)
}

// This shows the team just what the bidder sees.
export query preview(staff: Staff, db: State, now: Now, bidder_id: Text) -> Room {
  room(db, access.team(db, staff).room_key(db, bidder_id), now)
}

export query sheet(user: User, db: State, number: Int) -> OpenSheet {
  spec bidder_id = db.seats.row(user.id)?.bidder_id
  claim if is_consistent(db) {
    succeeds == any own: ReleaseKey {
      own.2 == bidder_id and db.releases.row(own)?.number == number
    }
  }

  claim if is_consistent(db) and succeeds {
    result.sheet.number == number
      and any own: ReleaseKey { own.2 == bidder_id and result.sheet.shows(db, own) }
  }

  key = access.own_room(db, user)
  (release_key, release) = key.release(db, number)
  OpenSheet {
    aircraft: plane_of(db, release_key.0).aircraft,
    sheet: room_sheet(db, key, release_key, release),
  }
}

// Only the first opening by anyone at the firm is kept.
export mutation mark_opened(user: User, edit db: State, edit tx: Tx, number: Int) {
  (release_key, _) = access.own_room(db, user).release(db, number)
  if db.readings.has(release_key) { return }
  db.readings.insert(release_key, Reading { at: tx.now, naming: db.naming(release_key.2) })
}

fn room(db: State, key: RoomKey, now: Moment) -> Room {
  claim if is_consistent(db) and db.bidders.row(key.bidder_id) is not none { succeeds }
  claim if is_consistent(db) and succeeds { are_planes_of(result.planes, db, key.bidder_id) }

  (entered, released) = (own_planes(db, key), own_sheets(db, key))
  planes = arrange(entered, released, now)
  proof if is_consistent(db) {
    arranged_planes_are_true(db, key.bidder_id, entered, released, planes)
  }

  Room { firm_name: key.firm(db).name, planes }
}

data OwnPlane {
  id: Text,
  plane: Plane,
  is_withdrawn: Bool,
  since: Moment,
  arrived_at: Moment?,
  questions: List<RoomQuestion>,
}

data OwnSheet { plane_id: Text, sheet: RoomSheet }

fn own_planes(db: State, key: RoomKey) -> List<OwnPlane> {
  spec entries = key.entries(db)
  claim are_own_planes(db, key.bidder_id, result)
  claim result.size == entries.size
  claim every i, (entry_key, entry) in entries {
    result[i].id == entry_key.0
      and result[i].is_withdrawn == entry.is_withdrawn
      and result[i].since == entry.since
      and db.planes.row(entry_key.0) == result[i].plane
      and db.arrivals.row(key.bidder_id) == result[i].arrived_at
      and result[i].questions == own_questions(db, key, entry_key.0)
  }

  key.entries(db).map((((id, _), entry)) => OwnPlane {
    id,
    plane: plane_of(db, id),
    is_withdrawn: entry.is_withdrawn,
    since: entry.since,
    arrived_at: db.arrivals.get(key.bidder_id),
    questions: own_questions(db, key, id),
  })
}

fn own_sheets(db: State, key: RoomKey) -> List<OwnSheet> {
  spec releases = key.releases(db)
  claim if is_consistent(db) { succeeds and are_own_sheets(db, key.bidder_id, result) }
  claim if is_consistent(db) {
    succeeds and result.size == releases.size and every i, (release_key, _) in releases {
      result[i].plane_id == release_key.0 and result[i].sheet.shows(db, release_key)
    }
  }

  key.releases(db).map(((release_key, release)) => OwnSheet {
    plane_id: release_key.0,
    sheet: room_sheet(db, key, release_key, release),
  })
}

// This isn't given the sale, so it has nothing of a rival's to show.
fn arrange(planes: [OwnPlane], sheets: [OwnSheet], now: Moment) -> List<RoomPlane> {
  claim is_arranged_from(result, planes, sheets)

  planes.map(own => room_plane(own, sheets, now)).filter(it => it.is_shown())
}

// A bidder that was added by mistake, and withdrawn before any release, no longer sees the plane.
fn RoomPlane.is_shown(self) -> Bool { @standing is not :withdrawn or not @sheets.is_empty() }

fn room_plane(own: OwnPlane, all_sheets: [OwnSheet], now: Moment) -> RoomPlane {
  claim result.is_made_of(own, all_sheets)

  sheets = all_sheets
    .filter(it => it.plane_id == own.id)
    .map(it => copy it.sheet)
    .sorted_by(it => -it.number)
  standing = if own.is_withdrawn {
    Standing.withdrawn
  } else {
    standing_of(own.plane, own.arrived_at, sheets, now)
  }

  asking = asking_of(own, sheets, now)
  RoomPlane { aircraft: own.plane.aircraft, standing, sheets, asking, questions: own.questions }
}

fn standing_of(plane: Plane, arrived_at: Moment?, sheets: [RoomSheet], now: Moment) -> Standing {
  claim if result is :open(some(until)) {
    any sheet in sheets {
      is_within_minimum(until, plane, sheet.released_at, arrived_at)
    }
  }

  if plane.closing is some(closing) { return :closed(closing.at) }
  latest = sheets.map(it => it.released_at).max() else return :open(none)
  start = if arrived_at is some(arrived) { max(latest, arrived) } else { latest }
  until = start + day_of_minimum * plane.minimum_days
  :open(if now < until { until } else { none })
}

fn room_sheet(db: State, key: RoomKey, release_key: ReleaseKey, release: Release) -> RoomSheet {
  spec is_own = release_key.2 == key.bidder_id and db.releases.row(release_key) == release
  claim if is_own and is_consistent(db) { succeeds and result.shows(db, release_key) }

  sheet = key.released_sheet(db, release_key.0, release_key.1) else fail calls.not_found()
  RoomSheet {
    number: release.number,
    wording: sheet.wording,
    released_at: release.at,
    is_new: not db.readings.has(release_key),
    corrects: if sheet.corrects is some(original) {
      db.releases.get((release_key.0, original, release_key.2))?.number
    } else {
      none
    },
  }
}

fn plane_of(db: State, id: Str) -> Plane {
  db.planes.get(id) else panic("a plane that has bidders is in the sale")
}
