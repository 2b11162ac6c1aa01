// A bidder's private room. It's made from that bidder's own entries and releases, and has no id,
// count or date that depends on a rival. That's why it doesn't show a plane's earliest close.
import calls
import server/backend { Now, Staff, Tx, User }
import ../share/aircraft { Aircraft }
import ../share/wording { Wording }
import ./access { RoomKey }
import ./consistency { is_consistent, saved_sheet }
import ./rules { holds_open }
import ./state { Entry, Reading, Release, ReleaseKey, State }

pub data Room { firm_name: Text, planes: List<RoomPlane> }

// Its sheets are listed newest first.
pub data RoomPlane { aircraft: Aircraft, standing: Standing, sheets: List<RoomSheet> }

// `open` has the end of the minimum after this bidder's own latest sheet, until that has passed.
pub type Standing = open(Moment?) | closed(Moment) | withdrawn

// `corrects` is the number of an earlier sheet in the same room.
pub data RoomSheet {
  key number: Int,
  wording: Wording,
  released_at: Moment,
  is_new: Bool,
  corrects: Int?,
}

pub data OpenSheet { aircraft: Aircraft, sheet: RoomSheet }

export query mine(user: User, db: State, now: Now) -> Room {
  claim if is_consistent(db) and db.seats.row(user.id) is some(seat) {
    succeeds and result.is_room_of(db, seat.bidder_id)
  }

  room(db, access.own_room(db, user), now)
}

// This shows the team just what the bidder sees.
export query preview(staff: Staff, db: State, now: Now, bidder_id: Text) -> Room {
  room(db, access.team(db, staff).room_key(db, bidder_id), now)
}

export query sheet(user: User, db: State, number: Int) -> OpenSheet {
  spec bidder_id = db.seats.row(user.id)?.bidder_id
  claim if is_consistent(db) {
    succeeds == any own: ReleaseKey {
      own.2 == bidder_id and db.releases.row(own)?.number == number
    }
  }

  claim if is_consistent(db) and succeeds {
    result.sheet.number == number
      and any own: ReleaseKey { own.2 == bidder_id and result.sheet.shows(db, own) }
  }

  key = access.own_room(db, user)
  (release_key, release) = key.release(db, number)
  OpenSheet {
    aircraft: plane_of(db, release_key.0).aircraft,
    sheet: room_sheet(db, key, release_key, release),
  }
}

// Only the first opening by anyone at the firm is kept.
export mutation mark_opened(user: User, edit db: State, edit tx: Tx, number: Int) {
  (release_key, _) = access.own_room(db, user).release(db, number)
  if not db.readings.has(release_key) { db.readings.insert(release_key, Reading { at: tx.now }) }
}

fn room(db: State, key: RoomKey, now: Moment) -> Room {
  claim if is_consistent(db) and db.bidders.row(key.bidder_id) is not none { succeeds }
  claim if is_consistent(db) and succeeds { result.is_room_of(db, key.bidder_id) }

  releases = key.releases(db)
  planes = key.entries(db)
    .map((((plane_id, _), entry)) => room_plane(db, key, releases, plane_id, entry, now))

  // A bidder that was added by mistake, and withdrawn before any release, no longer sees the plane.
  shown = planes.filter(it => it.standing is not :withdrawn or not it.sheets.is_empty())
  Room { firm_name: key.firm(db).name, planes: shown }
}

fn room_plane(
  db: State,
  key: RoomKey,
  releases: [(ReleaseKey, Release)],
  plane_id: Str,
  entry: Entry,
  now: Moment,
) -> RoomPlane {
  spec is_own = releases == key.releases(db) and db.entries.row((plane_id, key.bidder_id)) == entry
  claim if is_own and is_consistent(db) { succeeds and result.shows(db, plane_id, key.bidder_id) }

  sheets = releases
    .filter(((release_key, _)) => release_key.0 == plane_id)
    .map(((release_key, release)) => room_sheet(db, key, release_key, release))
    .sorted_by(it => -it.number)

  plane = plane_of(db, plane_id)
  standing = if entry.is_withdrawn { Standing.withdrawn } else { standing_of(plane, sheets, now) }
  RoomPlane { aircraft: plane.aircraft, standing, sheets }
}

fn standing_of(plane: state.Plane, sheets: [RoomSheet], now: Moment) -> Standing {
  claim if result is :open(some(until)) {
    any sheet in sheets {
      until.micros() <= sheet.released_at.micros() + plane.minimum_days * 86_400_000_000
    }
  }

  if plane.closing is some(closing) { return :closed(closing.at) }
  latest = sheets.map(it => it.released_at).max() else return :open(none)
  until = latest + 24h * plane.minimum_days
  :open(if now < until { until } else { none })
}

fn room_sheet(db: State, key: RoomKey, release_key: ReleaseKey, release: Release) -> RoomSheet {
  spec is_own = release_key.2 == key.bidder_id and db.releases.row(release_key) == release
  claim if is_own and is_consistent(db) { succeeds and result.shows(db, release_key) }

  sheet = key.released_sheet(db, release_key.0, release_key.1) else fail calls.not_found()
  RoomSheet {
    number: release.number,
    wording: sheet.wording,
    released_at: release.at,
    is_new: not db.readings.has(release_key),
    corrects: if sheet.corrects is some(original) {
      db.releases.get((release_key.0, original, release_key.2))?.number
    } else {
      none
    },
  }
}

fn plane_of(db: State, id: Str) -> state.Plane {
  db.planes.get(id) else panic("a plane that has bidders is in the sale")
}

// ## What's proved

// It has each plane that the bidder is bidding on or has a sheet about, and no others.
pub spec fn Room.is_room_of(self, db: State, bidder_id: Str) -> Bool {
  (every plane in @planes {
    any plane_id: Text { plane.shows(db, plane_id, bidder_id) }
  })
    and (every plane_id: Text {
      if db.is_bidding(plane_id, bidder_id) { @planes.any(it => it.shows(db, plane_id, bidder_id)) }
    })
    and every key: ReleaseKey {
      if key.2 == bidder_id and db.releases.row(key) is not none {
        @planes.any(it => it.shows(db, key.0, bidder_id))
      }
    }
}

// It has each sheet about the plane that was released to the bidder, and no others.
pub spec fn RoomPlane.shows(self, db: State, plane_id: Str, bidder_id: Str) -> Bool {
  plane = db.planes.row(plane_id) else return false
  entry = db.entries.row((plane_id, bidder_id)) else return false
  @aircraft == plane.aircraft
    and (every sheet in @sheets {
      any key: ReleaseKey {
        key.0 == plane_id and key.2 == bidder_id and sheet.shows(db, key)
      }
    })
    and (every key: ReleaseKey {
      if key.0 == plane_id and key.2 == bidder_id and db.releases.row(key) is not none {
        any sheet in @sheets { sheet.shows(db, key) }
      }
    })
    and match @standing {
      :withdrawn => entry.is_withdrawn
      :closed(at) => not entry.is_withdrawn and plane.closing?.at == at
      :open(none) => not entry.is_withdrawn and plane.closing is none
      :open(some(until)) => not entry.is_withdrawn
        and plane.closing is none
        and any key: ReleaseKey {
          key.0 == plane_id and key.2 == bidder_id and holds_open(db, key, until)
        }
    }
}

pub spec fn RoomSheet.shows(self, db: State, key: ReleaseKey) -> Bool {
  release = db.releases.row(key) else return false
  sheet = saved_sheet(db, (key.0, key.1)) else return false
  @number == release.number
    and @released_at == release.at
    and @wording == sheet.wording
    and @is_new == (db.readings.row(key) is none)
    and match sheet.corrects {
      some(original) =>
        @corrects is some(number) and db.releases.row((key.0, original, key.2))?.number == number
      none => @corrects is none
    }
}
