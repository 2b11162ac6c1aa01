// Which bidders are in the running for which planes.
import calls { Seen }
import server/backend { Staff, Tx }
import ../share/firm { Firm }
import ./access { Team }
import ./disclosures
import ./mentions { Mention }
import ./notices { StandingNews }
import ./room
import ./state { Entry, EntryKey, State }

// A bidder that is, or was, in the running for one plane.
pub data Entrant {
  plane_id: Text,
  key bidder_id: Text,
  firm: Firm,
  is_withdrawn: Bool,
  since: Moment,
}

fn entrant(db: State, team: Team, plane_id: Str, bidder_id: Str) -> Entrant {
  entry = db.entries.get((plane_id, bidder_id))
    else fail calls.not_found("That bidder isn't bidding on this plane.")
  firm = team.bidder(db, bidder_id)
  Entrant { plane_id, bidder_id, firm, is_withdrawn: entry.is_withdrawn, since: entry.since }
}

// Those who remain come first.
export query of_plane(staff: Staff, db: State, plane_id: Text) -> List<Entrant> {
  team = access.team(db, staff)
  keys = db.entries.all().under(plane_id).keys()
  keys.map(key => entrant(db, team, plane_id, key.1)).sorted_by(it => it.is_withdrawn)
}

// A bidder that's already listed is left as it is, so a screen that's behind can't reinstate one.
export mutation add(
  staff: Staff,
  edit db: State,
  edit tx: Tx,
  plane_id: Text,
  bidder_ids: List<Text>,
  confirmed: List<Mention> = [],
) {
  team = access.team(db, staff)
  _ = team.open_plane(db, plane_id)
  if bidder_ids.is_empty() { fail calls.invalid("Choose at least one bidder.") }
  disclosures.confirm(edit db, edit tx, team, plane_id, :entries(bidder_ids), confirmed)
  for bidder_id in bidder_ids {
    invariant every key: EntryKey {
      db.entries.row(key) == (old db).entries.row(key)
        or (key.0 == plane_id
          and (old db).entries.row(key) is none
          and db.entries.row(key) is not none
          and db.bidders.row(key.1) is not none)
    }

    _ = team.bidder(db, bidder_id)
    if db.entries.has((plane_id, bidder_id)) { continue }
    db.entries.insert((plane_id, bidder_id), Entry { is_withdrawn: false, since: tx.now })
    db.add_event(edit tx, plane_id, :entered(bidder_id))
  }
}

export mutation set_withdrawn(
  staff: Staff,
  edit db: State,
  edit tx: Tx,
  seen: Seen<Entrant>,
  is_withdrawn: Bool,
  confirmed: List<Mention> = [],
) {
  spec key = (seen.value.plane_id, seen.value.bidder_id)

  // A reinstatement starts the firm's day to ask.
  claim if succeeds and (old db).entries.row(key)?.is_withdrawn != is_withdrawn {
    db.entries.row(key) == Entry { is_withdrawn, since: tx.now }
  }

  // No cut-off moves, and nothing changes on the firm's other planes or in a rival's room.
  claim identical(db.planes, (old db).planes)
  claim every other: EntryKey {
    other == key or db.entries.row(other) == (old db).entries.row(other)
  }

  claim every rival: Text { rival == key.1 or room.look_alike(old db, db, rival) }

  team = access.team(db, staff)
  (plane_id, bidder_id) = (seen.value.plane_id, seen.value.bidder_id)
  plane = team.open_plane(db, plane_id)
  current = entrant(db, team, plane_id, bidder_id)
  if current.is_withdrawn == is_withdrawn { return }
  seen.check_unchanged(current)
  if not is_withdrawn {
    disclosures.confirm(edit db, edit tx, team, plane_id, :reinstatement(bidder_id), confirmed)
  }

  db.entries.put((plane_id, bidder_id), Entry { is_withdrawn, since: tx.now })
  db.add_event(
    edit tx,
    plane_id,
    if is_withdrawn { :withdrew(bidder_id) } else { :reinstated(bidder_id) },
  )
  notices.queue_standing(db, edit tx, bidder_id, StandingNews {
    registration: plane.aircraft.registration,
    is_withdrawn,
    asks_until: room.last_time_to_ask(db, team.room_key(db, bidder_id), plane_id, tx.now),
  })
}
