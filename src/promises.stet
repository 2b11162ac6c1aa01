// Proves that bidding stays "open until at least" the time that a room shows.
//
// Apart from the cut-off, a room only shows a time that one of the bidder's own releases, or its
// reinstatement, holds open. `State.rules` proves that no change undoes that while the bidder
// remains, and the lemma below that the plane can't then close any sooner.
import ./state { Plane, ReleaseKey, State }

pub spec fn holds_open(db: State, key: ReleaseKey, until: Moment) -> Bool {
  db.releases.row(key) is some(release)
    and db.planes.row(key.0) is some(plane)
    and is_within_minimum(until, plane, release.at, db.arrivals.row(key.2))
}

pub spec fn is_within_minimum(
  until: Moment,
  plane: Plane,
  released: Moment,
  arrived: Moment?,
) -> Bool {
  minimum = plane.minimum_days * 86_400_000_000
  until.micros() <= released.micros() + minimum
    or (arrived is some(at) and until.micros() <= at.micros() + minimum)
}

// The key is of any sheet that the bidder has, since without one the plane could be removed.
pub spec fn holds_open_to_ask(db: State, key: ReleaseKey, until: Moment) -> Bool {
  db.releases.row(key) is not none
    and db.planes.row(key.0)?.cut_off is not none
    and db.entries.row((key.0, key.2)) is some(entry)
    and not entry.is_withdrawn
    and until.micros() <= entry.since.micros() + 86_400_000_000
}

pub spec fn promises_stay(before: State, after: State) -> Bool {
  every key: ReleaseKey {
    every until: Moment {
      (if holds_open(before, key, until) { holds_open(after, key, until) })
        and if holds_open_to_ask(before, key, until) and after.is_bidding(key.0, key.2) {
          holds_open_to_ask(after, key, until)
        }
    }
  }
}

// A bidder that has withdrawn no longer holds up the close, and its room then shows no time.
pub proof fn bidding_stays_open_as_promised(
  db: State,
  key: ReleaseKey,
  until: Moment,
  now: Moment,
) {
  require holds_open(db, key, until) or holds_open_to_ask(db, key, until)
  require db.is_bidding(key.0, key.2)
  claim if db.planes.row(key.0) is some(plane) and db.contest(key.0, plane).may_close(now) {
    now >= until
  }
}
