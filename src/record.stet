// The record of the sale: who was told what and when, and all else that bears on a plane's close.
// The seller can show it if a losing bidder disputes that the process was fair.
import server/backend { Staff }
import ../share/happening { Happening }
import ./access { Team }
import ./account
import ./state { State }

// `bidder`, `detail` and `by` are empty where they don't apply.
pub data Line {
  at: Moment,
  plane: Text,
  what: Happening,
  bidder: Text = "",
  detail: Text = "",
  by: Text = "",
}

// The newest line comes first.
export query lines(staff: Staff, db: State) -> List<Line> { all_lines(db, access.team(db, staff)) }

pub fn all_lines(db: State, team: Team) -> List<Line> {
  found = db.planes.all().keys().flat_map(id => {
    event_lines(db, team, id) + release_lines(db, team, id) + closing_lines(db, team, id)
  })

  found.sorted_by(line => line.at).reversed()
}

fn event_lines(db: State, team: Team, plane_id: Str) -> List<Line> {
  plane = team.plane(db, plane_id).aircraft.registration
  db.events.all().under(plane_id).values().map(event => {
    line = Line { at: event.at, plane, what: :minimum_set, by: account.name_of(db, event.by_id) }
    match event.change {
      :minimum_set(days) => Line { ..line, detail: days.with_noun("day", "days") }
      :entered(id) => Line { ..line, what: :entered, bidder: team.bidder(db, id).name }
      :withdrew(id) => Line { ..line, what: :withdrew, bidder: team.bidder(db, id).name }
      :reinstated(id) => Line { ..line, what: :reinstated, bidder: team.bidder(db, id).name }
    }
  })
}

fn release_lines(db: State, team: Team, plane_id: Str) -> List<Line> {
  plane = team.plane(db, plane_id).aircraft.registration
  var found = List<Line>()
  for key, release in db.releases.all().under(plane_id).to_map() {
    (bidder, detail) = (team.bidder(db, key.2).name, team.sheet(db, plane_id, key.1).wording.title)
    found.push(Line {
      at: release.at,
      plane,
      what: :released,
      bidder,
      detail,
      by: account.name_of(db, release.by_id),
    })

    if db.readings.get(key) is some(reading) {
      found.push(Line { at: reading.at, plane, what: :opened, bidder, detail })
    }
  }

  found
}

fn closing_lines(db: State, team: Team, plane_id: Str) -> List<Line> {
  plane = team.plane(db, plane_id)
  closing = plane.closing else return []
  [
    Line {
      at: closing.at,
      plane: plane.aircraft.registration,
      what: :closed,
      by: account.name_of(db, closing.by_id),
    },
  ]
}
