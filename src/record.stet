// The record of the sale: who was told what and when, and all else that bears on a plane's close.
// The seller can show it if a losing bidder disputes that the process was fair.
import server/backend { Staff }
import ../share/aircraft { Aircraft }
import ../share/happening { Happening }
import ./access { Team }
import ./account
import ./mentions { Mention }
import ./state { State }

// `plane` and `bidder` are the registration and the name that they had at the time. A text is empty
// where it doesn't apply.
pub data Line {
  at: Moment,
  plane_id: Text = "",
  plane: Text = "",
  what: Happening,
  bidder: Text = "",
  detail: Text = "",
  by: Text = "",
  cut_off: Moment? = none,   // the time in `detail`, for a screen to show in its reader's zone
  arrival_of: Text? = none,  // a bidder's id
}

// The newest line comes first.
export query lines(staff: Staff, db: State) -> List<Line> { all_lines(db, access.team(db, staff)) }

// What the record's filter needs to know of a plane. It isn't part of any line, since it may
// change. `arrivals` has each of the plane's bidders that has arrived, by id, with the registration
// of then.
pub data Heading { registration: Text, arrivals: Map<Text, Text> }

// By plane id.
export query headings(staff: Staff, db: State) -> Map<Text, Heading> {
  team = access.team(db, staff)
  Map.of(db.planes.all().to_list(), ((id, plane)) => {
    revisions = db.revisions.get(id) else []
    var arrivals = Map<Text, Text>()
    for (_, bidder_id) in db.entries.all().under(id).keys() {
      arrived = db.arrivals.get(bidder_id) else continue
      revision = revisions.count(it => it.at < arrived)
      arrivals[bidder_id] = team.aircraft_at(db, id, revision).registration
    }

    (id, Heading { registration: plane.aircraft.registration, arrivals })
  })
}

pub fn all_lines(db: State, team: Team) -> List<Line> {
  found = db.planes.all().keys().flat_map(id => {
    var own = event_lines(db, team, id)
      + revision_lines(db, team, id)
      + release_lines(db, team, id)
      + question_lines(db, team, id)
      + closing_lines(db, team, id)
    for edit line in own { line.plane_id = id }
    own
  })

  (found + arrival_lines(db, team) + rename_lines(db, team)).sorted_by(line => line.at).reversed()
}

fn event_lines(db: State, team: Team, plane_id: Str) -> List<Line> {
  db.events.all().under(plane_id).values().map(event => {
    bidder = if event.change.bidder_id() is some(id) {
      Text(team.bidder_at(db, id, event.naming).name)
    } else {
      ""
    }

    line = Line {
      at: event.at,
      plane: team.aircraft_at(db, plane_id, event.revision).registration,
      what: :minimum_set,
      bidder,
      by: account.name_of(db, event.by_id),
    }

    match event.change {
      :minimum_set(days) => Line { ..line, detail: days.with_noun("day", "days") }
      :cut_off_set(at) => Line { ..line, what: :cut_off_set, detail: "{at}", cut_off: at }
      :entered(_) => Line { ..line, what: :entered }
      :withdrew(_) => Line { ..line, what: :withdrew }
      :reinstated(_) => Line { ..line, what: :reinstated }
      :confirmed(_, stored) => Line {
        ..line,
        what: :confirmed,
        detail: describe(db, team, plane_id, team.unwrap(stored)),
      }
    }
  })
}

fn describe(db: State, team: Team, plane_id: Str, mention: Mention) -> Text {
  place = match mention.shown.passage {
    :sheet(id) => "the sheet “{team.sheet(db, plane_id, id).wording.title}”"
    :details(aircraft) => "the details “{in_full(aircraft)}”"
  }

  "{mention.names.map(it => it.text).join(", ")} in {place}"
}

fn in_full(aircraft: Aircraft) -> Text { "{aircraft.registration} · {aircraft.summary()}" }

fn revision_lines(db: State, team: Team, plane_id: Str) -> List<Line> {
  var found = List<Line>()
  for earlier, revision in db.revisions.get(plane_id) else [] {
    now = team.aircraft_at(db, plane_id, earlier + 1)
    found.push(Line {
      at: revision.at,
      plane: now.registration,
      what: :edited,
      detail: "From {in_full(revision.was)} to {in_full(now)}",
      by: account.name_of(db, revision.by_id),
    })
  }

  found
}

fn release_lines(db: State, team: Team, plane_id: Str) -> List<Line> {
  plane = team.plane(db, plane_id).aircraft.registration
  var found = List<Line>()
  for key, release in db.releases.all().under(plane_id).to_map() {
    detail = team.sheet(db, plane_id, key.1).wording.title
    found.push(Line {
      at: release.at,
      plane,
      what: :released,
      bidder: team.bidder_at(db, key.2, release.naming).name,
      detail,
      by: account.name_of(db, release.by_id),
    })

    if db.readings.get(key) is some(reading) {
      bidder = team.bidder_at(db, key.2, reading.naming).name
      found.push(Line { at: reading.at, plane, what: :opened, bidder, detail })
    }
  }

  found
}

fn question_lines(db: State, team: Team, plane_id: Str) -> List<Line> {
  plane = team.plane(db, plane_id).aircraft.registration
  var found = List<Line>()
  for (key, question) in db.questions.all().under(plane_id).to_list().sorted_by(it => it.1.order) {
    label = "Question {key.2}"
    found.push(Line {
      at: question.at,
      plane,
      what: :asked,
      bidder: team.bidder_at(db, key.1, question.naming).name,
      detail: "{label}: {team.unwrap(question.text)}",
      by: account.name_of(db, question.by_id),
    })

    outcome = db.outcomes.get(key) else continue
    (what, detail) = match outcome.fate {
      :answered(id) =>
        (Happening.answered, "{label}: the sheet “{team.sheet(db, plane_id, id).wording.title}”")
      :declined(reason) => (Happening.declined, "{label}: {reason.label}")
      :taken_back => (Happening.taken_back, label)
    }

    found.push(Line {
      at: outcome.at,
      plane,
      what,
      bidder: team.bidder_at(db, key.1, outcome.naming).name,
      detail,
      by: account.name_of(db, outcome.by_id),
    })
  }

  found
}

fn closing_lines(db: State, team: Team, plane_id: Str) -> List<Line> {
  plane = team.plane(db, plane_id)
  closing = plane.closing else return []
  [
    Line {
      at: closing.at,
      plane: plane.aircraft.registration,
      what: :closed,
      by: account.name_of(db, closing.by_id),
    },
  ]
}

fn arrival_lines(db: State, team: Team) -> List<Line> {
  db.acceptances.all().to_list().map(((id, acceptance)) => Line {
    at: db.arrivals.get(id) else panic("an acceptance is saved with its arrival"),
    what: :arrived,
    bidder: team.bidder_at(db, id, acceptance.naming).name,
    by: account.name_of(db, acceptance.by_id),
    arrival_of: id,
  })
}

fn rename_lines(db: State, team: Team) -> List<Line> {
  var found = List<Line>()
  for id, renames in db.renames.all().to_map() {
    for naming, rename in renames {
      (was, now) = (team.unwrap(rename.was).firm, team.bidder_at(db, id, naming + 1))
      found.push(Line {
        at: rename.at,
        what: :renamed,
        bidder: now.name,
        detail: "From {was.name} ({was.short_name}) to {now.name} ({now.short_name})",
        by: account.name_of(db, rename.by_id),
      })
    }
  }

  found
}
