// The record of the sale: who was told what and when, and all else that bears on a plane's close.
// The seller can show it if a losing bidder disputes that the process was fair.
import server/backend { Staff }
import ../share/aircraft { Aircraft }
import ../share/happening { Happening }
import ./access { Team }
import ./account
import ./mentions { Mention }
import ./state { State }

// A line never changes, so `plane_then` and `bidder` are the registration and the name of its day.
// A text is empty where it doesn't apply.
pub data Line {
  at: Moment,
  plane_then: Text = "",
  what: Happening,
  bidder: Text = "",
  detail: Detail = :words(""),
  by: Text = "",
}

// The screen shows a time in its reader's zone, and the file gives it in UTC.
pub type Detail = words(Text) | time(Moment)

pub fn Detail.in_utc(self) -> Text {
  match self {
    :words(text) => text
    :time(at) => "{at}"
  }
}

// Which planes' records have a line. That goes by today's registrations, so it may change. An
// arrival belongs to no plane, but is in the record of each that its firm is or was entered on.
pub type Filing = own_plane(plane_now: Text) | firms_planes(List<Registrations>) | no_plane

pub data Registrations { now: Text, then: Text }

pub data FiledLine { line: Line, filing: Filing }

// The newest line comes first.
export query lines(staff: Staff, db: State) -> List<FiledLine> {
  all_lines(db, access.team(db, staff))
}

pub fn all_lines(db: State, team: Team) -> List<FiledLine> {
  var found = List<FiledLine>()
  for id, plane in db.planes.all().to_map() {
    for line in take plane_lines(db, team, id) {
      found.push(FiledLine { line, filing: :own_plane(plane.aircraft.registration) })
    }
  }

  found.append(arrival_lines(db, team))
  found.append(rename_lines(db, team))
  found.sort_by(it => it.line.at)
  found.reverse()
  found
}

// ## A plane's own lines

fn plane_lines(db: State, team: Team, plane_id: Str) -> List<Line> {
  event_lines(db, team, plane_id)
    + revision_lines(db, team, plane_id)
    + release_lines(db, team, plane_id)
    + question_lines(db, team, plane_id)
    + closing_lines(db, team, plane_id)
}

fn event_lines(db: State, team: Team, plane_id: Str) -> List<Line> {
  db.events.all().under(plane_id).values().map(event => {
    (what, detail): (Happening, Detail) = match event.change {
      :minimum_set(days) => (:minimum_set, :words(days.with_noun("day", "days")))
      :cut_off_set(at) => (:cut_off_set, :time(at))
      :entered(_) => (:entered, :words(""))
      :withdrew(_) => (:withdrew, :words(""))
      :reinstated(_) => (:reinstated, :words(""))
      :confirmed(_, stored) =>
        (:confirmed, :words(describe(db, team, plane_id, team.unwrap(stored))))
    }

    bidder = if event.change.bidder_id() is some(id) {
      Text(team.bidder_at(db, id, event.naming).name)
    } else {
      ""
    }

    Line {
      at: event.at,
      plane_then: team.aircraft_at(db, plane_id, event.revision).registration,
      what,
      bidder,
      detail,
      by: account.name_of(db, event.by_id),
    }
  })
}

fn describe(db: State, team: Team, plane_id: Str, mention: Mention) -> Text {
  place = match mention.shown.passage {
    :sheet(id) => "the sheet “{team.sheet(db, plane_id, id).wording.title}”"
    :details(aircraft) => "the details “{in_full(aircraft)}”"
  }

  "{mention.names.map(it => it.text).join(", ")} in {place}"
}

fn in_full(aircraft: Aircraft) -> Text { "{aircraft.registration} · {aircraft.summary()}" }

fn revision_lines(db: State, team: Team, plane_id: Str) -> List<Line> {
  var found = List<Line>()
  for earlier, revision in db.revisions.get(plane_id) else [] {
    now = team.aircraft_at(db, plane_id, earlier + 1)
    found.push(Line {
      at: revision.at,
      plane_then: now.registration,
      what: :edited,
      detail: :words("From {in_full(revision.was)} to {in_full(now)}"),
      by: account.name_of(db, revision.by_id),
    })
  }

  found
}

// Releases, questions and a close have today's registration, since the first release fixes it.
fn release_lines(db: State, team: Team, plane_id: Str) -> List<Line> {
  plane_then = team.plane(db, plane_id).aircraft.registration
  var found = List<Line>()
  for key, release in db.releases.all().under(plane_id).to_map() {
    detail = Detail.words(team.sheet(db, plane_id, key.1).wording.title)
    found.push(Line {
      at: release.at,
      plane_then,
      what: :released,
      bidder: team.bidder_at(db, key.2, release.naming).name,
      detail,
      by: account.name_of(db, release.by_id),
    })

    if db.readings.get(key) is some(reading) {
      bidder = team.bidder_at(db, key.2, reading.naming).name
      found.push(Line { at: reading.at, plane_then, what: :opened, bidder, detail })
    }
  }

  found
}

fn question_lines(db: State, team: Team, plane_id: Str) -> List<Line> {
  plane_then = team.plane(db, plane_id).aircraft.registration
  var found = List<Line>()
  for (key, question) in db.questions.all().under(plane_id).to_list().sorted_by(it => it.1.order) {
    label = "Question {key.2}"
    found.push(Line {
      at: question.at,
      plane_then,
      what: :asked,
      bidder: team.bidder_at(db, key.1, question.naming).name,
      detail: :words("{label}: {team.unwrap(question.text)}"),
      by: account.name_of(db, question.by_id),
    })

    outcome = db.outcomes.get(key) else continue
    (what, detail) = match outcome.fate {
      :answered(id) =>
        (Happening.answered, "{label}: the sheet “{team.sheet(db, plane_id, id).wording.title}”")
      :declined(reason) => (Happening.declined, "{label}: {reason.label}")
      :taken_back => (Happening.taken_back, label)
    }

    found.push(Line {
      at: outcome.at,
      plane_then,
      what,
      bidder: team.bidder_at(db, key.1, outcome.naming).name,
      detail: :words(detail),
      by: account.name_of(db, outcome.by_id),
    })
  }

  found
}

fn closing_lines(db: State, team: Team, plane_id: Str) -> List<Line> {
  plane = team.plane(db, plane_id)
  closing = plane.closing else return []
  [
    Line {
      at: closing.at,
      plane_then: plane.aircraft.registration,
      what: :closed,
      by: account.name_of(db, closing.by_id),
    },
  ]
}

// ## A firm's lines, which belong to no plane

fn arrival_lines(db: State, team: Team) -> List<FiledLine> {
  db.acceptances.all().to_list().map(((id, acceptance)) => {
    at = db.arrivals.get(id) else panic("an acceptance is saved with its arrival")
    line = Line {
      at,
      what: :arrived,
      bidder: team.bidder_at(db, id, acceptance.naming).name,
      by: account.name_of(db, acceptance.by_id),
    }

    entered = db.entries.all_with_key(it => it.bidder, id).keys()
    planes = entered.map(((plane_id, _)) => registrations_for_arrival(db, team, plane_id, at))
    FiledLine { line, filing: :firms_planes(planes) }
  })
}

// Every other line finds its registration by a saved count of the plane's revisions. An arrival has
// none, since it belongs to no plane, and its firm may only be entered on this one later. So it
// goes by the clock, and could be wrong if that was set back before an edit.
fn registrations_for_arrival(
  db: State,
  team: Team,
  plane_id: Str,
  arrived_at: Moment,
) -> Registrations {
  revision = (db.revisions.get(plane_id) else []).count(it => it.at < arrived_at)
  Registrations {
    now: team.plane(db, plane_id).aircraft.registration,
    then: team.aircraft_at(db, plane_id, revision).registration,
  }
}

fn rename_lines(db: State, team: Team) -> List<FiledLine> {
  var found = List<FiledLine>()
  for id, renames in db.renames.all().to_map() {
    for naming, rename in renames {
      (was, now) = (team.unwrap(rename.was).firm, team.bidder_at(db, id, naming + 1))
      line = Line {
        at: rename.at,
        what: :renamed,
        bidder: now.name,
        detail: :words("From {was.name} ({was.short_name}) to {now.name} ({now.short_name})"),
        by: account.name_of(db, rename.by_id),
      }

      found.push(FiledLine { line, filing: :no_plane })
    }
  }

  found
}
