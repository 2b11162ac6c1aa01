// The planes that are for sale.
import calls { Edit, Seen }
import server/backend { Now, Staff, Tx }
import ../share/aircraft { Aircraft, MinimumDays }
import ./access { Team }
import ./consistency { saved_sheet }
import ./disclosures
import ./mentions { Mention }
import ./outlook { Outlook }
import ./sheets { SheetText }
import ./spelling { is_same_name }
import ./state { Plane, Revision, SheetKey, State }

// What the team enters about a plane.
pub data Terms { aircraft: Aircraft, minimum_days: MinimumDays = 5 }

pub data ListedPlane { key id: Text, terms: Terms, has_releases: Bool, outlook: Outlook }

fn Terms.new(plane: Plane) -> Terms {
  Terms { aircraft: plane.aircraft, minimum_days: plane.minimum_days }
}

fn listed(db: State, team: Team, id: Str, now: Moment) -> ListedPlane {
  ListedPlane {
    id,
    terms: Terms(team.plane(db, id)),
    has_releases: db.has_releases(id),
    outlook: outlook.of_plane(db, team, id, now),
  }
}

export query list(staff: Staff, db: State, now: Now) -> List<ListedPlane> {
  claim if succeeds {
    every plane in result { plane.outlook.is_true_of(db, plane.id, now) }
  }

  // None is left out.
  claim every id: Text {
    if succeeds and db.planes.row(id) is not none { result.any(plane => plane.id == id) }
  }

  team = access.team(db, staff)
  db.planes.all().keys().map(id => listed(db, team, id, now))
}

export query one(staff: Staff, db: State, now: Now, id: Text) -> ListedPlane {
  claim if succeeds { result.outlook.is_true_of(db, id, now) }

  listed(db, access.team(db, staff), id, now)
}

export mutation add(staff: Staff, edit db: State, edit tx: Tx, terms: Terms) -> Text {
  _ = access.team(db, staff)
  id = tx.new_id()
  check_registration_is_free(db, id, terms.aircraft)
  db.planes.insert(id, Plane { aircraft: terms.aircraft, minimum_days: terms.minimum_days })
  db.add_event(edit tx, id, :minimum_set(terms.minimum_days))
  id
}

export mutation update(
  staff: Staff,
  edit db: State,
  edit tx: Tx,
  id: Text,
  change: Edit<Terms>,
  confirmed: List<Mention> = [],
) -> Terms {
  team = access.team(db, staff)
  saved = team.open_plane(db, id)
  terms = change.over(Terms(saved))
  if db.has_releases(id) { check_bidders_can_rely_on(saved, terms) }
  check_registration_is_free(db, id, terms.aircraft)

  // This comes first, so that the step's other lines are under the new registration too.
  if terms.aircraft != saved.aircraft {
    var revisions = db.revisions.get(id) else List<Revision>()
    revisions.push(Revision { at: tx.now, by_id: tx.user_id, was: saved.aircraft })
    db.revisions.put(id, revisions)
  }

  disclosures.confirm(edit db, edit tx, team, id, :new_details(terms.aircraft), confirmed)
  db.planes.put(id, Plane { ..saved, aircraft: terms.aircraft, minimum_days: terms.minimum_days })
  if terms.minimum_days != saved.minimum_days {
    db.add_event(edit tx, id, :minimum_set(terms.minimum_days))
  }

  terms
}

// What someone saw when they chose to remove a plane.
pub data Removal { plane_id: Text, terms: Terms, drafts: List<SheetText> }

// This is for a plane that was listed by mistake. Its drafts and its bidders' entries go with it.
export mutation remove(staff: Staff, edit db: State, seen: Seen<Removal>) {
  // No wording is lost that the person's screen didn't have.
  claim every key: SheetKey {
    if succeeds and saved_sheet(old db, key) is some(lost) and db.sheets.row(key) is none {
      seen.value.drafts.has(SheetText { plane_id: key.0, id: key.1, wording: lost.wording })
    }
  }

  team = access.team(db, staff)
  id = seen.value.plane_id
  plane = team.open_plane(db, id)
  if db.has_releases(id) {
    fail calls.invalid(
      "Sheets about this plane have been released, so it has to stay on the record."
    )
  }

  drafts = db.sheets.all()
    .under(id)
    .keys()
    .map(key => SheetText { plane_id: id, id: key.1, wording: team.sheet(db, id, key.1).wording })

  seen.check_unchanged(Removal { plane_id: id, terms: Terms(plane), drafts })
  db.planes.remove(id)
  db.revisions.remove(id)
  _ = db.entries.remove_range(:under(id))
  _ = db.sheets.remove_range(:under(id))
  _ = db.events.remove_range(:under(id))
}

// Otherwise an edit could change what a released sheet is about, or cut the wait short.
fn check_bidders_can_rely_on(saved: Plane, wanted: Terms) {
  if wanted.aircraft != saved.aircraft {
    fail calls.invalid("Sheets about this plane have been released, so its details are fixed.")
  }

  if wanted.minimum_days < saved.minimum_days {
    fail calls.invalid(
      "Sheets have been released, so this can't go below {saved.minimum_days}.",
      field: "minimum_days",
    )
  }
}

// If one aircraft were listed twice, its rivals could be split between the two and look even.
fn check_registration_is_free(db: State, plane_id: Str, wanted: Aircraft) {
  // An earlier build may have let a twin in, and its minimum can still be raised.
  if db.planes.get(plane_id)?.aircraft.registration == wanted.registration { return }
  for id, plane in db.planes.all().to_map() {
    taken = plane.aircraft.registration
    if id != plane_id and is_same_name(taken, wanted.registration) {
      fail calls.invalid("{taken} is already in the sale.", field: "aircraft.registration")
    }
  }
}
