// The rules that every change has to pass. `State.rules` calls each of these with the data as it
// was before the change and as it would be after it.
import server/private_rows { Private, Reader }
import server/saved_state { Tx }
import ../share/aircraft { Aircraft }
import ../share/question { max_questions }
import ./footing { before_any_release }
import ./mentions { Showing }
import ./roles { Role }
import ./state { Acceptance, Bidder, Change, Closing, seller, SheetKey, State }

pub fn sale_is_unchanged(before: State, after: State) -> Bool {
  // A new table won't compile until it's listed here.
  State {
    names: _,
    planes,
    revisions,
    bidders,
    renames,
    seats,
    arrivals: _,
    acceptances: _,
    entries,
    sheets,
    releases,
    readings: _,
    questions: _,
    choices,
    outcomes: _,
    events,
  } = after

  planes.all_changes(before.planes, (_, _, _) => false)
    and revisions.all_changes(before.revisions, (_, _, _) => false)
    and bidders.all_changes(before.bidders, (_, _, _) => false)
    and renames.all_changes(before.renames, (_, _, _) => false)
    and seats.all_changes(before.seats, (_, _, _) => false)
    and entries.all_changes(before.entries, (_, _, _) => false)
    and sheets.all_changes(before.sheets, (_, _, _) => false)
    and releases.all_changes(before.releases, (_, _, _) => false)
    and choices.all_changes(before.choices, (_, _, _) => false)
    and events.all_changes(before.events, (_, _, _) => false)
}

pub fn only_own_name_changes(before: State, after: State, tx: Tx) -> Bool {
  after.names.all_changes(before.names, (user_id, _, _) => user_id == tx.user_id)
}

// A seat only goes with its account, as when an invitation is withdrawn.
pub fn seats_stay(before: State, after: State, tx: Tx) -> Bool {
  after.seats.all_changes(before.seats, (user_id, old_seat, new_seat) => {
    old_seat is none or (new_seat is none and tx.members.get(user_id) is none)
  })
}

// A proof can't see the roles that Stet's accounts hold, so this one is only checked as it's saved.
pub fn sides_stay_apart(before: State, after: State, tx: Tx) -> Bool {
  tx.members.new_roles()
      .all(given => given.role < Role.team.rank() or not before.seats.has(given.id))
    and after.seats.all_changes(before.seats, (user_id, _, new_seat) => {
      new_seat is none or (tx.members.get(user_id)?.role else 0) < Role.team.rank()
    })
}

pub fn readings_are_true(before: State, after: State, tx: Tx) -> Bool {
  after.readings.all_changes(before.readings, (key, old_reading, new_reading) => {
    old_reading is none
      and new_reading?.at == tx.now
      and after.releases.has(key)
      and after.seats.get(tx.user_id)?.bidder_id == key.2
  })
}

// An arrival that an earlier build didn't date is added by a start, which has no user.
pub fn arrivals_are_true(before: State, after: State, tx: Tx) -> Bool {
  after.arrivals.all_changes(before.arrivals, (bidder_id, old_at, at) => {
    if old_at is not none { return true }
    accepted = after.seats.all().keys().filter(id => {
      after.seats.get(id)?.bidder_id == bidder_id and tx.members.get(id)?.invited == false
    })

    if tx.user_id.is_empty() {
      at == before_any_release and not accepted.is_empty()
    } else {
      at == tx.now and accepted.has(tx.user_id)
    }
  })
}

pub fn arrivals_stay(before: State, after: State) -> Bool {
  after.arrivals.all_old_rows(before.arrivals, _ => false)
    and after.acceptances.all_old_rows(before.acceptances, _ => false)
}

pub fn arrivals_are_recorded(before: State, after: State, tx: Tx) -> Bool {
  after.arrivals.all_changes(before.arrivals, (id, _, at) => {
    at == before_any_release or after.acceptances.has(id)
  })
    and after.acceptances.all_changes(before.acceptances, (id, _, acceptance) => {
      not before.arrivals.has(id)
        and after.arrivals.get(id) == tx.now
        and acceptance == Acceptance { by_id: tx.user_id, naming: after.naming(id) }
    })
}

// They only go with their plane, which `terms_stay` only allows if nothing was released.
pub fn events_stay(before: State, after: State) -> Bool {
  after.events.all_changes(before.events, ((plane_id, _), old_event, _) => {
    old_event is none or not after.planes.has(plane_id)
  })
}

pub fn renames_are_recorded(before: State, after: State, tx: Tx) -> Bool {
  after.bidders.all_changes(before.bidders, (id, old_bidder, new_bidder) => {
    old_bidder is none or (new_bidder is not none and after.naming(id) > before.naming(id))
  })
    and after.renames.all_changes(before.renames, (id, old_renames, new_renames) => {
      renames = new_renames else return false
      count = before.naming(id)
      renames.size == count + 1
        and (old_renames is not some(earlier) or renames[..count] == earlier)
        and renames[count].at == tx.now
        and renames[count].by_id == tx.user_id
        and before.bidders.get(id) == renames[count].was
    })
}

pub fn namings_are_current(before: State, after: State) -> Bool {
  after.releases.all_changes(before.releases, (key, _, release) => {
    release is none or release?.naming == after.naming(key.2)
  })
    and after.readings.all_changes(before.readings, (key, _, reading) => {
      reading is none or reading?.naming == after.naming(key.2)
    })
    and after.questions.all_changes(before.questions, (key, _, question) => {
      question is none or question?.naming == after.naming(key.1)
    })
    and after.outcomes.all_changes(before.outcomes, (key, _, outcome) => {
      outcome is none or outcome?.naming == after.naming(key.1)
    })
    and after.events.all_changes(before.events, (_, _, event) => {
      bidder_id = event?.change.bidder_id() else return true
      event?.naming == after.naming(bidder_id)
    })
}

// Any naming that a line can have goes on giving the same names.
pub spec fn recorded_names_stay(before: State, after: State) -> Bool {
  every id: Text {
    every naming: Int {
      if before.bidders.row(id) is not none
          and 0 <= naming <= (before.renames.row(id)?.size else 0) {
        identical(saved_bidder_at(after, id, naming), saved_bidder_at(before, id, naming))
      }
    }
  }
}

pub spec fn saved_bidder_at(db: State, id: Str, naming: Int) -> Private<Bidder>? {
  if db.renames.row(id) is some(renames) and 0 <= naming < renames.size {
    return renames[naming].was
  }

  db.bidders.row(id)
}

// They only go with their plane.
pub fn revisions_are_recorded(before: State, after: State, tx: Tx) -> Bool {
  after.planes.all_changes(before.planes, (id, old_plane, new_plane) => {
    old_plane is none
      or new_plane is none
      or new_plane?.aircraft == old_plane?.aircraft
      or after.revision(id) > before.revision(id)
  })
    and after.revisions.all_changes(before.revisions, (id, old_revisions, new_revisions) => {
      revisions = new_revisions else return not after.planes.has(id)
      count = before.revision(id)
      revisions.size == count + 1
        and (old_revisions is not some(earlier) or revisions[..count] == earlier)
        and revisions[count].at == tx.now
        and revisions[count].by_id == tx.user_id
        and before.planes.get(id)?.aircraft == revisions[count].was
        and after.planes.get(id)?.aircraft != revisions[count].was
    })
}

pub fn revisions_are_current(before: State, after: State) -> Bool {
  after.events.all_changes(before.events, ((plane_id, _), _, event) => {
    event is none or event?.revision == after.revision(plane_id)
  })
}

// While a plane is in the sale, any revision that a line can have goes on giving the same details.
pub spec fn recorded_details_stay(before: State, after: State) -> Bool {
  every id: Text {
    every revision: Int {
      if before.planes.row(id) is not none
          and after.planes.row(id) is not none
          and 0 <= revision <= (before.revisions.row(id)?.size else 0) {
        saved_aircraft_at(after, id, revision) == saved_aircraft_at(before, id, revision)
      }
    }
  }
}

pub spec fn saved_aircraft_at(db: State, id: Str, revision: Int) -> Aircraft? {
  if db.revisions.row(id) is some(revisions) and 0 <= revision < revisions.size {
    return revisions[revision].was
  }

  db.planes.row(id)?.aircraft
}

pub fn entries_stay(before: State, after: State) -> Bool {
  after.entries.all_changes(before.entries, ((plane_id, _), _, new_entry) => {
    new_entry is not none or not after.planes.has(plane_id)
  })
}

// Its day to ask runs from the entry's time.
pub fn remaining_entries_keep_their_times(before: State, after: State) -> Bool {
  after.entries.all_changes(before.entries, (_, old_entry, new_entry) => {
    old_entry?.is_withdrawn != false or new_entry?.is_withdrawn != false
  })
}

pub fn entries_are_recorded(before: State, after: State, tx: Tx) -> Bool {
  after.entries.all_changes(before.entries, ((plane_id, bidder_id), old_entry, new_entry) => {
    entry = new_entry else return true
    change: Change = match (old_entry?.is_withdrawn, entry.is_withdrawn) {
      (none, false) => :entered(bidder_id)
      (some(false), true) => :withdrew(bidder_id)
      (some(true), false) => :reinstated(bidder_id)
      else => return false
    }

    entry.since == tx.now and newly_recorded(before, after, tx).has((plane_id, change))
  })
}

pub fn drafts_name_nobody(before: State, after: State, reader: Reader) -> Bool {
  var drafts = Set<SheetKey>()
  _ = after.releases.all_changes(before.releases, ((plane_id, sheet_id, _), _, _) => {
    if not before.is_released(plane_id, sheet_id) { _ = drafts.add((plane_id, sheet_id)) }
    true
  })

  for (plane_id, sheet_id) in drafts {
    names = mentions.names_in(after, reader, plane_id, :sheet(sheet_id))
    if not names.all(name => name.is_former or name.is_guess) { return false }
  }

  true
}

pub fn mentions_are_confirmed(before: State, after: State, tx: Tx, reader: Reader) -> Bool {
  recorded = newly_recorded(before, after, tx)
  newly_shown(before, after).all((plane_id, showings) => {
    mentions.among(after, reader, plane_id, showings).all(mention => {
      line = Change.confirmed(mention.shown.bidder_id, Private(seller, mention))
      tx.role >= Role.lead.rank() and recorded.has((plane_id, line))
    })
  })
}

// What the change puts in bidders' rooms, by plane. This goes by the rows, whatever step made them.
fn newly_shown(before: State, after: State) -> Map<Text, List<Showing>> {
  var shown = Map<Text, List<Showing>>(), plane_ids = Set<Text>()
  _ = after.releases.all_changes(before.releases, ((plane_id, sheet_id, bidder_id), _, _) => {
    shown.get_or_insert(plane_id, []).push(Showing { passage: :sheet(sheet_id), bidder_id })
    true
  })

  _ = after.planes.all_changes(before.planes, (id, _, _) => {
    _ = plane_ids.add(id)
    true
  })

  _ = after.entries.all_changes(before.entries, ((id, _), _, _) => {
    _ = plane_ids.add(id)
    true
  })

  for id in plane_ids {
    aircraft = after.planes.get(id)?.aircraft else continue
    for bidder_id in after.onlookers(id) {
      if before.planes.get(id)?.aircraft != aircraft or not before.is_in_room(id, bidder_id) {
        shown.get_or_insert(id, []).push(Showing { passage: :details(aircraft), bidder_id })
      }
    }
  }

  shown
}

// The events that this change adds with their true time and author, each with its plane's id.
fn newly_recorded(before: State, after: State, tx: Tx) -> List<(Text, Change)> {
  var added = List<(Text, Change)>()
  _ = after.events.all_changes(before.events, ((plane_id, _), _, new_event) => {
    if new_event is some(event) and event.at == tx.now and event.by_id == tx.user_id {
      added.push((plane_id, event.change))
    }

    true
  })

  added
}

pub fn released_sheets_stay(before: State, after: State) -> Bool {
  after.sheets.all_changes(before.sheets, ((plane_id, id), old_sheet, _) => {
    old_sheet is none or not before.is_released(plane_id, id)
  })
}

pub fn releases_stay(before: State, after: State) -> Bool {
  after.releases.all_old_rows(before.releases, _ => false)
}

pub fn new_releases_are_true(before: State, after: State, tx: Tx) -> Bool {
  after.releases.all_changes(before.releases, ((plane_id, sheet_id, bidder_id), _, new_release) => {
    release = new_release else return true
    release.at == tx.now
      and release.by_id == tx.user_id
      and after.sheets.has((plane_id, sheet_id))
      and after.is_bidding(plane_id, bidder_id)
  })
}

// A bidder is shown these numbers, so they mustn't skip when a rival is sent something. It opens
// a sheet by its number, so no two may be the same.
pub fn numbers_are_own(before: State, after: State) -> Bool {
  var given = Set<(Text, Int)>()
  after.releases.all_changes(before.releases, ((_, _, bidder_id), _, new_release) => {
    release = new_release else return true
    had = before.releases.count_by(it => it.bidder, bidder_id)
    had < release.number <= after.releases.count_by(it => it.bidder, bidder_id)
      and given.add((bidder_id, release.number))
  })
}

pub fn questions_stay(before: State, after: State) -> Bool {
  after.questions.all_old_rows(before.questions, _ => false)
    and after.outcomes.all_old_rows(before.outcomes, _ => false)
}

pub fn new_questions_are_true(before: State, after: State, tx: Tx) -> Bool {
  after.questions.all_changes(
    before.questions,
    ((plane_id, bidder_id, number), _, new_question) => {
      question = new_question else return true
      question.at == tx.now
        and question.by_id == tx.user_id
        and after.seats.get(tx.user_id)?.bidder_id == bidder_id
        and after.is_bidding(plane_id, bidder_id)
        and number == before.questions.count_under((plane_id, bidder_id)) + 1
        and number <= max_questions
        and may_still_ask(after, plane_id, bidder_id, tx.now)
    },
  )
}

fn may_still_ask(db: State, plane_id: Str, bidder_id: Str, now: Moment) -> Bool {
  own = db.releases.all_with_key(it => it.bidder, bidder_id).to_list()
  first = own.filter(it => it.0.0 == plane_id).map(it => it.1.at).min() else return false
  cut_off = db.planes.get(plane_id)?.cut_off else return true
  now < cut_off
    or now < first + 24h
    or (db.arrivals.get(bidder_id) is some(at) and now < at + 24h)
    or (db.entries.get((plane_id, bidder_id)) is some(entry) and now < entry.since + 24h)
}

pub fn only_askers_take_back(before: State, after: State, tx: Tx) -> Bool {
  after.outcomes.all_changes(before.outcomes, ((_, bidder_id, _), _, outcome) => {
    outcome?.fate is not some(:taken_back) or after.seats.get(tx.user_id)?.bidder_id == bidder_id
  })
}

pub fn new_outcomes_are_true(before: State, after: State, tx: Tx) -> Bool {
  after.outcomes.all_changes(before.outcomes, (key, _, new_outcome) => {
    outcome = new_outcome else return true
    outcome.at == tx.now
      and outcome.by_id == tx.user_id
      and before.is_waiting(key)
      and after.is_bidding(key.0, key.1)
  })
}

pub fn replies_are_allowed(before: State, after: State, tx: Tx) -> Bool {
  after.outcomes.all_changes(before.outcomes, (key, _, outcome) => match outcome?.fate {
    some(:answered(sheet_id)) =>
      tx.role >= Role.team.rank() and after.releases.has((key.0, sheet_id, key.1))
    some(:declined(_)) => tx.role >= Role.lead.rank()
    some(:taken_back) | none => true
  })
}

pub fn answers_follow_choices(before: State, after: State) -> Bool {
  var plane_ids = Set<Text>()
  _ = after.choices.all_changes(before.choices, (key, _, _) => {
    _ = plane_ids.add(key.0)
    true
  })

  _ = after.releases.all_changes(before.releases, (key, _, _) => {
    _ = plane_ids.add(key.0)
    true
  })

  for plane_id in plane_ids {
    for key, sheet_id in after.choices.all().under(plane_id).to_map() {
      if after.is_waiting(key) and after.releases.has((plane_id, sheet_id, key.1)) { return false }
    }
  }

  after.outcomes.all_changes(before.outcomes, (key, _, outcome) => {
    outcome?.fate is not some(:answered(sheet_id)) or after.choices.get(key) == sheet_id
  })
}

pub fn terms_stay(before: State, after: State) -> Bool {
  after.planes.all_changes(before.planes, (id, old_plane, new_plane) => {
    was = old_plane else return true
    not before.has_releases(id)
      or (new_plane is some(now)
        and now.aircraft == was.aircraft
        and now.minimum_days >= was.minimum_days)
  })
}

// A cut-off only goes with its plane, which `terms_stay` only allows if no room has shown it.
pub fn cut_offs_move_later(before: State, after: State, tx: Tx) -> Bool {
  after.planes.all_changes(before.planes, (_, old_plane, new_plane) => {
    plane = new_plane else return true
    plane.cut_off == old_plane?.cut_off
      or (plane.cut_off is some(at)
        and tx.role >= Role.lead.rank()
        and tx.now + 24h <= at <= tx.now + 720h
        and (old_plane?.cut_off is not some(was) or was < at))
  })
}

pub fn cut_offs_are_recorded(before: State, after: State, tx: Tx) -> Bool {
  after.planes.all_changes(before.planes, (id, old_plane, new_plane) => {
    at = new_plane?.cut_off else return true
    old_plane?.cut_off == at or newly_recorded(before, after, tx).has((id, :cut_off_set(at)))
  })
}

// This looks at the bidders and releases from before the change. `closed_planes_stay` stops the
// same change from altering them.
pub fn closings_are_fair(before: State, after: State, tx: Tx) -> Bool {
  after.planes.all_changes(before.planes, (id, old_plane, new_plane) => {
    closing = new_plane?.closing else return true
    old_plane is some(plane)
      and new_plane?.minimum_days == plane.minimum_days
      and new_plane?.cut_off == plane.cut_off
      and closing == Closing { at: tx.now, by_id: tx.user_id }
      and before.contest(id, plane).may_close(tx.now)
  })
}

pub fn nothing_closes(before: State, after: State) -> Bool {
  after.planes.all_new_values(before.planes, plane => plane.closing, closing => closing is none)
}

pub fn closed_planes_stay(before: State, after: State) -> Bool {
  after.planes.all_old_rows(before.planes, plane => plane.closing is none)
    and after.entries.all_changes(before.entries, (key, _, _) => not after.is_closed(key.0))
    and after.sheets.all_changes(before.sheets, (key, _, _) => not after.is_closed(key.0))
    and after.releases.all_changes(before.releases, (key, _, _) => not after.is_closed(key.0))
    and after.questions.all_changes(before.questions, (key, _, _) => not after.is_closed(key.0))
    and after.choices.all_changes(before.choices, (key, _, _) => not after.is_closed(key.0))
    and after.outcomes.all_changes(before.outcomes, (key, _, _) => not after.is_closed(key.0))
}
