// The record is only added to, and each line keeps the names and details of its day. That an entry,
// an arrival or a cut-off gets a line is among that subject's rules.
part of rules

import server/private_rows { Private }
import ../../share/aircraft { Aircraft }
import ../state { Bidder }

pub fn check_record(before: State, after: State, edit tx: Tx) {
  kept_events_stay = tx.keeps_rule("the record is only added to", events_stay(before, after))
  proved require kept_events_stay

  kept_renames_are_recorded = tx.keeps_rule(
    "each rename stays on the record, with the name that it replaced",
    renames_are_recorded(before, after, tx),
  )
  proved require kept_renames_are_recorded

  tx.guard_rule(
    "a new line of the record has its bidder's current name",
    namings_are_current(before, after),
  )

  kept_revisions_are_recorded = tx.keeps_rule(
    "each edit of a plane stays on the record, with the details that it replaced",
    revisions_are_recorded(before, after, tx),
  )
  proved require kept_revisions_are_recorded

  tx.guard_rule(
    "a new line of the record has its plane's current registration",
    revisions_are_current(before, after),
  )

  // These follow from the rules above, so they need no check of their own.
  if not tx.skips_proof {
    proved require recorded_names_stay(before, after)
    proved require recorded_details_stay(before, after)
  }
}

// Events only go with their plane, which `terms_stay` only allows if nothing was released.
fn events_stay(before: State, after: State) -> Bool {
  after.events.all_changes(before.events, ((plane_id, _), old_event, _) => {
    old_event is none or not after.planes.has(plane_id)
  })
}

fn renames_are_recorded(before: State, after: State, tx: Tx) -> Bool {
  after.bidders.all_changes(before.bidders, (id, old_bidder, new_bidder) => {
    old_bidder is none or (new_bidder is not none and after.naming(id) > before.naming(id))
  })
    and after.renames.all_changes(before.renames, (id, old_renames, new_renames) => {
      renames = new_renames else return false
      count = before.naming(id)
      renames.size == count + 1
        and (old_renames is not some(earlier) or renames[..count] == earlier)
        and renames[count].at == tx.now
        and renames[count].by_id == tx.user_id
        and before.bidders.get(id) == renames[count].was
    })
}

fn namings_are_current(before: State, after: State) -> Bool {
  after.releases.all_changes(before.releases, (key, _, release) => {
    release is none or release?.naming == after.naming(key.2)
  })
    and after.readings.all_changes(before.readings, (key, _, reading) => {
      reading is none or reading?.naming == after.naming(key.2)
    })
    and after.questions.all_changes(before.questions, (key, _, question) => {
      question is none or question?.naming == after.naming(key.1)
    })
    and after.outcomes.all_changes(before.outcomes, (key, _, outcome) => {
      outcome is none or outcome?.naming == after.naming(key.1)
    })
    and after.events.all_changes(before.events, (_, _, event) => {
      bidder_id = event?.change.bidder_id() else return true
      event?.naming == after.naming(bidder_id)
    })
}

// Revisions only go with their plane.
fn revisions_are_recorded(before: State, after: State, tx: Tx) -> Bool {
  after.planes.all_changes(before.planes, (id, old_plane, new_plane) => {
    old_plane is none
      or new_plane is none
      or new_plane?.aircraft == old_plane?.aircraft
      or after.revision(id) > before.revision(id)
  })
    and after.revisions.all_changes(before.revisions, (id, old_revisions, new_revisions) => {
      revisions = new_revisions else return not after.planes.has(id)
      count = before.revision(id)
      revisions.size == count + 1
        and (old_revisions is not some(earlier) or revisions[..count] == earlier)
        and revisions[count].at == tx.now
        and revisions[count].by_id == tx.user_id
        and before.planes.get(id)?.aircraft == revisions[count].was
        and after.planes.get(id)?.aircraft != revisions[count].was
    })
}

fn revisions_are_current(before: State, after: State) -> Bool {
  after.events.all_changes(before.events, ((plane_id, _), _, event) => {
    event is none or event?.revision == after.revision(plane_id)
  })
}

// ## What's proved

// Any naming that a line can have goes on giving the same names.
spec fn recorded_names_stay(before: State, after: State) -> Bool {
  every id: Text {
    every naming: Int {
      if before.bidders.row(id) is not none
          and 0 <= naming <= (before.renames.row(id)?.size else 0) {
        identical(saved_bidder_at(after, id, naming), saved_bidder_at(before, id, naming))
      }
    }
  }
}

pub spec fn saved_bidder_at(db: State, id: Str, naming: Int) -> Private<Bidder>? {
  if db.renames.row(id) is some(renames) and 0 <= naming < renames.size {
    return renames[naming].was
  }

  db.bidders.row(id)
}

// While a plane is in the sale, any revision that a line can have goes on giving the same details.
spec fn recorded_details_stay(before: State, after: State) -> Bool {
  every id: Text {
    every revision: Int {
      if before.planes.row(id) is not none
          and after.planes.row(id) is not none
          and 0 <= revision <= (before.revisions.row(id)?.size else 0) {
        saved_aircraft_at(after, id, revision) == saved_aircraft_at(before, id, revision)
      }
    }
  }
}

pub spec fn saved_aircraft_at(db: State, id: Str, revision: Int) -> Aircraft? {
  if db.revisions.row(id) is some(revisions) and 0 <= revision < revisions.size {
    return revisions[revision].was
  }

  db.planes.row(id)?.aircraft
}
