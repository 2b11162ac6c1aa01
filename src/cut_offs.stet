// The time at which questions about a plane end.
import calls { Seen }
import server/backend { Staff, Tx }
import ./access
import ./notices
import ./state { Plane, State }

// How far ahead a cut-off may be set.
const shortest_notice = 24h
const longest_notice = 24h * 30

// What a lead saw when they chose to set it.
pub data CutOff { plane_id: Text, at: Moment? }

export mutation set(staff: Staff, edit db: State, edit tx: Tx, seen: Seen<CutOff>, at: Moment) {
  team = access.team(db, staff)
  access.check_is_lead(tx.role)
  plane_id = seen.value.plane_id
  plane = team.open_plane(db, plane_id)
  seen.check_unchanged(CutOff { plane_id, at: plane.cut_off })
  if at < tx.now + shortest_notice or at > tx.now + longest_notice {
    fail calls.invalid("Choose a time from 24 hours to 30 days ahead.", field: "at")
  }

  if plane.cut_off is some(current) and at <= current {
    fail calls.invalid("A cut-off can only be moved later.", field: "at")
  }

  db.planes.put(plane_id, Plane { ..plane, cut_off: at })
  db.add_event(edit tx, plane_id, :cut_off_set(at))
  told = db.remaining_bidders(plane_id).filter(id => db.has_sheet_about(plane_id, id))
  notices.queue_question_news(db, edit tx, told, :cut_off_set(plane.aircraft.registration))
}
