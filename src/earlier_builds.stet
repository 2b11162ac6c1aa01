// Earlier builds closed planes without waiting for three things that now hold up a close. Such a
// plane can't wait for them now, so the team is shown it as it read then.
import ./footing { Arrival, Contest, day_to_ask, undated_arrival }
import ./state { Plane, State }

// An open plane gets no allowance.
pub fn contest_with_allowances(db: State, plane_id: Str, plane: Plane) -> Contest {
  claim if plane.closing is none { identical(result, db.contest(plane_id, plane)) }

  contest = db.contest(plane_id, plane)
  closing = plane.closing else return contest
  Contest {
    ..contest,
    corrections: [],  // It may have closed without one that only a withdrawn bidder had.
    arrivals: contest.bidders.map(id => arrival_by_close(db, id, closing.at)),
    day_to_ask_start: day_to_ask_over_by_close(contest, closing.at),
  }
}

// It may have closed before a bidder arrived, whose days then counted from its releases.
fn arrival_by_close(db: State, bidder_id: Text, closed_at: Moment) -> Arrival {
  match db.arrivals.get(bidder_id) {
    some(at) if at <= closed_at => Arrival { bidder_id, at }
    else => Arrival { bidder_id, at: undated_arrival }
  }
}

// It may have closed during a reinstated bidder's day to ask, which then doesn't set its date.
fn day_to_ask_over_by_close(contest: Contest, closed_at: Moment) -> Moment? {
  start = try contest.day_to_ask_start
  if closed_at < start + day_to_ask { none } else { start }
}
