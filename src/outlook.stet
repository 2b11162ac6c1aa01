// What the team is told about a plane: whether its bidders are even, which releases would make them
// so, and when bidding can close. footing.stet decides all that, and this adds the names.
import json { Json }
import ../share/stage { Stage }
import ./access { Team }
import ./consistency { are_short_names, saved_sheet }
import ./earlier_builds { contest_with_allowances }
import ./footing { Contest, day_of_minimum, Gap }
import ./state { State }

// The days that have to pass before the close. If a bidder is behind or absent, they'd begin now.
// `until` is the earliest close, so it's later if the cut-off or a reinstated bidder's day to ask
// is.
pub data Wait { from: Moment, until: Moment, is_from_release: Bool }

// A sheet that some remaining bidders are owed. `held_by` is empty if it's a correction that only
// went to bidders that have withdrawn. The names are short ones.
pub data Shortfall { key sheet_id: Text, title: Text, held_by: List<Text>, owed_to: List<Text> }

// The releases that would even out one plane.
pub data Remedy { plane_id: Text, gaps: List<Gap> }

pub data Outlook {
  stage: Stage,
  closed_at: Moment?,
  wait: Wait?,
  cut_off: Moment?,
  awaits_cut_off: Bool,
  awaits_day_to_ask: Bool,
  bidders: List<Text>,     // the short names of those who remain
  absent: List<Text>,      // and of those among them that haven't arrived
  unanswered: List<Text>,  // and of those that have a question waiting
  days_even: Int,          // whole days, up to the minimum
  shortfalls: List<Shortfall>,
  remedy: Remedy,
}

// A tab that's open through a deploy still reads this field by its former name.
Outlook is Json { awaits_day_to_ask as "awaits_extra_day" }

pub fn of_plane(db: State, team: Team, plane_id: Str, now: Moment) -> Outlook {
  claim if succeeds { result.is_true_of(db, plane_id, now) }

  plane = team.plane(db, plane_id)
  contest = contest_with_allowances(db, plane_id, plane)
  gaps = contest.gaps()
  Outlook {
    stage: if plane.closing is none { stage_at(contest, now) } else { :closed },
    closed_at: plane.closing?.at,
    // Rounding keeps the answer from changing each time that the page asks.
    wait: wait_at(contest, now.round_up(1m)),
    cut_off: plane.cut_off,
    awaits_cut_off: plane.closing is none and contest.awaits_cut_off(now),
    awaits_day_to_ask: plane.closing is none and contest.awaits_day_to_ask(now),
    bidders: team.short_names(db, contest.bidders),
    absent: team.short_names(db, contest.absent()),
    unanswered: team.short_names(db, contest.unanswered()),
    days_even: days_even(contest, now),
    shortfalls: shortfalls(db, team, plane_id, contest, gaps),
    remedy: Remedy { plane_id, gaps },
  }
}

// What the team relies on. `even_out` accepts this remedy, and `close` accepts these bidders.
pub spec fn Outlook.is_true_of(self, db: State, plane_id: Str, now: Moment) -> Bool {
  plane = db.planes.row(plane_id) else return false
  contest = contest_with_allowances(db, plane_id, plane)
  (@stage is :closed) == (plane.closing is not none)
    and (@stage is :ready) == (plane.closing is none and contest.may_close(now))
    and (@stage is :uneven) == (plane.closing is none and not contest.is_even())
    and @wait?.until == contest.earliest_close(now.round_up(1m))
    and @remedy.plane_id == plane_id
    and @remedy.gaps == contest.gaps()
    and are_short_names(db, @bidders, contest.bidders)
    and are_short_names(db, @absent, contest.absent())
    and are_short_names(db, @unanswered, contest.unanswered())
    and are_shortfalls_of(@shortfalls, db, plane_id, @remedy.gaps)
}

// The team reads the shortfalls and not the remedy, so they have to name just the same releases.
spec fn are_shortfalls_of(shown: [Shortfall], db: State, plane_id: Str, gaps: [Gap]) -> Bool {
  (every shortfall in shown { shortfall.lists_its_gaps(db, plane_id, gaps) })
    and every gap in gaps {
      any shortfall in shown { shortfall.sheet_id == gap.sheet_id }
    }
}

spec fn Shortfall.lists_its_gaps(self, db: State, plane_id: Str, gaps: [Gap]) -> Bool {
  owed_ids = gaps.filter(gap => gap.sheet_id == @sheet_id).map(gap => gap.bidder_id)
  saved_sheet(db, (plane_id, @sheet_id))?.wording.title == @title
    and not @owed_to.is_empty()
    and are_short_names(db, @owed_to, owed_ids)
}

fn stage_at(contest: Contest, now: Moment) -> Stage {
  claim (result is :ready) == contest.may_close(now)

  if contest.bidders.is_empty() { return :no_bidders }
  if contest.latest_release() is none { return :nothing_released }
  if not contest.is_even() { return :uneven }
  if contest.may_close(now) { :ready } else { :waiting }
}

fn wait_at(contest: Contest, now: Moment) -> Wait? {
  until = try contest.earliest_close(now)
  from = try contest.days_begin(now)
  Wait { from, until, is_from_release: contest.latest_release() == from }
}

fn days_even(contest: Contest, now: Moment) -> Int {
  start = contest.wait_start() else return 0
  if contest.is_settled() {
    ((now - start) / day_of_minimum).clamp(0, contest.minimum_days)
  } else {
    0
  }
}

fn shortfalls(
  db: State,
  team: Team,
  plane_id: Str,
  contest: Contest,
  gaps: [Gap],
) -> List<Shortfall> {
  claim if succeeds and gaps == contest.gaps() { are_shortfalls_of(result, db, plane_id, gaps) }

  var found = List<Shortfall>()
  in_play = contest.sheets_in_play()
  for done, sheet_id in in_play {
    invariant every shortfall in found { shortfall.lists_its_gaps(db, plane_id, gaps) }
    invariant every gap in gaps {
      if in_play[..done].has(gap.sheet_id) {
        any shortfall in found { shortfall.sheet_id == gap.sheet_id }
      }
    }

    lacking = gaps.filter(gap => gap.sheet_id == sheet_id).map(gap => gap.bidder_id)
    if lacking.is_empty() { continue }
    found.push(Shortfall {
      sheet_id,
      title: team.sheet(db, plane_id, sheet_id).wording.title,
      held_by: team.short_names(db, contest.bidders.filter(id => not lacking.has(id))),
      owed_to: team.short_names(db, lacking),
    })
  }

  found
}
