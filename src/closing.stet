// Closing the bidding on a plane.
part fairness

import calls { Seen }
import server/backend { Staff, Tx }
import ./access { Team }
import ./consistency { are_short_names, is_consistent }
import ./footing { Contest }
import ./roles { Role }
import ./state { Closing, EntryKey, Plane, State }

// What a lead saw when they chose to close. `bidders` has the short names of those who remain.
pub data FinalField {
  plane_id: Text,
  bidders: List<Text>,
  withdrawals: List<Withdrawal> = [],
  draft_ids: List<Text>,
}

pub data Withdrawal { bidder_id: Text, at: Moment }

export mutation close(staff: Staff, edit db: State, edit tx: Tx, seen: Seen<FinalField>) {
  spec shown = seen.value

  // Once the plane may close, a lead isn't refused if their lists are up to date.
  claim if is_consistent(old db)
      and old tx.role >= Role.lead.rank()
      and not (old db).seats.has(staff.id)
      and (old db).planes.row(shown.plane_id) is some(plane)
      and plane.closing is none
      and (old db).contest(shown.plane_id, plane).may_close(old tx.now)
      and are_short_names(old db, shown.bidders, (old db).remaining_bidders(shown.plane_id))
      and shown.withdrawals == withdrawals_from(old db, shown.plane_id)
      and shown.draft_ids == (old db).draft_ids(shown.plane_id) {
    succeeds
  }

  claim if succeeds { db.planes.row(shown.plane_id)?.closing?.at == tx.now }

  // The lead knew of every sheet that now can never be released.
  claim if succeeds {
    every id: Text {
      if db.sheets.row((shown.plane_id, id)) is not none and not shown.draft_ids.has(id) {
        db.is_released(shown.plane_id, id)
      }
    }
  }

  // And of every bidder that's left out.
  claim every bidder_id: Text {
    if succeeds
        and db.entries.row((shown.plane_id, bidder_id)) is some(entry)
        and entry.is_withdrawn {
      shown.withdrawals.has(Withdrawal { bidder_id, at: entry.since })
    }
  }

  team = access.team(db, staff)
  access.check_is_lead(tx.role)
  plane_id = seen.value.plane_id
  plane = team.open_plane(db, plane_id)
  contest = db.contest(plane_id, plane)
  if not contest.may_close(tx.now) { fail calls.invalid(why_not(db, team, contest, tx.now)) }
  bidders = team.short_names(db, contest.bidders)
  seen.check_unchanged(FinalField {
    plane_id,
    bidders,
    withdrawals: withdrawals_from(db, plane_id),
    draft_ids: db.draft_ids(plane_id),
  })

  db.planes.put(plane_id, Plane { ..plane, closing: Closing { at: tx.now, by_id: tx.user_id } })
}

fn withdrawals_from(db: State, plane_id: Str) -> List<Withdrawal> {
  claim every key: EntryKey {
    if key.0 == plane_id and db.entries.row(key) is some(entry) and entry.is_withdrawn {
      result.has(Withdrawal { bidder_id: key.1, at: entry.since })
    }
  }

  withdrawn = db.entries.all().under(plane_id).keys().filter(key => not db.is_bidding(key.0, key.1))
  withdrawn.map(key => {
    entry = db.entries.get(key) else panic("its key was just listed")
    Withdrawal { bidder_id: key.1, at: entry.since }
  })
}

fn why_not(db: State, team: Team, contest: Contest, now: Moment) -> Text {
  if contest.latest_release() is none {
    return "Bidding can't close before a remaining bidder has been given a sheet."
  }

  if not contest.is_even() {
    return "Bidding can't close, since the bidders don't all have the same sheets."
  }

  if team.short_names(db, contest.absent()).first() is some(name) {
    return "Bidding can't close, since {name} hasn't arrived."
  }

  if team.short_names(db, contest.unanswered()).first() is some(name) {
    return "Bidding can't close while a question from {name} is waiting."
  }

  if contest.awaits_cut_off(now) {
    return "Bidding can't close before the cut-off for questions."
  }

  if contest.awaits_day_to_ask(now) {
    return "Bidding can't close until a reinstated bidder has had its day to ask."
  }

  days = contest.minimum_days.with_noun("day", "days")
  if contest.wait_start() != contest.latest_release() {
    return "Bidding can't close until {days} after the last bidder arrived."
  }

  "Bidding can't close until {days} after the latest release."
}
