// Who may change the sale, and which side each person is on.
part of rules

pub fn check_people(before: State, after: State, edit tx: Tx) {
  is_team = tx.role >= Role.team.rank()
  tx.guard_rule(
    "only the team can set someone else's name",
    is_team or only_own_name_changes(before, after, tx),
  )

  tx.guard_rule(
    "nobody both acts for a bidder and is on the team",
    sides_stay_apart(before, after, tx),
  )

  kept_team_only =
    tx.keeps_rule("only the team changes the sale", is_team or sale_is_unchanged(before, after))
  proved require kept_team_only

  kept_seats_stay =
    tx.keeps_rule("nobody moves from one bidder to another", seats_stay(before, after, tx))
  proved require kept_seats_stay
}

fn only_own_name_changes(before: State, after: State, tx: Tx) -> Bool {
  after.names.all_changes(before.names, (user_id, _, _) => user_id == tx.user_id)
}

// A proof can't see the roles that Stet's accounts hold, so this one is only checked as it's saved.
fn sides_stay_apart(before: State, after: State, tx: Tx) -> Bool {
  tx.members.new_roles()
      .all(given => given.role < Role.team.rank() or not before.seats.has(given.id))
    and after.seats.all_changes(before.seats, (user_id, _, new_seat) => {
      new_seat is none or (tx.members.get(user_id)?.role else 0) < Role.team.rank()
    })
}

fn sale_is_unchanged(before: State, after: State) -> Bool {
  // A new table won't compile until it's listed here.
  State {
    names: _,
    planes,
    revisions,
    bidders,
    renames,
    seats,
    arrivals: _,
    acceptances: _,
    entries,
    sheets,
    releases,
    readings: _,
    questions: _,
    choices,
    outcomes: _,
    events,
  } = after

  planes.all_changes(before.planes, (_, _, _) => false)
    and revisions.all_changes(before.revisions, (_, _, _) => false)
    and bidders.all_changes(before.bidders, (_, _, _) => false)
    and renames.all_changes(before.renames, (_, _, _) => false)
    and seats.all_changes(before.seats, (_, _, _) => false)
    and entries.all_changes(before.entries, (_, _, _) => false)
    and sheets.all_changes(before.sheets, (_, _, _) => false)
    and releases.all_changes(before.releases, (_, _, _) => false)
    and choices.all_changes(before.choices, (_, _, _) => false)
    and events.all_changes(before.events, (_, _, _) => false)
}

// A seat only goes with its account, as when an invitation is withdrawn.
fn seats_stay(before: State, after: State, tx: Tx) -> Bool {
  after.seats.all_changes(before.seats, (user_id, old_seat, new_seat) => {
    old_seat is none or (new_seat is none and tx.members.get(user_id) is none)
  })
}
