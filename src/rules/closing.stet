// When bidding may close, who closes it, and that it's final.
part of rules

import ../state { Closing }

pub fn check_closing(before: State, after: State, edit tx: Tx) {
  kept_closings_are_fair = tx.keeps_rule(
    "bidding only closes on an even footing, after the minimum",
    closings_are_fair(before, after, tx),
  )
  proved require kept_closings_are_fair

  kept_lead_only = tx.keeps_rule(
    "only a lead closes bidding",
    tx.role >= Role.lead.rank() or nothing_closes(before, after),
  )
  proved require kept_lead_only

  kept_closed_planes_stay =
    tx.keeps_rule("a closed plane never changes", closed_planes_stay(before, after))
  proved require kept_closed_planes_stay
}

// This looks at the bidders and releases from before the change. `closed_planes_stay` stops the
// same change from altering them.
fn closings_are_fair(before: State, after: State, tx: Tx) -> Bool {
  after.planes.all_changes(before.planes, (id, old_plane, new_plane) => {
    closing = new_plane?.closing else return true
    old_plane is some(plane)
      and new_plane?.minimum_days == plane.minimum_days
      and new_plane?.cut_off == plane.cut_off
      and closing == Closing { at: tx.now, by_id: tx.user_id }
      and before.contest(id, plane).may_close(tx.now)
  })
}

fn nothing_closes(before: State, after: State) -> Bool {
  after.planes.all_new_values(before.planes, plane => plane.closing, closing => closing is none)
}

fn closed_planes_stay(before: State, after: State) -> Bool {
  after.planes.all_old_rows(before.planes, plane => plane.closing is none)
    and after.entries.all_changes(before.entries, (key, _, _) => not after.is_closed(key.0))
    and after.sheets.all_changes(before.sheets, (key, _, _) => not after.is_closed(key.0))
    and after.releases.all_changes(before.releases, (key, _, _) => not after.is_closed(key.0))
    and after.questions.all_changes(before.questions, (key, _, _) => not after.is_closed(key.0))
    and after.choices.all_changes(before.choices, (key, _, _) => not after.is_closed(key.0))
    and after.outcomes.all_changes(before.outcomes, (key, _, _) => not after.is_closed(key.0))
}
