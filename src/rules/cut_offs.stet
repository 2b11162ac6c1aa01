// Who sets a cut-off for questions, and to when.
part of rules

pub fn check_cut_offs(before: State, after: State, edit tx: Tx) {
  kept_cut_offs_move_later = tx.keeps_rule(
    "only a lead sets a cut-off, from 24 hours to 30 days ahead, and it only moves later",
    cut_offs_move_later(before, after, tx),
  )
  proved require kept_cut_offs_move_later

  tx.guard_rule("each cut-off is on the record", cut_offs_are_recorded(before, after, tx))
}

// ../cut_offs.stet has its own, which these judge.
const shortest_notice = 24h
const longest_notice = 720h

// A cut-off only goes with its plane, which `terms_stay` only allows if no room has shown it.
fn cut_offs_move_later(before: State, after: State, tx: Tx) -> Bool {
  after.planes.all_changes(before.planes, (_, old_plane, new_plane) => {
    plane = new_plane else return true
    plane.cut_off == old_plane?.cut_off
      or (plane.cut_off is some(at)
        and tx.role >= Role.lead.rank()
        and tx.now + shortest_notice <= at <= tx.now + longest_notice
        and (old_plane?.cut_off is not some(was) or was < at))
  })
}

fn cut_offs_are_recorded(before: State, after: State, tx: Tx) -> Bool {
  after.planes.all_changes(before.planes, (id, old_plane, new_plane) => {
    at = new_plane?.cut_off else return true
    old_plane?.cut_off == at or newly_recorded(before, after, tx).has((id, :cut_off_set(at)))
  })
}
