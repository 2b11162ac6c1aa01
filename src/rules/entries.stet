// How a bidder joins a plane, leaves it and comes back.
part of rules

pub fn check_entries(before: State, after: State, edit tx: Tx) {
  kept_entries_stay =
    tx.keeps_rule("a bidder only leaves a plane by withdrawing", entries_stay(before, after))
  proved require kept_entries_stay

  kept_remaining_entries_keep_their_times = tx.keeps_rule(
    "a remaining bidder's entry keeps its time",
    remaining_entries_keep_their_times(before, after),
  )
  proved require kept_remaining_entries_keep_their_times

  tx.guard_rule(
    "each entry, withdrawal and reinstatement is on the record",
    entries_are_recorded(before, after, tx),
  )
}

fn entries_stay(before: State, after: State) -> Bool {
  after.entries.all_changes(before.entries, ((plane_id, _), _, new_entry) => {
    new_entry is not none or not after.planes.has(plane_id)
  })
}

// A bidder's day to ask runs from the entry's time.
fn remaining_entries_keep_their_times(before: State, after: State) -> Bool {
  after.entries.all_changes(before.entries, (_, old_entry, new_entry) => {
    old_entry?.is_withdrawn != false or new_entry?.is_withdrawn != false
  })
}

fn entries_are_recorded(before: State, after: State, tx: Tx) -> Bool {
  after.entries.all_changes(before.entries, ((plane_id, bidder_id), old_entry, new_entry) => {
    entry = new_entry else return true
    change: Change = match (old_entry?.is_withdrawn, entry.is_withdrawn) {
      (none, false) => :entered(bidder_id)
      (some(false), true) => :withdrew(bidder_id)
      (some(true), false) => :reinstated(bidder_id)
      else => return false
    }

    entry.since == tx.now and newly_recorded(before, after, tx).has((plane_id, change))
  })
}
