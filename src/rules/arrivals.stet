// When a firm arrives, and who accepted for it.
part of rules

import ../footing { undated_arrival }
import ../state { Acceptance }

pub fn check_arrivals(before: State, after: State, edit tx: Tx) {
  tx.guard_rule(
    "a firm arrives when one of its people accepts",
    arrivals_are_true(before, after, tx),
  )

  kept_arrivals_and_acceptances_stay =
    tx.keeps_rule("an arrival never moves", arrivals_and_acceptances_stay(before, after))
  proved require kept_arrivals_and_acceptances_stay

  tx.guard_rule("each arrival is on the record", arrivals_are_recorded(before, after, tx))
}

// An arrival that an earlier build didn't date is added by a start, which has no user.
fn arrivals_are_true(before: State, after: State, tx: Tx) -> Bool {
  after.arrivals.all_changes(before.arrivals, (bidder_id, old_at, at) => {
    if old_at is not none { return true }
    accepted = after.seats.all().keys().filter(id => {
      after.seats.get(id)?.bidder_id == bidder_id and tx.members.get(id)?.invited == false
    })

    if tx.user_id.is_empty() {
      at == undated_arrival and not accepted.is_empty()
    } else {
      at == tx.now and accepted.has(tx.user_id)
    }
  })
}

fn arrivals_and_acceptances_stay(before: State, after: State) -> Bool {
  after.arrivals.all_old_rows(before.arrivals, _ => false)
    and after.acceptances.all_old_rows(before.acceptances, _ => false)
}

fn arrivals_are_recorded(before: State, after: State, tx: Tx) -> Bool {
  after.arrivals.all_changes(before.arrivals, (id, _, at) => {
    at == undated_arrival or after.acceptances.has(id)
  })
    and after.acceptances.all_changes(before.acceptances, (id, _, acceptance) => {
      not before.arrivals.has(id)
        and after.arrivals.get(id) == tx.now
        and acceptance == Acceptance { by_id: tx.user_id, naming: after.naming(id) }
    })
}
