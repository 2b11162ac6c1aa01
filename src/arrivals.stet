// A firm arrives when its first person accepts their invitation. Nothing later moves that.
import server/backend { Tx }
import server/rules { no_caller }
import ./footing { undated_arrival }
import ./state { Acceptance, database, State }

// Call this whenever someone chooses a password, since that's how an invitation is accepted.
pub fn note_acceptance(edit db: State, tx: Tx) {
  seat = db.seats.get(tx.user_id) else return
  id = seat.bidder_id
  if db.arrivals.has(id) { return }
  db.arrivals.insert(id, tx.now)
  db.acceptances.insert(id, Acceptance { by_id: tx.user_id, naming: db.naming(id) })
}

// An earlier build didn't save when people accepted, so their firms count from their releases.
pub fn catch_up_at_start() {
  database.change(no_caller(), (db, tx) => add_undated(edit db, tx))
}

fn add_undated(edit db: State, tx: Tx) {
  for user_id, seat in db.seats.all().to_map() {
    if tx.members.get(user_id)?.invited == false and not db.arrivals.has(seat.bidder_id) {
      db.arrivals.insert(seat.bidder_id, undated_arrival)
    }
  }
}
