import server/saved_state
import ../footing
import ../helpers/saved_rows { broken_by, released_at, sample_state }
import ../state { Acceptance }

test "a firm only arrives when one of its people accepts, and that never moves" {
  at = each(released_at, footing.undated_arrival)
  expect broken_by(db => db.arrivals.put("tern", at))
    == "a firm arrives when one of its people accepts"

  var arrived = sample_state()
  arrived.arrivals.put("tern", released_at - 1h)
  expect broken_by(db => db.arrivals.put("tern", at), before: arrived) == "an arrival never moves"
  expect broken_by(db => db.arrivals.remove("tern"), before: arrived) == "an arrival never moves"
}

test "each arrival is on the record, once, with who accepted and the firm's name of the day" {
  var before = sample_state(), tx = saved_state.fake_tx("tom", released_at, 0)
  var after = copy before
  after.arrivals.put("tern", released_at)
  expect not arrivals_are_recorded(before, after, tx)

  line = Acceptance { by_id: each("tom", "ann"), naming: each(0, 1) }
  after.acceptances.put("tern", line)
  expect arrivals_are_recorded(before, after, tx) == (line.by_id == "tom" and line.naming == 0)
  expect broken_by(db => db.acceptances.remove("tern"), before: after) == "an arrival never moves"

  before.arrivals.put("tern", released_at)
  expect broken_by(db => db.acceptances.put("tern", line), before: before)
    == "each arrival is on the record"
}
