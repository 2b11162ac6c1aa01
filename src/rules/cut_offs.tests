import ../helpers/saved_rows { broken_by, five_days_on, released_at, sample_state, with_cut_off }
import ../roles { Role }
import ../state { Event, State }

fn broken_by_cut_off(before: State, at: Moment?, role: Role = :lead) -> Text? {
  broken_by(db => {
    db = with_cut_off(db, at)
    if at is some(time) {
      db.events.put(("a320", "1"), Event {
        at: released_at,
        by_id: "tom",
        change: :cut_off_set(time),
      })
    }
  }, role: role, before: before)
}

test "only a lead sets a cut-off, from 24 hours to 30 days ahead, and it only moves later" {
  rule = "only a lead sets a cut-off, from 24 hours to 30 days ahead, and it only moves later"
  (unset, set) = (sample_state(), with_cut_off(sample_state(), five_days_on))
  expect broken_by_cut_off(unset, released_at + each(24h, 720h)) is none
  expect broken_by_cut_off(unset, released_at + each(24h - 1ms, 720h + 1ms)) == rule
  expect broken_by_cut_off(unset, five_days_on, role: :team) == rule
  expect broken_by_cut_off(set, five_days_on + 1ms) is none
  expect broken_by_cut_off(set, five_days_on - 1ms) == rule and broken_by_cut_off(set, none) == rule
  expect broken_by(db => db = copy set) == "each cut-off is on the record"
}
