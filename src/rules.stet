// The rules that every change has to pass, with a part for each subject. A part begins with the
// list of its rules, which `State.rules` calls with the data as it was before the change and as it
// would be after it. The check for each rule follows, in the same order.
//
// A change that breaks any rule saves nothing. `stet prove` also shows that no mutation breaks one
// that has a `proved require`. The mutations never do, so each part's tests break its rules on
// purpose, or nothing would notice if one were weakened or removed.
//
// A check may look like a copy of the code that it judges. Don't merge the two or have them share a
// limit, since one slip would then change both.
part rules/people
part rules/closing
part rules/entries
part rules/arrivals
part rules/releases
part rules/cut_offs
part rules/questions
part rules/record
part rules/mentions

import server/saved_state { Tx }
import ./roles { Role }
import ./state { Change, State }

// The events that this change adds with their true time and author, each with its plane's id.
fn newly_recorded(before: State, after: State, tx: Tx) -> List<(Text, Change)> {
  var added = List<(Text, Change)>()
  _ = after.events.all_changes(before.events, ((plane_id, _), _, new_event) => {
    if new_event is some(event) and event.at == tx.now and event.by_id == tx.user_id {
      added.push((plane_id, event.change))
    }

    true
  })

  added
}
