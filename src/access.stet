// Who may see and do what. Queries and mutations get their rows from these functions, and don't
// test the user themselves.
import calls
import server/backend { Staff }
import ./roles { Role }
import ./state { Plane, State }

pub fn is_on_team(rank: Int) -> Bool { rank >= Role.team.rank() }
pub fn is_lead(rank: Int) -> Bool { rank >= Role.lead.rank() }

// A caller who is on the deal team, and so may see the whole sale. Only `team` makes one.
pub check Team { pub readonly user_id: Text }

pub fn team(_db: State, staff: Staff) -> Team { Team { user_id: staff.id } }

pub fn Team.plane(self, db: State, id: Str) -> Plane {
  db.planes.get(id) else fail calls.not_found("That plane isn't in the sale.")
}
