// Who may see and do what. Queries and mutations get their rows from these functions, and don't
// test the user themselves.
import calls
import server/backend { Staff }
import server/private_rows { Private, Reader }
import ../share/firm { Firm }
import ./roles { Role }
import ./state { Plane, seller, Sheet, State }

pub fn is_on_team(rank: Int) -> Bool { rank >= Role.team.rank() }
pub fn is_lead(rank: Int) -> Bool { rank >= Role.lead.rank() }

// A caller who is on the deal team, and so may see the whole sale. Only `team` makes one.
pub check Team { pub readonly user_id: Text, reader: Reader }

pub fn team(db: State, staff: Staff) -> Team {
  // Even if they were somehow given a role, someone who acts for a bidder isn't let in.
  claim succeeds == not db.seats.has(staff.id)

  if db.seats.has(staff.id) { fail calls.forbidden("That's only for the deal team.") }
  Team { user_id: staff.id, reader: private_rows.read_as(seller) }
}

pub fn check_is_lead(rank: Int) {
  claim succeeds == (rank >= Role.lead.rank())

  if not is_lead(rank) { fail calls.forbidden("Only a deal lead can do that.") }
}

pub fn Team.plane(self, db: State, id: Str) -> Plane {
  db.planes.get(id) else fail calls.not_found("That plane isn't in the sale.")
}

// Anything that changes a plane, its bidders or its sheets asks for it here.
pub fn Team.open_plane(self, db: State, id: Str) -> Plane {
  plane = @plane(db, id)
  if plane.closing is not none {
    fail calls.invalid(
      "Bidding on {plane.aircraft.registration} has closed, so it can't be changed."
    )
  }

  plane
}

pub fn Team.bidder(self, db: State, id: Str) -> Firm {
  @unwrap(db.bidders.get(id) else fail calls.not_found("That bidder isn't in the sale.")).firm
}

// By id, in the order that they were added.
pub fn Team.bidders(self, db: State) -> Map<Text, Firm> {
  Map.of(db.bidders.all().to_list(), ((id, stored)) => (id, @unwrap(stored).firm))
}

pub fn Team.short_names(self, db: State, bidder_ids: [Text]) -> List<Text> {
  bidder_ids.map(id => Text(@bidder(db, id).short_name))
}

pub fn Team.sheet(self, db: State, plane_id: Str, id: Str) -> Sheet {
  @unwrap(
    db.sheets.get((plane_id, id)) else fail calls.not_found(
      "That sheet doesn't exist. It may have been a draft that was deleted."
    )
  )
}

fn Team.unwrap<T: Copy + Owned>(self, stored: Private<T>) -> T {
  stored.read(@reader) else panic("every private row is the seller's")
}
