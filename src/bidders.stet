// The firms that are bidding, as the deal team sees them.
import calls { Edit }
import server/backend { Staff, Tx }
import server/private_rows { Private }
import ../share/firm { Firm }
import ./access { Team }
import ./spelling { is_same_name }
import ./state { Rename, seller, State }

pub data Bidder { key id: Text, firm: Firm }

// `planes` has the registrations of those that it's still bidding on.
pub data ListedBidder { key id: Text, firm: Firm, planes: List<Text> }

export query list(staff: Staff, db: State) -> List<ListedBidder> {
  team = access.team(db, staff)
  team.bidders(db).map((id, firm) => {
    plane_ids = db.planes.all().keys().filter(it => db.is_bidding(it, id) and not db.is_closed(it))
    ListedBidder {
      id,
      firm,
      planes: plane_ids.map(it => Text(team.plane(db, it).aircraft.registration)),
    }
  })
}

export query one(staff: Staff, db: State, id: Text) -> Bidder {
  Bidder { id, firm: access.team(db, staff).bidder(db, id) }
}

export mutation add(staff: Staff, edit db: State, edit tx: Tx, firm: Firm) -> Text {
  id = tx.new_id()
  check_names_are_free(db, access.team(db, staff), id, firm)
  db.bidders.insert(id, Private(seller, state.Bidder { firm }))
  id
}

export mutation rename(
  staff: Staff,
  edit db: State,
  edit tx: Tx,
  id: Text,
  change: Edit<Firm>,
) -> Firm {
  team = access.team(db, staff)
  saved = team.bidder(db, id)
  renamed = change.over(saved)
  check_names_are_free(db, team, id, renamed)
  if renamed == saved { return saved }
  was = db.bidders.get(id) else panic("it was just read")
  var renames = db.renames.get(id) else List<Rename>()
  renames.push(Rename { at: tx.now, by_id: tx.user_id, was })
  db.renames.put(id, renames)
  db.bidders.put(id, Private(seller, state.Bidder { firm: renamed }))
  renamed
}

// The team picks a release's recipients by name, so no two bidders may look alike.
fn check_names_are_free(db: State, team: Team, bidder_id: Str, wanted: Firm) {
  for id, other in team.bidders(db) {
    if id == bidder_id { continue }
    if is_same_name(other.name, wanted.name) {
      fail calls.invalid("{other.name} is already a bidder.", field: "name")
    }

    if is_same_name(other.short_name, wanted.short_name) {
      fail calls.invalid("That's the short name of {other.name}.", field: "short_name")
    }
  }
}
