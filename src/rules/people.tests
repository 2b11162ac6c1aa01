import server/members
import server/private_rows { Private }
import server/saved_state
import ../../share/firm { Firm }
import ../helpers/saved_rows { a320, broken_by, by_tom, first_broken, released_at, sample_state }
import ../roles { Role }
import ../state { Bidder, database, Plane, Seat, seller }

test "only the team can set someone else's name" {
  expect broken_by(db => db.names.put("tom", "Tom"), role: :bidder) is none
  expect broken_by(db => db.names.put("ann", "Ann"), role: :team) is none
  expect broken_by(db => db.names.put("ann", "Ann"), role: :bidder) is not none
}

test "only the team changes the sale" {
  rule = "only the team changes the sale"
  plane = Plane { aircraft: a320, minimum_days: 5 }
  expect broken_by(db => db.planes.put("new", plane), role: :team) is none
  expect broken_by(db => db.planes.put("new", plane), role: :bidder) == rule
  bidder = Private(seller, Bidder { firm: Firm { name: "Tern Air", short_name: "Tern" } })
  expect broken_by(db => db.bidders.put("new", bidder), role: :bidder) == rule
  expect broken_by(db => db.seats.put("tom", Seat { bidder_id: "tern" }), role: :bidder) == rule
  expect broken_by(db => db.entries.remove(("a320", "corvus")), role: :bidder) == rule
  expect broken_by(db => db.sheets.remove(("a320", "lease")), role: :bidder) == rule
  expect broken_by(db => db.releases.put(("a320", "lease", "tern"), by_tom), role: :bidder) == rule
}

test "nobody moves from one bidder to another" {
  expect broken_by(db => db.seats.put("new", Seat { bidder_id: "corvus" })) is none
  expect broken_by(db => db.seats.put("tia", Seat { bidder_id: "corvus" }))
    == "nobody moves from one bidder to another"
}

// Adds an account, and returns its id.
fn add_account(edit tx: saved_state.Tx, role: Role) -> Text {
  id = members.add_account(edit tx, "amy@example.com", members.no_password(), database).id
  members.set_role(edit tx, id, role.rank(), members.allowed_by_app(), database)
  id
}

test "a seat can't be taken from someone who still has an account" {
  var before = sample_state(), tx = saved_state.fake_tx("tom", released_at, Role.lead.rank())
  id = add_account(edit tx, :bidder)
  before.seats.insert(id, Seat { bidder_id: "tern" })
  var after = copy before
  after.seats.remove(id)
  expect first_broken(before, after, edit tx) == "nobody moves from one bidder to another"
}

test "nobody both acts for a bidder and is on the team" {
  (role, was_seated) = (each(Role.all), each(false, true))
  var before = sample_state(), tx = saved_state.fake_tx("tom", released_at, Role.lead.rank())
  id = add_account(edit tx, role)
  if was_seated { before.seats.insert(id, Seat { bidder_id: "tern" }) }
  var after = copy before
  after.seats.put(id, Seat { bidder_id: "tern" })
  expect first_broken(before, after, edit tx)
    == if role is :bidder { none } else { some("nobody both acts for a bidder and is on the team") }
}
