// These tests break each rule in `State.rules` on purpose. The mutations never do, so nothing else
// would notice if a rule were weakened or removed.

const a320 = Aircraft {
  registration: "EI-GXA",
  model: "A320",
  serial_number: "1",
  year_built: 2014,
}

// Returns the name of the rule that stops Tom from making this edit, if one does.
fn broken_by(make_edit: fn(edit State), role: Role = :lead) -> Text? {
  var before = State {}
  before.seats.insert("tia", Seat { bidder_id: "tern" })
  var after = copy before, tx = saved_state.fake_tx("tom", Moment.epoch(), role.rank())
  make_edit(edit after)
  saved_state.run_rules(before, after, edit tx)
  tx.broken_rule.map(rule => "{rule.text()}")
}

test "only the team can set someone else's name" {
  expect broken_by(db => db.names.put("tom", "Tom"), role: :bidder) is none
  expect broken_by(db => db.names.put("ann", "Ann"), role: :team) is none
  expect broken_by(db => db.names.put("ann", "Ann"), role: :bidder) is not none
}

test "only the team changes the sale" {
  rule = "only the team changes the sale"
  plane = Plane { aircraft: a320, minimum_days: 5 }
  expect broken_by(db => db.planes.put("new", plane), role: :team) is none
  expect broken_by(db => db.planes.put("new", plane), role: :bidder) == rule
  bidder = Private(seller, Bidder { firm: Firm { name: "Tern Air", short_name: "Tern" } })
  expect broken_by(db => db.bidders.put("new", bidder), role: :bidder) == rule
  expect broken_by(db => db.seats.put("tom", Seat { bidder_id: "tern" }), role: :bidder) == rule
}

test "nobody moves from one bidder to another" {
  expect broken_by(db => db.seats.put("new", Seat { bidder_id: "corvus" })) is none
  expect broken_by(db => db.seats.put("tia", Seat { bidder_id: "corvus" }))
    == "nobody moves from one bidder to another"
}
