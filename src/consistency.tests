import server/private_rows { Private }
import ../share/firm { Firm }
import ../share/wording { Wording }
import ./helpers/saved_rows { broken_by, by_tom, sample_state }
import ./state { Bidder, Release, Seat, seller, Sheet, State }

test "a bidder that has a correction has the sheet that it corrects" {
  var before = sample_state()
  wording = Wording { title: "Correction", body: "Engine 2 has been swapped." }
  correction = Sheet { wording, author_id: "tom", corrects: "engines" }
  before.sheets.insert(("a320", "correction"), Private(seller, correction))
  second = Release { ..by_tom, number: 2 }
  expect broken_by(db => db.releases.put(("a320", "correction", "tern"), second), before: before)
    is none
  expect broken_by(db => db.releases.put(("a320", "correction", "corvus"), by_tom), before: before)
    == "a bidder that has a correction has the sheet that it corrects"

  both_at_once = broken_by(db => {
    db.releases.put(("a320", "correction", "corvus"), by_tom)
    db.releases.put(("a320", "engines", "corvus"), second)
  }, before: before)

  expect both_at_once is none
}

test "the saved rows agree with one another" {
  seat = Seat { bidder_id: "tern" }
  tern = Private(seller, Bidder { firm: Firm { name: "Tern Air", short_name: "Tern" } })
  var with_tern = State {}
  with_tern.bidders.insert("tern", tern)
  expect broken_by(db => db.seats.put("tia", seat), before: with_tern) is none
  expect broken_by(db => db.seats.put("tia", seat), before: State {})
    == "the saved rows agree with one another"
}
