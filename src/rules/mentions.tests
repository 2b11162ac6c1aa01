import server/private_rows { Private }
import server/saved_state
import ../../share/aircraft { Aircraft }
import ../helpers/saved_rows {
  a320, bidder_named, by_tom, first_broken, first_revision, released_at, sample_state, sheet_titled,
}
import ../mentions { Mention, Name, Passage, Showing }
import ../roles { Role }
import ../state { Entry, Plane, Rename, Revision, seller }

type Exposure = release | entry | reinstatement | new_details

test "no bidder is newly shown a rival's name unless a lead confirms it" {
  (exposure, role, confirmed_for) =
    (each(Exposure.all), each(Role.team, :lead), each("nobody", "halcyon", "corvus"))
  rule = "no bidder is newly shown a rival's name unless a lead confirms it"
  named = Aircraft { ..a320, model: "A320 (ex Tern)" }
  (entry, out) = (
    Entry { is_withdrawn: false, since: released_at },
    Entry { is_withdrawn: true, since: released_at },
  )

  // Tern is now called Gull, and Halcyon is about to read its former name.
  var before = sample_state()
  before.bidders.insert("tern", bidder_named("Gull"))
  before.renames.insert("tern", [
    Rename { at: released_at, by_id: "tom", was: bidder_named("Tern") },
  ])

  before.planes.insert("new", Plane {
    aircraft: if exposure is :new_details { a320 } else { named },
    minimum_days: 5,
  })

  if exposure is not :entry {
    before.entries.insert(("new", "halcyon"), if exposure is :reinstatement { out } else { entry })
  }

  before.sheets.insert(("new", "gear"), sheet_titled("As Tern asked"))
  passage: Passage = if exposure is :release { :sheet("gear") } else { :details(named) }
  mention = Mention {
    shown: Showing { passage, bidder_id: confirmed_for },
    names: [Name { text: "Tern", bidder_id: "tern", is_former: true }],
  }

  var after = copy before, tx = saved_state.fake_tx("tom", released_at, role.rank())
  match exposure {
    :release => after.releases.put(("new", "gear", "halcyon"), by_tom)
    :new_details => {
      after.planes.put("new", Plane { aircraft: named, minimum_days: 5 })
      after.revisions.put("new", [Revision { ..first_revision, was: a320 }])
    }
    :entry | :reinstatement => {
      after.entries.put(("new", "halcyon"), entry)
      after.add_event(
        edit tx,
        "new",
        if exposure is :entry { :entered("halcyon") } else { :reinstated("halcyon") },
      )
    }
  }

  if confirmed_for != "nobody" {
    after.add_event(edit tx, "new", :confirmed(confirmed_for, Private(seller, mention)))
  }

  broken = first_broken(before, after, edit tx)
  expect if role is :lead and confirmed_for == "halcyon" { broken is none } else { broken == rule }
}
