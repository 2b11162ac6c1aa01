// A firm arrives when its first person accepts their invitation.
import system
import test_tabs { css }
import server/members
import server/saved_state
import server/scenarios { anonymous, checkpoint, kill, start, wait }
import ./helpers/accounts { id_of, person_at, signed_in }
import ./helpers/inbox { mailed_code }
import ./helpers/sale { closing_of, two_rivals }
import ./helpers/saved_rows { released_at, sample_state }
import ./helpers/screens { verdict }
import ./main { play }
import ./people
import ./reset
import ./room
import ./state { Seat }

test "a plane waits for a bidder to get into its room, and then gives it the whole minimum"
    with scenarios, test_tabs {
  play(() => {
    deal = two_rivals(has_tia_accepted: false)
    deal.lead.send(Server.people.invite_to_room(deal.tern, "tia", "tia@example.com"))
    deal.release(deal.engines, [deal.tern, deal.corvus])
    wait(24h * 6)
    kill()
    start([])
    expect deal.outlook().remedy.gaps.is_empty()
    expect deal.lead.send(closing_of(deal)) fails e
      and e.message == "Bidding can't close, since Tern hasn't arrived."
    office = deal.lead.open_tab("/planes/{deal.plane}")
    expect verdict(office)
      == ["Tern hasn't arrived", "Earliest close, if they arrive now", "Fri, Mar 12, 9:01 AM"]
    office.click("All planes")
    expect office.texts(css(".close-date")) == ["Fri, Mar 12, 9:01 AM if they arrive now"]
    expect office.is_visible("Tern hasn't arrived") and office.is_visible("0 of 5")
    expect office.texts(css(".stats dd")) == ["0 of 1", "0", "0", "–"]
    office.close()
    cy = signed_in("cy")
    corvus_room = cy.send(Server.room.mine())

    wait(24h)
    tia = person_at(deal.tern, "tia").open_tab("/room", browser: "tia's")
    expect tia.texts(css(".standing")) == ["Open until at least Sat, Mar 13, 9:00 AM"]
    tia.close()
    expect cy.send(Server.room.mine()) == corvus_room

    wait(48h)
    _ = person_at(deal.tern, "ted")
    since = checkpoint()
    anonymous().send(Server.reset.send_link("tia@example.com"))
    anonymous().send(Server.reset.set_password(mailed_code("tia", since), "another-password"))
    for name in ["tia", "ted"] {
      deal.lead.send(Server.people.set_disabled(id_of(deal.lead, name), true))
    }

    wait(72h - 1m)
    expect deal.lead.send(closing_of(deal)) fails e
      and e.message == "Bidding can't close until 5 days after the last bidder arrived."
    expect deal.lead.open_tab("/planes/{deal.plane}")
      .is_visible("Their 5 days began when the last of them arrived, on Mar 8, 9:00 AM.")
    wait(1m)
    deal.lead.send(closing_of(deal))
  })
}

test "in saved data, just the firms where someone has accepted count from their releases"
    with Fs, Disk, FileInfo, FileControl = system.FakeDisk.new() {
  var before = sample_state(), tx = saved_state.fake_tx("", released_at, 0)
  with saved_state.Store = database.open(state.store_options) {
    chosen = members.hash_password("a-password", database)
    for bidder_id in ["accepted", "disabled", "dated", "invited"] {
      password = if bidder_id == "invited" { members.no_password() } else { copy chosen }
      id = members.add_account(edit tx, "{bidder_id}@example.com", password, database).id
      before.seats.insert(id, Seat { bidder_id })
      if bidder_id == "disabled" {
        members.disable(edit tx, id, members.allowed_by_app(), database)
      }
    }
  }

  before.arrivals.insert("dated", released_at)
  var after = copy before
  add_undated(edit after, tx)
  expect after.arrivals.all().keys() == ["accepted", "dated", "disabled"]
  expect after.arrivals.all().values() == [undated_arrival, released_at, undated_arrival]
  saved_state.run_rules(before, after, edit tx)
  expect tx.broken_rule is none
}

test "a firm arrives even if someone else is signed in on the browser that accepts" with scenarios {
  name = each("admin", "cy")
  play(() => {
    (deal, since) = (two_rivals(has_tia_accepted: false), checkpoint())
    deal.lead.send(Server.people.invite_to_room(deal.tern, "tia", "tia@example.com"))
    expect deal.outlook().absent == ["Tern"]
    signed_in(name).send(Server.reset.set_password(mailed_code("tia", since), "a-password"))
    expect deal.outlook().absent.is_empty()
  })
}
