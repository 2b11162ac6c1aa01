import test_tabs { css }
import server/scenarios { wait }
import ./entries
import ./helpers/accounts { person_at, signed_in, teammate }
import ./helpers/sale { closing_of, cutting_off, told_rivals, two_rivals }
import ./helpers/screens { arrival_rows, record_rows, verdict }
import ./helpers/steps { add_bidder, ask_as, edit_plane, set_withdrawn_now, too_late, wait_until }
import ./main { play }
import ./room

test "a lead sets a cut-off, which ends asking and holds up the close" with scenarios, test_tabs {
  play(() => {
    ((deal, tia, cy), tom) = (told_rivals(), teammate("tom"))
    wait(24h)
    expect deal.lead.send(cutting_off(deal, Clock.now() + each(23h, 24h * 31))) fails e
      and e.message == "Choose a time from 24 hours to 30 days ahead."
    expect tom.send(cutting_off(deal, Clock.now() + 48h)) fails e and e.kind is :forbidden
    toms = tom.open_tab("/planes/{deal.plane}", browser: "tom's")
    expect toms.is_visible("No cut-off") and not toms.is_visible("Set a cut-off")

    tab = deal.lead.open_tab("/planes/{deal.plane}")
    tab.click("Set a cut-off")
    expect tab.has_text(css("dialog"), "A cut-off can never be brought forward or removed")
    tab.type("Questions end on", "2027-03-08T09:00")
    tab.click("Save the cut-off")
    expect verdict(tab)[1..] == ["Earliest close", "Mon, Mar 8, 9:00 AM"]
    expect tab.is_visible("Their 5 days began with the latest release, on Mar 1, 9:00 AM.")
    expect tab.texts(css(".hold-up, .cut-off")) == [
      "Bidding can't close before the cut-off for questions, on Mar 8, 9:00 AM.",
      "Cut-off: Mon, Mar 8, 9:00 AM",
    ]
    tab.click("Move the cut-off")
    tab.type("Questions end on", "2027-03-07T09:00")
    tab.click("Save the cut-off")
    expect tab.texts(css(".field-error")) == ["A cut-off can only be moved later."]
    toms.click("Its record")
    expect record_rows(toms)[0]
      == "Mar 2, 2027, 9:00 AM|EI-GXA|Cut-off set||Mar 8, 2027, 9:00 AM|Deal lead"
    expect tom.get("/record.csv").contains("EI-GXA,Cut-off set,,2027-03-08T09:00:00")
    toms.visit("/planes")
    expect toms.texts(css(".close-date")) == ["Mon, Mar 8, 9:00 AM at the cut-off for questions"]
    for open in [tab, toms] { open.close() }
    for name in ["tia", "cy"] {
      room = signed_in(name).open_tab("/room", browser: name)
      expect room.texts(css(".asking")) == ["You can ask until Mon, Mar 8, 9:00 AM."]
      room.close()
    }

    cut_off = deal.outlook().cut_off else panic("it was just set")
    wait_until(cut_off - 24h)
    expect deal.outlook().stage is :waiting
    expect deal.lead.send(closing_of(deal)) fails e
      and e.message == "Bidding can't close before the cut-off for questions."
    wait_until(cut_off - 1m)
    ask_as(tia, "Door?")
    wait_until(cut_off)
    expect ask_as(cy, "Door?") fails e and e.message == too_late
    deal.decline(deal.tern)
    deal.lead.send(closing_of(deal))
    expect deal.lead.send(cutting_off(deal, Clock.now() + 48h)) fails e
      and e.message == "Bidding on EI-GXA has closed, so it can't be changed."
  })
}

test "a bidder that joins after the cut-off gets a day from its first sheet"
    with scenarios, test_tabs {
  play(() => {
    (deal, tia, _) = told_rivals()
    deal.lead.send(cutting_off(deal, Clock.now() + 48h))
    wait(24h)
    osprey = add_bidder(deal.lead, "Osprey")
    oz = person_at(osprey, "oz")
    wait(24h)
    terns_room = tia.send(Server.room.mine())
    wait(24h)
    deal.lead.send(Server.entries.add(deal.plane, [osprey]))
    expect ask_as(oz, "Door?") fails e
      and e.message == "You can ask once your firm has a sheet about this plane."

    wait(24h)
    deal.even_out()
    evened_at = oz.send(Server.room.sheet(1)).sheet.released_at
    tab = oz.open_tab("/room", browser: "oz's")
    expect tab.texts(css(".asking")) == ["You can ask until Sat, Mar 6, 9:00 AM."]
    expect ask_as(tia, "Door?") fails e and e.message == too_late
    expect tia.send(Server.room.mine()) == terns_room
    wait_until(evened_at + 24h - 1m)
    ask_as(oz, "Door?")
    wait_until(evened_at + 24h)
    expect ask_as(oz, "Gear?") fails e and e.message == too_late
    tab.reload()
    expect tab.texts(css(".asking")) == ["Your time to ask ended on Sat, Mar 6, 9:00 AM."]
    expect not tab.is_visible("Ask a question about EI-GXA")
    tab.close()

    deal.decline(osprey)
    wait_until(evened_at + 120h - 1s)
    expect deal.lead.send(closing_of(deal)) fails e
      and e.message == "Bidding can't close until 5 days after the latest release."
    wait(1s)
    deal.lead.send(closing_of(deal))

    office = deal.lead.open_tab("/record")
    expect arrival_rows(office)[0] == "Mar 2, 2027, 9:00 AM||Bidder arrived|Osprey Aviation||oz"
    office.visit("/planes/{deal.plane}")
    office.click("Its record")
    expect arrival_rows(office)[0]
      == "Mar 2, 2027, 9:00 AM|EI-GXA|Bidder arrived|Osprey Aviation||oz"
  })
}

test "a firm that arrives late gets a day from then, but no more for a later sheet" with scenarios {
  play(() => {
    deal = two_rivals(has_tia_accepted: false)
    deal.release(deal.engines, [deal.tern, deal.corvus])
    deal.lead.send(cutting_off(deal, Clock.now() + 25h))
    wait(72h)
    tia = person_at(deal.tern, "tia")
    wait(24h - 1m)
    ask_as(tia, "Door?")
    deal.release(deal.lease, [deal.tern, deal.corvus])
    wait(1m)
    for name in ["tia", "cy"] {
      expect ask_as(signed_in(name), "Gear?") fails e and e.message == too_late
    }

    tia.send(Server.room.take_back("EI-GXA", 1))
  })
}

test "a cut-off that has passed can be moved later, and outlasts an edit of the plane"
    with scenarios {
  play(() => {
    (deal, tia, cy) = told_rivals()
    unaware = cutting_off(deal, Clock.now() + 240h)
    deal.lead.send(cutting_off(deal, Clock.now() + 25h))
    expect deal.lead.send(unaware) fails e and e.code == "changed_elsewhere"
    set_withdrawn_now(deal.lead, deal.plane, deal.corvus, true)
    wait(120h)
    expect deal.outlook().stage is :ready and ask_as(tia, "Door?") fails _

    (later, withdrawn_room) = (Clock.now().round_up(1m) + 48h, cy.send(Server.room.mine()))
    deal.lead.send(cutting_off(deal, later))
    expect deal.lead.send(cutting_off(deal, later)) fails e and e.kind is :invalid
    edit_plane(deal.lead, deal.plane, it => it.minimum_days = 6)
    expect deal.outlook().stage is :waiting and deal.outlook().wait?.until == later
    expect cy.send(Server.room.mine()) == withdrawn_room
    ask_as(tia, "Door?")
  })
}
