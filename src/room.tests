import test_tabs { css }
import server/scenarios { becomes_true, wait }
import ./entries
import ./helpers/accounts { person_at }
import ./helpers/sale { closing_of, ready_sale, Sale }
import ./helpers/screens { address_of }
import ./helpers/steps { add_plane, add_sheet, set_withdrawn_now }
import ./main { play }

test "a room has just the bidder's own planes and sheets, newest first" with scenarios, test_tabs {
  play(() => {
    deal = Sale()
    deal.let_everyone_in()
    (shared, theirs) = (add_plane(deal.lead, "EI-GXB"), add_plane(deal.lead, "EI-GXC"))
    deal.lead.send(Server.entries.add(shared, [deal.tern, deal.corvus]))
    deal.lead.send(Server.entries.add(theirs, [deal.corvus]))
    _ = add_sheet(deal.lead, deal.plane, "A draft")
    deal.release(deal.lease, deal.everyone)
    deal.release(add_sheet(deal.lead, shared, "Cabin"), [deal.corvus])
    wait(24h)
    deal.release(deal.engines, [deal.tern])
    wait(24h)
    deal.release(deal.engines, [deal.corvus])

    tab = person_at(deal.tern, "tia").open_tab("/")
    expect tab.address() == "/room" and tab.texts(css("h1")) == ["Tern Aviation"]
    expect tab.texts(css(".room-plane :is(h2, .standing, .title)")) == [
      "EI-GXA",
      "Open until at least Sun, Mar 7, 9:00 AM",
      "Engines",
      "Lease",
      "EI-GXB",
      "Bidding is open",
    ]
    expect not tab.screen().contains("Corvus") and tab.count(css("nav")) == 0
  })
}

test "a sheet is new until the bidder opens it, and the team sees when that was"
    with scenarios, test_tabs {
  play(() => {
    deal = Sale()
    tab = person_at(deal.tern, "tia").open_tab("/room")
    deal.release(deal.engines, [deal.tern, deal.corvus])
    expect becomes_true(5s, () => tab.has_text(css("hgroup:has(h1)"), "You have 1 new sheet."))

    office = deal.lead.open_tab("/bidders/{deal.tern}", browser: "office")
    expect office.texts(css(".room-plane :is(.title, li .badge)")) == ["Engines", "New"]
    tab.click("Engines")
    expect tab.address() == "/room/1" and tab.texts(css(".paper .body")) == ["As inspected."]
    tab.click("Your room")
    expect not tab.is_visible("New")

    office.visit(address_of(deal.engines))
    expect office.texts(css(".opened")) == ["Opened Mar 1", "Not opened"]
    office.visit("/planes/{deal.plane}")
    expect office.count(css(".unopened")) == 1
      and office.count(css("td:nth-child(3) .unopened")) == 1
  })
}

test "a bidder can't reach a rival's sheet by its number, or any screen of the team's"
    with scenarios, test_tabs {
  play(() => {
    deal = Sale()
    deal.release(deal.engines, [deal.corvus])
    tia = person_at(deal.tern, "tia")
    expect tia.send(Server.room.sheet(each(-1, 0, 1))) fails e
      and e.message == "That sheet isn't in your room."
    expect tia.send(Server.room.mark_opened(1)) fails e and e.kind is :not_found
    expect tia.send(Server.room.preview(deal.corvus)) fails e and e.kind is :forbidden

    tab = tia.open_tab(address_of(deal.engines))
    expect tab.is_visible("Go to the start") and not tab.screen().contains("Engines")
    expect deal.lead.send(Server.room.mark_opened(1)) fails e
      and e.message == "Only a bidder's people have a room."
  })
}

test "a bidder keeps its sheets after it withdraws or bidding closes" with scenarios, test_tabs {
  play(() => {
    deal = ready_sale()
    (tia, cy) = (person_at(deal.tern, "tia"), person_at(deal.corvus, "cy"))
    expect tia.send(Server.room.mine()).planes[0].standing == :open(none)
    set_withdrawn_now(deal.lead, deal.plane, deal.corvus, true)
    deal.lead.send(closing_of(deal))

    for (person, standing) in [(tia, "Bidding closed on Mar 6"), (cy, "You've withdrawn")] {
      tab = person.open_tab("/room", browser: standing)
      expect tab.texts(css(".standing")) == [standing]
      tab.click("Engines")
      expect tab.is_visible("As inspected.")
    }
  })
}

test "bidding stays open until the time that a room shows, whatever the rivals do" with scenarios {
  play(() => {
    deal = Sale()
    deal.let_everyone_in()
    deal.release(deal.engines, [deal.corvus, deal.halcyon])
    wait(48h)
    deal.release(deal.engines, [deal.tern])
    standing = deal.lead.send(Server.room.preview(deal.tern)).planes[0].standing
    :open(some(until)) = standing else panic("it shows no time")
    for rival in [copy deal.corvus, copy deal.halcyon] {
      set_withdrawn_now(deal.lead, deal.plane, rival, true)
    }

    wait(until - Clock.now() - 1s)
    expect deal.lead.send(Server.room.preview(deal.tern)).planes[0].standing == standing
    expect deal.lead.send(closing_of(deal)) fails e
      and e.message == "Bidding can't close until 5 days after the latest release."
    wait(1s)
    deal.lead.send(closing_of(deal))
  })
}

test "a bidder that's withdrawn before any release no longer sees the plane" with scenarios {
  play(() => {
    deal = Sale()
    set_withdrawn_now(deal.lead, deal.plane, deal.tern, true)
    expect person_at(deal.tern, "tia").send(Server.room.mine()).planes.is_empty()
  })
}

test "a correction is a new sheet, which only those who have it are told of"
    with scenarios, test_tabs {
  play(() => {
    deal = Sale()
    deal.release(deal.engines, deal.everyone)
    office = deal.lead.open_tab(address_of(deal.engines))
    office.click("Write a correction")
    expect office.value("Title") == "Correction: Engines"
    office.type("Facts", "Engine 2 has been swapped.")
    office.click("Save as a draft")
    expect office.is_visible("This sheet corrects Engines.")
    office.click("Corvus Aviation")
    office.click("Release to 2 bidders")
    office.click("Release it")
    expect deal.outlook().stage is :uneven

    tia = person_at(deal.tern, "tia").open_tab("/room/1", browser: "tia's")
    expect tia.is_visible("As inspected.")
      and tia.is_visible("This sheet has been corrected by Correction: Engines.")
    tia.click("Correction: Engines")
    expect tia.is_visible("Engine 2 has been swapped.")
      and tia.is_visible("This sheet corrects Engines.")
    tia.click("Your room")
    expect tia.texts(css("li :is(.title, .badge)"))
      == ["Correction: Engines", "Engines", "Corrected"]

    cy = person_at(deal.corvus, "cy").open_tab("/room/1", browser: "cy's")
    expect cy.is_visible("As inspected.") and cy.count(css(".alert")) == 0
  })
}

test "nobody gets a correction before the sheet that it corrects" with scenarios {
  play(() => {
    deal = Sale()
    expect add_sheet(deal.lead, deal.plane, "Too soon", corrects: deal.engines.id) fails e
      and e.message == "Only a released sheet about this plane can be corrected."

    deal.release(deal.engines, [deal.tern])
    correction = add_sheet(deal.lead, deal.plane, "Correction", corrects: deal.engines.id)
    expect deal.release(correction, [deal.corvus]) fails e
      and e.message.ends_with("Release that one first.")

    deal.release(correction, [deal.tern])
    deal.even_out()
    sheets = deal.lead.send(Server.room.preview(deal.corvus)).planes[0].sheets
    expect sheets.map(it => (it.number, it.corrects)) == [(2, some(1)), (1, none)]
  })
}
