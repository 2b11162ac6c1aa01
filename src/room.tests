import test_tabs { css }
import server/scenarios { becomes_true, wait }
import ./closing { closing_of, ready_sale }
import ./entries { set_withdrawn_now }
import ./main { play }
import ./people { person_at }
import ./planes { add_plane }
import ./sale { address_of, Sale }
import ./sheets { add_sheet }

test "a room has just the bidder's own planes and sheets, newest first" with scenarios, test_tabs {
  play(() => {
    deal = Sale()
    (shared, theirs) = (add_plane(deal.lead, "EI-GXB"), add_plane(deal.lead, "EI-GXC"))
    deal.lead.send(Server.entries.add(shared, [deal.tern, deal.corvus]))
    deal.lead.send(Server.entries.add(theirs, [deal.corvus]))
    _ = add_sheet(deal.lead, deal.plane, "A draft")
    deal.release(deal.lease, deal.everyone())
    deal.release(add_sheet(deal.lead, shared, "Cabin"), [deal.corvus])
    wait(24h)
    deal.release(deal.engines, [deal.tern])
    wait(24h)
    deal.release(deal.engines, [deal.corvus])

    tab = person_at(deal.tern, "tia").open_tab("/")
    expect tab.address() == "/room" and tab.texts(css("h1")) == ["Tern Aviation"]
    expect tab.texts(css(".room-plane :is(h2, .standing, .title)")) == [
      "EI-GXA",
      "Open until at least Sun, Mar 7, 9:00 AM",
      "Engines",
      "Lease",
      "EI-GXB",
      "Bidding is open",
    ]
    expect not tab.screen().contains("Corvus") and tab.count(css("nav a")) == 0
  })
}

test "a sheet is new until the bidder opens it, and the team sees when that was"
    with scenarios, test_tabs {
  play(() => {
    deal = Sale()
    tab = person_at(deal.tern, "tia").open_tab("/room")
    deal.release(deal.engines, [deal.tern, deal.corvus])
    expect becomes_true(5s, () => tab.has_text(css("hgroup:has(h1)"), "You have 1 new sheet."))

    office = deal.lead.open_tab("/bidders/{deal.tern}", browser: "office")
    expect office.texts(css(".room-plane :is(.title, li .badge)")) == ["Engines", "New"]
    tab.click("Engines")
    expect tab.address() == "/room/1" and tab.texts(css(".paper .body")) == ["As inspected."]
    tab.click("Your room")
    expect not tab.is_visible("New")

    office.visit(address_of(deal.engines))
    expect office.texts(css(".opened")) == ["Opened Mar 1", "Not opened"]
    office.visit("/planes/{deal.plane}")
    expect office.count(css(".unopened")) == 1
      and office.count(css("td:nth-child(3) .unopened")) == 1
  })
}

test "a bidder can't reach a rival's sheet by its number, or any screen of the team's"
    with scenarios, test_tabs {
  play(() => {
    deal = Sale()
    deal.release(deal.engines, [deal.corvus])
    tia = person_at(deal.tern, "tia")
    expect tia.send(Server.room.sheet(each(-1, 0, 1))) fails e
      and e.message == "That sheet isn't in your room."
    expect tia.send(Server.room.mark_opened(1)) fails e and e.kind is :not_found
    expect tia.send(Server.room.preview(deal.corvus)) fails e and e.kind is :forbidden

    tab = tia.open_tab(address_of(deal.engines))
    expect tab.is_visible("Go to the start") and not tab.screen().contains("Engines")
    expect deal.lead.send(Server.room.mark_opened(1)) fails e
      and e.message == "Only a bidder's people have a room."
  })
}

test "a bidder keeps its sheets after it withdraws or bidding closes" with scenarios, test_tabs {
  play(() => {
    deal = ready_sale()
    (tia, cy) = (person_at(deal.tern, "tia"), person_at(deal.corvus, "cy"))
    expect tia.send(Server.room.mine()).planes[0].standing == :open(none)
    set_withdrawn_now(deal.lead, deal.plane, deal.corvus, true)
    deal.lead.send(closing_of(deal))

    for (person, standing) in [(tia, "Bidding closed on Mar 6"), (cy, "You've withdrawn")] {
      tab = person.open_tab("/room", browser: standing)
      expect tab.texts(css(".standing")) == [standing]
      tab.click("Engines")
      expect tab.is_visible("As inspected.")
    }
  })
}

test "a bidder that's withdrawn before any release no longer sees the plane" with scenarios {
  play(() => {
    deal = Sale()
    set_withdrawn_now(deal.lead, deal.plane, deal.tern, true)
    expect person_at(deal.tern, "tia").send(Server.room.mine()).planes.is_empty()
  })
}
