import test_tabs { css }
import server/scenarios { wait }
import ./helpers/accounts { signed_in }
import ./helpers/steps { add_bidder, add_plane, entrant_of, set_withdrawn_now }
import ./main { play }

test "the team adds bidders to a plane, and withdraws and reinstates one"
    with scenarios, test_tabs {
  play(() => {
    lead = signed_in("admin")
    for name in ["Tern", "Corvus", "Halcyon"] { _ = add_bidder(lead, name) }
    tab = lead.open_tab("/planes/{add_plane(lead, "EI-GXA")}")
    for typed in ["tern", "corv"] {
      tab.type("Bidders to add", typed)
      tab.click(css("[role=option]"))
    }

    tab.click("Add")
    expect tab.texts(css(".entrants a")) == ["Tern Aviation", "Corvus Aviation"]

    tab.click("Withdraw Tern")
    tab.click("Record the withdrawal")
    expect tab.texts(css(".entrants a")) == ["Corvus Aviation", "Tern Aviation"]
    expect tab.texts(css(".entrants small")) == ["Bidding since Mar 1", "Withdrew on Mar 1"]
    tab.click("Reinstate Tern")
    expect tab.texts(css(".entrants small")) == ["Bidding since Mar 1", "Bidding since Mar 1"]
  })
}

test "a screen that's behind can't undo a withdrawal or a reinstatement" with scenarios {
  play(() => {
    lead = signed_in("admin")
    (plane, tern) = (add_plane(lead, "EI-GXA"), add_bidder(lead, "Tern"))
    lead.send(Server.entries.add(plane, [tern]))
    as_it_was = entrant_of(lead, plane, tern)
    wait(1m)

    set_withdrawn_now(lead, plane, tern, true)
    lead.send(Server.entries.add(plane, [tern]))
    expect entrant_of(lead, plane, tern).is_withdrawn

    set_withdrawn_now(lead, plane, tern, false)
    expect lead.send(Server.entries.set_withdrawn(Seen.of(as_it_was), true)) fails e
      and e.code == "changed_elsewhere"
  })
}
