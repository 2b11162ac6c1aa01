import tasks
import test_tabs { css }
import server/scenarios { becomes_true, kill, start, wait }
import ./entries
import ./helpers/accounts { let_in, signed_in, teammate }
import ./helpers/sale { closing_of, cutting_off, ready_sale, Sale, told_rivals, two_rivals }
import ./helpers/screens { address_of, verdict }
import ./helpers/steps {
  add_bidder, add_sheet, ask_as, plane_edit, retitle, set_withdrawn_now, wait_until,
}
import ./main { play }
import ./releases
import ./room
import ./sheets

test "a lead is offered the close when the days have passed, and it's final"
    with scenarios, test_tabs {
  play(() => {
    deal = Sale()
    deal.let_everyone_in()
    deal.release(deal.engines, deal.everyone)
    wait(120h - 20s)
    tab = deal.lead.open_tab("/planes/{deal.plane}")
    expect not tab.is_visible("Close bidding")
    expect becomes_true(30s, () => tab.is_visible("Close bidding"))
    wait(2m)
    tab.click("Close bidding")
    expect tab.is_visible(
      "It closes for Tern, Corvus, and Halcyon, and can't be reopened. 1 draft will never be released."
    )
    tab.click("Close it")
    expect verdict(tab) == ["Bidding has closed", "Closed", "Sat, Mar 6, 9:02 AM"]
    expect tab.count(css("main button:not(th *)")) == 0
    tab.visit(address_of(deal.lease))
    expect tab.count(css("main button")) == 0
  })
}

test "bidding can't close with no sheets, with uneven ones, or a second early" with scenarios {
  play(() => {
    deal = Sale()
    deal.let_everyone_in()
    wait(240h)
    expect deal.lead.send(closing_of(deal)) fails e
      and e.message == "Bidding can't close before a remaining bidder has been given a sheet."

    deal.release(deal.engines, [deal.tern, deal.corvus])
    wait(240h)
    expect deal.lead.send(closing_of(deal)) fails e
      and e.message == "Bidding can't close, since the bidders don't all have the same sheets."

    deal.release(deal.engines, [deal.halcyon])
    wait(120h - 1s)
    expect deal.lead.send(closing_of(deal)) fails e
      and e.message == "Bidding can't close until 5 days after the latest release."

    wait(1s)
    deal.lead.send(closing_of(deal))
  })
}

test "only a lead closes bidding" with scenarios, test_tabs {
  play(() => {
    (deal, tom) = (ready_sale(), teammate("tom"))
    tab = tom.open_tab("/planes/{deal.plane}")
    expect tab.is_visible("Bidding can close now") and not tab.is_visible("Close bidding")
    expect tom.send(closing_of(deal)) fails e and e.message == "Only a deal lead can do that."
  })
}

test "a reinstated bidder has to catch up, and then gets the whole minimum" with scenarios {
  play(() => {
    deal = Sale()
    deal.let_everyone_in()
    set_withdrawn_now(deal.lead, deal.plane, deal.halcyon, true)
    deal.release(deal.engines, [deal.tern, deal.corvus])
    wait(120h)
    expect deal.outlook().stage is :ready
    set_withdrawn_now(deal.lead, deal.plane, deal.halcyon, false)
    expect deal.outlook().stage is :uneven
    deal.release(deal.engines, [deal.halcyon])
    expect deal.outlook().stage is :waiting and deal.lead.send(closing_of(deal)) fails _
  })
}

test "a lead doesn't close without knowing that a bidder was dropped" with scenarios {
  play(() => {
    deal = ready_sale()
    as_seen = closing_of(deal)
    set_withdrawn_now(deal.lead, deal.plane, deal.corvus, true)
    expect deal.lead.send(as_seen) fails e and e.code == "changed_elsewhere"
  })
}

test "a lead doesn't close without knowing of a bidder that came and went" with scenarios {
  play(() => {
    deal = ready_sale()
    (as_seen, osprey) = (closing_of(deal), add_bidder(deal.lead, "Osprey"))
    deal.lead.send(Server.entries.add(deal.plane, [osprey]))
    set_withdrawn_now(deal.lead, deal.plane, osprey, true)
    expect deal.lead.send(as_seen) fails e and e.code == "changed_elsewhere"
  })
}

test "a lead doesn't close without knowing of a correction that has just been drafted"
    with scenarios, test_tabs {
  play(() => {
    deal = ready_sale()
    deal.lead.send(Server.sheets.delete(Seen.of(deal.lease)))
    tab = deal.lead.open_tab("/planes/{deal.plane}")
    tab.click("Close bidding")
    _ = add_sheet(teammate("tom"), deal.plane, "Correction", corrects: deal.engines.id)
    wait(5s)
    tab.click("Close it")
    expect deal.outlook().stage is :ready

    tab.click("Close bidding")
    expect tab.has_text(css("dialog"), "1 draft will never be released.")
    tab.click("Close it")
    expect deal.outlook().stage is :closed
  })
}

test "of a close and a release at the same moment, just one happens" with scenarios {
  play(() => {
    simulate(only: [], () => {
      (deal, tom) = (ready_sale(), teammate("tom"))
      closing = closing_of(deal)
      replies = tasks.map_index(2, i => if i == 0 {
        deal.lead.post_call(closing)
      } else {
        tom.post_call(Server.releases.release(Seen.of(deal.lease), [deal.tern]))
      })

      expect replies.count(reply => reply.status() < 300) == 1
      expect deal.outlook().stage == if replies[0].status() < 300 { :closed } else { :uneven }
    })
  })
}

test "nothing about a closed plane can change, even after a restart" with scenarios {
  play(() => {
    deal = ready_sale()
    deal.lead.send(closing_of(deal))
    kill()
    start([])
    lead = deal.lead
    longer = plane_edit(lead, deal.plane, it => it.minimum_days = 9)
    reason = "Bidding on EI-GXA has closed, so it can't be changed."

    expect lead.send(closing_of(deal)) fails e and e.message == reason
    expect deal.release(deal.lease, [deal.tern]) fails e and e.message == reason
    expect lead.send(Server.entries.add(deal.plane, [add_bidder(lead, "Osprey")])) fails e
      and e.message == reason
    expect set_withdrawn_now(lead, deal.plane, deal.tern, true) fails e and e.message == reason
    expect lead.send(longer) fails e and e.message == reason
    expect add_sheet(lead, deal.plane, "Cabin") fails e and e.message == reason
    expect retitle(lead, deal.lease, "Rent") fails e and e.message == reason
    expect lead.send(Server.sheets.delete(Seen.of(deal.lease))) fails e and e.message == reason
  })
}

test "corrections that only went to a bidder that withdrew are owed to the rest"
    with scenarios, test_tabs {
  play(() => {
    deal = two_rivals()
    cycles = add_sheet(deal.lead, deal.plane, "Cycles", body: "8,400 cycles left")
    deal.release(cycles, [deal.tern, deal.corvus])
    wait(24h)
    first = add_sheet(deal.lead, deal.plane, "Fewer", corrects: cycles.id)
    deal.release(first, [deal.corvus])
    deal.release(add_sheet(deal.lead, deal.plane, "Fewer yet", corrects: first.id), [deal.corvus])
    deal.release(deal.lease, [deal.corvus])
    wait(24h)
    set_withdrawn_now(deal.lead, deal.plane, deal.corvus, true)

    wait(96h)
    expect deal.lead.send(closing_of(deal)) fails e
      and e.message == "Bidding can't close, since the bidders don't all have the same sheets."
    expect deal.outlook().stage is :uneven
    tab = deal.lead.open_tab("/planes/{deal.plane}")
    expect tab.texts(css(".shortfalls :is(a, .badge)")) == ["Fewer", "Tern", "Fewer yet", "Tern"]
    expect tab.texts(css(".shortfalls small"))[0] == "A correction that no remaining bidder has"
    tab.click("Make 2 releases")
    tab.click("Even it out")
    tab.close()

    wait(120h - 5s)
    expect deal.lead.send(closing_of(deal)) fails e
      and e.message == "Bidding can't close until 5 days after the latest release."
    wait(5s)
    deal.lead.send(closing_of(deal))
  })
}

test "a waiting question holds up the close, but restarts no wait" with scenarios, test_tabs {
  play(() => {
    (deal, tia, _) = told_rivals()
    wait(96h)
    ask_as(tia, "Is the door original?")
    wait(24h)
    expect deal.outlook().stage is :waiting and deal.outlook().remedy.gaps.is_empty()
    expect deal.lead.send(closing_of(deal)) fails e
      and e.message == "Bidding can't close while a question from Tern is waiting."

    tab = deal.lead.open_tab("/planes/{deal.plane}")
    condition = "if waiting questions need no further release"
    expect verdict(tab)[1..] == ["Earliest close, {condition}", "Sat, Mar 6, 9:01 AM"]
    expect tab.texts(css(".hold-up")) == ["Bidding can't close while Tern has a question waiting."]
    expect not tab.is_visible("Close bidding")
    tab.click("All planes")
    expect tab.texts(css(".close-date")) == ["Sat, Mar 6, 9:01 AM {condition}"]
    expect tab.is_visible("Tern has a question waiting")
    expect tab.texts(css(".stats dd")) == ["0 of 1", "0", "0", "–"]

    tia.send(Server.room.take_back("EI-GXA", 1))
    deal.lead.send(closing_of(deal))
  })
}

test "of a close and a question at the same moment, just one happens" with scenarios {
  play(() => {
    simulate(only: [], () => {
      (deal, tia, _) = told_rivals()
      wait(120h)
      closing = closing_of(deal)
      replies = tasks.map_index(2, i => if i == 0 {
        deal.lead.post_call(closing)
      } else {
        tia.post_call(Server.room.ask("EI-GXA", "Why?"))
      })

      expect replies.count(it => it.status() < 300) == 1 and replies.any(it => it.status() == 400)
      expect deal.outlook().stage == if replies[0].status() < 300 { :closed } else { :waiting }
    })
  })
}

test "a plane's page gives all that holds up its close, and a refusal gives one reason at a time"
    with scenarios, test_tabs {
  play(() => {
    deal = two_rivals(has_tia_accepted: false)
    deal.release(deal.engines, [deal.corvus])
    ask_as(signed_in("cy"), "Door?")
    cut_off = Clock.now() + 72h
    deal.lead.send(cutting_off(deal, cut_off))

    tab = deal.lead.open_tab("/planes/{deal.plane}")
    expect tab.texts(css(".verdict :is(p, dt)")) == [
      "Bidding can't close until they've all had the same sheets for 5 days.",
      "Tern hasn't arrived.",
      "Bidding can't close while Corvus has a question waiting.",
      "Bidding can't close before the cut-off for questions, on Mar 4, 9:00 AM.",
      "Earliest close, if they arrive and are evened out now, and waiting questions need no further release",
    ]
    tab.close()

    expect_no_close(deal, "Bidding can't close, since the bidders don't all have the same sheets.")
    deal.even_out()
    expect_no_close(deal, "Bidding can't close, since Tern hasn't arrived.")
    wait(24h)
    let_in(deal.lead, deal.tern, "tia")
    five_days_on = Clock.now() + 120h
    expect_no_close(deal, "Bidding can't close while a question from Corvus is waiting.")
    deal.decline(deal.corvus)
    expect_no_close(deal, "Bidding can't close before the cut-off for questions.")
    for at in [cut_off + 1s, five_days_on - 1m] {
      wait_until(at)
      expect_no_close(deal, "Bidding can't close until 5 days after the last bidder arrived.")
    }

    wait_until(five_days_on)
    deal.lead.send(closing_of(deal))
  })
}

fn expect_no_close(deal: Sale, reason: Str) {
  expect deal.lead.send(closing_of(deal)) fails e and e.message == reason
}
