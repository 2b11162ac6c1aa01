import tasks
import test_tabs { css }
import server/private_rows { Private }
import server/scenarios { becomes_true, wait }
import ../share/wording { Wording }
import ./entries
import ./helpers/accounts { teammate }
import ./helpers/sale { evening_out, Sale, told_rivals }
import ./helpers/saved_rows { by_tom, evened_state, released_at }
import ./helpers/screens { verdict }
import ./helpers/steps { add_bidder, add_plane, add_sheet, ask_as, set_withdrawn_now }
import ./main { play }
import ./planes
import ./room
import ./state { Entry, Closing, Plane, seller, Sheet }

test "the team is shown who lacks what, and evens it out" with scenarios, test_tabs {
  play(() => {
    deal = Sale()
    deal.let_everyone_in()
    deal.release(deal.engines, [deal.tern])
    deal.release(deal.lease, [deal.corvus, deal.halcyon])
    wait(48h)
    tab = deal.lead.open_tab("/planes/{deal.plane}")
    expect verdict(tab) == [
      "Rivals have been told different things",
      "Earliest close, if evened out now",
      "Mon, Mar 8, 9:01 AM",
    ]
    expect tab.texts(css(".shortfalls li div"))
      == ["Engines Only told to Tern", "Lease Only told to Corvus and Halcyon"]
    expect tab.texts(css(".shortfalls li:nth-child(1) .badge")) == ["Corvus", "Halcyon"]
    expect tab.texts(css(".shortfalls li:nth-child(2) .badge")) == ["Tern"]

    tab.click("Make 3 releases")
    expect tab.has_text(
      css("dialog"),
      "“Engines” goes to Corvus and Halcyon. “Lease” goes to Tern.",
    )
    tab.click("Even it out")
    expect verdict(tab)
      == ["The bidders are on an even footing", "Earliest close", "Mon, Mar 8, 9:01 AM"]
    expect tab.is_visible("Their 5 days began with the latest release, on Mar 3, 9:00 AM.")
    expect tab.count(css(".shortfalls")) == 0
  })
}

test "an open screen follows a teammate's release, a withdrawal and a late bidder"
    with scenarios, test_tabs {
  play(() => {
    deal = Sale()
    deal.let_everyone_in()
    tab = teammate("tom").open_tab("/planes/{deal.plane}")
    expect verdict(tab) == ["These bidders have no sheets yet"]
    deal.release(deal.engines, [deal.tern, deal.corvus])
    expect becomes_true(5s, () => tab.is_visible("Make 1 release"))

    set_withdrawn_now(deal.lead, deal.plane, deal.halcyon, true)
    expect becomes_true(5s, () => tab.is_visible("The bidders are on an even footing"))

    deal.lead.send(Server.entries.add(deal.plane, [add_bidder(deal.lead, "Osprey")]))
    expect becomes_true(5s, () => tab.texts(css(".shortfalls .badge")) == ["Osprey"])
  })
}

test "bidders are only rivals on the planes that they share" with scenarios {
  play(() => {
    deal = Sale()
    deal.let_everyone_in()
    deal.release(deal.engines, deal.everyone)
    date = deal.outlook().wait
    wait(24h)
    other = add_plane(deal.lead, "EI-GXB")
    expect deal.lead.send(Server.planes.one(other)).outlook.stage is :no_bidders
    deal.lead.send(Server.entries.add(other, [deal.tern]))
    deal.release(add_sheet(deal.lead, other, "Cabin"), [deal.tern])
    expect deal.lead.send(Server.planes.list()).map(it => it.outlook.stage) == [:waiting, :waiting]
    expect deal.outlook().wait == date
  })
}

test "a list that's out of date releases nothing" with scenarios {
  play(() => {
    deal = Sale()
    deal.release(deal.engines, [deal.tern])
    as_listed = evening_out(deal)
    deal.release(deal.lease, [deal.tern])
    expect deal.lead.send(as_listed) fails e
      and e.message.starts_with("The releases that are needed have changed")
    expect deal.outlook().remedy.gaps.size == 4
  })
}

test "if two people even out a plane at once, one of them does it" with scenarios {
  play(() => {
    simulate(only: [], () => {
      deal = Sale()
      deal.release(deal.engines, [deal.tern])
      (people, call) = ([teammate("tom"), copy deal.lead], evening_out(deal))
      replies = tasks.map_index(2, i => people[i].post_call(call))
      expect replies.count(reply => reply.status() < 300) == 1 and deal.outlook().stage is :waiting
    })
  })
}

test "evening out is all or nothing, even if the server crashes or its disk fails" with scenarios {
  play(() => {
    deal = Sale()
    deal.release(deal.engines, [deal.tern])
    call = evening_out(deal)
    same_call = deal.lead.with_header("idempotency-key", "even-out")
    _ = simulate(() => same_call.post_call(call))
    expect deal.outlook().remedy.gaps.size is 0 | 2
    same_call.send(call)
    expect deal.outlook().stage is :waiting
  })
}

test "a lost request or reply doesn't stop the page from evening out" with scenarios, test_tabs {
  play(() => {
    deal = Sale()
    deal.let_everyone_in()
    deal.release(deal.engines, [deal.tern])
    tab = deal.lead.open_tab("/planes/{deal.plane}")
    tab.click("Make 2 releases")
    tab.set_network(each(:lost_request(1), :lost_reply(1)))
    tab.click("Even it out")
    expect becomes_true(45s, () => tab.is_visible("The bidders are on an even footing"))
    expect not tab.has_text(css("body"), "have changed")
  })
}

test "the grid marks what each bidder has and is owed, but not a draft or what only a leaver saw"
    with scenarios, test_tabs {
  play(() => {
    deal = Sale()
    _ = add_sheet(deal.lead, deal.plane, "Cabin")
    deal.release(deal.engines, [deal.halcyon])
    wait(24h)
    deal.release(deal.lease, [deal.tern])
    set_withdrawn_now(deal.lead, deal.plane, deal.tern, true)

    tab = deal.lead.open_tab("/planes/{deal.plane}")
    expect tab.texts(css(".sheet-grid thead th")) == ["Sheet", "Corvus", "Halcyon", "Tern (out)"]
    expect tab.texts(css(".sheet-title :is(a, .badge)")) == ["Engines", "Lease", "Cabin", "Draft"]
    marks = tab.texts(css(".mark")).chunks(3).map(row => row.join(", "))
    expect marks == ["Missing, Mar 1, –", "–, –, Mar 2", "–, –, –"]
  })
}

test "a release that becomes needed while the question is open isn't made unseen"
    with scenarios, test_tabs {
  play(() => {
    deal = Sale()
    deal.release(deal.engines, [deal.tern])
    tab = deal.lead.open_tab("/planes/{deal.plane}")
    tab.click("Make 2 releases")
    deal.release(deal.lease, [deal.tern])
    wait(5s)
    tab.click("Even it out")
    expect deal.outlook().remedy.gaps.size == 4 and tab.is_visible("Make 4 releases")
  })
}

test "a plane that an earlier build closed waits for no correction and no arrival" {
  var db = evened_state()
  wording = Wording { title: "Correction", body: "Engine 2 has been swapped." }
  correction = Sheet { wording, author_id: "tom", corrects: "engines" }
  db.sheets.insert(("a320", "correction"), Private(seller, correction))
  db.releases.insert(("a320", "correction", "halcyon"), by_tom)
  db.arrivals.remove("corvus")
  db.arrivals.put("tern", released_at + 200h)
  open = db.planes.get("a320") else panic("it's in the sample")
  expect not contest_with_allowances(db, "a320", open).is_even()

  closed = Plane { ..open, closing: Closing { at: released_at + 130h, by_id: "tom" } }
  (contest, now) = (contest_with_allowances(db, "a320", closed), released_at + 210h)
  expect contest.gaps().is_empty() and contest.absent().is_empty() and days_even(contest, now) == 5
  expect wait_at(contest, now)?.from == released_at
}

test "a plane that an earlier build closed in a reinstated bidder's first day keeps its date" {
  var db = evened_state()
  db.entries.put(("a320", "corvus"), Entry { is_withdrawn: false, since: released_at + 129h })
  plane = db.planes.get("a320") else panic("it's in the sample")
  closed = Plane {
    ..plane,
    cut_off: released_at + 48h,
    closing: Closing { at: released_at + 130h, by_id: "tom" },
  }

  expect wait_at(contest_with_allowances(db, "a320", closed), released_at + 131h)?.until
    == released_at + 120h
}

test "a plane that a question holds up isn't the next to be ready" with scenarios, test_tabs {
  play(() => {
    (deal, tia, _) = told_rivals()
    other = add_plane(deal.lead, "EI-GXB")
    deal.lead.send(Server.entries.add(other, deal.everyone))
    wait(24h)
    deal.release(add_sheet(deal.lead, other, "Cabin"), deal.everyone)
    ask_as(tia, "Door?")

    tab = deal.lead.open_tab("/planes")
    expect tab.texts(css(".stats > :last-child > *")) == ["Next to be ready", "Mar 7"]
    expect tab.texts(css(".planes :is(.row-link, .close-date > span)"))
      == ["EI-GXA", "Sat, Mar 6, 9:01 AM", "EI-GXB", "Sun, Mar 7, 9:01 AM"]
    tia.send(Server.room.take_back("EI-GXA", 1))
    expect becomes_true(5s, () => tab.texts(css(".stats > :last-child dd")) == ["Mar 6"])
  })
}
