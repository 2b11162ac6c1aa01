import calls { Edit }
import tasks
import test_tabs { css }
import server/saved_state
import server/scenarios { kill, start, wait }
import ../share/wording { Wording }
import ./access { team_of }
import ./helpers/accounts { teammate }
import ./helpers/sale { mentions_ahead, Sale }
import ./helpers/saved_rows { bidder_named, first_broken, released_at, sample_state, sheet_titled }
import ./helpers/screens { address_of }
import ./helpers/steps { add_bidder, add_sheet, retitle, set_withdrawn_now }
import ./main { play }
import ./planes { Terms }
import ./roles { Role }
import ./sheets { Holder }

fn holders(deal: Sale, sheet: SheetText) -> List<Holder> {
  deal.lead.send(Server.sheets.one(sheet.plane_id, sheet.id)).holders
}

test "a sheet goes to those who are ticked, after a warning about the rest"
    with scenarios, test_tabs {
  play(() => {
    deal = Sale()
    tab = deal.lead.open_tab(address_of(deal.engines))
    expect tab.is_visible("Release to 3 bidders") and tab.count(css(".alert")) == 0
    tab.click("Corvus Aviation")
    expect tab.has_text(css(".alert"), "This leaves Corvus behind")
    tab.click("Release to 2 bidders")
    expect tab.is_visible("Release it to Tern and Halcyon?")
    tab.click("Release it")
    expect tab.texts(css(".holders li div"))
      == ["Tern Aviation Mar 1, 9:00 AM", "Halcyon Aviation Mar 1, 9:00 AM"]
    expect tab.texts(css(".ticks label")) == ["Corvus Aviation"]
      and tab.is_visible("Release to 1 bidder")
    expect not tab.is_visible("Edit the draft") and not tab.is_visible("Delete")
  })
}

test "a released sheet can't be rewritten or deleted, even once its only holder has withdrawn"
    with scenarios {
  play(() => {
    deal = Sale()
    deal.release(deal.engines, [deal.tern])
    set_withdrawn_now(deal.lead, deal.plane, deal.tern, each(false, true))
    reason = "This sheet has been released, so it can't be changed or deleted."
    expect retitle(deal.lead, deal.engines, "New engines") fails e and e.message == reason
    expect deal.lead.send(Server.sheets.delete(Seen.of(deal.engines))) fails e
      and e.message == reason
    retitle(deal.lead, deal.lease, "Rent")
  })
}

test "if one person edits a draft as another releases it, only one of them succeeds"
    with scenarios {
  play(() => {
    simulate(only: [], () => {
      (deal, tom) = (Sale(), teammate("tom"))
      change = Edit.of(deal.engines.wording, Wording { title: "Unchecked", body: "A guess." })
      replies = tasks.map_index(2, i => if i == 0 {
        tom.post_call(Server.sheets.rewrite(deal.plane, deal.engines.id, change))
      } else {
        deal.lead.post_call(Server.releases.release(Seen.of(deal.engines), [deal.tern]))
      })

      expect replies.count(reply => reply.status() < 300) == 1
      sheet = tom.send(Server.sheets.one(deal.plane, deal.engines.id))
      expect (sheet.wording.title == "Unchecked") == sheet.holders.is_empty()
    })
  })
}

test "if one recipient isn't a remaining bidder, nobody gets the sheet" with scenarios {
  play(() => {
    deal = Sale()
    set_withdrawn_now(deal.lead, deal.plane, deal.corvus, true)
    outsider = each(copy deal.corvus, add_bidder(deal.lead, "Osprey"))
    expect deal.release(deal.engines, [deal.tern, outsider]) fails e
      and e.message.ends_with("isn't bidding on this plane, so nothing was released.")
    expect holders(deal, deal.engines).is_empty()
  })
}

test "releasing a sheet again keeps its date, through a restart" with scenarios {
  play(() => {
    deal = Sale()
    deal.release(deal.engines, [deal.tern, deal.tern])
    first = holders(deal, deal.engines)
    kill()
    start([])
    wait(1h)
    deal.release(deal.engines, [deal.tern])
    expect first.size == 1 and holders(deal, deal.engines) == first
  })
}

test "after the first release, only a longer minimum can be saved" with scenarios {
  play(() => {
    deal = Sale()
    was = deal.lead.send(Server.planes.one(deal.plane)).terms
    deal.release(deal.engines, [deal.tern])
    (shorter, longer) = (Terms { ..was, minimum_days: 4 }, Terms { ..was, minimum_days: 6 })
    var swapped = copy was
    swapped.aircraft.serial_number = "7000"

    expect deal.lead.send(Server.planes.update(deal.plane, Edit.of(was, shorter))) fails e
      and e.message == "Sheets have been released, so this can't go below 5."
    expect deal.lead.send(Server.planes.update(deal.plane, Edit.of(was, swapped))) fails e
      and e.message.ends_with("so its details are fixed.")
    expect deal.lead.send(Server.planes.update(deal.plane, Edit.of(was, longer))) == longer
  })
}

test "a draft that names any bidder can't be released until it's reworded"
    with scenarios, test_tabs {
  play(() => {
    deal = Sale()
    sheet = add_sheet(deal.lead, deal.plane, "Gear", body: "As CORVUS asked, we've checked it.")
    expect deal.release(sheet, [each(copy deal.tern, copy deal.corvus)]) fails e
      and e.message.starts_with("This sheet names Corvus, which is a bidder.")

    tab = deal.lead.open_tab(address_of(sheet))
    expect tab.has_text(css(".alert"), "This draft names Corvus.") and tab.count(css(".ticks")) == 0
    tab.click("Edit the draft")
    tab.type("Facts", "We've checked it.")
    tab.click("Save")
    expect tab.is_visible("Release to 3 bidders")
  })
}

test "a name is found in a sheet in Japanese or Korean, or with an invisible character in it"
    with scenarios {
  play(() => {
    deal = Sale()
    body = each("これはCorvusの質問です", "Corvus가 요청했습니다", "As Cor\u{200b}vus asked.")
    expect deal.release(add_sheet(deal.lead, deal.plane, "Gear", body: body), [deal.tern]) fails e
      and e.message.starts_with("This sheet names Corvus, which is a bidder.")
  })
}

test "a released sheet still reaches everyone if a firm that it names becomes a bidder"
    with scenarios {
  play(() => {
    deal = Sale()
    sheet = add_sheet(deal.lead, deal.plane, "Operator", body: "It was last flown by Osprey.")
    deal.release(sheet, [deal.tern])
    _ = add_bidder(deal.lead, "Osprey")
    expect deal.release(sheet, deal.everyone) fails e and e.kind is :invalid
    asked = mentions_ahead(deal, sheet, deal.everyone)
    deal.lead.send(Server.releases.release(Seen.of(sheet), deal.everyone, asked))
    expect deal.outlook().stage is :waiting
  })
}

test "a sheet's screen offers no withdrawn bidder, and a draft doesn't count as its correction"
    with scenarios, test_tabs {
  play(() => {
    deal = Sale()
    deal.release(deal.engines, [deal.tern])
    set_withdrawn_now(deal.lead, deal.plane, deal.corvus, true)
    _ = add_sheet(deal.lead, deal.plane, "Correction", corrects: deal.engines.id)
    tab = deal.lead.open_tab(address_of(deal.engines))
    expect tab.texts(css(".ticks label")) == ["Halcyon Aviation"] and tab.count(css(".alert")) == 0
  })
}

test "a draft that's rewritten while the question is open isn't released"
    with scenarios, test_tabs {
  play(() => {
    deal = Sale()
    tab = deal.lead.open_tab(address_of(deal.engines))
    tab.click("Release to 3 bidders")
    retitle(teammate("tom"), deal.engines, "Unchecked")
    wait(5s)
    tab.click("Release it")
    expect holders(deal, deal.engines).is_empty() and tab.has_text(css("body"), "has changed since")
  })
}

test "a route that calls `give` without the search saves nothing" {
  var before = sample_state(), tx = saved_state.fake_tx("tom", released_at, Role.lead.rank())
  before.seats.clear()
  before.bidders.insert("corvus", bidder_named("Corvus"))
  before.sheets.insert(("a320", "gear"), sheet_titled("As Corvus asked"))
  var after = copy before
  give(edit after, edit tx, team_of("tom"), "a320", [Gap { sheet_id: "gear", bidder_id: "tern" }])
  expect first_broken(before, after, edit tx)
    == "a draft with a bidder's current name isn't released"
}
