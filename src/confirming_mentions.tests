// A bidder is only shown a rival's name if a lead has confirmed it, whichever step would show it.
import calls { Edit, Seen }
import tasks
import test_tabs { css }
import server/scenarios { checkpoint, wait }
import ./entries
import ./helpers/accounts { teammate }
import ./helpers/sale { confirmations, evening_out, mentions_ahead, room_of, Sale, two_rivals }
import ./helpers/screens { address_of, warning_in }
import ./helpers/steps {
  add_bidder, add_plane, add_sheet, edit_plane, plane_edit, record_lines, rename_bidder,
  set_withdrawn_now,
}
import ./main { play }
import ./record
import ./releases

type Leak = earlier_sheet | former_name | details

test "a rival's name doesn't get out in an earlier sheet, as a former name or in a plane's details"
    with scenarios {
  leak = each(Leak.all)
  play(() => {
    deal = two_rivals()
    before = room_of(deal, deal.tern)
    reply = match leak {
      :earlier_sheet => {
        deal.release(add_sheet(deal.lead, deal.plane, "Osprey inspected it"), [deal.corvus])
        _ = add_bidder(deal.lead, "Osprey")
        deal.lead.post_call(evening_out(deal))
      }
      :former_name => {
        rename_bidder(deal.lead, deal.corvus, "Raven Leasing", "Raven")
        sheet = add_sheet(deal.lead, deal.plane, "As Corvus asked")
        deal.lead.post_call(Server.releases.release(Seen.of(sheet), [deal.tern]))
      }
      :details => {
        other = add_plane(deal.lead, "EI-GXB", model: "A320 (ex Corvus)")
        deal.lead.post_call(Server.entries.add(other, [deal.tern]))
      }
    }

    expect reply.status() == 400 and room_of(deal, deal.tern) == before
  })
}

type Step = release(Bool) | even_out | toggle_tern | enter_tern | edit_details | add_osprey | rename
type Steps = List<Step> where it.size <= 15

// Each plane's details and each sheet that Tern can read.
fn texts_for_tern(deal: Sale) -> List<Text> {
  room_of(deal, deal.tern).flat_map(plane => {
    ["{plane.aircraft.registration} {plane.aircraft.model}"]
      + plane.sheets.map(it => "{it.wording.title} {it.wording.body}")
  })
}

test "whatever the team does without a lead, no rival's name newly appears in a room" (steps: Steps)
    with scenarios {
  set_time_limit(5m)
  play(() => {
    (deal, tom) = (two_rivals(), teammate("tom"))
    other = add_plane(tom, "EI-GXB")
    var rivals: List<Text> = ["Corvus"]
    ending: List<Step> = [
      :release(false), :release(false), :add_osprey, :even_out, :enter_tern, :edit_details,
    ]
    for i, step in steps + ending {
      (name, before) = (if i % 2 == 0 { "Corvus" } else { "Osprey" }, texts_for_tern(deal))
      _ = match step {
        :release(is_for_tern) => {
          sheet = add_sheet(tom, deal.plane, "Sheet {i}", body: "As {name} asked")
          recipient = if is_for_tern { copy deal.tern } else { copy deal.corvus }
          tom.send(Server.releases.release(Seen.of(sheet), [recipient]))
        }
        :even_out => tom.send(evening_out(deal))
        :toggle_tern => for plane_id in [copy deal.plane, copy other] {
          for it in tom.send(Server.entries.of_plane(plane_id)) {
            if it.bidder_id == deal.tern {
              set_withdrawn_now(tom, plane_id, deal.tern, not it.is_withdrawn)
            }
          }
        }
        :enter_tern => tom.send(Server.entries.add(other, [deal.tern]))
        :edit_details => edit_plane(tom, other, it => it.aircraft.model = "A{i} (ex {name})")
        :add_osprey => {
          _ = add_bidder(tom, "Osprey")
          rivals.push("Osprey")
        }
        :rename => rename_bidder(tom, deal.corvus, "Raven {i}", "R{i}")
      } catch e {
        expect e.kind is :invalid
      }

      for text in texts_for_tern(deal) {
        expect before.has(text) or not rivals.any(rival => text.contains(rival))
      }
    }
  })
}

test "a former name needs a lead, and a current one is refused even for a lead" with scenarios {
  play(() => {
    (deal, tom) = (two_rivals(), teammate("tom"))
    rename_bidder(tom, deal.corvus, "Raven Leasing", "Raven")
    current = add_sheet(tom, deal.plane, "Gear", body: "As Raven asked")
    forced = Server.releases.release(Seen.of(current), [deal.tern], mentions_ahead(deal, current, [
      deal.tern,
    ]))
    expect deal.lead.send(forced) fails e and e.message.starts_with("This sheet names Raven")

    former = add_sheet(tom, deal.plane, "Cabin", body: "As Corvus asked")
    confirmed = Server.releases.release(Seen.of(former), [deal.tern], mentions_ahead(deal, former, [
      deal.tern,
    ]))
    expect tom.send(confirmed) fails e and e.kind is :forbidden
    expect room_of(deal, deal.tern)[0].sheets.is_empty()
    deal.lead.send(confirmed)
    expect room_of(deal, deal.tern)[0].sheets.map(it => it.wording.title) == ["Cabin"]
  })
}

type Difference = another_reader | one_reader_fewer | another_name

test "a confirmation is for just the mentions that the lead was shown" with scenarios {
  difference = each(Difference.all)
  play(() => {
    deal = Sale()
    sheet = add_sheet(deal.lead, deal.plane, "Visits", body: "Osprey came, and so did Skua.")
    deal.release(sheet, [deal.halcyon])
    _ = add_bidder(deal.lead, "Osprey")
    (one, both): (List<Text>, List<Text>) = ([deal.tern], [deal.tern, deal.corvus])
    asked = mentions_ahead(deal, sheet, if difference is :another_reader { one } else { both })
    if difference is :another_name { _ = add_bidder(deal.lead, "Skua") }

    before = deal.lead.send(Server.record.lines())
    recipients = if difference is :one_reader_fewer { one } else { both }
    expect deal.lead.send(Server.releases.release(Seen.of(sheet), recipients, asked)) fails e
      and e.message.starts_with("The names that this would show have changed")
    expect deal.lead.send(Server.record.lines()) == before
  })
}

test "of an entry and an edit that would together show a name, just one happens" with scenarios {
  play(() => {
    (deal, tom) = (two_rivals(), teammate("tom"))
    other = add_plane(tom, "EI-GXB")
    change = plane_edit(tom, other, it => it.aircraft.model = "A320 (ex Corvus)")
    simulate(only: [], () => {
      replies = tasks.map_index(2, i => if i == 0 {
        tom.post_call(Server.entries.add(other, [deal.tern]))
      } else {
        deal.lead.post_call(change)
      })

      expect replies.map(reply => reply.status()).sorted() == [200, 400]
    })
  })
}

// ## On the page

test "a sheet that names a later bidder is pointed out, and only a lead can send it on"
    with scenarios, test_tabs {
  play(() => {
    (deal, tom) = (two_rivals(), teammate("tom"))
    sheet = add_sheet(tom, deal.plane, "Visits", body: "Osprey inspected it in May")
    deal.release(sheet, [deal.corvus])
    _ = add_sheet(tom, deal.plane, "A draft for Osprey")
    (osprey, since) = (add_bidder(tom, "Osprey"), checkpoint())

    toms = tom.open_tab("/planes/{deal.plane}", browser: "tom's")
    expect toms.texts(css(".named-bidder")) == ["The released sheet Visits names Osprey."]
    leads = deal.lead.open_tab("/planes")
    for tab in [copy toms, copy leads] {
      tab.click("Make 1 release")
      tab.click("Even it out")
      expect warning_in(tab)
        == ["Tern would read Osprey in this:", "Visits", "Osprey inspected it in May"]
    }

    expect not toms.is_visible("Confirm and show it")
    toms.click("Go back")
    wait(1m)
    expect room_of(deal, deal.tern)[0].sheets.is_empty()
    expect since.outgoing_calls("MAIL tia@example.com").is_empty()

    leads.click("Confirm and show it")
    expect room_of(deal, deal.tern)[0].sheets.size == 1
    expect confirmations(deal) == ["EI-GXA|Tern Air Cargo|Osprey in the sheet “Visits”|Deal lead"]
    lines = record_lines(deal.lead)
    expect lines[0].what is :released and lines[1].what is :confirmed and lines[0].at == lines[1].at

    tom.send(Server.entries.add(deal.plane, [osprey]))
    toms.visit(address_of(sheet))
    toms.click("Release to 1 bidder")
    toms.click("Release it")
    expect room_of(deal, osprey)[0].sheets.size == 1 and confirmations(deal).size == 1
  })
}

test "a release under a former name says whose that is" with scenarios, test_tabs {
  play(() => {
    deal = two_rivals()
    rename_bidder(deal.lead, deal.corvus, "Raven Leasing", "Raven")
    tab = deal.lead.open_tab(address_of(add_sheet(deal.lead, deal.plane, "As Corvus asked")))
    for is_confirmed in [false, true] {
      tab.click("Release to 2 bidders")
      tab.click("Release it")
      expect warning_in(tab)[0] == "Tern would read Corvus (now Raven Leasing) in this:"
      if is_confirmed { tab.click("Confirm and show it") } else { tab.press("escape") }
      expect tab.count(css(".holders li")) == if is_confirmed { 2 } else { 0 }
    }
  })
}

test "entering or reinstating a bidder asks if the plane's details name another"
    with scenarios, test_tabs {
  play(() => {
    deal = two_rivals()
    other = add_plane(deal.lead, "EI-GXB", model: "A320 (ex Corvus)")
    tab = deal.lead.open_tab("/planes/{other}")
    expect tab.texts(css(".named-bidder")) == ["This plane's details name Corvus."]
    for typed in ["corv", "tern"] {
      tab.type("Bidders to add", typed)
      tab.click(css("[role=option]"))
      tab.click("Add")
    }

    details = "A320 (ex Corvus) · MSN 6021 · built 2014"
    expect warning_in(tab) == ["Tern would read Corvus in this:", "EI-GXB", details]
    expect room_of(deal, deal.corvus).size == 2 and room_of(deal, deal.tern).size == 1
    tab.click("Confirm and show it")
    expect room_of(deal, deal.tern).size == 2
    expect confirmations(deal)
      == ["EI-GXB|Tern Air Cargo|Corvus in the details “EI-GXB · {details}”|Deal lead"]

    tab.click("Withdraw Tern")
    tab.click("Record the withdrawal")
    tab.click("Reinstate Tern")
    expect room_of(deal, deal.tern).size == 1
    tab.click("Confirm and show it")
    expect room_of(deal, deal.tern).size == 2

    // Once it has a sheet, it never loses sight of the details.
    deal.release(add_sheet(deal.lead, other, "Cabin"), [deal.tern])
    for is_withdrawn in [true, false] {
      set_withdrawn_now(deal.lead, other, deal.tern, is_withdrawn)
    }

    expect confirmations(deal).size == 2
  })
}

test "an edit asks if the new details name a bidder, and not if only the minimum changes"
    with scenarios, test_tabs {
  field = each("Registration", "Model", "Serial number")
  play(() => {
    deal = two_rivals()
    tab = deal.lead.open_tab("/planes/{deal.plane}")
    tab.click("Edit")
    tab.type(field, "ex Corvus")
    tab.click("Save")
    expect warning_in(tab)[0] == "Tern would read Corvus in this:"
    tab.click("Go back")
    expect tab.value(field) == "ex Corvus" and tab.count(css(".named-bidder")) == 0
    tab.click("Save")
    tab.click("Confirm and show it")
    expect tab.count(css("dialog")) == 0 and tab.count(css(".named-bidder")) == 1

    tab.click("Edit")
    tab.type("Minimum days", "7")
    tab.click("Save")
    expect tab.count(css("dialog")) == 0 and confirmations(deal).size == 1
  })
}

test "the warning goes with its screen, and a late answer confirms nothing new"
    with scenarios, test_tabs {
  play(() => {
    deal = two_rivals()
    deal.release(add_sheet(deal.lead, deal.plane, "Osprey came"), [deal.corvus])
    _ = add_bidder(deal.lead, "Osprey")
    tab = deal.lead.open_tab("/planes")
    tab.click(css(".row-link"))
    tab.click("Make 1 release")
    tab.click("Even it out")
    if each(true, false) {
      tab.back()
    } else {
      deal.lead.send(Server.entries.add(deal.plane, [deal.halcyon]))
      wait(5s)
      tab.click("Confirm and show it")
    }

    expect warning_in(tab).is_empty() and confirmations(deal).is_empty()
  })
}
