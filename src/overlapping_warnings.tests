// On a slow connection, a lead can start several steps before any of their warnings shows.
import test_tabs { BrowserTab, css, in_row }
import server/scenarios { becomes_true, wait }
import ./entries
import ./helpers/sale { confirmations, room_of, two_rivals }
import ./helpers/screens { warning_in }
import ./helpers/steps { add_bidder, add_plane, add_sheet, edit_plane, set_withdrawn_now }
import ./main { play }
import ./planes

fn delay_next_warning(tab: BrowserTab, delay: Duration) {
  tab.set_network(:late_reply(delay), only: "disclosures/ahead_of")
}

fn even_out(tab: BrowserTab, registration: Str) {
  tab.click(in_row(registration, "Make 1 release"))
  tab.click("Even it out")
}

test "two planes' warnings take turns, and only the one that's confirmed is evened out"
    with scenarios, test_tabs {
  turns =
    each([("EI-GXA", "Osprey"), ("EI-GXB", "Boeing")], [("EI-GXB", "Boeing"), ("EI-GXA", "Osprey")])
  play(() => {
    deal = two_rivals()
    other = add_plane(deal.lead, "EI-GXB")
    deal.lead.send(Server.entries.add(other, [deal.tern, deal.corvus]))
    visit = "Osprey, which is also bidding, inspected it in May."
    manuals = "The Boeing manuals are complete."
    deal.release(add_sheet(deal.lead, deal.plane, "Visits", body: visit), [deal.corvus])
    deal.release(add_sheet(deal.lead, other, "Manuals", body: manuals), [deal.corvus])
    for name in ["Osprey", "Boeing"] { _ = add_bidder(deal.lead, name) }

    tab = deal.lead.open_tab("/planes")
    for (registration, _) in turns {
      delay_next_warning(tab, 4s)
      even_out(tab, registration)
    }

    expect warning_in(tab).is_empty()
    for (_, name) in turns {
      wait(1m)
      expect warning_in(tab).first() == "Tern would read {name} in this:"
      tab.click(if name == "Boeing" { "Confirm and show it" } else { "Go back" })
    }

    expect warning_in(tab).is_empty()
    expect deal.lead.send(Server.planes.list()).map(it => it.outlook.stage) == [:uneven, :waiting]
    expect room_of(deal, deal.tern).map(it => it.sheets.size) == [0, 1]
    expect confirmations(deal) == ["EI-GXB|Tern Air Cargo|Boeing in the sheet “Manuals”|Deal lead"]
  })
}

test "of two reinstatements, only the one that's confirmed is made" with scenarios, test_tabs {
  play(() => {
    deal = two_rivals()
    (other, osprey) = (add_plane(deal.lead, "EI-GXB"), add_bidder(deal.lead, "Osprey"))
    deal.lead.send(Server.entries.add(other, [deal.tern, osprey]))
    for id in [copy deal.tern, copy osprey] { set_withdrawn_now(deal.lead, other, id, true) }
    edit_plane(deal.lead, other, it => it.aircraft.model = "A320 (ex Corvus)")

    tab = deal.lead.open_tab("/planes/{other}")
    for name in ["Tern", "Osprey"] {
      delay_next_warning(tab, 1s)
      tab.click("Reinstate {name}")
    }

    for (name, answer) in [("Tern", "Confirm and show it"), ("Osprey", "Go back")] {
      wait(1m)
      expect warning_in(tab).first() == "{name} would read Corvus in this:"
      tab.click(answer)
    }

    expect tab.is_visible("Withdraw Tern") and tab.is_visible("Reinstate Osprey")
    expect room_of(deal, osprey).is_empty() and confirmations(deal).size == 1
  })
}

type Answer = confirm | go_back | escape | leave_screen

// Each step's warning takes 5 seconds to come, and this many more.
data Overlap { delays: [u8; 4], answers: [Answer; 4] }

test "however steps overlap, each warning stays, and a step is taken just if its own is confirmed" (
  overlap: Overlap,
) with scenarios, test_tabs {
  set_time_limit(5m)
  play(() => {
    deal = two_rivals()
    other = add_plane(deal.lead, "EI-GXB")
    firms = Map.of(["Auk", "Gull", "Skua", "Wren"], it => (Text(it), add_bidder(deal.lead, it)))
    withdrawn = firms.values()[..3]
    deal.lead.send(Server.entries.add(other, withdrawn))
    for id in withdrawn { set_withdrawn_now(deal.lead, other, id, true) }
    edit_plane(deal.lead, other, it => it.aircraft.model = "A320 (ex Corvus)")

    tab = deal.lead.open_tab("/planes")
    tab.click(css(".row-link", text: "EI-GXB"))
    tab.type("Bidders to add", "wren")
    tab.click(css("[role=option]"))
    for i, button in ["Reinstate Auk", "Reinstate Gull", "Reinstate Skua", "Add"] {
      delay_next_warning(tab, 5s + 1s * Int(overlap.delays[i] % 16))
      tab.click(button)
    }

    var unanswered = firms.keys(), confirmed = List<Text>()
    for answer in overlap.answers {
      expect becomes_true(30s, () => not warning_in(tab).is_empty())
      shown = warning_in(tab)
      wait(3s)
      expect warning_in(tab) == shown and tab.count(css("dialog")) == 1

      reader = Text(shown[0].cut(' ').0)
      expect unanswered.has(reader)
      unanswered.retain(name => name != reader)
      match answer {
        :confirm => tab.click("Confirm and show it")
        :go_back => tab.click("Go back")
        :escape => tab.press("escape")
        :leave_screen => {
          tab.back()
          wait(30s)
          tab.forward()
          break
        }
      }

      if answer is :confirm { confirmed.push(reader) }
    }

    wait(30s)
    expect warning_in(tab).is_empty()
    for name, id in firms { expect room_of(deal, id).is_empty() != confirmed.has(name) }
    on_record = confirmations(deal).reversed().map(line => Text(line.split('|').list()[1]))
    expect on_record == confirmed.map(name => "{name} Aviation")
  })
}
