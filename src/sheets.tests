import test_tabs { css }
import server/scenarios
import ./helpers/accounts { signed_in }
import ./helpers/steps { add_plane, add_sheet, retitle }
import ./main { play }

test "the team writes a draft, rewrites it and deletes it" with scenarios, test_tabs {
  play(() => {
    lead = signed_in("admin")
    plane = add_plane(lead, "EI-GXA")
    tab = lead.open_tab("/planes/{plane}")
    tab.click("Write a sheet")
    tab.type("Title", "Rent")
    tab.type("Topic", "lease")
    tab.click("Save as a draft")
    expect tab.is_visible("Enter the facts, in up to 4,000 characters.")
    tab.type("Facts", "It's $210,000 a month.")
    tab.click("Save as a draft")
    expect tab.texts(css(".paper :is(p, h1, footer)")) == [
      "EI-GXA · Lease",
      "Rent",
      "It's $210,000 a month.",
      "Written by Deal lead. This is a draft, which no bidder can see.",
    ]

    tab.click("Edit the draft")
    tab.type("Facts", "It's $215,000 a month.")
    tab.click("Save")
    expect tab.texts(css(".paper .body")) == ["It's $215,000 a month."]

    tab.click("Delete")
    tab.click("Delete it")
    expect tab.address() == "/planes/{plane}"
      and lead.send(Server.sheets.of_plane(plane)).is_empty()
  })
}

test "a draft isn't deleted if it has been rewritten since it was seen" with scenarios {
  play(() => {
    lead = signed_in("admin")
    sheet = add_sheet(lead, add_plane(lead, "EI-GXA"), "Engines")
    retitle(lead, sheet, "Engine shop visits")
    expect lead.send(Server.sheets.delete(Seen.of(sheet))) fails e and e.code == "changed_elsewhere"
  })
}
