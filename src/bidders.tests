import test_tabs { BrowserTab, css }
import server/scenarios
import ./helpers/accounts { signed_in }
import ./helpers/steps { add_bidder }
import ./main { play }

fn add_by_form(tab: BrowserTab, name: Str, short_name: Str) {
  tab.visit("/bidders")
  tab.click("Add a bidder")
  tab.type("Firm", name)
  tab.type("Short name", short_name)
  tab.click("Add to the sale")
}

test "the team adds bidders and renames one, but no two may look alike" with scenarios, test_tabs {
  play(() => {
    tab = signed_in("admin").open_tab("/bidders")
    expect tab.is_visible("No bidders have been added yet.")
    add_by_form(tab, "Tern Air", "Tern")
    add_by_form(tab, "Corvus Lesing", "Corvus")
    tab.click("Rename")
    tab.type("Firm", "TERN AIR")
    tab.click("Save")
    expect tab.texts(css(".field-error")) == ["Tern Air is already a bidder."]
    tab.type("Firm", "Corvus Leasing")
    tab.click("Save")

    add_by_form(tab, "Tern Cargo", "tern")
    expect tab.texts(css(".field-error")) == ["That's the short name of Tern Air."]
    expect tab.texts(css(".row-link")) == ["Corvus Leasing", "Tern Air"]
  })
}

test "a second space or an invisible character doesn't make another bidder" with scenarios {
  play(() => {
    lead = signed_in("admin")
    _ = add_bidder(lead, "Tern")
    expect lead.send(Server.bidders.add(Firm { name: "Tern  Aviation", short_name: "T" })) fails e
      and e.message == "Tern Aviation is already a bidder."
    expect lead.send(Server.bidders.add(Firm { name: "T", short_name: "Tern\u{200b}" })) fails e
      and e.message == "That's the short name of Tern Aviation."
  })
}
