import test_tabs { BrowserTab, css }
import server/scenarios
import ./account { signed_in }
import ./main { play }

fn add_by_form(tab: BrowserTab, registration: Str, minimum_days: Str) {
  tab.click("Add a plane")
  tab.type("Registration", registration)
  tab.type("Model", "Airbus A320-214")
  tab.type("Serial number", "6021")
  tab.type("Year built", "2014")
  tab.type("Minimum days", minimum_days)
  tab.click("Add to the sale")
}

test "a plane is added once, however its registration is spelled" with scenarios, test_tabs {
  play(() => {
    tab = signed_in("admin").open_tab("/")
    add_by_form(tab, "EI-GXA", "5")
    expect tab.is_visible("Airbus A320-214 · MSN 6021 · built 2014")
    tab.visit("/")
    add_by_form(tab, each("EI-GXA", " ei gxa"), "5")
    expect tab.texts(css(".field-error")) == ["EI-GXA is already in the sale."]
  })
}

test "a plane needs a minimum of at least a day" with scenarios, test_tabs {
  play(() => {
    tab = signed_in("admin").open_tab("/")
    add_by_form(tab, "EI-GXA", "0")
    expect tab.is_visible("Choose from 1 to 90 days.") and tab.value("Registration") == "EI-GXA"
  })
}
