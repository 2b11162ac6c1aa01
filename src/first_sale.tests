// Follows "Running a sale" in README.md, step by step. Change the two together.
import test_tabs { BrowserTab, css, open_tab }
import server/scenarios { checkpoint, wait }
import ./helpers/accounts { sign_in_by_form }
import ./helpers/inbox { mailed_code }
import ./helpers/screens { verdict }
import ./main { play }

fn add_bidder_by_form(office: BrowserTab, firm: Str, short_name: Str) {
  office.click("Bidders")
  office.click("Add a bidder")
  office.type("Firm", firm)
  office.type("Short name", short_name)
  office.click("Add to the sale")
}

// Returns their own window, in which they've signed in.
fn invite_by_form(office: BrowserTab, firm: Str, name: Str) -> BrowserTab {
  since = checkpoint()
  office.click("Bidders")
  office.click(firm)
  office.type("Their name", name)
  office.type("Their email", "{name.lower_ascii()}@example.com")
  office.click("Invite")

  window = open_tab("/reset#{mailed_code(name, since)}", browser: name)
  window.type("Password", "a-room-of-my-own")
  window.click("Set password")
  window.click("Sign in with it")
  sign_in_by_form(window, name.lower_ascii(), "a-room-of-my-own")
  window
}

fn open_plane(office: BrowserTab) {
  office.click("Planes")
  office.click(css(".row-link", text: "EI-GXA"))
}

test "the sale in README.md runs as it's shown" with scenarios, test_tabs {
  play(() => {
    office = open_tab("/")
    sign_in_by_form(office, "admin", "a-password")
    office.click("Add a plane")
    office.type("Registration", "EI-GXA")
    office.type("Model", "Airbus A320-214")
    office.type("Serial number", "6021")
    office.type("Year built", "2014")
    office.click("Add to the sale")

    add_bidder_by_form(office, "Tern Air Cargo", "Tern")
    add_bidder_by_form(office, "Corvus Leasing", "Corvus")
    tia = invite_by_form(office, "Tern Air Cargo", "Tia")
    cy = invite_by_form(office, "Corvus Leasing", "Cy")

    open_plane(office)
    for typed in ["tern", "corv"] {
      office.type("Bidders to add", typed)
      office.click(css("[role=option]"))
    }

    office.click("Add")
    office.click("Write a sheet")
    office.type("Title", "Engines")
    office.type("Facts", "Both were overhauled in 2024.")
    office.click("Save as a draft")
    office.click("Corvus Leasing")
    office.click("Release to 1 bidder")
    office.click("Release it")
    wait(5s)
    expect tia.is_visible("Engines") and cy.is_visible("EI-GXA") and not cy.is_visible("Engines")

    open_plane(office)
    expect verdict(office)[0] == "Rivals have been told different things"
    expect office.texts(css(".shortfalls :is(a, .badge)")) == ["Engines", "Corvus"]
    office.click("Make 1 release")
    office.click("Even it out")
    expect verdict(office)
      == ["The bidders are on an even footing", "Earliest close", "Sat, Mar 6, 9:01 AM"]
  })
}
