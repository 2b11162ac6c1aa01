import test_tabs { BrowserTab, css }
import server/scenarios
import ./helpers/accounts { signed_in, teammate }
import ./helpers/sale { Sale }
import ./helpers/steps { add_plane, add_sheet, record_lines }
import ./main { play }
import ./room
import ./sheets

fn add_by_form(tab: BrowserTab, registration: Str, minimum_days: Str) {
  tab.click("Add a plane")
  tab.type("Registration", registration)
  tab.type("Model", "Airbus A320-214")
  tab.type("Serial number", "6021")
  tab.type("Year built", "2014")
  tab.type("Minimum days", minimum_days)
  tab.click("Add to the sale")
}

test "a plane is added once, however its registration is spelled" with scenarios, test_tabs {
  play(() => {
    tab = signed_in("admin").open_tab("/planes")
    add_by_form(tab, "EI-GXA", "5")
    expect tab.is_visible("Airbus A320-214 · MSN 6021 · built 2014")
    tab.visit("/")
    add_by_form(tab, each("EI-GXA", " ei gxa"), "5")
    expect tab.texts(css(".field-error")) == ["EI-GXA is already in the sale."]
  })
}

test "a registration that's pasted from a document doesn't list a plane twice" with scenarios {
  play(() => {
    lead = signed_in("admin")
    _ = add_plane(lead, "EI-GXA")
    expect add_plane(lead, each("EI\u{2011}GXA", "EI–GXA", "EI-GXA\u{200b}")) fails e
      and e.message == "EI-GXA is already in the sale."
  })
}

test "a plane that an earlier build listed twice can keep its registration" {
  a320 = Aircraft { registration: "EI-GXA", model: "A320", serial_number: "1", year_built: 2014 }
  twin = Aircraft { ..a320, registration: "EI–GXA" }
  var db = State {}
  db.planes.insert("first", Plane { aircraft: a320, minimum_days: 5 })
  db.planes.insert("twin", Plane { aircraft: twin, minimum_days: 5 })
  check_registration_is_free(db, "twin", twin)
  expect check_registration_is_free(db, "twin", a320) fails _
}

test "a plane needs a minimum of at least a day" with scenarios, test_tabs {
  play(() => {
    tab = signed_in("admin").open_tab("/planes")
    add_by_form(tab, "EI-GXA", "0")
    expect tab.is_visible("Choose from 1 to 90 days.") and tab.value("Registration") == "EI-GXA"
  })
}

test "an edit doesn't undo a teammate's" with scenarios, test_tabs {
  play(() => {
    lead = signed_in("admin")
    address = "/planes/{add_plane(lead, "EI-GXA")}"
    (laptop, phone) = (lead.open_tab(address), lead.open_tab(address, browser: "phone"))
    laptop.click("Edit")
    phone.click("Edit")
    laptop.type("Minimum days", "7")
    phone.type("Minimum days", "6")
    laptop.click("Save")
    phone.click("Save")
    expect phone.has_text(css("dialog"), "while you were editing")
    expect lead.send(Server.planes.list())[0].terms.minimum_days == 7
  })
}

test "a plane that was listed by mistake can be removed, and leaves nothing behind"
    with scenarios, test_tabs {
  play(() => {
    deal = Sale()
    _ = add_plane(deal.lead, "EI-GXB")
    tab = deal.lead.open_tab("/planes/{deal.plane}")
    tab.click("Edit")
    tab.click("Remove")
    tab.click("Remove it")
    expect tab.address() == "/planes" and tab.texts(css(".row-link")) == ["EI-GXB"]
    expect deal.lead.send(Server.room.preview(deal.tern)).planes.is_empty()
    expect record_lines(deal.lead).map(line => line.plane_then) == ["EI-GXB"]
    expect deal.release(deal.engines, [deal.tern]) fails e
      and e.message == "That plane isn't in the sale."
  })
}

test "removing a plane doesn't delete a draft that a teammate has just written"
    with scenarios, test_tabs {
  play(() => {
    deal = Sale()
    tab = deal.lead.open_tab("/planes/{deal.plane}")
    tab.click("Edit")
    tab.click("Remove")
    _ = add_sheet(teammate("tom"), deal.plane, "Cabin")
    tab.click("Remove it")
    expect deal.lead.send(Server.sheets.of_plane(deal.plane)).size == 3
  })
}

test "a plane stays once a sheet about it has been released" with scenarios {
  play(() => {
    deal = Sale()
    terms = deal.lead.send(Server.planes.one(deal.plane)).terms
    deal.release(deal.engines, [deal.tern])
    removal = Removal { plane_id: deal.plane, terms, drafts: [deal.lease] }
    expect deal.lead.send(Server.planes.remove(Seen.of(removal))) fails e
      and e.message.ends_with("so it has to stay on the record.")
  })
}
