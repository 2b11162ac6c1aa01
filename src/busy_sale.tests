// A realistic sale with a plane at each stage, for testing the overview and for taking screenshots.
import calls { Seen }
import test_tabs { css }
import server/scenarios { TestClient, wait }
import ../share/aircraft { Aircraft }
import ../share/firm { Firm }
import ../share/wording { Topic, Wording }
import ./bidders
import ./closing { FinalField }
import ./entries
import ./helpers/accounts { id_of, let_in, signed_in }
import ./helpers/screens { table_rows }
import ./helpers/steps { set_withdrawn_now }
import ./main { play }
import ./people
import ./planes { Terms }
import ./releases
import ./sheets { SheetText }

// It runs from Monday, March 1, to Tuesday, March 9. Tia acts for Tern. The other firms have
// arrived, but their people have since been disabled.
pub fn busy_sale() -> TestClient {
  lead = signed_in("admin")
  halcyon = bidder(lead, "Halcyon Aviation Capital", "Halcyon")
  corvus = bidder(lead, "Corvus Leasing", "Corvus")
  tern = bidder(lead, "Tern Air Cargo", "Tern")
  meridian = bidder(lead, "Meridian Asset Partners", "Meridian")
  let_in(lead, tern, "tia")
  for i, firm in [copy halcyon, copy corvus, copy meridian] {
    let_in(lead, firm, "leaver{i}")
    lead.send(Server.people.set_disabled(id_of(lead, "leaver{i}"), true))
  }

  a320 = plane(lead, "EI-GXA", "Airbus A320-214", 5, [halcyon, corvus, tern, meridian])
  b737 = plane(lead, "EI-HNB", "Boeing 737-800", 7, [halcyon, tern])
  atr = plane(lead, "OY-RUK", "ATR 72-600", 3, [corvus, meridian])
  a330 = plane(lead, "9H-MFS", "Airbus A330-243", 10, [halcyon, corvus, meridian])
  e190 = plane(lead, "EI-KLT", "Embraer E190", 5, [tern, meridian])
  _ = plane(lead, "VP-CRD", "Airbus A321-231", 5, [])

  tell(lead, a320, :technical, "Specification and weights", [halcyon, corvus, tern, meridian])
  tell(lead, e190, :records, "Back-to-birth records", [tern, meridian])
  tell(lead, a330, :lease, "Lease terms and return conditions", [halcyon, corvus, meridian])
  wait(72h)
  tell(lead, atr, :maintenance, "Propeller overhaul", [corvus, meridian])
  tell(lead, a320, :maintenance, "Engine shop visits", [halcyon, corvus])
  tell(lead, b737, :technical, "Freighter conversion slot", [halcyon, tern])
  wait(72h)
  lead.send(Server.closing.close(Seen.of(FinalField {
    plane_id: e190,
    bidders: ["Tern", "Meridian"],
    draft_ids: [],
  })))

  set_withdrawn_now(lead, a320, meridian, true)
  tell(lead, a320, :records, "Repair to the aft cargo door", [halcyon])
  tell(lead, a330, :commercial, "Maintenance reserve balances", [corvus])
  tell(lead, a320, :commercial, "Delivery location and timing", [])
  wait(50h)
  signed_in("admin")
}

fn bidder(lead: TestClient, name: Str, short_name: Str) -> Text {
  lead.send(Server.bidders.add(Firm { name, short_name }))
}

fn plane(
  lead: TestClient,
  registration: Str,
  model: Str,
  minimum_days: Int,
  bidder_ids: List<Text>,
) -> Text {
  details = Aircraft { registration, model, serial_number: "6021", year_built: 2014 }
  id = lead.send(Server.planes.add(Terms { aircraft: details, minimum_days }))
  if not bidder_ids.is_empty() { lead.send(Server.entries.add(id, bidder_ids)) }
  id
}

const facts = """
  Engine 1 had a performance restoration in May 2024, and has flown 3,120 cycles since. Its first life-limited part has 8,400 cycles left.

  Engine 2 is due for its second shop visit in about 14 months. The borescope in January found nothing beyond limits.
  """

fn tell(lead: TestClient, plane_id: Str, topic: Topic, title: Str, bidder_ids: List<Text>) {
  written = Wording { title, topic, body: facts }
  sheet = SheetText {
    plane_id,
    id: lead.send(Server.sheets.add(plane_id, none, written)),
    wording: written,
  }

  if not bidder_ids.is_empty() {
    lead.send(Server.releases.release(Seen.of(sheet), bidder_ids))
  }
}

test "the overview gives each plane's footing and date, soonest first" with scenarios, test_tabs {
  play(() => {
    tab = busy_sale().open_tab("/")
    expect tab.texts(css(".stats dd")) == ["2 of 5", "5", "1", "Mar 11"]
    expect tab.texts(css(".planes .row-link"))
      == ["OY-RUK", "EI-HNB", "EI-GXA", "9H-MFS", "EI-KLT", "VP-CRD"]
    expect tab.texts(css(".planes .badge"))
      == ["Ready to close", "Even", "Uneven", "Uneven", "Closed", "No bidders"]
    expect tab.texts(css(".bidder-names"))[2] == "Halcyon, Corvus, Tern"
    expect tab.texts(css(".days-even"))
      == ["3 of 3", "5 of 7", "0 of 5", "0 of 10", "5 of 5", "0 of 5"]
    expect tab.attribute(css(".stage-waiting .track > div"), "style")?.contains("71%") == true
    expect tab.texts(css(".close-date")) == [
      "Sun, Mar 7, 9:01 AM",
      "Thu, Mar 11, 9:01 AM",
      "Sun, Mar 14, 11:01 AM if evened out now",
      "Fri, Mar 19, 11:01 AM if evened out now",
      "Closed on Mar 7",
      "No date yet",
    ]
  })
}

test "the overview lists the releases for each uneven plane, and makes one plane's"
    with scenarios, test_tabs {
  play(() => {
    tab = busy_sale().open_tab("/planes")
    expect tab.texts(css(".remedies :is(a, .badge)")) == [
      "EI-GXA", "Engine shop visits", "Tern", "Repair to the aft cargo door", "Corvus", "Tern",
      "9H-MFS", "Maintenance reserve balances", "Halcyon", "Meridian",
    ]
    tab.click("Make 2 releases")
    tab.click("Even it out")
    expect tab.texts(css(".remedies h3")) == ["EI-GXA"]
    expect tab.texts(css(".stats dd")) == ["1 of 5", "3", "1", "Mar 11"]
  })
}

test "a new sale says how to begin" with scenarios, test_tabs {
  play(() => {
    tab = signed_in("admin").open_tab("/")
    expect tab.is_visible("List the planes") and tab.count(css(".stats")) == 0
  })
}

test "the team sees what each bidder is bidding on, is owed, and whether it can sign in"
    with scenarios, test_tabs {
  play(() => {
    tab = busy_sale().open_tab("/bidders")
    expect table_rows(tab, 4) == [
      "Corvus Leasing|EI-GXA, OY-RUK, 9H-MFS|1 sheet|Nobody",
      "Halcyon Aviation Capital|EI-GXA, EI-HNB, 9H-MFS|1 sheet|Nobody",
      "Meridian Asset Partners|OY-RUK, 9H-MFS|1 sheet|Nobody",
      "Tern Air Cargo|EI-GXA, EI-HNB|2 sheets|1",
    ]

    tab.click("Planes")
    tab.click(css(".row-link", text: "EI-GXA"))
    expect tab.has_text(css(".locked-out"), "Nobody at Halcyon or Corvus can sign in")
  })
}
