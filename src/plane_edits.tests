// Editing a plane adds to the record, and never changes what's on it.
import calls { Edit, Seen }
import test_tabs
import server/scenarios { kill, move_clock, start, wait }
import ../share/firm { Firm }
import ./bidders
import ./disclosures
import ./entries
import ./helpers/accounts { let_in, signed_in, teammate }
import ./helpers/sale { cutting_off, two_rivals }
import ./helpers/screens { arrival_rows, record_rows }
import ./helpers/steps { add_bidder, add_plane, edit_plane, record_lines, set_withdrawn_now }
import ./main { play }
import ./planes { Removal }
import ./record

// The newest comes first, without its time.
fn untimed(rows: [Text], separator: u8) -> List<Text> {
  rows.filter_map(row => Text(try row.cut(separator).1))
}

test "earlier lines keep their registration, and the edit gets a line of its own"
    with scenarios, test_tabs {
  play(() => {
    (lead, tom) = (signed_in("admin"), teammate("tom"))
    plane = add_plane(lead, "EI-GXA")
    tern = lead.send(Server.bidders.add(Firm { name: "Tern Air Cargo", short_name: "Tern" }))
    corvus = lead.send(Server.bidders.add(Firm { name: "Corvus Leasing", short_name: "Corvus" }))
    lead.send(Server.entries.add(plane, [tern, corvus]))
    set_withdrawn_now(lead, plane, corvus, true)

    tab = tom.open_tab("/planes/{plane}")
    tab.click("Edit")
    tab.type("Registration", "EI-ZZZ")
    tab.type("Model", "ATR 72")
    tab.click("Save")
    set_withdrawn_now(lead, plane, corvus, false)
    _ = add_plane(lead, "EI-GXA")

    rest = "MSN 6021 · built 2014"
    lines: List<Text> = [
      "EI-ZZZ|Bidder reinstated|Corvus Leasing||Deal lead",
      "EI-ZZZ|Plane edited||From EI-GXA · Airbus A320-214 · {rest} to EI-ZZZ · ATR 72 · {rest}|tom",
      "EI-GXA|Bidder withdrew|Corvus Leasing||Deal lead",
      "EI-GXA|Bidder added|Corvus Leasing||Deal lead",
      "EI-GXA|Bidder added|Tern Air Cargo||Deal lead",
      "EI-GXA|Minimum set||5 days|Deal lead",
    ]

    // Another plane has taken the old registration, and its line isn't this one's.
    others: List<Text> = ["EI-GXA|Minimum set||5 days|Deal lead"]
    withdrawal: List<Text> = [lines[2]]
    for _ in 0..2 {
      file = tom.get("/record.csv").bytes().utf8_lossy().lines()[1..].map(it => Text(it))
      expect untimed(file, ',').map(row => row.replace(",", "|")) == others + lines
      for (address, expected) in [
        ("/record", others + lines),
        ("/record?filter=plane:EI-ZZZ", lines),
        ("/record?filter=plane:EI-GXA", others),
        ("/record?search=EI-GXA withdrew", withdrawal),
      ] {
        tab.visit(address)
        expect untimed(record_rows(tab), '|') == expected
      }

      kill()
      start([])
    }
  })
}

test "only a change of details is an edit, and a removed plane takes its edits with it"
    with scenarios {
  play(() => {
    lead = signed_in("admin")
    plane = add_plane(lead, "EI-GXA")
    edit_plane(lead, plane, _ => {})
    expect record_lines(lead).size == 1
    edit_plane(lead, plane, it => it.minimum_days = 7)
    edit_plane(lead, plane, it => it.aircraft.serial_number = "6022")

    a320 = "EI-GXA · Airbus A320-214"
    expect record_lines(lead).map(line => "{line.what.label}|{line.detail.in_utc()}") == [
      "Plane edited|From {a320} · MSN 6021 · built 2014 to {a320} · MSN 6022 · built 2014",
      "Minimum set|7 days",
      "Minimum set|5 days",
    ]

    terms = lead.send(Server.planes.one(plane)).terms
    lead.send(Server.planes.remove(Seen.of(Removal { plane_id: plane, terms, drafts: [] })))
    expect record_lines(lead).is_empty()
  })
}

test "an edit, its new minimum and its confirmation are all under the new registration"
    with scenarios, test_tabs {
  play(() => {
    deal = two_rivals()
    tab = deal.lead.open_tab("/record")
    earlier = record_rows(tab)
    tab.visit("/planes/{deal.plane}")
    tab.click("Edit")
    tab.type("Registration", "EI-ZZZ")
    tab.type("Model", "A320 ex Corvus")
    tab.type("Minimum days", "7")
    tab.click("Save")
    tab.click("Confirm and show it")

    tab.visit("/record")
    was = "EI-GXA · Airbus A320-214 · MSN 6021 · built 2014"
    now = "EI-ZZZ · A320 ex Corvus · MSN 6021 · built 2014"
    expect record_rows(tab)[3..] == earlier
      and untimed(record_rows(tab)[..3], '|') == [
        "EI-ZZZ|Plane edited||From {was} to {now}|Deal lead",
        "EI-ZZZ|Minimum set||7 days|Deal lead",
        "EI-ZZZ|Mention confirmed|Tern Air Cargo|Corvus in the details “{now}”|Deal lead",
      ]
  })
}

test "in a plane's record, an arrival keeps the registration of its day" with scenarios, test_tabs {
  play(() => {
    deal = two_rivals(has_tia_accepted: false)
    wait(24h)
    edit_plane(deal.lead, deal.plane, it => it.aircraft.registration = "EI-ZZZ")
    let_in(deal.lead, deal.tern, "tia")

    tab = deal.lead.open_tab("/planes/{deal.plane}")
    tab.click("Its record")
    expect arrival_rows(tab) == [
      "Mar 2, 2027, 9:00 AM|EI-ZZZ|Bidder arrived|Tern Air Cargo||tia",
      "Mar 1, 2027, 9:00 AM|EI-GXA|Bidder arrived|Corvus Leasing||cy",
    ]
  })
}

type Deed =
  | new_registration
  | first_registration
  | new_model
  | new_year_and_minimum
  | name_a_bidder
  | enter
  | toggle
  | cut_off
  | clock_goes_back

type Deeds = List<Deed> where it.size <= 10

test "each line has the registration that its plane had then, whatever happens later" (deeds: Deeds)
    with scenarios {
  set_time_limit(5m)
  play(() => {
    deal = two_rivals()
    var terms = deal.lead.send(Server.planes.one(deal.plane)).terms, is_withdrawn = false
    for i, deed in deeds + Deed.all {
      (earlier, was) = (record_lines(deal.lead), copy terms)
      match deed {
        :new_registration => terms.aircraft.registration = "EI-{i}"
        :first_registration => terms.aircraft.registration = "EI-GXA"
        :new_model => terms.aircraft.model = "A{i}"
        :new_year_and_minimum => (terms.aircraft.year_built, terms.minimum_days) = (1990 + i, 6 + i)
        :name_a_bidder => terms.aircraft.registration = "Halcyon {i}"
        :enter => {
          newcomer = add_bidder(deal.lead, "Firm {i}")
          asked = deal.lead.send(Server.disclosures.ahead_of(deal.plane, :entries([newcomer])))
          deal.lead.send(Server.entries.add(deal.plane, [newcomer], asked.mentions))
        }
        :toggle => {
          if is_withdrawn and terms.aircraft.registration.starts_with("Halcyon") { continue }
          is_withdrawn = not is_withdrawn
          set_withdrawn_now(deal.lead, deal.plane, deal.corvus, is_withdrawn)
        }
        :cut_off => deal.lead.send(cutting_off(deal, Clock.now().round_up(1h) + 48h + 3h * i))
        :clock_goes_back => move_clock(-10s)
      }

      asked = deal.lead.send(Server.disclosures.ahead_of(deal.plane, :new_details(terms.aircraft)))
      _ = deal.lead.send(Server.planes.update(deal.plane, Edit.of(was, terms), asked.mentions))

      var added = record_lines(deal.lead)
      for line in earlier {
        expect added.has(line)
        _ = added.remove(added.find(line) else panic("it's there"))
      }

      expect added.all(line => line.plane_then == terms.aircraft.registration)
      edits = added.count(line => line.what.label == "Plane edited")
      expect edits == if terms.aircraft == was.aircraft { 0 } else { 1 }

      // They all stay in this plane's record.
      today = terms.aircraft.registration
      for filed in deal.lead.send(Server.record.lines()) {
        expect if filed.line.what is :arrived {
          filed.filing is :firms_planes([plane]) and plane.now == today
        } else {
          filed.filing == :own_plane(today)
        }
      }
    }
  })
}
