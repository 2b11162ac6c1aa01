// Whether a step is refused, goes to a lead or goes through, when a name is written in an unusual
// way or a word only resembles one.
import calls { Seen }
import test_tabs { css }
import unicode
import server/scenarios
import ../share/firm { Firm }
import ./bidders
import ./disclosures
import ./helpers/accounts { teammate }
import ./helpers/sale { confirmations, mentions_ahead, room_of, Sale, two_rivals }
import ./helpers/screens { address_of, warning_in }
import ./helpers/steps { add_bidder, add_sheet, edit_plane, rename_bidder }
import ./main { play }
import ./releases

// Each firm has its short name first.
fn sale_with(firms: [(Str, Str)]) -> Sale {
  deal = two_rivals()
  for (short_name, name) in firms {
    _ = deal.lead.send(Server.bidders.add(Firm { name, short_name }))
  }

  deal
}

fn expect_refused(deal: Sale, body: Str) {
  sheet = add_sheet(deal.lead, deal.plane, "Cabin", body: body)
  forced = mentions_ahead(deal, sheet, [deal.tern])
  expect deal.lead.send(Server.releases.release(Seen.of(sheet), [deal.tern], forced)) fails e
    and e.message.starts_with("This sheet names")
  expect room_of(deal, deal.tern)[0].sheets.is_empty()
}

test "a draft is refused for a name in another width, letter style or Unicode form" with scenarios {
  play(() => {
    deal = sale_with([("ソラシド", "ソラシドエア"), ("대한항공", "대한항공")])
    for body in ["ｿﾗｼﾄﾞからの質問について", "As 𝐂𝐨𝐫𝐯𝐮𝐬 asked"] { expect_refused(deal, body) }
    for body in ["대한항공의 질문", "ソラシドから"] { expect_refused(deal, unicode.nfd(body)) }
  })
}

test "a bidder that was added in the decomposed form is found as it's typed" with scenarios {
  play(() => {
    decomposed = unicode.nfd("대한항공")
    expect_refused(sale_with([(decomposed, decomposed)]), "대한항공의 질문")
  })
}

fn sale_with_lessors() -> Sale {
  sale_with([
    ("JP Morgan", "JP Morgan Chase"),
    ("SMBC", "SMBC Aviation Capital"),
    ("Air Lease", "Air Lease Corporation"),
    ("ANA", "All Nippon Airways"),
  ])
}

test "words in a row that spell a name go to a lead to confirm" with scenarios, test_tabs {
  (body, name) = each(
    ("As J.P. Morgan asked", "JP Morgan"),
    ("S.M.B.C. asked", "SMBC"),
    ("AirLease asked", "Air Lease"),
    ("CorvusLeasing asked", "Corvus Leasing"),
    ("It had an A check in May", "ANA"),
  )

  play(() => {
    (deal, tom) = (sale_with_lessors(), teammate("tom"))
    sheet = add_sheet(tom, deal.plane, "Cabin", body: body)
    toms = tom.open_tab(address_of(sheet), browser: "tom's")
    leads = deal.lead.open_tab(address_of(sheet))
    for tab in [copy toms, copy leads] {
      tab.click(css(".ticks label", text: "Corvus Leasing"))
      tab.click("Release to 1 bidder")
      tab.click("Release it")
      expect warning_in(tab)
        == ["Tern would read {name} (or words that spell it) in this:", "Cabin", body]
    }

    expect not toms.is_visible("Confirm and show it")
    for sent in [[], mentions_ahead(deal, sheet, [deal.tern])] {
      expect tom.send(Server.releases.release(Seen.of(sheet), [deal.tern], sent)) fails _
    }

    expect room_of(deal, deal.tern)[0].sheets.is_empty()
    leads.click("Confirm and show it")
    expect room_of(deal, deal.tern)[0].sheets.size == 1
    expect confirmations(deal) == ["EI-GXA|Tern Air Cargo|{name} in the sheet “Cabin”|Deal lead"]
  })
}

test "a plane's details that spell a name go to a lead too" with scenarios, test_tabs {
  play(() => {
    (deal, tom, model) = (sale_with_lessors(), teammate("tom"), "A320 ex J.P. Morgan")
    expect edit_plane(tom, deal.plane, it => it.aircraft.model = model) fails e
      and e.message.ends_with("so a deal lead has to confirm it.")

    tab = deal.lead.open_tab("/planes/{deal.plane}")
    tab.click("Edit")
    tab.type("Model", model)
    tab.click("Save")
    guess = "JP Morgan (or words that spell it)"
    expect warning_in(tab)[0] == "Tern and Corvus would read {guess} in this:"
    tab.click("Confirm and show it")
    expect room_of(deal, deal.tern)[0].aircraft.model == model and confirmations(deal).size == 2
    expect tab.texts(css(".named-bidder")) == ["This plane's details name {guess}."]
  })
}

test "a name that's written as it stands is refused, even if other words spell it too"
    with scenarios {
  play(() => {
    deal = sale_with_lessors()
    for body in ["As JP Morgan asked", "J.P. Morgan, or JP Morgan"] { expect_refused(deal, body) }
  })
}

test "a guess at a former name says both, and is only confirmed for the rival"
    with scenarios, test_tabs {
  play(() => {
    deal = two_rivals()
    rename_bidder(deal.lead, deal.corvus, "Raven Leasing", "Raven")
    sheet = add_sheet(deal.lead, deal.plane, "Cabin", body: "CorvusLeasing asked")
    tab = deal.lead.open_tab(address_of(sheet))
    tab.click("Release to 2 bidders")
    tab.click("Release it")
    expect warning_in(tab) == [
      "Tern would read Corvus Leasing (now Raven Leasing) (or words that spell it) in this:",
      "Cabin",
      "CorvusLeasing asked",
    ]
    tab.click("Confirm and show it")
    expect deal.everyone.all(id => room_of(deal, id)[0].sheets.size == 1)
    expect confirmations(deal)
      == ["EI-GXA|Tern Air Cargo|Corvus Leasing in the sheet “Cabin”|Deal lead"]
  })
}

test "a draft is refused for each name that isn't a guess, even beside a footnote"
    with scenarios, test_tabs {
  play(() => {
    deal = two_rivals()
    _ = add_bidder(deal.lead, "Osprey")
    sheet = add_sheet(deal.lead, deal.plane, "Cabin", body: "Corvus², T.E.R.N. and Osprey asked")
    tab = deal.lead.open_tab(address_of(sheet))
    expect tab.has_text(css(".alert"), "This draft names Corvus and Osprey.")
    expect tab.count(css("aside button")) == 0
    reason = "This sheet names Corvus, which is a bidder. Take the name out, and then release it."
    expect deal.release(sheet, deal.everyone) fails e and e.message == reason
  })
}

test "a word that only resembles a name is released with no warning" with scenarios {
  play(() => {
    deal = sale_with([("टाटा", "टाटा समूह"), ("GE", "GE Capital"), ("Ørn", "Ørn Aero")])
    for body in ["टाटा ने पूछा", "As Orn asked"] { expect_refused(deal, body) }
    for body in ["सीट टूटी है", "छोटा टायर", "GE90 engines", "An external pattern"] {
      deal.release(add_sheet(deal.lead, deal.plane, "Cabin", body: body), [deal.tern])
    }

    expect room_of(deal, deal.tern)[0].sheets.size == 4
    expect deal.lead.send(Server.disclosures.of_plane(deal.plane)).is_empty()
  })
}
