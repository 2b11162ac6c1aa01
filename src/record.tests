import test_tabs { css }
import extra/data_table { Query }
import server/scenarios { anonymous, wait }
import ./entries
import ./helpers/accounts { person_at, signed_in, teammate }
import ./helpers/sale { closing_of, Sale, told_rivals, two_rivals }
import ./helpers/screens { arrival_rows, record_rows }
import ./helpers/steps {
  add_plane, add_sheet, ask_as, edit_plane, rename_bidder, set_withdrawn_now,
}
import ./main { play }
import ./questions
import ./room

test "the record has all that bears on a close, with who did it" with scenarios, test_tabs {
  play(() => {
    (deal, tom) = (Sale(), teammate("tom"))
    deal.let_everyone_in()
    _ = add_plane(deal.lead, "EI-GXB")
    for is_withdrawn in [true, false] {
      set_withdrawn_now(tom, deal.plane, deal.corvus, is_withdrawn)
    }

    edit_plane(tom, deal.plane, it => it.minimum_days = 1)
    deal.release(deal.engines, deal.everyone)
    person_at(deal.tern, "tia").send(Server.room.mark_opened(1))
    wait(24h)
    deal.lead.send(closing_of(deal))

    tab = tom.open_tab("/planes/{deal.plane}")
    tab.click("Its record")
    expect tab.texts(css("tbody tr > :nth-child(1)"))[0] == "Mar 2, 2027, 9:00 AM"
    rows = tab.texts(css("tbody tr > :nth-child(n + 3)")).chunks(4).map(cells => cells.join("|"))
    expect rows == [
      "Bidding closed|||Deal lead",
      "Sheet opened|Tern Aviation|Engines|",
      "Sheet released|Halcyon Aviation|Engines|Deal lead",
      "Sheet released|Corvus Aviation|Engines|Deal lead",
      "Sheet released|Tern Aviation|Engines|Deal lead",
      "Minimum set||1 day|tom",
      "Bidder reinstated|Corvus Aviation||tom",
      "Bidder withdrew|Corvus Aviation||tom",
      "Bidder arrived|Halcyon Aviation||first2",
      "Bidder arrived|Corvus Aviation||first1",
      "Bidder arrived|Tern Aviation||first0",
      "Bidder added|Halcyon Aviation||Deal lead",
      "Bidder added|Corvus Aviation||Deal lead",
      "Bidder added|Tern Aviation||Deal lead",
      "Minimum set||5 days|Deal lead",
    ]
  })
}

test "only the team can download the record, and a title in it can't run as a formula"
    with scenarios {
  play(() => {
    deal = Sale()
    deal.release(add_sheet(deal.lead, deal.plane, "=1+1"), [deal.corvus])
    file = signed_in("admin").get("/record.csv")
    expect file.contains(`"EI-GXA","Sheet released","Corvus Aviation","'=1+1","Deal lead"`)
    expect person_at(deal.tern, "tia").get("/record.csv").status() == 403
    expect anonymous().get("/record.csv").status() == 401
  })
}

test "a rename gets a line, and the others keep the name of their day" with scenarios, test_tabs {
  play(() => {
    (deal, tom) = (two_rivals(), teammate("tom"))
    deal.release(deal.engines, [deal.tern, deal.corvus])
    wait(24h)
    rename_bidder(tom, deal.corvus, "Raven Leasing", "Raven")
    wait(24h)
    deal.release(deal.lease, [deal.corvus])

    tab = tom.open_tab("/record")
    rows = record_rows(tab)
    renamed = "From Corvus Leasing (Corvus) to Raven Leasing (Raven)"
    expect rows[..3] == [
      "Mar 3, 2027, 9:00 AM|EI-GXA|Sheet released|Raven Leasing|Lease|Deal lead",
      "Mar 2, 2027, 9:00 AM||Bidder renamed|Raven Leasing|{renamed}|tom",
      "Mar 1, 2027, 9:00 AM|EI-GXA|Sheet released|Corvus Leasing|Engines|Deal lead",
    ]

    file = tom.get("/record.csv")
    expect file.contains("Sheet released,Corvus Leasing,Engines") and file.contains(renamed)
  })
}

test "an arrival has one line, which shows in the record of just its firm's planes"
    with scenarios, test_tabs {
  play(() => {
    deal = two_rivals()
    other = add_plane(deal.lead, "EI-GXB")
    wait(24h)
    for name in ["hal", "hana"] { _ = person_at(deal.halcyon, name) }
    rename_bidder(deal.lead, deal.halcyon, "Kingfisher Capital", "Kingfisher")
    deal.lead.send(Server.entries.add(other, [deal.halcyon, deal.tern]))
    set_withdrawn_now(deal.lead, other, deal.tern, true)

    tab = deal.lead.open_tab("/record")
    expect arrival_rows(tab) == [
      "Mar 2, 2027, 9:00 AM||Bidder arrived|Halcyon Aviation||hal",
      "Mar 1, 2027, 9:00 AM||Bidder arrived|Tern Air Cargo||tia",
      "Mar 1, 2027, 9:00 AM||Bidder arrived|Corvus Leasing||cy",
    ]
    tab.visit("/planes/{other}")
    tab.click("Its record")
    expect arrival_rows(tab) == [
      "Mar 2, 2027, 9:00 AM|EI-GXB|Bidder arrived|Halcyon Aviation||hal",
      "Mar 1, 2027, 9:00 AM|EI-GXB|Bidder arrived|Tern Air Cargo||tia",
    ]
    expect deal.lead.get("/record.csv").contains(",Bidder arrived,Halcyon Aviation,,hal")
  })
}

test "in the record of two planes, an arrival shows once, under the first that its firm is on"
    with scenarios, test_tabs {
  (first, second) = each(("EI-GXA", "EI-GXB"), ("EI-GXB", "EI-GXA"))
  play(() => {
    deal = two_rivals()
    deal.lead.send(Server.entries.add(add_plane(deal.lead, "EI-GXB"), [deal.tern]))
    filter = Query {}.with_filter("plane", first, true).with_filter("plane", second, true).filter
    expect arrival_rows(deal.lead.open_tab("/record?filter={filter}")) == [
      "Mar 1, 2027, 9:00 AM|{first}|Bidder arrived|Tern Air Cargo||tia",
      "Mar 1, 2027, 9:00 AM|EI-GXA|Bidder arrived|Corvus Leasing||cy",
    ]

    file = deal.lead.get("/record.csv").bytes().utf8_lossy().lines()
    expect file.filter(row => row.contains("Bidder arrived")).map(row => row.cut(',').1)
      == [",Bidder arrived,Tern Air Cargo,,tia", ",Bidder arrived,Corvus Leasing,,cy"]
  })
}

test "each question and outcome has a line, under the firm's name of that day"
    with scenarios, test_tabs {
  play(() => {
    ((deal, _, cy), tom) = (told_rivals(), teammate("tom"))
    wait(24h)
    for text in ["Cycles?", "Rent?", "Price?", "=1+1"] { ask_as(cy, text) }
    wait(24h)
    rename_bidder(tom, deal.corvus, "Raven Leasing", "Raven")
    wait(24h)
    for (number, sheet) in [(1, copy deal.engines), (2, copy deal.lease)] {
      tom.send(Server.questions.choose(deal.pending(deal.corvus, number), sheet.id))
    }

    deal.release(deal.lease, [deal.corvus])
    deal.decline(deal.corvus, 3)
    cy.send(Server.room.take_back("EI-GXA", 4))

    tab = tom.open_tab("/planes/{deal.plane}")
    tab.click("Its record")
    (day_1, day_3) = ("Mar 2, 2027, 9:00 AM|EI-GXA", "Mar 4, 2027, 9:00 AM|EI-GXA")
    expect record_rows(tab)[..9] == [
      "{day_3}|Question taken back|Raven Leasing|Question 4|cy",
      "{day_3}|Question declined|Raven Leasing|Question 3: The seller doesn't have this information|Deal lead",
      "{day_3}|Question answered|Raven Leasing|Question 2: the sheet “Lease”|Deal lead",
      "{day_3}|Sheet released|Raven Leasing|Lease|Deal lead",
      "{day_3}|Question answered|Raven Leasing|Question 1: the sheet “Engines”|tom",
      "{day_1}|Question asked|Corvus Leasing|Question 4: =1+1|cy",
      "{day_1}|Question asked|Corvus Leasing|Question 3: Price?|cy",
      "{day_1}|Question asked|Corvus Leasing|Question 2: Rent?|cy",
      "{day_1}|Question asked|Corvus Leasing|Question 1: Cycles?|cy",
    ]

    file = tom.get("/record.csv")
    expect file.contains("Question asked,Corvus Leasing,Question 1: Cycles?,cy")
    expect file.contains("Question answered,Raven Leasing,Question 1: the sheet “Engines”,tom")
  })
}

type Deed = rename | shorten | save_unchanged | release | open_sheet | toggle | enter
type Deeds = List<Deed> where it.size <= 12

test "each line has the name that the firm had then, whatever happens later" (deeds: Deeds)
    with scenarios {
  play(() => {
    (deal, cy) = (two_rivals(), signed_in("cy"))
    var name = "Corvus Leasing", short_name = "Corvus", is_withdrawn = false
    var released = 0, opened = 0
    for i, deed in deeds + Deed.all + [:toggle, :rename] {
      earlier = deal.lead.send(Server.record.lines())
      match deed {
        :rename | :shorten | :save_unchanged => {
          if deed is :rename { name = "Raven {i}" }
          if deed is :shorten { short_name = "R{i}" }
          rename_bidder(deal.lead, deal.corvus, name, short_name)
        }
        :release => {
          if is_withdrawn { continue }
          deal.release(add_sheet(deal.lead, deal.plane, "Cabin"), [deal.corvus])
          released += 1
        }
        :open_sheet => {
          if opened == released { continue }
          opened += 1
          cy.send(Server.room.mark_opened(opened))
        }
        :toggle => {
          is_withdrawn = not is_withdrawn
          set_withdrawn_now(deal.lead, deal.plane, deal.corvus, is_withdrawn)
        }
        :enter => deal.lead.send(Server.entries.add(add_plane(deal.lead, "EI-{i}"), [deal.corvus]))
      }

      latest = deal.lead.send(Server.record.lines())
      added = latest.size - earlier.size
      expect latest[added..].map(it => it.line) == earlier.map(it => it.line)

      // Only an arrival joins the record of a plane that its firm enters.
      expect latest[added..].filter(it => it.line.what is not :arrived)
        == earlier.filter(it => it.line.what is not :arrived)
      new_lines = latest[..added].map(it => it.line)
      names = new_lines.filter(line => line.what is not :minimum_set).map(line => line.bidder)
      expect if deed is :save_unchanged { names.is_empty() } else { names == [name] }
    }
  })
}
