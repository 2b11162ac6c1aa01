import tasks
import test_tabs { BrowserTab, css }
import server/scenarios { TestClient, wait }
import ./closing { closing_of }
import ./entries { set_withdrawn_now }
import ./main { play }
import ./people { teammate }
import ./planes { add_plane }
import ./room { ask_as, question_rows, questions_of }
import ./sale { Sale, told_rivals }
import ./sheets { add_sheet }

fn Sale.pending(self, bidder_id: Str, number: Int = 1) -> Seen<Pending> {
  Seen.of(Pending { plane_id: @plane, bidder_id, number })
}

fn Sale.decline(self, bidder_id: Str, number: Int = 1) {
  @lead.send(Server.questions.decline(@pending(bidder_id, number), :not_disclosed))
}

fn table_rows(tab: BrowserTab, columns: Int) -> List<Text> {
  tab.texts(css(".questions tbody tr > *")).chunks(columns).map(cells => cells.join("|"))
}

test "the team sees what's waiting across the sale, oldest first, and all of a plane's own"
    with scenarios, test_tabs {
  play(() => {
    (deal, tia, cy) = told_rivals()
    other = add_plane(deal.lead, "EI-GXB")
    deal.lead.send(Server.entries.add(other, [deal.tern]))
    deal.release(add_sheet(deal.lead, other, "Cabin"), [deal.tern])
    tia.send(Server.room.ask("EI-GXB", "Seats?"))
    wait(24h)
    ask_as(cy, "Door?")
    for text in ["Gear?", "Paint?"] { ask_as(tia, text) }
    tia.send(Server.room.take_back("EI-GXA", 2))
    wait(49h)

    tab = teammate("tom").open_tab("/")
    tab.click("Questions")
    expect table_rows(tab, 5) == [
      "Seats?|Tern|EI-GXB|3 days ago|Waiting",
      "Door?|Corvus|EI-GXA|2 days ago|Waiting",
      "Gear?|Tern|EI-GXA|2 days ago|Waiting",
    ]
    set_withdrawn_now(deal.lead, deal.plane, deal.corvus, true)
    tab.reload()
    expect table_rows(tab, 5)[2] == "Door?|Corvus|EI-GXA|2 days ago|Frozen"
    tab.visit("/planes/{deal.plane}")
    expect table_rows(tab, 4) == [
      "Door?|Corvus|2 days ago|Frozen",
      "Gear?|Tern|2 days ago|Waiting",
      "Paint?|Tern|2 days ago|Taken back",
    ]
  })
}

test "only a lead declines, with a fixed reason, and an outcome is final"
    with scenarios, test_tabs {
  play(() => {
    ((deal, tia, _), tom) = (told_rivals(), teammate("tom"))
    wait(24h)
    for name in ["Corvus", "Osprey"] { ask_as(tia, "Is {name} bidding?") }
    for number in [1, 2] {
      expect tom.send(Server.questions.decline(deal.pending(deal.tern, number), :not_known)) fails e
        and e.message == "Only a deal lead can do that."
    }

    toms = tom.open_tab("/questions/{deal.plane}/{deal.tern}/1", browser: "tom's")
    expect toms.is_visible("Question 1 from Tern Air Cargo") and not toms.is_visible("Decline")
    tab = deal.lead.open_tab("/questions")
    tab.click("Is Corvus bidding?")
    tab.click("The seller won't answer this")
    tab.click("Decline")
    tab.click("Decline it")
    expect tab.is_visible("Declined: The seller won't answer this.")
    tias = tia.open_tab("/room", browser: "tia's")
    expect question_rows(tias)[..4] == [
      "Is Corvus bidding?",
      "Question 1 · Mar 2, 9:00 AM",
      "The seller won't answer this",
      "Declined",
    ]

    expect tia.send(Server.room.take_back("EI-GXA", 1)) fails e and e.kind is :invalid
    tia.send(Server.room.take_back("EI-GXA", 2))
    for number in [1, 2] {
      expect deal.decline(deal.tern, number) fails e
        and e.message == "That question is no longer waiting."
    }

    expect deal.decline(deal.tern, 3) fails e and e.kind is :not_found
    for open in [toms, tab, tias] { open.close() }
    wait(96h)
    deal.lead.send(closing_of(deal))
    expect ask_as(tia, "Why?") fails e and e.kind is :invalid
  })
}

test "a withdrawn bidder's question is frozen, and holds nothing up until it's reinstated"
    with scenarios {
  is_reinstated = each(false, true)
  play(() => {
    (deal, _, cy) = told_rivals()
    wait(24h)
    ask_as(cy, "Door?")
    wait(24h)
    set_withdrawn_now(deal.lead, deal.plane, deal.corvus, true)
    frozen = "Corvus Leasing has withdrawn, so its question is frozen."
    expect deal.decline(deal.corvus) fails e and e.message == frozen
    wait(72h)
    expect deal.outlook().stage is :ready
    if is_reinstated {
      set_withdrawn_now(deal.lead, deal.plane, deal.corvus, false)
      expect deal.lead.send(closing_of(deal)) fails e
        and e.message == "Bidding can't close while a question from Corvus is waiting."
      deal.decline(deal.corvus)
    }

    deal.lead.send(closing_of(deal))
    expect (questions_of(cy)[0].status is :waiting) == not is_reinstated
    expect deal.lead.send(Server.questions.waiting()).is_empty()
  })
}

test "if a question is declined and taken back at once, just one of them counts" with scenarios {
  play(() => {
    simulate(only: [], () => {
      (deal, tia, _) = told_rivals()
      ask_as(tia, "Door?")
      replies = tasks.map_index(2, i => if i == 0 {
        deal.lead.post_call(Server.questions.decline(deal.pending(deal.tern), :not_known))
      } else {
        tia.post_call(Server.room.take_back("EI-GXA", 1))
      })

      expect replies.count(it => it.status() < 300) == 1 and replies.any(it => it.status() == 400)
      expect questions_of(tia)[0].status
        == if replies[0].status() < 300 { :declined(:not_known) } else { :taken_back }
    })
  })
}
