import tasks
import test_tabs { css }
import server/scenarios { wait }
import ./entries
import ./helpers/accounts { teammate }
import ./helpers/sale { closing_of, evening_out, told_rivals }
import ./helpers/screens { question_rows, table_rows }
import ./helpers/steps { add_plane, add_sheet, ask_as, questions_of, set_withdrawn_now }
import ./main { play }
import ./room
import ./sheets

test "the team sees what's waiting across the sale, oldest first, and all of a plane's own"
    with scenarios, test_tabs {
  play(() => {
    (deal, tia, cy) = told_rivals()
    other = add_plane(deal.lead, "EI-GXB")
    deal.lead.send(Server.entries.add(other, [deal.tern]))
    deal.release(add_sheet(deal.lead, other, "Cabin"), [deal.tern])
    tia.send(Server.room.ask("EI-GXB", "Seats?"))
    wait(24h)
    ask_as(cy, "Door?")
    for text in ["Gear?", "Paint?"] { ask_as(tia, text) }
    tia.send(Server.room.take_back("EI-GXA", 2))
    wait(49h)

    tab = teammate("tom").open_tab("/")
    tab.click("Questions")
    expect table_rows(tab, 5, within: ".questions") == [
      "Seats?|Tern|EI-GXB|3 days ago|Waiting",
      "Door?|Corvus|EI-GXA|2 days ago|Waiting",
      "Gear?|Tern|EI-GXA|2 days ago|Waiting",
    ]
    set_withdrawn_now(deal.lead, deal.plane, deal.corvus, true)
    tab.reload()
    expect table_rows(tab, 5, within: ".questions")[2] == "Door?|Corvus|EI-GXA|2 days ago|Frozen"
    tab.visit("/planes/{deal.plane}")
    expect table_rows(tab, 4, within: ".questions") == [
      "Door?|Corvus|2 days ago|Frozen",
      "Gear?|Tern|2 days ago|Waiting",
      "Paint?|Tern|2 days ago|Taken back",
    ]
  })
}

test "only a lead declines, with a fixed reason, and an outcome is final"
    with scenarios, test_tabs {
  play(() => {
    ((deal, tia, _), tom) = (told_rivals(), teammate("tom"))
    wait(24h)
    for name in ["Corvus", "Osprey"] { ask_as(tia, "Is {name} bidding?") }
    for number in [1, 2] {
      expect tom.send(Server.questions.decline(deal.pending(deal.tern, number), :not_known)) fails e
        and e.message == "Only a deal lead can do that."
    }

    toms = tom.open_tab("/questions/{deal.plane}/{deal.tern}/1", browser: "tom's")
    expect toms.is_visible("Question 1 from Tern Air Cargo") and not toms.is_visible("Decline")
    tab = deal.lead.open_tab("/questions")
    tab.click("Is Corvus bidding?")
    tab.click("The seller won't answer this")
    tab.click("Decline")
    tab.click("Decline it")
    expect tab.is_visible("Declined: The seller won't answer this.")
    tias = tia.open_tab("/room", browser: "tia's")
    expect question_rows(tias)[..4] == [
      "Is Corvus bidding?",
      "Question 1 · Mar 2, 9:00 AM",
      "The seller won't answer this",
      "Declined",
    ]

    expect tia.send(Server.room.take_back("EI-GXA", 1)) fails e and e.kind is :invalid
    tia.send(Server.room.take_back("EI-GXA", 2))
    for number in [1, 2] {
      expect deal.decline(deal.tern, number) fails e
        and e.message == "That question is no longer waiting."
      expect deal.choose(deal.engines.id, deal.tern, number) fails e
        and e.message == "That question is no longer waiting."
    }

    expect deal.decline(deal.tern, 3) fails e and e.kind is :not_found
    for open in [toms, tab, tias] { open.close() }
    wait(96h)
    deal.lead.send(closing_of(deal))
    expect ask_as(tia, "Why?") fails e and e.kind is :invalid
  })
}

test "a withdrawn bidder's question is frozen, and holds nothing up until it's reinstated"
    with scenarios {
  is_reinstated = each(false, true)
  play(() => {
    (deal, _, cy) = told_rivals()
    wait(24h)
    ask_as(cy, "Door?")
    wait(24h)
    set_withdrawn_now(deal.lead, deal.plane, deal.corvus, true)
    frozen = "Corvus Leasing has withdrawn, so its question is frozen."
    expect deal.decline(deal.corvus) fails e and e.message == frozen
    expect deal.choose(deal.engines.id, deal.corvus) fails e and e.message == frozen
    wait(72h)
    expect deal.outlook().stage is :ready
    if is_reinstated {
      set_withdrawn_now(deal.lead, deal.plane, deal.corvus, false)
      expect deal.lead.send(closing_of(deal)) fails e
        and e.message == "Bidding can't close while a question from Corvus is waiting."
      deal.decline(deal.corvus)
    }

    deal.lead.send(closing_of(deal))
    expect (questions_of(cy)[0].status is :waiting) == not is_reinstated
    expect deal.lead.send(Server.questions.waiting()).is_empty()
  })
}

test "if a question is declined and taken back at once, just one of them counts" with scenarios {
  play(() => {
    simulate(only: [], () => {
      (deal, tia, _) = told_rivals()
      ask_as(tia, "Door?")
      replies = tasks.map_index(2, i => if i == 0 {
        deal.lead.post_call(Server.questions.decline(deal.pending(deal.tern), :not_known))
      } else {
        tia.post_call(Server.room.take_back("EI-GXA", 1))
      })

      expect replies.count(it => it.status() < 300) == 1 and replies.any(it => it.status() == 400)
      expect questions_of(tia)[0].status
        == if replies[0].status() < 300 { :declined(:not_known) } else { :taken_back }
    })
  })
}

test "one draft answers two firms, each when it's released to them" with scenarios, test_tabs {
  play(() => {
    ((deal, tia, cy), tom) = (told_rivals(), teammate("tom"))
    wait(48h)
    ask_as(cy, "Is the cargo door original?")
    ask_as(tia, "Has the cargo door been repaired?")
    rooms = [tia.send(Server.room.mine()), cy.send(Server.room.mine())]
    wait(24h)

    tab = tom.open_tab("/questions")
    tab.click("Is the cargo door original?")
    tab.click("Write a new draft")
    tab.type("Title", "Cargo door")
    tab.type("Facts", "It was replaced in 2021.")
    tab.click("Save as a draft")
    tab.click("Questions")
    tab.click("Has the cargo door been repaired?")
    tab.type("Sheet", "Cargo door (draft)")
    tab.click("Choose")
    expect tab.texts(css(".chosen"))
      == ["Chosen: Cargo door. Release it to Tern to answer the question."]
    expect [tia.send(Server.room.mine()), cy.send(Server.room.mine())] == rooms

    tab.click("Cargo door")
    expect tab.texts(css(".will-answer")) == [
      "Releasing this to Corvus answers its question 1.",
      "Releasing this to Tern answers its question 1.",
    ]
    tab.click("Tern Air Cargo")
    tab.click("Release to 1 bidder")
    tab.click("Release it")
    tab.close()
    expect tia.send(Server.room.mine()) == rooms[0] and deal.outlook().stage is :uneven
    cys = cy.open_tab("/room", browser: "cy's")
    expect question_rows(cys)[2..] == ["See Cargo door", "Answered"]
    cys.click(css(".reply a"))
    expect cys.is_visible("It was replaced in 2021.")
    cys.close()

    wait(24h)
    tom.send(evening_out(deal))
    expect questions_of(tia)[0].status == :answered(2)
    wait(120h - 1s)
    expect deal.lead.send(closing_of(deal)) fails e
      and e.message == "Bidding can't close until 5 days after the latest release."
    wait(1s)
    deal.lead.send(closing_of(deal))
  })
}

test "a sheet that the firm has answers at once, and a deleted draft answers nothing"
    with scenarios, test_tabs {
  play(() => {
    (deal, tia, _) = told_rivals()
    elsewhere = add_sheet(deal.lead, add_plane(deal.lead, "EI-GXB"), "Cabin")
    wait(96h)
    ask_as(tia, "How many cycles?")
    wait(24h)
    expect deal.choose(elsewhere.id, deal.tern) fails e
      and e.message.starts_with("That isn't a sheet about this plane.")
    deal.choose(deal.lease.id, deal.tern)
    deal.lead.send(Server.sheets.delete(Seen.of(deal.lease)))
    waiting = deal.lead.send(Server.questions.waiting())
    expect waiting.size == 1 and waiting[0].sheet_id is none

    wait(24h)
    sheets = tia.send(Server.room.mine()).planes[0].sheets
    tab = teammate("tom").open_tab("/questions/{deal.plane}/{deal.tern}/1")
    tab.type("Sheet", "Engines (Tern has it)")
    tab.click("Choose")
    tab.click("Answer it")
    expect tab.texts(css(".chosen")) == ["Answered with Engines."] and not tab.is_visible("Choose")
    expect questions_of(tia)[0].status == :answered(1) and deal.outlook().stage is :ready
    expect tia.send(Server.room.mine()).planes[0].sheets == sheets
    expect deal.choose(add_sheet(deal.lead, deal.plane, "Cycles").id, deal.tern) fails e
      and e.message == "That question is no longer waiting."
    deal.lead.send(closing_of(deal))
  })
}

test "only the latest choice answers, and only a question that's still waiting" with scenarios {
  play(() => {
    (deal, tia, _) = told_rivals()
    cabin = add_sheet(deal.lead, deal.plane, "Cabin")
    for number in 1..=3 {
      ask_as(tia, "Rent?")
      deal.choose(deal.lease.id, deal.tern, number)
    }

    deal.choose(cabin.id, deal.tern, 2)
    tia.send(Server.room.take_back("EI-GXA", 3))
    deal.release(deal.lease, [deal.tern])
    expect questions_of(tia).map(it => it.status) == [:answered(2), :waiting, :taken_back]
  })
}

test "nobody replies without knowing of a teammate's choice" with scenarios {
  play(() => {
    (deal, tia, _) = told_rivals()
    ask_as(tia, "Rent?")
    seen = deal.pending(deal.tern)
    deal.choose(deal.lease.id, deal.tern)
    late = each(
      Server.questions.decline(seen, :not_known),
      Server.questions.choose(seen, deal.engines.id),
    )
    expect deal.lead.send(late) fails e and e.code == "changed_elsewhere"
  })
}

test "an answer is searched for names like any other sheet" with scenarios {
  play(() => {
    (deal, tia, _) = told_rivals()
    ask_as(tia, "Rent?")
    wording = Wording { title: "Rent", body: "As Tern asked, it's $210,000." }
    id = deal.lead.send(Server.questions.draft_answer(deal.pending(deal.tern), wording))
    expect deal.release(sheets.SheetText { plane_id: deal.plane, id, wording }, [deal.tern]) fails e
      and e.message.starts_with("This sheet names Tern")
    expect questions_of(tia)[0].status is :waiting
  })
}

test "a draft that's being typed outlasts its question, but isn't saved as its answer"
    with scenarios, test_tabs {
  play(() => {
    (deal, tia, _) = told_rivals()
    ask_as(tia, "Seats?")
    tab = deal.lead.open_tab("/questions/{deal.plane}/{deal.tern}/1")
    tab.click("Write a new draft")
    tab.type("Title", "Cabin")
    tab.type("Facts", "It has 180 seats.")
    tia.send(Server.room.take_back("EI-GXA", 1))
    wait(5s)
    tab.click("Save as a draft")
    expect tab.is_visible("That question is no longer waiting.")
    expect tab.value("Facts") == "It has 180 seats."
    expect deal.lead.send(Server.sheets.of_plane(deal.plane)).size == 2
  })
}
