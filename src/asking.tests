import tasks
import test_tabs { css }
import server/scenarios { wait }
import ./entries
import ./helpers/accounts { person_at }
import ./helpers/sale { closing_of, told_rivals }
import ./helpers/screens { question_rows }
import ./helpers/steps { add_plane, add_sheet, ask_as, questions_of, set_withdrawn_now }
import ./main { play }

test "a firm asks, sees only its own questions, and takes one back" with scenarios, test_tabs {
  play(() => {
    (deal, tia, cy) = told_rivals()
    ask_as(cy, "Is the door original?")
    wait(48h)
    tab = tia.open_tab("/room")
    expect tab.texts(css(".asking")) == ["You can ask until bidding closes."]
    tab.click("Ask a question about EI-GXA")
    tab.type("Your question", " ")
    tab.click("Send the question")
    expect tab.is_visible("Enter a question of up to 1,000 characters.")
    tab.type("Your question", "Is Corvus bidding?")
    tab.click("Send the question")
    ask_as(tia, "Is Osprey bidding?")

    ted = person_at(deal.tern, "ted").open_tab("/room", browser: "ted's")
    ted.click("Take back question 2 about EI-GXA")
    ted.click("Take it back")
    expect question_rows(ted) == [
      "Is Corvus bidding?", "Question 1 · Mar 3, 9:00 AM", "Waiting",
      "Is Osprey bidding?", "Question 2 · Mar 3, 9:00 AM", "Taken back",
    ]
    expect questions_of(cy).map(it => (it.number, it.text)) == [(1, "Is the door original?")]
    expect tia.send(Server.room.take_back("EI-GXA", 2)) fails e and e.kind is :invalid
    expect cy.send(Server.room.take_back("EI-GXA", 2)) fails e and e.kind is :not_found

    office = deal.lead.open_tab("/bidders/{deal.tern}", browser: "office")
    expect question_rows(office) == question_rows(ted)
      and office.count(css(".room-plane button")) == 0
  })
}

test "a question isn't blank, and has up to 1,000 characters" with scenarios {
  play(() => {
    (_, tia, _) = told_rivals()
    for (text, is_accepted) in [
      ("", false),
      (" \\n", false),
      ("é".repeat(1_001), false),
      ("é".repeat(1_000), true),
    ] {
      body = "\{\"registration\": \"EI-GXA\", \"text\": \"{text}\"}"
      expect (tia.post("/_calls/room/ask", body).status() < 300) == is_accepted
    }

    expect questions_of(tia).map(it => it.text) == ["é".repeat(1_000)]
  })
}

test "a firm gets 100 questions about each plane, even if it takes them back or asks at once"
    with scenarios {
  set_time_limit(2m)
  play(() => {
    (deal, tia, cy) = told_rivals()
    for number in 1..=99 {
      ask_as(tia, "Why?")
      tia.send(Server.room.take_back("EI-GXA", number))
    }

    people = [copy tia, person_at(deal.tern, "ted")]
    replies = tasks.map_index(2, i => people[i].post_call(Server.room.ask("EI-GXA", "Why not?")))
    expect replies.count(it => it.status() < 300) == 1 and replies.any(it => it.status() == 400)
    tia.send(Server.room.take_back("EI-GXA", 100))
    expect ask_as(tia, "Why?") fails e
      and e.message == "Your firm has asked all 100 of its questions about this plane."
    expect tia.send(Server.room.mine()).planes[0].asking is :used_up
    ask_as(cy, "Why?")

    other = add_plane(deal.lead, "EI-GXB")
    deal.lead.send(Server.entries.add(other, [deal.tern]))
    deal.release(add_sheet(deal.lead, other, "Cabin"), [deal.tern])
    tia.send(Server.room.ask("EI-GXB", "Why?"))
    expect tia.send(Server.room.mine()).planes[1].questions.map(it => it.number) == [1]
  })
}

test "a plane that isn't in the room is refused just as one that doesn't exist" with scenarios {
  play(() => {
    (deal, tia, _) = told_rivals()
    (theirs, left) = (add_plane(deal.lead, "EI-GXB"), add_plane(deal.lead, "EI-GXC"))
    deal.lead.send(Server.entries.add(theirs, [deal.corvus]))
    deal.lead.send(Server.entries.add(left, [deal.tern]))
    expect tia.send(Server.room.ask("EI-GXC", "Why?")) fails e
      and e.message == "You can ask once your firm has a sheet about this plane."
    set_withdrawn_now(deal.lead, left, deal.tern, true)

    nowhere = tia.post_call(Server.room.ask("EI-ZZZ", "Why?"))
    for registration in ["EI-GXB", "EI-GXC"] {
      reply = tia.post_call(Server.room.ask(registration, "Why?"))
      expect reply.status() == 404 and reply.body == nowhere.body
    }
  })
}

test "nobody asks after a close, and a firm that has withdrawn isn't told of it"
    with scenarios, test_tabs {
  play(() => {
    (deal, tia, cy) = told_rivals()
    ask_as(cy, "Why?")
    set_withdrawn_now(deal.lead, deal.plane, deal.corvus, true)
    for is_closed in [false, true] {
      wait(120h)
      if is_closed { deal.lead.send(closing_of(deal)) }
      withdrawn = "Your firm has withdrawn from EI-GXA."
      expect ask_as(cy, "Why not?") fails e and e.message == withdrawn
      expect cy.send(Server.room.take_back("EI-GXA", 1)) fails e and e.message == withdrawn
    }

    expect ask_as(tia, "Why?") fails e and e.message == "Bidding on EI-GXA has closed."
    tab = cy.open_tab("/room")
    expect question_rows(tab) == ["Why?", "Question 1 · Mar 1, 9:00 AM", "Waiting"]
    expect tab.texts(css(".asking")) == ["You've withdrawn, so any that are waiting are frozen."]
    expect tab.count(css("main button")) == 0
  })
}
