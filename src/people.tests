import tasks
import test_tabs { css }
import server/scenarios { anonymous, checkpoint, wait }
import ./account
import ./helpers/accounts { accept, id_of, person_at, signed_in, teammate }
import ./helpers/inbox { mailed_code }
import ./helpers/steps { add_bidder }
import ./main { play }
import ./people
import ./reset
import ./room

test "a lead invites someone to the team, promotes and demotes them, and disables them"
    with scenarios, test_tabs {
  play(() => {
    (office, since) = (signed_in("admin").open_tab("/team"), checkpoint())
    office.type("Their name", "ann")
    office.type("Their email", "ann@example.com")
    office.click("Invite")
    expect office.texts(css(".people .badge")) == ["Lead", "Invited"]
    ann = accept("ann", since)
    expect not ann.open_tab("/team", browser: "ann's").is_visible("Invite")

    for (choice, is_lead) in [("Make a lead", true), ("Remove as lead", false)] {
      office.click("Change ann@example.com")
      office.click(choice)
      expect ann.send(Server.account.me()).is_lead == is_lead
    }

    office.click("Change ann@example.com")
    office.click("Disable the account")
    expect ann.send(Server.people.list()) fails e and e.kind is :signed_out
  })
}

test "a bidder's screen lists only its own people, and an invitation can be cancelled"
    with scenarios, test_tabs {
  play(() => {
    tom = teammate("tom")
    (tern, corvus) = (add_bidder(tom, "Tern"), add_bidder(tom, "Corvus"))
    _ = person_at(corvus, "cy")
    (tab, since) = (tom.open_tab("/bidders/{tern}"), checkpoint())
    tab.type("Their name", "tia")
    tab.type("Their email", "tia@example.com")
    tab.click("Invite")
    expect tab.texts(css(".people small")) == ["tia@example.com"]

    code = mailed_code("tia", since)
    tab.click("Change tia@example.com")
    tab.click("Cancel the invitation")
    expect tab.is_visible("Nobody can read this bidder's sheets until you invite them.")
    expect anonymous().send(Server.reset.set_password(code, "a-password")) fails _
  })
}

test "nobody changes sides, even before they've accepted" with scenarios {
  play(() => {
    lead = signed_in("admin")
    (tern, corvus) = (add_bidder(lead, "Tern"), add_bidder(lead, "Corvus"))
    lead.send(Server.people.invite_to_room(tern, "tia", "tia@example.com"))
    lead.send(Server.people.invite_to_team("tom", "tom@example.com"))

    expect lead.send(Server.people.invite_to_room(corvus, "tia", "TIA@example.com")) fails e
      and e.message == "They've already been invited to act for another bidder."
    expect lead.send(Server.people.invite_to_team("tia", "tia@example.com")) fails e
      and e.message == "They act for a bidder, so they can't be on the deal team."
    expect lead.send(Server.people.set_lead(id_of(lead, "tia"), each(true, false))) fails e
      and e.message == "They act for a bidder, so they can't be on the deal team."
    expect lead.send(Server.people.invite_to_room(tern, "tom", "tom@example.com")) fails e
      and e.message == "They're on the deal team, so they can't act for a bidder."
  })
}

test "someone who is invited to three sides at once ends up on just one" with scenarios {
  play(() => {
    lead = signed_in("admin")
    firms = [add_bidder(lead, "Tern"), add_bidder(lead, "Corvus")]
    simulate(only: [], () => {
      replies = tasks.map_index(3, i => if firms.get(i) is some(firm) {
        lead.post_call(Server.people.invite_to_room(firm, "amy", "amy@example.com"))
      } else {
        lead.post_call(Server.people.invite_to_team("amy", "amy@example.com"))
      })

      winner = replies.find_where(reply => reply.status() < 300) else panic("all were refused")
      expect replies.count(reply => reply.status() == 400) == 2
      amy = lead.send(Server.people.list()).filter(it => it.name == "amy")
      expect amy.size == 1 and amy[0].bidder_id == firms.get(winner)
      expect (amy[0].role is :team) == (winner == 2)
    })
  })
}

test "only a lead changes the team" with scenarios {
  play(() => {
    (ann, _) = (teammate("ann"), teammate("bo"))
    expect ann.send(Server.people.invite_to_team("cy", "cy@example.com")) fails e
      and e.kind is :forbidden
    for person in ann.send(Server.people.list()) {
      expect not person.may_change
      expect ann.send(Server.people.set_lead(person.id, true)) fails e and e.kind is :forbidden
      expect ann.send(Server.people.set_disabled(person.id, true)) fails e and e.kind is :forbidden
    }
  })
}

test "a lead can disable another, even the first, but not themselves" with scenarios {
  play(() => {
    (ann, first) = (teammate("ann"), signed_in("admin"))
    ann_id = id_of(first, "ann")
    first.send(Server.people.set_lead(ann_id, true))
    ann.send(Server.people.set_disabled(id_of(ann, "admin"), true))
    expect first.send(Server.people.list()) fails e and e.kind is :signed_out
    expect ann.send(Server.people.set_disabled(ann_id, true)) fails e and e.kind is :forbidden
  })
}

test "an invitation that has expired can be sent again" with scenarios, test_tabs {
  play(() => {
    lead = signed_in("admin")
    (tern, at_first) = (add_bidder(lead, "Tern"), checkpoint())
    lead.send(Server.people.invite_to_room(tern, "tia", "tia@example.com"))
    old_code = mailed_code("tia", at_first)
    wait(24h * 8)
    expect anonymous().send(Server.reset.set_password(old_code, "a-password")) fails _

    (tab, since) = (lead.open_tab("/bidders/{tern}"), checkpoint())
    tab.click("Change tia@example.com")
    tab.click("Send a new link")
    expect accept("tia", since).send(Server.room.mine()).firm_name == "Tern Aviation"
  })
}

test "someone who is only invited can't yet read for a bidder, and isn't listed on the team"
    with scenarios, test_tabs {
  play(() => {
    lead = signed_in("admin")
    lead.send(Server.people.invite_to_room(add_bidder(lead, "Tern"), "tia", "tia@example.com"))
    tab = lead.open_tab("/bidders")
    expect tab.is_visible("Nobody")
    tab.click("Team")
    expect tab.texts(css(".people small")) == ["admin@example.com"]
  })
}
