import test_tabs { css }
import server/scenarios {
  checkpoint, Checkpoint, last_as_reply, send_sigterm, set_peer, start_build, wait,
}
import ./entries
import ./helpers/accounts { id_of, person_at, signed_in, teammate }
import ./helpers/inbox { last_mail, mail_counts }
import ./helpers/sale { cutting_off, Sale, told_rivals, two_rivals }
import ./helpers/screens { verdict }
import ./helpers/steps { add_bidder, add_plane, add_sheet, ask_as, set_withdrawn_now, wait_until }
import ./main { play }
import ./people
import ./room

test "only the people who have something new to read are mailed, once" with scenarios {
  play(() => {
    deal = Sale()
    for name in ["tia", "ted", "gone"] { _ = person_at(deal.tern, name) }
    _ = person_at(deal.corvus, "cy")
    deal.lead.send(Server.people.set_disabled(id_of(deal.lead, "gone"), true))

    at_first = checkpoint()
    deal.release(deal.engines, [deal.tern])
    expect mail_counts(at_first, ["tia", "ted", "gone", "cy"]) == [1, 1, 0, 0]
    body = last_as_reply(at_first.outgoing_calls("MAIL tia@example.com")).body
    expect body.contains("https://app.example/room") and not body.contains("Engines")

    deal.release(deal.lease, [deal.tern])
    wait(1m)
    later = checkpoint()
    deal.release(deal.engines, [deal.tern])
    deal.even_out()
    expect mail_counts(later, ["tia", "cy"]) == [0, 1]
  })
}

test "a bidder that's withdrawn hears of it, and so does the lead who closes"
    with scenarios, test_tabs {
  was_in_error = each(false, true)
  play(() => {
    deal = two_rivals()
    deal.release(deal.engines, [deal.tern])
    wait(96h)
    deal.release(deal.engines, [deal.corvus])
    wait(24h)
    since = checkpoint()
    set_withdrawn_now(deal.lead, deal.plane, deal.corvus, true)
    expect deal.outlook().stage is :ready
    expect mail_counts(since, ["cy", "tia"]) == [1, 0]
    expect last_mail(since, "cy").starts_with("Your firm is recorded as withdrawn from EI-GXA")

    tab = deal.lead.open_tab("/planes/{deal.plane}")
    if was_in_error {
      tab.click("Reinstate Corvus")
      expect mail_counts(since, ["cy", "tia"]) == [2, 0]
      expect last_mail(since, "cy").starts_with("Your firm is reinstated as a bidder for EI-GXA")
      expect verdict(tab)[2] == "Wed, Mar 10, 9:01 AM"
    } else {
      tab.click("Close bidding")
      expect tab.has_text(css("dialog"), "Corvus was withdrawn on Mar 6, 9:00 AM.")
      tab.click("Close it")
      expect deal.outlook().stage is :closed
    }
  })
}

// Each step says whether it's Tern or Corvus, on which of two planes, and whether it's withdrawn.
type Standings = List<(Bool, Bool, Bool)> where it.size <= 8

test "each change of standing is mailed to just those of the firm who can sign in" (
  steps: Standings,
) with scenarios {
  play(() => {
    deal = two_rivals()
    for name in ["ted", "gone"] { _ = person_at(deal.tern, name) }
    deal.lead.send(Server.people.set_disabled(id_of(deal.lead, "gone"), true))
    deal.lead.send(Server.people.invite_to_room(deal.tern, "new", "new@example.com"))
    other = add_plane(deal.lead, "EI-GXB")
    deal.lead.send(Server.entries.add(other, [deal.tern, deal.corvus]))
    wait(1m)

    var withdrawn = Map<(Bool, Bool), Bool>()
    for (is_tern, is_other, is_withdrawn) in steps + [(true, true, true), (true, true, false)] {
      (since, plane_id) = (checkpoint(), if is_other { copy other } else { copy deal.plane })
      set_withdrawn_now(
        deal.lead,
        plane_id,
        if is_tern { deal.tern } else { deal.corvus },
        is_withdrawn,
      )
      counts = mail_counts(since, ["tia", "ted", "cy", "gone", "new"])
      if (withdrawn.get((is_tern, is_other)) else false) == is_withdrawn {
        expect counts == [0, 0, 0, 0, 0]
        continue
      }

      withdrawn[(is_tern, is_other)] = is_withdrawn
      expect counts == if is_tern { [1, 1, 0, 0, 0] } else { [0, 0, 1, 0, 0] }
      body = last_mail(since, if is_tern { "ted" } else { "cy" })
      expect body.contains(if is_other { "EI-GXB" } else { "EI-GXA" })
      expect body.contains("withdrawn") == is_withdrawn
        and body.contains("reinstated") != is_withdrawn
    }
  })
}

test "the team is mailed at each question, and the asking firm once at each reply" with scenarios {
  play(() => {
    (deal, tia, cy) = told_rivals()
    for name in ["tom", "left"] { _ = teammate(name) }
    for name in ["ted", "gone"] { _ = person_at(deal.tern, name) }
    for name in ["left", "gone"] {
      deal.lead.send(Server.people.set_disabled(id_of(deal.lead, name), true))
    }

    deal.lead.send(Server.people.invite_to_team("new", "new@example.com"))
    wait(1m)
    since = checkpoint()
    ask_as(cy, "Door?")
    for _ in 0..4 { ask_as(tia, "Door?") }
    expect mail_counts(since, ["admin", "tom", "left", "new", "tia", "cy"]) == [5, 5, 0, 0, 0, 0]
    expect last_mail(since, "tom").lines() == [
      "A bidder has asked a question. You can see it here:",
      "",
      "https://app.example/questions",
    ]

    replied = [
      "The seller has replied to your firm's question about EI-GXA. You can see it here:",
      "",
      "https://app.example/room",
    ]
    (later, people) = (checkpoint(), ["tia", "ted", "gone", "cy", "tom"])
    tia.send(Server.room.take_back("EI-GXA", 1))
    deal.choose(deal.lease.id, deal.tern, 2)
    expect mail_counts(later, people) == [0, 0, 0, 0, 0]
    deal.release(deal.lease, [deal.tern])
    expect mail_counts(later, people) == [1, 1, 0, 0, 0]
    deal.choose(deal.engines.id, deal.tern, 3)
    expect mail_counts(later, people) == [2, 2, 0, 0, 0]
      and last_mail(later, "ted").lines() == replied
    deal.decline(deal.tern, 4)
    expect mail_counts(later, people) == [3, 3, 0, 0, 0]
      and last_mail(later, "ted").lines() == replied
  })
}

test "a cut-off is mailed to just the remaining bidders that have a sheet about its plane"
    with scenarios {
  play(() => {
    (deal, _, _) = told_rivals()
    (osprey, other) = (add_bidder(deal.lead, "Osprey"), add_plane(deal.lead, "EI-GXB"))
    _ = person_at(osprey, "oz")
    for plane in [copy deal.plane, copy other] {
      deal.lead.send(Server.entries.add(plane, [osprey]))
    }

    deal.release(add_sheet(deal.lead, other, "Cabin"), [osprey])
    wait(1m)
    since = checkpoint()
    deal.lead.send(cutting_off(deal, Clock.now() + 48h))
    expect mail_counts(since, ["tia", "cy", "oz", "admin"]) == [1, 1, 0, 0]
    expect last_mail(since, "cy").lines() == [
      "There's a new cut-off for questions about EI-GXA. You can see it here:",
      "",
      "https://app.example/room",
    ]

    set_withdrawn_now(deal.lead, deal.plane, deal.corvus, true)
    wait(1m)
    later = checkpoint()
    deal.lead.send(cutting_off(deal, Clock.now() + 72h))
    expect mail_counts(later, ["tia", "cy", "oz"]) == [1, 0, 0]
  })
}

test "only the mail about a reinstatement gives a last time to ask, which is for that plane"
    with scenarios {
  play(() => {
    (deal, _, _) = told_rivals()
    other = add_plane(deal.lead, "EI-GXB")
    deal.lead.send(Server.entries.add(other, [deal.corvus]))
    deal.release(add_sheet(deal.lead, other, "Cabin"), [deal.corvus])
    deal.lead.send(cutting_off(deal, Clock.now() + 48h))
    wait_until(Clock.now().round_up(1h) + 72h)

    var mails = List<Text>()
    for plane_id in [copy deal.plane, copy other] {
      for is_withdrawn in [true, false] {
        since = checkpoint()
        set_withdrawn_now(deal.lead, plane_id, deal.corvus, is_withdrawn)
        wait(1m)
        mails.push(last_mail(since, "cy").lines()[0])
      }
    }

    mistake = "If that's a mistake, tell the seller's deal team at once."
    expect mails == [
      "Your firm is recorded as withdrawn from EI-GXA, as of Thu, 04 Mar 2027 10:00:00 GMT. {mistake} Your room is here:",
      "Your firm is reinstated as a bidder for EI-GXA, as of Thu, 04 Mar 2027 10:01:00 GMT. {mistake} You can ask about this plane until Fri, 05 Mar 2027 10:01:00 GMT. Your room is here:",
      "Your firm is recorded as withdrawn from EI-GXB, as of Thu, 04 Mar 2027 10:02:00 GMT. {mistake} Your room is here:",
      "Your firm is reinstated as a bidder for EI-GXB, as of Thu, 04 Mar 2027 10:03:00 GMT. {mistake} Your room is here:",
    ]
  })
}

test "mail of each kind waits out a relay that's down, and a restart" with scenarios {
  play(() => {
    (deal, tia, since) = (two_rivals(), signed_in("tia"), checkpoint())
    set_peer("smtp", :down)
    deal.release(deal.engines, [deal.tern])
    ask_as(tia, "Door?")
    deal.decline(deal.tern)
    deal.lead.send(cutting_off(deal, Clock.now() + 72h))
    set_withdrawn_now(deal.lead, deal.plane, deal.corvus, true)
    expect mail_counts(since, ["tia", "admin", "cy"]) == [0, 0, 0]

    send_sigterm()
    set_peer("smtp", :ok)
    start_build(1, [])
    wait(15m)
    expect subjects_and_links(since, "tia") == [
      "The seller has replied to your firm's question about EI-GXA|https://app.example/room",
      "There's a new cut-off for questions about EI-GXA|https://app.example/room",
      "There's something new in your deal room|https://app.example/room",
    ]
    expect subjects_and_links(since, "admin")
      == ["A bidder has asked a question|https://app.example/questions"]
    expect subjects_and_links(since, "cy")
      == ["Your firm's standing in the sale has changed|https://app.example/room"]
  })
}

// They're sorted, since mail goes out in any order.
fn subjects_and_links(since: Checkpoint, name: Str) -> List<Text> {
  mails = since.outgoing_calls("MAIL {name}@example.com").map(call => last_as_reply([call]))
  mails.map(it => "{it.header("subject")}|{it.body.lines()[2]}").sorted()
}

test "a notice that an earlier build queued is still read, and gives no last time to ask" {
  saved =
    `{"user_id":"cy","registration":"EI-GXA","is_withdrawn":false,"at":"2027-03-04T09:00:00Z"}`
  expect json.decode<StandingNotice>(saved).asks_until is none
}

test "the queues keep the names and the jobs that an earlier build saved" {
  expect [ReleaseNotices.name, StandingNotices.name, QuestionNotices.name].map(it => "{it}")
    == ["release_notices", "standing_notices", "question_notices"]

  (saved, news) = each(
    (`"asked"`, QuestionNews.asked),
    (`{"replied":"EI-GXA"}`, :replied("EI-GXA")),
    (`{"cut_off_set":"EI-GXA"}`, :cut_off_set("EI-GXA")),
  )

  expect json.decode<QuestionNotice>("\{\"user_id\":\"tia\",\"news\":{saved}}").news == news
}
