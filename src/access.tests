import calls { Edit, Seen }
import server/access_test { Customer }
import server/scenarios { anonymous, checkpoint, last_as_reply, Reply, TestClient, wait }
import server/two_worlds
import ../share/firm { Firm }
import ../share/stage { Stage }
import ./bidders
import ./closing { FinalField }
import ./cut_offs { CutOff }
import ./disclosures
import ./entries
import ./helpers/accounts { id_of, person_at, signed_in, teammate }
import ./helpers/inbox { mailed_code }
import ./helpers/sale { closing_of, cutting_off, ready_sale, Sale, told_rivals }
import ./helpers/steps { add_bidder, add_plane, add_sheet, ask_as, set_withdrawn_now }
import ./main { play }
import ./people
import ./planes { Removal }
import ./questions { Pending }
import ./releases
import ./reset
import ./room
import ./sheets { SheetText }

// This fails if one bidder can see or change what's another's, or use what's only for the team. It
// finds each export by itself.
test "each route keeps bidders apart" with scenarios {
  set_time_limit(5m)
  access_test.run(play, set_up_bidder, [:shared("/_calls/reset/*")])
}

// ## What a bidder can't tell
// Each of these plays a scene twice, changing only a secret, and fails if any route then sends Tia,
// who acts for Tern, or a visitor anything different.

test "a bidder can't tell that it has another rival" with scenarios {
  set_time_limit(20m)
  keep_secret(deal => {
    osprey = add_bidder(deal.lead, "Osprey")
    deal.lead.post_call(Server.entries.add(deal.plane, [osprey]))
  })
}

test "a bidder can't tell what a rival has been told" with scenarios {
  set_time_limit(20m)
  keep_secret(deal => {
    deal.release(add_sheet(deal.lead, deal.plane, "Corrosion"), [deal.corvus])
    deal.lead.post_call(Server.releases.release(Seen.of(deal.engines), [deal.corvus, deal.halcyon]))
  })
}

test "a bidder can't tell that its rivals have withdrawn" with scenarios {
  set_time_limit(20m)
  keep_secret(deal => {
    for rival in [copy deal.corvus, copy deal.halcyon] {
      set_withdrawn_now(deal.lead, deal.plane, rival, true)
    }

    deal.lead.post_call(Server.entries.of_plane(deal.plane))
  })
}

test "a bidder can't tell what a rival is called, or who acts for it" with scenarios {
  set_time_limit(20m)
  keep_secret(deal => {
    was = Firm { name: "Corvus Aviation", short_name: "Corvus" }
    _ = deal.lead.send(Server.bidders.rename(deal.corvus, Edit.of(was, Firm {
      name: "Rook Air",
      short_name: "Rook",
    })))

    deal.lead.post_call(Server.people.invite_to_room(deal.corvus, "Amy", "amy@example.com"))
  })
}

test "a bidder can't tell that a rival has a correction to one of its sheets" with scenarios {
  set_time_limit(20m)
  keep_secret(deal => {
    deal.release(deal.engines, [deal.corvus])
    correction = add_sheet(deal.lead, deal.plane, "Correction", corrects: deal.engines.id)
    deal.lead.post_call(Server.releases.release(Seen.of(correction), [deal.corvus]))
  })
}

test "a bidder can't tell that a rival has opened a sheet" with scenarios {
  set_time_limit(20m)
  two_worlds.run(play, worlds => {
    deal = Sale()
    (tia, cy) = (person_at(deal.tern, "tia"), person_at(deal.corvus, "cy"))
    deal.release(deal.engines, deal.everyone)
    _ = worlds.secretly(
      owner: deal.lead,
      outsiders: [tia, anonymous()],
      () => cy.post_call(Server.room.mark_opened(1)),
    )
    try_the_teams_calls(deal, tia)
  })
}

test "a bidder can't tell that a rival has arrived" with scenarios {
  set_time_limit(20m)
  two_worlds.run(play, worlds => {
    deal = Sale()
    tia = person_at(deal.tern, "tia")
    deal.release(deal.engines, deal.everyone)
    since = checkpoint()
    deal.lead.send(Server.people.invite_to_room(deal.corvus, "cy", "cy@example.com"))
    code = mailed_code("cy", since)
    wait(24h)
    _ = worlds.secretly(owner: deal.lead, outsiders: [tia, anonymous()], () => {
      anonymous().send(Server.reset.set_password(code, "only-cy-knows-this"))
      deal.lead.post_call(Server.planes.one(deal.plane))
    })

    // The test hands Tia every code that it has seen, so this goes on until Cy's has expired.
    for _ in 0..4 {
      expect tia.send(Server.room.mine()).planes.size == 1
      wait(48h)
    }

    try_the_teams_calls(deal, tia)
  })
}

// In one world the plane may close after five days. In the other a rival joins two days late, and
// either lacks the sheet or is still waiting out its days.
test "a bidder can't tell whether its plane may close, on any day" with scenarios {
  set_time_limit(20m)
  otherwise = each(Stage.uneven, :waiting)
  two_worlds.run(play, worlds => {
    deal = Sale()
    deal.let_everyone_in()
    tia = person_at(deal.tern, "tia")
    deal.release(deal.engines, deal.everyone)
    osprey = add_bidder(deal.lead, "Osprey")
    wait(48h)
    _ = worlds.secretly(owner: deal.lead, outsiders: [tia, anonymous()], () => {
      deal.lead.send(Server.entries.add(deal.plane, [osprey]))
      if otherwise is :waiting { deal.release(deal.engines, [osprey]) }
      deal.lead.post_call(Server.planes.one(deal.plane))
    })

    for _ in 0..4 {
      wait(24h)
      expect tia.send(Server.room.mine()).planes.size == 1
    }

    expect deal.outlook().stage is :ready or deal.outlook().stage == otherwise
    try_the_teams_calls(deal, tia)
  })
}

test "once bidding has closed, a bidder can't tell who was left in it" with scenarios {
  set_time_limit(20m)
  two_worlds.run(play, worlds => {
    deal = ready_sale()
    tia = person_at(deal.tern, "tia")
    _ = worlds.secretly(owner: deal.lead, outsiders: [tia, anonymous()], () => {
      set_withdrawn_now(deal.lead, deal.plane, deal.corvus, true)
      deal.lead.post_call(Server.entries.of_plane(deal.plane))
    })

    deal.lead.send(closing_of(deal))
    for asker in [copy tia, anonymous()] { expect ask_as(asker, "Who won?") fails _ }
    try_the_teams_calls(deal, tia)
  })
}

// In both worlds a new sheet goes to both firms on day 3. In one, it answers a question of
// Corvus's.
test "a bidder can't tell that a rival has asked, or that a sheet answers it" with scenarios {
  set_time_limit(20m)
  two_worlds.run(play, worlds => {
    (deal, tia, cy) = told_rivals()
    door = add_sheet(deal.lead, deal.plane, "Cargo door")
    wait(48h)
    since = checkpoint()
    _ = worlds.secretly(owner: deal.lead, outsiders: [tia, anonymous()], () => {
      for text in ["Paint?", "Price?", "Door?"] { ask_as(cy, text) }
      cy.send(Server.room.take_back("EI-GXA", 1))
      (second, third) = (deal.pending(deal.corvus, 2), deal.pending(deal.corvus, 3))
      deal.lead.send(Server.questions.decline(second, :not_disclosed))
      deal.lead.post_call(Server.questions.choose(third, door.id))
    })

    wait(24h)
    deal.release(door, [deal.tern, deal.corvus])
    wait(120h - 1s)
    mails = since.outgoing_calls("MAIL tia@example.com")
    expect mails.size == 1
      and last_as_reply(mails).body.lines() == [
        "The seller has released new information to your firm. You can read it here:",
        "",
        "https://app.example/room",
      ]
    expect deal.outlook().stage is :waiting
    wait(1s)
    expect deal.outlook().stage is :ready

    ask_as(tia, "Gear?")
    expect tia.send(Server.room.take_back("EI-GXA", 3)) fails e and e.kind is :not_found
    try_the_teams_calls(deal, tia)
  })
}

test "a bidder can't tell which draft is chosen for it, or that a rival's question holds things up"
    with scenarios {
  set_time_limit(20m)
  two_worlds.run(play, worlds => {
    (deal, tia, cy) = told_rivals()
    ask_as(tia, "Rent?")
    seen = deal.pending(deal.tern)
    _ = worlds.secretly(owner: deal.lead, outsiders: [tia, anonymous()], () => {
      ask_as(cy, "Rent?")
      deal.lead.post_call(Server.questions.choose(seen, deal.lease.id))
    })

    expect tia.send(Server.room.mine()).planes[0].questions.size == 1
    tia.send(Server.room.take_back("EI-GXA", 1))
    deal.lead.send(cutting_off(deal, Clock.now().round_up(1h) + 240h))
    wait(120h)
    ask_as(tia, "Gear?")
    try_the_teams_calls(deal, tia)
  })
}

// In one world Corvus comes back on day 5, and its day to ask holds up the close.
test "a bidder can't tell that a rival has been reinstated after the cut-off" with scenarios {
  set_time_limit(20m)
  two_worlds.run(play, worlds => {
    (deal, tia, _) = told_rivals()
    deal.lead.send(cutting_off(deal, Clock.now().round_up(1h) + 48h))
    set_withdrawn_now(deal.lead, deal.plane, deal.corvus, true)
    wait(120h)
    _ = worlds.secretly(owner: deal.lead, outsiders: [tia, anonymous()], () => {
      set_withdrawn_now(deal.lead, deal.plane, deal.corvus, false)
      deal.lead.post_call(Server.planes.one(deal.plane))
    })

    for asker in [copy tia, anonymous()] { expect ask_as(asker, "Who's back?") fails _ }
    deal.lead.send(cutting_off(deal, Clock.now().round_up(1h) + 48h))
    ask_as(tia, "Gear?")
    try_the_teams_calls(deal, tia)
  })
}

// Tern gets one sheet before the secret and one after it, whose number mustn't give it away.
fn keep_secret(make_secret: concurrent fn(Sale) -> Reply) {
  two_worlds.run(play, worlds => {
    deal = Sale()
    tia = person_at(deal.tern, "tia")
    deal.release(deal.engines, [deal.tern])
    wait(1h)
    _ = worlds.secretly(owner: deal.lead, outsiders: [tia, anonymous()], () => make_secret(deal))
    deal.release(deal.lease, [deal.tern])
    try_the_teams_calls(deal, tia)
  })
}

// The test can't make up these calls by itself.
fn try_the_teams_calls(deal: Sale, tia: TestClient) {
  terms = deal.lead.send(Server.planes.one(deal.plane)).terms
  for outsider in [copy tia, anonymous()] {
    expect outsider.send(Server.closing.close(Seen.of(FinalField {
      plane_id: deal.plane,
      bidders: [],
      draft_ids: [],
    }))) fails _

    removal = Removal { plane_id: deal.plane, terms, drafts: [] }
    expect outsider.send(Server.planes.remove(Seen.of(removal))) fails _
    expect outsider.send(Server.planes.add(terms)) fails _
    expect outsider.send(Server.disclosures.ahead_of(deal.plane, :entries([deal.corvus]))) fails _
    expect outsider.send(Server.planes.update(deal.plane, Edit.of(terms, terms))) fails _

    question =
      Seen.of(Pending { plane_id: deal.plane, bidder_id: deal.corvus, number: 1, sheet_id: none })
    expect outsider.send(Server.questions.one(deal.plane, deal.corvus, 1)) fails _
    expect outsider.send(Server.sheets.one(deal.plane, deal.lease.id)) fails _
    expect outsider.send(Server.questions.choose(question, deal.engines.id)) fails _
    expect outsider.send(Server.questions.draft_answer(question, deal.engines.wording)) fails _
    expect outsider.send(Server.questions.decline(question, :not_known)) fails _
    cut_off = Seen.of(CutOff { plane_id: deal.plane, at: none })
    expect outsider.send(Server.cut_offs.set(cut_off, Clock.now().round_up(1h) + 48h)) fails _
  }
}

// For a test that calls the server's code with no request.
pub fn team_of(user_id: Str) -> Team { Team { user_id, reader: private_rows.read_as(seller) } }

// ## Setting up the first test

const only_for_the_team: List<Text> = [
  "/_calls/bidders/*", "/_calls/closing/*", "/_calls/disclosures/*", "/_calls/entries/*",
  "/_calls/people/*", "/_calls/planes/*", "/_calls/record/*", "/_calls/releases/*",
  "/_calls/room/preview", "/_calls/sheets/*", "/record.csv", "/_calls/cut_offs/*",
  "/_calls/questions/*",
]

// What the rest of the team may use comes after `except`, so a route that's added later is refused.
const only_for_leads = """
  /_calls/closing/* /_calls/cut_offs/* /_calls/questions/decline
  /_calls/people/* except /_calls/people/list /_calls/people/invite_to_room
  /_calls/people/withdraw /_calls/people/set_disabled
  """

// This is called for each of two bidders, on one server.
fn set_up_bidder(name: Str) -> Customer {
  lead = signed_in("admin")
  bidder_id = add_bidder(lead, "{name} Air")
  open_draft = tell_about_a_plane(lead, bidder_id, name)
  draft = tell_about_a_plane(lead, bidder_id, "{name}-2")
  (person, signed_out) = (person_at(bidder_id, name), person_at(bidder_id, "old-{name}"))
  wait(24h)

  expect signed_out.post("/_calls/sign_out", "").status() == 204
  person.send(Server.room.mark_opened(1))
  (clerk, leaver) = (teammate("clerk-{name}"), teammate("left-{name}"))
  dismissal = lead.new_call(Server.people.set_disabled(id_of(lead, "left-{name}"), true))

  for _ in 0..6 {
    person.send(Server.room.ask(name, "What else can you tell {name}?"))
  }

  person.send(Server.room.take_back(name, 1))
  plane_id = open_draft.plane_id
  asked = [2, 3, 4].map(number => Seen.of(Pending { plane_id, bidder_id, number, sheet_id: none }))
  lead.send(Server.questions.choose(asked[0], open_draft.id))
  _ = lead.send(Server.questions.draft_answer(asked[1], open_draft.wording))
  lead.send(Server.questions.decline(asked[2], :not_known))
  lead.send(Server.cut_offs.set(Seen.of(CutOff { plane_id, at: none }), Clock.now() + 240h))

  // A plane only closes once, so this comes last, and the test has everyone above try it first.
  lead.send(Server.closing.close(Seen.of(FinalField {
    plane_id: draft.plane_id,
    bidders: ["{name} Air"],
    draft_ids: [draft.id],
  })))

  Customer {
    people: [person],
    staff: [copy lead, copy clerk],
    staff_only: only_for_the_team,
    refused: [(signed_out, "/_calls/account/me"), (clerk, only_for_leads)],
    leavers: [(leaver, dismissal)],
  }
}

// Adds a plane whose minimum is a day, gives the bidder a sheet about it, and returns a draft.
fn tell_about_a_plane(lead: TestClient, bidder_id: Str, name: Str) -> SheetText {
  plane_id = add_plane(lead, name, minimum_days: 1)
  lead.send(Server.entries.add(plane_id, [bidder_id]))
  sheet = add_sheet(lead, plane_id, "About {name}", body: "This is a fact about {name}.")
  lead.send(Server.releases.release(Seen.of(sheet), [bidder_id]))
  add_sheet(lead, plane_id, "A draft for {name}", corrects: sheet.id)
}
