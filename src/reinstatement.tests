// A reinstated bidder gets a day to ask. Day 0 is Monday, March 1, and each day's steps come just
// after 9:00.
import calls { Seen }
import tasks
import test_tabs { css }
import time
import server/scenarios { checkpoint, kill, start, TestClient, wait }
import ./cut_offs { CutOff }
import ./entries
import ./helpers/accounts { person_at }
import ./helpers/inbox { last_mail, mail_counts }
import ./helpers/sale { closing_of, cutting_off, Sale, told_rivals }
import ./helpers/screens { verdict }
import ./helpers/steps {
  add_bidder, add_plane, add_sheet, ask_as, record_lines, set_withdrawn_now, too_late, wait_until,
}
import ./main { play }
import ./room { Asking }

// Tern and Corvus have just had a sheet, and the cut-off is on day 2. It returns Tia and Cy too.
fn cut_off_sale() -> (Sale, TestClient, TestClient) {
  (deal, tia, cy) = told_rivals()
  deal.lead.send(cutting_off(deal, Clock.now() + 48h))
  (deal, tia, cy)
}

fn withdraw(deal: Sale, bidder_id: Str) {
  set_withdrawn_now(deal.lead, deal.plane, bidder_id, true)
}

// Returns the time that the record gives for it.
fn reinstate(deal: Sale, bidder_id: Str) -> Moment {
  set_withdrawn_now(deal.lead, deal.plane, bidder_id, false)
  lines = record_lines(deal.lead).filter(it => it.what is :reinstated)
  lines.map(it => it.at).max() else panic("it's on the record")
}

// Returns its time, and the last time to ask in the mail that this person gets about it.
fn reinstate_with_mail(deal: Sale, bidder_id: Str, name: Str) -> (Moment, Text?) {
  since = checkpoint()
  back_at = reinstate(deal, bidder_id)
  wait(1s)
  mail = last_mail(since, name)
  expect mail.starts_with("Your firm is reinstated as a bidder for EI-GXA")
  (
    back_at,
    mail.cut_text("You can ask about this plane until ").1.map(rest => Text(rest.cut('.').0)),
  )
}

fn asking_for(person: TestClient) -> Asking { person.send(Server.room.mine()).planes[0].asking }

fn asking_notes(person: TestClient, address: Str = "/room") -> List<Text> {
  tab = person.open_tab(address, browser: address)
  notes = tab.texts(css(".asking"))
  tab.close()
  notes
}

// It closes the plane then, and checks that it couldn't a second earlier.
fn expect_first_close(deal: Sale, at: Moment) {
  expect deal.outlook().wait?.until == at
  wait_until(at - 1s)
  expect deal.lead.send(closing_of(deal)) fails e and e.kind is :invalid
  wait_until(at)
  deal.lead.send(closing_of(deal))
}

fn released_at(person: TestClient, number: Int) -> Moment {
  person.send(Server.room.sheet(number)).sheet.released_at
}

test "a bidder that's reinstated after the cut-off gets a day to ask" with scenarios, test_tabs {
  play(() => {
    (deal, _, cy) = cut_off_sale()
    wait(24h)
    withdraw(deal, deal.corvus)
    wait(48h)
    (back_at, mailed) = reinstate_with_mail(deal, deal.corvus, "cy")
    expect mailed == time.format_http(back_at + 24h)
    expect asking_notes(cy) == ["You can ask until Fri, Mar 5, 9:00 AM."]
    expect asking_notes(deal.lead, "/bidders/{deal.corvus}")
      == ["You can ask until Fri, Mar 5, 9:00 AM."]

    kill()
    start([])
    wait_until(back_at + 24h - 1m)
    ask_as(cy, "Door?")
    wait_until(back_at + 24h)
    expect ask_as(cy, "Gear?") fails e and e.message == too_late
    expect asking_notes(cy) == ["Your time to ask ended on Fri, Mar 5, 9:00 AM."]
    deal.decline(deal.corvus)
    expect_first_close(deal, released_at(cy, 1) + 120h)
  })
}

test "a reinstatement gives a rival no time and no mail, and doesn't move the cut-off"
    with scenarios {
  play(() => {
    (deal, tia, _) = cut_off_sale()
    cut_off = deal.outlook().cut_off
    wait(24h)
    withdraw(deal, deal.corvus)
    wait(24h)
    terns_room = tia.send(Server.room.mine())
    wait(24h)
    since = checkpoint()
    _ = reinstate(deal, deal.corvus)
    expect mail_counts(since, ["tia", "cy"]) == [0, 1]
    expect tia.send(Server.room.mine()) == terns_room
    expect ask_as(tia, "Door?") fails e and e.message == too_late
    expect deal.outlook().cut_off == cut_off
    expect record_lines(deal.lead).count(it => it.what is :cut_off_set) == 1
  })
}

test "a reinstated bidder keeps a cut-off that's more than a day away" with scenarios {
  play(() => {
    (deal, tia, cy) = cut_off_sale()
    wait(24h)
    day_4 = Clock.now() + 72h
    deal.lead.send(cutting_off(deal, day_4))
    withdraw(deal, deal.corvus)
    wait(24h)
    expect reinstate_with_mail(deal, deal.corvus, "cy").1 == time.format_http(day_4)
    expect asking_for(cy) == :open(day_4) and asking_for(tia) == :open(day_4)
    for hours_left in reverse 1..=24 {
      wait_until(day_4 - 1h * hours_left)
      ask_as(cy, "Door?")
    }
  })
}

test "each reinstatement gives a new day, and a withdrawal ends it" with scenarios, test_tabs {
  play(() => {
    (deal, _, cy) = cut_off_sale()
    wait(49h)
    withdraw(deal, deal.corvus)
    wait(1h)
    _ = reinstate(deal, deal.corvus)
    expect asking_notes(cy) == ["You can ask until Thu, Mar 4, 11:00 AM."]
    wait(1h)
    withdraw(deal, deal.corvus)
    expect ask_as(cy, "Door?") fails e and e.message == "Your firm has withdrawn from EI-GXA."
    expect asking_notes(cy).is_empty()
    wait(21h)
    _ = reinstate(deal, deal.corvus)
    expect asking_notes(cy) == ["You can ask until Fri, Mar 5, 9:00 AM."]
    wait(23h)
    ask_as(cy, "Door?")
  })
}

test "a sheet that a reinstated bidder missed gives it no more time to ask" with scenarios {
  play(() => {
    (deal, _, cy) = cut_off_sale()
    wait(24h)
    withdraw(deal, deal.corvus)
    wait(24h)
    deal.release(add_sheet(deal.lead, deal.plane, "Cargo door"), [deal.tern])
    wait(24h)
    back_at = reinstate(deal, deal.corvus)
    expect asking_for(cy) == :open(back_at + 24h)
    wait(48h)
    deal.even_out()
    expect ask_as(cy, "Door?") fails e and e.message == too_late
    expect_first_close(deal, released_at(cy, 2) + 120h)
  })
}

test "a bidder that's reinstated with no sheet gets its day from its first" with scenarios {
  play(() => {
    (deal, _, _) = cut_off_sale()
    osprey = add_bidder(deal.lead, "Osprey")
    oz = person_at(osprey, "oz")
    wait(24h)
    deal.lead.send(Server.entries.add(deal.plane, [osprey]))
    withdraw(deal, osprey)
    wait(24h)
    expect reinstate_with_mail(deal, osprey, "oz").1 is none
    expect ask_as(oz, "Door?") fails e
      and e.message == "You can ask once your firm has a sheet about this plane."
    wait(48h)
    deal.even_out()
    expect asking_for(oz) == :open(released_at(oz, 1) + 24h)
    expect_first_close(deal, released_at(oz, 1) + 120h)
  })
}

test "a reinstatement gives no more questions, and no time on another plane" with scenarios {
  set_time_limit(2m)
  play(() => {
    (deal, _, cy) = cut_off_sale()
    other = add_plane(deal.lead, "EI-GXB")
    deal.lead.send(Server.entries.add(other, [deal.corvus]))
    deal.release(add_sheet(deal.lead, other, "Cabin"), [deal.corvus])
    deal.lead.send(
      Server.cut_offs.set(Seen.of(CutOff { plane_id: other, at: none }), Clock.now() + 48h)
    )
    wait(24h)
    for _ in 0..99 { ask_as(cy, "Why?") }
    withdraw(deal, deal.corvus)
    wait(48h)
    _ = reinstate(deal, deal.corvus)
    ask_as(cy, "Why not?")
    expect ask_as(cy, "Why not?") fails e
      and e.message == "Your firm has asked all 100 of its questions about this plane."
    expect cy.send(Server.room.ask("EI-GXB", "Why?")) fails e and e.message == too_late

    // Its room now shows no time, so neither does the next mail.
    withdraw(deal, deal.corvus)
    wait(1m)
    expect reinstate_with_mail(deal, deal.corvus, "cy").1 is none and asking_for(cy) is :used_up
  })
}

test "with no cut-off, a reinstated bidder can ask until the close" with scenarios, test_tabs {
  play(() => {
    (deal, _, cy) = told_rivals()
    wait(24h)
    withdraw(deal, deal.corvus)
    wait(24h)
    expect reinstate_with_mail(deal, deal.corvus, "cy").1 is none
    expect asking_notes(cy) == ["You can ask until bidding closes."]
    wait(48h)
    ask_as(cy, "Door?")
  })
}

// ## The close

const still_asking = "Bidding can't close until a reinstated bidder has had its day to ask."

// Corvus is out from day 1, and it's now day 6, so the plane is ready to close.
fn ready_without_corvus(has_cut_off: Bool = true) -> (Sale, TestClient, TestClient) {
  (deal, tia, cy) = if has_cut_off { cut_off_sale() } else { told_rivals() }
  wait(24h)
  withdraw(deal, deal.corvus)
  wait(120h)
  expect deal.outlook().stage is :ready
  (deal, tia, cy)
}

test "the close waits for a reinstated bidder's day, and the team is told why"
    with scenarios, test_tabs {
  play(() => {
    (deal, tia, cy) = ready_without_corvus()
    terns_room = tia.send(Server.room.mine())
    back_at = reinstate(deal, deal.corvus)
    expect asking_for(cy) == :open(back_at + 24h)
    expect deal.lead.send(closing_of(deal)) fails e and e.message == still_asking
    expect tia.send(Server.room.mine()) == terns_room

    tab = deal.lead.open_tab("/planes/{deal.plane}")
    expect verdict(tab)
      == ["The bidders are on an even footing", "Earliest close", "Mon, Mar 8, 9:01 AM"]
    expect tab.texts(css(".hold-up")) == [still_asking] and not tab.is_visible("Close bidding")
    tab.visit("/planes")
    expect tab.texts(css(".close-date"))
      == ["Mon, Mar 8, 9:01 AM after a reinstated bidder's day to ask"]
    expect tab.texts(css(".days-even")) == ["5 of 5"]
    tab.close()

    wait_until(back_at + 24h - 1m)
    ask_as(cy, "Door?")
    deal.decline(deal.corvus)
    expect_first_close(deal, back_at + 24h)
    expect not deal.outlook().awaits_day_to_ask
  })
}

test "the close doesn't wait if there's no cut-off, or the bidder is withdrawn again"
    with scenarios {
  has_cut_off = each(false, true)
  play(() => {
    (deal, _, _) = ready_without_corvus(has_cut_off: has_cut_off)
    _ = reinstate(deal, deal.corvus)
    if has_cut_off { withdraw(deal, deal.corvus) }
    deal.lead.send(closing_of(deal))
  })
}

test "a reinstatement isn't given as the reason while something else sets the date" with scenarios {
  play(() => {
    (deal, _, _) = cut_off_sale()
    wait(72h)
    withdraw(deal, deal.corvus)
    _ = reinstate(deal, deal.corvus)
    expect not deal.outlook().awaits_day_to_ask
    expect deal.lead.send(closing_of(deal)) fails e
      and e.message == "Bidding can't close until 5 days after the latest release."

    wait(72h)
    deal.lead.send(Server.entries.add(deal.plane, [deal.halcyon]))
    expect not deal.outlook().awaits_day_to_ask
  })
}

test "of a close and a reinstatement at the same time, just one is accepted" with scenarios {
  first = each(0, 1)
  play(() => {
    (deal, _, cy) = ready_without_corvus()
    out = deal.lead.send(Server.entries.of_plane(deal.plane))[1]
    steps = [closing_of(deal), Server.entries.set_withdrawn(Seen.of(out), false)]
    replies = tasks.map_index(2, i => deal.lead.post_call(steps[(first + i) % 2]))
    expect replies.map(it => it.status() < 300).count(it => it) == 1
      and replies.any(it => it.status() == 400)
    expect (asking_for(cy) is :open(_)) == (deal.outlook().stage is :waiting)
  })
}
