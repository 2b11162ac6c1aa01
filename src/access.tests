import server/access_test { Customer }
import server/scenarios { anonymous }
import server/two_worlds
import ./account { signed_in }
import ./bidders { add_bidder }
import ./main { play }
import ./people { id_of, person_at, teammate }

// This fails if one bidder can see or change what's another's, or use what's only for the team. It
// finds each export by itself.
test "each route keeps bidders apart" with scenarios {
  set_time_limit(5m)
  access_test.run(play, set_up_bidder, [:shared("/_calls/reset/*")])
}

// This plays a scene twice, changing only a secret, and fails if any route then sends an outsider
// something different.
test "only the team can tell who acts for a rival" with scenarios {
  set_time_limit(5m)
  two_worlds.run(play, worlds => {
    lead = signed_in("admin")
    (tia, corvus) = (person_at(add_bidder(lead, "Tern"), "tia"), add_bidder(lead, "Corvus"))
    _ = worlds.secretly_either(
      owner: lead,
      outsiders: [tia, anonymous()],
      () => lead.post_call(Server.people.invite_to_room(corvus, "Ann", "ann@example.com")),
      () => lead.post_call(Server.people.invite_to_room(corvus, "Amy", "amy@example.com")),
    )
  })
}

const only_for_the_team: List<Text> = [
  "/_calls/bidders/*", "/_calls/closing/*", "/_calls/entries/*", "/_calls/people/*",
  "/_calls/planes/*", "/_calls/releases/*", "/_calls/room/preview", "/_calls/sheets/*",
]

// What the rest of the team may use comes after `except`, so a route that's added later is refused.
const only_for_leads = """
  /_calls/closing/* /_calls/people/* except /_calls/people/list /_calls/people/invite_to_room
  /_calls/people/withdraw /_calls/people/set_disabled
  """

// This is called for each of two bidders, on one server.
fn set_up_bidder(name: Str) -> Customer {
  lead = signed_in("admin")
  bidder_id = add_bidder(lead, name)
  (person, signed_out) = (person_at(bidder_id, name), person_at(bidder_id, "old-{name}"))
  expect signed_out.post("/_calls/sign_out", "").status() == 204
  (clerk, leaver) = (teammate("clerk-{name}"), teammate("left-{name}"))
  Customer {
    people: [person],
    staff: [copy lead, copy clerk],
    staff_only: only_for_the_team,
    refused: [(signed_out, "/_calls/account/me"), (clerk, only_for_leads)],
    leavers: [
      (leaver, lead.new_call(Server.people.set_disabled(id_of(lead, "left-{name}"), true))),
    ],
  }
}
