// A step may newly show a bidder some text that names another. The mention may be innocent, as in
// "Boeing 737", so the team is shown it first, and the step only goes ahead if a lead confirms it.
import calls
import server/backend { Staff, Tx }
import server/private_rows { Private }
import ../share/aircraft { Aircraft }
import ./access { Team }
import ./footing { Gap }
import ./mentions { Mention, Name, Passage, Showing }
import ./roles { Role }
import ./state { seller, State }

// A step that may put more in a bidder's room.
pub type Proposal =
  | releases(List<Gap>)
  | entries(bidder_ids: List<Text>)
  | reinstatement(bidder_id: Text)
  | new_details(Aircraft)

// What the step would show to bidders that can't read it now.
pub fn Proposal.showings(self, db: State, plane_id: Str) -> List<Showing> {
  aircraft = db.planes.get(plane_id)?.aircraft else return []
  match self {
    :releases(wanted) => wanted
      .filter(gap => not db.releases.has((plane_id, gap.sheet_id, gap.bidder_id)))
      .map(gap => Showing { passage: :sheet(gap.sheet_id), bidder_id: gap.bidder_id })
    :entries(ids) => details_to(aircraft, ids.filter(id => not db.entries.has((plane_id, id))))
    :reinstatement(id) => if db.is_in_room(plane_id, id) { [] } else { details_to(aircraft, [id]) }
    :new_details(wanted) if wanted == aircraft => []
    :new_details(wanted) => details_to(wanted, db.onlookers(plane_id))
  }
}

fn details_to(aircraft: Aircraft, bidder_ids: [Text]) -> List<Showing> {
  bidder_ids.map(bidder_id => Showing { passage: :details(aircraft), bidder_id })
}

// A mutation calls this before it takes its step. `confirmed` is what `ahead_of` gave the lead.
pub fn confirm(
  edit db: State,
  edit tx: Tx,
  team: Team,
  plane_id: Str,
  step: Proposal,
  confirmed: [Mention],
) {
  claim succeeds == is_confirmed(old db, old tx.role, plane_id, step, confirmed)

  if team.mentions(db, plane_id, step.showings(db, plane_id)) != confirmed {
    fail calls.invalid(
      if confirmed.is_empty() {
        "This would show a bidder another bidder's name, so a deal lead has to confirm it."
      } else {
        "The names that this would show have changed, so nothing was done. Try again to see them."
      }
    )
  }

  if not confirmed.is_empty() { access.check_is_lead(tx.role) }
  for mention in confirmed {
    db.add_event(edit tx, plane_id, :confirmed(mention.shown.bidder_id, Private(seller, mention)))
  }
}

// These are just the mentions that the step would show, and if there are any, a lead is asking.
pub spec fn is_confirmed(
  db: State,
  rank: Int,
  plane_id: Str,
  step: Proposal,
  confirmed: [Mention],
) -> Bool {
  confirmed
      == mentions.among(db, private_rows.read_as(seller), plane_id, step.showings(db, plane_id))
    and (confirmed.is_empty() or rank >= Role.lead.rank())
}

// A passage that names bidders, as the team reads it. `shown_to` has short names.
pub data Finding {
  sheet_id: Text?,
  title: Text,
  text: Text,
  names: List<Text>,
  shown_to: List<Text> = [],
}

// What the team is shown before a step. There's nothing to confirm if it has no mentions.
pub data Warning { findings: List<Finding>, mentions: List<Mention>, may_confirm: Bool }

export query ahead_of(staff: Staff, db: State, plane_id: Text, step: Proposal) -> Warning {
  team = access.team(db, staff)
  found = team.mentions(db, plane_id, step.showings(db, plane_id))
  var readers = Map<(Passage, List<Name>), List<Text>>()
  for it in found {
    readers.get_or_insert((it.shown.passage, it.names), []).push(it.shown.bidder_id)
  }

  findings = readers.map(((passage, names), bidder_ids) => Finding {
    ..finding(db, team, plane_id, passage, names),
    shown_to: team.short_names(db, bidder_ids),
  })

  Warning { findings, mentions: found, may_confirm: access.is_lead(staff.role) }
}

// The plane's details and released sheets that name any bidder, whoever has been shown them.
export query of_plane(staff: Staff, db: State, plane_id: Text) -> List<Finding> {
  team = access.team(db, staff)
  var passages: List<Passage> = [:details(team.plane(db, plane_id).aircraft)]
  for (_, id) in db.sheets.all().under(plane_id).keys() {
    if db.is_released(plane_id, id) { passages.push(:sheet(id)) }
  }

  passages.filter_map(passage => {
    names = team.names_in(db, plane_id, passage)
    if names.is_empty() { none } else { finding(db, team, plane_id, passage, names) }
  })
}

fn finding(db: State, team: Team, plane_id: Str, passage: Passage, found: [Name]) -> Finding {
  names = found.map(name => {
    var text = copy name.text
    if name.is_former { text.add(" (now {team.bidder(db, name.bidder_id).name})") }
    if name.is_guess { text.add(" (or words that spell it)") }
    text
  })

  match passage {
    :sheet(id) => {
      wording = team.sheet(db, plane_id, id).wording
      Finding { sheet_id: id, title: wording.title, text: wording.body, names }
    }
    :details(aircraft) => Finding {
      sheet_id: none,
      title: aircraft.registration,
      text: aircraft.summary(),
      names,
    }
  }
}
