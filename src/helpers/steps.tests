// Single steps that someone takes by calling the server. Those that need a whole sale are in
// sale.tests.
import calls { Edit, ExportCall, Seen }
import server/scenarios { TestClient, wait }
import ../../share/aircraft { Aircraft }
import ../../share/firm { Firm }
import ../../share/wording { Wording }
import ../bidders
import ../entries { Entrant }
import ../planes { Terms }
import ../record { Line }
import ../room { RoomQuestion }
import ../sheets { SheetText }

pub fn wait_until(at: Moment) { wait(at - Clock.now()) }

// ## The team

pub fn add_plane(
  team: TestClient,
  registration: Str,
  minimum_days: Int = 5,
  model: Str = "Airbus A320-214",
) -> Text {
  a320 = Aircraft { registration, model, serial_number: "6021", year_built: 2014 }

  team.send(Server.planes.add(Terms { aircraft: a320, minimum_days }))
}

// The call that saves this edit of the plane as it is now.
pub fn plane_edit(team: TestClient, id: Str, make_edit: fn(edit Terms)) -> ExportCall<Terms> {
  was = team.send(Server.planes.one(id)).terms
  var edited = copy was
  make_edit(edit edited)
  Server.planes.update(id, Edit.of(was, edited))
}

pub fn edit_plane(team: TestClient, id: Str, make_edit: fn(edit Terms)) {
  _ = team.send(plane_edit(team, id, make_edit))
}

pub fn add_bidder(team: TestClient, short_name: Str) -> Text {
  team.send(Server.bidders.add(Firm { name: "{short_name} Aviation", short_name }))
}

pub fn rename_bidder(team: TestClient, id: Str, name: Str, short_name: Str) {
  was = team.send(Server.bidders.one(id)).firm
  _ = team.send(Server.bidders.rename(id, Edit.of(was, Firm { name, short_name })))
}

pub fn entrant_of(team: TestClient, plane_id: Str, bidder_id: Str) -> Entrant {
  entrants = team.send(Server.entries.of_plane(plane_id))
  copy (entrants.first_where(it => it.bidder_id == bidder_id) else panic("not listed"))
}

pub fn set_withdrawn_now(team: TestClient, plane_id: Str, bidder_id: Str, is_withdrawn: Bool) {
  team.send(
    Server.entries.set_withdrawn(Seen.of(entrant_of(team, plane_id, bidder_id)), is_withdrawn)
  )
}

pub fn add_sheet(
  team: TestClient,
  plane_id: Str,
  title: Str,
  body: Str = "As inspected.",
  corrects: Text? = none,
) -> SheetText {
  written = Wording { title, body }
  SheetText {
    plane_id,
    id: team.send(Server.sheets.add(plane_id, corrects, written)),
    wording: written,
  }
}

pub fn retitle(team: TestClient, sheet: SheetText, title: Str) {
  change = Edit.of(sheet.wording, Wording { ..sheet.wording, title })
  _ = team.send(Server.sheets.rewrite(sheet.plane_id, sheet.id, change))
}

// The newest comes first.
pub fn record_lines(team: TestClient) -> List<Line> {
  team.send(Server.record.lines()).map(it => it.line)
}

// ## A bidder's people

pub fn ask_as(person: TestClient, text: Str) { person.send(Server.room.ask("EI-GXA", text)) }

pub fn questions_of(person: TestClient) -> List<RoomQuestion> {
  person.send(Server.room.mine()).planes[0].questions
}

pub const too_late = "The cut-off for questions about this plane has passed."
