// The sale that most scenes start from.
import calls { Edit, ExportCall, Seen }
import server/scenarios { TestClient, wait }
import ../../share/firm { Firm }
import ../bidders
import ../closing { FinalField, Withdrawal }
import ../cut_offs { CutOff }
import ../disclosures
import ../entries
import ../footing { Gap }
import ../mentions { Mention }
import ../outlook { Outlook }
import ../planes
import ../questions { Pending }
import ../record
import ../releases
import ../room { RoomPlane }
import ../sheets { SheetText }
import ./accounts { let_in, signed_in }
import ./steps { add_bidder, add_plane, add_sheet }

// Three firms are bidding on EI-GXA, whose minimum is five days. Both of its sheets are drafts.
pub data Sale {
  lead: TestClient,
  plane: Text,
  tern: Text,
  corvus: Text,
  halcyon: Text,
  engines: SheetText,
  lease: SheetText,
}

pub fn Sale.new() -> Sale {
  lead = signed_in("admin")
  plane = add_plane(lead, "EI-GXA")
  (tern, corvus, halcyon) =
    (add_bidder(lead, "Tern"), add_bidder(lead, "Corvus"), add_bidder(lead, "Halcyon"))
  lead.send(Server.entries.add(plane, [tern, corvus, halcyon]))
  (engines, lease) = (add_sheet(lead, plane, "Engines"), add_sheet(lead, plane, "Lease"))
  Sale { lead, plane, tern, corvus, halcyon, engines, lease }
}

// Only Tern and Corvus are bidding. Tia acts for Tern and Cy for Corvus, and both can sign in.
pub fn two_rivals(has_tia_accepted: Bool = true) -> Sale {
  lead = signed_in("admin")
  plane = add_plane(lead, "EI-GXA")
  tern = lead.send(Server.bidders.add(Firm { name: "Tern Air Cargo", short_name: "Tern" }))
  corvus = lead.send(Server.bidders.add(Firm { name: "Corvus Leasing", short_name: "Corvus" }))
  lead.send(Server.entries.add(plane, [tern, corvus]))
  let_in(lead, corvus, "cy")
  if has_tia_accepted { let_in(lead, tern, "tia") }
  (engines, lease) = (add_sheet(lead, plane, "Engines"), add_sheet(lead, plane, "Lease"))
  Sale { lead, plane, tern, corvus, halcyon: add_bidder(lead, "Halcyon"), engines, lease }
}

// Tern and Corvus have just been given the sheet about the engines. It returns Tia and Cy too.
pub fn told_rivals() -> (Sale, TestClient, TestClient) {
  deal = two_rivals()
  deal.release(deal.engines, [deal.tern, deal.corvus])
  (deal, signed_in("tia"), signed_in("cy"))
}

// Everyone has had the sheet about the engines for five days.
pub fn ready_sale() -> Sale {
  deal = Sale()
  deal.let_everyone_in()
  deal.release(deal.engines, deal.everyone())
  wait(120h)
  deal
}

pub fn Sale.everyone(self) -> List<Text> { [@tern, @corvus, @halcyon] }

// Someone at each firm accepts an invitation, so that the plane doesn't wait for them.
pub fn Sale.let_everyone_in(self) {
  for i, bidder_id in @everyone() { let_in(@lead, bidder_id, "first{i}") }
}

pub fn Sale.release(self, sheet: SheetText, bidder_ids: List<Text>) {
  @lead.send(Server.releases.release(Seen.of(sheet), bidder_ids))
}

pub fn Sale.outlook(self) -> Outlook { @lead.send(Server.planes.one(@plane)).outlook }

pub fn closing_of(deal: Sale) -> ExportCall<()> {
  Server.closing.close(Seen.of(FinalField {
    plane_id: deal.plane,
    bidders: deal.outlook().bidders,
    withdrawals: deal.lead.send(Server.entries.of_plane(deal.plane))
      .filter(it => it.is_withdrawn)
      .map(it => Withdrawal { bidder_id: it.bidder_id, at: it.since }),
    draft_ids: deal.lead.send(Server.sheets.of_plane(deal.plane))
      .filter(it => it.holders.is_empty())
      .map(it => it.id),
  }))
}

pub fn cutting_off(deal: Sale, at: Moment) -> ExportCall<()> {
  Server.cut_offs.set(Seen.of(CutOff { plane_id: deal.plane, at: deal.outlook().cut_off }), at)
}

pub fn decline_first(deal: Sale, bidder_id: Str) {
  deal.lead.send(Server.questions.decline(Seen.of(pending_of(deal, bidder_id)), :not_known))
}

pub fn pending_of(deal: Sale, bidder_id: Str, number: Int = 1) -> Pending {
  asked = deal.lead.send(Server.questions.of_plane(deal.plane))
  sheet_id = asked.first_where(it => it.bidder_id == bidder_id and it.number == number)?.sheet_id
  Pending { plane_id: deal.plane, bidder_id, number, sheet_id }
}

pub fn room_of(deal: Sale, bidder_id: Str) -> List<RoomPlane> {
  deal.lead.send(Server.room.preview(bidder_id)).planes
}

pub fn new_model(deal: Sale, plane_id: Str, model: Str) -> Edit<planes.Terms> {
  was = deal.lead.send(Server.planes.one(plane_id)).terms
  var edited = copy was
  edited.aircraft.model = model
  Edit.of(was, edited)
}

pub fn mentions_ahead(deal: Sale, sheet: SheetText, bidder_ids: [Text]) -> List<Mention> {
  wanted = bidder_ids.map(bidder_id => Gap { sheet_id: sheet.id, bidder_id })
  deal.lead.send(Server.disclosures.ahead_of(sheet.plane_id, :releases(wanted))).mentions
}

pub fn confirmations(deal: Sale) -> List<Text> {
  lines = deal.lead.send(Server.record.lines()).filter(line => line.what is :confirmed)
  lines.map(line => "{line.plane}|{line.bidder}|{line.detail}|{line.by}")
}
