// The sale that most scenes start from.
import calls { ExportCall, Seen }
import server/scenarios { TestClient, wait }
import ../../share/firm { Firm }
import ../bidders
import ../closing { FinalField, Withdrawal }
import ../cut_offs { CutOff }
import ../disclosures
import ../entries
import ../footing { Gap }
import ../mentions { Mention }
import ../outlook { Outlook }
import ../planes
import ../questions { Pending }
import ../releases
import ../room { RoomPlane }
import ../sheets { SheetText }
import ./accounts { let_in, signed_in }
import ./steps { add_bidder, add_plane, add_sheet, record_lines }

// It has three firms and one plane, EI-GXA, whose minimum is five days. `everyone` is the firms
// that start out bidding on that, and both of its sheets start as drafts.
pub data Sale {
  lead: TestClient,
  plane: Text,
  tern: Text,
  corvus: Text,
  halcyon: Text,
  everyone: List<Text>,
  engines: SheetText,
  lease: SheetText,
}

// All three firms are bidding, and none has arrived.
pub fn Sale.new() -> Sale {
  lead = signed_in("admin")
  plane = add_plane(lead, "EI-GXA")
  (tern, corvus, halcyon) =
    (add_bidder(lead, "Tern"), add_bidder(lead, "Corvus"), add_bidder(lead, "Halcyon"))
  everyone: List<Text> = [tern, corvus, halcyon]
  lead.send(Server.entries.add(plane, everyone))
  (engines, lease) = (add_sheet(lead, plane, "Engines"), add_sheet(lead, plane, "Lease"))
  Sale { lead, plane, tern, corvus, halcyon, everyone, engines, lease }
}

// Only Tern and Corvus are bidding. Tia acts for Tern and Cy for Corvus, and both can sign in.
pub fn two_rivals(has_tia_accepted: Bool = true) -> Sale {
  lead = signed_in("admin")
  plane = add_plane(lead, "EI-GXA")
  tern = lead.send(Server.bidders.add(Firm { name: "Tern Air Cargo", short_name: "Tern" }))
  corvus = lead.send(Server.bidders.add(Firm { name: "Corvus Leasing", short_name: "Corvus" }))
  everyone: List<Text> = [tern, corvus]
  lead.send(Server.entries.add(plane, everyone))
  let_in(lead, corvus, "cy")
  if has_tia_accepted { let_in(lead, tern, "tia") }
  (engines, lease) = (add_sheet(lead, plane, "Engines"), add_sheet(lead, plane, "Lease"))
  Sale { lead, plane, tern, corvus, halcyon: add_bidder(lead, "Halcyon"), everyone, engines, lease }
}

// Tern and Corvus have just been given the sheet about the engines. It returns Tia and Cy too.
pub fn told_rivals() -> (Sale, TestClient, TestClient) {
  deal = two_rivals()
  deal.release(deal.engines, [deal.tern, deal.corvus])
  (deal, signed_in("tia"), signed_in("cy"))
}

// Everyone has had the sheet about the engines for five days.
pub fn ready_sale() -> Sale {
  deal = Sale()
  deal.let_everyone_in()
  deal.release(deal.engines, deal.everyone)
  wait(120h)
  deal
}

// ## Steps that the lead takes

// Someone at each firm accepts an invitation, so that the plane doesn't wait for them.
pub fn Sale.let_everyone_in(self) {
  for i, bidder_id in @everyone { let_in(@lead, bidder_id, "first{i}") }
}

pub fn Sale.release(self, sheet: SheetText, bidder_ids: List<Text>) {
  @lead.send(Server.releases.release(Seen.of(sheet), bidder_ids))
}

pub fn Sale.even_out(self) { @lead.send(evening_out(self)) }

pub fn Sale.choose(self, sheet_id: Str, bidder_id: Str, number: Int = 1) {
  @lead.send(Server.questions.choose(@pending(bidder_id, number), sheet_id))
}

pub fn Sale.decline(self, bidder_id: Str, number: Int = 1) {
  @lead.send(Server.questions.decline(@pending(bidder_id, number), :not_known))
}

// ## Calls for anyone to send, now or later
// Each is made from what the plane's page would show now.

pub fn evening_out(deal: Sale) -> ExportCall<()> {
  Server.releases.even_out(Seen.of(deal.outlook().remedy))
}

pub fn closing_of(deal: Sale) -> ExportCall<()> {
  Server.closing.close(Seen.of(FinalField {
    plane_id: deal.plane,
    bidders: deal.outlook().bidders,
    withdrawals: deal.lead.send(Server.entries.of_plane(deal.plane))
      .filter(it => it.is_withdrawn)
      .map(it => Withdrawal { bidder_id: it.bidder_id, at: it.since }),
    draft_ids: deal.lead.send(Server.sheets.of_plane(deal.plane))
      .filter(it => it.holders.is_empty())
      .map(it => it.id),
  }))
}

pub fn cutting_off(deal: Sale, at: Moment) -> ExportCall<()> {
  Server.cut_offs.set(Seen.of(CutOff { plane_id: deal.plane, at: deal.outlook().cut_off }), at)
}

// ## What the lead sees

pub fn Sale.outlook(self) -> Outlook { @lead.send(Server.planes.one(@plane)).outlook }

pub fn Sale.pending(self, bidder_id: Str, number: Int = 1) -> Seen<Pending> {
  asked = @lead.send(Server.questions.of_plane(@plane))
  sheet_id = asked.first_where(it => it.bidder_id == bidder_id and it.number == number)?.sheet_id
  Seen.of(Pending { plane_id: @plane, bidder_id, number, sheet_id })
}

pub fn room_of(deal: Sale, bidder_id: Str) -> List<RoomPlane> {
  deal.lead.send(Server.room.preview(bidder_id)).planes
}

pub fn mentions_ahead(deal: Sale, sheet: SheetText, bidder_ids: [Text]) -> List<Mention> {
  wanted = bidder_ids.map(bidder_id => Gap { sheet_id: sheet.id, bidder_id })
  deal.lead.send(Server.disclosures.ahead_of(sheet.plane_id, :releases(wanted))).mentions
}

pub fn confirmations(deal: Sale) -> List<Text> {
  lines = record_lines(deal.lead).filter(line => line.what is :confirmed)
  lines.map(line => "{line.plane_then}|{line.bidder}|{line.detail.in_utc()}|{line.by}")
}
