// The sale that most scenes start from.
import calls { Seen }
import server/scenarios { TestClient }
import ../share/firm { Firm }
import ./account { signed_in }
import ./bidders { add_bidder }
import ./entries
import ./outlook { Outlook }
import ./people { let_in }
import ./planes { add_plane }
import ./releases
import ./sheets { add_sheet, SheetText }

// Three firms are bidding on EI-GXA, whose minimum is five days. Both of its sheets are drafts.
pub data Sale {
  lead: TestClient,
  plane: Text,
  tern: Text,
  corvus: Text,
  halcyon: Text,
  engines: SheetText,
  lease: SheetText,
}

pub fn Sale.new() -> Sale {
  lead = signed_in("admin")
  plane = add_plane(lead, "EI-GXA")
  (tern, corvus, halcyon) =
    (add_bidder(lead, "Tern"), add_bidder(lead, "Corvus"), add_bidder(lead, "Halcyon"))
  lead.send(Server.entries.add(plane, [tern, corvus, halcyon]))
  (engines, lease) = (add_sheet(lead, plane, "Engines"), add_sheet(lead, plane, "Lease"))
  Sale { lead, plane, tern, corvus, halcyon, engines, lease }
}

// Only Tern and Corvus are bidding. Tia acts for Tern and Cy for Corvus, and both can sign in.
pub fn two_rivals(has_tia_accepted: Bool = true) -> Sale {
  lead = signed_in("admin")
  plane = add_plane(lead, "EI-GXA")
  tern = lead.send(Server.bidders.add(Firm { name: "Tern Air Cargo", short_name: "Tern" }))
  corvus = lead.send(Server.bidders.add(Firm { name: "Corvus Leasing", short_name: "Corvus" }))
  lead.send(Server.entries.add(plane, [tern, corvus]))
  let_in(lead, corvus, "cy")
  if has_tia_accepted { let_in(lead, tern, "tia") }
  (engines, lease) = (add_sheet(lead, plane, "Engines"), add_sheet(lead, plane, "Lease"))
  Sale { lead, plane, tern, corvus, halcyon: add_bidder(lead, "Halcyon"), engines, lease }
}

// Tern and Corvus have just been given the sheet about the engines. It returns Tia and Cy too.
pub fn told_rivals() -> (Sale, TestClient, TestClient) {
  deal = two_rivals()
  deal.release(deal.engines, [deal.tern, deal.corvus])
  (deal, signed_in("tia"), signed_in("cy"))
}

pub fn Sale.everyone(self) -> List<Text> { [@tern, @corvus, @halcyon] }

// Someone at each firm accepts an invitation, so that the plane doesn't wait for them.
pub fn Sale.let_everyone_in(self) {
  for i, bidder_id in @everyone() { let_in(@lead, bidder_id, "first{i}") }
}

pub fn Sale.release(self, sheet: SheetText, bidder_ids: List<Text>) {
  @lead.send(Server.releases.release(Seen.of(sheet), bidder_ids))
}

pub fn Sale.outlook(self) -> Outlook { @lead.send(Server.planes.one(@plane)).outlook }

pub fn address_of(sheet: SheetText) -> Text { "/planes/{sheet.plane_id}/sheets/{sheet.id}" }
