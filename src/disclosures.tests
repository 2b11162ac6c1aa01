// A bidder is only shown a rival's name if a lead has confirmed it.
import calls { Edit, Seen }
import server/scenarios
import ./bidders { add_bidder, rename_bidder }
import ./entries { set_withdrawn_now }
import ./main { play }
import ./people { teammate }
import ./planes { add_plane }
import ./releases
import ./room { RoomPlane }
import ./sale { Sale, two_rivals }
import ./sheets { add_sheet }

fn room_of(deal: Sale, bidder_id: Str) -> List<RoomPlane> {
  deal.lead.send(Server.room.preview(bidder_id)).planes
}

type Leak = earlier_sheet | former_name | details

test "a rival's name doesn't get out in an earlier sheet, as a former name or in a plane's details"
    with scenarios {
  leak = each(Leak.all)
  play(() => {
    deal = two_rivals()
    before = room_of(deal, deal.tern)
    reply = match leak {
      :earlier_sheet => {
        deal.release(add_sheet(deal.lead, deal.plane, "Osprey inspected it"), [deal.corvus])
        _ = add_bidder(deal.lead, "Osprey")
        deal.lead.post_call(Server.releases.even_out(Seen.of(deal.outlook().remedy)))
      }
      :former_name => {
        rename_bidder(deal.lead, deal.corvus, "Raven Leasing", "Raven")
        sheet = add_sheet(deal.lead, deal.plane, "As Corvus asked")
        deal.lead.post_call(Server.releases.release(Seen.of(sheet), [deal.tern]))
      }
      :details => {
        other = add_plane(deal.lead, "EI-GXB", model: "A320 (ex Corvus)")
        deal.lead.post_call(Server.entries.add(other, [deal.tern]))
      }
    }

    expect reply.status() == 400 and room_of(deal, deal.tern) == before
  })
}
