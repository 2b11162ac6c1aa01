// One bidder, as the deal team sees it.
import ../../src/bidders
import ../../src/people
import ../../src/room
import ./bidder_forms { RenameBidderDialog }
import ./layout { BackLink, Shell }
import ./people_list { InviteForm, PeopleList }
import ./room_planes { RoomPlanes }

view BidderScreen(id: Text) at "/bidders/{id}" in Shell {
  live bidder = await Server.bidders.one(id)
  live everyone = await Server.people.list()
  live their_room = await Server.room.preview(id)
  var is_renaming = false

  <title>{@bidder.firm.name}</title>
  <BackLink href="/bidders" label="All bidders"/>
  <header>
    <hgroup><h1>{@bidder.firm.name}</h1><p>"Known as {@bidder.firm.short_name}"</p></hgroup>
    <button class="ghost" on.click={@is_renaming = true}>"Rename"</button>
  </header>
  <div class="with-aside">
    <div class="stack">
      <h2>"What they see in their room"</h2>
      <RoomPlanes
        planes={@their_room.planes}
        empty="Nothing yet. Add this bidder to a plane from that plane's screen."
        is_preview={true}
      />
    </div>
    <aside class="stack">
      <h2>"People"</h2>
      <PeopleList
        people={@everyone.filter(person => person.bidder_id == id)}
        empty="Nobody can read this bidder's sheets until you invite them."
      />
      <InviteForm on.invite={await Server.people.invite_to_room(id, value.name, value.email)}/>
    </aside>
  </div>
  if @is_renaming {
    <RenameBidderDialog bidder={@bidder} on.close={@is_renaming = false}/>
  }
}
