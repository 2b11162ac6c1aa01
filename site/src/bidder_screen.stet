// One bidder, as the deal team sees it.
import ../../src/bidders
import ../../src/people
import ./bidder_forms { RenameBidderDialog }
import ./layout { BackLink, Shell }
import ./people_list { InviteForm, PeopleList }

view BidderScreen(id: Text) at "/bidders/{id}" in Shell {
  live bidder = await Server.bidders.one(id)
  live everyone = await Server.people.list()
  var is_renaming = false

  <title>{@bidder.firm.name}</title>
  <BackLink href="/bidders" label="All bidders"/>
  <header>
    <hgroup><h1>{@bidder.firm.name}</h1><p>"Known as {@bidder.firm.short_name}"</p></hgroup>
    <button class="ghost" on.click={@is_renaming = true}>"Rename"</button>
  </header>
  <section>
    <h2>"People"</h2>
    <PeopleList
      people={@everyone.filter(person => person.bidder_id == id)}
      empty="Nobody can read this bidder's sheets until you invite them."
    />
    <InviteForm on.invite={await Server.people.invite_to_room(id, value.name, value.email)}/>
  </section>
  if @is_renaming {
    <RenameBidderDialog bidder={@bidder} on.close={@is_renaming = false}/>
  }
}
