// One bidder, as the deal team sees it.
import ../../src/bidders
import ./bidder_forms { RenameBidderDialog }
import ./layout { BackLink, Shell }

view BidderScreen(id: Text) at "/bidders/{id}" in Shell {
  live bidder = await Server.bidders.one(id)
  var is_renaming = false

  <title>{@bidder.firm.name}</title>
  <BackLink href="/bidders" label="All bidders"/>
  <header>
    <hgroup><h1>{@bidder.firm.name}</h1><p>"Known as {@bidder.firm.short_name}"</p></hgroup>
    <button class="ghost" on.click={@is_renaming = true}>"Rename"</button>
  </header>
  if @is_renaming {
    <RenameBidderDialog bidder={@bidder} on.close={@is_renaming = false}/>
  }
}
