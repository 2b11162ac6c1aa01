// The bidders for one plane, with the controls that add and withdraw them.
import calls
import text_search
import widgets/combobox { MultiSelect, Option }
import widgets/dialog
import ../../src/bidders
import ../../src/entries { Entrant }
import ./dates
import ./mention_check { confirm_mentions }

pub view Entrants(plane_id: Str, entrants: [Entrant], is_open: Bool) {
  <section class="reading-width">
    <h2>"Bidders"</h2>
    <ul class="list entrants">
      for entrant in entrants { <EntrantRow entrant={entrant} is_open={is_open}/> }
    </ul>
    if is_open {
      <AddEntrantsForm plane_id={plane_id} entrants={entrants}/>
    }
  </section>
}

view EntrantRow(entrant: Entrant, is_open: Bool) {
  live decision = calls.deciding_on(entrant)
  live name = entrant.firm.short_name

  fn withdraw() {
    detail = "It keeps the sheets that it has, gets no more, and no longer holds up the close."
    if await dialog.confirm(
      "Has {@name} withdrawn?",
      detail: detail,
      accept: "Record the withdrawal",
    ) {
      await Server.entries.set_withdrawn(@decision.seen, true)
    }
  }

  fn reinstate() {
    confirmed =
      await confirm_mentions(entrant.plane_id, :reinstatement(entrant.bidder_id)) else return
    await Server.entries.set_withdrawn(@decision.seen, false, confirmed)
  }

  <li>
    <div>
      <a href="/bidders/{entrant.bidder_id}">{entrant.firm.name}</a>
      <small>
        if entrant.is_withdrawn { "Withdrew on " } else { "Bidding since " }
        {dates.day(entrant.since)}
      </small>
    </div>
    if is_open and entrant.is_withdrawn {
      <button class="ghost small" aria-label="Reinstate {@name}" on.click={await reinstate()}>
        "Reinstate"
      </button>
    } else if is_open {
      <button class="ghost small" aria-label="Withdraw {@name}" on.click={await withdraw()}>
        "Withdraw"
      </button>
    }
  </li>
}

view AddEntrantsForm(plane_id: Str, entrants: [Entrant]) {
  var chosen: List<Option> = []
  var typed = ""
  live everyone = Server.bidders.list()
  live others =
    (@everyone else []).filter(bidder => not entrants.any(it => it.bidder_id == bidder.id))
  live options = @others
    .filter(bidder => text_search.contains("{bidder.firm.name} {bidder.firm.short_name}", @typed))
    .map(bidder => Option { value: bidder.id, label: bidder.firm.name })

  if @everyone?.is_empty() == true {
    <p class="empty">"The sale has no bidders yet. " <a href="/bidders">"Add the first"</a></p>
  } else if not @others.is_empty() {
    <form
      class="inline-form"
      on.submit={
        bidder_ids = @chosen.map(option => option.value)
        confirmed = await confirm_mentions(plane_id, :entries(bidder_ids)) else return
        await Server.entries.add(plane_id, bidder_ids, confirmed)
        @chosen = []
      }
    >
      <div>
        <MultiSelect
          aria-label="Bidders to add"
          placeholder="Add bidders…"
          chosen={@chosen}
          options={@options}
          on.search={@typed = value}
          on.change={@chosen = value}
        />
      </div>
      <button>"Add"</button>
    </form>
  }
}
