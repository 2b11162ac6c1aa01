// Who has one sheet, and the form that releases it to the others.
import calls
import icons { Icon }
import locale
import widgets/dialog
import widgets/toasts
import ../../src/entries { Entrant }
import ../../src/footing { Gap }
import ../../src/planes { ListedPlane }
import ../../src/releases
import ../../src/sheets { ListedSheet, SheetText }
import ./dates
import ./mention_check { confirm_mentions }

pub view ReleasePanel(plane: ListedPlane, sheet: ListedSheet, entrants: [Entrant]) {
  live lacking = entrants.filter(entrant => {
    not entrant.is_withdrawn and not sheet.holders.any(it => it.bidder_id == entrant.bidder_id)
  })

  <aside class="stack">
    if not sheet.holders.is_empty() { <Holders sheet={sheet} entrants={entrants}/> }
    if plane.outlook.stage is :closed {
      <p class="muted">"Bidding on this plane has closed, so nothing more can be released."</p>
    } else if not sheet.named_bidders.is_empty() {
      <p class="alert danger">
        "This draft names {locale.list(sheet.named_bidders)}. Bidders mustn't learn who their rivals are, so it can't be released until it's reworded."
      </p>
    } else if not @lacking.is_empty() {
      <ReleaseForm sheet={sheet} lacking={@lacking} days={plane.terms.minimum_days}/>
    } else if sheet.holders.is_empty() {
      <p class="empty">"Add a bidder to this plane, and then you can release the sheet."</p>
    }
  </aside>
}

view Holders(sheet: ListedSheet, entrants: [Entrant]) {
  <h2>"Released to"</h2>
  <ul class="list holders">
    for entrant in entrants {
      holder = sheet.holders.first_where(it => it.bidder_id == entrant.bidder_id) else continue
      <li>
        <div>{entrant.firm.name}<small>{dates.day_and_time(holder.released_at)}</small></div>
        if entrant.is_withdrawn { <span class="badge">"Withdrawn"</span> }
        <small class="muted opened">
          if holder.opened_at is some(at) { "Opened {dates.day(at)}" } else { "Not opened" }
        </small>
      </li>
    }
  </ul>
}

// Everyone starts out ticked, so that it takes a choice to leave a bidder out.
view ReleaseForm(sheet: ListedSheet, lacking: [Entrant], days: Int) {
  live decision =
    calls.deciding_on(SheetText { plane_id: sheet.plane_id, id: sheet.id, wording: sheet.wording })
  var unticked: List<Text> = []
  live chosen = lacking.filter(it => not @unticked.has(it.bidder_id))
  live left_out = lacking.filter(it => @unticked.has(it.bidder_id))

  fn release() {
    // The list may change while the question is open, and only those that it names may get it.
    recipients = copy @chosen
    detail = "A release can't be taken back, and it starts the {days}-day wait afresh."
    if await dialog.confirm(
      "Release it to {names(recipients)}?",
      detail: detail,
      accept: "Release it",
    ) {
      wanted = recipients.map(it => Gap { sheet_id: sheet.id, bidder_id: it.bidder_id })
      confirmed = await confirm_mentions(sheet.plane_id, :releases(wanted)) else return
      await Server.releases.release(@decision.seen, recipients.map(it => it.bidder_id), confirmed)
      @unticked = []
      toasts.show("Released to {names(recipients)}.", kind: :success)
    }
  }

  <form class="card" on.submit={await release()}>
    <h2>"Release to"</h2>
    <div class="stack ticks">
      for entrant in lacking {
        <label>
          <input
            type="checkbox"
            checked={not @unticked.has(entrant.bidder_id)}
            on.change={
              @unticked.retain(id => id != entrant.bidder_id)
              if not checked { @unticked.push(entrant.bidder_id) }
            }
          />
          {entrant.firm.name}
        </label>
      }
    </div>
    if not @chosen.is_empty() and not @left_out.is_empty() {
      <p class="alert warning">
        "This leaves {names(@left_out)} behind, and bidding can't close until that's put right."
      </p>
    }
    <button class="primary" disabled={@chosen.is_empty()}>
      <Icon name={icons.send}/>
      "Release to {@chosen.size.with_noun("bidder", "bidders")}"
    </button>
  </form>
}

fn names(entrants: [Entrant]) -> Text { locale.list(entrants.map(it => it.firm.short_name)) }
