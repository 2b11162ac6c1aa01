// The button with which a lead closes bidding.
import calls
import icons { Icon }
import locale
import widgets/dialog
import ../../src/closing { FinalField, Withdrawal }
import ../../src/entries { Entrant }
import ../../src/planes { ListedPlane }
import ../../src/sheets { SheetText }
import ./dates

pub view CloseButton(plane: ListedPlane, withdrawn: [Entrant], drafts: [SheetText]) {
  live decision = calls.deciding_on(FinalField {
    plane_id: plane.id,
    bidders: plane.outlook.bidders,
    withdrawals: withdrawn.map(it => Withdrawal { bidder_id: it.bidder_id, at: it.since }),
    draft_ids: drafts.map(it => it.id),
  })

  fn close() {
    question = "Close bidding on {plane.terms.aircraft.registration}?"
    var detail = "It closes for {locale.list(plane.outlook.bidders)}, and can't be reopened."
    for entrant in withdrawn {
      detail += " {entrant.firm.short_name} was withdrawn on {dates.day_and_time(entrant.since)}."
    }

    if not drafts.is_empty() {
      detail += " {drafts.size.with_noun("draft", "drafts")} will never be released."
    }

    if await dialog.confirm(question, detail: detail, accept: "Close it") {
      await Server.closing.close(@decision.seen)
    }
  }

  <button class="primary" on.click={await close()}>
    <Icon name={icons.gavel}/>"Close bidding"
  </button>
}
