// The button with which a lead closes bidding.
import calls
import icons { Icon }
import locale
import widgets/dialog
import ../../src/closing { FinalField }
import ../../src/planes { ListedPlane }

pub view CloseButton(plane: ListedPlane, draft_count: Int) {
  live decision =
    calls.deciding_on(FinalField { plane_id: plane.id, bidders: plane.outlook.bidders })

  fn close() {
    question = "Close bidding on {plane.terms.aircraft.registration}?"
    var detail = "It closes for {locale.list(plane.outlook.bidders)}, and can't be reopened."
    if draft_count > 0 {
      detail += " {draft_count.with_noun("draft", "drafts")} will never be released."
    }

    if await dialog.confirm(question, detail: detail, accept: "Close it") {
      await Server.closing.close(@decision.seen)
    }
  }

  <button class="primary" on.click={await close()}>
    <Icon name={icons.gavel}/>"Close bidding"
  </button>
}
