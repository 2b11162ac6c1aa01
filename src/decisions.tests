// Someone is asked to confirm a step that can't be undone, and a teammate changes what it would do.
import calls { Seen }
import test_tabs { BrowserTab, css }
import server/scenarios { TestClient, wait }
import ./helpers/accounts { teammate }
import ./helpers/sale { ready_sale, Sale }
import ./helpers/screens { address_of }
import ./helpers/steps { add_sheet, retitle }
import ./main { play }
import ./record
import ./sheets

table Decision | button: Str            | answer: Str {
  close        | "Close bidding"        | "Close it"
  remove_plane | "Remove"               | "Remove it"
  delete_draft | "Delete"               | "Delete it"
  release      | "Release to 3 bidders" | "Release it"
}

type Meanwhile = nothing_happens | new_draft | rewritten_draft | swapped_draft

// Closing leaves a draft to be read, so only which drafts there are matters to it.
table is_stopped(decision: Decision, meanwhile: Meanwhile) -> Bool {
  _                         | :nothing_happens => false
  :close                    | :rewritten_draft => false
  :delete_draft or :release | :new_draft       => false
  _                         | _                => true
}

fn ask(deal: Sale, decision: Decision) -> BrowserTab {
  is_about_plane = decision is :close | :remove_plane
  tab = deal.lead.open_tab(
    if is_about_plane { "/planes/{deal.plane}" } else { address_of(deal.lease) }
  )
  if decision is :remove_plane { tab.click("Edit") }
  tab.click(decision.button)
  tab
}

fn change_drafts(deal: Sale, tom: TestClient, meanwhile: Meanwhile) {
  if meanwhile is :rewritten_draft { retitle(tom, deal.lease, "Rent") }
  if meanwhile is :new_draft | :swapped_draft { _ = add_sheet(tom, deal.plane, "Cabin") }
  if meanwhile is :swapped_draft { tom.send(Server.sheets.delete(Seen.of(deal.lease))) }
}

test "a step is stopped just if the drafts that it affects have changed" with scenarios, test_tabs {
  (decision, meanwhile, has_page_heard) =
    (each(Decision.all), each(Meanwhile.all), each(false, true))
  play(() => {
    deal = if decision is :close { ready_sale() } else { Sale() }
    (tom, tab) = (teammate("tom"), ask(deal, decision))
    if not has_page_heard { tab.set_network(:offline) }
    change_drafts(deal, tom, meanwhile)
    wait(5s)

    before = (tom.send(Server.sheets.of_plane(deal.plane)), tom.send(Server.record.lines()))

    // The question goes by itself if its draft has been deleted.
    if tab.count(css("button", text: decision.answer)) > 0 { tab.click(decision.answer) }
    tab.set_network(:ok)
    wait(20s)
    after = (tom.send(Server.sheets.of_plane(deal.plane)), tom.send(Server.record.lines()))
    expect (after == before) == is_stopped(decision, meanwhile)
  })
}
