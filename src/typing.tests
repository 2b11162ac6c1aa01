// What's typed in a dialog is only thrown away if the person says so.
import test_tabs { BrowserTab, css }
import server/scenarios
import ./helpers/accounts { person_at }
import ./helpers/sale { Sale }
import ./helpers/screens { address_of }
import ./helpers/steps { ask_as, edit_plane, rename_bidder }
import ./main { play }

table Form      | button: Str                   | field: Str {
  new_plane     | "Add a plane"                 | "Model"
  edit_plane    | "Edit"                        | "Model"
  new_bidder    | "Add a bidder"                | "Firm"
  rename_bidder | "Rename"                      | "Firm"
  new_sheet     | "Write a sheet"               | "Facts"
  edit_draft    | "Edit the draft"              | "Facts"
  correction    | "Write a correction"          | "Facts"
  question      | "Ask a question about EI-GXA" | "Your question"
  answer        | "Write a new draft"           | "Facts"
}

fn open_form(form: Form) -> BrowserTab {
  deal = Sale()
  if form is :correction { deal.release(deal.engines, [deal.tern]) }
  var person = copy deal.lead
  if form is :question | :answer {
    deal.release(deal.engines, [deal.tern])
    tia = person_at(deal.tern, "tia")
    ask_as(tia, "Rent?")
    if form is :question { person = tia }
  }

  tab = person.open_tab(match form {
    :new_plane => "/planes"
    :edit_plane | :new_sheet => "/planes/{deal.plane}"
    :new_bidder => "/bidders"
    :rename_bidder => "/bidders/{deal.tern}"
    :edit_draft | :correction => address_of(deal.engines)
    :question => "/room"
    :answer => "/questions/{deal.plane}/{deal.tern}/1"
  })

  tab.click(form.button)
  tab
}

test "Escape asks before it closes a dialog that has been typed in" with scenarios, test_tabs {
  form = each(Form.all)
  play(() => {
    tab = open_form(form)
    tab.type(form.field, "Half written")
    tab.press("escape")
    expect tab.is_visible("Discard what you've typed?")
    if each(true, false) { tab.click("Keep editing") } else { tab.press("escape") }
    expect tab.value(form.field) == "Half written"

    tab.press("escape")
    tab.click("Discard it")
    expect tab.count(css("dialog")) == 0
  })
}

test "Escape just closes a dialog that hasn't been typed in" with scenarios, test_tabs {
  form = each(Form.all)
  play(() => {
    tab = open_form(form)
    tab.press("escape")
    expect tab.count(css("dialog")) == 0
  })
}
