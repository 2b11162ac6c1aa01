// Shows the team where a plane's text names a bidder, and asks before a rival would read it.
import locale
import router
import ../../src/disclosures { Finding, Proposal, Warning }
import ../../src/mentions { Mention }
import ./form_dialog { FormDialog }

// On a slow connection several steps may be waiting at once. They're shown oldest first.
data Turn { key id: Int, warning: Warning, is_confirmed: Bool? = none }

var turns: List<Turn> = []
var last_id = 0

// Returns the mentions to pass to the step's mutation, or none if it mustn't go ahead.
pub fn confirm_mentions(plane_id: Text, step: Proposal) -> List<Mention>? {
  screen = copy router.segments()
  warning = await Server.disclosures.ahead_of(plane_id, step)
  if warning.mentions.is_empty() { return warning.mentions }

  @last_id += 1
  id = copy @last_id
  @turns.push(Turn { id, warning })
  on_exit(() => @turns.retain(it => it.id != id))
  await until answer_to(id) is not none or router.segments() != screen
  if answer_to(id) == true { warning.mentions } else { none }
}

fn answer_to(id: Int) -> Bool? { @turns.first_where(it => it.id == id)?.is_confirmed }

fn answer(id: Int, is_confirmed: Bool) {
  for edit turn in @turns {
    if turn.id == id { turn.is_confirmed = is_confirmed }
  }
}

// The layout draws this once.
pub view MentionsDialog() {
  Turn { id, warning, .. } = @turns.first() else return

  // Each gets a dialog of its own, so that a press that was meant for one can't answer the next.
  <WarningDialog key={id} warning={warning} on.answer={answer(id, value)}/>
}

view WarningDialog(warning: Warning, on.answer: Bool) {
  <FormDialog class="roomy" aria-label="A rival's name" on.close={on.answer(false)}>
    <div class="stack">
      <h2>"This would show a bidder another bidder's name"</h2>
      for i, finding in warning.findings key i {
        <div class="stack mention">
          <p class="alert warning">
            "{locale.list(finding.shown_to)} would read {locale.list(finding.names)} in this:"
          </p>
          <blockquote><h3>{finding.title}</h3><p>{finding.text}</p></blockquote>
        </div>
      }
      if warning.may_confirm {
        <p>"Only confirm if none of this gives a rival away. Your answer goes on the record."</p>
      } else {
        <p>"Only a deal lead can confirm that it's harmless, so nothing has been changed."</p>
      }
      <footer class="row">
        <button type="button" class="end" on.click={on.answer(false)}>"Go back"</button>
        if warning.may_confirm {
          <button type="button" class="primary" on.click={on.answer(true)}>
            "Confirm and show it"
          </button>
        }
      </footer>
    </div>
  </FormDialog>
}

pub view NamedBidders(plane_id: Str, findings: [Finding]) {
  for i, finding in findings key i {
    <p class="alert warning named-bidder">
      if finding.sheet_id is some(id) {
        <span>
          "The released sheet "
          <a href="/planes/{plane_id}/sheets/{id}">{finding.title}</a>
          " names {locale.list(finding.names)}."
        </span>
      } else {
        "This plane's details name {locale.list(finding.names)}."
      }
    </p>
  }
}
