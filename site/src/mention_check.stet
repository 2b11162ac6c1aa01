// Shows the team where a plane's text names a bidder, and asks before a rival would read it.
import locale
import router
import ../../src/disclosures { Finding, Proposal, Question }
import ../../src/mentions { Mention }
import ./form_dialog { FormDialog }

var question: Question? = none
var answer: Bool? = none

// Returns the mentions to pass to the step's mutation, or none if it mustn't go ahead.
pub fn confirm_mentions(plane_id: Text, step: Proposal) -> List<Mention>? {
  screen = copy router.segments()
  asked = await Server.disclosures.ahead_of(plane_id, step)
  if asked.mentions.is_empty() { return asked.mentions }

  @answer = none
  @question = asked
  await until @answer is not none or router.segments() != screen
  @question = none
  if @answer == true { asked.mentions } else { none }
}

// The layout draws this once.
pub view MentionsDialog() {
  asked = @question else return

  <FormDialog class="roomy" aria-label="A rival's name" on.close={@answer = false}>
    <div class="stack">
      <h2>"This would show a bidder another bidder's name"</h2>
      for i, finding in asked.findings key i {
        <div class="stack mention">
          <p class="alert warning">
            "{locale.list(finding.shown_to)} would read {locale.list(finding.names)} in this:"
          </p>
          <blockquote><h3>{finding.title}</h3><p>{finding.text}</p></blockquote>
        </div>
      }
      if asked.may_confirm {
        <p>"Only confirm if none of this gives a rival away. Your answer goes on the record."</p>
      } else {
        <p>"Only a deal lead can confirm that it's harmless, so nothing has been changed."</p>
      }
      <footer class="row">
        <button type="button" class="end" on.click={@answer = false}>"Go back"</button>
        if asked.may_confirm {
          <button type="button" class="primary" on.click={@answer = true}>
            "Confirm and show it"
          </button>
        }
      </footer>
    </div>
  </FormDialog>
}

pub view NamedBidders(plane_id: Str, findings: [Finding]) {
  for i, finding in findings key i {
    <p class="alert warning named-bidder">
      if finding.sheet_id is some(id) {
        <span>
          "The released sheet "
          <a href="/planes/{plane_id}/sheets/{id}">{finding.title}</a>
          " names {locale.list(finding.names)}."
        </span>
      } else {
        "This plane's details name {locale.list(finding.names)}."
      }
    </p>
  }
}
