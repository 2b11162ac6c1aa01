// The dialogs in which the team describes a plane.
import editing { Draft }
import widgets/dialog
import ../../src/planes { Terms }
import ./layout { Field }

pub view NewPlaneDialog(on.close) {
  var draft = Draft<Terms>.blank()

  <dialog.Dialog aria-label="New plane" on.close={on.close()}>
    <form
      edits={edit @draft}
      key={1}
      on.submit={
        _ = await Server.planes.add(form)
        form.reset()
        await on.close()
      }
    >
      <h2>"New plane"</h2>
      <TermsFields terms={edit @draft}/>
      <footer>
        <button type="button" on.click={on.close()}>"Cancel"</button>
        <button class="primary">"Add to the sale"</button>
      </footer>
    </form>
  </dialog.Dialog>
}

view TermsFields(edit terms: Draft<Terms>) {
  <div class="field-pairs">
    <Field label="Registration" value={edit @terms.aircraft.registration} placeholder="EI-GXA"/>
    <Field label="Model" value={edit @terms.aircraft.model} placeholder="Airbus A320-214"/>
    <Field label="Serial number" value={edit @terms.aircraft.serial_number}/>
    <Field label="Year built" inputmode="numeric" value={edit @terms.aircraft.year_built}/>
  </div>
  <Field label="Minimum days" inputmode="numeric" value={edit @terms.minimum_days}/>
  <p class="muted">"Bidding can close once every bidder has had the same sheets for this long."</p>
}
