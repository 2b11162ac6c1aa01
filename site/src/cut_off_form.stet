// The button with which a lead sets or moves a plane's cut-off for questions.
import calls
import icons { Icon }
import ../../src/cut_offs { CutOff }
import ./dates
import ./form_dialog { form_id, FormDialog }
import ./layout { Field }

pub view CutOffButton(cut_off: CutOff) {
  live label = if cut_off.at is none { "Set a cut-off" } else { "Move the cut-off" }
  var is_setting = false

  <button on.click={@is_setting = true}><Icon name={icons.calendar_clock}/>{@label}</button>
  if @is_setting {
    <CutOffDialog cut_off={cut_off} heading={@label} on.close={@is_setting = false}/>
  }
}

view CutOffDialog(cut_off: CutOff, heading: Str, on.close) {
  live decision = calls.deciding_on(cut_off)

  <FormDialog aria-label="The cut-off for questions" on.close={on.close()}>
    <form
      id={form_id}
      key={cut_off.plane_id}
      on.submit={
        await Server.cut_offs.set(@decision.seen, form)
        form.reset()
        await on.close()
      }
    >
      <h2>{heading}</h2>
      if cut_off.at is some(at) { <p>"It's now {dates.in_full(at)}."</p> }
      <Field label="Questions end on" type="datetime-local" name="at"/>
      <p class="muted">"It can be from 24 hours to 30 days ahead. {dates.zone_note()}"</p>
      <p class="alert warning">
        "A cut-off can never be brought forward or removed, and bidding can't close before it."
      </p>
      <footer>
        <button type="button" on.click={on.close()}>"Cancel"</button>
        <button class="primary">"Save the cut-off"</button>
      </footer>
    </form>
  </FormDialog>
}
