// The dialogs in which the team describes a plane.
import calls
import editing { Draft }
import form_state
import router
import widgets/dialog
import ../../src/planes { ListedPlane, Removal, Terms }
import ../../src/sheets { SheetText }
import ./form_dialog { form_id, FormDialog }
import ./layout { Field }
import ./mention_check { confirm_mentions }

pub view NewPlaneDialog(on.close) {
  var draft = Draft<Terms>.blank()

  <FormDialog aria-label="New plane" on.close={on.close()}>
    <form
      id={form_id}
      edits={edit @draft}
      key={1}
      on.submit={
        id = await Server.planes.add(form)
        form.reset()
        router.push("/planes/{id}")
      }
    >
      <h2>"New plane"</h2>
      <TermsFields terms={edit @draft}/>
      <footer>
        <button type="button" on.click={on.close()}>"Cancel"</button>
        <button class="primary">"Add to the sale"</button>
      </footer>
    </form>
  </FormDialog>
}

pub view EditPlaneDialog(plane: ListedPlane, drafts: [SheetText], on.close) {
  var draft = Draft.of(plane.terms)

  fn save(change: calls.Edit<Terms>) {
    confirmed =
      await confirm_mentions(plane.id, :new_details(form_state.typed(change).aircraft)) else return
    await Server.planes.update(plane.id, change, confirmed)
    await on.close()
  }

  <FormDialog aria-label="Edit this plane" on.close={on.close()}>
    <form id={form_id} edits={edit @draft} key={plane.id} on.submit={await save(form)}>
      <h2>"Edit this plane"</h2>
      <TermsFields terms={edit @draft} is_fixed={plane.has_releases}/>
      <footer>
        if not plane.has_releases { <RemoveButton plane={plane} drafts={drafts}/> }
        <button type="button" on.click={on.close()}>"Cancel"</button>
        <button class="primary">"Save"</button>
      </footer>
    </form>
  </FormDialog>
}

view RemoveButton(plane: ListedPlane, drafts: [SheetText]) {
  live decision = calls.deciding_on(Removal { plane_id: plane.id, terms: plane.terms, drafts })

  fn remove() {
    question = "Remove {plane.terms.aircraft.registration} from the sale?"
    if await dialog.confirm(
      question,
      detail: "Its drafts are deleted too.",
      accept: "Remove it",
      is_destructive: true,
    ) {
      await Server.planes.remove(@decision.seen)
      router.push("/planes")
    }
  }

  <button type="button" class="ghost danger apart" on.click={await remove()}>"Remove"</button>
}

view TermsFields(edit terms: Draft<Terms>, is_fixed: Bool = false) {
  <div class="field-pairs">
    <Field
      label="Registration"
      value={edit @terms.aircraft.registration}
      placeholder="EI-GXA"
      readonly={is_fixed}
    />
    <Field
      label="Model"
      value={edit @terms.aircraft.model}
      placeholder="Airbus A320-214"
      readonly={is_fixed}
    />
    <Field label="Serial number" value={edit @terms.aircraft.serial_number} readonly={is_fixed}/>
    <Field
      label="Year built"
      inputmode="numeric"
      value={edit @terms.aircraft.year_built}
      readonly={is_fixed}
    />
  </div>
  <Field label="Minimum days" inputmode="numeric" value={edit @terms.minimum_days}/>
  <p class="muted">
    "Bidding can close once every bidder has had the same sheets for this long. After the first release, the minimum can only go up and the other details are fixed."
  </p>
}
