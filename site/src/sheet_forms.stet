// The dialogs in which the team writes a sheet.
import editing { Draft }
import router
import ../../share/wording { Title, Topic, Wording }
import ../../src/sheets { ListedSheet }
import ./form_dialog { form_id, FormDialog }
import ./layout { Field }

// A correction starts from the wording of its `original`.
pub view NewSheetDialog(plane_id: Str, original: ListedSheet? = none, on.close) {
  var draft = Draft<Wording>.blank().preset((edit new) => {
    if original is some(sheet) { new.set(correction_of(sheet.wording)) }
  })

  live heading = if original is none { "New fact sheet" } else { "New correction" }

  <FormDialog class="roomy" aria-label={@heading} on.close={on.close()}>
    <form
      id={form_id}
      edits={edit @draft}
      key={plane_id}
      on.submit={
        id = await Server.sheets.add(plane_id, original?.id, form)
        form.reset()
        router.push("/planes/{plane_id}/sheets/{id}")
      }
    >
      <h2>{@heading}</h2>
      <WordingFields wording={edit @draft}/>
      <footer>
        <button type="button" on.click={on.close()}>"Cancel"</button>
        <button class="primary">"Save as a draft"</button>
      </footer>
    </form>
  </FormDialog>
}

fn correction_of(original: Wording) -> Wording {
  Wording { ..original, title: Title.of("Correction: {original.title}") else original.title }
}

pub view EditSheetDialog(sheet: ListedSheet, on.close) {
  var draft = Draft.of(sheet.wording)

  <FormDialog class="roomy" aria-label="Edit this draft" on.close={on.close()}>
    <form
      id={form_id}
      edits={edit @draft}
      key={sheet.id}
      on.submit={
        await Server.sheets.rewrite(sheet.plane_id, sheet.id, form)
        await on.close()
      }
    >
      <h2>"Edit this draft"</h2>
      <WordingFields wording={edit @draft}/>
      <footer>
        <button type="button" on.click={on.close()}>"Cancel"</button>
        <button class="primary">"Save"</button>
      </footer>
    </form>
  </FormDialog>
}

pub view WordingFields(edit wording: Draft<Wording>) {
  <div class="field-pairs">
    <Field label="Title" value={edit @wording.title} placeholder="Engine shop visits"/>
    <label>
      "Topic"
      <select value={edit @wording.topic}>
        for topic in Topic.all { <option value={topic.name}>{topic.label}</option> }
      </select>
    </label>
  </div>
  <div><label>"Facts" <textarea value={edit @wording.body}></textarea></label></div>
  <p class="muted">"No bidder sees a draft. Once it's released, it can't be changed."</p>
}
