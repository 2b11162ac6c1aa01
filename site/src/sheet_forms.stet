// The dialogs in which the team writes a sheet.
import editing { Draft }
import router
import widgets/dialog
import ../../share/wording { Topic, Wording }
import ../../src/sheets { ListedSheet }
import ./layout { Field }

pub view NewSheetDialog(plane_id: Str, on.close) {
  var draft = Draft<Wording>.blank()

  <dialog.AlertDialog class="roomy" aria-label="New fact sheet" on.close={on.close()}>
    <form
      edits={edit @draft}
      key={plane_id}
      on.submit={
        id = await Server.sheets.add(plane_id, form)
        form.reset()
        router.push("/planes/{plane_id}/sheets/{id}")
      }
    >
      <h2>"New fact sheet"</h2>
      <WordingFields wording={edit @draft}/>
      <footer>
        <button type="button" on.click={on.close()}>"Cancel"</button>
        <button class="primary">"Save as a draft"</button>
      </footer>
    </form>
  </dialog.AlertDialog>
}

pub view EditSheetDialog(sheet: ListedSheet, on.close) {
  var draft = Draft.of(sheet.wording)

  <dialog.AlertDialog class="roomy" aria-label="Edit this draft" on.close={on.close()}>
    <form
      edits={edit @draft}
      key={sheet.id}
      on.submit={
        await Server.sheets.rewrite(sheet.plane_id, sheet.id, form)
        await on.close()
      }
    >
      <h2>"Edit this draft"</h2>
      <WordingFields wording={edit @draft}/>
      <footer>
        <button type="button" on.click={on.close()}>"Cancel"</button>
        <button class="primary">"Save"</button>
      </footer>
    </form>
  </dialog.AlertDialog>
}

view WordingFields(edit wording: Draft<Wording>) {
  <div class="field-pairs">
    <Field label="Title" value={edit @wording.title} placeholder="Engine shop visits"/>
    <label>
      "Topic"
      <select value={edit @wording.topic}>
        for topic in Topic.all { <option value={topic.name}>{topic.label}</option> }
      </select>
    </label>
  </div>
  <div><label>"Facts" <textarea value={edit @wording.body}></textarea></label></div>
  <p class="muted">"No bidder sees a draft. Once it's released, it can't be changed."</p>
}
