// The forms in which the team replies to a question.
import calls
import editing { Draft }
import router
import widgets/dialog
import ../../share/question { Reason }
import ../../share/wording { Wording }
import ../../src/questions { ListedQuestion, Pending }
import ../../src/sheets { ListedSheet }
import ./form_dialog { form_id, FormDialog }
import ./sheet_forms { WordingFields }

fn pending(question: ListedQuestion) -> Pending {
  ListedQuestion { plane_id, bidder_id, number, sheet_id, .. } = question
  Pending { plane_id, bidder_id, number, sheet_id }
}

fn has_sheet(question: ListedQuestion, sheet: ListedSheet) -> Bool {
  sheet.holders.any(it => it.bidder_id == question.bidder_id)
}

pub view ChooseForm(question: ListedQuestion, sheets: [ListedSheet], on.write) {
  live decision = calls.deciding_on(pending(question))
  live name = question.firm.short_name
  var picked_id = ""
  live picked = sheets.first_where(it => it.id == @picked_id)

  fn choose() {
    sheet = copy @picked else return
    if not has_sheet(question, sheet)
        or await dialog.confirm(
          "Answer with “{sheet.wording.title}”?",
          detail: "{@name} has that sheet, so this answers the question now. That can't be undone.",
          accept: "Answer it",
        ) {
      await Server.questions.choose(@decision.seen, sheet.id)
      @picked_id = ""
    }
  }

  <form class="card" on.submit={await choose()}>
    <h2>"Answer with a sheet"</h2>
    <select aria-label="Sheet" value={edit @picked_id}>
      <option value="">"Pick a sheet…"</option>
      for sheet in sheets {
        note = if sheet.holders.is_empty() {
          "draft"
        } else if has_sheet(question, sheet) {
          "{@name} has it"
        } else {
          "{@name} doesn't have it"
        }

        <option value={sheet.id}>"{sheet.wording.title} ({note})"</option>
      }
    </select>
    if @picked is some(sheet) {
      <blockquote class="question-text">{sheet.wording.body}</blockquote>
    }
    <p class="muted">
      "Choosing releases nothing. The question is answered once {@name} has the sheet."
    </p>
    <div class="row">
      <button class="primary" disabled={@picked is none}>"Choose"</button>
      <button type="button" on.click={on.write()}>"Write a new draft"</button>
    </div>
  </form>
}

// It starts blank, since the question's own words could give its firm away.
pub view AnswerDialog(question: ListedQuestion, on.close) {
  live decision = calls.deciding_on(pending(question))
  var draft = Draft<Wording>.blank()

  <FormDialog class="roomy" aria-label="New fact sheet" on.close={on.close()}>
    <form
      id={form_id}
      edits={edit @draft}
      key={question.order}
      on.submit={
        id = await Server.questions.draft_answer(@decision.seen, form)
        form.reset()
        router.push("/planes/{question.plane_id}/sheets/{id}")
      }
    >
      <h2>"New fact sheet"</h2>
      <blockquote class="question-text">{question.text}</blockquote>
      <p class="alert warning">
        "Rivals will be owed this sheet, so don't let it show that anyone asked."
      </p>
      <WordingFields wording={edit @draft}/>
      <footer>
        <button type="button" on.click={on.close()}>"Cancel"</button>
        <button class="primary">"Save as a draft"</button>
      </footer>
    </form>
  </FormDialog>
}

pub view DeclineForm(question: ListedQuestion) {
  live decision = calls.deciding_on(pending(question))

  fn decline(reason: Reason) {
    if await dialog.confirm(
      "Decline this question?",
      detail: "{question.firm.short_name} will read “{reason.label}”. That can't be undone.",
      accept: "Decline it",
    ) {
      await Server.questions.decline(@decision.seen, reason)
    }
  }

  <form class="card" on.submit={await decline(form)}>
    <fieldset>
      <legend>"Or decline, with a reason"</legend>
      for reason in Reason.all {
        <label><input type="radio" name="reason" value={reason.name}/>{reason.label}</label>
      }
    </fieldset>
    <button>"Decline"</button>
  </form>
}
