// A firm's own questions about one plane, and the dialog in which it asks one.
import icons { Icon }
import widgets/dialog
import ../../share/question { max_questions }
import ../../src/room { RoomPlane, RoomQuestion }
import ./dates
import ./form_dialog { form_id, FormDialog }

pub view RoomQuestions(plane: RoomPlane, is_preview: Bool) {
  live registration = plane.aircraft.registration
  var is_asking = false

  if plane.asking is not :over or not plane.questions.is_empty() {
    <div class="stack room-questions">
      <div class="row">
        <hgroup><h3>"Your questions"</h3><p class="asking">{asking_note(plane)}</p></hgroup>
        if plane.asking is :open(_) and not is_preview {
          <button aria-label="Ask a question about {@registration}" on.click={@is_asking = true}>
            <Icon name={icons.message_circle}/>"Ask a question"
          </button>
        }
      </div>
      <ul class="list">
        for question in plane.questions {
          <QuestionRow plane={plane} question={question} is_preview={is_preview}/>
        }
      </ul>
    </div>
  }
  if @is_asking {
    <AskDialog registration={@registration} on.close={@is_asking = false}/>
  }
}

fn asking_note(plane: RoomPlane) -> Text {
  match plane.asking {
    :needs_a_sheet => "You can ask once you have a sheet about this plane."
    :open(none) => "You can ask until bidding closes."
    :open(some(until)) => "You can ask until {dates.in_full(until)}."
    :too_late(since) => "Your time to ask ended on {dates.in_full(since)}."
    :used_up => "You've asked all {max_questions} of your questions about this plane."
    :over if plane.standing is :withdrawn => "You've withdrawn, so any that are waiting are frozen."
    :over => "Bidding has closed, so you can't ask any more."
  }
}

view QuestionRow(plane: RoomPlane, question: RoomQuestion, is_preview: Bool) {
  live registration = plane.aircraft.registration

  fn take_back() {
    if await dialog.confirm(
      "Take back question {question.number}?",
      detail: "It won't be answered, and it still counts toward your {max_questions}.",
      accept: "Take it back",
    ) {
      await Server.room.take_back(@registration, question.number)
    }
  }

  <li>
    <div>
      <p class="question-text">{question.text}</p>
      <small>"Question {question.number} · {dates.day_and_time(question.asked_at)}"</small>
      if question.status is :declined(reason) { <p class="reply">{reason.label}</p> }
      if question.status is :answered(number) {
        sheet = plane.sheets.first_where(it => it.number == number) else panic("it's in the room")
        <p class="reply">
          "See "
          if is_preview {
            {sheet.wording.title}
          } else {
            <a href="/room/{number}">{sheet.wording.title}</a>
          }
        </p>
      }
    </div>
    if question.status is :waiting and plane.standing is :open(_) and not is_preview {
      <button
        class="ghost small"
        aria-label="Take back question {question.number} about {@registration}"
        on.click={await take_back()}
      >
        "Take back"
      </button>
    }
    match question.status {
      :waiting => <span class="badge primary">"Waiting"</span>
      :answered(_) => <span class="badge success">"Answered"</span>
      :declined(_) => <span class="badge warning">"Declined"</span>
      :taken_back => <span class="badge">"Taken back"</span>
    }
  </li>
}

view AskDialog(registration: Str, on.close) {
  <FormDialog class="roomy" aria-label="Ask about {registration}" on.close={on.close()}>
    <form
      id={form_id}
      key={registration}
      on.submit={
        await Server.room.ask(registration, form)
        form.reset()
        await on.close()
      }
    >
      <h2>"Ask about {registration}"</h2>
      <div><label>"Your question" <textarea name="text"></textarea></label></div>
      <p class="muted">
        "Only your firm and the seller's deal team see it, and it can't be reworded. Any answer is a fact sheet, which every bidder for this plane gets."
      </p>
      <footer>
        <button type="button" on.click={on.close()}>"Cancel"</button>
        <button class="primary">"Send the question"</button>
      </footer>
    </form>
  </FormDialog>
}
