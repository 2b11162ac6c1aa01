// What the team sees of bidders' questions: those that are waiting across the sale, and one of
// them.
import locale
import ../../src/account
import ../../src/questions
import ../../src/sheets
import ./layout { BackLink, Shell }
import ./questions_table { ProgressBadge, QuestionsTable }
import ./reply_forms { AnswerDialog, ChooseForm, DeclineForm }

view QuestionsScreen() at "/questions" in Shell {
  live listed = await Server.questions.waiting()
  live waiting = @listed.filter(it => it.progress is :waiting)
  live frozen = @listed.filter(it => it.progress is :frozen)

  <title>"Questions"</title>
  <header>
    <hgroup>
      <h1>"Waiting questions"</h1>
      <p>"Bidding on a plane can't close while one of these is about it."</p>
    </hgroup>
  </header>
  if @waiting.is_empty() {
    <p class="empty">"No questions are waiting."</p>
  } else {
    <QuestionsTable questions={@waiting} label="Waiting questions"/>
  }
  if not @frozen.is_empty() {
    <section>
      <hgroup>
        <h2>"Frozen"</h2>
        <p>"These hold nothing up, unless their bidders are reinstated."</p>
      </hgroup>
      <QuestionsTable questions={@frozen} label="Frozen questions"/>
    </section>
  }
}

view QuestionScreen(
  plane_id: Text,
  bidder_id: Text,
  number: Int,
) at "/questions/{plane_id}/{bidder_id}/{number}" in Shell {
  live question = await Server.questions.one(plane_id, bidder_id, number)
  live plane_sheets = await Server.sheets.of_plane(plane_id)
  live me = await Server.account.me()
  live heading = "Question {number} from {@question.firm.name}"
  var is_writing = false

  <title>{@heading}</title>
  <BackLink href="/planes/{plane_id}" label={@question.registration}/>
  <div class="with-aside">
    <article class="card stack question">
      <div class="row"><h1>{@heading}</h1><ProgressBadge progress={@question.progress}/></div>
      <p class="question-text">{@question.text}</p>
      <p class="muted">
        "Asked by {@question.asked_by} on {locale.date_time(@question.asked_at)}."
      </p>
    </article>
    <aside class="stack">
      if @plane_sheets.first_where(it => it.id == @question.sheet_id) is some(sheet) {
        <p class="alert chosen">
          <span>
            if @question.progress is :answered { "Answered with " } else { "Chosen: " }
            <a href="/planes/{plane_id}/sheets/{sheet.id}">{sheet.wording.title}</a>
            "."
            if @question.progress is :waiting {
              " Release it to {@question.firm.short_name} to answer the question."
            }
          </span>
        </p>
      }
      match @question.progress {
        :waiting => {
          <ChooseForm question={@question} sheets={@plane_sheets} on.write={@is_writing = true}/>
          if @me.is_lead { <DeclineForm question={@question}/> }
        }
        :answered => {}
        :frozen => <p class="alert">
          "{@question.firm.short_name} has withdrawn, so this is frozen and holds nothing up."
        </p>
        :declined(reason) => <p class="alert">"Declined: {reason.label}."</p>
        :taken_back => <p class="alert">"{@question.firm.short_name} took this back."</p>
      }
    </aside>
  </div>

  // This stays if the question stops waiting, so that what's typed in it isn't lost.
  if @is_writing {
    <AnswerDialog question={@question} on.close={@is_writing = false}/>
  }
}
