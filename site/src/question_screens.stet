// What the team sees of bidders' questions: those that are waiting across the sale, and one of them.
import calls
import locale
import widgets/dialog
import ../../share/question { Reason }
import ../../src/account
import ../../src/questions { ListedQuestion, Pending }
import ./layout { BackLink, Shell }
import ./questions_table { ProgressBadge, QuestionsTable }

view QuestionsScreen() at "/questions" in Shell {
  live listed = await Server.questions.waiting()
  live waiting = @listed.filter(it => it.progress is :waiting)
  live frozen = @listed.filter(it => it.progress is :frozen)

  <title>"Questions"</title>
  <header>
    <hgroup>
      <h1>"Waiting questions"</h1><p>"Bidding on a plane can't close while one of these is about it."</p>
    </hgroup>
  </header>
  if @waiting.is_empty() {
    <p class="empty">"No questions are waiting."</p>
  } else {
    <QuestionsTable questions={@waiting} label="Waiting questions"/>
  }
  if not @frozen.is_empty() {
    <section>
      <hgroup>
        <h2>"Frozen"</h2>
        <p>"These hold nothing up, unless their bidders are reinstated."</p>
      </hgroup>
      <QuestionsTable questions={@frozen} label="Frozen questions"/>
    </section>
  }
}

view QuestionScreen(plane_id: Text, bidder_id: Text, number: Int)
    at "/questions/{plane_id}/{bidder_id}/{number}" in Shell {
  live question = await Server.questions.one(plane_id, bidder_id, number)
  live me = await Server.account.me()
  live heading = "Question {number} from {@question.firm.name}"

  <title>{@heading}</title>
  <BackLink href="/planes/{plane_id}" label={@question.registration}/>
  <div class="with-aside">
    <article class="card stack question">
      <div class="row"><h1>{@heading}</h1><ProgressBadge progress={@question.progress}/></div>
      <p class="question-text">{@question.text}</p>
      <p class="muted">"Asked by {@question.asked_by} on {locale.date_time(@question.asked_at)}."</p>
    </article>
    <aside class="stack">
      match @question.progress {
        :waiting => if @me.is_lead { <DeclineForm question={@question}/> }
        :frozen => <p class="alert">
          "{@question.firm.short_name} has withdrawn, so this is frozen and holds nothing up."
        </p>
        :declined(reason) => <p class="alert">"Declined: {reason.label}."</p>
        :taken_back => <p class="alert">"{@question.firm.short_name} took this back."</p>
      }
    </aside>
  </div>
}

fn pending(question: ListedQuestion) -> Pending {
  Pending { plane_id: question.plane_id, bidder_id: question.bidder_id, number: question.number }
}

view DeclineForm(question: ListedQuestion) {
  live decision = calls.deciding_on(pending(question))

  fn decline(reason: Reason) {
    if await dialog.confirm(
      "Decline this question?",
      detail: "{question.firm.short_name} will read “{reason.label}”. That can't be undone.",
      accept: "Decline it",
    ) {
      await Server.questions.decline(@decision.seen, reason)
    }
  }

  <form class="card" on.submit={await decline(form)}>
    <fieldset>
      <legend>"Or decline, with a reason"</legend>
      for reason in Reason.all {
        <label><input type="radio" name="reason" value={reason.name}/>{reason.label}</label>
      }
    </fieldset>
    <button>"Decline"</button>
  </form>
}
