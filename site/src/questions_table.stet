// A list of bidders' questions for the team, with the oldest first.
import fields
import extra/data_table
import widgets/relative_time { RelativeTime }
import ../../src/questions { ListedQuestion, Progress }

// The table sorts by these, and the other cells are drawn from the question itself.
data QuestionRow { id: Text, text: Text, bidder: Text, plane: Text, order: Int }

QuestionRow is fields.Fields

fn QuestionRow.new(question: ListedQuestion) -> QuestionRow {
  ListedQuestion { order, text, firm, registration, .. } = question
  QuestionRow { id: "{order}", text, bidder: firm.short_name, plane: registration, order }
}

pub view QuestionsTable(questions: [ListedQuestion], label: Str, has_planes: Bool = true) {
  live rows = questions.map(question => QuestionRow(question))
  live columns = [
    data_table.column("text", "Question", sortable: false, cell_class: "wrap"),
    data_table.column("bidder", "Bidder"),
    data_table.column("plane", "Plane", hidden: not has_planes),
    data_table.column("order", "Asked"),
    data_table.column("progress", "State", has_data: false),
  ]
  live table = data_table.table(@rows, row => row.id, @columns, default_sort: "order")

  <data_table.Table table={@table} label={label} class="questions">
    view cell(row, field) {
      question = questions.first_where(it => it.order == row.order) else return
      match field {
        "text" => <a class="row-link question-gist" href={address_of(question)}>{row.text}</a>
        "order" => <RelativeTime at={question.asked_at} is_past={true}/>
        "progress" => <div class="two-lines">
          <ProgressBadge progress={question.progress}/>
          if question.progress is :waiting and question.sheet_id is not none {
            <small>"Its sheet needs releasing"</small>
          }
        </div>
        else => "{@table.cell_text(row, field)}"
      }
    }
  </data_table.Table>
  if @table.page_count > 1 { <data_table.Footer table={@table}/> }
}

pub fn address_of(question: ListedQuestion) -> Href {
  "/questions/{question.plane_id}/{question.bidder_id}/{question.number}"
}

pub view ProgressBadge(progress: Progress) {
  match progress {
    :waiting => <span class="badge primary">"Waiting"</span>
    :frozen => <span class="badge">"Frozen"</span>
    :answered => <span class="badge success">"Answered"</span>
    :declined(_) => <span class="badge warning">"Declined"</span>
    :taken_back => <span class="badge">"Taken back"</span>
  }
}
