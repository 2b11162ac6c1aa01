// Every plane, with the one that can close soonest first.
import fields
import extra/data_table
import ../../src/planes { ListedPlane }
import ./dates
import ./verdict { not_answered, not_arrived, StageBadge, supposition }

// The table sorts by these, and each cell is drawn from the plane itself.
data PlaneRow { id: Text, registration: Text, closes_at: Moment? }

PlaneRow is fields.Fields

fn PlaneRow.new(plane: ListedPlane) -> PlaneRow {
  outlook = plane.outlook
  PlaneRow {
    id: plane.id,
    registration: plane.terms.aircraft.registration,
    closes_at: if outlook.stage is :closed { none } else { outlook.wait?.until },
  }
}

pub view PlanesTable(listed: [ListedPlane]) {
  live rows = listed.map(plane => PlaneRow(plane))
  live columns = [
    data_table.column("registration", "Plane"),
    data_table.column("outlook", "Footing", has_data: false),
    data_table.column("bidders", "Bidders", cell_class: "wrap", has_data: false),
    data_table.column("days", "Days even", has_data: false),
    data_table.column("closes_at", "Earliest close"),
  ]
  live table = data_table.table(@rows, row => row.id, @columns, default_sort: "closes_at")

  <data_table.Table table={@table} label="Planes" class="planes">
    view cell(row, field) {
      plane = listed.first_where(it => it.id == row.id) else return
      match field {
        "registration" => <div class="two-lines">
          <a class="row-link" href="/planes/{plane.id}">{row.registration}</a>
          <small>{plane.terms.aircraft.model}</small>
        </div>
        "outlook" => <StageBadge stage={plane.outlook.stage}/>
        "bidders" => <div class="two-lines">
          <span class="bidder-names">{plane.outlook.bidders.join(", ")}</span>
          if not plane.outlook.absent.is_empty() {
            <small>{not_arrived(plane.outlook.absent)}</small>
          }
          if not plane.outlook.unanswered.is_empty() {
            <small>{not_answered(plane.outlook.unanswered)}</small>
          }
        </div>
        "days" => <DaysEven plane={plane}/>
        else => <EarliestClose plane={plane}/>
      }
    }
  </data_table.Table>
  if @table.page_count > 1 { <data_table.Footer table={@table}/> }
}

view DaysEven(plane: ListedPlane) {
  live minimum = plane.terms.minimum_days
  live passed = plane.outlook.days_even

  <div class="days-even stage-{plane.outlook.stage.name}">
    <div class="track" aria-hidden="true">
      <div style.width="{@passed * 100 / @minimum}%"></div>
    </div>
    <span>"{@passed} of {@minimum}"</span>
  </div>
}

view EarliestClose(plane: ListedPlane) {
  live outlook = plane.outlook

  <div class="two-lines close-date">
    if @outlook.closed_at is some(at) {
      <span class="muted">"Closed on {dates.day(at)}"</span>
    } else if @outlook.wait is some(wait) {
      <span>{dates.deadline(wait.until)}</span>
      if @outlook.awaits_cut_off and @outlook.cut_off == wait.until {
        <small>"at the cut-off for questions"</small>
      }
      if @outlook.awaits_day_to_ask { <small>"after a reinstated bidder's day to ask"</small> }
      if supposition(@outlook) is some(condition) { <small>{condition}</small> }
    } else {
      <span class="muted">"No date yet"</span>
    }
  </div>
}
