// Who has been told what about one plane: a row for each sheet, and a column for each bidder.
import fields
import icons { Icon }
import extra/data_table
import ../../src/entries { Entrant }
import ../../src/footing { Gap }
import ../../src/planes { ListedPlane }
import ../../src/sheets { ListedSheet }
import ./dates

data SheetRow { id: Text, title: Text }

SheetRow is fields.Fields

pub view SheetGrid(plane: ListedPlane, sheets: [ListedSheet], entrants: [Entrant]) {
  live rows = sheets.map(sheet => SheetRow { id: sheet.id, title: sheet.wording.title })
  live columns =
    [data_table.column("title", "Sheet", cell_class: "wrap")] + entrants.map(bidder_column)
  live table = data_table.table(@rows, row => row.id, @columns)

  <data_table.Table
    table={@table}
    label="Who has each sheet"
    empty="No sheets have been written about this plane."
    class="sheet-grid pin-first"
  >
    view cell(row, field) {
      sheet = sheets.first_where(it => it.id == row.id) else return
      if field == "title" {
        <SheetTitle sheet={sheet}/>
      } else {
        is_owed = plane.outlook.remedy.gaps.has(Gap { sheet_id: sheet.id, bidder_id: field })
        <Mark sheet={sheet} bidder_id={field} is_owed={is_owed}/>
      }
    }
  </data_table.Table>
  if not sheets.is_empty() {
    <p class="row muted legend">
      <span class="mark-key"><Icon name={icons.check}/>"Released on that day"</span>
      <span class="mark-key"><span class="dot"></span>"Not opened yet"</span>
    </p>
  }
  if @table.page_count > 1 { <data_table.Footer table={@table}/> }
}

fn bidder_column(entrant: Entrant) -> data_table.Column {
  name = entrant.firm.short_name
  label = if entrant.is_withdrawn { "{name} (out)" } else { "{name}" }
  data_table.column(
    entrant.bidder_id,
    label,
    cell_class: if entrant.is_withdrawn { "withdrawn" } else { none },
    has_data: false,
  )
}

view SheetTitle(sheet: ListedSheet) {
  <div class="sheet-title">
    <a class="row-link" href="/planes/{sheet.plane_id}/sheets/{sheet.id}">{sheet.wording.title}</a>
    <small class="muted">{sheet.wording.topic.label}</small>
    if sheet.holders.is_empty() { <span class="badge">"Draft"</span> }
  </div>
}

view Mark(sheet: ListedSheet, bidder_id: Str, is_owed: Bool) {
  if sheet.holders.first_where(it => it.bidder_id == bidder_id) is some(holder) {
    <span class="mark has">
      <Icon name={icons.check}/>
      {dates.day(holder.released_at)}
      if holder.opened_at is none {
        <span class="unopened" role="img" aria-label="Not opened"></span>
      }
    </span>
  } else if is_owed {
    <span class="mark badge warning">"Missing"</span>
  } else {
    <span class="mark muted" role="img" aria-label="Not released">"–"</span>
  }
}
