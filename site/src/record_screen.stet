// The record of the sale, to search and to download.
import fields
import icons { Icon }
import locale
import extra/data_table { DataTable, Query }
import ../../src/record { FiledLine }
import ./dates
import ./form_dialog { FormDialog }
import ./layout { Shell }

// The cell shows `plane_then`. The filter and the sort go by today's registration, which is just
// `plane` because addresses have that name in them.
data RecordRow {
  id: Text,
  at: Moment,
  plane: Text,
  plane_then: Text,
  what: Text,
  bidder: Text,
  detail: Text,
  by: Text,
}

RecordRow is fields.Fields

// Lines are numbered from the oldest, so that a new one doesn't change the others' ids.
fn rows_of(lines: [FiledLine], filtered_planes: [Text]) -> List<RecordRow> {
  List.filled_by(lines.size, i => {
    line = lines[i].line
    (plane, plane_then) = plane_of(lines[i], filtered_planes)
    RecordRow {
      id: "{lines.size - i}",
      at: line.at,
      plane,
      plane_then,
      what: line.what.label,
      bidder: line.bidder,
      detail: match line.detail {
        :words(text) => text
        :time(at) => locale.date_time(at)
      },
      by: line.by,
    }
  })
}

// Returns the registration of today and of then. A row has room for one plane, so an arrival goes
// under the first of its firm's that the filter asks for.
fn plane_of(filed: FiledLine, filtered_planes: [Text]) -> (Text, Text) {
  match filed.filing {
    :own_plane(now) => (now, filed.line.plane_then)
    :firms_planes(planes) => {
      asked_for = filtered_planes.filter_map(wanted => planes.first_where(it => it.now == wanted))
      if asked_for.first() is some(plane) { (plane.now, plane.then) } else { ("", "") }
    }
    :no_plane => ("", "")
  }
}

view RecordScreen(
  edit search: Text = "",
  edit filter: Text = "",
  edit sort: Text = "",
  edit page: Int = 1,
  edit page_size: Int = 25,
) at "/record" in Shell {
  live lines = await Server.record.lines()
  live columns = [
    data_table.column("at", "When"),
    data_table.column("plane", "Plane", filter: true, also_shows: ["plane_then"]),
    data_table.column("what", "What", filter: true),
    data_table.column("bidder", "Bidder", filter: true),
    data_table.column("detail", "Detail", cell_class: "wrap"),
    data_table.column("by", "By"),
  ]
  live query = Query {
    search: @search,
    filter: @filter,
    sort: @sort,
    page: @page,
    page_size: @page_size,
  }

  live rows = rows_of(@lines, @query.filter_values("plane"))
  live table = data_table.table(
    @rows,
    row => row.id,
    @columns,
    @query,
    default_sort: "-at",
    on.query: (@search, @filter, @sort, @page, @page_size) = value.parts(),
  )

  <title>"Record"</title>
  <header>
    <hgroup>
      <h1>"Record"</h1>
      <p>"Who was told what, and when. Nobody can edit it. {dates.zone_note()}"</p>
    </hgroup>
    <DownloadButton is_filtered={@query.is_filtered()}/>
  </header>
  <DataTable table={@table} label="Record" empty="Nothing has happened yet.">
    view cell(row, field) {
      match field {
        "at" => "{locale.date_time(row.at)}"
        "plane" => "{row.plane_then}"
        else => "{@table.cell_text(row, field)}"
      }
    }
  </DataTable>
}

// Someone who has narrowed the screen to one bidder may take the file to be that bidder's own.
view DownloadButton(is_filtered: Bool) {
  var is_asking = false

  if is_filtered {
    <button on.click={@is_asking = true}>
      <Icon name={icons.download}/>"Download the whole record"
    </button>
  } else {
    <FileLink class="button"><Icon name={icons.download}/>"Download the whole record"</FileLink>
  }
  if @is_asking {
    <FormDialog aria-label="Download the whole record?" on.close={@is_asking = false}>
      <div class="stack">
        <h2>"Download the whole record?"</h2>
        <p>
          "The file ignores your filter and search. It has every bidder's name and questions, and isn't for sending to a bidder."
        </p>
        <footer class="row">
          <button type="button" class="end" on.click={@is_asking = false}>"Go back"</button>
          <FileLink class="button primary" on.click={@is_asking = false}>"Download it"</FileLink>
        </footer>
      </div>
    </FormDialog>
  }
}

view FileLink(children: view(), ...a) {
  <a href="/record.csv" rel="external" download ...>children()</a>
}
