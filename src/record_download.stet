// The record as a spreadsheet, which the page reaches by an ordinary link.
import csv
import error
import server/backend { Staff }
import server/http { Request }
import server/sheets
import server/verbs { Verbs }
import ./access
import ./record { FiledLine }
import ./state { database }

pub fn add_route(edit router: backend.Router) {
  router.read("GET /record.csv", (staff: Staff, request: Request) => database.read(request, db => {
    team = access.team(db, staff) catch _ { fail error.forbidden() }
    lines = record.all_lines(db, team) catch _ { panic("the saved rows agree with one another") }
    sheets.download("record.csv", as_csv(lines))
  }))
}

fn as_csv(lines: [FiledLine]) -> csv.Writer {
  var file = csv.Writer.for_people(',', [:words])
  file.write_row(["When (UTC)", "Plane", "What", "Bidder", "Detail", "By"])
  for FiledLine { line, .. } in lines {
    file.write_row([
      "{line.at}",
      line.plane_then,
      Text(line.what.label),
      line.bidder,
      line.detail.in_utc(),
      line.by,
    ])
  }

  file
}
