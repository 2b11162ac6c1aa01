// Fact sheets, as the deal team writes and sees them.
import calls { Edit, Seen }
import server/backend { Staff, Tx }
import server/private_rows { Private }
import ../share/wording { Wording }
import ./access { Team }
import ./account
import ./state { seller, Sheet, State }

// A sheet as someone saw it when they chose to release or delete it.
pub data SheetText { plane_id: Text, id: Text, wording: Wording }

// A bidder that has been given a sheet.
pub data Holder { bidder_id: Text, released_at: Moment, opened_at: Moment? }

// It's a draft if it has no holders. A draft can't be released while it has any `named_bidders`.
pub data ListedSheet {
  plane_id: Text,
  key id: Text,
  wording: Wording,
  author: Text,
  corrects: Text?,
  holders: List<Holder>,
  named_bidders: List<Text>,
}

fn listed(db: State, team: Team, plane_id: Str, id: Str) -> ListedSheet {
  sheet = team.sheet(db, plane_id, id)
  holders = db.releases.all().under((plane_id, id)).map(row => Holder {
    bidder_id: row.key().2,
    released_at: row.value().at,
    opened_at: db.readings.get(row.key())?.at,
  })

  ListedSheet {
    plane_id,
    id,
    wording: sheet.wording,
    author: account.name_of(db, sheet.author_id),
    corrects: sheet.corrects,
    named_bidders: named_bidders(db, team, plane_id, id),
    holders,
  }
}

// The short names of the bidders that a draft calls by a current name. A released sheet can't be
// reworded, so a lead judges its names, as they do former ones and guesses (disclosures.stet).
pub fn named_bidders(db: State, team: Team, plane_id: Str, id: Str) -> List<Text> {
  if db.is_released(plane_id, id) { return [] }
  current =
    team.names_in(db, plane_id, :sheet(id)).filter(it => not it.is_former and not it.is_guess)
  named_ids = db.bidders.all().keys().filter(it => current.any(name => name.bidder_id == it))
  team.short_names(db, named_ids)
}

// They're in the order that they were written.
export query of_plane(staff: Staff, db: State, plane_id: Text) -> List<ListedSheet> {
  team = access.team(db, staff)
  db.sheets.all().under(plane_id).keys().map(key => listed(db, team, plane_id, key.1))
}

export query one(staff: Staff, db: State, plane_id: Text, id: Text) -> ListedSheet {
  listed(db, access.team(db, staff), plane_id, id)
}

export mutation add(
  staff: Staff,
  edit db: State,
  edit tx: Tx,
  plane_id: Text,
  corrects: Text?,
  wording: Wording,
) -> Text {
  team = access.team(db, staff)
  _ = team.open_plane(db, plane_id)
  if corrects is some(original) and not db.is_released(plane_id, original) {
    fail calls.invalid("Only a released sheet about this plane can be corrected.")
  }

  id = tx.new_id()
  db.sheets.insert((plane_id, id), Private(seller, Sheet {
    wording,
    author_id: team.user_id,
    corrects,
  }))

  id
}

export mutation rewrite(
  staff: Staff,
  edit db: State,
  plane_id: Text,
  id: Text,
  change: Edit<Wording>,
) -> Wording {
  saved = draft(db, access.team(db, staff), plane_id, id)
  rewritten = change.over(saved.wording)
  db.sheets.put((plane_id, id), Private(seller, Sheet { ..saved, wording: rewritten }))
  rewritten
}

export mutation delete(staff: Staff, edit db: State, seen: Seen<SheetText>) {
  (plane_id, id) = (seen.value.plane_id, seen.value.id)
  saved = draft(db, access.team(db, staff), plane_id, id)
  seen.check_unchanged(SheetText { plane_id, id, wording: saved.wording })
  db.sheets.remove((plane_id, id))
  for key, chosen_id in db.choices.all().under(plane_id).to_map() {
    if chosen_id == id { db.choices.remove(key) }
  }
}

// Returns the sheet if it can still be changed.
fn draft(db: State, team: Team, plane_id: Str, id: Str) -> Sheet {
  _ = team.open_plane(db, plane_id)
  if db.is_released(plane_id, id) {
    fail calls.invalid("This sheet has been released, so it can't be changed or deleted.")
  }

  team.sheet(db, plane_id, id)
}
