// A bidder isn't shown a rival's name by mistake.
part of rules

import server/private_rows { Private, Reader }
import ../mentions { Showing }
import ../state { seller, SheetKey }

pub fn check_mentions(before: State, after: State, edit tx: Tx, reader: Reader) {
  tx.guard_rule(
    "a draft with a bidder's current name isn't released",
    drafts_have_no_current_name_as_written(before, after, reader),
  )

  tx.guard_rule(
    "no bidder is newly shown a rival's name unless a lead confirms it",
    mentions_are_confirmed(before, after, tx, reader),
  )
}

// This is about the drafts that the change releases. A former name or a guess is left to the next
// rule.
fn drafts_have_no_current_name_as_written(before: State, after: State, reader: Reader) -> Bool {
  var drafts = Set<SheetKey>()
  _ = after.releases.all_changes(before.releases, ((plane_id, sheet_id, _), _, _) => {
    if not before.is_released(plane_id, sheet_id) { _ = drafts.add((plane_id, sheet_id)) }
    true
  })

  for (plane_id, sheet_id) in drafts {
    names = mentions.names_in(after, reader, plane_id, :sheet(sheet_id))
    if not names.all(name => name.is_former or name.is_guess) { return false }
  }

  true
}

fn mentions_are_confirmed(before: State, after: State, tx: Tx, reader: Reader) -> Bool {
  recorded = newly_recorded(before, after, tx)
  newly_shown(before, after).all((plane_id, showings) => {
    mentions.among(after, reader, plane_id, showings).all(mention => {
      line = Change.confirmed(mention.shown.bidder_id, Private(seller, mention))
      tx.role >= Role.lead.rank() and recorded.has((plane_id, line))
    })
  })
}

// What the change puts in bidders' rooms, by plane. This goes by the rows, whatever step made them.
fn newly_shown(before: State, after: State) -> Map<Text, List<Showing>> {
  var shown = Map<Text, List<Showing>>(), plane_ids = Set<Text>()
  _ = after.releases.all_changes(before.releases, ((plane_id, sheet_id, bidder_id), _, _) => {
    shown.get_or_insert(plane_id, []).push(Showing { passage: :sheet(sheet_id), bidder_id })
    true
  })

  _ = after.planes.all_changes(before.planes, (id, _, _) => {
    _ = plane_ids.add(id)
    true
  })

  _ = after.entries.all_changes(before.entries, ((id, _), _, _) => {
    _ = plane_ids.add(id)
    true
  })

  for id in plane_ids {
    aircraft = after.planes.get(id)?.aircraft else continue
    for bidder_id in after.onlookers(id) {
      if before.planes.get(id)?.aircraft != aircraft or not before.is_in_room(id, bidder_id) {
        shown.get_or_insert(id, []).push(Showing { passage: :details(aircraft), bidder_id })
      }
    }
  }

  shown
}
