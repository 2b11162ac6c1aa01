// Facts about the sale that are looked up in the saved rows.
part of state

pub fn State.naming(self, bidder_id: Str) -> Int { @renames.get(bidder_id)?.size else 0 }

pub fn State.bidder_at(self, bidder_id: Str, naming: Int) -> Private<Bidder>? {
  claim result == rules.saved_bidder_at(self, bidder_id, naming)

  if @renames.get(bidder_id) is some(renames) and 0 <= naming < renames.size {
    return renames[naming].was
  }

  @bidders.get(bidder_id)
}

pub fn State.revision(self, plane_id: Str) -> Int { @revisions.get(plane_id)?.size else 0 }

// A plane's details after that many revisions.
pub fn State.aircraft_at(self, plane_id: Str, revision: Int) -> Aircraft? {
  claim result == rules.saved_aircraft_at(self, plane_id, revision)

  if @revisions.get(plane_id) is some(revisions) and 0 <= revision < revisions.size {
    return revisions[revision].was
  }

  @planes.get(plane_id)?.aircraft
}

pub fn State.is_closed(self, plane_id: Str) -> Bool { @planes.get(plane_id)?.closing is not none }

pub fn State.is_bidding(self, plane_id: Str, bidder_id: Str) -> Bool {
  claim result == (@entries.row((plane_id, bidder_id))?.is_withdrawn == false)

  @entries.get((plane_id, bidder_id)) is some(entry) and not entry.is_withdrawn
}

// A bidder that has withdrawn only goes on seeing a plane if it has a sheet about it.
pub fn State.is_in_room(self, plane_id: Str, bidder_id: Str) -> Bool {
  @is_bidding(plane_id, bidder_id) or @has_sheet_about(plane_id, bidder_id)
}

pub fn State.has_sheet_about(self, plane_id: Str, bidder_id: Str) -> Bool {
  @releases.all_with_key(it => it.bidder, bidder_id).keys().any(key => key.0 == plane_id)
}

// The bidders whose rooms show the plane.
pub fn State.onlookers(self, plane_id: Str) -> List<Text> {
  @entries.all().under(plane_id).keys().map(key => key.1).filter(id => @is_in_room(plane_id, id))
}

pub fn State.is_released(self, plane_id: Str, sheet_id: Str) -> Bool {
  // The rules and the mutations both ask this, so only a claim would notice a mistake in it.
  claim every bidder_id: Text {
    if @releases.row((plane_id, sheet_id, bidder_id)) is not none { result }
  }

  // A sheet that wrongly counted as released would skip the search for names.
  claim if result {
    any key: ReleaseKey {
      key.0 == plane_id and key.1 == sheet_id and @releases.row(key) is not none
    }
  }

  @releases.count_under((plane_id, sheet_id)) > 0
}

pub fn State.has_releases(self, plane_id: Str) -> Bool {
  claim every key: ReleaseKey {
    if key.0 == plane_id and @releases.row(key) is not none { result }
  }

  @releases.count_under(plane_id) > 0
}

// They're in the order that they were written.
pub fn State.draft_ids(self, plane_id: Str) -> List<Text> {
  claim every key: SheetKey {
    if key.0 == plane_id and @sheets.row(key) is not none and not @is_released(key.0, key.1) {
      result.has(key.1)
    }
  }

  written = @sheets.all().under(plane_id).keys().map(key => key.1)
  written.filter(id => not @is_released(plane_id, id))
}

pub fn State.is_waiting(self, key: QuestionKey) -> Bool {
  claim result == (@questions.row(key) is not none and @outcomes.row(key) is none)

  @questions.has(key) and not @outcomes.has(key)
}
