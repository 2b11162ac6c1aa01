// Gathers from the saved rows what footing.stet needs to know about a plane.
part of state

import ./access
import ./consistency { saved_sheet }
import ./footing { Arrival, Contest, Correction, Holding }

pub fn State.contest(self, plane_id: Str, plane: Plane) -> Contest {
  Contest {
    bidders: @remaining_bidders(plane_id),
    holdings: @holdings(plane_id),
    corrections: @released_corrections(plane_id),
    arrivals: @all_arrivals(),
    minimum_days: plane.minimum_days,
    askers: @askers(plane_id),
    cut_off: plane.cut_off,
    day_to_ask_start: @day_to_ask_start(plane_id),
  }
}

pub fn State.remaining_bidders(self, plane_id: Str) -> List<Text> {
  claim every bidder_id in result { @is_bidding(plane_id, bidder_id) }
  claim every key: EntryKey {
    if key.0 == plane_id and @is_bidding(key.0, key.1) { result.has(key.1) }
  }

  entered = @entries.all().under(plane_id).keys().map(key => key.1)
  entered.filter(bidder_id => @is_bidding(plane_id, bidder_id))
}

// The latest time that a remaining bidder was entered or reinstated.
fn State.day_to_ask_start(self, plane_id: Str) -> Moment? {
  claim every key: EntryKey {
    if key.0 == plane_id and @entries.row(key) is some(entry) and not entry.is_withdrawn {
      result is some(last) and entry.since <= last
    }
  }

  claim if result is some(last) {
    any bidder_id: Text {
      @entries.row((plane_id, bidder_id)) == Entry { is_withdrawn: false, since: last }
    }
  }

  @remaining_bidders(plane_id).filter_map(id => @entries.get((plane_id, id))?.since).max()
}

fn State.holdings(self, plane_id: Str) -> List<Holding> {
  claim every held in result {
    @releases.row((plane_id, held.sheet_id, held.bidder_id))?.at == held.since
  }

  claim every key: ReleaseKey {
    if key.0 == plane_id and @releases.row(key) is some(release) {
      result.has(Holding { sheet_id: key.1, bidder_id: key.2, since: release.at })
    }
  }

  @releases.all().under(plane_id).keys().map(key => {
    release = @releases.get(key) else panic("its key was just listed")
    Holding { sheet_id: key.1, bidder_id: key.2, since: release.at }
  })
}

fn State.released_corrections(self, plane_id: Str) -> List<Correction> {
  claim every fix in result {
    saved_sheet(self, (plane_id, fix.sheet_id))?.corrects == fix.original_id
      and any key: ReleaseKey {
        key.0 == plane_id and key.1 == fix.sheet_id and @releases.row(key) is not none
      }
  }

  claim every key: ReleaseKey {
    if key.0 == plane_id
        and @releases.row(key) is not none
        and saved_sheet(self, (key.0, key.1))?.corrects is some(original_id) {
      result.has(Correction { sheet_id: key.1, original_id })
    }
  }

  @sheets.all().under(plane_id).keys().filter_map(((_, sheet_id)) => {
    original_id = try access.original_of(self, plane_id, sheet_id)
    if @is_released(plane_id, sheet_id) { Correction { sheet_id, original_id } } else { none }
  })
}

fn State.all_arrivals(self) -> List<Arrival> {
  claim every it in result { @arrivals.row(it.bidder_id) == it.at }
  claim every bidder_id: Text {
    if @arrivals.row(bidder_id) is some(at) { result.has(Arrival { bidder_id, at }) }
  }

  @arrivals.all().to_list().map(((bidder_id, at)) => Arrival { bidder_id, at })
}

fn State.askers(self, plane_id: Str) -> List<Text> {
  claim every bidder_id in result {
    any key: QuestionKey {
      key.0 == plane_id and key.1 == bidder_id and @is_waiting(key)
    }
  }

  claim every key: QuestionKey {
    if key.0 == plane_id and @is_waiting(key) { result.has(key.1) }
  }

  @questions.all().under(plane_id).keys().filter(key => @is_waiting(key)).map(key => key.1)
}
