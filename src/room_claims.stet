// What it means for a room to be right, in terms of the saved rows.
part of room

import ./consistency { saved_question, saved_sheet }
import ./promises { holds_open, holds_open_to_ask }
import ./state { EntryKey, QuestionKey }

// It has each plane that the bidder is bidding on or has a sheet about, and none that the bidder
// was never added to.
pub spec fn are_planes_of(planes: [RoomPlane], db: State, bidder_id: Str) -> Bool {
  (every plane in planes {
    any plane_id: Text { plane.shows(db, plane_id, bidder_id) }
  })
    and (every plane_id: Text {
      if db.is_bidding(plane_id, bidder_id) { planes.any(it => it.shows(db, plane_id, bidder_id)) }
    })
    and every key: ReleaseKey {
      if key.2 == bidder_id and db.releases.row(key) is not none {
        planes.any(it => it.shows(db, key.0, bidder_id))
      }
    }
}

// It has each sheet about the plane that was released to the bidder, and no others.
pub spec fn RoomPlane.shows(self, db: State, plane_id: Str, bidder_id: Str) -> Bool {
  plane = db.planes.row(plane_id) else return false
  entry = db.entries.row((plane_id, bidder_id)) else return false
  @aircraft == plane.aircraft
    and are_questions_of(@questions, db, plane_id, bidder_id)
    and @asking.has_the_right_time(plane.cut_off, @sheets, db.arrivals.row(bidder_id), entry.since)
    and (if @asking is :open(some(until)) {
      plane.cut_off == until or any key: ReleaseKey {
        key.0 == plane_id
          and key.2 == bidder_id
          and (holds_open(db, key, until) or holds_open_to_ask(db, key, until))
      }
    })
    and (every sheet in @sheets {
      any key: ReleaseKey {
        key.0 == plane_id and key.2 == bidder_id and sheet.shows(db, key)
      }
    })
    and (every key: ReleaseKey {
      if key.0 == plane_id and key.2 == bidder_id and db.releases.row(key) is not none {
        any sheet in @sheets { sheet.shows(db, key) }
      }
    })
    and match @standing {
      :withdrawn => entry.is_withdrawn
      :closed(at) => not entry.is_withdrawn and plane.closing?.at == at
      :open(none) => not entry.is_withdrawn and plane.closing is none
      :open(some(until)) => not entry.is_withdrawn
        and plane.closing is none
        and any key: ReleaseKey {
          key.0 == plane_id and key.2 == bidder_id and holds_open(db, key, until)
        }
    }
}

// It's the latest of the cut-off and 24 hours after each of the firm's first sheet, its arrival and
// when it was last entered or reinstated. So a reinstatement can't make it earlier than the others.
pub spec fn Asking.has_the_right_time(
  self,
  cut_off: Moment?,
  sheets: [RoomSheet],
  arrived: Moment?,
  joined: Moment,
) -> Bool {
  a_day_to_ask = 24h  // It isn't `footing.day_to_ask`, which this judges.
  match self {
    :open(none) => cut_off is none
    :open(some(until)) | :too_late(until) => cut_off is some(at) and any first in sheets {
      (every sheet in sheets { first.released_at <= sheet.released_at })
        and until == max(
          max(at, first.released_at + a_day_to_ask),
          max((arrived else joined) + a_day_to_ask, joined + a_day_to_ask),
        )
    }
    :needs_a_sheet | :used_up | :over => true
  }
}

pub spec fn RoomSheet.shows(self, db: State, key: ReleaseKey) -> Bool {
  release = db.releases.row(key) else return false
  sheet = saved_sheet(db, (key.0, key.1)) else return false
  @number == release.number
    and @released_at == release.at
    and @wording == sheet.wording
    and @is_new == (db.readings.row(key) is none)
    and match sheet.corrects {
      some(original) =>
        @corrects is some(number) and db.releases.row((key.0, original, key.2))?.number == number
      none => @corrects is none
    }
}

// They're each question that the bidder has asked about the plane, and no others.
pub spec fn are_questions_of(
  shown: [RoomQuestion],
  db: State,
  plane_id: Str,
  bidder_id: Str,
) -> Bool {
  (every question in shown { question.shows(db, (plane_id, bidder_id, question.number)) })
    and every key: QuestionKey {
      if key.0 == plane_id and key.1 == bidder_id and db.questions.row(key) is not none {
        any question in shown { question.number == key.2 }
      }
    }
}

pub spec fn RoomQuestion.shows(self, db: State, key: QuestionKey) -> Bool {
  (text, asked_at) = saved_question(db, key) else return false
  @number == key.2
    and @text == text
    and @asked_at == asked_at
    and match db.outcomes.row(key)?.fate {
      none => @status is :waiting
      some(:answered(sheet_id)) =>
        @status is :answered(number) and db.releases.row((key.0, sheet_id, key.1))?.number == number
      some(:declined(reason)) => @status == :declined(reason)
      some(:taken_back) => @status is :taken_back
    }
}

// ## The steps from the saved rows to a room

spec fn are_own_planes(db: State, bidder_id: Str, planes: [OwnPlane]) -> Bool {
  (every own in planes {
    db.entries.row((own.id, bidder_id))?.is_withdrawn == own.is_withdrawn
      and db.entries.row((own.id, bidder_id))?.since == own.since
      and db.planes.row(own.id) == own.plane
      and db.arrivals.row(bidder_id) == own.arrived_at
      and are_questions_of(own.questions, db, own.id, bidder_id)
  })
    and every key: EntryKey {
      if key.1 == bidder_id and db.entries.row(key) is not none {
        any own in planes { own.id == key.0 }
      }
    }
}

spec fn are_own_sheets(db: State, bidder_id: Str, sheets: [OwnSheet]) -> Bool {
  (every own in sheets {
    any key: ReleaseKey {
      key.0 == own.plane_id and key.2 == bidder_id and own.sheet.shows(db, key)
    }
  })
    and every key: ReleaseKey {
      if key.2 == bidder_id and db.releases.row(key) is not none {
        any own in sheets { own.plane_id == key.0 and own.sheet.shows(db, key) }
      }
    }
}

spec fn is_arranged_from(shown: [RoomPlane], planes: [OwnPlane], sheets: [OwnSheet]) -> Bool {
  (every plane in shown {
    any own in planes { plane.is_made_of(own, sheets) }
  })
    and every own in planes {
      if not own.is_withdrawn or (any it in sheets { it.plane_id == own.id }) {
        any plane in shown { plane.is_made_of(own, sheets) }
      }
    }
}

spec fn RoomPlane.is_made_of(self, own: OwnPlane, sheets: [OwnSheet]) -> Bool {
  @aircraft == own.plane.aircraft
    and @questions == own.questions
    and @asking.ends_before_any_close(own, @sheets)
    and @asking.has_the_right_time(own.plane.cut_off, @sheets, own.arrived_at, own.since)
    and (every sheet in @sheets {
      any it in sheets { it.plane_id == own.id and it.sheet == sheet }
    })
    and (every it in sheets {
      if it.plane_id == own.id { @sheets.has(it.sheet) }
    })
    and match @standing {
      :withdrawn => own.is_withdrawn
      :closed(at) => not own.is_withdrawn and own.plane.closing?.at == at
      :open(none) => not own.is_withdrawn and own.plane.closing is none
      :open(some(until)) => not own.is_withdrawn
        and own.plane.closing is none
        and any sheet in @sheets {
          is_within_minimum(until, own.plane, sheet.released_at, own.arrived_at)
        }
    }
}

spec fn Asking.ends_before_any_close(self, own: OwnPlane, sheets: [RoomSheet]) -> Bool {
  if self is :open(some(until)) {
    own.plane.cut_off == until or any sheet in sheets {
      is_within_minimum(until, own.plane, sheet.released_at, own.arrived_at)
        or (own.plane.cut_off is not none
          and not own.is_withdrawn
          and until.micros() <= own.since.micros() + 86_400_000_000)
    }
  }
}

proof fn arranged_planes_are_true(
  db: State,
  bidder_id: Text,
  planes: [OwnPlane],
  sheets: [OwnSheet],
  shown: [RoomPlane],
) {
  require is_consistent(db)
    and are_own_planes(db, bidder_id, planes)
    and are_own_sheets(db, bidder_id, sheets)
  require is_arranged_from(shown, planes, sheets)
  claim are_planes_of(shown, db, bidder_id)

  prove every own in planes {
    every plane in shown {
      if plane.is_made_of(own, sheets) { plane.shows(db, own.id, bidder_id) }
    }
  }
}
