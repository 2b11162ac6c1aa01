// A bidder's questions, as its people ask and see them. They name a plane by its registration,
// since a room has no ids.
part of room

import server/private_rows { Private }
import ../share/question { max_questions, QuestionText, Reason }
import ./footing { day_to_ask }
import ./notices
import ./state { Question, seller }

// Whether the firm can ask about a plane. The times are its own last time to ask, which it only has
// if there's a cut-off. It's `over` once bidding has closed or the firm has withdrawn.
pub type Asking = needs_a_sheet | open(until: Moment?) | too_late(since: Moment) | used_up | over

pub data RoomQuestion { key number: Int, text: Text, asked_at: Moment, status: Status }

// An answer is the number of a sheet in the same room. Until then nothing shows of the team's
// choice.
pub type Status = waiting | answered(Int) | declined(Reason) | taken_back

// The text isn't searched for names, since a refusal would tell the firm who its rivals are.
export mutation ask(
  user: User,
  edit db: State,
  edit tx: Tx,
  registration: Text,
  text: QuestionText,
) {
  key = access.own_room(db, user)
  (plane_id, plane) = open_plane(own_planes(db, key), own_sheets(db, key), registration, tx.now)
  check_may_ask(plane.asking)
  db.questions.insert((plane_id, key.bidder_id, plane.questions.size + 1), Question {
    text: Private(seller, text),
    at: tx.now,
    by_id: tx.user_id,
    naming: db.naming(key.bidder_id),
    order: db.questions.size(),
  })

  notices.queue_asked(edit tx)
}

export mutation take_back(
  user: User,
  edit db: State,
  edit tx: Tx,
  registration: Text,
  number: Int,
) {
  key = access.own_room(db, user)
  (plane_id, plane) = open_plane(own_planes(db, key), own_sheets(db, key), registration, tx.now)
  question = plane.questions.first_where(it => it.number == number)
    else fail calls.not_found("That question isn't in your room.")
  if question.status is not :waiting {
    fail calls.invalid("That question is no longer waiting, so it can't be taken back.")
  }

  db.add_outcome(tx, (plane_id, key.bidder_id, number), :taken_back)
}

// The time until which the room says that the firm can ask, if it gives one.
pub fn last_time_to_ask(db: State, key: RoomKey, plane_id: Str, now: Moment) -> Moment? {
  planes = own_planes(db, key)
  own = try planes.first_where(it => it.id == plane_id)
  if room_plane(own, own_sheets(db, key), now).asking is :open(until) { until } else { none }
}

// Returns its id, and how the room shows it. This isn't given the sale, so a refusal tells the firm
// no more than its room does.
fn open_plane(
  planes: [OwnPlane],
  sheets: [OwnSheet],
  registration: Str,
  now: Moment,
) -> (Text, RoomPlane) {
  missing = calls.not_found("That plane isn't in your room.")
  own = planes.first_where(it => it.plane.aircraft.registration == registration) else fail missing
  plane = room_plane(own, sheets, now)
  if not plane.is_shown() { fail missing }
  match plane.standing {
    :open(_) => (own.id, plane)
    :closed(_) => fail calls.invalid("Bidding on {registration} has closed.")
    :withdrawn => fail calls.invalid("Your firm has withdrawn from {registration}.")
  }
}

fn check_may_ask(asking: Asking) {
  fail calls.invalid(match asking {
    :open(_) => return
    :too_late(_) => "The cut-off for questions about this plane has passed."
    :needs_a_sheet => "You can ask once your firm has a sheet about this plane."
    :used_up => "Your firm has asked all {max_questions} of its questions about this plane."
    :over => "Your firm can no longer ask about this plane."
  })
}

fn asking_of(own: OwnPlane, sheets: [RoomSheet], now: Moment) -> Asking {
  claim result.ends_before_any_close(own, sheets)
  claim result.has_the_right_time(own.plane.cut_off, sheets, own.arrived_at, own.since)

  if own.is_withdrawn or own.plane.closing is not none { return :over }
  first = sheets.map(it => it.released_at).min() else return :needs_a_sheet
  if own.questions.size >= max_questions { return :used_up }
  cut_off = own.plane.cut_off else return :open(none)

  // A firm that comes late, or comes back, still gets a day. If it has never been reinstated,
  // `since` is when it was entered, which adds nothing because that came before its first sheet.
  start = if own.arrived_at is some(arrived) { max(first, arrived) } else { first }
  until = max(cut_off, max(start, own.since) + day_to_ask)
  if now < until { :open(until) } else { :too_late(until) }
}

fn own_questions(db: State, key: RoomKey, plane_id: Str) -> List<RoomQuestion> {
  spec keys = key.question_keys(db, plane_id)
  claim are_questions_of(result, db, plane_id, key.bidder_id)
  claim result.size == keys.size
    and every i, question_key in keys { result[i].shows(db, question_key) }

  key.question_keys(db, plane_id).map(((_, _, number)) => room_question(db, key, plane_id, number))
}

fn room_question(db: State, key: RoomKey, plane_id: Str, number: Int) -> RoomQuestion {
  claim result.shows(db, (plane_id, key.bidder_id, number))

  (text, asked_at) = key.question(db, plane_id, number) else panic("its key was just listed")
  status: Status = match db.outcomes.get((plane_id, key.bidder_id, number))?.fate {
    none => :waiting
    some(:answered(sheet_id)) => :answered(
      db.releases.get((plane_id, sheet_id, key.bidder_id))?.number
        else panic("a question is only answered by a sheet that its firm has")
    )
    some(:declined(reason)) => :declined(reason)
    some(:taken_back) => :taken_back
  }

  RoomQuestion { number, text, asked_at, status }
}
