// Proves that what a bidder's people are sent is made from their own rows alone. Take any two sales
// that agree on those, and differ in anything else: the rivals, their names and their people, what
// they've been sent, opened or asked, the drafts, the sheets chosen for any question, and whether a
// plane may close. The replies are then the same. Nothing calls this code.
part of room

import ./consistency { saved_firm, saved_question }
import ./state { EntryKey, QuestionKey }

// This is all that a bidder may know of a sale.
pub spec fn look_alike(one: State, other: State, bidder_id: Str) -> Bool {
  saved_firm(one, bidder_id)?.name == saved_firm(other, bidder_id)?.name
    and one.renames.row(bidder_id)?.size == other.renames.row(bidder_id)?.size
    and one.arrivals.row(bidder_id) == other.arrivals.row(bidder_id)
    and (every key: EntryKey {
      if key.1 == bidder_id {
        one.entries.row(key) == other.entries.row(key)
          and (one.entries.row(key) is none or one.planes.row(key.0) == other.planes.row(key.0))
      }
    })
    and (every key: QuestionKey {
      if key.1 == bidder_id {
        saved_question(one, key) == saved_question(other, key)
          and one.outcomes.row(key) == other.outcomes.row(key)
      }
    })
    and every key: ReleaseKey {
      if key.2 == bidder_id {
        one.releases.row(key) == other.releases.row(key)
          and one.readings.row(key) == other.readings.row(key)
          and (one.releases.row(key) is none
            or saved_sheet(one, (key.0, key.1)) == saved_sheet(other, (key.0, key.1)))
      }
    }
}

pub spec fn look_alike_to(one: State, other: State, user_id: Str) -> Bool {
  is_consistent(one)
    and is_consistent(other)
    and one.seats.row(user_id) is some(seat)
    and other.seats.row(user_id) == seat
    and look_alike(one, other, seat.bidder_id)
}

type Response<T, E> = replied(T) | refused(E)

fn response_to<T, E>(call: fn() -> T fails E) -> Response<T, E> {
  :replied(call() catch refusal { return :refused(refusal) })
}

pub fn a_room_tells_nothing_of_rivals(
  one: State,
  other: State,
  user: User,
  now: Now,
) -> ProofOnly<Bool> fails nothing {
  claim result

  key = access.own_room(one, user) catch _ {
    return proof_only(not look_alike_to(one, other, user.id))
  }

  proof if look_alike_to(one, other, user.id) { rooms_agree(one, other, key, now) }
  in_one = response_to(() => mine(user, one, now))
  in_other = response_to(() => mine(user, other, now))
  proof_only(not look_alike_to(one, other, user.id) or identical(in_one, in_other))
}

pub fn a_sheet_tells_nothing_of_rivals(
  one: State,
  other: State,
  user: User,
  number: Int,
) -> ProofOnly<Bool> fails nothing {
  claim result

  in_one = response_to(() => sheet(user, one, number))
  in_other = response_to(() => sheet(user, other, number))
  proof_only(not look_alike_to(one, other, user.id) or identical(in_one, in_other))
}

// Whether it's accepted or refused, the sales still look alike afterwards.
pub fn opening_a_sheet_tells_nothing_of_rivals(
  edit one: State,
  edit other: State,
  edit tx: Tx,
  user: User,
  number: Int,
) -> ProofOnly<Bool> fails nothing {
  claim result

  in_one = response_to(() => mark_opened(user, edit one, edit tx, number))
  in_other = response_to(() => mark_opened(user, edit other, edit tx, number))
  proof_only(
    not look_alike_to(old one, old other, user.id)
      or (identical(in_one, in_other) and look_alike_to(one, other, user.id))
  )
}

pub fn asking_tells_nothing_of_rivals(
  edit one: State,
  edit other: State,
  edit tx: Tx,
  user: User,
  registration: Text,
  text: QuestionText,
) -> ProofOnly<Bool> fails nothing {
  claim result

  key = access.own_room(one, user) catch _ {
    return proof_only(not look_alike_to(one, other, user.id))
  }

  proof if look_alike_to(one, other, user.id) { own_parts_agree(one, other, key) }
  in_one = response_to(() => ask(user, edit one, edit tx, registration, text))
  in_other = response_to(() => ask(user, edit other, edit tx, registration, text))
  proof_only(
    not look_alike_to(old one, old other, user.id)
      or (identical(in_one, in_other) and look_alike_to(one, other, user.id))
  )
}

pub fn taking_back_tells_nothing_of_rivals(
  edit one: State,
  edit other: State,
  edit tx: Tx,
  user: User,
  registration: Text,
  number: Int,
) -> ProofOnly<Bool> fails nothing {
  claim result

  key = access.own_room(one, user) catch _ {
    return proof_only(not look_alike_to(one, other, user.id))
  }

  proof if look_alike_to(one, other, user.id) { own_parts_agree(one, other, key) }
  in_one = response_to(() => take_back(user, edit one, edit tx, registration, number))
  in_other = response_to(() => take_back(user, edit other, edit tx, registration, number))
  proof_only(
    not look_alike_to(old one, old other, user.id)
      or (identical(in_one, in_other) and look_alike_to(one, other, user.id))
  )
}

// ## Lemmas

proof fn own_rows_agree(one: State, other: State, key: RoomKey) {
  require look_alike(one, other, key.bidder_id)
  claim identical(key.entries(one), key.entries(other))
  claim identical(key.releases(one), key.releases(other))

  same_members_sorted(key.entries(one), key.entries(other), (a, b) => a.0 < b.0)
  same_members_sorted(key.releases(one), key.releases(other), (a, b) => a.0 < b.0)
}

proof fn rooms_agree(one: State, other: State, key: RoomKey, now: Moment) {
  require is_consistent(one) and is_consistent(other) and look_alike(one, other, key.bidder_id)
  require one.bidders.row(key.bidder_id) is not none
  claim if room(one, key, now) returns this and room(other, key, now) returns that {
    identical(this, that)
  }

  own_parts_agree(one, other, key)
}

proof fn own_parts_agree(one: State, other: State, key: RoomKey) {
  require is_consistent(one) and is_consistent(other) and look_alike(one, other, key.bidder_id)
  claim if own_planes(one, key) returns these and own_planes(other, key) returns those {
    identical(these, those)
  }

  claim if own_sheets(one, key) returns these and own_sheets(other, key) returns those {
    identical(these, those)
  }

  own_rows_agree(one, other, key)
  prove every (entry_key, _) in key.entries(one) {
    if own_questions(one, key, entry_key.0) returns these
        and own_questions(other, key, entry_key.0) returns those {
      identical(these, those)
    }
  } by {
    own_questions_agree(one, other, key, entry_key.0)
  }
}

proof fn own_questions_agree(one: State, other: State, key: RoomKey, plane_id: Text) {
  require look_alike(one, other, key.bidder_id)
  claim if own_questions(one, key, plane_id) returns these
      and own_questions(other, key, plane_id) returns those {
    identical(these, those)
  }

  same_members_sorted(
    key.question_keys(one, plane_id),
    key.question_keys(other, plane_id),
    (a, b) => a < b,
  )
}
