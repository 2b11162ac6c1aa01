// Whether the rivals for one plane have been told the same things, what would even them out, and
// when bidding can close. These are plain functions of plain values, and know nothing of the store.
import ../share/aircraft { MinimumDays }

// A minimum is counted in these, whatever the calendar says.
pub const day_of_minimum = 24h

// A firm that comes late, or is reinstated, can ask for this long despite the cut-off.
pub const day_to_ask = 24h

// One sheet that one bidder has been given.
pub data Holding { sheet_id: Text, bidder_id: Text, since: Moment }

// A correction that has been released to anyone, even a bidder that has since withdrawn.
pub data Correction { sheet_id: Text, original_id: Text }

// When a bidder's first person got into its room.
pub data Arrival { bidder_id: Text, at: Moment }

// This stands for an arrival whose date an earlier build didn't keep. It's before any release, so
// the bidder's days count from its releases alone.
pub const undated_arrival = Moment.epoch()

// A sheet that a bidder is owed.
pub data Gap { sheet_id: Text, bidder_id: Text }

// `bidders` are those who remain, and `askers` are those with a question that's waiting.
// `holdings`, `arrivals` and `askers` may include other bidders, who count for nothing.
// `day_to_ask_start` is the latest time that a remaining bidder was entered or reinstated, each of
// which starts a day to ask.
pub data Contest {
  bidders: List<Text>,
  holdings: List<Holding>,
  corrections: List<Correction>,
  arrivals: List<Arrival>,
  minimum_days: MinimumDays,
  askers: List<Text> = [],
  cut_off: Moment? = none,
  day_to_ask_start: Moment? = none,
}

pub fn Contest.holds(self, bidder_id: Str, sheet_id: Str) -> Bool {
  claim result
    == any held in @holdings { held.bidder_id == bidder_id and held.sheet_id == sheet_id }

  @holdings.any(held => held.bidder_id == bidder_id and held.sheet_id == sheet_id)
}

// Returns the releases that would even things out, in the order of the sheets and the bidders.
pub fn Contest.gaps(self) -> List<Gap> {
  // Each one is needed.
  claim every gap in result {
    @bidders.has(gap.bidder_id)
      and not @holds(gap.bidder_id, gap.sheet_id)
      and (@is_held(gap.sheet_id) or any fix in @corrections {
        fix.sheet_id == gap.sheet_id and @has_or_is_owed(gap.bidder_id, fix.original_id, result)
      })
  }

  // None is left out.
  claim every held in @holdings {
    every bidder_id in @bidders {
      if @bidders.has(held.bidder_id) and not @holds(bidder_id, held.sheet_id) {
        result.has(Gap { sheet_id: held.sheet_id, bidder_id })
      }
    }
  }

  claim every fix in @corrections {
    every bidder_id in @bidders {
      if @has_or_is_owed(bidder_id, fix.original_id, result) {
        @has_or_is_owed(bidder_id, fix.sheet_id, result)
      }
    }
  }

  in_play = @sheets_in_play()
  gaps = @gaps_among(in_play)
  prove every bidder_id in @bidders {
    every sheet_id: Text {
      @has_or_is_owed(bidder_id, sheet_id, gaps) == in_play.has(sheet_id)
    }
  }

  gaps
}

fn Contest.gaps_among(self, sheet_ids: [Text]) -> List<Gap> {
  claim every gap in result {
    sheet_ids.has(gap.sheet_id)
      and @bidders.has(gap.bidder_id)
      and not @holds(gap.bidder_id, gap.sheet_id)
  }

  claim every sheet_id in sheet_ids {
    every bidder_id in @bidders { @has_or_is_owed(bidder_id, sheet_id, result) }
  }

  sheet_ids.flat_map(sheet_id => {
    lacking = @bidders.filter(bidder_id => not @holds(bidder_id, sheet_id))
    lacking.map(bidder_id => Gap { sheet_id, bidder_id })
  })
}

pub fn Contest.is_even(self) -> Bool {
  claim result
    == (@has_every_correction() and every theirs in @holdings {
      if @bidders.has(theirs.bidder_id) {
        every me in @bidders { @holds(me, theirs.sheet_id) }
      }
    })

  @gaps().first() is none
}

// The sheets that at least one remaining bidder has, their corrections, and the corrections of
// those.
pub fn Contest.sheets_in_play(self) -> List<Text> {
  claim every sheet_id in result {
    @is_held(sheet_id) or (not @has_every_correction() and @corrects_one_of(sheet_id, result))
  }

  claim every fix in @corrections {
    if result.has(fix.original_id) { result.has(fix.sheet_id) }
  }

  claim every held in @holdings {
    if @bidders.has(held.bidder_id) { result.has(held.sheet_id) }
  }

  var sheet_ids = List<Text>()
  for held in @holdings {
    if @bidders.has(held.bidder_id) and not sheet_ids.has(held.sheet_id) {
      sheet_ids.push(held.sheet_id)
    }
  }

  while @corrections.any(fix => fix.is_missing_from(sheet_ids)) {
    for fix in @corrections {
      if fix.is_missing_from(sheet_ids) { sheet_ids.push(fix.sheet_id) }
    }
  }

  sheet_ids
}

fn Correction.is_missing_from(self, sheet_ids: [Text]) -> Bool {
  sheet_ids.has(@original_id) and not sheet_ids.has(@sheet_id)
}

// The time of the latest release to a remaining bidder.
pub fn Contest.latest_release(self) -> Moment? {
  claim every held in @holdings {
    if @bidders.has(held.bidder_id) { result is some(latest) and held.since <= latest }
  }

  claim if result is some(latest) {
    any held in @holdings { @bidders.has(held.bidder_id) and held.since == latest }
  }

  @holdings.filter(held => @bidders.has(held.bidder_id)).map(held => held.since).max()
}

// The remaining bidders that haven't arrived.
pub fn Contest.absent(self) -> List<Text> {
  claim every id: Text {
    result.has(id) == (@bidders.has(id) and every it in @arrivals { it.bidder_id != id })
  }

  @bidders.filter(id => not @arrivals.any(it => it.bidder_id == id))
}

// The remaining bidders that have a question waiting.
pub fn Contest.unanswered(self) -> List<Text> {
  claim every id: Text { result.has(id) == (@bidders.has(id) and @askers.has(id)) }

  @bidders.filter(id => @askers.has(id))
}

// Whether the days are running. A question doesn't stop them.
pub fn Contest.is_settled(self) -> Bool { @is_even() and @absent().first() is none }

// The latest release or the last arrival so far, whichever is later.
pub fn Contest.wait_start(self) -> Moment? {
  latest = try @latest_release()
  if @last_arrival() is some(arrived) { max(latest, arrived) } else { latest }
}

pub fn Contest.last_arrival(self) -> Moment? {
  claim every it in @arrivals {
    if @bidders.has(it.bidder_id) { result is some(last) and it.at <= last }
  }

  claim if result is some(last) {
    any it in @arrivals { @bidders.has(it.bidder_id) and it.at == last }
  }

  @arrivals.filter(it => @bidders.has(it.bidder_id)).map(it => it.at).max()
}

pub fn Contest.minimum_wait(self) -> Duration { day_of_minimum * @minimum_days }

pub fn Contest.may_close(self, now: Moment) -> Bool {
  // Bidding can close just when it's fair to: neither sooner, nor only later.
  claim result
    == (@has_begun()
      and @is_fair_at(now)
      and @has_everyone_had_time_by(now)
      and @has_no_question_waiting()
      and @is_past_cut_off(now)
      and @is_past_day_to_ask(now))

  start = @wait_start() else return false
  if not @is_settled() or @unanswered().first() is not none { return false }
  if @awaited_day_to_ask_start() is some(began) and now - began < day_to_ask { return false }
  now - start >= @minimum_wait() and not @awaits_cut_off(now)
}

pub fn Contest.awaits_cut_off(self, now: Moment) -> Bool { @cut_off is some(at) and now < at }

// A reinstated bidder is told that it has a day to ask despite the cut-off, so the close waits for
// that. A new bidder's day ends within its minimum anyway.
fn Contest.awaited_day_to_ask_start(self) -> Moment? {
  if @cut_off is none { none } else { @day_to_ask_start }
}

// This supposes that any gaps are filled, and any absent bidders arrive, at `now`, and that waiting
// questions need no further release. It's none until a remaining bidder has a sheet.
pub fn Contest.earliest_close(self, now: Moment) -> Moment? {
  claim (result is not none) == @has_begun()
  claim if result is some(date) { @is_past_cut_off(date) }

  date = try @earliest_without_day_to_ask(now)
  if @awaited_day_to_ask_start() is some(began) { max(date, began + day_to_ask) } else { date }
}

fn Contest.earliest_without_day_to_ask(self, now: Moment) -> Moment? {
  days_end = (try @days_begin(now)) + @minimum_wait()
  if @cut_off is some(at) { max(days_end, at) } else { days_end }
}

// Whether a reinstated bidder's day to ask is still running, and is what sets the earliest close.
pub fn Contest.awaits_day_to_ask(self, now: Moment) -> Bool {
  date = @earliest_close(now) else return false
  now < date and @earliest_without_day_to_ask(now) != date
}

// When the minimum began, or would begin if the bidders were all here and evened out at `now`.
pub fn Contest.days_begin(self, now: Moment) -> Moment? {
  latest = try @wait_start()
  if @is_settled() { latest } else { max(latest, now) }
}

// ## What's proved
// These spell out their own lengths of time, so that a slip in a constant above would show.

pub spec fn Contest.has_begun(self) -> Bool {
  any held in @holdings { @bidders.has(held.bidder_id) }
}

pub spec fn Contest.is_held(self, sheet_id: Str) -> Bool {
  any held in @holdings { @bidders.has(held.bidder_id) and held.sheet_id == sheet_id }
}

pub spec fn Contest.has_every_correction(self) -> Bool {
  every fix in @corrections {
    if @is_held(fix.original_id) { @is_held(fix.sheet_id) }
  }
}

pub spec fn Contest.corrects_one_of(self, sheet_id: Str, originals: [Text]) -> Bool {
  any fix in @corrections { fix.sheet_id == sheet_id and originals.has(fix.original_id) }
}

pub spec fn Contest.has_or_is_owed(self, bidder_id: Text, sheet_id: Text, gaps: [Gap]) -> Bool {
  @holds(bidder_id, sheet_id) or gaps.has(Gap { sheet_id, bidder_id })
}

// This is the bidders' side of the rule: no correction has been kept from us, whatever a rival has
// been told, I've been told too, and we've both had it for the whole minimum.
pub spec fn Contest.is_fair_at(self, now: Moment) -> Bool {
  @has_every_correction() and every theirs in @holdings {
    if @bidders.has(theirs.bidder_id) {
      now.micros() - theirs.since.micros() >= @minimum_days * 86_400_000_000
        and every me in @bidders { @holds(me, theirs.sheet_id) }
    }
  }
}

pub spec fn Contest.has_everyone_had_time_by(self, now: Moment) -> Bool {
  (every me in @bidders {
    any it in @arrivals { it.bidder_id == me }
  })
    and every it in @arrivals {
      if @bidders.has(it.bidder_id) {
        now.micros() - it.at.micros() >= @minimum_days * 86_400_000_000
      }
    }
}

pub spec fn Contest.has_no_question_waiting(self) -> Bool {
  every me in @bidders { not @askers.has(me) }
}

pub spec fn Contest.is_past_cut_off(self, now: Moment) -> Bool {
  if @cut_off is some(at) { now >= at }
}

pub spec fn Contest.is_past_day_to_ask(self, now: Moment) -> Bool {
  if @cut_off is not none and @day_to_ask_start is some(at) {
    now.micros() - at.micros() >= 86_400_000_000
  }
}

// Whether this is what `before` becomes if these releases are made at `now`, and nothing else is.
pub spec fn Contest.follows(self, before: Contest, releases: [Gap], now: Moment) -> Bool {
  @minimum_days == before.minimum_days
    and @cut_off == before.cut_off
    and @day_to_ask_start == before.day_to_ask_start
    and identical(@arrivals, before.arrivals)
    and (every fix in @corrections { before.corrections.has(fix) })
    and (every id: Text { @bidders.has(id) == before.bidders.has(id) })
    and (every held in before.holdings { @holdings.has(held) })
    and (every gap in releases {
      @holdings.has(Holding { sheet_id: gap.sheet_id, bidder_id: gap.bidder_id, since: now })
    })
    and every held in @holdings {
      before.holdings.has(held)
        or (held.since == now
          and releases.has(Gap { sheet_id: held.sheet_id, bidder_id: held.bidder_id }))
    }
}

// The bidders are then even, and their earliest close is the one that was given beforehand.
pub proof fn filling_the_gaps_is_enough(before: Contest, gaps: [Gap], now: Moment, after: Contest) {
  require gaps == before.gaps() and after.follows(before, gaps, now)
  claim after.is_even()
  claim after.earliest_close(now) == before.earliest_close(now)

  // No new sheet comes into play, and each that was in play reaches everyone.
  prove every theirs in after.holdings {
    if after.bidders.has(theirs.bidder_id) { before.sheets_in_play().has(theirs.sheet_id) }
  }

  prove every held in before.holdings { after.holds(held.bidder_id, held.sheet_id) }
  prove every gap in gaps { after.holds(gap.bidder_id, gap.sheet_id) }
  prove every sheet_id in before.sheets_in_play() {
    every me in before.bidders { after.holds(me, sheet_id) }
  }

  prove after.is_even()
  prove after.has_begun() == before.has_begun()
  prove after.last_arrival() == before.last_arrival()
  prove every id: Text { after.absent().has(id) == before.absent().has(id) }
  prove (after.absent().first() is none) == (before.absent().first() is none)

  // The wait restarts just if there was a gap to fill.
  if gaps.first() is some(gap) {
    prove after.holdings.has(Holding {
      sheet_id: gap.sheet_id,
      bidder_id: gap.bidder_id,
      since: now,
    })

    prove after.latest_release() == before.latest_release().map(latest => max(latest, now))
  } else {
    prove after.latest_release() == before.latest_release()
  }
}

// The date that's shown for uneven bidders is met if they've arrived and been evened out by the
// time that it supposes, and no question is waiting.
pub proof fn the_date_for_uneven_bidders_is_met(
  before: Contest,
  supposed: Moment,
  after: Contest,
  evened_at: Moment,
  later: Moment,
) {
  require after.is_settled() and after.earliest_close(evened_at) == before.earliest_close(evened_at)
  require after.has_no_question_waiting() and evened_at <= supposed and later.micros() < 1 << 59
  claim if before.earliest_close(supposed) is some(date) and later >= date {
    after.may_close(later)
  }
}

// Once things are settled, bidding can close from the date that's shown, and no sooner, unless a
// question is waiting.
// The last Moment, in some 18,000 years, is left out, since a later date is rounded down to it.
pub proof fn the_earliest_close_is_exact(contest: Contest, today: Moment, later: Moment) {
  require contest.is_settled() and later.micros() < 1 << 59
  claim contest.may_close(later)
    == (contest.earliest_close(today) is some(date)
      and later >= date
      and contest.has_no_question_waiting())
}
