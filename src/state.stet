// What the server saves, and the rules that it follows. Rows are held in memory, and each change is
// synced to a log on disk before the reply is sent.
part state_contest
part state_facts

import server/members
import server/private_rows { Private }
import server/saved_state
import server/store
import ../share/aircraft { Aircraft, MinimumDays }
import ../share/firm { Firm }
import ../share/question { QuestionText, Reason }
import ../share/wording { Wording }
import ./consistency { is_consistent }
import ./mentions { Mention }
import ./promises
import ./roles { Role }
import ./rules

// A form shows the message that follows each `where`.
pub type UserName = Text
  where not it.is_blank() and it.char_count() <= 100, "Enter a name of up to 100 characters."

// `cut_off` is when questions about it end.
pub data Plane {
  aircraft: Aircraft,
  minimum_days: MinimumDays,
  closing: Closing? = none,
  cut_off: Moment? = none,
}

pub data Closing { at: Moment, by_id: Text }

// An edit of a plane's details.
pub data Revision { at: Moment, by_id: Text, was: Aircraft }

pub data Bidder { firm: Firm }

// A bidder's *naming* counts its renames so far. Each row that makes a line of the record has the
// naming of its day, since times can tie or go backwards.
pub data Rename { at: Moment, by_id: Text, was: Private<Bidder> }

// Which bidder a person acts for.
pub data Seat { bidder_id: Text }

// What the record needs of an arrival besides its time. An earlier build's arrivals have none.
pub data Acceptance { by_id: Text, naming: Int }

// A bidder's interest in a plane. `since` is when it was last entered, withdrawn or reinstated.
pub data Entry { is_withdrawn: Bool, since: Moment }

pub type EntryKey = (Text, Text)  // plane and bidder

pub data EntryIndexes { bidder: store.Index<Text> }

pub EntryIndexes is store.Indexes<EntryKey, Entry> {
  fn add_keys(edit self, key: EntryKey, _entry: Entry) { @bidder.add(key.1) }
}

// `corrects` is the id of an earlier sheet about the same plane.
pub data Sheet { wording: Wording, author_id: Text, corrects: Text? = none }

pub type SheetKey = (Text, Text)  // plane and sheet

// `number` counts one bidder's releases from 1. Bidders are shown it in place of any id, since the
// gaps between ids would tell them how much their rivals have been sent.
pub data Release { at: Moment, by_id: Text, number: Int, naming: Int = 0 }

pub type ReleaseKey = (Text, Text, Text)  // plane, sheet and bidder

pub data ReleaseIndexes { bidder: store.Index<Text> }

pub ReleaseIndexes is store.Indexes<ReleaseKey, Release> {
  fn add_keys(edit self, key: ReleaseKey, _release: Release) { @bidder.add(key.2) }
}

// When a bidder first opened a sheet.
pub data Reading { at: Moment, naming: Int = 0 }

// `order` counts the whole sale's questions, since times can tie. No bidder is shown it.
pub data Question { text: Private<QuestionText>, at: Moment, by_id: Text, naming: Int, order: Int }
  where text.owner == seller

// The number counts one bidder's questions about one plane, from 1.
pub type QuestionKey = (Text, Text, Int)  // plane, bidder and number

// A question is waiting until it has one of these.
pub data Outcome { fate: Fate, at: Moment, by_id: Text, naming: Int }

pub type Fate = answered(sheet_id: Text) | declined(Reason) | taken_back

// Releases and closings keep their own dates. These are the other things that bear on a close.
// `revision` counts the plane's revisions so far. The record's other rows about a plane need none,
// since they come after a release, which fixes its details.
pub data Event { at: Moment, by_id: Text, change: Change, naming: Int = 0, revision: Int = 0 }

pub type Change =
  | minimum_set(Int)
  | entered(bidder_id: Text)
  | withdrew(bidder_id: Text)
  | reinstated(bidder_id: Text)
  | confirmed(bidder_id: Text, mention: Private<Mention>)
  | cut_off_set(Moment)

pub fn Change.bidder_id(self) -> Text? {
  match self {
    :minimum_set(_) | :cut_off_set(_) => none
    :entered(id) | :withdrew(id) | :reinstated(id) | :confirmed(id, _) => id
  }
}

// A `Private` row can only be read through access.stet.
pub type State {
  pub names: store.Table<Text, UserName> = store.Table(),  // by user id
  pub planes: store.Table<Text, Plane> = store.Table(),    // by id
  // by plane id, oldest first
  pub revisions: store.Table<Text, List<Revision>> = store.Table(),
  pub bidders: store.Table<Text, Private<Bidder>> = store.Table(),  // by id
  pub renames: store.Table<Text, List<Rename>> = store.Table(),     // by bidder id, oldest first
  pub seats: store.Table<Text, Seat> = store.Table(),               // by user id
  pub arrivals: store.Table<Text, Moment> = store.Table(),          // by bidder id
  pub acceptances: store.Table<Text, Acceptance> = store.Table(),   // by bidder id
  pub entries: store.Table<EntryKey, Entry, store.InMemory, EntryIndexes> = store.Table(),
  pub sheets: store.Table<SheetKey, Private<Sheet>> = store.Table(),
  pub releases: store.Table<ReleaseKey, Release, store.InMemory, ReleaseIndexes> = store.Table(),
  pub readings: store.Table<ReleaseKey, Reading> = store.Table(),
  pub questions: store.Table<QuestionKey, Question> = store.Table(),
  // the id of the sheet to answer with
  pub choices: store.Table<QuestionKey, Text> = store.Table(),
  pub outcomes: store.Table<QuestionKey, Outcome> = store.Table(),
  pub events: store.Table<(Text, Text), Event> = store.Table(),  // by plane and id
}

pub State is store.Tables

// Every private row belongs to the seller.
pub const seller = "seller"

pub const database = saved_state.Database<State>.new()

// Users sign in with an email address that they've shown is theirs. Their session is in a cookie.
pub const store_options: saved_state.Options = saved_state.Options {
  members: members.Options {
    token_transport: :cookie,
    names: :confirmed_emails,
    // So that a lead who leaves can be removed by another.
    top_role: Role.lead.rank(),
  },
}

pub State is saved_state.Stored {
  keeps_members = true
  keeps_jobs = true
  staff_role = Role.team.rank()  // The lowest rank for an export that takes `Staff`.

  // This runs after every change. If a rule is broken, nothing is saved. Each subject has a file in
  // rules/.
  fn rules(before: State, after: State, edit tx: saved_state.Tx) {
    rules.check_people(before, after, edit tx)
    rules.check_closing(before, after, edit tx)
    rules.check_entries(before, after, edit tx)
    rules.check_arrivals(before, after, edit tx)
    rules.check_releases(before, after, edit tx)
    rules.check_cut_offs(before, after, edit tx)
    rules.check_questions(before, after, edit tx)
    rules.check_record(before, after, edit tx)
    rules.check_mentions(before, after, edit tx, private_rows.read_as(seller))

    // This follows from the rules above, so it needs no check of its own. Without a
    // `proved require` here, those in rules/ wouldn't be passed on to the mutations.
    if not tx.skips_proof {
      proved require promises.promises_stay(before, after)
    }
  }

  // This runs after `rules`, and on all the rows when a new build starts.
  fn invariants(before: State, after: State, edit checks: saved_state.Checks) {
    corrections_follow = checks.keeps_rule(
      "a bidder that has a correction has the sheet that it corrects",
      consistency.corrections_follow_originals(before, after),
    )
    proved require corrections_follow

    consistency.check_at_start(before, after, edit checks)
    proved require if is_consistent(before) and checks.have_passed() { is_consistent(after) }
  }
}

pub fn State.add_event(edit self, edit tx: saved_state.Tx, plane_id: Str, change: Change) {
  naming = if change.bidder_id() is some(id) { @naming(id) } else { 0 }
  event = Event { at: tx.now, by_id: tx.user_id, change, naming, revision: @revision(plane_id) }
  @events.insert((plane_id, tx.new_id()), event)
}

pub fn State.add_outcome(edit self, tx: saved_state.Tx, key: QuestionKey, fate: Fate) {
  @outcomes.insert(key, Outcome { fate, at: tx.now, by_id: tx.user_id, naming: @naming(key.1) })
}
