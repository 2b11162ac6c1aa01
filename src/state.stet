// What the server saves, and the rules that it follows. Rows are held in memory, and each change is
// synced to a log on disk before the reply is sent.
import server/members
import server/private_rows { Private }
import server/saved_state
import server/store
import ../share/aircraft { Aircraft, MinimumDays }
import ../share/firm { Firm }
import ../share/wording { Wording }
import ./roles { Role }

// A form shows the message that follows each `where`.
pub type UserName = Text
  where not it.is_blank() and it.char_count() <= 100, "Enter a name of up to 100 characters."

pub data Plane { aircraft: Aircraft, minimum_days: MinimumDays }

pub data Bidder { firm: Firm }

// Which bidder a person acts for.
pub data Seat { bidder_id: Text }

// A bidder's interest in a plane. `since` is when it last joined or withdrew.
pub data Entry { is_withdrawn: Bool, since: Moment }

pub type EntryKey = (Text, Text)  // plane and bidder

pub data Sheet { wording: Wording, author_id: Text }

pub type SheetKey = (Text, Text)  // plane and sheet

// A `Private` row can only be read through access.stet.
pub type State {
  pub names: store.Table<Text, UserName> = store.Table(),           // by user id
  pub planes: store.Table<Text, Plane> = store.Table(),             // by id
  pub bidders: store.Table<Text, Private<Bidder>> = store.Table(),  // by id
  pub seats: store.Table<Text, Seat> = store.Table(),               // by user id
  pub entries: store.Table<EntryKey, Entry> = store.Table(),
  pub sheets: store.Table<SheetKey, Private<Sheet>> = store.Table(),
}

pub State is store.Tables

// Every private row belongs to the seller.
pub const seller = "seller"

pub const database = saved_state.Database<State>.new()

// Users sign in with an email address that they've shown is theirs. Their session is in a cookie.
pub const store_options: saved_state.Options = saved_state.Options {
  members: members.Options {
    token_transport: :cookie,
    names: :confirmed_emails,
    // So that a lead who leaves can be removed by another.
    top_role: Role.lead.rank(),
  },
}

pub State is saved_state.Stored {
  keeps_members = true
  keeps_jobs = true
  staff_role = Role.team.rank()  // The lowest rank for an export that takes `Staff`.

  // This runs after every change. If a rule is broken, nothing is saved. `stet prove` shows that no
  // mutation breaks a rule that has a `proved require`.
  fn rules(before: State, after: State, edit tx: saved_state.Tx) {
    // A new table won't compile until it's listed here.
    State { names, planes, bidders, seats, entries, sheets } = after
    is_team = tx.role >= Role.team.rank()

    only_own_name = names.all_changes(before.names, (user_id, _, _) => user_id == tx.user_id)
    tx.guard_rule("only the team can set someone else's name", is_team or only_own_name)

    is_sale_unchanged = planes.all_changes(before.planes, (_, _, _) => false)
      and bidders.all_changes(before.bidders, (_, _, _) => false)
      and seats.all_changes(before.seats, (_, _, _) => false)
      and entries.all_changes(before.entries, (_, _, _) => false)
      and sheets.all_changes(before.sheets, (_, _, _) => false)
    kept_team_only = tx.keeps_rule("only the team changes the sale", is_team or is_sale_unchanged)
    proved require kept_team_only

    // A seat only goes with its account, as when an invitation is withdrawn.
    stays_seated = seats.all_changes(before.seats, (user_id, old_seat, new_seat) => {
      old_seat is none or (new_seat is none and tx.members.get(user_id) is none)
    })

    tx.guard_rule("nobody moves from one bidder to another", stays_seated)
  }
}
