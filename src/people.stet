// Inviting people, and changing their accounts. The team looks after the bidders' people, and leads
// look after the team. Nobody can change their own account, so a lead is always left.
//
// Nothing here sets a password or an address, since whoever can do that can sign in as anyone, and
// read what's private to them. People choose their own passwords, by a link that's mailed to them.
import calls
import settings
import server/backend { After, Staff, Tx }
import server/members
import server/password_reset
import ./access
import ./account
import ./account { UserName }
import ./account_mail
import ./roles
import ./roles { Role }
import ./state { database, Seat, State }

// If the role went to whoever joined first, a stranger could take over a new server. If no lead
// can sign in, a new ADMIN_EMAIL adds another, who can then disable the old ones.
pub fn add_first_lead() {
  name = UserName.of("{settings.text("ADMIN_NAME") else "Deal lead"}")
    else fail settings.invalid("ADMIN_NAME", "set it to a name of up to 100 characters")

  members.add_admin_from_env_with(
    "ADMIN_EMAIL",
    "ADMIN_PASSWORD",
    database,
    Role.lead.rank(),
    (draft, admin) => { draft.state.names.insert(admin.id, name) },
  )
}

pub type Status = invited | active | disabled

pub data Person {
  key id: Text,
  name: Text,
  email: Text,
  role: Role,
  bidder_id: Text?,
  status: Status,
  may_change: Bool,
}

export query list(staff: Staff) -> List<Person> {
  db = database.state()
  _ = access.team(db, staff)
  database.members().list().items.map(member => Person {
    id: member.id,
    name: account.name_of(db, member.id),
    email: member.name,
    role: roles.with_rank(member.role),
    bidder_id: db.seats.get(member.id)?.bidder_id,
    status: if member.disabled { :disabled } else if member.invited { :invited } else { :active },
    may_change: member.id != staff.id and (access.is_lead(staff.role) or member.role < staff.role),
  })
}

// These two add a member, and mail them a link. Until they've used it, inviting them again sends a
// new one. Checking the mail settings needs a port, which a transaction can't use. So they return
// `After`, and the invitation's `save` is the transaction.
export mutation invite_to_team(
  staff: Staff,
  name: UserName,
  email: Text,
) -> After<TeamInvitation, ()> {
  access.check_is_lead(staff.role)
  account_mail.check_can_send()
  After(TeamInvitation { name, email })
}

export mutation invite_to_room(
  _: Staff,
  bidder_id: Text,
  name: UserName,
  email: Text,
) -> After<RoomInvitation, ()> {
  account_mail.check_can_send()
  After(RoomInvitation { bidder_id, name, email })
}

data TeamInvitation { name: UserName, email: Text }

TeamInvitation is backend.Change {
  fn save(self, staff: Staff, edit db: State, edit tx: Tx) {
    _ = access.team(db, staff)
    member = password_reset.invite(edit tx, @email, members.as_staff(staff), database)
    give_role(staff, db, edit tx, member.id, max(member.role, Role.team.rank()))
    db.names.put(member.id, @name)
  }
}

data RoomInvitation { bidder_id: Text, name: UserName, email: Text }

RoomInvitation is backend.Change {
  fn save(self, staff: Staff, edit db: State, edit tx: Tx) {
    _ = access.team(db, staff).bidder(db, @bidder_id)
    member = password_reset.invite(edit tx, @email, members.as_staff(staff), database)
    if access.is_on_team(member.role) {
      fail calls.invalid("They're on the deal team, so they can't act for a bidder.")
    }

    if db.seats.get(member.id) is some(seat) and seat.bidder_id != @bidder_id {
      fail calls.invalid("They've already been invited to act for another bidder.")
    }

    db.seats.put(member.id, Seat { bidder_id: @bidder_id })
    db.names.put(member.id, @name)
  }
}

// This is the only way in which an account's role changes.
pub fn give_role(staff: Staff, db: State, edit tx: Tx, user_id: Str, rank: Int) {
  claim before members.set_role(id: given_to) {
    staff.role >= Role.lead.rank() and db.seats.row(given_to) is none
  }

  access.check_is_lead(staff.role)
  if db.seats.has(user_id) {
    fail calls.invalid("They act for a bidder, so they can't be on the deal team.")
  }

  members.set_role(edit tx, user_id, rank, members.as_staff(staff), database)
}

// Removes someone who hasn't accepted, which ends their link and frees their address.
export mutation withdraw(staff: Staff, edit db: State, edit tx: Tx, id: Text) {
  _ = access.team(db, staff)
  members.withdraw_invitation(edit tx, id, members.as_staff(staff), database)
  db.names.remove(id)

  // Someone who kept their account and lost their seat could be given another.
  if tx.members.get(id) is none { db.seats.remove(id) }
}

export mutation set_lead(staff: Staff, edit db: State, edit tx: Tx, id: Text, is_lead: Bool) {
  _ = access.team(db, staff)
  role = if is_lead { Role.lead } else { Role.team }
  give_role(staff, db, edit tx, id, role.rank())
}

// For someone who has left. They're signed out and can't sign in, and their rows stay.
export mutation set_disabled(
  staff: Staff,
  edit db: State,
  edit tx: Tx,
  id: Text,
  is_disabled: Bool,
) {
  _ = access.team(db, staff)
  if is_disabled {
    members.disable(edit tx, id, members.as_staff(staff), database)
  } else {
    members.enable(edit tx, id, members.as_staff(staff), database)
  }
}
