// The emails that tell a bidder's people to look in their room. Their days start at a release, and
// a withdrawal may be a mistake, so they should hear of each then. Each person gets a mail of their
// own, with nothing of a sheet in it.
import error
import json { Json }
import smtp
import time
import server/backend { Tx }
import server/jobs
import server/mail
import ./mail_settings { Mailer }
import ./state { database, State }

// Each job holds a user's id, and belongs to that user.
data Notices {}

Notices is jobs.Queue { name = "release_notices" }

data StandingNotice { user_id: Text, registration: Text, is_withdrawn: Bool, at: Moment }

StandingNotice is Json { is_saved = true }

data StandingNotices {}

StandingNotices is jobs.Queue {
  name = "standing_notices"
  Value = StandingNotice
}

pub fn queue_for(db: State, edit tx: Tx, bidder_ids: [Text]) {
  for user_id, seat in db.seats.all().to_map() {
    if bidder_ids.has(seat.bidder_id) { Notices {}.add(edit tx, user_id, user_id) }
  }
}

pub fn queue_standing(
  db: State,
  edit tx: Tx,
  bidder_id: Str,
  registration: Str,
  is_withdrawn: Bool,
) {
  for user_id, seat in db.seats.all().to_map() {
    if seat.bidder_id != bidder_id { continue }
    notice = StandingNotice { user_id, registration, is_withdrawn, at: tx.now }
    StandingNotices {}.add(edit tx, user_id, notice)
  }
}

// These run until the server stops. `account_mail.send_links` logs what's wrong with the settings.
pub fn send_queued() {
  (mailer, site_url) = (mail_settings.mailer(), mail_settings.site_url()) catch _ { return }
  text = "The seller has released new information to your firm. You can read it here:"
  Notices {}.run_calls(database, :one_peer, job => {
    send(mailer, site_url, job.value, "There's something new in your deal room", text)
  })
}

pub fn send_standings() {
  (mailer, site_url) = (mail_settings.mailer(), mail_settings.site_url()) catch _ { return }
  subject = "Your firm's standing in the sale has changed"
  StandingNotices {}.run_calls(database, :one_peer, job => {
    send(mailer, site_url, job.value.user_id, subject, job.value.body())
  })
}

// It gives the time, since two mails can arrive out of order.
fn StandingNotice.body(self) -> Text {
  change = if @is_withdrawn { "recorded as withdrawn from" } else { "reinstated as a bidder for" }
  "Your firm is {change} {@registration}, as of {time.format_http(@at)}. "
    + "If that's a mistake, tell the seller's deal team at once. Your room is here:"
}

fn send(mailer: Mailer, site_url: Href, user_id: Str, subject: Str, text: Str) {
  member = database.members().get(user_id) else return
  if member.disabled or member.invited { return }
  address =
    smtp.Address.parse_international(member.name) else fail jobs.give_up(error.other("bad address"))
  link: Href = "{site_url}/room"
  message = smtp.Mail {
    sender: smtp.Mailbox { name: "", address: mailer.sender },
    to: [smtp.Mailbox { name: "", address }],
    subject,
    text: "{text}\n\n{link}\n",
  }

  with mail.Transport = mailer.relay { jobs.require_sent(mail.try_send("", message)) }
}
