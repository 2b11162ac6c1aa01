// The email that tells a bidder's people to look in their room. Their days start at the release, so
// they should hear of it then. Each person gets a mail of their own, with nothing of the sheet in
// it.
import error
import smtp
import server/backend { Tx }
import server/jobs
import server/mail
import ./mail_settings { Mailer }
import ./state { database, State }

// Each job holds a user's id, and belongs to that user.
data Notices {}

Notices is jobs.Queue { name = "release_notices" }

pub fn queue_for(db: State, edit tx: Tx, bidder_ids: [Text]) {
  for user_id, seat in db.seats.all().to_map() {
    if bidder_ids.has(seat.bidder_id) { Notices {}.add(edit tx, user_id, user_id) }
  }
}

// This runs until the server stops. `account_mail.send_links` logs what's wrong with the settings.
pub fn send_queued() {
  (mailer, site_url) = (mail_settings.mailer(), mail_settings.site_url()) catch _ { return }
  Notices {}.run_calls(database, :one_peer, job => send(mailer, site_url, job.value))
}

fn send(mailer: Mailer, site_url: Href, user_id: Str) {
  member = database.members().get(user_id) else return
  if member.disabled or member.invited { return }
  address =
    smtp.Address.parse_international(member.name) else fail jobs.give_up(error.other("bad address"))
  link: Href = "{site_url}/room"
  message = smtp.Mail {
    sender: smtp.Mailbox { name: "", address: mailer.sender },
    to: [smtp.Mailbox { name: "", address }],
    subject: "There's something new in your deal room",
    text: "The seller has released new information to your firm. You can read it here:\n\n{link}\n",
  }

  with mail.Transport = mailer.relay { jobs.require_sent(mail.try_send("", message)) }
}
