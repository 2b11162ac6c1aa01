// The emails that tell a bidder's people to look in their room. Their days start at a release, and
// a withdrawal may be a mistake, so they should hear of each then. Each person gets a mail of their
// own, with nothing of a sheet, a question or a reply in it. The team is mailed at each question.
import error
import json { Json }
import smtp
import time
import server/backend { Tx }
import server/jobs
import server/mail
import ./access
import ./mail_settings { Mailer }
import ./state { database, State }

// Each job holds a user's id, and belongs to that user.
data Notices {}

Notices is jobs.Queue { name = "release_notices" }

// `asks_until` is the last time to ask that the firm's room showed just after the change.
data StandingNotice {
  user_id: Text,
  registration: Text,
  is_withdrawn: Bool,
  at: Moment,
  asks_until: Moment? = none,
}

StandingNotice is Json { is_saved = true }

data StandingNotices {}

StandingNotices is jobs.Queue {
  name = "standing_notices"
  Value = StandingNotice
}

pub type QuestionNews = asked | replied(registration: Text) | cut_off_set(registration: Text)

QuestionNews is Json

data QuestionNotice { user_id: Text, news: QuestionNews }

QuestionNotice is Json { is_saved = true }

data QuestionNotices {}

QuestionNotices is jobs.Queue {
  name = "question_notices"
  Value = QuestionNotice
}

pub fn queue_for(db: State, edit tx: Tx, bidder_ids: [Text]) {
  for user_id, seat in db.seats.all().to_map() {
    if bidder_ids.has(seat.bidder_id) { Notices {}.add(edit tx, user_id, user_id) }
  }
}

pub fn queue_standing(
  db: State,
  edit tx: Tx,
  bidder_id: Str,
  registration: Str,
  is_withdrawn: Bool,
  asks_until: Moment?,
) {
  for user_id, seat in db.seats.all().to_map() {
    if seat.bidder_id != bidder_id { continue }
    notice = StandingNotice { user_id, registration, is_withdrawn, at: tx.now, asks_until }
    StandingNotices {}.add(edit tx, user_id, notice)
  }
}

pub fn queue_asked(edit tx: Tx) {
  team = tx.members.list().items.filter(member => access.is_on_team(member.role))
  for member in team {
    QuestionNotices {}.add(edit tx, member.id, QuestionNotice { user_id: member.id, news: :asked })
  }
}

pub fn queue_news(db: State, edit tx: Tx, bidder_ids: [Text], news: QuestionNews) {
  for user_id, seat in db.seats.all().to_map() {
    if not bidder_ids.has(seat.bidder_id) { continue }
    QuestionNotices {}.add(edit tx, user_id, QuestionNotice { user_id, news })
  }
}

// These run until the server stops. `account_mail.send_links` logs what's wrong with the settings.
pub fn send_queued() {
  (mailer, site_url) = (mail_settings.mailer(), mail_settings.site_url()) catch _ { return }
  text = "The seller has released new information to your firm. You can read it here:"
  Notices {}.run_calls(database, :one_peer, job => {
    send(mailer, "{site_url}/room", job.value, "There's something new in your deal room", text)
  })
}

pub fn send_standings() {
  (mailer, site_url) = (mail_settings.mailer(), mail_settings.site_url()) catch _ { return }
  subject = "Your firm's standing in the sale has changed"
  StandingNotices {}.run_calls(database, :one_peer, job => {
    send(mailer, "{site_url}/room", job.value.user_id, subject, job.value.body())
  })
}

pub fn send_question_news() {
  (mailer, site_url) = (mail_settings.mailer(), mail_settings.site_url()) catch _ { return }
  QuestionNotices {}.run_calls(database, :one_peer, job => {
    QuestionNotice { user_id, news } = job.value
    subject = match news {
      :asked => "A bidder has asked a question"
      :replied(registration) =>
        "The seller has replied to your firm's question about {registration}"
      :cut_off_set(registration) => "There's a new cut-off for questions about {registration}"
    }

    link: Href = if news is :asked { "{site_url}/questions" } else { "{site_url}/room" }
    send(mailer, link, user_id, subject, "{subject}. You can see it here:")
  })
}

// It gives the time, since two mails can arrive out of order.
fn StandingNotice.body(self) -> Text {
  change = if @is_withdrawn { "recorded as withdrawn from" } else { "reinstated as a bidder for" }
  asking =
    @asks_until.map(until => "You can ask about this plane until {time.format_http(until)}. ")
  "Your firm is {change} {@registration}, as of {time.format_http(@at)}. "
    + "If that's a mistake, tell the seller's deal team at once. {asking else ""}Your room is here:"
}

fn send(mailer: Mailer, link: Href, user_id: Str, subject: Str, text: Str) {
  member = database.members().get(user_id) else return
  if member.disabled or member.invited { return }
  address =
    smtp.Address.parse_international(member.name) else fail jobs.give_up(error.other("bad address"))
  message = smtp.Mail {
    sender: smtp.Mailbox { name: "", address: mailer.sender },
    to: [smtp.Mailbox { name: "", address }],
    subject,
    text: "{text}\n\n{link}\n",
  }

  with mail.Transport = mailer.relay { jobs.require_sent(mail.try_send("", message)) }
}
