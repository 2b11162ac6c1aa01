// The mail about the sale, which is of three kinds: a release, a change in a firm's standing, and
// news about questions. Each person gets a mail of their own, with a link and nothing of a sheet, a
// question or a reply in it.
//
// A change queues its mail, which is sent later. So that what's queued outlasts a deploy, keep each
// queue's name and the fields of its jobs.
import error
import json { Json }
import smtp
import time
import server/backend { Tx }
import server/jobs
import server/mail
import ./access
import ./mail_settings { Mailer }
import ./state { database, State }

// `screen` is the path that its link leads to.
data Letter { user_id: Text, subject: Text, text: Text, screen: Text = "room" }

// ## Releases
// A firm's days start at a release, so it should hear of it then.

// Each job holds just a user's id.
data ReleaseNotices {}

ReleaseNotices is jobs.Queue { name = "release_notices" }

pub fn queue_release(db: State, edit tx: Tx, bidder_ids: [Text]) {
  for user_id in people_at(db, bidder_ids) { ReleaseNotices {}.add(edit tx, user_id, user_id) }
}

fn release_letter(user_id: Text) -> Letter {
  Letter {
    user_id,
    subject: "There's something new in your deal room",
    text: "The seller has released new information to your firm. You can read it here:",
  }
}

// ## A firm's standing
// A withdrawal may be a mistake, so the firm should hear of it at once.

// `asks_until` is the last time to ask that the firm's room showed just after the change.
pub data StandingNews { registration: Text, is_withdrawn: Bool, asks_until: Moment? }

data StandingNotice {
  user_id: Text,
  registration: Text,
  is_withdrawn: Bool,
  at: Moment,
  asks_until: Moment? = none,
}

StandingNotice is Json { is_saved = true }

data StandingNotices {}

StandingNotices is jobs.Queue {
  name = "standing_notices"
  Value = StandingNotice
}

pub fn queue_standing(db: State, edit tx: Tx, bidder_id: Text, news: StandingNews) {
  StandingNews { registration, is_withdrawn, asks_until } = news
  for user_id in people_at(db, [bidder_id]) {
    notice = StandingNotice { user_id, registration, is_withdrawn, at: tx.now, asks_until }
    StandingNotices {}.add(edit tx, user_id, notice)
  }
}

// It gives the time, since two mails can arrive out of order.
fn standing_letter(notice: StandingNotice) -> Letter {
  StandingNotice { user_id, registration, is_withdrawn, at, asks_until } = notice
  change = if is_withdrawn { "recorded as withdrawn from" } else { "reinstated as a bidder for" }
  asking = asks_until.map(until => "You can ask about this plane until {time.format_http(until)}. ")
  text = "Your firm is {change} {registration}, as of {time.format_http(at)}. "
    + "If that's a mistake, tell the seller's deal team at once. {asking else ""}Your room is here:"
  Letter { user_id, subject: "Your firm's standing in the sale has changed", text }
}

// ## Questions
// The team hears that one was asked, and bidders hear the rest.

pub type QuestionNews = asked | replied(registration: Text) | cut_off_set(registration: Text)

QuestionNews is Json

data QuestionNotice { user_id: Text, news: QuestionNews }

QuestionNotice is Json { is_saved = true }

data QuestionNotices {}

QuestionNotices is jobs.Queue {
  name = "question_notices"
  Value = QuestionNotice
}

pub fn queue_asked(edit tx: Tx) {
  team = tx.members.list().items.filter(member => access.is_on_team(member.role))
  for member in team {
    QuestionNotices {}.add(edit tx, member.id, QuestionNotice { user_id: member.id, news: :asked })
  }
}

pub fn queue_question_news(db: State, edit tx: Tx, bidder_ids: [Text], news: QuestionNews) {
  for user_id in people_at(db, bidder_ids) {
    QuestionNotices {}.add(edit tx, user_id, QuestionNotice { user_id, news })
  }
}

fn question_letter(notice: QuestionNotice) -> Letter {
  subject = match notice.news {
    :asked => "A bidder has asked a question"
    :replied(registration) => "The seller has replied to your firm's question about {registration}"
    :cut_off_set(registration) => "There's a new cut-off for questions about {registration}"
  }

  Letter {
    user_id: notice.user_id,
    subject,
    text: "{subject}. You can see it here:",
    screen: if notice.news is :asked { "questions" } else { "room" },
  }
}

// ## What all three share

// Their user ids. Who can sign in is only asked as each mail is sent.
fn people_at(db: State, bidder_ids: [Text]) -> List<Text> {
  var user_ids = List<Text>()
  for user_id, seat in db.seats.all().to_map() {
    if bidder_ids.has(seat.bidder_id) { user_ids.push(user_id) }
  }

  user_ids
}

// These run until the server stops.
pub fn add_senders(edit router: backend.Router) {
  router.background(() => send_from(ReleaseNotices {}, release_letter))
  router.background(() => send_from(StandingNotices {}, standing_letter))
  router.background(() => send_from(QuestionNotices {}, question_letter))
}

// `account_mail.send_links` logs what's wrong with the settings.
fn send_from<Q: jobs.Queue>(queue: Q, letter_for: pure fn(Q.Value) -> Letter) {
  (mailer, site_url) = (mail_settings.mailer(), mail_settings.site_url()) catch _ { return }
  queue.run_calls(database, :one_peer, job => send(mailer, site_url, letter_for(job.value)))
}

fn send(mailer: Mailer, site_url: Href, letter: Letter) {
  member = database.members().get(letter.user_id) else return
  if member.disabled or member.invited { return }
  address =
    smtp.Address.parse_international(member.name) else fail jobs.give_up(error.other("bad address"))
  link: Href = "{site_url}/{letter.screen}"
  message = smtp.Mail {
    sender: smtp.Mailbox { name: "", address: mailer.sender },
    to: [smtp.Mailbox { name: "", address }],
    subject: letter.subject,
    text: "{letter.text}\n\n{link}\n",
  }

  with mail.Transport = mailer.relay { jobs.require_sent(mail.try_send("", message)) }
}
