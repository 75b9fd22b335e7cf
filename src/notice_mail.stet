// Writes and sends the letters, each person's in order. They quote no share or concession, since
// mail gets forwarded.
import error
import logging
import smtp
import server/backend { Tx }
import server/jobs { Job, Queue }
import server/mail
import server/members { Member }
import ../share/money { dollars }
import ../share/offer_status { Status }
import ./mail_settings { Mailer }
import ./notices { Deliveries, Letter, News, PaymentNews, ShareNews }
import ./offer { Offer }
import ./roles { Role }
import ./state { State, database }

// How long a letter that the relay keeps putting off may hold up the same person's later ones.
const patience = 72h

// Runs until the server stops. account_mail.send_links logs what's wrong with the settings.
pub fn send_letters() {
  (mailer, site_url) = (mail_settings.mailer(), mail_settings.site_url()) catch _ { return }
  Deliveries {}.run(
    database,
    :one_peer,
    job => send_oldest(mailer, site_url, job),
    move_on,
    options: jobs.Options { give_up: :not_ever },
  )
}

// Returns the key of the letter that it's done with. If this fails, it's called again later.
fn send_oldest(mailer: Mailer, site_url: Href, job: Job<Text>) -> (Text, Text)? {
  // Only the oldest is sent. The next is fetched just to learn whether one is waiting behind it.
  keys = database.state().outbox.all().under(job.value).limit(2).keys()
  key = copy try keys.first()
  recipient = database.members().get(job.value) else return key
  message = compose(database.state(), key, recipient, site_url) else return key
  is_holding_up_another = keys.size > 1
  is_out_of_time = is_holding_up_another and Clock.now() - job.added_at > patience
  match deliver(mailer, key.1, recipient, message) {
    :give_up(reason, _) => logging.warn("a mail was given up: {reason}")
    :retry(reason) if is_out_of_time => logging.warn("a mail was given up: {reason}")
    verdict => jobs.require_sent(verdict)
  }

  key
}

// This is saved as the job is removed, so the next letter can't set out before the last is done.
fn move_on(edit db: State, edit tx: Tx, recipient_id: Text, done: (Text, Text)?) {
  if done is some(key) { db.outbox.remove(key) }
  if db.outbox.count_under(recipient_id) > 0 {
    Deliveries {}.add(edit tx, recipient_id, recipient_id)
  }
}

data Message { subject: Text, words: Text, link: Href }

// Returns none if the letter is no longer to be sent.
fn compose(db: State, key: (Text, Text), recipient: Member, site_url: Href) -> Message? {
  if recipient.disabled { return none }
  match try db.outbox.get(key) {
    :about_offer(offer_id, news) => about_offer(db, offer_id, news, recipient, site_url)
    :about_share(quilt_id, news) => about_share(db, quilt_id, news, site_url)
    :about_payment(news) => {
      (subject, words) = payment_wording(news)
      Message { subject, words, link: "{site_url}/payments" }
    }
  }
}

fn about_offer(
  db: State,
  offer_id: Str,
  news: News,
  recipient: Member,
  site_url: Href,
) -> Message? {
  // She may have been made a maker while this waited, and it hints that a gap has been closed.
  if news is :decision_wanted and recipient.role < Role.coordinator.rank() { return none }

  saved = db.offers.get(offer_id) else panic("an offer is never removed")
  quilt = db.quilts.get(saved.terms.quilt_id) else panic("a quilt is never removed")
  if news is :answer_wanted | :decision_wanted and not saved.is_open_at(Clock.now()) { return none }

  // It's too late to announce a sale that was cancelled while this waited.
  if news is :sale_made | :offer_closed and saved.status is :cancelled { return none }

  link: Href = if news is :offer_closed | :purchase_cancelled {
    "{site_url}/my-offers"
  } else {
    "{site_url}/offers/{offer_id}"
  }

  (subject, words) = wording(news, saved, quilt.description.title)
  Message { subject, words, link }
}

fn about_share(db: State, quilt_id: Str, news: ShareNews, site_url: Href) -> Message {
  quilt = db.quilts.get(quilt_id) else panic("a quilt is never removed")
  (subject, words) = share_wording(news, quilt.description.title)

  // A quilt's own screen is open to visitors, so it wouldn't ask her to sign in.
  link: Href = if news is :agreement_wanted {
    "{site_url}/waiting"
  } else {
    "{site_url}/quilts/{quilt_id}"
  }

  Message { subject, words, link }
}

fn deliver(mailer: Mailer, key: Str, recipient: Member, message: Message) -> error.Verdict<Text> {
  address = smtp.Address.parse_international(recipient.name)
    else return :give_up(error.other("bad address"), none)
  email = smtp.Mail {
    sender: smtp.Mailbox { name: "", address: mailer.sender },
    to: [smtp.Mailbox { name: "", address }],
    subject: message.subject,
    text: "{message.words}\n\n{message.link}\n",
  }

  with mail.Transport = mailer.relay { mail.try_send(key, email) }
}

// Returns the subject and the text.
fn wording(news: News, saved: Offer, title: Str) -> (Text, Text) {
  amount = dollars(saved.terms.amount)
  match news {
    :answer_wanted => (
      "An offer on {title}",
      "A buyer has offered {amount} for {title}. Please say how much of your share you would give up, if any.",
    )
    :decision_wanted => (
      "An offer on {title} needs your decision",
      "The offer of {amount} for {title} is waiting for you to confirm or decline it.",
    )
    :sale_made =>
      ("{title} has sold", "{title} has sold for {amount}. Your final share is at this link.")
    :offer_closed =>
      ("Your offer on {title}", "You offered {amount} for {title}. {outcome(saved.status)}")
    :sale_cancelled => (
      "The sale of {title} was cancelled",
      "A coordinator has cancelled the sale of {title}, and put it back on the board.",
    )
    :purchase_cancelled => (
      "Your purchase of {title} was cancelled",
      "The collective has cancelled the sale of {title} to you.",
    )
  }
}

fn share_wording(news: ShareNews, title: Str) -> (Text, Text) {
  match news {
    :agreement_wanted => (
      "Please agree to your share of {title}",
      "A coordinator has set your share of {title}. It won't be for sale until you agree, so please sign in and look at it.",
    )
    :taken_off => (
      "You no longer have a share of {title}",
      "A coordinator has taken you off {title}. If that's a mistake, please tell her.",
    )
  }
}

fn payment_wording(news: PaymentNews) -> (Text, Text) {
  match news {
    :recorded => (
      "A payment to you was recorded",
      "A coordinator has recorded a payment to you. You can see it at this link.",
    )
    :voided => (
      "A payment to you was voided",
      "A coordinator has voided a payment to you. You can see why at this link.",
    )
  }
}

table outcome(status: Status) -> Str {
  :accepted       => "It's yours! The coordinator will write to you about payment and delivery."
  :sold_elsewhere => "We're sorry, but it has been sold to someone else."
  :taken_down     => "We're sorry, but it's no longer for sale."
  else            => "We're sorry, but the collective can't accept that."
}
