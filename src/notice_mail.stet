// Writes and sends the notices. They quote no share or concession, since mail gets forwarded.
import error
import smtp
import server/jobs { Queue }
import server/mail
import server/members { Member }
import ../share/money { dollars }
import ./mail_settings { Mailer }
import ./notices {
  News, Notice, Notices, PaymentNews, PaymentNotice, PaymentNotices, ShareNews, ShareNotice,
  ShareNotices,
}
import ./offer { Offer, Status }
import ./roles { Role }
import ./state { database }

// Runs until the server stops. account_mail.send_links logs what's wrong with the settings.
pub fn send_notices() {
  (mailer, site_url) = (mail_settings.mailer(), mail_settings.site_url()) catch _ { return }
  Notices {}.run_calls(database, :one_peer, job => send(mailer, site_url, job))
}

// If this fails, it's called again later.
fn send(mailer: Mailer, site_url: Href, job: jobs.Job<Notice>) {
  Notice { offer_id, recipient_id, news } = job.value
  recipient = database.members().get(recipient_id) else return
  if recipient.disabled { return }

  // She may have been made a maker while this waited, and it hints that a gap has been closed.
  if news is :decision_wanted and recipient.role < Role.coordinator.rank() { return }

  db = database.state()
  saved = db.offers.get(offer_id) else panic("an offer is never removed")
  quilt = db.quilts.get(saved.terms.quilt_id) else panic("a quilt is never removed")
  if news is :answer_wanted | :decision_wanted and not saved.is_open_at(Clock.now()) { return }

  // It's too late to announce a sale that was cancelled while this waited.
  if news is :sale_made | :offer_closed and saved.status is :cancelled { return }

  link: Href = if news is :offer_closed | :purchase_cancelled {
    "{site_url}/my-offers"
  } else {
    "{site_url}/offers/{offer_id}"
  }

  (subject, words) = wording(news, saved, quilt.description.title)
  deliver(mailer, job.idempotency_key, recipient, subject, words, link)
}

// Runs until the server stops.
pub fn send_share_notices() {
  (mailer, site_url) = (mail_settings.mailer(), mail_settings.site_url()) catch _ { return }
  ShareNotices {}.run_calls(database, :one_peer, job => send_about_share(mailer, site_url, job))
}

fn send_about_share(mailer: Mailer, site_url: Href, job: jobs.Job<ShareNotice>) {
  ShareNotice { quilt_id, maker_id, news } = job.value
  maker = database.members().get(maker_id) else return
  if maker.disabled { return }
  quilt = database.state().quilts.get(quilt_id) else panic("a quilt is never removed")
  (subject, words) = share_wording(news, quilt.description.title)

  // A quilt's own screen is open to visitors, so it wouldn't ask her to sign in.
  link: Href = if news is :agreement_wanted {
    "{site_url}/waiting"
  } else {
    "{site_url}/quilts/{quilt_id}"
  }

  deliver(mailer, job.idempotency_key, maker, subject, words, link)
}

// Runs until the server stops.
pub fn send_payment_notices() {
  (mailer, site_url) = (mail_settings.mailer(), mail_settings.site_url()) catch _ { return }
  PaymentNotices {}.run_calls(database, :one_peer, job => send_about_payment(mailer, site_url, job))
}

fn send_about_payment(mailer: Mailer, site_url: Href, job: jobs.Job<PaymentNotice>) {
  maker = database.members().get(job.value.maker_id) else return
  if maker.disabled { return }
  (subject, words) = payment_wording(job.value.news)
  deliver(mailer, job.idempotency_key, maker, subject, words, "{site_url}/payments")
}

fn deliver(mailer: Mailer, key: Str, recipient: Member, subject: Str, words: Str, link: Href) {
  address = smtp.Address.parse_international(recipient.name)
    else fail jobs.give_up(error.other("bad address"))
  message = smtp.Mail {
    sender: smtp.Mailbox { name: "", address: mailer.sender },
    to: [smtp.Mailbox { name: "", address }],
    subject,
    text: "{words}\n\n{link}\n",
  }

  with mail.Transport = mailer.relay { jobs.require_sent(mail.try_send(key, message)) }
}

// Returns the subject and the text.
fn wording(news: News, saved: Offer, title: Str) -> (Text, Text) {
  amount = dollars(saved.terms.amount)
  match news {
    :answer_wanted => (
      "An offer on {title}",
      "A buyer has offered {amount} for {title}. Please say how much of your share you would give up, if any.",
    )
    :decision_wanted => (
      "An offer on {title} needs your decision",
      "The offer of {amount} for {title} is waiting for you to confirm or decline it.",
    )
    :sale_made =>
      ("{title} has sold", "{title} has sold for {amount}. Your final share is at this link.")
    :offer_closed =>
      ("Your offer on {title}", "You offered {amount} for {title}. {outcome(saved.status)}")
    :sale_cancelled => (
      "The sale of {title} was cancelled",
      "A coordinator has cancelled the sale of {title}, and put it back on the board.",
    )
    :purchase_cancelled => (
      "Your purchase of {title} was cancelled",
      "The collective has cancelled the sale of {title} to you.",
    )
  }
}

fn share_wording(news: ShareNews, title: Str) -> (Text, Text) {
  match news {
    :agreement_wanted => (
      "Please agree to your share of {title}",
      "A coordinator has set your share of {title}. It won't be for sale until you agree, so please sign in and look at it.",
    )
    :taken_off => (
      "You no longer have a share of {title}",
      "A coordinator has taken you off {title}. If that's a mistake, please tell her.",
    )
  }
}

fn payment_wording(news: PaymentNews) -> (Text, Text) {
  match news {
    :recorded => (
      "A payment to you was recorded",
      "A coordinator has recorded a payment to you. You can see it at this link.",
    )
    :voided => (
      "A payment to you was voided",
      "A coordinator has voided a payment to you. You can see why at this link.",
    )
  }
}

table outcome(status: Status) -> Str {
  :accepted       => "It's yours! The coordinator will write to you about payment and delivery."
  :sold_elsewhere => "We're sorry, but it has been sold to someone else."
  :taken_down     => "We're sorry, but it's no longer for sale."
  else            => "We're sorry, but the collective can't accept that."
}
