// Decides who is emailed about an offer, a share or a payment. Each notice is saved with the change
// that causes it, and notice_mail.stet sends it afterward.
import json { Json }
import server/backend { Tx }
import server/jobs
import server/private_rows
import ./roles { Role }
import ./state { State }

// The makers hear of a cancellation as `sale_cancelled`, and the buyer as `purchase_cancelled`.
pub type News =
  | answer_wanted
  | decision_wanted
  | sale_made
  | offer_closed
  | sale_cancelled
  | purchase_cancelled

pub data Notice { offer_id: Text, recipient_id: Text, news: News }

pub Notice is Json { is_saved = true }

pub data Notices {}

pub Notices is jobs.Queue {
  name = "notices"
  Value = Notice
}

pub fn tell(edit tx: Tx, recipient_id: Str, offer_id: Str, news: News) {
  Notices {}.add(edit tx, recipient_id, Notice { offer_id, recipient_id, news })
}

// This runs for a buyer too, who mustn't learn who the makers are, so it returns nothing.
pub fn tell_makers(db: State, edit tx: Tx, quilt_id: Str, offer_id: Str, news: News) {
  stored = db.shares.get(quilt_id) else panic("every quilt has shares")
  listed = stored.read(private_rows.read_as(quilt_id)) else panic("a quilt owns its shares")
  for share in listed { tell(edit tx, share.maker_id, offer_id, news) }
}

pub fn tell_coordinators(edit tx: Tx, offer_id: Str) {
  for member in tx.members.list().items {
    if member.role >= Role.coordinator.rank() {
      tell(edit tx, member.id, offer_id, :decision_wanted)
    }
  }
}

// ## About a maker's share

pub type ShareNews = agreement_wanted | taken_off
pub data ShareNotice { quilt_id: Text, maker_id: Text, news: ShareNews }

pub ShareNotice is Json { is_saved = true }

pub data ShareNotices {}

pub ShareNotices is jobs.Queue {
  name = "share_notices"
  Value = ShareNotice
}

pub fn tell_of_share(edit tx: Tx, maker_id: Str, quilt_id: Str, news: ShareNews) {
  ShareNotices {}.add(edit tx, maker_id, ShareNotice { quilt_id, maker_id, news })
}

// ## About a payment to a maker

pub type PaymentNews = recorded | voided

// This doesn't say which payment, so its mail can't quote an amount, a note or a reason.
pub data PaymentNotice { maker_id: Text, news: PaymentNews }

pub PaymentNotice is Json { is_saved = true }

pub data PaymentNotices {}

pub PaymentNotices is jobs.Queue {
  name = "payment_notices"
  Value = PaymentNotice
}

pub fn tell_of_payment(edit tx: Tx, maker_id: Str, news: PaymentNews) {
  PaymentNotices {}.add(edit tx, maker_id, PaymentNotice { maker_id, news })
}
