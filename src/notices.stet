// Decides who is emailed about an offer, a share or a payment. Each letter is put in the outbox by
// the change that causes it, and notice_mail.stet sends it afterward.
import server/backend { Tx }
import server/jobs
import server/private_rows
import server/store
import ./roles { Role }
import ./state { State }

// The makers hear of a cancellation as `sale_cancelled`, and the buyer as `purchase_cancelled`.
pub type News =
  | answer_wanted
  | decision_wanted
  | sale_made
  | offer_closed
  | sale_cancelled
  | purchase_cancelled

pub type ShareNews = agreement_wanted | taken_off
pub type PaymentNews = recorded | voided

// This doesn't say which payment, so its mail can't quote an amount, a note or a reason.
pub type Letter =
  | about_offer(offer_id: Text, news: News)
  | about_share(quilt_id: Text, news: ShareNews)
  | about_payment(news: PaymentNews)

pub type Outbox = store.Table<(Text, Text), Letter>

// A queue's jobs run in any order. So each person has one job at most, which holds their id and
// sends their oldest letter.
pub data Deliveries {}

pub Deliveries is jobs.Queue { name = "deliveries" }

pub fn tell(edit outbox: Outbox, edit tx: Tx, recipient_id: Str, letter: Letter) {
  // Someone who is disabled misses this letter, which may have overtaken any that are held up.
  if tx.members.get(recipient_id)?.disabled == true {
    for key in outbox.all().under(recipient_id).keys() { outbox.remove(key) }
    return
  }

  outbox.insert((recipient_id, tx.new_id()), letter)
  if Deliveries {}.count_for(tx, recipient_id) == 0 {
    Deliveries {}.add(edit tx, recipient_id, recipient_id)
  }
}

// This runs for a buyer too, who mustn't learn who the makers are, so it returns nothing.
pub fn tell_makers(edit db: State, edit tx: Tx, quilt_id: Str, offer_id: Str, news: News) {
  stored = db.shares.get(quilt_id) else panic("every quilt has shares")
  listed = stored.read(private_rows.read_as(quilt_id)) else panic("a quilt owns its shares")
  for share in listed {
    tell(edit db.outbox, edit tx, share.maker_id, :about_offer(offer_id, news))
  }
}

pub fn tell_coordinators(edit outbox: Outbox, edit tx: Tx, offer_id: Str) {
  for member in tx.members.list().items {
    if member.role >= Role.coordinator.rank() {
      tell(edit outbox, edit tx, member.id, :about_offer(offer_id, :decision_wanted))
    }
  }
}
