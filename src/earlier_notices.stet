// The three queues in which releases before the outbox kept their mail. Nothing adds to them now.
import json { Json }
import server/backend { Tx }
import server/jobs { Job, Queue }
import server/rules
import ./notices { Letter, News, PaymentNews, ShareNews }
import ./state { database }

data Notice { offer_id: Text, recipient_id: Text, news: News }
data ShareNotice { quilt_id: Text, maker_id: Text, news: ShareNews }
data PaymentNotice { maker_id: Text, news: PaymentNews }

Notice is Json { is_saved = true }
ShareNotice is Json { is_saved = true }
PaymentNotice is Json { is_saved = true }

data Notices {}
data ShareNotices {}
data PaymentNotices {}

Notices is Queue {
  name = "notices"
  Value = Notice
}

ShareNotices is Queue {
  name = "share_notices"
  Value = ShareNotice
}

PaymentNotices is Queue {
  name = "payment_notices"
  Value = PaymentNotice
}

// Call this before serving, so that their mail goes ahead of any that's new.
pub fn move_to_outbox() {
  database.change(rules.no_caller(), (db, tx) => {
    for member in tx.members.list().items {
      for (_, letter) in take_letters(edit tx, member.id).sorted_by(held => held.0) {
        notices.tell(edit db.outbox, edit tx, member.id, letter)
      }
    }
  })
}

// Each comes with the time that it was queued.
fn take_letters(edit tx: Tx, id: Str) -> List<(Moment, Letter)> {
  var held = List<(Moment, Letter)>()
  while take_job(Notices {}, edit tx, id) is some(job) {
    held.push((job.added_at, :about_offer(job.value.offer_id, job.value.news)))
  }

  while take_job(ShareNotices {}, edit tx, id) is some(job) {
    held.push((job.added_at, :about_share(job.value.quilt_id, job.value.news)))
  }

  while take_job(PaymentNotices {}, edit tx, id) is some(job) {
    held.push((job.added_at, :about_payment(job.value.news)))
  }

  held
}

fn take_job<Q: Queue>(queue: Q, edit tx: Tx, owner: Str) -> Job<Q.Value>? {
  job = try queue.first_for(tx, owner)
  queue.cancel(edit tx, job)
  job
}
