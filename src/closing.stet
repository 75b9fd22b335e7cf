// Closes several offers at once: when their quilt is sold or taken down, or their buyer is
// disabled.
import server/backend { Tx }
import ../share/offer_status { Status }
import ./notices
import ./offer { Offer }
import ./state { State }

// This saves any lapse that lapsing.stet hasn't reached yet, so that no offer is left open.
pub fn close_open_offers(edit db: State, edit tx: Tx, ids: List<Text>, status: Status) {
  require status is not :open
  claim if succeeds {
    every key: Text {
      if (old db).offers.row(key) is some(was) and was.status is :open and ids.has(key) {
        ended: Status = if was.is_open_at(tx.now) { status } else { :lapsed }
        db.offers.row(key) == Offer { ..was, status: ended }
      } else {
        db.offers.row(key) == (old db).offers.row(key)
      }
    }
  }

  for done, id in ids {
    // No offer changes but by being closed while it's open, or by lapsing when its time is up.
    invariant every key: Text {
      db.offers.row(key) == (old db).offers.row(key)
        or ((old db).offers.row(key) is some(was)
          and was.status is :open
          and ids.has(key)
          and db.offers.row(key)
            == Offer { ..was, status: if was.is_open_at(tx.now) { status } else { :lapsed } })
    }

    invariant every i in 0..done { db.offers.row(ids[i])?.status != some(:open) }

    other = db.offers.get(id) else continue
    if other.is_open_at(tx.now) {
      db.offers.put(id, Offer { ..other, status })
      notices.tell(edit db.outbox, edit tx, other.terms.buyer_id, :about_offer(id, :offer_closed))
    } else if other.status is :open {
      db.offers.put(id, Offer { ..other, status: :lapsed })
    }
  }
}
