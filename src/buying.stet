// What a buyer does. Nothing here opens a quilt's books, so no answer or refusal can hint at them.
import calls
import server/backend { Now, Tx, User }
import ../share/money { Amount, Price, dollars }
import ../share/offer_status { Status }
import ./access
import ./board { BoardQuilt }
import ./notices
import ./offer { Note, Offer, Terms, offer_lifetime }
import ./state { State }

// Every offer asks several people for a decision, so one buyer mustn't be able to flood them.
const offers_per_day = 10

pub data OwnOffer {
  key id: Text,
  quilt: BoardQuilt,
  amount: Price,
  note: Text,
  made_at: Moment,
  lapses_at: Moment,
  status: Status,
  reply: Text,
  paid: Amount,
}

// The newest come first.
export query mine(user: User, db: State, now: Now) -> List<OwnOffer> {
  var offers = List<OwnOffer>()
  for id, saved in access.own_offers(db, user) {
    Terms { quilt_id, amount, note, made_at, lapses_at, .. } = saved.terms
    quilt = BoardQuilt(quilt_id, access.quilt(db, quilt_id))
    status = saved.status_at(now)
    offers.push(OwnOffer {
      id,
      quilt,
      amount,
      note,
      made_at,
      lapses_at,
      status,
      reply: saved.reply,
      paid: db.paid_by_buyer(id),
    })
  }

  offers.reversed()
}

// Returns the new offer's id.
export mutation make_offer(
  user: User,
  edit db: State,
  edit tx: Tx,
  quilt_id: Text,
  amount: Price,
  note: Note = "",
) -> Text {
  claim if succeeds {
    db.offers.row(result) is some(made)
      and made.terms.quilt_id == quilt_id
      and made.terms.amount == amount
  }

  quilt = access.quilt_to_buy(db, tx, user, quilt_id)
  if amount > quilt.price {
    fail calls.invalid(
      "There's no need to offer more than {dollars(quilt.price)}.",
      field: "amount",
    )
  }

  check_may_offer_again(access.own_offers(db, user).values(), quilt_id, tx.now)
  id = tx.new_id()
  terms = Terms {
    quilt_id,
    buyer_id: user.id,
    amount,
    note,
    made_at: tx.now,
    lapses_at: tx.now + offer_lifetime,
  }

  db.offers.insert(id, Offer { terms })
  if amount < quilt.price {
    notices.tell_makers(edit db, edit tx, quilt_id, id, :answer_wanted)
  } else {
    notices.tell_coordinators(edit db.outbox, edit tx, id)
  }

  id
}

fn check_may_offer_again(earlier: [Offer], quilt_id: Str, now: Moment) {
  if earlier.any(it => it.terms.quilt_id == quilt_id and it.is_open_at(now)) {
    fail calls.invalid("You already have an offer on this quilt. Withdraw it to make another.")
  }

  if earlier.count(it => now - it.terms.made_at < 24h) >= offers_per_day {
    fail calls.invalid("You've made {offers_per_day} offers in a day. Please try again tomorrow.")
  }
}

export mutation withdraw(user: User, edit db: State, edit tx: Tx, id: Text) {
  saved = access.own_offer(db, user, id)
  access.check_open(saved, tx.now)
  db.offers.put(id, Offer { ..saved, status: :withdrawn })
}
