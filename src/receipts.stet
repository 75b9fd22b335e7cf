// A sale's receipt, which is the same for its buyer and for a coordinator.
import calls
import server/backend { User }
import ../share/money { Amount, Price }
import ../share/names
import ./access
import ./payment { Installment }
import ./rows
import ./state { State }

// `payments` are oldest first.
pub data Receipt {
  title: Text,
  buyer: Text,
  sold_at: Moment,
  price: Price,
  is_cancelled: Bool,
  payments: List<Installment>,
  paid: Amount,
  owed: Amount,
}

// This names every field, so there's no room in one for a share, a note or a reason.
spec fn Receipt.is_true_to(self, db: State, offer_id: Str) -> Bool {
  Receipt { title, buyer, sold_at, price, is_cancelled, payments, paid, owed } = self
  sold = db.offers.row(offer_id) else return false
  sale = rows.sale_from(db, offer_id) else return false
  is_headed_rightly = if sale.heading is some(kept) {
    title == kept.title and buyer == names.plain(kept.buyer)
  } else {
    db.quilts.row(sold.terms.quilt_id)?.description.title == title
      and buyer == rows.name(db, sold.terms.buyer_id)
  }

  sold.status is :accepted | :cancelled
    and is_headed_rightly
    and sale.sold_at == sold_at
    and price == sold.terms.amount
    and is_cancelled == (sold.status is :cancelled)
    and rows.are_installments(db, offer_id, payments)
    and paid == (db.paid_in.row(offer_id) else 0)
    and if is_cancelled { owed == 0 } else { paid + owed == price }
}

// An outsider gets the same refusal whether or not there's such a sale.
export query one(user: User, db: State, offer_id: Text) -> Receipt {
  // The rank is written out, so that a slip in roles.stet can't change the claim along with the
  // code.
  claim if succeeds {
    user.role >= 5 or db.offers.row(offer_id)?.terms.buyer_id == user.id
  }

  claim if succeeds { result.is_true_to(db, offer_id) }
  claim if succeeds {
    result.paid == result.payments.sum(it => if it.is_void { 0 } else { it.amount })
  }

  bought = access.find_purchase(db, user, offer_id) else fail calls.not_found()
  (terms, is_cancelled) = (bought.offer.terms, bought.offer.status is :cancelled)
  paid = db.paid_by_buyer(offer_id)
  if paid != bought.payments.sum(it => if it.is_void { 0 } else { it.amount }) {
    panic("what a buyer has paid is the total of their payments that stand")
  }

  heading = bought.heading else db.heading_today(terms)
  Receipt {
    title: heading.title,
    buyer: names.plain(heading.buyer),
    sold_at: bought.sold_at,
    price: terms.amount,
    is_cancelled,
    payments: bought.payments,
    paid,
    owed: if is_cancelled { 0 } else { terms.amount - paid },
  }
}
