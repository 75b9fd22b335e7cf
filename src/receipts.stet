// A sale's receipt, which is the same for its buyer and for a coordinator.
import calls
import server/backend { User }
import ../share/money { Amount, Price }
import ./access
import ./account
import ./payment { Installment }
import ./state { State }

// `payments` are oldest first.
pub data Receipt {
  title: Text,
  buyer: Text,
  sold_at: Moment,
  price: Price,
  is_cancelled: Bool,
  payments: List<Installment>,
  paid: Amount,
  owed: Amount,
}

// An outsider gets the same refusal whether or not there's such a sale.
export query one(user: User, db: State, offer_id: Text) -> Receipt {
  bought = access.find_purchase(db, user, offer_id) else fail calls.not_found()
  (terms, is_cancelled) = (bought.offer.terms, bought.offer.status is :cancelled)
  paid = db.paid_for(offer_id)
  Receipt {
    title: access.quilt(db, terms.quilt_id).description.title,
    buyer: account.name_of(db, terms.buyer_id),
    sold_at: bought.sold_at,
    price: terms.amount,
    is_cancelled,
    payments: bought.payments,
    paid,
    owed: if is_cancelled { 0 } else { terms.amount - paid },
  }
}
