// What's in the private rows, for claims to compare with. The server never runs these, so a slip in
// how it reads a row can't change a claim too.
import server/private_rows { read_as }
import ../share/money { Amount, Price }
import ../share/names
import ./numbering
import ./payment { Installment, Payment }
import ./settlement { Payout }
import ./shares { Shares }
import ./state { Sale, State }

pub spec fn name(db: State, user_id: Str) -> Text { names.plain(db.names.row(user_id) else "") }

pub spec fn shares_of(db: State, quilt_id: Str) -> Shares? {
  stored = try db.shares.row(quilt_id)
  stored.read(read_as(quilt_id))
}

pub spec fn awaited_for(db: State, quilt_id: Str) -> List<Text> {
  stored = db.awaited.row(quilt_id) else return []
  stored.read(read_as(quilt_id)) else []
}

pub spec fn sale_of(db: State, quilt_id: Str) -> Sale? {
  stored = try db.sales.row(quilt_id)
  stored.read(read_as(quilt_id))
}

// The sale that was made of this offer, whether it stands or was cancelled.
pub spec fn sale_from(db: State, offer_id: Str) -> Sale? {
  offer = try db.offers.row(offer_id)
  if offer.status is :cancelled {
    stored = try db.cancelled_sales.row(offer_id)
    return stored.read(read_as(offer.terms.quilt_id))?.sale
  }

  sale = try sale_of(db, offer.terms.quilt_id)
  if sale.offer_id == offer_id { sale } else { none }
}

pub spec fn concession(db: State, offer_id: Str, maker_id: Str) -> Amount? {
  offer = try db.offers.row(offer_id)
  stored = try db.concessions.row((offer_id, maker_id))
  stored.read(read_as(offer.terms.quilt_id))
}

// What a sale of this offer would pay, or none if its gap isn't closed. The claims on `settle` say
// what that is. The two tests are what it requires, and the rules keep any saved row from failing
// them.
pub spec fn payouts_if_sold(db: State, offer_id: Str) -> List<Payout>? {
  opaque

  offer = try db.offers.row(offer_id)
  listed = try shares_of(db, offer.terms.quilt_id)
  volunteered: List<Amount> = listed.map(share => concession(db, offer_id, share.maker_id) else 0)
  if any i in 0..listed.size { volunteered[i] > listed[i].amount } { return none }
  if not (offer.terms.amount <= shares.total(listed) <= 1_000_000) { return none }
  settlement.settle(listed, volunteered, offer.terms.amount)
}

pub spec fn payment_with(db: State, id: Str) -> Payment? {
  stored = try db.payments.row(id)
  stored.read(read_as(stored.owner))
}

// What the payment `id` pays a maker for a sale, or none if it doesn't or is void.
pub spec fn paid_to_maker(db: State, id: Str, offer_id: Str, maker_id: Str) -> Price? {
  (try payment_with(db, id)).paid_to(maker_id, offer_id)
}

pub spec fn is_maker_paid(db: State, offer_id: Str, maker_id: Str) -> Bool {
  any id: Text { paid_to_maker(db, id, offer_id, maker_id) is not none }
}

// Whether this is her final share of a sale that stands, and whose whole price is in.
pub spec fn is_earned(db: State, offer_id: Str, maker_id: Str, amount: Amount) -> Bool {
  offer = db.offers.row(offer_id) else return false
  sale = sale_from(db, offer_id) else return false
  offer.status is :accepted
    and db.paid_in.row(offer_id) == offer.terms.amount
    and sale.payouts.any(payout => payout.maker_id == maker_id and payout.amount == amount)
}

// Whether her line is Due: she has earned this, and hasn't been paid it.
pub spec fn is_due(db: State, offer_id: Str, maker_id: Str, amount: Amount) -> Bool {
  is_earned(db, offer_id, maker_id, amount)
    and not db.is_maker_paid(offer_id, maker_id)
    and not is_maker_paid(db, offer_id, maker_id)
}

pub spec fn is_from_buyer(db: State, id: Str, offer_id: Str) -> Bool {
  payment_with(db, id)?.transfer is some(:from_buyer(sale, _)) and sale == offer_id
}

// Whether this is what a receipt should say of the payment `id`. It names every field.
pub spec fn is_installment(db: State, id: Str, shown: Installment) -> Bool {
  Installment { number, at, amount, is_void } = shown
  saved = payment_with(db, id) else return false
  :from_buyer(_, received) = saved.transfer else return false
  number == min(numbering.number(db, id), numbering.most_counted)
    and at == saved.recorded.at
    and amount == received
    and is_void == (saved.voided is not none)
}

// Whether the list has each of the buyer's payments for this sale, and nothing else.
pub spec fn are_installments(db: State, offer_id: Str, listed: [Installment]) -> Bool {
  (every shown in listed {
    any id: Text {
      is_from_buyer(db, id, offer_id) and is_installment(db, id, shown)
    }
  })
    and every id: Text {
      if is_from_buyer(db, id, offer_id) {
        any shown in listed { is_installment(db, id, shown) }
      }
    }
}
