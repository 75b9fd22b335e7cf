// How a coordinator cancels a sale that has fallen through.
import calls
import server/backend { Staff, Tx, User }
import server/private_rows { Private }
import ./access
import ./agreeing
import ./notices
import ./offer { Offer }
import ./payment { Entry, Reason }
import ./state { CancelledSale, Quilt, State }

// This goes by the offer, so that a screen that's out of date can't cancel the quilt's next sale.
export mutation cancel_sale(
  staff: Staff,
  edit db: State,
  edit tx: Tx,
  offer_id: Text,
  reason: Reason,
) {
  // Only this offer changes, and neither it nor its quilt is given the reason, since buyers read
  // them.
  claim db.offers.differs_only_at((old db).offers, offer_id)
  claim if succeeds {
    (old db).offers.row(offer_id) is some(was)
      and db.offers.row(offer_id) == Offer { ..was, status: :cancelled }
      and db.quilts.row(was.terms.quilt_id) is some(back)
      and (old db).quilts.row(was.terms.quilt_id) == Quilt { ..back, availability: :sold }
  }

  sold = access.standing_sale(db, User.of_staff(staff), offer_id)
  if db.paid_by_buyer(offer_id) > 0 or db.is_any_maker_paid(offer_id) {
    fail calls.invalid("That sale has payments. Void them before you cancel it.")
  }

  quilt_id = sold.offer.terms.quilt_id
  sale = sold.sale(db)
  quilt = access.quilt(db, quilt_id)
  if quilt.availability is not :sold { panic("a quilt is sold while its sale stands") }
  db.quilts.put(quilt_id, agreeing.back_on_board(db, quilt, sold.books))
  db.sales.remove(quilt_id)
  record = CancelledSale { sale, cancelled: Entry(tx, reason) }
  db.cancelled_sales.insert(offer_id, Private(quilt_id, record))
  db.offers.put(offer_id, Offer { ..sold.offer, status: :cancelled })
  notices.tell(
    edit db.outbox,
    edit tx,
    sold.offer.terms.buyer_id,
    :about_offer(offer_id, :purchase_cancelled),
  )
  notices.tell_makers(edit db, edit tx, quilt_id, offer_id, :sale_cancelled)
}
