// The rules that `State.rules` holds every change to. No mutation calls these, so a slip in one of
// those can't bend its rule too. Each rule in NOTES.md names its checks.
//
// `all_changes` tests each row that changed, which is none before it's added and after it's
// removed. `open` gives a Reader for a quilt's private rows.
import server/private_rows { Private, Reader }
import server/saved_state { Tx }
import ../share/money { Amount, Price }
import ./offer { Offer }
import ./payment { Entry, Payment }
import ./roles { Role }
import ./settlement { Payout }
import ./shares { Share, Shares }
import ./state { CancelledSale, Heading, Quilt, Sale, State }

fn is_by_coordinator(tx: Tx) -> Bool { tx.role >= Role.coordinator.rank() }

// ## Accounts

pub fn names_are_own(before: State, after: State, tx: Tx) -> Bool {
  after.names.all_changes(before.names, (id, _, _) => id == tx.user_id or is_by_coordinator(tx))
}

// Every account starts as a buyer's, so only going back to that would take setting the role.
pub fn nobody_is_made_a_buyer(tx: Tx) -> Bool {
  tx.members.new_roles().all(given => given.role >= Role.maker.rank())
}

// ## Quilts

pub fn coordinators_list(before: State, after: State, tx: Tx) -> Bool {
  after.quilts.all_changes(before.quilts, (_, was, now) => {
    is_by_coordinator(tx) or is_end_of_wait(was, now)
  }) and after.shares.all_changes(before.shares, (_, _, _) => is_by_coordinator(tx))
}

// `quilts_wait_for_makers` says when this may happen.
fn is_end_of_wait(was: Quilt?, now: Quilt?) -> Bool {
  earlier = was else return false
  earlier.availability is :waiting and now == Quilt { ..earlier, availability: :for_sale }
}

pub fn prices_add_up(before: State, after: State, open: fn(Str) -> Reader) -> Bool {
  after.shares.all_changes(before.shares, (id, _, _) => price_adds_up(after, open(id)))
    and after.quilts.all_changes(before.quilts, (id, was, now) => {
      was?.price == now?.price or price_adds_up(after, open(id))
    })
}

fn price_adds_up(db: State, reader: Reader) -> Bool {
  quilt = db.quilts.get(reader.owner) else return false
  stored = db.shares.get(reader.owner) else return false
  shares = stored.read(reader) else return false
  shares.sum(share => share.amount) == quilt.price
}

pub fn shares_are_fixed(before: State, after: State) -> Bool {
  after.shares.all_changes(before.shares, (id, was, _) => {
    was is none or after.offers.count_by(it => it.quilt, id) == 0
  })
}

// ## Agreements

pub fn agreements_are_own(before: State, after: State, tx: Tx, open: fn(Str) -> Reader) -> Bool {
  all_touched_quilts(before, after, id => only_agrees_for(tx.user_id, before, after, open(id)))
}

// A share only comes to be agreed if it's this user's, and its amount is left alone.
pub fn only_agrees_for(user_id: Str, before: State, after: State, reader: Reader) -> Bool {
  shares_in(after, reader).all(share => {
    is_awaited(after, reader, share)
      or has_agreed(before, reader, share)
      or (is_listed(before, reader, share) and share.maker_id == user_id)
  })
}

pub fn agreements_stand(before: State, after: State, open: fn(Str) -> Reader) -> Bool {
  all_touched_quilts(before, after, id => keeps_agreements(before, after, open(id)))
}

pub fn keeps_agreements(before: State, after: State, reader: Reader) -> Bool {
  shares_in(after, reader).all(share => {
    not has_agreed(before, reader, share) or not is_awaited(after, reader, share)
  })
}

// Other rules say that only a quilt that's for sale takes an offer or is sold. A proof starts from
// any rows at all, so this says that no change makes a quilt's availability wrong. It's right for a
// quilt that isn't listed yet, and for one that an earlier release saved.
pub fn quilts_wait_for_makers(before: State, after: State, open: fn(Str) -> Reader) -> Bool {
  all_touched_quilts(before, after, id => {
    reader = open(id)
    waits_rightly(after, reader) or not waits_rightly(before, reader)
  })
}

pub fn waits_rightly(db: State, reader: Reader) -> Bool {
  is_anyone_awaited = shares_in(db, reader).any(share => is_awaited(db, reader, share))
  match db.quilts.get(reader.owner)?.availability {
    some(:for_sale) => not is_anyone_awaited
    some(:waiting) => is_anyone_awaited
    else => true
  }
}

fn all_touched_quilts(before: State, after: State, holds: fn(Str) -> Bool) -> Bool {
  after.quilts.all_changes(before.quilts, (id, _, _) => holds(id))
    and after.shares.all_changes(before.shares, (id, _, _) => holds(id))
    and after.awaited.all_changes(before.awaited, (id, _, _) => holds(id))
}

fn has_agreed(db: State, reader: Reader, share: Share) -> Bool {
  is_listed(db, reader, share) and not is_awaited(db, reader, share)
}

// Her jobs and her place in the list don't count.
fn is_listed(db: State, reader: Reader, share: Share) -> Bool {
  shares_in(db, reader).any(it => it.maker_id == share.maker_id and it.amount == share.amount)
}

fn is_awaited(db: State, reader: Reader, share: Share) -> Bool {
  stored = db.awaited.get(reader.owner) else return false
  stored.read(reader) is some(maker_ids) and maker_ids.has(share.maker_id)
}

fn shares_in(db: State, reader: Reader) -> List<Share> {
  stored = db.shares.get(reader.owner) else return []
  stored.read(reader) else []
}

// ## Offers

pub fn offers_are_buyers_own(before: State, after: State, tx: Tx) -> Bool {
  after.offers.all_changes(before.offers, (_, was, now) => {
    offer = now else return false
    if was is some(earlier) { earlier.terms == offer.terms } else { may_be_made(after, tx, offer) }
  })
}

fn may_be_made(db: State, tx: Tx, offer: Offer) -> Bool {
  quilt = db.quilts.get(offer.terms.quilt_id) else return false
  offer.terms.buyer_id == tx.user_id
    and tx.role < Role.maker.rank()
    and offer.status is :open
    and quilt.availability is :for_sale
    and offer.terms.amount <= quilt.price
}

pub fn offers_close_once(before: State, after: State, tx: Tx) -> Bool {
  after.offers.all_changes(before.offers, (_, was, now) => {
    (some(earlier), some(offer)) = (was, now) else return true
    is_buyer = earlier.terms.buyer_id == tx.user_id
    may_close = if offer.status is :withdrawn { is_buyer } else { is_by_coordinator(tx) }
    earlier == offer
      or (may_close and earlier.is_open_at(tx.now))
      or is_lapse(earlier, offer)
      or is_cancellation(earlier, offer)
  })
}

// `offers_lapse_on_time` says when this may happen.
fn is_lapse(earlier: Offer, offer: Offer) -> Bool {
  earlier.status is :open and offer == Offer { ..earlier, status: :lapsed }
}

// `cancelled_sales_are_kept` says when this may happen.
fn is_cancellation(earlier: Offer, offer: Offer) -> Bool {
  earlier.status is :accepted and offer == Offer { ..earlier, status: :cancelled }
}

// The seven days are written out, so that a slip in `offer_lifetime` can't change the rule too.
pub fn offers_lapse_on_time(before: State, after: State, tx: Tx) -> Bool {
  after.offers.all_changes(before.offers, (_, was, now) => {
    offer = now else return true
    if was is some(earlier) {
      earlier.status is :lapsed or offer.status is not :lapsed or tx.now >= offer.terms.lapses_at
    } else {
      offer.terms.made_at == tx.now and offer.terms.lapses_at == tx.now + 24h * 7
    }
  })
}

// This goes by the saved status, so it holds whatever the clock does. A quilt can't get an open
// offer later, since `may_be_made` wants it for sale, and a closed one stays closed.
pub fn offers_end_with_quilt(before: State, after: State) -> Bool {
  after.quilts.all_changes(before.quilts, (id, was, now) => {
    was?.availability != some(:for_sale)
      or now?.availability == some(:for_sale)
      or after.offers
        .all_with_key(it => it.quilt, id)
        .values()
        .all(offer => offer.status is not :open)
  })
}

pub fn offers_end_truthfully(before: State, after: State) -> Bool {
  after.offers.all_changes(before.offers, (_, was, now) => {
    offer = now else return true
    availability = after.quilts.get(offer.terms.quilt_id)?.availability
    was?.status == offer.status or match offer.status {
      :sold_elsewhere => availability == some(:sold)
      :taken_down => availability == some(:taken_down)
      else => true
    }
  })
}

// A buyer reads the reply, and deciding.decline claims that it's what the coordinator typed.
pub fn replies_come_with_declining(before: State, after: State) -> Bool {
  after.offers.all_changes(before.offers, (_, was, now) => {
    offer = now else return true
    offer.reply == (was?.reply else "") or offer.status is :declined
  })
}

// ## Concessions

pub fn concessions_are_own(before: State, after: State, tx: Tx) -> Bool {
  after.concessions.all_changes(before.concessions, (key, _, _) => key.1 == tx.user_id)
}

pub fn concessions_fit(before: State, after: State, tx: Tx, open: fn(Str) -> Reader) -> Bool {
  after.concessions.all_changes(before.concessions, (key, _, _) => {
    offer = after.offers.get(key.0) else return false
    offer.is_open_at(tx.now) and is_within_share(after, open(offer.terms.quilt_id), key)
  })
}

fn is_within_share(db: State, reader: Reader, key: (Text, Text)) -> Bool {
  (some(stored), some(concession)) =
    (db.shares.get(reader.owner), db.concessions.get(key)) else return false
  (some(shares), some(amount)) = (stored.read(reader), concession.read(reader)) else return false
  shares.any(share => share.maker_id == key.1 and amount <= share.amount)
}

// ## Sales
// These are about a sale as it's made. `cancelled_sales_are_kept` says when one may be removed.

pub fn sales_are_confirmed(before: State, after: State, tx: Tx, open: fn(Str) -> Reader) -> Bool {
  after.sales.all_changes(before.sales, (id, was, now) => {
    if now is none { return true }
    was is none and is_by_coordinator(tx) and is_of_open_offer(before, after, tx, open(id))
  })
}

pub fn is_of_open_offer(before: State, after: State, tx: Tx, reader: Reader) -> Bool {
  sale = sale_in(after, reader) else return false
  offer = before.offers.get(sale.offer_id) else return false
  offer.terms.quilt_id == reader.owner
    and offer.is_open_at(tx.now)
    and sale.sold_at == tx.now
    and after.offers.get(sale.offer_id)?.status == some(:accepted)
    and after.quilts.get(reader.owner)?.availability == some(:sold)
}

pub fn sold_quilts_were_for_sale(before: State, after: State) -> Bool {
  after.sales.all_changes(before.sales, (id, _, now) => {
    now is none or before.quilts.get(id)?.availability == some(:for_sale)
  })
}

pub fn buyers_are_enabled(before: State, after: State, tx: Tx) -> Bool {
  after.offers.all_changes(before.offers, (_, _, now) => {
    offer = now else return true
    offer.status is not :accepted or tx.members.get(offer.terms.buyer_id)?.disabled != true
  })
}

pub fn sales_are_recorded(before: State, after: State, open: fn(Str) -> Reader) -> Bool {
  quilts_agree = after.quilts.all_changes(before.quilts, (id, was, now) => {
    (was_sold, is_sold) = (was?.availability == some(:sold), now?.availability == some(:sold))
    was_sold == is_sold or (before.sales.has(id) == was_sold and after.sales.has(id) == is_sold)
  })

  quilts_agree and after.offers.all_changes(before.offers, (id, was, now) => {
    offer = now else return true
    was?.status == offer.status
      or offer.status is not :accepted
      or sale_in(after, open(offer.terms.quilt_id))?.offer_id == id
  })
}

pub fn nobody_loses_more(before: State, after: State, open: fn(Str) -> Reader) -> Bool {
  all_new_sales(before, after, open, (reader, sale) => keeps_to_concessions(before, reader, sale))
}

pub fn keeps_to_concessions(db: State, reader: Reader, sale: Sale) -> Bool {
  stored = db.shares.get(reader.owner) else return false
  shares = stored.read(reader) else return false
  sale.payouts.size == shares.size and every i in 0..shares.size {
    sale.payouts[i].maker_id == shares[i].maker_id
      and shares[i].amount - sale.payouts[i].amount
        <= conceded(db, reader, sale.offer_id, shares[i].maker_id)
      and sale.payouts[i].amount <= shares[i].amount
  }
}

// A maker who hasn't answered has conceded nothing.
fn conceded(db: State, reader: Reader, offer_id: Str, maker_id: Str) -> Amount {
  stored = db.concessions.get((offer_id, maker_id)) else return 0
  stored.read(reader) else 0
}

pub fn disabled_makers_lose_nothing(
  before: State,
  after: State,
  tx: Tx,
  open: fn(Str) -> Reader,
) -> Bool {
  all_new_sales(
    before,
    after,
    open,
    (reader, sale) => spares_the_disabled(before, tx, reader, sale),
  )
}

pub fn spares_the_disabled(db: State, tx: Tx, reader: Reader, sale: Sale) -> Bool {
  shares = shares_in(db, reader)
  every i in 0..shares.size {
    tx.members.get(shares[i].maker_id)?.disabled != true
      or sale.payouts.get(i)?.amount == shares[i].amount
  }
}

pub fn sales_add_up(before: State, after: State, open: fn(Str) -> Reader) -> Bool {
  all_new_sales(before, after, open, (_, sale) => {
    offer = after.offers.get(sale.offer_id) else return false
    sale.payouts.sum(payout => payout.amount) == offer.terms.amount
  })
}

pub fn sales_are_in_proportion(before: State, after: State, open: fn(Str) -> Reader) -> Bool {
  all_new_sales(before, after, open, (reader, sale) => follows_concessions(before, reader, sale))
}

pub fn follows_concessions(db: State, reader: Reader, sale: Sale) -> Bool {
  (some(stored), some(offer)) =
    (db.shares.get(reader.owner), db.offers.get(sale.offer_id)) else return false
  shares = stored.read(reader) else return false
  volunteered = shares.map(share => conceded(db, reader, sale.offer_id, share.maker_id))
  is_in_proportion(shares, volunteered, offer.terms.amount, sale.payouts)
}

// Of the payouts that add up to the price, this is true of just one list.
pub fn is_in_proportion(
  shares: Shares,
  volunteered: [Amount],
  price: Price,
  payouts: [Payout],
) -> Bool {
  if volunteered.size != shares.size or payouts.size != shares.size { return false }
  gap = shares.sum(share => share.amount.units) - price.units
  if gap == 0 { return true }

  // How much each maker was spared of gap × what she volunteered ÷ what they all did. It's counted
  // in `offered`ths of a cent, so that nothing is rounded.
  offered = volunteered.sum(amount => amount.units)
  spared = List.filled_by(shares.size, i => {
    gap * volunteered[i].units - (shares[i].amount.units - payouts[i].amount.units) * offered
  })

  // Each is less than a cent out, and no odd cent should have come from someone else.
  every i in 0..shares.size {
    -offered < spared[i] < offered and every j in 0..shares.size {
      spared[j] - spared[i] < offered or (spared[j] - spared[i] == offered and i < j)
    }
  }
}

// Buyers read the heading, and this leaves no room in it for anything from the books.
pub fn sales_keep_headings(before: State, after: State, open: fn(Str) -> Reader) -> Bool {
  all_new_sales(before, after, open, (reader, sale) => has_heading_from(before, reader.owner, sale))
}

pub fn has_heading_from(db: State, quilt_id: Str, sale: Sale) -> Bool {
  (some(quilt), some(offer)) =
    (db.quilts.get(quilt_id), db.offers.get(sale.offer_id)) else return false
  buyer = db.names.get(offer.terms.buyer_id) else ""
  sale.heading == Heading { title: quilt.description.title, buyer }
}

// Tests each sale that this change makes, with the Reader for its quilt.
fn all_new_sales(
  before: State,
  after: State,
  open: fn(Str) -> Reader,
  holds: fn(Reader, Sale) -> Bool,
) -> Bool {
  after.sales.all_changes(before.sales, (id, _, now) => {
    if now is none { return true }
    reader = open(id)
    sale_in(after, reader) is some(sale) and holds(reader, sale)
  })
}

fn sale_in(db: State, reader: Reader) -> Sale? {
  stored = try db.sales.get(reader.owner)
  stored.read(reader)
}

// ## Payments

pub fn payments_are_kept(before: State, after: State, tx: Tx, open: fn(Str) -> Reader) -> Bool {
  after.payments.all_changes(before.payments, (_, was, now) => {
    payment = opened(now, open) else return false
    if was is none {
      return payment.voided is none and is_signed(payment.recorded, tx)
    }

    // The one change that a payment can have is to be voided.
    was?.owner == now?.owner
      and opened(was, open) == Payment { ..payment, voided: none }
      and payment.voided is some(entry)
      and is_explained(entry, tx)
  })
}

// One that went in between would change the numbers of those after it.
pub fn new_payments_go_last(before: State, after: State, open: fn(Str) -> Reader) -> Bool {
  after.payments.all_changes(before.payments, (id, was, now) => {
    was is not none
      or opened(now, open)?.transfer is not some(:from_buyer(_, _))
      or before.payments.all().after(id).count() == 0
  })
}

fn is_signed(entry: Entry, tx: Tx) -> Bool {
  is_by_coordinator(tx) and entry.by == tx.user_id and entry.at == tx.now
}

fn is_explained(entry: Entry, tx: Tx) -> Bool {
  is_signed(entry, tx) and not entry.words.is_blank()
}

pub fn paid_in_adds_up(before: State, after: State, open: readonly fn(Str) -> Reader) -> Bool {
  after.payments.totals_match(
    before.payments,
    key: stored => received(stored, open(stored.owner)).0,
    amount: stored => received(stored, open(stored.owner)).1,
    totals: after.paid_in,
    totals_before: before.paid_in,
    total: paid => paid.units,
  )
}

// The sale that a payment counts toward, and the cents that it brings in.
fn received(stored: Private<Payment>, reader: Reader) -> (Text, Int) {
  payment = stored.read(reader) else return ("", 0)
  match payment.transfer {
    :from_buyer(offer_id, amount) if payment.voided is none => (offer_id, amount.units)
    else => ("", 0)
  }
}

pub fn buyers_pay_within_price(before: State, after: State) -> Bool {
  after.paid_in.all_changes(before.paid_in, (id, was, now) => {
    if (now else 0) <= (was else 0) { return true }
    offer = after.offers.get(id) else return false
    offer.status is :accepted and (now else 0) <= offer.terms.amount
  })
}

// The index `line` is unique, so one change can't pay a line twice either.
pub fn makers_are_paid_what_is_due(before: State, after: State, open: fn(Str) -> Reader) -> Bool {
  after.payments.all_changes(before.payments, (_, _, now) => {
    payment = opened(now, open) else return true
    :to_maker(maker_id, by_sale) = payment.transfer else return true
    if payment.voided is not none { return true }
    not by_sale.is_empty() and by_sale.all((offer_id, amount) => {
      is_earned(before, offer_id, maker_id, amount, open)
        and before.payments.count_by(it => it.line, (offer_id, maker_id)) == 0
    })
  })
}

// Whether this is her final share of a sale that stands, and whose whole price is in.
pub fn is_earned(
  db: State,
  offer_id: Str,
  maker_id: Str,
  amount: Price,
  open: fn(Str) -> Reader,
) -> Bool {
  offer = db.offers.get(offer_id) else return false
  sale = sale_in(db, open(offer.terms.quilt_id)) else return false
  sale.offer_id == offer_id
    and offer.status is :accepted
    and db.paid_in.get(offer_id) == offer.terms.amount
    and sale.payouts.any(payout => payout.maker_id == maker_id and payout.amount == amount)
}

pub fn paid_out_stays_paid_in(before: State, after: State) -> Bool {
  after.paid_in.all_changes(before.paid_in, (id, was, now) => {
    (now else 0) >= (was else 0) or after.payments.count_by(it => it.paid_out, id) == 0
  })
}

fn opened(row: Private<Payment>?, open: fn(Str) -> Reader) -> Payment? {
  stored = try row
  stored.read(open(stored.owner))
}

// ## Cancelled sales

// Removing a sale, recording it as cancelled and marking its offer only ever happen together.
pub fn cancelled_sales_are_kept(
  before: State,
  after: State,
  tx: Tx,
  open: fn(Str) -> Reader,
) -> Bool {
  sales_agree = after.sales.all_changes(before.sales, (id, _, now) => {
    now is not none or cancelled_offer(before, after, tx, open(id)) is not none
  })

  records_agree = after.cancelled_sales.all_changes(before.cancelled_sales, (id, was, now) => {
    was is none
      and now is some(stored)
      and cancelled_offer(before, after, tx, open(stored.owner)) == id
  })

  sales_agree and records_agree and after.offers.all_changes(before.offers, (id, _, now) => {
    offer = now else return true
    offer.status is not :cancelled
      or cancelled_offer(before, after, tx, open(offer.terms.quilt_id)) == id
  })
}

// If this change cancels the quilt's sale as it should, returns the id of that sale's offer.
pub fn cancelled_offer(before: State, after: State, tx: Tx, reader: Reader) -> Text? {
  id = (try sale_in(before, reader)).offer_id
  stored = try after.cancelled_sales.get(id)
  CancelledSale { sale, cancelled } = try stored.read(reader)
  is_right = sale_in(before, reader) == sale
    and is_explained(cancelled, tx)
    and not after.sales.has(reader.owner)
    and after.offers.get(id)?.status == some(:cancelled)
    and after.quilts.get(reader.owner)?.availability is some(:for_sale | :waiting)
    and (after.paid_in.get(id) else 0) == 0
    and after.payments.count_by(it => it.paid_out, id) == 0
  if is_right { id } else { none }
}

// ## Mail

// A letter joins the end of its recipient's line, and leaves from the front.
pub fn mail_keeps_its_order(before: State, after: State) -> Bool {
  after.outbox.all_changes(before.outbox, (key, was, now) => match (was, now) {
    (none, _) => before.outbox.all().under(key.0).after(key).count() == 0
    (_, none) => after.outbox.all().under(key.0).before(key).count() == 0
    else => was == now
  })
}
