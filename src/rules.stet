// What `State.rules` asks of each row that a change touches. No mutation calls these, so a slip in
// one of those can't bend its rule too. A row is none before it's added, and after it's removed.
import server/private_rows { Reader }
import server/saved_state { Tx }
import ../share/money { Amount }
import ./offer { Offer }
import ./roles { Role }
import ./state { Sale, State }

pub fn is_by_coordinator(tx: Tx) -> Bool { tx.role >= Role.coordinator.rank() }

pub fn price_adds_up(db: State, reader: Reader) -> Bool {
  quilt = db.quilts.get(reader.owner) else return false
  stored = db.shares.get(reader.owner) else return false
  shares = stored.read(reader) else return false
  shares.sum(share => share.amount) == quilt.price
}

pub fn is_buyers_own(db: State, tx: Tx, offer: Offer) -> Bool {
  quilt = db.quilts.get(offer.terms.quilt_id) else return false
  offer.terms.buyer_id == tx.user_id
    and tx.role < Role.maker.rank()
    and offer.status is :open
    and quilt.availability is :for_sale
    and offer.terms.amount <= quilt.price
}

pub fn is_proper_closing(tx: Tx, was: Offer, offer: Offer) -> Bool {
  may_close = if offer.status is :withdrawn {
    was.terms.buyer_id == tx.user_id
  } else {
    is_by_coordinator(tx)
  }

  may_close and was.is_open_at(tx.now)
}

pub fn is_within_share(db: State, reader: Reader, key: (Text, Text)) -> Bool {
  (some(stored), some(concession)) =
    (db.shares.get(reader.owner), db.concessions.get(key)) else return false
  (some(shares), some(amount)) = (stored.read(reader), concession.read(reader)) else return false
  shares.any(share => share.maker_id == key.1 and amount <= share.amount)
}

pub fn sale_in(db: State, reader: Reader) -> Sale? {
  stored = try db.sales.get(reader.owner)
  stored.read(reader)
}

pub fn is_of_open_offer(before: State, after: State, tx: Tx, reader: Reader) -> Bool {
  sale = sale_in(after, reader) else return false
  offer = before.offers.get(sale.offer_id) else return false
  offer.terms.quilt_id == reader.owner
    and offer.is_open_at(tx.now)
    and after.offers.get(sale.offer_id)?.status == some(:accepted)
    and after.quilts.get(reader.owner)?.availability == some(:sold)
}

pub fn keeps_to_concessions(db: State, reader: Reader, sale: Sale) -> Bool {
  stored = db.shares.get(reader.owner) else return false
  shares = stored.read(reader) else return false
  sale.payouts.size == shares.size and every i in 0..shares.size {
    sale.payouts[i].maker_id == shares[i].maker_id
      and shares[i].amount - sale.payouts[i].amount
        <= conceded(db, reader, sale.offer_id, shares[i].maker_id)
      and sale.payouts[i].amount <= shares[i].amount
  }
}

// A maker who hasn't answered has conceded nothing.
fn conceded(db: State, reader: Reader, offer_id: Str, maker_id: Str) -> Amount {
  stored = db.concessions.get((offer_id, maker_id)) else return 0
  stored.read(reader) else 0
}

pub fn sale_adds_up(db: State, reader: Reader) -> Bool {
  sale = sale_in(db, reader) else return false
  offer = db.offers.get(sale.offer_id) else return false
  sale.payouts.sum(payout => payout.amount) == offer.terms.amount
}
