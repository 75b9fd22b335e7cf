// A buyer's offer, as it's saved.
import server/store
import ../share/money { Price }
import ../share/offer_status { Status }

pub const offer_lifetime = 168h

pub type Note = Text where it.char_count() <= 500, "Keep it to 500 characters."

// What the buyer offered, which never changes.
pub data Terms {
  quilt_id: Text,
  buyer_id: Text,
  amount: Price,
  note: Note,
  made_at: Moment,
  lapses_at: Moment,
}

// `reply` is the coordinator's note to the buyer.
pub data Offer { terms: Terms, status: Status = :open, reply: Note = "" }

pub data OfferIndexes { quilt: store.Index<Text>, buyer: store.Index<Text>, lapses: store.Due }

pub OfferIndexes is store.Indexes<Text, Offer> {
  fn add_keys(edit self, _id: Text, offer: Offer) {
    @quilt.add(offer.terms.quilt_id)
    @buyer.add(offer.terms.buyer_id)
    if offer.status is :open { @lapses.add(offer.terms.lapses_at) }
  }
}

pub fn Offer.status_at(self, now: Moment) -> Status {
  claim if @status is :open {
    result == if now < @terms.lapses_at { :open } else { :lapsed }
  } else {
    result == @status
  }

  if @status is :open and now >= @terms.lapses_at { :lapsed } else { @status }
}

pub fn Offer.is_open_at(self, now: Moment) -> Bool {
  // The rules and the mutations both rely on this, so only this claim would notice a slip in it.
  claim result == (@status is :open and now < @terms.lapses_at)

  @status_at(now) is :open
}

// Says why nothing more can be done about an offer.
pub table why_closed(status: Status) -> Str? {
  :open           => none
  :lapsed         => "That offer has lapsed."
  :withdrawn      => "That offer has been withdrawn."
  :declined       => "That offer has been declined."
  :accepted       => "That offer has already been accepted."
  :sold_elsewhere => "That quilt has been sold to someone else."
  :taken_down     => "That quilt has been taken down."
  :cancelled      => "That sale has been cancelled."
}
