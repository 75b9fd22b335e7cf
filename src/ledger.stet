// The payments that have been recorded.
import fields
import server/backend { Staff, User }
import ../share/money { Amount, Price, Usd }
import ./access
import ./account
import ./offer { Terms }
import ./payment { Entry, Payment }
import ./state { State }

pub data NamedEntry { by: Text, name: Text, at: Moment, words: Text }

pub NamedEntry is fields.Fields

pub fn NamedEntry.new(db: State, entry: Entry) -> NamedEntry {
  NamedEntry { by: entry.by, name: account.name_of(db, entry.by), at: entry.at, words: entry.words }
}

// What one sale has of a payment.
pub data Part { key offer_id: Text, title: Text, amount: Price }

pub type Direction = from_buyer | to_maker

// `person` is that buyer or that maker. Only a buyer's payment has a number.
pub data ListedPayment {
  key id: Text,
  number: Int?,
  direction: Direction,
  person_id: Text,
  person: Text,
  amount: Usd,
  parts: List<Part>,
  recorded: NamedEntry,
  voided: NamedEntry?,
}

// A maker gets those to her, and a coordinator gets them all. The newest come first.
export query payments(user: User, db: State) -> List<ListedPayment> {
  claim if succeeds and user.role < 5 {
    every shown in result { shown.direction is :to_maker and shown.person_id == user.id }
  }

  listed(db, user, access.payment_ids(db, user))
}

export query of_sale(staff: Staff, db: State, offer_id: Text) -> List<ListedPayment> {
  listed(db, User.of_staff(staff), db.payments.all_with_key(it => it.sale, offer_id).keys())
}

export query paid_by_buyer(_: Staff, db: State, offer_id: Text) -> Amount {
  db.paid_by_buyer(offer_id)
}

fn listed(db: State, user: User, ids: [Text]) -> List<ListedPayment> {
  ids.reversed()
    .filter_map(id => some(ListedPayment(db, id, try access.find_payment(db, user, id))))
}

fn ListedPayment.new(db: State, id: Str, payment: Payment) -> ListedPayment {
  var parts = List<Part>()
  (direction, person_id) = match payment.transfer {
    :from_buyer(offer_id, amount) => {
      parts.push(Part(db, offer_id, amount))
      (Direction.from_buyer, terms_of(db, offer_id).buyer_id)
    }
    :to_maker(maker_id, by_sale) => {
      for offer_id, amount in by_sale { parts.push(Part(db, offer_id, amount)) }
      (Direction.to_maker, maker_id)
    }
  }

  ListedPayment {
    id,
    number: if direction is :from_buyer { db.payment_number(id) } else { none },
    direction,
    person_id,
    person: account.name_of(db, person_id),
    amount: payment.amount(),
    parts,
    recorded: NamedEntry(db, payment.recorded),
    voided: payment.voided.map(entry => NamedEntry(db, entry)),
  }
}

pub fn Part.new(db: State, offer_id: Str, amount: Price) -> Part {
  quilt = access.quilt(db, terms_of(db, offer_id).quilt_id)
  Part { offer_id, title: quilt.description.title, amount }
}

fn terms_of(db: State, offer_id: Str) -> Terms {
  db.offers.get(offer_id)?.terms else panic("an offer is never removed")
}
