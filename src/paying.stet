// How a coordinator records the money that follows a sale.
import calls
import server/backend { Staff, Tx, User }
import server/private_rows { Private }
import ../share/money { Price, dollars }
import ./access
import ./account
import ./notices
import ./numbering
import ./offer { Note }
import ./payment { Entry, Payment, Reason }
import ./rules
import ./sales
import ./solvency
import ./state { State }
import ./rows

// Returns the new payment's id.
export mutation from_buyer(
  staff: Staff,
  edit db: State,
  edit tx: Tx,
  offer_id: Text,
  amount: Price,
  note: Note = "",
) -> Text {
  claim if succeeds {
    rows.payment_with(db, result) is some(saved)
      and saved.transfer == :from_buyer(offer_id, amount)
      and saved.recorded.words == note
  }

  claim numbering.only_appends(old db, db)
  claim keeps_public_words(old db, db)

  terms = access.standing_sale(db, User.of_staff(staff), offer_id).offer.terms
  paid = db.paid_by_buyer(offer_id)
  if amount > terms.amount - paid {
    fail calls.invalid(
      "That's more than the {dollars(terms.amount - paid)} that's still owed.",
      field: "amount",
    )
  }

  // Its number depends on this. The store promises it, but a proof doesn't know that.
  id = tx.new_id()
  if db.payments.all().after(id).count() > 0 { panic("ids ascend, even if the clock goes back") }
  payment = Payment { transfer: :from_buyer(offer_id, amount), recorded: Entry(tx, note) }
  db.payments.insert(id, Private(terms.quilt_id, payment))
  db.paid_in.put(offer_id, paid + amount)
  id
}

// Pays her for just these sales, so one that has come due since isn't swept in. Returns the new
// payment's id.
export mutation to_maker(
  staff: Staff,
  edit db: State,
  edit tx: Tx,
  maker_id: Text,
  offer_ids: List<Text>,
  note: Note = "",
) -> Text {
  // It adds one payment, for just the lines that she chose, and each of those was due.
  claim if succeeds {
    (old db).payments.row(result) is none and db.payments.differs_only_at((old db).payments, result)
  }

  claim if succeeds {
    rows.payment_with(db, result) is some(saved)
      and saved.recorded == Entry { by: tx.user_id, at: tx.now, words: note }
      and saved.voided is none
      and saved.transfer is :to_maker(payee, lines)
      and payee == maker_id
      and not lines.is_empty()
      and every key: Text { lines.has(key) == offer_ids.has(key) }
      and every key, amount in lines { rows.is_due(old db, key, maker_id, amount) }
  }

  claim if solvency.is_solvent(old db) { solvency.is_solvent(db) }

  // It leaves no mark that a buyer can see.
  claim keeps_public_words(old db, db) and identical(db.paid_in, (old db).paid_in)
  claim every key: Text {
    numbering.is_numbered(db, key) == numbering.is_numbered(old db, key)
  }

  user = User.of_staff(staff)
  first = offer_ids.first() else fail calls.invalid("Choose at least one quilt to pay for.")
  quilt_id = access.case(db, user, first).offer.terms.quilt_id
  by_sale = amounts_due(db, user, offer_ids, maker_id)

  // These are for `State.rules`.
  prove by_sale.has(first)
  prove not by_sale.is_empty()
  prove every key, amount in by_sale {
    rules.is_earned(db, key, maker_id, amount, owner => private_rows.read_as(owner))
  }

  id = tx.new_id()
  payment = Payment { transfer: :to_maker(maker_id, by_sale), recorded: Entry(tx, note) }
  db.payments.insert(id, Private(quilt_id, payment))
  notices.tell(edit db.outbox, edit tx, maker_id, :about_payment(:recorded))
  prove every other: Text {
    every sale: Text {
      every maker: Text {
        if rows.paid_to_maker(db, other, sale, maker) is some(amount) {
          if other == id {
            rows.is_due(old db, sale, maker, amount)
          } else {
            rows.paid_to_maker(old db, other, sale, maker) == amount
          }
        }
      }
    }
  }

  id
}

// By sale, so one that's chosen twice counts once.
fn amounts_due(db: State, user: User, offer_ids: [Text], maker_id: Str) -> Map<Text, Price> {
  claim if succeeds {
    every key: Text { result.has(key) == offer_ids.has(key) }
  }

  claim if succeeds {
    every key, amount in result { rows.is_due(db, key, maker_id, amount) }
  }

  var by_sale = Map<Text, Price>()
  for done, offer_id in offer_ids {
    invariant every key: Text { by_sale.has(key) == offer_ids[..done].has(key) }
    invariant every key, amount in by_sale { rows.is_due(db, key, maker_id, amount) }

    by_sale[offer_id] = amount_due(db, user, offer_id, maker_id)
  }

  by_sale
}

fn amount_due(db: State, user: User, offer_id: Str, maker_id: Str) -> Price {
  claim if succeeds { rows.is_due(db, offer_id, maker_id, result) }

  sold = access.standing_sale(db, user, offer_id)
  sale = sold.sale(db)
  payout = sale.payouts.first_where(it => it.maker_id == maker_id)
    else fail calls.invalid("That maker has no share of that sale.")
  if sales.state_of(db, sold, payout) is not :due {
    title = access.quilt(db, sold.offer.terms.quilt_id).description.title
    fail calls.invalid(
      "{account.name_of(db, maker_id)}'s share of {title} isn't due now, so nothing was recorded."
    )
  }

  payout.amount
}

export mutation void(staff: Staff, edit db: State, edit tx: Tx, id: Text, reason: Reason) {
  claim if succeeds { rows.payment_with(db, id)?.voided?.words == reason }
  claim db.payments.differs_only_at((old db).payments, id)
  claim numbering.is_numbered(db, id) == numbering.is_numbered(old db, id)
  claim keeps_public_words(old db, db)

  stored = db.payments.get(id) else fail calls.not_found()
  payment = access.find_payment(db, User.of_staff(staff), id) else fail calls.not_found()
  if payment.voided is not none { fail calls.invalid("That payment has already been voided.") }
  match payment.transfer {
    :from_buyer(offer_id, _) if db.is_any_maker_paid(offer_id) => fail calls.invalid(
      "A maker has been paid for that sale. Void the payments to its makers first."
    )
    :from_buyer(offer_id, amount) => db.paid_in.put(offer_id, db.paid_by_buyer(offer_id) - amount)
    :to_maker(maker_id, _) =>
      notices.tell(edit db.outbox, edit tx, maker_id, :about_payment(:voided))
  }

  voided = Entry(tx, reason)
  db.payments.put(id, Private(stored.owner, Payment { ..payment, voided }))

  // This is for `State.rules`.
  prove rows.payment_with(db, id)?.voided is some(entry)
    and entry.by == tx.user_id
    and entry.at == tx.now
    and not entry.words.is_blank()
}

// So no note or reason gets to where a buyer could read it.
spec fn keeps_public_words(before: State, after: State) -> Bool {
  identical(after.names, before.names)
    and identical(after.quilts, before.quilts)
    and identical(after.offers, before.offers)
}
