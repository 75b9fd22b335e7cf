// How a coordinator records the money that follows a sale.
import calls
import server/backend { Staff, Tx, User }
import server/private_rows { Private }
import ../share/money { Price, dollars }
import ./access
import ./offer { Note }
import ./payment { Entry, Payment }
import ./state { State }

// Returns the new payment's id.
export mutation from_buyer(
  staff: Staff,
  edit db: State,
  edit tx: Tx,
  offer_id: Text,
  amount: Price,
  note: Note = "",
) -> Text {
  terms = access.standing_sale(db, User.of_staff(staff), offer_id).offer.terms
  paid = db.paid_for(offer_id)
  if amount > terms.amount - paid {
    fail calls.invalid(
      "That's more than the {dollars(terms.amount - paid)} that's still owed.",
      field: "amount",
    )
  }

  id = tx.new_id()
  payment = Payment { transfer: :from_buyer(offer_id, amount), recorded: entry(tx, note) }
  db.payments.insert(id, Private(terms.quilt_id, payment))
  db.paid_in.put(offer_id, paid + amount)
  id
}

fn entry(tx: Tx, words: Note) -> Entry { Entry { by: tx.user_id, at: tx.now, words } }
