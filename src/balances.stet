// For the coordinators: who still owes, who is due, and what the collective holds.
import server/backend { Staff, User }
import ../share/money { Usd }
import ./access
import ./ledger { Part }
import ./sales
import ./state { State }

// What one person owes or is due, sale by sale.
pub data Balance { key person_id: Text, parts: List<Part> }

pub data Balances {
  received: Usd,
  paid_out: Usd,
  held: Usd,
  owing: List<Balance>,
  due: List<Balance>,
}

export query all(staff: Staff, db: State) -> Balances {
  user = User.of_staff(staff)
  var received: Usd = 0, paid_out: Usd = 0
  for id in access.payment_ids(db, user) {
    payment = access.find_payment(db, user, id) else panic("a coordinator sees every payment")
    if payment.voided is not none { continue }
    if payment.transfer is :from_buyer(_, _) {
      received += payment.amount()
    } else {
      paid_out += payment.amount()
    }
  }

  Balances {
    received,
    paid_out,
    held: received - paid_out,
    owing: owing(db, user),
    due: due(db, user),
  }
}

fn owing(db: State, user: User) -> List<Balance> {
  var by_buyer = Map<Text, List<Part>>()
  for case in access.cases(db, user) {
    unpaid = case.offer.terms.amount - db.paid_by_buyer(case.id)
    if case.offer.status is :accepted and unpaid > 0 {
      by_buyer.get_or_insert(case.offer.terms.buyer_id, []).push(Part(db, case.id, unpaid))
    }
  }

  by_buyer.map((person_id, parts) => Balance { person_id, parts })
}

fn due(db: State, user: User) -> List<Balance> {
  var by_maker = Map<Text, List<Part>>()
  for line in reverse sales.earnings(user, db) {
    if line.state is not :due { continue }
    part = Part { offer_id: line.offer_id, title: line.title, amount: line.final_share }
    by_maker.get_or_insert(line.maker_id, []).push(part)
  }

  by_maker.map((person_id, parts) => Balance { person_id, parts })
}
