// How the collective weighs an offer: each maker says what she would give up for it.
import calls { Edit }
import server/backend { Now, Tx, User }
import server/private_rows { Private }
import ../share/money { Amount, dollars }
import ./access
import ./state { State }
import ./tally { Tally }

export query one(user: User, db: State, now: Now, id: Text) -> Tally {
  Tally(db, user, access.case(db, user, id), now)
}

// There's no parameter for whose share it is, since it can only be the caller's. The Edit has the
// answer that her screen began from, so that a late call can't undo a newer one.
export mutation volunteer(
  user: User,
  edit db: State,
  edit tx: Tx,
  id: Text,
  change: Edit<Amount?>,
) -> Amount? {
  case = access.case(db, user, id)
  share = access.own_share(case.books, user)
  access.check_open(case.offer, tx.now)
  amount = change.over(case.answer_of(db, user.id))
    else fail calls.invalid("Enter an amount, even if it's 0.")
  if amount > share {
    fail calls.invalid("You can't give up more than your share of {dollars(share)}.")
  }

  db.concessions.put((id, user.id), Private(case.offer.terms.quilt_id, amount))
  amount
}
