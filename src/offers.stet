// How the collective weighs an offer: each maker says what she would give up for it.
import calls { Seen }
import server/backend { Now, Tx, User }
import server/private_rows { Private }
import ../share/money { Amount, dollars }
import ./access
import ./state { State }
import ./tally { Tally }

export query one(user: User, db: State, now: Now, id: Text) -> Tally {
  Tally(db, user, access.case(db, user, id), now)
}

// There's no parameter for whose share it is, since it can only be the caller's. `earlier` is her
// last answer as her screen showed it, so that a late call can't undo a newer one.
export mutation volunteer(
  user: User,
  edit db: State,
  edit tx: Tx,
  id: Text,
  earlier: Seen<Amount?>,
  amount: Amount,
) {
  case = access.case(db, user, id)
  share = access.own_share(case.books, user)
  access.check_open(case.offer, tx.now)
  if amount > share {
    fail calls.invalid(
      "You can't give up more than your share of {dollars(share)}.",
      field: "amount",
    )
  }

  earlier.check_unchanged(
    case.answer_of(db, user.id),
    message: "You've changed your answer on another screen. Look again before you send this one.",
  )
  db.concessions.put((id, user.id), Private(case.offer.terms.quilt_id, amount))
}
