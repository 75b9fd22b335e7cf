// How the collective weighs an offer: each maker says what she would give up for it.
import calls { Edit }
import fields
import server/backend { Now, Tx, User }
import server/private_rows { Private }
import ../share/money { Amount, Price, dollars }
import ../share/offer_status { Status }
import ./access
import ./access { Case }
import ./account
import ./notices
import ./rows
import ./shares
import ./state { State }
import ./tally { Tally }

pub data PastOffer {
  key id: Text,
  title: Text,
  buyer: Text,
  amount: Price,
  made_at: Moment,
  status: Status,
}

pub PastOffer is fields.Fields

// The ones that will lapse soonest come first.
export query open(user: User, db: State, now: Now) -> List<Tally> {
  claim if succeeds {
    every shown in result { shown.is_true_to(db, now) }
  }

  var cases = access.cases(db, user)
  cases.retain(case => case.offer.is_open_at(now))
  cases.map(case => Tally(db, user, case, now))
}

export query my_turns(user: User, db: State, now: Now) -> Int {
  open(user, db, now).count(it => it.is_my_turn)
}

// The newest come first.
export query past(user: User, db: State, now: Now) -> List<PastOffer> {
  var cases = access.cases(db, user)
  cases.retain(case => not case.offer.is_open_at(now))
  cases.map(case => PastOffer(db, case, now)).reversed()
}

fn PastOffer.new(db: State, case: Case, now: Moment) -> PastOffer {
  terms = case.offer.terms
  PastOffer {
    id: case.id,
    title: access.quilt(db, terms.quilt_id).description.title,
    buyer: account.name_of(db, terms.buyer_id),
    amount: terms.amount,
    made_at: terms.made_at,
    status: case.offer.status_at(now),
  }
}

export query one(user: User, db: State, now: Now, id: Text) -> Tally {
  claim if succeeds { result.id == id and result.is_true_to(db, now) }

  Tally(db, user, access.case(db, user, id), now)
}

// There's no parameter for whose share it is, since it can only be the caller's. The Edit has the
// answer that her screen began from, so that a late call can't undo a newer one.
export mutation volunteer(
  user: User,
  edit db: State,
  edit tx: Tx,
  id: Text,
  change: Edit<Amount?>,
) -> Amount? {
  // What's saved, and what she's told was saved, is the amount that she typed.
  spec typed = change.stand_in().now
  claim if succeeds {
    typed is not none and rows.concession(db, id, user.id) == typed and result == typed
  }

  // Nothing else changes, so it counts for no other offer, and leaves no mark that a buyer can see.
  claim db.concessions.differs_only_at((old db).concessions, (id, user.id))
  claim identical(db.names, (old db).names)
    and identical(db.quilts, (old db).quilts)
    and identical(db.offers, (old db).offers)

  // No sale is lost because the coordinators weren't told that it had become possible.
  claim if succeeds
      and rows.payouts_if_sold(old db, id) is none
      and rows.payouts_if_sold(db, id) is not none {
    notices.tell_coordinators(offer_id: id) called
  }

  case = access.case(db, user, id)
  share = access.own_share(case.books, user, "give up")
  access.check_open(case.offer, tx.now)
  if case.offer.terms.amount == shares.total(case.books.shares) {
    fail calls.invalid("That offer is for the asking price, so there's nothing to give up.")
  }

  amount = change.over(case.answer_of(db, user.id))
    else fail calls.invalid("Enter an amount, even if it's 0.")
  if amount > share {
    fail calls.invalid("You can't give up more than your share of {dollars(share)}.")
  }

  earlier = tally.stage(db, case)
  db.concede(id, user.id, Private(case.offer.terms.quilt_id, amount))
  if Int(tally.stage(db, case)) > Int(earlier) {
    notices.tell_coordinators(edit db.outbox, edit tx, id)
  }

  amount
}
