// The private side of a quilt, for its makers and the coordinators.
import server/backend { Now, User }
import ../share/money { Price }
import ./access
import ./access { Books }
import ./account
import ./board { BoardQuilt }
import ./state { State }
import ./tally { Tally }

pub data NamedShare {
  key maker_id: Text,
  name: Text,
  work: Text,
  amount: Price,
  is_agreed: Bool,
  is_mine: Bool,
}

// `offers` has the ones that are open, or the one that was accepted.
pub data QuiltBooks { shares: List<NamedShare>, are_shares_fixed: Bool, offers: List<Tally> }

// Returns none for anyone who may only see the board.
export query of_quilt(user: User?, db: State, now: Now, id: Text) -> QuiltBooks? by anyone {
  claim if succeeds and result is some(sent) {
    every shown in sent.offers { shown.is_true_to(db, now) }
  }

  insider = try user
  books = try access.find_books(db, insider, id)
  var offers = List<Tally>()
  for offer_id in books.offer_ids(db) {
    case = try access.find_case(db, insider, offer_id)
    if case.offer.status_at(now) is :open | :accepted { offers.push(Tally(db, insider, case, now)) }
  }

  QuiltBooks {
    shares: named_shares(db, insider, books),
    are_shares_fixed: db.has_had_offer(id),
    offers,
  }
}

// `is_my_turn` is false while it's taken down, so that a listing that was dropped doesn't nag her.
pub data WaitingQuilt {
  key id: Text,
  quilt: BoardQuilt,
  shares: List<NamedShare>,
  is_my_turn: Bool,
}

// The quilts that someone has yet to agree to, including any that are taken down. Oldest first.
export query waiting(user: User, db: State) -> List<WaitingQuilt> {
  var quilts = List<WaitingQuilt>()
  for id, books in access.books_off_board(db, user) {
    (quilt, shares) = (access.quilt(db, id), named_shares(db, user, books))
    if shares.all(share => share.is_agreed) { continue }
    is_my_turn =
      quilt.availability is :waiting and shares.any(share => share.is_mine and not share.is_agreed)
    quilts.push(WaitingQuilt { id, quilt: BoardQuilt(id, quilt), shares, is_my_turn })
  }

  quilts
}

export query my_turns(user: User, db: State) -> Int { waiting(user, db).count(it => it.is_my_turn) }

fn named_shares(db: State, user: User, books: Books) -> List<NamedShare> {
  books.shares.map(share => NamedShare {
    maker_id: share.maker_id,
    name: account.name_of(db, share.maker_id),
    work: share.work(),
    amount: share.amount,
    is_agreed: not books.awaits(db, share),
    is_mine: share.maker_id == user.id,
  })
}
