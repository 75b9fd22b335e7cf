// The private side of a quilt, for its makers and the coordinators.
import server/backend { User }
import ../share/money { Price }
import ./access
import ./account
import ./state { State }

pub data NamedShare { key maker_id: Text, name: Text, work: Text, amount: Price }
pub data QuiltBooks { shares: List<NamedShare>, are_shares_fixed: Bool }

// Returns none for anyone who may only see the board.
export query of_quilt(user: User?, db: State, id: Text) -> QuiltBooks? by anyone {
  books = try access.find_books(db, try user, id)
  QuiltBooks {
    shares: books.shares.map(share => NamedShare {
      maker_id: share.maker_id,
      name: account.name_of(db, share.maker_id),
      work: share.work(),
      amount: share.amount,
    }),
    are_shares_fixed: db.has_had_offer(id),
  }
}
