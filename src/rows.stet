// What's in the private rows, for claims to compare with. The server never runs these, so a slip in
// how it reads a row can't change a claim too.
import server/private_rows { read_as }
import ../share/money { Amount }
import ./shares { Shares }
import ./state { Sale, State }

pub spec fn shares_of(db: State, quilt_id: Str) -> Shares? {
  stored = try db.shares.row(quilt_id)
  stored.read(read_as(quilt_id))
}

pub spec fn sale_of(db: State, quilt_id: Str) -> Sale? {
  stored = try db.sales.row(quilt_id)
  stored.read(read_as(quilt_id))
}

pub spec fn concession(db: State, offer_id: Str, maker_id: Str) -> Amount? {
  offer = try db.offers.row(offer_id)
  stored = try db.concessions.row((offer_id, maker_id))
  stored.read(read_as(offer.terms.quilt_id))
}
