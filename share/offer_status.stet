// How an offer stands, and whether it became a sale.

// lapsing.stet saves `lapsed`, but it may run late, so ask `Offer.status_at` how an offer stands.
pub type Status =
  | open
  | lapsed
  | withdrawn
  | declined
  | accepted
  | sold_elsewhere
  | taken_down
  | cancelled

// A sale is an offer that a coordinator has confirmed, and it goes by that offer's id. It's
// `accepted` while it stands, and `cancelled` if it then falls through. Either way it has final
// shares, lines in Sales and a receipt. The claims spell this out, so that they'd notice a slip.
pub fn Status.became_sale(self) -> Bool { self is :accepted | :cancelled }
