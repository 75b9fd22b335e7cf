// What the collective owes its makers for the quilts that it has sold.
import fields
import server/backend { User }
import ../share/money { Amount, Price, Usd }
import ./access
import ./access { Case }
import ./account
import ./rows
import ./settlement { Payout }
import ./state { State }

pub type LineState = awaiting_buyer | due | paid | cancelled

pub fn state_of(db: State, sold: Case, payout: Payout) -> LineState {
  if sold.offer.status is :cancelled { return :cancelled }
  if db.paid_by_buyer(sold.id) != sold.offer.terms.amount { return :awaiting_buyer }
  if payout.amount == 0 or db.is_maker_paid(sold.id, payout.maker_id) { :paid } else { :due }
}

// One maker's part of one sale.
pub data Earning {
  offer_id: Text,
  maker_id: Text,
  maker: Text,
  title: Text,
  sold_at: Moment,
  sale_price: Price,
  share: Price,
  given_up: Usd,
  final_share: Amount,
  state: LineState,
}

pub Earning is fields.Fields

// Whether these are her name, her share and the figures of the saved sale, and the state that its
// payments give the line.
spec fn Earning.is_true_to(self, db: State) -> Bool {
  opaque

  sold = db.offers.row(@offer_id) else return false
  sale = rows.sale_from(db, @offer_id) else return false
  listed = rows.shares_of(db, sold.terms.quilt_id) else return false
  state: LineState = if sold.status is :cancelled {
    :cancelled
  } else if db.paid_in.row(@offer_id) != sold.terms.amount {
    :awaiting_buyer
  } else if @final_share == 0 or rows.is_maker_paid(db, @offer_id, @maker_id) {
    :paid
  } else {
    :due
  }

  sold.status is :accepted | :cancelled
    and @state == state
    and @sale_price == sold.terms.amount
    and @sold_at == sale.sold_at
    and @maker == rows.name(db, @maker_id)
    and @given_up == @share - @final_share
    and any i in 0..sale.payouts.size {
      sale.payouts[i].maker_id == @maker_id
        and sale.payouts[i].amount == @final_share
        and listed.get(i)?.amount == @share
    }
}

// A maker gets her own, and a coordinator gets everyone's. The newest come first.
export query earnings(user: User, db: State) -> List<Earning> {
  claim if succeeds {
    every earning in result { earning.is_true_to(db) }
  }

  claim if succeeds and user.role < 5 {
    every earning in result { earning.maker_id == user.id }
  }

  var all = List<Earning>()
  for case in access.cases(db, user) {
    if case.offer.status.became_sale() { all.append(earnings_from(db, case)) }
  }

  all.retain(earning => earning.maker_id == user.id or access.is_coordinator(user))
  all.sorted_by(earning => -earning.sold_at.ms())
}

fn earnings_from(db: State, case: Case) -> List<Earning> {
  proved require case.is_from(db) and case.offer.status is :accepted | :cancelled
  claim if succeeds {
    every earning in result { earning.is_true_to(db) }
  }

  sale = case.sale(db)
  title = access.quilt(db, case.offer.terms.quilt_id).description.title
  var earned = List<Earning>()
  for i, payout in sale.payouts {
    share = case.books.shares[i].amount
    earned.push(Earning {
      offer_id: case.id,
      maker_id: payout.maker_id,
      maker: account.name_of(db, payout.maker_id),
      title,
      sold_at: sale.sold_at,
      sale_price: case.offer.terms.amount,
      share,
      given_up: share - payout.amount,
      final_share: payout.amount,
      state: state_of(db, case, payout),
    })
  }

  earned
}
