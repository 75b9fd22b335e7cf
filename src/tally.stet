// An offer as its quilt's makers and the coordinators see it: who has volunteered what, and whether
// that closes the gap.
import fields
import server/backend { User }
import ../share/money { Amount, Price, Usd }
import ../share/offer_status { Status }
import ./access
import ./access { Case }
import ./account
import ./board { BoardQuilt }
import ./ledger { NamedEntry }
import ./rows
import ./settlement { Payout }
import ./shares
import ./state { State }

// `volunteered` is none until she answers, and `final_share` is none unless the offer could be
// accepted or has been.
pub data Line {
  key maker_id: Text,
  name: Text,
  work: Text,
  share: Price,
  volunteered: Amount?,
  final_share: Amount?,
  is_mine: Bool,
}

pub Line is fields.Fields

pub data Tally {
  key id: Text,
  quilt: BoardQuilt,
  buyer: Text,
  amount: Price,
  note: Text,
  made_at: Moment,
  lapses_at: Moment,
  status: Status,
  reply: Text,
  cancelled: NamedEntry?,
  lines: List<Line>,
  gap: Usd,
  volunteered: Usd,
  is_covered: Bool,
  is_my_turn: Bool,
}

// Whether a tally's figures are those of the saved rows. Each query that sends one claims this.
pub spec fn Tally.is_true_to(self, db: State, now: Moment) -> Bool {
  opaque

  saved = db.offers.row(@id) else return false
  quilt = db.quilts.row(saved.terms.quilt_id) else return false
  listed = rows.shares_of(db, saved.terms.quilt_id) else return false
  final_shares = match saved.status_at(now) {
    :open => rows.payouts_if_sold(db, @id)
    :accepted | :cancelled => rows.sale_from(db, @id)?.payouts
    else => none
  }

  @amount == saved.terms.amount
    and @status == saved.status_at(now)
    and @gap == quilt.price - @amount
    and @volunteered == @lines.sum(line => line.volunteered else 0)
    and @is_covered == (rows.payouts_if_sold(db, @id) is not none)
    and @lines.size == listed.size
    and every i, line in @lines {
      line.maker_id == listed[i].maker_id
        and line.name == rows.name(db, line.maker_id)
        and line.share == listed[i].amount
        and line.volunteered == rows.concession(db, @id, line.maker_id)
        and line.final_share == final_shares?.get(i)?.amount
    }
}

// What the makers would be paid if the offer were accepted now.
pub fn payouts(db: State, case: Case) -> List<Payout>? {
  claim if case.is_from(db) { result == rows.payouts_if_sold(db, case.id) }
  claim if result is some(final_shares) {
    every i, share in case.books.shares {
      share.amount - final_shares[i].amount <= (case.answer_of(db, share.maker_id) else 0)
    }
  }

  volunteered: List<Amount> = case.answers(db).map(answer => answer else 0)
  settlement.settle(case.books.shares, volunteered, case.offer.terms.amount)
}

pub fn Tally.new(db: State, user: User, case: Case, now: Moment) -> Tally {
  claim if succeeds and case.is_from(db) { result.is_true_to(db, now) }

  (terms, status) = (case.offer.terms, case.offer.status_at(now))
  quilt = access.quilt(db, terms.quilt_id)
  if_sold = payouts(db, case)
  final_shares: List<Payout>? = match status {
    :open => copy if_sold
    _ if status.became_sale() => case.sale(db).payouts
    else => none
  }

  lines = lines_of(db, user, case, final_shares)
  Tally {
    id: case.id,
    quilt: BoardQuilt(terms.quilt_id, quilt),
    buyer: account.name_of(db, terms.buyer_id),
    amount: terms.amount,
    note: terms.note,
    made_at: terms.made_at,
    lapses_at: terms.lapses_at,
    status,
    reply: case.offer.reply,
    cancelled: case.cancelled_sale(db).map(it => NamedEntry(db, it.cancelled)),
    gap: quilt.price - terms.amount,
    volunteered: lines.sum(line => line.volunteered else 0),
    is_covered: if_sold is not none,
    is_my_turn: status is :open and is_turn_of(db, user, case),
    lines,
  }
}

// How far the makers have got with an offer, in order. Past `waiting`, there's a decision to make.
pub type Stage = waiting | falls_short | covered

pub fn stage(db: State, case: Case) -> Stage {
  claim if case.is_from(db) {
    (result is :covered) == (rows.payouts_if_sold(db, case.id) is not none)
  }

  if payouts(db, case) is not none { return :covered }
  if case.answers(db).all(answer => answer is not none) { :falls_short } else { :waiting }
}

// A maker is asked until she answers, unless there's no gap to close.
fn is_turn_of(db: State, user: User, case: Case) -> Bool {
  owes_answer = case.books.shares.any(share => share.maker_id == user.id)
    and case.answer_of(db, user.id) is none
    and case.offer.terms.amount < shares.total(case.books.shares)
  owes_answer or (access.is_coordinator(user) and stage(db, case) is not :waiting)
}

fn lines_of(db: State, user: User, case: Case, final_shares: List<Payout>?) -> List<Line> {
  claim result.size == case.books.shares.size and every i, share in case.books.shares {
    result[i].maker_id == share.maker_id
      and result[i].name == account.name_of(db, share.maker_id)
      and result[i].share == share.amount
      and result[i].volunteered == case.answer_of(db, share.maker_id)
      and result[i].final_share == final_shares?.get(i)?.amount
  }

  answers = case.answers(db)
  var lines = List<Line>()
  for i, share in case.books.shares {
    lines.push(Line {
      maker_id: share.maker_id,
      name: account.name_of(db, share.maker_id),
      work: share.work(),
      share: share.amount,
      volunteered: answers[i],
      final_share: final_shares.map(all => all[i].amount),
      is_mine: share.maker_id == user.id,
    })
  }

  lines
}
