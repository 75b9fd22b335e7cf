// What a coordinator decides about an open offer: to confirm it as a sale, or to decline it.
import calls { Seen }
import server/backend { Staff, Tx, User }
import server/private_rows { Private }
import ../share/money { Amount }
import ./access
import ./access { Case }
import ./account
import ./closing
import ./namesakes
import ./notices
import ./offer { Note, Offer }
import ./rows
import ./rules
import ./settlement { Payout }
import ./shares { Share }
import ./state { Quilt, Sale, State }
import ./tally

// All that can change about an open offer: what each maker has volunteered, in the shares' order.
pub data Answers { offer_id: Text, volunteered: List<Amount?> }

export mutation confirm(staff: Staff, edit db: State, edit tx: Tx, seen: Seen<Answers>) {
  // The sale is of the offer and the answers that she saw, and pays what a Tally shows for them.
  spec offer_id = seen.value.offer_id
  claim if succeeds {
    (old db).offers.row(offer_id) is some(sold)
      and rows.sale_of(db, sold.terms.quilt_id) is some(made)
      and made.offer_id == offer_id
      and made.payouts == rows.payouts_if_sold(old db, offer_id)
      and rows.shares_of(db, sold.terms.quilt_id) is some(listed)
      and seen.value.volunteered
        == listed.map(share => rows.concession(old db, offer_id, share.maker_id))
  }

  // Buyers read the quilt, so nothing from the books is added to it.
  claim if succeeds {
    (old db).offers.row(offer_id) is some(sold)
      and (old db).quilts.row(sold.terms.quilt_id) is some(was)
      and db.quilts.row(sold.terms.quilt_id) == Quilt { ..was, availability: :sold }
  }

  case = case_as_seen(db, staff, tx.now, seen)
  quilt_id = case.offer.terms.quilt_id
  quilt = access.quilt_for_sale(db, quilt_id)
  access.check_buyer_enabled(tx, case.offer)
  payouts = tally.payouts(db, case)
    else fail calls.invalid("The makers haven't volunteered enough to close the gap.")
  check_disabled_lose_nothing(staff, db, tx, case.books.shares, payouts)

  heading = db.heading_today(case.offer.terms)
  sale = Sale { offer_id: case.id, sold_at: tx.now, payouts, heading }

  // The `prove` lines are for `State.rules`, whose proof would otherwise get lost in the edits.
  prove rules.keeps_to_concessions(db, private_rows.read_as(quilt_id), sale)
  prove rules.follows_concessions(db, private_rows.read_as(quilt_id), sale)
  prove rules.spares_the_disabled(db, tx, private_rows.read_as(quilt_id), sale)
  prove rules.has_heading_from(db, quilt_id, sale)
  db.sales.insert(quilt_id, Private(quilt_id, sale))
  db.quilts.put(quilt_id, Quilt { ..quilt, availability: :sold })

  // This offer is closed along with its rivals, and then marked as the one that was accepted.
  closing.close_open_offers(edit db, edit tx, db.offers_on(quilt_id), :sold_elsewhere)
  db.offers.put(case.id, Offer { ..case.offer, status: :accepted })
  notices.tell_makers(edit db, edit tx, quilt_id, case.id, :sale_made)
  prove db.sales.differs_only_at((old db).sales, quilt_id) and (old db).sales.row(quilt_id) is none
  prove db.quilts.differs_only_at((old db).quilts, quilt_id)
  prove rows.sale_of(db, quilt_id) is some(made) and rules.has_heading_from(old db, quilt_id, made)
  prove every key: Text {
    if db.offers.row(key) is some(it) and it.terms.quilt_id == quilt_id { it.status is not :open }
  }

  prove rules.is_of_open_offer(old db, db, tx, private_rows.read_as(quilt_id))
}

// A maker who is disabled can't take her answer back, so she isn't held to it.
fn check_disabled_lose_nothing(
  staff: Staff,
  db: State,
  tx: Tx,
  listed: [Share],
  payouts: [Payout],
) {
  require payouts.size == listed.size
  claim succeeds == every i in 0..listed.size {
    tx.members.get(listed[i].maker_id)?.disabled != true or payouts[i].amount == listed[i].amount
  }

  var losers = List<Text>()
  for i, share in listed {
    if tx.members.get(share.maker_id)?.disabled == true and payouts[i].amount != share.amount {
      losers.push(share.maker_id)
    }
  }

  if losers.is_empty() { return }
  names = namesakes.names_in(staff, db, tx.members, :makers)
  who = losers.map(id => names.shown(id, account.name_of(db, id))).join(" and ")
  fail calls.invalid(
    if losers.size == 1 {
      "{who} is disabled, and this sale would bring down her share. Enable her first, or decline the offer."
    } else {
      "{who} are disabled, and this sale would bring down their shares. Enable them first, or decline the offer."
    }
  )
}

export mutation decline(
  staff: Staff,
  edit db: State,
  edit tx: Tx,
  seen: Seen<Answers>,
  reply: Note = "",
) {
  // The buyer reads the reply, so it has to be her own words, with nothing added from the books.
  claim if succeeds { db.offers.row(seen.value.offer_id)?.reply == reply }
  claim identical(db.quilts, (old db).quilts)

  case = case_as_seen(db, staff, tx.now, seen)
  db.offers.put(case.id, Offer { ..case.offer, status: :declined, reply })
  notices.tell(
    edit db.outbox,
    edit tx,
    case.offer.terms.buyer_id,
    :about_offer(case.id, :offer_closed),
  )
}

// Refuses if the offer has closed, or a maker has changed her answer, since the coordinator looked.
fn case_as_seen(db: State, staff: Staff, now: Moment, seen: Seen<Answers>) -> Case {
  case = access.case(db, User.of_staff(staff), seen.value.offer_id)
  access.check_open(case.offer, now)
  seen.check_unchanged(
    Answers { offer_id: case.id, volunteered: case.answers(db) },
    message: "A maker has just changed her answer. Look at the figures again before you decide.",
  )
  case
}
