// Who may see and do what. Queries and mutations get their rows from these functions, and don't
// test the user themselves. An export that's only for coordinators says so by taking `Staff`.
import calls
import server/backend { Tx, User }
import server/private_rows { Reader }
import ../share/money { Amount, Price }
import ../share/offer_status { Status }
import ./offer { Offer }
import ./payment { Installment, Payment }
import ./roles { Role }
import ./rows
import ./shares { Share, Shares }
import ./state { CancelledSale, Heading, Quilt, Sale, State }

pub fn is_coordinator(user: User) -> Bool { user.role >= Role.coordinator.rank() }

fn check_in_collective(user: User) {
  if user.role < Role.maker.rank() { fail calls.forbidden("That's only for the collective.") }
}

// ## Quilts

// Anyone may see any quilt, so that a link to one still works while it's off the board.
pub fn quilt(db: State, id: Str) -> Quilt {
  db.quilts.get(id) else fail calls.not_found("There's no such quilt.")
}

pub fn is_on_board(user: User?, listed: Quilt) -> Bool {
  listed.availability is :for_sale | :sold or (user is some(person) and is_coordinator(person))
}

// Someone in the collective could see the shares or the concessions, so mustn't be a buyer too.
pub fn quilt_to_buy(db: State, tx: Tx, user: User, id: Str) -> Quilt {
  // `user.role` is from when the request began, and they may have been promoted since.
  latest_role = tx.members.get(user.id)?.role else user.role
  if max(user.role, latest_role) >= Role.maker.rank() {
    fail calls.forbidden("Makers and coordinators can't make offers.")
  }

  quilt_for_sale(db, id)
}

pub fn quilt_for_sale(db: State, id: Str) -> Quilt {
  wanted = quilt(db, id)
  match wanted.availability {
    :for_sale => wanted
    :waiting =>
      fail calls.invalid("That quilt is waiting for its makers, so it isn't for sale yet.")
    :taken_down => fail calls.invalid("That quilt has been taken down.")
    :sold => fail calls.invalid("That quilt has been sold.")
  }
}

pub fn quilt_to_take_down(db: State, id: Str) -> Quilt {
  wanted = quilt(db, id)
  if wanted.availability is :waiting { wanted } else { quilt_for_sale(db, id) }
}

// ## Offers

// By id, oldest first.
pub fn own_offers(db: State, user: User) -> Map<Text, Offer> {
  db.offers.all_with_key(it => it.buyer, user.id).to_map()
}

pub fn own_offer(db: State, user: User, id: Str) -> Offer {
  if db.offers.get(id) is some(saved) and saved.terms.buyer_id == user.id { return saved }
  fail calls.not_found()
}

pub fn check_open(saved: Offer, now: Moment) {
  if offer.why_closed(saved.status_at(now)) is some(reason) { fail calls.invalid(reason) }
}

// Disabling a buyer declines their offers, but an earlier release left them open.
pub fn check_buyer_enabled(tx: Tx, saved: Offer) {
  if tx.members.get(saved.terms.buyer_id)?.disabled == true {
    fail calls.invalid("That buyer's account is disabled, so the quilt can't be sold to them.")
  }
}

// ## A quilt's books

// The private side of one quilt. Only `find_books` makes one, and no query can open those rows
// without it, beyond what `find_purchase` gives for a receipt.
pub check Books { reader: Reader, pub readonly shares: Shares }

// Returns none unless the user is a coordinator, or one of this quilt's makers.
pub fn find_books(db: State, user: User, quilt_id: Str) -> Books? {
  // A buyer never gets in, even one who is somehow named in the shares. The ranks are written
  // out, so that a slip in roles.stet can't change the claim along with the code.
  claim if result is not none { user.role >= 1 }
  claim if result is some(opened) {
    opened.reader.owner == quilt_id
      and (user.role >= 5 or any share in opened.shares { share.maker_id == user.id })
  }

  if user.role < Role.maker.rank() { return none }
  reader = private_rows.read_as(quilt_id)
  stored = try db.shares.get(quilt_id)
  shares = try stored.read(reader)
  if not is_coordinator(user) and not shares.any(share => share.maker_id == user.id) { return none }
  Books { shares, reader }
}

pub fn books(db: State, user: User, quilt_id: Str) -> Books {
  find_books(db, user, quilt_id) else fail calls.not_found()
}

// By quilt, the books that the user may see of the quilts that aren't on the board. Oldest first.
pub fn books_off_board(db: State, user: User) -> Map<Text, Books> {
  check_in_collective(user)
  var found = Map<Text, Books>()
  for row in db.quilts.all() {
    if row.value().availability is :for_sale | :sold { continue }
    if find_books(db, user, row.key()) is some(opened) { found[row.key()] = opened }
  }

  found
}

pub fn Books.offer_ids(self, db: State) -> List<Text> { db.offers_on(@reader.owner) }

// Whether its maker has yet to agree to this share.
pub fn Books.awaits(self, db: State, share: Share) -> Bool {
  stored = db.awaited.get(@reader.owner) else return false
  maker_ids = stored.read(@reader) else panic("a quilt owns its rows")
  maker_ids.has(share.maker_id)
}

// `deed` is what she wants to do with it, for the refusal.
pub fn own_share(opened: Books, user: User, deed: Str) -> Price {
  opened.shares.first_where(share => share.maker_id == user.id)?.amount
    else fail calls.forbidden("Only this quilt's makers can {deed} a share of it.")
}

// ## An offer, with its quilt's books

pub check Case { pub readonly id: Text, pub readonly offer: Offer, pub readonly books: Books }

pub spec fn Case.is_from(self, db: State) -> Bool {
  db.offers.row(@id) == @offer
    and @books.reader.owner == @offer.terms.quilt_id
    and rows.shares_of(db, @offer.terms.quilt_id) == @books.shares
}

pub fn find_case(db: State, user: User, id: Str) -> Case? {
  claim if result is some(found) { found.id == id and found.is_from(db) }

  saved = try db.offers.get(id)
  Case { id, books: try find_books(db, user, saved.terms.quilt_id), offer: saved }
}

// An outsider gets the same refusal whether or not there's such an offer.
pub fn case(db: State, user: User, id: Str) -> Case {
  find_case(db, user, id) else fail calls.not_found()
}

// Every offer whose quilt's books the user may see, oldest first.
pub fn cases(db: State, user: User) -> List<Case> {
  claim if succeeds {
    every found in result { found.is_from(db) }
  }

  check_in_collective(user)
  db.offers.all().keys().filter_map(id => find_case(db, user, id))
}

// What a maker has volunteered for this offer, or none if she hasn't answered.
pub fn Case.answer_of(self, db: State, maker_id: Str) -> Amount? {
  stored = try db.concessions.get((@id, maker_id))
  stored.read(@books.reader)
}

// In the order of the shares.
pub fn Case.answers(self, db: State) -> List<Amount?> {
  @books.shares.map(share => @answer_of(db, share.maker_id))
}

// ## Sales and payments

pub fn Case.cancelled_sale(self, db: State) -> CancelledSale? {
  stored = try db.cancelled_sales.get(@id)
  stored.read(@books.reader)
}

pub fn Case.sale(self, db: State) -> Sale {
  proved require @offer.status.became_sale()

  sale_from(db, @books.reader, @id, @offer.status)
}

// This offer's own sale, even if that was cancelled and the quilt has been sold again.
fn sale_from(db: State, reader: Reader, offer_id: Str, status: Status) -> Sale {
  proved require status.became_sale()

  if status is :cancelled {
    if db.cancelled_sales.get(offer_id)?.read(reader) is some(record) { return record.sale }
  } else if db.sales.get(reader.owner)?.read(reader) is some(sale) and sale.offer_id == offer_id {
    return sale
  }

  panic("only a sale makes an offer accepted")
}

pub fn standing_sale(db: State, user: User, offer_id: Str) -> Case {
  sold = case(db, user, offer_id)
  if sold.offer.status is :cancelled { fail calls.invalid("That sale has been cancelled.") }
  if sold.offer.status is not :accepted { fail calls.invalid("That offer hasn't been accepted.") }
  sold
}

// Oldest first. `find_payment` says which of them the user may see.
pub fn payment_ids(db: State, user: User) -> List<Text> {
  check_in_collective(user)
  db.payments.all().keys()
}

// Returns none unless the user is a coordinator, or the maker who was paid.
pub fn find_payment(db: State, user: User, id: Str) -> Payment? {
  claim if result is some(shown) {
    rows.payment_with(db, id) is some(saved)
      and identical(saved, shown)
      and user.role >= 1
      and (user.role >= 5 or (shown.transfer is :to_maker(payee, _) and payee == user.id))
  }

  stored = try db.payments.get(id)
  opened = try find_books(db, user, stored.owner)
  found = try stored.read(opened.reader)
  is_hers = found.transfer is :to_maker(maker_id, _) and maker_id == user.id
  if is_hers or is_coordinator(user) { found } else { none }
}

// ## Receipts

// All that a buyer may know of their sale. It has no Reader, so it opens nothing else.
pub data Purchase { offer: Offer, sold_at: Moment, heading: Heading?, payments: List<Installment> }

// Returns none unless the offer became a sale, and the user is its buyer or a coordinator.
pub fn find_purchase(db: State, user: User, offer_id: Str) -> Purchase? {
  claim (result is not none)
    == (db.offers.row(offer_id) is some(made)
      and made.status is :accepted | :cancelled
      and (user.role >= 5 or made.terms.buyer_id == user.id))
  claim if result is some(found) {
    db.offers.row(offer_id) == found.offer
      and rows.sale_from(db, offer_id) is some(made)
      and made.sold_at == found.sold_at
      and made.heading == found.heading
      and rows.are_installments(db, offer_id, found.payments)
  }

  saved = try db.offers.get(offer_id)
  if saved.terms.buyer_id != user.id and not is_coordinator(user) { return none }
  if not saved.status.became_sale() { return none }
  sale = sale_from(db, private_rows.read_as(saved.terms.quilt_id), offer_id, saved.status)
  ids = db.payments.all_with_key(it => it.sale, offer_id).keys()
  var payments = List<Installment>()
  for done, id in ids {
    invariant every shown in payments {
      any i in 0..done {
        rows.is_from_buyer(db, ids[i], offer_id) and rows.is_installment(db, ids[i], shown)
      }
    }

    invariant every i in 0..done {
      if rows.is_from_buyer(db, ids[i], offer_id) {
        any shown in payments { rows.is_installment(db, ids[i], shown) }
      }
    }

    stored = db.payments.get(id) else panic("it's in the index")
    paid = stored.read(private_rows.read_as(stored.owner)) else panic("that's its owner")
    :from_buyer(_, amount) = paid.transfer else continue
    payments.push(Installment {
      number: db.payment_number(id),
      at: paid.recorded.at,
      amount,
      is_void: paid.voided is not none,
    })
  }

  Purchase { offer: saved, sold_at: sale.sold_at, heading: sale.heading, payments }
}
