// What the server saves, and the rules that every change has to follow. Rows are held in memory,
// and each change is synced to a log on disk before the reply is sent.
import server/backend_uploads { SavedFile }
import server/members
import server/private_rows { Private, read_as }
import server/saved_state { Tx }
import server/store
import ../share/description { Description }
import ../share/money { Amount, Price }
import ./notices { Letter }
import ./numbering
import ./offer { Offer, OfferIndexes, Terms }
import ./payment { Entry, Payment, PaymentIndexes }
import ./roles { Role }
import ./rows
import ./rules
import ./settlement { Payout }
import ./shares { Shares }
import ./solvency

pub type UserName = Text
  where not it.is_blank() and it.char_count() <= 100, "Enter a name of up to 100 characters."

// A quilt is `waiting` if it would be for sale, but for a maker who has yet to agree to her share.
pub type Availability = for_sale | taken_down | sold | waiting

// `version` goes in the photo's address, so that an open page notices a new one.
pub data Photo { version: Text, file: SavedFile }

pub data Quilt {
  description: Description,
  price: Price,
  availability: Availability = :for_sale,
  photo: Photo? = none,
}

// The quilt's title and the buyer's name as they were typed, for a sale's receipt.
pub data Heading { title: Text, buyer: Text }

// `heading` is as of the sale, and is none if a release that didn't keep one made it.
pub data Sale { offer_id: Text, sold_at: Moment, payouts: List<Payout>, heading: Heading? = none }
pub data CancelledSale { sale: Sale, cancelled: Entry }

pub type State {
  // By user id. Show these to others, and not email addresses.
  pub names: store.Table<Text, UserName> = store.Table(),
  pub quilts: store.Table<Text, Quilt> = store.Table(),                                // by id
  pub offers: store.Table<Text, Offer, store.InMemory, OfferIndexes> = store.Table(),  // by id

  // A private row's owner is its quilt's id, so one Reader opens just that quilt's books. Shares
  // and sales are kept under that id, and a concession under its offer's and its maker's.
  pub shares: store.Table<Text, Private<Shares>> = store.Table(),
  pub readonly concessions: store.Table<(Text, Text), Private<Amount>> = store.Table(),
  pub sales: store.Table<Text, Private<Sale>> = store.Table(),

  // By quilt, the ids of the makers who have yet to agree to their shares. A quilt that was listed
  // before makers were asked has no row, so its shares count as agreed.
  pub awaited: store.Table<Text, Private<List<Text>>> = store.Table(),

  // By offer. Cancelling a sale moves it here, so `sales` has just the one that stands.
  pub cancelled_sales: store.Table<Text, Private<CancelledSale>> = store.Table(),

  // By id. A payment is in its first quilt's books, but `access.find_payment` says who may see it.
  pub payments: store.Table<Text, Private<Payment>, store.InMemory, PaymentIndexes> = store.Table(),

  // By offer, the total that its buyer has paid. It isn't a private row, since they're shown it.
  // Their receipt lists the payments themselves, which it gets from `access.find_purchase`.
  pub paid_in: store.Table<Text, Amount> = store.Table(),

  // The mail that has yet to go, by its recipient and then an id, so each person's is in order.
  pub outbox: store.Table<(Text, Text), Letter> = store.Table(),
}

pub State is store.Tables

pub const database = saved_state.Database<State>.new()

// Users sign in with an email address that they've shown is theirs. Their session is in a cookie.
pub const store_options: saved_state.Options = saved_state.Options {
  members: members.Options {
    token_transport: :cookie,
    names: :confirmed_emails,
    top_role: Role.coordinator.rank(),  // so that one who leaves can be removed by another
  },
}

pub State is saved_state.Stored {
  keeps_members = true
  keeps_jobs = true
  keeps_files = true
  staff_role = Role.coordinator.rank()

  // This runs after every change, whichever mutation, job or sign-up made it. If a rule is broken,
  // nothing is saved.
  fn rules(before: State, after: State, edit tx: Tx) {
    // A new table won't compile until it's listed here, so that it isn't left without a rule.
    State {
      names: _,
      quilts: _,
      offers: _,
      shares: _,
      concessions: _,
      sales: _,
      awaited: _,
      cancelled_sales: _,
      payments: _,
      paid_in: _,
      outbox: _,
    } = after

    keep_account_rules(before, after, edit tx)
    keep_quilt_rules(before, after, edit tx)
    keep_agreement_rules(before, after, edit tx)
    keep_offer_rules(before, after, edit tx)
    keep_concession_rules(before, after, edit tx)
    keep_sale_rules(before, after, edit tx)
    keep_payment_rules(before, after, edit tx)
    keep_cancellation_rules(before, after, edit tx)
    keep_mail_rules(before, after, edit tx)

    // These are about all the payments at once, so they're proved and never run. The `if` leaves
    // out the tests that break a rule on purpose.
    if not tx.skips_proof {
      proved require if solvency.is_solvent(before) { solvency.is_solvent(after) }
      proved require numbering.only_appends(before, after)
    }
  }
}

// ## The rules, by subject
// Each rule has the words that the log gives if it's broken, and then its check. rules.stet has the
// checks and state.tests breaks them, both by the same subjects. `guard_rule` checks each change as
// it's saved. `keeps_rule` does too, and its `proved require` shows that no mutation can break it.

fn keep_account_rules(before: State, after: State, edit tx: Tx) {
  tx.guard_rule(
    "only a coordinator sets someone else's name",
    rules.names_are_own(before, after, tx),
  )

  // main.stet has the claim that proves this one.
  tx.guard_rule("nobody goes back to being a buyer", rules.nobody_is_made_a_buyer(tx))
}

fn keep_quilt_rules(before: State, after: State, edit tx: Tx) {
  coordinators_list = tx.keeps_rule(
    "only a coordinator lists or changes a quilt",
    rules.coordinators_list(before, after, tx),
  )
  proved require coordinators_list

  prices_add_up = tx.keeps_rule(
    "a quilt's price is the total of its shares",
    rules.prices_add_up(before, after, id => read_as(id)),
  )
  proved require prices_add_up

  shares_are_fixed = tx.keeps_rule(
    "shares never change once there has been an offer",
    rules.shares_are_fixed(before, after),
  )
  proved require shares_are_fixed
}

fn keep_agreement_rules(before: State, after: State, edit tx: Tx) {
  agreements_are_own = tx.keeps_rule(
    "only a maker herself agrees to her share, as it stands",
    rules.agreements_are_own(before, after, tx, id => read_as(id)),
  )
  proved require agreements_are_own

  agreements_stand = tx.keeps_rule(
    "an agreement stands until her amount changes",
    rules.agreements_stand(before, after, id => read_as(id)),
  )
  proved require agreements_stand

  quilts_wait_for_makers = tx.keeps_rule(
    "a quilt waits until all its makers have agreed, and no longer",
    rules.quilts_wait_for_makers(before, after, id => read_as(id)),
  )
  proved require quilts_wait_for_makers
}

fn keep_offer_rules(before: State, after: State, edit tx: Tx) {
  offers_are_buyers_own = tx.keeps_rule(
    "an offer is a buyer's own, and its terms never change",
    rules.offers_are_buyers_own(before, after, tx),
  )
  proved require offers_are_buyers_own

  offers_close_once = tx.keeps_rule(
    "an offer is closed once, by its buyer or a coordinator",
    rules.offers_close_once(before, after, tx),
  )
  proved require offers_close_once

  offers_lapse_on_time = tx.keeps_rule(
    "an offer lapses seven days after it's made",
    rules.offers_lapse_on_time(before, after, tx),
  )
  proved require offers_lapse_on_time

  offers_end_with_quilt = tx.keeps_rule(
    "a quilt that's sold or taken down has no open offers",
    rules.offers_end_with_quilt(before, after),
  )
  proved require offers_end_with_quilt

  offers_end_truthfully = tx.keeps_rule(
    "an offer only ends with its own quilt",
    rules.offers_end_truthfully(before, after),
  )
  proved require offers_end_truthfully

  replies_come_with_declining = tx.keeps_rule(
    "only an offer that's declined is given a reply",
    rules.replies_come_with_declining(before, after),
  )
  proved require replies_come_with_declining
}

fn keep_concession_rules(before: State, after: State, edit tx: Tx) {
  concessions_are_own = tx.keeps_rule(
    "nobody concedes on another maker's behalf",
    rules.concessions_are_own(before, after, tx),
  )
  proved require concessions_are_own

  concessions_fit = tx.keeps_rule(
    "a concession is for an open offer, and within her share",
    rules.concessions_fit(before, after, tx, id => read_as(id)),
  )
  proved require concessions_fit
}

fn keep_sale_rules(before: State, after: State, edit tx: Tx) {
  sales_are_confirmed = tx.keeps_rule(
    "a coordinator confirms a sale, once, of an open offer",
    rules.sales_are_confirmed(before, after, tx, id => read_as(id)),
  )
  proved require sales_are_confirmed

  sold_quilts_were_for_sale = tx.keeps_rule(
    "only a quilt that's for sale is sold",
    rules.sold_quilts_were_for_sale(before, after),
  )
  proved require sold_quilts_were_for_sale

  buyers_are_enabled = tx.keeps_rule(
    "no quilt is sold to a disabled buyer",
    rules.buyers_are_enabled(before, after, tx),
  )
  proved require buyers_are_enabled

  sales_are_recorded = tx.keeps_rule(
    "only a sale makes a quilt sold or an offer accepted",
    rules.sales_are_recorded(before, after, id => read_as(id)),
  )
  proved require sales_are_recorded

  nobody_loses_more = tx.keeps_rule(
    "no maker loses more than she volunteered for that offer",
    rules.nobody_loses_more(before, after, id => read_as(id)),
  )
  proved require nobody_loses_more

  disabled_makers_lose_nothing = tx.keeps_rule(
    "no sale brings down the share of a maker who is disabled",
    rules.disabled_makers_lose_nothing(before, after, tx, id => read_as(id)),
  )
  proved require disabled_makers_lose_nothing

  sales_add_up = tx.keeps_rule(
    "the final shares add up to the sale price",
    rules.sales_add_up(before, after, id => read_as(id)),
  )
  proved require sales_add_up

  sales_are_in_proportion = tx.keeps_rule(
    "the reduction is in proportion to what each maker volunteered",
    rules.sales_are_in_proportion(before, after, id => read_as(id)),
  )
  proved require sales_are_in_proportion

  sales_keep_headings = tx.keeps_rule(
    "a sale keeps its quilt's title and its buyer's name",
    rules.sales_keep_headings(before, after, id => read_as(id)),
  )
  proved require sales_keep_headings
}

fn keep_payment_rules(before: State, after: State, edit tx: Tx) {
  payments_are_kept = tx.keeps_rule(
    "a coordinator records a payment, and it's never edited or erased",
    rules.payments_are_kept(before, after, tx, id => read_as(id)),
  )
  proved require payments_are_kept

  new_payments_go_last = tx.keeps_rule(
    "a buyer's payment goes after all the earlier ones",
    rules.new_payments_go_last(before, after, id => read_as(id)),
  )
  proved require new_payments_go_last

  paid_in_adds_up = tx.keeps_rule(
    "what a buyer has paid is the total of their payments that stand",
    rules.paid_in_adds_up(before, after, id => read_as(id)),
  )
  proved require paid_in_adds_up

  buyers_pay_within_price = tx.keeps_rule(
    "a buyer pays for a sale that stands, and no more than its price",
    rules.buyers_pay_within_price(before, after),
  )
  proved require buyers_pay_within_price

  makers_are_paid_what_is_due = tx.keeps_rule(
    "a maker is paid once for a sale that's paid for, and exactly her final share",
    rules.makers_are_paid_what_is_due(before, after, id => read_as(id)),
  )
  proved require makers_are_paid_what_is_due

  paid_out_stays_paid_in = tx.keeps_rule(
    "a buyer's payment stands while a payment to a maker for that sale does",
    rules.paid_out_stays_paid_in(before, after),
  )
  proved require paid_out_stays_paid_in
}

fn keep_cancellation_rules(before: State, after: State, edit tx: Tx) {
  cancelled_sales_are_kept = tx.keeps_rule(
    "a coordinator cancels a sale that has no payments, and it stays on record",
    rules.cancelled_sales_are_kept(before, after, tx, id => read_as(id)),
  )
  proved require cancelled_sales_are_kept
}

fn keep_mail_rules(before: State, after: State, edit tx: Tx) {
  tx.guard_rule("each person's mail keeps its order", rules.mail_keeps_its_order(before, after))
}

// ## Using the tables

// This is the only way to change a concession, and main.stet says who may call it.
pub fn State.concede(edit self, offer_id: Str, maker_id: Str, take amount: Private<Amount>) {
  @concessions.put((offer_id, maker_id), amount)
}

pub fn State.offers_on(self, quilt_id: Str) -> List<Text> {
  @offers.all_with_key(it => it.quilt, quilt_id).keys()
}

pub fn State.offers_by(self, buyer_id: Str) -> List<Text> {
  @offers.all_with_key(it => it.buyer, buyer_id).keys()
}

pub fn State.has_had_offer(self, quilt_id: Str) -> Bool {
  @offers.count_by(it => it.quilt, quilt_id) > 0
}

pub fn State.open_offer_count(self, buyer_id: Str, now: Moment) -> Int {
  @offers.all_with_key(it => it.buyer, buyer_id).values().count(offer => offer.is_open_at(now))
}

// What a sale on these terms would save as its heading, if it were confirmed now.
pub fn State.heading_today(self, terms: Terms) -> Heading {
  quilt = @quilts.get(terms.quilt_id) else panic("a quilt is never removed")
  Heading { title: quilt.description.title, buyer: @names.get(terms.buyer_id) else "" }
}

// What the buyer has paid the collective for this sale. These three leave out void payments.
pub fn State.paid_by_buyer(self, offer_id: Str) -> Amount { @paid_in.get(offer_id) else 0 }

// Whether the collective has made a payment to any maker for this sale.
pub fn State.is_any_maker_paid(self, offer_id: Str) -> Bool {
  claim result or every maker_id: Text { not rows.is_maker_paid(self, offer_id, maker_id) }

  @payments.count_by(it => it.paid_out, offer_id) > 0
}

// Whether it has made one to this maker.
pub fn State.is_maker_paid(self, offer_id: Str, maker_id: Str) -> Bool {
  claim result == rows.is_maker_paid(self, offer_id, maker_id)

  @payments.count_by(it => it.line, (offer_id, maker_id)) > 0
}

// A buyer's payment is numbered by its place among all the buyers' payments. None is ever erased,
// and a new one goes last, so that never changes. Payments to makers aren't counted, or a gap in
// the numbers would tell a buyer of them.
pub fn State.payment_number(self, id: Str) -> Int {
  claim result == min(numbering.number(self, id), numbering.most_counted)

  counted = @payments.all_with_key(it => it.is_from_buyer, true).through(id)
  prove every key: Text {
    counted.plan.rows.has(key) == (numbering.is_numbered(self, key) and key <= id)
  }

  proof numbering.same_size(counted.plan.rows, numbering.up_to(self, id))
  counted.count()
}
