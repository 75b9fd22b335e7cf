// These tests break each rule in `State.rules` on purpose. The mutations never do, so nothing else
// would notice if a rule were weakened or removed.
import ../share/offer_status { Status }
import ./payment { Entry, Transfer }
import ./shares { Share }

// This can't go in helpers.tests, since only this module can build a State.
pub fn sample_state() -> State {
  var sample = State {}
  description = Description { title: "Star", width: 60, length: 80 }
  sample.quilts.insert("star", Quilt { description, price: 600 })
  set_shares(edit sample, 400, 200)
  sample
}

// This asks neither of them.
fn set_shares(edit db: State, ann: Price, bea: Price) {
  listed: Shares = [Share { maker_id: "ann", amount: ann }, Share { maker_id: "bea", amount: bea }]
  db.shares.put("star", Private("star", listed))
}

table role_of(user_id: Str) -> Role {
  "cora"                 => :coordinator
  "ann" or "bea" or "cy" => :maker
  else                   => :buyer
}

// Returns the name of the rule that stops `user_id` from making this edit, if one does.
fn broken_rule(
  user_id: Str,
  before: State = sample_state(),
  now: Moment = Moment.epoch(),
  make_edit: fn(edit State),
) -> Text? {
  var after = copy before
  var tx = saved_state.fake_tx(user_id, now, role_of(user_id).rank())
  make_edit(edit after)
  saved_state.run_rules(before, after, edit tx)
  tx.broken_rule.map(rule => "{rule.text()}")
}

// ## Accounts

test "only a coordinator sets someone else's name" {
  expect broken_rule(each("ann", "cora"), db => db.names.put("ann", "Ann")) is none
  expect broken_rule("bea", db => db.names.put("ann", "Ann"))
    == "only a coordinator sets someone else's name"
}

// Returns the account's id.
fn add_account(edit tx: saved_state.Tx, email: Str) -> Text {
  members.add_account(edit tx, email, members.no_password(), database).to_member().id
}

test "nobody goes back to being a buyer" {
  var tx = saved_state.fake_tx("cora", Moment.epoch(), Role.coordinator.rank())
  (eve, role) = (add_account(edit tx, "eve@example.com"), each(Role.buyer, :maker, :coordinator))
  members.set_role(edit tx, eve, Role.maker.rank(), members.allowed_by_app(), database)
  members.set_role(edit tx, eve, role.rank(), members.allowed_by_app(), database)
  saved_state.run_rules(State {}, State {}, edit tx)
  expect tx.broken_rule.map(rule => "{rule.text()}")
    == if role is :buyer { some("nobody goes back to being a buyer") } else { none }
}

// ## Quilts

fn set_availability(edit db: State, availability: Availability) {
  _ = db.quilts.update("star", quilt => { quilt.availability = availability })
}

test "only a coordinator lists or changes a quilt" {
  expect broken_rule("cora", db => set_availability(edit db, :taken_down)) is none
  expect broken_rule(each("ann", "pat"), db => set_availability(edit db, :taken_down))
    == "only a coordinator lists or changes a quilt"
}

test "a maker can't move money from another's share to her own" {
  expect broken_rule("ann", db => set_shares(edit db, 500, 100))
    == "only a coordinator lists or changes a quilt"
}

test "a quilt's price is the total of its shares" {
  rule = "a quilt's price is the total of its shares"
  expect broken_rule("cora", db => {
    set_shares(edit db, 500, 100)
    wait_for(edit db, ["ann", "bea"])
  }) is none

  expect broken_rule("cora", db => set_shares(edit db, 400, 199.99)) == rule
  expect broken_rule("cora", db => db.shares.remove("star")) == rule
  expect broken_rule("cora", db => {
    _ = db.quilts.update("star", quilt => { quilt.price = 599 })
  }) == rule
}

test "shares never change once there has been an offer" {
  expect broken_rule("cora", offered(), db => set_shares(edit db, 500, 100))
    == "shares never change once there has been an offer"
}

// ## Agreements

fn set_awaited(edit db: State, maker_ids: List<Text>) {
  db.awaited.put("star", Private("star", maker_ids))
}

fn wait_for(edit db: State, maker_ids: List<Text>) {
  set_awaited(edit db, maker_ids)
  set_availability(edit db, if maker_ids.is_empty() { :for_sale } else { :waiting })
}

fn waiting_for(maker_ids: List<Text>) -> State {
  var db = sample_state()
  wait_for(edit db, maker_ids)
  db
}

const consent = "only a maker herself agrees to her share, as it stands"

test "nobody agrees on another maker's behalf" {
  other = each("bea", "cora", "pat", "")
  expect broken_rule("ann", waiting_for(["ann"]), db => wait_for(edit db, [])) is none
  expect broken_rule(other, waiting_for(["ann"]), db => wait_for(edit db, [])) == consent
  expect broken_rule(other, waiting_for(["ann"]), db => db.awaited.remove("star")) == consent
  expect broken_rule("ann", waiting_for(["ann", "bea"]), db => wait_for(edit db, [])) == consent
}

test "a share that's new, raised or lowered isn't agreed, even if it's the coordinator's own" {
  expect broken_rule("cora", db => {
    set_shares(edit db, 500, 100)
    wait_for(edit db, [each("ann", "bea")])
  }) == consent

  own: Shares = [Share { maker_id: "cora", amount: 600 }]
  expect broken_rule("cora", db => db.shares.put("star", Private("star", own))) == consent
}

test "an agreement stands until her amount changes" {
  expect broken_rule(each("ann", "cora"), waiting_for(["bea"]), db => {
    wait_for(edit db, ["ann", "bea"])
  }) == "an agreement stands until her amount changes"
}

test "a quilt waits until all its makers have agreed, and no longer" {
  rule = "a quilt waits until all its makers have agreed, and no longer"
  expect broken_rule(each("ann", "cora"), waiting_for(["bea"]), db => {
    set_availability(edit db, :for_sale)
  }) == rule

  expect broken_rule("ann", waiting_for(["ann"]), db => set_awaited(edit db, [])) == rule
  expect broken_rule("cora", db => set_availability(edit db, :waiting)) == rule
  expect broken_rule("cora", db => {
    set_shares(edit db, 500, 100)
    set_awaited(edit db, ["ann", "bea"])
  }) == rule
}

test "the last maker to agree changes nothing else about the quilt, and doesn't put it back" {
  rule = "only a coordinator lists or changes a quilt"
  expect broken_rule("ann", waiting_for(["ann"]), db => {
    wait_for(edit db, [])
    _ = db.quilts.update("star", quilt => { quilt.description.title = "Mine" })
  }) == rule

  var hidden = waiting_for(["ann"])
  set_availability(edit hidden, :taken_down)
  expect broken_rule("ann", hidden, db => wait_for(edit db, [])) == rule
}

// ## Offers

const deadline = Moment.epoch() + 168h

fn offer_by(buyer_id: Str, amount: Price) -> Offer {
  start = Moment.epoch()
  Offer {
    terms: Terms {
      quilt_id: "star",
      buyer_id,
      amount,
      note: "",
      made_at: start,
      lapses_at: deadline,
    },
  }
}

// Pat has offered $540, which is $60 short.
fn offered() -> State {
  var db = sample_state()
  db.names.insert("pat", "Pat")
  db.offers.insert("pats", offer_by("pat", 540))
  db
}

fn close(edit db: State, status: Status) {
  _ = db.offers.update("pats", it => { it.status = status })
}

test "an offer is a buyer's own, and its terms never change" {
  rule = "an offer is a buyer's own, and its terms never change"
  expect broken_rule("pat", db => db.offers.put("new", offer_by("pat", 600))) is none
  expect broken_rule("pat", db => db.offers.put("new", offer_by("pat", 601))) == rule
  expect broken_rule(each("quinn", "cora"), db => db.offers.put("new", offer_by("pat", 500)))
    == rule
  expect broken_rule("ann", db => db.offers.put("new", offer_by("ann", 500))) == rule
  expect broken_rule("cora", offered(), db => db.offers.put("pats", offer_by("pat", 500))) == rule
  expect broken_rule("pat", offered(), db => db.offers.remove("pats")) == rule
}

test "an offer is closed once, by its buyer or a coordinator" {
  rule = "an offer is closed once, by its buyer or a coordinator"
  expect broken_rule("pat", offered(), db => close(edit db, :withdrawn)) is none
  expect broken_rule("cora", offered(), db => close(edit db, :declined)) is none
  expect broken_rule("cora", offered(), db => close(edit db, :withdrawn)) == rule
  expect broken_rule("ann", offered(), db => close(edit db, :declined)) == rule
  expect broken_rule("cora", offered(), deadline, db => close(edit db, :declined)) == rule

  var withdrawn = offered()
  close(edit withdrawn, :withdrawn)
  expect broken_rule("cora", withdrawn, db => close(edit db, :open)) == rule
  expect broken_rule("cora", withdrawn, deadline, db => close(edit db, :lapsed)) == rule
}

test "an offer lapses seven days after it's made" {
  rule = "an offer lapses seven days after it's made"
  slip = each(1ms, -1ms)
  var mistimed = offer_by("pat", 500), misdated = offer_by("pat", 500)
  mistimed.terms.lapses_at += slip
  misdated.terms.made_at += slip
  expect broken_rule("pat", db => db.offers.put("new", mistimed)) == rule
  expect broken_rule("pat", db => db.offers.put("new", misdated)) == rule
  expect broken_rule("cora", offered(), deadline, db => close(edit db, :lapsed)) is none
  expect broken_rule("cora", offered(), deadline - 1ms, db => close(edit db, :lapsed)) == rule
}

test "only an offer that's declined is given a reply" {
  rule = "only an offer that's declined is given a reply"
  answered = Offer { ..offer_by("pat", 540), reply: "Ann gave up $60." }
  declined = Offer { ..answered, status: :declined }
  expect broken_rule("cora", offered(), db => db.offers.put("pats", declined)) is none
  expect broken_rule("cora", offered(), db => db.offers.put("pats", answered)) == rule
  expect broken_rule("pat", db => db.offers.put("new", answered)) == rule
}

// ## Concessions

fn concede(edit db: State, maker_id: Str, amount: Amount) {
  db.concessions.put(("pats", maker_id), Private("star", amount))
}

fn conceding(ann: Amount, bea: Amount) -> State {
  var db = offered()
  concede(edit db, "ann", ann)
  concede(edit db, "bea", bea)
  db
}

// Ann would give up $60 of her $400, and Bea $30 of her $200.
fn covered() -> State { conceding(60, 30) }

test "nobody concedes on another maker's behalf" {
  rule = "nobody concedes on another maker's behalf"
  other = each("bea", "cora", "pat", "")
  expect broken_rule("ann", covered(), db => concede(edit db, "ann", 70)) is none
  expect broken_rule(other, offered(), db => concede(edit db, "ann", 70)) == rule
  expect broken_rule(other, covered(), db => concede(edit db, "ann", 70)) == rule
  expect broken_rule(other, covered(), db => db.concessions.remove(("pats", "ann"))) == rule
}

test "a concession is for an open offer, and within her share" {
  rule = "a concession is for an open offer, and within her share"
  expect broken_rule("bea", offered(), db => concede(edit db, "bea", 200)) is none
  expect broken_rule("bea", offered(), db => concede(edit db, "bea", 200.01)) == rule
  expect broken_rule("cy", offered(), db => concede(edit db, "cy", 1)) == rule
  expect broken_rule("bea", db => concede(edit db, "bea", 1)) == rule
  expect broken_rule("bea", covered(), deadline, db => concede(edit db, "bea", 1)) == rule
}

// ## Sales

fn sell(edit db: State, ann: Amount, bea: Amount, second_maker: Str = "bea") {
  payouts: List<Payout> = [
    Payout { maker_id: "ann", amount: ann },
    Payout { maker_id: second_maker, amount: bea },
  ]
  heading = Heading { title: "Star", buyer: "Pat" }
  sale = Sale { offer_id: "pats", sold_at: Moment.epoch(), payouts, heading }
  db.sales.put("star", Private("star", sale))
  set_availability(edit db, :sold)
  close(edit db, :accepted)
}

fn sold() -> State {
  var db = covered()
  sell(edit db, 360, 180)
  db
}

test "a coordinator confirms a sale, once, of an open offer" {
  rule = "a coordinator confirms a sale, once, of an open offer"
  expect broken_rule("cora", covered(), db => sell(edit db, 360, 180)) is none
  expect broken_rule("ann", covered(), db => sell(edit db, 360, 180)) is not none
  expect broken_rule("cora", sold(), db => sell(edit db, 350, 190)) == rule
  expect broken_rule("cora", sold(), db => db.sales.remove("star")) == cancelling
  expect broken_rule("cora", covered(), db => { db.sales = sold().sales }) == rule
}

test "a sale is dated when it's made, and its offer mustn't have lapsed" {
  expect broken_rule("cora", covered(), Moment.epoch() + 1ms, db => sell(edit db, 360, 180))
    == "a coordinator confirms a sale, once, of an open offer"
  expect broken_rule("cora", covered(), deadline, db => sell(edit db, 360, 180))
    == "an offer is closed once, by its buyer or a coordinator"
}

test "only a quilt that's for sale is sold" {
  var hidden = covered()
  set_availability(edit hidden, each(:taken_down, :waiting))
  expect broken_rule("cora", hidden, db => sell(edit db, 360, 180))
    == "only a quilt that's for sale is sold"
}

test "no quilt is sold to a disabled buyer" {
  var tx = saved_state.fake_tx("cora", Moment.epoch(), Role.coordinator.rank())
  (dot, is_disabled) = (add_account(edit tx, "dot@example.com"), each(true, false))
  if is_disabled {
    members.disable(edit tx, dot, members.allowed_by_app(), database)
  }

  var before = covered()
  before.names.put(dot, "Pat")
  before.offers.put("pats", offer_by(dot, 540))
  var after = copy before
  sell(edit after, 360, 180)
  saved_state.run_rules(before, after, edit tx)
  expect tx.broken_rule.map(rule => "{rule.text()}")
    == if is_disabled { some("no quilt is sold to a disabled buyer") } else { none }
}

test "no sale brings down the share of a maker who is disabled" {
  var tx = saved_state.fake_tx("cora", Moment.epoch(), Role.coordinator.rank())
  (cy, is_disabled) = (add_account(edit tx, "cy@example.com"), each(true, false))
  if is_disabled {
    members.disable(edit tx, cy, members.allowed_by_app(), database)
  }

  loss: Amount = each(0, 0.01)
  var before = offered()
  listed: Shares = [Share { maker_id: "ann", amount: 400 }, Share { maker_id: cy, amount: 200 }]
  before.shares.put("star", Private("star", listed))
  concede(edit before, "ann", 60 - loss)
  concede(edit before, cy, loss)
  var after = copy before
  sell(edit after, 340 + loss, 200 - loss, second_maker: cy)
  saved_state.run_rules(before, after, edit tx)
  expect tx.broken_rule.map(rule => "{rule.text()}")
    == if is_disabled and loss > 0 {
      some("no sale brings down the share of a maker who is disabled")
    } else {
      none
    }
}

test "a quilt that's sold or taken down has no open offers" {
  rule = "a quilt that's sold or taken down has no open offers"
  now = each(Moment.epoch(), deadline)
  expect broken_rule("cora", offered(), now, db => set_availability(edit db, :taken_down)) == rule

  var contested = covered()
  contested.offers.insert("quinns", offer_by("quinn", 500))
  expect broken_rule("cora", contested, db => sell(edit db, 360, 180)) == rule

  var gone = sample_state()
  set_availability(edit gone, each(:sold, :taken_down, :waiting))
  expect broken_rule("pat", gone, db => db.offers.put("new", offer_by("pat", 500)))
    == "an offer is a buyer's own, and its terms never change"
}

test "an offer only ends with its own quilt" {
  rule = "an offer only ends with its own quilt"
  expect broken_rule("cora", offered(), db => close(edit db, each(:sold_elsewhere, :taken_down)))
    == rule

  status: Status = each(:sold_elsewhere, :taken_down)
  broken = broken_rule("cora", offered(), db => {
    set_availability(edit db, :taken_down)
    close(edit db, status)
  })

  expect broken == if status is :taken_down { none } else { some(rule) }
}

test "only a sale makes a quilt sold or an offer accepted" {
  rule = "only a sale makes a quilt sold or an offer accepted"
  expect broken_rule("cora", covered(), db => close(edit db, :accepted)) == rule
  expect broken_rule("cora", db => set_availability(edit db, :sold)) == rule
  expect broken_rule("cora", sold(), db => set_availability(edit db, :for_sale)) == rule
}

test "no maker loses more than she volunteered for that offer" {
  rule = "no maker loses more than she volunteered for that offer"
  expect broken_rule("cora", conceding(30, 30), db => sell(edit db, 370, 170)) is none
  expect broken_rule("cora", covered(), db => sell(edit db, 370.01, 169.99)) == rule

  var elsewhere = offered()
  elsewhere.concessions.put(("quinns", "ann"), Private("star", Amount.of(60) else never))
  expect broken_rule("cora", elsewhere, db => sell(edit db, 340, 200)) == rule
}

test "the final shares add up to the sale price" {
  expect broken_rule("cora", covered(), db => sell(edit db, 360, each(179.99, 180.01)))
    == "the final shares add up to the sale price"
}

const proportion = "the reduction is in proportion to what each maker volunteered"

test "one maker doesn't bear the whole gap, or a cent more than her part" {
  expect broken_rule("cora", covered(), db => sell(edit db, 340, 200)) == proportion
  expect broken_rule("cora", covered(), db => sell(edit db, 370, 170)) == proportion
  expect broken_rule("cora", covered(), db => sell(edit db, 359.99, 180.01)) == proportion
  expect broken_rule("cora", covered(), db => sell(edit db, 360.01, 179.99)) == proportion
}

test "an odd cent comes from whoever was rounded down the most" {
  // Their exact parts are $34.2857 and $25.7143, and then the other way around.
  expect broken_rule("cora", conceding(40, 30), db => sell(edit db, 365.71, 174.29)) is none
  expect broken_rule("cora", conceding(40, 30), db => sell(edit db, 365.72, 174.28)) == proportion
  expect broken_rule("cora", conceding(30, 40), db => sell(edit db, 374.29, 165.71)) is none
  expect broken_rule("cora", conceding(30, 40), db => sell(edit db, 374.28, 165.72)) == proportion
}

test "in a tie, an odd cent comes from the maker who is listed first" {
  // Their exact parts are $0.005 and $59.995.
  tied = conceding(0.01, 119.99)
  expect broken_rule("cora", tied, db => sell(edit db, 399.99, 140.01)) is none
  expect broken_rule("cora", tied, db => sell(edit db, 400, 140)) == proportion
}

fn sale_headed(heading: Heading?) -> Sale {
  stored = sold().sales.get("star") else panic("it was sold")
  Sale { ..stored.read(read_as("star")) else panic("a quilt owns its sale"), heading }
}

test "a sale keeps its quilt's title and its buyer's name, for good" {
  wrong = sale_headed(
    each(
      none,
      some(Heading { title: "Star", buyer: "Someone Else" }),
      some(Heading { title: "Moon", buyer: "Pat" }),
    )
  )
  expect broken_rule("cora", covered(), db => {
    sell(edit db, 360, 180)
    db.sales.put("star", Private("star", wrong))
  }) == "a sale keeps its quilt's title and its buyer's name"

  expect broken_rule("cora", sold(), db => db.sales.put("star", Private("star", wrong)))
    == "a coordinator confirms a sale, once, of an open offer"
  expect broken_rule("cora", sold(), db => {
    cancel(edit db)
    record = CancelledSale { sale: wrong, cancelled: entry_by("cora") }
    db.cancelled_sales.put("pats", Private("star", record))
  }) == cancelling
}

// ## Payments

fn entry_by(user_id: Str) -> Entry { Entry { by: user_id, at: Moment.epoch(), words: "Why" } }

fn record(edit db: State, id: Str, transfer: Transfer, by: Str = "cora") {
  db.payments.put(id, Private("star", Payment { transfer, recorded: entry_by(by) }))
}

fn pay_in(edit db: State, amount: Price, by: Str = "cora") {
  record(edit db, "in", :from_buyer("pats", amount), by)
  db.paid_in.put("pats", amount)
}

fn having_received(amount: Price) -> State {
  var db = sold()
  pay_in(edit db, amount)
  db
}

const keeping = "a coordinator records a payment, and it's never edited or erased"

test "a coordinator records a payment, and it's never edited or erased" {
  other = each("ann", "pat")
  expect broken_rule("cora", sold(), db => pay_in(edit db, 200)) is none
  expect broken_rule(other, sold(), db => pay_in(edit db, 200, other)) == keeping
  expect broken_rule("cora", sold(), db => pay_in(edit db, 200, other)) == keeping
  expect broken_rule("cora", sold(), deadline, db => pay_in(edit db, 200)) == keeping
  expect broken_rule("cora", having_received(200), db => pay_in(edit db, 201)) == keeping
  expect broken_rule("cora", having_received(200), db => db.payments.remove("in")) == keeping
}

fn pay_in_again(edit db: State, id: Str) {
  record(edit db, id, :from_buyer("pats", 10))
  db.paid_in.put("pats", 210)
}

test "a buyer's payment goes after all the earlier ones" {
  expect broken_rule("cora", having_received(200), db => pay_in_again(edit db, "later")) is none
  expect broken_rule("cora", having_received(200), db => pay_in_again(edit db, "earlier"))
    == "a buyer's payment goes after all the earlier ones"
}

test "what a buyer has paid is the total of their payments that stand" {
  rule = "what a buyer has paid is the total of their payments that stand"
  expect broken_rule("cora", sold(), db => db.paid_in.put("pats", 1)) == rule
  expect broken_rule("cora", sold(), db => record(edit db, "in", :from_buyer("pats", 1))) == rule
  expect broken_rule("cora", having_received(200), db => db.paid_in.remove("pats")) == rule
}

test "a buyer pays for a sale that stands, and no more than its price" {
  rule = "a buyer pays for a sale that stands, and no more than its price"
  expect broken_rule("cora", sold(), db => pay_in(edit db, 540)) is none
  expect broken_rule("cora", sold(), db => pay_in(edit db, 540.01)) == rule
  expect broken_rule("cora", covered(), db => pay_in(edit db, 1)) == rule
}

fn pay_out(edit db: State, id: Str, maker_id: Str, amount: Price) {
  var by_sale = Map<Text, Price>()
  by_sale["pats"] = amount
  record(edit db, id, :to_maker(maker_id, by_sale))
}

fn having_paid_ann() -> State {
  var db = having_received(540)
  pay_out(edit db, "out", "ann", 360)
  db
}

test "a maker is paid once for a sale that's paid for, and exactly her final share" {
  rule = "a maker is paid once for a sale that's paid for, and exactly her final share"
  (all_in, short) = (having_received(540), having_received(539.99))
  expect broken_rule("cora", having_paid_ann(), db => pay_out(edit db, "new", "bea", 180)) is none
  expect broken_rule("cora", having_paid_ann(), db => pay_out(edit db, "new", "ann", 360)) == rule
  expect broken_rule("cora", short, db => pay_out(edit db, "new", "bea", 180)) == rule
  expect broken_rule("cora", all_in, db => pay_out(edit db, "new", "cy", 180)) == rule
  expect broken_rule("cora", all_in, db => pay_out(edit db, "new", "bea", each(179.99, 200)))
    == rule
  expect broken_rule("cora", all_in, db => record(edit db, "new", :to_maker("bea", Map()))) == rule
}

test "the store itself refuses two payments for one line, even in the same change" {
  payments = having_paid_ann().payments
  expect payments.has_conflict("again", payments.get("out") else panic("it was recorded"))
}

fn set_voided(edit db: State, id: Str, voided: Entry?) {
  stored = db.payments.get(id) else panic("it was recorded")
  payment = stored.read(read_as("star")) else panic("it's in this quilt's books")
  db.payments.put(id, Private("star", Payment { ..payment, voided }))
}

test "a coordinator voids a payment for good, with a reason, and changes nothing else about it" {
  (paid, coras) = (having_paid_ann(), entry_by("cora"))
  expect broken_rule("cora", paid, db => set_voided(edit db, "out", coras)) is none
  expect broken_rule(each("ann", "cora"), paid, db => set_voided(edit db, "out", entry_by("ann")))
    == keeping
  expect broken_rule("cora", paid, db => set_voided(edit db, "out", Entry { ..coras, words: " " }))
    == keeping
  expect broken_rule("cora", paid, db => {
    pay_out(edit db, "out", "ann", 1)
    set_voided(edit db, "out", coras)
  }) == keeping

  var voided = having_paid_ann()
  set_voided(edit voided, "out", coras)
  again: Entry? = each(none, some(Entry { ..coras, words: "Another reason" }))
  expect broken_rule("cora", voided, db => set_voided(edit db, "out", again)) == keeping
}

fn refund(edit db: State) {
  set_voided(edit db, "in", entry_by("cora"))
  db.paid_in.put("pats", 0)
}

test "a buyer's payment stands while a payment to a maker for that sale does" {
  expect broken_rule("cora", having_received(540), db => refund(edit db)) is none
  expect broken_rule("cora", having_paid_ann(), db => refund(edit db))
    == "a buyer's payment stands while a payment to a maker for that sale does"
}

// ## Cancelled sales

const cancelling = "a coordinator cancels a sale that has no payments, and it stays on record"

fn record_cancelled(edit db: State, cancelled: Entry = entry_by("cora"), anns: Amount = 360) {
  stored = sold().sales.get("star") else panic("it was sold")
  var sale = copy stored.read(read_as("star")) else panic("a quilt owns its sale")
  sale.payouts[0].amount = anns
  db.cancelled_sales.put("pats", Private("star", CancelledSale { sale, cancelled }))
}

fn cancel(edit db: State) {
  record_cancelled(edit db)
  db.sales.remove("star")
  set_availability(edit db, :for_sale)
  close(edit db, :cancelled)
}

test "only a coordinator cancels a sale, and only while none of its payments stands" {
  expect broken_rule("cora", sold(), db => cancel(edit db)) is none
  expect broken_rule(each("ann", "pat"), sold(), db => cancel(edit db)) is not none
  var paid = having_received(0.01)
  expect broken_rule("cora", paid, db => cancel(edit db)) == cancelling
  refund(edit paid)
  expect broken_rule("cora", paid, db => cancel(edit db)) is none
}

test "a sale is cancelled whole, with its figures, who did it and why" {
  slip = each(0..6)
  expect broken_rule("cora", sold(), db => {
    cancel(edit db)
    match slip {
      0 => record_cancelled(edit db, anns: 359)
      1 => record_cancelled(edit db, entry_by("ann"))
      2 => record_cancelled(edit db, Entry { ..entry_by("cora"), words: "" })
      3 => db.cancelled_sales.remove("pats")
      4 => set_availability(edit db, :taken_down)
      else => close(edit db, :accepted)
    }
  }) == cancelling

  expect broken_rule("cora", sold(), db => record_cancelled(edit db)) == cancelling
  for before in [offered(), sold()] {
    expect broken_rule("cora", before, db => close(edit db, :cancelled)) == cancelling
  }
}

test "a sale is cancelled for good, and takes no payments" {
  var gone = sold()
  cancel(edit gone)
  expect broken_rule("cora", gone, db => record_cancelled(edit db, anns: 359)) == cancelling
  expect broken_rule("cora", gone, db => db.cancelled_sales.remove("pats")) == cancelling
  expect broken_rule("cora", gone, db => sell(edit db, 360, 180))
    == "an offer is closed once, by its buyer or a coordinator"
  expect broken_rule("cora", gone, db => pay_in(edit db, 1))
    == "a buyer pays for a sale that stands, and no more than its price"
}

// ## Mail

test "each person's mail keeps its order" {
  rule = "each person's mail keeps its order"
  (recorded, voided) = (Letter.about_payment(:recorded), Letter.about_payment(:voided))
  var held = sample_state()
  for key in [("ann", "2"), ("ann", "4"), ("bea", "5")] { held.outbox.insert(key, recorded) }
  expect broken_rule("cora", held, db => db.outbox.put((each("ann", "cy"), "5"), voided)) is none
  expect broken_rule("cora", held, db => db.outbox.put(("ann", each("3", "4")), voided)) == rule
  expect broken_rule("", held, db => db.outbox.remove(each(("ann", "2"), ("bea", "5")))) is none
  expect broken_rule("", held, db => db.outbox.remove(("ann", "4"))) == rule
}
