// These tests break each rule in `State.rules` on purpose. The mutations never do, so nothing else
// would notice if a rule were weakened or removed.
import ./shares { Share }

fn sample_state() -> State {
  var sample = State {}
  description = Description { title: "Star", width: 60, length: 80 }
  sample.quilts.insert("star", Quilt { description, price: 600 })
  set_shares(edit sample, 400, 200)
  sample
}

fn set_shares(edit db: State, ann: Price, bea: Price) {
  listed: Shares = [Share { maker_id: "ann", amount: ann }, Share { maker_id: "bea", amount: bea }]
  db.shares.put("star", Private("star", listed))
}

table role_of(user_id: Str) -> Role {
  "cora"                 => :coordinator
  "ann" or "bea" or "cy" => :maker
  else                   => :buyer
}

// Returns the name of the rule that stops `user_id` from making this edit, if one does.
fn broken_rule(user_id: Str, make_edit: fn(edit State)) -> Text? {
  before = sample_state()
  var after = copy before
  var tx = saved_state.fake_tx(user_id, Moment.epoch(), role_of(user_id).rank())
  make_edit(edit after)
  saved_state.run_rules(before, after, edit tx)
  tx.broken_rule.map(rule => "{rule.text()}")
}

test "only a coordinator sets someone else's name" {
  expect broken_rule(each("ann", "cora"), db => db.names.put("ann", "Ann")) is none
  expect broken_rule("bea", db => db.names.put("ann", "Ann"))
    == "only a coordinator sets someone else's name"
}

fn take_down(edit db: State) {
  _ = db.quilts.update("star", quilt => { quilt.availability = :taken_down })
}

test "only a coordinator lists or changes a quilt" {
  expect broken_rule("cora", db => take_down(edit db)) is none
  expect broken_rule(each("ann", "pat"), db => take_down(edit db))
    == "only a coordinator lists or changes a quilt"
}

test "a maker can't move money from another's share to her own" {
  expect broken_rule("ann", db => set_shares(edit db, 500, 100))
    == "only a coordinator lists or changes a quilt"
}

test "a quilt's price is the total of its shares" {
  rule = "a quilt's price is the total of its shares"
  expect broken_rule("cora", db => set_shares(edit db, 500, 100)) is none
  expect broken_rule("cora", db => set_shares(edit db, 400, 199.99)) == rule
  expect broken_rule("cora", db => db.shares.remove("star")) == rule
  expect broken_rule("cora", db => {
    _ = db.quilts.update("star", quilt => { quilt.price = 599 })
  }) == rule
}
