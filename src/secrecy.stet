// Proves that what a buyer or a visitor is told doesn't depend on any share, agreement, concession,
// sale or payment, beyond a buyer's total and their own receipts. Each function makes one call on
// two stores that differ in all of those, and compares what comes back. Nothing runs this code.
import calls { Edit, Seen }
import server/backend { Now, Tx, User }
import ../share/money { Amount, Price }
import ./account
import ./agreeing { OwnShare }
import ./board
import ./books
import ./buying
import ./ledger
import ./offer { Note }
import ./offers
import ./receipts
import ./sales
import ./state { State, UserName }

// Has the private rows of `other`, and all the rest of `db`.
fn with_secrets_of(db: State, other: State) -> State {
  // A new table won't compile until it's listed here, as public or as secret.
  State {
    names,
    quilts,
    offers: public_offers,
    shares: _,
    concessions: _,
    sales: _,
    awaited: _,
    cancelled_sales: _,
    payments: _,
    paid_in,
    outbox: _,
  } = db

  var mixed = copy other
  mixed.names = copy names
  mixed.quilts = copy quilts
  mixed.offers = copy public_offers
  mixed.paid_in = copy paid_in
  mixed
}

// The rank is written out, so that a slip in roles.stet can't change the claims along with the
// code.
fn is_insider(user: User?) -> Bool { user is some(person) and person.role >= 1 }

// A refusal can give a secret away too.
type Outcome<T, E> = replied(T) | refused(E)

fn outcome<T, E>(call: fn() -> T fails E) -> Outcome<T, E> {
  :replied(call() catch failure { return :refused(failure) })
}

// Whether the call comes out the same if the store has the secrets of `other`.
fn is_unaffected<T, E>(db: State, other: State, call: fn(State) -> T fails E) -> ProofOnly<Bool> {
  mixed = with_secrets_of(db, other)
  (first, second) = (outcome(() => call(db)), outcome(() => call(mixed)))
  proof_only(identical(first, second))
}

// Every query that's given the store and doesn't take `Staff`. Add a case for each new one.
pub type OpenQuery = me | board_list | board_one(id: Text) | books_of_quilt(id: Text)

pub type UsersQuery =
  | my_name
  | own_offers
  | waiting_quilts
  | turns_to_agree
  | open_offers
  | my_turns
  | past_offers
  | one_offer(id: Text)
  | earnings
  | payments
  | receipt(offer_id: Text)

pub fn open_queries_tell_nothing(
  db: State,
  other: State,
  user: User?,
  now: Now,
  asked: OpenQuery,
) -> ProofOnly<Bool> fails nothing {
  claim result

  if is_insider(user) { return proof_only(true) }
  match asked {
    :me => is_unaffected(db, other, it => account.me(user, it))
    :board_list => is_unaffected(db, other, it => board.list(user, it))
    :board_one(id) => is_unaffected(db, other, it => board.one(user, it, id))
    :books_of_quilt(id) => is_unaffected(db, other, it => books.of_quilt(user, it, now, id))
  }
}

pub fn users_queries_tell_nothing(
  db: State,
  other: State,
  user: User,
  now: Now,
  asked: UsersQuery,
) -> ProofOnly<Bool> fails nothing {
  claim result

  if is_insider(user) { return proof_only(true) }
  match asked {
    :my_name => is_unaffected(db, other, it => account.my_name(user, it))
    :own_offers => is_unaffected(db, other, it => buying.mine(user, it, now))
    :waiting_quilts => is_unaffected(db, other, it => books.waiting(user, it))
    :turns_to_agree => is_unaffected(db, other, it => books.my_turns(user, it))
    :open_offers => is_unaffected(db, other, it => offers.open(user, it, now))
    :my_turns => is_unaffected(db, other, it => offers.my_turns(user, it, now))
    :past_offers => is_unaffected(db, other, it => offers.past(user, it, now))
    :one_offer(id) => is_unaffected(db, other, it => offers.one(user, it, now, id))
    :earnings => is_unaffected(db, other, it => sales.earnings(user, it))
    :payments => is_unaffected(db, other, it => ledger.payments(user, it))

    // `receipts.one` claims all that's in a buyer's own.
    :receipt(id) if db.offers.get(id)?.terms.buyer_id == user.id => proof_only(true)
    :receipt(id) => is_unaffected(db, other, it => receipts.one(user, it, id))
  }
}

// Every mutation that's given the store and doesn't take `Staff`. Add a case for each new one.
pub type Mutation =
  | rename(name: Edit<UserName>)
  | agree(seen: Seen<OwnShare>)
  | make_offer(quilt_id: Text, amount: Price, note: Note)
  | withdraw(id: Text)
  | volunteer(id: Text, change: Edit<Amount?>)

// Either both calls are refused in the same words, or both save the same thing for the buyer to
// read.
pub fn mutations_tell_nothing(
  db: State,
  other: State,
  tx: Tx,
  user: User,
  asked: Mutation,
) -> ProofOnly<Bool> fails nothing {
  claim result

  if is_insider(user) { return proof_only(true) }
  is_same = is_unaffected(db, other, it => {
    var changed = copy it, own_tx = copy tx

    // allow(lost-edit): the mail that it queues isn't compared.
    offer_id = send(user, edit changed, edit own_tx, asked)
    (copy changed.names, offer_id.map(id => changed.offers.get(id)))
  })

  prove is_same by { cases asked }
  is_same
}

// Returns the id of the offer that the call is about. A new one is random, so it isn't compared.
fn send(user: User, edit db: State, edit tx: Tx, asked: Mutation) -> Text? {
  match asked {
    :rename(name) => {
      _ = account.rename(user, edit db, name)
      none
    }
    :agree(seen) => {
      agreeing.agree(user, edit db, seen)
      none
    }
    :make_offer(quilt_id, amount, note) =>
      buying.make_offer(user, edit db, edit tx, quilt_id, amount, note)
    :withdraw(id) => {
      buying.withdraw(user, edit db, edit tx, id)
      id
    }
    :volunteer(id, change) => {
      _ = offers.volunteer(user, edit db, edit tx, id, change)
      id
    }
  }
}
