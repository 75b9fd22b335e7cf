// A payment's number never changes, and never goes to another payment. This says what a number is,
// without the index, and `State.rules` proves that every change `only_appends`.
import server/private_rows { Private }
import ./payment { Payment }
import ./rows
import ./state { State }

// The store only promises to count this many rows, so a claim about a number that it has counted
// has to stop there too. It's no limit on the collective, since far fewer rows fit in memory.
pub const most_counted = 1 << 50

pub spec fn is_numbered(db: State, id: Str) -> Bool {
  rows.payment_with(db, id)?.transfer is some(:from_buyer(_, _))
}

// The buyers' payments up to and including this one. Those to makers don't come into it.
pub spec fn up_to(db: State, id: Str) -> SpecMap<Text, Private<Payment>> {
  db.payments.contents().filter((key, _) => key <= id and is_numbered(db, key))
}

pub spec fn number(db: State, id: Str) -> Int { up_to(db, id).size() }

// Each buyer's payment is still there, and any new one comes after it.
pub spec fn only_appends(before: State, after: State) -> Bool {
  every id: Text {
    if is_numbered(before, id) {
      is_numbered(after, id) and every other: Text {
        if other < id and is_numbered(after, other) { is_numbered(before, other) }
      }
    }
  }
}

pub proof fn never_changes(before: State, after: State, id: Text) {
  require only_appends(before, after), is_numbered(before, id)
  claim is_numbered(after, id) and number(after, id) == number(before, id)

  same_size(up_to(before, id), up_to(after, id))
}

pub proof fn is_never_shared(db: State, earlier: Text, later: Text) {
  require is_numbered(db, earlier), is_numbered(db, later), earlier < later
  claim 1 <= number(db, earlier) < number(db, later)

  pigeonhole(up_to(db, earlier).keys(), key => key, up_to(db, later).keys())
  prove up_to(db, earlier).has(earlier) and up_to(db, later).has(later)
}

pub proof fn same_size<V>(one: SpecMap<Text, V>, other: SpecMap<Text, V>) {
  require every id: Text { one.has(id) == other.has(id) }
  claim one.size() == other.size()

  pigeonhole(one.keys(), id => id, other.keys())
  pigeonhole(other.keys(), id => id, one.keys())
}
