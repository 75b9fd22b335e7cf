// No sale ever pays out more than its buyer has paid in. This says so of all the payments at once,
// without the rules or the indexes, and `State.rules` proves that every change keeps it true.
import ./rows
import ./state { State }

// Whatever a maker has been paid for a sale is her final share of it, the sale stands with its
// whole price in, and no other payment pays her for it. The final shares add up to that price.
pub spec fn is_solvent(db: State) -> Bool {
  every id: Text {
    every offer_id: Text {
      every maker_id: Text {
        if rows.paid_to_maker(db, id, offer_id, maker_id) is some(amount) {
          rows.is_earned(db, offer_id, maker_id, amount) and every other: Text {
            other == id or rows.paid_to_maker(db, other, offer_id, maker_id) is none
          }
        }
      }
    }
  }
}

// A new server has no payments, so it starts solvent. This says nothing of the payments that an
// earlier release saved, which the proof takes on trust.
pub proof fn starts_solvent(db: State) {
  require db.payments.size() == 0
  claim is_solvent(db)
}
