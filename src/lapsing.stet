// Saves each lapse as its time comes, so that setting the clock back can't reopen the offer.
import server/backend { Tx }
import server/jobs
import ./offer { Offer }
import ./state { State, database }

// Runs until the server stops.
pub fn save_lapses() {
  jobs.when_due(database, db => db.offers.times(it => it.lapses), save_lapse)
}

fn save_lapse(edit db: State, edit tx: Tx, id: Str) {
  saved = db.offers.get(id) else panic("an offer is never removed")
  db.offers.put(id, Offer { ..saved, status: saved.status_at(tx.now) })
}
