// How each maker agrees to her share. Until they all have, their quilt isn't for sale.
import calls { Seen }
import server/backend { User }
import server/private_rows { Private }
import ../share/money { Price }
import ./access
import ./access { Books }
import ./rows
import ./rules
import ./shares
import ./state { Availability, Quilt, State }

// What a maker agrees to. It doesn't say whose share it is, since it can only be the caller's.
pub data OwnShare { quilt_id: Text, amount: Price }

export mutation agree(user: User, edit db: State, seen: Seen<OwnShare>) {
  // She agrees to the amount that she was shown, and for that quilt alone.
  spec shown = seen.value
  claim if succeeds {
    rows.shares_of(db, shown.quilt_id) is some(listed)
      and listed.any(share => share.maker_id == user.id and share.amount == shown.amount)
      and not rows.awaited_for(db, shown.quilt_id).has(user.id)
  }

  claim db.awaited.differs_only_at((old db).awaited, shown.quilt_id)

  id = copy seen.value.quilt_id
  books = access.books(db, user, id)
  seen.check_unchanged(
    OwnShare { quilt_id: id, amount: access.own_share(books, user, "agree to") },
    message: "Your share has changed. Look at it again before you agree.",
  )

  others =
    shares.makers_of(books.shares, share => books.awaits(db, share) and share.maker_id != user.id)
  quilt = access.quilt(db, id)
  if quilt.availability is :waiting and others.is_empty() {
    db.quilts.put(id, Quilt { ..quilt, availability: :for_sale })
  }

  db.awaited.put(id, Private(id, others))

  // These are for `State.rules`.
  spec reader = private_rows.read_as(id)
  prove rules.only_agrees_for(user.id, old db, db, reader)
  prove rules.keeps_agreements(old db, db, reader)
  prove rules.waits_rightly(db, reader) or not rules.waits_rightly(old db, reader)
}

// How a quilt stands if it's neither sold nor taken down.
pub fn availability(awaited: [Text]) -> Availability {
  if awaited.is_empty() { :for_sale } else { :waiting }
}

// For a quilt that was taken down or sold. It goes on waiting if an agreement is missing.
pub fn back_on_board(db: State, quilt: Quilt, books: Books) -> Quilt {
  awaited = shares.makers_of(books.shares, share => books.awaits(db, share))
  Quilt { ..quilt, availability: availability(awaited) }
}
