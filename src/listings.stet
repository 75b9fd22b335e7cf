// How a coordinator lists a quilt, corrects it, takes it down and puts it back.
import calls { Edit }
import server/backend { Staff, Tx, User }
import server/private_rows { Private }
import ../share/description { Description }
import ../share/money { Price }
import ./closing
import ./shares { Share, Shares }
import ./access
import ./account
import ./agreeing
import ./notices { Outbox }
import ./roles { Role }
import ./rows
import ./rules
import ./state { Quilt, State }

pub data ShareLine {
  key maker_id: Text,
  amount: Price,
  pieced: Bool = false,
  quilted: Bool = false,
  bound: Bool = false,
}

pub data Listing { description: Description, shares: List<ShareLine> = [] }

export query one(staff: Staff, db: State, id: Text) -> Listing {
  books = access.books(db, User.of_staff(staff), id)
  Listing { description: access.quilt(db, id).description, shares: books.shares.map(line_of) }
}

// Returns the new quilt's id.
export mutation add(_: Staff, edit db: State, edit tx: Tx, listing: Listing) -> Text {
  claim if succeeds {
    rows.shares_of(db, result) is some(kept) and are_as_typed(kept, listing.shares)
  }

  // Anyone can read the description, so nothing from the shares is added to it.
  claim if succeeds { db.quilts.row(result)?.description == listing.description }

  listed = checked_shares(db, tx, listing.shares)
  id = tx.new_id()
  awaited = listed.map(share => share.maker_id)
  db.quilts.insert(id, Quilt {
    description: listing.description,
    price: price_of(listed),
    availability: agreeing.availability(awaited),
  })

  db.shares.insert(id, Private(id, listed))
  db.awaited.insert(id, Private(id, awaited))
  tell_of_changes(edit db.outbox, edit tx, id, [], listed)
  id
}

export mutation update(
  staff: Staff,
  edit db: State,
  edit tx: Tx,
  id: Text,
  change: Edit<Listing>,
) -> Listing {
  spec typed = change.stand_in().now
  claim if succeeds {
    rows.shares_of(db, id) is some(kept) and are_as_typed(kept, typed.shares)
  }

  claim if succeeds { db.quilts.row(id)?.description == typed.description }

  // A correction agrees to nothing, even for a coordinator who has a share.
  claim if succeeds and rows.shares_of(db, id) is some(kept) {
    every share in kept {
      if rows.awaited_for(old db, id).has(share.maker_id) {
        rows.awaited_for(db, id).has(share.maker_id)
      }
    }
  }

  saved = one(staff, db, id)
  listing = change.over(saved)
  var quilt = access.quilt(db, id)
  quilt.description = listing.description
  if listing.shares != saved.shares {
    if db.has_had_offer(id) {
      fail calls.invalid("This quilt has had an offer, so its shares can no longer be changed.")
    }

    listed = checked_shares(db, tx, listing.shares)
    books = access.books(db, User.of_staff(staff), id)
    awaited =
      shares.makers_of(listed, share => is_new(share, books.shares) or books.awaits(db, share))
    quilt.price = price_of(listed)
    if quilt.availability is :for_sale | :waiting {
      quilt.availability = agreeing.availability(awaited)
    }

    db.shares.put(id, Private(id, listed))
    db.awaited.put(id, Private(id, awaited))
    tell_of_changes(edit db.outbox, edit tx, id, books.shares, listed)
  }

  db.quilts.put(id, quilt)

  // These are for `State.rules`.
  spec reader = private_rows.read_as(id)
  prove rules.only_agrees_for(tx.user_id, old db, db, reader)
  prove rules.keeps_agreements(old db, db, reader)
  prove rules.waits_rightly(db, reader) or not rules.waits_rightly(old db, reader)
  listing
}

export mutation take_down(_: Staff, edit db: State, edit tx: Tx, id: Text) {
  quilt = access.quilt_to_take_down(db, id)
  db.quilts.put(id, Quilt { ..quilt, availability: :taken_down })
  closing.close_open_offers(edit db, edit tx, db.offers_on(id), :taken_down)
}

export mutation put_back(staff: Staff, edit db: State, id: Text) {
  quilt = access.quilt(db, id)
  if quilt.availability is :sold { fail calls.invalid("That quilt has been sold.") }
  if quilt.availability is not :taken_down { return }
  db.quilts.put(id, agreeing.back_on_board(db, quilt, access.books(db, User.of_staff(staff), id)))
}

fn tell_of_changes(
  edit outbox: Outbox,
  edit tx: Tx,
  quilt_id: Str,
  earlier: [Share],
  listed: [Share],
) {
  for share in listed {
    if is_new(share, earlier) {
      notices.tell(edit outbox, edit tx, share.maker_id, :about_share(quilt_id, :agreement_wanted))
    }
  }

  for was in earlier {
    if not listed.any(share => share.maker_id == was.maker_id) {
      notices.tell(edit outbox, edit tx, was.maker_id, :about_share(quilt_id, :taken_off))
    }
  }
}

// Whether its maker has been added, or her amount has changed.
fn is_new(share: Share, earlier: [Share]) -> Bool {
  not earlier.any(was => was.maker_id == share.maker_id and was.amount == share.amount)
}

spec fn are_as_typed(listed: [Share], typed: [ShareLine]) -> Bool {
  listed.size == typed.size and every i in 0..typed.size {
    listed[i].maker_id == typed[i].maker_id and listed[i].amount == typed[i].amount
  }
}

fn line_of(share: Share) -> ShareLine {
  Share { maker_id, amount, pieced, quilted, bound } = share
  ShareLine { maker_id, amount, pieced, quilted, bound }
}

fn price_of(listed: Shares) -> Price {
  Price.of(shares.total(listed))
    else fail calls.invalid("The shares can't add up to more than $1,000,000.")
}

fn checked_shares(db: State, tx: Tx, lines: [ShareLine]) -> Shares {
  claim if succeeds { are_as_typed(result, lines) }

  if lines.is_empty() { fail calls.invalid("Add at least one maker.") }
  var checked = List<Share>()
  for line in lines { checked.push(checked_share(db, tx, line)) }
  Shares.of(checked) else fail calls.invalid("List each maker once, and no more than 50 of them.")
}

fn checked_share(db: State, tx: Tx, line: ShareLine) -> Share {
  ShareLine { maker_id, amount, pieced, quilted, bound } = line
  member = tx.members.get(maker_id)
    else fail calls.invalid("One of those makers no longer has an account.")
  name = account.name_of(db, maker_id)
  if member.role < Role.maker.rank() {
    fail calls.invalid("{name} is a buyer, and only a maker can have a share.")
  }

  if not (pieced or quilted or bound) {
    fail calls.invalid("Say whether {name} pieced, quilted or bound it.")
  }

  Share { maker_id, amount, pieced, quilted, bound }
}
