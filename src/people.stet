// What coordinators do to other people's accounts, including each other's. Nobody can change their
// own, so a coordinator is always left.
//
// Nothing here sets a password or an address, since whoever can do that can sign in as anyone, and
// read what's private to them. People choose their own passwords, by a link that's mailed to them.
import calls
import fields
import server/backend { After, Now, Staff, Tx, User }
import server/members
import server/password_reset
import ../share/offer_status { Status }
import ./access
import ./account
import ./account { UserName }
import ./account_mail
import ./closing
import ./offer { Offer }
import ./roles
import ./roles { Role }
import ./state { database, State }

// If the role went to whoever joined first, a stranger could take over a new server. If no
// coordinator can sign in, a new ADMIN_EMAIL adds another, who can then disable the old ones.
pub fn add_first_coordinator() {
  members.add_admin_from_env_with(
    "ADMIN_EMAIL",
    "ADMIN_PASSWORD",
    database,
    Role.coordinator.rank(),
    (draft, admin) => { draft.state.names.insert(admin.id, "Coordinator") },
  )
}

pub data Person {
  key id: Text,
  name: Text,
  email: Text,
  role: Role,
  is_invited: Bool,
  is_disabled: Bool,
  may_change: Bool,
}

pub Person is fields.Fields

export query list(staff: Staff) -> List<Person> {
  db = database.state()
  database.members().list().items.map(member => Person {
    id: member.id,
    name: account.name_of(db, member.id),
    email: member.name,
    role: roles.with_rank(member.role),
    is_invited: member.invited,
    is_disabled: member.disabled,
    may_change: member.id != staff.id,
  })
}

// So that a coordinator can arrange payment and delivery.
export query buyer_email(staff: Staff, offer_id: Text) -> Text {
  buyer_id = access.case(database.state(), User.of_staff(staff), offer_id).offer.terms.buyer_id
  database.members().get(buyer_id)?.name else fail calls.not_found()
}

// How many offers would be declined if this person were disabled now.
export query open_offer_count(_: Staff, db: State, now: Now, id: Text) -> Int {
  db.open_offer_count(id, now)
}

// Adds a member, and mails them a link. Until they've used it, inviting them again sends a new one.
// Checking the mail settings needs a port, which a transaction can't use. So this returns `After`,
// and Invitation's `save` is the transaction.
export mutation invite(_: Staff, name: UserName, email: Text, role: Role) -> After<Invitation, ()> {
  account_mail.check_can_send()
  After(Invitation { name, email, role })
}

data Invitation { name: UserName, email: Text, role: Role }

Invitation is backend.Change {
  fn save(self, staff: Staff, edit db: State, edit tx: Tx) {
    member = password_reset.invite(edit tx, @email, members.as_staff(staff), database)
    give_role(db, edit tx, staff, member.id, @role)  // This may be a second invitation.
    db.names.put(member.id, @name)
  }
}

// Removes someone who hasn't accepted, which ends their link and frees their address.
export mutation withdraw(staff: Staff, edit db: State, edit tx: Tx, id: Text) {
  if has_share(db, staff, id) {
    fail calls.invalid(
      "{account.name_of(db, id)} has a share in a quilt, so the account has to stay."
    )
  }

  members.withdraw_invitation(edit tx, id, members.as_staff(staff), database)
  db.names.remove(id)
}

export mutation set_role(staff: Staff, edit db: State, edit tx: Tx, id: Text, role: Role) {
  give_role(db, edit tx, staff, id, role)
}

// For someone who has left. They're signed out and can't sign in, and their rows stay.
export mutation set_disabled(
  staff: Staff,
  edit db: State,
  edit tx: Tx,
  id: Text,
  is_disabled: Bool,
) {
  // Disabling someone ends each offer of theirs that's open, with no reply, and changes no other.
  claim if succeeds {
    every key: Text {
      if (old db).offers.row(key) is some(was) {
        is_ended = is_disabled and was.terms.buyer_id == id and was.status is :open
        status: Status = if was.is_open_at(tx.now) { :declined } else { :lapsed }
        db.offers.row(key) == if is_ended { Offer { ..was, status } } else { was }
      }
    }
  }

  if is_disabled {
    members.disable(edit tx, id, members.as_staff(staff), database)
    closing.close_open_offers(edit db, edit tx, db.offers_by(id), :declined)
  } else {
    members.enable(edit tx, id, members.as_staff(staff), database)
  }
}

// Keeps anyone from being on both sides of an offer. Whoever has been in the collective may have
// seen the books, so there's no way back.
fn give_role(db: State, edit tx: Tx, staff: Staff, id: Str, role: Role) {
  name = account.name_of(db, id)
  if role is :buyer {
    member = tx.members.get(id) else fail calls.not_found()
    if roles.with_rank(member.role) is :buyer { return }
    fail calls.invalid("{name} is in the collective, so can't be made a buyer.")
  }

  if db.open_offer_count(id, tx.now) > 0 {
    fail calls.invalid("{name} has an open offer, so has to stay a buyer until that's settled.")
  }

  members.set_role(edit tx, id, role.rank(), members.as_staff(staff), database)
}

fn has_share(db: State, staff: Staff, id: Str) -> Bool {
  db.quilts.all().keys().any(quilt_id => {
    access.find_books(db, User.of_staff(staff), quilt_id) is some(books)
      and books.shares.any(share => share.maker_id == id)
  })
}
