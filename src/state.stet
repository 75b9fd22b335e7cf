// What the server saves, and the rules that every change has to follow. Rows are held in memory,
// and each change is synced to a log on disk before the reply is sent.
import server/members
import server/private_rows { Private, Reader }
import server/saved_state
import server/store
import ../share/description { Description }
import ../share/money { Price }
import ./shares { Shares }
import ./roles { Role }

pub type UserName = Text
  where not it.is_blank() and it.char_count() <= 100, "Enter a name of up to 100 characters."

pub type Availability = for_sale | taken_down | sold

pub data Quilt { description: Description, price: Price, availability: Availability = :for_sale }

pub type State {
  // By user id. Show these to others, and not email addresses.
  pub names: store.Table<Text, UserName> = store.Table(),
  pub quilts: store.Table<Text, Quilt> = store.Table(),  // by id

  // A private row's owner is its quilt's id, so one Reader opens just that quilt's books.
  pub shares: store.Table<Text, Private<Shares>> = store.Table(),  // by quilt
}

pub State is store.Tables

pub const database = saved_state.Database<State>.new()

// Users sign in with an email address that they've shown is theirs. Their session is in a cookie.
pub const store_options: saved_state.Options = saved_state.Options {
  members: members.Options {
    token_transport: :cookie,
    names: :confirmed_emails,
    top_role: Role.coordinator.rank(),  // so that one who leaves can be removed by another
  },
}

pub State is saved_state.Stored {
  keeps_members = true
  keeps_jobs = true
  staff_role = Role.coordinator.rank()

  // This runs after every change, whichever mutation, job or sign-up made it. If a rule is broken,
  // nothing is saved. `proved require` also shows that no mutation can break it.
  fn rules(before: State, after: State, edit tx: saved_state.Tx) {
    State { names, quilts, shares } = after
    is_coordinator = tx.role >= Role.coordinator.rank()

    only_own_name = names.all_changes(before.names, (member_id, _, _) => member_id == tx.user_id)
    tx.guard_rule("only a coordinator sets someone else's name", only_own_name or is_coordinator)

    may_list = quilts.all_changes(before.quilts, (_, _, _) => is_coordinator)
      and shares.all_changes(before.shares, (_, _, _) => is_coordinator)
    kept_listing = tx.keeps_rule("only a coordinator lists or changes a quilt", may_list)
    proved require kept_listing

    prices_add_up = quilts.all_changes(before.quilts, (id, was, quilt) => {
      was?.price == quilt?.price or after.price_adds_up(private_rows.read_as(id))
    })
      and shares.all_changes(
        before.shares,
        (id, _, _) => after.price_adds_up(private_rows.read_as(id)),
      )
    kept_prices = tx.keeps_rule("a quilt's price is the total of its shares", prices_add_up)
    proved require kept_prices
  }
}

fn State.price_adds_up(self, reader: Reader) -> Bool {
  quilt = @quilts.get(reader.owner) else return false
  stored = @shares.get(reader.owner) else return false
  listed = stored.read(reader) else return false
  listed.sum(share => share.amount) == quilt.price
}
