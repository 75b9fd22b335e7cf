// What the server saves, and the rules that every change has to follow. Rows are held in memory,
// and each change is synced to a log on disk before the reply is sent.
import server/backend_uploads { SavedFile }
import server/members
import server/private_rows { Private }
import server/saved_state
import server/store
import ../share/description { Description }
import ../share/money { Amount, Price }
import ./settlement { Payout }
import ./shares { Shares }
import ./offer { Offer, OfferIndexes }
import ./roles { Role }
import ./rules

pub type UserName = Text
  where not it.is_blank() and it.char_count() <= 100, "Enter a name of up to 100 characters."

pub type Availability = for_sale | taken_down | sold

// `version` goes in the photo's address, so that an open page notices a new one.
pub data Photo { version: Text, file: SavedFile }

pub data Quilt {
  description: Description,
  price: Price,
  availability: Availability = :for_sale,
  photo: Photo? = none,
}

pub data Sale { offer_id: Text, sold_at: Moment, payouts: List<Payout> }

pub type State {
  // By user id. Show these to others, and not email addresses.
  pub names: store.Table<Text, UserName> = store.Table(),
  pub quilts: store.Table<Text, Quilt> = store.Table(),                                // by id
  pub offers: store.Table<Text, Offer, store.InMemory, OfferIndexes> = store.Table(),  // by id

  // A private row's owner is its quilt's id, so one Reader opens just that quilt's books.
  pub shares: store.Table<Text, Private<Shares>> = store.Table(),  // by quilt
  // by offer and maker
  pub concessions: store.Table<(Text, Text), Private<Amount>> = store.Table(),
  pub sales: store.Table<Text, Private<Sale>> = store.Table(),  // by quilt
}

pub State is store.Tables

pub const database = saved_state.Database<State>.new()

// Users sign in with an email address that they've shown is theirs. Their session is in a cookie.
pub const store_options: saved_state.Options = saved_state.Options {
  members: members.Options {
    token_transport: :cookie,
    names: :confirmed_emails,
    top_role: Role.coordinator.rank(),  // so that one who leaves can be removed by another
  },
}

pub State is saved_state.Stored {
  keeps_members = true
  keeps_jobs = true
  keeps_files = true
  staff_role = Role.coordinator.rank()

  // This runs after every change, whichever mutation, job or sign-up made it. If a rule is broken,
  // nothing is saved. `proved require` also shows that no mutation can break it.
  fn rules(before: State, after: State, edit tx: saved_state.Tx) {
    State { names, quilts, offers, shares, concessions, sales } = after
    is_coordinator = rules.is_by_coordinator(tx)

    only_own_name = names.all_changes(before.names, (member_id, _, _) => member_id == tx.user_id)
    tx.guard_rule("only a coordinator sets someone else's name", only_own_name or is_coordinator)

    may_list = quilts.all_changes(before.quilts, (_, _, _) => is_coordinator)
      and shares.all_changes(before.shares, (_, _, _) => is_coordinator)
    kept_listing = tx.keeps_rule("only a coordinator lists or changes a quilt", may_list)
    proved require kept_listing

    prices_add_up = quilts.all_changes(before.quilts, (id, was, quilt) => {
      was?.price == quilt?.price or rules.price_adds_up(after, private_rows.read_as(id))
    })
      and shares.all_changes(
        before.shares,
        (id, _, _) => rules.price_adds_up(after, private_rows.read_as(id)),
      )
    kept_prices = tx.keeps_rule("a quilt's price is the total of its shares", prices_add_up)
    proved require kept_prices

    shares_are_fixed = shares.all_changes(
      before.shares,
      (id, was, _) => was is none or offers.count_by(it => it.quilt, id) == 0,
    )
    kept_shares =
      tx.keeps_rule("shares never change once there has been an offer", shares_are_fixed)
    proved require kept_shares

    offers_are_buyers = offers.all_changes(before.offers, (_, was, now) => {
      offer = now else return false
      if was is some(earlier) {
        earlier.terms == offer.terms
      } else {
        rules.is_buyers_own(after, tx, offer)
      }
    })

    kept_offers =
      tx.keeps_rule("an offer is a buyer's own, and its terms never change", offers_are_buyers)
    proved require kept_offers

    offers_close_once = offers.all_changes(before.offers, (_, was, now) => {
      (some(earlier), some(offer)) = (was, now) else return true
      earlier == offer or rules.is_proper_closing(tx, earlier, offer)
    })

    kept_closings =
      tx.keeps_rule("an offer is closed once, by its buyer or a coordinator", offers_close_once)
    proved require kept_closings

    only_own_concessions =
      concessions.all_changes(before.concessions, (key, _, _) => key.1 == tx.user_id)
    kept_concessions =
      tx.keeps_rule("nobody concedes on another maker's behalf", only_own_concessions)
    proved require kept_concessions

    concessions_fit = concessions.all_changes(before.concessions, (key, _, _) => {
      offer = offers.get(key.0) else return false
      offer.is_open_at(tx.now)
        and rules.is_within_share(after, private_rows.read_as(offer.terms.quilt_id), key)
    })

    kept_limits =
      tx.keeps_rule("a concession is for an open offer, and within her share", concessions_fit)
    proved require kept_limits

    sales_are_confirmed = sales.all_changes(before.sales, (id, was, _) => {
      was is none
        and is_coordinator
        and rules.is_of_open_offer(before, after, tx, private_rows.read_as(id))
    })

    kept_sales =
      tx.keeps_rule("a coordinator confirms a sale, once, of an open offer", sales_are_confirmed)
    proved require kept_sales

    sales_are_recorded = quilts.all_changes(before.quilts, (id, was, now) => {
      (was?.availability == some(:sold)) == (now?.availability == some(:sold))
        or (sales.has(id) and not before.sales.has(id))
    })
      and offers.all_changes(before.offers, (id, was, now) => {
        offer = now else return true
        was?.status == offer.status
          or offer.status is not :accepted
          or rules.sale_in(after, private_rows.read_as(offer.terms.quilt_id))?.offer_id == id
      })

    kept_records =
      tx.keeps_rule("only a sale makes a quilt sold or an offer accepted", sales_are_recorded)
    proved require kept_records

    nobody_loses_more = sales.all_changes(before.sales, (id, _, _) => {
      reader = private_rows.read_as(id)
      rules.sale_in(after, reader) is some(sale)
        and rules.keeps_to_concessions(before, reader, sale)
    })

    kept_promises =
      tx.keeps_rule("no maker loses more than she volunteered for that offer", nobody_loses_more)
    proved require kept_promises

    sales_add_up = sales.all_changes(
      before.sales,
      (id, _, _) => rules.sale_adds_up(after, private_rows.read_as(id)),
    )
    kept_totals = tx.keeps_rule("the final shares add up to the sale price", sales_add_up)
    proved require kept_totals
  }
}

pub fn State.has_had_offer(self, quilt_id: Str) -> Bool {
  @offers.count_by(it => it.quilt, quilt_id) > 0
}

pub fn State.has_open_offer(self, buyer_id: Str, now: Moment) -> Bool {
  @offers.all_with_key(it => it.buyer, buyer_id).values().any(offer => offer.is_open_at(now))
}
