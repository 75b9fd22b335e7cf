import calls { Edit, Seen }
import server/access_test { Customer }
import server/request_search
import server/scenarios { TestClient, anonymous }
import server/two_worlds
import ./account { joined, signed_in }
import ./cancelling
import ./deciding { Answers }
import ./helpers {
  Maker, agree, answer, as_upload, listing, on_board, pieced, small_png, try_coordinators_calls,
}
import ./main { play }
import ./people { id_of, invited }
import ./roles { Role }
import ./listings
import ./buying
import ./paying
import ./photos

// This fails if a user can see or change what's another's, or use what's only for the collective.
// It finds each export by itself, including any that's added later.
test "each route keeps users apart" with scenarios {
  set_time_limit(5m)
  access_test.run(play, set_up_users, [
    :shared("/_calls/account/join"),
    :shared("/_calls/reset/*"),
    :shared("/_calls/board/*"),
    :shared("GET /photos/:id"),
    :shared_input("/_calls/buying/make_offer", "quilt_id"),
  ])
}

// The test above lets a `:shared` route send anything. This one plays a scene twice, changing only
// a secret, and fails if any route then sends an outsider something different.
test "only a coordinator can tell what someone's email address is" with scenarios {
  set_time_limit(5m)
  two_worlds.run(play, worlds => {
    (admin, (bo, _)) = (signed_in("admin"), invited("bo"))
    _ = worlds.secretly_either(
      owner: admin,
      outsiders: [bo, anonymous()],
      () => admin.post_call(Server.people.invite("Ann", "ann@example.com", :maker)),
      () => admin.post_call(Server.people.invite("Ann", "amy@example.com", :maker)),
    )
    try_coordinators_calls(bo, "no-such-offer", [])

    // The test can't make up a listing that would work, since that needs a real maker's id.
    herself = Maker { client: admin, id: id_of(admin, "admin") }
    expect bo.send(Server.listings.add(listing("Star", [pieced(herself, 300)]))) fails _
  })
}

// This is called for each of two buyers, on one server.
fn set_up_users(name: Str) -> Customer {
  (buyer, signed_out, admin) = (joined(name), joined("old-{name}"), signed_in("admin"))
  expect signed_out.post("/_calls/sign_out", "").status() == 204
  ((maker, maker_id), (leaver, leaver_id)) =
    (invited("maker-{name}", :maker), invited("left-{name}", :coordinator))
  (_, newcomer_id) = invited("new-{name}")
  for role in [Role.maker, :coordinator] { admin.send(Server.people.set_role(newcomer_id, role)) }
  piecer = Maker { client: maker, id: maker_id }
  star = admin.send(Server.listings.add(listing("Star", [pieced(piecer, 300)])))
  agree(piecer, star)
  admin.send(Server.photos.set(star, as_upload(small_png())))
  answer(piecer, buyer.send(Server.buying.make_offer(star, 250, "A note from {name}")), 60)
  decide_offers(admin, buyer, piecer)
  Customer {
    people: [buyer],
    staff: [copy admin, copy maker],
    staff_only: [
      "/_calls/people/*", "/_calls/listings/*", "/_calls/offers/*", "/_calls/sales/*",
      "/_calls/photos/*", "/_calls/deciding/*", "/_calls/agreeing/*", "/_calls/books/waiting",
      "/_calls/books/my_turns", "/_calls/paying/*", "/_calls/ledger/*", "/_calls/balances/*",
      "/_calls/namesakes/*", "/_calls/cancelling/*",
    ],
    refused: [
      (signed_out, "/_calls/account/my_name"),
      (maker, "/_calls/people/* /_calls/listings/* /_calls/deciding/* /_calls/photos/*"),
      (maker, "/_calls/paying/* /_calls/ledger/of_sale /_calls/ledger/paid_by_buyer"),
      (maker, "/_calls/balances/* /_calls/namesakes/* /_calls/cancelling/*"),
    ],
    leavers: [(leaver, admin.new_call(Server.people.set_disabled(leaver_id, true)))],
  }
}

test "no request breaks a rule, or makes the server panic" (seed: request_search.Seed)
    with scenarios {
  set_time_limit(10m)
  request_search.run(play, seed, set_up_users)
}

// Takes another quilt through a correction, a declined offer, a sale and its payments, and a third
// through a sale that's cancelled.
fn decide_offers(admin: TestClient, buyer: TestClient, piecer: Maker) {
  (first, corrected) =
    (listing("Geese", [pieced(piecer, 20)]), listing("Geese", [pieced(piecer, 200)]))
  geese = admin.send(Server.listings.add(first))
  _ = admin.send(Server.listings.update(geese, Edit.of(first, corrected)))
  agree(piecer, geese)
  cabin = on_board(admin, "Cabin", [(piecer, 200)])
  too_low = buyer.send(Server.buying.make_offer(geese, 20))
  admin.send(Server.deciding.decline(Seen.of(Answers { offer_id: too_low, volunteered: [none] })))
  offer_id = buyer.send(Server.buying.make_offer(geese, 180))
  answer(piecer, offer_id, 30)
  admin.send(Server.deciding.confirm(Seen.of(Answers { offer_id, volunteered: [some(30)] })))
  mistaken = admin.send(Server.paying.from_buyer(offer_id, 18))
  admin.send(Server.paying.void(mistaken, "Mistyped"))
  _ = admin.send(Server.paying.from_buyer(offer_id, 180))
  _ = admin.send(Server.paying.to_maker(piecer.id, [offer_id]))
  unpaid = buyer.send(Server.buying.make_offer(cabin, 200))
  admin.send(Server.deciding.confirm(Seen.of(Answers { offer_id: unpaid, volunteered: [none] })))
  admin.send(Server.cancelling.cancel_sale(unpaid, "Never paid"))
}
