// Each of these plays a scene twice, changing only a secret. The outsiders then make every call
// that the server has, and the test fails if any reply to them differs.
import calls { Edit, Seen }
import server/scenarios { TestClient, anonymous }
import server/two_worlds
import ../share/money { Amount }
import ./account { joined }
import ./deciding { Answers }
import ./helpers { as_shown, collective, listing, maker, pieced }
import ./main { play }
import ./photos { as_upload, small_png }
import ./listings
import ./buying
import ./offers

with scenarios

// The test can't make these calls up by itself, since they need a real offer or a file.
pub fn try_coordinators_calls(outsider: TestClient, offer_id: Str, guess: List<Amount?>) {
  seen = Seen.of(Answers { offer_id, volunteered: guess })
  expect outsider.send(Server.deciding.confirm(seen)) fails _
  expect outsider.send(Server.deciding.decline(seen)) fails _
  expect outsider.send(Server.photos.set("any", as_upload(small_png()))) fails _
}

test "a buyer can't tell how a price is shared, or among whom" {
  set_time_limit(5m)
  two_worlds.run(play, worlds => {
    (team, pat) = (collective(), joined("pat"))
    was = team.cora.send(Server.listings.one(team.star))
    alone = listing("Evening Star", [pieced(team.ann, 500)])
    shared = listing("Evening Star", [pieced(team.bea, 320), pieced(team.cy, 180)])
    _ = worlds.secretly_either(
      owner: team.cora,
      outsiders: [pat, anonymous()],
      () => team.cora.post_call(Server.listings.update(team.star, Edit.of(was, alone))),
      () => team.cora.post_call(Server.listings.update(team.star, Edit.of(was, shared))),
    )
    try_coordinators_calls(pat, pat.send(Server.buying.make_offer(team.star, 450)), [none])
  })
}

test "neither its buyer nor another quilt's maker can tell that an offer's gap has been closed" {
  set_time_limit(5m)
  two_worlds.run(play, worlds => {
    (team, pat, di) = (collective(), joined("pat"), maker("Di").client)
    id = pat.send(Server.buying.make_offer(team.star, 510))
    _ = worlds.secretly(owner: team.ann.client, outsiders: [pat, di, anonymous()], () => {
      team.ann.client.post_call(Server.offers.volunteer(id, Edit.of(none, some(90))))
    })

    for outsider in [copy pat, copy di] {
      try_coordinators_calls(outsider, id, [some(90), none, none])
    }
  })
}

test "after a sale, its buyer can't tell whose share came down" {
  set_time_limit(5m)
  two_worlds.run(play, worlds => {
    (team, pat) = (collective(), joined("pat"))
    id = pat.send(Server.buying.make_offer(team.star, 510))
    conceding = Server.offers.volunteer(id, Edit.of(none, some(90)))
    _ = worlds.secretly_either(
      owner: team.cora,
      outsiders: [pat, anonymous()],
      () => team.ann.client.post_call(conceding),
      () => team.bea.client.post_call(conceding),
    )
    team.cora.send(Server.deciding.confirm(as_shown(team, id)))
    try_coordinators_calls(pat, id, [some(90), none, none])
  })
}

test "a buyer can't tell what a rival has offered" {
  set_time_limit(5m)
  two_worlds.run(play, worlds => {
    (team, pat, quinn) = (collective(), joined("pat"), joined("quinn"))
    _ = worlds.secretly_either(
      owner: quinn,
      outsiders: [pat, anonymous()],
      () => quinn.post_call(Server.buying.make_offer(team.star, 400)),
      () => quinn.post_call(Server.buying.make_offer(team.star, 590)),
    )
    try_coordinators_calls(pat, pat.send(Server.buying.make_offer(team.star, 450)), [
      none, none, none,
    ])
  })
}
