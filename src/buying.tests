import calls { Edit }
import server/scenarios { anonymous, kill, start, wait }
import ./account { joined, signed_in }
import ./helpers { collective, listing, pieced, statuses }
import ./main { play }
import ./listings

with scenarios

test "a buyer has one open offer on a quilt, and can withdraw it to make another" {
  play(() => {
    (star, pat) = (collective().star, joined("pat"))
    first = pat.send(Server.buying.make_offer(star, 450))
    expect pat.send(Server.buying.make_offer(star, 500)) fails e
      and e.message.starts_with("You already have an offer")
    pat.send(Server.buying.withdraw(first))
    expect pat.send(Server.buying.withdraw(first)) fails e
      and e.message == "That offer has been withdrawn."
    _ = pat.send(Server.buying.make_offer(star, 500))
    expect pat.send(Server.buying.mine()).map(it => it.amount) == [500, 450]
    expect statuses(pat) == [:open, :withdrawn]
  })
}

test "an offer may be for the asking price, but not a cent more" {
  play(() => {
    (star, pat) = (collective().star, joined("pat"))
    expect pat.send(Server.buying.make_offer(star, 600.01)) fails e
      and e.message == "There's no need to offer more than $600."
    _ = pat.send(Server.buying.make_offer(star, 600))
  })
}

test "only a buyer makes an offer, and only they can see or withdraw it as theirs" {
  play(() => {
    (team, pat, quinn) = (collective(), joined("pat"), joined("quinn"))
    offering = Server.buying.make_offer(team.star, 450)
    expect anonymous().send(offering) fails e and e.kind is :signed_out
    id = pat.send(offering)
    for member in [copy team.ann.client, copy team.cora] {
      expect member.send(offering) fails e and e.kind is :forbidden
    }

    for other in [quinn, copy team.ann.client, copy team.cora] {
      expect statuses(other).is_empty()
      expect other.send(Server.buying.withdraw(id)) fails e and e.kind is :not_found
    }
  })
}

test "an offer lapses after seven days, and its buyer may then make another" {
  play(() => {
    (star, pat) = (collective().star, joined("pat"))
    id = pat.send(Server.buying.make_offer(star, 450))
    wait(167h + 59m)
    expect statuses(pat) == [:open]
    wait(1m)
    expect pat.send(Server.buying.withdraw(id)) fails e and e.message == "That offer has lapsed."
    _ = pat.send(Server.buying.make_offer(star, 450))
    expect statuses(pat) == [:open, :lapsed]
  })
}

test "a buyer's eleventh offer in a day has to wait" {
  play(() => {
    (star, pat) = (collective().star, joined("pat"))
    offering = Server.buying.make_offer(star, 450)
    for _ in 0..10 { pat.send(Server.buying.withdraw(pat.send(offering))) }
    wait(23h)
    expect pat.send(offering) fails e and e.message.starts_with("You've made 10 offers in a day.")
    wait(1h)
    _ = pat.send(offering)
  })
}

test "an offer is made once, even if it's sent again after the server is killed" {
  play(() => {
    (star, pat) = (collective().star, joined("pat"))
    same_call = pat.with_header("idempotency-key", "k1")
    id = same_call.send(Server.buying.make_offer(star, 450))
    kill()
    start([])
    expect same_call.send(Server.buying.make_offer(star, 450)) == id
    expect statuses(pat) == [:open]
  })
}

test "after an offer, even a withdrawn one, the title can change and the shares can't" {
  play(() => {
    (team, pat) = (collective(), joined("pat"))
    pat.send(Server.buying.withdraw(pat.send(Server.buying.make_offer(team.star, 450))))
    was = team.cora.send(Server.listings.one(team.star))
    cheaper = listing("Evening Star", [pieced(team.ann, 150), pieced(team.bea, 300)])
    expect team.cora.send(Server.listings.update(team.star, Edit.of(was, cheaper))) fails e
      and e.message.starts_with("This quilt has had an offer")
    _ = team.cora.send(Server.listings.update(team.star, Edit.of(was, listing("Star", was.shares))))
  })
}
