import calls { Edit }
import server/scenarios { anonymous, wait }
import ./account { joined }
import ./helpers { answer, collective, maker, offer_from, volunteered }
import ./main { play }
import ./buying

with scenarios

test "the gap is closed only once the makers have volunteered all of it" {
  play(() => {
    team = collective()
    id = offer_from("pat", team.star, 510)
    answer(team.ann, id, 60)
    answer(team.bea, id, 29.99)
    short = team.cy.client.send(Server.offers.one(id))
    expect short.gap == 90 and short.volunteered == 89.99 and not short.is_covered
    expect short.lines.all(line => line.final_share is none)

    answer(team.bea, id, 30)
    closed = team.cora.send(Server.offers.one(id))
    expect closed.is_covered
    expect closed.lines.map(line => line.final_share) == [some(240), some(190), some(80)]
  })
}

test "a maker can volunteer her whole share, but not a cent more" {
  play(() => {
    team = collective()
    id = offer_from("pat", team.star, 510)
    expect answer(team.cy, id, 80.01) fails e
      and e.message == "You can't give up more than your share of $80."
    answer(team.cy, id, 80)
    expect volunteered(team, id) == [none, none, some(80)]
  })
}

test "a concession counts for one offer, and not for another buyer's or the same buyer's next" {
  play(() => {
    (team, pat) = (collective(), joined("pat"))
    first = pat.send(Server.buying.make_offer(team.star, 510))
    rival = offer_from("quinn", team.star, 510)
    answer(team.ann, first, 90)
    pat.send(Server.buying.withdraw(first))
    second = pat.send(Server.buying.make_offer(team.star, 510))
    for id in [rival, second] { expect volunteered(team, id) == [none, none, none] }
  })
}

test "nobody but a quilt's own makers can volunteer, and outsiders can't tell that the offer exists" {
  play(() => {
    (team, pat) = (collective(), joined("pat"))
    id = pat.send(Server.buying.make_offer(team.star, 510))
    conceding = Server.offers.volunteer(id, Edit.of(none, some(50)))
    expect team.cora.send(conceding) fails e
      and e.message == "Only this quilt's makers can give up a share of it."
    expect anonymous().send(conceding) fails e and e.kind is :signed_out
    for outsider in [pat, maker("Di").client] {
      expect outsider.send(conceding) fails e and e.kind is :not_found
      expect outsider.send(Server.offers.one(id)) fails e and e.kind is :not_found
    }

    expect volunteered(team, id) == [none, none, none]
  })
}

test "an answer that arrives late doesn't undo a newer one" {
  play(() => {
    team = collective()
    id = offer_from("pat", team.star, 510)
    answer(team.ann, id, 10)
    expect team.ann.client.send(Server.offers.volunteer(id, Edit.of(none, some(90)))) fails e
      and e.code == "changed_elsewhere"
    expect volunteered(team, id) == [some(10), none, none]
  })
}

test "an offer that has been withdrawn or has lapsed can't be answered" {
  play(() => {
    (team, pat) = (collective(), joined("pat"))
    (withdrawn, lapsing) =
      (pat.send(Server.buying.make_offer(team.star, 510)), offer_from("quinn", team.star, 520))
    pat.send(Server.buying.withdraw(withdrawn))
    expect answer(team.ann, withdrawn, 10) fails e and e.message == "That offer has been withdrawn."
    wait(168h)
    expect answer(team.ann, lapsing, 10) fails e and e.message == "That offer has lapsed."
  })
}
