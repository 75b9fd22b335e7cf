import server/scenarios { Checkpoint, checkpoint, wait }
import ./account { joined }
import ./helpers { answer, as_shown, collective, maker, offer_from }
import ./main { play }
import ./buying
import ./deciding
import ./people

with scenarios

// The first line of each mail that someone has been sent.
fn mail_to(name: Str, since: Checkpoint) -> List<Text> {
  wait(1m)
  since.outgoing_calls("MAIL {name}@example.com").map(call => call.body.lines()[0])
}

test "a lower offer is mailed to its makers, and to the coordinator once the gap is closed" {
  play(() => {
    (team, pat, _) = (collective(), joined("pat"), maker("Di"))
    since = checkpoint()
    id = pat.send(Server.buying.make_offer(team.star, 510))
    asking = "A buyer has offered $510 for Evening Star. Please say how much of your share you would give up, if any."
    for name in ["ann", "bea", "cy"] { expect mail_to(name, since) == [asking] }

    answer(team.ann, id, 50)
    expect mail_to("admin", since).is_empty()
    answer(team.bea, id, 50)
    answer(team.cy, id, 50)
    expect mail_to("admin", since)
      == ["The offer of $510 for Evening Star is waiting for you to confirm or decline it."]
    expect mail_to("pat", since).is_empty() and mail_to("di", since).is_empty()
  })
}

test "an offer of the asking price goes straight to the coordinator" {
  play(() => {
    (team, since) = (collective(), checkpoint())
    _ = offer_from("pat", team.star, 600)
    expect mail_to("admin", since).size == 1 and mail_to("ann", since).is_empty()
  })
}

test "each buyer is told how their own offer ended, and the makers are told of the sale" {
  play(() => {
    team = collective()
    (id, declined) = (offer_from("pat", team.star, 600), offer_from("quinn", team.star, 300))
    _ = offer_from("rae", team.star, 450)
    wait(1m)
    since = checkpoint()
    team.cora.send(Server.deciding.decline(as_shown(team, declined)))
    team.cora.send(Server.deciding.confirm(as_shown(team, id)))
    expect mail_to("pat", since) == [
      "You offered $600 for Evening Star. It's yours! The coordinator will write to you about payment and delivery.",
    ]
    expect mail_to("quinn", since)
      == ["You offered $300 for Evening Star. We're sorry, but the collective can't accept that."]
    expect mail_to("rae", since)
      == ["You offered $450 for Evening Star. We're sorry, but it has been sold to someone else."]
    expect mail_to("cy", since)
      == ["Evening Star has sold for $600. Your final share is at this link."]
  })
}

test "someone whose account is disabled gets no more mail" {
  play(() => {
    team = collective()
    team.cora.send(Server.people.set_disabled(team.ann.id, true))
    since = checkpoint()
    _ = offer_from("pat", team.star, 510)
    expect mail_to("ann", since).is_empty() and mail_to("bea", since).size == 1
  })
}
