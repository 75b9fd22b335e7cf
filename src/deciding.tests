import calls { Edit, Seen }
import tasks
import test_tabs
import server/scenarios { TestClient, anonymous, checkpoint, kill, move_clock, start, wait }
import ../share/money { Amount }
import ./account { joined }
import ./cancelling
import ./helpers {
  Collective, Maker, answer, as_shown, cancel, collective, confirm_sale, decline_offer,
  final_shares, line_states, offer_for_star, offer_from, on_board, pay, receive, rename, sell_star,
  set_shares, statuses, undo, volunteered, with_anns,
}
import ./listings
import ./main { play }
import ./offers
import ./buying
import ./board
import ./books
import ./people

with scenarios

test "a sale spreads the gap, closes the other offers, and is still there after a restart" {
  play(() => {
    (team, pat, quinn) = (collective(), joined("pat"), joined("quinn"))
    id = offer_for_star(team, pat)
    rival = quinn.send(Server.buying.make_offer(team.star, 400))
    answer(team.bea, rival, 200)
    confirm_sale(team, id)
    kill()
    start([])

    expect final_shares(team, id) == [some(270), some(220), some(20)]
    expect statuses(pat) == [:accepted] and statuses(quinn) == [:sold_elsewhere]
    expect anonymous().send(Server.board.one(team.star)).availability is :sold
    expect answer(team.cy, id, 0) fails e and e.message == "That offer has already been accepted."
    expect pat.send(Server.buying.withdraw(id)) fails e
      and e.message == "That offer has already been accepted."
    expect quinn.send(Server.buying.make_offer(team.star, 600)) fails e
      and e.message == "That quilt has been sold."
    expect team.cora.send(Server.listings.put_back(team.star)) fails e
      and e.message == "That quilt has been sold."
  })
}

test "a sold quilt leads to the offer that bought it, and a rival that was covered pays nobody" {
  play(() => {
    team = collective()
    (id, rival) = (offer_from("pat", team.star, 600), offer_from("quinn", team.star, 550))
    answer(team.ann, rival, 50)
    confirm_sale(team, id)
    expect team.cora.send(Server.books.of_quilt(team.star))?.offers.map(it => it.id) == [id]
    expect final_shares(team, rival) == [none, none, none]
  })
}

test "a sale is refused while the makers are a cent short, whatever they gave for another offer" {
  play(() => {
    team = collective()
    (id, rival) = (offer_from("pat", team.star, 510), offer_from("quinn", team.star, 400))
    answer(team.ann, id, 89.99)
    answer(team.bea, rival, 200)
    expect confirm_sale(team, id) fails e
      and e.message == "The makers haven't volunteered enough to close the gap."
  })
}

test "an offer of the asking price needs no answers, and takes none" {
  play(() => {
    team = collective()
    id = offer_from("pat", team.star, 600)
    expect answer(team.ann, id, 50) fails e and e.message.ends_with("nothing to give up.")
    confirm_sale(team, id)
    expect final_shares(team, id) == [some(300), some(220), some(80)]
  })
}

test "a decision is refused if a maker has changed her answer since the coordinator looked" {
  play(() => {
    team = collective()
    id = offer_from("pat", team.star, 510)
    answer(team.ann, id, 90)
    answer(team.bea, id, 90)
    seen = as_shown(team, id)
    answer(team.bea, id, 0)
    expect team.cora.send(Server.deciding.confirm(seen)) fails e and e.code == "changed_elsewhere"
    expect team.cora.send(Server.deciding.decline(seen)) fails e and e.code == "changed_elsewhere"
  })
}

test "a coordinator can't make up the answers that she confirms" {
  play(() => {
    team = collective()
    forged = Answers {
      offer_id: offer_from("pat", team.star, 510),
      volunteered: [some(90), none, none],
    }

    expect team.cora.send(Server.deciding.confirm(Seen.of(forged))) fails e
      and e.code == "changed_elsewhere"
  })
}

test "an offer that has lapsed or been declined can't be confirmed" {
  play(() => {
    (team, pat) = (collective(), joined("pat"))
    (declined, lapsing) =
      (pat.send(Server.buying.make_offer(team.star, 600)), offer_from("quinn", team.star, 600))
    decline_offer(team, declined, "It's promised to a show.")
    expect pat.send(Server.buying.mine())[0].reply == "It's promised to a show."
    expect confirm_sale(team, declined) fails e and e.message == "That offer has been declined."
    wait(168h)
    expect confirm_sale(team, lapsing) fails e and e.message == "That offer has lapsed."
  })
}

test "a lapsed offer doesn't reopen on a quilt that was sold or taken down, if the clock goes back" {
  (is_sold, is_sudden) = (each(true, false), each(true, false))
  play(() => {
    (team, pat) = (collective(), joined("pat"))
    _ = pat.send(Server.buying.make_offer(team.star, 510))
    wait(24h)
    rival = as_shown(team, offer_from("quinn", team.star, 600))

    // Just after the clock has jumped, the lapse isn't saved yet.
    if is_sudden { move_clock(144h) } else { wait(144h) }
    if is_sold {
      team.cora.send(Server.deciding.confirm(rival))
    } else {
      team.cora.send(Server.listings.take_down(team.star))
    }

    move_clock(-1h)
    expect statuses(pat) == [:lapsed]
  })
}

test "neither a maker nor a buyer can decide anything" {
  play(() => {
    (team, pat) = (collective(), joined("pat"))
    seen = as_shown(team, pat.send(Server.buying.make_offer(team.star, 600)))
    decisions = [
      Server.deciding.confirm(seen),
      Server.deciding.decline(seen),
      Server.cancelling.cancel_sale(seen.value.offer_id, "Never paid"),
      Server.listings.take_down(team.star),
      Server.listings.put_back(team.star),
    ]

    for decision in decisions {
      for client in [copy pat, copy team.ann.client] {
        expect client.send(decision) fails e and e.kind is :forbidden
      }
    }
  })
}

// ## At the same moment

test "of two offers that are confirmed at once, exactly one buys the quilt" {
  play(() => {
    team = collective()
    seen = ["pat", "quinn"].map(name => as_shown(team, offer_from(name, team.star, 600)))
    simulate(only: [], () => {
      replies = tasks.map_index(2, i => team.cora.post_call(Server.deciding.confirm(seen[i])))
      expect replies.count(reply => reply.status() == 200) == 1
    })
  })
}

test "if a maker backs out or the buyer withdraws as a sale is confirmed, only one side wins" {
  play(() => {
    (team, pat) = (collective(), joined("pat"))
    id = pat.send(Server.buying.make_offer(team.star, 510))
    answer(team.ann, id, 90)
    confirming = Server.deciding.confirm(as_shown(team, id))

    simulate(only: [], () => {
      worked = tasks.map_index(3, i => {
        reply = match i {
          0 => team.cora.post_call(confirming)
          1 => team.ann.client.post_call(Server.offers.volunteer(id, Edit.of(some(90), some(0))))
          else => pat.post_call(Server.buying.withdraw(id))
        }

        reply.status() == 200
      })

      expect worked[0] == not (worked[1] or worked[2])
      expect statuses(pat) == [if worked[0] { :accepted } else { :withdrawn }]
    })
  })
}

test "a sale is saved whole and once, even if the server crashes or its disk fails" {
  play(() => {
    (team, pat) = (collective(), joined("pat"))
    id = pat.send(Server.buying.make_offer(team.star, 510))
    answer(team.ann, id, 90)
    confirming = Server.deciding.confirm(as_shown(team, id))
    same_call = team.cora.with_header("idempotency-key", "the-sale")
    _ = simulate(() => same_call.post_call(confirming))
    same_call.send(confirming)
    expect final_shares(team, id) == [some(210), some(220), some(80)]
      and statuses(pat) == [:accepted]
  })
}

// ## A maker who is disabled

fn set_disabled(team: Collective, who: Maker, is_disabled: Bool) {
  team.cora.send(Server.people.set_disabled(who.id, is_disabled))
}

test "a sale that would cost a disabled maker waits until she's enabled, and its buyer can't tell"
    with test_tabs {
  play(() => {
    (team, dot) = (collective(), joined("Dot"))
    id = offer_for_star(team, dot)
    wait(1m)
    (dots_offers, since) = (dot.send(Server.buying.mine()), checkpoint())
    set_disabled(team, team.cy, true)
    office = team.cora.open_tab("/offers/{id}")
    office.click("Confirm the sale")
    office.click("Sell it")
    expect office.is_visible(
      "Cy is disabled, and this sale would bring down her share. Enable her first, or decline the offer."
    )
    wait(1m)
    expect volunteered(team, id) == [some(40), none, some(80)]
    expect dot.send(Server.buying.mine()) == dots_offers and statuses(dot) == [:open]
    expect since.outgoing_calls("MAIL").is_empty()

    set_disabled(team, team.cy, false)
    office.click("Confirm the sale")
    office.click("Sell it")
    expect final_shares(team, id) == [some(270), some(220), some(20)]
      and statuses(dot) == [:accepted]
  })
}

test "a disabled maker stops no sale if she would lose nothing, even having volunteered a cent" {
  beas: Amount? = each(none, some(0), some(0.01))
  play(() => {
    (team, dot) = (collective(), joined("Dot"))
    id = dot.send(Server.buying.make_offer(team.star, 510))
    answer(team.ann, id, if beas == some(0.01) { 300 } else { 90 })
    if beas is some(amount) { answer(team.bea, id, amount) }
    set_disabled(team, team.bea, true)
    confirm_sale(team, id)
    expect final_shares(team, id) == [some(210), some(220), some(80)]
  })
}

test "the offer is confirmed without a disabled Bea, or declined and made again without Cy" {
  is_bea = each(true, false)
  play(() => {
    (team, dot) = (collective(), joined("Dot"))
    var id = offer_for_star(team, dot)
    set_disabled(team, if is_bea { team.bea } else { team.cy }, true)
    if not is_bea {
      decline_offer(team, id)
      id = dot.send(Server.buying.make_offer(team.star, 510))
      answer(team.ann, id, 90)
    }

    confirm_sale(team, id)
    expect final_shares(team, id).filter_map(it => it)
      == if is_bea { [270, 220, 20] } else { [210, 220, 80] }
  })
}

test "the refusal names each disabled maker who would lose, and tells her from a namesake" {
  play(() => {
    team = collective()
    id = offer_for_star(team, joined("Dot"))
    rename(team.bea.client, "Ann")
    for who in [copy team.ann, copy team.bea, copy team.cy] { set_disabled(team, who, true) }
    expect confirm_sale(team, id) fails e
      and e.message.starts_with("Ann (ann@example.com) and Cy are disabled,")
  })
}

test "if a maker is disabled as her sale is confirmed, it's either made whole or refused" {
  play(() => {
    (team, dot) = (collective(), joined("Dot"))
    confirming = Server.deciding.confirm(as_shown(team, offer_for_star(team, dot)))
    simulate(only: [], () => {
      replies = tasks.map_index(2, i => match i {
        0 => team.cora.post_call(confirming)
        else => team.cora.post_call(Server.people.set_disabled(team.cy.id, true))
      })

      expect replies[1].status() == 200
      expect (replies[0].status(), statuses(dot)) is (200, [:accepted]) | (400, [:open])
    })
  })
}
