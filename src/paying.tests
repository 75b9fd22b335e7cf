import tasks
import server/scenarios { TestClient, kill, move_clock, start, wait }
import ../share/money { Amount }
import ./account { joined }
import ./helpers {
  Maker, answer, as_shown, collective, confirm_sale, line_states, offer_from, pay, receive,
  sell_new, sell_star, undo,
}
import ./main { play }
import ./people { id_of, invited }
import ./balances
import ./buying
import ./ledger

with scenarios

fn paid_by(buyer: TestClient) -> List<Amount> {
  buyer.send(Server.buying.mine()).map(it => it.paid)
}

// ## From the buyer

test "a buyer pays in parts, which never come to more than the price" {
  play(() => {
    (team, dot) = (collective(), joined("Dot"))
    sale = sell_star(team, dot)
    _ = receive(team, sale, 200)
    expect paid_by(dot) == [200]
    expect receive(team, sale, 310.01) fails e
      and e.message == "That's more than the $310 that's still owed."
    for client in [copy team.ann.client, copy dot] {
      expect client.send(Server.paying.from_buyer(sale, 1)) fails e and e.kind is :forbidden
    }

    _ = receive(team, sale, 310)
    expect paid_by(dot) == [510]
    expect receive(team, sale, 0.01) fails e and e.kind is :invalid
  })
}

test "a payment is at least a cent, whatever is sent" {
  play(() => {
    team = collective()
    sale = sell_star(team, joined("Dot"))
    replies = ["0", "-1", "0.001", "0.01"].map(amount => {
      body = `{"offer_id": "SALE", "amount": "AMOUNT", "note": ""}`
      team.cora.post(
        "/_calls/paying/from_buyer",
        body.replace("SALE", sale).replace("AMOUNT", amount),
      )
    })

    expect replies.map(reply => reply.status()) == [400, 400, 400, 200]
  })
}

test "an offer that isn't a sale takes no payment" {
  play(() => {
    team = collective()
    rival = offer_from("Gil", team.star, 500)
    expect receive(team, rival, 1) fails e and e.message == "That offer hasn't been accepted."
    _ = sell_star(team, joined("Dot"))
    expect receive(team, rival, 1) fails e and e.message == "That offer hasn't been accepted."
  })
}

test "a payment is listed under its own sale, with who recorded it, and a maker doesn't see it" {
  play(() => {
    (team, dot, (eve, _)) = (collective(), joined("Dot"), invited("Eve", :coordinator))
    (star, geese) = (sell_star(team, dot), sell_new(team, dot, "Geese", [(team.ann, 100)]))
    _ = eve.send(Server.paying.from_buyer(star, 200, "cash"))
    _ = receive(team, geese, 30)
    expect team.cora.send(Server.ledger.payments()).map(it => it.amount) == [30, 200]
    [first] = team.cora.send(Server.ledger.of_sale(star)) else panic("it has one payment")
    expect first.person == "Dot" and first.recorded.name == "Eve" and first.recorded.words == "cash"
    expect team.ann.client.send(Server.ledger.payments()).is_empty()
    expect dot.send(Server.ledger.payments()) fails e and e.kind is :forbidden
  })
}

// ## To the makers

test "no line is due until the whole price is in" {
  play(() => {
    team = collective()
    sale = sell_star(team, joined("Dot"))
    _ = receive(team, sale, 200)
    _ = receive(team, sale, 309.99)
    expect line_states(team.cora) == [:awaiting_buyer, :awaiting_buyer, :awaiting_buyer]
    expect pay(team, team.ann, [sale]) fails e
      and e.message == "Ann's share of Evening Star isn't due now, so nothing was recorded."
    _ = receive(team, sale, 0.01)
    expect line_states(team.cora) == [:due, :due, :due]
    expect team.cora.send(Server.sales.earnings()).map(it => it.final_share) == [270, 220, 20]
  })
}

test "one payment covers several of a maker's lines, and only she and the coordinators see it" {
  play(() => {
    (team, gil) = (collective(), joined("Gil"))
    star = sell_star(team, joined("Dot"))
    geese = sell_new(team, gil, "Geese", [(team.ann, 450), (team.cy, 125.50)])
    _ = receive(team, star, 510)
    _ = receive(team, geese, 575.50)
    _ = team.cora.send(Server.paying.to_maker(team.ann.id, [star, geese], "check 1041"))
    [check] = team.ann.client.send(Server.ledger.payments()) else panic("she has one payment")
    expect check.amount == 720 and check.recorded.words == "check 1041"
    expect check.parts.map(it => "{it.title} {it.amount}")
      == ["Evening Star 270.00", "Geese 450.00"]
    expect line_states(team.ann.client) == [:paid, :paid]
    expect line_states(team.cy.client) == [:due, :due]
    expect team.cy.client.send(Server.ledger.payments()).is_empty()
    expect team.cora.send(Server.ledger.of_sale(geese)).map(it => it.amount) == [720, 575.50]
  })
}

test "if any chosen line isn't due nothing is recorded, and one that's chosen twice is paid once" {
  play(() => {
    (team, dot) = (collective(), joined("Dot"))
    rival = offer_from("Gil", team.star, 500)
    (star, unpaid) = (sell_star(team, dot), sell_new(team, dot, "Geese", [(team.ann, 100)]))
    beas = sell_new(team, dot, "Cabin", [(team.bea, 50)])
    _ = receive(team, star, 510)
    _ = receive(team, beas, 50)
    for other in [unpaid, beas, rival] {
      expect pay(team, team.ann, [star, other]) fails e and e.kind is :invalid
    }

    expect pay(team, team.ann, []) fails e and e.message == "Choose at least one quilt to pay for."
    expect team.ann.client.send(Server.paying.to_maker(team.ann.id, [star])) fails e
      and e.kind is :forbidden
    _ = pay(team, team.ann, [star, star])
    expect pay(team, team.ann, [star]) fails e and e.kind is :invalid
    expect team.ann.client.send(Server.ledger.payments()).map(it => it.amount) == [270]
  })
}

test "a share of $0 is paid with no payment, and disabled people pay and are paid" {
  play(() => {
    team = collective()
    sale = offer_from("Dot", team.star, 520)
    answer(team.cy, sale, 80)
    confirm_sale(team, sale)
    for name in ["Dot", "Bea"] {
      team.cora.send(Server.people.set_disabled(id_of(team.cora, name), true))
    }

    expect line_states(team.cy.client) == [:awaiting_buyer]
    _ = receive(team, sale, 520)
    expect line_states(team.cora) == [:due, :due, :paid]
    expect pay(team, team.cy, [sale]) fails e and e.kind is :invalid
    for to in [copy team.ann, copy team.bea] { _ = pay(team, to, [sale]) }
    expect team.cora.send(Server.ledger.payments()).map(it => it.amount) == [220, 300, 520]
    expect team.cora.send(Server.balances.all()).held == 0
  })
}

test "a coordinator pays herself, and one payment may be more than any quilt costs" {
  play(() => {
    (team, dot) = (collective(), joined("Dot"))
    herself = Maker { client: team.cora, id: id_of(team.cora, "admin") }
    sold = ["Geese", "Cabin"].map(title => sell_new(team, dot, title, [(herself, 1_000_000)]))
    for sale in sold { _ = receive(team, sale, 1_000_000) }
    _ = pay(team, herself, sold)
    expect team.cora.send(Server.ledger.payments())[0].amount == 2_000_000
  })
}

// ## Putting things right

test "a buyer's payment is only voided after the makers' are, and void ones stay on record" {
  play(() => {
    (team, dot, (eve, _)) = (collective(), joined("Dot"), invited("Eve", :coordinator))
    sale = sell_star(team, dot)
    _ = receive(team, sale, 200)
    rest = receive(team, sale, 310)
    anns = eve.send(Server.paying.to_maker(team.ann.id, [sale]))
    expect undo(team, rest) fails e
      and e.message == "A maker has been paid for that sale. Void the payments to its makers first."
    wait(1h)
    undo(team, anns, "check never sent")
    expect line_states(team.ann.client) == [:due]
    undo(team, rest, "bounced")
    kill()
    start([])

    expect line_states(eve) == [:awaiting_buyer, :awaiting_buyer, :awaiting_buyer]
    expect paid_by(dot) == [200]
    all = eve.send(Server.ledger.payments())
    expect all.map(it => it.amount) == [270, 310, 200]
    expect all.map(it => it.voided.map(entry => "{entry.name}: {entry.words}") else "")
      == ["Coordinator: check never sent", "Coordinator: bounced", ""]
    expect all[0].recorded.name == "Eve"
    expect all[0].voided is some(entry) and 1h <= entry.at - all[0].recorded.at < 61m
    expect team.ann.client.send(Server.ledger.payments()) == [all[0]]
  })
}

test "only a coordinator voids a payment, once, and its line can then be paid again" {
  play(() => {
    (team, dot) = (collective(), joined("Dot"))
    sale = sell_star(team, dot)
    mistaken = receive(team, sale, 200)
    undo(team, mistaken)
    _ = receive(team, sale, 510)
    anns = pay(team, team.ann, [sale])
    for client in [copy team.ann.client, copy dot] {
      expect client.send(Server.paying.void(anns, "Mine")) fails e and e.kind is :forbidden
    }

    undo(team, anns)
    _ = pay(team, team.ann, [sale])
    for id in [mistaken, anns] {
      expect undo(team, id) fails e and e.message == "That payment has already been voided."
    }

    expect paid_by(dot) == [510] and line_states(team.cora) == [:paid, :due, :due]
  })
}

test "a share of $0 doesn't stop a buyer's payment from being voided, and then awaits them again" {
  play(() => {
    team = collective()
    sale = offer_from("Dot", team.star, 520)
    answer(team.cy, sale, 80)
    confirm_sale(team, sale)
    undo(team, receive(team, sale, 520))
    expect line_states(team.cy.client) == [:awaiting_buyer]
  })
}

// ## Numbers

// Oldest first, with 0 for a payment that has none.
fn numbers(client: TestClient) -> List<Int> {
  client.send(Server.ledger.payments()).map(it => it.number else 0).reversed()
}

test "buyers' payments are numbered across the collective, and a payment to a maker takes no number" {
  play(() => {
    team = collective()
    star = sell_star(team, joined("Dot"))
    cabin = sell_new(team, joined("Gil"), "Little Log Cabin", [(team.ann, 100)])
    _ = receive(team, cabin, 25)
    _ = receive(team, star, 510)
    _ = pay(team, team.ann, [star])
    _ = receive(team, cabin, 75)
    expect numbers(team.cora) == [1, 2, 0, 3] and numbers(team.ann.client) == [0]
    expect team.cora.send(Server.ledger.of_sale(cabin)).map(it => it.number else 0) == [3, 1]
  })
}

test "a payment keeps its number if the clock is set back, with or without a restart" {
  is_restarted = each(true, false)
  play(() => {
    team = collective()
    sale = sell_star(team, joined("Dot"))
    wait(2h)
    _ = receive(team, sale, 200)
    if is_restarted { kill() }
    move_clock(-1h)
    if is_restarted { start([]) }
    _ = receive(team, sale, 20)
    expect team.cora.send(Server.ledger.payments()).map(it => it.amount) == [20, 200]
    expect numbers(team.cora) == [1, 2]
  })
}

// ## At the same moment

test "payments that are recorded at once get different numbers, which they keep" {
  play(() => {
    (team, (eve, _)) = (collective(), invited("Eve", :coordinator))
    (sale, coordinators) = (sell_star(team, joined("Dot")), [copy team.cora, eve])
    simulate(only: [], () => {
      first_seen = tasks.map_index(4, i => {
        id = coordinators[i % 2].send(Server.paying.from_buyer(sale, 10))
        listed = coordinators[i % 2].send(Server.ledger.payments())
        listed.first_where(it => it.id == id) else panic("it was recorded")
      })

      expect first_seen.sorted_by(it => it.number else 0).reversed()
        == team.cora.send(Server.ledger.payments())
      expect numbers(team.cora) == [1, 2, 3, 4]
    })
  })
}

test "if a buyer's payment is voided as a maker is paid, only one of them happens" {
  play(() => {
    team = collective()
    sale = sell_star(team, joined("Dot"))
    dots = receive(team, sale, 510)
    simulate(only: [], () => {
      replies = tasks.map_index(2, i => match i {
        0 => team.cora.post_call(Server.paying.to_maker(team.ann.id, [sale]))
        else => team.cora.post_call(Server.paying.void(dots, "bounced"))
      })

      expect replies.map(reply => reply.status()).sorted() == [200, 400]
      expect line_states(team.ann.client)
        == [if replies[0].status() == 200 { :paid } else { :awaiting_buyer }]
    })
  })
}

test "of two coordinators who pay the same line at once, exactly one does" {
  play(() => {
    (team, (eve, _)) = (collective(), invited("Eve", :coordinator))
    sale = sell_star(team, joined("Dot"))
    _ = receive(team, sale, 510)
    (paying, coordinators) = (Server.paying.to_maker(team.ann.id, [sale]), [copy team.cora, eve])
    simulate(only: [], () => {
      replies = tasks.map_index(2, i => coordinators[i].post_call(paying))
      expect replies.map(reply => reply.status()).sorted() == [200, 400]
      expect team.ann.client.send(Server.ledger.payments()).size == 1
    })
  })
}

test "of two payments that would together be too much, exactly one is recorded" {
  play(() => {
    (team, dot) = (collective(), joined("Dot"))
    paying = Server.paying.from_buyer(sell_star(team, dot), 300)
    simulate(only: [], () => {
      _ = tasks.map_index(2, _ => team.cora.post_call(paying))
      expect paid_by(dot) == [300]
    })
  })
}

test "a buyer's payment is saved whole and once, even if the server crashes or its disk fails" {
  play(() => {
    (team, dot) = (collective(), joined("Dot"))
    paying = Server.paying.from_buyer(sell_star(team, dot), 200)
    same_call = team.cora.with_header("idempotency-key", "the-payment")
    _ = simulate(() => same_call.post_call(paying))
    _ = same_call.send(paying)
    expect paid_by(dot) == [200] and team.cora.send(Server.ledger.payments()).size == 1
  })
}
