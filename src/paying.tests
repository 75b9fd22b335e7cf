import tasks
import server/scenarios { TestClient }
import ../share/money { Amount }
import ./account { joined }
import ./helpers { collective, offer_from, receive, sell_new, sell_star }
import ./main { play }
import ./people { invited }
import ./buying
import ./ledger

with scenarios

fn paid_by(buyer: TestClient) -> List<Amount> {
  buyer.send(Server.buying.mine()).map(it => it.paid)
}

// ## From the buyer

test "a buyer pays in parts, which never come to more than the price" {
  play(() => {
    (team, dot) = (collective(), joined("Dot"))
    sale = sell_star(team, dot)
    _ = receive(team, sale, 200)
    expect paid_by(dot) == [200]
    expect receive(team, sale, 310.01) fails e
      and e.message == "That's more than the $310 that's still owed."
    for client in [copy team.ann.client, copy dot] {
      expect client.send(Server.paying.from_buyer(sale, 1)) fails e and e.kind is :forbidden
    }

    _ = receive(team, sale, 310)
    expect paid_by(dot) == [510]
    expect receive(team, sale, 0.01) fails e and e.kind is :invalid
  })
}

test "a payment is at least a cent, whatever is sent" {
  play(() => {
    team = collective()
    sale = sell_star(team, joined("Dot"))
    replies = ["0", "-1", "0.001", "0.01"].map(amount => {
      body = `{"offer_id": "SALE", "amount": "AMOUNT", "note": ""}`
      team.cora.post(
        "/_calls/paying/from_buyer",
        body.replace("SALE", sale).replace("AMOUNT", amount),
      )
    })

    expect replies.map(reply => reply.status()) == [400, 400, 400, 200]
  })
}

test "an offer that isn't a sale takes no payment" {
  play(() => {
    team = collective()
    rival = offer_from("Gil", team.star, 500)
    expect receive(team, rival, 1) fails e and e.message == "That offer hasn't been accepted."
    _ = sell_star(team, joined("Dot"))
    expect receive(team, rival, 1) fails e and e.message == "That offer hasn't been accepted."
  })
}

test "a payment is listed under its own sale, with who recorded it, and a maker doesn't see it" {
  play(() => {
    (team, dot, (eve, _)) = (collective(), joined("Dot"), invited("Eve", :coordinator))
    (star, geese) = (sell_star(team, dot), sell_new(team, dot, "Geese", [(team.ann, 100)]))
    _ = eve.send(Server.paying.from_buyer(star, 200, "cash"))
    _ = receive(team, geese, 30)
    expect team.cora.send(Server.ledger.payments()).map(it => it.amount) == [30, 200]
    [first] = team.cora.send(Server.ledger.of_sale(star)) else panic("it has one payment")
    expect first.person == "Dot" and first.recorded.name == "Eve" and first.recorded.words == "cash"
    expect team.ann.client.send(Server.ledger.payments()).is_empty()
    expect dot.send(Server.ledger.payments()) fails e and e.kind is :forbidden
  })
}

// ## At the same moment

test "of two payments that would together be too much, exactly one is recorded" {
  play(() => {
    (team, dot) = (collective(), joined("Dot"))
    paying = Server.paying.from_buyer(sell_star(team, dot), 300)
    simulate(only: [], () => {
      _ = tasks.map_index(2, _ => team.cora.post_call(paying))
      expect paid_by(dot) == [300]
    })
  })
}

test "a buyer's payment is saved whole and once, even if the server crashes or its disk fails" {
  play(() => {
    (team, dot) = (collective(), joined("Dot"))
    paying = Server.paying.from_buyer(sell_star(team, dot), 200)
    same_call = team.cora.with_header("idempotency-key", "the-payment")
    _ = simulate(() => same_call.post_call(paying))
    _ = same_call.send(paying)
    expect paid_by(dot) == [200] and team.cora.send(Server.ledger.payments()).size == 1
  })
}
