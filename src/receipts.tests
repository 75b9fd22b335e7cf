import server/scenarios { TestClient, anonymous, kill, start }
import ./account { joined }
import ./helpers { cancel, collective, figures, pay, receive, sell_new, sell_star, undo }
import ./main { play }
import ./people { id_of, invited }
import ./buying

with scenarios

test "each receipt has its own sale's payments, under the collective's numbers" {
  play(() => {
    (team, dot, gil) = (collective(), joined("Dot"), joined("Gil"))
    star = sell_star(team, dot)
    cabin = sell_new(team, gil, "Little Log Cabin", [(team.ann, 100)])
    _ = receive(team, star, 200)
    _ = receive(team, cabin, 25)
    _ = receive(team, star, 300)
    expect figures(dot, star) == ["1: 200.00", "3: 300.00", "paid 500.00", "owed 10.00"]
    expect figures(gil, cabin) == ["2: 25.00", "paid 25.00", "owed 75.00"]
  })
}

test "a void payment keeps its number and counts for nothing, and a refused one takes none" {
  play(() => {
    (team, dot) = (collective(), joined("Dot"))
    sale = sell_star(team, dot)
    undo(team, receive(team, sale, 200))
    _ = receive(team, sale, 20)
    expect receive(team, sale, 490.01) fails e and e.kind is :invalid
    _ = receive(team, sale, 90)
    expect figures(dot, sale)
      == ["1: 200.00 void", "2: 20.00", "3: 90.00", "paid 110.00", "owed 400.00"]

    before_restart = dot.send(Server.receipts.one(sale))
    kill()
    start([])
    expect dot.send(Server.receipts.one(sale)) == before_restart
  })
}

test "a payment to a maker isn't on a receipt, even a coordinator's, and leaves no gap" {
  play(() => {
    (team, dot) = (collective(), joined("Dot"))
    (star, cabin) = (sell_star(team, dot), sell_new(team, dot, "Cabin", [(team.ann, 100)]))
    _ = receive(team, star, 510)
    _ = pay(team, team.ann, [star])
    _ = receive(team, cabin, 25)
    for client in [copy dot, copy team.cora] {
      expect figures(client, star) == ["1: 510.00", "paid 510.00", "owed 0.00"]
    }

    expect figures(dot, cabin) == ["2: 25.00", "paid 25.00", "owed 75.00"]
  })
}

test "only its buyer and the coordinators can open a receipt, and only a sale has one" {
  play(() => {
    (team, dot, gil) = (collective(), joined("Dot"), joined("Gil"))
    (eve, _) = invited("Eve", :coordinator)
    rival = gil.send(Server.buying.make_offer(team.star, 500))
    expect gil.send(Server.receipts.one(rival)) fails e and e.kind is :not_found
    sale = sell_star(team, dot)
    expect eve.send(Server.receipts.one(sale)) == dot.send(Server.receipts.one(sale))
    expect anonymous().send(Server.receipts.one(sale)) fails e and e.kind is :signed_out
    for outsider in [copy gil, copy team.ann.client] {
      expect outsider.send(Server.receipts.one(sale)) fails e and e.kind is :not_found
    }

    for client in [gil, eve] {
      expect client.send(Server.receipts.one(rival)) fails e and e.kind is :not_found
    }
  })
}

test "if a quilt sells again to someone else, neither buyer can open the other's receipt" {
  play(() => {
    (team, dot, gil) = (collective(), joined("Dot"), joined("Gil"))
    first = sell_star(team, dot)
    cancel(team, first)
    second = sell_star(team, gil)
    _ = receive(team, second, 10)
    expect figures(dot, first) == ["paid 0.00", "owed 0.00"]
    expect dot.send(Server.receipts.one(second)) fails e and e.kind is :not_found
    expect gil.send(Server.receipts.one(first)) fails e and e.kind is :not_found
  })
}

test "a buyer who is made a maker keeps her receipt, and a coordinator who steps down loses it" {
  play(() => {
    (team, dot, (eve, eves_id)) = (collective(), joined("Dot"), invited("Eve", :coordinator))
    sale = sell_star(team, dot)
    for id in [id_of(team.cora, "Dot"), eves_id] {
      team.cora.send(Server.people.set_role(id, :maker))
    }

    expect figures(dot, sale) == ["paid 0.00", "owed 510.00"]
    expect eve.send(Server.receipts.one(sale)) fails e and e.kind is :not_found
  })
}
