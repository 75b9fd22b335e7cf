import tasks
import server/scenarios { anonymous, kill, start }
import ./account { joined }
import ./helpers {
  answer, cancel, collective, confirm_sale, final_shares, line_states, pay, receive, sell_star,
  set_shares, statuses, undo, volunteered, with_anns,
}
import ./main { play }
import ./board
import ./books
import ./buying
import ./offers
import ./paying
import ./sales

with scenarios

test "a sale is cancelled once its payments are void, and its quilt is back with the same shares" {
  play(() => {
    (team, dot, gil) = (collective(), joined("Dot"), joined("Gil"))
    _ = gil.send(Server.buying.make_offer(team.star, 500))
    sale = sell_star(team, dot)
    (deposit, calling_off) =
      (receive(team, sale, 200), Server.cancelling.cancel_sale(sale, "She moved"))
    expect team.cora.send(calling_off) fails e
      and e.message == "That sale has payments. Void them before you cancel it."
    undo(team, deposit, "refunded")
    team.cora.send(calling_off)
    kill()
    start([])

    [star] = anonymous().send(Server.board.list()) else panic("there's one quilt")
    expect star.availability is :for_sale and star.price == 600
    expect team.cora.send(Server.books.waiting()).is_empty()
    expect set_shares(team, with_anns(team, 210)) fails e
      and e.message == "This quilt has had an offer, so its shares can no longer be changed."
    expect statuses(dot) == [:cancelled] and statuses(gil) == [:sold_elsewhere]
    expect receive(team, sale, 200) fails e and e.message == "That sale has been cancelled."
    expect pay(team, team.ann, [sale]) fails e and e.kind is :invalid
    expect line_states(team.cora) == [:cancelled, :cancelled, :cancelled]
    expect team.cora.send(Server.offers.one(sale)).cancelled is some(entry)
      and entry.name == "Coordinator"
      and entry.words == "She moved"
  })
}

test "a quilt is sold again from no concessions, and nothing meant for its first sale reaches that" {
  play(() => {
    (team, dot) = (collective(), joined("Dot"))
    first = sell_star(team, dot)
    cancel(team, first)
    second = dot.send(Server.buying.make_offer(team.star, 510))
    expect volunteered(team, second) == [none, none, none]
    for id in [copy first, copy second] {
      expect confirm_sale(team, id) fails e and e.kind is :invalid
    }

    answer(team.bea, second, 90)
    confirm_sale(team, second)
    expect cancel(team, first, "Again") fails e and e.message == "That sale has been cancelled."
    expect receive(team, first, 510) fails e and e.message == "That sale has been cancelled."
    expect final_shares(team, first) == [some(270), some(220), some(20)]
    expect final_shares(team, second) == [some(300), some(130), some(80)]
    expect team.cora.send(Server.offers.one(first)).cancelled?.words == "Never paid"
    expect dot.send(Server.buying.mine()).map(it => "{it.status.name} {it.paid}")
      == ["accepted 0.00", "cancelled 0.00"]

    _ = receive(team, second, 510)
    expect pay(team, team.ann, [first]) fails e and e.kind is :invalid
    expect team.ann.client.send(Server.sales.earnings())
        .map(it => "{it.state.name} {it.final_share}")
      == ["due 300.00", "cancelled 270.00"]
  })
}

test "if a sale is cancelled as its buyer's payment is recorded, only one of them happens" {
  play(() => {
    (team, dot) = (collective(), joined("Dot"))
    sale = sell_star(team, dot)
    simulate(only: [], () => {
      replies = tasks.map_index(2, i => match i {
        0 => team.cora.post_call(Server.paying.from_buyer(sale, 510))
        else => team.cora.post_call(Server.cancelling.cancel_sale(sale, "Never paid"))
      })

      expect replies.map(reply => reply.status()).sorted() == [200, 400]
      expect line_states(team.ann.client)
        == [if replies[0].status() == 200 { :due } else { :cancelled }]
    })
  })
}
