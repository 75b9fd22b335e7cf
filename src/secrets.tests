// `two_worlds` plays a scene twice, changing only a secret. The outsiders then make every call that
// the server has, and the test fails if any reply to them differs.
import calls { Edit, Seen }
import test_tabs { BrowserTab }
import server/scenarios { TestClient, anonymous, wait }
import server/two_worlds
import ../share/offer_status { Status }
import ./account { joined }
import ./agreeing { OwnShare }
import ./cancelling
import ./helpers {
  agree, answer, as_shown, as_upload, collective, confirm_sale, decline_offer, just_listed, listing,
  maker, offer_from, on_board, pay, pieced, receive, sell_new, sell_star, small_png, statuses,
  try_coordinators_calls, undo,
}
import ./main { play }
import ./people { id_of }
import ./listings
import ./buying
import ./offers
import ./books
import ./ledger
import ./paying
import ./receipts

with scenarios

test "a buyer can't tell how a price is shared, or among whom" {
  set_time_limit(5m)
  two_worlds.run(play, worlds => {
    (team, pat) = (collective(), joined("pat"))
    was = team.cora.send(Server.listings.one(team.star))
    alone = listing("Evening Star", [pieced(team.ann, 500)])
    shared = listing("Evening Star", [pieced(team.bea, 320), pieced(team.cy, 180)])
    _ = worlds.secretly_either(
      owner: team.cora,
      outsiders: [pat, anonymous()],
      () => team.cora.post_call(Server.listings.update(team.star, Edit.of(was, alone))),
      () => team.cora.post_call(Server.listings.update(team.star, Edit.of(was, shared))),
    )
    for by in [copy team.ann, copy team.bea, copy team.cy] {
      if by.client.send(Server.books.of_quilt(team.star)) is not none { agree(by, team.star) }
    }

    try_coordinators_calls(pat, pat.send(Server.buying.make_offer(team.star, 450)), [none])
  })
}

test "neither a buyer nor another quilt's maker can tell who has agreed to a waiting quilt" {
  set_time_limit(5m)
  two_worlds.run(play, worlds => {
    (team, pat, di) = (just_listed(), joined("pat"), maker("Di").client)
    agreeing_to_hers = Server.agreeing.agree(Seen.of(OwnShare { quilt_id: team.star, amount: 300 }))
    _ = worlds.secretly(owner: team.ann.client, outsiders: [pat, di, anonymous()], () => {
      team.ann.client.post_call(agreeing_to_hers)
    })

    // The test needs an offer that works, so that it can try one on the waiting quilt.
    _ = pat.send(Server.buying.make_offer(on_board(team.cora, "Geese", [(team.bea, 200)]), 150))
    for outsider in [copy pat, copy di] {
      expect outsider.send(agreeing_to_hers) fails _
      expect outsider.send(Server.buying.make_offer(team.star, 600)) fails _
      try_coordinators_calls(outsider, "no-such-offer", [])
    }
  })
}

test "neither its buyer nor another quilt's maker can tell that an offer's gap has been closed" {
  set_time_limit(5m)
  two_worlds.run(play, worlds => {
    (team, pat, di) = (collective(), joined("pat"), maker("Di").client)
    id = pat.send(Server.buying.make_offer(team.star, 510))
    _ = worlds.secretly(owner: team.ann.client, outsiders: [pat, di, anonymous()], () => {
      team.ann.client.post_call(Server.offers.volunteer(id, Edit.of(none, some(90))))
    })

    for outsider in [copy pat, copy di] {
      try_coordinators_calls(outsider, id, [some(90), none, none])
    }
  })
}

test "after a sale, its buyer can't tell whose share came down" {
  set_time_limit(5m)
  two_worlds.run(play, worlds => {
    (team, pat) = (collective(), joined("pat"))
    id = pat.send(Server.buying.make_offer(team.star, 510))
    conceding = Server.offers.volunteer(id, Edit.of(none, some(90)))
    _ = worlds.secretly_either(
      owner: team.cora,
      outsiders: [pat, anonymous()],
      () => team.ann.client.post_call(conceding),
      () => team.bea.client.post_call(conceding),
    )
    confirm_sale(team, id)
    try_coordinators_calls(pat, id, [some(90), none, none])
  })
}

test "however an offer fails, its buyer can't tell whether the gap had been closed" {
  set_time_limit(5m)
  ending: Status = each(:declined, :lapsed, :sold_elsewhere, :taken_down, :withdrawn)
  two_worlds.run(play, worlds => {
    (team, pat) = (collective(), joined("pat"))
    id = pat.send(Server.buying.make_offer(team.star, 510))
    _ = worlds.secretly(owner: team.cora, outsiders: [pat, anonymous()], () => {
      team.ann.client.post_call(Server.offers.volunteer(id, Edit.of(none, some(90))))
    })

    match ending {
      :declined => decline_offer(team, id)
      :lapsed => wait(168h)
      :sold_elsewhere => confirm_sale(team, offer_from("quinn", team.star, 600))
      :taken_down => team.cora.send(Server.listings.take_down(team.star))
      else => pat.send(Server.buying.withdraw(id))
    }

    expect statuses(pat) == [ending]
    try_coordinators_calls(pat, id, [some(90), none, none])
  })
}

test "a buyer can't tell what a rival has offered" {
  set_time_limit(5m)
  two_worlds.run(play, worlds => {
    (team, pat, quinn) = (collective(), joined("pat"), joined("quinn"))
    _ = worlds.secretly_either(
      owner: quinn,
      outsiders: [pat, anonymous()],
      () => quinn.post_call(Server.buying.make_offer(team.star, 400)),
      () => quinn.post_call(Server.buying.make_offer(team.star, 590)),
    )
    try_coordinators_calls(pat, pat.send(Server.buying.make_offer(team.star, 450)), [
      none, none, none,
    ])
  })
}

// ## After a sale

test "neither a buyer nor the quilt's other makers can tell that a maker has been paid" {
  set_time_limit(5m)
  two_worlds.run(play, worlds => {
    (team, dot) = (collective(), joined("Dot"))
    sale = sell_star(team, dot)
    _ = receive(team, sale, 510)
    outsiders = [dot, joined("Gil"), copy team.bea.client, copy team.cy.client]
    _ = worlds.secretly(owner: team.cora, outsiders: outsiders, () => {
      team.cora.post_call(Server.paying.to_maker(team.ann.id, [sale], "check 1041"))
    })

    for outsider in outsiders { try_coordinators_calls(outsider, sale, []) }
  })
}

test "a buyer can't tell from their next payment's number that a maker has been paid" {
  set_time_limit(5m)
  two_worlds.run(play, worlds => {
    (team, dot) = (collective(), joined("Dot"))
    (star, cabin) = (sell_star(team, dot), sell_new(team, dot, "Cabin", [(team.ann, 100)]))
    _ = receive(team, star, 510)
    _ = worlds.secretly(owner: team.cora, outsiders: [dot], () => {
      team.cora.post_call(Server.paying.to_maker(team.ann.id, [star]))
    })

    _ = receive(team, cabin, 25)
    expect dot.send(Server.receipts.one(cabin)).payments.map(it => it.number) == [2]
    try_coordinators_calls(dot, star, [])
  })
}

test "neither its buyer nor a maker can read the note on a buyer's payment, or why it was voided" {
  set_time_limit(5m)
  is_note = each(true, false)
  two_worlds.run(play, worlds => {
    (team, dot) = (collective(), joined("Dot"))
    sale = sell_star(team, dot)
    deposit = receive(team, sale, 200)
    _ = worlds.secretly_either(
      owner: team.cora,
      outsiders: [dot, team.ann.client],
      () => write_words(team.cora, is_note, sale, deposit, "A check"),
      () => write_words(team.cora, is_note, sale, deposit, "Some cash"),
    )
    for outsider in [copy dot, copy team.ann.client] { try_coordinators_calls(outsider, sale, []) }
  })
}

fn write_words(
  cora: TestClient,
  is_note: Bool,
  sale: Str,
  payment: Str,
  words: Str,
) -> scenarios.Reply {
  if is_note {
    cora.post_call(Server.paying.from_buyer(sale, 10, words))
  } else {
    cora.post_call(Server.paying.void(payment, words))
  }
}

test "a buyer can't tell why their sale was cancelled" {
  set_time_limit(5m)
  two_worlds.run(play, worlds => {
    (team, dot) = (collective(), joined("Dot"))
    sale = sell_star(team, dot)
    _ = worlds.secretly_either(
      owner: team.cora,
      outsiders: [dot, anonymous()],
      () => team.cora.post_call(Server.cancelling.cancel_sale(sale, "Never paid")),
      () => team.cora.post_call(Server.cancelling.cancel_sale(sale, "Rude")),
    )
    try_coordinators_calls(dot, sale, [])
  })
}

test "a buyer who is made a maker still can't read the notes on her own payments" {
  play(() => {
    (team, dot) = (collective(), joined("Dot"))
    _ = receive(team, sell_star(team, dot), 200)
    team.cora.send(Server.people.set_role(id_of(team.cora, "Dot"), :maker))
    expect dot.send(Server.ledger.payments()).is_empty()
  })
}

// ## A buyer's open page

// Takes three steps, and returns all that reached the browser in the seconds after each, and then
// in the next minute. So a message that only comes sooner shows up too.
fn heard_during(tab: BrowserTab, step: fn(Int)) -> List<Text> {
  wait(2s)

  // Each page follows changes under an id of its own, which begins every such reply.
  page_id = copy tab.received_text().lines().last()?.cut('.').0 else panic("it has had a reply")
  expect page_id.size == 32
  var heard = List<Text>()
  for i in 0..4 {
    start = tab.received_text().size
    if i < 3 { step(i) }
    wait(if i < 3 { 5s } else { 1m })
    heard.push(tab.received_text()[start..].replace(page_id, "PAGE"))
  }

  heard
}

test "a buyer's open page hears nothing of the answers, and then only that the offer was accepted"
    with test_tabs {
  is_on_quilt = each(true, false)
  play(() => {
    (team, pat) = (collective(), joined("pat"))
    id = pat.send(Server.buying.make_offer(team.star, 510))
    screen: Text = if is_on_quilt { "/quilts/{team.star}" } else { "/my-offers" }
    when_nobody_answers = heard_during(pat.open_tab(screen, browser: "phone"), _ => {})

    // The first answer falls short, the second closes the gap, and the third is the last one due.
    tab = pat.open_tab(screen)
    expect when_nobody_answers == heard_during(tab, i => match i {
      0 => answer(team.ann, id, 47.31)
      1 => answer(team.bea, id, 71.93)
      else => answer(team.cy, id, 13.57)
    })

    confirm_sale(team, id)
    wait(5s)
    expect tab.is_visible("Accepted")
    received = tab.received_text()
    for line in team.cora.send(Server.offers.one(id)).lines {
      for secret in [
        copy line.maker_id,
        "{line.share}",
        "{line.volunteered else 0}",
        "{line.final_share else 0}",
      ] {
        expect not received.contains(secret)
      }
    }

    expect received.contains("510.00")  // So amounts are sent in the form that was looked for.
  })
}

test "a buyer's open page hears nothing of the agreements before the last" with test_tabs {
  play(() => {
    (team, pat) = (just_listed(), joined("pat"))
    screen = "/quilts/{team.star}"
    when_nobody_agrees = heard_during(pat.open_tab(screen, browser: "phone"), _ => {})
    expect when_nobody_agrees == heard_during(pat.open_tab(screen), i => {
      agree(if i == 0 { team.ann } else { team.bea }, team.star)
    })
  })
}

test "neither a buyer's open page nor another maker's hears of a payment to a maker"
    with test_tabs {
  section: Text = each("/my-offers", "/receipts", "/sales", "/payments")
  play(() => {
    (team, dot) = (collective(), joined("Dot"))
    sale = sell_star(team, dot)
    _ = receive(team, sale, 510)
    screen: Text = if section == "/receipts" { "{section}/{sale}" } else { section }
    outsider = if section is "/my-offers" | "/receipts" { dot } else { team.bea.client }
    when_nobody_is_paid = heard_during(outsider.open_tab(screen, browser: "phone"), _ => {})
    expect when_nobody_is_paid == heard_during(outsider.open_tab(screen), i => {
      id = pay(team, if i == 0 { team.ann } else { team.cy }, [sale])
      if i == 1 { undo(team, id) }
    })
  })
}
