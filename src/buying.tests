import calls { Edit }
import test_tabs { css, open_tab }
import server/scenarios { anonymous, becomes_true, kill, move_clock, start, wait }
import ./account { join_by_form, joined, sign_in_by_form }
import ./helpers {
  answer, as_shown, cancel, collective, confirm_sale, listing, on_board, pieced, receive, sell_star,
  statuses, undo,
}
import ./main { play }
import ./listings
import ./paying

with scenarios

test "a buyer has one open offer on a quilt, and can withdraw it to make another" {
  play(() => {
    (star, pat) = (collective().star, joined("pat"))
    first = pat.send(Server.buying.make_offer(star, 450))
    expect pat.send(Server.buying.make_offer(star, 500)) fails e
      and e.message.starts_with("You already have an offer")
    pat.send(Server.buying.withdraw(first))
    expect pat.send(Server.buying.withdraw(first)) fails e
      and e.message == "That offer has been withdrawn."
    _ = pat.send(Server.buying.make_offer(star, 500))
    expect pat.send(Server.buying.mine()).map(it => it.amount) == [500, 450]
    expect statuses(pat) == [:open, :withdrawn]
  })
}

test "an offer may be for the asking price, but not a cent more" {
  play(() => {
    (star, pat) = (collective().star, joined("pat"))
    expect pat.send(Server.buying.make_offer(star, 600.01)) fails e
      and e.message == "There's no need to offer more than $600."
    _ = pat.send(Server.buying.make_offer(star, 600))
  })
}

test "only a buyer makes an offer, and only they can see or withdraw it as theirs" {
  play(() => {
    (team, pat, quinn) = (collective(), joined("pat"), joined("quinn"))
    offering = Server.buying.make_offer(team.star, 450)
    expect anonymous().send(offering) fails e and e.kind is :signed_out
    id = pat.send(offering)
    for member in [copy team.ann.client, copy team.cora] {
      expect member.send(offering) fails e and e.kind is :forbidden
    }

    for other in [quinn, copy team.ann.client, copy team.cora] {
      expect statuses(other).is_empty()
      expect other.send(Server.buying.withdraw(id)) fails e and e.kind is :not_found
    }
  })
}

test "an offer lapses after seven days, and its buyer may then make another" {
  play(() => {
    (star, pat) = (collective().star, joined("pat"))
    id = pat.send(Server.buying.make_offer(star, 450))
    wait(167h + 59m)
    expect statuses(pat) == [:open]
    wait(1m)
    expect pat.send(Server.buying.withdraw(id)) fails e and e.message == "That offer has lapsed."
    _ = pat.send(Server.buying.make_offer(star, 450))
    expect statuses(pat) == [:open, :lapsed]
  })
}

test "an offer that has lapsed can't buy the quilt, even if the clock is set back" {
  play(() => {
    (team, pat) = (collective(), joined("pat"))
    id = pat.send(Server.buying.make_offer(team.star, 510))
    answer(team.ann, id, 90)
    wait(168h + 1m)
    move_clock(-1h)
    expect confirm_sale(team, id) fails e and e.message == "That offer has lapsed."
    expect statuses(pat) == [:lapsed]
  })
}

test "a buyer's eleventh offer in a day has to wait" {
  play(() => {
    (star, pat) = (collective().star, joined("pat"))
    offering = Server.buying.make_offer(star, 450)
    for _ in 0..10 { pat.send(Server.buying.withdraw(pat.send(offering))) }
    wait(23h)
    expect pat.send(offering) fails e and e.message.starts_with("You've made 10 offers in a day.")
    wait(1h)
    _ = pat.send(offering)
  })
}

test "the ten offers of a day are counted across quilts, and for each buyer alone" {
  play(() => {
    (team, dot, gil) = (collective(), joined("Dot"), joined("Gil"))
    quilts = [copy team.star, on_board(team.cora, "Geese", [(team.ann, 200)])]
    offerings = quilts.map(id => Server.buying.make_offer(id, 100))
    for offering in offerings {
      for _ in 0..5 { dot.send(Server.buying.withdraw(dot.send(offering))) }
    }

    for offering in offerings {
      expect dot.send(offering) fails e
        and e.message == "You've made 10 offers in a day. Please try again tomorrow."
      _ = gil.send(offering)
    }
  })
}

test "an offer is made once, even if it's sent again after the server is killed" {
  play(() => {
    (star, pat) = (collective().star, joined("pat"))
    same_call = pat.with_header("idempotency-key", "k1")
    id = same_call.send(Server.buying.make_offer(star, 450))
    kill()
    start([])
    expect same_call.send(Server.buying.make_offer(star, 450)) == id
    expect statuses(pat) == [:open]
  })
}

test "after an offer, even a withdrawn one, the title can change and the shares can't" {
  play(() => {
    (team, pat) = (collective(), joined("pat"))
    pat.send(Server.buying.withdraw(pat.send(Server.buying.make_offer(team.star, 450))))
    was = team.cora.send(Server.listings.one(team.star))
    cheaper = listing("Evening Star", [pieced(team.ann, 150), pieced(team.bea, 300)])
    expect team.cora.send(Server.listings.update(team.star, Edit.of(was, cheaper))) fails e
      and e.message.starts_with("This quilt has had an offer")
    _ = team.cora.send(Server.listings.update(team.star, Edit.of(was, listing("Star", was.shares))))
  })
}

// ## Through the page

test "a visitor joins from a quilt's screen, makes an offer, and withdraws it" with test_tabs {
  play(() => {
    tab = open_tab("/quilts/{collective().star}")
    tab.click("Sign in to make an offer")
    join_by_form(tab, "pat")
    tab.type("Your offer", "6,000")
    tab.type("A note for the makers, if you like", "For my daughter's wedding")
    tab.click("Send offer")
    expect tab.is_visible("There's no need to offer more than $600.")
    tab.type("Your offer", "510.50")
    tab.click("Send offer")
    expect tab.is_visible("You offered $510.50") and not tab.is_visible("Send offer")

    tab.click("My offers")
    expect tab.is_visible("Waiting for an answer") and tab.is_visible("For my daughter's wedding")
    expect tab.has_text(css("main"), "It stands until Mar 8, 2027")
    tab.click("Withdraw your offer on Evening Star")
    tab.click("Withdraw it")
    expect tab.is_visible("Withdrawn")
    tab.click("Evening Star")
    expect tab.is_visible("Send offer")
  })
}

test "an offer's note has up to 500 characters, however many bytes they take" with test_tabs {
  play(() => {
    (star, dot) = (collective().star, joined("Dot"))
    tab = dot.open_tab("/quilts/{star}")
    tab.type("Your offer", "510")
    tab.type("A note for the makers, if you like", "é".repeat(501))
    tab.click("Send offer")
    expect tab.is_visible("Keep it to 500 characters.") and statuses(dot) == []
    tab.type("A note for the makers, if you like", "é".repeat(500))
    tab.click("Send offer")
    expect dot.send(Server.buying.mine()).map(it => it.note) == ["é".repeat(500)]
  })
}

test "an offer is made once, whatever the network does" with test_tabs {
  play(() => {
    (star, pat) = (collective().star, joined("pat"))
    tab = pat.open_tab("/quilts/{star}")
    tab.type("Your offer", "500")
    tab.set_network(each(:lost_request(1), :lost_reply(1), :repeat(5s)))
    tab.click("Send offer")
    wait(45s)
    expect statuses(pat) == [:open] and tab.is_visible("You offered $500")
    expect not tab.has_text(css("body"), "already have an offer")
  })
}

test "a buyer who signs in is taken to the board, and has no offers yet" with test_tabs {
  play(() => {
    (_, tab) = (joined("pat"), open_tab("/"))
    tab.click("Sign in or join")
    sign_in_by_form(tab, "pat", "a-password")
    expect tab.address() == "/"
    tab.click("My offers")
    expect tab.has_text(css("main"), "You haven't made an offer yet.")
  })
}

test "the listing's form drops an edit of the shares if an offer arrives meanwhile" with test_tabs {
  play(() => {
    team = collective()
    tab = team.cora.open_tab("/quilts/{team.star}/edit")
    tab.type("Ann's share", "100")
    _ = joined("pat").send(Server.buying.make_offer(team.star, 450))
    expect becomes_true(5s, () => not tab.is_visible("Add a maker"))
    wait(2s)  // The page ignores keys for a moment after the field that had them has gone.
    tab.type("Title", "Morning Star")
    tab.click("Save")
    expect tab.texts(css("h1")) == ["Morning Star"] and tab.texts(css(".price")) == ["$600"]
  })
}

test "an offer on one quilt doesn't stand in the way of one on another" with test_tabs {
  play(() => {
    (team, pat) = (collective(), joined("pat"))
    geese = on_board(team.cora, "Geese", [(team.ann, 200)])
    _ = pat.send(Server.buying.make_offer(team.star, 450))
    tab = pat.open_tab("/quilts/{geese}")
    expect not tab.is_visible("You offered $450")
    tab.type("Your offer", "150")
    tab.click("Send offer")
    expect statuses(pat) == [:open, :open]
  })
}

test "a buyer sees what she has paid and still owes, or that her sale was cancelled, and not why"
    with scenarios, test_tabs {
  play(() => {
    (team, dot) = (collective(), joined("Dot"))
    sale = sell_star(team, dot)
    tab = dot.open_tab("/my-offers")
    expect tab.texts(css(".stats dd")) == ["$0", "$510"]
    deposit = team.cora.send(Server.paying.from_buyer(sale, 200, "A private note"))
    wait(5s)
    expect tab.texts(css(".stats dt")) == ["You've paid", "You still owe"]
    expect tab.texts(css(".stats dd")) == ["$200", "$310"]

    undo(team, deposit, "A private reason")
    cancel(team, sale, "A private matter")
    wait(5s)
    expect tab.is_visible("Sale cancelled") and tab.count(css(".stats")) == 0
    expect not tab.received_text().contains("A private")
  })
}

test "a buyer who has paid in full is told so, and not to expect an email about payment"
    with scenarios, test_tabs {
  is_on_quilt = each(true, false)
  play(() => {
    (team, dot) = (collective(), joined("Dot"))
    sale = sell_star(team, dot)
    _ = receive(team, sale, 509.99)
    screen: Text = if is_on_quilt { "/quilts/{team.star}" } else { "/my-offers" }
    tab = dot.open_tab(screen)
    expect tab.screen().contains("email you about payment") and not tab.is_visible("Paid in full")
    last_cent = receive(team, sale, 0.01)
    wait(5s)
    expect tab.texts(css(".stats dd")) == ["$510", "Paid in full"]
    expect not tab.screen().contains("email") and not tab.screen().contains("owe")

    undo(team, last_cent)
    wait(5s)
    expect tab.texts(css(".stats dd")) == ["$509.99", "$0.01"]
  })
}
