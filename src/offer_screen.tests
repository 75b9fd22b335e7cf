// An offer's screen, as its makers and the coordinator use it.
import test_tabs { BrowserTab, css }
import server/scenarios { becomes_true, wait }
import ./account { joined }
import ./helpers {
  answer, as_shown, collective, confirm_sale, maker, offer_from, on_board, receive, sell_star,
  statuses, volunteered,
}
import ./ledger
import ./main { play }
import ./buying
import ./offers
import ./people
import ../share/money { Price }

with scenarios, test_tabs

fn column(tab: BrowserTab, number: Int) -> List<Text> {
  tab.texts(css(".breakdown tbody td:nth-child({number})"))
}

fn volunteer(tab: BrowserTab, amount: Str) {
  tab.type("The most you would give up", amount)
  tab.click("Save my answer")
}

test "three makers close the gap, the coordinator confirms, and the buyer is told" {
  play(() => {
    (team, pat) = (collective(), joined("pat"))
    screen = "/offers/{pat.send(Server.buying.make_offer(team.star, 510))}"
    (office, buyer) = (team.cora.open_tab(screen), pat.open_tab("/my-offers"))
    volunteer(team.ann.client.open_tab(screen), "40")
    wait(2s)
    expect office.texts(css(".verdict")) == ["$50 short of closing the gap."]
    expect office.is_visible("There's no answer yet from Bea and Cy.")
    expect column(office, 3) == ["$40.00", "No answer", "No answer"]
      and column(office, 5) == ["—", "—", "—"]
    expect office.is_disabled("Confirm the sale") and not office.is_visible("Your answer")

    volunteer(team.bea.client.open_tab(screen), "0")
    cy = team.cy.client.open_tab(screen)
    volunteer(cy, "80")
    wait(2s)
    expect not cy.is_visible("Confirm the sale")
    expect office.texts(css(".stats dd")) == ["$600", "$510", "$90", "$120"]
    expect office.texts(css(".verdict")) == ["The gap is closed, with $30 to spare."]
    expect column(office, 2) == ["$300.00", "$220.00", "$80.00"]
      and column(office, 4) == ["$30.00", "$0.00", "$60.00"]
    expect office.texts(css(".total strong")) == ["$510.00"]
    expect buyer.is_visible("Waiting for an answer")

    office.click("Confirm the sale")
    expect office.has_text(css("dialog"), "The collective will owe Ann $270, Bea $220, and Cy $20.")
    office.click("Sell it")
    expect office.is_visible("pat@example.com")
    expect becomes_true(5s, () => buyer.is_visible("Accepted") and cy.is_visible("Final share"))
    expect column(cy, 5) == ["$270.00", "$220.00", "$20.00"] and not cy.is_visible("Save my answer")
  })
}

test "the strip has a patch for each concession, and a pin at the gap" {
  play(() => {
    team = collective()
    id = offer_from("pat", team.star, 510)
    answer(team.ann, id, 45)
    tab = team.cora.open_tab("/offers/{id}")
    expect tab.attribute(css(".patch"), "style") == "width: 50%;"
    expect tab.attribute(css(".pin"), "style") == "left: 100%;"

    answer(team.cy, id, 75)
    wait(2s)
    expect tab.attribute(css(".patch.fabric-0"), "style") == "width: 37.5%;"
    expect tab.attribute(css(".patch.fabric-2"), "style") == "width: 62.5%;"
    expect tab.attribute(css(".pin"), "style") == "left: 75%;"
  })
}

test "a maker sees what an answer would mean before she saves it" {
  play(() => {
    team = collective()
    id = offer_from("pat", team.star, 510)
    answer(team.ann, id, 40)
    tab = team.bea.client.open_tab("/offers/{id}")
    tab.click("In line with my share, $33")
    expect tab.texts(css("output")) == [
      "That leaves $17 for the others to find. This offer could never leave you less than $187.",
    ]
    tab.type("The most you would give up", "80")
    expect tab.texts(css("output")) == [
      "As the answers stand, you'd be paid $160. This offer could never leave you less than $140.",
    ]
    expect volunteered(team, id) == [some(40), none, none]

    volunteer(tab, "221")
    expect tab.is_visible("You can't give up more than your share of $220.")
    tab.click("Close the gap, $50")
    tab.click("Save my answer")
    expect tab.texts(css(".verdict")) == ["The gap is closed exactly."]
    expect tab.is_visible("Close the gap, $50")
    volunteer(tab, "20")
    expect volunteered(team, id) == [some(40), some(20), none]
  })
}

test "if an answer changes while the coordinator is being asked, she has to look again" {
  play(() => {
    (team, pat) = (collective(), joined("pat"))
    id = pat.send(Server.buying.make_offer(team.star, 510))
    answer(team.ann, id, 90)
    answer(team.bea, id, 90)
    office = team.cora.open_tab("/offers/{id}")
    expect office.is_visible(
      "There's no answer yet from Cy. If you confirm now, the others bear the whole gap."
    )
    office.click("Confirm the sale")
    answer(team.bea, id, 0)
    wait(each(0s, 2s))
    office.click("Sell it")
    expect statuses(pat) == [:open] and office.has_text(css("body"), "changed")

    office.click("Confirm the sale")
    office.click("Sell it")
    expect column(office, 5) == ["$210.00", "$220.00", "$80.00"] and statuses(pat) == [:accepted]
  })
}

test "the coordinator declines an offer that falls short, and the buyer reads her reply" {
  play(() => {
    (team, pat) = (collective(), joined("pat"))
    id = pat.send(Server.buying.make_offer(team.star, 400))
    for maker in [copy team.ann, copy team.bea, copy team.cy] { answer(maker, id, 25) }
    office = team.cora.open_tab("/offers/{id}")
    expect office.is_visible(
      "Every maker has answered, and between them they could go down to $525."
    )
    office.click("Decline…")
    office.type("A reply to pat, if you like", "Could you come up a little?")
    office.click("Decline the offer")
    buyer = pat.open_tab("/quilts/{team.star}")
    expect buyer.is_visible("Declined") and buyer.is_visible("Could you come up a little?")
    expect pat.send(Server.people.buyer_email(id)) fails e and e.kind is :forbidden
  })
}

test "signing out takes the shares off every tab" {
  play(() => {
    team = collective()
    tab = team.ann.client.open_tab("/offers/{offer_from("pat", team.star, 510)}")
    expect tab.is_visible("$220.00")
    team.ann.client.open_tab("/account").click("Sign out")
    expect not tab.is_visible("$220.00") and tab.is_visible("Sign in or join")
  })
}

test "a maker whose screen is behind is told that the offer has been withdrawn" {
  play(() => {
    (team, pat) = (collective(), joined("pat"))
    id = pat.send(Server.buying.make_offer(team.star, 510))
    tab = team.ann.client.open_tab("/offers/{id}")
    tab.set_network(:late_request(2s))
    volunteer(tab, "90")
    pat.send(Server.buying.withdraw(id))
    expect becomes_true(10s, () => tab.has_text(css("body"), "That offer has been withdrawn."))
    expect volunteered(team, id) == [none, none, none]
  })
}

test "all fifty makers of a million-dollar quilt are listed, and paid to the cent" {
  set_time_limit(5m)
  play(() => {
    makers = List.filled_by(50, i => maker("maker{i}"))
    team = collective()  // after those, since each invitation signs the coordinator in afresh
    quilt = on_board(team.cora, "Raffle", makers.map(it => (it, Price(20_000))))
    id = offer_from("pat", quilt, 0.01)
    for each_maker in makers { answer(each_maker, id, 20_000) }
    confirm_sale(team, id)
    paid = column(team.cora.open_tab("/offers/{id}"), 5)
    expect paid.size == 50 and paid.count(it => it == "$0.00") == 49 and paid[49] == "$0.01"
  })
}

test "if every maker answers in line with her share, odd cents don't leave the gap open" {
  play(() => {
    team = collective()
    screen = "/offers/{offer_from("pat", team.star, 500)}"
    for (by, part) in [
      (copy team.ann, "$50"),
      (copy team.bea, "$36.67"),
      (copy team.cy, "$13.34"),
    ] {
      tab = by.client.open_tab(screen)
      tab.click("In line with my share, {part}")
      tab.click("Save my answer")
    }

    expect team.cora.open_tab(screen).is_visible("The gap is closed, with $0.01 to spare.")
  })
}

// ## After the sale

test "a coordinator records a buyer's payments on the sale's screen" {
  play(() => {
    team = collective()
    sale = sell_star(team, joined("Dot"))
    office = team.cora.open_tab("/offers/{sale}")
    office.type("Amount received", "200")
    office.type("A note for the coordinators, if you like", "cash at the fair")
    office.click("Record the payment")
    expect office.is_visible("Dot has paid $200, and still owes $310.")
    expect office.is_visible("cash at the fair") and office.value("Amount received") == ""
    office.type("Amount received", "310.01")
    office.click("Record the payment")
    expect office.is_visible("That's more than the $310 that's still owed.")
    office.type("Amount received", "0")
    office.click("Record the payment")
    expect office.is_visible("Enter an amount from $0.01 to $1,000,000.")
    office.type("Amount received", "310")
    office.click("Record the payment")
    expect office.is_visible("Dot has paid the whole $510.")
    expect office.texts(css(".sale-payments strong")) == ["$310.00", "$200.00"]

    anns = team.ann.client.open_tab("/offers/{sale}")
    expect anns.is_visible("Accepted") and not anns.received_text().contains("cash at the fair")
  })
}

test "a coordinator voids a deposit, is asked before she cancels the sale, and its makers see why" {
  play(() => {
    (team, dot) = (collective(), joined("Dot"))
    sale = sell_star(team, dot)
    _ = receive(team, sale, 200)
    office = team.cora.open_tab("/offers/{sale}")
    expect office.is_disabled("Cancel the sale…")
    office.click("Void $200 from Dot")
    office.type("The reason", "refunded")
    office.click("Void it")
    office.click("Cancel the sale…")
    expect office.has_text(css("dialog"), "Cancel the sale of Evening Star to Dot?")
    expect office.value("The reason") == ""
    office.click("Keep it")
    expect statuses(dot) == [:accepted]

    office.click("Cancel the sale…")
    office.type("The reason", "She moved away")
    office.click("Cancel the sale")
    expect office.is_visible("Sale cancelled") and office.count(css("dialog")) == 0
    expect office.texts(css(".sale-payments del")) == ["$200.00"]
    anns = team.ann.client.open_tab("/offers/{sale}")
    expect anns.is_visible("She moved away")
      and anns.has_text(css("aside"), "Coordinator, Mar 1, 2027")
    expect anns.texts(css("tbody strong")) == ["$270.00", "$220.00", "$20.00"]
  })
}

// Gives reasons that are too long and blank, and then the longest that's allowed.
fn try_reasons(office: BrowserTab, button: Str) {
  for refused in ["é".repeat(501), "  "] {
    office.type("The reason", refused)
    office.click(button)
    expect office.has_text(css("dialog"), "Give a reason, of up to 500 characters.")
  }

  office.type("The reason", "é".repeat(500))
  office.click(button)
}

test "a payment's note and a reason have up to 500 characters, and a reason isn't blank" {
  play(() => {
    team = collective()
    (sale, longest) = (sell_star(team, joined("Dot")), "é".repeat(500))
    office = team.cora.open_tab("/offers/{sale}")
    office.type("Amount received", "200")
    office.type("A note for the coordinators, if you like", "é".repeat(501))
    office.click("Record the payment")
    expect office.is_visible("Keep it to 500 characters.")
    office.type("A note for the coordinators, if you like", longest)
    office.click("Record the payment")

    office.click("Void $200 from Dot")
    try_reasons(office, "Void it")
    office.click("Cancel the sale…")
    try_reasons(office, "Cancel the sale")
    [payment] = team.cora.send(Server.ledger.payments()) else panic("there's one payment")
    expect payment.recorded.words == longest and payment.voided?.words == longest
    expect team.cora.send(Server.offers.one(sale)).cancelled?.words == longest
  })
}
