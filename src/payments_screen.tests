import calls { Edit }
import csv
import test_tabs { BrowserTab, css }
import server/scenarios { wait }
import ./account { joined }
import ./helpers { Collective, collective, pay, receive, rename, sell_new, sell_star }
import ./main { play }
import ./people { invited }
import ./ledger
import ./paying

with scenarios, test_tabs

fn owing(tab: BrowserTab) -> List<Text> { tab.texts(css(".owing .who, .owing strong")) }
fn due(tab: BrowserTab) -> List<Text> { tab.texts(css(".due .who, .due strong")) }

// Dot has paid $200 and then $310, and Ann has been paid her $270.
fn after_paying_ann() -> Collective {
  team = collective()
  sale = sell_star(team, joined("Dot"))
  _ = receive(team, sale, 200)
  _ = receive(team, sale, 310)
  _ = team.cora.send(Server.paying.to_maker(team.ann.id, [sale], "check 1041"))
  team
}

test "a coordinator voids payments with reasons, and they stay in the list and its spreadsheet" {
  play(() => {
    (_, (eve, _)) = (after_paying_ann(), invited("Eve", :coordinator))
    wait(24h)
    office = eve.open_tab("/")
    office.click("Payments")
    office.click("Void $310 from Dot")
    office.type("The reason", "too soon")
    office.click("Void it")
    expect office.has_text(css("dialog"), "A maker has been paid for that sale.")
    office.click("Keep it")

    office.click("Void $270 to Ann")
    office.click("Void it")
    expect office.has_text(css("dialog"), "Give a reason")
    office.type("The reason", "check never sent")
    office.click("Void it")
    office.click("Void $310 from Dot")
    office.type("The reason", "bounced")
    office.click("Void it")
    expect office.texts(css("tbody del")) == ["$270.00", "$310.00"]
    expect office.texts(css("tbody strong")) == ["$200.00"]
    expect office.texts(css(".stats dd")) == ["$200", "$0", "$200"]
    expect owing(office) == ["Dot", "$310"] and due(office) == []
    [anns, dots] = office.texts(css("tbody small.danger")) else panic("two are void")
    expect anns.starts_with("Voided by Eve on Mar 2, 2027") and anns.ends_with(": check never sent")
    expect dots.ends_with(": bounced")

    office.click("Download")
    expect office.downloads()[0].text().lines()[1..] == [
      "2027-03-01,To a maker,Ann,Evening Star,270.00,,,Coordinator,check 1041,2027-03-02,Eve,check never sent,",
      "2027-03-01,From a buyer,Dot,Evening Star,310.00,,,Coordinator,,2027-03-02,Eve,bounced,2",
      "2027-03-01,From a buyer,Dot,Evening Star,200.00,200.00,,Coordinator,,,,,1",
    ]
  })
}

test "a maker sees the payments to her and their notes, and nobody else's" {
  play(() => {
    team = after_paying_ann()
    tab = team.ann.client.open_tab("/payments")
    expect tab.texts(css("tbody strong")) == ["$270.00"] and tab.is_visible("check 1041")
    expect tab.count(css("tbody button")) == 0
    expect team.bea.client.open_tab("/payments").is_visible("No payments have been recorded yet.")
    expect joined("Gil").open_tab("/payments").is_visible("That's only for the collective.")
  })
}

// ## Numbers

fn numbers(tab: BrowserTab) -> List<Text> { tab.texts(css(".payment-number")) }
fn amounts(tab: BrowserTab) -> List<Text> { tab.texts(css("tbody strong")) }

test "a coordinator's lists and spreadsheet have each number, and she finds a payment by it" {
  play(() => {
    (team, (eve, _)) = (collective(), invited("Eve", :coordinator))
    star = sell_star(team, joined("Dot"))
    cabin = sell_new(team, joined("Gil"), "Little Log Cabin", [(team.ann, 100)])
    _ = receive(team, star, 200)
    _ = eve.send(Server.paying.from_buyer(cabin, 25))
    _ = receive(team, star, 300)
    office = team.cora.open_tab("/offers/{star}")
    expect numbers(office) == ["Number 3", "Number 1"]
    office.click("Payments")
    expect numbers(office) == ["Number 3", "Number 2", "Number 1"]
    office.click("Download")
    expect csv.rows(office.downloads()[0].text(), ',').map(row => "{row[12]}|{row[4]}")
      == ["Number|Amount", "3|300.00", "2|25.00", "1|200.00"]
    office.type("Payment number", "3")
    expect amounts(office) == ["$300.00"]
  })
}

test "Search finds a number too, and Payment number finds no other that has the same digits" {
  play(() => {
    team = collective()
    sale = sell_star(team, joined("Dot"))
    for _ in 0..12 { _ = receive(team, sale, 5) }
    _ = receive(team, sale, 450)
    _ = pay(team, team.ann, [sale])
    office = team.cora.open_tab("/payments")
    office.type(css("input[type=search]"), "13")
    wait(1s)
    expect amounts(office) == ["$450.00"]
    office.click("Reset")
    for typed in ["1", " #1", "01"] {
      office.type("Payment number", typed)
      expect numbers(office) == ["Number 1"]
    }

    for typed in ["14", "0", "Ann", "1,3"] {
      office.type("Payment number", typed)
      expect amounts(office) == [] and office.value("Payment number") == typed
    }

    office.click("Reset")
    expect amounts(office).size == 14 and office.value("Payment number") == ""
  })
}

test "a maker's list and spreadsheet have no numbers" {
  play(() => {
    tab = after_paying_ann().ann.client.open_tab("/payments")
    expect numbers(tab) == [] and not tab.is_visible("Payment number")
    tab.click("Download")
    expect csv.rows(tab.downloads()[0].text(), ',').map(row => row.size) == [12, 12]
  })
}

// ## Balances, and paying a maker

test "a coordinator sees who owes and who is due, and writes one check for several quilts" {
  play(() => {
    (team, gil) = (collective(), joined("Gil"))
    office = team.cora.open_tab("/payments")
    expect office.is_visible("Nobody owes anything.") and office.is_visible("Nothing is due.")
    star = sell_star(team, joined("Dot"))
    geese = sell_new(team, gil, "Geese", [(team.ann, 450), (team.cy, 125.50)])
    _ = sell_new(team, gil, "Cabin", [(team.ann, 100)])
    _ = receive(team, star, 200)
    wait(5s)
    expect owing(office) == ["Dot", "$310", "Gil", "$675.50"] and due(office) == []
    expect office.texts(css(".stats dd")) == ["$200", "$0", "$200"]

    _ = receive(team, star, 310)
    _ = receive(team, geese, 575.50)
    wait(5s)
    expect due(office) == ["Ann", "$720", "Bea", "$220", "Cy", "$145.50"]
    office.click("Pay Ann")
    office.type("A note that she can read, if you like", "check 1041")
    office.click("Record $720 as paid")
    expect office.texts(css(".stats dd")) == ["$1,085.50", "$720", "$365.50"]
    expect owing(office) == ["Gil", "$100"] and due(office) == ["Bea", "$220", "Cy", "$145.50"]
    expect office.is_visible("Evening Star ($270), Geese ($450)")
      and office.is_visible("check 1041")

    office.click("Pay Cy")
    office.click(css("dialog label", text: "Evening Star, $20"))
    office.click(css("dialog label", text: "Geese, $125.50"))
    expect office.is_disabled("Record $0 as paid")
    office.click(css("dialog label", text: "Evening Star, $20"))
    office.set_network(:lost_reply(1))
    office.click("Record $20 as paid")
    wait(1m)
    expect due(office) == ["Bea", "$220", "Cy", "$125.50"] and office.count(css("dialog")) == 0
    expect team.cy.client.send(Server.ledger.payments()).map(it => it.recorded.words) == [""]
  })
}

test "a coordinator is told if another has just paid the line that she has chosen" {
  play(() => {
    (team, (eve, _)) = (collective(), invited("Eve", :coordinator))
    _ = receive(team, sell_star(team, joined("Dot")), 510)
    (coras, eves) = (team.cora.open_tab("/payments"), eve.open_tab("/payments"))
    coras.click("Pay Ann")
    eves.click("Pay Ann")
    coras.click("Record $270 as paid")
    wait(5s)
    eves.click("Record $270 as paid")
    expect eves.has_text(
      css("dialog"),
      "Ann's share of Evening Star isn't due now, so nothing was recorded.",
    )
    expect team.ann.client.send(Server.ledger.payments()).size == 1
  })
}

test "a line that comes due while she's choosing isn't added to her payment" {
  play(() => {
    (team, dot) = (collective(), joined("Dot"))
    _ = receive(team, sell_star(team, dot), 510)
    cabin = sell_new(team, dot, "Cabin", [(team.bea, 50)])
    office = team.cora.open_tab("/payments")
    office.click("Pay Bea")
    _ = receive(team, cabin, 50)
    wait(5s)
    office.click("Record $220 as paid")
    expect team.bea.client.send(Server.ledger.payments()).map(it => it.amount) == [220]
    expect due(office) == ["Ann", "$270", "Bea", "$50", "Cy", "$20"]
  })
}

test "a note that was begun for one maker doesn't turn up in the payment to another" {
  play(() => {
    team = collective()
    _ = receive(team, sell_star(team, joined("Dot")), 510)
    office = team.cora.open_tab("/payments")
    office.click("Pay Ann")
    office.type("A note that she can read, if you like", "For Ann alone")
    if each(true, false) { office.reload() } else { office.click("Cancel") }
    office.click("Pay Bea")
    expect office.value("A note that she can read, if you like") == ""
  })
}

test "on a phone, no amount that's due or owed is cut off, however long the title" {
  title: Text = each("Geese over the Marsh", "W".repeat(80))
  play(() => {
    (team, gil) = (collective(), joined("Gil"))
    _ = receive(team, sell_star(team, joined("Dot")), 510)
    _ = receive(team, sell_new(team, gil, title, [(team.ann, 450), (team.cy, 125.50)]), 575.50)
    _ = sell_new(team, gil, title, [(team.bea, 1_000_000)])
    office = team.cora.open_tab("/payments")
    office.resize(390, 800)
    expect office.texts(css(".due li:last-child :is(.who, small, strong)"))
      == ["Cy", "Evening Star, $20", "{title}, $125.50", "$145.50"]
    expect not office.overflows_horizontally(css("html, .list li, .list li > div, .list small"))
  })
}
