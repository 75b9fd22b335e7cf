import calls { Edit }
import csv
import test_tabs { css }
import server/scenarios { wait }
import ./account { joined }
import ./helpers { Collective, collective, pay, receive, sell_new, sell_star }
import ./main { play }
import ./people { invited }
import ./paying

with scenarios, test_tabs

// Dot has paid $200 and then $310, and Ann has been paid her $270.
fn after_paying_ann() -> Collective {
  team = collective()
  sale = sell_star(team, joined("Dot"))
  _ = receive(team, sale, 200)
  _ = receive(team, sale, 310)
  _ = team.cora.send(Server.paying.to_maker(team.ann.id, [sale], "check 1041"))
  team
}

test "a coordinator voids payments with reasons, and they stay in the list and its spreadsheet" {
  play(() => {
    (_, (eve, _)) = (after_paying_ann(), invited("Eve", :coordinator))
    wait(24h)
    office = eve.open_tab("/")
    office.click("Payments")
    office.click("Void $310 from Dot")
    office.type("The reason", "too soon")
    office.click("Void it")
    expect office.has_text(css("dialog"), "A maker has been paid for that sale.")
    office.click("Keep it")

    office.click("Void $270 to Ann")
    office.click("Void it")
    expect office.has_text(css("dialog"), "Give a reason")
    office.type("The reason", "check never sent")
    office.click("Void it")
    office.click("Void $310 from Dot")
    office.type("The reason", "bounced")
    office.click("Void it")
    expect office.texts(css("tbody del")) == ["$270.00", "$310.00"]
    expect office.texts(css("tbody strong")) == ["$200.00"]
    [anns, dots] = office.texts(css("tbody small.danger")) else panic("two are void")
    expect anns.starts_with("Voided by Eve on Mar 2, 2027") and anns.ends_with(": check never sent")
    expect dots.ends_with(": bounced")

    office.click("Download")
    expect office.downloads()[0].text().lines()[1..] == [
      "2027-03-01,To a maker,Ann,Evening Star,270.00,,,Coordinator,check 1041,2027-03-02,Eve,check never sent",
      "2027-03-01,From a buyer,Dot,Evening Star,310.00,,,Coordinator,,2027-03-02,Eve,bounced",
      "2027-03-01,From a buyer,Dot,Evening Star,200.00,200.00,,Coordinator,,,,",
    ]
  })
}

test "a maker sees the payments to her and their notes, and nobody else's" {
  play(() => {
    team = after_paying_ann()
    tab = team.ann.client.open_tab("/payments")
    expect tab.texts(css("tbody strong")) == ["$270.00"] and tab.is_visible("check 1041")
    expect tab.count(css("tbody button")) == 0
    expect team.bea.client.open_tab("/payments").is_visible("No payments have been recorded yet.")
    expect joined("Gil").open_tab("/payments").is_visible("That's only for the collective.")
  })
}

test "people who have the same name are told apart in the spreadsheet of payments" {
  play(() => {
    team = after_paying_ann()
    _ = team.ann.client.send(Server.account.rename(Edit.of("Ann", "dot")))
    office = team.cora.open_tab("/payments")
    office.click("Download")
    expect csv.rows(office.downloads()[0].text(), ',').map(row => "{row[2]}|{row[5]}|{row[6]}") == [
      "From or to|Received|Paid out",
      "dot (ann@example.com)||270.00",
      "Dot (dot@example.com)|310.00|",
      "Dot (dot@example.com)|200.00|",
    ]
  })
}
