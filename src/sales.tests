import calls { Edit }
import csv
import test_tabs { css }
import server/scenarios { wait }
import ./account { UserName, joined }
import ./helpers {
  Collective, answer, as_shown, cancel, collective, confirm_sale, maker, offer_from, on_board, pay,
  receive, rename, sell_new, sell_star,
}
import ./main { play }
import ./buying

with scenarios, test_tabs

// Geese is offered for first and sold last, and a third offer is covered but never confirmed.
fn after_two_sales() -> Collective {
  team = collective()
  geese = on_board(team.cora, "Geese", [(team.ann, 200)])
  cabin = on_board(team.cora, "Cabin", [(team.ann, 900)])
  (for_geese, for_star) = (offer_from("pat", geese, 187.50), offer_from("quinn", team.star, 510))
  answer(team.ann, offer_from("rae", cabin, 800), 100)
  answer(team.ann, for_geese, 20)
  answer(team.ann, for_star, 40)
  answer(team.cy, for_star, 80)
  confirm_sale(team, for_star)
  wait(24h)
  confirm_sale(team, for_geese)
  team
}

test "a maker sees her own part of each sale, newest first, with its totals" {
  play(() => {
    tab = after_two_sales().ann.client.open_tab("/sales")
    expect tab.texts(css(".stats dd")) == ["2", "$500", "$42.50", "$457.50", "$457.50", "$0", "$0"]
    expect tab.texts(css("tbody tr:first-child td"))
      == ["Geese", "Mar 2, 2027", "$187.50", "$200.00", "$12.50", "$187.50", "Awaiting buyer"]
    expect tab.texts(css("tbody strong")) == ["$187.50", "$270.00"]
  })
}

test "a coordinator sees everyone's, narrows them to one maker, and downloads those" {
  play(() => {
    tab = after_two_sales().cora.open_tab("/sales")
    expect tab.texts(css(".stats dd")) == ["2", "$800", "$102.50", "$697.50", "$697.50", "$0", "$0"]
    tab.type("Search", "Cy")
    wait(1s)
    expect tab.texts(css(".stats dd")) == ["1", "$80", "$60", "$20", "$20", "$0", "$0"]
    tab.click("Download")
    expect tab.downloads()[0].text().lines()[1..]
      == ["Evening Star,Cy,2027-03-01,510.00,80.00,60.00,20.00,Awaiting buyer"]
  })
}

test "a maker with no sales has none to see, and a buyer is refused" {
  play(() => {
    _ = after_two_sales()
    expect maker("Di").client.open_tab("/sales").has_text(css("main"), "Nothing has been sold yet.")
    expect joined("sam").send(Server.sales.earnings()) fails e and e.kind is :forbidden
  })
}

test "Sales and its spreadsheet give each line's state, and the totals follow the payments" {
  play(() => {
    (team, gil) = (collective(), joined("Gil"))
    star = sell_star(team, joined("Dot"))
    geese = sell_new(team, gil, "Geese", [(team.ann, 450), (team.cy, 125.50)])
    _ = sell_new(team, gil, "Cabin", [(team.ann, 100)])
    _ = receive(team, star, 510)
    _ = receive(team, geese, 575.50)
    anns = team.ann.client.open_tab("/sales")
    expect anns.texts(css(".stats dt"))[4..] == ["Awaiting buyer", "Due", "Paid"]
    expect anns.texts(css(".stats dd"))[4..] == ["$100", "$720", "$0"]
    _ = pay(team, team.ann, [star, geese])
    wait(5s)
    expect anns.texts(css(".stats dd"))[4..] == ["$100", "$0", "$720"]
    expect anns.texts(css("tbody .badge")) == ["Awaiting buyer", "Paid", "Paid"]

    office = team.cora.open_tab("/sales")
    expect office.texts(css(".stats dd"))[4..] == ["$100", "$365.50", "$720"]
    office.click("Download")
    expect csv.rows(office.downloads()[0].text(), ',').map(row => "{row[1]} {row[7]}") == [
      "Maker State", "Ann Awaiting buyer", "Ann Paid", "Cy Due", "Ann Paid", "Bea Due", "Cy Due",
    ]
    office.click("Filter by State")
    office.click("Awaiting buyer")
    expect office.texts(css("tbody strong")) == ["$100.00"]
  })
}

test "a cancelled sale keeps its lines and their figures, and counts in no total" {
  play(() => {
    (team, dot) = (collective(), joined("Dot"))
    cancel(team, sell_star(team, dot))
    tab = team.cora.open_tab("/sales")
    expect tab.texts(css("tbody .badge")) == ["Cancelled", "Cancelled", "Cancelled"]
    expect tab.texts(css(".stats dd")) == ["0", "$0", "$0", "$0", "$0", "$0", "$0"]

    again = dot.send(Server.buying.make_offer(team.star, 510))
    answer(team.bea, again, 90)
    confirm_sale(team, again)
    wait(5s)
    expect tab.texts(css("tbody strong"))
      == ["$300.00", "$130.00", "$80.00", "$270.00", "$220.00", "$20.00"]
    expect tab.texts(css(".stats dd")) == ["1", "$600", "$90", "$510", "$510", "$0", "$0"]
  })
}
